#!/bin/sh
# Adds the library to another project, and runs README.md's example there on the example course,
# where Di's C was raised by hand and Ann's total was posted too low. The example has to refuse an
# extension that has lost its student.
set -eu

library=$(cd "$(dirname "$0")/.." && pwd)
folder=$(mktemp -d)
trap 'rm -rf "$folder"' EXIT
cd "$folder"

stet new . tool empty > /dev/null
stet add "$library" course/regrade
cp "$library"/example/*.json src/
sed -e 's/"Di",/& "posted": {"letter": "B"},/' \
  -e 's/"Ann",/& "posted": {"letter": "D", "total": 70},/' \
  "$library"/example/marks.json > src/marks.json
{
  awk '/^```/ { inside = !inside; next } inside' "$library/README.md"
  cat << 'END'

const example_syllabus: Str = embed "syllabus.json"
const example_marks: Str = embed "marks.json"
const example_amendments: Str = embed "amendments.json"

fn main() {
  print_causes(example_syllabus, example_marks, example_amendments)
  for lost in [`"studnet": "Cy"`, `"student": null`] {
    damaged = example_amendments.replace(`"student": "Cy"`, lost)
    print_causes(example_syllabus, example_marks, damaged) catch _ {
      Console.print("refused {lost}")
    }
  }
}
END
} > src/main.stet

stet run src/main.stet > out
diff - out << 'END'
Ann has C
  recount made the total 771/10
  void-q3 made the total 2381/30
Bo has A
Cy has A
  void-q3 made the total 3025/36
  accept-C made the total 345/4
  cy-was-ill made the total 90
Di has B
refused "studnet": "Cy"
refused "student": null
END
