#!/bin/sh
# Tests the output and exit codes of the built program, $PROGRAM.
set -eu

folder=$(mktemp -d)
trap 'rm -rf "$folder"' EXIT
cp "$(dirname "$0")"/../example/* "$folder"
sed 's/^    //' "$(dirname "$0")/../README.md" > "$folder/readme"
cd "$folder"

# Runs a command, saves what it prints in the files out and err, and checks its exit code.
expect_exit() {
  expected_code=$1
  shift
  code=0
  "$@" > out 2> err || code=$?
  if [ "$code" != "$expected_code" ]; then
    echo "$*: expected exit code $expected_code, but got $code: $(cat err)"
    exit 1
  fi
}

expect_text() {
  grep -qF -- "$2" "$1" || { echo "expected '$2' in $1, but got: $(cat "$1")"; exit 1; }
}

expect_exit 0 "$PROGRAM" syllabus.json marks.json amendments.json
diff report.txt out

# README.md shows the example's amendments and its report, each as one block.
for shown in amendments.json report.txt; do
  case $(cat readme) in
    *"$(cat $shown)"*) ;;
    *) echo "README.md doesn't show example/$shown"; exit 1 ;;
  esac
done

expect_exit 0 "$PROGRAM" syllabus.json marks.json amendments.json --explain Cy
expect_text out '3 days late, 3 late days spent'

expect_exit 1 "$PROGRAM" marks.json syllabus.json amendments.json
expect_text err 'regrade: syllabus:'

expect_exit 2 "$PROGRAM" syllabus.json marks.json missing
expect_text err 'no such file or folder'

if [ -w /dev/full ]; then
  expect_exit 3 sh -c '"$PROGRAM" syllabus.json marks.json amendments.json > /dev/full'

  # A warning that can't be written doesn't cost the registrar's list.
  sed 's/, "answers": {"q2": "D"}//' marks.json > unrecorded.json
  expect_exit 0 "$PROGRAM" syllabus.json unrecorded.json amendments.json --registrar
  expect_text err 'regrade: accept-C: No answer is recorded for Ann. Check by hand.'
  mv out list
  expect_exit 0 sh -c '"$PROGRAM" syllabus.json unrecorded.json amendments.json --registrar 2> /dev/full'
  diff list out
fi
