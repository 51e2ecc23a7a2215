// These tests run the real main on a simulated machine that has the files in example/. A test
// writes new inputs with `json.encode`, and changes or damages a whole file with `replace`.
import json
import server/scenarios { CommandResult, run_command, write_file }
import ../sample_amendments { excuse, named, void }

const example_syllabus: Str = embed "../../example/syllabus.json"
const example_marks: Str = embed "../../example/marks.json"
const example_amendments: Str = embed "../../example/amendments.json"
const example_report: Str = embed "../../example/report.txt"

// The syllabus, the marks and the amendments are in the files s, m and a.
pub fn with_example(scene: fn()) {
  files = [("s", example_syllabus), ("m", example_marks), ("a", example_amendments)]
  scenarios.run(main, autostart: false, files: files.map(x => (x.0, x.1.bytes)), scene)
}

pub fn write_amendments(take amendments: List<Amendment>) {
  write_file("a", json.encode(amendments))
}

pub const csv_header = "student,published,amended,cause\n"

pub fn refused(message: Str) -> CommandResult {
  CommandResult { exit_code: 1, stderr: "regrade: {message}\n" }
}

test "the example's report" with scenarios {
  with_example(() => {
    expect run_command("s m a") == CommandResult { stdout: example_report }
  })
}

test "--explain shows one student's working" with scenarios {
  with_example(() => {
    working = run_command("s m a --explain Ann").stdout
    expect working.starts_with("Ann: 77.10 D -> 79.36 C\n")
    expect working.count("C or better needs 55 in exams.") == 1
    expect run_command("s m a --explain Al") == refused("marks: there's no student named Al")
  })
}

test "--json lists every student, with exact totals" with scenarios {
  with_example(() => {
    entries = json.decode<List<json.RawJson>>(run_command("s m a --json").stdout)
    published = `{"total":"771/10","letter":"D"}`
    amended = `{"total":"2381/30","letter":"C"}`
    change = `{"amendment":"void-q3","before":` + published + `,"after":` + amended + `}`
    grades = `"published":` + published + `,"amended":` + amended
    expect entries.size == 4
    expect json.encode(entries[0])
      == `{"student":"Ann",` + grades + `,"changes":[` + change + `],"waived":[],"unchecked":[]}`
    expect json.encode(entries[1]).ends_with(`"changes":[],"waived":["void-q3"],"unchecked":[]}`)
    expect entries.all(entry => json.encode(entry).ends_with(`"unchecked":[]}`))
    expect run_command("s m a --json --explain Ann").exit_code == 2
  })
}

test "--registrar prints only CSV, and can't be combined with another report" with scenarios {
  with_example(() => {
    expect run_command("s m a --registrar")
      == CommandResult { stdout: "{csv_header}Ann,D,C,void-q3\nCy,B,A,cy-was-ill\n" }

    for other in ["--json", "--explain Ann"] {
      ended = run_command("s m a --registrar {other}")
      expect ended.exit_code == 2 and ended.stdout.is_empty()
    }
  })
}

fn post_for_ann(posted: Str) {
  write_file("m", example_marks.replace(`"Ann",`, "\"Ann\", \"posted\": {posted},"))
}

test "a posted grade is read from the marks, and refused if it doesn't fit" with scenarios {
  with_example(() => {
    post_for_ann(`{"letter": "C"}`)
    expect run_command("s m a").stdout.starts_with("Ann: 77.10 C -> 79.36 C\n")
    expect run_command("s m a --registrar").stdout.lines()[1..] == ["Cy,B,A,cy-was-ill"]
    write_file("clash", example_amendments.replace("void-q3", "recount"))
    expect run_command("s m clash") == refused(
      "amendments: recount: that name is kept for raising grades that were posted too low"
    )

    for posted in [`{"letter": "A+"}`, `{"letter": "A+", "locked": true}`] {
      post_for_ann(posted)
      expect run_command("s m a") == refused("marks: Ann was posted as A+, which isn't a letter")
    }

    for posted in [
      `{"total": 80}`,
      `{"letter": "C", "lock": true}`,
      `{"letter": "C", "total": -1}`,
    ] {
      post_for_ann(posted)
      expect run_command("s m a").exit_code == 1
    }
  })
}

fn without_anns_answer() -> Text { example_marks.replace(`, "answers": {"q2": "D"}`, "") }

test "an unrecorded answer is in all three reports, and isn't a failure" with scenarios {
  with_example(() => {
    write_file("m", without_anns_answer())
    text = run_command("s m a")
    expect text.exit_code == 0 and text.stderr.is_empty()
    expect text.stdout.replace("  No answer is recorded for Ann. Check by hand.\n", "")
      == example_report
    expect text.stdout != example_report
    (as_json, working) = (run_command("s m a --json"), run_command("s m a --explain Ann"))
    expect as_json.stdout.count(`"unchecked":["accept-C"]`) == 1
    expect working.stdout.lines()[2] == "  accept-C: unchecked, since no answer is recorded"
    for ended in [as_json, working] { expect ended.exit_code == 0 and ended.stderr.is_empty() }
  })
}

test "a line break in a name is quoted in the CSV, and replaced in a warning" with scenarios {
  with_example(() => {
    write_file("m", without_anns_answer().replace(`"Ann"`, `"Ann\nLee"`))
    expect run_command("s m a --registrar") == CommandResult {
      stdout: "{csv_header}\"Ann\nLee\",D,C,void-q3\nCy,B,A,cy-was-ill\n",
      stderr: "regrade: accept-C: No answer is recorded for Ann\u{FFFD}Lee. Check by hand.\n",
    }
  })
}

test "an excuse is read with or without a student, and refused if it doesn't fit" with scenarios {
  with_example(() => {
    write_amendments([excuse("hw3", "Ann")])
    expect run_command("s m a").stdout.starts_with("Ann: 77.10 D -> 78.60 D\n  ann-ill: ")
    expect run_command("s m a --explain Ann").stdout.count("  excused\n") == 1
    expect run_command("s m a --explain Di").stdout.count("excused") == 0
    write_amendments([excuse("hw3")])
    expect run_command("s m a --explain Bo").stdout.count("  excused\n") == 1
    expect run_command("s m a --json").stdout.count(`"waived":["no-hw3"]`) == 1
    write_amendments([excuse("hw3", "Zed")])
    expect run_command("s m a") == refused("amendments: zed-ill: there's no student named Zed")
    write_amendments([excuse("compiler", "Cy")])
    expect run_command("s m a")
      == refused("amendments: cy-ill: compiler is required, so it can't be excused")

    // A misspelled field mustn't excuse the whole class.
    write_file("a", json.encode([excuse("hw3", "Ann")]).replace(`"student"`, `"students"`))
    expect run_command("s m a").exit_code == 1
  })
}

test "an unknown question is refused before voids that empty required work" with scenarios {
  voids = [named("v1", void("compiler", "tests")), named("v2", void("compiler", "style"))]
  with_example(() => {
    write_amendments(voids + [named("v3", void("final", "q9"))])
    expect run_command("s m a") == refused("amendments: v3: final has no question named q9")
    write_amendments(voids)
    expect run_command("s m a") == refused(
      "amendments: v2: it would leave compiler, which is required, with no points to earn"
    )
  })
}

test "a refusal names the first student in the marks who has no points left" with scenarios {
  with_example(() => {
    write_amendments([excuse("midterm", "Di"), excuse("midterm", "Bo"), excuse("final")])
    expect run_command("s m a")
      == refused("amendments: no-final: it would leave exams with no points for Bo to earn")
  })
}

test "an assignment's waived voids are listed before its waived excuses" with scenarios {
  with_example(() => {
    write_amendments([excuse("midterm"), void("midterm", "q2")])
    expect run_command("s m a").stdout.contains("""
      Bo: stays at 90.20 A
        void-q2: waived, since it would have hurt
        no-midterm: waived, since it would have hurt

      """)
    working = run_command("s m a --explain Bo").stdout
    amended = working.split_text("\nAmended: ").list()[1]
    expect amended.contains("  midterm     25 of 30  83.33  void-q2 waived, no-midterm waived\n")
  })
}

test "a mistake in a file is refused, with where it is" with scenarios {
  with_example(() => {
    write_file("typo", example_syllabus.replace("drop_lowest", "drop"))
    expect run_command("typo m a") == refused(
      `syllabus: "categories[0]": line 6: the name at column 41 isn't allowed here. `
        + "Did you mean drop_lowest?"
    )
    write_file("negative", example_marks.replace("28.5", "-1"))
    expect run_command("s negative a") == refused(
      `marks: "[1].work.*.marks.*, line 11": `
        + `must be a number that's 0 or more, such as 7, 89.5 or "100/3"`
    )
    write_file("unsaid", example_amendments.replace(`"harmless": true,`, ""))
    expect run_command("s m unsaid") == refused(`amendments: "[0].harmless": is needed`)
    write_file("unknown", example_amendments.replace(`"q3"`, `"q4"`))
    expect run_command("s m unknown")
      == refused("amendments: void-q3: final has no question named q4")
  })
}

test "a missing file or argument exits with 2" with scenarios {
  with_example(() => {
    expect run_command("s m x")
      == CommandResult { exit_code: 2, stderr: "regrade: \"x\": no such file or folder\n" }
    expect run_command("s m").exit_code == 2
    expect run_command("--help").stdout.contains("usage")
  })
}

table File | text: Str {
  s        | example_syllabus
  m        | example_marks
  a        | example_amendments
}

test "a damaged file gives a report or a refusal, and never a crash" (
  file: File,
  position: u16,
  new_byte: u8?,
) with scenarios {
  var damaged = copy file.text.bytes
  at = Int(position) % damaged.size
  if new_byte is some(byte) { damaged[at] = byte } else { _ = damaged.remove(at) }
  with_example(() => {
    write_file(file.name, damaged)
    ended = run_command("s m a")
    expect ended.exit_code == if ended.stdout.is_empty() { 1 } else { 0 }
  })
}
