// These tests run the real main on a simulated machine that has the files in example/.
import json
import random
import server/scenarios { CommandResult, run_command, write_file }

const example_syllabus: Str = embed "../../example/syllabus.json"
const example_marks: Str = embed "../../example/marks.json"
const example_amendments: Str = embed "../../example/amendments.json"
const example_report: Str = embed "../../example/report.txt"

fn with_example(scene: fn()) {
  files = [("s", example_syllabus), ("m", example_marks), ("a", example_amendments)]
  scenarios.run(main, autostart: false, files: files.map(x => (x.0, x.1.bytes)), scene)
}

fn refused(message: Str) -> CommandResult {
  CommandResult { exit_code: 1, stderr: "regrade: {message}\n" }
}

test "the example's report" with scenarios {
  with_example(() => {
    expect run_command("s m a") == CommandResult { stdout: example_report }
  })
}

test "--explain shows one student's working" with scenarios {
  with_example(() => {
    working = run_command("s m a --explain Ann").stdout
    expect working.starts_with("Ann: 77.10 D -> 79.36 C\n")
    expect working.count("C or better needs 55 in exams.") == 1
    expect run_command("s m a --explain Al") == refused("marks: there's no student named Al")
  })
}

test "--json lists every student, with exact totals" with scenarios {
  with_example(() => {
    entries = json.decode<List<json.RawJson>>(run_command("s m a --json").stdout)
    published = `{"total":"771/10","letter":"D"}`
    amended = `{"total":"2381/30","letter":"C"}`
    change = `{"amendment":"void-q3","before":` + published + `,"after":` + amended + `}`
    grades = `"published":` + published + `,"amended":` + amended
    expect entries.size == 4
    expect json.encode(entries[0])
      == `{"student":"Ann",` + grades + `,"changes":[` + change + `],"waived":[],"unchecked":[]}`
    expect json.encode(entries[1]).ends_with(`"changes":[],"waived":["void-q3"],"unchecked":[]}`)
    expect entries.all(entry => json.encode(entry).ends_with(`"unchecked":[]}`))
    expect run_command("s m a --json --explain Ann").exit_code == 2
  })
}

test "--registrar prints only CSV, and can't be combined with another report" with scenarios {
  with_example(() => {
    expect run_command("s m a --registrar") == CommandResult {
      stdout: "student,published,amended,cause\nAnn,D,C,void-q3\nCy,B,A,cy-was-ill\n",
    }

    for other in ["--json", "--explain Ann"] {
      ended = run_command("s m a --registrar {other}")
      expect ended.exit_code == 2 and ended.stdout.is_empty()
    }
  })
}

fn post_for_ann(posted: Str) {
  write_file("m", example_marks.replace(`"Ann",`, "\"Ann\", \"posted\": {posted},"))
}

test "a posted grade is read from the marks, and refused if it doesn't fit" with scenarios {
  with_example(() => {
    post_for_ann(`{"letter": "C"}`)
    expect run_command("s m a").stdout.starts_with("Ann: 77.10 C -> 79.36 C\n")
    expect run_command("s m a --registrar").stdout.lines()[1..] == ["Cy,B,A,cy-was-ill"]
    write_file("clash", example_amendments.replace("void-q3", "recount"))
    expect run_command("s m clash") == refused(
      "amendments: recount: that name is kept for raising grades that were posted too low"
    )

    for posted in [`{"letter": "A+"}`, `{"letter": "A+", "locked": true}`] {
      post_for_ann(posted)
      expect run_command("s m a") == refused("marks: Ann was posted as A+, which isn't a letter")
    }

    for posted in [
      `{"total": 80}`,
      `{"letter": "C", "lock": true}`,
      `{"letter": "C", "total": -1}`,
    ] {
      post_for_ann(posted)
      expect run_command("s m a").exit_code == 1
    }
  })
}

test "an unrecorded answer is in all three reports, and isn't a failure" with scenarios {
  with_example(() => {
    write_file("m", example_marks.replace(`, "answers": {"q2": "D"}`, ""))
    text = run_command("s m a")
    expect text.exit_code == 0 and text.stderr.is_empty()
    expect text.stdout.replace("  No answer is recorded for Ann. Check by hand.\n", "")
      == example_report
    expect text.stdout != example_report
    expect run_command("s m a --json").stdout.count(`"unchecked":["accept-C"]`) == 1
    expect run_command("s m a --explain Ann").stdout.lines()[2]
      == "  accept-C: unchecked, since no answer is recorded"
  })
}

fn write_excuse(assignment: Str, change: Str) {
  amendment = `[{"name": "ill", "assignment": "WORK", "harmless": true, "change": CHANGE}]`
  write_file("a", amendment.replace("WORK", assignment).replace("CHANGE", change))
}

test "an excuse is read with or without a student, and refused if it doesn't fit" with scenarios {
  with_example(() => {
    write_excuse("hw3", `{"type": "excuse", "student": "Ann"}`)
    expect run_command("s m a").stdout.starts_with("Ann: 77.10 D -> 78.60 D\n  ill: ")
    expect run_command("s m a --explain Ann").stdout.count("  excused\n") == 1
    expect run_command("s m a --explain Di").stdout.count("excused") == 0
    write_excuse("hw3", `{"type": "excuse"}`)
    expect run_command("s m a --explain Bo").stdout.count("  excused\n") == 1
    expect run_command("s m a --json").stdout.count(`"waived":["ill"]`) == 1
    write_excuse("hw3", `{"type": "excuse", "student": "Zed"}`)
    expect run_command("s m a") == refused("amendments: ill: there's no student named Zed")
    write_excuse("compiler", `{"type": "excuse", "student": "Cy"}`)
    expect run_command("s m a")
      == refused("amendments: ill: compiler is required, so it can't be excused")

    // A misspelled field mustn't excuse the whole class.
    write_excuse("hw3", `{"type": "excuse", "students": "Ann"}`)
    expect run_command("s m a").exit_code == 1
  })
}

test "a mistake in a file is refused, with where it is" with scenarios {
  with_example(() => {
    write_file("typo", example_syllabus.replace("drop_lowest", "drop"))
    expect run_command("typo m a") == refused(
      `syllabus: "categories[0]": line 6: the name at column 41 isn't allowed here. `
        + "Did you mean drop_lowest?"
    )
    write_file("negative", example_marks.replace("28.5", "-1"))
    expect run_command("s negative a") == refused(
      `marks: "[1].work.*.marks.*, line 11": `
        + `must be a number that's 0 or more, such as 7, 89.5 or "100/3"`
    )
    write_file("unsaid", example_amendments.replace(`"harmless": true,`, ""))
    expect run_command("s m unsaid") == refused(`amendments: "[0].harmless": is needed`)
    write_file("unknown", example_amendments.replace(`"q3"`, `"q4"`))
    expect run_command("s m unknown")
      == refused("amendments: void-q3: final has no question named q4")
  })
}

test "a missing file or argument exits with 2" with scenarios {
  with_example(() => {
    expect run_command("s m x")
      == CommandResult { exit_code: 2, stderr: "regrade: \"x\": no such file or folder\n" }
    expect run_command("s m").exit_code == 2
    expect run_command("--help").stdout.contains("usage")
  })
}

// A midterm and a required final, which Ann never sat. Only Cy's answer to q2 was recorded.
const exams_syllabus = `
  {
    "letters": [
      {"name": "A", "from": 90}, {"name": "B", "from": 80}, {"name": "C", "from": 70},
      {"name": "D", "from": 60}, {"name": "F", "from": 0}
    ],
    "categories": [{"name": "exams", "weight": 100, "scoring": "points", "assignments": [
      {"name": "midterm", "questions": {"q1": 65, "q2": 5}},
      {"name": "final", "required": true, "questions": {"a": 20, "b": 10}}
    ]}]
  }
  `

const exams_marks = `
  [
    {"name": "Ann", "work": {"midterm": {"marks": {"q1": 58, "q2": 5}}}},
    {"name": "Bo", "work": {
      "midterm": {"marks": {"q1": 50, "q2": 0}}, "final": {"marks": {"a": 20, "b": 10}}}},
    {"name": "Cy", "work": {
      "midterm": {"marks": {"q1": 60, "q2": 0}, "answers": {"q2": "C"}},
      "final": {"marks": {"a": 18, "b": 9}}}},
    {"name": "Lee, Di", "work": {
      "midterm": {"marks": {"q1": 60, "q2": 0}}, "final": {"marks": {"a": 18, "b": 9}}}}
  ]
  `

fn with_two_exams(scene: fn()) {
  with_example(() => {
    write_file("s", exams_syllabus)
    write_file("m", exams_marks)
    scene()
  })
}

fn amendment(name: Str, assignment: Str, change: Str, harmless: Bool = true) -> Text {
  "\{\"name\": {json.quote(name)}, \"assignment\": \"{assignment}\", "
    + "\"harmless\": {harmless}, \"change\": {change}}"
}

fn write_amendments(amendments: [Text]) { write_file("a", "[{amendments.join(", ")}]") }

fn void_on_final(question: Str, harmless: Bool = true) -> Text {
  change = `{"type": "void_question", "question": "Q"}`.replace("Q", question)
  amendment("void-{question}", "final", change, harmless)
}

test "voids can't take all the points from required work" with scenarios {
  harmless = each(true, false)
  has_empty_question = each(false, true)
  with_two_exams(() => {
    if has_empty_question {
      write_file("s", exams_syllabus.replace(`"a": `, `"c": 0, "a": `))
      write_file("m", exams_marks.replace(`"a": `, `"c": 0, "a": `))
    }

    write_amendments([void_on_final("a", harmless), void_on_final("b", harmless)])
    expect run_command("s m a") == refused(
      "amendments: void-b: it would leave final, which is required, with no points to earn"
    )
  })
}

test "voids may take some points from required work, or all from other work" with scenarios {
  with_two_exams(() => {
    write_amendments([void_on_final("a")])
    one = run_command("s m a").stdout
    expect one.starts_with("Ann: 63.00 D -> 78.75 C\n")
    expect one.contains("void-a changed 1 total and 1 letter, and was waived for 3 students.")

    write_file("s", exams_syllabus.replace(`"required": true, `, ""))
    write_amendments([void_on_final("a"), void_on_final("b")])
    both = run_command("s m a").stdout
    expect both.starts_with("Ann: 63.00 D -> 90.00 A\n")
    expect both.count("changed 1 total and 1 letter, and was waived for 3 students.") == 2
  })
}

test "an excuse or an extension whose student is null is refused" with scenarios {
  change = each(
    `{"type": "excuse", "student": null}`,
    `{"type": "extend_deadline", "days": 2, "student": null}`,
    `{"student": null, "type": "excuse"}`,
  )
  with_two_exams(() => {
    write_amendments([void_on_final("a"), amendment("ill", "midterm", change)])
    ended = run_command("s m a --registrar")
    expect ended.exit_code == 1 and ended.stdout.is_empty()
    expect ended.stderr.starts_with(`regrade: amendments: "[1].change.student": `)
  })
}

const csv_header = "student,published,amended,cause\n"

test "an excuse that leaves out its student is for everyone" with scenarios {
  with_two_exams(() => {
    write_amendments([amendment("ill", "midterm", `{"type": "excuse"}`)])
    expect run_command("s m a --registrar")
      == CommandResult { stdout: "{csv_header}Bo,B,A,ill\nCy,B,A,ill\n\"Lee, Di\",B,A,ill\n" }
  })
}

fn accept_c() -> Text {
  amendment("accept-C", "midterm", `{"type": "accept_answer", "question": "q2", "answer": "C"}`)
}

fn mark_q2(name: Str, student: Str, points: Int) -> Text {
  fields = "\"student\": {json.quote(student)}, \"points\": {points}"
  amendment(name, "midterm", `{"type": "correct_mark", "question": "q2", ` + fields + "}")
}

test "--registrar says whose papers are unchecked, as the text report does" with scenarios {
  (bo, listed) = each(("Bo", "Bo"), (`Bo "B" Ng`, `"Bo ""B"" Ng"`))
  notice = "No answer is recorded for {listed}, \"Lee, Di\". Check by hand.\n"
  with_two_exams(() => {
    write_file("m", exams_marks.replace(`"Bo"`, json.quote(bo)))
    write_amendments([accept_c()])
    expect run_command("s m a --registrar") == CommandResult {
      stdout: "{csv_header}Cy,B,A,accept-C\n",
      stderr: "regrade: accept-C: {notice}",
    }

    expect run_command("s m a").stdout.contains("\n  {notice}")
  })
}

test "--registrar is silent once every paper has been checked" with scenarios {
  with_two_exams(() => {
    write_amendments([accept_c(), mark_q2("bo", "Bo", 0), mark_q2("di", "Lee, Di", 5)])
    expect run_command("s m a --registrar")
      == CommandResult { stdout: "{csv_header}Cy,B,A,accept-C\n\"Lee, Di\",B,A,di\n" }
  })
}

// What names are made of, and how the reports show each piece.
const name_pieces = [
  ("Di", "Di"),
  (" ", " "),
  (", ", ", "),
  (`"`, `"`),
  (`\`, `\`),
  ("é", "é"),
  ("\n", "\u{FFFD}"),
  ("\t", "\u{FFFD}"),
  ("\u{1B}[31m", "\u{FFFD}[31m"),
  ("\u{202E}", "\u{FFFD}"),
]

// Returns a name that has this number in it, and how it's shown.
fn odd_name(edit rng: random.Rng, number: Int) -> (Text, Text) {
  pieces = List.filled_by(rng.below(4), _ => name_pieces[rng.below(name_pieces.size)])
  (
    "{number}" + pieces.map(piece => piece.0).join(""),
    "{number}" + pieces.map(piece => piece.1).join(""),
  )
}

test "the text report and --registrar name just who is unchecked, whatever the names"
    with scenarios {
  seed = each(0..30)
  var rng = random.new(u64(seed))
  names = List.filled_by(if seed == 0 { 2_000 } else { rng.below(6) }, at => odd_name(edit rng, at))
  recorded = names.map(_ => ["q1", "q2"][rng.below(2)])
  students = List.filled_by(names.size, at => {
    work = `{"midterm": {"marks": {"q1": 0, "q2": 0}, "answers": {"Q": "A"}}}`
    "\{\"name\": {json.quote(names[at].0)}, \"work\": {work.replace("Q", recorded[at])}}"
  })

  var amendments = List<Text>(), in_report = List<Text>(), warnings = ""
  for at in 0..3 {
    (name, shown) = odd_name(edit rng, at)
    question = ["q1", "q2"][rng.below(2)]
    change = `{"type": "accept_answer", "question": "Q", "answer": "C"}`.replace("Q", question)
    amendments.push(amendment(name, "midterm", change))

    var listed = List<Text>()
    for student, (_, text) in names {
      if recorded[student] == question { continue }
      is_quoted = text.has(',') or text.has('"')
      listed.push(if is_quoted { `"` + text.replace(`"`, `""`) + `"` } else { text })
    }

    if listed.is_empty() { continue }
    notice = "No answer is recorded for {listed.join(", ")}. Check by hand."
    in_report.push("  {notice}")
    warnings.add("regrade: {shown}: {notice}\n")
  }

  with_two_exams(() => {
    write_file("m", "[{students.join(", ")}]")
    write_amendments(amendments)
    expect run_command("s m a --registrar")
      == CommandResult { stdout: csv_header, stderr: warnings }
    report = run_command("s m a").stdout
    expect report.lines().filter(line => line.starts_with("  ")).map(line => Text(line))
      == in_report
  })
}

table File | text: Str {
  s        | example_syllabus
  m        | example_marks
  a        | example_amendments
}

test "a damaged file gives a report or a refusal, and never a crash" (
  file: File,
  position: u16,
  new_byte: u8?,
) with scenarios {
  var damaged = copy file.text.bytes
  at = Int(position) % damaged.size
  if new_byte is some(byte) { damaged[at] = byte } else { _ = damaged.remove(at) }
  with_example(() => {
    write_file(file.name, damaged)
    ended = run_command("s m a")
    expect ended.exit_code == if ended.stdout.is_empty() { 1 } else { 0 }
  })
}
