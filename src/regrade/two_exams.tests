// Runs the real main on a course with a midterm and a required final, which Ann never sat. Only
// Cy's answer to q2 was recorded.
import json
import random
import server/scenarios { CommandResult, run_command, write_file }
import ../amendments { Amendment }
import ../fraction { whole }
import ../marks { Student, Submission }
import ../sample_amendments { accept, binding, correction, excuse, named, void }
import ./main { csv_header, refused, with_example, write_amendments }

const exams_syllabus = `
  {
    "letters": [
      {"name": "A", "from": 90}, {"name": "B", "from": 80}, {"name": "C", "from": 70},
      {"name": "D", "from": 60}, {"name": "F", "from": 0}
    ],
    "categories": [{"name": "exams", "weight": 100, "scoring": "points", "assignments": [
      {"name": "midterm", "questions": {"q1": 65, "q2": 5}},
      {"name": "final", "required": true, "questions": {"a": 20, "b": 10}}
    ]}]
  }
  `

const exams_marks = `
  [
    {"name": "Ann", "work": {"midterm": {"marks": {"q1": 58, "q2": 5}}}},
    {"name": "Bo", "work": {
      "midterm": {"marks": {"q1": 50, "q2": 0}}, "final": {"marks": {"a": 20, "b": 10}}}},
    {"name": "Cy", "work": {
      "midterm": {"marks": {"q1": 60, "q2": 0}, "answers": {"q2": "C"}},
      "final": {"marks": {"a": 18, "b": 9}}}},
    {"name": "Lee, Di", "work": {
      "midterm": {"marks": {"q1": 60, "q2": 0}}, "final": {"marks": {"a": 18, "b": 9}}}}
  ]
  `

fn with_two_exams(scene: fn()) {
  with_example(() => {
    write_file("s", exams_syllabus)
    write_file("m", exams_marks)
    scene()
  })
}

test "voids can't take all the points from required work" with scenarios {
  harmless = [void("final", "a"), void("final", "b")]
  voids: List<Amendment> = each(harmless, harmless.map(amendment => binding(amendment)))
  has_empty_question = each(false, true)
  with_two_exams(() => {
    if has_empty_question {
      write_file("s", exams_syllabus.replace(`"a": `, `"c": 0, "a": `))
      write_file("m", exams_marks.replace(`"a": `, `"c": 0, "a": `))
    }

    write_amendments(voids)
    expect run_command("s m a") == refused(
      "amendments: void-b: it would leave final, which is required, with no points to earn"
    )
  })
}

test "voids may take some points from required work, or all from other work" with scenarios {
  with_two_exams(() => {
    write_amendments([void("final", "a")])
    one = run_command("s m a").stdout
    expect one.starts_with("Ann: 63.00 D -> 78.75 C\n")
    expect one.contains("void-a changed 1 total and 1 letter, and was waived for 3 students.")

    write_file("s", exams_syllabus.replace(`"required": true, `, ""))
    write_amendments([void("final", "a"), void("final", "b")])
    both = run_command("s m a").stdout
    expect both.starts_with("Ann: 63.00 D -> 90.00 A\n")
    expect both.count("changed 1 total and 1 letter, and was waived for 3 students.") == 2
  })
}

test "an excuse or an extension whose student is null is refused" with scenarios {
  change = each(
    `{"type": "excuse", "student": null}`,
    `{"type": "extend_deadline", "days": 2, "student": null}`,
    `{"student": null, "type": "excuse"}`,
  )
  with_two_exams(() => {
    valid = json.encode([void("final", "a"), excuse("midterm")])
    write_file("a", valid.replace(`{"type":"excuse"}`, change))
    ended = run_command("s m a --registrar")
    expect ended.exit_code == 1 and ended.stdout.is_empty()
    expect ended.stderr.starts_with(`regrade: amendments: "[1].change.student": `)
  })
}

test "an excuse that leaves out its student is for everyone" with scenarios {
  with_two_exams(() => {
    write_amendments([named("ill", excuse("midterm"))])
    expect run_command("s m a --registrar")
      == CommandResult { stdout: "{csv_header}Bo,B,A,ill\nCy,B,A,ill\n\"Lee, Di\",B,A,ill\n" }
  })
}

fn accept_c() -> Amendment { accept("midterm", "q2", "C") }

test "--registrar says whose papers are unchecked, as the text report does" with scenarios {
  (bo, listed) = each(("Bo", "Bo"), (`Bo "B" Ng`, `"Bo ""B"" Ng"`))
  notice = "No answer is recorded for {listed}, \"Lee, Di\". Check by hand.\n"
  with_two_exams(() => {
    write_file("m", exams_marks.replace(`"Bo"`, json.quote(bo)))
    write_amendments([accept_c()])
    expect run_command("s m a --registrar") == CommandResult {
      stdout: "{csv_header}Cy,B,A,accept-C\n",
      stderr: "regrade: accept-C: {notice}",
    }

    expect run_command("s m a").stdout.contains("\n  {notice}")
  })
}

test "--registrar is silent once every paper has been checked" with scenarios {
  with_two_exams(() => {
    write_amendments([
      accept_c(),
      correction("midterm", "Bo", "q2", "0"),
      named("di", correction("midterm", "Lee, Di", "q2", "5")),
    ])
    expect run_command("s m a --registrar")
      == CommandResult { stdout: "{csv_header}Cy,B,A,accept-C\n\"Lee, Di\",B,A,di\n" }
  })
}

// What names are made of, and how the reports show each piece.
const name_pieces = [
  ("Di", "Di"),
  (" ", " "),
  (", ", ", "),
  (`"`, `"`),
  (`\`, `\`),
  ("é", "é"),
  ("\n", "\u{FFFD}"),
  ("\t", "\u{FFFD}"),
  ("\u{1B}[31m", "\u{FFFD}[31m"),
  ("\u{202E}", "\u{FFFD}"),
]

// Returns a name that has this number in it, and how it's shown.
fn odd_name(edit rng: random.Rng, number: Int) -> (Text, Text) {
  pieces = List.filled_by(rng.below(4), _ => name_pieces[rng.below(name_pieces.size)])
  (
    "{number}" + pieces.map(piece => piece.0).join(""),
    "{number}" + pieces.map(piece => piece.1).join(""),
  )
}

test "the text report and --registrar name just who is unchecked, whatever the names"
    with scenarios {
  seed = each(0..30)
  var rng = random.new(u64(seed))
  names = List.filled_by(if seed == 0 { 2_000 } else { rng.below(6) }, at => odd_name(edit rng, at))
  recorded = names.map(_ => ["q1", "q2"][rng.below(2)])
  students = List.filled_by(names.size, at => {
    var midterm = Submission { marks: Map.of(["q1", "q2"], name => (Text(name), whole(0))) }
    midterm.answers[recorded[at]] = "A"
    Student { name: names[at].0, work: Map.of_pairs([(Text("midterm"), midterm)]) }
  })

  var amendments = List<Amendment>(), in_report = List<Text>(), warnings = ""
  for at in 0..3 {
    (name, shown) = odd_name(edit rng, at)
    question = ["q1", "q2"][rng.below(2)]
    amendments.push(named(name, accept("midterm", question, "C")))

    var listed = List<Text>()
    for student, (_, text) in names {
      if recorded[student] == question { continue }
      is_quoted = text.has(',') or text.has('"')
      listed.push(if is_quoted { `"` + text.replace(`"`, `""`) + `"` } else { text })
    }

    if listed.is_empty() { continue }
    notice = "No answer is recorded for {listed.join(", ")}. Check by hand."
    in_report.push("  {notice}")
    warnings.add("regrade: {shown}: {notice}\n")
  }

  with_two_exams(() => {
    write_file("m", json.encode(students))
    write_amendments(amendments)
    expect run_command("s m a --registrar")
      == CommandResult { stdout: csv_header, stderr: warnings }
    report = run_command("s m a").stdout
    expect report.lines().filter(line => line.starts_with("  ")).map(line => Text(line))
      == in_report
  })
}
