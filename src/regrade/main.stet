// regrade SYLLABUS MARKS AMENDMENTS [--explain STUDENT | --json | --registrar]
//
// Reads the three JSON files, passes them to the library, and prints its report.
import cli
import io
import json { Json }
import system
import ../amendments { Amendment }
import ../explanation
import ../json_report
import ../marks { Student }
import ../refusal { Input, Refusal }
import ../registrar
import ../regrading { regrade }
import ../report
import ../syllabus { Syllabus }

// Applies amendments to published grades, and reports each change with its cause.
data Options {
  syllabus: cli.File,    // the rules of the course
  marks: cli.File,       // each student's marks, as they were published
  amendments: cli.File,  // the corrections, in the order that they were made
  explain: Text?,        // show how one student's grade is worked out
  as_json: Bool,         // list every student's exact grades as JSON
  for_registrar: Bool,   // list the letters that changed, as CSV
}
  where explain is none or not as_json, "choose --explain or --json",
    not for_registrar or (explain is none and not as_json),
    "--registrar can't be combined with --explain or --json"

Options is cli.Cli {
  syllabus as "SYLLABUS",
  marks as "MARKS",
  amendments as "AMENDMENTS",
  explain as "--explain STUDENT"

  as_json as "--json"
  for_registrar as "--registrar"
}

// Decoding is strict, since a misspelled rule that was skipped would give wrong grades.
fn load<T: Json + Owned>(file: cli.File, input: Input) -> T {
  json.decode_strict<T>(io.read(file.path())) catch json.Error(e) {
    fail Refusal { input, reason: "{e}" }
  }
}

// The text is for standard output, and the warnings are for standard error.
data Output { text: Text, warnings: List<Text> = [] }

fn run(options: Options) -> Output {
  rules = load<Syllabus>(options.syllabus, :syllabus)
  students = load<List<Student>>(options.marks, :marks)
  amendments = load<List<Amendment>>(options.amendments, :amendments)
  outcomes = regrade(rules, students, amendments)
  if options.explain is some(name) {
    outcome = outcomes.first_where(each => each.student == name)
      else fail Refusal { input: :marks, reason: "there's no student named {name}" }
    return Output { text: explanation.explain(outcome, rules, amendments) }
  }

  if options.as_json {
    return Output { text: json_report.encode(outcomes, rules, amendments) }
  }

  if options.for_registrar {
    // The other reports say in their own text whose papers are unchecked.
    return Output {
      text: registrar.to_csv(registrar.list(outcomes, rules, amendments)),
      warnings: report.unchecked_warnings(outcomes, amendments),
    }
  }

  Output { text: report.summary(outcomes, rules, amendments) }
}

fn complain(exit_code: u8, message: Str) -> u8 {
  io.report(exit_code, "regrade: {system.unquoted_line(message)}")
}

fn main() -> u8 {
  options = cli.read<Options>("regrade") catch e { return cli.report(e) }
  output = run(options) catch failure {
    return match failure {
      Refusal(refusal) => complain(1, "{refusal}")
      io.Error(e) => complain(2, "{e}")
    }
  }

  for warning in output.warnings { io.print_error("regrade: {warning}") }
  io.write_stdout(output.text) catch e { return complain(3, "the output is incomplete: {e}") }
  0
}
