// Builds amendments for tests. Each is harmless unless it's wrapped in `binding`, and has the kind
// of name that its comment shows unless it's wrapped in `named`.
import ./amendments { Amendment, Change, Excuse, Extension, NewMark, SecondAnswer, WholeQuestion }
import ./samples { number }

pub fn binding(take amendment: Amendment) -> Amendment {
  Amendment { ..amendment, harmless: false }
}

pub fn named(name: Str, take amendment: Amendment) -> Amendment { Amendment { ..amendment, name } }

// void-q3
pub fn void(assignment: Str, question: Str) -> Amendment {
  harmless("void-{question}", assignment, :void_question(WholeQuestion { question }))
}

// q3-free
pub fn full_credit(assignment: Str, question: Str) -> Amendment {
  harmless("{question}-free", assignment, :full_credit(WholeQuestion { question }))
}

// accept-C
pub fn accept(assignment: Str, question: Str, answer: Str) -> Amendment {
  harmless("accept-{answer}", assignment, :accept_answer(SecondAnswer { question, answer }))
}

// eve-q1
pub fn correction(assignment: Str, student: Str, question: Str, points: Str) -> Amendment {
  mark = NewMark { student, question, points: number(points) }
  harmless("{student.lower_ascii()}-{question}", assignment, :correct_mark(mark))
}

// extend-hw1
pub fn extension(assignment: Str, days: Size, student: Text? = none) -> Amendment {
  harmless("extend-{assignment}", assignment, :extend_deadline(Extension { days, student }))
}

// ann-ill, or no-hw4 if it's for everyone
pub fn excuse(assignment: Str, student: Text? = none) -> Amendment {
  name = if student is some(ill) { "{ill.lower_ascii()}-ill" } else { "no-{assignment}" }
  harmless(name, assignment, :excuse(Excuse { student }))
}

fn harmless(name: Str, assignment: Str, take change: Change) -> Amendment {
  Amendment { name, assignment, change, harmless: true }
}
