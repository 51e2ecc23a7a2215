import csv
import ./courses { random_course, with_postings }
import ./marks { Student }
import ./one_exam { ann, ann_q1, bo, cy, di, exam_rules, marked, q3_free }
import ./regrading { regrade }
import ./sample_amendments { binding, correction, named, void }

const header = "student,published,amended,cause\n"

fn csv_for(students: [Student], amendments: [Amendment]) -> Text {
  to_csv(list(regrade(exam_rules(), students, amendments), exam_rules(), amendments))
}

test "only changed letters are listed, in the order of the marks, with what changed them" {
  expect csv_for([ann(), bo(), cy(), di()], [q3_free()])
    == "{header}Bo,C,B,recount\nDi,C,B,q3-free\n"
  expect csv_for([di(), bo()], [q3_free()]) == "{header}Di,C,B,q3-free\nBo,C,B,recount\n"
  expect csv_for([ann()], [void("final", "q3")]) == header
  expect csv_for([], []) == header
}

test "a letter that falls is listed, unless it comes back" {
  expect csv_for([ann()], [binding(void("final", "q3"))]) == "{header}Ann,A,B,void-q3\n"
  expect csv_for([ann()], [binding(void("final", "q3")), ann_q1()]) == header
}

test "every change to the letter is a cause, even one that's undone" {
  di_q1 = named("di-q1", correction("final", "Lee, Di", "q1", "40"))
  expect csv_for([marked("Lee, Di", "30 30 10")], [di_q1, q3_free()])
    == "{header}\"Lee, Di\",C,A,di-q1; q3-free\n"

  cut = binding(correction("final", "Bo", "q1", "35"))
  expect csv_for([bo()], [cut, q3_free()]) == "{header}Bo,C,B,recount; bo-q1; q3-free\n"
}

test "a field is quoted only for a comma, a quote or a line break" {
  for field in ["a,b", "a\nb", "a\rb"] { expect csv_field(field) == "\"{field}\"" }
  expect csv_field(`Di "Dee" Lee`) == `"Di ""Dee"" Lee"`
  for field in ["", " a; b ", "O'Neil", "Zoë", "a\tb", "=1", "\u{FEFF}a"] {
    expect csv_field(field) == field
  }
}

test "any of the four fields may be quoted" {
  row = LetterChange { student: "a,", published: "b,", amended: "c,", causes: ["d", "e,"] }
  expect to_csv([row]) == header + `"a,","b,","c,","d; e,"` + "\n"
}

test "the list has just those whose letter ends up different, and each change of their letter" {
  for seed in 0..500 {
    course = with_postings(random_course(u64(seed)), u64(seed))
    (rules, students, amendments) = (course.syllabus(), course.students(), course.amendments())
    outcomes = course.outcomes() catch _ { continue }
    names = [Text("recount")] + amendments.map(amendment => amendment.name)
    var expected = List<List<Text>>()
    for at, student in students {
      first = student.posted?.letter else outcomes[at].computed.published.letter(rules)
      var letter = Text(first), causes = List<Text>()
      for count, standing in outcomes[at].history {
        if standing.letter(rules) != letter { causes.push(names[count]) }
        letter = standing.letter(rules)
      }

      if letter != first {
        expected.push([student.name, first, letter, causes.join("; ")])
      }
    }

    expect csv.rows(to_csv(list(outcomes, rules, amendments)), ',')[1..] == expected
  }
}
