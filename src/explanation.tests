import ./regrading { regrade }
import ./sample_amendments { binding, named, void }
import ./samples { handing_in, number, perfect, sample_syllabus }

test "the working shows drops, late days, voids, waivers and a missed minimum" {
  var ann = handing_in(perfect("Ann"), "hw1", `{"marks": {"a": 2.5, "b": 0}}`)
  ann = handing_in(ann, "project", `{"marks": {"a": 50}, "days_late": 3}`)
  ann = handing_in(ann, "final", `{"marks": {"q1": 10, "q2": 10, "q3": 20}}`)
  amendments = [named("no-hw2", binding(void("hw2", "a"))), named("no-q3", void("final", "q3"))]
  outcomes = regrade(sample_syllabus(), [ann], amendments)
  expect explain(outcomes[0], sample_syllabus(), amendments) == """
    Ann: 73.00 F -> 70.00 F
      no-hw2: 73.00 F -> 70.00 F
      no-q3: waived, since it would have hurt

    Published: 73.00 F
      homework               95.00
        hw1      2.5 of 10   25.00  dropped
        hw2       10 of 10  100.00
        project   50 of 50   90.00  3 days late, 2 late days spent
      exams                  40.00
        final    40 of 100   40.00
      C or better needs 50 in exams.

    Amended: 70.00 F
      homework              90.00
        hw1      2.5 of 10  25.00  dropped
        hw2         0 of 0   void
        project   50 of 50  90.00  3 days late, 2 late days spent
      exams                 40.00
        final    40 of 100  40.00  no-q3 waived
      C or better needs 50 in exams.

    """
}

test "points are never rounded" {
  expect points(number("100")) == "100"
  expect points(number("100/3")) == "100/3"
}
