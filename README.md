# regrade

regrade is a library and a command for instructors who have to change grades that are already published, say because an exam question was faulty. You give it the syllabus, the marks and a list of *amendments*, such as voiding that question. It chooses each student's dropped scores and free late days afresh, and reports every changed total and letter with the amendment that caused it.

If you mark an amendment as *harmless*, it lowers nobody's total or letter. It's *waived* for each student whom it would hurt, and applies to the rest. An amendment that isn't harmless applies to everyone that it names, even if it lowers their grade.

## Run it

example/ has a syllabus, the marks of four students, and these amendments. They void a question on the final, accept a second answer on the midterm and give Cy an extension:

    [
      {"name": "void-q3", "assignment": "final", "harmless": true,
       "change": {"type": "void_question", "question": "q3"}},
      {"name": "accept-C", "assignment": "midterm", "harmless": true,
       "change": {"type": "accept_answer", "question": "q2", "answer": "C"}},
      {"name": "cy-was-ill", "assignment": "compiler", "harmless": true,
       "change": {"type": "extend_deadline", "student": "Cy", "days": 3}}
    ]

From this folder, build the command and run it:

    stet build src/regrade/main.stet -o tmp/regrade
    tmp/regrade example/syllabus.json example/marks.json example/amendments.json

It prints this report. Bo had full marks on q3, so that void is waived for him:

    Ann: 77.10 D -> 79.36 C
      void-q3: 77.10 D -> 79.36 C

    Bo: stays at 90.20 A
      void-q3: waived, since it would have hurt

    Cy: 82.25 B -> 90.00 A
      void-q3: 82.25 B -> 84.02 B
      accept-C: 84.02 B -> 86.25 B
      cy-was-ill: 86.25 B -> 90.00 A

    void-q3 changed 2 totals and 1 letter, and was waived for 1 student.
    accept-C changed 1 total and 0 letters.
    cy-was-ill changed 1 total and 1 letter.
    In all, 2 totals and 2 letters changed among 4 students.

You can add one of these options:
- `--explain Cy` shows the working behind one student's grade.
- `--json` lists every student's exact totals.
- `--registrar` prints CSV, with a row for each student whose letter changed and the changes that altered it. Names are written as they are, so a spreadsheet would take one that starts with `=` for a formula.

The command exits with 1 if an input is refused, 2 for a wrong command line or a file that can't be read, and 3 if its output was lost.

## The inputs

Weights, boundaries, minimums and penalties are percentages. A number is written as `7`, `89.5` or `"100/3"`, with no sign or exponent. An unknown field is refused.

**The syllabus** has `categories`, `letters` (best first, the last `from` 0), `free_late_days` and `late_penalty_per_day`. The last two are 0 if left out. Each category has a `name`, a `weight` and `assignments`, which give the points for their `questions`. It may also have these fields:

| Field | Meaning |
|-|-|
| `scoring` | `"equal"`, the default, averages the assignments' percentages. `"points"` divides all the points earned by all the points possible |
| `drop_lowest` | Up to this many scores are dropped, but never an assignment that's `required` |
| `takes_late_days` | Free late days may be spent here. It can't be combined with `minimums` |
| `minimums` | `{"C": 55}` means that a C or better needs 55% in this category |

**The marks** list the students. Each has a `name` and their `work` by assignment, and may have their own `free_late_days` and a [`posted` grade](#posted-grades). A piece of work has `marks` for every question, and may have `answers` and `days_late`. Work that isn't listed scores 0.

**The amendments** apply in order. Each has a `name`, an `assignment`, `harmless` and a `change`:

| The change's `type` | Its fields | What it does |
|-|-|-|
| `void_question` | `question` | Takes it out of both the points earned and the points possible |
| `full_credit` | `question` | Gives its points to all who handed the work in |
| `accept_answer` | `question`, `answer` | Gives its points to all whose recorded answer is exactly this |
| `correct_mark` | `student`, `question`, `points` | Replaces one mark. If the work wasn't listed, it now counts as handed in, and gets any full credit, earlier or later |
| `extend_deadline` | `days`, and `student` unless it's for everyone | Makes the work that many days less late |
| `excuse` | `student` unless it's for everyone | Takes the assignment out of the grade, so the rest of its category carries the weight |

To amend everyone's work, leave `student` out. `"student": null` is refused.

Required work is never dropped, so an excuse for it is refused, and so are voids that together would take all of its points. To cancel such work, take `required` off it in the syllabus. Voids and excuses that would leave one of a student's categories with no points to earn are refused too. All of those are refused even if they're harmless.

An `accept_answer` can't help a student whose answer wasn't recorded. If it might have, it's *unchecked* for them, and every report names them, as in `No answer is recorded for Bo. Check by hand.` `--registrar` says so on standard error, since its list may be incomplete. Once you've looked at the paper, add a `correct_mark`, even if the mark is the same.

### Posted grades

The grade that the syllabus gives for the marks is the *computed* one, and it's normally taken to be the one that you published. **If you changed a grade by hand, give it in the marks,** as in `"posted": {"letter": "A"}`. That may also have a `total` and `"locked": true`. The reports are then of the grade that *stands*:
- The published grade is the posted one. A total that's left out, or is less than 0.01 from the computed total before any amendment, is taken to be that total, even if it's locked. A posted total earns no letter by itself.
- A locked grade stands as published.
- Otherwise the higher of the published and computed totals stands, and so does the better letter. So a grade that was posted too low rises at once, in a change named `recount`. If anyone has `posted`, no amendment may have that name.
- While an amendment that isn't harmless leaves the computed total or letter below what it was before any amendment, the computed grade stands. The protection returns if both recover.

## Limits that could mislead you

- **`posted` is the grade from before every amendment in the list.** Giving a later posting there can hide an amendment that should lower it.
- **A posted curve or bonus is a floor,** and isn't added on top of an amendment. A student with 82 who was posted as 87 stays at 87 when full credit adds 5.
- **A grade that was lowered on purpose has to be locked,** or the recount raises it.
- **Extensions add up.** With 2 days for the class and 3 for Ann, she has 5.
- **A mark of `"81/90"` is 0.9 of a point,** and not 81 out of 90.

[NOTES.md](NOTES.md) has the finer rules.

### How long it takes

On one machine, a class of 1,000 with 33 assignments and 20 amendments takes 7 seconds. With 3,200 excuses as well, it takes 11, and about 700 MB. A student with 100 harmless voids takes 0.2 seconds, and one with 30 late labs and 3 drops takes 0.5 to 4. Another machine may take two or three times as long.

The courses below are still slow, and their times are for one student. Each lab course is scored by points and has 20 amendments, and its student has 999 free late days.

| The course | Seconds |
|-|-|
| 300 harmless voids on one assignment. Twice as many take about ten times as long | 10 |
| 16 harmless voids on one assignment, all worth different fractions of a point. Each one more can double the time | 0.5 or more |
| 30 labs in hundredths of a point, each 7 days late, with 3 drops and a harmless void on 20 of them | 7 |
| 30 labs in hundredths of a point, each 14 days late, with just 2 drops. It takes 300 MB | 10 |
| 60 uneven labs, each 14 days late, with 5 drops | 18 |
| The best 50 of 100 uneven labs, each a day late | 26 |

## The library

Add it to your project with `stet add DIR course/regrade`, where DIR is this folder. regrade.stet has all that you can import. Its function `regrade` returns an outcome for each student, or fails with a `Refusal` that says which input is wrong and why. Its arguments are plain records, which can also be read from the JSON above. **Read them with `json.decode_strict`.** `json.decode` skips a field that it doesn't know, so a misspelled `student` would give one student's excuse or extension to the whole class.

```
import json
import course/regrade { Amendment, Student, Syllabus, regrade }

pub fn print_causes(syllabus_json: Str, marks_json: Str, amendments_json: Str) {
  rules = json.decode_strict<Syllabus>(syllabus_json)
  students = json.decode_strict<List<Student>>(marks_json)
  amendments = json.decode_strict<List<Amendment>>(amendments_json)
  for outcome in regrade(rules, students, amendments) {
    // This is the letter that stands, which may be a posted one.
    Console.print("{outcome.student} has {outcome.amended.letter(rules)}")
    for step in outcome.steps() {
      Console.print("  {step.name(amendments)} made the total {step.after.total}")
    }
  }
}
```

An outcome's `published`, `amended`, `history` and `steps()` are of the grade that stands, and a step with no `amendment` is the recount. Its `computed` has the computed grades, with their marks, drops, excuses and late days. `waived()` and `unchecked` name amendments. `registrar_list` returns the registrar's rows, and `registrar_csv` writes them.

## What's proved

A computed grade lists each assignment's marks, how late it was, the late days spent on it and whether it was dropped or excused. **The proofs start from those marks and that lateness. It's only tested that they're the student's own, with the right amendments applied.** The rules below hold of what the library returns. That it accepts valid input, and that the command prints its answers faithfully, is also only tested.

Each student's computed grade keeps these rules, both before the first amendment and after the last:
- The total is exactly the weighted mean of the category scores, and the weights add up to 100.
- Each category's score follows from the listed marks. All work that has points to earn counts unless it's dropped or excused, and is penalized for each day late that no late day covers. src/scores.stet has the formulas.
- The late days spent add up to no more than the student has. They only cover days that the work was late, in a category that takes them.
- No required assignment is dropped or excused, no category has more drops than it allows, and each keeps at least one score.
- Required work that has points in the syllabus still has some, and counts in its category's score, whatever the amendments are.
- Excused work uses no drop and no late days, and its marks and lateness are in no score.
- Work is only excused if an amendment excuses that student, or everyone, from it. An excuse that isn't harmless always holds, whatever comes later.
- The letter is the best one whose boundary and minimums are reached, compared exactly.
- With the same marks, lateness and excuses, no other choice of drops and late days gives a higher total or a better letter.

These hold of both the computed grade and the one that stands:
- A harmless amendment never lowers a student's total or letter.
- If every amendment is harmless, nobody ends below their published total or letter, even one that was raised by hand.
- At the point where one student is excused, nobody else's total or letter changes. It's only tested that the excuse has no later effect on them, and that a corrected mark or an extension for one student reaches nobody else.

The published grade and the one that stands follow the four rules under [Posted grades](#posted-grades). With no `posted`, they're the computed ones. A locked grade never changes, and any other ends no lower than the computed one. The recount lowers no total or letter.

These lists are complete and in order, and have nothing extra:
- `steps()` has each amendment, and any recount, at which the student's total or letter changed.
- The registrar's list has each student whose amended letter isn't their published one, with both letters. Its causes are only tested.
- `unchecked` has each `accept_answer` that meets the four conditions in [NOTES.md](NOTES.md#unchecked-answers) for that student.

Adding, subtracting, multiplying, dividing and comparing fractions is exact. Two fractions are `==` just when they're the same number.

## What's only tested

A slow model tries every plan on over 4,000 small random courses. It and other tests check these rules:
- A grade has the student's own marks, with every amendment applied but those listed as waived.
- The computed grade after each amendment is the best that any waivers, drops and late days give.
- Nothing is waived, dropped or spent without a reason, and nobody would be better off without a harmless amendment.
- A paper that's entered by `correct_mark` gets the grade that it would have had if the marks had listed it.
- Bad input is refused, and valid input gets a result. The library would panic if an assumption about checked input failed, and it isn't proved that none can.
- Each report shows what the library returned, and long courses finish in time.

One of three searches plans each category's waivers, late days and drops. src/searches.stet calls them sizes, rounds and the envelope. All three are proved to find the best score, and tested to use the same number of waivers, late days and drops to reach it. Rounds and the envelope are also tested to pick the very same plan. Of plans that tie completely, the search by sizes may pick another.

[AGENTS.md](AGENTS.md) has a map of the code.
