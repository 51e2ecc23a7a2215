# regrade

A library and a command that apply corrections to published course grades. Given the syllabus, the marks and a list of amendments, it chooses each student's drops and late days afresh, and reports every changed total and letter with the amendment that caused it. An amendment that's marked harmless is waived for any student whom it would hurt.

**A grade that was changed by hand is protected if the marks give it as `posted`.** Harmless amendments never lower it, and a locked one never changes. For a student with no `posted`, the published grade is taken to be the one that the syllabus gives for the marks.

## Run it

    stet build src/regrade/main.stet -o tmp/regrade
    cd example
    ../tmp/regrade syllabus.json marks.json amendments.json

That prints:

    Ann: 77.10 D -> 79.36 C
      void-q3: 77.10 D -> 79.36 C

    Bo: stays at 90.20 A
      void-q3: waived, since it would have hurt

    Cy: 82.25 B -> 90.00 A
      void-q3: 82.25 B -> 84.02 B
      accept-C: 84.02 B -> 86.25 B
      cy-was-ill: 86.25 B -> 90.00 A

    void-q3 changed 2 totals and 1 letter, and was waived for 1 student.
    accept-C changed 1 total and 0 letters.
    cy-was-ill changed 1 total and 1 letter.
    In all, 2 totals and 2 letters changed among 4 students.

Add one of `--explain Cy` for the working behind one student's grade, `--json` for every student's exact totals, or `--registrar` for the letters that changed. It exits with 1 if an input is refused, 2 for a wrong command line or a file that can't be read, and 3 if its output was lost.

`--registrar` prints CSV, with a row for each student whose amended letter differs from their published one. `cause` names each change that altered their letter, joined by `; `. Names are written as they are, so a spreadsheet would take one that starts with `=` for a formula.

    student,published,amended,cause
    Ann,D,C,void-q3
    Cy,B,A,cy-was-ill

The list may be incomplete while papers are [unchecked](#the-inputs). So for each amendment that's unchecked for anyone, `--registrar` also prints a line on standard error, and still exits with 0:

    regrade: accept-C: No answer is recorded for Bo, "Lee, Di". Check by hand.

## The inputs

example/ has one of each. Weights, boundaries, minimums and penalties are percentages. A number is written as `7`, `89.5` or `"100/3"`, with no sign or exponent. An unknown field is refused.

**The syllabus** has `categories`, `letters` (best first, the last `from` 0), `free_late_days` and `late_penalty_per_day`. Both of those are 0 if left out. Each category has a `name`, a `weight` and `assignments`, and may have:

| Field | Meaning |
|-|-|
| `scoring` | `"equal"`, the default, averages the assignments' percentages. `"points"` divides all the points earned by all the points possible |
| `drop_lowest` | Up to this many scores are dropped, but never an assignment that's `required` |
| `takes_late_days` | Free late days may be spent here. It can't be combined with `minimums` |
| `minimums` | `{"C": 55}` means that a C or better needs 55% in this category |

**The marks** list the students. Each has a `name`, their `work` by assignment, and perhaps their own `free_late_days` and a `posted` grade. A piece of work has `marks` for every question, and may have `answers` and `days_late`. Work that isn't listed scores 0, unless it's found and entered by `correct_mark`.

**The amendments** apply in order. Each has a `name`, an `assignment`, `harmless` and a `change`:

| The change's `type` | Its fields | What it does |
|-|-|-|
| `void_question` | `question` | Takes it out of both the points earned and the points possible |
| `full_credit` | `question` | Gives its points to all who handed the work in |
| `accept_answer` | `question`, `answer` | Gives its points to all whose recorded answer is exactly this |
| `correct_mark` | `student`, `question`, `points` | Replaces one mark. If the work wasn't listed, it now counts as handed in, and gets any full credit, earlier or later |
| `extend_deadline` | `days`, and `student` unless it's for everyone | Makes the work that many days less late |
| `excuse` | `student` unless it's for everyone | Takes the whole assignment out of the computed grade, whether or not it was handed in |

To amend everyone's work, leave `student` out. `"student": null` is refused.

With an `excuse`, the rest of the category carries its weight, and any minimum is measured on that rest. It uses no drop and no late days, and the category still keeps at least one score. `--explain` marks the work `excused`. **An excuse for `required` work is refused,** since that's never dropped. So are voids, harmless or not, that together would take all of its points. To cancel such work, take `required` off it in the syllabus. Excuses and voids that together would leave one of a student's categories with no points to earn are refused too.

An `accept_answer` can't help a student whose answer wasn't recorded, so the report names them under its counts, as in `No answer is recorded for Bo, Eve. Check by hand.` A name with a comma or a double quote is put in double quotes, with its own doubled. It's *unchecked* for a student when all of these hold:
- Their work is listed, or is entered by a `correct_mark` anywhere in the list.
- They have no recorded answer to that question.
- No `correct_mark` of theirs on that question comes after it. So once you've looked at a paper, enter its mark, even if that's the same.
- Their last entered mark on that question is below its points. That's their last `correct_mark` on it, or else what the marks give, or else 0.

`--explain` has a line for each, and `--json` lists them in each student's `unchecked`. Waivers, voids, full credit and drops make no difference to this, and it changes neither a grade nor the exit status.

## Posted grades

Give a student `"posted": {"letter": "A"}` to start from the grade that you really posted. It may also have a `total`, which may exceed 100, and `"locked": true`. The letter has to be in the syllabus. The grade that the syllabus gives for the marks is the *computed* one, and drops, late days, waivers and unchecked answers all belong to it. The reports are of the grade that *stands*:
- The published grade is the posted one. A total that's left out, or is less than 0.01 from the computed total before any amendment, is taken to be that total. A posted total earns no letter by itself.
- A locked grade stands as published.
- Otherwise the higher of the published and computed totals stands, and so does the better letter. So a grade that was posted too low rises at once, in a change named `recount`. If anyone has `posted`, no amendment may have that name.
- While an amendment that isn't harmless leaves the computed total or letter below what it was before any amendment, the computed grade stands. The protection returns if both recover.

A student whose published or amended grade isn't the computed one always has a block, which ends with the computed grades:

    Bo: 78.00 C -> 86.00 B
      recount: 78.00 C -> 80.00 B
      q3-free: 80.00 B -> 86.00 B
      by the syllabus: 80.00 B -> 86.00 B

For a student with `posted`, `--explain` heads its working `Computed before:` and `Computed after:`, and `--json` adds `computed`.

## Limits that could mislead you

- **`posted` is the grade from before every amendment in the list.** Giving a later posting there can hide a correction downward.
- **A posted curve or bonus is a floor,** and isn't added on top of a correction. A student with 82 who was posted as 87 stays at 87 when full credit adds 5.
- **A grade that was lowered on purpose has to be locked,** or the recount raises it.
- **Extensions add up.** With 2 days for the class and 3 for Ann, she has 5.
- **A mark of `"81/90"` is 0.9 of a point,** and not 81 out of 90.

NOTES.md has the finer rules.

## The library

Add it to your project with `stet add DIR course/regrade`, where DIR is this folder. regrade.stet has all that you can import, and its function `regrade` is the entry point. It reads no files, and fails with a `Refusal` that says which input is wrong and why. Its arguments are plain records, which can also be read from the JSON above. **Read them with `json.decode_strict`, as the command does.** `json.decode` skips a field that it doesn't know, so a misspelled `student` would give one student's excuse or extension to the whole class.

An outcome's `published`, `amended`, `history` and `steps()` are of the grade that stands, and a step whose `amendment` is none is the recount. Its `computed` has the computed grades, with their marks, drops and late days. There, a treatment's `is_excused` tells excused work from work that `is_dropped`. `waived()` and `unchecked` name the amendments that are waived and unchecked for that student. `registrar_list` returns the registrar's rows, and `registrar_csv` writes them.

```
import json
import course/regrade { Amendment, Student, Syllabus, regrade }

pub fn print_causes(syllabus_json: Str, marks_json: Str, amendments_json: Str) {
  rules = json.decode_strict<Syllabus>(syllabus_json)
  students = json.decode_strict<List<Student>>(marks_json)
  corrections = json.decode_strict<List<Amendment>>(amendments_json)
  for outcome in regrade(rules, students, corrections) {
    // This is the letter that stands, which may be a posted one.
    Console.print("{outcome.student} has {outcome.amended.letter(rules)}")
    for step in outcome.steps() {
      Console.print("  {step.name(corrections)} made the total {step.after.total}")
    }
  }
}
```

## How long it takes

These times are from one machine, and another may take two or three times as long. A class of 1,000, with 33 assignments and 20 amendments, takes 7 seconds. With 3,200 excuses as well, it takes 11, and about 700 MB.

The times below are for one student. Each lab course is scored by points and has 20 amendments to its labs, and its student has 999 free late days.

| The course | Seconds |
|-|-|
| 60 harmless voids on three exams | 0.1 |
| 100 harmless voids among one assignment's 500 questions | 0.2 |
| 30 labs that are each 7 days late, with 3 drops | 0.5 |
| The same with uneven points, whole or in hundredths | 1 or 2 |
| The same 14 days late, with even, uneven or hundredths of points | 1, 2 or 4 |

These are still slow:

| The course | Seconds |
|-|-|
| 300 harmless voids on one assignment. Twice as many take about ten times as long | 10 |
| 16 harmless voids on one assignment, all worth different fractions of a point. Each one more can double the time | 0.5 or more |
| 30 labs in hundredths of a point, each 7 days late, with 3 drops and a harmless void on 20 of them | 7 |
| 30 labs in hundredths of a point, each 14 days late, with just 2 drops. It takes 300 MB | 10 |
| 60 uneven labs, each 14 days late, with 5 drops | 18 |
| The best 50 of 100 uneven labs, each a day late | 26 |

## What's proved

A computed grade lists each assignment's marks, how late it was, the late days spent on it and whether it was dropped or excused. **The proofs start from those marks and that lateness. It's only tested that they're the student's own, with the right amendments applied.** The rules below hold of what the library returns. That it accepts valid input, and that the command prints its answers faithfully, is also only tested.

Each student's computed grade keeps these rules, both before the first amendment and after the last:
- The total is exactly the weighted mean of the category scores, and the weights add up to 100.
- Each category's score follows from the listed marks. All work that has points to earn counts unless it's dropped or excused, and is penalized for each day late that no late day covers. src/scores.stet has the formulas.
- The late days spent add up to no more than the student has. They only cover days that the work was late, in a category that takes them.
- No required assignment is dropped or excused, no category has more drops than it allows, and each keeps at least one score.
- Required work that has points in the syllabus still has some, and counts in its category's score, whatever the amendments are.
- Excused work uses no drop and no late days, and its marks and lateness are in no score.
- Work is only excused if an amendment excuses that student, or everyone, from it. An excuse that isn't harmless always holds, whatever comes later.
- The letter is the best one whose boundary and minimums are reached, compared exactly.
- With the same marks, lateness and excuses, no other choice of drops and late days gives a higher total or a better letter.

These hold of both the computed grade and the one that stands:
- A harmless amendment never lowers a student's total or letter.
- If every amendment is harmless, nobody ends below their published total or letter, even one that was raised by hand.
- At the point where one student is excused, nobody else's total or letter changes. It's only tested that the excuse has no later effect on them, and that a corrected mark or an extension for one student reaches nobody else.

The published grade and the one that stands follow the four rules under [Posted grades](#posted-grades). With no `posted`, they're the computed ones. A locked grade never changes, and any other ends no lower than the computed one. The recount lowers no total or letter.

These lists are complete and in order, and have nothing extra:
- `steps()` has each amendment, and any recount, at which the student's total or letter changed.
- The registrar's list has each student whose amended letter isn't their published one, with both letters. Its causes are only tested.
- `unchecked` has each `accept_answer` that meets the four conditions under [The inputs](#the-inputs) for that student.

Adding, subtracting, multiplying, dividing and comparing fractions is exact. Two fractions are `==` just when they're the same number.

## What's only tested

Much of what isn't proved is compared with a model that tries every plan. Its 4,000 or more small random courses have up to three students, fractional numbers and every kind of amendment, and over 800 of them have posted grades.
- The marks and lateness that a grade lists are the student's own, with every amendment applied but those listed as waived. A harmless excuse is either applied or listed as waived.
- A paper that's entered by corrections gets the grade that it would have had, had the marks listed it with zeros. The grades before its first correction aren't affected.
- The computed total and letter recorded after each amendment are the best that any waivers, drops and late days give at that point.
- Ties go to the fewest waivers, and then the fewest late days. Each drop raises its category's score.
- An amendment that's reported as waived would have lowered the computed total or letter, with the other waivers as they are.
- Voids and excuses that leave a student's category with no points are refused.
- Valid input is accepted, and gets a result. The library still panics if an assumption about checked input fails, such as that each category has points to earn, and it isn't proved that none can.

Long courses test that drops, late days, voids and excuses are chosen in time, and test/speed.py times many voids and many late days. The quicker searches for those are tested to choose the same plans as the plain ones, even in a tie. Random courses also test that nobody would be better off without a harmless amendment, that other marks or lateness on work that stays excused give the same computed grade, that excuses don't change which answers are unchecked, that the text report lists and counts every amendment's changes and waivers, that the registrar's list names the right causes, that `--registrar` warns of just those whom the text report names as unchecked, and that the text report names whoever might have gained by a second answer and wasn't marked again. Random amendments test that their JSON reads back the same, and is refused if `student` is null or misspelled. Examples test which inputs are refused, how numbers are read and printed, the report's lines for the recount and the computed grades, CSV quoting, `--explain` and `--json`.
