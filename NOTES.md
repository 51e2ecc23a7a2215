# Notes
A grade is a total and a letter. A student's *computed* grade is the one that the syllabus gives for their marks. It's also the one that *stands*, unless a grade was posted for them. A *correction* is a `correct_mark`.

## Rules that must always hold

### My computed grade
- I get the best letter whose boundary and exam minimums I reach, compared exactly, with no rounding either way.
- My total follows from the marks, excuses, drops and late days that my grade lists, and no other choice of drops and late days would give me a better grade.
- I never spend more late days than I have.
- My required work is never dropped. If it has points in the syllabus, it counts in my grade, whatever the amendments are. Apart from excused work, no more of my scores are dropped than the syllabus allows.
- An amendment is only reported as waived for me if applying it would have lowered my total or my letter.
- While I'm excused from some work, my marks and lateness on it make no difference.
- If a second answer might have raised my mark, but my answer isn't recorded and that question wasn't marked again afterwards, the report names me. Whoever the text report names as unchecked is also named when the command is asked for the registrar's list.

### The grade that stands for me
- Every change to my total or letter is reported, with the amendment that made it, or as the recount.
- If every amendment is harmless, I never end below the total or the letter that was published for me, even one that was raised by hand.
- A locked grade never changes.
- The registrar's list has me exactly when my letter ends up different from my published one.

### Both grades
- An amendment that's marked harmless never lowers my total or my letter, and I'd never be better off had it not been made.
- If my paper is found and entered by corrections, my amended total and letter are what they'd be had the marks listed it from the start, on time, with zeros.
- An excuse for another student never changes my grade.

## Other rules

### Working out the computed grade
- Each late day that isn't covered takes the penalty's share of the score that was earned, down to 0. Free late days are whole days, and any number may go to one assignment.
- A drop goes to whichever score helps most, and isn't used if it wouldn't raise its category's score.
- An assignment that isn't required, and whose questions are all void, doesn't count and doesn't use a drop.
- A minimum is measured on the category's score after excuses, drops and late penalties.
- Among plans with the same total and letter, the one with the fewest waivers is chosen, and then the fewest late days. So a category with no weight waives only what its minimum needs.
- Each harmless amendment is waived or applied on its own, for each student, and that's decided again after every later amendment. So a student keeps whichever void questions help them, and a report may list both an amendment's change and its waiver. Waivers are chosen, listed and counted by the computed grade, even if the posted one is locked.
- A void question stays void and excused work stays excused, whatever later amendments say, unless every such void or excuse is harmless and is waived. Work may be excused whether or not it was handed in.
- A corrected mark replaces earlier full credit on its question, unless it's harmless and would hurt.
- Work that the marks don't list is handed in from the student's first corrected mark on it, even if that's waived or its question is void. It has no recorded answers, and any earlier full credit is reported as part of that correction's change.

### Unchecked answers
An `accept_answer` is unchecked for a student when all four of these hold. Waivers, voids, full credit, drops and a locked grade make no difference, and it changes neither a grade nor the exit status.
- Their work is listed, or is entered by a `correct_mark` anywhere in the list.
- They have no recorded answer to that question.
- No `correct_mark` of theirs on that question comes after it.
- Their last entered mark on that question is below its points. That's their last `correct_mark` on it, or else what the marks give, or else 0.

### Refusals
- The weights have to add up to exactly 100, and a mark can't be above its question's points. A posted total may exceed 100, but a posted letter has to be in the syllabus.
- When voids and excuses leave no points to earn, the refusal names the first amendment that does so. If that's a void that empties required work, it names the work, even if the category is emptied too. Otherwise it names the category, and the first such student in the marks. It names nobody if the amendments for the whole class are enough, or if it's so for every one of several students.
- Required work that the syllabus gives no points may be voided.

### Reports
- An amendment answers for the difference that it makes on top of the ones before it. If two together cross a boundary, the later one is named for the letter.
- Printed totals are rounded down, so one that's just under a boundary never looks as if it had reached it.
- The text report gives a student a block only if the grade that stands changed, an amendment was waived for them, or their published or amended grade isn't the computed one. Just in that last case, the block ends with the computed grades.
- For a student with `posted`, `--explain` heads its working `Computed before:` and `Computed after:`, and `--json` adds `computed`.
- `--explain` marks excused work as `excused`, and shows its marks with every amendment applied.
- In a list of unchecked students, a name with a comma or a double quote is put in double quotes, with its own doubled. The registrar's CSV also quotes a line feed or a carriage return, and joins a student's causes with `; `.
- Control characters in names are replaced in the text report and in warnings, and kept in the CSV.
- `--registrar` prints a warning for each unchecked amendment before its list. A warning that can't be written changes neither the list nor the exit status.
