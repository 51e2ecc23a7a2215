# Notes

## Open questions
None.

## Rules that must always hold
My *computed* grade is the one that the syllabus gives for my marks. It's also the one that *stands*, unless a grade was posted for me. Rules 1, 3 to 5, 7, 8, 10 and 14 are about the computed grade, 6 and 11 to 13 are about the one that stands, and 2, 9 and 15 hold of both.

1. I get the best letter whose boundary and exam minimums I reach, compared exactly, with no rounding either way.
2. An amendment that's marked harmless never lowers my total or my letter, and I'd never be better off had it not been made.
3. I never spend more late days than I have.
4. My required work is never dropped. If it has points in the syllabus, it counts in my grade, whatever the amendments are. Apart from excused work, no more of my scores are dropped than the syllabus allows.
5. No other choice of drops and late days would give me a better grade.
6. Every change to my total or letter is reported, with the amendment that made it, or as the recount.
7. My total follows from the marks, excuses, drops and late days that my grade lists.
8. An amendment is only reported as waived for me if applying it would have lowered my total or my letter.
9. If my paper is found and entered by corrections, my amended total and letter are what they'd be had the marks listed it from the start, on time, with zeros.
10. If a second answer might have raised my mark, but my answer isn't recorded and that question wasn't marked again afterwards, the report names me. Whoever the text report names as unchecked is also named when the command is asked for the registrar's list.
11. If every amendment is harmless, I never end below the total or the letter that was published for me, even one that was raised by hand.
12. A locked grade never changes.
13. The registrar's list has me exactly when my letter ends up different from my published one.
14. While I'm excused from some work, my marks and lateness on it make no difference to my computed grade.
15. An excuse for one student changes nobody else's grade.

## Other rules
- "Grade" means both the total and the letter.
- The published grade is the posted one. With none posted, it's the best one that the syllabus gives for the marks, before any amendment.
- A posted total that's left out, or is less than 0.01 from the computed total before any amendment, is taken to be exactly that total, even if it's locked. A posted total earns no letter by itself.
- Unless it's locked, the higher of the published and computed totals stands, and so does the better letter. But while the computed total or letter is below what it was before any amendment, the computed grade stands. That's decided afresh after each amendment.
- A grade that was posted too low rises before the first amendment, in a change named `recount`. If anyone has a posted grade, an amendment of that name is refused.
- Waivers and unchecked answers are chosen, listed and counted by the computed grade, even for a student whose grade is locked.
- A syllabus is refused if free late days may be spent on work that has a minimum.
- Voids and excuses that together would leave one of a student's categories with no points to earn are refused, even harmless ones. The message names the first amendment that does so, and the first such student in the marks. It names nobody if the amendments for the whole class are enough, or if it's so for every one of several students.
- Voids that would take all of a required assignment's points are refused with its name and that of the void that takes the last of them, even if that would also empty its category. Required work that the syllabus gives no points may be voided.
- Each harmless amendment is waived or applied on its own, for each student, and that's decided again after every later amendment. So harmless voids on one exam are waived one by one, and a student keeps whichever questions help them.
- An amendment that isn't marked harmless applies to everyone that it names, even if it lowers their grade.
- An amendment answers for the difference that it makes on top of the ones before it. If two together cross a boundary, the later one is named for the letter.
- Each late day that isn't covered takes the penalty's share of the score that was earned, down to 0. Free late days are whole days, and any number may go to one assignment.
- A drop goes to whichever score helps most, and isn't used if it wouldn't raise its category's score. Each category keeps at least one score.
- A minimum is measured on the category's score after drops and late penalties.
- Among plans with the same total and letter, the one with the fewest waivers is chosen, and then the fewest late days. So a category with no weight waives only what its minimum needs.
- An assignment that isn't required, and whose questions are all void, doesn't count, and doesn't use a drop.
- A void question stays void, whatever later amendments say about it, except for a student for whom the void is waived. A later amendment can bring that about, and the report then lists both the void's earlier change and its waiver.
- Excused work stays excused, whatever later amendments say about it, except for a student for whom the excuse is waived. As with a void, a later amendment can bring that about. Its row in `--explain` has its marks with every amendment applied.
- Work that's excused more than once counts only if all of those excuses are harmless, and then all are reported as waived.
- Work that the marks don't list is handed in from the student's first corrected mark on it, even if that's waived or its question is void. It's on time, with no recorded answers, and 0 on each question until an amendment says otherwise.
- Full credit that was given before a paper was found is reported as part of its first correction's change. The grades before that correction stay as they are.
- A corrected mark replaces earlier full credit on its question, unless it's harmless and would hurt.
- There's no extra credit: a mark above its question's points is refused. The weights have to add up to exactly 100.
- Printed totals are rounded down, so one that's just under a boundary never looks as if it had reached it.
- The text report gives a student a block only if their grade changed, an amendment was waived for them, or their published or amended grade isn't the computed one. Being named as unchecked isn't enough.
- A block ends with the computed grades only if the published or the amended grade differs from them. A difference that comes and goes between amendments isn't shown.
- `--registrar` warns of unchecked papers before it prints the list, with control characters replaced as in the text report. A warning that can't be written changes neither the list nor the exit status.
- The registrar's list gives names exactly as they were written, with any control characters. A line break, which gets a field quoted, is a line feed or a carriage return.
