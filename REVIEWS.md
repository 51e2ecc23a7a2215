# Reviews

## 2027-01-08, of ea07e15

One bug: a case that's far too slow. No wrong grade, lost change or panic was found.

### What was tried
- 20,000 random courses through the built command, against a separate brute-force model. They had every kind of amendment, posted grades, minimums, weights of 0 and many ties. It agreed on which were refused (3,832), and on every total, letter, change and registrar's row. The listed waivers always gave the best grade, and were as few as possible.
- Repeated keys, misspelled fields, odd numbers and names, 2^56 days late, an empty class, files that were cut short, doubled, swapped, linked or piped, and a full disk.
- Calling the library from another project, and timing long courses, large allowances and large classes. README.md's slow case is as it says: 16 harmless voids of different fractions take 2 seconds, and 18 take 9.

### Bugs

**1. One student with many free late days takes minutes, in a category that's scored by points and has several drops.** Ann has an accommodation of unlimited late days, entered as 999, and hands in each of 30 labs a week late. There are 3 drops and 20 amendments. This writes the input:

```python
import json
labs = [f"lab{i}" for i in range(30)]
json.dump({"free_late_days": 5, "late_penalty_per_day": 10,
  "letters": [{"name": "A", "from": 90}, {"name": "F", "from": 0}],
  "categories": [{"name": "labs", "weight": 100, "scoring": "points",
    "drop_lowest": 3, "takes_late_days": True,
    "assignments": [{"name": lab, "questions": {"a": 5, "b": 5}} for lab in labs]}]},
  open("syllabus.json", "w"))
json.dump([{"name": "Ann", "free_late_days": 999, "work": {
  lab: {"marks": {"a": i % 5, "b": 3 + i % 3}, "days_late": 7}
  for i, lab in enumerate(labs)}}], open("marks.json", "w"))
json.dump([{"name": f"free{i}", "assignment": labs[i], "harmless": True,
  "change": {"type": "full_credit", "question": "a"}} for i in range(20)],
  open("amendments.json", "w"))
```

- **Right answer:** `Ann: 62.96 F -> 84.07 F`, in about a second. Every lab is worth 10, so `"scoring": "equal"` is the same course, and that prints the same report in 0.7 seconds. README.md's timings don't warn of this: 40 labs with 5 drops and 10 late days are said to take 0.15 seconds a student.
- **What it did:** it printed that answer after 150 seconds, for this one student. With each lab 14 days late, it was stopped unfinished after 400 seconds, where `"equal"` takes 1.8.

### For the owner to decide
Each of these was seen, and none breaks a written rule.

1. **A small correction can take away a letter that was raised by hand.** Ann has 85.00 and was posted an A. A correction of 0.1 point that isn't harmless takes her to 84.50 B. An excuse that isn't harmless does the same, if the work was above her average.
2. **A grade that was lowered on purpose is raised, unless it's locked.** Ann has 85.00 and was posted an F, say for cheating. With no amendments at all, the registrar's list has `Ann,F,B,recount`.
3. **An ill student can't be excused from required work.** The whole run is refused. This is the open question in NOTES.md.
4. **An excuse that loses its student is for the whole class.** The command takes `"student": null` that way. It refuses a misspelled `"studnet"`, but a library user who reads the JSON with `json.decode`, as test/library.sh does, excuses everyone with no warning. README.md says that unknown fields are refused, and doesn't say that this takes `json.decode_strict`.
5. **A blank or differently written answer is passed over without a word.** Accepting `C` neither credits nor names a student whose recorded answer is `c` or `""`.
6. **Correcting one mark can undo or bring in the class's full credit.** After full credit on a 5-point question, a correction to 4 that isn't harmless leaves Ann alone with 4. And entering a 0 for work that was never handed in gives that student the full credit on its other questions.
7. **Harmless voids let a student keep just their best questions.** With both questions of an assignment voided, Ann keeps only the one that she got right, so her 8 of 10 becomes 5 of 5.
8. **A locked total can be reported lower than it was posted.** Posted as a locked 90 A, with a computed 89.995, Ann `stays at 89.99 A`.
9. **The registrar's list passes a name like `=1+1` on as it is,** for a spreadsheet to run, and any terminal escapes with it.
10. **Memory grows with students times amendments.** One corrected mark for each student takes 0.7 GB for 2,000 students, and 2.8 GB for 4,000. Five each for 2,000 take 4.3 GB.

## 2027-01-08, second review, of d6195ae

One more bug, which is also a slow case. No wrong grade, lost change or panic was found. The code hasn't changed since the review above, so its bug is still open.

### What was tried
- 5,000 random courses too large for brute force, with up to 48 assignments and 25 amendments. In the 4,910 that weren't refused, every row, score and letter in `--explain` was worked out again from the inputs, and the text report's counts were compared with `--json`. Reordering the categories, assignments, questions and students changed no grade. Leaving out a sampled harmless amendment never helped, and applying a sampled waived one always hurt.
- Timing 1,500 random course shapes with up to 21 late days, where the slowest student took 8 seconds. Also categories with no weight but a minimum, long runs of excuses, the best 50 of 200, and assignments with hundreds of questions.
- Line breaks, escapes, wide and right-to-left names in `--explain`, a change's fields in another order or of the wrong kind, nulls, repeated options, and an allowance and lateness that are both 2^56.
- From another project, writing the library's inputs as JSON and reading them back, and odd text for `Fraction.read`.

### Bugs

**1. Harmless voids on an assignment with many questions take minutes for a small class.** A project is marked by 500 automatic tests, worth 1 point each. The first 100 were faulty, so all 40 students failed them, and the instructor voids them. There are no drops, late days or fractions. This writes the input:

```python
import json
tests = [f"t{i}" for i in range(500)]
json.dump({"letters": [{"name": "A", "from": 90}, {"name": "F", "from": 0}],
  "categories": [{"name": "project", "weight": 100,
    "assignments": [{"name": "compiler", "questions": {t: 1 for t in tests}}]}]},
  open("syllabus.json", "w"))
json.dump([{"name": f"s{n}", "work": {"compiler": {"marks": {
  t: int(i >= 100 and (i + n) % 20 > 0) for i, t in enumerate(tests)}}}} for n in range(40)],
  open("marks.json", "w"))
json.dump([{"name": f"void-{t}", "assignment": "compiler", "harmless": True,
  "change": {"type": "void_question", "question": t}} for t in tests[:100]],
  open("amendments.json", "w"))
```

- **Right answer:** `76.00 F -> 95.00 A` for everyone, with nothing waived, in seconds. With `"harmless": false`, the very same report takes 8 seconds. README.md says that voids cost the most, but gives 0.5 seconds a student for 60 of them, and its only warning of worse is for points that are different fractions.
- **What it did:** it printed that answer after 340 seconds, or 8.5 a student. With the syllabus listing the same tests in reverse, it took 79 seconds.

### For the owner to decide
Each of these was seen, and none breaks a written rule. In 1, 2, 5 and 7, the course is one exam, whose questions are worth 90, 5 and 5.

1. **After a second posting, a correction downward can be ignored.** Ann's 87 B became 92 A by full credit, and you post that and give it as `posted`. You then add a correction that isn't harmless, and takes away 4 points. She `stays at 92.00 A`, and the correction `changed 0 totals`, since 88 is still above her first 87. Without `posted`, she ends at 88.00 B.
2. **A curve or a bonus swallows a correction.** Ann has 82 and was posted as 87 B, with a bonus of 5. Bo earned his 87. Both missed a 5-point question that then gets full credit. Bo goes to 92.00 A, and Ann stays at 87.00 B.
3. **Voiding every question lets a student out of required work.** Ann never sat the required final, and a harmless void of its only question takes her from 63.00 D to 90.00 A. It's waived for Bo, so his final still counts. An excuse that would do the same is refused.
4. **Work that arrives after grades are posted can't be late.** A student with no paper gets a 2-day extension. However long after that it's handed in, `correct_mark` enters it as on time, and no amendment can add days.
5. **Extensions add up.** With 2 days for the class and 3 for Ann, her work that's 5 days late has no penalty, and she goes from 50.00 F to 100.00 A.
6. **An Incomplete has no good form.** A posted `I` refuses the whole run, even if it's locked. If `I` is added as a last letter from 0, and isn't locked, a student with 40 gets the registrar's row `Ann,I,F,recount`.
7. **A mark written as `"81/90"` is 0.9 of a point,** and not 81 out of 90. With 5 and 5 on the rest, Ann gets 10.90 F, with no warning.
8. **`--registrar` gives no sign that papers are still unchecked,** even on stderr, so a list can be sent off without a student whom a second answer would lift from B to A. And in the text report, `Lee, Di` and `Bo` are named as `Lee, Di, Bo`, which reads as three students.
9. **A blank mark is hard to find in a file of one line.** The refusal says `"[0].work.*.marks.*"`, and names neither the assignment nor the question.
