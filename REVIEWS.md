# Reviews

## 2027-01-08, of ea07e15

One bug: a case that's far too slow. No wrong grade, lost change or panic was found.

### What was tried
- 20,000 random courses through the built command, against a separate brute-force model. They had every kind of amendment, posted grades, minimums, weights of 0 and many ties. It agreed on which were refused (3,832), and on every total, letter, change and registrar's row. The listed waivers always gave the best grade, and were as few as possible.
- Repeated keys, misspelled fields, odd numbers and names, 2^56 days late, an empty class, files that were cut short, doubled, swapped, linked or piped, and a full disk.
- Calling the library from another project, and timing long courses, large allowances and large classes. README.md's slow case is as it says: 16 harmless voids of different fractions take 2 seconds, and 18 take 9.

### Bugs

**1. One student with many free late days takes minutes, in a category that's scored by points and has several drops.** Ann has an accommodation of unlimited late days, entered as 999, and hands in each of 30 labs a week late. There are 3 drops and 20 amendments. This writes the input:

```python
import json
labs = [f"lab{i}" for i in range(30)]
json.dump({"free_late_days": 5, "late_penalty_per_day": 10,
  "letters": [{"name": "A", "from": 90}, {"name": "F", "from": 0}],
  "categories": [{"name": "labs", "weight": 100, "scoring": "points",
    "drop_lowest": 3, "takes_late_days": True,
    "assignments": [{"name": lab, "questions": {"a": 5, "b": 5}} for lab in labs]}]},
  open("syllabus.json", "w"))
json.dump([{"name": "Ann", "free_late_days": 999, "work": {
  lab: {"marks": {"a": i % 5, "b": 3 + i % 3}, "days_late": 7}
  for i, lab in enumerate(labs)}}], open("marks.json", "w"))
json.dump([{"name": f"free{i}", "assignment": labs[i], "harmless": True,
  "change": {"type": "full_credit", "question": "a"}} for i in range(20)],
  open("amendments.json", "w"))
```

- **Right answer:** `Ann: 62.96 F -> 84.07 F`, in about a second. Every lab is worth 10, so `"scoring": "equal"` is the same course, and that prints the same report in 0.7 seconds. README.md's timings don't warn of this: 40 labs with 5 drops and 10 late days are said to take 0.15 seconds a student.
- **What it did:** it printed that answer after 150 seconds, for this one student. With each lab 14 days late, it was stopped unfinished after 400 seconds, where `"equal"` takes 1.8.

### For the owner to decide
Each of these was seen, and none breaks a written rule.

1. **A small correction can take away a letter that was raised by hand.** Ann has 85.00 and was posted an A. A correction of 0.1 point that isn't harmless takes her to 84.50 B. An excuse that isn't harmless does the same, if the work was above her average.
2. **A grade that was lowered on purpose is raised, unless it's locked.** Ann has 85.00 and was posted an F, say for cheating. With no amendments at all, the registrar's list has `Ann,F,B,recount`.
3. **An ill student can't be excused from required work.** The whole run is refused. This is the open question in NOTES.md.
4. **An excuse that loses its student is for the whole class.** The command takes `"student": null` that way. It refuses a misspelled `"studnet"`, but a library user who reads the JSON with `json.decode`, as test/library.sh does, excuses everyone with no warning. README.md says that unknown fields are refused, and doesn't say that this takes `json.decode_strict`.
5. **A blank or differently written answer is passed over without a word.** Accepting `C` neither credits nor names a student whose recorded answer is `c` or `""`.
6. **Correcting one mark can undo or bring in the class's full credit.** After full credit on a 5-point question, a correction to 4 that isn't harmless leaves Ann alone with 4. And entering a 0 for work that was never handed in gives that student the full credit on its other questions.
7. **Harmless voids let a student keep just their best questions.** With both questions of an assignment voided, Ann keeps only the one that she got right, so her 8 of 10 becomes 5 of 5.
8. **A locked total can be reported lower than it was posted.** Posted as a locked 90 A, with a computed 89.995, Ann `stays at 89.99 A`.
9. **The registrar's list passes a name like `=1+1` on as it is,** for a spreadsheet to run, and any terminal escapes with it.
10. **Memory grows with students times amendments.** One corrected mark for each student takes 0.7 GB for 2,000 students, and 2.8 GB for 4,000. Five each for 2,000 take 4.3 GB.
