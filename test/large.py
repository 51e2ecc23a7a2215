#!/usr/bin/env python3
"""Regrades a large class with the built program, and checks its promises in Python's fractions."""
import csv
import json
import os
import random
import subprocess
import sys
import tempfile
from concurrent.futures import ThreadPoolExecutor
from fractions import Fraction

student_count = int(sys.argv[1]) if len(sys.argv) > 1 else 1000
rng = random.Random(1)


def category(name, weight, count, question_count, **rules):
    assignments = [
        {
            "name": f"{name}{number}",
            "required": number == 0,
            "questions": {f"q{q}": rng.randint(2, 12) for q in range(question_count)},
        }
        for number in range(count)
    ]
    return {"name": name, "weight": weight, "assignments": assignments, **rules}


def submission(assignment, may_be_late):
    marks = {q: rng.randint(points, 2 * points) / 2 for q, points in assignment["questions"].items()}
    days_late = rng.randint(1, 5) if may_be_late and rng.random() < 0.3 else 0
    return {"marks": marks, "answers": {"q0": rng.choice("ABCD")}, "days_late": days_late}


def amendment(assignment, kind, **change):
    name = f"{assignment}-{kind}-{change.get('question', '')}"
    return {"name": name, "assignment": assignment, "harmless": True, "change": {"type": kind, **change}}


categories = [
    category("hw", 25, 12, 5, drop_lowest=2, takes_late_days=True),
    category("lab", 15, 14, 3, drop_lowest=3, takes_late_days=True, scoring="points"),
    category("project", 20, 4, 4, takes_late_days=True),
    category("exam", 40, 3, 30, scoring="points", minimums={"C": 72}),
]
boundaries = {"A": 90, "B": 80, "C": 70, "D": 60, "F": 0}
syllabus = {
    "free_late_days": 6,
    "late_penalty_per_day": 10,
    "categories": categories,
    "letters": [{"name": name, "from": start} for name, start in boundaries.items()],
}
students = [
    {
        "name": f"student{number}",
        "work": {
            assignment["name"]: submission(assignment, group["name"] != "exam")
            for group in categories
            for assignment in group["assignments"]
            if rng.random() < 0.97
        },
    }
    for number in range(student_count)
]
amendments = [amendment(f"exam{q % 3}", "void_question", question=f"q{q}") for q in range(1, 13)]
amendments += [amendment(f"exam{n}", "accept_answer", question="q0", answer="B") for n in range(3)]
amendments += [amendment(name, "void_question", question="q1") for name in ["hw3", "lab5"]]
amendments += [amendment(name, "extend_deadline", days=2) for name in ["hw1", "lab2", "project3"]]

for student in students[::2]:
    student["posted"] = {"letter": rng.choice("ABCDF"), "locked": rng.random() < 0.1}
    if rng.random() < 0.7:
        student["posted"]["total"] = rng.randint(6000, 10500) / 100

# Everyone is excused from one lab, and one student in five from something more.
amendments.append(amendment("lab7", "excuse"))
ill = {}
for student in students[::5]:
    assignment = rng.choice([each for group in categories for each in group["assignments"] if not each["required"]])
    name = f"{student['name']}-ill"
    ill[name] = student["name"]
    amendments.append({**amendment(assignment["name"], "excuse", student=student["name"]), "name": name})

files = {"syllabus.json": syllabus, "marks.json": students, "amendments.json": amendments}
with tempfile.TemporaryDirectory() as folder:
    for name, contents in files.items():
        with open(os.path.join(folder, name), "w") as file:
            json.dump(contents, file)

    def run(flag):
        return subprocess.check_output([os.environ["PROGRAM"], *files, flag], cwd=folder, text=True)

    with ThreadPoolExecutor() as pool:
        report_json, letters_csv = pool.map(run, ["--json", "--registrar"])

report = json.loads(report_json)
assert [entry["student"] for entry in report] == [student["name"] for student in students]
assert any(entry["waived"] for entry in report)
assert any(entry["published"]["letter"] != entry["amended"]["letter"] for entry in report)
assert any(name in ill for entry in report for name in entry["waived"])
assert any(change["amendment"] in ill for entry in report for change in entry["changes"])
for entry, student in zip(report, students):
    for name in entry["waived"] + [change["amendment"] for change in entry["changes"]]:
        assert name not in ill or ill[name] == student["name"], entry
    standing = entry["published"]
    posted = student.get("posted")
    assert ("computed" in entry) == (posted is not None), entry
    if posted:
        assert standing["letter"] == posted["letter"], entry
        assert not (posted["locked"] and entry["changes"]), entry
        computed = entry["computed"]["amended"]
        assert Fraction(computed["total"]) >= boundaries[computed["letter"]], entry
    for change in entry["changes"]:
        assert change["before"] == standing, entry
        standing = change["after"]
        rise = Fraction(standing["total"]) - Fraction(change["before"]["total"])
        # Under a posted total that's higher, a letter can rise alone.
        assert rise > 0 or (posted and rise == 0 and standing != change["before"]), entry
        assert boundaries[standing["letter"]] >= boundaries[change["before"]["letter"]], entry
        is_by_hand = posted and standing["letter"] == posted["letter"]
        assert is_by_hand or Fraction(standing["total"]) >= boundaries[standing["letter"]], entry
    assert standing == entry["amended"], entry

rows = [["student", "published", "amended", "cause"]]
for entry in report:
    before, after = entry["published"]["letter"], entry["amended"]["letter"]
    changes = [each for each in entry["changes"] if each["before"]["letter"] != each["after"]["letter"]]
    if before != after:
        rows.append([entry["student"], before, after, "; ".join(each["amendment"] for each in changes)])
assert list(csv.reader(letters_csv.splitlines())) == rows
