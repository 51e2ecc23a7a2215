#!/usr/bin/env python3
"""Times the built program on courses with many harmless voids or many late days. Times are of the
processor, so that other scripts don't add to them."""
import json
import os
import random
import resource
import subprocess
import tempfile


def regrade(categories, students, amendments, seconds):
    """Returns the text report and how long it took, which has to be under `seconds`."""
    syllabus = {
        "letters": [{"name": "A", "from": 90}, {"name": "F", "from": 0}],
        "late_penalty_per_day": 10,
        "categories": [
            {"name": f"c{at}", "weight": 100 // len(categories), **each} for at, each in enumerate(categories)
        ],
    }
    files = {"syllabus.json": syllabus, "marks.json": students, "amendments.json": amendments}
    with tempfile.TemporaryDirectory() as folder:
        for name, contents in files.items():
            with open(os.path.join(folder, name), "w") as file:
                json.dump(contents, file)
        start = resource.getrusage(resource.RUSAGE_CHILDREN).ru_utime
        report = subprocess.check_output([os.environ["PROGRAM"], *files], cwd=folder, text=True)
        took = resource.getrusage(resource.RUSAGE_CHILDREN).ru_utime - start
    assert took < seconds, f"it took {took:.1f} s, and should take under {seconds:.1f}"
    return report, took


def harmless(kind, assignment, question):
    change = {"type": kind, "question": question}
    return {"name": f"{assignment}-{question}", "assignment": assignment, "harmless": True, "change": change}


def void_tests(points, marks_by_student, voided, seconds, scoring="equal"):
    category = {"scoring": scoring, "assignments": [{"name": "project", "questions": points}]}
    students = [
        {"name": f"s{number}", "work": {"project": {"marks": {test: marks[test] for test in points}}}}
        for number, marks in enumerate(marks_by_student)
    ]
    return regrade([category], students, [harmless("void_question", "project", test) for test in voided], seconds)


def a_fifth_of_500_tests_are_voided():
    tests = [f"t{i}" for i in range(500)]
    marks = [{test: int(i >= 100 and (i + n) % 20 > 0) for i, test in enumerate(tests)} for n in range(4)]
    for order in [tests, tests[::-1]]:
        report, _ = void_tests({test: 1 for test in order}, marks, tests[:100], seconds=3)
        assert report.count(": 76.00 F -> 95.00 A\n") == 4 and "waived" not in report, report


def other_questions_add_little_to_voids(rng):
    """Wherever the voids fall, they take about as long as with hardly any other questions."""
    points = {f"t{i}": rng.choice([1, 1, 2]) for i in range(rng.randint(400, 800))}
    marks = [{test: worth * (rng.random() < 0.7) for test, worth in points.items()}]
    kept, *voided = rng.sample(list(points), rng.randint(60, 120))
    scoring = rng.choice(["equal", "points"])
    _, alone = void_tests({test: points[test] for test in [kept, *voided]}, marks, voided, 10, scoring)
    void_tests(points, marks, voided, 3 * alone + 0.5, scoring)


def late_labs(labs_by_category, free_days, seconds, drops=3, scoring="points"):
    """Each lab has its points, marks and days late. The first 20 get full credit for `a`."""
    categories, work = [], {}
    for labs in labs_by_category:
        assignments = []
        for points, marks, days_late in labs:
            name = f"lab{len(work)}"
            assignments.append({"name": name, "questions": dict(zip("ab", points))})
            work[name] = {"marks": dict(zip("ab", marks)), "days_late": days_late}
        categories.append(
            {"scoring": scoring, "drop_lowest": drops, "takes_late_days": True, "assignments": assignments}
        )
    ann = {"name": "Ann", "free_late_days": free_days, "work": work}
    return regrade(categories, [ann], [harmless("full_credit", lab, "a") for lab in list(work)[:20]], seconds)


def thirty_labs_are_all_late():
    for days_late, free_days, seconds, change in [
        (7, 100, 5, "46.29 F -> 60.03 F"),
        (7, 999, 5, "62.96 F -> 84.07 F"),
        (14, 999, 10, "62.96 F -> 84.07 F"),
    ]:
        labs = [((5, 5), (i % 5, 3 + i % 3), days_late) for i in range(30)]
        report, _ = late_labs([labs], free_days, seconds)
        assert report.startswith(f"Ann: {change}\n"), report


def points_take_little_longer_than_equal_scoring(rng, drops):
    """The labs' points are uneven, and two categories may compete for the late days."""
    unit, days_late = rng.choice([1, 4]), rng.choice([4, 7, 14])
    share = rng.choice([lambda: 1, lambda: rng.uniform(0.3, 1), lambda: rng.random()])

    def lab():
        points = [rng.randint(2 * unit, 20 * unit) for _ in "ab"]
        marks = [round(worth * share()) for worth in points]
        return [each / unit for each in points], [each / unit for each in marks], days_late - rng.randint(0, 2)

    labs_by_category = [[lab() for _ in range(count)] for count in rng.choice([[30], [24, 12]])]
    free_days = rng.choice([100, 999])
    _, equal = late_labs(labs_by_category, free_days, 30, drops, "equal")
    late_labs(labs_by_category, free_days, 4 * equal + 1, drops)


thirty_labs_are_all_late()
a_fifth_of_500_tests_are_voided()
for seed in range(6):
    other_questions_add_little_to_voids(random.Random(seed))
for seed in range(10):
    points_take_little_longer_than_equal_scoring(random.Random(seed), drops=(seed + 3) % 5)
