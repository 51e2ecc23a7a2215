#!/usr/bin/env python3
"""Times the built program on courses with many harmless voids. Times are of the processor, so that
other scripts don't add to them."""
import json
import os
import random
import resource
import subprocess
import tempfile


def regrade(category, students, amendments, seconds):
    """Returns the text report and how long it took, which has to be under `seconds`."""
    syllabus = {
        "letters": [{"name": "A", "from": 90}, {"name": "F", "from": 0}],
        "categories": [{"name": "all", "weight": 100, **category}],
    }
    files = {"syllabus.json": syllabus, "marks.json": students, "amendments.json": amendments}
    with tempfile.TemporaryDirectory() as folder:
        for name, contents in files.items():
            with open(os.path.join(folder, name), "w") as file:
                json.dump(contents, file)
        start = resource.getrusage(resource.RUSAGE_CHILDREN).ru_utime
        report = subprocess.check_output([os.environ["PROGRAM"], *files], cwd=folder, text=True)
        took = resource.getrusage(resource.RUSAGE_CHILDREN).ru_utime - start
    assert took < seconds, f"it took {took:.1f} s, and should take under {seconds:.1f}"
    return report, took


def harmless(kind, assignment, question):
    change = {"type": kind, "question": question}
    return {"name": f"{assignment}-{question}", "assignment": assignment, "harmless": True, "change": change}


def void_tests(points, marks_by_student, voided, seconds, scoring="equal"):
    category = {"scoring": scoring, "assignments": [{"name": "project", "questions": points}]}
    students = [
        {"name": f"s{number}", "work": {"project": {"marks": {test: marks[test] for test in points}}}}
        for number, marks in enumerate(marks_by_student)
    ]
    return regrade(category, students, [harmless("void_question", "project", test) for test in voided], seconds)


def a_fifth_of_500_tests_are_voided():
    tests = [f"t{i}" for i in range(500)]
    marks = [{test: int(i >= 100 and (i + n) % 20 > 0) for i, test in enumerate(tests)} for n in range(4)]
    for order in [tests, tests[::-1]]:
        report, _ = void_tests({test: 1 for test in order}, marks, tests[:100], seconds=3)
        assert report.count(": 76.00 F -> 95.00 A\n") == 4 and "waived" not in report, report


def other_questions_add_little_to_voids(rng):
    """Wherever the voids fall, they take about as long as with hardly any other questions."""
    points = {f"t{i}": rng.choice([1, 1, 2]) for i in range(rng.randint(400, 800))}
    marks = [{test: worth * (rng.random() < 0.7) for test, worth in points.items()}]
    kept, *voided = rng.sample(list(points), rng.randint(60, 120))
    scoring = rng.choice(["equal", "points"])
    _, alone = void_tests({test: points[test] for test in [kept, *voided]}, marks, voided, 10, scoring)
    void_tests(points, marks, voided, 3 * alone + 0.5, scoring)


a_fifth_of_500_tests_are_voided()
for seed in range(6):
    other_questions_add_little_to_voids(random.Random(seed))
