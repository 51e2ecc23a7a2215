[
  {"name": "Ann", "work": {
    "hw1": {"marks": {"all": 20}},
    "hw2": {"marks": {"all": 27}},
    "compiler": {"marks": {"tests": 76, "style": 18}},
    "midterm": {"marks": {"q1": 15, "q2": 0}, "answers": {"q2": "D"}},
    "final": {"marks": {"q1": 20, "q2": 16, "q3": 0}}
  }},
  {"name": "Bo", "work": {
    "hw1": {"marks": {"all": 19}},
    "hw2": {"marks": {"all": 28.5}},
    "hw3": {"marks": {"all": 14}},
    "compiler": {"marks": {"tests": 75, "style": 20}},
    "midterm": {"marks": {"q1": 20, "q2": 5}, "answers": {"q2": "A"}},
    "final": {"marks": {"q1": 25, "q2": 23, "q3": 10}}
  }},
  {"name": "Cy", "work": {
    "hw1": {"marks": {"all": 16}},
    "hw2": {"marks": {"all": 30}, "days_late": 3},
    "hw3": {"marks": {"all": 15}},
    "compiler": {"marks": {"tests": 72, "style": 18}, "days_late": 3},
    "midterm": {"marks": {"q1": 22, "q2": 0}, "answers": {"q2": "C"}},
    "final": {"marks": {"q1": 28, "q2": 26, "q3": 4}}
  }},
  {"name": "Di", "work": {
    "hw1": {"marks": {"all": 15}},
    "hw2": {"marks": {"all": 21}},
    "hw3": {"marks": {"all": 16}},
    "compiler": {"marks": {"tests": 60, "style": 15}},
    "midterm": {"marks": {"q1": 20, "q2": 5}, "answers": {"q2": "A"}},
    "final": {"marks": {"q1": 24, "q2": 23, "q3": 8}}
  }}
]
