{
  "free_late_days": 3,
  "late_penalty_per_day": 10,
  "categories": [
    {
      "name": "homework", "weight": 30, "drop_lowest": 1, "takes_late_days": true,
      "assignments": [
        {"name": "hw1", "questions": {"all": 20}},
        {"name": "hw2", "questions": {"all": 30}},
        {"name": "hw3", "questions": {"all": 20}}
      ]
    },
    {
      "name": "projects", "weight": 30, "takes_late_days": true,
      "assignments": [
        {"name": "compiler", "required": true, "questions": {"tests": 80, "style": 20}}
      ]
    },
    {
      "name": "exams", "weight": 40, "scoring": "points", "minimums": {"C": 55},
      "assignments": [
        {"name": "midterm", "questions": {"q1": 25, "q2": 5}},
        {"name": "final", "questions": {"q1": 30, "q2": 30, "q3": 10}}
      ]
    }
  ],
  "letters": [
    {"name": "A", "from": 90},
    {"name": "B", "from": 80},
    {"name": "C", "from": 70},
    {"name": "D", "from": 60},
    {"name": "F", "from": 0}
  ]
}
