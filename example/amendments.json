[
  {"name": "void-q3", "assignment": "final", "harmless": true,
   "change": {"type": "void_question", "question": "q3"}},
  {"name": "accept-C", "assignment": "midterm", "harmless": true,
   "change": {"type": "accept_answer", "question": "q2", "answer": "C"}},
  {"name": "cy-was-ill", "assignment": "compiler", "harmless": true,
   "change": {"type": "extend_deadline", "student": "Cy", "days": 3}}
]
