Ann: 77.10 D -> 79.36 C
  void-q3: 77.10 D -> 79.36 C

Bo: stays at 90.20 A
  void-q3: waived, since it would have hurt

Cy: 82.25 B -> 90.00 A
  void-q3: 82.25 B -> 84.02 B
  accept-C: 84.02 B -> 86.25 B
  cy-was-ill: 86.25 B -> 90.00 A

void-q3 changed 2 totals and 1 letter, and was waived for 1 student.
accept-C changed 1 total and 0 letters.
cy-was-ill changed 1 total and 1 letter.
In all, 2 totals and 2 letters changed among 4 students.
