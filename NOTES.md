# Notes

## Open questions
- **What was published?** The brief's inputs are marks, rules and amendments, so the published grade is taken to be the best one that the syllabus gives for the marks before any amendment. A grade that was raised by hand isn't known here, and so isn't protected.
- **Is "grade" the total or the letter?** Both. A harmless amendment lowers neither.
- **May free late days be spent on work that has a minimum?** Such a syllabus is refused. A harmless amendment could bring the minimum within reach, and the student would then have to give up either the better letter or some of their total.

## Rules that must always hold
1. I get the best letter whose boundary and exam minimums I reach, compared exactly, with no rounding either way.
2. An amendment that's marked harmless never lowers my total or my letter, and I'd never be better off had it not been made.
3. I never spend more late days than I have.
4. My required work is never dropped, and no more of my scores are dropped than the syllabus allows.
5. No other choice of drops and late days would give me a better grade.
6. Every change to my total or letter is reported, with the amendment that made it.
