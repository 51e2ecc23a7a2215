// A total and a letter, without the working behind them.
import ./fraction { Fraction }
import ./grading { Grade }
import ./syllabus { Syllabus }

pub data Standing { total: Fraction, rank: Size }

pub fn Standing.of(grade: Grade) -> Standing { Standing { total: grade.total, rank: grade.rank } }

pub fn Standing.letter(self, rules: Syllabus) -> Str { rules.letters[@rank].name }
