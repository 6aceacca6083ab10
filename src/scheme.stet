// The marking scheme: which options earn each question's points, after her CREDIT and DROP lines.
import ./class { CorrectionLine, Ruling }
import ./exam { Exam, Origin, Points, Question }
import ./mistake { Mistake }

pub type Scheme { pub readonly rulings: Map<Origin, Ruling> }

// Fails at the first line that's mistyped or names what isn't there, even if a later one replaces
// it.
pub fn Scheme.new(source: Exam, lines: [CorrectionLine]) -> Scheme fails Mistake {
  // The last line for a question stands, and no line touches another question.
  claim if succeeds {
    every origin: Origin { result.rulings.get(origin) == last_ruling(lines, origin) }
  }

  option_counts =
    Map.of(source.questions(), ((origin, question)) => (origin, question.options.size))
  var rulings = Map<Origin, Ruling>()
  for at, CorrectionLine { number: line, correction } in lines {
    invariant every named: Origin { rulings.get(named) == last_ruling(lines[..at], named) }

    origin = correction.origin else fail Mistake { line, problem: :no_such_question }
    options = option_counts.get(origin) else fail Mistake { line, problem: :no_such_question }
    ruling = correction.ruling else fail Mistake { line, problem: :bad_credit }
    if ruling is :credit(letters) and letters.any(letter => letter >= options) {
      fail Mistake { line, problem: :bad_credit }
    }

    rulings[origin] = ruling
  }

  Scheme { rulings }
}

pub fn Scheme.ruling(self, origin: Origin, question: Question) -> Ruling {
  claim if @rulings.get(origin) is some(ruling) {
    result == ruling
  } else {
    result is :credit([only]) and only == question.answer
  }

  @rulings.get(origin) else :credit([question.answer])
}

// Returns the points of each question that isn't dropped.
pub fn Scheme.counted(self, source: Exam) -> List<Points> {
  source.questions().filter_map(((origin, question)) => {
    if @ruling(origin, question) is :drop { none } else { some(question.points) }
  })
}

spec fn last_ruling(lines: [CorrectionLine], origin: Origin) -> Ruling? {
  last = lines.last() else return none
  if last.correction.origin == origin { return last.correction.ruling }
  last_ruling(lines[..lines.size - 1], origin)
}
