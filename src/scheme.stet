// The marking scheme: which options earn each question's points, after her CREDIT and DROP lines.
import ./class { CorrectionLine, Ruling }
import ./exam { Exam, Origin, Points, Question }
import ./mistake { Mistake }

pub type Scheme { rulings: Map<Origin, Ruling> }

// Fails at the first line that's mistyped or names what isn't there, even if a later one replaces
// it.
pub fn Scheme.new(source: Exam, lines: [CorrectionLine]) -> Scheme fails Mistake {
  option_counts =
    Map.of(source.questions(), ((origin, question)) => (origin, question.options.size))
  var rulings = Map<Origin, Ruling>()
  for CorrectionLine { number: line, correction } in lines {
    origin = correction.origin else fail Mistake { line, problem: :no_such_question }
    options = option_counts.get(origin) else fail Mistake { line, problem: :no_such_question }
    ruling = correction.ruling else fail Mistake { line, problem: :bad_credit }
    if ruling is :credit(letters) and letters.any(letter => letter >= options) {
      fail Mistake { line, problem: :bad_credit }
    }

    rulings[origin] = ruling
  }

  Scheme { rulings }
}

pub fn Scheme.ruling(self, origin: Origin, question: Question) -> Ruling {
  @rulings.get(origin) else :credit([question.answer])
}

// Returns the points of each question that isn't dropped.
pub fn Scheme.counted(self, source: Exam) -> List<Points> {
  source.questions().filter_map(((origin, question)) => {
    if @ruling(origin, question) is :drop { none } else { some(question.points) }
  })
}
