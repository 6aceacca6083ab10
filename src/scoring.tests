import ./notation
import ./samples { exam_of, papers_of, plain_section, section_of }

fn uncorrected(dealt: Paper) -> Stencil { Stencil(dealt, Scheme(exam_of([]), [])) }

// Returns the points and the numbers of the missed questions.
fn Stencil.outcome(self, answers: Str) -> (Points, List<Int>) {
  score = @score(answers)
  (score.points, score.missed())
}

fn answers_from_key(dealt: Paper) -> Text {
  dealt.key().map(letter => "{notation.format_letter(letter)}").join("")
}

test "a copy of the key gets every point, in capitals or not" (seed: u64) {
  for dealt in papers_of([plain_section(3), plain_section(2, 26)], seed) {
    answers = answers_from_key(dealt)
    expect uncorrected(dealt).outcome(answers) == (5, [])
    expect uncorrected(dealt).outcome(answers.lower_ascii()) == (5, [])
  }
}

test "a wrong letter, a blank and a letter that isn't there all miss their question" {
  sections = ["1", "0.25", "0"].map(points => {
    section_of(["QUESTION {points} q", "LAST OPTION True", "LAST ANSWER False"])
  })

  stencil = uncorrected(papers_of(sections, 1)[0])
  wrong = each("A", "-", "C", "z")
  expect stencil.outcome("{wrong}BB") == (0.25, [1])
  expect stencil.outcome("B{wrong}{wrong}") == (1, [2, 3])
}
