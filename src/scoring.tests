import ./samples { exam_of, papers_of, plain_section, section_of }

fn uncorrected(dealt: Paper) -> Stencil { Stencil(dealt, Scheme(exam_of([]), [])) }

fn answers_from_key(dealt: Paper) -> Text {
  dealt.key().map(letter => "{exam.format_letter(letter)}").join("")
}

test "a copy of the key gets every point, in capitals or not" (seed: u64) {
  for dealt in papers_of([plain_section(3), plain_section(2, 26)], seed) {
    answers = answers_from_key(dealt)
    expect uncorrected(dealt).score(answers) == Score { points: 5, missed: [] }
    expect uncorrected(dealt).score(answers.lower_ascii()) == Score { points: 5, missed: [] }
  }
}

test "a wrong letter, a blank and a letter that isn't there all miss their question" {
  sections = ["1", "0.25", "0"].map(points => {
    section_of(["QUESTION {points} q", "LAST OPTION True", "LAST ANSWER False"])
  })

  stencil = uncorrected(papers_of(sections, 1)[0])
  wrong = each("A", "-", "C", "z")
  expect stencil.score("{wrong}BB") == Score { points: 0.25, missed: [1] }
  expect stencil.score("B{wrong}{wrong}") == Score { points: 1, missed: [2, 3] }
}
