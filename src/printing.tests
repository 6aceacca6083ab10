import ./samples { papers_of, section_of }
import ./exam

test "a passage is printed once, right before its questions, with their numbers" {
  options = "ANSWER x\nOPTION y\n"
  text = "QUESTION 1 alone\n{options}PASSAGE Once\nMORE upon\n"
    + "QUESTION 1 shared\n{options}".repeat(2)
  outlines = Set.of(papers_of([section_of(text.lines())], 1, 20).map(dealt => {
    printed = print(dealt)
    printed.lines().filter(line => line.cut(' ').0 is "PASSAGE" | "MORE" | "QUESTION").join("|")
  }))

  expect outlines.keys().sorted() == [
    "PASSAGE 1-2 Once|MORE upon|QUESTION 1 1 shared|QUESTION 2 1 shared|QUESTION 3 1 alone",
    "QUESTION 1 1 alone|PASSAGE 2-3 Once|MORE upon|QUESTION 2 1 shared|QUESTION 3 1 shared",
  ]
}

test "every number of points that a question can have is printed exactly" {
  for hundredths in 0..=100_000 {
    (whole, tenths, rest) = (hundredths / 100, hundredths / 10 % 10, hundredths % 10)
    fraction = if rest > 0 { ".{tenths}{rest}" } else if tenths > 0 { ".{tenths}" } else { "" }
    expect format_points(exam.Points.units(hundredths)) == "{whole}{fraction}"
  }
}
