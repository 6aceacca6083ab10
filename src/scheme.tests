import ./protocol
import ./samples { exam_of, plain_section }

// Returns the rulings for 1.1, 1.2 and 2.1. The first two have four options, and the last has 26.
fn rulings_after(text: Str) -> List<Ruling> {
  source = exam_of([plain_section(2), plain_section(1, 26)])
  var lines = List<CorrectionLine>()
  for index, line in text.lines() {
    some(:correction(correction)) = protocol.parse(line) else panic("not a correction: {line}")
    lines.push(CorrectionLine { number: index + 1, correction })
  }

  made = Scheme(source, lines)
  source.questions().map(((origin, question)) => made.ruling(origin, question))
}

test "a question's ANSWER stands until a line names that question" {
  expect rulings_after("") == [:credit([0]), :credit([0]), :credit([0])]
  expect rulings_after("DROP 1.2") == [:credit([0]), :drop, :credit([0])]
  expect rulings_after("CREDIT 2.1 Z\nCREDIT  1.1\td  B b")
    == [:credit([3, 1]), :credit([0]), :credit([25])]
}

test "the last line for a question stands" {
  earlier = each("DROP 1.1", "CREDIT 1.1 B")
  expect rulings_after("{earlier}\nCREDIT 1.1 C")[0] == :credit([2])
  expect rulings_after("{earlier}\nDROP 1.1")[0] == :drop
}

test "a question that's mistyped or isn't there is refused, whatever its options" {
  name = each("", "1", "1.", ".1", "1,1", "1.1.1", "0.1", "1.0", "1.3", "1.10", "3.1", "-1.1", "B")
  line = each("DROP {name}", "CREDIT {name} A", "CREDIT {name} ?")
  expect rulings_after("DROP 1.1\n{line}\nCREDIT 1.1") fails Mistake {
    line: 2,
    problem: :no_such_question,
  }
}

test "DROP takes one question and nothing else" {
  expect rulings_after("DROP 1.1 {each("1.2", "B")}") fails Mistake {
    line: 1,
    problem: :no_such_question,
  }
}

test "an option that's mistyped or isn't there is refused, even if a later line replaces it" {
  options = each("", "E", "A e", "BC", "B,C", "B, C", "B and C", "2", "-", "é")
  expect rulings_after("CREDIT 1.1 {options}\nDROP 1.1") fails Mistake {
    line: 1,
    problem: :bad_credit,
  }
}
