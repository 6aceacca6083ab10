// Reads line 7, for an exam of three questions in four versions.
fn read(version: Str, answers: Str, name: Str = "Al") -> Sheet {
  SheetLine { number: 7, sheet: WrittenSheet { version, answers, name } }.read(4, 3)
}

test "a sheet may have small letters, blanks and commas anywhere" {
  version: VersionCount = each(1, 4)
  expect read("{version}", each("a-Z", "a,-,Z", ",,a-Z,"))
    == Sheet { version, answers: copy "a-Z".bytes, name: "Al" }
}

test "a mistyped sheet gets the first problem that applies" {
  expect read(each("1", "9"), each("ABC", "?", ""), "") fails Mistake {
    line: 7,
    problem: :incomplete_sheet,
  }

  version = each("0", "5", "-1", "+1", "1.0", "B", "99999999999999999999")
  expect read(version, each("ABC", "?")) fails Mistake { line: 7, problem: :no_such_version }
}

test "the answers are exactly one letter or dash for each question" {
  answers = each("AB", "ABCD", ",,,", "A,B", "A?C", "A1C", "A_C", "A@C", "A[C", "Aé", "ABé", "–")
  expect read("1", answers) fails Mistake { line: 7, problem: :bad_answers }
}
