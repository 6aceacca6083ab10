import server/scenarios
import ../samples { section_of }
import ./trial { animals, try_options }

test "a refused section gets only its REFUSED line" with scenarios {
  (lines, line) =
    each(("OPTION Both A and C", 3), ("ANSWER Both A and C\nQUESTION 1 q\n{animals}", 8))
  outcome = try_options(animals + lines)
  expect outcome.refusal == "no_answer line {line}"
  expect outcome.advice == "this question has no ANSWER"
}

test "of two mistakes in a question's options, the same one is always reported" with scenarios {
  for (lines, refusal) in [
    ("ANSWER All of @A-@C above", "unpinned_above line 7"),
    ("ANSWER @Aと @B-@C", "unclear_reference line 7"),
    ("ANSWER @A-@C and B", "letter_range line 7"),
    ("ANSWER @A or @Z\nOPTION Vitamins A and C", "unclear_reference line 8"),
    ("ANSWER A and B\nOPTION B and A\nOPTION @A or @Z", "no_such_option line 9"),
  ] {
    outcome = try_options(animals + lines)
    expect outcome.refusal == refusal
    expect outcome.advice.contains("put spaces around") == lines.contains("と")
  }
}

test "a reference must name an option that's there, and mustn't lead back to itself" {
  expect section_of(["QUESTION 1 q", "ANSWER x", "OPTION @A or @C"]) fails Mistake {
    line: 3,
    problem: :no_such_option,
  }

  expect section_of(["QUESTION 1 q", "ANSWER x", "OPTION not @B"]) fails Mistake {
    line: 3,
    problem: :circular_reference,
  }

  expect section_of(["QUESTION 1 q", "ANSWER x", "OPTION not @C", "OPTION not @B"]) fails Mistake {
    line: 3,
    problem: :circular_reference,
  }
}
