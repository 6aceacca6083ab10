import server/scenarios
import ./trial { Outcome, animals, expect_refused, try_answer, try_options }

test "letters aren't sorted across two statements" with scenarios {
  for text in ["The answer is A and B is wrong", "The correct answer is A, B and C are wrong"] {
    expect_refused(text, "unclear_reference")
  }

  for (written, printed) in [
    ("The answer is @A and @B is wrong", "The answer is D and C is wrong"),
    ("The answer is A but B is wrong", "The answer is D but C is wrong"),
    ("The answer is A and B", "The answer is C and D"),
    ("A and B are wrong", "C and D are wrong"),
  ] {
    expect try_answer(written).answers()[0] == printed
  }
}

// Tries these as the options on lines 6 and 7.
fn try_pair(first: Str, second: Str) -> Outcome {
  try_options("OPTION Fox\nOPTION Rabbit\n{first}\n{second}")
}

test "letters aren't sorted if only their order tells two options apart" with scenarios {
  for other in ["B and A", "@B and @A", "b AND  a", "(b) and (a)."] {
    expect try_pair("ANSWER A and B", "OPTION {other}").refusal == "unclear_reference line 6"
  }

  expect try_pair("ANSWER @A and @B", "OPTION B and A").refusal == "unclear_reference line 7"

  marked = try_pair("ANSWER @A and @B", "OPTION @B and @A")
  expect marked.versions[0] == ["D and C", "C and D", "Rabbit", "Fox"] and marked.keys[..1] == "A"
  expect try_pair("ANSWER A and B", "OPTION B or A").versions[0][..2] == ["C and D", "C or D"]
  expect try_pair("ANSWER A but not B", "OPTION B but not A").versions[0][..2]
    == ["D but not C", "C but not D"]

  literal = try_pair("LITERAL ANSWER A and B", "LITERAL OPTION B and A")
  expect literal.checks.is_empty() and literal.keys == "ACDB"
  expect literal.answers() == List.filled(4, Text("A and B"))
}

// Some versions print these alike, which rule 12 of NOTES.md allows.
test "two orders that each lack a mark are accepted, with kept lines" with scenarios {
  outcome = try_options("{animals}ANSWER @A beats @B beats C\nOPTION C beats @B beats @A")
  expect outcome.checks == ["line 7 kept: @A beats @B beats C", "line 8 kept: C beats @B beats @A"]
  expect outcome.keys == "EADB"
}
