import server/scenarios
import ./trial { expect_kept, expect_refused, try_answer }

test "a range is refused, with a word, a dash, a tilde or dots" with scenarios {
  for sign in [
    " up through ",
    " till ",
    " until ",
    " ~ ",
    "\u{2010}",
    "\u{2011}",
    "\u{2212}",
    "\u{301c}",
    "\u{ff5e}",
  ] {
    expect_refused("@A{sign}@C", "letter_range")
  }

  for text in ["All of A...C", "Options A..C", "A . . . C are all correct"] {
    expect_refused(text, "unclear_reference")
  }

  for (written, printed) in [
    ("@A + @C", "D + B"),
    ("@A minus @C", "D minus B"),
    ("@A. @C", "D. B"),
    ("Both A and C.", "Both B and D."),
  ] {
    expect try_answer(written).answers()[0] == printed
  }
}

test "an unmarked range is refused with the commonest signs, and kept with the others"
    with scenarios {
  expect_refused("A thru C", "unclear_reference")
  expect_kept(each("A till C", "A up to C", "A~C", "A…C", "A\u{2212}C"))
}

test "a range that isn't noticed has its ends rewritten" with scenarios {
  for (written, printed) in [
    ("@A up until @C", "D up until B"),
    ("between @A and @C", "between D and B"),
  ] {
    outcome = try_answer(written)
    expect outcome.checks.is_empty() and outcome.answers()[0] == printed
  }

  dotted = try_answer("Option A ... option C")
  expect dotted.checks == ["line 7 rewritten: Option A ... option C"]
  expect dotted.answers()[0] == "Option D ... option B"
}
