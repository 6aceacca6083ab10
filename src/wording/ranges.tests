import server/scenarios
import ./references
import ./spellings { named_by, spelled }
import ./trial { animal_names, expect_kept, expect_refused, try_answer, versions_with }

test "a range is refused, with a word, a dash, a tilde or dots" with scenarios {
  for sign in [
    " up through ",
    " till ",
    " until ",
    " ~ ",
    "\u{2010}",
    "\u{2011}",
    "\u{2212}",
    "\u{301c}",
    "\u{ff5e}",
  ] {
    expect_refused("@A{sign}@C", "letter_range")
  }

  for text in ["All of A...C", "Options A..C", "A . . . C are all correct"] {
    expect_refused(text, "unclear_reference")
  }

  for (written, printed) in [
    ("@A + @C", "D + B"),
    ("@A minus @C", "D minus B"),
    ("@A. @C", "D. B"),
    ("Both A and C.", "Both B and D."),
  ] {
    expect try_answer(written).answers()[0] == printed
  }
}

test "an unmarked range is refused with the commonest signs, and kept with the others"
    with scenarios {
  expect_refused("A thru C", "unclear_reference")
  expect_kept(each("A till C", "A up to C", "A~C", "A…C", "A\u{2212}C"))
}

test "a range that isn't noticed has its ends rewritten" with scenarios {
  for (written, printed) in [
    ("@A up until @C", "D up until B"),
    ("between @A and @C", "between D and B"),
  ] {
    outcome = try_answer(written)
    expect outcome.checks.is_empty() and outcome.answers()[0] == printed
  }

  dotted = try_answer("Option A ... option C")
  expect dotted.checks == ["line 7 rewritten: Option A ... option C"]
  expect dotted.answers()[0] == "Option D ... option B"
}

test "a range is refused even when it's marked" {
  expect references.read("@A through @C", 5) fails :letter_range
}

// The options inside a range aren't written, so no new letters at its ends could follow them.
test "no range is accepted, whichever of its ends are marked" {
  frame = each("%", "All of %", "Options % are mammals", "@D, and % too")
  sign = each(" through ", " THRU ", " to ", " through to ", " up to ", "-", " – ", "—", "…", "..")
  (first, second) = each(("@", "@"), ("@", ""), ("", "@"))
  for (style, is_small) in [("%", false), ("(%)", true), ("'%'", false)] {
    from = spelled(0, style.replace("%", "{first}%"), is_small)
    to = spelled(2, style.replace("%", "{second}%"), is_small)
    expect named_by(frame.replace("%", from + sign + to)) is none
  }

  expect named_by("Option @A{sign}option @C") is none
}

test "marked letters may be joined in other ways" {
  text = each("@A + @C", "@A/@C", "@A minus @C", "@A is close to @C", "@A. @C", "@A - and not @C")
  expect named_by(text) == [0, 2]
}

fn is_refused_as_range(text: Str) -> Bool {
  _ = references.read(text, 5) catch problem { return problem is :letter_range }
  false
}

test "the other signs make a range just where a hyphen does" {
  sign = each(" till ", " Until ", " up  through ", "~", " − ", "\u{2011}", "\u{ad}", "——", "〜")
  for frame in ["@A%@C", "@A%C", "(a)%(@c)", "'@A'%'@C' too", "@A%option @C", "@B, A%@Z"] {
    expect is_refused_as_range(frame.replace("%", "-"))
    expect is_refused_as_range(frame.replace("%", sign))
  }

  for frame in ["A%C", "@A%c", "@A%not @C", "@A%> @C", "%@A @C%", "@B, unlike A%C"] {
    expect not is_refused_as_range(frame.replace("%", "-"))
    expect not is_refused_as_range(frame.replace("%", sign))
  }
}

test "dots that aren't all that's between two letters leave a plain reference as it is" {
  text = each("Both A and C...", "...A and C", "A... and C", "A. C. Both are true", "A.; C only")
  expect named_by(text) == [0, 2]
}

// Words, tildes, minus signs and hyphens, and every character that Unicode calls a dash.
fn range_signs() -> List<Text> {
  var signs: List<Text> = ["through", "up through", "Till", "UNTIL", "to", "---", "——", "~~"]
  signs.extend("~˜˷∼∽～➖˗⁒⁃ーｰ\u{ad}".char_list().map(sign => "{sign}"))
  dashes = unicode.property_ranges("Dash") else panic("no dashes")
  for ends in dashes.chunks(2) {
    for code in ends[0]..=ends[1] {
      signs.push("{Char.of(u32(code)) else panic("not a character")}")
    }
  }

  signs
}

// Whether the option that begins with "From" runs over the three animals and nothing else.
fn spans_the_animals(printed: [Text]) -> Bool {
  range = printed.first_where(option => option.starts_with("From")) else panic("no range")
  words = unicode.split_where(range, c => c is not 'A'..='Z' | 'a'..='z')
  [first, last] = words.filter(word => word.size == 1).filter_map(word => "ABCD".find_bytes(word))
    else return false
  first < last and printed[first..last + 1].sorted() == animal_names.sorted()
}

test "a marked range covers the same options on every version" with scenarios {
  frame = each("From @A % @C", "From (@a) % (@c)", "From option @A % option @C", "From @A % C")
  for sign in range_signs() {
    expect versions_with(["OPTION {frame.replace("%", sign)}"]).all(spans_the_animals)
  }
}

test "the ends of an unmarked range are never moved" with scenarios {
  frame = each("All of A%C", "(a)%(c) are correct", "Options A%C", "Not B, but A%C only")
  for sign in range_signs() + ["..", "...", ". .", ". . . .", "…"] {
    for option in [frame.replace("%", sign), frame.replace("%", " {sign} ")] {
      expect versions_with(["OPTION {option}"]).all(printed => printed.has(option))
    }
  }
}
