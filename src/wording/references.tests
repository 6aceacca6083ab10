// Shows each letter that was taken as a reference as a Z.
fn found_in(text: Str) -> Text {
  wording = read(text, 5)
  wording.with_letters(wording.letters.map(_ => Letter(25)))
}

test "a letter after @ is a reference, and the rest is left alone" {
  expect found_in("Vitamin A, as in @B (or @c)") == "Vitamin A, as in Z (or Z)"
  expect found_in("«@A» y también @C") == "«Z» y también Z"
  expect found_in("@Override or ann@bé.org @") == "@Override or ann@bé.org @"
}

test "a plain reference needs no marks" {
  for (written, found) in [
    ("both A and C", "both Z and Z"),
    ("Neither (a) nor (b).", "Neither (Z) nor (Z)."),
    ("A, B, and D are all correct", "Z, Z, and Z are all correct"),
    ("A&B", "Z&Z"),
    ("BOTH A\u{a0}AND B", "BOTH Z\u{a0}AND Z"),
    ("A only", "Z only"),
    ("Same as option B", "Same as option Z"),
    ("A true, B false", "Z true, Z false"),
    ("All of the above except B", "All of the above except Z"),
  ] {
    expect found_in(written) == found
  }
}

test "other letters are left alone" {
  text = each(
    "B",
    "Vitamin C",
    "A cat and a dog",
    "A false choice",
    "X or Y",
    "I only",
    "I and II",
    "a + b",
    "f(a, b)",
    "100 °C",
    "Vitamin C and a protein",
  )
  expect found_in(text) == text
}

test "only a single list may have its letters sorted" {
  expect read(each("both A and C", "neither B nor A", "A, B, or D only"), 5).is_list
  expect not read(
    each("A but not B", "A and B, or C", "A and B or C", "not A and B", "@A and @B"),
    5,
  ).is_list
}

test "letters that are grouped, or are in separate clauses, keep their order" {
  expect not read(
    each("(A, B) or C", "A, (B or C)", "(A, B) or (C)", "A, and B is false"),
    5,
  ).is_list
  expect read(
    each(
      "(a), (b) or (c)",
      "a), b) and c)",
      "both (A and B)",
      "neither A, nor B",
      "A, B, and C are false",
    ),
    5,
  ).is_list
}

test "a doubtful option is refused" {
  text = each(
    "Vitamins A and C",
    "Both A and C are mammals",
    "sides a and b",
    "A through C",
    "A–C only",
    "A and/or B",
    "A, C",
    "A, but only in winter",
    "Faster than option B",
  )
  expect read(text, 5) fails :unclear_reference
}

test "reading changes nothing but letters and their marks" (start: Text, end: Text) {
  for middle in ["", " @B ", " A and c"] {
    written = start + middle + end
    wording = read(written, 5) catch _ { continue }
    printed = wording.with_letters(wording.letters)
    expect printed.replace("@", "").lower_ascii() == written.replace("@", "").lower_ascii()
  }
}

test "an @ in an address or a formula isn't a mark" {
  text = each("a@b.com", "A@B")
  expect found_in(text) == text
}

test "quotes, small letters and other joining words don't hide a reference" {
  text = each(
    `Both "A" and "C"`,
    "A as well as C",
    "Both A and also C",
    "Both A and\u{200b} C",
    "(a), (c)",
    "a, c",
    "a through c",
    "Both a and C are mammals",
    "(b), but only in winter",
    "Faster than option (b)",
  )
  expect read(text, 5) fails :unclear_reference
}

// The letters that an option is taken to name, or none if it's refused.
fn named_by(text: Str) -> List<Letter>? {
  wording = read(text, 5) catch _ { return none }
  wording.letters
}

// Ways to write an option's letter, which stands at the %.
const styles: List<Text> = ["%", "(%)", "%)", "[%]", "'%'", `"%"`, "“%”", "‘%’", "*%*", "\u{200b}%"]

fn spelled(letter: Letter, style: Str, is_small: Bool) -> Text {
  capital = "{exam.format_letter(letter)}"
  style.replace("%", if is_small { capital.lower_ascii() } else { capital })
}

test "two joined letters are rewritten or refused, however they're written" {
  frame = each("%", "Both %", "% only.", "% are mammals")
  joint = each("and", "&", "or", "and/or", "and also", "As well as", "together with", "through")
  (first, second) = each((Letter(0), Letter(2)), (Letter(3), Letter(0)))
  for style in styles {
    for (is_small, is_second_small) in [(false, false), (true, true), (true, false)] {
      pair = "{spelled(first, style, is_small)} {joint} {spelled(second, style, is_second_small)}"
      text = frame.replace("%", pair)
      expect named_by(text) is none or named_by(text) == [first, second]
    }
  }
}

test "so are those that are joined by a sign, unless they could be algebra" {
  joint = each(", ", "; ", " + ", " plus ", "/", "-", "—", " to ")
  for (style, is_small) in styles.map(style => (style, false)) + [("(%)", true), ("%)", true)] {
    expect named_by(spelled(0, style, is_small) + joint + spelled(2, style, is_small)) is none
  }
}

test "a letter that's called an option is refused among other words" {
  noun = each("option", "Answer", "choice")
  (letter, is_small) = (Letter(each(0, 3)), each(true, false))
  for style in styles {
    expect named_by("Faster than {noun} {spelled(letter, style, is_small)}") is none
  }
}

test "articles, dates, formulas and code aren't doubtful" {
  text = each(
    "A well, a river and a lake",
    "Dig a well with a drill",
    "Vitamin C with a meal",
    "Vitamin D and a well-balanced diet",
    "To answer a question",
    "44 B.C. to A.D. 14",
    "Adenine (A) and thymine (T)",
    "From a to b",
    "a plus b",
    "(a, b)",
    "(a + b)/c",
    "f(a) + f(b)",
    "k[A][B]",
    "A * B",
    "['a', 'b']",
    "a; b",
    `"C"`,
  )
  expect found_in(text) == text
}

test "an A that may be an article or a letter is refused" {
  expect read(each("B is a correct answer", "Only A correct"), 5) fails :unclear_reference
}

const verdicts: List<Text> = ["true", "correct", "right", "false", "incorrect", "wrong"]

test "a reference to A is rewritten or refused wherever one to B is rewritten" {
  frame = each("%", "Only %", "Option %", "%.", "% only", "%, C false", "% and option C false")
  for verdict in verdicts {
    for (style, is_small) in [("%", false), ("%", true), ("(%)", true)] {
      to_a = frame.replace("%", "{spelled(0, style, is_small)} {verdict}")
      to_b = frame.replace("%", "{spelled(1, style, is_small)} {verdict}")
      expect named_by(to_b)?.first() == 1
      expect named_by(to_a) is none or named_by(to_a)?.first() == 0
    }
  }
}

test "an article is never rewritten" {
  start = each("", "Not ", "B is ", "B is not ", "Neither B nor C is ", "@B is ", "B, ")
  noun = each("answer", "choice", "option")
  for kind in [" ", " true or false "] + verdicts.map(verdict => " {verdict} ") {
    expect not (named_by("{start}a{kind}{noun}") else []).has(0)
  }
}

test "a reference with only some of its letters marked is refused" {
  expect read(each("Both @A and C", "@A, B and C are mammals", "@A and@C"), 5) fails :half_marked
}

test "marking any of a reference's letters never leaves the others behind" {
  frame = each(
    "Both 1, 2 and 3",
    "1, 2 or 3 will float",
    "1 is true, 2 is false and 3 is true",
    "Option 1 and option 2, but not option 3",
    "Mammals: 1 as well as 2 & 3",
  )
  (first, second, third) = (each("", "@"), each("", "@"), each("", "@"))
  for (style, is_small) in [("%", false), ("(%)", true), (`"%"`, false)] {
    var text = Text(frame)
    for letter, mark in [first, second, third] {
      written = spelled(Letter(letter), style.replace("%", "{mark}%"), is_small)
      text = text.replace("{letter + 1}", written)
    }

    is_all_marked = first == "@" and second == "@" and third == "@"
    is_any_marked = first == "@" or second == "@" or third == "@"
    if is_any_marked {
      expect named_by(text) == if is_all_marked { some([0, 1, 2]) } else { none }
    }
  }
}

test "a letter that has a word of its own may stand beside a marked one" {
  text = each(
    "Vitamin A and @B",
    "@B and vitamin A",
    "@B, but not point C",
    "@B and a protein",
    "@B is a correct answer",
    "Vitamins A and C, unlike @B",
    "@B or X",
  )
  expect named_by(text) == [1]
}

test "a range is refused even when it's marked" {
  expect read("@A through @C", 5) fails :letter_range
}

// The options inside a range aren't written, so no new letters at its ends could follow them.
test "no range is accepted, whichever of its ends are marked" {
  frame = each("%", "All of %", "Options % are mammals", "@D, and % too")
  sign = each(" through ", " THRU ", " to ", " through to ", " up to ", "-", " – ", "—", "…", "..")
  (first, second) = each(("@", "@"), ("@", ""), ("", "@"))
  for (style, is_small) in [("%", false), ("(%)", true), ("'%'", false)] {
    from = spelled(0, style.replace("%", "{first}%"), is_small)
    to = spelled(2, style.replace("%", "{second}%"), is_small)
    expect named_by(frame.replace("%", from + sign + to)) is none
  }

  expect named_by("Option @A{sign}option @C") is none
}

test "marked letters may be joined in other ways" {
  text = each("@A + @C", "@A/@C", "@A minus @C", "@A is close to @C", "@A. @C", "@A - and not @C")
  expect named_by(text) == [0, 2]
}

fn is_refused_as_range(text: Str) -> Bool {
  _ = read(text, 5) catch problem { return problem is :letter_range }
  false
}

test "the other signs make a range just where a hyphen does" {
  sign = each(" till ", " Until ", " up  through ", "~", " − ", "\u{2011}", "\u{ad}", "——", "〜")
  for frame in ["@A%@C", "@A%C", "(a)%(@c)", "'@A'%'@C' too", "@A%option @C", "@B, A%@Z"] {
    expect is_refused_as_range(frame.replace("%", "-"))
    expect is_refused_as_range(frame.replace("%", sign))
  }

  for frame in ["A%C", "@A%c", "@A%not @C", "@A%> @C", "%@A @C%", "@B, unlike A%C"] {
    expect not is_refused_as_range(frame.replace("%", "-"))
    expect not is_refused_as_range(frame.replace("%", sign))
  }
}

test "dots that aren't all that's between two letters leave a plain reference as it is" {
  text = each("Both A and C...", "...A and C", "A... and C", "A. C. Both are true", "A.; C only")
  expect named_by(text) == [0, 2]
}

test "no list has parentheses around a part of it that's more than one letter" {
  words = each("only A or B is false", "either A, B or C only", "A and B only").words().list()
  for start in 0..words.size {
    for end in start + 2..=words.size {
      (before, inside, after) = (words[..start], words[start..end], words[end..])
      wording = read("{before.join(" ")} ({inside.join(" ")}) {after.join(" ")}", 5)
      enclosed = inside.count(word => word is "A" | "A," | "B" | "C")
      if 0 < enclosed < wording.letters.size { expect not wording.is_list }
    }
  }
}

test "parentheses around one letter, all of them or none leave a list as it is" {
  expect read(
    each("A and (B)", "(both A and B)", "A and B (only)", "(a) or (b) is false"),
    5,
  ).is_list
}
