import ../exam { Letter }
import ./references
import ./spellings { found_in, named_by, spelled, styles }

test "a doubtful option is refused" {
  text = each(
    "Vitamins A and C",
    "Both A and C are mammals",
    "sides a and b",
    "A through C",
    "A–C only",
    "A and/or B",
    "A, C",
    "A, but only in winter",
    "Faster than option B",
  )
  expect references.read(text, 5) fails :unclear_reference
}

test "other letters are left alone" {
  text = each(
    "B",
    "Vitamin C",
    "A cat and a dog",
    "A false choice",
    "X or Y",
    "I only",
    "I and II",
    "a + b",
    "f(a, b)",
    "100 °C",
    "Vitamin C and a protein",
  )
  expect found_in(text) == text
}

test "quotes, small letters and other joining words don't hide a reference" {
  text = each(
    `Both "A" and "C"`,
    "A as well as C",
    "Both A and also C",
    "Both A and\u{200b} C",
    "(a), (c)",
    "a, c",
    "a through c",
    "Both a and C are mammals",
    "(b), but only in winter",
    "Faster than option (b)",
  )
  expect references.read(text, 5) fails :unclear_reference
}

test "two joined letters are rewritten or refused, however they're written" {
  frame = each("%", "Both %", "% only.", "% are mammals")
  joint = each("and", "&", "or", "and/or", "and also", "As well as", "together with", "through")
  (first, second) = each((Letter(0), Letter(2)), (Letter(3), Letter(0)))
  for style in styles {
    for (is_small, is_second_small) in [(false, false), (true, true), (true, false)] {
      pair = "{spelled(first, style, is_small)} {joint} {spelled(second, style, is_second_small)}"
      text = frame.replace("%", pair)
      expect named_by(text) is none or named_by(text) == [first, second]
    }
  }
}

test "so are those that are joined by a sign, unless they could be algebra" {
  joint = each(", ", "; ", " + ", " plus ", "/", "-", "—", " to ")
  for (style, is_small) in styles.map(style => (style, false)) + [("(%)", true), ("%)", true)] {
    expect named_by(spelled(0, style, is_small) + joint + spelled(2, style, is_small)) is none
  }
}

test "a letter that's called an option is refused among other words" {
  noun = each("option", "Answer", "choice")
  (letter, is_small) = (Letter(each(0, 3)), each(true, false))
  for style in styles {
    expect named_by("Faster than {noun} {spelled(letter, style, is_small)}") is none
  }
}

test "articles, dates, formulas and code aren't doubtful" {
  text = each(
    "A well, a river and a lake",
    "Dig a well with a drill",
    "Vitamin C with a meal",
    "Vitamin D and a well-balanced diet",
    "To answer a question",
    "44 B.C. to A.D. 14",
    "Adenine (A) and thymine (T)",
    "From a to b",
    "a plus b",
    "(a, b)",
    "(a + b)/c",
    "f(a) + f(b)",
    "k[A][B]",
    "A * B",
    "['a', 'b']",
    "a; b",
    `"C"`,
  )
  expect found_in(text) == text
}

test "a reference with only some of its letters marked is refused" {
  expect references.read(
    each("Both @A and C", "@A, B and C are mammals", "@A and@C"),
    5,
  ) fails :half_marked
}

test "marking any of a reference's letters never leaves the others behind" {
  frame = each(
    "Both 1, 2 and 3",
    "1, 2 or 3 will float",
    "1 is true, 2 is false and 3 is true",
    "Option 1 and option 2, but not option 3",
    "Mammals: 1 as well as 2 & 3",
  )
  (first, second, third) = (each("", "@"), each("", "@"), each("", "@"))
  for (style, is_small) in [("%", false), ("(%)", true), (`"%"`, false)] {
    var text = Text(frame)
    for letter, mark in [first, second, third] {
      written = spelled(Letter(letter), style.replace("%", "{mark}%"), is_small)
      text = text.replace("{letter + 1}", written)
    }

    is_all_marked = first == "@" and second == "@" and third == "@"
    is_any_marked = first == "@" or second == "@" or third == "@"
    if is_any_marked {
      expect named_by(text) == if is_all_marked { some([0, 1, 2]) } else { none }
    }
  }
}

test "a letter that has a word of its own may stand beside a marked one" {
  text = each(
    "Vitamin A and @B",
    "@B and vitamin A",
    "@B, but not point C",
    "@B and a protein",
    "@B is a correct answer",
    "Vitamins A and C, unlike @B",
    "@B or X",
  )
  expect named_by(text) == [1]
}
