import server/scenarios
import ../mistake { Mistake }
import ../samples { section_of }
import ./references
import ./trial {
  Outcome, animal_names, animals, expect_refused, letter_of, try_answer, try_options, versions_with,
}

test "letters aren't sorted across two statements" with scenarios {
  for text in ["The answer is A and B is wrong", "The correct answer is A, B and C are wrong"] {
    expect_refused(text, "unclear_reference")
  }

  for (written, printed) in [
    ("The answer is @A and @B is wrong", "The answer is D and C is wrong"),
    ("The answer is A but B is wrong", "The answer is D but C is wrong"),
    ("The answer is A and B", "The answer is C and D"),
    ("A and B are wrong", "C and D are wrong"),
  ] {
    expect try_answer(written).answers()[0] == printed
  }
}

// Tries these as the options on lines 6 and 7.
fn try_pair(first: Str, second: Str) -> Outcome {
  try_options("OPTION Fox\nOPTION Rabbit\n{first}\n{second}")
}

test "letters aren't sorted if only their order tells two options apart" with scenarios {
  for other in ["B and A", "@B and @A", "b AND  a", "(b) and (a)."] {
    expect try_pair("ANSWER A and B", "OPTION {other}").refusal == "unclear_reference line 6"
  }

  expect try_pair("ANSWER @A and @B", "OPTION B and A").refusal == "unclear_reference line 7"

  marked = try_pair("ANSWER @A and @B", "OPTION @B and @A")
  expect marked.versions[0] == ["D and C", "C and D", "Rabbit", "Fox"] and marked.keys[..1] == "A"
  expect try_pair("ANSWER A and B", "OPTION B or A").versions[0][..2] == ["C and D", "C or D"]
  expect try_pair("ANSWER A but not B", "OPTION B but not A").versions[0][..2]
    == ["D but not C", "C but not D"]

  literal = try_pair("LITERAL ANSWER A and B", "LITERAL OPTION B and A")
  expect literal.checks.is_empty() and literal.keys == "ACDB"
  expect literal.answers() == List.filled(4, Text("A and B"))
}

// Some versions print these alike, which rule 12 of NOTES.md allows.
test "two orders that each lack a mark are accepted, with kept lines" with scenarios {
  outcome = try_options("{animals}ANSWER @A beats @B beats C\nOPTION C beats @B beats @A")
  expect outcome.checks == ["line 7 kept: @A beats @B beats C", "line 8 kept: C beats @B beats @A"]
  expect outcome.keys == "EADB"
}

test "only a single list may have its letters sorted" {
  expect references.read(each("both A and C", "neither B nor A", "A, B, or D only"), 5).is_list
  expect not references.read(
    each("A but not B", "A and B, or C", "A and B or C", "not A and B", "@A and @B"),
    5,
  ).is_list
}

test "letters that are grouped, or are in separate clauses, keep their order" {
  expect not references.read(
    each("(A, B) or C", "A, (B or C)", "(A, B) or (C)", "A, and B is false"),
    5,
  ).is_list
  expect references.read(
    each(
      "(a), (b) or (c)",
      "a), b) and c)",
      "both (A and B)",
      "neither A, nor B",
      "A, B, and C are false",
    ),
    5,
  ).is_list
}

test "no list has parentheses around a part of it that's more than one letter" {
  words = each("only A or B is false", "either A, B or C only", "A and B only").words().list()
  for start in 0..words.size {
    for end in start + 2..=words.size {
      (before, inside, after) = (words[..start], words[start..end], words[end..])
      wording = references.read("{before.join(" ")} ({inside.join(" ")}) {after.join(" ")}", 5)
      enclosed = inside.count(word => word is "A" | "A," | "B" | "C")
      if 0 < enclosed < wording.letters.size { expect not wording.is_list }
    }
  }
}

test "parentheses around one letter, all of them or none leave a list as it is" {
  expect references.read(
    each("A and (B)", "(both A and B)", "A and B (only)", "(a) or (b) is false"),
    5,
  ).is_list
}

const four_options = "QUESTION 1 q\nANSWER w\nOPTION x\nOPTION y\nOPTION z\n"

test "the first list that another option has in another order is refused" {
  (options, line) = each(
    ("A or B\nC and D\nD and C\nB or A", 6),
    ("A and B\nA and B\n@B and @A", 6),
    ("@B and @A\nA and C\nA and B", 8),
    ("(C, B) or A\nA, B or C", 7),
    ("A and B\n“@B” and\u{200b} “@A”!", 6),
  )
  text = "{four_options}OPTION {options.replace("\n", "\nOPTION ")}"
  expect section_of(text.lines()) fails Mistake { line, problem: :unclear_reference }
}

test "a list may stand beside one with the same order, other words or other letters" {
  other =
    each("A and B", "@A and @B", "Both B and A", "B & A", "C and A", "@B and @A²", "and @B @A")
  expect section_of("{four_options}OPTION A and B\nOPTION {other}".lines()).question_count() == 1
}

test "a list may have another order in another question" {
  text = "{four_options}OPTION A and B\n{four_options}OPTION B and A"
  expect section_of(text.lines()).question_count() == 2
}

// Puts the animals' letters on this version in place of %W, %S and %B.
fn with_letters(pattern: Str, printed: [Text]) -> Text {
  var text = Text(pattern)
  for animal in animal_names {
    text = text.replace("%{animal[..1]}", "{letter_of(animal, printed)}")
  }

  text
}

test "of two statements, each is about the same options on every version" with scenarios {
  start = each("The answer is", "the right choices ARE", "Correct is option")
  ending = each("is wrong", "ARE false.", "is not", "only is incorrect", "(is false)")
  for joint in [" and ", " or ", " & ", ", and ", " but ", "; ", ", "] {
    for (first, second) in [("%W", "%S"), ("(%B)", "(%W)"), ("%S, %B", "%W"), ("%W", "%B or %S")] {
      pattern = "{start} {first}{joint}{second} {ending}"
      plain = versions_with(["OPTION {with_letters(pattern, animal_names)}"])
      marked = versions_with(["OPTION {with_letters(pattern.replace("%", "@%"), animal_names)}"])
      expect marked.size == 8
      expect (plain + marked).all(printed => printed.has(with_letters(pattern, printed)))
    }
  }
}

// What a student makes of an option, who doesn't go by its case, spacing or punctuation.
fn as_read(option: Str) -> List<Char> {
  option.lower_ascii().char_list().filter(c => c is 'a'..='z')
}

// Writes each of the letters in this style, in place of its number.
fn fill_in(frame: Str, style: Str, letters: Str) -> Text {
  var text = Text(frame)
  for at in 0..letters.size {
    text = text.replace("{at + 1}", style.replace("%", letters[at..at + 1]))
  }

  text
}

test "options that name the same animals in different orders are never printed alike"
    with scenarios {
  frame = each("1, 2 and 3", "either 1, 2, or 3", "1, 2 & 3 are true", "1 but not 2 or 3")
  pin = each("", "LAST ")
  styles = ["%", "@%", "(%)", " '@%' "]
  for first_style in styles {
    for second_style in styles {
      for order in ["ACB", "bac", "CBA", "bca"] {
        first = "{pin}OPTION {fill_in(frame, first_style, "ABC")}"
        second = "{pin}OPTION {fill_in(frame.upper_ascii(), second_style, order)}."
        versions = versions_with([first, "{pin}OPTION Dog", second])
        expect versions.all(printed => Set.of(printed.map(as_read)).size == printed.size)
        if first_style.has('@') and second_style.has('@') { expect versions.size == 8 }
      }
    }
  }
}
