import ./samples { section_of }

test "questions are numbered, and keep their text, options and answer" {
  section = section_of([
    "QUESTION 2 What does this print?",
    "MORE   print(1 + 1)",
    "MORE",
    "OPTION 11",
    "ANSWER 2",
    "QUESTION 0.5 Is ice cold?",
    "ANSWER Yes",
    "OPTION No",
  ])
  expect section.questions().map(question => question.number) == [1, 2]
  expect section.questions().map(question => question.answer) == [1, 0]
  expect section.questions()[0].text == ["What does this print?", "  print(1 + 1)", ""]
  expect section.questions()[0].options.flat_map(option => option.texts) == ["11", "2"]
  expect section.points() == 2.5
}

test "a question has exactly one answer" {
  expect section_of(["QUESTION 1 q", "OPTION x", "OPTION y"]) fails Mistake {
    line: 1,
    problem: :no_answer,
  }

  expect section_of(["QUESTION 1 q", "ANSWER x", "ANSWER y"]) fails Mistake {
    line: 1,
    problem: :two_answers,
  }
}

test "a question has from 2 to 26 options" {
  count = each(1, 2, 26, 27)
  var lines: List<Str> = ["QUESTION 1 q"]
  lines.grow_by(count - 1, "OPTION x")
  lines.push("ANSWER y")
  if count is 2 | 26 {
    expect section_of(lines).questions()[0].answer == count - 1
  } else {
    expect section_of(lines) fails Mistake { line: 1, problem: :option_count }
  }
}

test "an empty section and a line that belongs to nothing are refused" {
  expect section_of([]) fails Mistake { line: 0, problem: :no_questions }
  expect section_of([each("OPTION x", "MORE x")]) fails Mistake { line: 1, problem: :stray_line }
  expect section_of(["QUESTION 1 q", "ANSWER x", "OPTION y", "MORE z"]) fails Mistake {
    line: 4,
    problem: :stray_line,
  }
}

const one_question = "QUESTION 1 q\nANSWER x\nOPTION y\n"

test "a passage ends at END PASSAGE, the next passage or the end of the section" {
  text = "?PASSAGE a\nMORE b\n??END PASSAGE\n?PASSAGE c\n?PASSAGE d\n???".replace("?", one_question)
  groups = section_of(text.lines()).groups
  expect groups.map(group => group.passage?.join(" ") else "-") == ["-", "a b", "-", "c", "d"]
  expect groups.map(group => group.questions.size) == [1, 2, 1, 1, 3]
}

test "a passage needs a question, and END PASSAGE needs a passage" {
  expect section_of(["PASSAGE a", each("END PASSAGE", "PASSAGE b", "MORE b")]) fails Mistake {
    line: 1,
    problem: :no_questions,
  }

  expect section_of("{one_question}END PASSAGE".lines()) fails Mistake {
    line: 4,
    problem: :no_passage,
  }
}

// Each ? is a question, and each ! is a LAST one.
fn with_questions(outline: Str) -> Text {
  outline.replace("?", one_question).replace("!", "LAST {one_question}")
}

test "a passage that's partly LAST can't come after another LAST question" {
  (earlier, line) = each(("!", 4), ("!?", 7), ("PASSAGE a\n!", 5), ("PASSAGE a\n?!", 8))
  text = with_questions("{earlier}PASSAGE b\n{each("?!", "!?")}")
  expect section_of(text.lines()) fails Mistake { line, problem: :split_passage }
}

test "such a passage is accepted once she takes the advice" {
  outline = each("!PASSAGE a\n!!", "!PASSAGE a\n??", "PASSAGE a\n?!END PASSAGE\n!")
  expect section_of(with_questions(outline).lines()).question_count() == 3
}

test "only the options at the end can be marked LAST" {
  expect section_of(["QUESTION 1 q", "OPTION x", "LAST OPTION y", "ANSWER z"]) fails Mistake {
    line: 4,
    problem: :not_last,
  }
}

test "a reference must name an option that's there, and mustn't lead back to itself" {
  expect section_of(["QUESTION 1 q", "ANSWER x", "OPTION @A or @C"]) fails Mistake {
    line: 3,
    problem: :no_such_option,
  }

  expect section_of(["QUESTION 1 q", "ANSWER x", "OPTION not @B"]) fails Mistake {
    line: 3,
    problem: :circular_reference,
  }

  expect section_of(["QUESTION 1 q", "ANSWER x", "OPTION not @C", "OPTION not @B"]) fails Mistake {
    line: 3,
    problem: :circular_reference,
  }
}

test "a plain reference is doubtful if the question uses its letters for something else" {
  start = each(
    "QUESTION 1 Which of A and B is larger?\nANSWER x\nOPTION y",
    "PASSAGE Take points A and B.\nQUESTION 1 q\nANSWER x\nOPTION y",
    "QUESTION 1 Which blood group?\nANSWER B\nOPTION A",
    "QUESTION 1 q\nLITERAL ANSWER A only\nLITERAL OPTION B only",
  )
  expect section_of("{start}\nOPTION Both A and B".lines()) fails Mistake {
    problem: :unclear_reference,
    ..,
  }

  marked = section_of("{start}\nOPTION Both @A and @B\nLITERAL OPTION Both A and B".lines())
  expect marked.questions()[0].options.map(option => option.letters.size) == [0, 0, 2, 0]
}

const four_options = "QUESTION 1 q\nANSWER w\nOPTION x\nOPTION y\nOPTION z\n"

test "the first list that another option has in another order is refused" {
  (options, line) = each(
    ("A or B\nC and D\nD and C\nB or A", 6),
    ("A and B\nA and B\n@B and @A", 6),
    ("@B and @A\nA and C\nA and B", 8),
    ("(C, B) or A\nA, B or C", 7),
    ("A and B\n“@B” and\u{200b} “@A”!", 6),
  )
  text = "{four_options}OPTION {options.replace("\n", "\nOPTION ")}"
  expect section_of(text.lines()) fails Mistake { line, problem: :unclear_reference }
}

test "a list may stand beside one with the same order, other words or other letters" {
  other =
    each("A and B", "@A and @B", "Both B and A", "B & A", "C and A", "@B and @A²", "and @B @A")
  expect section_of("{four_options}OPTION A and B\nOPTION {other}".lines()).question_count() == 1
}

test "a list may have another order in another question" {
  text = "{four_options}OPTION A and B\n{four_options}OPTION B and A"
  expect section_of(text.lines()).question_count() == 2
}

test "none of the above has to be pinned" {
  start = "QUESTION 1 q\nANSWER x\n"
  expect section_of("{start}OPTION None of the Above".lines()) fails Mistake {
    line: 3,
    problem: :unpinned_above,
  }

  expect section_of("{start}LAST OPTION None of the above".lines()).questions()[0].movable == 1
  expect section_of("{start}LITERAL OPTION The above map".lines()).questions()[0].movable == 2
}

test "other ways to say all of the above have to be pinned too" {
  text = each("All of the options above", "None of the preceding", "All of the\u{a0}above")
  expect section_of(["QUESTION 1 q", "OPTION x", "ANSWER {text}"]) fails Mistake {
    line: 3,
    problem: :unpinned_above,
  }
}

test "the end of a word isn't taken for the start of the above" {
  expect section_of(["QUESTION 1 q", "OPTION x", "ANSWER Breathe above water"]).question_count()
    == 1
}
