import ./samples { section_of }

test "questions are numbered, and keep their text, options and answer" {
  section = section_of([
    "QUESTION 2 What does this print?",
    "MORE   print(1 + 1)",
    "MORE",
    "OPTION 11",
    "ANSWER 2",
    "QUESTION 0.5 Is ice cold?",
    "ANSWER Yes",
    "OPTION No",
  ])
  expect section.questions().map(question => question.number) == [1, 2]
  expect section.questions().map(question => question.answer) == [1, 0]
  expect section.questions()[0].text == ["What does this print?", "  print(1 + 1)", ""]
  expect section.questions()[0].options.flat_map(option => option.texts) == ["11", "2"]
  expect section.points() == 2.5
}

test "a question has exactly one answer" {
  expect section_of(["QUESTION 1 q", "OPTION x", "OPTION y"]) fails Mistake {
    line: 1,
    problem: :no_answer,
  }

  expect section_of(["QUESTION 1 q", "ANSWER x", "ANSWER y"]) fails Mistake {
    line: 1,
    problem: :two_answers,
  }
}

test "a question has from 2 to 26 options" {
  count = each(1, 2, 26, 27)
  var lines: List<Str> = ["QUESTION 1 q"]
  lines.grow_by(count - 1, "OPTION x")
  lines.push("ANSWER y")
  if count is 2 | 26 {
    expect section_of(lines).questions()[0].answer == count - 1
  } else {
    expect section_of(lines) fails Mistake { line: 1, problem: :option_count }
  }
}

test "an empty section and a line that belongs to nothing are refused" {
  expect section_of([]) fails Mistake { line: 0, problem: :no_questions }
  expect section_of([each("OPTION x", "MORE x")]) fails Mistake { line: 1, problem: :stray_line }
  expect section_of(["QUESTION 1 q", "ANSWER x", "OPTION y", "MORE z"]) fails Mistake {
    line: 4,
    problem: :stray_line,
  }
}

const one_question = "QUESTION 1 q\nANSWER x\nOPTION y\n"

test "a passage ends at END PASSAGE, the next passage or the end of the section" {
  text = "?PASSAGE a\nMORE b\n??END PASSAGE\n?PASSAGE c\n?PASSAGE d\n???".replace("?", one_question)
  groups = section_of(text.lines()).groups
  expect groups.map(group => group.passage?.join(" ") else "-") == ["-", "a b", "-", "c", "d"]
  expect groups.map(group => group.questions.size) == [1, 2, 1, 1, 3]
}

test "a passage needs a question, and END PASSAGE needs a passage" {
  expect section_of(["PASSAGE a", each("END PASSAGE", "PASSAGE b", "MORE b")]) fails Mistake {
    line: 1,
    problem: :no_questions,
  }

  expect section_of("{one_question}END PASSAGE".lines()) fails Mistake {
    line: 4,
    problem: :no_passage,
  }
}

// Each ? is a question, and each ! is a LAST one.
fn with_questions(outline: Str) -> Text {
  outline.replace("?", one_question).replace("!", "LAST {one_question}")
}

test "a passage that's partly LAST can't come after another LAST question" {
  (earlier, line) = each(("!", 4), ("!?", 7), ("PASSAGE a\n!", 5), ("PASSAGE a\n?!", 8))
  text = with_questions("{earlier}PASSAGE b\n{each("?!", "!?")}")
  expect section_of(text.lines()) fails Mistake { line, problem: :split_passage }
}

test "such a passage is accepted once she takes the advice" {
  outline = each("!PASSAGE a\n!!", "!PASSAGE a\n??", "PASSAGE a\n?!END PASSAGE\n!")
  expect section_of(with_questions(outline).lines()).question_count() == 3
}

test "only the options at the end can be marked LAST" {
  expect section_of(["QUESTION 1 q", "OPTION x", "LAST OPTION y", "ANSWER z"]) fails Mistake {
    line: 4,
    problem: :not_last,
  }
}
