import server/scenarios
import ../main { send, send_last, with_server }
import ../mistake { Mistake }
import ../samples { section_of }
import ../scenes/replies { keys_in, letters_of, receipts_in, versions_in }
import ./references
import ./spellings { found_in, named_by, spelled }
import ./trial { animals, exam_with, try_options }

test "she's told of letters that were taken for references, and can put them right" with scenarios {
  options = "OPTION None\nOPTION All\nANSWER A and B\nOPTION C only"
  expect try_options(options).checks == ["line 6 rewritten: A and B", "line 7 rewritten: C only"]

  mended = "OPTION None\nOPTION All\nLITERAL ANSWER A and B\nLITERAL OPTION C only\n"
  with_server(() => {
    _ = send("a", exam_with(options))
    expect send(
      "a",
      "REDO 1 s\nQUESTION 1 Which hepatitis viruses have a vaccine?\n{mended}END SECTION\n",
    ) == "OK section 1 questions 1 points 1\n"
    papers = send_last("a", "FINISH\n")
    expect receipts_in(papers) == "" and versions_in(papers).size == 4
    for printed in versions_in(papers) {
      key = letters_of(keys_in(printed))
      expect printed.contains("OPTION {key} A and B\n") and printed.contains(" C only\n")
    }
  })
}

test "a pinned option is checked, even if nothing can move" with scenarios {
  expect try_options("{animals.replace("OPTION", "LAST OPTION")}LAST ANSWER Both A and C").checks
    == ["line 7 rewritten: Both A and C"]
}

test "a reference that LITERAL makes doubtful gets her the same keys once it's marked"
    with scenarios {
  options = "OPTION Whale\nOPTION Shark\nOPTION A only\nLITERAL ANSWER Both A and B above"
  expect try_options(options).refusal == "unclear_reference line 6"
  for mended in ["OPTION @A only", "LITERAL OPTION A only"] {
    expect try_options(options.replace("OPTION A only", mended)).keys == "ACDB"
  }
}

test "a plain reference needs no marks" {
  for (written, found) in [
    ("both A and C", "both Z and Z"),
    ("Neither (a) nor (b).", "Neither (Z) nor (Z)."),
    ("A, B, and D are all correct", "Z, Z, and Z are all correct"),
    ("A&B", "Z&Z"),
    ("BOTH A\u{a0}AND B", "BOTH Z\u{a0}AND Z"),
    ("A only", "Z only"),
    ("Same as option B", "Same as option Z"),
    ("A true, B false", "Z true, Z false"),
    ("All of the above except B", "All of the above except Z"),
  ] {
    expect found_in(written) == found
  }
}

test "an A that may be an article or a letter is refused" {
  expect references.read(
    each("B is a correct answer", "Only A correct"),
    5,
  ) fails :unclear_reference
}

test "a plain reference is doubtful if the question uses its letters for something else" {
  start = each(
    "QUESTION 1 Which of A and B is larger?\nANSWER x\nOPTION y",
    "PASSAGE Take points A and B.\nQUESTION 1 q\nANSWER x\nOPTION y",
    "QUESTION 1 Which blood group?\nANSWER B\nOPTION A",
    "QUESTION 1 q\nLITERAL ANSWER A only\nLITERAL OPTION B only",
  )
  expect section_of("{start}\nOPTION Both A and B".lines()) fails Mistake {
    problem: :unclear_reference,
    ..,
  }

  marked = section_of("{start}\nOPTION Both @A and @B\nLITERAL OPTION Both A and B".lines())
  expect marked.questions()[0].options.map(option => option.letters.size) == [0, 0, 2, 0]
}

const verdicts: List<Text> = ["true", "correct", "right", "false", "incorrect", "wrong"]

test "a reference to A is rewritten or refused wherever one to B is rewritten" {
  frame = each("%", "Only %", "Option %", "%.", "% only", "%, C false", "% and option C false")
  for verdict in verdicts {
    for (style, is_small) in [("%", false), ("%", true), ("(%)", true)] {
      to_a = frame.replace("%", "{spelled(0, style, is_small)} {verdict}")
      to_b = frame.replace("%", "{spelled(1, style, is_small)} {verdict}")
      expect named_by(to_b)?.first() == 1
      expect named_by(to_a) is none or named_by(to_a)?.first() == 0
    }
  }
}

test "an article is never rewritten" {
  start = each("", "Not ", "B is ", "B is not ", "Neither B nor C is ", "@B is ", "B, ")
  noun = each("answer", "choice", "option")
  for kind in [" ", " true or false "] + verdicts.map(verdict => " {verdict} ") {
    expect not (named_by("{start}a{kind}{noun}") else []).has(0)
  }
}
