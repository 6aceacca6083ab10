import server/scenarios
import ../main { send, send_last, with_server }
import ../scenes/replies { keys_in, letters_of, receipts_in, versions_in }
import ./trial { animals, exam_with, try_options }

test "she's told of letters that were taken for references, and can put them right" with scenarios {
  options = "OPTION None\nOPTION All\nANSWER A and B\nOPTION C only"
  expect try_options(options).checks == ["line 6 rewritten: A and B", "line 7 rewritten: C only"]

  mended = "OPTION None\nOPTION All\nLITERAL ANSWER A and B\nLITERAL OPTION C only\n"
  with_server(() => {
    _ = send("a", exam_with(options))
    expect send(
      "a",
      "REDO 1 s\nQUESTION 1 Which hepatitis viruses have a vaccine?\n{mended}END SECTION\n",
    ) == "OK section 1 questions 1 points 1\n"
    papers = send_last("a", "FINISH\n")
    expect receipts_in(papers) == "" and versions_in(papers).size == 4
    for printed in versions_in(papers) {
      key = letters_of(keys_in(printed))
      expect printed.contains("OPTION {key} A and B\n") and printed.contains(" C only\n")
    }
  })
}

test "a pinned option is checked, even if nothing can move" with scenarios {
  expect try_options("{animals.replace("OPTION", "LAST OPTION")}LAST ANSWER Both A and C").checks
    == ["line 7 rewritten: Both A and C"]
}

test "a reference that LITERAL makes doubtful gets her the same keys once it's marked"
    with scenarios {
  options = "OPTION Whale\nOPTION Shark\nOPTION A only\nLITERAL ANSWER Both A and B above"
  expect try_options(options).refusal == "unclear_reference line 6"
  for mended in ["OPTION @A only", "LITERAL OPTION A only"] {
    expect try_options(options.replace("OPTION A only", mended)).keys == "ACDB"
  }
}
