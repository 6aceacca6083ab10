// Questions that stay at the end of their section, on the running server.
import server/scenarios
import ../main { send, send_last, with_server }
import ./golden { example_exam, example_reply }
import ./replies { keys_in, letters_of, origins_of, receipts_in, versions_in, without_advice }

const sums = """
  EXAM 4 7 Quiz
  SECTION Sums
  LAST QUESTION 3 Is 91 prime?
  LAST OPTION Yes
  LAST ANSWER No
  QUESTION 1 Is 4 even?
  LAST ANSWER Yes
  LAST OPTION No
  END SECTION

  """

const sums_accepted = "OK exam versions 4\nOK section 1 questions 2 points 4\n"

// A section of questions with four options, in which those with these numbers are LAST.
fn section_with_last(questions: Size, marked: [Int]) -> Text {
  var text = "SECTION s\n"
  for number in 1..=questions {
    if marked.has(number) { text.add("LAST ") }
    text.add("QUESTION 1 q\nANSWER w\nOPTION x\nOPTION y\nOPTION z\n")
  }

  "{text}END SECTION\n"
}

test "a LAST question ends its section, and is printed like any other" with scenarios {
  more = each("", "MORE Try dividing by 7.\n")
  printed = """
    SECTION 1 Sums
    QUESTION 1 1 Is 4 even?
    OPTION A Yes
    OPTION B No
    QUESTION 2 3 Is 91 prime?
    {more}OPTION A Yes
    OPTION B No
    KEY 1 A 1.2
    KEY 2 B 1.1
    TOTAL 4

    """
  papers = List.filled_by(4, at => "VERSION {at + 1} Quiz\n{printed}").join("")
  with_server(() => {
    expect send_last("a", sums.replace("prime?\n", "prime?\n{more}") + "FINISH\n")
      == "{sums_accepted}{papers}DONE\n"
  })
}

test "LAST questions keep her order, and their answers are spread with the rest" with scenarios {
  text = "EXAM 26 7 T\n{section_with_last(8, [2, 5])}{section_with_last(4, [])}FINISH\n"
  with_server(() => {
    reply = send_last("a", text)
    versions = versions_in(reply).map(printed => keys_in(printed))
    expect versions.size == 26 and reply.count("\nTOTAL 12\n") == 26
    for keys in versions {
      expect origins_of(keys[6..8]) == "1.2 1.5"
      expect letters_of(keys[..8].sorted_by(key => key.letter)) == "AABBCCDD"
    }

    expect Set.of(versions.map(keys => origins_of(keys[..6]))).size > 1
    expect Set.of(versions.map(keys => keys[7].letter)).size > 1
  })
}

test "a section that's all LAST is printed as she wrote it" with scenarios {
  with_server(() => {
    reply = send_last("a", "EXAM 26 7 T\n{section_with_last(5, [1, 2, 3, 4, 5])}FINISH\n")
    expect origins_of(keys_in(reply)) == "1.1 1.2 1.3 1.4 1.5 ".repeat(26).trim()
  })
}

test "a LAST question's references are rewritten, and a REDO can unmark it" with scenarios {
  plain = example_exam()
  marked = plain.replace("QUESTION 2 ", "LAST QUESTION 2 ")
  golden = example_reply()
  with_server(() => {
    reply = send_last("a", marked)
    expect receipts_in(reply) == receipts_in(golden) and versions_in(reply).size == 4
    for printed in versions_in(reply) {
      key = keys_in(printed)[2]
      mammals = printed.cut_text("QUESTION 3 2 Which of these is a mammal?\n").1
        else panic("it isn't third")
      options = mammals.lines()[..5]
      named = options.filter(line => line.ends_with("Whale") or line.ends_with("Bat"))
      expect options.has(
        "OPTION {key.letter} Both {named.map(line => Text(line[7..8])).join(" and ")}"
      )
      expect key.origin == "1.1" and printed.contains("\nTOTAL 5.5\n")
    }

    redo = "REDO 1 {plain.split_text("\nSECTION ")[1]}FINISH"
    expect versions_in(send_last("b", marked.replace("FINISH", redo))) == versions_in(golden)
  })
}

test "a LAST question under a passage takes the passage to the end" with scenarios {
  text = example_exam().replace("QUESTION 1 When", "LAST QUESTION 1 When")
  with_server(() => {
    reply = send_last("a", text)
    expect origins_of(keys_in(reply)) == "1.1 1.3 1.2 2.1 ".repeat(4).trim()
    expect reply.count("\nPASSAGE 2-3 ") == 4
  })
}

test "no papers are made while LAST would split a passage" with scenarios {
  text = example_exam()
    .replace("QUESTION 2 ", "LAST QUESTION 2 ")
    .replace("QUESTION 1.5 ", "LAST QUESTION 1.5 ")
  with_server(() => {
    expect without_advice(send("a", text)) == [
      "OK exam versions 4",
      "REFUSED section 1 split_passage line 11",
      "OK section 2 questions 1 points 1",
      "MISSING section 1",
    ]
  })
}

test "a LAST question's mistakes get the usual replies" with scenarios {
  (right, wrong, refusal) = each(
    ("LAST QUESTION 3", "LAST QUESTION x", "bad_points"),
    ("LAST QUESTION 3 Is 91 prime?", "LAST QUESTION 3", "missing_text"),
    ("LAST QUESTION", "LITERAL QUESTION", "unknown_command"),
    ("LAST ANSWER No", "LAST OPTION No", "no_answer"),
  )
  with_server(() => {
    expect without_advice(send("a", sums.replace(right, wrong)))
      == ["OK exam versions 4", "REFUSED section 1 {refusal} line 3"]
  })
}

test "a LAST question must be inside a section" with scenarios {
  with_server(() => {
    expect without_advice(send_last("a", sums.replace("SECTION Sums\n", "")))
      == ["OK exam versions 4", "ERR no_section line 2"]
  })
}

test "marking names a LAST question by where she wrote it" with scenarios {
  with_server(() => {
    expect send_last("a", "{sums}SHEET 3 AA Bo\nMARK\n") == sums_accepted + """
      SCORE version 3 points 1 missed 2: Bo
      ITEM 1.1 right 0 blank 0 A 1 B 0
      ITEM 1.2 right 1 blank 0 A 1 B 0
      CLASS sheets 1 mean 1 total 4
      DONE

      """
    expect send_last("b", "{sums}SHEET 3 AA Bo\nCREDIT 1.1 A\nMARK\n").lines()[2]
      == "SCORE version 3 points 4 missed none: Bo"
    expect send_last("c", "{sums}SHEET 3 AA Bo\nDROP 1.1\nMARK\n").lines()[2]
      == "SCORE version 3 points 1 missed none: Bo"
  })
}
