// Marking a class's answer sheets, on the running server.
import server/scenarios
import ../main { send, send_last, with_server }
import ./by_hand { ClassPlan }
import ./golden { example_exam, example_reply }
import ./plans { ExamPlan }
import ./replies { keys_in, letters_of, receipts_in, versions_in, without_advice }

const example_class: [u8] = embed "../../examples/class.txt"

// The example's four keys are ACBD, CBAD, BACD and ACDB. These are lines 32 to 34 if they come
// first.
const three_sheets = "SHEET 1 ACBD Ann Lee\nSHEET 2 cb,-a Bo\nSHEET 4 AEAB Cy\n"

const three_marks = """
  SCORE version 1 points 5.5 missed none: Ann Lee
  SCORE version 2 points 3.5 missed 3,4: Bo
  SCORE version 4 points 2 missed 2,3: Cy
  ITEM 1.1 right 2 blank 0 A 1 B 0 C 0 D 2 E 0
  ITEM 1.2 right 2 blank 1 A 2 B 0 C 0
  ITEM 1.3 right 2 blank 1 A 2 B 0 C 0
  ITEM 2.1 right 2 blank 0 A 2 B 0 C 1 D 0
  CLASS sheets 3 mean 3.67 total 5.5
  DONE

  """

// Sends the 31 lines of the example that come before its FINISH, and expects their usual replies.
fn begin_example(connection: Str) {
  expect send(connection, example_exam().cut_text("FINISH").0).lines()
    == receipts_in(example_reply()).lines()
}

// Returns the reply to these lines and MARK, when they're sent after the example.
fn mark_example(lines: Str) -> Text {
  connection = "teacher of {lines}"
  begin_example(connection)
  send_last(connection, "{lines}MARK\n")
}

// The lines that come before the first ITEM.
fn sheet_lines(lines: Str) -> Text { mark_example(lines).cut_text("ITEM").0 }

test "MARK gets each sheet's score, each question's counts and the class's mean" with scenarios {
  with_server(() => { expect mark_example(three_sheets) == three_marks })
}

test "the README's class is marked as it shows" with scenarios {
  with_server(() => {
    begin_example("a")
    expect send_last("a", example_class.utf8_lossy()) == three_marks
  })
}

test "a mistyped sheet is told of in its place, and counts in nothing" with scenarios {
  with_server(() => {
    mistyped = "SHEET 5 ACBD Ed\nSHEET 1 ACB Flo\nSHEET 1 AC?D Gus\nSHEET 1 ACBD\n"
    reply = mark_example("{mistyped}SHEET 3 BACD Hal\n")
    expect without_advice(reply)[..4] == [
      "UNMARKED no_such_version line 32",
      "UNMARKED bad_answers line 33",
      "UNMARKED bad_answers line 34",
      "UNMARKED missing_text line 35",
    ]

    lines = reply.lines()
    expect lines[4] == "SCORE version 3 points 5.5 missed none: Hal"
    expect lines.last_items(2) == ["CLASS sheets 1 mean 5.5 total 5.5", "DONE"]
    expect lines[4..] == mark_example("SHEET 3 BACD Hal\n").lines()
  })
}

test "MARK needs no sheets" with scenarios {
  with_server(() => {
    expect mark_example("") == """
      ITEM 1.1 right 0 blank 0 A 0 B 0 C 0 D 0 E 0
      ITEM 1.2 right 0 blank 0 A 0 B 0 C 0
      ITEM 1.3 right 0 blank 0 A 0 B 0 C 0
      ITEM 2.1 right 0 blank 0 A 0 B 0 C 0 D 0
      CLASS sheets 0 mean 0 total 5.5
      DONE

      """
  })
}

test "sheets wait for a missing section, and are judged against its REDO" with scenarios {
  with_server(() => {
    begin_example("a")
    expect send("a", "{three_sheets}REDO 2 Food\nEND SECTION\nMARK\n")
      == "REFUSED section 2 no_questions line 35: this needs at least one question under it\n"
        + "MISSING section 2: send it again with REDO, and then MARK\n"

    question = "QUESTION 3 What are sweet peppers rich in?\nLITERAL ANSWER Vitamins A and C\n"
    expect send(
      "a",
      "REDO 2 Food\n{question}OPTION Fat\nOPTION Protein\nOPTION Salt\nEND SECTION\n",
    ) == "OK section 2 questions 1 points 3\n"
    expect send_last("a", "MARK\n")
      == three_marks
        .replace("points 5.5", "points 7.5")
        .replace("points 2 ", "points 4 ")
        .replace("mean 3.67 total 5.5", "mean 5 total 7.5")
  })
}

test "FINISH ignores the class and its corrections, even mistyped ones" with scenarios {
  with_server(() => {
    begin_example("a")
    reply = send_last("a", "{three_sheets}CREDIT 1.1 A\nDROP 1.3\n{each("", "DROP x\n")}FINISH\n")
    expect reply.lines() == example_reply().lines()[4..]
  })
}

test "CREDIT gives the points to just the options that it names" with scenarios {
  with_server(() => {
    expect mark_example("{three_sheets}CREDIT 1.1 A D\n")
      == three_marks
        .replace("points 2 missed 2,3", "points 4 missed 2")
        .replace("1.1 right 2", "1.1 right 3")
        .replace("mean 3.67", "mean 4.33")
    expect mark_example("{three_sheets}CREDIT 1.1 A\n")
      == three_marks
        .replace("points 3.5 missed 3,4", "points 1.5 missed 1,3,4")
        .replace("points 5.5 missed none", "points 3.5 missed 3")
        .replace("points 2 missed 2,3", "points 4 missed 2")
        .replace("1.1 right 2", "1.1 right 1")
        .replace("mean 3.67", "mean 3")
  })
}

test "DROP makes a question count for nobody, until a CREDIT replaces it" with scenarios {
  with_server(() => {
    expect mark_example("{three_sheets}DROP 1.3\n")
      == three_marks
        .replace("points 2 missed 2,3", "points 2 missed 3")
        .replace("points 3.5", "points 2")
        .replace("points 5.5", "points 4")
        .replace("1.3 right 2", "1.3 dropped")
        .replace("mean 3.67 total 5.5", "mean 2.67 total 4")
    expect mark_example("{three_sheets}DROP 1.1\nCREDIT 1.1 D\n") == three_marks
  })
}

test "a bad CREDIT or DROP is refused at MARK, and nothing is marked" with scenarios {
  (line, code) = each(("CREDIT 1.2 D", "no_such_option"), ("DROP 2.2", "no_such_question"))
  with_server(() => {
    begin_example("a")
    expect send("a", "{three_sheets}{line}\n") == ""
    expect without_advice(send_last("a", "MARK\n")) == ["ERR {code} line 35"]
  })
}

test "the class may come before its sections, and name what only a REDO adds" with scenarios {
  with_server(() => {
    expect send("a", "EXAM 3 11 T\nCREDIT 1.1 C\nSHEET 2 C Al\nSECTION s\nEND SECTION\nMARK\n")
      .ends_with("MISSING section 1: send it again with REDO, and then MARK\n")

    question = "QUESTION 1 q\nLAST ANSWER x\nLAST OPTION y\nLAST OPTION z\n"
    expect send_last("a", "REDO 1 s\n{question}END SECTION\nMARK\n") == """
      OK section 1 questions 1 points 1
      SCORE version 2 points 1 missed none: Al
      ITEM 1.1 right 1 blank 0 A 0 B 0 C 1
      CLASS sheets 1 mean 1 total 1
      DONE

      """
  })
}

test "a sheet that fits another version better is doubted, and keeps its mark" with scenarios {
  with_server(() => {
    expect sheet_lines("SHEET 1 CBAD Di\n")
      == "SCORE version 1 points 1 missed 1,2,3: Di\nDOUBT fits version 2: Di\n"
  })
}

test "a doubt needs more than half of the questions that count, and follows CREDIT" with scenarios {
  sheet = "SHEET 1 CB-- Ed\n"
  with_server(() => {
    expect sheet_lines(sheet) == "SCORE version 1 points 0 missed 1,2,3,4: Ed\n"
    expect sheet_lines("{sheet}DROP 2.1\n")
      == "SCORE version 1 points 0 missed 1,2,3: Ed\nDOUBT fits version 2: Ed\n"
    expect sheet_lines("SHEET 1 CBB- Ed\nCREDIT 1.2 B C\n")
      == "SCORE version 1 points 3 missed 1,4: Ed\nDOUBT fits version 2: Ed\n"
  })
}

test "any class gets the marks that it would by hand, from the printed papers" (plan: ClassPlan)
    with scenarios {
  with_server(() => {
    printed = send_last("a", "{plan.exam_text()}FINISH\n")
    (lines, marks) = plan.mark(by_hand.read_papers(printed))
    expect send_last("b", "{plan.exam_text()}{lines}MARK\n") == "{receipts_in(printed)}{marks}"
  })
}

test "students who chose the same options get the same points" (plan: ClassPlan, picks: List<u8>)
    with scenarios {
  with_server(() => {
    papers = by_hand.read_papers(send_last("a", "{plan.exam_text()}FINISH\n"))
    reply = send_last("b", "{plan.exam_text()}{plan.like_minded(papers, picks)}MARK\n")
    scores = reply.lines().filter(line => line.starts_with("SCORE "))
    expect scores.size == plan.exam.versions
    expect Set.of(scores.map(line => Text(line.words().list()[4]))).size == 1
  })
}

test "a copy of any exam's printed key misses nothing" (plan: ExamPlan) with scenarios {
  text = plan.write(:worded).text
  with_server(() => {
    var sheets = "", scores = ""
    for index, printed in versions_in(send_last("a", "{text}FINISH\n")) {
      total = printed.split_text("\nTOTAL ")[1].cut('\n').0
      sheets.add("SHEET {index + 1} {letters_of(keys_in(printed))} Al\n")
      scores.add("SCORE version {index + 1} points {total} missed none: Al\n")
    }

    expect send_last("b", "{text}{sheets}MARK\n").contains("\n{scores}ITEM 1.1 ")
  })
}
