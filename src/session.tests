const begin = "EXAM 4 1 Quiz\n"
const good = "QUESTION 1.5 q\nANSWER x\nOPTION y\nEND SECTION\n"

// Sends the lines, and returns the replies without their advice.
fn Session.send(edit self, text: Str) -> List<Text> {
  var replies = List<Text>()
  for line in text.lines() {
    match @receive(line) {
      :silence => {}
      :finished(job) => replies.push(job.exam.sections.map(section => section.title).join(" "))
      :reply(reply) => replies.push(reply.cut(':').0.trim())
    }
  }

  replies
}

fn replies_to(text: Str) -> List<Text> {
  var session = Session()
  session.send(text)
}

test "each section gets one reply, and a refused one keeps its number" {
  expect replies_to("{begin}SECTION a\n{good}SECTION b\nEND SECTION\nSECTION c\n{good}") == [
    "OK exam versions 4",
    "OK section 1 questions 1 points 1.5",
    "REFUSED section 2 no_questions line 7",
    "OK section 3 questions 1 points 1.5",
  ]
}

test "a line that can't be read refuses its section, and isn't just skipped" {
  expect replies_to("{begin}SECTION a\n\nQUESTON 1 q\nOPTION\n{good}")[1]
    == "REFUSED section 1 unknown_command line 4"
}

test "a command in the wrong place ends the session" {
  expect replies_to("SECTION a") fails Mistake { line: 1, problem: :no_exam }
  expect replies_to(begin + begin) fails Mistake { line: 2, problem: :second_exam }
  expect replies_to(begin + each(good, "END SECTION")) fails Mistake {
    line: 2,
    problem: :no_section,
  }

  expect replies_to("{begin}SECTION a\nSECTION b") fails Mistake { line: 3, problem: :section_open }
}

test "an exam has at most 500 sections" {
  var session = Session()
  expect session.send(begin + "SECTION a\n{good}".repeat(500)).size == 501
  expect session.send("SECTION a") fails Mistake { problem: :too_large, .. }
}

test "an exam has at most 256 KiB, even of comments" {
  var session = Session()
  expect session.send("{"#".repeat(1023)}\n".repeat(256)).is_empty()
  expect session.send("\n") fails Mistake { line: 257, problem: :too_large }
}

test "FINISH gives the exam only when all of its sections are in" {
  expect replies_to("{begin}SECTION a\n{good}SECTION b\n{good}FINISH").last() == "a b"
  expect replies_to("{begin}FINISH") fails Mistake { problem: :no_sections, .. }
  expect replies_to("{begin}SECTION a\nFINISH") fails Mistake { problem: :section_open, .. }
  expect replies_to("{begin}SECTION a\nEND SECTION\nSECTION b\n{good}FINISH").last()
    == "MISSING section 1"
}

test "REDO puts a section in the place of a refused or an accepted one" {
  var session = Session()
  _ = session.send("{begin}SECTION a\n{each(good, "END SECTION\n")}SECTION b\n{good}")
  expect session.send("REDO 1 c\n{good}FINISH") == ["OK section 1 questions 1 points 1.5", "c b"]
}

test "a refused REDO doesn't bring back what it was meant to replace" {
  var session = Session()
  expect session.send("{begin}SECTION a\n{good}REDO 1 b\nEND SECTION\nFINISH").last()
    == "MISSING section 1"
  expect session.send("REDO 1 c\n{good}FINISH").last() == "c"
}

test "REDO needs a section that was sent" {
  expect replies_to("{begin}SECTION a\n{good}REDO {each("0", "2", "x")} b") fails Mistake {
    line: 7,
    problem: :no_such_section,
  }
}

test "FINISH ignores the sheets, wherever they came between sections" {
  expect replies_to("{begin}SHEET 1 A Al\nSECTION a\n{good}SHEET ?\nFINISH")
    == ["OK exam versions 4", "OK section 1 questions 1 points 1.5", "a"]
}

test "a line about the class comes after EXAM, and outside a section" {
  line = each("SHEET 1 A Al", "CREDIT 1.1 A", "DROP 1.1", "MARK")
  expect replies_to(line) fails Mistake { line: 1, problem: :no_exam }
  expect replies_to("{begin}SECTION a\n{line}") fails Mistake { line: 3, problem: :section_open }
}

test "a class has at most 5,000 sheets, counting mistyped ones" {
  var session = Session()
  _ = session.send(begin + "SHEET 1 A Al\nSHEET\n".repeat(2500))
  expect session.send("SHEET 1 A Al") fails Mistake { line: 5002, problem: :class_too_large }
}

// An exam and a class that each have all the bytes that they may.
fn full_session() -> Session {
  var session = Session()
  _ = session.send("{begin}SECTION a\n{good}".pad_end((256 << 10) - 1, '#'))
  _ = session.send("{"SHEET 1 A ".pad_end(1023, 'x')}\n".repeat(1024))
  session
}

test "a class has 1 MiB of its own" {
  var session = full_session()
  line = each("SHEET", "CREDIT", "DROP", "#")
  problem: Problem = if line == "#" { :too_large } else { :class_too_large }
  expect session.send(line) fails Mistake { line: 1032, problem }
}

test "a full exam and a full class can still be marked" {
  var session = full_session()
  expect session.receive("MARK") is :finished(Job { class: some(_), .. })
}

test "MARK needs a section, as FINISH does" {
  expect replies_to("{begin}SHEET 1 A Al\nMARK") fails Mistake { line: 3, problem: :no_sections }
}
