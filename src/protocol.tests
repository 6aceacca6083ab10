test "EXAM gives the number of versions, the seed and the title" {
  heading = Heading { versions: 4, seed: 2027, title: "Biología  1" }
  expect parse("EXAM 4 2027 Biología  1") == :exam(heading)
  expect parse("\u{feff} EXAM\t4   2027 Biología  1 ") == :exam(heading)
  expect parse("EXAM 26 18446744073709551615 T") is some(:exam(_))
}

test "EXAM's numbers are checked" {
  expect parse(
    "EXAM {each("0", "27", "-1", "four", "99999999999999999999")} 1 T"
  ) fails :bad_versions
  expect parse("EXAM 4 {each("-1", "1.5", "18446744073709551616")} T") fails :bad_seed
  expect parse("EXAM 4 1") fails :missing_text
}

test "blank lines and comments are skipped" {
  expect parse(each("", " \t", "# EXAM 4 1 T")) is none
}

test "anything else is refused" {
  expect parse(each("HELO there", "LAST", "END", "FINISH now", "MARK now")) fails :unknown_command
  expect parse([0xff]) fails :bad_text
  expect parse("EXAM 4 1 a{each("\r", "\u{1b}", "\u{85}")}b") fails :bad_text
}

test "a question is worth from 0 to 1000 points, in hundredths" {
  expect parse("QUESTION 0.25 Why?") == :content(:question(0.25, "Why?", is_last: false))
  expect parse("QUESTION {each("0", "1000")} Why?") is some(:content(_))
  expect parse("QUESTION {each("-1", "1000.01", "0.125", "1e30", "")} Why?") fails :bad_points
  expect parse(each("QUESTION 1", "OPTION", "ANSWER ")) fails :missing_text
}

test "a question may have LAST before it, and no other mark" {
  expect parse("{each("LAST ", " LAST\t ")}QUESTION 2 Why?")
    == :content(:question(2, "Why?", is_last: true))
  expect parse("QUESTION 2 LAST one?") == :content(:question(2, "LAST one?", is_last: false))
  marks = each("LITERAL ", "LAST LITERAL ", "LITERAL LAST ", "LAST LAST ", "LAST")
  expect parse("{marks}QUESTION 2 Why?") fails :unknown_command
}

test "an option's marks come before its text, in either order" {
  (marks, is_last, is_literal) = each(
    ("", false, false),
    ("LAST ", true, false),
    ("LITERAL\t", false, true),
    ("LAST  LITERAL ", true, true),
    (" LITERAL LAST ", true, true),
  )
  is_answer = each(true, false)
  text = each("x", "LAST ANSWER", "LITERAL  OPTION x", "QUESTION 1 q")
  expect parse("{marks}{if is_answer { "ANSWER" } else { "OPTION" }} {text}")
    == :content(:option(WrittenOption { text, is_answer, is_last, is_literal }))
}

test "a sheet's name is the rest of its line, and its mistakes wait for MARK" {
  expect parse("SHEET  2\tcb,-a Ann  Lee ")
    == :sheet(WrittenSheet { version: "2", answers: "cb,-a", name: "Ann  Lee" })
  expect parse("SHEET") == :sheet(WrittenSheet { version: "", answers: "", name: "" })
}
