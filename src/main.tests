// These tests run the real main on a simulated network and clock.
import tasks
import server/scenarios { checkpoint, send_sigterm, wait, write_bytes }
import ./scenes/audit { ExamPlan }
import ./scenes/replies { keys_in, letters_of, receipts_in, versions_in, without_advice }

pub fn with_server(scenario: fn()) {
  scenarios.run(main, settings: ["--listen", "127.0.0.1:8090"], scenario)
}

// Sends text on the named connection, and returns what arrives within a second.
pub fn send(connection: Str, text: Str) -> Text {
  write_bytes(connection, text, 1s).bytes().utf8_lossy()
}

// The same, for text that makes the server close the connection.
pub fn send_last(connection: Str, text: Str) -> Text {
  reply = write_bytes(connection, text, 1s)
  expect reply.is_closed()
  reply.bytes().utf8_lossy()
}

test "a client that speaks another protocol is turned away" with scenarios {
  with_server(() => {
    expect send_last("a", "\nHELO there\nEXAM 4 1 Quiz\n")
      == "ERR unknown_command line 2: this line doesn't begin with a command\n"
  })
}

test "a teacher may be silent for ten minutes" with scenarios {
  with_server(() => {
    expect send("a", "EXAM 4 1 Quiz\r\n") == "OK exam versions 4\n"
    wait(9m)
    expect send("a", "") == ""
    wait(1m)
    expect send_last("a", "") == "BYE nothing arrived for too long\n"
  })
}

test "a shutdown tells an idle teacher, and doesn't wait for her" with scenarios {
  with_server(() => {
    expect send("a", "EXAM 4 1 Quiz\n") == "OK exam versions 4\n"
    since = checkpoint()
    send_sigterm()
    expect since.exit_codes() == [0]
    expect checkpoint().at - since.at < 1000
    expect send_last("a", "") == "BYE the server is shutting down\n"
  })
}

test "a line may have 16 KiB, and no more" with scenarios {
  with_server(() => {
    longest = "EXAM 4 1 ".pad_end(16 << 10, 'x')
    expect send("a", "{longest}\n") == "OK exam versions 4\n"
    expect send_last("b", "{longest}x\n")
      == "ERR long_line line 1: a line may have at most 16 KiB\n"
  })
}

const quiz = """
  EXAM 2 7 Quiz
  SECTION Sums
  QUESTION 1 1 + 1?
  ANSWER 2
  OPTION 3
  QUESTION 9 2 + 2?
  OPTION 5
  ANSWER 4
  END SECTION
  SECTION Code
  QUESTION 0.5 What does this print?
  MORE
  MORE   print(0)
  ANSWER 0
  OPTION Nothing
  END SECTION
  FINISH

  """

test "each version comes back numbered, with its key and total" with scenarios {
  with_server(() => {
    [first, second] = versions_in(send_last("a", quiz)) else panic("not two versions")
    expect first == """
      1 Quiz
      SECTION 1 Sums
      QUESTION 1 1 1 + 1?
      OPTION A 2
      OPTION B 3
      QUESTION 2 9 2 + 2?
      OPTION A 5
      OPTION B 4
      SECTION 2 Code
      QUESTION 3 0.5 What does this print?
      MORE
      MORE   print(0)
      OPTION A Nothing
      OPTION B 0
      KEY 1 A 1.1
      KEY 2 B 1.2
      KEY 3 B 2.1
      TOTAL 10.5

      """
    expect second.starts_with("2 Quiz\n") and second.ends_with("TOTAL 10.5\nDONE\n")
  })
}

test "teachers who send at the same time get what each would get alone" with scenarios {
  with_server(() => {
    texts = List.filled_by(3, i => quiz.replace("7 Quiz", "{i} Quiz {i}"))
    alone = texts.map(text => send_last("alone {text}", text))
    together = simulate(only: [], () => tasks.map_index(3, i => {
      send("teacher {i}", texts[i][..60]) + send_last("teacher {i}", texts[i][60..])
    }))

    expect together == alone
  })
}

test "any exam's papers keep the rules, and come out the same a second time" (plan: ExamPlan)
    with scenarios {
  sample = audit.write(plan)
  with_server(() => {
    reply = send_last("a", sample.text)
    sample.check(reply)
    expect send_last("b", sample.text) == reply
  })
}

const heading = "EXAM 3 11 T\n"
const animals = "QUESTION 1 Which?\nOPTION whale\nOPTION shark\nOPTION bat\n"
const accepted = "OK section 1 questions 1 points 1\n"

// Begins an exam on the connection, and returns the reply to its first section, from line 3 on.
fn send_section(connection: Str, body: Str) -> Text {
  expect send(connection, heading) == "OK exam versions 3\n"
  send(connection, "SECTION s\n{body}END SECTION\n")
}

test "she's told of letters that were taken for references, and can put them right" with scenarios {
  start = "QUESTION 1 Which hepatitis viruses have a vaccine?\nOPTION None\nOPTION All\n"
  with_server(() => {
    expect send_section("a", "{start}ANSWER A and B\nOPTION C only\n")
      == "CHECK section 1 line 6 rewritten: A and B\n"
        + "CHECK section 1 line 7 rewritten: C only\n{accepted}"

    mended = "{start}LITERAL ANSWER A and B\nLITERAL OPTION C only\n"
    expect send("a", "REDO 1 s\n{mended}END SECTION\n") == accepted
    papers = send_last("a", "FINISH\n")
    expect receipts_in(papers) == "" and versions_in(papers).size == 3
    for printed in versions_in(papers) {
      key = letters_of(keys_in(printed))
      expect printed.contains("OPTION {key} A and B\n") and printed.contains(" C only\n")
    }
  })
}

test "she's told of a lone letter that was kept" with scenarios {
  with_server(() => {
    for text in [
      "A followed by C",
      "larger than B",
      "larger than A",
      "a-c",
      "A y C",
      "Vitamin C",
      "vitamin B and @C",
    ] {
      expect send_section(text, "{animals}ANSWER {text}\n")
        == "CHECK section 1 line 7 kept: {text}\n{accepted}"
    }
  })
}

test "marks, articles and letters that can't name an option need no check" with scenarios {
  with_server(() => {
    for text in ["@A followed by @C", "A mammal", "Half a whale", "Vitamin E", "B12", "Bébé"] {
      expect send_section(text, "{animals}ANSWER {text}\n") == accepted
    }
  })
}

test "a pinned option is checked, even if nothing can move" with scenarios {
  with_server(() => {
    expect send_section("a", "{animals.replace("OPTION", "LAST OPTION")}LAST ANSWER Both A and C\n")
      == "CHECK section 1 line 7 rewritten: Both A and C\n{accepted}"
  })
}

test "a refused section gets only its REFUSED line" with scenarios {
  with_server(() => {
    expect send_section("a", "{animals}OPTION Both A and C\n")
      == "REFUSED section 1 no_answer line 3: this question has no ANSWER\n"
    expect send_section("b", "{animals}ANSWER Both A and C\n{animals}")
      == "REFUSED section 1 no_answer line 8: this question has no ANSWER\n"
  })
}

test "the advice for the previous option says when LAST is right, and what to do otherwise"
    with scenarios {
  with_server(() => {
    reply = send_section("a", "{animals}ANSWER The previous option\n")
    advice = reply.strip_prefix("REFUSED section 1 unpinned_above line 7: ")
      else panic("another reply: {reply}")
    expect advice.contains("LAST") and advice.contains("@")
  })
}

// The options begin on line 4. With four that aren't pinned, the keys are A, C, D and B.
fn exam_with(options: Str) -> Text {
  "EXAM 4 1 T\nSECTION s\nQUESTION 1 Which is a mammal?\n{options}\nEND SECTION\n"
}

// An exam with this as its last option, on line 7.
fn mammals_and(line: Str) -> Text { exam_with("OPTION Whale\nOPTION Shark\nOPTION Bat\n{line}") }

// Expects the section to be refused and no papers to be made, and returns the advice.
fn expect_refused(text: Str, code: Str, line: Int = 7) -> Text {
  reply = send("refused {text}", "{text}FINISH\n")
  expect without_advice(reply)
    == ["OK exam versions 4", "REFUSED section 1 {code} line {line}", "MISSING section 1"]
  reply.lines()[1].cut(':').1 else panic("no advice")
}

// The reply to an exam of one question.
data Papers { checks: Size, keys: Text, options: List<List<Text>>, answers: List<Text> }

fn papers_for(text: Str) -> Papers {
  reply = send_last("accepted {text}", "{text}FINISH\n")
  keys = letters_of(keys_in(reply))
  options = versions_in(reply).map(printed => {
    printed.lines().filter(line => line.starts_with("OPTION ")).map(line => Text(line[9..]))
  })

  answers = List.filled_by(keys.size, at => options[at][keys.bytes[at] - 'A'])
  Papers { checks: reply.count("\nCHECK "), keys, options, answers }
}

fn expect_as_written(option: Str) {
  expect papers_for(mammals_and("ANSWER {option}")).answers == List.filled(4, Text(option))
}

// Also expects LITERAL to give her the keys that she got when the option was still accepted.
fn expect_refused_unless_literal(option: Str, code: Str) -> Text {
  papers = papers_for(mammals_and("LITERAL ANSWER {option}"))
  expect papers.checks == 0 and papers.keys == "ACDB"
  expect papers.answers == List.filled(4, Text(option))
  expect_refused(mammals_and("ANSWER {option}"), code)
}

test "an option that begins with an amount and speaks of those above isn't shuffled"
    with scenarios {
  with_server(() => {
    for option in [
      "None of the animals listed above",
      "All three above",
      "NONE OF THE REASONS GIVEN ABOVE.",
      "All of the earlier options",
      "All of the preceding reasons",
      "Both A and B above",
      "All above 50 kg",
    ] {
      _ = expect_refused_unless_literal(option, "unpinned_above")
    }

    for option in ["Above the clouds", "Ten or above", "The previous year", "All of these"] {
      expect_as_written(option)
    }

    pinned = papers_for(mammals_and("LAST ANSWER None of the animals listed above"))
    expect pinned.keys == "DDDD"
    expect pinned.answers == List.filled(4, Text("None of the animals listed above"))
  })
}

test "sheets for an option that's refused are marked once it's LITERAL" with scenarios {
  marking = "SHEET 2 C Bo\nMARK\n"
  with_server(() => {
    expect without_advice(send("a", mammals_and("ANSWER All three above") + marking))
      == ["OK exam versions 4", "REFUSED section 1 unpinned_above line 7", "MISSING section 1"]
    expect send_last("b", mammals_and("LITERAL ANSWER All three above") + marking).lines()[2]
      == "SCORE version 2 points 1 missed none: Bo"
  })
}

test "an @ that touches an accent or a letter outside A to Z is refused" with scenarios {
  with_server(() => {
    for option in [
      "@Aと@Cの両方",
      "@A和@C都对",
      "@A와 @C",
      "选项@A",
      "josé@b.com",
      "jose\u{301}@b.com",
    ] {
      advice = expect_refused_unless_literal(option, "unclear_reference")
      expect advice.contains("put spaces around the @ and its letter")
        and advice.contains("LITERAL")
    }

    expect papers_for(mammals_and("ANSWER @A と @C の両方")).answers[0] == "D と B の両方"
    for option in [
      "a@b.com",
      "ann@bé.org",
      "josé@gmail.com",
      "jose\u{301}@gmail.com",
      "@Override",
      "@Xと@Y",
    ] {
      expect_as_written(option)
    }
  })
}

test "letters aren't sorted across two statements" with scenarios {
  with_server(() => {
    for option in ["The answer is A and B is wrong", "The correct answer is A, B and C are wrong"] {
      _ = expect_refused_unless_literal(option, "unclear_reference")
    }

    for (written, printed) in [
      ("The answer is @A and @B is wrong", "The answer is D and C is wrong"),
      ("The answer is A but B is wrong", "The answer is D but C is wrong"),
      ("The answer is A and B", "The answer is C and D"),
      ("A and B are wrong", "C and D are wrong"),
    ] {
      expect papers_for(mammals_and("ANSWER {written}")).answers[0] == printed
    }
  })
}

// An exam with these two options on lines 6 and 7.
fn fox_rabbit_and(first: Str, second: Str) -> Text {
  exam_with("OPTION Fox\nOPTION Rabbit\n{first}\n{second}")
}

test "letters aren't sorted if only their order tells two options apart" with scenarios {
  with_server(() => {
    for other in ["B and A", "@B and @A", "b AND  a", "(b) and (a)."] {
      _ = expect_refused(fox_rabbit_and("ANSWER A and B", "OPTION {other}"), "unclear_reference", 6)
    }

    _ = expect_refused(fox_rabbit_and("ANSWER @A and @B", "OPTION B and A"), "unclear_reference", 7)

    marked = papers_for(fox_rabbit_and("ANSWER @A and @B", "OPTION @B and @A"))
    expect marked.options[0] == ["D and C", "C and D", "Rabbit", "Fox"] and marked.keys[..1] == "A"
    expect papers_for(fox_rabbit_and("ANSWER A and B", "OPTION B or A")).options[0][..2]
      == ["C and D", "C or D"]
    expect papers_for(fox_rabbit_and("ANSWER A but not B", "OPTION B but not A")).options[0][..2]
      == ["D but not C", "C but not D"]

    literal = papers_for(fox_rabbit_and("LITERAL ANSWER A and B", "LITERAL OPTION B and A"))
    expect literal.checks == 0 and literal.keys == "ACDB"
    expect literal.answers == List.filled(4, Text("A and B"))
  })
}

test "a range is refused, with a word, a dash, a tilde or dots" with scenarios {
  with_server(() => {
    for sign in [
      " up through ",
      " till ",
      " until ",
      " ~ ",
      "\u{2010}",
      "\u{2011}",
      "\u{2212}",
      "\u{301c}",
      "\u{ff5e}",
    ] {
      _ = expect_refused_unless_literal("@A{sign}@C", "letter_range")
    }

    for option in ["All of A...C", "Options A..C", "A . . . C are all correct"] {
      _ = expect_refused_unless_literal(option, "unclear_reference")
    }

    for (written, printed) in [
      ("@A + @C", "D + B"),
      ("@A minus @C", "D minus B"),
      ("@A. @C", "D. B"),
      ("Both A and C.", "Both B and D."),
    ] {
      expect papers_for(mammals_and("ANSWER {written}")).answers[0] == printed
    }
  })
}

test "marking any of an exam's options LITERAL leaves its keys as they were" (
  plan: ExamPlan,
  picks: u64,
) with scenarios {
  text = audit.write(plan).text
  var literal = ""
  for at, line in text.lines() {
    is_option = ["OPTION ", "ANSWER "].any(word => line.trim_prefix("LAST ").starts_with(word))

    // A LITERAL option's letters can make a plain reference doubtful, so those are all marked too.
    is_plain = line.contains(" both ") or line.contains(" but not ")
    is_picked = (picks >> (at % 64)) & 1 == 1
    if is_option and (is_plain or is_picked) {
      literal.add(if line.starts_with("LAST ") { "LAST LITERAL " } else { "LITERAL " })
      literal.add("{line.trim_prefix("LAST ")}\n")
    } else {
      literal.add("{line}\n")
    }
  }

  with_server(() => {
    keys = keys_in(send_last("a", text))
    expect not keys.is_empty() and keys_in(send_last("b", literal)) == keys
  })
}

test "a reference that LITERAL makes doubtful gets her the same keys once it's marked"
    with scenarios {
  start = "OPTION Whale\nOPTION Shark\nOPTION A only\nLITERAL ANSWER Both A and B above"
  with_server(() => {
    _ = expect_refused(exam_with(start), "unclear_reference", 6)
    for mended in ["OPTION @A only", "LITERAL OPTION A only"] {
      expect papers_for(exam_with(start.replace("OPTION A only", mended))).keys == "ACDB"
    }
  })
}

// Returns the CHECK lines that an exam gets.
fn checks_for(text: Str) -> List<Text> {
  reply = send_last("checked {text}", "{text}FINISH\n")
  reply.lines().filter(line => line.starts_with("CHECK ")).map(line => Text(line))
}

test "an unmarked range is refused with the commonest signs, and kept with the others"
    with scenarios {
  with_server(() => {
    _ = expect_refused(mammals_and("ANSWER A thru C"), "unclear_reference")
    for option in ["A till C", "A up to C", "A~C", "A…C", "A\u{2212}C"] {
      expect checks_for(mammals_and("ANSWER {option}")) == ["CHECK section 1 line 7 kept: {option}"]
      expect_as_written(option)
    }
  })
}

test "a range that isn't noticed has its ends rewritten" with scenarios {
  with_server(() => {
    for (written, printed) in [
      ("@A up until @C", "D up until B"),
      ("between @A and @C", "between D and B"),
    ] {
      papers = papers_for(mammals_and("ANSWER {written}"))
      expect papers.checks == 0 and papers.answers[0] == printed
    }

    dotted = mammals_and("ANSWER Option A ... option C")
    expect checks_for(dotted) == ["CHECK section 1 line 7 rewritten: Option A ... option C"]
    expect papers_for(dotted).answers[0] == "Option D ... option B"
  })
}

test "a word for an option's place only counts in some phrases" with scenarios {
  with_server(() => {
    for option in [
      "All of the aforementioned",
      "None of the previous animals",
      "Any earlier date",
    ] {
      _ = expect_refused(mammals_and("ANSWER {option}"), "unpinned_above")
    }

    for option in [
      "All of the foregoing animals",
      "None of the following animals",
      "The earlier options",
      "Each animal listed above",
    ] {
      papers = papers_for(mammals_and("ANSWER {option}"))
      expect papers.checks == 0 and papers.keys == "ACDB"
      expect papers.answers == List.filled(4, Text(option))
    }
  })
}

test "an @ that touches a plain letter or a digit isn't a mark, and nor is a full-width one"
    with scenarios {
  with_server(() => {
    for option in ["2@Aと", "@A２", "@Aand"] {
      expect checks_for(mammals_and("ANSWER {option}")).is_empty()
      expect_as_written(option)
    }

    expect checks_for(mammals_and("ANSWER ＠A")) == ["CHECK section 1 line 7 kept: ＠A"]
    expect_as_written("＠A")
  })
}

test "of two mistakes in a question's options, the same one is always reported" with scenarios {
  with_server(() => {
    for (lines, code, line) in [
      ("ANSWER All of @A-@C above", "unpinned_above", 7),
      ("ANSWER @A-@C and B", "letter_range", 7),
      ("ANSWER @A or @Z\nOPTION Vitamins A and C", "unclear_reference", 8),
      ("ANSWER A and B\nOPTION B and A\nOPTION @A or @Z", "no_such_option", 9),
    ] {
      _ = expect_refused(mammals_and(lines), code, line)
    }

    expect expect_refused(mammals_and("ANSWER @Aと @B-@C"), "unclear_reference")
      .contains("put spaces around")
  })
}

// Some versions print these alike, which rule 12 of NOTES.md allows.
test "two orders that each lack a mark are accepted, with kept lines" with scenarios {
  text = mammals_and("ANSWER @A beats @B beats C\nOPTION C beats @B beats @A")
  with_server(() => {
    expect checks_for(text) == [
      "CHECK section 1 line 7 kept: @A beats @B beats C",
      "CHECK section 1 line 8 kept: C beats @B beats @A",
    ]

    expect papers_for(text).keys == "EADB"
  })
}

test "true or false questions push the others' answers to C and D, unless they're set apart"
    with scenarios {
  true_or_false = (
    "QUESTION 1 q\nLAST ANSWER True\nLAST OPTION False\n"
      + "QUESTION 1 q\nLAST OPTION True\nLAST ANSWER False\n"
  ).repeat(5)
  others = "QUESTION 1 q\nANSWER w\nOPTION x\nOPTION y\nOPTION z\n".repeat(10)
  start = "EXAM 26 1 T\nSECTION s\n{true_or_false}"
  with_server(() => {
    mixed = versions_in(send_last("a", "{start}{others}END SECTION\nFINISH\n"))
    apart =
      versions_in(send_last("b", "{start}END SECTION\nSECTION t\n{others}END SECTION\nFINISH\n"))
    expect mixed.size == 26 and apart.size == 26
    origins = List.filled_by(10, at => "1.{at + 11}")
    for printed in mixed {
      keys = keys_in(printed).filter(key => origins.has(key.origin))
      expect letters_of(keys.sorted_by(key => key.letter)) == "CCCCCDDDDD"
    }

    for printed in apart {
      letters = letters_of(keys_in(printed)[10..])
      expect ["A", "B", "C", "D"].all(letter => letters.count(letter) >= 2)
    }
  })
}

test "a refused section that's sent again by SECTION is a second section" with scenarios {
  section = "SECTION s\nQUESTION 1 q\nOPTION x\nOPTION y\nEND SECTION\n"
  mended = section.replace("OPTION y", "ANSWER y")
  with_server(() => {
    expect without_advice(send("a", "EXAM 4 1 T\n{section}{mended}FINISH\n")) == [
      "OK exam versions 4",
      "REFUSED section 1 no_answer line 3",
      "OK section 2 questions 1 points 1",
      "MISSING section 1",
    ]
  })
}
