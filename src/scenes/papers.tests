// The papers and keys that FINISH gets from the running server.
import tasks
import server/scenarios
import ../main { send, send_last, with_server }
import ./audit
import ./plans { ExamPlan }
import ./replies { keys_in, letters_of, versions_in, without_advice }

const quiz = """
  EXAM 2 7 Quiz
  SECTION Sums
  QUESTION 1 1 + 1?
  ANSWER 2
  OPTION 3
  QUESTION 9 2 + 2?
  OPTION 5
  ANSWER 4
  END SECTION
  SECTION Code
  QUESTION 0.5 What does this print?
  MORE
  MORE   print(0)
  ANSWER 0
  OPTION Nothing
  END SECTION
  FINISH

  """

test "each version comes back numbered, with its key and total" with scenarios {
  with_server(() => {
    [first, second] = versions_in(send_last("a", quiz)) else panic("not two versions")
    expect first == """
      1 Quiz
      SECTION 1 Sums
      QUESTION 1 1 1 + 1?
      OPTION A 2
      OPTION B 3
      QUESTION 2 9 2 + 2?
      OPTION A 5
      OPTION B 4
      SECTION 2 Code
      QUESTION 3 0.5 What does this print?
      MORE
      MORE   print(0)
      OPTION A Nothing
      OPTION B 0
      KEY 1 A 1.1
      KEY 2 B 1.2
      KEY 3 B 2.1
      TOTAL 10.5

      """
    expect second.starts_with("2 Quiz\n") and second.ends_with("TOTAL 10.5\nDONE\n")
  })
}

test "teachers who send at the same time get what each would get alone" with scenarios {
  with_server(() => {
    texts = List.filled_by(3, i => quiz.replace("7 Quiz", "{i} Quiz {i}"))
    alone = texts.map(text => send_last("alone {text}", text))
    together = simulate(only: [], () => tasks.map_index(3, i => {
      send("teacher {i}", texts[i][..60]) + send_last("teacher {i}", texts[i][60..])
    }))

    expect together == alone
  })
}

test "any exam's papers keep the rules, and come out the same a second time" (plan: ExamPlan)
    with scenarios {
  sample = plan.write(:worded)
  with_server(() => {
    reply = send_last("a", "{sample.text}FINISH\n")
    audit.check(sample, reply)
    expect send_last("b", "{sample.text}FINISH\n") == reply
  })
}

test "marking any of an exam's options LITERAL leaves its keys as they were" (
  plan: ExamPlan,
  picks: u64,
) with scenarios {
  text = plan.write(:worded).text + "FINISH\n"
  var literal = ""
  for at, line in text.lines() {
    is_option = ["OPTION ", "ANSWER "].any(word => line.trim_prefix("LAST ").starts_with(word))

    // A LITERAL option's letters can make a plain reference doubtful, so those are all marked too.
    is_plain = line.contains(" both ") or line.contains(" but not ")
    is_picked = (picks >> (at % 64)) & 1 == 1
    if is_option and (is_plain or is_picked) {
      literal.add(if line.starts_with("LAST ") { "LAST LITERAL " } else { "LITERAL " })
      literal.add("{line.trim_prefix("LAST ")}\n")
    } else {
      literal.add("{line}\n")
    }
  }

  with_server(() => {
    keys = keys_in(send_last("a", text))
    expect not keys.is_empty() and keys_in(send_last("b", literal)) == keys
  })
}

test "true or false questions push the others' answers to C and D, unless they're set apart"
    with scenarios {
  true_or_false = (
    "QUESTION 1 q\nLAST ANSWER True\nLAST OPTION False\n"
      + "QUESTION 1 q\nLAST OPTION True\nLAST ANSWER False\n"
  ).repeat(5)
  others = "QUESTION 1 q\nANSWER w\nOPTION x\nOPTION y\nOPTION z\n".repeat(10)
  start = "EXAM 26 1 T\nSECTION s\n{true_or_false}"
  with_server(() => {
    mixed = versions_in(send_last("a", "{start}{others}END SECTION\nFINISH\n"))
    apart =
      versions_in(send_last("b", "{start}END SECTION\nSECTION t\n{others}END SECTION\nFINISH\n"))
    expect mixed.size == 26 and apart.size == 26
    origins = List.filled_by(10, at => "1.{at + 11}")
    for printed in mixed {
      keys = keys_in(printed).filter(key => origins.has(key.origin))
      expect letters_of(keys.sorted_by(key => key.letter)) == "CCCCCDDDDD"
    }

    for printed in apart {
      letters = letters_of(keys_in(printed)[10..])
      expect ["A", "B", "C", "D"].all(letter => letters.count(letter) >= 2)
    }
  })
}

test "a refused section that's sent again by SECTION is a second section" with scenarios {
  section = "SECTION s\nQUESTION 1 q\nOPTION x\nOPTION y\nEND SECTION\n"
  mended = section.replace("OPTION y", "ANSWER y")
  with_server(() => {
    expect without_advice(send("a", "EXAM 4 1 T\n{section}{mended}FINISH\n")) == [
      "OK exam versions 4",
      "REFUSED section 1 no_answer line 3",
      "OK section 2 questions 1 points 1",
      "MISSING section 1",
    ]
  })
}
