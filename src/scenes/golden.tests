// Nothing is saved, so a teacher gets a lost key back by sending the same exam and seed again,
// perhaps to a later release. If one of these tests fails, the key that she gets would no longer
// fit the papers that she handed out. So mend the code, and not the expected reply.
import codec
import sha256 { sha256 }
import server/scenarios
import ../main { send_last, with_server }

const quiz: [u8] = embed "../../examples/quiz.txt"
const quiz_reply: [u8] = embed "../../test/golden/quiz-reply.txt"
const mixed_exam: [u8] = embed "../../test/golden/mixed.txt"

pub fn example_exam() -> Text { quiz.utf8_lossy() }

pub fn example_reply() -> Text { quiz_reply.utf8_lossy() }

fn digest(reply: Str) -> Text { codec.hex(sha256(reply)) }

test "the example's four versions never change" with scenarios {
  with_server(() => {
    expect send_last("a", example_exam()).lines() == example_reply().lines()
  })
}

test "26 versions with passages, pins, references and a REDO never change" with scenarios {
  with_server(() => {
    checks = """
      CHECK section 2 line 15 rewritten: A, C and D
      CHECK section 2 line 16 rewritten: (c) but not (a)
      CHECK section 2 line 18 rewritten: Same as option C
      CHECK section 2 line 22 rewritten: Neither A nor D

      """
    reply = send_last("a", mixed_exam.utf8_lossy())
    expect reply.contains("{checks}OK section 2 ")
    expect digest(reply.replace_first(checks, ""))
      == "9f2aed9b519b996f0cd7e97311aa9a275deaf34e751f67fc2952b619d5a0f331"
  })
}

test "26 versions with LAST questions, alone and under passages, never change" with scenarios {
  var text = mixed_exam.utf8_lossy()
  for start in ["QUESTION 0.25 ", "QUESTION 0 ", "QUESTION 1 ¿Quién?", "QUESTION 1 Its"] {
    text = text.replace(start, "LAST {start}")
  }

  with_server(() => {
    reply = send_last("a", text)
    papers = reply.find_bytes("VERSION ") else panic("no papers: {reply}")
    expect digest(reply[papers..])
      == "b3aacdebf26710fd05cfee7156a573415f569a5f0a9c0437718f8332ad931b9f"
  })
}

test "long sections, with from 2 to 26 options in a question, never change" with scenarios {
  var text = "EXAM 5 0 Long\n"
  for questions in [300, 1, 40] {
    text.add("SECTION s\n")
    for question in 0..questions {
      text.add("QUESTION 1 q{question}\nANSWER right\n")
      for option in 0..=question % 25 { text.add("OPTION wrong{option}\n") }
    }

    text.add("END SECTION\n")
  }

  with_server(() => {
    expect digest(send_last("a", text + "FINISH\n"))
      == "69ec79e5a651c5a02438141af19820b4c04ae98d92eb9a5fac3aafcc4397bc18"
  })
}
