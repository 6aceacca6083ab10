// The kit for trying a wording on the running server. A new example belongs in the tests of the
// module in this folder whose rule decides it.
import server/scenarios
import ../main { send, send_last, with_server }
import ../scenes/replies { keys_in, letters_of, receipts_in, versions_in, without_advice }

// These are on lines 4 to 6. With one more that isn't pinned, version 1 has Bat at B, Shark at C
// and Whale at D, and if that one's the answer, the keys are A, C, D and B.
pub const animals = "OPTION Whale\nOPTION Shark\nOPTION Bat\n"

pub data Outcome {
  refusal: Text? = none,  // such as "letter_range line 7"
  advice: Text = "",
  checks: List<Text> = [],          // such as "line 7 kept: Vitamin C"
  keys: Text = "",                  // a letter for each version
  versions: List<List<Text>> = [],  // the options, as each version prints them
}

// The option that each version's key points to.
pub fn Outcome.answers(self) -> List<Text> {
  List.filled_by(@keys.size, at => @versions[at][@keys.bytes[at] - 'A'])
}

// An exam of one question, up to its FINISH. The options begin on line 4.
pub fn exam_with(options: Str, versions: Size = 4) -> Text {
  "EXAM {versions} 1 T\nSECTION s\nQUESTION 1 Which is a mammal?\n{options}\nEND SECTION\n"
}

// Sends that exam to a new server, and expects the replies to say nothing that the outcome doesn't.
pub fn try_options(options: Str, versions: Size = 4) -> Outcome {
  var outcome = Outcome {}
  with_server(() => {
    receipts = send("a", exam_with(options, versions)).strip_prefix("OK exam versions {versions}\n")
      else panic("the exam wasn't begun")
    outcome = if receipts.strip_prefix("REFUSED section 1 ") is some(refusal) {
      expect without_advice(send("a", "FINISH\n")) == ["MISSING section 1"]
      refused(refusal)
    } else {
      accepted(receipts, send_last("a", "FINISH\n"), versions)
    }
  })

  outcome
}

fn refused(reply: Str) -> Outcome {
  expect reply.lines().size == 1
  (refusal, advice) = reply.trim_end().cut_text(": ")
  Outcome { refusal: Text(refusal), advice: advice else panic("no advice") }
}

fn accepted(receipts: Str, papers: Str, count: Size) -> Outcome {
  check_lines = receipts.strip_suffix("OK section 1 questions 1 points 1\n")
    else panic("another reply: {receipts}")
  checks = check_lines.lines().map(line => {
    Text(line.strip_prefix("CHECK section 1 ") else panic("another reply: {line}"))
  })

  versions = versions_in(papers).map(printed => {
    printed.lines().filter(line => line.starts_with("OPTION ")).map(line => Text(line[9..]))
  })

  keys = letters_of(keys_in(papers))
  expect receipts_in(papers) == "" and versions.size == count and keys.size == count
  Outcome { checks, keys, versions }
}

// Tries the text as the answer on line 7, after the animals.
pub fn try_answer(text: Str) -> Outcome { try_options("{animals}ANSWER {text}") }

// Expects that answer to be shuffled like any other and printed as it is, with no CHECK line.
pub fn expect_as_written(text: Str) { expect_unchanged(try_answer(text), text, []) }

// The same, with a `kept` line.
pub fn expect_kept(text: Str) {
  expect_unchanged(try_answer(text), text, ["line 7 kept: {text}"])
}

// Also expects LITERAL to give her the keys that she got when the answer was still accepted.
pub fn expect_refused(text: Str, code: Str) {
  expect try_answer(text).refusal == "{code} line 7"
  expect_unchanged(try_options("{animals}LITERAL ANSWER {text}"), text, [])
}

fn expect_unchanged(outcome: Outcome, answer: Str, checks: [Text]) {
  expect outcome.checks == checks and outcome.keys == "ACDB"
  expect outcome.answers() == List.filled(4, Text(answer))
}

// The rest is for tests that put together a wording whose meaning is known, and read the papers as
// a student would. It has to mean on every version what it did where she wrote it, or be refused.

pub const animal_names: List<Text> = ["Whale", "Shark", "Bat"]

// Returns the options on each of eight versions, or no versions if these lines are refused.
pub fn versions_with(lines: [Text]) -> List<List<Text>> {
  try_options(animals.replace_first("OPTION", "ANSWER") + lines.join("\n"), versions: 8).versions
}

// The letter that this animal has on a version.
pub fn letter_of(animal: Str, printed: [Text]) -> Char {
  Char(u8('A' + (printed.find_where(option => option == animal) else panic("no {animal}"))))
}
