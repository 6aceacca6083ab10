// Writes an exam from a generated plan, and checks the server's reply against the rules in NOTES.md
// as a teacher would, from its text alone. It calls none of the server's code.

type Few = Int where 0 <= it <= 4
type Quarters = Int where 0 <= it <= 40

pub data QuestionPlan {
  starts: Start,
  quarters: Quarters,  // of a point
  extra_options: Few,
  references: List<ReferencePlan>,
  answer: u8,
  pinned: Few,
}

pub type Start = nothing | passage | no_passage | section
pub data ReferencePlan { phrase: Phrase, first: u8, second: u8 }

pub table Phrase | written: Str       | printed: Str {
  both           | "both % and %"     | "both % and %"
  but_not        | "% but not %"      | "% but not %"
  marked         | "first @% then @%" | "first % then %"
}

// Every text is unique, and an option is known by its meaning (see `meaning`).
data Asked {
  origin: Text,  // such as 2.5, which is also its text
  section: Text,
  passage: Text?,
  points: Text,
  options: List<Text>,
}

data Expected { asked: Asked, answer: Size, pinned: Size }

pub data Sample { text: Text, questions: List<Expected>, quarters: Int }

const alphabet = "ABCDEFGHIJKLMNOPQRSTUVWXYZ"
const versions = 3

pub fn write(plans: [QuestionPlan], seed: u64) -> Sample {
  var text = "EXAM {versions} {seed} Audit\nSECTION s1\n", questions = List<Expected>()
  var section = 1, number = 0, passage: Text? = none
  for index, plan in plans {
    if plan.starts is :section and index > 0 {
      section += 1
      number = 0
      passage = none
      text.add("END SECTION\nSECTION s{section}\n")
    } else if plan.starts is :passage {
      passage = "p{index}"
      text.add("PASSAGE p{index}\n")
    } else if plan.starts is :no_passage and passage is not none {
      passage = none
      text.add("END PASSAGE\n")
    }

    number += 1
    origin = "{section}.{number}"
    points = points_of(plan.quarters)
    written = plan.options(phrase => phrase.written)
    answer = plan.answer % written.size
    pinned = min(plan.pinned, written.size)
    text.add("QUESTION {points} {origin}\n")
    for at, option in written {
      if at >= written.size - pinned { text.add("LAST ") }
      text.add("{if at == answer { "ANSWER" } else { "OPTION" }} {option}\n")
    }

    options = plan.options(phrase => phrase.printed)
    asked = Asked { origin, section: "s{section}", passage, points, options }
    questions.push(Expected { asked, answer, pinned })
  }

  Sample {
    text: text + "END SECTION\nFINISH\n",
    questions,
    quarters: plans.sum(plan => plan.quarters),
  }
}

fn points_of(quarters: Int) -> Text { "{quarters / 4}{["", ".25", ".5", ".75"][quarters % 4]}" }

fn QuestionPlan.options(self, pattern: fn(Phrase) -> Text) -> List<Text> {
  plain = 2 + @extra_options
  var options = List.filled_by(plain, index => "fact{index}")
  for reference in @references.first_items(alphabet.size - plain) {
    var option = pattern(reference.phrase)
    for letter in [reference.first % plain, reference.second % plain] {
      option = option.replace_first("%", alphabet[letter..letter + 1])
    }

    options.push(option)
  }

  options
}

// Spells out what an option says, with each letter replaced by the option that stands there.
fn Asked.meaning(self, at: Size) -> Text {
  var words = @options[at].words().map(word => {
    if alphabet.find_bytes(word) is some(named) { @options[named] } else { Text(word) }
  })

  if words[0] == "both" { words.sort() }
  words.join(" ")
}

fn Asked.meanings(self) -> List<Text> { List.filled_by(@options.size, at => @meaning(at)) }

data Printed { questions: List<Asked> = [], keys: List<Size> = [], total: Text = "" }

// Also checks the numbering, and that a passage's questions come right after it.
fn read_version(lines: [Str]) -> Printed {
  var printed = Printed {}, section = "", passage = "", passage_end = 0
  for line in lines {
    next = printed.questions.size + 1
    match line.words().list() {
      ["SECTION", number, title] if title == "s{number}" and next > passage_end => section = title
      ["PASSAGE", range, text] if next > passage_end => {
        passage = text
        passage_end = range.strip_prefix("{next}-")?.to_int() else panic("a misplaced passage")
      }
      ["QUESTION", number, points, origin] if number == "{next}" => {
        shared: Text? = if next <= passage_end { passage } else { none }
        printed.questions.push(Asked { origin, section, passage: shared, points, options: [] })
      }
      ["OPTION", letter, ..] => {
        edit options = printed.questions[next - 2].options
        expect alphabet.find_bytes(letter) == options.size
        options.push(line.words_n(3)[2])
      }
      ["KEY", number, letter, origin] if number == "{printed.keys.size + 1}" => {
        expect printed.questions[printed.keys.size].origin == origin
        printed.keys.push(alphabet.find_bytes(letter) else panic("not a letter"))
      }
      ["TOTAL", total] if next > passage_end => printed.total = total
      else => panic("an unexpected line: {line}")
    }
  }

  printed
}

pub fn Sample.check(self, reply: Str) {
  papers = (reply.strip_suffix("DONE\n") else panic("no papers: {reply}")).split_text("VERSION ")
  expect papers.size == 1 + versions
  for text in papers[1..] {
    printed = read_version(text.lines()[1..])
    expect printed.total == points_of(@quarters)
    expect printed.questions.map(found => found.section)
      == @questions.map(wanted => wanted.asked.section)
    expect text.count("PASSAGE") == @text.count("\nPASSAGE")
    for wanted in @questions {
      at = printed.questions.find_where(found => found.origin == wanted.asked.origin)
        else panic("{wanted.asked.origin} is missing")
      wanted.check(printed.questions[at], printed.keys[at])
    }
  }
}

fn Expected.check(self, found: Asked, key: Size) {
  expect Asked { ..found, options: @asked.options } == @asked
  expect found.meaning(key) == @asked.meaning(@answer)
  expect found.meanings().sorted() == @asked.meanings().sorted()
  expect found.meanings().last_items(@pinned) == @asked.meanings().last_items(@pinned)
}
