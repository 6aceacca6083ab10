// Writes an exam from a generated plan, and checks the server's reply against the rules in NOTES.md
// as a teacher would, from its text alone. It calls none of the server's code.

type Few = Int where 0 <= it <= 4
type Quarters = Int where 0 <= it <= 40
type Versions = Int where 1 <= it <= 26

// The first question begins a section, whatever its `starts` says.
pub data ExamPlan { versions: Versions, seed: u64, first: QuestionPlan, rest: List<QuestionPlan> }

pub data QuestionPlan {
  starts: Start,
  delivery: Delivery,  // of the section, if this question begins one
  more: Few,           // lines after its first
  quarters: Quarters,  // of a point
  extra_facts: Few,
  phrases: List<PhrasePlan>,
  answer: u8,
  pinned: Few,
  is_last: Bool,
}

pub type Start = nothing | passage(more: Few) | no_passage | section

// A section may come by REDO, in place of a draft that was accepted or refused.
pub type Delivery = direct | after_accepted | after_refused

// An option that goes among the plain facts. `first` and `second` choose the options that it names.
pub data PhrasePlan { phrase: Phrase, place: u8, first: u8, second: u8 }

pub table Phrase | written: Str        | printed: Str       | is_literal: Bool | guess: Str? {
  both           | "both % and %"      | "both % and %"     | false            | "rewritten"
  but_not        | "% but not %"       | "% but not %"      | false            | "rewritten"
  marked         | "first @% then @%"  | "first % then %"   | false            | none
  lone_letter    | "vitamin b with @%" | "vitamin b with %" | false            | "kept"
  literal        | "either b or a"     | "either b or a"    | true             | none
  literal_mark   | "not @A"            | "not @A"           | true             | none
}

// A question's first line is unique, and an option is known by its meaning (see `meaning`).
data Asked {
  text: List<Text>,  // whose first line is where she wrote it, such as 2.5
  section: Text,
  passage: List<Text>?,
  points: Text,
  options: List<Text>,
}

data Expected { asked: Asked, answer: Size, pinned: Size, is_last: Bool }

pub data Sample {
  text: Text,
  versions: Versions,
  // the replies that come before the papers, with each REFUSED cut at its code
  receipts: List<Text>,
  questions: List<Expected>,
  quarters: Int,
}

data Draft {
  delivery: Delivery,
  body: Text = "",
  questions: Size = 0,
  quarters: Int = 0,
  has_last: Bool = false,
  guesses: List<(Size, Text)> = [],  // each with the number of its line in the body
}

const alphabet = "ABCDEFGHIJKLMNOPQRSTUVWXYZ"
const more_lines: List<Text> = ["ANSWER no", "", "  END SECTION", "# kept"]

pub fn write(exam: ExamPlan) -> Sample {
  var drafts = List<Draft>(), questions = List<Expected>(), passage: List<Text>? = none

  // A passage that follows a LAST question has to be all LAST or not at all, so its first question
  // decides. exam.tests tries those that are refused.
  var all_last: Bool? = none
  for index, plan in [exam.first] + exam.rest {
    if plan.starts is :section or index == 0 {
      drafts.push(Draft { delivery: plan.delivery })
      passage = none
    }

    section = drafts.size
    edit draft = drafts[section - 1]
    if plan.starts is :passage(more) {
      lines = with_more("p{index}", more)
      draft.body.add("PASSAGE {lines.join("\nMORE ")}\n")
      passage = lines
      all_last = if draft.has_last { plan.is_last } else { none }
    } else if plan.starts is :no_passage and passage is not none {
      passage = none
      draft.body.add("END PASSAGE\n")
    }

    draft.questions += 1
    draft.quarters += plan.quarters
    text = with_more("{section}.{draft.questions}", plan.more)
    points = points_of(plan.quarters)
    is_last = if passage is none { plan.is_last } else { all_last else plan.is_last }
    if is_last {
      draft.body.add("LAST ")
      draft.has_last = true
    }

    draft.body.add("QUESTION {points} {text.join("\nMORE ")}\n")

    choices = plan.choices()
    answer = plan.answer % choices.size
    pinned = min(plan.pinned, choices.size)
    for at, choice in choices {
      if at >= choices.size - pinned { draft.body.add("LAST ") }
      if choice.is_literal { draft.body.add("LITERAL ") }
      draft.body.add("{if at == answer { "ANSWER" } else { "OPTION" }} {choice.written}\n")
      if choice.guess is some(guess) {
        draft.guesses.push((draft.body.count("\n"), "{guess}: {choice.written}"))
      }
    }

    options = choices.map(choice => choice.printed)
    asked = Asked { text, section: "s{section}", passage, points, options }
    questions.push(Expected { asked, answer, pinned, is_last })
  }

  (sections, receipts) = deliver(drafts)
  Sample {
    text: "EXAM {exam.versions} {exam.seed} Audit\n{sections}FINISH\n",
    versions: exam.versions,
    receipts: ["OK exam versions {exam.versions}"] + receipts,
    questions,
    quarters: drafts.sum(draft => draft.quarters),
  }
}

// Returns the text of all the sections, and the replies to each. The REDOs come last, and backward.
fn deliver(drafts: [Draft]) -> (Text, List<Text>) {
  var text = "", receipts = List<Text>()
  for index, draft in drafts {
    number = index + 1
    (section, replies): (Text, List<Text>) = match draft.delivery {
      :direct => ("s{number}\n{draft.body}", draft.receipts(number, text))
      :after_accepted => (
        Text("old\nPASSAGE old\nQUESTION 7 old\nANSWER x\nOPTION y\n"),
        ["OK section {number} questions 1 points 7"],
      )
      :after_refused => ("old\n{draft.body}OPTON x\n", ["REFUSED section {number} unknown_command"])
    }

    text.add("SECTION {section}END SECTION\n")
    receipts.extend(replies)
  }

  for index, draft in reverse drafts {
    if draft.delivery is :direct { continue }
    receipts.extend(draft.receipts(index + 1, text))
    text.add("REDO {index + 1} s{index + 1}\n{draft.body}END SECTION\n")
  }

  (text, receipts)
}

// `earlier` is all that's sent between the EXAM line and this section.
fn Draft.receipts(self, number: Int, earlier: Str) -> List<Text> {
  start = earlier.count("\n") + 2
  @guesses.map(((line, guess)) => "CHECK section {number} line {start + line} {guess}")
    + ["OK section {number} questions {@questions} points {points_of(@quarters)}"]
}

fn with_more(first: Text, count: Few) -> List<Text> { [first] + more_lines[..count] }

fn points_of(quarters: Int) -> Text { "{quarters / 4}{["", ".25", ".5", ".75"][quarters % 4]}" }

// An option as she writes it, and as it would be printed if nothing moved.
data Choice { written: Text, printed: Text, is_literal: Bool = false, guess: Text? = none }

fn QuestionPlan.choices(self) -> List<Choice> {
  var slots = List<PhrasePlan?>.filled(2 + @extra_facts, none)  // A plain fact is none.
  for plan in @phrases.first_items(alphabet.size - slots.size) {
    slots.insert(plan.place % (slots.size + 1), plan)
  }

  // A reference may name any option that names none, or one of the first three that do, if that
  // comes before it. With no limit, a meaning could double in length at each option.
  var nameable =
    List.filled_by(slots.size, at => at).filter(at => { slots[at]?.phrase.is_literal else true })

  limit = nameable.size + 3
  var choices = List<Choice>()
  for at, slot in slots {
    some(PhrasePlan { phrase, first, second, .. }) = slot else {
      choices.push(Choice { written: "fact{at}", printed: "fact{at}" })
      continue
    }

    var named = [nameable[first % nameable.size], nameable[second % nameable.size]]

    // "Both A and B" is refused beside "both B and A", so the earlier one decides their order.
    // meanings.tests tries those that are refused.
    swapped = [named[1], named[0]]
    if phrase is :both
        and choices.any(choice => choice.written == fill_in(phrase.written, swapped)) {
      named = swapped
    }

    choices.push(Choice {
      written: fill_in(phrase.written, named),
      printed: fill_in(phrase.printed, named),
      is_literal: phrase.is_literal,
      guess: phrase.guess,
    })

    if not phrase.is_literal and nameable.size < limit { nameable.insert(0, at) }
  }

  choices
}

fn fill_in(pattern: Str, letters: [Int]) -> Text {
  var text = Text(pattern)
  for letter in letters { text = text.replace_first("%", alphabet[letter..letter + 1]) }
  text
}

// Spells out what an option says, with each letter replaced by the option that stands there.
fn Asked.meaning(self, at: Size) -> Text {
  var words = @options[at].words().map(word => {
    if alphabet.find_bytes(word) is some(named) { "({@meaning(named)})" } else { Text(word) }
  })

  if words[0] == "both" { words.sort() }
  words.join(" ")
}

fn Asked.meanings(self) -> List<Text> { List.filled_by(@options.size, at => @meaning(at)) }

data Printed { questions: List<Asked> = [], keys: List<Size> = [], total: Text = "" }

// Also checks the numbering, and that a passage's questions come right after it.
fn read_version(lines: [Str]) -> Printed {
  var printed = Printed {}, section = "", passage = List<Text>(), passage_end = 0
  var is_in_passage = false
  for line in lines {
    next = printed.questions.size + 1
    match line.words().list() {
      ["SECTION", number, title] if title == "s{number}" and next > passage_end => section = title
      ["PASSAGE", range, text] if next > passage_end => {
        passage = [text]
        is_in_passage = true
        passage_end = range.strip_prefix("{next}-")?.to_int() else panic("a misplaced passage")
      }
      ["QUESTION", number, points, origin] if number == "{next}" => {
        shared: List<Text>? = if next <= passage_end { passage } else { none }
        is_in_passage = false
        printed.questions.push(Asked {
          text: [origin],
          section,
          passage: shared,
          points,
          options: [],
        })
      }
      ["MORE", ..] if is_in_passage => passage.push(line.cut(' ').1 else "")
      ["MORE", ..] if printed.questions[next - 2].options.is_empty() => {
        printed.questions[next - 2].text.push(line.cut(' ').1 else "")
      }
      ["OPTION", letter, ..] => {
        edit options = printed.questions[next - 2].options
        expect alphabet.find_bytes(letter) == options.size
        options.push(line.words_n(3)[2])
      }
      ["KEY", number, letter, origin] if number == "{printed.keys.size + 1}" => {
        expect printed.questions[printed.keys.size].text[0] == origin
        printed.keys.push(alphabet.find_bytes(letter) else panic("not a letter"))
      }
      ["TOTAL", total] if next > passage_end => printed.total = total
      else => panic("an unexpected line: {line}")
    }
  }

  printed
}

pub fn Sample.check(self, reply: Str) {
  papers = (reply.strip_suffix("DONE\n") else panic("no papers: {reply}")).split_text("VERSION ")
  receipts = papers[0].lines().map(line => {
    Text(if line.starts_with("REFUSED") { line.cut_text(" line ").0 } else { line })
  })

  expect receipts == @receipts
  expect papers.size == 1 + @versions
  passages = Set.of(@questions.filter_map(wanted => wanted.asked.passage))
  for index, text in papers[1..] {
    expect text.lines()[0] == "{index + 1} Audit"
    printed = read_version(text.lines()[1..])
    expect printed.total == points_of(@quarters)
    expect printed.questions.map(found => found.section)
      == @questions.map(wanted => wanted.asked.section)
    expect text.count("PASSAGE") == passages.size
    for wanted in @questions {
      at = printed.questions.find_where(found => found.text[0] == wanted.asked.text[0])
        else panic("{wanted.asked.text[0]} is missing")
      wanted.check(printed.questions[at], printed.keys[at])
    }

    for section in Set.of(@questions.map(wanted => wanted.asked.section)) {
      ending = @questions.filter(wanted => wanted.is_last and wanted.asked.section == section)
      expect printed.questions
        .filter(found => found.section == section)
        .map(found => found.text[0])
        .ends_with(ending.map(wanted => wanted.asked.text[0]))
    }
  }
}

fn Expected.check(self, found: Asked, key: Size) {
  expect Asked { ..found, options: @asked.options } == @asked
  expect found.meaning(key) == @asked.meaning(@answer)
  expect found.meanings().sorted() == @asked.meanings().sorted()
  expect found.meanings().last_items(@pinned) == @asked.meanings().last_items(@pinned)
}
