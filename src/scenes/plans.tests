// Writes an exam from a generated plan, for audit.tests and by_hand.tests. It calls none of the
// server's code.

pub type Few = Int where 0 <= it <= 4
pub type Versions = Int where 1 <= it <= 26
pub type Hundredths = Int where 0 <= it <= 100_000

// The first question begins a section, whatever its `starts` says.
pub data ExamPlan { versions: Versions, seed: u64, first: QuestionPlan, rest: List<QuestionPlan> }

pub data QuestionPlan {
  starts: Start,
  delivery: Delivery,  // of the section, if this question begins one
  more: Few,           // lines after its first
  worth: Hundredths,
  extra_options: Few,
  phrases: List<PhrasePlan>,
  answer: u8,
  pinned: Few,
  is_last: Bool,
}

pub type Start = nothing | passage(more: Few) | no_passage | section

// A section may come by REDO, in place of a draft that was accepted or refused.
pub type Delivery = direct | after_accepted | after_refused

// An option that goes among the plain facts. `first` and `second` choose the options that it names.
pub data PhrasePlan { phrase: Phrase, place: u8, first: u8, second: u8 }

pub table Phrase | written: Str        | printed: Str       | is_literal: Bool | guess: Str? {
  both           | "both % and %"      | "both % and %"     | false            | "rewritten"
  but_not        | "% but not %"       | "% but not %"      | false            | "rewritten"
  marked         | "first @% then @%"  | "first % then %"   | false            | none
  lone_letter    | "vitamin b with @%" | "vitamin b with %" | false            | "kept"
  literal        | "either b or a"     | "either b or a"    | true             | none
  literal_mark   | "not @A"            | "not @A"           | true             | none
}

// A worded exam has plain facts and phrases for options, and no two sections or passages are alike.
// In a lettered one, each option is just the letter that she wrote it at, so a paper shows where it
// went, and all sections have one title and all passages one first line.
pub type Style = worded | lettered

// A question as it would be printed if nothing moved.
pub data Asked {
  text: List<Text>,  // whose first line is where she wrote it, such as 2.5
  section: Text,
  passage: List<Text>?,
  points: Text,
  options: List<Text>,
}

pub data Written { asked: Asked, worth: Hundredths, answer: Size, pinned: Size, is_last: Bool }

pub data Sample {
  text: Text,  // up to its FINISH or MARK
  versions: Versions,
  // the replies that come before the papers, with each REFUSED cut at its code
  receipts: List<Text>,
  questions: List<Written>,
}

data Draft {
  title: Text,
  delivery: Delivery,
  body: Text = "",
  questions: Size = 0,
  worth: Int = 0,
  guesses: List<(Size, Text)> = [],  // each with the number of its line in the body
  passage: List<Text>? = none,       // the one that's open
  has_last: Bool = false,
  all_last: Bool? = none,  // what the open passage's questions all have to be
}

pub const alphabet = "ABCDEFGHIJKLMNOPQRSTUVWXYZ"
const more_lines: List<Text> = ["ANSWER no", "", "  END SECTION", "# kept"]

pub fn letter_at(index: Int) -> Text { alphabet[index..index + 1] }

pub fn points_of(hundredths: Int) -> Text {
  "{hundredths / 100}.{(hundredths % 100).zero_pad(2)}".without_trailing_zeros()
}

pub fn ExamPlan.write(self, style: Style) -> Sample {
  var drafts = List<Draft>(), questions = List<Written>()
  for index, plan in [@first] + @rest {
    if plan.starts is :section or index == 0 {
      drafts.push(Draft { title: style.name_of("s", drafts.size + 1), delivery: plan.delivery })
    }

    section = drafts.size
    edit draft = drafts[section - 1]
    if plan.starts is :passage(more) {
      draft.begin_passage(with_more(style.name_of("p", index), more), plan.is_last)
    } else if plan.starts is :no_passage and draft.passage is not none {
      draft.end_passage()
    }

    choices = if style is :worded { plan.worded_choices() } else { plan.lettered_choices() }
    questions.push(draft.add_question(section, plan, choices))
  }

  (sections, receipts) = deliver(drafts)
  Sample {
    text: "EXAM {@versions} {@seed} Sample\n{sections}",
    versions: @versions,
    receipts: ["OK exam versions {@versions}"] + receipts,
    questions,
  }
}

fn Style.name_of(self, stem: Str, number: Int) -> Text {
  if self is :worded { "{stem}{number}" } else { stem }
}

fn with_more(first: Text, count: Few) -> List<Text> { [first] + more_lines[..count] }

// A passage that follows a LAST question has to be all LAST or not at all, so its first question
// decides. shuffling.tests tries those that are refused.
fn Draft.begin_passage(edit self, lines: [Text], is_first_last: Bool) {
  @body.add("PASSAGE {lines.join("\nMORE ")}\n")
  @passage = copy lines
  @all_last = if @has_last { is_first_last } else { none }
}

fn Draft.end_passage(edit self) {
  @body.add("END PASSAGE\n")
  @passage = none
  @all_last = none
}

fn Draft.add_question(edit self, section: Int, plan: QuestionPlan, choices: [Choice]) -> Written {
  @questions += 1
  @worth += plan.worth
  text = with_more("{section}.{@questions}", plan.more)
  points = points_of(plan.worth)
  is_last = @all_last else plan.is_last
  if is_last {
    @body.add("LAST ")
    @has_last = true
  }

  @body.add("QUESTION {points} {text.join("\nMORE ")}\n")

  answer = plan.answer % choices.size
  pinned = min(plan.pinned, choices.size)
  for at, choice in choices {
    if at >= choices.size - pinned { @body.add("LAST ") }
    if choice.is_literal { @body.add("LITERAL ") }
    @body.add("{if at == answer { "ANSWER" } else { "OPTION" }} {choice.written}\n")
    if choice.guess is some(guess) {
      @guesses.push((@body.count("\n"), "{guess}: {choice.written}"))
    }
  }

  options = choices.map(choice => choice.printed)
  asked = Asked { text, section: @title, passage: @passage, points, options }
  Written { asked, worth: plan.worth, answer, pinned, is_last }
}

// Returns the text of all the sections, and the replies to each. The REDOs come last, and backward.
fn deliver(drafts: [Draft]) -> (Text, List<Text>) {
  var text = "", receipts = List<Text>()
  for index, draft in drafts {
    number = index + 1
    (section, replies): (Text, List<Text>) = match draft.delivery {
      :direct => ("{draft.title}\n{draft.body}", draft.receipts(number, text))
      :after_accepted => (
        Text("old\nPASSAGE old\nQUESTION 7 old\nANSWER x\nOPTION y\n"),
        ["OK section {number} questions 1 points 7"],
      )
      :after_refused => ("old\n{draft.body}OPTON x\n", ["REFUSED section {number} unknown_command"])
    }

    text.add("SECTION {section}END SECTION\n")
    receipts.extend(replies)
  }

  for index, draft in reverse drafts {
    if draft.delivery is :direct { continue }
    receipts.extend(draft.receipts(index + 1, text))
    text.add("REDO {index + 1} {draft.title}\n{draft.body}END SECTION\n")
  }

  (text, receipts)
}

// `earlier` is all that's sent between the EXAM line and this section.
fn Draft.receipts(self, number: Int, earlier: Str) -> List<Text> {
  start = earlier.count("\n") + 2
  @guesses.map(((line, guess)) => "CHECK section {number} line {start + line} {guess}")
    + ["OK section {number} questions {@questions} points {points_of(@worth)}"]
}

// An option as she writes it, and as it would be printed if nothing moved.
data Choice { written: Text, printed: Text, is_literal: Bool = false, guess: Text? = none }

fn QuestionPlan.lettered_choices(self) -> List<Choice> {
  List.filled_by(2 + @extra_options, at => {
    Choice { written: letter_at(at), printed: letter_at(at), is_literal: true }
  })
}

fn QuestionPlan.worded_choices(self) -> List<Choice> {
  var slots = List<PhrasePlan?>.filled(2 + @extra_options, none)  // A plain fact is none.
  for plan in @phrases.first_items(alphabet.size - slots.size) {
    slots.insert(plan.place % (slots.size + 1), plan)
  }

  // A reference may name any option that names none, or one of the first three that do, if that
  // comes before it. With no limit, a meaning could double in length at each option.
  var nameable =
    List.filled_by(slots.size, at => at).filter(at => { slots[at]?.phrase.is_literal else true })

  limit = nameable.size + 3
  var choices = List<Choice>()
  for at, slot in slots {
    some(PhrasePlan { phrase, first, second, .. }) = slot else {
      choices.push(Choice { written: "fact{at}", printed: "fact{at}" })
      continue
    }

    var named = [nameable[first % nameable.size], nameable[second % nameable.size]]

    // "Both A and B" is refused beside "both B and A", so the earlier one decides their order.
    // wording/lists.tests tries those that are refused.
    swapped = [named[1], named[0]]
    if phrase is :both
        and choices.any(choice => choice.written == fill_in(phrase.written, swapped)) {
      named = swapped
    }

    choices.push(Choice {
      written: fill_in(phrase.written, named),
      printed: fill_in(phrase.printed, named),
      is_literal: phrase.is_literal,
      guess: phrase.guess,
    })

    if not phrase.is_literal and nameable.size < limit { nameable.insert(0, at) }
  }

  choices
}

fn fill_in(pattern: Str, letters: [Int]) -> Text {
  var text = Text(pattern)
  for letter in letters { text = text.replace_first("%", letter_at(letter)) }
  text
}
