// Scores one student's answers against one paper.
import ./class { Ruling }
import ./exam { Exam, Letter, Origin, Points, Question }
import ./item { Item }
import ./notation { is_written }
import ./paper { Block, Paper, Part, are_versions_of, questions_in }
import ./scheme { Scheme }

// A paper's questions in their printed order, ready to lay over a sheet.
pub type Stencil { pub readonly slots: List<Slot> }

pub data Slot { origin: Origin, item: Item, ruling: Ruling }

pub type Verdict = right | missed | dropped

// It has a verdict for each question, in the paper's order. A list of the missed questions' numbers
// could take eight times the memory.
pub data Score { points: Points, verdicts: List<Verdict> }

pub fn Stencil.new(dealt: Paper, rules: Scheme) -> Stencil {
  claim are_slots_of(result.slots, dealt.parts) and follow(result.slots, rules)

  // Unless she has corrected a question, just the letter on this paper's key earns its points.
  claim result.slots.size == dealt.key().size
  claim every at, slot in result.slots {
    rules.rulings.has(slot.origin)
      or every answer: u8 { slot.earns(answer) == is_written(answer, dealt.key()[at]) }
  }

  var slots = List<Slot>()
  for index, part in dealt.parts {
    invariant are_slots_of(slots, dealt.parts[..index]) and follow(slots, rules)

    for item in take part.blocks.flat_map(block => block.items) {
      origin = Origin { section: index + 1, number: item.question.number }
      ruling = rules.ruling(origin, item.question)
      slots.push(Slot { origin, item, ruling })
    }
  }

  proof keys_of_slots(slots, dealt.parts)
  prove every at, slot in slots { slot.item.key == dealt.key()[at] }
  prove every slot in slots {
    rules.rulings.has(slot.origin)
      or every answer: u8 { slot.earns(answer) == is_written(answer, slot.item.key) }
  } by {
    only_the_key_earns(slot)
  }

  Stencil { slots }
}

// `answers` has a character for each question.
pub fn Stencil.score(self, answers: [u8]) -> Score {
  require answers.size == @slots.size
  claim result.points.units == earned(@slots, answers)
  claim result.verdicts.size == @slots.size
  claim every at, slot in @slots { slot.deserves(answers[at], result.verdicts[at]) }

  var points: Points = 0, verdicts = List<Verdict>()
  for at, slot in @slots {
    invariant points.units == earned(@slots[..at], answers[..at])

    verdict = slot.judge(answers[at])
    if verdict is :right { points += slot.item.question.points }
    verdicts.push(verdict)
  }

  Score { points, verdicts }
}

pub fn Stencil.count_right(self, answers: [u8]) -> Int {
  require answers.size == @slots.size
  claim result == range_list(0, @slots.size).count(at => @slots[at].earns(answers[at]))

  var count = 0
  for at, slot in @slots {
    if slot.judge(answers[at]) is :right { count += 1 }
  }

  count
}

fn Slot.judge(self, answer: u8) -> Verdict {
  claim @deserves(answer, result)

  :credit(options) = @ruling else return :dropped
  if @item.chosen_by(answer) is some(chosen) and options.has(chosen) { :right } else { :missed }
}

// Returns the paper's numbers for the questions that were wrong or blank.
pub fn Score.missed(self) -> List<Int> {
  claim every number: Int { result.has(number) == (@verdicts.get(number - 1) == :missed) }

  var numbers = List<Int>()
  for at, verdict in @verdicts {
    if verdict is :missed { numbers.push(at + 1) }
  }

  numbers
}

// Students who chose the same options get the same points, whichever versions they sat. `choices`
// has her letter for the option that both chose, at each question that they didn't leave blank.
pub proof fn same_options_get_same_points(
  source: Exam,
  rules: Scheme,
  choices: Map<Origin, Letter>,
  first: Paper,
  first_answers: List<u8>,
  second: Paper,
  second_answers: List<u8>,
) {
  require are_versions_of(first.parts, source.sections)
  require are_versions_of(second.parts, source.sections)

  spec one = Stencil(first, rules)
  spec other = Stencil(second, rules)
  claim if shows(one.slots, first_answers, choices)
      and shows(other.slots, second_answers, choices) {
    one.score(first_answers).points == other.score(second_answers).points
  }

  earned_by_choices(one.slots, first_answers, rules, choices)
  earned_by_choices(other.slots, second_answers, rules, choices)
  prove every at in 0..first.parts.size {
    is_permutation(questions_in(first.parts[at].blocks), questions_in(second.parts[at].blocks))
  } by {
    paper.same_questions(first.parts, second.parts, source.sections, at)
  }

  same_worth(one.slots, first.parts, other.slots, second.parts, rules, choices)
}

// What follows says what a sheet has earned, and never runs.

// The slots are the parts' items in order, each named as in its KEY line.
spec fn are_slots_of(slots: [Slot], parts: [Part]) -> Bool {
  last = parts.last() else return slots.is_empty()
  items = last.blocks.flat_map(block => block.items)
  start = slots.size - items.size
  start >= 0
    and are_slots_of(slots[..start], parts[..parts.size - 1])
    and every at, slot in slots[start..] {
      slot.item == items[at]
        and slot.origin.section == parts.size
        and slot.origin.number == slot.item.question.number
    }
}

spec fn follow(slots: [Slot], rules: Scheme) -> Bool {
  every slot in slots { slot.ruling == rules.ruling(slot.origin, slot.item.question) }
}

// Whether an option that earns the points is printed at the letter that the student wrote.
spec fn Slot.earns(self, answer: u8) -> Bool {
  @ruling is :credit(options)
    and any letter, written in @item.order { is_written(answer, letter) and options.has(written) }
}

spec fn Slot.deserves(self, answer: u8, verdict: Verdict) -> Bool {
  (verdict is :right) == @earns(answer) and (verdict is :dropped) == (@ruling is :drop)
}

// This is in hundredths of a point.
spec fn earned(slots: [Slot], answers: [u8]) -> Int {
  last = slots.last() else return 0
  answer = answers.last() else return 0
  earned(slots[..slots.size - 1], answers[..answers.size - 1])
    + if last.earns(answer) { last.item.question.points.units } else { 0 }
}

// Whether these answers, on this paper, make just these choices.
spec fn shows(slots: [Slot], answers: [u8], choices: Map<Origin, Letter>) -> Bool {
  answers.size == slots.size
    and every at, slot in slots { slot.item.chosen_by(answers[at]) == choices.get(slot.origin) }
}

// What the choice at one question earns, which has nothing to do with any paper.
spec fn worth(
  rules: Scheme,
  choices: Map<Origin, Letter>,
  origin: Origin,
  question: Question,
) -> Int {
  chosen = choices.get(origin) else return 0
  is_credited = match rules.rulings.get(origin) {
    some(:credit(options)) => options.has(chosen)
    some(:drop) => false
    none => chosen == question.answer
  }

  if is_credited { question.points.units } else { 0 }
}

spec fn worth_in(slots: [Slot], rules: Scheme, choices: Map<Origin, Letter>) -> Int {
  slots.sum(slot => worth(rules, choices, slot.origin, slot.item.question))
}

proof fn earned_by_choices(
  slots: [Slot],
  answers: [u8],
  rules: Scheme,
  choices: Map<Origin, Letter>,
) {
  require follow(slots, rules)
  claim if shows(slots, answers, choices) {
    earned(slots, answers) == worth_in(slots, rules, choices)
  }

  if slots.is_empty() or answers.is_empty() { return }
  earned_by_choices(slots[..slots.size - 1], answers[..answers.size - 1], rules, choices)
}

proof fn same_worth(
  one: [Slot],
  first: [Part],
  other: [Slot],
  second: [Part],
  rules: Scheme,
  choices: Map<Origin, Letter>,
) {
  require are_slots_of(one, first), are_slots_of(other, second), first.size == second.size
  require every at in 0..first.size {
    is_permutation(questions_in(first[at].blocks), questions_in(second[at].blocks))
  }

  claim worth_in(one, rules, choices) == worth_in(other, rules, choices)

  if first.is_empty() { return }
  last = first.size - 1
  start = one.size - questions_in(first[last].blocks).size
  other_start = other.size - questions_in(second[last].blocks).size
  same_worth(one[..start], first[..last], other[..other_start], second[..last], rules, choices)
  prove one[start..].map(slot => slot.item.question) == questions_in(first[last].blocks)
  prove other[other_start..].map(slot => slot.item.question) == questions_in(second[last].blocks)
  same_worth_in_part(one[start..], other[other_start..], first.size, rules, choices)
}

proof fn same_worth_in_part(
  one: [Slot],
  other: [Slot],
  section: Int,
  rules: Scheme,
  choices: Map<Origin, Letter>,
) {
  spec first = one.map(slot => slot.item.question)
  spec second = other.map(slot => slot.item.question)

  require is_permutation(first, second)
  require every slot in one + other {
    slot.origin.section == section and slot.origin.number == slot.item.question.number
  }

  claim worth_in(one, rules, choices) == worth_in(other, rules, choices)

  head = one.first() else return
  permutation_sum(first, second, question => {
    worth(rules, choices, Origin { ..head.origin, number: question.number }, question)
  })
}

proof fn keys_of_slots(slots: [Slot], parts: [Part]) {
  require are_slots_of(slots, parts)
  claim slots.map(slot => slot.item.key)
    == parts.flat_map(part => part.blocks.flat_map(block => block.items.map(item => item.key)))

  last = parts.last() else return
  items = last.blocks.flat_map(block => block.items)
  start = slots.size - items.size
  keys_of_slots(slots[..start], parts[..parts.size - 1])
  keys_of_blocks(last.blocks)
}

proof fn keys_of_blocks(blocks: [Block]) {
  claim blocks.flat_map(block => block.items).map(item => item.key)
    == blocks.flat_map(block => block.items.map(item => item.key))

  if not blocks.is_empty() { keys_of_blocks(blocks[..blocks.size - 1]) }
}

proof fn only_the_key_earns(slot: Slot) {
  claim if slot.ruling is :credit([only]) and only == slot.item.question.answer {
    every answer: u8 { slot.earns(answer) == is_written(answer, slot.item.key) }
  }

  prove every letter, written in slot.item.order {
    (written == slot.item.question.answer) == (letter == slot.item.key)
  } by {
    item.one_place(slot.item.order, letter, slot.item.key)
  }
}
