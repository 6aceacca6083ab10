// Scores one student's answers against one paper.
import ./class { Ruling }
import ./exam { Letter, Origin, Points, is_written }
import ./item { Item }
import ./paper { Block, Paper, Part }
import ./scheme { Scheme }

// A paper's questions in their printed order, ready to lay over a sheet.
pub type Stencil { pub readonly slots: List<Slot> }

pub data Slot { origin: Origin, item: Item, ruling: Ruling }

pub type Verdict = right | missed | dropped

// It has a verdict for each question, in the paper's order. A list of the missed questions' numbers
// could take eight times the memory.
pub data Score { points: Points, verdicts: List<Verdict> }

pub fn Stencil.new(dealt: Paper, rules: Scheme) -> Stencil {
  claim are_slots_of(result.slots, dealt.parts) and follow(result.slots, rules)

  // Unless she has corrected a question, just the letter on this paper's key earns its points.
  claim result.slots.size == dealt.key().size
  claim every at, slot in result.slots {
    rules.rulings.has(slot.origin)
      or every answer: u8 { slot.earns(answer) == is_written(answer, dealt.key()[at]) }
  }

  var slots = List<Slot>()
  for index, part in dealt.parts {
    invariant are_slots_of(slots, dealt.parts[..index]) and follow(slots, rules)

    for item in take part.blocks.flat_map(block => block.items) {
      origin = Origin { section: index + 1, number: item.question.number }
      ruling = rules.ruling(origin, item.question)
      slots.push(Slot { origin, item, ruling })
    }
  }

  proof keys_of_slots(slots, dealt.parts)
  prove every at, slot in slots { slot.item.key == dealt.key()[at] }
  prove every slot in slots {
    rules.rulings.has(slot.origin)
      or every answer: u8 { slot.earns(answer) == is_written(answer, slot.item.key) }
  } by {
    only_the_key_earns(slot)
  }

  Stencil { slots }
}

// `answers` has a character for each question.
pub fn Stencil.score(self, answers: [u8]) -> Score {
  require answers.size == @slots.size
  claim result.points.units == earned(@slots, answers)
  claim result.verdicts.size == @slots.size
  claim every at, slot in @slots { slot.deserves(answers[at], result.verdicts[at]) }

  var points: Points = 0, verdicts = List<Verdict>()
  for at, slot in @slots {
    invariant points.units == earned(@slots[..at], answers[..at])

    verdict = slot.judge(answers[at])
    if verdict is :right { points += slot.item.question.points }
    verdicts.push(verdict)
  }

  Score { points, verdicts }
}

pub fn Stencil.count_right(self, answers: [u8]) -> Int {
  require answers.size == @slots.size
  claim result == range_list(0, @slots.size).count(at => @slots[at].earns(answers[at]))

  var count = 0
  for at, slot in @slots {
    if slot.judge(answers[at]) is :right { count += 1 }
  }

  count
}

fn Slot.judge(self, answer: u8) -> Verdict {
  claim @deserves(answer, result)

  :credit(options) = @ruling else return :dropped
  if @item.chosen_by(answer) is some(chosen) and options.has(chosen) { :right } else { :missed }
}

// Returns the paper's numbers for the questions that were wrong or blank.
pub fn Score.missed(self) -> List<Int> {
  claim every number: Int { result.has(number) == (@verdicts.get(number - 1) == :missed) }

  var numbers = List<Int>()
  for at, verdict in @verdicts {
    if verdict is :missed { numbers.push(at + 1) }
  }

  numbers
}

// What follows says what a sheet has earned, and never runs.

// The slots are the parts' items in order, each named as in its KEY line.
spec fn are_slots_of(slots: [Slot], parts: [Part]) -> Bool {
  last = parts.last() else return slots.is_empty()
  items = last.blocks.flat_map(block => block.items)
  start = slots.size - items.size
  start >= 0
    and are_slots_of(slots[..start], parts[..parts.size - 1])
    and every at, slot in slots[start..] {
      slot.item == items[at]
        and slot.origin.section == parts.size
        and slot.origin.number == slot.item.question.number
    }
}

spec fn follow(slots: [Slot], rules: Scheme) -> Bool {
  every slot in slots { slot.ruling == rules.ruling(slot.origin, slot.item.question) }
}

// Whether an option that earns the points is printed at the letter that the student wrote.
spec fn Slot.earns(self, answer: u8) -> Bool {
  @ruling is :credit(options)
    and any letter, written in @item.order { is_written(answer, letter) and options.has(written) }
}

spec fn Slot.deserves(self, answer: u8, verdict: Verdict) -> Bool {
  (verdict is :right) == @earns(answer) and (verdict is :dropped) == (@ruling is :drop)
}

// This is in hundredths of a point.
spec fn earned(slots: [Slot], answers: [u8]) -> Int {
  last = slots.last() else return 0
  answer = answers.last() else return 0
  earned(slots[..slots.size - 1], answers[..answers.size - 1])
    + if last.earns(answer) { last.item.question.points.units } else { 0 }
}

proof fn keys_of_slots(slots: [Slot], parts: [Part]) {
  require are_slots_of(slots, parts)
  claim slots.map(slot => slot.item.key)
    == parts.flat_map(part => part.blocks.flat_map(block => block.items.map(item => item.key)))

  last = parts.last() else return
  items = last.blocks.flat_map(block => block.items)
  start = slots.size - items.size
  keys_of_slots(slots[..start], parts[..parts.size - 1])
  keys_of_blocks(last.blocks)
  prove slots[start..].map(slot => slot.item.key) == items.map(item => item.key)
}

proof fn keys_of_blocks(blocks: [Block]) {
  claim blocks.flat_map(block => block.items).map(item => item.key)
    == blocks.flat_map(block => block.items.map(item => item.key))

  if not blocks.is_empty() { keys_of_blocks(blocks[..blocks.size - 1]) }
}

proof fn only_the_key_earns(slot: Slot) {
  claim if slot.ruling is :credit([only]) and only == slot.item.question.answer {
    every answer: u8 { slot.earns(answer) == is_written(answer, slot.item.key) }
  }

  prove every letter, written in slot.item.order {
    (written == slot.item.question.answer) == (letter == slot.item.key)
  } by {
    item.one_place(slot.item.order, letter, slot.item.key)
  }
}
