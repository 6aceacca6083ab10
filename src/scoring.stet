// Scores one student's answers against one paper.
import ./class { Ruling }
import ./exam { Origin, Points }
import ./item { Item }
import ./paper { Paper }
import ./scheme { Scheme }

// A paper's questions in their printed order, ready to lay over a sheet.
pub type Stencil { pub readonly slots: List<Slot> }

pub data Slot { origin: Origin, item: Item, ruling: Ruling }

pub type Verdict = right | missed | dropped

// It has a verdict for each question, in the paper's order. A list of the missed questions' numbers
// could take eight times the memory.
pub data Score { points: Points, verdicts: List<Verdict> }

pub fn Stencil.new(dealt: Paper, rules: Scheme) -> Stencil {
  var slots = List<Slot>()
  for index, part in dealt.parts {
    for item in take part.blocks.flat_map(block => block.items) {
      origin = Origin { section: index + 1, number: item.question.number }
      ruling = rules.ruling(origin, item.question)
      slots.push(Slot { origin, item, ruling })
    }
  }

  Stencil { slots }
}

// `answers` has a character for each question.
pub fn Stencil.score(self, answers: [u8]) -> Score {
  require answers.size == @slots.size

  var points: Points = 0, verdicts = List<Verdict>()
  for at, slot in @slots {
    verdict = slot.judge(answers[at])
    if verdict is :right { points += slot.item.question.points }
    verdicts.push(verdict)
  }

  Score { points, verdicts }
}

pub fn Stencil.count_right(self, answers: [u8]) -> Int {
  require answers.size == @slots.size

  var count = 0
  for at, slot in @slots {
    if slot.judge(answers[at]) is :right { count += 1 }
  }

  count
}

fn Slot.judge(self, answer: u8) -> Verdict {
  :credit(options) = @ruling else return :dropped
  if @item.chosen_by(answer) is some(chosen) and options.has(chosen) { :right } else { :missed }
}

// Returns the paper's numbers for the questions that were wrong or blank.
pub fn Score.missed(self) -> List<Int> {
  var numbers = List<Int>()
  for at, verdict in @verdicts {
    if verdict is :missed { numbers.push(at + 1) }
  }

  numbers
}
