// Scores one student's answers against one paper.
import ./class { Ruling }
import ./exam { Origin, Points }
import ./item { Item }
import ./paper { Paper }
import ./scheme { Scheme }

// A paper's questions in their printed order, ready to lay over a sheet.
pub type Stencil { pub readonly slots: List<Slot> }

pub data Slot { origin: Origin, item: Item, ruling: Ruling }

// `missed` has the paper's own question numbers, and leaves out dropped questions.
pub data Score { points: Points, missed: List<Int> }

pub fn Stencil.new(dealt: Paper, rules: Scheme) -> Stencil {
  var slots = List<Slot>()
  for index, part in dealt.parts {
    for item in take part.blocks.flat_map(block => block.items) {
      origin = Origin { section: index + 1, number: item.question.number }
      ruling = rules.ruling(origin, item.question)
      slots.push(Slot { origin, item, ruling })
    }
  }

  Stencil { slots }
}

// `answers` has a character for each question.
pub fn Stencil.score(self, answers: [u8]) -> Score {
  require answers.size == @slots.size

  var points: Points = 0, missed = List<Int>()
  for at, slot in @slots {
    if slot.is_right(answers[at]) {
      points += slot.item.question.points
    } else if slot.ruling is not :drop {
      missed.push(at + 1)
    }
  }

  Score { points, missed }
}

pub fn Stencil.count_right(self, answers: [u8]) -> Int {
  require answers.size == @slots.size

  var count = 0
  for at, slot in @slots {
    if slot.is_right(answers[at]) { count += 1 }
  }

  count
}

fn Slot.is_right(self, answer: u8) -> Bool {
  @ruling is :credit(options) and @item.chosen_by(answer) is some(chosen) and options.has(chosen)
}
