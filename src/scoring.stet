// Scores one student's answers against one paper.
import ./exam { Origin, Points }
import ./item { Item }
import ./paper { Paper }

// A paper's questions in their printed order, ready to lay over a sheet.
pub type Stencil { pub readonly slots: List<Slot> }

pub data Slot { origin: Origin, item: Item }

// `missed` has the paper's own question numbers.
pub data Score { points: Points, missed: List<Int> }

pub fn Stencil.new(dealt: Paper) -> Stencil {
  var slots = List<Slot>()
  for index, part in dealt.parts {
    for item in take part.blocks.flat_map(block => block.items) {
      slots.push(Slot { origin: Origin { section: index + 1, number: item.question.number }, item })
    }
  }

  Stencil { slots }
}

// `answers` has a character for each question.
pub fn Stencil.score(self, answers: [u8]) -> Score {
  require answers.size == @slots.size

  var points: Points = 0, missed = List<Int>()
  for at, slot in @slots {
    if slot.is_right(answers[at]) {
      points += slot.item.question.points
    } else {
      missed.push(at + 1)
    }
  }

  Score { points, missed }
}

fn Slot.is_right(self, answer: u8) -> Bool { @item.chosen_by(answer) == @item.question.answer }
