// Marks a class. Nothing was saved when the papers were printed, so they're dealt again.
import ./class { Class, Sheet }
import ./dealing
import ./exam { Exam, Letter, Origin, Points }
import ./mistake { Mistake }
import ./paper { Paper }
import ./scheme { Scheme }
import ./scoring { Score, Stencil }

pub data Marks {
  entries: List<Entry>,
  rules: Scheme,
  counts: Map<Choice, Int> = Map(),  // how many students made each choice, on any version
}

// The option is lettered as she wrote it, and is none for a blank.
pub data Choice { origin: Origin, option: Letter? }

// There's one of these for each SHEET line, in her order.
pub type Entry = marked(Student) | unmarked(Mistake)

pub data Student {
  sheet: Sheet,
  score: Score? = none,   // This is none until the sheet's own version has been dealt.
  right: List<Int> = [],  // how many right answers each version would give it
}

pub fn mark(source: Exam, written: Class) -> Marks fails Mistake {
  rules = Scheme(source, written.corrections)
  versions = source.heading.versions
  questions = source.question_count()
  entries = written.sheets.map(line => {
    Entry.marked(Student { sheet: line.read(versions, questions) }) catch found {
      Entry.unmarked(found)
    }
  })

  var marks = Marks { entries, rules }
  dealing.each_version(source, turn => {
    (dealt, receipt) = turn.deal()
    marks.add_version(dealt)
    receipt
  })

  marks
}

fn Marks.add_version(edit self, dealt: Paper) {
  stencil = Stencil(dealt, @rules)
  for edit entry in @entries {
    :marked(student) = edit entry else continue
    answers = student.sheet.answers
    student.right.push(stencil.count_right(answers))
    if student.sheet.version == dealt.version {
      student.score = stencil.score(answers)
      for at, slot in stencil.slots {
        @counts.increment(Choice { origin: slot.origin, option: slot.item.chosen_by(answers[at]) })
      }
    }
  }
}

pub fn Marks.count(self, origin: Origin, option: Letter?) -> Int {
  @counts.get(Choice { origin, option }) else 0
}

// The points of each sheet that was marked.
pub fn Marks.points(self) -> List<Points> {
  @entries.filter_map(entry => if entry is :marked(student) { student.score?.points } else { none })
}

pub fn mean(points: [Points]) -> Points {
  // It's within half a hundredth of the exact mean, and a half goes up.
  spec sum = points.sum(each => each.units)
  claim if points.is_empty() { result == 0 }
  claim if points.size > 0 and sum >= 0 {
    (2 * result.units - 1) * points.size <= 2 * sum < (2 * result.units + 1) * points.size
  }

  if points.is_empty() { 0 } else { points.sum().div(points.size, :half_up) }
}

// Returns the version that a sheet seems to belong to, if that isn't its own. `right` has its right
// answers on each version, and `questions` is how many aren't dropped.
pub fn better_version(right: [Int], own: Int, questions: Int) -> Int? {
  require 1 <= own <= right.size, questions >= 0
  claim (result is not none)
    == any count in right { count > right[own - 1] and 2 * count > questions }
  claim if result is some(version) {
    1 <= version <= right.size and version != own and every at, count in right {
      if at < version - 1 { count < right[version - 1] } else { count <= right[version - 1] }
    }
  }

  best = try right.find_max_by(count => count)  // The first wins a tie.
  if right[best] > right[own - 1] and right[best] > questions / 2 { best + 1 } else { none }
}
