// One version of an exam.
import random
import ./exam { Exam, Letter, Points, Section }
import ./item { Item }
import ./spreading { Spreader }

// A paper has the shape of its exam, with a part for each section and a block for each group.
pub data Paper { version: Int, title: Text, parts: List<Part> }
pub data Part { title: Text, blocks: List<Block> }
pub data Block { passage: List<Text>?, items: List<Item> }

pub fn Paper.points(self) -> Points { @parts.sum(part => part.points()) }

fn Part.points(self) -> Points {
  @blocks.sum(block => block.items.sum(item => item.question.points))
}

pub fn Paper.key(self) -> List<Letter> {
  @parts.flat_map(part => part.blocks.flat_map(block => block.items.map(item => item.key)))
}

// Makes the next version, given the keys of all those before it.
pub fn deal(source: Exam, earlier_keys: [List<Letter>]) -> Paper {
  version = earlier_keys.size + 1
  var spreader = Spreader(earlier_keys), parts = List<Part>()
  for index, section in source.sections {
    var rng = generator(source.heading.seed, version, index)
    shuffled = section.shuffled(edit rng)
    keys = spreader.choose(shuffled.questions(), edit rng)
    parts.push(lay_out(shuffled, keys, edit rng))
  }

  Paper { version, title: source.heading.title, parts }
}

// `keys` has a letter for each of the section's questions, in order.
fn lay_out(section: Section, keys: [Letter], edit rng: random.Rng) -> Part {
  var blocks = List<Block>(), done = 0
  for group in section.groups {
    var items = List<Item>()
    for index, question in group.questions {
      items.push(Item(question, keys[done + index], edit rng))
    }

    done += items.size
    blocks.push(Block { passage: group.passage, items })
  }

  Part { title: section.title, blocks }
}

// Each section of each version has its own generator, so that a change to one section doesn't
// reorder the questions of another.
fn generator(seed: u64, version: Int, section: Size) -> random.Rng {
  random.stream(seed, section * exam.max_versions + version)
}
