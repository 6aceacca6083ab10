// One version of an exam.
import random
import ./exam { Exam, Letter, Points, Question, Section }
import ./item { Item }
import ./shuffling
import ./spreading { Spreader }

// A paper has the shape of its exam, with a part for each section and a block for each group.
pub data Paper { version: Int, title: Text, parts: List<Part> }
pub data Part { title: Text, blocks: List<Block> }
pub data Block { passage: List<Text>?, items: List<Item> }

spec fn Block.questions(self) -> [Question] { @items.map(item => item.question) }

spec fn copies_in(blocks: [Block], question: Question) -> Int {
  blocks.sum(block => block.questions().count_of(question))
}

pub spec fn items_in(blocks: [Block]) -> Int { blocks.sum(block => block.items.size) }

// This is in hundredths of a point.
spec fn worth_in(blocks: [Block]) -> Int { blocks.sum(block => exam.worth_of(block.questions())) }

// The part has each of the section's questions as often as the section does, and no others. Each
// block is one of the section's passages with all of its questions, or else a lone question.
spec fn Part.is_version_of(self, section: Section) -> Bool {
  @title == section.title
    and (every question: Question { copies_in(@blocks, question) == section.copies_of(question) })
    and every block in @blocks { section.has_group(block.passage, block.questions()) }
}

// The part ends with the section's LAST questions, in her order. A section where they couldn't is
// never accepted, as Session.receive claims.
spec fn Part.keeps_ending_of(self, section: Section) -> Bool {
  not exam.can_end_in_order(section.groups)
    or exam.has_ending(questions_in(@blocks), exam.last_in(section.groups))
}

pub spec fn are_versions_of(parts: [Part], sections: [Section]) -> Bool {
  parts.size == sections.size and every at, section in sections { parts[at].is_version_of(section) }
}

pub spec fn questions_in(blocks: [Block]) -> [Question] {
  blocks.flat_map(block => block.items).map(item => item.question)
}

pub fn Paper.points(self) -> Points {
  claim result.units == @parts.sum(part => worth_in(part.blocks))

  @parts.sum(part => part.blocks.sum(block => block.items.sum(item => item.question.points)))
}

pub fn Paper.key(self) -> List<Letter> {
  claim result.size == @parts.sum(part => items_in(part.blocks))

  @parts.flat_map(part => part.blocks.flat_map(block => block.items.map(item => item.key)))
}

// Makes the next version, given the keys of all those before it.
pub fn deal(source: Exam, earlier_keys: [List<Letter>]) -> Paper {
  proved require every key in earlier_keys { key.size == source.size() }
  claim result.version == earlier_keys.size + 1 and result.title == source.heading.title
  claim result.key().size == source.size()
  claim are_versions_of(result.parts, source.sections)
  claim every at, section in source.sections { result.parts[at].keeps_ending_of(section) }
  claim result.points().units == source.sections.sum(section => section.worth())

  version = earlier_keys.size + 1
  var spreader = Spreader(earlier_keys), parts = List<Part>()
  for index, section in source.sections {
    invariant parts.size == index

    // Each part so far is a version of the section in its place.
    invariant every at in 0..index { parts[at].is_version_of(source.sections[at]) }
    invariant every at in 0..index { parts[at].keeps_ending_of(source.sections[at]) }
    invariant parts.sum(part => items_in(part.blocks)) == spreader.chosen()
    invariant spreader.chosen() == source.sections[..index].sum(done => done.size())
    invariant parts.sum(part => worth_in(part.blocks))
      == source.sections[..index].sum(done => done.worth())

    var rng = generator(source.heading.seed, version, index)
    shuffled = shuffling.shuffle(section, edit rng)
    keys = spreader.choose(shuffled.questions(), edit rng)
    parts.push(lay_out(shuffled, keys, edit rng))
  }

  Paper { version, title: source.heading.title, parts }
}

// `keys` has a letter for each of the section's questions, in order.
fn lay_out(section: Section, keys: [Letter], edit rng: random.Rng) -> Part {
  proved require keys.size == section.questions().size
  proved require every at, question in section.questions() { question.allows_key(keys[at]) }
  claim result.title == section.title and result.blocks.size == section.groups.size
  claim every at, group in section.groups {
    result.blocks[at].passage == group.passage and result.blocks[at].questions() == group.questions
  }

  claim questions_in(result.blocks) == section.groups.flat_map(group => group.questions)
  claim worth_in(result.blocks) == section.worth() and items_in(result.blocks) == section.size()
  claim every question: Question {
    copies_in(result.blocks, question) == section.copies_of(question)
  }

  var blocks = List<Block>(), done = 0
  for at, group in section.groups {
    invariant done == section.groups[..at].flat_map(each => each.questions).size

    proof section.questions_of_group(at)
    var items = List<Item>()
    for index, question in group.questions {
      invariant items.map(item => item.question) == group.questions[..index]

      items.push(Item(question, keys[done + index], edit rng))
    }

    done += items.size
    blocks.push(Block { passage: group.passage, items })
  }

  Part { title: section.title, blocks }
}

// Each section of each version has its own generator, so that a change to one section doesn't
// reorder the questions of another.
fn generator(seed: u64, version: Int, section: Size) -> random.Rng {
  random.stream(seed, section * exam.max_versions + version)
}

// Two papers of one exam have the same questions in each part.
pub proof fn same_questions(first: [Part], second: [Part], sections: [Section], at: Int) {
  require are_versions_of(first, sections), are_versions_of(second, sections)
  require 0 <= at < sections.size
  claim is_permutation(questions_in(first[at].blocks), questions_in(second[at].blocks))

  prove every question: Question {
    questions_in(first[at].blocks).count_of(question)
      == questions_in(second[at].blocks).count_of(question)
  } by {
    // Each side has as many copies as the section does.
    copies_in_blocks(first[at].blocks, question)
    copies_in_blocks(second[at].blocks, question)
  }
}

proof fn copies_in_blocks(blocks: [Block], question: Question) {
  claim questions_in(blocks).count_of(question) == copies_in(blocks, question)

  last = blocks.last() else return
  earlier = blocks[..blocks.size - 1]
  copies_in_blocks(earlier, question)
  prove questions_in(blocks) == questions_in(earlier) + last.questions()
}
