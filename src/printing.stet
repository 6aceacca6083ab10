// Writes a paper as the lines that the teacher gets back.
import ./item { Item }
import ./notation { capital, format_letter, format_points }
import ./paper { Block, Paper, Part, items_in }

// A question and its line of the key are written together, so they can't get different numbers.
type Printer {
  body: Text = "",
  key: Text = "",
  section_number: Size = 0,
  question_number: Size = 0,
}

pub fn print(dealt: Paper) -> Text {
  claim result.bytes
    == "VERSION {dealt.version} {dealt.title}\n".bytes
      + parts_text(dealt.parts)
      + parts_key(dealt.parts)
      + "TOTAL {format_points(dealt.points())}\n".bytes

  var printer = Printer {}
  for at, part in dealt.parts {
    invariant printer.body.bytes == parts_text(dealt.parts[..at])
    invariant printer.key.bytes == parts_key(dealt.parts[..at])
    invariant printer.section_number == at
      and printer.question_number == items_of(dealt.parts[..at])

    printer.part(part)
  }

  total = format_points(dealt.points())
  "VERSION {dealt.version} {dealt.title}\n{printer.body}{printer.key}TOTAL {total}\n"
}

fn Printer.part(edit self, part: Part) {
  spec before = old @question_number
  claim @section_number == old @section_number + 1
  claim @question_number == before + items_in(part.blocks)
  claim @body.bytes == old @body.bytes + part_text(part, @section_number, before)
  claim @key.bytes == old @key.bytes + blocks_key(part.blocks, @section_number, before)

  @section_number += 1
  @body.add("SECTION {@section_number} {part.title}\n")
  spec heading = @body.bytes
  for at, block in part.blocks {
    invariant @question_number == before + items_in(part.blocks[..at])
    invariant @body.bytes == heading + blocks_text(part.blocks[..at], before)

    @block(block)
  }
}

fn Printer.block(edit self, block: Block) {
  spec before = old @question_number
  claim @section_number == old @section_number and @question_number == before + block.items.size
  claim @body.bytes == old @body.bytes + block_text(block, before)
  claim @key.bytes == old @key.bytes + items_key(block.items, @section_number, before)

  if block.passage is some(passage) {
    @text("PASSAGE {@question_number + 1}-{@question_number + block.items.size}", passage)
  }

  for at, item in block.items {
    invariant @section_number == old @section_number and @question_number == before + at

    @item(item)
  }
}

fn Printer.item(edit self, item: Item) {
  claim @section_number == old @section_number and @question_number == old @question_number + 1
  claim @body.bytes == old @body.bytes + item_text(item, @question_number)
  claim @key.bytes == old @key.bytes + key_line(item, @section_number, @question_number)

  question = item.question
  @question_number += 1
  @text("QUESTION {@question_number} {format_points(question.points)}", question.text)
  spec asked = @body.bytes
  for letter in 0..item.order.size {
    invariant @body.bytes == asked + options_text(item, letter)

    @body.add("OPTION {format_letter(letter)} {item.option(letter)}\n")
  }

  origin = "{@section_number}.{question.number}"
  @key.add("KEY {@question_number} {format_letter(item.key)} {origin}\n")
}

fn Printer.text(edit self, start: Str, lines: [Text]) {
  claim @body.bytes == old @body.bytes + lines_text(start, lines)

  for index, line in lines {
    @body.add(if index == 0 { start } else { "MORE" })
    @body.add(if line.is_empty() { "\n" } else { " {line}\n" })
  }
}

// What follows says what a paper's text should be, and never runs. Questions are numbered from 1
// through the whole paper, and `before` is how many come before these. It shares format_points with
// the code, so that has a test of its own.

spec fn parts_text(parts: [Part]) -> [u8] {
  last = parts.last() else return []
  earlier = parts[..parts.size - 1]
  parts_text(earlier) + part_text(last, parts.size, items_of(earlier))
}

spec fn part_text(part: Part, number: Int, before: Int) -> [u8] {
  "SECTION {number} {part.title}\n".bytes + blocks_text(part.blocks, before)
}

spec fn blocks_text(blocks: [Block], before: Int) -> [u8] {
  last = blocks.last() else return []
  earlier = blocks[..blocks.size - 1]
  blocks_text(earlier, before) + block_text(last, before + items_in(earlier))
}

// A passage comes right before its questions, and gives their numbers.
spec fn block_text(block: Block, before: Int) -> [u8] {
  questions = items_text(block.items, before)
  passage = block.passage else return questions
  lines_text("PASSAGE {before + 1}-{before + block.items.size}".bytes, passage) + questions
}

spec fn items_text(items: [Item], before: Int) -> [u8] {
  last = items.last() else return []
  items_text(items[..items.size - 1], before) + item_text(last, before + items.size)
}

spec fn item_text(item: Item, number: Int) -> [u8] {
  question = item.question
  lines_text("QUESTION {number} {format_points(question.points)}".bytes, question.text)
    + options_text(item, item.order.size)
}

// The first `count` options, each after its letter.
spec fn options_text(item: Item, count: Int) -> [u8] {
  if count <= 0 { return [] }
  letter = count - 1
  options_text(item, letter)
    + "OPTION ".bytes
    + capital(letter)
    + [' ']
    + item.option_text(letter)
    + ['\n']
}

spec fn lines_text(start: [u8], lines: [Text]) -> [u8] {
  last = lines.last() else return []
  lines_text(start, lines[..lines.size - 1])
    + (if lines.size == 1 { start } else { "MORE".bytes })
    + (if last.is_empty() { ['\n'] } else { " {last}\n".bytes })
}

spec fn parts_key(parts: [Part]) -> [u8] {
  last = parts.last() else return []
  earlier = parts[..parts.size - 1]
  parts_key(earlier) + blocks_key(last.blocks, parts.size, items_of(earlier))
}

spec fn blocks_key(blocks: [Block], section: Int, before: Int) -> [u8] {
  last = blocks.last() else return []
  earlier = blocks[..blocks.size - 1]
  blocks_key(earlier, section, before) + items_key(last.items, section, before + items_in(earlier))
}

spec fn items_key(items: [Item], section: Int, before: Int) -> [u8] {
  last = items.last() else return []
  items_key(items[..items.size - 1], section, before) + key_line(last, section, before + items.size)
}

spec fn key_line(item: Item, section: Int, number: Int) -> [u8] {
  "KEY {number} ".bytes + capital(item.key) + " {section}.{item.question.number}\n".bytes
}

spec fn items_of(parts: [Part]) -> Int { parts.sum(part => items_in(part.blocks)) }
