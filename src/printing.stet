// Writes a paper as the lines that the teacher gets back.
import ./exam { format_letter, format_points }
import ./item { Item }
import ./paper { Block, Paper }

// A question and its line of the key are written together, so they can't get different numbers.
type Printer {
  body: Text = "",
  key: Text = "",
  section_number: Size = 0,
  question_number: Size = 0,
}

pub fn print(dealt: Paper) -> Text {
  var printer = Printer {}
  for part in dealt.parts {
    printer.heading(part.title)
    for block in part.blocks { printer.block(block) }
  }

  total = format_points(dealt.points())
  "VERSION {dealt.version} {dealt.title}\n{printer.body}{printer.key}TOTAL {total}\n"
}

fn Printer.heading(edit self, title: Str) {
  @section_number += 1
  @body.add("SECTION {@section_number} {title}\n")
}

fn Printer.block(edit self, block: Block) {
  if block.passage is some(passage) {
    @text("PASSAGE {@question_number + 1}-{@question_number + block.items.size}", passage)
  }

  for item in block.items { @item(item) }
}

fn Printer.item(edit self, item: Item) {
  question = item.question
  @question_number += 1
  @text("QUESTION {@question_number} {format_points(question.points)}", question.text)
  for letter in 0..item.order.size {
    @body.add("OPTION {format_letter(letter)} {item.option(letter)}\n")
  }

  origin = "{@section_number}.{question.number}"
  @key.add("KEY {@question_number} {format_letter(item.key)} {origin}\n")
}

fn Printer.text(edit self, start: Str, lines: [Text]) {
  for index, line in lines {
    @body.add(if index == 0 { start } else { "MORE" })
    @body.add(if line.is_empty() { "\n" } else { " {line}\n" })
  }
}
