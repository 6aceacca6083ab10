// Writes a paper as the lines that the teacher gets back.
import ./exam { Group, Question, format_letter, format_points }
import ./paper { Paper }

// A question and its line of the key are written together, so they can't get different numbers.
type Printer {
  body: Text = "",
  key: Text = "",
  section_number: Size = 0,
  question_number: Size = 0,
}

pub fn print(dealt: Paper) -> Text {
  var printer = Printer {}
  for section in dealt.sections {
    printer.heading(section.title)
    for group in section.groups { printer.group(group) }
  }

  total = format_points(dealt.points())
  "VERSION {dealt.version} {dealt.title}\n{printer.body}{printer.key}TOTAL {total}\n"
}

fn Printer.heading(edit self, title: Str) {
  @section_number += 1
  @body.add("SECTION {@section_number} {title}\n")
}

fn Printer.group(edit self, group: Group) {
  if group.passage is some(passage) {
    @text("PASSAGE {@question_number + 1}-{@question_number + group.questions.size}", passage)
  }

  for question in group.questions { @question(question) }
}

fn Printer.question(edit self, question: Question) {
  @question_number += 1
  @text("QUESTION {@question_number} {format_points(question.points)}", question.text)
  for letter, option in question.options { @body.add("OPTION {format_letter(letter)} {option}\n") }

  origin = "{@section_number}.{question.number}"
  @key.add("KEY {@question_number} {format_letter(question.answer)} {origin}\n")
}

fn Printer.text(edit self, start: Str, lines: [Text]) {
  for index, line in lines {
    @body.add(if index == 0 { start } else { "MORE" })
    @body.add(if line.is_empty() { "\n" } else { " {line}\n" })
  }
}
