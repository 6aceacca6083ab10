// Writes a class's marks as the lines that the teacher gets back.
import ./exam { Exam, Letter, Origin, Question, format_letter, format_points }
import ./marking { Marks, Student }

pub fn print(source: Exam, marks: Marks) -> Text {
  var text = ""
  for entry in marks.entries {
    match entry {
      :marked(student) => text.add(student_lines(student))
      :unmarked(found) => text.add("UNMARKED {found.describe()}\n")
    }
  }

  for (origin, question) in source.questions() { text.add(item_line(origin, question, marks)) }

  points = marks.points()
  mean = format_points(marking.mean(points))
  total = format_points(marks.rules.total(source))
  text.add("CLASS sheets {points.size} mean {mean} total {total}\n")
  text
}

fn student_lines(student: Student) -> Text {
  sheet = student.sheet
  score = student.score else panic("every version was dealt")
  missed = if score.missed.is_empty() { "none" } else { score.missed.map(n => "{n}").join(",") }
  "SCORE version {sheet.version} points {format_points(score.points)} missed {missed}: {sheet.name}\n"
}

fn item_line(origin: Origin, question: Question, marks: Marks) -> Text {
  right = match marks.rules.ruling(origin, question) {
    :credit(letters) => "right {letters.sum(letter => marks.count(origin, letter))}"
    :drop => "dropped"
  }

  options = List.filled_by(question.options.size, letter => {
    "{format_letter(letter)} {marks.count(origin, Letter(letter))}"
  })

  blank = marks.count(origin, none)
  "ITEM {origin.section}.{origin.number} {right} blank {blank} {options.join(" ")}\n"
}
