// Writes a class's marks as the lines that the teacher gets back.
import ./exam { Exam, Letter, Origin, Question }
import ./marking { Marks, Student }
import ./notation { format_letter, format_points }

pub fn print(source: Exam, marks: Marks) -> Text {
  counted = marks.rules.counted(source)
  var text = ""
  for entry in marks.entries {
    match entry {
      :marked(student) => text.add(student_lines(student, counted.size))
      :unmarked(found) => text.add("UNMARKED {found.describe()}\n")
    }
  }

  for (origin, question) in source.questions() { text.add(item_line(origin, question, marks)) }

  points = marks.points()
  mean = format_points(marking.mean(points))
  total = format_points(counted.sum())
  text.add("CLASS sheets {points.size} mean {mean} total {total}\n")
  text
}

// `questions` is how many aren't dropped.
fn student_lines(student: Student, questions: Int) -> Text {
  sheet = student.sheet
  score = student.score else panic("every version was dealt")
  points = format_points(score.points)
  numbers = score.missed()
  missed = if numbers.is_empty() { "none" } else { numbers.map(n => "{n}").join(",") }
  line = "SCORE version {sheet.version} points {points} missed {missed}: {sheet.name}\n"
  better = marking.better_version(student.right, sheet.version, questions) else return line
  "{line}DOUBT fits version {better}: {sheet.name}\n"
}

fn item_line(origin: Origin, question: Question, marks: Marks) -> Text {
  right = match marks.rules.ruling(origin, question) {
    :credit(letters) => "right {letters.sum(letter => marks.count(origin, letter))}"
    :drop => "dropped"
  }

  options = List.filled_by(question.options.size, letter => {
    "{format_letter(letter)} {marks.count(origin, Letter(letter))}"
  })

  blank = marks.count(origin, none)
  "ITEM {origin.section}.{origin.number} {right} blank {blank} {options.join(" ")}\n"
}
