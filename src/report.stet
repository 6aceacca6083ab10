// Writes a class's marks as the lines that the teacher gets back.
import ./exam { format_points }
import ./marking { Marks, Student }

pub fn print(marks: Marks) -> Text {
  var text = ""
  for entry in marks.entries {
    match entry {
      :marked(student) => text.add(student_lines(student))
      :unmarked(found) => text.add("UNMARKED {found.describe()}\n")
    }
  }

  points = marks.points()
  mean = format_points(marking.mean(points))
  text.add("CLASS sheets {points.size} mean {mean} total {format_points(marks.total)}\n")
  text
}

fn student_lines(student: Student) -> Text {
  sheet = student.sheet
  score = student.score else panic("every version was dealt")
  missed = if score.missed.is_empty() { "none" } else { score.missed.map(n => "{n}").join(",") }
  "SCORE version {sheet.version} points {format_points(score.points)} missed {missed}: {sheet.name}\n"
}
