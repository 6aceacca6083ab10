// An exam as the teacher wrote it.

pub const max_options = 26  // one for each letter

// An option's position in its question, from 0 for A.
pub type Letter = Int where 0 <= it < max_options

pub type Points = Decimal(2)

pub data Question {
  number: Size,      // its place in the section as she wrote it, from 1
  text: List<Text>,  // a line at a time
  points: Points,
  options: List<Text>,
  answer: Letter,
} where answer < options.size <= max_options

pub data Section { title: Text, questions: List<Question> }

pub fn Section.points(self) -> Points { @questions.sum(question => question.points) }

pub fn format_points(points: Points) -> Text { points.text().without_trailing_zeros() }
