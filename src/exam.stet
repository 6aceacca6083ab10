// An exam as the teacher wrote it.
import random

pub const max_options = 26  // one for each letter
pub const max_versions = 26

pub type VersionCount = Int where 1 <= it <= max_versions

// An option's position in its question, from 0 for A.
pub type Letter = Int where 0 <= it < max_options

pub type Points = Decimal(2)

pub data Question {
  number: Size,      // its place in the section as she wrote it, from 1
  text: List<Text>,  // a line at a time
  points: Points,
  options: List<Text>,
  answer: Letter,
} where answer < options.size <= max_options

pub data Section { title: Text, questions: List<Question> }

pub data Heading { versions: VersionCount, seed: u64, title: Text }

pub data Exam { heading: Heading, sections: List<Section> }

pub fn Section.shuffled(self, edit rng: random.Rng) -> Section {
  var questions = @questions
  rng.shuffle(edit questions)
  Section { title: @title, questions }
}

pub fn Section.points(self) -> Points { @questions.sum(question => question.points) }

pub fn format_points(points: Points) -> Text { points.text().without_trailing_zeros() }

pub fn format_letter(letter: Letter) -> Char { Char(u8('A' + letter)) }
