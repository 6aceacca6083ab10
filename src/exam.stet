// An exam as the teacher wrote it.
import random

pub const max_options = 26  // one for each letter
pub const max_versions = 26

pub type VersionCount = Int where 1 <= it <= max_versions

// An option's position in its question, from 0 for A.
pub type Letter = Int where 0 <= it < max_options

pub type Points = Decimal(2)

// An option's text, cut at each letter that names another option. So "both A and C" has the texts
// "both ", " and " and "", and the letters 0 and 2.
pub data Wording {
  texts: List<Text>,
  letters: List<Letter> = [],
  is_list: Bool = false,  // whether it means the same with its letters in any order
} where texts.size == letters.size + 1

pub fn Wording.with_letters(self, letters: [Letter]) -> Text {
  require letters.size == @letters.size

  var text = @texts[0]
  for index, letter in letters { text.add("{format_letter(letter)}{@texts[index + 1]}") }
  text
}

pub data Question {
  number: Size,      // its place in the section as she wrote it, from 1
  text: List<Text>,  // a line at a time
  points: Points,
  options: List<Wording>,
  answer: Letter,
  movable: Size,  // how many options may move, after which the rest are pinned
}
  where answer < options.size <= max_options
    and movable <= options.size
    and options.all(option => option.letters.all(letter => letter < options.size))

// Whether the answer can be printed at this letter without moving a pinned option.
pub fn Question.allows_key(self, key: Letter) -> Bool {
  if @answer < @movable { key < @movable } else { key == @answer }
}

// What moves as one when a section is shuffled: a passage with its questions, or a single question
// with no passage.
pub data Group { passage: List<Text>?, questions: List<Question> }

pub data Section { title: Text, groups: List<Group> }

pub data Heading { versions: VersionCount, seed: u64, title: Text }

pub data Exam { heading: Heading, sections: List<Section> }

pub fn Section.shuffled(self, edit rng: random.Rng) -> Section {
  var groups = @groups
  for edit group in groups { rng.shuffle(edit group.questions) }
  rng.shuffle(edit groups)
  Section { title: @title, groups }
}

pub fn Section.questions(self) -> List<Question> { @groups.flat_map(group => group.questions) }

pub fn Section.question_count(self) -> Int { @groups.sum(group => group.questions.size) }

pub fn Section.points(self) -> Points {
  @groups.sum(group => group.questions.sum(question => question.points))
}

pub fn format_points(points: Points) -> Text { points.text().without_trailing_zeros() }

pub fn format_letter(letter: Letter) -> Char { Char(u8('A' + letter)) }
