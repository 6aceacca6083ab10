// An exam as the teacher wrote it.

pub const max_options = 26  // one for each letter
pub const max_versions = 26

pub type VersionCount = Int where 1 <= it <= max_versions

// An option's position in its question, from 0 for A.
pub type Letter = Int where 0 <= it < max_options

pub type Points = Decimal(2)

// What was done with an option's unmarked letters, which the teacher may not have meant. Its name
// is its word on the wire.
pub type Guess = rewritten | kept

// An option's text, cut at each letter that names another option. So "both A and C" has the texts
// "both ", " and " and "", and the letters 0 and 2.
pub data Wording {
  texts: List<Text>,
  letters: List<Letter> = [],
  is_list: Bool = false,  // whether it means the same with its letters in any order
  guess: Guess? = none,
} where texts.size == letters.size + 1

pub data Question {
  number: Size,      // its place in the section as she wrote it, from 1
  text: List<Text>,  // a line at a time
  points: Points,
  options: List<Wording>,
  answer: Letter,
  movable: Size,  // how many options may move, after which the rest are pinned
  is_last: Bool,  // whether it stays at the end of its section
}
  where answer < options.size <= max_options
    and movable <= options.size
    and options.all(option => option.letters.all(letter => letter < options.size))

// Whether the answer can be printed at this letter without moving a pinned option.
pub fn Question.allows_key(self, key: Letter) -> Bool {
  if @answer < @movable { key < @movable } else { key == @answer }
}

// What moves as one when a section is shuffled: a passage with its questions, or a single question
// with no passage.
pub data Group { passage: List<Text>?, questions: List<Question> }

pub fn Group.has_last(self) -> Bool { @questions.any(question => question.is_last) }

// Whether a LAST question can be printed before this group. If only some of a passage's questions
// are LAST, the others would come after that question too.
pub fn Group.can_follow_last(self) -> Bool {
  not @has_last() or @questions.all(question => question.is_last)
}

pub data Section { title: Text, groups: List<Group> }

pub data Heading { versions: VersionCount, seed: u64, title: Text }

pub data Exam { heading: Heading, sections: List<Section> }

// Where she wrote a question, as a KEY line names it. Both numbers are from 1.
pub data Origin { section: Int, number: Int }

pub fn Section.questions(self) -> List<Question> {
  claim result.size == @size()

  @groups.flat_map(group => group.questions)
}

pub fn Section.question_count(self) -> Int { @groups.sum(group => group.questions.size) }

pub fn Section.points(self) -> Points {
  @groups.sum(group => group.questions.sum(question => question.points))
}

// These are in the order that she wrote them.
pub fn Exam.questions(self) -> List<(Origin, Question)> {
  var questions = List<(Origin, Question)>()
  for index, section in @sections {
    for question in take section.questions() {
      questions.push((Origin { section: index + 1, number: question.number }, question))
    }
  }

  questions
}

pub fn Exam.question_count(self) -> Int { @sections.sum(section => section.question_count()) }

// What follows gives the terms that claims about an exam use, and never runs.

// These count questions.
pub spec fn Exam.size(self) -> Int { @sections.sum(section => section.size()) }
pub spec fn Section.size(self) -> Int { @groups.sum(group => group.questions.size) }

pub spec fn Section.copies_of(self, question: Question) -> Int {
  @groups.sum(group => group.questions.count_of(question))
}

// What it's worth, in hundredths of a point.
pub spec fn Section.worth(self) -> Int { @groups.sum(group => worth_of(group.questions)) }

pub spec fn worth_of(questions: [Question]) -> Int {
  questions.sum(question => question.points.units)
}

// Whether one of its groups is this passage with exactly these questions, in any order.
pub spec fn Section.has_group(self, passage: List<Text>?, questions: [Question]) -> Bool {
  any group in @groups {
    group.passage == passage and is_permutation(questions, group.questions)
  }
}

// The questions that are marked LAST, in the order that they come in these groups.
pub spec fn last_in(groups: [Group]) -> [Question] {
  groups.flat_map(group => group.questions).filter(question => question.is_last)
}

pub spec fn has_ending(questions: [Question], ending: [Question]) -> Bool {
  ending.size <= questions.size and questions[questions.size - ending.size..] == ending
}

// Whether the LAST questions can end a section, in this order, without splitting a passage. Only
// the first group that has any of them may have other questions too.
pub spec fn can_end_in_order(groups: [Group]) -> Bool {
  last = groups.last() else return true
  earlier = groups[..groups.size - 1]
  marked = last.questions.filter(question => question.is_last)
  can_end_in_order(earlier)
    and (last_in(earlier).is_empty() or marked.is_empty() or marked == last.questions)
}

// Whether only the order of their letters tells these apart, as with "A and B" and "B and A".
pub spec fn differ_in_order(first: Wording, second: Wording) -> Bool {
  first.texts == second.texts
    and first.letters != second.letters
    and is_permutation(first.letters, second.letters)
}

// Whether no option will have its letters sorted when their order tells it from another.
pub spec fn keeps_orders(options: [Wording]) -> Bool {
  every first in options {
    every second in options { not (differ_in_order(first, second) and first.is_list) }
  }
}

// A group's questions come in the section's list right after those of the groups before it.
pub proof fn Section.questions_of_group(self, at: Size) {
  require at < @groups.size

  spec before = @groups[..at].flat_map(group => group.questions)
  spec all = @groups.flat_map(group => group.questions)
  claim before.size + @groups[at].questions.size <= all.size
  claim every index, question in @groups[at].questions { all[before.size + index] == question }
}
