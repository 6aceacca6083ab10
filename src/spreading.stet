// Chooses the letter of each answer, so that guessing one letter throughout doesn't pay, and nor
// does copying a neighbor's answer sheet.
must only panic explicitly

import random
import ./exam { Letter, Question }

// One of these chooses all of a paper's letters, a section at a time.
pub type Spreader {
  pub readonly earlier_keys: [List<Letter>],
  on_paper: [Size; exam.max_options] = [0; exam.max_options],  // the answers so far at each letter
}

// `earlier_keys` has the whole key of each version before this one.
pub fn Spreader.new(earlier_keys: [List<Letter>]) -> Spreader { Spreader { earlier_keys } }

// How many letters it has chosen.
pub spec fn Spreader.chosen(self) -> Int { @on_paper.sum() }

// Returns a letter for each question of the paper's next section. An answer gets the letter that
// the section has used least. A tie goes to the one that the paper has used least, then to the one
// that fewest earlier versions have at that question number, and then to chance.
pub fn Spreader.choose(edit self, questions: [Question], edit rng: random.Rng) -> List<Letter> {
  proved require every earlier in @earlier_keys { @chosen() + questions.size <= earlier.size }
  claim @chosen() == old @chosen() + questions.size and @earlier_keys == old @earlier_keys
  claim result.size == questions.size
  claim every at, question in questions { question.allows_key(result[at]) }

  questions_before = @on_paper.sum()
  var keys = questions.map(question => question.answer)
  var in_section = [0; exam.max_options]
  for index in turns(questions, edit rng) {
    var letters = open_letters(questions[index])
    rng.shuffle(edit letters)
    key = letters.min_by(letter => {
      repeats = @earlier_keys.count(earlier => earlier[questions_before + index] == letter)
      (in_section[letter], @on_paper[letter], repeats)
    }) else never  // An answer can always stay where it is.

    keys[index] = key
    in_section[key] += 1
    @on_paper[key] += 1
  }

  keys
}

// The order in which the questions choose. Those with the least choice go first, so that the others
// can make up for them. Otherwise it's random, or each run of four questions on the paper would
// have one answer at each letter, and a student who knew three could tell the fourth.
fn turns(questions: [Question], edit rng: random.Rng) -> List<Int> {
  claim result.size == questions.size and every index in result { 0 <= index < questions.size }

  choices = questions.map(question => open_letters(question).size)
  var indexes = List.filled_by(questions.size, index => index)
  rng.shuffle(edit indexes)
  indexes.sort_by_int(index => choices[index])
  indexes
}

fn open_letters(question: Question) -> List<Letter> {
  claim result.has(question.answer)

  letters = List.filled_by(question.options.size, letter => Letter(letter))
  prove letters[question.answer] == question.answer
  letters.filter(letter => question.allows_key(letter))
}
