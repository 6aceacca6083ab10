// A question as it stands on one paper. Only this module can make one, so the key and the order of
// the options can't come apart.
must only panic explicitly

import random
import ./exam { Letter, Question, Wording }
import ./notation

pub type Item {
  pub readonly question: Question,
  pub readonly order: List<Letter>,  // for each letter on the paper, the teacher's letter
  pub readonly key: Letter,
}
  // Each of the teacher's options is there exactly once, and nothing else is.
  claim @order.size == @question.options.size
  claim every written in 0..@order.size { @order.count_of(written) == 1 }
  claim every written in @order { written < @order.size }

  // The key points to the option that she marked correct.
  claim @key < @order.size and @order[@key] == @question.answer

  // A pinned option is where she wrote it.
  claim every letter in @question.movable..@order.size { @order[letter] == letter }

// Puts the answer at `key`, and the other options that may move in a random order.
pub fn Item.new(question: Question, key: Letter, edit rng: random.Rng) -> Item {
  require question.allows_key(key)
  proved require question.allows_key(key)
  claim result.question == question and result.key == key

  var order = List.filled_by(question.options.size, letter => Letter(letter))
  prove every written in 0..order.size { order.count_of(written) == 1 }

  rng.shuffle(edit order[..question.movable])
  prove every written in 0..order.size { order.count_of(written) == 1 }
  order.swap(key, place_of(order, question.answer))
  Item { question, order, key }
}

// What should be printed at this letter: the words of the option that stands there, with this
// paper's letters for the options that it names.
pub spec fn Item.option_text(self, letter: Int) -> [u8] {
  if not (0 <= letter < @order.size) { return [] }
  wording = @question.options[@order[letter]]
  notation.woven(wording.texts, @letters_for(wording))
}

spec fn Item.letters_for(self, wording: Wording) -> [Letter] {
  letters =
    wording.letters.map(written => Letter(@order.find_where(each => each == written) else 0))
  if wording.is_list { letters.sorted() } else { letters }
}

// Two options that differ only in the order of their letters are never printed alike.
pub proof fn Item.tells_orders_apart(self, first: Letter, second: Letter) {
  require first < @order.size, second < @order.size, exam.keeps_orders(@question.options)

  spec one = @question.options[@order[first]]
  spec other = @question.options[@order[second]]
  claim if exam.differ_in_order(one, other) { @option_text(first) != @option_text(second) }

  if not exam.differ_in_order(one, other) { return }

  // keeps_orders only speaks of the first of a pair, so it is used both ways round.
  prove exam.differ_in_order(other, one)

  // Neither is sorted, so their new letters differ as their old ones did.
  prove not one.is_list and not other.is_list
  notation.woven_apart(one.texts, @letters_named_by(first), @letters_named_by(second))
}

// Returns the option that's printed at this letter.
pub fn Item.option(self, letter: Letter) -> Text {
  require letter < @order.size
  claim result.bytes == @option_text(letter)

  notation.format_option(@question.options[@order[letter]], @letters_named_by(letter))
}

// Returns this paper's letters for the options that the one at `letter` names.
fn Item.letters_named_by(self, letter: Letter) -> List<Letter> {
  require letter < @order.size

  // A student who looks these letters up finds the options that the teacher named.
  spec meant = @question.options[@order[letter]]
  claim every named in result { named < @order.size }
  claim is_permutation(result.map(named => @order[named]), meant.letters)
  claim meant.is_list or result.map(named => @order[named]) == meant.letters
  claim result == @letters_for(meant)

  wording = @question.options[@order[letter]]
  letters = wording.letters.map(written => place_of(@order, written))
  prove letters.map(named => @order[named]) == wording.letters
  if wording.is_list { letters.sorted() } else { letters }
}

// Returns the teacher's letter for the option that a student chose by writing this character, or
// none if it's a blank or a letter that the question doesn't have.
pub fn Item.chosen_by(self, answer: u8) -> Letter? {
  claim every letter, written in @order {
    (result == written) == notation.is_written(answer, letter)
  }

  claim if result is some(written) { @order.has(written) }
  claim (result == @question.answer) == notation.is_written(answer, @key)

  letter = try notation.parse_letter(answer)
  prove every other, written in @order { (@order.get(letter) == written) == (other == letter) } by {
    one_place(@order, letter, other)
  }

  @order.get(letter)
}

// Returns the letter on the paper for the option that the teacher wrote at `written`.
fn place_of(order: [Letter], written: Letter) -> Letter {
  proved require order.size <= exam.max_options and order.has(written)
  claim result < order.size and order[result] == written

  order.find(written) else never
}

pub proof fn one_place(order: [Letter], first: Int, second: Int) {
  claim if 0 <= first < order.size and 0 <= second < order.size and order[first] == order[second] {
    first == second or order.count_of(order[first]) > 1
  }
}
