// A question as it stands on one paper. Only this module can make one, so the key and the order of
// the options can't come apart.
import random
import ./exam { Letter, Question }

pub type Item {
  pub readonly question: Question,
  pub readonly order: List<Letter>,  // for each letter on the paper, the teacher's letter
  pub readonly key: Letter,
}

// Puts the answer at `key`, and the other options that may move in a random order.
pub fn Item.new(question: Question, key: Letter, edit rng: random.Rng) -> Item {
  require question.allows_key(key)

  var order = List.filled_by(question.movable, letter => Letter(letter))
  rng.shuffle(edit order)
  for letter in question.movable..question.options.size { order.push(letter) }

  order.swap(key, place_of(order, question.answer))
  Item { question, order, key }
}

// Returns the option that's printed at this letter.
pub fn Item.option(self, letter: Letter) -> Text {
  require letter < @order.size

  @question.options[@order[letter]].with_letters(@letters_named_by(letter))
}

// Returns this paper's letters for the options that the one at `letter` names.
fn Item.letters_named_by(self, letter: Letter) -> List<Letter> {
  require letter < @order.size

  wording = @question.options[@order[letter]]
  letters = wording.letters.map(written => place_of(@order, written))
  if wording.is_list { letters.sorted() } else { letters }
}

// Returns the letter on the paper for the option that the teacher wrote at `written`.
fn place_of(order: [Letter], written: Letter) -> Letter {
  order.find(written) else panic("every option has a place")
}
