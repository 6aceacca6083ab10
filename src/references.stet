// Finds the letters in an option's text that name other options.
import unicode
import ./exam { Letter, Wording }

// A word, or one character of punctuation. `at` is its offset in bytes.
data Token { at: Size, text: Str }

// Reads an option in which each reference is marked, as in "@A, but only in winter".
pub fn read(text: Str) -> Wording {
  var texts = List<Text>(), letters = List<Letter>(), done = 0
  for token in tokens(text) {
    if token.letter() is some(letter) and text[..token.at].ends_with("@") {
      texts.push(text[done..token.at - 1])
      letters.push(letter)
      done = token.at + 1
    }
  }

  texts.push(text[done..])
  Wording { texts, letters }
}

fn tokens(text: Str) -> List<Token> {
  var found = List<Token>(), rest = text
  while rest.chars.first() is some(first) {
    (word, _) = unicode.split_prefix_where(rest, c => unicode.is_letter(c) or unicode.is_digit(c))
    size = max(word.size, first.utf8_size())
    if not first.is_space() {
      found.push(Token { at: text.size - rest.size, text: rest[..size] })
    }

    rest = rest[size..]
  }

  found
}

// Returns none unless the token is a single letter.
fn Token.letter(self) -> Letter? {
  [byte] = @text.bytes else return none
  Letter.of(Int(byte.lower_ascii()) - 'a')
}
