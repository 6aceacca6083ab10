// Splits an option's text into words and signs, and says what part each could play in a reference.
import unicode
import ../exam { Letter }
import ../notation
import ./ranges

// A word, or one character of punctuation. `at` is its offset in bytes.
internal data Token { at: Size, text: Str, role: Role }

internal type Role =
  | letter(Letter)
  | joiner
  | comma
  | qualifier
  | noun
  | verdict
  | filler
  | loose_joiner  // a word that joins letters, but perhaps not as a list does
  | link          // a sign that may join letters, or make a formula of them
  | wrapper       // a quotation mark or the like, or a character that can't be seen
  | other

table role_of_word(word: Str) -> Role {
  "and" or "or" or "nor" or "&"       => :joiner
  ","                                 => :comma
  "both" or "either" or "neither" or "all" or "none" => :qualifier
  "only" or "not" or "but" or "except" or "same" => :qualifier
  "option" or "answer" or "choice"    => :noun
  "options" or "answers" or "choices" => :noun
  "true" or "correct" or "right"      => :verdict
  "false" or "incorrect" or "wrong"   => :verdict
  "is" or "are" or "as" or "of" or "the" or "above" or "." or ";" => :filler
  "also" or "along" or "together"     => :loose_joiner
  "with" or "plus" or "+" or "/"      => :link
  "\"" or "'" or "“" or "”" or "‘" or "’" or "«" or "»" => :wrapper
  "[" or "]" or "*" or "@"            => :wrapper
  else                                => ranges.role_of_sign(word) else :other
}

// Leaves out spaces and parentheses, so that "(a) and (c)" reads as "a and c".
internal fn tokenize(text: Str) -> List<Token> {
  claim every token in result { token.is_in(text) }

  lower = text.lower_ascii()
  var found = List<Token>(), rest = text
  while rest.chars.first() is some(first) {
    invariant rest.size <= text.size and rest.bytes == text.bytes[text.size - rest.size..]

    (word, _) = unicode.split_prefix_where(rest, is_in_word)
    piece = rest[..max(word.size, first.utf8_size())]
    if not first.is_space() and first is not '(' | ')' {
      at = text.size - rest.size
      found.push(Token { at, text: piece, role: role_of(piece, lower[at..at + piece.size]) })
    }

    rest = rest[piece.size..]
  }

  found
}

// `lower` is the piece in small letters.
fn role_of(piece: Str, lower: Str) -> Role {
  claim if result is :letter(letter) { piece.size == 1 and is_byte_for(letter, piece.bytes[0]) }

  if piece.bytes is [byte] and notation.parse_letter(byte) is some(letter) {
    return :letter(letter)
  }

  if piece.chars.all(unicode.is_default_ignorable) { return :wrapper }
  role_of_word(lower)
}

internal fn is_in_word(c: Char) -> Bool { unicode.is_letter(c) or unicode.is_digit(c) }

internal fn is_accent(c: Char) -> Bool {
  unicode.category(c) is :nonspacing_mark | :spacing_mark and not unicode.is_default_ignorable(c)
}

// Leaves out quotation marks and the like, and makes one word of "as well as".
internal fn skimmed(tokens: [Token]) -> List<Token> {
  var words = List<Token>()
  for token in tokens {
    if token.role is :wrapper { continue }
    if token.is_word("as")
        and words is [.., first, second]
        and first.is_word("as")
        and second.is_word("well") {
      words.truncate(words.size - 2)
      words.push(Token { ..token, role: :loose_joiner })
    } else {
      words.push(token)
    }
  }

  words
}

internal fn Token.is_letter(self) -> Bool { @role is :letter(_) }

internal fn Token.names_one_of(self, option_count: Size) -> Bool {
  @role is :letter(letter) and letter < option_count
}

internal fn Token.is_capital(self) -> Bool { @text.bytes is ['A'..='Z'] }

internal fn Token.is_word(self, word: Str) -> Bool { @text.equals_no_case_ascii(word) }

internal fn Token.is_verb(self) -> Bool { @is_word("is") or @is_word("are") }

internal fn Token.is_joining_word(self) -> Bool { @role is :joiner | :loose_joiner | :qualifier }

internal fn Token.is_sign(self) -> Bool { @role is :comma | :link or @text == ";" }

// What follows says where a token stands in its text, and never runs.

internal spec fn Token.has_at_sign_in(self, text: [u8]) -> Bool { text.get(@at - 1) == '@' }

internal spec fn Token.is_in(self, text: [u8]) -> Bool {
  if @role is :letter(letter) { @at < text.size and is_byte_for(letter, text[@at]) } else { true }
}

internal spec fn is_byte_for(letter: Letter, byte: u8) -> Bool {
  byte == 'A' + letter or byte == 'a' + letter
}
