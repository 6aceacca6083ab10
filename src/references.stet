// Finds the letters in an option's text that name other options.
import unicode
import ./exam { Letter, Wording }

// A word, or one character of punctuation. `at` is its offset in bytes.
data Token { at: Size, text: Str, role: Role }

type Role = letter(Letter) | joiner | comma | qualifier | noun | verdict | filler | other

// A plain reference has only letters and these words.
table role_of_word(word: Str) -> Role {
  "and" or "or" or "nor" or "&"       => :joiner
  ","                                 => :comma
  "both" or "either" or "neither" or "all" or "none" => :qualifier
  "only" or "not" or "but" or "except" or "same" => :qualifier
  "option" or "answer" or "choice"    => :noun
  "options" or "answers" or "choices" => :noun
  "true" or "correct" or "right"      => :verdict
  "false" or "incorrect" or "wrong"   => :verdict
  "is" or "are" or "as" or "of" or "the" or "above" or "." or ";" => :filler
  else                                => :other
}

// If any letters are marked, as in "@A, but only in winter", they're the references. Otherwise
// an option has references only if it says nothing else, as in "both A and C".
pub fn read(text: Str, option_count: Size) -> Wording {
  all = tokens(text)
  marked = all.filter(token => token.is_letter() and text[..token.at].ends_with("@"))
  if not marked.is_empty() { return cut_at(text, marked) }

  // Letters such as those of "X or Y" and "I only" aren't any option's.
  if all.any(token => token.names_one_of(option_count)) and is_plain_reference(all) {
    return Wording { ..cut_at(text, all), is_list: is_list(all) }
  }

  Wording { texts: [text] }
}

// Cuts the text at each of these tokens that's a letter.
fn cut_at(text: Str, cuts: [Token]) -> Wording {
  var texts = List<Text>(), letters = List<Letter>(), done = 0
  for token in cuts {
    :letter(letter) = token.role else continue
    texts.push(text[done..token.at].trim_suffix("@"))
    letters.push(letter)
    done = token.at + 1
  }

  texts.push(text[done..])
  Wording { texts, letters }
}

// Letters alone don't count, since "B" may be a blood group and "A, C, B" a route.
fn is_plain_reference(all: [Token]) -> Bool {
  all.all(token => token.role is not :other)
    and all.any(token => token.role is :joiner | :qualifier | :noun | :verdict)
    and not has_only_an_article(all)
}

// True if the only letter is the "a" of a phrase such as "a false choice".
fn has_only_an_article(all: [Token]) -> Bool {
  if all.count(token => token.is_letter()) != 1 { return false }
  at = all.find_where(token => token.text is "a" | "A") else return false
  all.get(at + 1)?.role is some(:noun | :verdict)
}

// True if the letters are one list, such as "A, B and D", which means the same in any order.
fn is_list(all: [Token]) -> Bool {
  first = all.find_where(token => token.is_letter()) else return false
  last = all.find_last_where(token => token.is_letter()) else return false
  if first == last or all[..first].any(token => token.text.equals_no_case_ascii("not")) {
    return false
  }

  all[last - 1].role is :joiner
    and all[first..last - 1].all(token => token.role is :letter(_) | :comma)
}

// Leaves out spaces and parentheses, so that "(a) and (c)" reads as "a and c".
fn tokens(text: Str) -> List<Token> {
  var found = List<Token>(), rest = text
  while rest.chars.first() is some(first) {
    (word, _) = unicode.split_prefix_where(rest, c => unicode.is_letter(c) or unicode.is_digit(c))
    piece = rest[..max(word.size, first.utf8_size())]
    if not first.is_space() and first is not '(' | ')' {
      found.push(Token { at: text.size - rest.size, text: piece, role: role_of(piece) })
    }

    rest = rest[piece.size..]
  }

  found
}

fn role_of(piece: Str) -> Role {
  lower = piece.lower_ascii()
  if lower.bytes is [byte] and byte.is_letter() { :letter(byte - 'a') } else { role_of_word(lower) }
}

fn Token.is_letter(self) -> Bool { @role is :letter(_) }

fn Token.names_one_of(self, option_count: Size) -> Bool {
  @role is :letter(letter) and letter < option_count
}
