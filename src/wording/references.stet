// Finds the letters in an option's text that name other options. A wrong guess either way would
// spoil the key, so a doubtful option is refused until the teacher marks it, and any other guess is
// noted for her to check.
import unicode
import ../exam { Guess, Letter, Wording }
import ../mistake { Problem }
import ./at_signs { is_marked }
import ./doubts
import ./plain
import ./ranges
import ./tokens { Token, is_accent, is_byte_for, is_in_word, tokenize }

// If any letters are marked, as in "@A, but only in winter", they're the references. Otherwise
// an option has references only if it says nothing else, as in "both A and C". `labels` has the
// letters that the question uses for other things.
pub fn read(text: Str, option_count: Size, labels: Set<Text> = Set()) -> Wording fails Problem {
  claim if succeeds { is_cut_from(result, text) }
  claim if succeeds { is_cut_at_marks(result, text) or result.guess == :rewritten }

  if at_signs.has_crowded_mark(text, option_count) { fail Problem.crowded_mark }

  tokens = tokenize(text)
  marked = tokens.filter(token => is_marked(token, text))
  if not marked.is_empty() {
    if ranges.has_marked_range(text, tokens) { fail Problem.letter_range }
    if doubts.is_half_marked(text, tokens, option_count) { fail Problem.half_marked }
    return Wording { ..cut_at(text, marked), guess: guess_at_rest(text, tokens, option_count) }
  }

  if plain.is_reference(tokens, option_count) {
    if plain.is_doubtful(tokens, labels) or ranges.has_dotted_range(tokens) {
      fail Problem.unclear_reference
    }

    wording = cut_at(text, tokens)
    is_set_apart = is_grouped(wording) or has_aside(text, wording.letters.size)
    will_be_sorted = is_list(tokens) and not is_set_apart
    if will_be_sorted and has_verb_at_each_end(tokens) { fail Problem.unclear_reference }
    return Wording { ..wording, is_list: will_be_sorted, guess: :rewritten }
  }

  if doubts.may_hold_reference(text, tokens, option_count) { fail Problem.unclear_reference }
  Wording { texts: [text], guess: guess_at_rest(text, tokens, option_count) }
}

// Leaving the unmarked letters alone is a guess too, if one of them could name an option.
fn guess_at_rest(text: Str, tokens: [Token], option_count: Size) -> Guess? {
  has_lone_letter = tokens.any(token => {
    token.names_one_of(option_count)
      and not is_marked(token, text)
      and not adjoins_accent(text, token.at, token.at + 1)
      and not (token.is_word("a") and text[token.at + 1..].chars.first()?.is_space() == true)
  })

  if has_lone_letter { :kept } else { none }
}

// True if accents that were sent apart from their letters make text[start..end] part of a word, as
// each letter of "ça" is. A token ends at such an accent.
fn adjoins_accent(text: Str, start: Int, end: Int) -> Bool {
  before = unicode.split_suffix_where(text[..start], is_accent).0
  not unicode.split_suffix_where(before, is_in_word).1.is_empty()
    or (text[end..].chars.first() is some(next) and is_accent(next))
}

// Finds the first of a question's options whose letters would be sorted, although their order is
// all that tells it from another, as with "A and B" and "(b) and (a)".
pub fn find_ordered_list(options: [Wording]) -> Size? {
  claim if result is some(at) { at < options.size } else { exam.keeps_orders(options) }

  if not options.any(option => option.is_list) { return none }

  words = options.map(option => bare_words(option.texts))
  named = options.map(option => option.letters.sorted())
  for at, option in options {
    invariant every first in options[..at] {
      every second in options { not (exam.differ_in_order(first, second) and first.is_list) }
    }

    if not option.is_list { continue }
    for other_at, other in options {
      invariant every second in options[..other_at] { not exam.differ_in_order(option, second) }

      prove if option.texts == other.texts { words[other_at] == words[at] }
      prove if is_permutation(option.letters, other.letters) { named[other_at] == named[at] }
      if words[other_at] == words[at]
          and named[other_at] == named[at]
          and other.letters != option.letters {
        return at
      }
    }
  }

  none
}

// Leaves out case, spacing and punctuation. An @ follows each of the texts, to keep the letters'
// places among the words.
fn bare_words(texts: [Text]) -> Text {
  var words = ""
  for text in texts {
    for c in text.chars {
      if not (c.is_space()
          or unicode.is_punctuation_or_symbol(c)
          or unicode.is_default_ignorable(c)) {
        words.push_char(c.lower_ascii())
      }
    }

    words.push('@')
  }

  words
}

// Cuts the text at each of these tokens that's a letter.
fn cut_at(text: Str, cuts: [Token]) -> Wording {
  proved require every token in cuts { token.is_in(text) }
  claim is_cut_from(result, text)
  claim if every token in cuts { token.has_at_sign_in(text) } { is_cut_at_marks(result, text) }

  var texts = List<Text>(), letters = List<Letter>(), done = 0
  for token in cuts {
    invariant 0 <= done <= text.size and are_cut_from(texts, letters, text.bytes[..done])

    // Each cut so far took an @ and a letter.
    invariant if every cut in cuts { cut.has_at_sign_in(text) } {
      done == texts.sum(piece => piece.size) + 2 * letters.size
    }

    :letter(letter) = token.role else continue
    texts.push(text[done..token.at].trim_suffix("@"))
    letters.push(letter)
    done = token.at + 1
  }

  texts.push(text[done..])
  Wording { texts, letters }
}

// True if the letters are one list, such as "A, B and D", which means the same in any order.
fn is_list(tokens: [Token]) -> Bool {
  first = tokens.find_where(token => token.is_letter()) else return false
  last = tokens.find_last_where(token => token.is_letter()) else return false
  if first == last or tokens[..first].any(token => token.is_word("not")) { return false }

  // "A, and B is false" is two clauses, and only the second letter is false.
  if tokens[first + 1].role is :comma
      and last == first + 3
      and tokens[last..].any(token => token.role is :verdict) {
    return false
  }

  tokens[last - 1].role is :joiner
    and tokens[first..last - 1].all(token => token.role is :letter(_) | :comma)
}

// True of "the answer is A and B is wrong", whose letters look like one list but are in two
// clauses.
fn has_verb_at_each_end(tokens: [Token]) -> Bool {
  first = tokens.find_where(token => token.is_letter()) else return false
  last = tokens.find_last_where(token => token.is_letter()) else return false
  tokens[..first].any(token => token.is_verb()) and tokens[last..].any(token => token.is_verb())
}

// True if parentheses set some letters apart, as in "(A, B) or C" but not in "(a), (b) or (c)".
fn is_grouped(wording: Wording) -> Bool {
  require not wording.letters.is_empty()

  gaps = wording.texts[1..wording.letters.size]
  gaps.any(gap => gap.has('(') != gaps[0].has('(') or gap.has(')') != gaps[0].has(')'))
}

// True if parentheses give some of the letters words of their own, as in "A or (B is false)".
fn has_aside(text: Str, letter_count: Size) -> Bool {
  text.split('(').list()[1..].any(opened => {
    inside = tokenize(opened.cut(')').0)
    inside.size > 1 and 0 < inside.count(token => token.is_letter()) < letter_count
  })
}

// The wording is this text with some of its letters cut out, each with any @ before it, and it
// names those letters in the order that she wrote them. This doesn't say which letters should be
// cut out.
pub spec fn is_cut_from(wording: Wording, text: [u8]) -> Bool {
  last = wording.texts[wording.letters.size]
  start = text.size - last.size
  start >= 0
    and text[start..] == last.bytes
    and are_cut_from(wording.texts[..wording.letters.size], wording.letters, text[..start])
}

// The same, where each of the texts has a letter after it.
spec fn are_cut_from(texts: [Text], letters: [Letter], text: [u8]) -> Bool {
  last = texts.last() else return letters.is_empty() and text.is_empty()
  letter = letters.last() else return false
  at = text.size - 1
  end = if at > 0 and text[at - 1] == '@' { at - 1 } else { at }
  start = end - last.size
  start >= 0
    and is_byte_for(letter, text[at])
    and text[start..end] == last.bytes
    and are_cut_from(texts[..texts.size - 1], letters[..letters.size - 1], text[..start])
}

// Of a wording that's cut from this text: each cut took two bytes, so every letter had an @.
pub spec fn is_cut_at_marks(wording: Wording, text: [u8]) -> Bool {
  text.size == wording.texts.sum(piece => piece.size) + 2 * wording.letters.size
}
