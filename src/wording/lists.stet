// A plain list such as "A, B and D" means the same in any order, so a paper sorts its letters. This
// says which plain references are lists, and finds the two kinds that are refused because sorting
// would spoil them.
import unicode
import ../exam { Wording }
import ./tokens { Token, tokenize }

// `wording` is the text, cut at each of its letters.
internal fn is_list(text: Str, tokens: [Token], wording: Wording) -> Bool {
  is_one_list(tokens) and not is_grouped(wording) and not has_aside(text, wording.letters.size)
}

// True of "A, B and D", but not of "A but not B" or "A and B, or C".
fn is_one_list(tokens: [Token]) -> Bool {
  first = tokens.find_where(token => token.is_letter()) else return false
  last = tokens.find_last_where(token => token.is_letter()) else return false
  if first == last or tokens[..first].any(token => token.is_word("not")) { return false }

  // "A, and B is false" is two clauses, and only the second letter is false.
  if tokens[first + 1].role is :comma
      and last == first + 3
      and tokens[last..].any(token => token.role is :verdict) {
    return false
  }

  tokens[last - 1].role is :joiner
    and tokens[first..last - 1].all(token => token.role is :letter(_) | :comma)
}

// True if parentheses set some letters apart, as in "(A, B) or C" but not in "(a), (b) or (c)".
fn is_grouped(wording: Wording) -> Bool {
  require not wording.letters.is_empty()

  gaps = wording.texts[1..wording.letters.size]
  gaps.any(gap => gap.has('(') != gaps[0].has('(') or gap.has(')') != gaps[0].has(')'))
}

// True if parentheses give some of the letters words of their own, as in "A or (B is false)".
fn has_aside(text: Str, letter_count: Size) -> Bool {
  text.split('(').list()[1..].any(opened => {
    inside = tokenize(opened.cut(')').0)
    inside.size > 1 and 0 < inside.count(token => token.is_letter()) < letter_count
  })
}

// True of "the answer is A and B is wrong", whose letters look like one list but are in two
// clauses.
internal fn has_verb_at_each_end(tokens: [Token]) -> Bool {
  first = tokens.find_where(token => token.is_letter()) else return false
  last = tokens.find_last_where(token => token.is_letter()) else return false
  tokens[..first].any(token => token.is_verb()) and tokens[last..].any(token => token.is_verb())
}

// Finds the first of a question's options whose letters would be sorted, although their order is
// all that tells it from another, as with "A and B" and "(b) and (a)".
internal fn find_ordered_list(options: [Wording]) -> Size? {
  claim if result is some(at) { at < options.size } else { exam.keeps_orders(options) }

  if not options.any(option => option.is_list) { return none }

  words = options.map(option => bare_words(option.texts))
  named = options.map(option => option.letters.sorted())
  for at, option in options {
    invariant every first in options[..at] {
      every second in options { not (exam.differ_in_order(first, second) and first.is_list) }
    }

    if not option.is_list { continue }
    for other_at, other in options {
      invariant every second in options[..other_at] { not exam.differ_in_order(option, second) }

      prove if option.texts == other.texts { words[other_at] == words[at] }
      prove if is_permutation(option.letters, other.letters) { named[other_at] == named[at] }
      if words[other_at] == words[at]
          and named[other_at] == named[at]
          and other.letters != option.letters {
        return at
      }
    }
  }

  none
}

// Leaves out case, spacing and punctuation. An @ follows each of the texts, to keep the letters'
// places among the words.
fn bare_words(texts: [Text]) -> Text {
  var words = ""
  for text in texts {
    for c in text.chars {
      if not (c.is_space()
          or unicode.is_punctuation_or_symbol(c)
          or unicode.is_default_ignorable(c)) {
        words.push_char(c.lower_ascii())
      }
    }

    words.push('@')
  }

  words
}
