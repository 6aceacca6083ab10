// Finds unmarked letters that may well be references, in an option that isn't a plain reference.
// Such an option is refused until she adds @ or LITERAL.
import ./at_signs { is_marked }
import ./plain { begins_with_article }
import ./tokens { Token, is_in_word, skimmed }

// True if letters are used as a reference would use them, though among other words.
internal fn may_hold_reference(text: Str, tokens: [Token], option_count: Size) -> Bool {
  // Small letters count here, as in "a, c", unless they're a point such as "(a, c)".
  is_bare_list = not text.has('(') and tokens.all(token => token.role is :letter(_) | :comma)

  words = skimmed(tokens)
  for at, word in words {
    if not word.names_one_of(option_count) { continue }
    if pair_at(words, at, option_count) is some(pair) and (is_bare_list or pair.is_doubtful(text)) {
      return true
    }

    // These are for "A, but only in winter", and for "faster than option B".
    if at == 0
        and is_in_option_style(word, text)
        and words.get(1)?.role is some(:comma | :joiner | :qualifier) {
      return true
    }

    if at > 0 and words[at - 1].role is :noun and not begins_a_phrase(text, words[at..]) {
      return true
    }
  }

  false
}

// True if an option with marks seems to lack one, as "both @A and C" does. A letter with a word of
// its own before it, as in "vitamin A and @C", needs none.
internal fn is_half_marked(text: Str, tokens: [Token], option_count: Size) -> Bool {
  words = skimmed(tokens)
  says_nothing_else = words.all(word => word.role is not :other)
  for at, word in words {
    if not word.names_one_of(option_count) { continue }

    has_mark = is_marked(word, text)
    if not has_mark {
      if says_nothing_else and not begins_with_article(words[at..]) { return true }
      if at > 0 and words[at - 1].role is :other and words[at - 1].text.chars.all(is_in_word) {
        continue
      }
    }

    pair = pair_at(words, at, option_count) else continue
    if pair.is_doubtful(text) and is_marked(pair.rest[0], text) != has_mark { return true }
  }

  false
}

// True of "A", "(a)" and "@a", which are written as an option's letter usually is.
internal fn is_in_option_style(token: Token, text: Str) -> Bool {
  token.is_capital() or text.get(token.at + 1) == ')' or is_marked(token, text)
}

// Two options' letters with only joining words or signs between them. `rest` begins at the second.
data Pair { first: Token, gap: [Token], rest: [Token] } where not rest.is_empty()

fn pair_at(words: [Token], at: Size, option_count: Size) -> Pair? {
  following = words[at + 1..]
  gap = try following.find_where(word => not word.is_joining_word() and not word.is_sign())
  if gap == 0 or not following[gap].names_one_of(option_count) { return none }

  Pair { first: words[at], gap: following[..gap], rest: following[gap..] }
}

// True of "vitamins A and C" and "(a) + (c)". Other small letters need a word between them, since
// "f(a, b)" and "a + b" are algebra.
fn Pair.is_doubtful(self, text: Str) -> Bool {
  if is_in_option_style(@first, text) and is_in_option_style(@rest[0], text) { return true }
  if @first.is_capital() and begins_a_phrase(text, @rest) { return false }

  @gap.any(word => word.is_joining_word())
}

// True if the words begin with the small "a" of a phrase such as "a protein".
fn begins_a_phrase(text: Str, words: [Token]) -> Bool {
  [first, second, ..] = words else return false
  first.text == "a"
    and not is_in_option_style(first, text)
    and not second.is_joining_word()
    and second.role is not :comma | :filler
}
