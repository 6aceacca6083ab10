// Finds the letters in an option's text that name other options. A wrong guess either way would
// spoil the key, so a doubtful option is refused until the teacher marks it, and any other guess is
// noted for her to check. Each rule has a module in this folder, and this one applies them.
import ../exam { Letter, Wording }
import ../mistake { Problem }
import ./at_signs { is_marked }
import ./doubts
import ./lists
import ./lone_letters
import ./plain
import ./ranges
import ./tokens { Token, is_byte_for, tokenize }

// If any letters are marked, as in "@A, but only in winter", they're the references. Otherwise
// an option has references only if it says nothing else, as in "both A and C". `labels` has the
// letters that the question uses for other things. Of two mistakes, the one that's looked for first
// is reported.
internal fn read(text: Str, option_count: Size, labels: Set<Text> = Set()) -> Wording
    fails Problem {
  claim if succeeds { is_cut_from(result, text) }
  claim if succeeds { is_cut_at_marks(result, text) or result.guess == :rewritten }

  if at_signs.has_crowded_mark(text, option_count) { fail Problem.crowded_mark }

  tokens = tokenize(text)
  marked = tokens.filter(token => is_marked(token, text))
  if not marked.is_empty() {
    if ranges.has_marked_range(text, tokens) { fail Problem.letter_range }
    if doubts.is_half_marked(text, tokens, option_count) { fail Problem.half_marked }
    return Wording { ..cut_at(text, marked), guess: lone_letters.guess(text, tokens, option_count) }
  }

  if plain.is_reference(tokens, option_count) {
    if plain.is_doubtful(tokens, labels) or ranges.has_dotted_range(tokens) {
      fail Problem.unclear_reference
    }

    wording = cut_at(text, tokens)
    is_list = lists.is_list(text, tokens, wording)
    if is_list and lists.has_verb_at_each_end(tokens) { fail Problem.unclear_reference }
    return Wording { ..wording, is_list, guess: :rewritten }
  }

  if doubts.may_hold_reference(text, tokens, option_count) { fail Problem.unclear_reference }
  Wording { texts: [text], guess: lone_letters.guess(text, tokens, option_count) }
}

// Cuts the text at each of these tokens that's a letter.
fn cut_at(text: Str, cuts: [Token]) -> Wording {
  proved require every token in cuts { token.is_in(text) }
  claim is_cut_from(result, text)
  claim if every token in cuts { token.has_at_sign_in(text) } { is_cut_at_marks(result, text) }

  var texts = List<Text>(), letters = List<Letter>(), done = 0
  for token in cuts {
    invariant 0 <= done <= text.size and are_cut_from(texts, letters, text.bytes[..done])

    // Each cut so far took an @ and a letter.
    invariant if every cut in cuts { cut.has_at_sign_in(text) } {
      done == texts.sum(piece => piece.size) + 2 * letters.size
    }

    :letter(letter) = token.role else continue
    texts.push(text[done..token.at].trim_suffix("@"))
    letters.push(letter)
    done = token.at + 1
  }

  texts.push(text[done..])
  Wording { texts, letters }
}

// What follows says what it means to have cut a text rightly, and never runs.

// The wording is this text with some of its letters cut out, each with any @ before it, and it
// names those letters in the order that she wrote them. This doesn't say which letters should be
// cut out.
pub spec fn is_cut_from(wording: Wording, text: [u8]) -> Bool {
  last = wording.texts[wording.letters.size]
  start = text.size - last.size
  start >= 0
    and text[start..] == last.bytes
    and are_cut_from(wording.texts[..wording.letters.size], wording.letters, text[..start])
}

// The same, where each of the texts has a letter after it.
spec fn are_cut_from(texts: [Text], letters: [Letter], text: [u8]) -> Bool {
  last = texts.last() else return letters.is_empty() and text.is_empty()
  letter = letters.last() else return false
  at = text.size - 1
  end = if at > 0 and text[at - 1] == '@' { at - 1 } else { at }
  start = end - last.size
  start >= 0
    and is_byte_for(letter, text[at])
    and text[start..end] == last.bytes
    and are_cut_from(texts[..texts.size - 1], letters[..letters.size - 1], text[..start])
}

// Of a wording that's cut from this text: each cut took two bytes, so every letter had an @.
pub spec fn is_cut_at_marks(wording: Wording, text: [u8]) -> Bool {
  text.size == wording.texts.sum(piece => piece.size) + 2 * wording.letters.size
}
