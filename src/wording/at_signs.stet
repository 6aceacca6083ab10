// Judges whether an @ marks the letter after it as a reference. That depends on what the two touch:
// - With no letter, digit or accent on either side, it's a mark.
// - Beside a plain letter or digit, it's part of a word, as in "a@b.com" and "@Override".
// - Otherwise, beside an accent or another script, there's no telling, since many languages put no
//   space between words. So "@Aと@Cの両方" and "josé@b.com" are crowded, and are refused.
import unicode
import ../notation
import ./tokens { Token, is_accent, is_in_word }

// Only the side before the @ needs a look, since a letter that begins a word isn't cut from it.
internal fn is_marked(token: Token, text: Str) -> Bool {
  before = text[..token.at].strip_suffix("@") else return false
  token.is_letter() and unicode.split_suffix_where(before, is_in_word).1.is_empty()
}

// This reads the text and not its tokens, since "Aと" is one word.
internal fn has_crowded_mark(text: Str, option_count: Size) -> Bool {
  for at in 1..text.size {
    if text[at - 1] != '@' { continue }
    letter = notation.parse_letter(text[at]) else continue
    if letter < option_count and is_crowded(text[..at - 1], text[at + 1..]) { return true }
  }

  false
}

// `before` and `after` are the text on each side of an @ and its letter.
fn is_crowded(take before: Str, take after: Str) -> Bool {
  sides = [before.next_back(), after.next_char()].filter_map(side => side)
  sides.any(side => unicode.is_letter(side) or is_accent(side))
    and not sides.any(side => side is 'A'..='Z' | 'a'..='z' | '0'..='9')
}
