// Finds a lone letter that's left as it is, although it could name an option. That's a guess too,
// so the option gets a `kept` line.
import unicode
import ../exam { Guess }
import ./at_signs { is_marked }
import ./tokens { Token, is_accent, is_in_word }

internal fn guess(text: Str, tokens: [Token], option_count: Size) -> Guess? {
  has_lone_letter = tokens.any(token => {
    token.names_one_of(option_count)
      and not is_marked(token, text)
      and not adjoins_accent(text, token.at, token.at + 1)
      and not is_taken_for_article(token, text)
  })

  if has_lone_letter { :kept } else { none }
}

fn is_taken_for_article(token: Token, text: Str) -> Bool {
  token.is_word("a") and text[token.at + 1..].chars.first()?.is_space() == true
}

// True if accents that were sent apart from their letters make text[start..end] part of a word, as
// each letter of "ça" is. A token ends at such an accent.
fn adjoins_accent(text: Str, start: Int, end: Int) -> Bool {
  before = unicode.split_suffix_where(text[..start], is_accent).0
  not unicode.split_suffix_where(before, is_in_word).1.is_empty()
    or (text[end..].chars.first() is some(next) and is_accent(next))
}
