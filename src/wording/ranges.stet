// Finds ranges. A shuffle scatters the options between a range's ends, so no new letters could mend
// it, and it's refused. Which signs count depends on how sure it is that the ends name options:
// - With an @ on either end that's sure, so every sign in this file counts.
// - With no @, "A~C" may be geometry, and it's printed as written, with a `kept` line. Only the
//   commonest signs make it doubtful, which they do by their roles in the table.
// - In a plain reference the ends would be rewritten. Full stops are the only sign that it can
//   have.
import unicode
import ./at_signs { is_marked }
import ./doubts { is_in_option_style }
import ./tokens { Role, Token, skimmed }

// What may stand between a range's ends, once spaces and nouns are left out. Any other run of
// dashes may too. Between unmarked letters, a loose joiner is doubtful, and a link is doubtful
// unless it could be algebra, as "a - c" could.
internal table role_of_sign(sign: Str) -> Role? {
  "through" or "thru"       => :loose_joiner
  "to" or "-" or "–" or "—" => :link
  "throughto" or "upto" or "upthrough" or "till" or "until" => :other
  "…" or ".." or "..."      => :other
  else                      => none
}

// Any kind of hyphen, dash, minus sign or tilde.
fn is_dash(c: Char) -> Bool {
  match c {
    '~' | '˜' | '˷' | '⁓' | '∼' | '∽' | '～' => true
    '−' | '˗' | '⁻' | '₋' | '⁒' | '➖' | '⁃' => true
    'ー' | 'ｰ' => true  // A Japanese keyboard's hyphen key types these.
    else => unicode.category(c) is :dash_punctuation
  }
}

// `gap` has what skimming left of `written`. That's nothing of a soft hyphen, which is invisible.
fn is_range_sign(gap: Str, written: Str) -> Bool {
  if gap.is_empty() { return written.contains("\u{ad}") }
  role_of_sign(gap) is not none or gap.chars.all(is_dash)
}

// True of "@A through @C".
internal fn has_marked_range(text: Str, tokens: [Token]) -> Bool {
  var previous: Token? = none, gap = ""
  for word in skimmed(tokens) {
    if word.is_letter() {
      if previous is some(first)
          and is_range_sign(gap, text[first.at..word.at])
          and (is_marked(first, text) or is_marked(word, text))
          and is_in_option_style(first, text)
          and is_in_option_style(word, text) {
        return true
      }

      previous = word
      gap.clear()
    } else if word.role is not :noun {
      gap.add(word.text.lower_ascii())
    }
  }

  false
}

// True of "all of A...C", whose dots a plain reference would take for full stops.
internal fn has_dotted_range(tokens: [Token]) -> Bool {
  gaps = tokens.split_where(token => token.is_letter())
  for at in 1..gaps.size - 1 {
    if gaps[at].size >= 2 and gaps[at].all(token => token.text == ".") { return true }
  }

  false
}
