// How points, letters and options are written as text.
import ./exam { Letter, Points, Wording, max_options }

pub fn format_points(points: Points) -> Text { points.text().without_trailing_zeros() }

pub fn format_letter(letter: Letter) -> Char {
  claim "{result}".bytes == capital(letter)

  Char(u8('A' + letter))
}

// Reads a capital or a small letter.
pub fn parse_letter(byte: u8) -> Letter? {
  claim every letter in 0..max_options { (result == letter) == is_written(byte, letter) }

  match byte {
    'A'..='Z' => Letter(byte - 'A')
    'a'..='z' => Letter(byte - 'a')
    else => none
  }
}

// Returns an option's text, with these letters for its references.
pub fn format_option(wording: Wording, letters: [Letter]) -> Text {
  require letters.size == wording.letters.size
  claim result.bytes == woven(wording.texts, letters)

  var text = wording.texts[0]
  for index, letter in letters {
    text.add("{format_letter(letter)}{wording.texts[index + 1]}")
  }

  text
}

// What follows says what that text should be, and never runs.

pub spec fn capital(letter: Int) -> [u8] {
  if 0 <= letter < 26 { ["ABCDEFGHIJKLMNOPQRSTUVWXYZ".bytes[letter]] } else { [] }
}

// Whether the character is this letter, capital or small.
pub spec fn is_written(byte: u8, letter: Int) -> Bool { [byte.upper_ascii()] == capital(letter) }

// The texts, with the next letter between each two.
pub spec fn woven(texts: [Text], letters: [Letter]) -> [u8] {
  last = texts.last() else return []
  letter = letters.last() else return last.bytes
  woven(texts[..texts.size - 1], letters[..letters.size - 1]) + capital(letter) + last.bytes
}

// The same words with other letters in them make another text.
pub proof fn woven_apart(texts: [Text], first: [Letter], second: [Letter]) {
  require texts.size == first.size + 1, first.size == second.size
  claim first == second or woven(texts, first) != woven(texts, second)

  if first.is_empty() { return }
  before = first.size - 1
  woven_apart(texts[..before + 1], first[..before], second[..before])
}
