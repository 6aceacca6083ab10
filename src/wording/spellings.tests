// Helpers for sweeping through many spellings of a reference, in a question of five options. They
// call the reader itself, which is quicker than trial.tests and shows the letters that it took.
import ../exam { Letter }
import ../notation
import ./references

// Shows each letter that was taken as a reference as a Z.
pub fn found_in(text: Str) -> Text {
  wording = references.read(text, 5)
  notation.format_option(wording, wording.letters.map(_ => Letter(25)))
}

// The letters that an option is taken to name, or none if it's refused.
pub fn named_by(text: Str) -> List<Letter>? {
  wording = references.read(text, 5) catch _ { return none }
  wording.letters
}

// Ways to write an option's letter, which stands at the %.
pub const styles: List<Text> = [
  "%",
  "(%)",
  "%)",
  "[%]",
  "'%'",
  `"%"`,
  "“%”",
  "‘%’",
  "*%*",
  "\u{200b}%",
]

pub fn spelled(letter: Letter, style: Str, is_small: Bool) -> Text {
  capital = "{notation.format_letter(letter)}"
  style.replace("%", if is_small { capital.lower_ascii() } else { capital })
}
