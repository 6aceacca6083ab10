// Reads one line of the protocol, without regard to the lines around it.
import ./mistake { Problem }

pub type VersionCount = Int where 1 <= it <= 26

pub data Heading { versions: VersionCount, seed: u64, title: Text }

pub type Command = exam(Heading)

// Returns none for a blank line or a comment.
pub fn parse(bytes: [u8]) -> Command? fails Problem {
  decoded = bytes.utf8() else fail Problem.bad_text
  if decoded.split('\t').any(part => part.has_controls()) { fail Problem.bad_text }

  // Some editors begin a file with a byte order mark.
  line = decoded.trim_prefix("\u{feff}").trim()
  if line.is_empty() or line.starts_with("#") { return none }

  (keyword, rest) = first_word(line)
  match keyword {
    "EXAM" => :exam(parse_heading(rest))
    else => fail Problem.unknown_command
  }
}

// Returns the first word and what follows it. Either may be empty.
fn first_word(text: Str) -> (Str, Str) {
  (word, rest) = text.cut_in(blanks)
  (word, (rest else "").trim_start())
}

const blanks = ascii_set(" \t")

fn required(text: Str) -> Text {
  if text.is_empty() { fail Problem.missing_text }
  text
}

fn parse_heading(text: Str) -> Heading {
  (count, after_count) = first_word(text)
  (seed, title) = first_word(after_count)
  versions = count.parse_digits(10) else fail Problem.bad_versions
  Heading {
    versions: VersionCount.of(versions) else fail Problem.bad_versions,
    seed: seed.to_u64() else fail Problem.bad_seed,
    title: required(title),
  }
}
