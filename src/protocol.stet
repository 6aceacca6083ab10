// Reads one line of the protocol, without regard to the lines around it.
import ./class { Correction, Ruling, WrittenSheet }
import ./exam { Heading, Letter, Origin, Points, VersionCount }
import ./mistake { Problem }
import ./notation

const max_points: Points = 1000
const blanks = ascii_set(" \t")

pub data WrittenOption { text: Text, is_answer: Bool, is_last: Bool, is_literal: Bool }

// A line that's part of a section.
pub type Content =
  | passage(Text)
  | end_passage
  | question(points: Points, text: Text, is_last: Bool)
  | more(Text)
  | option(WrittenOption)

pub type Command =
  | exam(Heading)
  | section(title: Text)
  | redo(number: Int, title: Text)
  | content(Content)
  | end_section
  | finish
  | sheet(WrittenSheet)
  | correction(Correction)
  | mark

// Returns none for a blank line or a comment.
pub fn parse(bytes: [u8]) -> Command? fails Problem {
  claim if succeeds and result is some(:content(:option(option))) {
    bytes.utf8() is some(whole) and option.has_marks_of(whole.trim_prefix("\u{feff}").trim())
  }

  claim if succeeds and result is some(:content(:question(_, _, is_last))) {
    bytes.utf8() is some(whole)
      and is_last == has_mark(whole.trim_prefix("\u{feff}").trim(), "LAST")
  }

  decoded = bytes.utf8() else fail Problem.bad_text
  if decoded.split('\t').any(part => part.has_controls()) { fail Problem.bad_text }

  // Some editors begin a file with a byte order mark.
  line = decoded.trim_prefix("\u{feff}").trim()
  if line.is_empty() or line.starts_with("#") { return none }

  (keyword, rest) = first_word(line)
  match keyword {
    "EXAM" => :exam(parse_heading(rest))
    "SECTION" => :section(required(rest))
    "REDO" => parse_redo(rest)
    "END" if rest == "SECTION" => :end_section
    "FINISH" if rest.is_empty() => :finish
    "PASSAGE" => :content(:passage(required(rest)))
    "END" if rest == "PASSAGE" => :content(:end_passage)
    "QUESTION" => :content(parse_question(rest, is_last: false))
    "LAST" if first_word(rest) is ("QUESTION", question) =>
      :content(parse_question(question, is_last: true))
    // Only one blank is dropped, so that verse and code keep their indentation.
    "MORE" => :content(:more(line.cut_in(blanks).1 else ""))
    "OPTION" | "ANSWER" | "LAST" | "LITERAL" => :content(:option(parse_option(line)))
    "SHEET" => :sheet(parse_sheet(rest))
    "CREDIT" => :correction(parse_credit(rest))
    "DROP" => :correction(Correction { origin: parse_origin(rest), ruling: :drop })
    "MARK" if rest.is_empty() => :mark
    else => fail Problem.unknown_command
  }
}

// Returns the first word and what follows it. Either may be empty.
fn first_word(text: Str) -> (Str, Str) {
  (word, rest) = text.cut_in(blanks)
  (word, (rest else "").trim_start())
}

fn required(text: Str) -> Text {
  if text.is_empty() { fail Problem.missing_text }
  text
}

fn parse_heading(text: Str) -> Heading {
  (count, after_count) = first_word(text)
  (seed, title) = first_word(after_count)
  versions = count.parse_digits(10) else fail Problem.bad_versions
  Heading {
    versions: VersionCount.of(versions) else fail Problem.bad_versions,
    seed: seed.to_u64() else fail Problem.bad_seed,
    title: required(title),
  }
}

fn parse_redo(text: Str) -> Command {
  (number, title) = first_word(text)
  :redo(number.parse_digits(10) else fail Problem.no_such_section, required(title))
}

fn parse_question(text: Str, is_last: Bool) -> Content {
  (number, rest) = first_word(text)
  points = Points.read(number) else fail Problem.bad_points
  if not (0 <= points <= max_points) { fail Problem.bad_points }
  :question(points, required(rest), is_last)
}

fn parse_sheet(text: Str) -> WrittenSheet {
  (version, after_version) = first_word(text)
  (answers, name) = first_word(after_version)
  WrittenSheet { version, answers, name }
}

fn parse_credit(text: Str) -> Correction {
  (question, options) = first_word(text)
  Correction { origin: parse_origin(question), ruling: parse_credited(options) }
}

fn parse_origin(text: Str) -> Origin? {
  (section, number) = text.cut('.')
  Origin { section: try section.parse_digits(10), number: try number?.parse_digits(10) }
}

fn parse_credited(text: Str) -> Ruling? {
  var letters = List<Letter>()
  for word in text.words() {
    [byte] = word.bytes else return none
    letters.push_unique(try notation.parse_letter(byte))
  }

  if letters.is_empty() { none } else { :credit(letters) }
}

// Reads `[LAST] [LITERAL] OPTION text`, or the same with ANSWER.
fn parse_option(line: Str) -> WrittenOption {
  claim if succeeds { result.has_marks_of(line) }

  var text = line, is_last = false, is_literal = false
  loop {
    invariant has_mark(line, "ANSWER") == has_mark(text, "ANSWER")
    invariant has_mark(line, "LAST") == (is_last or has_mark(text, "LAST"))
    invariant has_mark(line, "LITERAL") == (is_literal or has_mark(text, "LITERAL"))

    (word, rest) = first_word(text)
    match word {
      "LAST" => is_last = true
      "LITERAL" => is_literal = true
      "OPTION" | "ANSWER" => return WrittenOption {
        text: required(rest),
        is_answer: word == "ANSWER",
        is_last,
        is_literal,
      }
      else => fail Problem.unknown_command
    }

    text = rest
  }
}

spec fn WrittenOption.has_marks_of(self, line: [u8]) -> Bool {
  @is_answer == has_mark(line, "ANSWER")
    and @is_last == has_mark(line, "LAST")
    and @is_literal == has_mark(line, "LITERAL")
}

// Whether the line has this word before the option's text. So "OPTION LAST ANSWER" is a wrong
// option that may move.
spec fn has_mark(line: [u8], mark: [u8]) -> Bool {
  decreases line.size

  end = line.find_where(byte => byte == ' ' or byte == '\t') else return line == mark
  word = line[..end]
  word == mark
    or ((word == "LAST".bytes or word == "LITERAL".bytes)
      and has_mark(line[end + 1..].trim_start(), mark))
}
