// Sends options that are put together from awkward pieces, and works out the CHECK line that each
// should get from its characters and its papers alone. It shares no rule with the server's code.
import ../samples { papers_of }
import ../session { Session }

table Piece    | text: Str {
  capital_a    | "A"
  small_a      | "a"
  capital_b    | "B"
  small_c      | "c"
  capital_e    | "E"
  small_z      | "z"
  mark         | "@"
  marked_b     | "@B"
  space        | " "
  fixed_space  | "\u{a0}"
  joiner       | " and "
  qualifier    | " only"
  word         | "vitamin "
  parenthesis  | ")"
  dash         | "-"
  digit        | "2"
  arabic_digit | "٣"
  cyrillic     | "я"
  accented     | "é"
  accent_apart | "e\u{301}"
  emoji        | "\u{2764}\u{fe0f}"
}

type Pieces = List<Piece> where it.size <= 8
type OptionCount = Int where 3 <= it <= 26

test "any three pieces get the CHECK line that they should" {
  first = each(Piece.all)
  for second in Piece.all {
    for third in Piece.all { try_answer([first, second, third], 6) }
  }
}

test "so do more pieces, among any number of options" (pieces: Pieces, count: OptionCount) {
  try_answer(pieces, count)
}

// The answer is the last of `count` options. If it's refused, that has to be all that she's told,
// and she's told to add spaces just when an @ needs them.
fn try_answer(pieces: [Piece], count: OptionCount) {
  text = Text(pieces.map(piece => piece.text).join("").trim())
  options = "OPTION whale\n".repeat(count - 1)
  var current = Session(), replies = List<Text>(), printed = List<Text>()
  sent = "EXAM 1 1 T\nSECTION s\nQUESTION 1 Which?\n{options}ANSWER {text}\nEND SECTION\nFINISH"
  for line in sent.lines() {
    match current.receive(line) {
      :silence => {}
      :reply(reply) => replies.push(reply)
      :finished(job) => for dealt in papers_of(job.exam.sections, 1, 8) {
        item = dealt.parts[0].blocks[0].items[0]
        printed.push(item.option(item.key))
      }
    }
  }

  written = text.char_list()
  expect replies[1].contains("put spaces around")
    == places_in(written).any(at => needs_spaces(written, at, count))
  if printed.is_empty() {
    expect replies[1].starts_with("REFUSED") and replies[1].lines().size == 1
    return
  }

  start = "CHECK section 1 line {3 + count}"
  warning = if printed.any(option => changes_unmarked(written, option.char_list())) {
    "{start} rewritten: {text}\n"
  } else if places_in(written).any(at => could_name_option(written, at, count)) {
    "{start} kept: {text}\n"
  } else {
    ""
  }

  expect replies[1] == "{warning}OK section 1 questions 1 points 1\n"
}

// Whether the paper differs from what she wrote anywhere but at her marks.
fn changes_unmarked(written: [Char], printed: [Char]) -> Bool {
  places = places_in(written).filter(at => not is_marked(written, at + 1))
  if places.size != printed.size { return true }

  for index, at in places {
    if printed[index] != written[at] and not is_marked(written, at) { return true }
  }

  false
}

fn could_name_option(written: [Char], at: Int, count: OptionCount) -> Bool {
  letter = written[at].lower_ascii()
  "abcdefghijklmnopqrstuvwxyz"[..count].char_list().has(letter)
    and not is_marked(written, at)
    and not is_letter_or_digit(written.get(at - 1))
    and not is_letter_or_digit(written.get(at + 1))
    and not (letter == 'a' and written.get(at + 1) is some(' ' | '\u{a0}'))
}

fn needs_spaces(written: [Char], at: Int, count: OptionCount) -> Bool {
  sides = [written.get(at - 2), written.get(at + 1)]
  written.get(at - 1) is some('@')
    and "abcdefghijklmnopqrstuvwxyz"[..count].char_list().has(written[at].lower_ascii())
    and sides.any(side => side is some('я' | 'é' | '\u{301}'))
    and not sides.any(side => side is some('A'..='Z' | 'a'..='z' | '2'))
}

fn is_marked(written: [Char], at: Int) -> Bool {
  written.get(at) is some('A'..='Z' | 'a'..='z')
    and written.get(at - 1) is some('@')
    and not is_letter_or_digit(written.get(at - 2))
    and not is_letter_or_digit(written.get(at + 1))
}

// To her, an accent is part of its letter, however her keyboard sends it.
fn is_letter_or_digit(c: Char?) -> Bool {
  c is some('A'..='Z' | 'a'..='z' | '2' | '٣' | 'я' | 'é' | '\u{301}')
}

fn places_in(written: [Char]) -> List<Int> { List.filled_by(written.size, at => at) }
