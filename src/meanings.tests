// Puts wordings together whose meaning is known, and reads the papers as a student would. Each
// has to mean on every version what it did where she wrote it, unless it's refused.
import unicode
import ./exam
import ./samples { papers_of, section_of }

const animals: List<Text> = ["Whale", "Shark", "Bat"]

// Asks a question with the animals and then these option lines. Returns the options on each of
// eight versions, or no versions if it's refused.
fn versions_with(options: [Text]) -> List<List<Text>> {
  text = "QUESTION 1 Which?\nANSWER {animals.join("\nOPTION ")}\n{options.join("\n")}"
  section = section_of(text.lines()) catch _ { return [] }
  papers_of([section], 1, 8).map(dealt => {
    item = dealt.parts[0].blocks[0].items[0]
    List.filled_by(item.order.size, letter => item.option(letter))
  })
}

test "an option that's about all of those above it is never printed above any of them" {
  amount = each("All", "NONE", "both", "Neither", "Either", "(Any)")
  things = each("three", "animals", "REASONS", "four-legged ones", "bêtes")
  for phrase in [
    "% above",
    "of the % listed Above.",
    "of the % (see above) are mammals",
    "of the earlier %",
    "PREVIOUS %",
    "of the\u{a0}preceding %",
    "of the % that came earlier",
  ] {
    option = "{amount} {phrase.replace("%", things)}"
    expect versions_with(["OPTION {option}"]).all(printed => printed[3] == option)
    expect versions_with(["LAST OPTION {option}"]).map(printed => printed[3])
      == List.filled(8, option)
  }
}

// The letter that this animal has on a version.
fn letter_of(animal: Str, printed: [Text]) -> Char {
  exam.format_letter(printed.find_where(option => option == animal) else panic("no {animal}"))
}

// Letters of several scripts and cases, and accents that are characters of their own.
const foreign: List<Text> = [
  "と",
  "ー",
  "和",
  "와",
  "\u{1112}\u{1161}",
  "ก",
  "ท\u{e35}",
  "क\u{93e}",
  "و",
  "ו",
  "Я",
  "ß",
  "é",
  "e\u{301}",
  "e\u{323}\u{302}",
  "𠮷",
]

test "a marked letter follows its option, whatever script it touches" {
  word = each(foreign)
  for frame in ["%#", "#%", "#%#", "(%)#", "#(%)", "# % #", "%、#", "#。%#"] {
    written = frame.replace("#", word)
    for mark in ["@B", "@b"] {
      versions = versions_with(["OPTION {written.replace("%", mark)}"])
      for printed in versions {
        // With a plain letter after it, it's the start of a word such as @Override.
        wanted = if written.contains("%e") { Text(mark) } else { "{letter_of("Shark", printed)}" }
        expect printed.has(written.replace("%", wanted))
      }

      if frame == "# % #" { expect versions.size == 8 }
    }
  }
}

test "an address is never changed, whatever its name ends with" {
  address =
    "jos{each(foreign + ["e", "2"])}@{each("b.com", "C.org", "bé.fr", "gmail.com", "x.org")}"
  expect versions_with(["OPTION {address}"]).all(printed => printed.has(address))
}

// Puts the animals' letters on this version in place of %W, %S and %B.
fn with_letters(pattern: Str, printed: [Text]) -> Text {
  var text = Text(pattern)
  for animal in animals {
    text = text.replace("%{animal[..1]}", "{letter_of(animal, printed)}")
  }

  text
}

test "of two statements, each is about the same options on every version" {
  start = each("The answer is", "the right choices ARE", "Correct is option")
  ending = each("is wrong", "ARE false.", "is not", "only is incorrect", "(is false)")
  for joint in [" and ", " or ", " & ", ", and ", " but ", "; ", ", "] {
    for (first, second) in [("%W", "%S"), ("(%B)", "(%W)"), ("%S, %B", "%W"), ("%W", "%B or %S")] {
      pattern = "{start} {first}{joint}{second} {ending}"
      plain = versions_with(["OPTION {with_letters(pattern, animals)}"])
      marked = versions_with(["OPTION {with_letters(pattern.replace("%", "@%"), animals)}"])
      expect marked.size == 8
      expect (plain + marked).all(printed => printed.has(with_letters(pattern, printed)))
    }
  }
}

// What a student makes of an option, who doesn't go by its case, spacing or punctuation.
fn as_read(option: Str) -> List<Char> {
  option.lower_ascii().char_list().filter(c => c is 'a'..='z')
}

test "options that name the same animals in different orders are never printed alike" {
  frame = each("1, 2 and 3", "either 1, 2, or 3", "1, 2 & 3 are true", "1 but not 2 or 3")
  pin = each("", "LAST ")
  styles = ["%", "@%", "(%)", " '@%' "]
  for first_style in styles {
    for second_style in styles {
      for order in ["ACB", "bac", "CBA", "bca"] {
        first = "{pin}OPTION {fill_in(frame, first_style, "ABC")}"
        second = "{pin}OPTION {fill_in(frame.upper_ascii(), second_style, order)}."
        versions = versions_with([first, "{pin}OPTION Dog", second])
        expect versions.all(printed => Set.of(printed.map(as_read)).size == printed.size)
        if first_style.has('@') and second_style.has('@') { expect versions.size == 8 }
      }
    }
  }
}

// Writes each of the letters in this style, in place of its number.
fn fill_in(frame: Str, style: Str, letters: Str) -> Text {
  var text = Text(frame)
  for at in 0..letters.size {
    text = text.replace("{at + 1}", style.replace("%", letters[at..at + 1]))
  }

  text
}

// Words, tildes, minus signs and hyphens, and every character that Unicode calls a dash.
fn range_signs() -> List<Text> {
  var signs: List<Text> = ["through", "up through", "Till", "UNTIL", "to", "---", "——", "~~"]
  signs.extend("~˜˷∼∽～➖˗⁒⁃ーｰ\u{ad}".char_list().map(sign => "{sign}"))
  dashes = unicode.property_ranges("Dash") else panic("no dashes")
  for ends in dashes.chunks(2) {
    for code in ends[0]..=ends[1] {
      signs.push("{Char.of(u32(code)) else panic("not a character")}")
    }
  }

  signs
}

// Whether the option that begins with "From" runs over the three animals and nothing else.
fn spans_the_animals(printed: [Text]) -> Bool {
  range = printed.first_where(option => option.starts_with("From")) else panic("no range")
  words = unicode.split_where(range, c => c is not 'A'..='Z' | 'a'..='z')
  [first, last] = words.filter(word => word.size == 1).filter_map(word => "ABCD".find_bytes(word))
    else return false
  first < last and printed[first..last + 1].sorted() == animals.sorted()
}

test "a marked range covers the same options on every version" {
  frame = each("From @A % @C", "From (@a) % (@c)", "From option @A % option @C", "From @A % C")
  for sign in range_signs() {
    expect versions_with(["OPTION {frame.replace("%", sign)}"]).all(spans_the_animals)
  }
}

test "the ends of an unmarked range are never moved" {
  frame = each("All of A%C", "(a)%(c) are correct", "Options A%C", "Not B, but A%C only")
  for sign in range_signs() + ["..", "...", ". .", ". . . .", "…"] {
    for option in [frame.replace("%", sign), frame.replace("%", " {sign} ")] {
      expect versions_with(["OPTION {option}"]).all(printed => printed.has(option))
    }
  }
}
