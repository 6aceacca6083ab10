// Checks the server's reply to a worded exam against the rules in NOTES.md as a teacher would, from
// its text alone. It calls none of the server's code.
import ./plans { Asked, Sample, Written, alphabet, points_of }

// Spells out what an option says, with each letter replaced by the option that stands there.
fn Asked.meaning(self, at: Size) -> Text {
  var words = @options[at].words().map(word => {
    if alphabet.find_bytes(word) is some(named) { "({@meaning(named)})" } else { Text(word) }
  })

  if words[0] == "both" { words.sort() }
  words.join(" ")
}

fn Asked.meanings(self) -> List<Text> { List.filled_by(@options.size, at => @meaning(at)) }

data Printed { questions: List<Asked> = [], keys: List<Size> = [], total: Text = "" }

// Also checks the numbering, and that a passage's questions come right after it.
fn read_version(lines: [Str]) -> Printed {
  var printed = Printed {}, section = "", passage = List<Text>(), passage_end = 0
  var is_in_passage = false
  for line in lines {
    next = printed.questions.size + 1
    match line.words().list() {
      ["SECTION", number, title] if title == "s{number}" and next > passage_end => section = title
      ["PASSAGE", range, text] if next > passage_end => {
        passage = [text]
        is_in_passage = true
        passage_end = range.strip_prefix("{next}-")?.to_int() else panic("a misplaced passage")
      }
      ["QUESTION", number, points, origin] if number == "{next}" => {
        shared: List<Text>? = if next <= passage_end { passage } else { none }
        is_in_passage = false
        printed.questions.push(Asked {
          text: [origin],
          section,
          passage: shared,
          points,
          options: [],
        })
      }
      ["MORE", ..] if is_in_passage => passage.push(line.cut(' ').1 else "")
      ["MORE", ..] if printed.questions[next - 2].options.is_empty() => {
        printed.questions[next - 2].text.push(line.cut(' ').1 else "")
      }
      ["OPTION", letter, ..] => {
        edit options = printed.questions[next - 2].options
        expect alphabet.find_bytes(letter) == options.size
        options.push(line.words_n(3)[2])
      }
      ["KEY", number, letter, origin] if number == "{printed.keys.size + 1}" => {
        expect printed.questions[printed.keys.size].text[0] == origin
        printed.keys.push(alphabet.find_bytes(letter) else panic("not a letter"))
      }
      ["TOTAL", total] if next > passage_end => printed.total = total
      else => panic("an unexpected line: {line}")
    }
  }

  printed
}

pub fn check(sample: Sample, reply: Str) {
  papers = (reply.strip_suffix("DONE\n") else panic("no papers: {reply}")).split_text("VERSION ")
  receipts = papers[0].lines().map(line => {
    Text(if line.starts_with("REFUSED") { line.cut_text(" line ").0 } else { line })
  })

  expect receipts == sample.receipts
  expect papers.size == 1 + sample.versions
  passages = Set.of(sample.questions.filter_map(wanted => wanted.asked.passage))
  for index, text in papers[1..] {
    expect text.lines()[0] == "{index + 1} Sample"
    printed = read_version(text.lines()[1..])
    expect printed.total == points_of(sample.questions.sum(wanted => Int(wanted.worth)))
    expect printed.questions.map(found => found.section)
      == sample.questions.map(wanted => wanted.asked.section)
    expect text.count("PASSAGE") == passages.size
    for wanted in sample.questions {
      at = printed.questions.find_where(found => found.text[0] == wanted.asked.text[0])
        else panic("{wanted.asked.text[0]} is missing")
      check_question(wanted, printed.questions[at], printed.keys[at])
    }

    for section in Set.of(sample.questions.map(wanted => wanted.asked.section)) {
      ending = sample.questions.filter(wanted => wanted.is_last and wanted.asked.section == section)
      expect printed.questions
        .filter(found => found.section == section)
        .map(found => found.text[0])
        .ends_with(ending.map(wanted => wanted.asked.text[0]))
    }
  }
}

fn check_question(wanted: Written, found: Asked, key: Size) {
  expect Asked { ..found, options: wanted.asked.options } == wanted.asked
  expect found.meaning(key) == wanted.asked.meaning(wanted.answer)
  expect found.meanings().sorted() == wanted.asked.meanings().sorted()
  expect found.meanings().last_items(wanted.pinned)
    == wanted.asked.meanings().last_items(wanted.pinned)
}
