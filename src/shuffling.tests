// Compares the shuffle with a search through every order of a small section's questions.
import ./mistake { Mistake }
import ./samples { section_of }

type Start = nothing | passage | no_passage

// `passage` is the number of its passage's first question.
data Planned { number: Size, passage: Size?, is_last: Bool }

fn orders_of(questions: [Planned]) -> List<List<Planned>> {
  if questions.is_empty() { return [[]] }
  questions.flat_map(first => {
    orders_of(questions.filter(other => other != first)).map(rest => [first] + rest)
  })
}

// Rules 4 and 11 of NOTES.md.
fn is_allowed(order: [Planned], written: [Planned]) -> Bool {
  passages = order.map(question => question.passage)
  order.ends_with(written.filter(question => question.is_last)) and passages.all(passage => {
    first = passages.find(passage) else panic("it's there")
    passage is none
      or passages[first..first + passages.count(other => other == passage)].all(
        other => other == passage
      )
  })
}

test "a section gets every order that the rules allow, and is refused just when there's none" {
  var text = "", written = List<Planned>(), passage: Size? = none
  for number in 1..=each(1, 2, 3, 4) {
    start = each(Start.all)
    if start is :passage {
      text.add("PASSAGE p\n")
      passage = number
    } else if start is :no_passage and passage is not none {
      text.add("END PASSAGE\n")
      passage = none
    }

    is_last = each(false, true)
    text.add("{if is_last { "LAST " } else { "" }}QUESTION 1 q\nANSWER x\nOPTION y\n")
    written.push(Planned { number, passage, is_last })
  }

  allowed = orders_of(written).filter(order => is_allowed(order, written))
  if allowed.is_empty() {
    expect section_of(text.lines()) fails Mistake { problem: :split_passage, .. }
    return
  }

  section = section_of(text.lines())
  var rng = random.new(1), seen = Set<List<Size>>()
  for _ in 0..20 * allowed.size {
    seen.add(shuffle(section, edit rng).questions().map(question => question.number))
  }

  expect seen == Set.of(allowed.map(order => order.map(question => question.number)))
}
