import ./samples { exam_of, plain_section }

fn orders(dealt: Paper) -> List<List<Size>> {
  dealt.parts.map(part => part.items().map(item => item.question.number))
}

test "each version, section and seed gives another order" {
  sections = [plain_section(12), plain_section(12)]
  var seen = Set<List<Size>>()
  for seed in [u64(1), 2] {
    for version in 1..=4 { seen.extend(orders(deal(exam_of(sections, seed), version))) }
  }

  expect seen.size == 16
}

test "a change to one section doesn't reorder another's questions" (seed: u64) {
  before = deal(exam_of([plain_section(5), plain_section(9)], seed), 1)
  after = deal(exam_of([plain_section(6), plain_section(9)], seed), 1)
  expect orders(before)[1] == orders(after)[1]
}
