import ./samples { papers_of, plain_section }

fn orders(dealt: Paper) -> List<List<Size>> {
  dealt.parts.map(
    part => part.blocks.flat_map(block => block.items.map(item => item.question.number))
  )
}

test "each version, section and seed gives another order" {
  sections = [plain_section(12), plain_section(12)]
  var seen = Set<List<Size>>()
  for seed in [u64(1), 2] {
    for dealt in papers_of(sections, seed) { seen.extend(orders(dealt)) }
  }

  expect seen.size == 16
}

test "a change to one section doesn't reorder another's questions" (seed: u64) {
  before = papers_of([plain_section(5), plain_section(9)], seed)[0]
  after = papers_of([plain_section(6), plain_section(9)], seed)[0]
  expect orders(before)[1] == orders(after)[1]
}

test "a lone question's answer is at another letter on each of four versions" (seed: u64) {
  keys = papers_of([plain_section(1)], seed).flat_map(dealt => dealt.key())
  expect keys.sorted() == [0, 1, 2, 3]
}

test "asking for more versions leaves the first ones as they were" (seed: u64) {
  sections = [plain_section(6)]
  expect papers_of(sections, seed, 5)[..4] == papers_of(sections, seed, 4)
}
