import ./samples { plain_section, section_of }

fn choose_alone(questions: [Question], seed: u64) -> List<Letter> {
  var spreader = Spreader([]), rng = random.new(seed)
  spreader.choose(questions, edit rng)
}

fn is_even(keys: [Letter], letters: Size) -> Bool {
  counts = List.filled_by(letters, letter => keys.count(key => key == letter)).sorted()
  counts[letters - 1] - counts[0] <= 1
}

type QuestionCount = Int where 1 <= it <= 12
type OptionCount = Int where 2 <= it <= 6

test "like questions use each letter equally, to within one" (
  sizes: List<QuestionCount>,
  options: OptionCount,
  seed: u64,
) {
  var spreader = Spreader([]), rng = random.new(seed), whole = List<Letter>()
  for size in sizes {
    keys = spreader.choose(plain_section(size, options).questions(), edit rng)
    whole.extend(keys)
    expect is_even(keys, options) and is_even(whole, options)
  }
}

test "other questions make up for pinned answers and for true or false" (seed: u64) {
  pinned = "QUESTION 1 q\nOPTION a\nOPTION b\nOPTION c\nLAST ANSWER d\n"
  questions = plain_section(3).questions()
    + plain_section(6, 2).questions()
    + section_of(pinned.repeat(3).lines()).questions()
  keys = choose_alone(questions, seed)
  expect keys[..3] == [2, 2, 2] and keys[9..] == [3, 3, 3] and is_even(keys, 4)
}

test "three answers in a row don't give away the fourth" {
  keys = choose_alone(plain_section(400).questions(), 1)

  // By chance, about 9 of the 100 runs have all four letters.
  expect keys.chunks(4).filter(run => is_even(run, 4)).size < 20
}

test "a tie goes to a letter that earlier versions don't have at that number" (seed: u64) {
  earlier: List<List<Letter>> = [[0, 1], [1, 2], [3, 0]]
  var spreader = Spreader(earlier), rng = random.new(seed)
  expect spreader.choose(plain_section(1).questions(), edit rng) == [2]
  expect spreader.choose(plain_section(1).questions(), edit rng) == [3]
}
