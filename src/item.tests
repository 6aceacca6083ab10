import ./samples { section_of }

// Every order of the options that 200 shuffles give.
fn orders(lines: [Str], key: Letter) -> List<Text> {
  question = section_of(["QUESTION 1 q"] + lines).questions()[0]
  var rng = random.new(1), seen = Set<Text>()
  for _ in 0..200 {
    item = Item(question, key, edit rng)
    seen.add(List.filled_by(lines.size, letter => item.option(letter)).join(""))
  }

  seen.keys().sorted()
}

test "the other options take every order around the answer and the pinned ones" {
  lines: List<Str> = [
    "ANSWER !", "OPTION a", "OPTION b", "OPTION c", "LAST OPTION y", "LAST OPTION z",
  ]
  expect orders(lines, 2) == ["ab!cyz", "ac!byz", "ba!cyz", "bc!ayz", "ca!byz", "cb!ayz"]
}

test "a pinned answer stays where it is" {
  expect orders(["OPTION a", "OPTION b", "LAST ANSWER !", "LAST OPTION z"], 2) == ["ab!z", "ba!z"]
  expect orders(["LAST ANSWER T", "LAST OPTION F"], 0) == ["TF"]
}

test "a reference follows the option that it names, unless it's LITERAL" {
  lines: List<Str> = [
    "ANSWER x;",
    "OPTION y;",
    "LAST OPTION @A then @B;",
    "LAST OPTION not @C;",
    "LITERAL LAST OPTION @A",
  ]
  expect orders(lines, 0) == ["x;y;A then B;not C;@A"]
  expect orders(lines, 1) == ["y;x;B then A;not C;@A"]
}

test "a list of letters is put back in alphabetical order" {
  lines: List<Str> = [
    "ANSWER x;",
    "OPTION y;",
    "LAST OPTION both A and B;",
    "LAST OPTION A but not B",
  ]
  expect orders(lines, 1) == ["y;x;both A and B;B but not A"]
}

test "letters aren't sorted where that would change what an option says" {
  lines: List<Str> = [
    "ANSWER x;",
    "OPTION y;",
    "OPTION z;",
    "LAST OPTION (A, B) or C;",
    "LAST OPTION A, and B is false",
  ]
  expect orders(lines, 2)
    == ["y;z;x;(C, A) or B;C, and A is false", "z;y;x;(C, B) or A;C, and B is false"]
}

test "a letter stays with the words that share its parentheses" {
  lines: List<Str> = ["ANSWER x;", "OPTION y;", "LAST OPTION A or (B is false)"]
  expect orders(lines, 1) == ["y;x;B or (A is false)"]
}
