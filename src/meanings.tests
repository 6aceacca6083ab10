// Puts wordings together whose meaning is known, and reads the papers as a student would. Each
// has to mean on every version what it did where she wrote it, unless it's refused.
import ./samples { papers_of, section_of }

const animals: List<Text> = ["OPTION Whale", "OPTION Shark", "ANSWER Bat"]

// Returns the options on each of eight versions, or no versions if the question is refused.
fn versions_with(options: [Text]) -> List<List<Text>> {
  lines = ["QUESTION 1 Which?"] + animals + options
  section = section_of(lines.map(line => line[..])) catch _ { return [] }
  papers_of([section], 1, 8).map(dealt => {
    item = dealt.parts[0].blocks[0].items[0]
    List.filled_by(item.order.size, letter => item.option(letter))
  })
}

test "an option that's about all of those above it is never printed above any of them" {
  amount = each("All", "NONE", "both", "Neither", "Either", "(Any)")
  things = each("three", "animals", "REASONS", "four-legged ones", "bêtes")
  for phrase in [
    "% above",
    "of the % listed Above.",
    "of the % (see above) are mammals",
    "of the earlier %",
    "PREVIOUS %",
    "of the\u{a0}preceding %",
    "of the % that came earlier",
  ] {
    option = "{amount} {phrase.replace("%", things)}"
    expect versions_with(["OPTION {option}"]).all(printed => printed[3] == option)
    expect versions_with(["LAST OPTION {option}"]).map(printed => printed[3])
      == List.filled(8, option)
  }
}
