// Picks the server's replies apart, for the tests that read them.

// Returns a reply's lines, each without its advice or anything else that follows a colon.
pub fn without_advice(reply: Str) -> List<Text> { reply.lines().map(line => Text(line.cut(':').0)) }

// Returns all that comes before the papers.
pub fn receipts_in(reply: Str) -> Text { reply.cut_text("VERSION ").0 }

// Returns the text of each version, from its number on.
pub fn versions_in(reply: Str) -> List<Text> {
  reply.split_text("VERSION ")[1..].map(printed => Text(printed))
}

pub data KeyLine { letter: Text, origin: Text }

// Returns the KEY lines of one version, or of a whole reply.
pub fn keys_in(printed: Str) -> List<KeyLine> {
  printed.lines().filter_map(line => {
    ["KEY", _, letter, origin] = line.words().list() else return none
    KeyLine { letter, origin }
  })
}

pub fn letters_of(keys: [KeyLine]) -> Text { keys.map(key => key.letter).join("") }

pub fn origins_of(keys: [KeyLine]) -> Text { keys.map(key => key.origin).join(" ") }
