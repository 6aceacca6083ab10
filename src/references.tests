// Shows each letter that was taken as a reference as a Z.
fn found_in(text: Str) -> Text {
  wording = read(text)
  wording.with_letters(wording.letters.map(_ => Letter(25)))
}

test "a letter after @ is a reference, and the rest is left alone" {
  expect found_in("Vitamin A, as in @B (or @c)") == "Vitamin A, as in Z (or Z)"
  expect found_in("«@A» y también @C") == "«Z» y también Z"
  expect found_in("@Override or ann@bé.org @") == "@Override or ann@bé.org @"
}
