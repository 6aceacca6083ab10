test "any way of speaking of the options above or below depends on its place" {
  amount = each("All", "NONE", "Both", "neither", "Any", "Two")
  ending = each("", ".", " are correct", " except B")
  var phrases: List<Text> = ["of above", "of these above", "of those listed below"]
  for place in ["above", "below", "preceding", "previous", "foregoing", "following"] {
    phrases.extend(["of the {place}", "the {place} statements", "{place} answers"])
  }

  for place in ["above", "below", "listed above", "given below"] {
    phrases.extend(["of the options {place}", "the choices {place}", "statements {place}"])
  }

  for phrase in phrases {
    for space in [" ", "  ", "\t", "\u{a0}"] {
      expect depends_on_place("{amount} {phrase}{ending}".replace(" ", space))
    }
  }

  expect depends_on_place("{each("All", "None", "Both")} above{ending}")
}

test "an option that begins with an amount depends on its place, whatever is above or below" {
  expect depends_on_place(
    each(
      "Both above and below",
      "Neither above nor below",
      "All above 50 kg",
      "None below the equator",
      "Any of the animals below",
    )
  )
}

test "other things may be above, below or previous" {
  expect not depends_on_place(
    each(
      "Above",
      "Above the clouds",
      "Bathe above the knee",
      "Temperatures of below zero",
      "The previous year",
      "The following day",
      "A choice following surgery",
      "All of these",
      "Above all",
      "Nearly all above 50 kg",
      "Allies below the equator",
      "Both previously extinct",
    )
  )
}
