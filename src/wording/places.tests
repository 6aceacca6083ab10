import server/scenarios
import ../main { send, send_last, with_server }
import ../mistake { Mistake }
import ../samples { section_of }
import ../scenes/replies { without_advice }
import ./trial {
  animals, exam_with, expect_as_written, expect_refused, try_answer, try_options, versions_with,
}

test "any way of speaking of the options above or below depends on its place" {
  amount = each("All", "NONE", "Both", "neither", "Any", "Two")
  ending = each("", ".", " are correct", " except B")
  var phrases: List<Text> = ["of above", "of these above", "of those listed below"]
  for place in ["above", "below", "preceding", "previous", "foregoing", "following"] {
    phrases.extend(["of the {place}", "the {place} statements", "{place} answers"])
  }

  for place in ["above", "below", "listed above", "given below"] {
    phrases.extend(["of the options {place}", "the choices {place}", "statements {place}"])
  }

  for phrase in phrases {
    for space in [" ", "  ", "\t", "\u{a0}"] {
      expect depends_on_place("{amount} {phrase}{ending}".replace(" ", space))
    }
  }

  expect depends_on_place("{each("All", "None", "Both")} above{ending}")
}

test "an option that begins with an amount depends on its place, whatever is above or below" {
  expect depends_on_place(
    each(
      "Both above and below",
      "Neither above nor below",
      "All above 50 kg",
      "None below the equator",
      "Any of the animals below",
    )
  )
}

test "other things may be above, below or previous" {
  expect not depends_on_place(
    each(
      "Above",
      "Above the clouds",
      "Bathe above the knee",
      "Temperatures of below zero",
      "The previous year",
      "The following day",
      "A choice following surgery",
      "All of these",
      "Above all",
      "Nearly all above 50 kg",
      "Allies below the equator",
      "Both previously extinct",
    )
  )
}

test "an option that begins with an amount and speaks of those above isn't shuffled"
    with scenarios {
  for text in [
    "None of the animals listed above",
    "All three above",
    "NONE OF THE REASONS GIVEN ABOVE.",
    "All of the earlier options",
    "All of the preceding reasons",
    "Both A and B above",
    "All above 50 kg",
  ] {
    expect_refused(text, "unpinned_above")
  }

  for text in ["Above the clouds", "Ten or above", "The previous year", "All of these"] {
    expect_as_written(text)
  }

  pinned = try_options("{animals}LAST ANSWER None of the animals listed above")
  expect pinned.keys == "DDDD"
  expect pinned.answers() == List.filled(4, Text("None of the animals listed above"))
}

test "a word for an option's place only counts in some phrases" with scenarios {
  for text in ["All of the aforementioned", "None of the previous animals", "Any earlier date"] {
    expect_refused(text, "unpinned_above")
  }

  for text in [
    "All of the foregoing animals",
    "None of the following animals",
    "The earlier options",
    "Each animal listed above",
  ] {
    expect_as_written(text)
  }
}

test "the advice for the previous option says when LAST is right, and what to do otherwise"
    with scenarios {
  outcome = try_answer("The previous option")
  expect outcome.refusal == "unpinned_above line 7"
  expect outcome.advice.contains("LAST") and outcome.advice.contains("@")
}

test "sheets for an option that's refused are marked once it's LITERAL" with scenarios {
  text = "{exam_with("{animals}ANSWER All three above")}SHEET 2 C Bo\nMARK\n"
  with_server(() => {
    expect without_advice(send("a", text))
      == ["OK exam versions 4", "REFUSED section 1 unpinned_above line 7", "MISSING section 1"]
    expect send_last("b", text.replace("ANSWER", "LITERAL ANSWER")).lines()[2]
      == "SCORE version 2 points 1 missed none: Bo"
  })
}

test "none of the above has to be pinned" {
  start = "QUESTION 1 q\nANSWER x\n"
  expect section_of("{start}OPTION None of the Above".lines()) fails Mistake {
    line: 3,
    problem: :unpinned_above,
  }

  expect section_of("{start}LAST OPTION None of the above".lines()).questions()[0].movable == 1
  expect section_of("{start}LITERAL OPTION The above map".lines()).questions()[0].movable == 2
}

test "other ways to say all of the above have to be pinned too" {
  text = each("All of the options above", "None of the preceding", "All of the\u{a0}above")
  expect section_of(["QUESTION 1 q", "OPTION x", "ANSWER {text}"]) fails Mistake {
    line: 3,
    problem: :unpinned_above,
  }
}

test "the end of a word isn't taken for the start of the above" {
  expect section_of(["QUESTION 1 q", "OPTION x", "ANSWER Breathe above water"]).question_count()
    == 1
}

test "an option that's about all of those above it is never printed above any of them"
    with scenarios {
  amount = each("All", "NONE", "both", "Neither", "Either", "(Any)")
  things = each("three", "animals", "REASONS", "four-legged ones", "bêtes")
  for phrase in [
    "% above",
    "of the % listed Above.",
    "of the % (see above) are mammals",
    "of the earlier %",
    "PREVIOUS %",
    "of the\u{a0}preceding %",
    "of the % that came earlier",
  ] {
    option = "{amount} {phrase.replace("%", things)}"
    expect versions_with(["OPTION {option}"]).all(printed => printed[3] == option)
    expect versions_with(["LAST OPTION {option}"]).map(printed => printed[3])
      == List.filled(8, option)
  }
}

test "each of the three rules catches a wording that the other two miss" {
  for (text, caught) in [
    ("none of the animals listed above", [true, false, false]),
    ("two of the above animals", [false, true, false]),
    ("the abovementioned", [false, true, false]),
    ("two of the foregoing", [false, false, true]),
  ] {
    words = text.words().list()
    roles = words.map(word => role_of(word))
    expect [has_amount_and_direction(roles), has_stock_phrase(words), points_at_options(roles)]
      == caught
  }
}
