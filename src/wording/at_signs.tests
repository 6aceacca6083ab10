import server/scenarios
import ./spellings { found_in }
import ./trial {
  expect_as_written, expect_kept, expect_refused, letter_of, try_answer, versions_with,
}

test "an @ that touches an accent or a letter outside A to Z is refused" with scenarios {
  for text in [
    "@Aと@Cの両方",
    "@A和@C都对",
    "@A와 @C",
    "选项@A",
    "josé@b.com",
    "jose\u{301}@b.com",
  ] {
    expect_refused(text, "unclear_reference")
    advice = try_answer(text).advice
    expect advice.contains("put spaces around the @ and its letter") and advice.contains("LITERAL")
  }

  expect try_answer("@A と @C の両方").answers()[0] == "D と B の両方"
  expect_kept("a@b.com")
  for text in ["ann@bé.org", "josé@gmail.com", "jose\u{301}@gmail.com", "@Override", "@Xと@Y"] {
    expect_as_written(text)
  }
}

test "an @ that touches a plain letter or a digit isn't a mark, and nor is a full-width one"
    with scenarios {
  expect_as_written(each("2@Aと", "@A２", "@Aand"))
  expect_kept("＠A")
}

test "a letter after @ is a reference, and the rest is left alone" {
  expect found_in("Vitamin A, as in @B (or @c)") == "Vitamin A, as in Z (or Z)"
  expect found_in("«@A» y también @C") == "«Z» y también Z"
  expect found_in("@Override or ann@bé.org @") == "@Override or ann@bé.org @"
}

test "an @ in an address or a formula isn't a mark" {
  text = each("a@b.com", "A@B")
  expect found_in(text) == text
}

// Letters of several scripts and cases, and accents that are characters of their own.
const foreign: List<Text> = [
  "と",
  "ー",
  "和",
  "와",
  "\u{1112}\u{1161}",
  "ก",
  "ท\u{e35}",
  "क\u{93e}",
  "و",
  "ו",
  "Я",
  "ß",
  "é",
  "e\u{301}",
  "e\u{323}\u{302}",
  "𠮷",
]

test "a marked letter follows its option, whatever script it touches" with scenarios {
  word = each(foreign)
  for frame in ["%#", "#%", "#%#", "(%)#", "#(%)", "# % #", "%、#", "#。%#"] {
    written = frame.replace("#", word)
    for mark in ["@B", "@b"] {
      versions = versions_with(["OPTION {written.replace("%", mark)}"])
      for printed in versions {
        // With a plain letter after it, it's the start of a word such as @Override.
        wanted = if written.contains("%e") { Text(mark) } else { "{letter_of("Shark", printed)}" }
        expect printed.has(written.replace("%", wanted))
      }

      if frame == "# % #" { expect versions.size == 8 }
    }
  }
}

test "an address is never changed, whatever its name ends with" with scenarios {
  address =
    "jos{each(foreign + ["e", "2"])}@{each("b.com", "C.org", "bé.fr", "gmail.com", "x.org")}"
  expect versions_with(["OPTION {address}"]).all(printed => printed.has(address))
}
