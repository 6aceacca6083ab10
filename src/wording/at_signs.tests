import server/scenarios
import ./spellings { found_in }
import ./trial { expect_as_written, expect_kept, expect_refused, try_answer }

test "an @ that touches an accent or a letter outside A to Z is refused" with scenarios {
  for text in [
    "@Aと@Cの両方",
    "@A和@C都对",
    "@A와 @C",
    "选项@A",
    "josé@b.com",
    "jose\u{301}@b.com",
  ] {
    expect_refused(text, "unclear_reference")
    advice = try_answer(text).advice
    expect advice.contains("put spaces around the @ and its letter") and advice.contains("LITERAL")
  }

  expect try_answer("@A と @C の両方").answers()[0] == "D と B の両方"
  expect_kept("a@b.com")
  for text in ["ann@bé.org", "josé@gmail.com", "jose\u{301}@gmail.com", "@Override", "@Xと@Y"] {
    expect_as_written(text)
  }
}

test "an @ that touches a plain letter or a digit isn't a mark, and nor is a full-width one"
    with scenarios {
  expect_as_written(each("2@Aと", "@A２", "@Aand"))
  expect_kept("＠A")
}

test "a letter after @ is a reference, and the rest is left alone" {
  expect found_in("Vitamin A, as in @B (or @c)") == "Vitamin A, as in Z (or Z)"
  expect found_in("«@A» y también @C") == "«Z» y también Z"
  expect found_in("@Override or ann@bé.org @") == "@Override or ann@bé.org @"
}

test "an @ in an address or a formula isn't a mark" {
  text = each("a@b.com", "A@B")
  expect found_in(text) == text
}
