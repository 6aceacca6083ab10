import server/scenarios
import ./trial { expect_as_written, expect_kept, expect_refused, try_answer }

test "an @ that touches an accent or a letter outside A to Z is refused" with scenarios {
  for text in [
    "@Aと@Cの両方",
    "@A和@C都对",
    "@A와 @C",
    "选项@A",
    "josé@b.com",
    "jose\u{301}@b.com",
  ] {
    expect_refused(text, "unclear_reference")
    advice = try_answer(text).advice
    expect advice.contains("put spaces around the @ and its letter") and advice.contains("LITERAL")
  }

  expect try_answer("@A と @C の両方").answers()[0] == "D と B の両方"
  expect_kept("a@b.com")
  for text in ["ann@bé.org", "josé@gmail.com", "jose\u{301}@gmail.com", "@Override", "@Xと@Y"] {
    expect_as_written(text)
  }
}

test "an @ that touches a plain letter or a digit isn't a mark, and nor is a full-width one"
    with scenarios {
  expect_as_written(each("2@Aと", "@A２", "@Aand"))
  expect_kept("＠A")
}
