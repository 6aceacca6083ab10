// LAST keeps the same options above, but not their order. So it spoils a key if she takes it on
// trust for an option that means only some of them.
test "any advice that offers LAST says when that's right, and what to do otherwise" {
  advice = each(Problem.all).advice
  if advice.replace("that's marked LAST", "").contains("LAST") {
    expect advice.contains("only right if you mean all of the options above")
    expect advice.contains("otherwise name them by letter with @")
  }
}

// LITERAL keeps an option's words while those that it names move.
test "any advice that offers LITERAL says how to keep a reference, or that there must be none" {
  advice = each(Problem.all).advice
  if advice.contains("LITERAL") {
    expect advice.contains("@") or advice.contains("if it names none")
  }
}
