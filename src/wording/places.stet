// Finds options such as "none of the above", which mean something else if they move.
import unicode

type Role = side | order | noun | determiner | participle | sequel | other

table role_of(word: Str) -> Role {
  "above" or "below"                  => :side
  "preceding" or "previous" or "foregoing" or "aforementioned" or "following" => :order
  "option" or "answer" or "choice" or "statement" or "alternative" => :noun
  "options" or "answers" or "choices" or "statements" or "alternatives" => :noun
  "the" or "of" or "these" or "those" => :determiner
  "all" or "none" or "any" or "both" or "either" or "neither" => :determiner
  "listed" or "given" or "mentioned" or "shown" or "stated" => :participle
  "is" or "are" or "except" or "but" or "only" or "apply" => :sequel
  else                                => :other
}

const amounts: List<Text> = ["all", "none", "both", "neither", "either", "any"]
const directions: List<Text> = ["above", "below", "earlier", "previous", "preceding"]

pub fn depends_on_place(text: Str) -> Bool {
  lower = text.lower_ascii()
  words = unicode
    .split_where(lower, c => not unicode.is_letter(c) and not unicode.is_digit(c))
    .filter(word => not word.is_empty())

  // She may call the options anything, as in "none of the animals listed above".
  if words is [first, ..] and amounts.has(first) and words.any(word => directions.has(word)) {
    return true
  }

  // These count whatever follows them.
  spaced = " {words.join(" ")}"
  if [" the above", " all of above", " none of above"].any(phrase => spaced.contains(phrase)) {
    return true
  }

  roles = words.map(word => role_of(word)).filter(role => role is not :participle)
  for at, role in roles {
    if role is not :side | :order { continue }

    // These are for "the previous answers" and "the options above".
    (before, after) = (roles.get(at - 1), roles.get(at + 1))
    if after is some(:noun) or (role is :side and before is some(:noun)) { return true }

    // This is for "all of the preceding", but not "the preceding year".
    if before is some(:determiner) and after is none | some(:sequel) { return true }
  }

  false
}
