// Finds options such as "none of the above", which mean something else if they move. A word such as
// "above" proves nothing alone, as in "above the clouds", so each of three rules looks for it in
// one kind of phrase. Each rule catches wordings that the other two miss.
import unicode
import ./tokens { is_in_word }

// The first four are directions. They differ in the rules that they count for, and widening any
// would refuse options that are accepted today, such as "none of the following animals".
type Role =
  | side
  | order
  | formal_order
  | time
  | amount
  | determiner
  | noun
  | participle
  | sequel  // a word that may follow "the preceding" when that means the options
  | other

table role_of(word: Str) -> Role {
  "above" or "below"                  => :side
  "preceding" or "previous"           => :order
  "foregoing" or "aforementioned" or "following" => :formal_order
  "earlier"                           => :time
  "all" or "none" or "any" or "both" or "either" or "neither" => :amount
  "the" or "of" or "these" or "those" => :determiner
  "option" or "answer" or "choice" or "statement" or "alternative" => :noun
  "options" or "answers" or "choices" or "statements" or "alternatives" => :noun
  "listed" or "given" or "mentioned" or "shown" or "stated" => :participle
  "is" or "are" or "except" or "but" or "only" or "apply" => :sequel
  else                                => :other
}

internal fn depends_on_place(text: Str) -> Bool {
  lower = text.lower_ascii()
  words = unicode.split_where(lower, c => not is_in_word(c)).filter(word => not word.is_empty())
  roles = words.map(word => role_of(word))
  has_amount_and_direction(roles) or has_stock_phrase(words) or points_at_options(roles)
}

// True of "none of the animals listed above". She may call the options anything, and only this rule
// lets any words come before the direction.
fn has_amount_and_direction(roles: [Role]) -> Bool {
  roles is [:amount, ..] and roles.any(role => role is :side | :order | :time)
}

// True of "two of the above animals" and "the abovementioned". Only this rule needs neither an
// amount at the start nor a known word after the phrase.
fn has_stock_phrase(words: [Str]) -> Bool {
  spaced = " {words.join(" ")}"
  [" the above", " all of above", " none of above"].any(phrase => spaced.contains(phrase))
}

// True of "the previous answers", "the options listed above" and "two of the foregoing", but not of
// "the preceding year". Only this rule goes by the words on each side of the direction.
fn points_at_options(all_roles: [Role]) -> Bool {
  roles = all_roles.filter(role => role is not :participle)
  for at, role in roles {
    if role is not :side | :order | :formal_order { continue }

    (before, after) = (roles.get(at - 1), roles.get(at + 1))
    if after is some(:noun) or (role is :side and before is some(:noun)) { return true }
    if before is some(:determiner | :amount) and after is none | some(:sequel) { return true }
  }

  false
}
