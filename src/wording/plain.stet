// Recognizes a plain reference: an option such as "both A and C", which does nothing but name other
// options. Its letters are rewritten although they have no @.
import ../protocol { WrittenOption }
import ./at_signs { is_marked }
import ./tokens { Role, Token, tokenize }

internal fn is_reference(tokens: [Token], option_count: Size) -> Bool {
  // Letters such as those of "X or Y" and "I only" aren't any option's.
  tokens.any(token => token.names_one_of(option_count)) and has_plain_words(tokens)
}

// Letters alone don't count, since "B" may be a blood group and "A, C, B" a route.
fn has_plain_words(tokens: [Token]) -> Bool {
  tokens.all(token => is_plain(token.role))
    and tokens.any(token => token.role is :joiner | :qualifier | :noun | :verdict)
    and not (has_one_letter(tokens) and has_an_article(tokens))
}

// A word that isn't plain may make a range, a formula or a quotation, which new letters wouldn't
// fit.
table is_plain(role: Role) -> Bool {
  :letter(_) or :joiner or :comma              => true
  :qualifier or :noun or :verdict or :filler   => true
  :loose_joiner or :link or :wrapper or :other => false
}

// Whether a plain reference's letters could be something else: labels, or the article "a".
internal fn is_doubtful(tokens: [Token], labels: Set<Text>) -> Bool {
  tokens.all(token => not token.is_letter() or labels.has(token.text))
    or may_have_an_article(tokens)
}

// A label is a letter that a question uses for a thing of its own, as in "points A and B".
pub fn labels_in(lines: [Text]) -> Set<Text> {
  var labels = Set<Text>()
  for line in lines { labels.extend(labels_among(tokenize(line), line)) }
  labels
}

// An option's letters are labels too, unless it reads as a plain reference.
internal fn labels_in_option(option: WrittenOption) -> List<Text> {
  tokens = tokenize(option.text)
  if not option.is_literal and has_plain_words(tokens) { return [] }
  labels_among(tokens, option.text)
}

fn labels_among(tokens: [Token], text: Str) -> List<Text> {
  tokens
    .filter(token => token.is_letter() and not is_marked(token, text))
    .map(token => Text(token.text))
}

fn has_one_letter(tokens: [Token]) -> Bool { tokens.count(token => token.is_letter()) == 1 }

// "A right" may be a thing that a citizen has, or may say that option A is right.
fn may_have_an_article(tokens: [Token]) -> Bool {
  at = tokens.find_where(token => token.is_word("a")) else return false
  has_an_article(tokens) or (has_one_letter(tokens) and tokens.get(at + 1)?.role is some(:verdict))
}

fn has_an_article(tokens: [Token]) -> Bool {
  for at in 0..tokens.size {
    if begins_with_article(tokens[at..]) { return true }
  }

  false
}

// True of "a choice" and "a true or false answer", but not of "A true and option B false".
internal fn begins_with_article(tokens: [Token]) -> Bool {
  [first, second, ..] = tokens else return false
  if not first.is_word("a") or second.role is not :noun | :verdict { return false }

  following = tokens[1..]
  end = following.find_where(token => token.role is not :verdict | :joiner) else return false
  following[end].role is :noun and following.get(end + 1)?.role is not some(:letter(_))
}
