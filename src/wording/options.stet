// Reads a question's options: each by itself, and then all of them together.
import ../exam { Wording }
import ../mistake { Mistake, Problem }
import ../protocol { WrittenOption }
import ./lists
import ./places
import ./plain
import ./references

pub data OptionLine { number: Int, option: WrittenOption }

// `labels` has the letters that the question's text and passage use for things of their own. Of two
// mistakes, the one that's looked for first is reported.
pub fn read_wordings(options: [OptionLine], take labels: Set<Text>) -> List<Wording> {
  claim if succeeds {
    result.size == options.size
      and every at, wording in result { is_wording_from(wording, options[at].option) }
  }

  claim if succeeds { exam.keeps_orders(result) }

  for written in options { labels.extend(plain.labels_in_option(written.option)) }

  wordings = options.map(written => {
    read_wording(written.option, options.size, labels) catch problem {
      fail Mistake { line: written.number, problem }
    }
  })

  for at, written in options {
    if bad_reference(wordings, at) is some(problem) {
      fail Mistake { line: written.number, problem }
    }
  }

  if lists.find_ordered_list(wordings) is some(at) {
    fail Mistake { line: options[at].number, problem: :unclear_reference }
  }

  wordings
}

fn read_wording(option: WrittenOption, option_count: Size, labels: Set<Text>) -> Wording {
  claim if succeeds { is_wording_from(result, option) }

  if option.is_literal { return Wording { texts: [option.text] } }
  if not option.is_last and places.depends_on_place(option.text) { fail Problem.unpinned_above }
  references.read(option.text, option_count, labels)
}

// Returns what's wrong if the option at `at` names one that isn't there, or could lead back to
// itself.
fn bad_reference(wordings: [Wording], at: Size) -> Problem? {
  for letter in wordings[at].letters {
    named = wordings.get(letter) else return :no_such_option

    // Any circle of references has a step that doesn't go backward.
    if letter >= at and not named.letters.is_empty() { return :circular_reference }
  }

  none
}

// An option keeps its words and the letters that it names, and a LITERAL one names none. If it
// names a letter that has no @, that's noted.
pub spec fn is_wording_from(wording: Wording, written: WrittenOption) -> Bool {
  references.is_cut_from(wording, written.text)
    and (wording.letters.is_empty() or not written.is_literal)
    and (references.is_cut_at_marks(wording, written.text) or wording.guess == :rewritten)
}
