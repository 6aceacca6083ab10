// Puts a section's questions in a random order, which keeps passages together and LAST ones last.
import random
import ./exam { Group, Question, Section, can_end_in_order, has_ending, last_in, worth_of }

// A group that has a LAST question goes to the end as a whole, so that a passage keeps its
// questions.
pub fn shuffle(section: Section, edit rng: random.Rng) -> Section {
  claim result.title == section.title
    and result.worth() == section.worth()
    and result.size() == section.size()
  claim every question: Question { result.copies_of(question) == section.copies_of(question) }
  claim every group in result.groups { section.has_group(group.passage, group.questions) }
  claim if can_end_in_order(section.groups) {
    has_ending(result.groups.flat_map(group => group.questions), last_in(section.groups))
  }

  var groups = List<Group>()
  for group in section.groups { groups.push(shuffle_group(group, edit rng)) }

  spec in_order = groups
  ending = groups.filter(group => group.has_last())
  groups.retain(group => not group.has_last())
  rng.shuffle(edit groups)
  groups.append(ending)
  proof ends_in_order(in_order, section.groups)
  proof same_worth(groups, in_order, section.groups)
  prove every question: Question {
    groups.sum(group => group.questions.count_of(question)) == section.copies_of(question)
  } by {
    same_copies(groups, in_order, section.groups, question)
  }

  Section { title: section.title, groups }
}

fn shuffle_group(group: Group, edit rng: random.Rng) -> Group {
  claim result.passage == group.passage and is_permutation(result.questions, group.questions)
  claim has_ending(result.questions, group.questions.filter(question => question.is_last))

  var questions = group.questions.filter(question => not question.is_last)
  rng.shuffle(edit questions)
  questions.append(group.questions.filter(question => question.is_last))
  Group { passage: group.passage, questions }
}

// In these lemmas, `in_order` is `written` with each group's questions shuffled, and `shuffled` is
// those groups in a new order.

proof fn same_worth(shuffled: [Group], in_order: [Group], written: [Group]) {
  require is_permutation(shuffled, in_order), in_order.size == written.size
  require every at in 0..written.size {
    is_permutation(in_order[at].questions, written[at].questions)
  }

  claim shuffled.sum(group => worth_of(group.questions))
    == written.sum(group => worth_of(group.questions))

  prove every at in 0..written.size {
    worth_of(in_order[at].questions) == worth_of(written[at].questions)
  }
}

proof fn same_copies(shuffled: [Group], in_order: [Group], written: [Group], question: Question) {
  require is_permutation(shuffled, in_order), in_order.size == written.size
  require every at in 0..written.size {
    is_permutation(in_order[at].questions, written[at].questions)
  }

  claim shuffled.sum(group => group.questions.count_of(question))
    == written.sum(group => group.questions.count_of(question))

  permutation_sum(shuffled, in_order, group => group.questions.count_of(question))
}

proof fn ends_in_order(in_order: [Group], written: [Group]) {
  require in_order.size == written.size
  require every at, group in written {
    is_permutation(in_order[at].questions, group.questions)
      and has_ending(in_order[at].questions, group.questions.filter(question => question.is_last))
  }

  spec ending = in_order.filter(group => group.has_last()).flat_map(group => group.questions)
  claim if can_end_in_order(written) { has_ending(ending, last_in(written)) }

  last = written.last() else return
  before = written.size - 1
  marked = last.questions.filter(question => question.is_last)
  ends_in_order(in_order[..before], written[..before])
  prove in_order[before].has_last() == not marked.is_empty()

  // The last group joins the ending just when it has a LAST question.
  earlier = in_order[..before].filter(group => group.has_last()).flat_map(group => group.questions)
  prove ending == if marked.is_empty() { earlier } else { earlier + in_order[before].questions }
}
