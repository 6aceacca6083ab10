// Lists the guesses that were made in reading a section, which become its CHECK lines.
import ./exam { Group, Guess, Question, Section, Wording }
import ./reading { Line, are_groups_from }
import ./wording/options { OptionLine, is_wording_from }
import ./wording/references

// An option that the teacher should look at, with its text as she wrote it.
pub data Check { line: Int, guess: Guess, text: Text }

// Returns the guesses that were made in reading this section from these lines, in their order.
pub fn checks_in(section: Section, lines: [Line]) -> List<Check> {
  proved require are_groups_from(section.groups, lines)
  claim reports_rewriting(result, section, lines)

  proof wordings_of_groups(section.groups, lines)
  options = lines.filter_map(line => as_option(line))
  wordings = section.questions().flat_map(question => question.options)
  var checks = List<Check>()
  for at, wording in wordings {
    invariant every done in 0..at { is_reported(checks, wordings[done], options[done]) }

    guess = wording.guess else continue
    checks.push(Check { line: options[at].number, guess, text: options[at].option.text })
  }

  checks
}

fn as_option(line: Line) -> OptionLine? {
  :option(option) = line.content else return none
  OptionLine { number: line.number, option }
}

// What follows says what she has to be told, and never runs.

// A paper can only change the letters that were cut out of an option. Either she put an @ before
// each of those, or there's a check with the option's own line number and text.
pub spec fn reports_rewriting(checks: [Check], section: Section, lines: [Line]) -> Bool {
  wordings = wordings_in(section.groups)
  are_wordings_from(wordings, options_among(lines))
    and every at, written in options_among(lines) { is_reported(checks, wordings[at], written) }
}

spec fn is_reported(checks: [Check], wording: Wording, written: OptionLine) -> Bool {
  references.is_cut_at_marks(wording, written.option.text)
    or checks.has(Check { line: written.number, guess: :rewritten, text: written.option.text })
}

spec fn are_wordings_from(wordings: [Wording], options: [OptionLine]) -> Bool {
  wordings.size == options.size
    and every at, wording in wordings { is_wording_from(wording, options[at].option) }
}

spec fn wordings_in(groups: [Group]) -> [Wording] {
  groups.flat_map(group => group.questions).flat_map(question => question.options)
}

// This doesn't call as_option, so that a slip there can't change the claim too.
spec fn options_among(lines: [Line]) -> [OptionLine] {
  lines.filter_map(line => {
    if line.content is :option(option) {
      some(OptionLine { number: line.number, option })
    } else {
      none
    }
  })
}

// These lemmas show that a section's wordings line up with its option lines.

proof fn wordings_of_groups(groups: [Group], lines: [Line]) {
  require are_groups_from(groups, lines)
  claim are_wordings_from(wordings_in(groups), options_among(lines))

  last = groups.last() else return
  start = lines.size - reading.group_size(last) - if reading.has_end_passage(lines) { 1 } else { 0 }
  wordings_of_groups(groups[..groups.size - 1], lines[..start])
  wordings_of_group(last, lines[start..])
}

proof fn wordings_of_group(group: Group, lines: [Line]) {
  require reading.is_group_from(group, lines)
  claim are_wordings_from(
    group.questions.flat_map(question => question.options),
    options_among(lines),
  )

  passage = group.passage else return wordings_of_question(group.questions[0], lines)
  end = reading.group_size(group)
  wordings_of_questions(group.questions, lines[passage.size..end])
}

proof fn wordings_of_questions(questions: [Question], lines: [Line]) {
  require reading.are_questions_from(questions, lines)
  claim are_wordings_from(questions.flat_map(question => question.options), options_among(lines))

  last = questions.last() else return
  start = lines.size - reading.question_size(last)
  wordings_of_questions(questions[..questions.size - 1], lines[..start])
  wordings_of_question(last, lines[start..])
}

proof fn wordings_of_question(question: Question, lines: [Line]) {
  require reading.is_question_from(question, lines)
  claim are_wordings_from(question.options, options_among(lines))

  split_options(lines, question.text.size)
}

proof fn split_options(lines: [Line], at: Int) {
  require 0 <= at <= lines.size
  claim options_among(lines) == options_among(lines[..at]) + options_among(lines[at..])
}
