// Builds a section from its lines, or finds a mistake in them.
import ./exam { Group, Letter, Question, Section }
import ./mistake { Mistake, Problem }
import ./protocol { Content }
import ./wording/options { OptionLine, is_wording_from, read_wordings }
import ./wording/plain

pub data Line { number: Int, content: Content }

type Reader { rest: [Line], question_count: Size = 0 }

// `line` is the number of the line that began the section.
pub fn read_section(title: Str, line: Int, lines: [Line]) -> Section fails Mistake {
  claim if succeeds {
    result.title == title and are_groups_from(result.groups, lines)
  }

  // The questions are numbered as she wrote them, so no two are equal, even if their words are.
  claim if succeeds {
    is_numbered(result.groups.flat_map(group => group.questions), 0)
  }

  claim if succeeds {
    every question: Question { result.copies_of(question) <= 1 }
  }

  claim if succeeds { exam.can_end_in_order(result.groups) }

  if lines.is_empty() { fail Mistake { line, problem: :no_questions } }

  var reader = Reader { rest: lines }, groups = List<Group>(), has_last = false
  while not reader.rest.is_empty() {
    spec done = lines.size - reader.rest.size
    spec questions = groups.flat_map(group => group.questions)

    invariant 0 <= done and reader.rest == lines[done..]

    // The groups so far are the lines so far, and the next question isn't under the last passage.
    invariant are_groups_from(groups, lines[..done])
    invariant not is_passage_open(groups, lines[..done]) or ends_a_passage(reader.rest)
    invariant is_numbered(questions, 0) and reader.question_count == questions.size
    invariant every question: Question {
      groups.sum(group => group.questions.count_of(question))
        <= if question.number <= reader.question_count { 1 } else { 0 }
    }

    invariant exam.can_end_in_order(groups) and has_last == not exam.last_in(groups).is_empty()

    start = reader.rest[0].number
    next = reader.group()
    if has_last and not next.can_follow_last() {
      fail Mistake { line: start, problem: :split_passage }
    }

    if next.has_last() { has_last = true }
    groups.push(next)
  }

  Section { title, groups }
}

// A passage takes the questions up to END PASSAGE, the next passage or the end of the section.
fn Reader.group(edit self) -> Group {
  require not @rest.is_empty()
  claim if succeeds {
    @rest.size < old @rest.size and @rest == (old @rest)[old @rest.size - @rest.size..]
  }

  claim if succeeds { is_group_from(result, taken(old @rest, @rest)) }
  claim if succeeds and is_passage_open([result], taken(old @rest, @rest)) { ends_a_passage(@rest) }
  claim if succeeds { is_numbered(result.questions, old @question_count) }
  claim if succeeds {
    @question_count == old @question_count + result.questions.size
  }

  line = @rest[0].number
  if @rest[0].content is :end_passage { fail Mistake { line, problem: :no_passage } }
  :passage(first) = @rest[0].content
    else return Group { passage: none, questions: [@question(Set())] }
  @rest = @rest[1..]
  passage = @continued(first)
  labels = plain.labels_in(passage)

  spec below = @rest
  var questions = List<Question>()
  while @rest is [Line { content: :question(_, _, _) | :option(_) | :more(_), .. }, ..] {
    spec done = questions.sum(question => question_size(question))

    invariant 0 <= done <= below.size and @rest == below[done..]
    invariant are_questions_from(questions, below[..done])
    invariant @question_count == old @question_count + questions.size

    questions.push(@question(labels))
  }

  if questions.is_empty() { fail Mistake { line, problem: :no_questions } }
  if @rest is [Line { content: :end_passage, .. }, ..] { @rest = @rest[1..] }

  Group { passage, questions }
}

fn Reader.question(edit self, passage_labels: Set<Text>) -> Question {
  require not @rest.is_empty()
  claim if succeeds { question_size(result) <= old @rest.size }
  claim if succeeds { @rest == (old @rest)[question_size(result)..] }
  claim if succeeds {
    is_question_from(result, (old @rest)[..question_size(result)])
  }

  claim if succeeds { result.number == @question_count == old @question_count + 1 }

  line = @rest[0].number
  :question(points, first, is_last) = @rest[0].content
    else fail Mistake { line, problem: :stray_line }
  @rest = @rest[1..]
  text = @continued(first)
  options = @options()
  if not (2 <= options.size <= exam.max_options) { fail Mistake { line, problem: :option_count } }

  answer = options.find_where(written => written.option.is_answer)
    else fail Mistake { line, problem: :no_answer }
  if options.count(written => written.option.is_answer) > 1 {
    fail Mistake { line, problem: :two_answers }
  }

  @question_count += 1

  // allow(slow-guard): it's one more pass over the question's references.
  Question {
    number: @question_count,
    text,
    points,
    options: read_wordings(options, passage_labels.union(plain.labels_in(text))),
    answer: Letter(answer),
    movable: options.find_where(written => written.option.is_last) else options.size,
    is_last,
  }
}

// Returns `first` and the text of the MORE lines that follow it.
fn Reader.continued(edit self, first: Str) -> List<Text> {
  claim 1 <= result.size <= old @rest.size + 1 and @rest == (old @rest)[result.size - 1..]
  claim result[0] == first
  claim every at in 1..result.size { (old @rest)[at - 1].content == :more(result[at]) }

  var text: List<Text> = [first]
  while @rest is [Line { content: :more(more), .. }, ..] {
    invariant text[0] == first

    text.push(more)
    @rest = @rest[1..]
  }

  text
}

fn Reader.options(edit self) -> List<OptionLine> {
  claim if succeeds {
    result.size <= old @rest.size and @rest == (old @rest)[result.size..]
  }

  claim if succeeds {
    every at, written in result { (old @rest)[at].content == :option(written.option) }
  }

  claim if succeeds { has_pinned_last(result) }

  var options = List<OptionLine>()
  while @rest is [Line { content: :option(option), number }, ..] {
    if options.last() is some(previous) and previous.option.is_last and not option.is_last {
      fail Mistake { line: number, problem: :not_last }
    }

    options.push(OptionLine { number, option })
    @rest = @rest[1..]
  }

  options
}

// What follows says what it means to have read some lines rightly, and never runs.

// The lines are exactly these groups, in order. A question stands alone only if no passage is open.
pub spec fn are_groups_from(groups: [Group], lines: [Line]) -> Bool {
  last = groups.last() else return lines.is_empty()
  earlier = groups[..groups.size - 1]
  start = lines.size - group_size(last) - if has_end_passage(lines) { 1 } else { 0 }
  0 <= start <= lines.size
    and is_group_from(last, lines[start..])
    and (last.passage is not none or not is_passage_open(earlier, lines[..start]))
    and are_groups_from(earlier, lines[..start])
}

// The lines are one question, or else a passage, its questions and perhaps an END PASSAGE.
pub spec fn is_group_from(group: Group, lines: [Line]) -> Bool {
  passage = group.passage
    else return group.questions.size == 1 and is_question_from(group.questions[0], lines)
  end = group_size(group)
  lines.size == end + (if has_end_passage(lines) { 1 } else { 0 })
    and 0 < passage.size < end
    and lines[0].content == :passage(passage[0])
    and (every at in 1..passage.size { lines[at].content == :more(passage[at]) })
    and are_questions_from(group.questions, lines[passage.size..end])
}

pub spec fn are_questions_from(questions: [Question], lines: [Line]) -> Bool {
  last = questions.last() else return lines.is_empty()
  start = lines.size - question_size(last)
  start >= 0
    and is_question_from(last, lines[start..])
    and are_questions_from(questions[..questions.size - 1], lines[..start])
}

// The lines are exactly this question: its points, its text and any LAST, and then each of its
// options in order. Its answer is the one option marked ANSWER, and it pins the options marked LAST
// and no others. Sorting letters can't make two of its options alike.
pub spec fn is_question_from(question: Question, lines: [Line]) -> Bool {
  lines.size == question_size(question)
    and question.text.size > 0
    and exam.keeps_orders(question.options)
    and lines[0].content == :question(question.points, question.text[0], question.is_last)
    and (every at in 1..question.text.size { lines[at].content == :more(question.text[at]) })
    and every letter, wording in question.options {
      lines[question.text.size + letter].content is :option(written)
        and written.is_answer == (letter == question.answer)
        and written.is_last == (letter >= question.movable)
        and is_wording_from(wording, written)
    }
}

spec fn is_passage_open(groups: [Group], lines: [Line]) -> Bool {
  groups.last() is some(last) and last.passage is not none and not has_end_passage(lines)
}

pub spec fn has_end_passage(lines: [Line]) -> Bool {
  lines.last() is some(Line { content: :end_passage, .. })
}

// Whether a passage ends before these lines, without an END PASSAGE.
spec fn ends_a_passage(rest: [Line]) -> Bool { rest.is_empty() or rest[0].content is :passage(_) }

spec fn is_numbered(questions: [Question], after: Int) -> Bool {
  every at, question in questions { question.number == after + at + 1 }
}

// These count lines, apart from END PASSAGE.
pub spec fn group_size(group: Group) -> Int {
  (group.passage?.size else 0) + group.questions.sum(question => question_size(question))
}

pub spec fn question_size(question: Question) -> Int { question.text.size + question.options.size }

spec fn has_pinned_last(options: [OptionLine]) -> Bool {
  every later in 0..options.size {
    every earlier in 0..later {
      options[later].option.is_last or not options[earlier].option.is_last
    }
  }
}

// The lines that come before `rest`.
spec fn taken(lines: [Line], rest: [Line]) -> [Line] { lines[..max(lines.size - rest.size, 0)] }
