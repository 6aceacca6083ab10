// Builds a section from its lines, or finds a mistake in them.
import ./exam { Group, Letter, Question, Section, Wording }
import ./mistake { Mistake, Problem }
import ./protocol { Content, WrittenOption }
import ./references

pub data Line { number: Int, content: Content }

data OptionLine { number: Int, option: WrittenOption }

type Reader { rest: [Line], question_count: Size = 0 }

// `line` is the number of the line that began the section.
pub fn read_section(title: Str, line: Int, lines: [Line]) -> Section fails Mistake {
  if lines.is_empty() { fail Mistake { line, problem: :no_questions } }

  var reader = Reader { rest: lines }, groups = List<Group>()
  while not reader.rest.is_empty() { groups.push(reader.group()) }
  Section { title, groups }
}

// A passage takes the questions up to END PASSAGE, the next passage or the end of the section.
fn Reader.group(edit self) -> Group {
  require not @rest.is_empty()

  line = @rest[0].number
  if @rest[0].content is :end_passage { fail Mistake { line, problem: :no_passage } }
  :passage(first) = @rest[0].content
    else return Group { passage: none, questions: [@question(Set())] }
  @rest = @rest[1..]
  passage = @continued(first)
  labels = labels_of(passage)

  var questions = List<Question>()
  while @rest is [Line { content: :question(_, _) | :option(_) | :more(_), .. }, ..] {
    questions.push(@question(labels))
  }

  if questions.is_empty() { fail Mistake { line, problem: :no_questions } }
  if @rest is [Line { content: :end_passage, .. }, ..] { @rest = @rest[1..] }

  Group { passage, questions }
}

fn Reader.question(edit self, passage_labels: Set<Text>) -> Question {
  require not @rest.is_empty()

  line = @rest[0].number
  :question(points, first) = @rest[0].content else fail Mistake { line, problem: :stray_line }
  @rest = @rest[1..]
  text = @continued(first)
  options = @options()
  if not (2 <= options.size <= exam.max_options) { fail Mistake { line, problem: :option_count } }

  answer = options.find_where(written => written.option.is_answer)
    else fail Mistake { line, problem: :no_answer }
  if options.count(written => written.option.is_answer) > 1 {
    fail Mistake { line, problem: :two_answers }
  }

  @question_count += 1

  // allow(slow-guard): it's one more pass over the question's references.
  Question {
    number: @question_count,
    text,
    points,
    options: read_wordings(options, passage_labels.union(labels_of(text))),
    answer: Letter(answer),
    movable: options.find_where(written => written.option.is_last) else options.size,
  }
}

// Returns `first` and the text of the MORE lines that follow it.
fn Reader.continued(edit self, first: Str) -> List<Text> {
  var text: List<Text> = [first]
  while @rest is [Line { content: :more(more), .. }, ..] {
    text.push(more)
    @rest = @rest[1..]
  }

  text
}

fn Reader.options(edit self) -> List<OptionLine> {
  var options = List<OptionLine>()
  while @rest is [Line { content: :option(option), number }, ..] {
    if options.last() is some(previous) and previous.option.is_last and not option.is_last {
      fail Mistake { line: number, problem: :not_last }
    }

    options.push(OptionLine { number, option })
    @rest = @rest[1..]
  }

  options
}

fn labels_of(lines: [Text]) -> Set<Text> {
  var labels = Set<Text>()
  for line in lines { labels.extend(references.labels_in(line)) }
  labels
}

// `labels` has the letters that the question's text and passage use for things of their own.
fn read_wordings(options: [OptionLine], take labels: Set<Text>) -> List<Wording> {
  for OptionLine { option, .. } in options {
    if option.is_literal or not references.looks_like_reference(option.text) {
      labels.extend(references.labels_in(option.text))
    }
  }

  wordings = options.map(written => {
    read_wording(written.option, options.size, labels) catch problem {
      fail Mistake { line: written.number, problem }
    }
  })

  for index, wording in wordings {
    line = options[index].number
    for letter in wording.letters {
      named = wordings.get(letter) else fail Mistake { line, problem: :no_such_option }

      // Any circle of references has a step that doesn't go backward.
      if letter >= index and not named.letters.is_empty() {
        fail Mistake { line, problem: :circular_reference }
      }
    }
  }

  wordings
}

fn read_wording(option: WrittenOption, option_count: Size, labels: Set<Text>) -> Wording {
  if option.is_literal { return Wording { texts: [option.text] } }
  if not option.is_last and references.depends_on_place(option.text) { fail Problem.unpinned_above }
  references.read(option.text, option_count, labels)
}
