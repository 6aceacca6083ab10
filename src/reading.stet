// Builds a section from its lines, or finds a mistake in them.
import ./exam { Group, Letter, Question, Section, Wording }
import ./mistake { Mistake }
import ./protocol { Content, WrittenOption }
import ./references

pub data Line { number: Int, content: Content }

data OptionLine { number: Int, option: WrittenOption }

type Reader { rest: [Line], question_count: Size = 0 }

// `line` is the number of the line that began the section.
pub fn read_section(title: Str, line: Int, lines: [Line]) -> Section fails Mistake {
  if lines.is_empty() { fail Mistake { line, problem: :no_questions } }

  var reader = Reader { rest: lines }, groups = List<Group>()
  while not reader.rest.is_empty() { groups.push(reader.group()) }
  Section { title, groups }
}

// A passage takes the questions up to END PASSAGE, the next passage or the end of the section.
fn Reader.group(edit self) -> Group {
  require not @rest.is_empty()

  line = @rest[0].number
  if @rest[0].content is :end_passage { fail Mistake { line, problem: :no_passage } }
  :passage(first) = @rest[0].content else return Group { passage: none, questions: [@question()] }
  @rest = @rest[1..]
  passage = @continued(first)

  var questions = List<Question>()
  while @rest is [Line { content: :question(_, _) | :option(_) | :more(_), .. }, ..] {
    questions.push(@question())
  }

  if questions.is_empty() { fail Mistake { line, problem: :no_questions } }
  if @rest is [Line { content: :end_passage, .. }, ..] { @rest = @rest[1..] }

  Group { passage, questions }
}

fn Reader.question(edit self) -> Question {
  require not @rest.is_empty()

  line = @rest[0].number
  :question(points, first) = @rest[0].content else fail Mistake { line, problem: :stray_line }
  @rest = @rest[1..]
  text = @continued(first)
  options = @options()
  if not (2 <= options.size <= exam.max_options) { fail Mistake { line, problem: :option_count } }

  answer = options.find_where(written => written.option.is_answer)
    else fail Mistake { line, problem: :no_answer }
  if options.count(written => written.option.is_answer) > 1 {
    fail Mistake { line, problem: :two_answers }
  }

  @question_count += 1
  Question {
    number: @question_count,
    text,
    points,
    options: read_wordings(options),
    answer: Letter(answer),
    movable: options.find_where(written => written.option.is_last) else options.size,
  }
}

// Returns `first` and the text of the MORE lines that follow it.
fn Reader.continued(edit self, first: Str) -> List<Text> {
  var text: List<Text> = [first]
  while @rest is [Line { content: :more(more), .. }, ..] {
    text.push(more)
    @rest = @rest[1..]
  }

  text
}

fn Reader.options(edit self) -> List<OptionLine> {
  var options = List<OptionLine>()
  while @rest is [Line { content: :option(option), number }, ..] {
    if options.last() is some(previous) and previous.option.is_last and not option.is_last {
      fail Mistake { line: number, problem: :not_last }
    }

    options.push(OptionLine { number, option })
    @rest = @rest[1..]
  }

  options
}

fn read_wordings(options: [OptionLine]) -> List<Wording> {
  wordings = options.map(written => {
    if written.option.is_literal { return Wording { texts: [written.option.text] } }
    references.read(written.option.text, options.size)
  })

  for index, wording in wordings {
    line = options[index].number
    for letter in wording.letters {
      named = wordings.get(letter) else fail Mistake { line, problem: :no_such_option }

      // Any circle of references has a step that doesn't go backward.
      if letter >= index and not named.letters.is_empty() {
        fail Mistake { line, problem: :circular_reference }
      }
    }
  }

  wordings
}
