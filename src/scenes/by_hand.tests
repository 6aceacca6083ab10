// Marks a generated class as a teacher would by hand, from the text of the printed papers. It calls
// none of the server's code.
import ./plans { ExamPlan, alphabet, letter_at, points_of }

pub data ClassPlan { exam: ExamPlan, sheets: List<SheetPlan>, corrections: List<CorrectionPlan> }

// A student sits one version and copies the key of another, or of the same, with some slips.
pub data SheetPlan { sits: u8, copies: u8, slips: List<(u8, Scribble)>, is_small: Bool }

pub table Scribble | text: Str {
  blank            | "-"
  a                | "A"
  b                | "B"
  c                | "C"
  e                | "E"
  z                | "Z"
}

// It's a DROP if it has no options.
pub data CorrectionPlan { question: u8, options: List<u8> }

// A question of a lettered exam. `credited` is none if it's dropped.
data Marked { name: Text, worth: Int, options: List<Text>, credited: List<Text>? }

pub data Printed { name: Text, options: List<Text>, key: Text }

pub fn ClassPlan.exam_text(self) -> Text { @exam.write(:lettered).text }

fn ClassPlan.questions(self) -> List<Marked> {
  @exam.write(:lettered).questions.map(written => {
    options = written.asked.options
    Marked {
      name: written.asked.text[0],
      worth: written.worth,
      options,
      credited: [options[written.answer]],
    }
  })
}

pub fn read_papers(reply: Str) -> List<List<Printed>> {
  reply.split_text("VERSION ")[1..].map(text => {
    var paper = List<Printed>()
    for line in text.lines() {
      match line.words().list() {
        ["QUESTION", _, _, name] => paper.push(Printed { name, options: [], key: "" })
        ["OPTION", _, option] => paper[paper.size - 1].options.push(option)
        ["KEY", number, letter, _] => paper[(number.to_int() else panic("{line}")) - 1].key = letter
        else => {}
      }
    }

    paper
  })
}

// Returns her letter for the option that's printed at this one, or a dash.
fn Printed.chosen(self, letter: Str) -> Text {
  at = alphabet.find_bytes(letter) else return "-"
  @options.get(at) else "-"
}

// Returns the points in hundredths, how many are right, and the numbers of those that are missed.
fn score(paper: [Printed], answers: [Text], questions: [Marked]) -> (Int, Int, List<Text>) {
  var worth = 0, right = 0, missed = List<Text>()
  for at, printed in paper {
    question =
      questions.first_where(found => found.name == printed.name) else panic("{printed.name}")
    credited = question.credited else continue
    if credited.has(printed.chosen(answers[at])) {
      worth += question.worth
      right += 1
    } else {
      missed.push("{at + 1}")
    }
  }

  (worth, right, missed)
}

// Returns the CREDIT and DROP lines, and the questions as those leave them.
fn ClassPlan.correct(self) -> (Text, List<Marked>) {
  var lines = "", questions = @questions()
  for plan in @corrections {
    edit question = questions[plan.question % questions.size]
    letters = plan.options.map(option => question.options[option % question.options.size])
    question.credited = if letters.is_empty() { none } else { letters }
    command = if letters.is_empty() { "DROP" } else { "CREDIT" }
    lines.add("{command} {question.name} {letters.join(" ")}\n")
  }

  (lines, questions)
}

// Returns the lines to send, and the marks that they should get.
pub fn ClassPlan.mark(self, papers: [List<Printed>]) -> (Text, Text) {
  (corrections, questions) = @correct()
  counted = questions.filter(question => question.credited is not none)
  var sheets = "", reply = "", choices = List<(Text, Text)>(), sum = 0
  for plan in @sheets {
    own = plan.sits % papers.size
    var answers = papers[plan.copies % papers.size].map(printed => printed.key)
    for (at, scribble) in plan.slips { answers[at % answers.size] = scribble.text }
    typed = if plan.is_small { answers.join(",").lower_ascii() } else { answers.join("") }
    sheets.add("SHEET {own + 1} {typed} Al\n")

    (worth, right, missed) = score(papers[own], answers, questions)
    numbers = if missed.is_empty() { "none" } else { missed.join(",") }
    reply.add("SCORE version {own + 1} points {points_of(worth)} missed {numbers}: Al\n")
    sum += worth

    var best = own, most = right
    for at, paper in papers {
      other = score(paper, answers, questions).1
      if other > most and 2 * other > counted.size { (best, most) = (at, other) }
    }

    if best != own { reply.add("DOUBT fits version {best + 1}: Al\n") }
    for at, printed in papers[own] { choices.push((printed.name, printed.chosen(answers[at]))) }
  }

  for question in questions { reply.add(question.item_line(choices)) }
  count = @sheets.size
  mean = points_of(if count == 0 { 0 } else { (2 * sum + count) / (2 * count) })
  total = points_of(counted.sum(question => question.worth))
  (sheets + corrections, "{reply}CLASS sheets {count} mean {mean} total {total}\nDONE\n")
}

fn Marked.item_line(self, choices: [(Text, Text)]) -> Text {
  chosen = choices.filter(choice => choice.0 == @name).map(choice => choice.1)
  verdict = match @credited {
    some(credited) => "right {chosen.count(letter => credited.has(letter))}"
    none => "dropped"
  }

  counts = @options.map(option => "{option} {chosen.count(letter => letter == option)}")
  "ITEM {@name} {verdict} blank {chosen.count(letter => letter == "-")} {counts.join(" ")}\n"
}

// Returns the corrections, and a sheet on each version from students who all chose the same
// options.
pub fn ClassPlan.like_minded(self, papers: [List<Printed>], picks: [u8]) -> Text {
  var lines = @correct().0
  for index, paper in papers {
    answers = paper.map(printed => {
      place = papers[0].find_where(found => found.name == printed.name) else panic("{printed.name}")
      pick = picks.get(place) else return "-"
      wanted = letter_at(pick % printed.options.size)
      letter_at(printed.options.find(wanted) else panic("{wanted}"))
    })

    lines.add("SHEET {index + 1} {answers.join("")} Al\n")
  }

  lines
}
