// Helpers that several modules' tests share.
import ./dealing
import ./exam { Exam, Heading, Section }
import ./paper { Paper }
import ./protocol
import ./reading

// Reads a section's content. Its lines are numbered from 1, and the SECTION line is number 0.
pub fn section_of(lines: [Str]) -> Section {
  var numbered = List<reading.Line>()
  for index, line in lines {
    command = protocol.parse(line) catch problem { panic("{problem}: {line}") }
    some(:content(content)) = command else panic("not part of a section: {line}")
    numbered.push(reading.Line { number: index + 1, content })
  }

  reading.read_section("Sample", 0, numbered)
}

// A section whose answers are all at A, as a teacher in a hurry would write it.
pub fn plain_section(questions: Size, options: Size = 4) -> Section {
  question = "QUESTION 1 q\nANSWER right\n" + "OPTION wrong\n".repeat(options - 1)
  section_of(question.repeat(questions).lines())
}

pub fn exam_of(sections: [Section], seed: u64 = 1, versions: exam.VersionCount = 4) -> Exam {
  Exam { heading: Heading { versions, seed, title: "Sample" }, sections }
}

pub fn papers_of(sections: [Section], seed: u64, versions: exam.VersionCount = 4) -> List<Paper> {
  source = exam_of(sections, seed, versions)
  var papers = List<Paper>()
  dealing.each_version(source, turn => {
    (dealt, receipt) = turn.deal()
    papers.push(dealt)
    receipt
  })

  papers
}
