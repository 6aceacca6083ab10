// What a teacher sends about her class. It's kept as she typed it, since it can only be judged
// against the exam as that stands at MARK.
import ./exam { Letter, Origin, VersionCount }
import ./mistake { Mistake }

// A part that she left out is empty.
pub data WrittenSheet { version: Text, answers: Text, name: Text }

pub data SheetLine { number: Int, sheet: WrittenSheet }

// The options that earn a question's points, lettered as she wrote them, or else that it's dropped.
pub type Ruling = credit(List<Letter>) | drop

// A CREDIT or a DROP. A part that she mistyped is none.
pub data Correction { origin: Origin?, ruling: Ruling? }

pub data CorrectionLine { number: Int, correction: Correction }

pub data Class { sheets: List<SheetLine> = [], corrections: List<CorrectionLine> = [] }

// `answers` has a letter or a dash for each question, in the order of that version's paper.
pub data Sheet { version: VersionCount, answers: List<u8>, name: Text }

pub fn SheetLine.read(self, versions: VersionCount, questions: Int) -> Sheet fails Mistake {
  line = @number
  if @sheet.name.is_empty() { fail Mistake { line, problem: :incomplete_sheet } }

  version = @sheet.version.parse_digits(10) else fail Mistake { line, problem: :no_such_version }
  if not (1 <= version <= versions) { fail Mistake { line, problem: :no_such_version } }

  answers = @sheet.answers.bytes.filter(byte => byte != ',')
  if answers.size != questions or not answers.all(byte => byte.is_letter() or byte == '-') {
    fail Mistake { line, problem: :bad_answers }
  }

  Sheet { version, answers, name: @sheet.name }
}
