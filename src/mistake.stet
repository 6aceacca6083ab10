// Everything that can be wrong with what a teacher sends.

pub table Problem    | advice: Str {
  bad_text           | "a line must be UTF-8, with no control characters but tabs"
  unknown_command    | "this line doesn't begin with a command"
  missing_text       | "this command needs some text"
  bad_versions       | "the number of versions must be from 1 to 26"
  bad_seed           | "the seed must be a whole number from 0 to 18446744073709551615"
  bad_points         | "points must be from 0 to 1000, with at most two decimal places"
  stray_line         | "an option must follow a question, and MORE must follow the text that it continues"
  no_questions       | "this needs at least one question under it"
  option_count       | "a question needs from 2 to 26 options, counting its answer"
  no_answer          | "this question has no ANSWER"
  two_answers        | "this question has more than one ANSWER"
  no_exam            | "begin with EXAM, the number of versions, a seed and a title"
  second_exam        | "a connection carries only one exam"
  no_section         | "this line must be inside a section"
  section_open       | "the last section still needs its END SECTION"
  long_line          | "a line may have at most 16 KiB"
  too_large          | "an exam may have at most 500 sections and 256 KiB"
  no_sections        | "an exam needs at least one section"
  no_such_section    | "REDO needs the number of a section that was already sent"
  unfinished         | "the input ended before FINISH"
  no_passage         | "there's no passage to end"
  not_last           | "this option comes after one that's marked LAST"
  split_passage      | "a passage's questions stay together, so they can't come both before and after an earlier question that's marked LAST; mark all of them or none, or write the passage above the section's first marked question"
  no_such_option     | "this names an option that isn't there; if it names none, mark it LITERAL"
  circular_reference | "this names itself, or a later option that names others; if it names none, mark it LITERAL"
  unclear_reference  | "put @ before each letter that names an option, or mark this LITERAL"
  crowded_mark       | "put spaces around the @ and its letter, or mark this LITERAL"
  half_marked        | "put @ before every letter that names an option, and a word such as point before any other"
  letter_range       | "a range can't be shuffled, so name each of its options; if it isn't a range, reword it"
  unpinned_above     | "this speaks of the options above or below it; LAST is only right if you mean all of the options above, and otherwise name them by letter with @; if it names none, mark it LITERAL"
  class_too_large    | "there may be at most 5,000 sheets, and 1 MiB of SHEET, CREDIT and DROP lines"
  incomplete_sheet   | "a sheet needs a version, the answers and a name"
  no_such_version    | "the version must be from 1 to the number on the EXAM line"
  bad_answers        | "give one letter or - for each question, even a dropped one, with no spaces"
  no_such_question   | "name one of the exam's questions as a KEY line does, such as 1.2"
  bad_credit         | "give one or more of the question's letters as you wrote them, with spaces between"
}

// A problem's name is its code on the wire, unless it shares a code and needs advice of its own.
table code_of(problem: Problem) -> Str {
  :crowded_mark     => "unclear_reference"
  :class_too_large  => "too_large"
  :incomplete_sheet => "missing_text"
  :bad_credit       => "no_such_option"
  else              => problem.name
}

pub data Mistake { line: Int, problem: Problem }

pub fn Mistake.describe(self) -> Text { "{code_of(@problem)} line {@line}: {@problem.advice}" }
