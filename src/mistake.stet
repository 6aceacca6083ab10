// Everything that can be wrong with what a teacher sends. A problem's name is its code on the wire.

pub table Problem | advice: Str {
  bad_text        | "a line must be UTF-8, with no control characters but tabs"
  unknown_command | "this line doesn't begin with a command"
  missing_text    | "this command needs some text"
  bad_versions    | "the number of versions must be from 1 to 26"
  bad_seed        | "the seed must be a whole number from 0 to 18446744073709551615"
}

pub data Mistake { line: Int, problem: Problem }

pub fn Mistake.reply(self) -> Text { "ERR {@problem.name} line {@line}: {@problem.advice}\n" }
