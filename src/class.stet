// What a teacher sends about her class. It's kept as she typed it, since it can only be judged
// against the exam as that stands at MARK.

// A part that she left out is empty.
pub data WrittenSheet { version: Text, answers: Text, name: Text }

pub data SheetLine { number: Int, sheet: WrittenSheet }

pub data Class { sheets: List<SheetLine> = [] }
