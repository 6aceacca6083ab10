// Collects an exam as its lines arrive. A mistake inside a section refuses just that section. Any
// other mistake ends the session, since it's no longer clear what the next lines would mean.
import ./checks { Check, checks_in, reports_rewriting }
import ./class { Class, CorrectionLine, SheetLine }
import ./exam { Exam, Heading, Section }
import ./mistake { Mistake, Problem }
import ./notation
import ./protocol { Command }
import ./reading

pub const max_exam_size = 256 << 10  // about a hundred printed pages
const max_sections = 500
pub const max_class_size = 1 << 20
const max_sheets = 5000

pub type Session {
  line: Int = 0,  // the number of the latest line
  size: Int = 0,  // the exam's bytes so far, with one for each line ending
  heading: Heading? = none,
  sections: List<Section?> = [],  // A section that's open or was refused holds its place with none.
  open: OpenSection? = none,
  class: Class = Class {},
  class_size: Int = 0,  // the bytes of the lines that went into it
}
  claim if @open is some(open) {
    open.index < @sections.size and @sections[open.index] is none
  }

type OpenSection {
  index: Size,
  title: Text,
  line: Int,
  lines: List<reading.Line> = [],
  unreadable: Mistake? = none,  // about its first line that couldn't be parsed
}

pub type Response = silence | reply(Text) | finished(Job)

// FINISH asks for the exam's papers, and MARK for a class's marks.
pub data Job { exam: Exam, class: Class? }

pub fn Session.new() -> Session { Session {} }

pub fn Session.receive(edit self, bytes: [u8]) -> Response fails Mistake {
  claim if succeeds and protocol.parse(bytes) returns some(command) {
    has_run(old self, self, command)
  }

  claim if succeeds and protocol.parse(bytes) returns none {
    @sections == old @sections and @open == old @open
  }

  // Each line about the class is kept with its number until MARK, which gets all of them.
  claim if succeeds and protocol.parse(bytes) returns command {
    if result is :finished(job) {
      job.class == if command is some(:mark) { some(old @class) } else { none }
    } else {
      has_collected(old @class, @class, @line, command)
    }
  }

  claim if succeeds and protocol.parse(bytes) fails _ { @class == old @class }

  claim if succeeds { @line == old @line + 1 }
  claim old @heading is none or @heading == old @heading

  // The reply that accepts a section begins with a line for each option whose unmarked letters may
  // be changed.
  claim if succeeds
      and protocol.parse(bytes) returns some(:end_section)
      and old @open is some(open)
      and @sections[open.index] is some(section) {
    checks = checks_in(section, open.lines)
    reports_rewriting(checks, section, open.lines)
      and result is :reply(text)
      and text.bytes.starts_with(check_lines(open.index + 1, checks))
  }

  // A line that can't be parsed is never just skipped.
  claim if succeeds and protocol.parse(bytes) fails _ {
    @sections == old @sections and @open is some(open) and open.unreadable is not none
  }

  // Papers and marks are made from all of the sections, each in its place, and from her heading.
  claim if succeeds and result is :finished(Job { exam: whole, .. }) {
    @heading == whole.heading
      and whole.sections.size == @sections.size
      and every at, section in whole.sections { @sections[at] == section }
  }

  @line += 1
  command = protocol.parse(bytes) catch problem {
    @count_bytes(bytes.size + 1, none)
    found = @mistake(problem)
    edit open = @open else fail found
    if open.unreadable is none { open.unreadable = found }
    return :silence
  }

  @count_bytes(bytes.size + 1, command)
  @run(command else return :silence)
}

// Counts a line toward the exam's limit or the class's.
fn Session.count_bytes(edit self, size: Int, command: Command?) {
  match command {
    some(:sheet(_) | :correction(_)) => @class_size += size
    some(:mark) => {}
    else => @size += size
  }

  if @size > max_exam_size { fail @mistake(:too_large) }
  if @class_size > max_class_size { fail @mistake(:class_too_large) }
}

// The mistake to report when the next line can't be read at all.
pub fn Session.mistake_ahead(self, problem: Problem) -> Mistake {
  Mistake { line: @line + 1, problem }
}

fn Session.mistake(self, problem: Problem) -> Mistake { Mistake { line: @line, problem } }

// Returns why a command can't come at this point, or none if it can.
fn Session.objection(self, command: Command) -> Problem? {
  if @heading is none {
    return if command is :exam(_) { none } else { :no_exam }
  }

  match command {
    :exam(_) => :second_exam
    :section(_) | :redo(_, _) | :finish | :sheet(_) | :correction(_) | :mark => if @open is none {
      none
    } else {
      :section_open
    }
    :content(_) | :end_section => if @open is none { :no_section } else { none }
  }
}

fn Session.run(edit self, take command: Command) -> Response {
  if @objection(command) is some(problem) { fail @mistake(problem) }

  match take command {
    :exam(heading) => {
      @heading = heading
      return :reply("OK exam versions {heading.versions}\n")
    }
    :section(title) => {
      if @sections.size >= max_sections { fail @mistake(:too_large) }
      @open = OpenSection { index: @sections.size, title, line: @line }
      @sections.push(none)
    }
    :redo(number, title) => {
      if not (1 <= number <= @sections.size) { fail @mistake(:no_such_section) }
      @open = OpenSection { index: number - 1, title, line: @line }
      @sections[number - 1] = none
    }
    :content(content) => {
      edit open = @open else panic("a section is open")
      open.lines.push(reading.Line { number: @line, content })
    }
    :end_section => return :reply(@end_section())
    :finish => return @finish(is_marking: false)
    :mark => return @finish(is_marking: true)
    :sheet(sheet) => {
      if @class.sheets.size >= max_sheets { fail @mistake(:class_too_large) }
      @class.sheets.push(SheetLine { number: @line, sheet })
    }
    :correction(correction) => @class.corrections.push(CorrectionLine { number: @line, correction })
  }

  :silence
}

fn Session.end_section(edit self) -> Text {
  open = @open.take() else panic("a section is open")
  number = open.index + 1
  section = open.read() catch found { return "REFUSED section {number} {found.describe()}\n" }
  var reply = ""
  checks = checks_in(section, open.lines)
  for at, check in checks {
    invariant reply.bytes == check_lines(number, checks[..at])

    reply.add("CHECK section {number} line {check.line} {check.guess.name}: {check.text}\n")
  }

  points = notation.format_points(section.points())
  reply.add("OK section {number} questions {section.question_count()} points {points}\n")
  @sections[open.index] = section
  reply
}

// No papers or marks are made while a section is missing, since a client that pipes in a file may
// not have looked at the replies.
fn Session.finish(edit self, is_marking: Bool) -> Response {
  if @sections.is_empty() { fail @mistake(:no_sections) }
  if @sections.find(none) is some(index) {
    command = if is_marking { "MARK" } else { "FINISH" }
    return :reply("MISSING section {index + 1}: send it again with REDO, and then {command}\n")
  }

  heading = @heading else panic("EXAM comes first")

  // The class is moved, since a copy of the largest would take a quarter of the connection's
  // memory.
  class: Class? = if is_marking { replace(edit @class, Class {}) } else { none }
  :finished(Job {
    exam: Exam { heading, sections: @sections.filter_map(section => section) },
    class,
  })
}

fn OpenSection.read(self) -> Section {
  if @unreadable is some(found) { fail found }
  reading.read_section(@title, @line, @lines)
}

// What a command may do to the sections. Each line goes to the section that's open, and a section
// is only accepted as a right reading of all its lines. No command touches any other section.
spec fn has_run(was: Session, now: Session, command: Command) -> Bool {
  match command {
    :exam(heading) =>
      now.heading == heading and now.sections == was.sections and now.open == was.open
    :section(title) =>
      now.sections == was.sections + [none] and now.has_begun(was.sections.size, title)
    :redo(number, title) => 1 <= number <= was.sections.size
      and now.sections == was.sections.with_item_at(number - 1, none)
      and now.has_begun(number - 1, title)
    :content(content) => now.sections == was.sections
      and was.open is some(before)
      and now.open is some(after)
      and (after.index, after.title, after.unreadable)
        == (before.index, before.title, before.unreadable)
      and after.lines == before.lines + [reading.Line { number: now.line, content }]
    :end_section => was.open is some(open)
      and now.open is none
      and now.sections.get(open.index) is some(ended)
      and now.sections == was.sections.with_item_at(open.index, ended)
      and if ended is some(section) {
        open.unreadable is none
          and section.title == open.title
          and reading.are_groups_from(section.groups, open.lines)
          and exam.can_end_in_order(section.groups)
      }
    :finish | :sheet(_) | :correction(_) | :mark =>
      now.sections == was.sections and now.open == was.open
  }
}

spec fn has_collected(was: Class, now: Class, number: Int, command: Command?) -> Bool {
  match command {
    some(:sheet(sheet)) => now.corrections == was.corrections
      and now.sheets == was.sheets + [SheetLine { number, sheet }]
    some(:correction(correction)) => now.sheets == was.sheets
      and now.corrections == was.corrections + [CorrectionLine { number, correction }]
    else => now == was
  }
}

spec fn check_lines(section: Int, checks: [Check]) -> [u8] {
  last = checks.last() else return []
  check_lines(section, checks[..checks.size - 1])
    + "CHECK section {section} line {last.line} {last.guess.name}: {last.text}\n".bytes
}

spec fn Session.has_begun(self, index: Int, title: Text) -> Bool {
  @open is some(open) and open.index == index and open.title == title and open.lines.is_empty()
}
