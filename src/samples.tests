// Helpers that several modules' tests share.
import ./exam { Section }
import ./protocol
import ./reading

// Reads a section's content. Its lines are numbered from 1, and the SECTION line is number 0.
pub fn section_of(lines: [Str]) -> Section {
  var numbered = List<reading.Line>()
  for index, line in lines {
    command = protocol.parse(line) catch problem { panic("{problem}: {line}") }
    some(:content(content)) = command else panic("not part of a section: {line}")
    numbered.push(reading.Line { number: index + 1, content })
  }

  reading.read_section("Sample", 0, numbered)
}
