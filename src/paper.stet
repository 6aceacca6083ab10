// One version of an exam.
import random
import ./exam { Exam, Points, Section }

pub data Paper { version: Int, title: Text, sections: List<Section> }

pub fn Paper.points(self) -> Points { @sections.sum(section => section.points()) }

// Versions are numbered from 1.
pub fn deal(source: Exam, version: Int) -> Paper {
  var sections = List<Section>()
  for index, section in source.sections {
    var rng = generator(source.heading.seed, version, index)
    sections.push(section.shuffled(edit rng))
  }

  Paper { version, title: source.heading.title, sections }
}

// Each section of each version has its own generator, so that a change to one section doesn't
// reorder the questions of another.
fn generator(seed: u64, version: Int, section: Size) -> random.Rng {
  random.stream(seed, section * exam.max_versions + version)
}
