// Every student's timetables in one flat table, which is how the vector code reads them.
//
// An option is a timetable, or the empty one that ends each student's list. That one is always
// open, so a search for the first open option needs no test for the end.
import ./term { Choice, SectionId, StudentId, Term }

pub type OptionId = u32

pub type Options {
  pub readonly first: List<OptionId>,  // Each student's best option, and then the count of options.
  pub readonly width: Size,
  pub readonly slots: List<SectionId>,  // `width` for each option: its sections, and then padding.
  pub readonly padding: SectionId,  // The id after the last section's.
  pub readonly misses_required: List<Bool>,  // For each option.
} where slots.size < u32.max_value()

pub fn Options.new(term: Term) -> Options {
  var width: Size = 0
  for student in term.students {
    for timetable in student.timetables { width = max(width, timetable.sections.size) }
  }

  padding = u32(term.sections.size)
  var first: List<OptionId> = [0], slots = List<SectionId>(), misses_required = List<Bool>()
  for student in term.students {
    for position in 0..=student.timetables.size {
      choice: Choice = if position < student.timetables.size { position } else { none }
      sections = student.sections(choice)
      slots.extend(sections)
      slots.grow_by(width - sections.size, padding)
      misses_required.push(not term.missing(student, choice).is_empty())
    }

    first.push(u32(misses_required.size))
  }

  Options { first, width, slots, padding, misses_required }
}

pub fn Options.count(self) -> Size { @misses_required.size }

pub fn Options.slots_of(self, option: OptionId) -> [SectionId] {
  start = Int(option) * @width
  @slots[start..start + @width]
}

// Starts loading the two cache lines that hold this option and the next few.
pub inline fn Options.prefetch(self, option: OptionId) {
  start = Int(option) * @width
  @slots.prefetch(start)
  @slots.prefetch(start + 16)
}

// `option` has to be one of this student's.
pub fn Options.choice(self, student: StudentId, option: OptionId) -> Choice {
  if option + 1 == @first[student + 1] { none } else { Int(option - @first[student]) }
}
