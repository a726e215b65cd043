// Every student's timetables in one packed table, which is how the vector code reads them.
//
// An option is a timetable, or the empty one that ends each student's list. That one is always
// open, so a search for the first open option needs no test for the end.
//
// A student's best option is their favorite, and the others are their fallbacks. Most turns only
// read a favorite, so those come first in the table, group by group. The vector code knows a
// student by their favorite.
import ./term { Choice, SectionId, StudentId, Term }

pub type OptionId = u32

// An option's row has a slot for each section, then padding up to the table's width, and then a
// slot that is 1 if the option lacks a required course.
pub type Options {
  pub readonly favorites: List<OptionId>,  // For each student.
  pub readonly students: List<StudentId>,  // For each favorite.
  pub readonly fallbacks: List<OptionId>,  // The first after each favorite, and then the end.
  pub readonly group_starts: List<Size>,   // Each group's first favorite, and then the end.
  pub readonly layout: Layout,
  pub readonly words: List<u32>,
}
  // This lets the compiler drop the guards where a paired slot is used as an index.
  where words.size <= u32.max_value() and every word in words {
    (word & 0xffff) <= layout.padding and (word >> 16) <= layout.padding
  }

pub data Layout {
  width: Size,
  padding: SectionId,  // The id after the last section's.
  is_paired: Bool,     // Two slots share a word, if 16 bits can number the sections.
}

// The hot loops are generic in a width `n`. They are compiled for 5 and for 7, which unrolls them
// and about doubles their speed, and for 0, which stands for any other layout.
pub fn Layout.fixed_width(self) -> Size {
  if @is_paired and @width <= 7 { @width } else { 0 }
}

fn Layout.new(most_sections: Size, padding: SectionId) -> Layout {
  Layout { width: max(most_sections, 5) | 1, padding, is_paired: padding <= u16.max_value() }
}

pub inline fn Layout.slots<n>(self) -> Size {
  if n > 0 { n } else { @width }
}

pub inline fn Layout.row_words<n>(self) -> Size { @word_of<n>(@slots<n>()) + 1 }

// Which of a row's words has this slot.
pub inline fn Layout.word_of<n>(self, slot: Size) -> Size {
  if n > 0 or @is_paired { slot >> 1 } else { slot }
}

pub inline fn Layout.unpack<n>(self, word: u32, slot: Size) -> u32 {
  if n == 0 and not @is_paired {
    word
  } else if (slot & 1) == 0 {
    word & 0xffff
  } else {
    word >> 16
  }
}

pub inline fn Layout.row<n>(self, words: [u32], option: OptionId) -> [u32] {
  start = Int(option) * @row_words<n>()
  words[start..start + @row_words<n>()]
}

pub inline fn Layout.section<n>(self, row: [u32], slot: Size) -> SectionId {
  @unpack<n>(row[@word_of<n>(slot)], slot)
}

pub inline fn Layout.misses_required<n>(self, row: [u32]) -> Bool {
  @section<n>(row, @slots<n>()) != 0
}

// The row has to start as zeros.
fn Layout.pack(self, edit row: [u32], sections: [SectionId], misses_required: Bool) {
  for slot in 0..=@width {
    value = if slot == @width {
      u32(Int(misses_required))
    } else {
      sections.get(slot) else @padding
    }

    row[@word_of<0>(slot)] |= if @is_paired and slot % 2 == 1 { value << 16 } else { value }
  }
}

pub fn Options.new(term: Term) -> Options {
  var most_sections: Size = 0
  for student in term.students {
    for timetable in student.timetables {
      most_sections = max(most_sections, timetable.sections.size)
    }
  }

  var students = List.filled_by(term.students.size, id => u32(id))
  students.sort_by_int(id => term.students[id].group)
  group_starts = List.filled_by(term.groups.size + 1, group => {
    Size(students.partition_point(id => term.students[id].group < group))
  })

  var favorites = List.filled(students.size, u32(0))
  var fallbacks: List<OptionId> = [u32(students.size)]
  for favorite, id in students {
    favorites[id] = u32(favorite)
    fallbacks.push(fallbacks[favorite] + u32(term.students[id].timetables.size))
  }

  layout = Layout.new(most_sections, u32(term.sections.size))
  var words = List.filled(Int(fallbacks[students.size]) * layout.row_words<0>(), u32(0))
  for id, student in term.students {
    for position in 0..=student.timetables.size {
      choice: Choice = if position < student.timetables.size { position } else { none }
      option = if position == 0 {
        Int(favorites[id])
      } else {
        fallbacks[favorites[id]] + position - 1
      }

      layout.pack(
        edit words.chunk(option, layout.row_words<0>()),
        student.sections(choice),
        not term.missing(student, choice).is_empty(),
      )
    }
  }

  Options { favorites, students, fallbacks, group_starts, layout, words }
}

pub fn Options.count(self) -> Size { @fallbacks[@students.size] }

pub fn Options.timetable_count(self, student: StudentId) -> Size {
  favorite = @favorites[student]
  @fallbacks[favorite + 1] - @fallbacks[favorite]
}

// The option at this position in the student's list. After their timetables comes the empty one.
pub fn Options.listed(self, student: StudentId, position: Size) -> OptionId {
  favorite = @favorites[student]
  if position == 0 { favorite } else { @fallbacks[favorite] + u32(position - 1) }
}

pub fn Options.is_favorite(self, option: OptionId) -> Bool { option < @students.size }

// What a student tries if this option is closed.
pub fn Options.after(self, option: OptionId) -> OptionId {
  if @is_favorite(option) { @fallbacks[option] } else { option + 1 }
}

pub inline fn Options.prefetch_fallbacks<n>(self, favorite: OptionId) {
  start = Int(@fallbacks[favorite]) * @layout.row_words<n>()
  @words.prefetch(start)
  @words.prefetch(start + 16)
}

// The most options that any student has.
pub fn Options.longest_list(self) -> Size {
  var longest: Size = 1
  for student in @students { longest = max(longest, @timetable_count(student) + 1) }
  longest
}

// `option` has to be one of this student's.
pub fn Options.choice(self, student: StudentId, option: OptionId) -> Choice {
  favorite = @favorites[student]
  position: Size = if option == favorite { 0 } else { option - @fallbacks[favorite] + 1 }
  if position == @timetable_count(student) { none } else { position }
}

// Calls `visit` with each of the option's sections.
pub inline fn Options.each_section(self, option: OptionId, visit: fn(SectionId)) {
  row = @layout.row<0>(@words, option)
  for slot in 0..@layout.width {
    section = @layout.section<0>(row, slot)
    if section == @layout.padding { break }
    visit(section)
  }
}
