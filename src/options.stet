// Every student's timetables in one packed table, which is how the vector code reads them.
//
// An option is a timetable, or the empty one that ends each student's list. That one is always
// open, so a search for the first open option needs no test for the end.
//
// A student's best option is their favorite, and the others are their fallbacks. Most turns only
// read a favorite, so those come first in the table, group by group. The vector code knows a
// student by their favorite.
part proofs/options

import leb128
import ./model { sections_at }
import ./term { Choice, CourseId, GroupId, Section, SectionId, StudentId, Timetable }

pub type OptionId = u32

// An option's row has a slot for each section, then padding up to the table's width, and then a
// slot that is 1 if the option lacks a required course.
pub type Options {
  pub readonly favorites: List<OptionId>,  // For each student.
  pub readonly students: List<StudentId>,  // For each favorite.
  pub readonly fallbacks: List<OptionId>,  // The first after each favorite, and then the end.
  pub readonly group_starts: List<Size>,   // Each group's first favorite, and then the end.
  pub readonly layout: Layout,
  pub readonly words: List<u32>,
}
  // This lets the compiler drop the guards where a paired slot is used as an index.
  where words.size <= u32.max_value() and every word in words {
    (word & 0xffff) <= layout.padding and (word >> 16) <= layout.padding
  }

pub data Layout {
  width: Size,
  padding: SectionId,  // The id after the last section's.
  is_paired: Bool,     // Two slots share a word, if 16 bits can number the sections.
}

// The hot loops are generic in a width `n`. They are compiled for 5 and for 7, which unrolls them
// and makes them far faster, and for 0, which stands for any other layout.
pub fn Layout.fixed_width(self) -> Size {
  claim @suits(result)

  if @is_paired and @width <= 7 { @width } else { 0 }
}

fn Layout.new(most_sections: Size, padding: SectionId) -> Layout {
  claim result.is_valid() and result.width >= most_sections and result.padding == padding

  Layout { width: max(most_sections, 5) | 1, padding, is_paired: padding <= u16.max_value() }
}

// Code that's compiled for the width `n` can read this layout.
pub spec fn Layout.suits(self, n: Int) -> Bool { n == 0 or (@is_paired and @width == n and n <= 7) }

spec fn Layout.is_valid(self) -> Bool {
  @width % 2 == 1 and if @is_paired { @padding <= u16.max_value() }
}

pub spec fn Layout.row_size(self) -> Int {
  if @is_paired { @width / 2 + 1 } else { @width + 1 }
}

pub spec fn Layout.row_in(self, words: [u32], option: Int) -> [u32] {
  opaque

  start = option * @row_size()
  if 0 <= start and start + @row_size() <= words.size {
    words[start..start + @row_size()]
  } else {
    []
  }
}

pub spec fn Layout.slot_in(self, row: [u32], slot: Int) -> u32 {
  opaque

  if not @is_paired { return row.get(slot) else 0 }
  word = row.get(slot / 2) else 0
  if slot % 2 == 0 { word & 0xffff } else { word >> 16 }
}

// The row has just these sections, in order, and then padding and the flag.
pub spec fn Layout.packs(self, row: [u32], sections: [SectionId], misses_required: Bool) -> Bool {
  sections.size <= @width
    and (every slot in 0..@width { @slot_in(row, slot) == (sections.get(slot) else @padding) })
    and @slot_in(row, @width) == Int(misses_required)
}

pub inline fn Layout.slots<n>(self) -> Size {
  if n > 0 { n } else { @width }
}

pub inline fn Layout.row_words<n>(self) -> Size { @word_of<n>(@slots<n>()) + 1 }

// Which of a row's words has this slot.
pub inline fn Layout.word_of<n>(self, slot: Size) -> Size {
  if n > 0 or @is_paired { slot >> 1 } else { slot }
}

pub inline fn Layout.unpack<n>(self, word: u32, slot: Size) -> u32 {
  if n == 0 and not @is_paired {
    word
  } else if (slot & 1) == 0 {
    word & 0xffff
  } else {
    word >> 16
  }
}

pub inline fn Layout.row<n>(self, words: [u32], option: OptionId) -> [u32] {
  claim if @suits(n) { result == @row_in(words, option) }

  start = Int(option) * @row_words<n>()
  words[start..start + @row_words<n>()]
}

pub inline fn Layout.section<n>(self, row: [u32], slot: Size) -> SectionId {
  claim if @suits(n) { result == @slot_in(row, slot) }

  @unpack<n>(row[@word_of<n>(slot)], slot)
}

pub inline fn Layout.misses_required<n>(self, row: [u32]) -> Bool {
  @section<n>(row, @slots<n>()) != 0
}

fn Layout.pack(self, edit row: [u32], sections: [SectionId], misses_required: Bool) {
  spec fits = sections.size <= @width and every id in sections { id < @padding }
  claim if @is_valid() and row.size == @row_size() and fits {
    @packs(row, sections, misses_required)
  }

  flag = u32(Int(misses_required))
  if not @is_paired {
    row.fill(@padding)
    row[..sections.size].copy_from(sections)
    row[@width] = flag
    return
  }

  for at, edit word in row {
    high = if 2 * at + 1 == @width { flag } else { sections.get(2 * at + 1) else @padding }
    word = (sections.get(2 * at) else @padding) | (high << 16)
  }
}

// A student's options, before they're packed.
pub spec data Listing {
  timetables: List<Timetable>,
  misses_required: List<Bool>,  // For each timetable, and then for having none.
}

pub spec fn Listing.new(
  sections: [Section],
  required: [CourseId],
  timetables: [Timetable],
) -> Listing {
  Listing {
    timetables,
    misses_required: range_list(0, timetables.size + 1)
      .map(position => lacks_any(sections, required, sections_at(timetables, position))),
  }
}

pub spec fn lacks_any(sections: [Section], required: [CourseId], ids: [SectionId]) -> Bool {
  required.any(course => not ids.any(id => id < sections.size and sections[id].course == course))
}

pub spec fn Listing.misses(self, position: Int) -> Bool {
  @misses_required.get(position) else false
}

// Some students' options, one after another. They wait here until the table's width is known.
pub type Listings {
  timetable_counts: List<u32> = [],  // For each student.
  most_sections: Size = 0,

  // Each option is twice its size, plus 1 if it misses a required course, and then its sections.
  varints: List<u8> = [],
  pub readonly added: ProofOnly<List<Listing>> = proof_only([]),
}
  claim @timetable_counts.size == @added.size
  claim every at, listing in @added {
    @timetable_counts.get(at) is some(count)
      and count == listing.timetables.size
      and listing.is_within(@most_sections)
  }
  claim @varints == encoded(numbers_from(@added, 0))

pub fn Listings.new() -> Listings {
  claim result.added.is_empty()

  Listings {}
}

pub fn Listings.add(edit self, sections: [Section], required: [CourseId], timetables: [Timetable]) {
  spec listing = Listing.new(sections, required, timetables)
  claim @added == old @added + [listing]

  @timetable_counts.push(u32(timetables.size))
  for position in 0..timetables.size + 1 {
    invariant @varints + encoded(listing.numbers(position))
      == old @varints + encoded(listing.numbers(0))
    invariant @most_sections >= old @most_sections
    invariant every done in 0..position { sections_at(timetables, done).size <= @most_sections }

    ids: [SectionId] = if timetables.get(position) is some(timetable) {
      timetable.sections
    } else {
      []
    }

    misses_required = required.any(course => not ids.any(id => sections[id].course == course))
    @most_sections = max(@most_sections, ids.size)
    write_option(edit @varints, ids, misses_required)
    prove misses_required == listing.misses(position)
    proof encoded_join(option_numbers(ids, misses_required), listing.numbers(position + 1))
  }

  proof one_more_listing(@added, listing, 0)
  proof encoded_join(numbers_from(@added, 0), listing.numbers(0))
  @added = proof_only(@added + [listing])
}

inline fn write_option(edit varints: List<u8>, sections: [SectionId], misses_required: Bool) {
  claim varints == old varints + encoded(option_numbers(sections, misses_required))

  spec numbers = option_numbers(sections, misses_required)
  leb128.put(edit varints, u64(2 * sections.size + Int(misses_required)))
  for at, id in sections {
    invariant varints == old varints + encoded(numbers[..at + 1])

    leb128.put(edit varints, id)
  }
}

// Reads back the options of some Listings.
type Reader { varints: [u8], at: Int = 0, unread: ProofOnly<List<u64>> }
  claim 0 <= @at <= @varints.size and @varints[@at..] == encoded(@unread)

// Reads the next option into `sections`, and returns whether it misses a required course.
fn Reader.read_option(edit self, edit sections: List<SectionId>) -> Bool {
  claim old @unread == option_numbers(sections, result) + @unread

  header = @read_number()
  sections.clear()
  for done in 0..header / 2 {
    invariant sections.size == done
    invariant old @unread == [u64(header)] + sections.map(id => u64(id)) + @unread

    sections.push(@read_number())
  }

  header % 2 == 1
}

inline fn Reader.read_number(edit self) -> u32 {
  claim old @unread == [u64(result)] + @unread

  proof if @unread.size > 0 {
    prove encoded(@unread) == leb128.encoding(Int(@unread[0])) + encoded(@unread[1..])
    leb128.reads_back(@varints[@at..], @unread[0])
  }

  number = leb128.read(@varints, edit @at) else panic("every option was written whole")
  @unread = proof_only(@unread[1..])
  u32(number)
}

// `groups` has each student's.
pub fn Options.new(
  listings: [Listings],
  groups: [GroupId],
  group_count: Size,
  section_count: Size,
) -> Options {
  var students = List.filled_by(groups.size, id => u32(id))
  students.sort_by_int(id => groups[id])
  group_starts = List.filled_by(group_count + 1, group => {
    Size(students.partition_point(id => groups[id] < group))
  })

  timetable_counts = listings.flat_map(part => part.timetable_counts)
  var favorites = List.filled(students.size, u32(0))
  var fallbacks: List<OptionId> = [u32(students.size)]
  for favorite, id in students {
    favorites[id] = u32(favorite)
    fallbacks.push(fallbacks[favorite] + timetable_counts[id])
  }

  layout = Layout.new(listings.map(part => part.most_sections).max() else 0, u32(section_count))
  row_words = layout.row_words<0>()
  var words = List.filled(fallbacks[students.size] * row_words, u32(0))
  var id: Size = 0
  for part in listings {
    var reader = Reader { varints: part.varints, unread: proof_only(numbers_from(part.added, 0)) }
    var sections = List<SectionId>()
    for count in part.timetable_counts {
      for position in 0..=count {
        option = if position == 0 { favorites[id] } else { fallbacks[favorites[id]] + position - 1 }
        misses_required = reader.read_option(edit sections)
        layout.pack(edit words.chunk(option, row_words), sections, misses_required)
      }

      id += 1
    }
  }

  Options { favorites, students, fallbacks, group_starts, layout, words }
}

pub fn Options.misses_required(self, option: OptionId) -> Bool {
  @layout.misses_required<0>(@layout.row<0>(@words, option))
}

pub fn Options.count(self) -> Size { @fallbacks[@students.size] }

pub fn Options.timetable_count(self, student: StudentId) -> Size {
  favorite = @favorites[student]
  @fallbacks[favorite + 1] - @fallbacks[favorite]
}

// The option at this position in the student's list. After their timetables comes the empty one.
pub fn Options.listed(self, student: StudentId, position: Size) -> OptionId {
  favorite = @favorites[student]
  if position == 0 { favorite } else { @fallbacks[favorite] + u32(position - 1) }
}

pub fn Options.is_favorite(self, option: OptionId) -> Bool { option < @students.size }

// What a student tries if this option is closed.
pub fn Options.after(self, option: OptionId) -> OptionId {
  if @is_favorite(option) { @fallbacks[option] } else { option + 1 }
}

pub inline fn Options.prefetch_favorite<n>(self, favorite: OptionId) {
  @words.prefetch(Int(favorite) * @layout.row_words<n>())
  @fallbacks.prefetch(favorite)
}

// Starts loading the two cache lines that hold a student's first few fallbacks.
pub inline fn Options.prefetch_fallbacks<n>(self, favorite: OptionId) {
  start = Int(@fallbacks[favorite]) * @layout.row_words<n>()
  @words.prefetch(start)
  @words.prefetch(start + 16)
}

// The most options that any student has.
pub fn Options.longest_list(self) -> Size {
  var longest: Size = 1
  for student in @students { longest = max(longest, @timetable_count(student) + 1) }
  longest
}

// `option` has to be one of this student's.
pub fn Options.choice(self, student: StudentId, option: OptionId) -> Choice {
  favorite = @favorites[student]
  position: Size = if option == favorite { 0 } else { option - @fallbacks[favorite] + 1 }
  if position == @timetable_count(student) { none } else { position }
}

// Calls `visit` with each of the option's sections.
pub inline fn Options.each_section(self, option: OptionId, visit: fn(SectionId)) {
  row = @layout.row<0>(@words, option)
  for slot in 0..@layout.width {
    section = @layout.section<0>(row, slot)
    if section == @layout.padding { break }
    visit(section)
  }
}
