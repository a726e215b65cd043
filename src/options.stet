// Every student's timetables in one packed table, which is how the vector code reads them.
//
// An option is a timetable, or the empty one that ends each student's list. That one is always
// open, so a search for the first open option needs no test for the end.
//
// A student's best option is their favorite, and the others are their fallbacks. Most turns only
// read a favorite, so those come first in the table, group by group. The vector code knows a
// student by their favorite.
part options/layout, options/listings, options/packing, proofs/options

import leb128
import ./model { sections_at }
import ./term { Choice, CourseId, GroupId, Section, SectionId, StudentId, Timetable }

pub type OptionId = u32

// An option's row has a slot for each section, then padding up to the table's width, and then a
// slot that is 1 if the option lacks a required course.
pub type Options {
  pub readonly favorites: List<OptionId>,  // For each student.
  pub readonly students: List<StudentId>,  // For each favorite.
  pub readonly fallbacks: List<OptionId>,  // The first after each favorite, and then the end.
  pub readonly group_starts: List<Size>,   // Each group's first favorite, and then the end.
  pub readonly layout: Layout,
  pub readonly words: List<u32>,

  // What the table was made from, for each student.
  pub readonly listings: ProofOnly<List<Listing>>,
  pub readonly groups: ProofOnly<List<GroupId>>,
}
  // This lets the compiler drop the guards where a paired slot is used as an index.
  where words.size <= u32.max_value() and every word in words {
    (word & 0xffff) <= layout.padding and (word >> 16) <= layout.padding
  }
  claim @layout.is_valid() and @listings.size == @students.size and @groups.size == @students.size
  claim @favorites.size == @students.size and are_inverses(@students, @favorites)
  claim are_grouped(@students, @groups, @group_starts) and keeps_file_order(@students, @groups)
  claim @fallbacks.size == @students.size + 1 and are_spaced(@fallbacks, @students, @listings)
  claim @words.size == (@fallbacks.last() else 0) * @layout.row_size()
  // Packing drops nothing, adds nothing and changes nothing.
  claim every id, favorite in @favorites {
    @listings.get(id) is some(listing)
      and listing.is_valid(@layout.padding)
      and has_rows(@layout, @words, @fallbacks, favorite, listing)
  }

pub spec fn Options.group_of(self, favorite: Int) -> Int {
  student = @students.get(favorite) else return 0
  Int(@groups.get(student) else 0)
}

pub spec fn Options.listing(self, favorite: Int) -> Listing {
  opaque

  nothing = Listing { timetables: [], misses_required: [] }
  student = @students.get(favorite) else return nothing
  @listings.get(student) else nothing
}

pub spec fn Options.option_of(self, favorite: Int, position: Int) -> Int {
  option_at(favorite, @fallbacks.get(favorite) else 0, position)
}

// The inverse of `option_of`.
pub spec fn Options.position_of(self, favorite: Int, option: Int) -> Int {
  first_fallback = @fallbacks.get(favorite) else 0
  if option == favorite {
    0
  } else if option >= first_fallback {
    option - first_fallback + 1
  } else {
    -1
  }
}

pub spec fn Options.next(self, option: Int) -> Int {
  if option < @students.size { Int(@fallbacks.get(option) else 0) } else { option + 1 }
}

pub spec fn Options.slot(self, option: Int, slot: Int) -> u32 {
  @layout.slot_in(@layout.row_in(@words, option), slot)
}

pub fn Options.misses_required(self, option: OptionId) -> Bool {
  @layout.misses_required<0>(@layout.row<0>(@words, option))
}

pub fn Options.count(self) -> Size { @fallbacks[@students.size] }

pub fn Options.timetable_count(self, student: StudentId) -> Size {
  favorite = @favorites[student]
  @fallbacks[favorite + 1] - @fallbacks[favorite]
}

// The option at this position in the student's list. After their timetables comes the empty one.
pub fn Options.listed(self, student: StudentId, position: Size) -> OptionId {
  favorite = @favorites[student]
  if position == 0 { favorite } else { @fallbacks[favorite] + u32(position - 1) }
}

pub fn Options.is_favorite(self, option: OptionId) -> Bool { option < @students.size }

// What a student tries if this option is closed.
pub fn Options.after(self, option: OptionId) -> OptionId {
  if @is_favorite(option) { @fallbacks[option] } else { option + 1 }
}

pub inline fn Options.prefetch_favorite<n>(self, favorite: OptionId) {
  @words.prefetch(Int(favorite) * @layout.row_words<n>())
  @fallbacks.prefetch(favorite)
}

// Starts loading the two cache lines that hold a student's first few fallbacks.
pub inline fn Options.prefetch_fallbacks<n>(self, favorite: OptionId) {
  start = Int(@fallbacks[favorite]) * @layout.row_words<n>()
  @words.prefetch(start)
  @words.prefetch(start + 16)
}

// The most options that any student has.
pub fn Options.longest_list(self) -> Size {
  claim result >= 1

  var longest: Size = 1
  for student in @students { longest = max(longest, @timetable_count(student) + 1) }
  longest
}

// `option` has to be one of this student's.
pub fn Options.choice(self, student: StudentId, option: OptionId) -> Choice {
  favorite = @favorites[student]
  position: Size = if option == favorite { 0 } else { option - @fallbacks[favorite] + 1 }
  if position == @timetable_count(student) { none } else { position }
}

// Calls `visit` with each of the option's sections.
pub inline fn Options.each_section(self, option: OptionId, visit: fn(SectionId)) {
  row = @layout.row<0>(@words, option)
  for slot in 0..@layout.width {
    section = @layout.section<0>(row, slot)
    if section == @layout.padding { break }
    visit(section)
  }
}
