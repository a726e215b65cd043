// Every student's timetables in one packed table, which is how the vector code reads them.
//
// An option is a timetable, or the empty one that ends each student's list. That one is always
// open, so a search for the first open option needs no test for the end.
//
// A student's best option is their favorite, and the others are their fallbacks. Most turns only
// read a favorite, so those come first in the table, group by group. The vector code knows a
// student by their favorite.
part proofs/options

import leb128
import ./model { sections_at }
import ./term { Choice, CourseId, GroupId, Section, SectionId, StudentId, Timetable }

pub type OptionId = u32

// An option's row has a slot for each section, then padding up to the table's width, and then a
// slot that is 1 if the option lacks a required course.
pub type Options {
  pub readonly favorites: List<OptionId>,  // For each student.
  pub readonly students: List<StudentId>,  // For each favorite.
  pub readonly fallbacks: List<OptionId>,  // The first after each favorite, and then the end.
  pub readonly group_starts: List<Size>,   // Each group's first favorite, and then the end.
  pub readonly layout: Layout,
  pub readonly words: List<u32>,

  // What the table was made from, for each student.
  pub readonly listings: ProofOnly<List<Listing>>,
  pub readonly groups: ProofOnly<List<GroupId>>,
}
  // This lets the compiler drop the guards where a paired slot is used as an index.
  where words.size <= u32.max_value() and every word in words {
    (word & 0xffff) <= layout.padding and (word >> 16) <= layout.padding
  }
  claim @layout.is_valid() and @listings.size == @students.size and @groups.size == @students.size
  claim @favorites.size == @students.size and are_inverses(@students, @favorites)
  claim are_grouped(@students, @groups, @group_starts) and keeps_file_order(@students, @groups)
  claim @fallbacks.size == @students.size + 1 and are_spaced(@fallbacks, @students, @listings)
  claim @words.size == (@fallbacks.last() else 0) * @layout.row_size()
  // Packing drops nothing, adds nothing and changes nothing.
  claim every id, favorite in @favorites {
    @listings.get(id) is some(listing)
      and listing.is_valid(@layout.padding)
      and has_rows(@layout, @words, @fallbacks, favorite, listing)
  }

pub data Layout {
  width: Size,
  padding: SectionId,  // The id after the last section's.
  is_paired: Bool,     // Two slots share a word, if 16 bits can number the sections.
}

// The hot loops are generic in a width `n`. They are compiled for 5 and for 7, which unrolls them
// and makes them far faster, and for 0, which stands for any other layout.
pub fn Layout.fixed_width(self) -> Size {
  claim @suits(result)

  if @is_paired and @width <= 7 { @width } else { 0 }
}

fn Layout.new(most_sections: Size, padding: SectionId) -> Layout {
  claim result.is_valid() and result.width >= most_sections and result.padding == padding

  Layout { width: max(most_sections, 5) | 1, padding, is_paired: padding <= u16.max_value() }
}

// Code that's compiled for the width `n` can read this layout.
pub spec fn Layout.suits(self, n: Int) -> Bool { n == 0 or (@is_paired and @width == n and n <= 7) }

pub spec fn Layout.is_valid(self) -> Bool {
  @width % 2 == 1 and if @is_paired { @padding <= u16.max_value() }
}

pub spec fn Layout.row_size(self) -> Int {
  if @is_paired { @width / 2 + 1 } else { @width + 1 }
}

pub spec fn Layout.row_in(self, words: [u32], option: Int) -> [u32] {
  opaque

  start = option * @row_size()
  if 0 <= start and start + @row_size() <= words.size {
    words[start..start + @row_size()]
  } else {
    []
  }
}

pub spec fn Layout.slot_in(self, row: [u32], slot: Int) -> u32 {
  opaque

  if not @is_paired { return row.get(slot) else 0 }
  word = row.get(slot / 2) else 0
  if slot % 2 == 0 { word & 0xffff } else { word >> 16 }
}

// The row has just these sections, in order, and then padding.
pub spec fn Layout.lists(self, row: [u32], sections: [SectionId]) -> Bool {
  sections.size <= @width
    and every slot in 0..@width { @slot_in(row, slot) == (sections.get(slot) else @padding) }
}

pub spec fn Layout.packs(self, row: [u32], sections: [SectionId], misses_required: Bool) -> Bool {
  opaque

  @lists(row, sections) and @slot_in(row, @width) == Int(misses_required)
}

pub inline fn Layout.slots<n>(self) -> Size {
  if n > 0 { n } else { @width }
}

pub inline fn Layout.row_words<n>(self) -> Size { @word_of<n>(@slots<n>()) + 1 }

// Which of a row's words has this slot.
pub inline fn Layout.word_of<n>(self, slot: Size) -> Size {
  if n > 0 or @is_paired { slot >> 1 } else { slot }
}

pub inline fn Layout.unpack<n>(self, word: u32, slot: Size) -> u32 {
  if n == 0 and not @is_paired {
    word
  } else if (slot & 1) == 0 {
    word & 0xffff
  } else {
    word >> 16
  }
}

pub inline fn Layout.row<n>(self, words: [u32], option: OptionId) -> [u32] {
  claim if @suits(n) { result == @row_in(words, option) }

  start = Int(option) * @row_words<n>()
  words[start..start + @row_words<n>()]
}

pub inline fn Layout.section<n>(self, row: [u32], slot: Size) -> SectionId {
  claim if @suits(n) { result == @slot_in(row, slot) }

  @unpack<n>(row[@word_of<n>(slot)], slot)
}

pub inline fn Layout.misses_required<n>(self, row: [u32]) -> Bool {
  @section<n>(row, @slots<n>()) != 0
}

fn Layout.pack(self, edit row: [u32], sections: [SectionId], misses_required: Bool) {
  proved require @is_valid() and row.size == @row_size()
  proved require sections.size <= @width and every id in sections { id < @padding }
  claim @packs(row, sections, misses_required)

  flag = u32(Int(misses_required))
  if not @is_paired {
    row.fill(@padding)
    row[..sections.size].copy_from(sections)
    row[@width] = flag
    return
  }

  for at, edit word in row {
    high = if 2 * at + 1 == @width { flag } else { sections.get(2 * at + 1) else @padding }
    word = (sections.get(2 * at) else @padding) | (high << 16)
  }
}

// A student's options, before they're packed.
pub spec data Listing {
  timetables: List<Timetable>,
  misses_required: List<Bool>,  // For each timetable, and then for having none.
}

pub spec fn Listing.new(
  sections: [Section],
  required: [CourseId],
  timetables: [Timetable],
) -> Listing {
  Listing {
    timetables,
    misses_required: range_list(0, timetables.size + 1)
      .map(position => lacks_any(sections, required, sections_at(timetables, position))),
  }
}

pub spec fn lacks_any(sections: [Section], required: [CourseId], ids: [SectionId]) -> Bool {
  required.any(course => not ids.any(id => id < sections.size and sections[id].course == course))
}

pub spec fn Listing.misses(self, position: Int) -> Bool {
  @misses_required.get(position) else false
}

// The ids are below `section_count`, and none is there twice.
pub spec fn are_distinct_sections(ids: [SectionId], section_count: Int) -> Bool {
  (every id in ids { id < section_count }) and every j in 0..ids.size {
    every i in 0..j { ids[i] != ids[j] }
  }
}

pub spec fn Listing.is_valid(self, section_count: Int) -> Bool {
  opaque

  every timetable in @timetables { are_distinct_sections(timetable.sections, section_count) }
}

// Some students' options, one after another. They wait here until the table's width is known.
pub type Listings {
  timetable_counts: List<u32> = [],  // For each student.
  most_sections: Size = 0,

  // Each option is twice its size, plus 1 if it misses a required course, and then its sections.
  varints: List<u8> = [],
  pub readonly added: ProofOnly<List<Listing>> = proof_only([]),
}
  claim @timetable_counts.size == @added.size
  claim every at, listing in @added {
    @timetable_counts.get(at) is some(count)
      and count == listing.timetables.size
      and listing.is_within(@most_sections)
  }
  claim @varints == encoded(numbers_from(@added, 0))

pub fn Listings.new() -> Listings {
  claim result.added.is_empty()

  Listings {}
}

pub fn Listings.add(edit self, sections: [Section], required: [CourseId], timetables: [Timetable]) {
  spec listing = Listing.new(sections, required, timetables)
  claim @added == old @added + [listing]

  @timetable_counts.push(u32(timetables.size))
  for position in 0..timetables.size + 1 {
    invariant @varints + encoded(listing.numbers(position))
      == old @varints + encoded(listing.numbers(0))
    invariant @most_sections >= old @most_sections
    invariant every done in 0..position { sections_at(timetables, done).size <= @most_sections }

    ids: [SectionId] = if timetables.get(position) is some(timetable) {
      timetable.sections
    } else {
      []
    }

    misses_required = required.any(course => not ids.any(id => sections[id].course == course))
    @most_sections = max(@most_sections, ids.size)
    write_option(edit @varints, ids, misses_required)
    prove misses_required == listing.misses(position)
    proof encoded_join(option_numbers(ids, misses_required), listing.numbers(position + 1))
  }

  proof one_more_listing(@added, listing, 0)
  proof encoded_join(numbers_from(@added, 0), listing.numbers(0))
  @added = proof_only(@added + [listing])
}

inline fn write_option(edit varints: List<u8>, sections: [SectionId], misses_required: Bool) {
  claim varints == old varints + encoded(option_numbers(sections, misses_required))

  spec numbers = option_numbers(sections, misses_required)
  leb128.put(edit varints, u64(2 * sections.size + Int(misses_required)))
  for at, id in sections {
    invariant varints == old varints + encoded(numbers[..at + 1])

    leb128.put(edit varints, id)
  }
}

// Reads back the options of some Listings.
type Reader { varints: [u8], at: Int = 0, unread: ProofOnly<List<u64>> }
  claim 0 <= @at <= @varints.size and @varints[@at..] == encoded(@unread)

// Reads the next option into `sections`, and returns whether it misses a required course.
fn Reader.read_option(edit self, edit sections: List<SectionId>) -> Bool {
  claim old @unread == option_numbers(sections, result) + @unread

  header = @read_number()
  sections.clear()
  for done in 0..header / 2 {
    invariant sections.size == done
    invariant old @unread == [u64(header)] + sections.map(id => u64(id)) + @unread

    sections.push(@read_number())
  }

  header % 2 == 1
}

inline fn Reader.read_number(edit self) -> u32 {
  claim old @unread == [u64(result)] + @unread

  proof if @unread.size > 0 {
    prove encoded(@unread) == leb128.encoding(Int(@unread[0])) + encoded(@unread[1..])
    leb128.reads_back(@varints[@at..], @unread[0])
  }

  number = leb128.read(@varints, edit @at) else panic("every option was written whole")
  @unread = proof_only(@unread[1..])
  u32(number)
}

pub spec fn joined(parts: [Listings]) -> [Listing] { parts.flat_map(part => part.added) }

// `groups` has each student's.
pub fn Options.new(
  parts: [Listings],
  groups: [GroupId],
  group_count: Size,
  section_count: Size,
) -> Options {
  spec listings = joined(parts)
  require every group in groups { group < group_count }
  proved require listings.size == groups.size
  proved require every listing in listings { listing.is_valid(section_count) }
  claim result.listings == listings and result.groups == groups
  claim result.group_starts.size == group_count + 1 and result.layout.padding == section_count

  students = by_group(groups)
  favorites = inverse(students)
  fallbacks = find_fallbacks(parts, students)
  layout = Layout.new(most_sections(parts), u32(section_count))
  proof lists_are_apart(fallbacks, students, favorites, listings)
  Options {
    words: pack_all(parts, layout, favorites, fallbacks),
    group_starts: find_group_starts(students, groups, group_count),
    favorites,
    students,
    fallbacks,
    layout,
    listings: proof_only(listings),
    groups: proof_only(groups),
  }
}

fn by_group(groups: [GroupId]) -> List<StudentId> {
  claim result.size == groups.size and is_reordering(result) and is_by_group(result, groups)
  claim keeps_file_order(result, groups)

  var students = List.filled_by(groups.size, id => u32(id))
  spec unsorted = students
  students.sort_by_int(id => groups[id])
  prove every id in 0..groups.size { unsorted[id] == id and students.has(unsorted[id]) }
  students
}

fn inverse(students: [StudentId]) -> List<OptionId> {
  proved require is_reordering(students)
  claim result.size == students.size and are_inverses(students, result)

  var favorites = List.filled(students.size, u32(0))
  for favorite, id in students {
    invariant every done in 0..favorite { favorites[students[done]] == done }

    favorites[id] = u32(favorite)
  }

  favorites
}

fn find_group_starts(students: [StudentId], groups: [GroupId], group_count: Size) -> List<Size> {
  proved require is_by_group(students, groups), every group in groups { group < group_count }
  claim result.size == group_count + 1 and are_grouped(students, groups, result)

  List.filled_by(group_count + 1, group => group_start(students, groups, group))
}

fn group_start(students: [StudentId], groups: [GroupId], group: Size) -> Size {
  claim if is_by_group(students, groups) { is_group_start(students, groups, group, result) }

  Size(students.partition_point(id => groups[id] < group))
}

fn find_fallbacks(parts: [Listings], students: [StudentId]) -> List<OptionId> {
  spec listings = joined(parts)
  claim result.size == students.size + 1 and are_spaced(result, students, listings)

  timetable_counts = parts.flat_map(part => part.timetable_counts)
  proof counts_are_joined(parts)
  var fallbacks: List<OptionId> = [u32(students.size)]
  for favorite, id in students {
    invariant fallbacks.size == favorite + 1
      and fallbacks[0] == students.size
      and is_rising(fallbacks)
    invariant every done in 0..favorite {
      listings.get(students[done]) is some(listing)
        and fallbacks[done + 1] == fallbacks[done] + listing.timetables.size
    }

    fallbacks.push(fallbacks[favorite] + timetable_counts[id])
  }

  fallbacks
}

fn most_sections(parts: [Listings]) -> Size {
  claim every part in parts { part.most_sections <= result }

  parts.map(part => part.most_sections).max() else 0
}

fn pack_all(
  parts: [Listings],
  layout: Layout,
  favorites: [OptionId],
  fallbacks: [OptionId],
) -> List<u32> {
  spec listings = joined(parts)
  proved require layout.is_valid()
    and favorites.size == listings.size
    and fallbacks.size == favorites.size + 1
  proved require are_apart(fallbacks, favorites, listings)
  proved require every part in parts { part.most_sections <= layout.width }
  proved require every listing in listings { listing.is_valid(layout.padding) }
  claim result.size == fallbacks[favorites.size] * layout.row_size()
  claim every id, listing in listings {
    has_rows(layout, result, fallbacks, favorites[id], listing)
  }

  var words = List.filled(fallbacks[favorites.size] * layout.row_words<0>(), u32(0))
  var id: Size = 0, sections = List<SectionId>()
  for parts_done, part in parts {
    invariant id == joined(parts[..parts_done]).size and id <= listings.size
    invariant every done in 0..id {
      has_rows(layout, words, fallbacks, favorites[done], listings[done])
    }

    proof part_is_joined(parts, parts_done)
    spec first = id
    var reader = Reader { varints: part.varints, unread: proof_only(numbers_from(part.added, 0)) }
    for at, count in part.timetable_counts {
      invariant id == first + at and reader.unread == numbers_from(part.added, at)
      invariant every done in 0..id {
        has_rows(layout, words, fallbacks, favorites[done], listings[done])
      }

      spec before = words
      prove listings[id] == part.added[at]
      prove reader.unread == listings[id].numbers(0) + numbers_from(part.added, at + 1)
      rows = Rows {
        favorite: favorites[id],
        first_fallback: fallbacks[favorites[id]],
        count,
        listing: proof_only(listings[id]),
      }

      reader.pack_student(layout, rows, edit words, edit sections)
      proof earlier_rows_are_kept(layout, before, words, fallbacks, favorites, listings, id)
      id += 1
    }
  }

  words
}

// Where one student's options go. `count` is how many fallbacks they have.
type Rows { favorite: OptionId, first_fallback: OptionId, count: u32, listing: ProofOnly<Listing> }
  claim @favorite < @first_fallback and @count == @listing.timetables.size

// `sections` is scratch space.
inline fn Reader.pack_student(
  edit self,
  layout: Layout,
  rows: Rows,
  edit words: [u32],
  edit sections: List<SectionId>,
) {
  spec listing = rows.listing
  proved require layout.is_valid()
    and listing.is_within(layout.width)
    and listing.is_valid(layout.padding)
  proved require listing.numbers(0).is_prefix_of(@unread)
  claim @unread == (old @unread)[listing.numbers(0).size..]
  claim packs_first(layout, words, rows.favorite, rows.first_fallback, listing, rows.count + 1)
  claim keeps_other_rows(layout, old words, words, rows.favorite, rows.first_fallback, rows.count)

  spec rest = @unread[listing.numbers(0).size..]
  for position in 0..rows.count + 1 {
    invariant @unread == listing.numbers(position) + rest
    invariant packs_first(layout, words, rows.favorite, rows.first_fallback, listing, position)
    invariant keeps_other_rows(
      layout,
      old words,
      words,
      rows.favorite,
      rows.first_fallback,
      rows.count,
    )

    spec listed = sections_at(listing.timetables, position)
    option = if position == 0 { rows.favorite } else { rows.first_fallback + position - 1 }
    misses_required = @read_option(edit sections)
    proof reads_one_way(
      sections,
      misses_required,
      @unread,
      listed,
      listing.misses(position),
      listing.numbers(position + 1) + rest,
    )
    layout.pack_option(edit words, option, sections, misses_required)
  }
}

inline fn Layout.pack_option(
  self,
  edit words: [u32],
  option: OptionId,
  sections: [SectionId],
  misses_required: Bool,
) {
  proved require @is_valid() and sections.size <= @width and every id in sections { id < @padding }
  claim @packs(@row_in(words, option), sections, misses_required)
  claim every other: Int {
    other == option or @row_in(words, other) == @row_in(old words, other)
  }

  @pack(edit words.chunk(option, @row_words<0>()), sections, misses_required)
  prove @row_in(words, option) == words[option * @row_size()..option * @row_size() + @row_size()]
  prove every other: Int {
    other == option or @row_in(words, other) == @row_in(old words, other)
  } by {
    prove if other < option { other * @row_size() + @row_size() <= option * @row_size() }
    prove if other > option { option * @row_size() + @row_size() <= other * @row_size() }
  }
}

pub spec fn Options.group_of(self, favorite: Int) -> Int {
  student = @students.get(favorite) else return 0
  Int(@groups.get(student) else 0)
}

pub spec fn Options.listing(self, favorite: Int) -> Listing {
  opaque

  nothing = Listing { timetables: [], misses_required: [] }
  student = @students.get(favorite) else return nothing
  @listings.get(student) else nothing
}

pub spec fn Options.option_of(self, favorite: Int, position: Int) -> Int {
  option_at(favorite, @fallbacks.get(favorite) else 0, position)
}

// The inverse of `option_of`.
pub spec fn Options.position_of(self, favorite: Int, option: Int) -> Int {
  first_fallback = @fallbacks.get(favorite) else 0
  if option == favorite {
    0
  } else if option >= first_fallback {
    option - first_fallback + 1
  } else {
    -1
  }
}

pub spec fn Options.next(self, option: Int) -> Int {
  if option < @students.size { Int(@fallbacks.get(option) else 0) } else { option + 1 }
}

pub spec fn Options.slot(self, option: Int, slot: Int) -> u32 {
  @layout.slot_in(@layout.row_in(@words, option), slot)
}

pub fn Options.misses_required(self, option: OptionId) -> Bool {
  @layout.misses_required<0>(@layout.row<0>(@words, option))
}

pub fn Options.count(self) -> Size { @fallbacks[@students.size] }

pub fn Options.timetable_count(self, student: StudentId) -> Size {
  favorite = @favorites[student]
  @fallbacks[favorite + 1] - @fallbacks[favorite]
}

// The option at this position in the student's list. After their timetables comes the empty one.
pub fn Options.listed(self, student: StudentId, position: Size) -> OptionId {
  favorite = @favorites[student]
  if position == 0 { favorite } else { @fallbacks[favorite] + u32(position - 1) }
}

pub fn Options.is_favorite(self, option: OptionId) -> Bool { option < @students.size }

// What a student tries if this option is closed.
pub fn Options.after(self, option: OptionId) -> OptionId {
  if @is_favorite(option) { @fallbacks[option] } else { option + 1 }
}

pub inline fn Options.prefetch_favorite<n>(self, favorite: OptionId) {
  @words.prefetch(Int(favorite) * @layout.row_words<n>())
  @fallbacks.prefetch(favorite)
}

// Starts loading the two cache lines that hold a student's first few fallbacks.
pub inline fn Options.prefetch_fallbacks<n>(self, favorite: OptionId) {
  start = Int(@fallbacks[favorite]) * @layout.row_words<n>()
  @words.prefetch(start)
  @words.prefetch(start + 16)
}

// The most options that any student has.
pub fn Options.longest_list(self) -> Size {
  claim result >= 1

  var longest: Size = 1
  for student in @students { longest = max(longest, @timetable_count(student) + 1) }
  longest
}

// `option` has to be one of this student's.
pub fn Options.choice(self, student: StudentId, option: OptionId) -> Choice {
  favorite = @favorites[student]
  position: Size = if option == favorite { 0 } else { option - @fallbacks[favorite] + 1 }
  if position == @timetable_count(student) { none } else { position }
}

// Calls `visit` with each of the option's sections.
pub inline fn Options.each_section(self, option: OptionId, visit: fn(SectionId)) {
  row = @layout.row<0>(@words, option)
  for slot in 0..@layout.width {
    section = @layout.section<0>(row, slot)
    if section == @layout.padding { break }
    visit(section)
  }
}
