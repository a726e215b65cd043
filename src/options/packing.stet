// Numbers the options, and packs them into the table.
part of options

// `groups` has each student's.
pub fn Options.new(
  parts: [Listings],
  groups: [GroupId],
  group_count: Size,
  section_count: Size,
) -> Options {
  spec listings = joined(parts)
  require every group in groups { group < group_count }
  proved require listings.size == groups.size
  proved require every listing in listings { listing.is_valid(section_count) }
  claim result.listings == listings and result.groups == groups
  claim result.group_starts.size == group_count + 1 and result.layout.padding == section_count

  students = by_group(groups)
  favorites = inverse(students)
  fallbacks = find_fallbacks(parts, students)
  layout = Layout.new(most_sections(parts), u32(section_count))
  Options {
    words: pack_all(parts, layout, favorites, fallbacks),
    group_starts: find_group_starts(students, groups, group_count),
    favorites,
    students,
    fallbacks,
    layout,
    listings: proof_only(listings),
    groups: proof_only(groups),
  }
}

fn by_group(groups: [GroupId]) -> List<StudentId> {
  claim result.size == groups.size and is_reordering(result) and is_by_group(result, groups)
  claim keeps_file_order(result, groups)

  var students = List.filled_by(groups.size, id => u32(id))
  students.sort_by_int(id => groups[id])
  students
}

fn inverse(students: [StudentId]) -> List<OptionId> {
  proved require is_reordering(students)
  claim result.size == students.size and are_inverses(students, result)

  var favorites = List.filled(students.size, u32(0))
  for favorite, id in students { favorites[id] = u32(favorite) }

  favorites
}

fn find_group_starts(students: [StudentId], groups: [GroupId], group_count: Size) -> List<Size> {
  proved require is_by_group(students, groups), every group in groups { group < group_count }
  claim result.size == group_count + 1 and are_grouped(students, groups, result)

  List.filled_by(group_count + 1, group => group_start(students, groups, group))
}

fn group_start(students: [StudentId], groups: [GroupId], group: Size) -> Size {
  claim if is_by_group(students, groups) { is_group_start(students, groups, group, result) }

  Size(students.partition_point(id => groups[id] < group))
}

fn find_fallbacks(parts: [Listings], students: [StudentId]) -> List<OptionId> {
  spec listings = joined(parts)
  claim result.size == students.size + 1 and are_spaced(result, students, listings)

  timetable_counts = parts.flat_map(part => part.timetable_counts)
  proof counts_are_joined(parts)
  var fallbacks: List<OptionId> = [u32(students.size)]
  for favorite, id in students {
    invariant fallbacks.size == favorite + 1
      and fallbacks[0] == students.size
      and is_rising(fallbacks)

    fallbacks.push(fallbacks[favorite] + timetable_counts[id])
  }

  fallbacks
}

fn most_sections(parts: [Listings]) -> Size {
  claim every part in parts { part.most_sections <= result }

  parts.map(part => part.most_sections).max() else 0
}

fn pack_all(
  parts: [Listings],
  layout: Layout,
  favorites: [OptionId],
  fallbacks: [OptionId],
) -> List<u32> {
  spec listings = joined(parts)
  proved require layout.is_valid()
    and favorites.size == listings.size
    and fallbacks.size == favorites.size + 1
  proved require are_apart(fallbacks, favorites, listings)
  proved require every part in parts { part.most_sections <= layout.width }
  proved require every listing in listings { listing.is_valid(layout.padding) }
  claim result.size == fallbacks[favorites.size] * layout.row_size()
  claim every id, listing in listings {
    has_rows(layout, result, fallbacks, favorites[id], listing)
  }

  var words = List.filled(fallbacks[favorites.size] * layout.row_words<0>(), u32(0))
  var id: Size = 0, sections = List<SectionId>()
  for parts_done, part in parts {
    invariant id == joined(parts[..parts_done]).size and id <= listings.size

    proof part_is_joined(parts, parts_done)
    spec first = id
    var reader = Reader { varints: part.varints, unread: proof_only(numbers_from(part.added, 0)) }
    for at, count in part.timetable_counts {
      invariant id == first + at and reader.unread == numbers_from(part.added, at)

      spec before = words
      rows = Rows {
        favorite: favorites[id],
        first_fallback: fallbacks[favorites[id]],
        count,
        listing: proof_only(listings[id]),
      }

      reader.pack_student(layout, rows, edit words, edit sections)
      proof earlier_rows_are_kept(layout, before, words, fallbacks, favorites, listings, id)
      id += 1
    }
  }

  words
}

// Where one student's options go. `count` is how many fallbacks they have.
type Rows { favorite: OptionId, first_fallback: OptionId, count: u32, listing: ProofOnly<Listing> }
  claim @favorite < @first_fallback and @count == @listing.timetables.size

// `sections` is scratch space.
inline fn Reader.pack_student(
  edit self,
  layout: Layout,
  rows: Rows,
  edit words: [u32],
  edit sections: List<SectionId>,
) {
  spec listing = rows.listing
  proved require layout.is_valid()
    and listing.is_within(layout.width)
    and listing.is_valid(layout.padding)
  proved require listing.numbers(0).is_prefix_of(@unread)
  claim @unread == (old @unread)[listing.numbers(0).size..]
  claim packs_first(layout, words, rows.favorite, rows.first_fallback, listing, rows.count + 1)
  claim keeps_other_rows(layout, old words, words, rows.favorite, rows.first_fallback, rows.count)

  spec rest = @unread[listing.numbers(0).size..]
  for position in 0..rows.count + 1 {
    invariant @unread == listing.numbers(position) + rest

    spec listed = sections_at(listing.timetables, position)
    option = if position == 0 { rows.favorite } else { rows.first_fallback + position - 1 }
    misses_required = @read_option(edit sections)
    proof reads_one_way(
      sections,
      misses_required,
      @unread,
      listed,
      listing.misses(position),
      listing.numbers(position + 1) + rest,
    )
    layout.pack_option(edit words, option, sections, misses_required)
  }
}

inline fn Layout.pack_option(
  self,
  edit words: [u32],
  option: OptionId,
  sections: [SectionId],
  misses_required: Bool,
) {
  proved require @is_valid() and sections.size <= @width and every id in sections { id < @padding }
  claim @packs(@row_in(words, option), sections, misses_required)
  claim every other: Int {
    other == option or @row_in(words, other) == @row_in(old words, other)
  }

  @pack(edit words.chunk(option, @row_words<0>()), sections, misses_required)
}
