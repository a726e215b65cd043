// Why the table holds what was listed.
part of options

spec fn encoded(numbers: [u64]) -> [u8] { numbers.flat_map(number => leb128.encoding(Int(number))) }

proof fn encoded_join(a: [u64], b: [u64]) { claim encoded(a + b) == encoded(a) + encoded(b) }

spec fn option_numbers(sections: [SectionId], misses_required: Bool) -> [u64] {
  [u64.wrap(2 * sections.size + Int(misses_required))] + sections.map(id => u64(id))
}

// The numbers for the options from this position on.
spec fn Listing.numbers(self, position: Int) -> [u64] {
  decreases max(@timetables.size + 1 - position, 0)

  if position > @timetables.size { return [] }
  option_numbers(sections_at(@timetables, position), @misses(position)) + @numbers(position + 1)
}

spec fn numbers_from(listings: [Listing], first: Int) -> [u64] {
  decreases max(listings.size - first, 0)

  listing = listings.get(first) else return []
  listing.numbers(0) + numbers_from(listings, first + 1)
}

proof fn one_more_listing(listings: [Listing], next: Listing, first: Int) {
  require 0 <= first <= listings.size
  decreases listings.size - first
  claim numbers_from(listings + [next], first) == numbers_from(listings, first) + next.numbers(0)

  if first < listings.size { one_more_listing(listings, next, first + 1) }
}

spec fn Listing.is_within(self, width: Int) -> Bool {
  every position in 0..@timetables.size { sections_at(@timetables, position).size <= width }
}

proof fn reads_one_way(
  a: [SectionId],
  a_misses: Bool,
  after_a: [u64],
  b: [SectionId],
  b_misses: Bool,
  after_b: [u64],
) {
  require a.size <= 1 << 56, b.size <= 1 << 56
  require option_numbers(a, a_misses) + after_a == option_numbers(b, b_misses) + after_b
  claim a == b and a_misses == b_misses and after_a == after_b
}

proof fn part_is_joined(parts: [Listings], at: Int) {
  spec first = joined(parts[..at]).size

  require 0 <= at < parts.size

  claim joined(parts[..at + 1]).size == first + parts[at].added.size
  claim first + parts[at].added.size <= joined(parts).size
  claim every i, listing in parts[at].added { joined(parts)[first + i] == listing }
}

proof fn counts_are_joined(parts: [Listings]) {
  spec counts = parts.flat_map(part => part.timetable_counts)
  claim counts.size == joined(parts).size
  claim every id, listing in joined(parts) { counts[id] == listing.timetables.size }

  if parts.size > 0 { counts_are_joined(parts[..parts.size - 1]) }
}

// It has each number below its size just once.
spec fn is_reordering(ids: [u32]) -> Bool {
  (every id in ids { id < ids.size })
    and (every j in 0..ids.size {
      every i in 0..j { ids[i] != ids[j] }
    })
    and every wanted in 0..ids.size {
      any id in ids { id == wanted }
    }
}

spec fn are_inverses(a: [u32], b: [u32]) -> Bool {
  opaque

  (every at, value in a { value < b.size and b[value] == at })
    and every at, value in b { value < a.size and a[value] == at }
}

spec fn is_by_group(students: [StudentId], groups: [GroupId]) -> Bool {
  (every id in students { id < groups.size }) and every later in 0..students.size {
    every earlier in 0..later { groups[students[earlier]] <= groups[students[later]] }
  }
}

// Within a group, the students keep the order of their file.
pub spec fn keeps_file_order(students: [StudentId], groups: [GroupId]) -> Bool {
  opaque

  every later in 0..students.size {
    every earlier in 0..later {
      groups.get(students[earlier]) != groups.get(students[later])
        or students[earlier] < students[later]
    }
  }
}

spec fn is_group_start(students: [StudentId], groups: [GroupId], group: Int, start: Int) -> Bool {
  start <= students.size
    and every at, id in students { id < groups.size and (at < start) == (groups[id] < group) }
}

spec fn are_grouped(students: [StudentId], groups: [GroupId], starts: [Size]) -> Bool {
  opaque

  starts.size > 0
    and (every group in groups { group < starts.size - 1 })
    and every group, start in starts { is_group_start(students, groups, group, start) }
}

spec fn is_rising(ids: [OptionId]) -> Bool {
  every j in 0..ids.size {
    every i in 0..j { ids[i] <= ids[j] }
  }
}

// The fallbacks come after the favorites, and each student has as many as they have timetables.
spec fn are_spaced(fallbacks: [OptionId], students: [StudentId], listings: [Listing]) -> Bool {
  opaque

  fallbacks.size == students.size + 1
    and fallbacks[0] == students.size
    and is_rising(fallbacks)
    and every favorite, id in students {
      listings.get(id) is some(listing)
        and fallbacks[favorite + 1] == fallbacks[favorite] + listing.timetables.size
    }
}

// No option belongs to two students.
spec fn are_apart(fallbacks: [OptionId], favorites: [OptionId], listings: [Listing]) -> Bool {
  favorites.size == listings.size
    and (every favorite in favorites {
      favorite < fallbacks.size and favorite < favorites.size <= fallbacks[favorite]
    })
    and every b in 0..favorites.size {
      every a in 0..b {
        favorites[a] != favorites[b]
          and (fallbacks[favorites[a]] + listings[a].timetables.size <= fallbacks[favorites[b]]
            or fallbacks[favorites[b]] + listings[b].timetables.size <= fallbacks[favorites[a]])
      }
    }
}

spec fn option_at(favorite: Int, first_fallback: Int, position: Int) -> Int {
  if position == 0 { favorite } else { first_fallback + position - 1 }
}

// The student's first `count` options have been packed.
spec fn packs_first(
  layout: Layout,
  words: [u32],
  favorite: Int,
  first_fallback: Int,
  listing: Listing,
  count: Int,
) -> Bool {
  every position in 0..count {
    layout.packs(
      layout.row_in(words, option_at(favorite, first_fallback, position)),
      sections_at(listing.timetables, position),
      listing.misses(position),
    )
  }
}

spec fn has_rows(
  layout: Layout,
  words: [u32],
  fallbacks: [OptionId],
  favorite: Int,
  listing: Listing,
) -> Bool {
  opaque

  fallbacks.get(favorite) is some(first_fallback)
    and listing.timetables.size <= u32.max_value()
    and packs_first(layout, words, favorite, first_fallback, listing, listing.timetables.size + 1)
}

spec fn keeps_other_rows(
  layout: Layout,
  before: [u32],
  after: [u32],
  favorite: Int,
  first_fallback: Int,
  count: Int,
) -> Bool {
  every other: Int {
    other == favorite
      or first_fallback <= other < first_fallback + count
      or layout.row_in(after, other) == layout.row_in(before, other)
  }
}

proof fn earlier_rows_are_kept(
  layout: Layout,
  before: [u32],
  after: [u32],
  fallbacks: [OptionId],
  favorites: [OptionId],
  listings: [Listing],
  id: Int,
) {
  require 0 <= id < favorites.size, are_apart(fallbacks, favorites, listings)
  require keeps_other_rows(
    layout,
    before,
    after,
    favorites[id],
    fallbacks[favorites[id]],
    listings[id].timetables.size,
  )
  require every done in 0..id {
    has_rows(layout, before, fallbacks, favorites[done], listings[done])
  }

  claim every done in 0..id {
    has_rows(layout, after, fallbacks, favorites[done], listings[done])
  }
}

pub proof fn Options.has_group_start(self, group: Int) {
  require 0 <= group < @group_starts.size
  claim @group_starts[group] <= @students.size
  claim every favorite in 0..@students.size {
    (favorite < @group_starts[group]) == (@group_of(favorite) < group)
  }
}

pub proof fn Options.group_starts_rise(self) {
  claim @group_starts.first() == 0 and @group_starts.last() == @students.size
  claim @students.size <= u32.max_value()
  claim every j in 0..@group_starts.size {
    every i in 0..j { @group_starts[i] <= @group_starts[j] }
  }

  prove every j in 0..@group_starts.size {
    every i in 0..j { @group_starts[i] <= @group_starts[j] }
  } by {
    prove @group_starts[j] == @students.size or @group_of(@group_starts[j]) >= j
  }
}

pub proof fn Options.numbers_every_student(self) {
  claim every favorite, id in @students { id < @favorites.size and @favorites[id] == favorite }
  claim every id, favorite in @favorites { favorite < @students.size and @students[favorite] == id }
}

pub proof fn Options.holds(self, favorite: Int, position: Int) {
  spec listing = @listing(favorite)
  spec sections = sections_at(listing.timetables, position)

  require 0 <= favorite < @students.size, 0 <= position <= listing.timetables.size

  claim @students.size <= @fallbacks[favorite]
    and @fallbacks[favorite + 1] <= @fallbacks[@students.size]
  claim @fallbacks[favorite + 1] == @fallbacks[favorite] + listing.timetables.size
  claim are_distinct_sections(sections, @layout.padding)
  claim @layout.packs(
    @layout.row_in(@words, @option_of(favorite, position)),
    sections,
    listing.misses(position),
  )
}

pub proof fn Options.fallbacks_rise(self) {
  claim @fallbacks[0] == @students.size and is_rising(@fallbacks)
}
