// Why the table holds what was listed.
part of options

spec fn encoded(numbers: [u64]) -> [u8] { numbers.flat_map(number => leb128.encoding(Int(number))) }

proof fn encoded_join(a: [u64], b: [u64]) { claim encoded(a + b) == encoded(a) + encoded(b) }

spec fn option_numbers(sections: [SectionId], misses_required: Bool) -> [u64] {
  [u64.wrap(2 * sections.size + Int(misses_required))] + sections.map(id => u64(id))
}

// The numbers for the options from this position on.
spec fn Listing.numbers(self, position: Int) -> [u64] {
  decreases max(@timetables.size + 1 - position, 0)

  if position > @timetables.size { return [] }
  option_numbers(sections_at(@timetables, position), @misses(position)) + @numbers(position + 1)
}

spec fn numbers_from(listings: [Listing], first: Int) -> [u64] {
  decreases max(listings.size - first, 0)

  listing = listings.get(first) else return []
  listing.numbers(0) + numbers_from(listings, first + 1)
}

proof fn one_more_listing(listings: [Listing], next: Listing, first: Int) {
  require 0 <= first <= listings.size
  decreases listings.size - first
  claim numbers_from(listings + [next], first) == numbers_from(listings, first) + next.numbers(0)

  if first < listings.size { one_more_listing(listings, next, first + 1) }
}

spec fn Listing.is_within(self, width: Int) -> Bool {
  every position in 0..@timetables.size { sections_at(@timetables, position).size <= width }
}
