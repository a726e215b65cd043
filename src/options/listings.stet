// The students' options as they're read, before they're packed.
part of options

// A student's options, before they're packed.
pub spec data Listing {
  timetables: List<Timetable>,
  misses_required: List<Bool>,  // For each timetable, and then for having none.
}

pub spec fn Listing.new(
  sections: [Section],
  required: [CourseId],
  timetables: [Timetable],
) -> Listing {
  Listing {
    timetables,
    misses_required: range_list(0, timetables.size + 1)
      .map(position => lacks_any(sections, required, sections_at(timetables, position))),
  }
}

pub spec fn lacks_any(sections: [Section], required: [CourseId], ids: [SectionId]) -> Bool {
  required.any(course => not ids.any(id => id < sections.size and sections[id].course == course))
}

pub spec fn Listing.misses(self, position: Int) -> Bool {
  @misses_required.get(position) else false
}

// The ids are below `section_count`, and none is there twice.
pub spec fn are_distinct_sections(ids: [SectionId], section_count: Int) -> Bool {
  (every id in ids { id < section_count }) and every j in 0..ids.size {
    every i in 0..j { ids[i] != ids[j] }
  }
}

pub spec fn Listing.is_valid(self, section_count: Int) -> Bool {
  opaque

  every timetable in @timetables { are_distinct_sections(timetable.sections, section_count) }
}

// Some students' options, one after another. They wait here until the table's width is known.
pub type Listings {
  timetable_counts: List<u32> = [],  // For each student.
  most_sections: Size = 0,

  // Each option is twice its size, plus 1 if it misses a required course, and then its sections.
  varints: List<u8> = [],
  pub readonly added: ProofOnly<List<Listing>> = proof_only([]),
}
  claim @timetable_counts.size == @added.size
  claim every at, listing in @added {
    @timetable_counts.get(at) is some(count)
      and count == listing.timetables.size
      and listing.is_within(@most_sections)
  }
  claim @varints == encoded(numbers_from(@added, 0))

pub fn Listings.new() -> Listings {
  claim result.added.is_empty()

  Listings {}
}

pub fn Listings.add(edit self, sections: [Section], required: [CourseId], timetables: [Timetable]) {
  spec listing = Listing.new(sections, required, timetables)
  claim @added == old @added + [listing]

  @timetable_counts.push(u32(timetables.size))
  for position in 0..timetables.size + 1 {
    invariant @varints + encoded(listing.numbers(position))
      == old @varints + encoded(listing.numbers(0))
    invariant @most_sections >= old @most_sections
    invariant every done in 0..position { sections_at(timetables, done).size <= @most_sections }

    ids: [SectionId] = if timetables.get(position) is some(timetable) {
      timetable.sections
    } else {
      []
    }

    misses_required = required.any(course => not ids.any(id => sections[id].course == course))
    @most_sections = max(@most_sections, ids.size)
    write_option(edit @varints, ids, misses_required)
    prove misses_required == listing.misses(position)
    proof encoded_join(option_numbers(ids, misses_required), listing.numbers(position + 1))
  }

  proof one_more_listing(@added, listing, 0)
  proof encoded_join(numbers_from(@added, 0), listing.numbers(0))
  @added = proof_only(@added + [listing])
}

inline fn write_option(edit varints: List<u8>, sections: [SectionId], misses_required: Bool) {
  claim varints == old varints + encoded(option_numbers(sections, misses_required))

  spec numbers = option_numbers(sections, misses_required)
  leb128.put(edit varints, u64(2 * sections.size + Int(misses_required)))
  for at, id in sections {
    invariant varints == old varints + encoded(numbers[..at + 1])

    leb128.put(edit varints, id)
  }
}

// Reads back the options of some Listings.
type Reader { varints: [u8], at: Int = 0, unread: ProofOnly<List<u64>> }
  claim 0 <= @at <= @varints.size and @varints[@at..] == encoded(@unread)

// Reads the next option into `sections`, and returns whether it misses a required course.
fn Reader.read_option(edit self, edit sections: List<SectionId>) -> Bool {
  claim old @unread == option_numbers(sections, result) + @unread

  header = @read_number()
  sections.clear()
  for done in 0..header / 2 {
    invariant sections.size == done
    invariant old @unread == [u64(header)] + sections.map(id => u64(id)) + @unread

    sections.push(@read_number())
  }

  header % 2 == 1
}

inline fn Reader.read_number(edit self) -> u32 {
  claim old @unread == [u64(result)] + @unread

  proof if @unread.size > 0 {
    prove encoded(@unread) == leb128.encoding(Int(@unread[0])) + encoded(@unread[1..])
  }

  number = leb128.read(@varints, edit @at) else panic("every option was written whole")
  @unread = proof_only(@unread[1..])
  u32(number)
}

pub spec fn joined(parts: [Listings]) -> [Listing] { parts.flat_map(part => part.added) }
