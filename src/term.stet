// A term's sections and students, in plain form. Only this module can add to a Term, and it lets in
// no timetable that clashes, so nothing that hands out timetables has to look at the clock.
import ./meetings { Meeting }

// The most that sections.csv may give a section, or its twin.
pub const max_places_in_file = 32_767
pub type PlacesInFile = u16 where it <= max_places_in_file

// A vector lane counts places in 16 bits, which have to hold a section's own and those added to it.
pub const max_places_with_twins = 65_534
pub type Capacity = u16 where it <= max_places_with_twins

// The places that a run may add to every section.
pub type Raise = Int where 0 <= it <= 999, "has to be from 0 to 999"

// Each of these is a position in one of a Term's lists.
pub type GroupId = u32
pub type CourseId = u32
pub type SectionId = u32
pub type StudentId = u32

pub data Section {
  name: Text,
  course: CourseId,
  capacity: Capacity,    // With any raise, and the twins that have been added.
  extra: PlacesInFile,   // The size of each twin, or 0 if it can't have any.
  held_back: Raise = 0,  // A trial section's raise, which it only gets with its first twin.
  meetings: List<Meeting>,
  partners: List<SectionId> = [],  // As its own row names them.
} where held_back == 0 or (capacity == 0 and extra > 0)

// A section with no places stays closed, whether it's cancelled or a trial.
fn Section.raise(edit self, places: Raise) {
  if @is_trial() { @held_back += places } else if @capacity > 0 { @capacity += u16(places) }
}

// However many twins it's then given, the section has `places` more than it would have had, unless
// it would have had none. Nothing else about it changes, including the size of its twins.
pub spec fn Section.is_raised_from(self, before: Section, places: Raise) -> Bool {
  self == Section { ..before, capacity: @capacity, held_back: @held_back } and every twins: Size {
    unraised = before.capacity_with(twins)
    @capacity_with(twins) == if unraised > 0 { unraised + places } else { 0 }
  }
}

pub spec fn are_raised(after: [Section], before: [Section], places: Raise) -> Bool {
  after.size == before.size
    and every id, section in after { section.is_raised_from(before[id], places) }
}

// No section that was cancelled has a place for anybody, or can get one from a twin.
pub spec fn stay_cancelled(after: [Section], before: [Section]) -> Bool {
  after.size == before.size and every id, section in before {
    if section.capacity == 0 and section.extra == 0 {
      after[id].capacity == 0 and after[id].extra == 0
    }
  }
}

pub fn raise(edit sections: [Section], places: Raise) {
  claim are_raised(sections, old sections, places) and stay_cancelled(sections, old sections)
  claim every id, section in sections { section.is_trial() == (old sections)[id].is_trial() }
  claim if places == 0 { sections == old sections }

  for edit section in sections { section.raise(places) }
}

pub fn Section.can_have_twin(self) -> Bool {
  @extra > 0 and @extra + @held_back <= max_places_with_twins - @capacity
}

// The places that the next twin would bring, or 0 if there can't be one.
pub fn Section.twin_places(self) -> u16 {
  claim result
    == if @extra > 0 and @capacity_with(1) <= 65_534 { @capacity_with(1) - @capacity } else { 0 }

  if @can_have_twin() { @extra + u16(@held_back) } else { 0 }
}

// Its capacity with this many more twins.
pub spec fn Section.capacity_with(self, twins: Int) -> Int {
  @capacity + twins * @extra + if twins > 0 { @held_back } else { 0 }
}

// The section with this many more twins. Nothing changes but its places.
pub spec fn Section.is_grown_from(self, before: Section, twins: Int) -> Bool {
  @capacity == before.capacity_with(twins)
    and @held_back == (if twins > 0 { 0 } else { before.held_back })
    and self == Section { ..before, capacity: @capacity, held_back: @held_back }
}

// Each section has a twin for each time that it's in `added`, wherever that is in the list.
pub spec fn have_twins(after: [Section], before: [Section], added: [SectionId]) -> Bool {
  after.size == before.size and every id, section in after {
    section.is_grown_from(before[id], added.count(each => each == id))
  }
}

pub fn add_twins(edit sections: [Section], added: [SectionId]) {
  claim have_twins(sections, old sections, added) and stay_cancelled(sections, old sections)

  for id in added { sections[id].add_twin() }
}

pub fn Section.add_twin(edit self) {
  require @can_have_twin()

  places = @twin_places()
  @held_back = 0
  @capacity += places
}

// Two sections whose twins a plan tries together.
pub data Pair { earlier: SectionId, later: SectionId } where earlier < later

Pair is Ordered

pub fn Pair.new(a: SectionId, b: SectionId) -> Pair {
  Pair { earlier: min(a, b), later: max(a, b) }
}

pub spec fn Pair.is_named_in(self, sections: [Section]) -> Bool {
  (sections.get(@earlier) is some(first) and first.partners.has(@later))
    or (sections.get(@later) is some(second) and second.partners.has(@earlier))
}

// Each pair comes once, by its earlier section and then its later one.
pub fn pairs(sections: [Section]) -> List<Pair> {
  claim every pair: Pair { result.has(pair) == pair.is_named_in(sections) }

  var found = List<Pair>()
  for id, section in sections {
    invariant every pair: Pair { found.has(pair) == pair.is_named_in(sections[..id]) }

    found.append(section.partners.map(partner => Pair(u32(id), partner)))
  }

  found.sort()
  found.dedup()
  found
}

pub data Timetable {
  rank: Int,  // Its place in the list as the student wrote it, from 1.
  sections: List<SectionId>,
}

pub data Student {
  name: Text,
  group: GroupId,
  required: List<CourseId>,
  timetables: List<Timetable>,  // The best comes first.
}

// A timetable that was left out, and two of its sections that meet at once.
pub data Clash { student: Text, timetable: Timetable, sections: (SectionId, SectionId) }

pub type Term {
  pub readonly groups: List<Text>,  // The highest priority comes first.
  pub readonly courses: List<Text>,
  pub readonly sections: List<Section>,
  pub readonly students: List<Student> = [],
}
  claim every student in @students {
    every timetable in student.timetables { can_attend(@sections, timetable.sections) }
  }

// The sections exist, none is there twice, and no two meet at once.
pub spec fn can_attend(sections: [Section], ids: [SectionId]) -> Bool {
  (every id in ids { id < sections.size }) and every j in 0..ids.size {
    every i in 0..j {
      ids[i] != ids[j] and are_apart(sections[ids[i]], sections[ids[j]])
    }
  }
}

pub spec fn are_apart(a: Section, b: Section) -> Bool {
  every x in a.meetings {
    every y in b.meetings { x.end <= y.start or y.end <= x.start }
  }
}

fn Section.clashes_with(self, other: Section) -> Bool {
  claim result == not are_apart(self, other)

  @meetings.any(mine => other.meetings.any(theirs => mine.overlaps(theirs)))
}

fn find_clash(sections: [Section], ids: [SectionId]) -> (SectionId, SectionId)? {
  require every id in ids { id < sections.size }
  claim (result is none) == can_attend(sections, ids)

  for j in 0..ids.size {
    for i in 0..j {
      if ids[i] == ids[j] or sections[ids[i]].clashes_with(sections[ids[j]]) {
        return (ids[i], ids[j])
      }
    }
  }

  none
}

pub fn Term.new(
  take groups: List<Text>,
  take courses: List<Text>,
  take sections: List<Section>,
) -> Term {
  Term { groups, courses, sections }
}

// Returns the student's timetables that can be attended, and a clash for each of the others.
pub fn sort_out_clashes(sections: [Section], student: Student) -> (List<Timetable>, List<Clash>) {
  claim result.0 == student.timetables.filter(each => can_attend(sections, each.sections))

  var kept = List<Timetable>(), clashes = List<Clash>()
  for timetable in student.timetables {
    if find_clash(sections, timetable.sections) is some(pair) {
      clashes.push(Clash { student: student.name, timetable, sections: pair })
    } else {
      kept.push(timetable)
    }
  }

  (kept, clashes)
}

// Adds the student, without the timetables that clash.
pub fn Term.add_student(edit self, take student: Student) {
  claim @students.last() is some(added)
    and added.timetables == student.timetables.filter(each => can_attend(@sections, each.sections))

  (kept, _) = sort_out_clashes(@sections, student)
  @students.push(Student { ..student, timetables: kept })
}

pub fn Term.raise(edit self, places: Raise) {
  claim are_raised(@sections, old @sections, places)

  // A lottery's order is drawn from these alone.
  claim @groups == old @groups and @students == old @students

  raise(edit @sections, places)
}

pub fn Term.add_twins(edit self, added: [SectionId]) { add_twins(edit @sections, added) }

// A position in a student's `timetables`, or none if all of them were closed.
pub type Choice = Size?

// It's only being tried, so it's closed except as a twin.
pub fn Section.is_trial(self) -> Bool { @capacity == 0 and @extra > 0 }

// What the student would have listed if no section were being tried.
spec fn without_trials(sections: [Section], listed: [Timetable]) -> [Timetable] {
  listed.filter(each => every id in each.sections {
    id < sections.size and (sections[id].capacity > 0 or sections[id].extra == 0)
  })
}

// A student's first choice is the first timetable on their list that names no trial section.
// Returns its position in `kept`, which has those that don't clash, or none if they can never get
// one.
pub fn find_first_choice(sections: [Section], listed: [Timetable], kept: [Timetable]) -> Choice {
  spec wanted = without_trials(sections, listed).first()
  proved require kept == listed.filter(each => can_attend(sections, each.sections))
  claim (result is not none) == (wanted is some(best) and can_attend(sections, best.sections))
  claim if result is some(position) { position < kept.size and wanted == kept[position] }

  first = try listed.first_where(each => not each.sections.any(id => sections[id].is_trial()))
  kept.find(first)
}

// The sections that the student attends after this choice.
pub fn Student.sections(self, choice: Choice) -> [SectionId] {
  if choice is some(position) { @timetables[position].sections } else { [] }
}

// The required courses that the student goes without after this choice.
pub fn Term.missing(self, student: Student, choice: Choice) -> List<CourseId> {
  attended = student.sections(choice)
  student.required.filter(course => not attended.any(id => @sections[id].course == course))
}

// Each section's places as the week begins. `added` gets one more twin, if it can have one.
pub fn Term.places(self, added: SectionId? = none) -> List<u16> {
  claim result.size == @sections.size
  claim every id, section in @sections {
    result[id]
      == section.capacity
        + if added is some(twin) and twin == id { section.twin_places() } else { 0 }
  }

  var places: List<u16> = @sections.map(section => u16(section.capacity))
  if added is some(id) { places[id] += @sections[id].twin_places() }
  places
}
