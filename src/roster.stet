// A term in the packed form that the commands run on. A Term, with a list for every timetable,
// takes five times the memory, and is only made to list or verify lotteries.
import ./options { Listing, Listings, OptionId, Options }
import ./term {
  Choice, Clash, CourseId, GroupId, Raise, Section, SectionId, Student, StudentId, Term, Timetable,
  can_attend,
}

// Some students, in the order of their file, with a list for each field.
pub type Students {
  names: Text = "",
  name_starts: List<Size> = [0],
  required: List<CourseId> = [],
  required_starts: List<u32> = [0],
  pub readonly groups: List<GroupId> = [],
  pub readonly first_choices: List<Choice> = [],
  pub readonly clashes: List<(StudentId, Clash)> = [],
  listings: List<Listings> = [Listings.new()],  // Until they're packed in a Roster's options.
}

pub spec fn Students.listed(self) -> [Listing] { options.joined(@listings) }

pub spec fn have_no_clash(listings: [Listing], sections: [Section]) -> Bool {
  every listing in listings {
    every timetable in listing.timetables { can_attend(sections, timetable.sections) }
  }
}

// Every student has a listing, which was checked against these sections.
pub spec fn Students.suit(self, sections: [Section]) -> Bool {
  opaque

  @listed().size == @groups.size and have_no_clash(@listed(), sections)
}

pub fn Students.new() -> Students {
  claim result.listed().is_empty() and result.groups.is_empty()

  Students {}
}

pub fn Students.count(self) -> Size { @groups.size }
pub fn Students.name(self, id: Size) -> Str { @names[@name_starts[id]..@name_starts[id + 1]] }

fn Students.required_of(self, id: Size) -> [CourseId] {
  @required[@required_starts[id]..@required_starts[id + 1]]
}

fn Students.clashes_of(self, id: StudentId) -> [(StudentId, Clash)] {
  start = @clashes.partition_point(each => each.0 < id)
  end = @clashes.partition_point(each => each.0 <= id)
  @clashes[start..end]
}

// Adds the student, without the timetables that clash. Those are noted in `clashes`.
pub fn Students.add(edit self, sections: [Section], student: Student) {
  spec attendable = student.timetables.filter(each => can_attend(sections, each.sections))
  claim @listed() == (old self).listed() + [Listing.new(sections, student.required, attendable)]
  claim @groups == old @groups + [student.group]
  claim if (old self).suit(sections) { @suit(sections) }

  (kept, clashes) = term.sort_out_clashes(sections, student)
  for clash in take clashes { @clashes.push((u32(@count()), clash)) }
  @listings[@listings.size - 1].add(sections, student.required, kept)
  @first_choices.push(term.find_first_choice(sections, student.timetables, kept))
  @add_details(student.name, student.group, student.required)
}

pub fn Students.append(edit self, later: Students) {
  claim @listed() == (old self).listed() + later.listed() and @groups == old @groups + later.groups

  for (id, clash) in later.clashes { @clashes.push((u32(@count() + id), clash)) }
  for id, group in later.groups { @add_details(later.name(id), group, later.required_of(id)) }
  @first_choices.extend(later.first_choices)
  @listings.extend(later.listings)  // A copy has no spare capacity.
}

fn Students.add_details(edit self, name: Str, group: GroupId, required: [CourseId]) {
  @names.add(name)
  @name_starts.push(@names.size)
  @required.extend(required)
  @required_starts.push(u32(@required.size))
  @groups.push(group)
}

pub type Roster {
  pub readonly groups: List<Text>,  // The highest priority comes first.
  pub readonly courses: List<Text>,
  pub readonly sections: List<Section>,
  pub readonly students: Students,
  pub readonly options: Options,
  pub readonly raised_by: Raise = 0,
  pub readonly twins: List<SectionId> = [],  // Those that have been added, in order.
}
  claim have_no_clash(@options.listings, @sections) and @options.layout.padding == @sections.size
  claim @options.groups == @students.groups and @options.group_starts.size == @groups.size + 1

pub fn Roster.new(
  take groups: List<Text>,
  take courses: List<Text>,
  take sections: List<Section>,
  take students: Students,
) -> Roster {
  proved require students.suit(sections)
  claim result.options.listings == students.listed() and result.sections == sections

  listings = replace(edit students.listings, [])
  options = Options.new(listings, students.groups, groups.size, sections.size)
  Roster { groups, courses, sections, students, options }
}

// Each section's places as the week begins.
pub fn Roster.places(self) -> List<u16> {
  claim result.size == @sections.size
  claim every id, section in @sections { result[id] == section.capacity }

  @sections.map(section => u16(section.capacity))
}

// Gives more places to every section that has some. Trials stay trials, so first choices stand.
pub fn Roster.raise(edit self, places: Raise) {
  claim term.are_raised(@sections, old @sections, places)

  // The students and their groups, from which a lottery's order is drawn, are left alone.
  claim identical(self, Roster {
    ..old self,
    sections: @sections,
    raised_by: old @raised_by + places,
  })

  term.raise(edit @sections, places)
  @raised_by += places
}

// Opens a twin of each of these sections. One that was a trial can then be in a first choice.
pub fn Roster.add_twins(edit self, added: [SectionId]) {
  claim term.have_twins(@sections, old @sections, added) and identical(@options, old @options)
  claim @twins == old @twins + added

  ends_a_trial = added.any(id => @sections[id].is_trial())
  term.add_twins(edit @sections, added)
  @twins.extend(added)
  if ends_a_trial {
    @students.first_choices = List.filled_by(@students.count(), id => @find_first_choice(u32(id)))
  }
}

fn Roster.find_first_choice(self, student: StudentId) -> Choice {
  var written = @unpack_student(student)
  for (_, clash) in @students.clashes_of(student) { written.timetables.push(clash.timetable) }
  written.timetables.sort_by(timetable => timetable.rank)
  (kept, _) = term.sort_out_clashes(@sections, written)
  term.find_first_choice(@sections, written.timetables, kept)
}

// For each of the student's timetables that don't clash, its place in their own list, from 1.
pub fn Roster.ranks(self, student: StudentId) -> List<Int> {
  (clashes, count) = (@students.clashes_of(student), @options.timetable_count(student))
  var next_clash = 0, ranks = List<Int>(), rank = 1
  while ranks.size < count {
    if clashes.get(next_clash) is some((_, clash)) and clash.timetable.rank == rank {
      next_clash += 1
    } else {
      ranks.push(rank)
    }

    rank += 1
  }

  ranks
}

// Calls `visit` with each required course that the student goes without after taking this option.
pub fn Roster.each_missing(self, student: StudentId, option: OptionId, visit: fn(CourseId)) {
  for course in @students.required_of(student) {
    var attends = false
    @options.each_section(option, id => { attends = attends or @sections[id].course == course })
    if not attends { visit(course) }
  }
}

pub fn Roster.unpack(self) -> Term {
  claim result.sections == @sections

  var unpacked = Term.new(@groups, @courses, @sections)
  for id in 0..u32(@students.count()) { unpacked.add_student(@unpack_student(id)) }
  unpacked
}

// The student, without the timetables that clash.
fn Roster.unpack_student(self, id: StudentId) -> Student {
  ranks = @ranks(id)
  timetables = List.filled_by(ranks.size, position => {
    var sections = List<SectionId>()
    @options.each_section(@options.listed(id, position), section => sections.push(section))
    Timetable { rank: ranks[position], sections }
  })

  Student {
    name: @students.name(id),
    group: @students.groups[id],
    required: @students.required_of(id),
    timetables,
  }
}
