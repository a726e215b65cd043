// Terms for the other tests to run.
import random
import ./input
import ./meetings { Meeting }
import ./roster { Roster, Students }
import ./term { Pair, PlacesInFile, Section, Student, Term, Timetable }

// A term with the groups High and Low, from the rows of sections.csv and students.csv.
pub fn written(sections: [Str], students: [Str]) -> Term {
  input.parse_plainly(
    "group\nHigh\nLow\n",
    "section,course,capacity,meets,extra\n" + sections.join("\n"),
    "student,group,required,timetables\n" + students.join("\n"),
  )
}

pub fn quoted(cell: Str) -> Text { `"` + cell.replace(`"`, `""`) + `"` }

// The student's timetables, with one that clashes in each gap in their ranks.
pub fn whole_list(student: Student) -> List<Timetable> {
  var timetables = List.filled_by(student.timetables.last()?.rank else 0, i => Timetable {
    rank: i + 1,
    sections: [0, 0],
  })

  for timetable in student.timetables { timetables[timetable.rank - 1] = timetable }
  timetables
}

// The term in packed form.
pub fn packed(term: Term) -> Roster {
  var students = Students.new()
  for student in term.students {
    students.add(term.sections, Student { ..student, timetables: whole_list(student) })
  }

  Roster.new(term.groups, term.courses, term.sections, students)
}

// A crowded term. It may have empty groups, sections with no places, timetables that clash and
// students who list nothing.
pub fn crowded(seed: Int) -> Term {
  var rng = random.new(seed)
  section_count = rng.between(1, if rng.chance(0.5) { 8 } else { 150 })
  half_hours = [40, 300][rng.below(2)]
  sections = List.filled_by(section_count, id => {
    start = 30 * rng.below(half_hours)
    Section {
      name: "S{id}",
      course: u32(rng.below(3)),
      capacity: PlacesInFile(rng.below(5)),
      extra: PlacesInFile(rng.below(4)),
      meetings: [Meeting { start, end: start + 60 }],
    }
  })

  var term = Term.new(["G0", "G1", "G2"], ["C0", "C1", "C2"], sections)
  section_ids = List.filled_by(section_count, id => u32(id))
  widest = [5, 5, 7, 12][rng.below(4)]
  for id in 0..rng.between(1, section_count + 12) {
    timetables = List.filled_by(rng.below(6), i => {
      Timetable { rank: i + 1, sections: rng.sample(section_ids, rng.between(1, widest)) }
    })

    required = rng.sample([u32(0), 1, 2], rng.below(3))
    term.add_student(Student { name: "P{id}", group: u32(rng.below(3)), required, timetables })
  }

  term
}

// A term whose students compete for the first and the last few of its sections.
pub fn with_many_sections(count: Int) -> Term {
  sections = List.filled_by(count, id => {
    Section { name: "S{id}", course: u32(id % 2), capacity: 2, extra: 1, meetings: [] }
  })

  var term = Term.new(["G0"], ["C0", "C1"], sections), rng = random.new(count)
  wanted = outer_sections(count)
  for id in 0..20 {
    timetables =
      List.filled_by(3, i => Timetable { rank: i + 1, sections: rng.sample(wanted, 3 - i) })
    term.add_student(Student { name: "P{id}", group: 0, required: [0], timetables })
  }

  term
}

pub fn outer_sections(count: Int) -> List<u32> {
  List.filled_by(12, i => u32(if i < 6 { i } else { count - 12 + i }))
}

// A term with a few sections of up to 130 places, and enough students to fill them.
pub fn with_lectures(seed: Int) -> Term {
  var rng = random.new(seed)
  sizes = [0, 3, 30, 63, 64, 65, 130]
  sections = List.filled_by(8, id => Section {
    name: "S{id}",
    course: u32(id % 3),
    capacity: PlacesInFile(sizes[rng.below(sizes.size)]),
    extra: PlacesInFile(sizes[rng.below(sizes.size)]),
    meetings: [],
  })

  var term = Term.new(["G0", "G1"], ["C0", "C1", "C2"], sections)
  section_ids = List.filled_by(sections.size, id => u32(id))
  for id in 0..rng.between(100, 300) {
    timetables = List.filled_by(rng.below(8), i => {
      Timetable { rank: i + 1, sections: rng.sample(section_ids, rng.between(1, 3)) }
    })

    term.add_student(Student {
      name: "P{id}",
      group: u32(rng.below(2)),
      required: [u32(rng.below(3))],
      timetables,
    })
  }

  term
}

// Up to eight pairs of the term's sections, in order.
pub fn some_pairs(term: Term, seed: Int) -> List<Pair> {
  var rng = random.new(seed), pairs = List<Pair>()
  for _ in 0..8 {
    (a, b) = (rng.below(term.sections.size), rng.below(term.sections.size))
    if a != b { pairs.push_unique(Pair(u32(a), u32(b))) }
  }

  pairs.sorted()
}
