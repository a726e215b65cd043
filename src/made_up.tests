// Terms for the other tests to run.
import random
import ./input
import ./meetings { Meeting }
import ./term { Places, Section, Student, Term, Timetable }

// A term with the groups High and Low, from the rows of sections.csv and students.csv.
pub fn written(sections: [Str], students: [Str]) -> Term {
  input.parse(input.Files {
    groups: "group\nHigh\nLow\n",
    sections: "section,course,capacity,meets,extra\n" + sections.join("\n"),
    students: "student,group,required,timetables\n" + students.join("\n"),
  })
}

// A crowded term. It may have empty groups, sections with no places, timetables that clash and
// students who list nothing.
pub fn crowded(seed: Int) -> Term {
  var rng = random.new(seed)
  section_count = rng.between(1, if rng.chance(0.5) { 8 } else { 150 })
  sections = List.filled_by(section_count, id => {
    start = 30 * rng.below(40)
    Section {
      name: "S{id}",
      course: u32(rng.below(3)),
      capacity: Places(rng.below(5)),
      extra: Places(rng.below(4)),
      meetings: [Meeting { start, end: start + 60 }],
    }
  })

  var term = Term.new(["G0", "G1", "G2"], ["C0", "C1", "C2"], sections)
  section_ids = List.filled_by(section_count, id => u32(id))
  for id in 0..rng.between(1, section_count + 12) {
    timetables = List.filled_by(rng.below(6), i => {
      Timetable { rank: i + 1, sections: rng.sample(section_ids, rng.between(1, 5)) }
    })

    required = rng.sample([u32(0), 1, 2], rng.below(3))
    term.add_student(Student { name: "P{id}", group: u32(rng.below(3)), required, timetables })
  }

  term
}
