import ./made_up
import ./term { Term }

fn expect_holds(term: Term) {
  options = made_up.packed(term).options
  for id, student in term.students {
    var option = options.favorites[id]
    expect options.students[option] == id
    expect options.group_starts[student.group] <= option < options.group_starts[student.group + 1]

    for position in 0..=student.timetables.size {
      choice: Choice = if position < student.timetables.size { position } else { none }
      expect options.listed(u32(id), position) == option
      expect options.choice(u32(id), option) == choice

      var sections = List<SectionId>()
      options.each_section(option, section => sections.push(section))
      expect sections == student.sections(choice)
      expect options.misses_required(option) == not term.missing(student, choice).is_empty()
      option = options.after(option)
    }
  }
}

test "the table holds every timetable, best first" (seed: Int) {
  expect_holds(made_up.crowded(seed))
}

test "sections keep their ids on either side of 16 bits" {
  expect_holds(made_up.with_many_sections(each(65_535, 65_536, 65_540)))
}
