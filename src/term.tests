fn section(course: CourseId, times: Str) -> Section {
  Section { name: times, course, capacity: 2, extra: 3, meetings: meetings.parse(times) }
}

fn small_term() -> Term {
  Term.new(
    ["all"],
    ["art", "biology", "chemistry"],
    [
      section(0, "Mon Wed 09:00-10:00"),
      section(1, "Mon 10:00-11:00"),
      section(2, "Tue 09:00-10:00; Wed 09:59-12:00"),
      section(2, ""),
    ],
  )
}

fn student(lists: [List<SectionId>]) -> Student {
  timetables = List.filled_by(lists.size, i => Timetable { rank: i + 1, sections: lists[i] })
  Student { name: "Ann", group: 0, required: [0, 2], timetables }
}

test "a timetable that clashes is left out, and the others keep their ranks" {
  var term = small_term()
  ann = student([[0, 1, 2], [0, 1, 3], [3, 3], [1, 2]])
  term.add_student(ann)
  expect term.students[0].timetables.map(timetable => timetable.rank) == [2, 4]
  expect sort_out_clashes(term.sections, ann).1 == [
    Clash { student: "Ann", timetable: ann.timetables[0], sections: (0, 2) },
    Clash { student: "Ann", timetable: ann.timetables[2], sections: (3, 3) },
  ]
}

test "any section of a required course meets the requirement" {
  term = small_term()
  ann = student([[0, 3], [1, 2]])
  expect term.missing(ann, 0) == []
  expect term.missing(ann, 1) == [0]
  expect term.missing(ann, none) == [0, 2]
}

expect small_term().places() == [2, 2, 2, 2]
expect small_term().places(1) == [2, 5, 2, 2]

test "a raise opens neither a cancelled section nor a trial, and is only given once" {
  var sections = [(2, 3), (2, 0), (0, 0), (0, 3)].map(((capacity, extra)) => {
    Section { ..section(0, ""), capacity: Capacity(capacity), extra: PlacesInFile(extra) }
  })

  raise(edit sections, 10)
  expect sections.map(each => each.capacity) == [12, 12, 0, 0]
  expect sections.map(each => each.twin_places()) == [3, 0, 0, 13]

  add_twins(edit sections, [0, 3, 0, 3])
  expect sections.map(each => each.capacity) == [18, 12, 0, 16]
  expect sections.map(each => each.twin_places()) == [3, 0, 0, 3]
}
