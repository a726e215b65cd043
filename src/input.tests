const valid = Files {
  groups: "group\nSeniors\nFirst years\n",
  sections: "section,course,capacity,meets,extra\nA1,ART,2,Mon 09:00-10:00,\nA2,ART,0,,5\nB1,BIO,1,,0\n",
  students: "student,group,required,timetables\n\"Lee, Ann\", First years ,BIO ART,A1 B1 | A2\n",
}

test "names become positions" {
  term = parse(valid).unpack()
  expect term.groups == ["Seniors", "First years"] and term.courses == ["ART", "BIO"]
  expect term.sections.map(each => (each.course, each.capacity, each.extra))
    == [(0, 2, 2), (0, 0, 5), (1, 1, 0)]
  expect term.students == [
    Student {
      name: "Lee, Ann",
      group: 1,
      required: [1, 0],
      timetables: [Timetable { rank: 1, sections: [0, 2] }, Timetable { rank: 2, sections: [1] }],
    },
  ]
}

test "the extra column, a student's requirements and their timetables are optional" {
  term = parse(Files {
    ..valid,
    sections: "section,course,capacity,meets\nA1,ART,32767,\n",
    students: "student,group,required,timetables\nBo,Seniors,,\n",
  }).unpack()

  expect term.sections[0].extra == 32_767
  expect term.students == [Student { name: "Bo", group: 0, required: [], timetables: [] }]
}

fn refusal(files: Files) -> Text {
  _ = parse(files) catch e { return "{e.file}: {e.message}" }
  "accepted"
}

test "a bad section is refused, with its line" {
  (row, message) = each(
    ("A1,ART,1,,", `section "A1" is defined twice`),
    (",ART,1,,", "the section has no name"),
    ("C1,,1,,", "the course has no name"),
    ("C 1,CS,1,,", `"C 1" has a space or a |, so no student could list it`),
    ("C1,C|S,1,,", `"C|S" has a space or a |, so no student could list it`),
    ("C1,CS,-1,,", "capacity has to be from 0 to 32767"),
    ("C1,CS,1,,32768", "extra has to be from 0 to 32767"),
    ("C1,CS,1,noon,", `expected times such as "Mon Wed 09:00-09:50", but found "noon"`),
  )
  expect refusal(Files { ..valid, sections: valid.sections + row })
    == "sections.csv: line 5: {message}"
}

test "a bad student is refused, with their line" {
  (row, message) = each(
    (`"Lee, Ann",Seniors,,A1`, `student "Lee, Ann" is defined twice`),
    ("Bo,Staff,,A1", `there is no group "Staff"`),
    ("Bo,Seniors,LAW,A1", `there is no course "LAW"`),
    ("Bo,Seniors,,A9", `there is no section "A9"`),
    ("Bo,Seniors,,A2 A2", `section "A2" is listed twice`),
    ("Bo,Seniors,,A1 | | A2", "timetable 2 has no sections"),
  )
  expect refusal(Files { ..valid, students: valid.students + row })
    == "students.csv: line 3: {message}"
}

test "a file that isn't the right table is refused" {
  expect refusal(Files { ..valid, groups: each("", "group\n") }) == "groups.csv: there are no rows"
  expect refusal(Files { ..valid, groups: "name\nSeniors\n" })
    == "groups.csv: group: there's no column with this name (no field matches 'name'), on line 2"
  expect refusal(Files { ..valid, groups: "group\n\"Seniors\n" })
    == "groups.csv: a quote isn't closed, on line 2"
}
