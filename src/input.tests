import random
import unicode
import ./made_up { quoted }
import ./term { Pair }

data Files { groups: Text, sections: Text, students: Text }

// students.csv arrives a character at a time.
fn parse_files(files: Files, piece_size: PieceSize = 1) -> Parsed {
  var rest = files.students.char_list().reversed()
  parse(files.groups, files.sections, piece_size, () => rest.pop().map(next => "{next}"))
}

fn in_pieces(files: Files, piece_size: PieceSize = 1) -> Roster {
  parse_files(files, piece_size).roster
}

// The plain way, which reads the whole file in order.
fn whole(files: Files) -> Roster {
  catalog = Catalog.parse(files.groups, files.sections)
  var students = Students.new(), names = Names { kind: "student" }
  each_student_row(files.students, (row, _) => {
    names.define(row.student)
    students.add(catalog.sections, catalog.parse_student(row))
  })

  if students.count() == 0 { fail no_rows(students_file) }
  Roster.new(catalog.groups.ids.keys(), catalog.courses.ids.keys(), catalog.sections, students)
}

const valid = Files {
  groups: "group\nSeniors\nFirst years\n",
  sections: "section,course,capacity,meets,extra\nA1,ART,2,Mon 09:00-10:00,\nA2,ART,0,,5\nB1,BIO,1,,0\n",
  students: "student,group,required,timetables\n\"Lee, Ann\", First years ,BIO ART,A1 B1 | A2\n",
}

test "names become positions" {
  term = in_pieces(valid).unpack()
  expect term.groups == ["Seniors", "First years"] and term.courses == ["ART", "BIO"]
  expect term.sections.map(each => (each.course, each.capacity, each.extra))
    == [(0, 2, 2), (0, 0, 5), (1, 1, 0)]
  expect term.students == [
    Student {
      name: "Lee, Ann",
      group: 1,
      required: [1, 0],
      timetables: [Timetable { rank: 1, sections: [0, 2] }, Timetable { rank: 2, sections: [1] }],
    },
  ]
}

test "the extra column, a student's requirements and their timetables are optional" {
  term = in_pieces(Files {
    ..valid,
    sections: "section,course,capacity,meets\nA1,ART,32767,\n",
    students: "student,group,required,timetables\nBo,Seniors,,\n",
  }).unpack()

  expect term.sections[0].extra == 32_767
  expect term.students == [Student { name: "Bo", group: 0, required: [], timetables: [] }]
}

test "a column's name may be in any case, and other columns are ignored" {
  sections = "Section, COURSE ,room,Capacity,Meets,Extra\nA1,ART,101,2,,7\n"
  parsed = parse_files(Files {
    groups: "Group\nSeniors\n",
    sections,
    students: "Student,Group,Required,Timetables\nBo,Seniors,ART,A1\n",
  })

  expect parsed.roster.unpack().sections
    == [Section { name: "A1", course: 0, capacity: 2, extra: 7, meetings: [] }]
  expect parsed.warnings
    == [`sections.csv: ignoring column "room". Sections to pair go in a column "partners".`]
  expect refusal(Files { ..valid, sections: sections.replace("room", "extra") })
    == "sections.csv: two columns have the same name, on line 1"
}

fn refusal(files: Files) -> Text {
  _ = in_pieces(files) catch e { return "{e.file}: {e.message}" }
  "accepted"
}

test "a bad section is refused, with its line" {
  (row, message) = each(
    ("A1,ART,1,,", `section "A1" is defined twice`),
    (",ART,1,,", "the section has no name"),
    ("C1,,1,,", "the course has no name"),
    ("C 1,CS,1,,", `"C 1" has a space, control or formatting character, U+0020`),
    ("C1,C|S,1,,", `"C|S" has a space or a |, so no student could list it`),
    ("C1,CS,-1,,", "capacity has to be from 0 to 32767"),
    ("C1,CS,1,,32768", "extra has to be from 0 to 32767"),
    ("C1,CS,1,noon,", `expected 24-hour times such as "Mon Wed 09:00-09:50", but found "noon"`),
  )
  expect refusal(Files { ..valid, sections: valid.sections + row })
    == "sections.csv: line 5: {message}"
}

// Every character in these of Unicode's categories.
fn chars_in(categories: [Str]) -> List<Char> {
  var chars = List<Char>()
  for category in categories {
    ranges = unicode.category_ranges(category) else panic("it's a category")
    for range in ranges.chunks(2) {
      for code in range[0]..=range[1] { chars.push(Char.of(u32(code)) else panic("it's valid")) }
    }
  }

  chars
}

// A fourth section, on line 5.
fn with_names(section: Str, course: Str) -> Files {
  Files { ..valid, sections: valid.sections + "{quoted(section)},{quoted(course)},1,," }
}

test "no space, control or formatting character gets into a section's or course's name" {
  is_course = each(false, true)
  (before, after) = each(("", "CS"), ("CS", ""), ("C", "S"), ("é|", "\u{2060}S"))
  for char in chars_in(["Z", "Cc", "Cf"]) {
    name = "{before}{char}{after}"
    files = if is_course { with_names("CS", name) } else { with_names(name, "CS") }
    if char is ' ' | '\t' and (before == "" or after == "") {
      trimmed = in_pieces(files)
      expect trimmed.sections[3].name == "CS" and trimmed.courses[2] == "CS"
      continue
    }

    message = refusal(files)
    expect message.starts_with("sections.csv: line 5: ")
    expect message.contains("U+{Int(char).hex(4).upper_ascii()}") and message.count("U+") == 1
  }
}

test "any other character but a | may be in a name, and is kept" {
  allowed = chars_in(["L", "M", "N", "P", "S", "Co", "Cn"]).filter(char => char != '|')
  for chars in allowed.chunks(10_000) {
    name = chars.map(char => "{char}").join("")
    roster = in_pieces(with_names(name, name))
    expect roster.sections[3].name == name and roster.courses[2] == name
  }
}

test "names are compared exactly" {
  expect in_pieces(with_names("a1", "Art")).courses == ["ART", "BIO", "Art"]
}

test "a student's or a group's name may have any character" {
  name = "a" + chars_in(["Z", "Cc", "Cf"]).map(char => "{char}").join("") + "z"
  roster = in_pieces(Files {
    ..valid,
    groups: "group\n{quoted(name)}",
    students: "student,group,required,timetables\n{quoted(name)},{quoted(name)},,",
  })

  expect roster.groups == [name] and roster.students.name(0) == name
}

fn with_partners(a1: Str, a2: Str, b1: Str) -> Files {
  sections =
    "section,course,capacity,meets, Partners\nA1,ART,2,,{a1}\nA2,ART,1,,{a2}\nB1,BIO,1,,{b1}\n"
  Files { ..valid, sections }
}

test "each pair comes once, in the file's order, however it's named" {
  files = each(
    with_partners("A2 B1", "B1", ""),
    with_partners(" ", "A1", "A2  A1"),
    with_partners("B1 B1 A2", "B1 A1", "A2 A1 A2"),
  )
  expect term.pairs(in_pieces(files).sections) == [Pair(0, 1), Pair(0, 2), Pair(1, 2)]
  expect parse_files(files).warnings == []
}

test "a partner has to be another section" {
  expect refusal(with_partners("B1", "A1 B9", ""))
    == `sections.csv: line 3: there is no section "B9"`
  expect refusal(with_partners("", "A1 A2", ""))
    == `sections.csv: line 3: section "A2" can't be its own partner`
}

// Every hour and one too many, in each number of digits, with the minute that it names.
fn written_times(minute: Int) -> List<(Text, Int)> {
  var times = List<(Text, Int)>()
  for hour in 0..=25 {
    for digits in 1..=3 {
      times.push_unique(("{hour.zero_pad(digits)}:{minute.zero_pad(2)}", 60 * hour + minute))
    }
  }

  times
}

test "a class is read as written, unless a time is impossible or might mean the afternoon" {
  (before, after) = each(("", ""), ("Tue 09:00-10:00; ", ""), ("", "; Tue 09:00-10:00"))
  (start_minute, end_minute) = each((0, 0), (0, 59), (59, 5))
  afternoon: List<Text> = ["1:", "2:", "3:", "4:", "5:", "6:", "7:"]
  for (from, start) in written_times(start_minute) {
    for (to, end) in written_times(end_minute) {
      meets = "{before}Mon {from}-{to}{after}"
      files = Files { ..valid, sections: valid.sections + "C1,CS,1,{meets}," }
      unclear = [(from, start), (to, end)].filter(time => afternoon.has(time.0[..2]))
      if unclear.is_empty() and start < end <= 24 * 60 {
        expect in_pieces(files, 1000).sections[3].meetings.has(meetings.Meeting { start, end })
        continue
      }

      message = refusal(files)
      expect message.starts_with("sections.csv: line 5: ") and message.contains("\"{meets}\"")
      expect message.contains("24-hour")
      if unclear.first() is some((time, minute)) and start <= 24 * 60 {
        expect message.contains("0{time} or {minute / 60 + 12}{time[1..]}")
      }
    }
  }
}

test "a bad student is refused, with their line" {
  (row, message) = each(
    (`"Lee, Ann",Seniors,,A1`, `student "Lee, Ann" is defined twice`),
    ("Bo,Staff,,A1", `there is no group "Staff"`),
    ("Bo,Seniors,LAW,A1", `there is no course "LAW"`),
    ("Bo,Seniors,,A9", `there is no section "A9"`),
    ("Bo,Seniors,,A2 A2", `section "A2" is listed twice`),
    ("Bo,Seniors,,A1 | | A2", "timetable 2 has no sections"),
  )
  expect refusal(Files { ..valid, students: valid.students + row })
    == "students.csv: line 3: {message}"
}

table Space       | chars: Str | breaks_line: Bool {
  plain           | " "        | false
  tab             | "\t"       | false
  form_feed       | "\u{c}"    | false
  line_feed       | "\n"       | true
  carriage_return | "\r"       | true
}

fn spaced(spaces: [Space]) -> Text { spaces.map(space => space.chars).join("") }

// What's written between two sections.
type Gap = within_timetable(Space, List<Space>) | around_bar(List<Space>, List<Space>)

test "a timetable is read as written, unless it runs over a line break" (
  start: List<Space>,
  gaps: [Gap; 2],
  end: List<Space>,
) {
  var cell = spaced(start) + "A1", meant: List<List<SectionId>> = [[0]], broken: Int? = none
  for at, gap in gaps {
    match gap {
      :within_timetable(first, rest) => {
        spaces = [first] + rest
        if spaces.any(space => space.breaks_line) { broken = broken else meant.size }
        cell += spaced(spaces)
      }
      :around_bar(before, after) => {
        meant.push([])
        cell += "{spaced(before)}|{spaced(after)}"
      }
    }

    cell += ["A2", "B1"][at]
    meant[meant.size - 1].push(u32(at + 1))
  }

  // The row begins on line 5, and its timetables on a later one.
  rows = "Bo,Seniors,,\"A1 |\nA2\"\nCy,Seniors,\"ART\r\nBIO\",{quoted(cell + spaced(end))}"
  files = Files { ..valid, students: valid.students + rows }
  if broken is some(rank) {
    expect refusal(files)
      == "students.csv: line 5: timetable {rank} has a line break in it. Put | between timetables."
  } else {
    expect in_pieces(files).unpack().students[2].timetables.map(each => each.sections) == meant
  }
}

test "repeating an ignored column moves no mistake's line, and hides no repeat of one that's read" {
  header = "\u{feff}\n\"a\nb\",student,group,required,timetables,\"a\nb\""
  expect refusal(Files { ..valid, students: "{header}\n,Bo,Seniors,,,\n,Cy,Staff,,," })
    == `students.csv: line 6: there is no group "Staff"`
  expect refusal(Files { ..valid, groups: "a,a,group,Group\n,,Seniors,Juniors" })
    == "groups.csv: two columns have the same name, on line 1"
}

test "a file that isn't the right table is refused" {
  expect refusal(Files { ..valid, groups: each("", "group\n") }) == "groups.csv: there are no rows"
  expect refusal(Files { ..valid, groups: "name\nSeniors\n" })
    == "groups.csv: group: there's no column with this name (no field matches 'name'), on line 2"
  expect refusal(Files { ..valid, groups: "name,,\nSeniors,,\n" })
    .contains("matches 'name' or '' or '')")
  expect refusal(Files { ..valid, groups: "group\n\"Seniors\n" })
    == "groups.csv: a quote isn't closed, on line 2"
}

fn odd_students(seed: Int) -> Text {
  var rng = random.new(seed)
  starts: List<Text> = ["", "", "\u{feff}", "\n\r\n", "\u{feff}\n"]
  ends: List<Text> = ["\n", "\r\n", "\n\n"]
  names: List<Text> = ["s#", "é#", "\u{feff}#", "\"a\n#\"", "\"#, \"\"Jr\"\"\""]
  lists: List<Text> = ["A1 B1 | A2", "", "\"A1 |\nB1\"", "A1 C1 | C1"]
  var text = starts[rng.below(starts.size)] + "student,group,required,timetables,\"a\nnote\""
  for _ in 0..rng.below(12) {
    name = names[rng.below(names.size)].replace("#", "{rng.below(30)}")
    list = if rng.chance(0.03) { "\"A1\nB1\"" } else { lists[rng.below(lists.size)] }
    text += "{ends[rng.below(ends.size)]}{name},Seniors,ART,{list},"
  }

  damage: List<Text> = ["\"", "\n", "\r", ",", "|", "x", " "]
  for _ in 0..rng.below(3) {
    text.insert(text.first_bytes(rng.below(text.size + 20)).size, damage[rng.below(damage.size)])
  }

  text
}

fn outcome(parsing: fn() -> Roster fails InvalidFile) -> Text {
  roster = parsing() catch e { return "{e}" }
  "{roster.unpack().students} {roster.students.clashes}"
}

fn odd_files(seed: Int) -> Files {
  Files {
    ..valid,
    sections: valid.sections + "C1,CS,1,Mon 09:30-11:00,",
    students: odd_students(seed),
  }
}

test "pieces give the same students or the same message as the whole file" (seed: Int) {
  files = odd_files(seed)
  size = each(1, 7, 60, 1000)
  expect outcome(() => in_pieces(files, size)) == outcome(() => whole(files))
}

test "the plain reader accepts the same files, and finds the same students" (seed: Int) {
  files = odd_files(seed)
  term = parse_plainly(files.groups, files.sections, files.students) catch e {
    expect refusal(files) == "{e.file}: {e.message}"
    return
  }

  expect in_pieces(files, 60).unpack().students == term.students
}
