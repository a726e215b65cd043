// Turns the registrar's three CSV files into a Roster.
import csv
import ./meetings
import ./roster { Roster, Students }
import ./term { CourseId, Places, Section, Student, Timetable, max_places }

pub data Files { groups: Text, sections: Text, students: Text }
pub data InvalidFile { file: Text, message: Text }

data GroupRow { group: Text }
data SectionRow { section: Text, course: Text, capacity: Int, meets: Text, extra: Int? }
data StudentRow { student: Text, group: Text, required: Text, timetables: Text }

GroupRow is csv.Csv
SectionRow is csv.Csv
StudentRow is csv.Csv

type InvalidRow { message: Text }

// The names of one kind of thing, numbered in the order that they were defined.
type Names { kind: Text, ids: Map<Text, u32> = Map() }

fn Names.id_or_new(edit self, name: Str) -> u32 {
  if name.is_empty() { fail InvalidRow { message: "the {@kind} has no name" } }
  next = u32(@ids.size)
  @ids.get_or_insert(name, next)
}

fn Names.define(edit self, name: Str) {
  if @ids.has(name) {
    fail InvalidRow { message: "{@kind} \"{name}\" is defined twice" }
  }

  _ = @id_or_new(name)
}

fn Names.id(self, name: Str) -> u32 {
  @ids.get(name) else fail InvalidRow { message: "there is no {@kind} \"{name}\"" }
}

// Looks up names that have spaces between them.
fn Names.id_list(self, names: Str) -> List<u32> {
  var ids = List<u32>()
  for name in names.words() {
    id = @id(name)
    if ids.has(id) {
      fail InvalidRow { message: "{@kind} \"{name}\" is listed twice" }
    }

    ids.push(id)
  }

  ids
}

pub fn parse(files: Files) -> Roster {
  var groups = Names { kind: "group" }
  each_row("groups.csv", files.groups, (row: GroupRow) => groups.define(row.group))

  var courses = Names { kind: "course" }, section_names = Names { kind: "section" }
  var sections = List<Section>()
  each_row("sections.csv", files.sections, (row: SectionRow) => {
    section_names.define(row.section)
    sections.push(parse_section(row, courses.id_or_new(row.course)))
  })

  var students = Students.new()
  var student_names = Names { kind: "student" }
  each_row("students.csv", files.students, (row: StudentRow) => {
    student_names.define(row.student)
    students.add(sections, Student {
      name: row.student,
      group: groups.id(row.group),
      required: courses.id_list(row.required),
      timetables: parse_timetables(row.timetables, section_names),
    })
  })

  Roster.new(groups.ids.keys(), courses.ids.keys(), sections, students)
}

fn each_row<Row: csv.Csv + Owned>(file: Str, text: Str, handle: fn(Row) fails InvalidRow) {
  var line = 0
  {
    var reader = csv.named_reader(text, ',')
    while reader.next() {
      line = reader.line
      handle(reader.decode<Row>(csv.RecordOptions { allow_missing: ["extra"], trim_cells: true }))
    }
  } catch e {
    message = match e {
      InvalidRow(problem) => "line {line}: {problem.message}"
      csv.ParseError(problem) => "{problem}"
      csv.RecordError(problem) => "{problem}"
    }

    fail InvalidFile { file, message }
  }

  if line == 0 { fail InvalidFile { file, message: "there are no rows" } }
}

fn parse_section(row: SectionRow, course: CourseId) -> Section {
  for name in [row.section, row.course] {
    if name.bytes.any(byte => byte.is_space() or byte == '|') {
      fail InvalidRow { message: "\"{name}\" has a space or a |, so no student could list it" }
    }
  }

  times = meetings.parse(row.meets) else fail InvalidRow {
    message: "expected times such as \"Mon Wed 09:00-09:50\", but found \"{row.meets}\"",
  }

  Section {
    name: row.section,
    course,
    capacity: parse_places("capacity", row.capacity),
    extra: parse_places("extra", row.extra else row.capacity),
    meetings: times,
  }
}

fn parse_places(column: Str, count: Int) -> Places {
  Places.of(count) else fail InvalidRow { message: "{column} has to be from 0 to {max_places}" }
}

fn parse_timetables(text: Str, sections: Names) -> List<Timetable> {
  var timetables = List<Timetable>()
  if text.is_blank() { return timetables }

  for names in text.split('|') {
    rank = timetables.size + 1
    if names.is_blank() {
      fail InvalidRow { message: "timetable {rank} has no sections" }
    }

    timetables.push(Timetable { rank, sections: sections.id_list(names) })
  }

  timetables
}
