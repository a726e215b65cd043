// What a row means: a group, a section or a student, with the names in it turned into ids.
part of input

// The names of one kind of thing, numbered in the order that they were defined.
type Names { kind: Text, ids: Map<Text, u32> = Map() }

fn Names.id_or_new(edit self, name: Str) -> u32 {
  if name.is_empty() { fail InvalidRow { message: "the {@kind} has no name" } }
  next = u32(@ids.size)
  @ids.get_or_insert(name, next)
}

fn Names.define(edit self, name: Str) {
  if @ids.has(name) {
    fail InvalidRow { message: "{@kind} \"{name}\" is defined twice" }
  }

  _ = @id_or_new(name)
}

fn Names.id(self, name: Str) -> u32 {
  @ids.get(name) else fail InvalidRow { message: "there is no {@kind} \"{name}\"" }
}

// Looks up names that have spaces between them.
fn Names.id_list(self, names: Str) -> List<u32> {
  var ids = List<u32>()
  ids.reserve(8)
  for name in names.words() {
    id = @id(name)
    if ids.has(id) {
      fail InvalidRow { message: "{@kind} \"{name}\" is listed twice" }
    }

    ids.push(id)
  }

  ids
}

// What the rows of students.csv refer to.
type Catalog {
  groups: Names,
  courses: Names,
  section_names: Names,
  sections: List<Section>,
  warnings: List<Text>,  // About the columns that were ignored.
}

fn Catalog.parse(group_rows: Str, section_rows: Str) -> Catalog {
  var groups = Names { kind: "group" }
  group_warnings = each_group_row(group_rows, (row, _) => groups.define(row.group))
  if groups.ids.is_empty() { fail no_rows(groups_file) }

  var courses = Names { kind: "course" }, section_names = Names { kind: "section" }
  var sections = List<Section>(), partner_cells = List<PartnerCell>()
  section_warnings = each_section_row(section_rows, (row, line) => {
    section_names.define(row.section)
    if row.partners is some(names) {
      partner_cells.push(PartnerCell { line, section: u32(sections.size), names })
    }

    sections.push(parse_section(row, courses.id_or_new(row.course)))
  })

  if sections.is_empty() { fail no_rows(sections_file) }
  for cell in partner_cells {
    sections[cell.section].partners = cell.look_up(section_names) catch e {
      fail invalid_row(sections_file, cell.line, e)
    }
  }

  Catalog { groups, courses, section_names, sections, warnings: group_warnings + section_warnings }
}

// A partner may come later in the file, so these wait until every row has been read.
type PartnerCell { line: Size, section: SectionId, names: Text }

fn PartnerCell.look_up(self, sections: Names) -> List<SectionId> {
  @names.words().map(name => {
    id = sections.id(name)
    if id == @section {
      fail InvalidRow { message: "section \"{name}\" can't be its own partner" }
    }

    id
  })
}

fn parse_section(row: SectionRow, course: CourseId) -> Section {
  check_name(row.section)
  check_name(row.course)
  times = meetings.parse(row.meets) catch e { fail InvalidRow { message: e.message(row.meets) } }
  Section {
    name: row.section,
    course,
    capacity: parse_places("capacity", row.capacity),
    extra: parse_places("extra", row.extra else row.capacity),
    meetings: times,
  }
}

fn parse_places(column: Str, count: Int) -> PlacesInFile {
  PlacesInFile.of(count)
    else fail InvalidRow { message: "{column} has to be from 0 to {max_places_in_file}" }
}

// Names are compared exactly, so an invisible character would make two of what looks like one.
fn check_name(name: Str) {
  for char in name.chars {
    if not is_invisible(char) { continue }
    code = "U+{Int(char).hex(4).upper_ascii()}"
    fail InvalidRow { message: "\"{name}\" has a space, control or formatting character, {code}" }
  }

  if name.has('|') {
    fail InvalidRow { message: "\"{name}\" has a space or a |, so no student could list it" }
  }
}

fn is_invisible(char: Char) -> Bool {
  unicode.category(char) is :space_separator | :line_separator | :paragraph_separator | :control
    | :format
}

fn Catalog.parse_student(self, row: StudentRow) -> Student {
  Student {
    name: row.student,
    group: @groups.id(row.group),
    required: @courses.id_list(row.required),
    timetables: parse_timetables(row.timetables, @section_names),
  }
}

fn parse_timetables(text: Str, sections: Names) -> List<Timetable> {
  var timetables = List<Timetable>()
  if text.is_blank() { return timetables }

  // Few cells have one, and it's quicker to search the whole cell than each timetable.
  has_break = text.has('\n') or text.has('\r')
  for names in text.split('|') {
    rank = timetables.size + 1
    if names.is_blank() {
      fail InvalidRow { message: "timetable {rank} has no sections" }
    }

    if has_break and names.trim().bytes.find_in(line_breaks) is not none {
      fail InvalidRow {
        message: "timetable {rank} has a line break in it. Put | between timetables.",
      }
    }

    timetables.push(Timetable { rank, sections: sections.id_list(names) })
  }

  timetables
}
