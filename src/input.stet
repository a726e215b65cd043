// Turns the registrar's three CSV files into a Roster, or into a plain Term.
import csv
import parallel
import unicode
import csv/split
import ./meetings
import ./roster { Roster, Students }
import ./term { CourseId, Places, Section, SectionId, Student, Term, Timetable, max_places }

const students_file = "students.csv"
const line_breaks = ascii_set("\r\n")
const pieces_at_once = 16
type PieceSize = Size where it > 0

pub data InvalidFile { file: Text, message: Text }

data GroupRow { group: Text }

data SectionRow {
  section: Text,
  course: Text,
  capacity: Int,
  meets: Text,
  extra: Int?,
  partners: Text?,
}

// The columns that sections.csv may leave out.
table OptionalColumn | advice: Str {
  extra              | `A twin's places go in a column "extra".`
  partners           | `Sections to pair go in a column "partners".`
}

data StudentRow { student: Text, group: Text, required: Text, timetables: Text }

GroupRow is csv.Csv
SectionRow is csv.Csv
StudentRow is csv.Csv

type InvalidRow { message: Text }

// The names of one kind of thing, numbered in the order that they were defined.
type Names { kind: Text, ids: Map<Text, u32> = Map() }

fn Names.id_or_new(edit self, name: Str) -> u32 {
  if name.is_empty() { fail InvalidRow { message: "the {@kind} has no name" } }
  next = u32(@ids.size)
  @ids.get_or_insert(name, next)
}

fn Names.define(edit self, name: Str) {
  if @ids.has(name) {
    fail InvalidRow { message: "{@kind} \"{name}\" is defined twice" }
  }

  _ = @id_or_new(name)
}

fn Names.id(self, name: Str) -> u32 {
  @ids.get(name) else fail InvalidRow { message: "there is no {@kind} \"{name}\"" }
}

// Looks up names that have spaces between them.
fn Names.id_list(self, names: Str) -> List<u32> {
  var ids = List<u32>()
  ids.reserve(8)
  for name in names.words() {
    id = @id(name)
    if ids.has(id) {
      fail InvalidRow { message: "{@kind} \"{name}\" is listed twice" }
    }

    ids.push(id)
  }

  ids
}

// What the rows of students.csv refer to.
type Catalog { groups: Names, courses: Names, section_names: Names, sections: List<Section> }

fn Catalog.parse(group_rows: Str, section_rows: Str) -> Catalog {
  var groups = Names { kind: "group" }
  each_row("groups.csv", group_rows, (row: GroupRow, _line: Size) => groups.define(row.group))
  if groups.ids.is_empty() { fail no_rows("groups.csv") }

  var courses = Names { kind: "course" }, section_names = Names { kind: "section" }
  var sections = List<Section>(), partner_cells = List<PartnerCell>()
  each_row("sections.csv", section_rows, (row: SectionRow, line: Size) => {
    section_names.define(row.section)
    if row.partners is some(names) {
      partner_cells.push(PartnerCell { line, section: u32(sections.size), names })
    }

    sections.push(parse_section(row, courses.id_or_new(row.course)))
  })

  if sections.is_empty() { fail no_rows("sections.csv") }
  for cell in partner_cells {
    sections[cell.section].partners = cell.look_up(section_names) catch e {
      fail invalid_row("sections.csv", cell.line, e)
    }
  }

  Catalog { groups, courses, section_names, sections }
}

// A partner may come later in the file, so these wait until every row has been read.
type PartnerCell { line: Size, section: SectionId, names: Text }

fn PartnerCell.look_up(self, sections: Names) -> List<SectionId> {
  @names.words().map(name => {
    id = sections.id(name)
    if id == @section {
      fail InvalidRow { message: "section \"{name}\" can't be its own partner" }
    }

    id
  })
}

fn Catalog.parse_student(self, row: StudentRow) -> Student {
  Student {
    name: row.student,
    group: @groups.id(row.group),
    required: @courses.id_list(row.required),
    timetables: parse_timetables(row.timetables, @section_names),
  }
}

// Reads the rows in order, and packs nothing, so that `verify` has something to check `parse` by.
pub fn parse_plainly(groups: Str, sections: Str, students: Str) -> Term {
  catalog = Catalog.parse(groups, sections)
  var parsed = Term.new(catalog.groups.ids.keys(), catalog.courses.ids.keys(), catalog.sections)
  var names = Names { kind: "student" }
  each_row(students_file, students, (row: StudentRow, _line: Size) => {
    names.define(row.student)
    parsed.add_student(catalog.parse_student(row))
  })

  if parsed.students.is_empty() { fail no_rows(students_file) }
  parsed
}

// students.csv is by far the largest file, so it's never held whole. `next_students` returns it a
// part at a time, and then none. It's cut between rows into pieces, which are parsed on all cores.
pub fn parse<E>(
  groups: Str,
  sections: Str,
  piece_size: PieceSize = 32_768,
  next_students: fn() -> Text? fails E,
) -> Roster {
  catalog = Catalog.parse(groups, sections)
  var unparsed = "", has_more = true
  while has_more and header_size(unparsed) is none {
    has_more = read_more(edit unparsed, piece_size, next_students)
  }

  var parsed = header_size(unparsed) else unparsed.size
  var intake = Intake { header: copy unparsed[..parsed] }
  loop {
    unparsed = copy unparsed[parsed..]
    has_more = has_more and read_more(edit unparsed, pieces_at_once * piece_size, next_students)
    var cuts: List<Size> = [0] + split.split_offsets(unparsed, piece_size)
    if not has_more { cuts.push(unparsed.size) }
    intake.add(catalog, List.filled_by(cuts.size - 1, i => unparsed[cuts[i]..cuts[i + 1]]))
    if not has_more { break }
    parsed = cuts[cuts.size - 1]
  }

  if intake.students.count() == 0 { fail no_rows(students_file) }
  Roster.new(
    catalog.groups.ids.keys(),
    catalog.courses.ids.keys(),
    catalog.sections,
    intake.students,
  )
}

// Reads until the text has `size` bytes, and has at least doubled, so that a very long row isn't
// searched too often. Returns false if the file ended first.
fn read_more<E>(edit text: Text, size: Size, next: fn() -> Text? fails E) -> Bool {
  wanted = max(size, 2 * text.size)
  while text.size < wanted { text.add(next() else return false) }
  true
}

// The part of students.csv that has been parsed.
type Intake {
  header: Text,
  lines: Size = 0,  // After the header.
  names: Names = Names { kind: "student" },
  students: Students = Students.new(),
}

fn Intake.add(edit self, catalog: Catalog, texts: [Str]) {
  proved require @students.suit(catalog.sections)
  claim @students.suit(catalog.sections)

  pieces = parallel.map(texts, text => Piece.parse(catalog, @header, text, 0))
  for i, piece in take pieces {
    invariant @students.suit(catalog.sections)

    for (name, line) in piece.names {
      @names.define(name) catch e { fail invalid_row(students_file, @lines + line, e) }
    }

    // A piece can't know its lines' numbers until those before it are done, so it's parsed again.
    if piece.problem is not none {
      fail Piece.parse(catalog, @header, texts[i], @lines).problem else panic("it failed before")
    }

    @lines += piece.lines
    @students.append(piece.students)
  }
}

// The length of the first row, with any byte-order mark and blank lines before it, or none if the
// text ends first.
fn header_size(text: Str) -> Size? {
  start = text.size - text.trim_prefix("\u{feff}").trim_start_chars(line_breaks).size
  var is_quoted = false
  for at in start..text.size {
    if text[at] == '"' { is_quoted = not is_quoted }
    if text[at] == '\n' and not is_quoted { return at + 1 }
  }

  none
}

// Some rows of students.csv, as far as the first problem in them.
type Piece {
  students: Students = Students.new(),
  names: List<(Text, Size)> = [],  // With their lines. Whether they're new isn't known yet.
  lines: Size,
  problem: InvalidFile? = none,
}

fn Piece.parse(catalog: Catalog, header: Str, rows: Str, lines_skipped: Size) -> Piece {
  claim result.students.suit(catalog.sections)

  var piece = Piece { lines: rows.bytes.count(byte => byte == '\n') }
  each_row(students_file, header + rows, lines_skipped, (row: StudentRow, line: Size) => {
    piece.names.push((row.student, line))
    piece.students.add(catalog.sections, catalog.parse_student(row))
  }) catch e {
    piece.problem = e
  }

  piece
}

fn column_name(heading: Str) -> Text { heading.trim().lower_ascii() }

// A reader whose `row` has the headings as they were written.
fn read_header(text: Str) -> csv.Reader {
  var reader = csv.reader(text, ',')
  _ = reader.next()
  reader
}

// A named reader refuses a repeated heading, even if nothing reads its columns. So if ignored
// columns share a name, this returns the text with each ignored column's number after its heading.
fn number_ignored_columns<Row: csv.Csv>(text: Str) -> Text? {
  (header, known) = (read_header(text), csv.column_names<Row>())
  var ignored = Set<Text>(), changes = List<csv.Change>()
  for at, heading in header.row {
    name = column_name(heading)
    if heading.is_empty() or known.has(name) { continue }
    ignored.add(name)
    changes.push(:set(header.row_number, at, "{heading} ({at + 1})"))
  }

  if ignored.size == changes.size { return none }
  end = header_size(text) else text.size
  numbered = csv.with_changes(text[..end], csv.Writer.for_programs(','), changes) catch _ {
    panic("the header was just read")
  }

  numbered + text[end..]
}

// A warning for each ignored column that may have been meant to count. The files have to be ones
// that `parse` accepted.
pub fn column_warnings(groups: Str, sections: Str) -> List<Text> {
  {
    var warnings = ignoring<GroupRow>("groups.csv", groups, "The first row chooses first.")

    // If an optional column is absent, any column that isn't read may have been meant for it.
    present = read_header(sections).row.map(column_name)
    absent = OptionalColumn.all.filter(column => not present.has(column.name))
    if not absent.is_empty() {
      advice = absent.map(column => column.advice).join(" ")
      warnings.append(ignoring<SectionRow>("sections.csv", sections, advice))
    }

    warnings
  } catch _ {
    panic("the headers were read before")
  }
}

fn ignoring<Row: csv.Csv>(file: Str, text: Str, advice: Str) -> List<Text> {
  known = csv.column_names<Row>()
  read_header(text).row
    .map(column_name)
    .filter(name => not known.has(name))
    .map(name => "{file}: ignoring column \"{name}\". {advice}")
}

// Passes `handle` each row and its line. The file has `lines_skipped` more lines before those rows.
fn each_row<Row: csv.Csv + Owned>(
  file: Str,
  text: Str,
  lines_skipped: Size = 0,
  handle: fn(Row, Size) fails InvalidRow,
) {
  optional = OptionalColumn.all.map(column => column.name)
  var line: Size = 0
  {
    numbered = number_ignored_columns<Row>(text)
    var reader = csv.named_reader(numbered else text, ',')
    reader.rename_columns(column_name)
    while reader.next() {
      line = lines_skipped + reader.line
      handle(
        reader.decode<Row>(csv.RecordOptions { allow_missing: optional, trim_cells: true }),
        line,
      )
    }
  } catch e {
    fail match e {
      InvalidRow(problem) => invalid_row(file, line, problem)
      csv.ParseError(problem) => {
        moved = csv.ParseError { ..problem, line: lines_skipped + problem.line }
        InvalidFile { file, message: "{moved}" }
      }
      csv.RecordError(problem) => {
        moved = csv.RecordError { ..problem, line: lines_skipped + problem.line }
        InvalidFile { file, message: "{moved}" }
      }
    }
  }
}

fn invalid_row(file: Str, line: Size, problem: InvalidRow) -> InvalidFile {
  InvalidFile { file, message: "line {line}: {problem.message}" }
}

fn no_rows(file: Str) -> InvalidFile { InvalidFile { file, message: "there are no rows" } }

fn is_invisible(char: Char) -> Bool {
  unicode.category(char) is :space_separator | :line_separator | :paragraph_separator | :control
    | :format
}

// Names are compared exactly, so an invisible character would make two of what looks like one.
fn check_name(name: Str) {
  for char in name.chars {
    if not is_invisible(char) { continue }
    code = "U+{Int(char).hex(4).upper_ascii()}"
    fail InvalidRow { message: "\"{name}\" has a space, control or formatting character, {code}" }
  }

  if name.has('|') {
    fail InvalidRow { message: "\"{name}\" has a space or a |, so no student could list it" }
  }
}

fn parse_section(row: SectionRow, course: CourseId) -> Section {
  check_name(row.section)
  check_name(row.course)
  times = meetings.parse(row.meets) catch e { fail InvalidRow { message: e.message(row.meets) } }
  Section {
    name: row.section,
    course,
    capacity: parse_places("capacity", row.capacity),
    extra: parse_places("extra", row.extra else row.capacity),
    meetings: times,
  }
}

fn parse_places(column: Str, count: Int) -> Places {
  Places.of(count) else fail InvalidRow { message: "{column} has to be from 0 to {max_places}" }
}

fn parse_timetables(text: Str, sections: Names) -> List<Timetable> {
  var timetables = List<Timetable>()
  if text.is_blank() { return timetables }

  // Few cells have one, and it's quicker to search the whole cell than each timetable.
  has_break = text.has('\n') or text.has('\r')
  for names in text.split('|') {
    rank = timetables.size + 1
    if names.is_blank() {
      fail InvalidRow { message: "timetable {rank} has no sections" }
    }

    if has_break and names.trim().bytes.find_in(line_breaks) is not none {
      fail InvalidRow {
        message: "timetable {rank} has a line break in it. Put | between timetables.",
      }
    }

    timetables.push(Timetable { rank, sections: sections.id_list(names) })
  }

  timetables
}
