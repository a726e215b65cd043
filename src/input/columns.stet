// The files' headings and columns: which are read, which may be absent, and which are ignored.
part of input

data GroupRow { group: Text }

data SectionRow {
  section: Text,
  course: Text,
  capacity: Int,
  meets: Text,
  extra: Int?,
  partners: Text?,
}

// The columns that sections.csv may leave out.
table OptionalColumn | advice: Str {
  extra              | `A twin's places go in a column "extra".`
  partners           | `Sections to pair go in a column "partners".`
}

data StudentRow { student: Text, group: Text, required: Text, timetables: Text }

GroupRow is csv.Csv
SectionRow is csv.Csv
StudentRow is csv.Csv

// Returns a warning for each ignored column.
fn each_group_row(text: Str, handle: fn(GroupRow, Size) fails InvalidRow) -> List<Text> {
  each_row(groups_file, text, handle).warnings(groups_file, "The first row chooses first.")
}

// If an optional column is absent, any ignored one may have been meant for it, so this returns a
// warning for each.
fn each_section_row(text: Str, handle: fn(SectionRow, Size) fails InvalidRow) -> List<Text> {
  optional = OptionalColumn.all.map(column => column.name)
  header = each_row(sections_file, text, optional, handle)
  absent = OptionalColumn.all.filter(column => not header.known.has(column.name))
  if absent.is_empty() { return [] }
  header.warnings(sections_file, absent.map(column => column.advice).join(" "))
}

// The file has `lines_skipped` more lines between the text's header and its rows.
fn each_student_row(
  text: Str,
  lines_skipped: Size = 0,
  handle: fn(StudentRow, Size) fails InvalidRow,
) {
  _ = each_row(students_file, text, lines_skipped: lines_skipped, handle)
}

// Passes `handle` each row and its line, and returns the header.
fn each_row<Row: csv.Csv + Owned>(
  file: Str,
  text: Str,
  optional: [Str] = [],
  lines_skipped: Size = 0,
  handle: fn(Row, Size) fails InvalidRow,
) -> Header {
  decoding = csv.RecordOptions { allow_missing: optional, trim_cells: true }
  var line: Size = 0
  {
    header = Header.parse(text, csv.column_names<Row>())
    numbered = header.number_ignored_columns(text)
    var reader = csv.named_reader(numbered else text, ',')
    reader.rename_columns(column_name)
    while reader.next() {
      line = lines_skipped + reader.line
      handle(reader.decode<Row>(decoding), line)
    }

    header
  } catch e {
    fail match e {
      InvalidRow(problem) => invalid_row(file, line, problem)
      csv.ParseError(problem) => {
        moved = csv.ParseError { ..problem, line: lines_skipped + problem.line }
        InvalidFile { file, message: "{moved}" }
      }
      csv.RecordError(problem) => {
        moved = csv.RecordError { ..problem, line: lines_skipped + problem.line }
        InvalidFile { file, message: "{moved}" }
      }
    }
  }
}

// A file's first row, sorted into the columns that are read and those that are ignored.
type Header { row_number: Size, known: List<Text> = [], ignored: List<IgnoredColumn> = [] }
type IgnoredColumn { at: Size, heading: Text, name: Text }

fn column_name(heading: Str) -> Text { heading.trim().lower_ascii() }

fn Header.parse(text: Str, names_to_read: [Text]) -> Header {
  var reader = csv.reader(text, ',')
  _ = reader.next()
  var header = Header { row_number: reader.row_number }
  for at, heading in reader.row {
    name = column_name(heading)
    if names_to_read.has(name) {
      header.known.push(name)
    } else {
      header.ignored.push(IgnoredColumn { at, heading, name })
    }
  }

  header
}

fn Header.warnings(self, file: Str, advice: Str) -> List<Text> {
  @ignored.map(column => "{file}: ignoring column \"{column.name}\". {advice}")
}

// A named reader refuses a repeated heading, even if nothing reads its columns. So if ignored
// columns share a name, this returns the text with each ignored column's number after its heading.
fn Header.number_ignored_columns(self, text: Str) -> Text? {
  var names = Set<Text>(), changes = List<csv.Change>()
  for column in @ignored {
    // The reader does let empty headings repeat, and a number would show in its messages.
    if column.heading.is_empty() { continue }
    names.add(column.name)
    changes.push(:set(@row_number, column.at, "{column.heading} ({column.at + 1})"))
  }

  if names.size == changes.size { return none }
  end = header_size(text) else text.size
  numbered = csv.with_changes(text[..end], csv.Writer.for_programs(','), changes) catch _ {
    panic("the header was just read")
  }

  numbered + text[end..]
}

// The length of the first row, with any byte-order mark and blank lines before it, or none if the
// text ends first.
fn header_size(text: Str) -> Size? {
  start = text.size - text.trim_prefix("\u{feff}").trim_start_chars(line_breaks).size
  var is_quoted = false
  for at in start..text.size {
    if text[at] == '"' { is_quoted = not is_quoted }
    if text[at] == '\n' and not is_quoted { return at + 1 }
  }

  none
}
