// The files' headings and columns: which are read, which may be absent, and which are ignored.
part of input

data GroupRow { group: Text }

data SectionRow {
  section: Text,
  course: Text,
  capacity: Int,
  meets: Text,
  extra: Int?,
  partners: Text?,
}

// The columns that sections.csv may leave out.
table OptionalColumn | advice: Str {
  extra              | `A twin's places go in a column "extra".`
  partners           | `Sections to pair go in a column "partners".`
}

data StudentRow { student: Text, group: Text, required: Text, timetables: Text }

GroupRow is csv.Csv
SectionRow is csv.Csv
StudentRow is csv.Csv

// Passes `handle` each row and its line. The file has `lines_skipped` more lines before those rows.
fn each_row<Row: csv.Csv + Owned>(
  file: Str,
  text: Str,
  lines_skipped: Size = 0,
  handle: fn(Row, Size) fails InvalidRow,
) {
  optional = OptionalColumn.all.map(column => column.name)
  var line: Size = 0
  {
    numbered = number_ignored_columns<Row>(text)
    var reader = csv.named_reader(numbered else text, ',')
    reader.rename_columns(column_name)
    while reader.next() {
      line = lines_skipped + reader.line
      handle(
        reader.decode<Row>(csv.RecordOptions { allow_missing: optional, trim_cells: true }),
        line,
      )
    }
  } catch e {
    fail match e {
      InvalidRow(problem) => invalid_row(file, line, problem)
      csv.ParseError(problem) => {
        moved = csv.ParseError { ..problem, line: lines_skipped + problem.line }
        InvalidFile { file, message: "{moved}" }
      }
      csv.RecordError(problem) => {
        moved = csv.RecordError { ..problem, line: lines_skipped + problem.line }
        InvalidFile { file, message: "{moved}" }
      }
    }
  }
}

// The length of the first row, with any byte-order mark and blank lines before it, or none if the
// text ends first.
fn header_size(text: Str) -> Size? {
  start = text.size - text.trim_prefix("\u{feff}").trim_start_chars(line_breaks).size
  var is_quoted = false
  for at in start..text.size {
    if text[at] == '"' { is_quoted = not is_quoted }
    if text[at] == '\n' and not is_quoted { return at + 1 }
  }

  none
}

fn column_name(heading: Str) -> Text { heading.trim().lower_ascii() }

// A reader whose `row` has the headings as they were written.
fn read_header(text: Str) -> csv.Reader {
  var reader = csv.reader(text, ',')
  _ = reader.next()
  reader
}

// A named reader refuses a repeated heading, even if nothing reads its columns. So if ignored
// columns share a name, this returns the text with each ignored column's number after its heading.
fn number_ignored_columns<Row: csv.Csv>(text: Str) -> Text? {
  (header, known) = (read_header(text), csv.column_names<Row>())
  var ignored = Set<Text>(), changes = List<csv.Change>()
  for at, heading in header.row {
    name = column_name(heading)
    if heading.is_empty() or known.has(name) { continue }
    ignored.add(name)
    changes.push(:set(header.row_number, at, "{heading} ({at + 1})"))
  }

  if ignored.size == changes.size { return none }
  end = header_size(text) else text.size
  numbered = csv.with_changes(text[..end], csv.Writer.for_programs(','), changes) catch _ {
    panic("the header was just read")
  }

  numbered + text[end..]
}

// A warning for each ignored column that may have been meant to count. The files have to be ones
// that `parse` accepted.
pub fn column_warnings(groups: Str, sections: Str) -> List<Text> {
  {
    var warnings = ignoring<GroupRow>(groups_file, groups, "The first row chooses first.")

    // If an optional column is absent, any column that isn't read may have been meant for it.
    present = read_header(sections).row.map(column_name)
    absent = OptionalColumn.all.filter(column => not present.has(column.name))
    if not absent.is_empty() {
      advice = absent.map(column => column.advice).join(" ")
      warnings.append(ignoring<SectionRow>(sections_file, sections, advice))
    }

    warnings
  } catch _ {
    panic("the headers were read before")
  }
}

fn ignoring<Row: csv.Csv>(file: Str, text: Str, advice: Str) -> List<Text> {
  known = csv.column_names<Row>()
  read_header(text).row
    .map(column_name)
    .filter(name => not known.has(name))
    .map(name => "{file}: ignoring column \"{name}\". {advice}")
}
