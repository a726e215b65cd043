// Turns the registrar's three CSV files into a Roster, or into a plain Term.
//
// input/columns finds each file's columns by their headings, input/rows says what a row means, and
// input/pieces cuts up students.csv for the cores.
part input/columns, input/pieces, input/rows

import csv
import parallel
import unicode
import csv/split
import ./meetings
import ./roster { Roster, Students }
import ./term {
  CourseId, PlacesInFile, Section, SectionId, Student, Term, Timetable, max_places_in_file,
}

const groups_file = "groups.csv"
const sections_file = "sections.csv"
const students_file = "students.csv"
const line_breaks = ascii_set("\r\n")

pub data InvalidFile { file: Text, message: Text }

// A mistake in a row, before its file and line are known.
type InvalidRow { message: Text }

fn invalid_row(file: Str, line: Size, problem: InvalidRow) -> InvalidFile {
  InvalidFile { file, message: "line {line}: {problem.message}" }
}

fn no_rows(file: Str) -> InvalidFile { InvalidFile { file, message: "there are no rows" } }

// There's a warning for each ignored column that may have been meant to count.
pub data Parsed { roster: Roster, warnings: List<Text> }

// students.csv is by far the largest file, so it's never held whole. `next_students` returns it a
// part at a time, and then none.
pub fn parse<E>(
  groups: Str,
  sections: Str,
  piece_size: PieceSize = 32_768,
  next_students: fn() -> Text? fails E,
) -> Parsed {
  catalog = Catalog.parse(groups, sections)
  students = parse_in_pieces(catalog, piece_size, next_students)
  if students.count() == 0 { fail no_rows(students_file) }
  roster =
    Roster.new(catalog.groups.ids.keys(), catalog.courses.ids.keys(), catalog.sections, students)
  Parsed { roster, warnings: catalog.warnings }
}

// Reads the rows in order, and packs nothing, so that `verify` has something to check `parse` by.
pub fn parse_plainly(groups: Str, sections: Str, students: Str) -> Term {
  catalog = Catalog.parse(groups, sections)
  var parsed = Term.new(catalog.groups.ids.keys(), catalog.courses.ids.keys(), catalog.sections)
  var names = Names { kind: "student" }
  each_student_row(students, (row, _) => {
    names.define(row.student)
    parsed.add_student(catalog.parse_student(row))
  })

  if parsed.students.is_empty() { fail no_rows(students_file) }
  parsed
}
