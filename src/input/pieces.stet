// Cuts students.csv between rows into pieces, and parses those on all cores.
part of input

const pieces_at_once = 16
type PieceSize = Size where it > 0

fn parse_in_pieces<E>(
  catalog: Catalog,
  piece_size: PieceSize,
  next: fn() -> Text? fails E,
) -> Students {
  claim if succeeds { result.suit(catalog.sections) }

  var unparsed = "", has_more = true
  while has_more and header_size(unparsed) is none {
    has_more = read_more(edit unparsed, piece_size, next)
  }

  var parsed = header_size(unparsed) else unparsed.size
  var intake = Intake { header: copy unparsed[..parsed] }
  loop {
    unparsed = copy unparsed[parsed..]
    has_more = has_more and read_more(edit unparsed, pieces_at_once * piece_size, next)
    var cuts: List<Size> = [0] + split.split_offsets(unparsed, piece_size)
    if not has_more { cuts.push(unparsed.size) }
    intake.add(catalog, List.filled_by(cuts.size - 1, i => unparsed[cuts[i]..cuts[i + 1]]))
    if not has_more { break }
    parsed = cuts[cuts.size - 1]
  }

  intake.students
}

// Reads until the text has `size` bytes, and has at least doubled, so that a very long row isn't
// searched too often. Returns false if the file ended first.
fn read_more<E>(edit text: Text, size: Size, next: fn() -> Text? fails E) -> Bool {
  wanted = max(size, 2 * text.size)
  while text.size < wanted { text.add(next() else return false) }
  true
}

// The part of students.csv that has been parsed.
type Intake {
  header: Text,
  lines: Size = 0,  // After the header.
  names: Names = Names { kind: "student" },
  students: Students = Students.new(),
}

fn Intake.add(edit self, catalog: Catalog, texts: [Str]) {
  proved require @students.suit(catalog.sections)
  claim @students.suit(catalog.sections)

  pieces = parallel.map(texts, text => Piece.parse(catalog, @header, text, 0))
  for i, piece in take pieces {
    invariant @students.suit(catalog.sections)

    for (name, line) in piece.names {
      @names.define(name) catch e { fail invalid_row(students_file, @lines + line, e) }
    }

    // A piece can't know its lines' numbers until those before it are done, so it's parsed again.
    if piece.problem is not none {
      fail Piece.parse(catalog, @header, texts[i], @lines).problem else panic("it failed before")
    }

    @lines += piece.lines
    @students.append(piece.students)
  }
}

// Some rows of students.csv, as far as the first problem in them.
type Piece {
  students: Students = Students.new(),
  names: List<(Text, Size)> = [],  // With their lines. Whether they're new isn't known yet.
  lines: Size,
  problem: InvalidFile? = none,
}

fn Piece.parse(catalog: Catalog, header: Str, rows: Str, lines_skipped: Size) -> Piece {
  claim result.students.suit(catalog.sections)

  var piece = Piece { lines: rows.bytes.count(byte => byte == '\n') }
  each_student_row(header + rows, lines_skipped, (row, line) => {
    piece.names.push((row.student, line))
    piece.students.add(catalog.sections, catalog.parse_student(row))
  }) catch e {
    piece.problem = e
  }

  piece
}
