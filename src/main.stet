// The command line. Only this module reads files or prints.
import cli
import cores
import io
import system
import ./batch
import ./input
import ./lottery { Lotteries }
import ./report
import ./roster { Roster }
import ./sheets
import ./tally
import ./term { SectionId, Term }
import ./verify

// Runs enrollment week under many lottery orders. TERM is a folder that holds groups.csv,
// sections.csv and students.csv.
data Arguments {
  seed: Int = 1,  // which series of lotteries to draw
  command: Command,
}

type Command =
  // show who is at risk, and which section to add
  | report(term: cli.File, ReportFlags)
  // list every student's chances, as CSV
  | students(term: cli.File, Series)
  // list one lottery's assignments, as CSV
  | lottery(term: cli.File, number: Count, LotteryFlags)
  // check every lottery against a plain run
  | verify(term: cli.File, Series)

const default_lotteries = 2000

data ReportFlags {
  lotteries: Count = default_lotteries,  // how many lotteries to run
  top: Count = 10,                       // how many rows each ranking shows
}

data Series {
  lotteries: Count = default_lotteries,  // how many lotteries to run
}

data LotteryFlags {
  add: Text?,  // run it with a twin of this section added
}

type Count = Int where it >= 1, "has to be at least 1"

Arguments is cli.Cli { command as "COMMAND" }
ReportFlags is cli.Cli { lotteries as "-n --lotteries" }
Series is cli.Cli { lotteries as "-n --lotteries" }
LotteryFlags is cli.Cli { add as "--add SECTION" }

type NoTwin = unknown_section(Text) | no_places(Text)

fn NoTwin.message(self) -> Text {
  match self {
    :unknown_section(name) => "there is no section \"{name}\""
    :no_places(name) =>
      "a twin of \"{name}\" would have no places. Give it some in the column \"extra\"."
  }
}

type TextFile { file: io.File, at: Size = 0, cut_char: List<u8> = [] }

// Returns the next part of the text, or none at its end.
fn TextFile.next(edit self) -> Text? {
  var bytes = @file.next_at(edit @at) else {
    if not @cut_char.is_empty() { fail @file.error(:not_utf8) }
    return none
  }

  if not @cut_char.is_empty() { bytes = @cut_char + bytes }
  @cut_char = bytes.split_off(bytes.trim_partial_char().size)
  bytes.into_text() else fail @file.error(:not_utf8)
}

fn load(folder: cli.File) -> Frozen<Roster> {
  groups = io.read_text("{folder.path()}/groups.csv")
  sections = io.read_text("{folder.path()}/sections.csv")
  var students = TextFile { file: io.open("{folder.path()}/students.csv") }
  roster = input.parse(groups, sections, () => students.next()) catch input.InvalidFile(problem) {
    // A file that can't be read is reported before any mistake in one.
    while students.next() is not none {}
    fail problem
  }

  for column in input.columns_in_place_of_extra(sections) {
    warn("sections.csv: ignoring column \"{column}\". A twin's places go in a column \"extra\".")
  }

  for (_, clash) in roster.students.clashes {
    (a, b) = (roster.sections[clash.sections.0].name, roster.sections[clash.sections.1].name)
    warn("skipping timetable {clash.timetable.rank} of {clash.student}: {a} clashes with {b}")
  }

  Frozen.of(roster)
}

fn load_plainly(folder: cli.File) -> Term {
  input.parse_plainly(
    io.read_text("{folder.path()}/groups.csv"),
    io.read_text("{folder.path()}/sections.csv"),
    io.read_text("{folder.path()}/students.csv"),
  )
}

// The section of this name, if it can be given a twin.
fn find_twin(term: Term, name: Str) -> SectionId {
  claim if succeeds {
    result < term.sections.size and term.sections[result].extra > 0
  }

  id = term.sections.find_where(each => each.name == name) else fail NoTwin.unknown_section(name)
  if term.sections[id].extra == 0 { fail NoTwin.no_places(name) }
  u32(id)
}

fn write_report(roster: Frozen<Roster>, seed: Int, flags: ReportFlags) -> Text {
  plan = tally.Plan { seed, count: flags.lotteries, try_twins: true, threads: cores.count() }
  report.write(roster, tally.run(roster, plan), flags.top)
}

fn list_students(roster: Frozen<Roster>, seed: Int, series: Series) -> Text {
  plan = tally.Plan { seed, count: series.lotteries, threads: cores.count() }
  sheets.students(roster, tally.run(roster, plan).chances.students)
}

fn list_lottery(roster: Roster, seed: Int, number: Count, flags: LotteryFlags) -> Text {
  // A week that was asked for with a twin is never run on the term's own places, nor the reverse.
  claim before batch.enroll(_, places, _) { (places == roster.places()) == (flags.add is none) }

  term = roster.unpack()
  added: SectionId? = if flags.add is some(name) { find_twin(term, name) } else { none }
  weeks = batch.enroll(roster.options, term.places(added), [Lotteries.new(term, seed).draw(number)])
  sheets.assignments(term, weeks[0].turns(term, roster.options))
}

// The files are read twice. If the plain runs unpacked the roster, they'd share its mistakes.
fn check_lanes(folder: cli.File, seed: Int, series: Series) -> Text {
  (roster, term) = (load(folder), load_plainly(folder))
  verify.run(Lotteries.new(term, seed), roster, series.lotteries)
  "The lanes matched a plain run in {series.lotteries.with_noun("lottery", "lotteries")}.\n"
}

fn run(command: Command, seed: Int) -> Text {
  match command {
    :report(folder, flags) => write_report(load(folder), seed, flags)
    :students(folder, series) => list_students(load(folder), seed, series)
    :lottery(folder, number, flags) => list_lottery(load(folder), seed, number, flags)
    :verify(folder, series) => check_lanes(folder, seed, series)
  }
}

fn warn(message: Str) { io.print_error("odds: {system.unquoted_line(message)}") }

fn complain(exit_code: u8, message: Str) -> u8 {
  io.report(exit_code, "odds: {system.unquoted_line(message)}")
}

fn main() -> u8 {
  arguments = cli.read<Arguments>("odds") catch e { return cli.report(e) }
  output = run(arguments.command, arguments.seed) catch e {
    return match e {
      input.InvalidFile(problem) => complain(1, "{problem.file}: {problem.message}")
      io.Error(problem) => complain(2, "{problem}")
      NoTwin(reason) => complain(2, reason.message())
      verify.Mismatch(found) => complain(4, found.message())
    }
  }

  io.with_stdout(add => add(output)) catch e { return complain(3, "output was lost: {e}") }
  0
}
