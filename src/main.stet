// The command line. Only this module reads files or prints.
import cli
import cores
import io
import system
import ./batch
import ./input
import ./lottery { Lotteries }
import ./planner
import ./report
import ./roster { Roster }
import ./sheets
import ./tally
import ./term { Raise, Term }
import ./twins { NoTwin }
import ./verify

// Runs enrollment week under many lottery orders. TERM is a folder that holds groups.csv,
// sections.csv and students.csv.
data Arguments {
  seed: Int = 1,     // which series of lotteries to draw
  raise: Raise = 0,  // give each open section N more places
  add: List<Text>,   // open a twin of this section
  command: Command,
}

type Command =
  // show who is at risk, and which section to add
  | report(term: cli.File, ReportFlags)
  // choose up to COUNT sections to add together
  | plan(term: cli.File, count: Count, Series)
  // list every student's chances, as CSV
  | students(term: cli.File, Series)
  // list one lottery's assignments, as CSV
  | lottery(term: cli.File, number: Count)
  // check every lottery against a plain run
  | verify(term: cli.File, Series)

const default_lotteries = 2000

data ReportFlags {
  lotteries: Count = default_lotteries,  // how many lotteries to run
  top: Count = 10,                       // how many rows each ranking shows
}

data Series {
  lotteries: Count = default_lotteries,  // how many lotteries to run
}

type Count = Int where it >= 1, "has to be at least 1"

Arguments is cli.Cli { add as "--add SECTION", command as "COMMAND" }
ReportFlags is cli.Cli { lotteries as "-n --lotteries" }
Series is cli.Cli { lotteries as "-n --lotteries" }

type TextFile { file: io.File, at: Size = 0, cut_char: List<u8> = [] }

// Returns the next part of the text, or none at its end.
fn TextFile.next(edit self) -> Text? {
  var bytes = @file.next_at(edit @at) else {
    if not @cut_char.is_empty() { fail @file.error(:not_utf8) }
    return none
  }

  if not @cut_char.is_empty() { bytes = @cut_char + bytes }
  @cut_char = bytes.split_off(bytes.trim_partial_char().size)
  bytes.into_text() else fail @file.error(:not_utf8)
}

fn read_roster(folder: cli.File) -> Roster {
  groups = io.read_text("{folder.path()}/groups.csv")
  sections = io.read_text("{folder.path()}/sections.csv")
  var students = TextFile { file: io.open("{folder.path()}/students.csv") }
  parsed = input.parse(groups, sections, () => students.next()) catch input.InvalidFile(problem) {
    // A file that can't be read is reported before any mistake in one.
    while students.next() is not none {}
    fail problem
  }

  input.Parsed { roster, warnings } = take parsed
  for warning in warnings { warn(warning) }

  for (_, clash) in roster.students.clashes {
    (a, b) = (roster.sections[clash.sections.0].name, roster.sections[clash.sections.1].name)
    warn("skipping timetable {clash.timetable.rank} of {clash.student}: {a} clashes with {b}")
  }

  roster
}

fn open_twins(edit roster: Roster, names: [Text]) {
  // A term that was asked for with twins is never run on its own places, nor the reverse.
  claim if succeeds {
    (roster.places() == (old roster).places()) == names.is_empty()
  }

  roster.add_twins(twins.find(roster.sections, names))
}

fn load(folder: cli.File, raise: Raise, added: [Text]) -> Frozen<Roster> {
  claim if succeeds { open_twins(names: added) returned _ }

  // The limit on twins counts the raise.
  claim before open_twins(_, _) { Roster.raise(places: raise) returned _ }

  var roster = read_roster(folder)
  roster.raise(raise)
  open_twins(edit roster, added)
  Frozen.of(roster)
}

fn load_plainly(folder: cli.File, raise: Raise, added: [Text]) -> Term {
  var parsed = input.parse_plainly(
    io.read_text("{folder.path()}/groups.csv"),
    io.read_text("{folder.path()}/sections.csv"),
    io.read_text("{folder.path()}/students.csv"),
  )
  parsed.raise(raise)
  parsed.add_twins(twins.find(parsed.sections, added))
  parsed
}

fn write_report(roster: Frozen<Roster>, seed: Int, flags: ReportFlags) -> Text {
  request = tally.Request { seed, count: flags.lotteries, try_twins: true, threads: cores.count() }
  report.write(roster, tally.run(roster, request), flags.top)
}

fn write_plan(roster: Frozen<Roster>, seed: Int, count: Count, series: Series) -> Text {
  request = tally.Request { seed, count: series.lotteries, threads: cores.count() }
  report.write_plan(roster, planner.plan(roster, request, count))
}

fn list_students(roster: Frozen<Roster>, seed: Int, series: Series) -> Text {
  request = tally.Request { seed, count: series.lotteries, threads: cores.count() }
  sheets.students(roster, tally.run(roster, request).chances.students)
}

fn list_lottery(roster: Roster, seed: Int, number: Count) -> Text {
  claim before batch.enroll(_, places, _) { places == roster.places() }

  term = roster.unpack()
  weeks = batch.enroll(roster.options, roster.places(), [Lotteries.new(term, seed).draw(number)])
  sheets.assignments(term, weeks[0].turns(term, roster.options))
}

// The files are read twice. If the plain runs unpacked the roster, they'd share its mistakes.
fn check_lanes(folder: cli.File, raise: Raise, added: [Text], seed: Int, series: Series) -> Text {
  (roster, term) = (load(folder, raise, added), load_plainly(folder, raise, added))
  verify.run(Lotteries.new(term, seed), roster, series.lotteries)
  "The lanes matched a plain run in {series.lotteries.with_noun("lottery", "lotteries")}.\n"
}

fn run(arguments: Arguments) -> Text {
  (seed, raise, added) = (arguments.seed, arguments.raise, arguments.add[..])
  match arguments.command {
    :report(folder, flags) => write_report(load(folder, raise, added), seed, flags)
    :plan(folder, count, series) => write_plan(load(folder, raise, added), seed, count, series)
    :students(folder, series) => list_students(load(folder, raise, added), seed, series)
    :lottery(folder, number) => list_lottery(load(folder, raise, added), seed, number)
    :verify(folder, series) => check_lanes(folder, raise, added, seed, series)
  }
}

fn warn(message: Str) { io.print_error("odds: {system.unquoted_line(message)}") }

fn complain(exit_code: u8, message: Str) -> u8 {
  io.report(exit_code, "odds: {system.unquoted_line(message)}")
}

fn main() -> u8 {
  arguments = cli.read<Arguments>("odds") catch e { return cli.report(e) }
  output = run(arguments) catch e {
    return match e {
      input.InvalidFile(problem) => complain(1, "{problem.file}: {problem.message}")
      io.Error(problem) => complain(2, "{problem}")
      NoTwin(reason) => complain(2, reason.message())
      verify.Mismatch(found) => complain(4, found.message())
    }
  }

  io.with_stdout(add => add(output)) catch e { return complain(3, "output was lost: {e}") }
  0
}
