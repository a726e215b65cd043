// Compares the vector lanes with plain runs, on the registrar's own term.
import parallel
import ./batch { Week }
import ./draws { Draws, Orders, lanes }
import ./lottery { Lotteries }
import ./options { OptionId, Options }
import ./plain { Turn }
import ./rescue { Effect, Reruns, TwinEffect }
import ./roster { Roster }
import ./term { Choice, CourseId, SectionId, StudentId, Term }

// Checking a twin takes a plain run of its own, so only this many lotteries in each batch have
// their twins checked. The second one finds the scratch space as the first left it.
const reruns_per_batch = 2

pub type Mismatch = catalog | student(Text) | lottery(Int) | twin(section: Text, lottery: Int)

pub fn Mismatch.message(self) -> Text {
  match self {
    :catalog => "the packed term differs from the files"
    :student(name) => "student \"{name}\" was packed wrongly"
    :lottery(number) => "lottery {number} differs from a plain run"
    :twin(name, number) => "lottery {number} with a twin of {name} differs from a plain run"
  }
}

// Fails with the first difference in the packing, or else in the lotteries numbered 1 to `count`.
pub fn run(lotteries: Lotteries, roster: Roster, count: Int) {
  check_packing(lotteries.term, roster)
  check_lotteries(lotteries, roster, count)
}

// This also covers the timetables that none of the checked lotteries reaches.
fn check_packing(term: Term, roster: Roster) {
  if roster.groups != term.groups
      or roster.courses != term.courses
      or roster.sections != term.sections
      or roster.students.count() != term.students.size {
    fail Mismatch.catalog
  }

  for id, student in term.students {
    if not is_packed_whole(term, roster, u32(id)) { fail Mismatch.student(student.name) }
  }
}

fn is_packed_whole(term: Term, roster: Roster, id: StudentId) -> Bool {
  (student, options) = (term.students[id], roster.options)
  if roster.students.name(id) != student.name
      or roster.students.groups[id] != student.group
      or options.timetable_count(id) != student.timetables.size
      or roster.ranks(id) != student.timetables.map(timetable => timetable.rank) {
    return false
  }

  for position in 0..=student.timetables.size {
    choice: Choice = if position < student.timetables.size { position } else { none }
    option = options.listed(id, position)
    var sections = List<SectionId>(), missing = List<CourseId>()
    options.each_section(option, section => sections.push(section))
    roster.each_missing(id, option, course => missing.push(course))
    if sections != student.sections(choice)
        or missing != term.missing(student, choice)
        or options.misses_required(option) == missing.is_empty() {
      return false
    }
  }

  true
}

fn check_lotteries(lotteries: Lotteries, roster: Roster, count: Int) {
  _ = parallel.filled_by(
    count.ceil_div(lanes),
    index => check_batch(lotteries, roster, index, count),
  )
}

fn check_batch(lotteries: Lotteries, roster: Roster, index: Int, count: Int) {
  (term, options, numbers) = (lotteries.term, roster.options, batch.numbers(index, count))
  var draws = Draws.new(options, lotteries.seed, numbers), drawn = Orders()
  draws.next_groups(roster.groups.size, edit drawn)
  proof options.group_starts_rise()
  orders = drawn[..numbers.size].map(order => students_in(options, order))
  var reruns = Reruns.new(roster.sections, options)
  for k, week in batch.enroll(options, roster.places(), orders) {
    invariant reruns.is_for(options) and reruns.places == roster.places()

    turns = plain.enroll(term, term.places(), lotteries.draw(numbers[k]))
    if not matches_plain_run(term, options, turns, week) { fail Mismatch.lottery(numbers[k]) }
    if k < reruns_per_batch {
      effects = reruns.effects(options, drawn[k], week.fills)
      for section in twins_to_check(term, effects, index * reruns_per_batch + k) {
        check_twin(term, turns, effects, section, numbers[k])
      }
    }
  }
}

fn students_in(options: Options, order: [OptionId]) -> List<StudentId> {
  claim batch.favorites_of(options, result) == order

  order.map(favorite => options.students[favorite])
}

fn matches_plain_run(term: Term, options: Options, turns: [Turn], week: Week) -> Bool {
  week.turns(term, options) == turns
    and week.filling_turns(term.sections.size) == plain.filling_turns(term.places(), turns)
}

// Each section comes up in rotation, whether or not the reruns tried its twin. The twin with the
// greatest gain is always checked.
fn twins_to_check(term: Term, effects: [TwinEffect], earlier_checks: Int) -> List<SectionId> {
  var sections: List<SectionId> = [u32(earlier_checks % term.sections.size)]
  if effects.max_by(twin => twin.effect.gain()) is some(best) { sections.push_unique(best.section) }

  sections
}

// `turns` are from a plain run of the lottery with no section added.
fn check_twin(term: Term, turns: [Turn], effects: [TwinEffect], section: SectionId, lottery: Int) {
  var expected = Effect {}
  for at, turn in plain.enroll(term, term.places(section), turns.map(each => each.student)) {
    if turn.choice == turns[at].choice { continue }
    student = term.students[turn.student]
    missed = not term.missing(student, turns[at].choice).is_empty()
    misses = not term.missing(student, turn.choice).is_empty()
    expected.rescued += Int(missed and not misses)
    expected.displaced += Int(misses and not missed)
  }

  found = effects.first_where(twin => twin.section == section)?.effect else Effect {}
  if found != expected { fail Mismatch.twin(term.sections[section].name, lottery) }
}
