// Compares the vector lanes with plain runs, on the registrar's own term.
import parallel
import ./batch { Week }
import ./draws { Draws, Orders, lanes }
import ./lottery { Lotteries }
import ./options { Options }
import ./plain
import ./roster { Roster }
import ./term { Choice, CourseId, SectionId, StudentId, Term }

pub type Mismatch = catalog | student(Text) | lottery(Int)

pub fn Mismatch.message(self) -> Text {
  match self {
    :catalog => "the packed term differs from the files"
    :student(name) => "student \"{name}\" was packed wrongly"
    :lottery(number) => "lottery {number} differs from a plain run"
  }
}

// Fails with the first difference in the packing, or else in the lotteries numbered 1 to `count`.
pub fn run(lotteries: Lotteries, roster: Roster, count: Int) {
  check_packing(lotteries.term, roster)
  check_lotteries(lotteries, roster, count)
}

// This also covers the timetables that none of the checked lotteries reaches.
fn check_packing(term: Term, roster: Roster) {
  if roster.groups != term.groups
      or roster.courses != term.courses
      or roster.sections != term.sections
      or roster.students.count() != term.students.size {
    fail Mismatch.catalog
  }

  for id, student in term.students {
    if not is_packed_whole(term, roster, u32(id)) { fail Mismatch.student(student.name) }
  }
}

fn is_packed_whole(term: Term, roster: Roster, id: StudentId) -> Bool {
  (student, options) = (term.students[id], roster.options)
  if roster.students.name(id) != student.name
      or roster.students.groups[id] != student.group
      or options.timetable_count(id) != student.timetables.size {
    return false
  }

  for position, timetable in student.timetables {
    if roster.students.rank(id, position) != timetable.rank { return false }
  }

  for position in 0..=student.timetables.size {
    choice: Choice = if position < student.timetables.size { position } else { none }
    option = options.listed(id, position)
    var sections = List<SectionId>(), missing = List<CourseId>()
    options.each_section(option, section => sections.push(section))
    roster.each_missing(id, option, course => missing.push(course))
    if sections != student.sections(choice)
        or missing != term.missing(student, choice)
        or options.misses_required(option) == missing.is_empty() {
      return false
    }
  }

  true
}

fn check_lotteries(lotteries: Lotteries, roster: Roster, count: Int) {
  (term, options) = (lotteries.term, roster.options)
  _ = parallel.filled_by(count.ceil_div(lanes), index => {
    numbers = batch.numbers(index, count)
    var draws = Draws.new(options, lotteries.seed, numbers), drawn = Orders()
    draws.next_groups(term.groups.size, edit drawn)
    orders = drawn[..numbers.size].map(order => order.map(favorite => options.students[favorite]))
    for k, week in batch.enroll(options, roster.places(), orders) {
      if not matches_plain_run(term, options, lotteries.draw(numbers[k]), week) {
        fail Mismatch.lottery(numbers[k])
      }
    }
  })
}

fn matches_plain_run(term: Term, options: Options, order: [StudentId], week: Week) -> Bool {
  places = term.places()
  turns = plain.enroll(term, places, order)
  week.turns(term, options) == turns and week.filled_at == plain.filling_turns(places, turns)
}
