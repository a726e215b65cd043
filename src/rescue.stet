// Runs one lottery again with each section that could be added, 64 at a time.
//
// Every lane has the same order and its own added section. So all the lanes serve the same student
// at each turn, and one AND of masks says in which of them a timetable is open.
import masks
import ./batch { Week }
import ./options { OptionId, Options }
import ./term { SectionId, StudentId, Term }

const lanes = 64
type Row = [u16; lanes]
type LaneMask = u64
const all_lanes = u64.max_value()

// Students come in a random order, so their options are fetched this many turns early.
const look_ahead = 6

pub data Effect {
  section: SectionId,
  rescued: Int = 0,    // Students who miss a required course without the twin, and none with it.
  displaced: Int = 0,  // The reverse.
}

// A section whose twin would change somebody's choice, and the first turn at which it would.
type Candidate { section: SectionId, turn: Size }

// What the lanes need to know of a turn.
type Step { best: OptionId, missed_before: Bool }

type Seats {
  left: List<Row>,
  open: List<LaneMask>,  // The lanes in which a section has a place. The padding always has one.
}

// Returns the effect of each twin that would change any choice in this week, which has to have been
// run with no section added.
pub fn effects(term: Term, options: Options, week: Week) -> List<Effect> {
  var found = List<Effect>(), left = term.places(), start: Size = 0
  var seats = Seats {
    left: List.filled(left.size, [u16(0); lanes]),
    open: List.filled(left.size + 1, all_lanes),
  }

  steps = List.filled_by(week.order.size, turn => Step {
    best: options.first[week.order[turn]],
    missed_before: options.misses_required[week.chosen[turn]],
  })

  for chunk in candidates(term, options, week).chunks(lanes) {
    // Until the chunk's first turn, every lane would only repeat the week.
    for option in week.chosen[start..chunk[0].turn] { take_places(options, option, edit left) }
    start = chunk[0].turn

    seats.reset(left)
    for k, candidate in chunk {
      seats.left[candidate.section][k] += term.sections[candidate.section].extra
      seats.open[candidate.section] |= u64(1) << k
    }

    var counts = chunk.map(candidate => Effect { section: candidate.section })
    finish_week(options, steps[start..], edit seats, edit counts)
    found.append(counts)
  }

  found
}

// A twin changes nothing until its section is the only full one in a timetable that a student had
// to pass over. The result is in order of turn.
fn candidates(term: Term, options: Options, week: Week) -> List<Candidate> {
  var found = List<Candidate>(), left = term.places()
  var can_add = term.sections.map(section => section.extra > 0)
  for turn, student in week.order {
    for passed_over in options.first[student]..week.chosen[turn] {
      if only_full_section(options, passed_over, left) is some(section) and can_add[section] {
        found.push(Candidate { section, turn })
        can_add[section] = false
      }
    }

    take_places(options, week.chosen[turn], edit left)
  }

  found
}

fn only_full_section(options: Options, option: OptionId, left: [u16]) -> SectionId? {
  var full: SectionId? = none
  for section in options.slots_of(option) {
    if section == options.padding or left[section] > 0 { continue }
    if full is not none { return none }
    full = section
  }

  full
}

fn take_places(options: Options, option: OptionId, edit left: [u16]) {
  for section in options.slots_of(option) {
    if section != options.padding { left[section] -= 1 }
  }
}

// Gives every lane the same places.
simd fn Seats.reset(edit self, places: [u16]) {
  for section, count in places {
    @left[section] = [count; lanes]
    @open[section] = if count > 0 { all_lanes } else { 0 }
  }
}

// A spare lane has no twin, so it changes nothing for anybody, and needs no count.
simd fn finish_week(options: Options, steps: [Step], edit seats: Seats, edit counts: [Effect]) {
  for turn, step in steps {
    if steps.get(turn + look_ahead) is some(coming) { options.prefetch(coming.best) }

    missing = seats.serve(options, step.best)
    var changed = if step.missed_before { ~missing } else { missing }
    while changed != 0 {
      edit count = counts[masks.first_set_bit(changed)]
      if step.missed_before { count.rescued += 1 } else { count.displaced += 1 }
      changed = masks.clear_first_set_bit(changed)
    }
  }
}

// Gives a student their first open option in each lane. Returns the lanes in which they miss a
// required course.
inline fn Seats.serve(edit self, options: Options, best: OptionId) -> LaneMask {
  var option = best, waiting = all_lanes, missing: LaneMask = 0
  while waiting != 0 {
    sections = options.slots_of(option)
    var taking = waiting
    for section in sections { taking &= @open[section] }

    if taking != 0 {
      for section in sections {
        if section != options.padding { @take_place(section, taking) }
      }

      if options.misses_required[option] { missing |= taking }
      waiting &= ~taking
    }

    option += 1
  }

  missing
}

// The section has to be open in all of those lanes.
inline fn Seats.take_place(edit self, section: SectionId, taking: LaneMask) {
  var left = @left[section]
  for k in 0..lanes {
    left[k] = if ((taking >> k) & 1) != 0 { left[k] -% 1 } else { left[k] }
  }

  @left[section] = left
  @open[section] = masks.bitmask_x64(k => left[k] != 0)
}
