// Runs one lottery again with each section that could be added, 64 at a time.
//
// Every lane has the same order and its own added section. So all the lanes serve the same student
// at each turn, and one AND of masks says in which of them a timetable is open.
import masks
import ./batch { Week }
import ./options { OptionId, Options }
import ./term { SectionId, StudentId, Term }

const lanes = 64
type Row = [u16; lanes]
type LaneMask = u64
const all_lanes = u64.max_value()

// Students come in a random order, so their options are fetched this many turns early.
const look_ahead = 6

pub data Effect {
  section: SectionId,
  rescued: Int = 0,    // Students who miss a required course without the twin, and none with it.
  displaced: Int = 0,  // The reverse.
}

// A section whose twin would change somebody's choice, and the first turn at which it would.
type Candidate { section: SectionId, turn: Size }

// What the lanes need to know of a turn.
type Step { best: OptionId, missed_before: Bool }

type Seats {
  left: List<Row>,
  open: List<LaneMask>,  // The lanes in which a section has a place. The padding always has one.
}

// Returns the effect of each twin that would change any choice in this week, which has to have been
// run with no section added.
pub fn effects(term: Term, options: Options, week: Week) -> List<Effect> {
  var found = List<Effect>(), left = term.places(), start: Size = 0
  var seats = Seats {
    left: List.filled(left.size, [u16(0); lanes]),
    open: List.filled(left.size + 1, all_lanes),
  }

  steps = List.filled_by(week.order.size, turn => Step {
    best: options.favorites[week.order[turn]],
    missed_before: options.layout.misses_required<0>(
      options.layout.row<0>(options.words, week.chosen[turn])
    ),
  })

  for chunk in candidates(term, options, week).chunks(lanes) {
    // Until the chunk's first turn, every lane would only repeat the week.
    for option in week.chosen[start..chunk[0].turn] { take_places(options, option, edit left) }
    start = chunk[0].turn

    seats.reset(left)
    for k, candidate in chunk {
      seats.left[candidate.section][k] += term.sections[candidate.section].extra
      seats.open[candidate.section] |= u64(1) << k
    }

    var counts = chunk.map(candidate => Effect { section: candidate.section })
    finish_week(options, steps[start..], edit seats, edit counts)
    found.append(counts)
  }

  found
}

// A twin changes nothing until its section is the only full one in a timetable that a student had
// to pass over. The result is in order of turn.
fn candidates(term: Term, options: Options, week: Week) -> List<Candidate> {
  var found = List<Candidate>(), left = term.places()
  var can_add = term.sections.map(section => section.extra > 0)
  for turn, student in week.order {
    var passed_over = options.favorites[student]
    while passed_over != week.chosen[turn] {
      if only_full_section(options, passed_over, left) is some(section) and can_add[section] {
        found.push(Candidate { section, turn })
        can_add[section] = false
      }

      passed_over = options.after(passed_over)
    }

    take_places(options, week.chosen[turn], edit left)
  }

  found
}

fn only_full_section(options: Options, option: OptionId, left: [u16]) -> SectionId? {
  var full: SectionId? = none, count = 0
  options.each_section(option, section => {
    if left[section] == 0 { (full, count) = (section, count + 1) }
  })

  if count == 1 { full } else { none }
}

fn take_places(options: Options, option: OptionId, edit left: [u16]) {
  options.each_section(option, section => { left[section] -= 1 })
}

// Gives every lane the same places.
simd fn Seats.reset(edit self, places: [u16]) {
  for section, count in places {
    @left[section] = [count; lanes]
    @open[section] = if count > 0 { all_lanes } else { 0 }
  }
}

// A spare lane has no twin, so it changes nothing for anybody, and needs no count.
simd fn finish_week(options: Options, steps: [Step], edit seats: Seats, edit counts: [Effect]) {
  for turn, step in steps {
    if steps.get(turn + look_ahead) is some(coming) {
      options.words.prefetch(Int(coming.best) * options.layout.row_words<0>())
    }

    missing = match options.layout.fixed_width() {
      5 => seats.serve<5>(options, step.best)
      7 => seats.serve<7>(options, step.best)
      else => seats.serve<0>(options, step.best)
    }

    var changed = if step.missed_before { ~missing } else { missing }
    while changed != 0 {
      edit count = counts[masks.first_set_bit(changed)]
      if step.missed_before { count.rescued += 1 } else { count.displaced += 1 }
      changed = masks.clear_first_set_bit(changed)
    }
  }
}

// Gives a student their first open option in each lane. Returns the lanes in which they miss a
// required course.
inline fn Seats.serve<n>(edit self, options: Options, best: OptionId) -> LaneMask {
  layout = options.layout
  var option = best, waiting = all_lanes, missing: LaneMask = 0
  while waiting != 0 {
    row = layout.row<n>(options.words, option)
    var taking = waiting
    for slot in 0..layout.slots<n>() { taking &= @open[layout.section<n>(row, slot)] }

    if taking != 0 {
      for slot in 0..layout.slots<n>() {
        section = layout.section<n>(row, slot)
        if section != layout.padding { @take_place(section, taking) }
      }

      if layout.misses_required<n>(row) { missing |= taking }
      waiting &= ~taking
    }

    option = options.after(option)
  }

  missing
}

// The section has to be open in all of those lanes.
inline fn Seats.take_place(edit self, section: SectionId, taking: LaneMask) {
  var left = @left[section]
  for k in 0..lanes {
    left[k] = if ((taking >> k) & 1) != 0 { left[k] -% 1 } else { left[k] }
  }

  @left[section] = left
  @open[section] = masks.bitmask_x64(k => left[k] != 0)
}
