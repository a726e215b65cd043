// Runs one lottery again with each section that could be added, 511 at a time.
//
// Every lane has the same order and its own added section, but for lane 0, which has none. So all
// the lanes serve the same student at each turn, and one AND of masks says in which of them a
// timetable is open.
import cpu/simd512
import ./batch { Fill }
import ./counters { Total, all_if, differing, lanes }
import ./ledger { Ledger }
import ./options { OptionId, Options }
import ./term { Section, SectionId }

// Turns that need fallbacks come in runs, so each fetches those of the student this far ahead.
const look_ahead = 3

pub data Effect {
  section: SectionId,
  rescued: Int = 0,    // Students who miss a required course without the twin, and none with it.
  displaced: Int = 0,  // The reverse.
}

// A twin changes nothing while its section has places. `turn` is the first at which that's full.
type Twin { section: SectionId, places: u16, turn: Size }

// The scratch space for one thread's reruns.
pub type Reruns {
  places: List<u16>,
  extras: List<u16>,
  full_from_start: List<Twin>,
  ledger: Ledger,
  twins_at_once: Int where 1 <= it < lanes = lanes - 1,  // Tests lower this, to get many passes.
}

pub fn Reruns.new(sections: [Section], options: Options) -> Reruns {
  var full_from_start = List<Twin>()
  for id, section in sections {
    if section.capacity == 0 {
      full_from_start.push(Twin { section: u32(id), places: section.extra, turn: 0 })
    }
  }

  Reruns {
    places: sections.map(section => u16(section.capacity)),
    extras: sections.map(section => u16(section.extra)),
    full_from_start,
    ledger: Ledger.new(sections, options),
  }
}

// Returns the effect of each twin whose section is ever full. `order` has each turn's favorite, and
// `fills` are from a run of it with no section added.
pub fn Reruns.effects(
  edit self,
  options: Options,
  order: [OptionId],
  fills: [Fill],
) -> List<Effect> {
  var twins = @full_from_start + fills.map(fill => Twin {
    section: fill.section,
    places: @extras[fill.section],
    turn: Int(fill.turn) + 1,
  })

  twins.retain(twin => twin.places > 0)

  var found = List<Effect>(), start = Checkpoint { turn: 0, places: copy @places }
  for first in 0..twins.size by @twins_at_once {
    chunk = twins[first..].first_items(@twins_at_once)
    found.append(match options.layout.fixed_width() {
      5 => rerun<5>(options, order, chunk, edit start, edit @ledger)
      7 => rerun<7>(options, order, chunk, edit start, edit @ledger)
      else => rerun<0>(options, order, chunk, edit start, edit @ledger)
    })
  }

  found
}

// The places that are left before a turn, with no section added.
type Checkpoint { turn: Size, places: List<u16> }

// Runs the rest of the week from `start`, and moves that up to the last twin's turn.
simd fn rerun<n>(
  options: Options,
  order: [OptionId],
  twins: [Twin],
  edit start: Checkpoint,
  edit ledger: Ledger,
) -> List<Effect> {
  simd512.enable()
  var changes = [Total.new(order.size), Total.new(order.size)]  // The displaced, and the rescued.
  var turn = start.turn
  ledger.reset(start.places)
  for added in 0..=twins.size {
    end = if added < twins.size { twins[added].turn } else { order.size }
    if added == twins.size {
      start = Checkpoint { turn, places: ledger.places_in_lane_0() }
    }

    loop {
      turn = ledger.serve_alike<n>(options, order, turn, end)
      if turn == end { break }

      if turn + look_ahead < order.size { options.prefetch_fallbacks<n>(order[turn + look_ahead]) }
      missing = ledger.serve<n>(options, order[turn])
      missed_before = counters.has(missing, 0)
      changes[Int(missed_before)].add(differing(missing, all_if(missed_before)))
      turn += 1
    }

    if twins.get(added) is some(twin) { ledger.reopen(twin.section, added + 1, twin.places) }
  }

  (displaced, rescued) = (changes[0].finish(), changes[1].finish())
  List.filled_by(twins.size, i => Effect {
    section: twins[i].section,
    rescued: rescued[i + 1],
    displaced: displaced[i + 1],
  })
}
