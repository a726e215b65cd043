// Runs many lotteries on all cores, and counts what happened. Every count is a whole number, so the
// totals don't depend on how the work was shared out.
import parallel
import ./batch { Batch }
import ./draws { Draws, Orders, lanes }
import ./lottery { Lotteries }
import ./options { Options }
import ./rescue { Effect }

// Each part of the work has a Tally of its own.
const parts = 32

// Totals over all the lotteries.
pub data SectionTally {
  times_filled: Int = 0,
  turns_to_fill: Int = 0,  // In the lotteries in which it filled.
}

// What adding a section's twin did, over all the lotteries.
pub data TwinTally {
  rescued: Int = 0,
  displaced: Int = 0,
  gain_squares: Int = 0,  // The sum of the squares of each lottery's gain, for the margin of error.
}

pub fn TwinTally.gain(self) -> Int { @rescued - @displaced }

pub data Tally {
  lotteries: Int,
  times_chosen: List<Int>,  // For each option. A favorite's stays at 0.
  sections: List<SectionTally>,
  twins: List<TwinTally>,  // For each section. These stay at 0 unless twins are tried.
}

// Runs the lotteries numbered 1 to `count`. Trying twins takes about ten times as long as the rest.
pub fn run(lotteries: Lotteries, options: Options, count: Int, try_twins: Bool = false) -> Tally {
  places = lotteries.term.places()
  empty = Tally {
    lotteries: 0,
    times_chosen: List.filled(options.count(), 0),
    sections: List.filled(places.size, SectionTally {}),
    twins: List.filled(places.size, TwinTally {}),
  }

  parallel.fold(
    count.ceil_div(lanes),
    parts,
    empty,
    (edit tally, index) => {
      numbers = batch.numbers(index, count)
      var draws = Draws.new(options, lotteries.seed, numbers), drawn = Orders()
      if try_twins {
        draws.next_groups(lotteries.term.groups.size, edit drawn)
        var weeks = Batch.new(places), reruns = rescue.Reruns.new(lotteries.term.sections, options)
        weeks.take_turns(options, drawn, (_, _, _) => {})
        for k in 0..numbers.size {
          tally.add_effects(reruns.effects(options, drawn[k], weeks.fills[k]))
        }
      }

      tally.add_batch(options, places, lotteries.seed, numbers)
    },
    (edit tally, take part) => tally.add(part),
  )
}

fn Tally.add_batch(edit self, options: Options, places: [u16], seed: Int, numbers: [Int]) {
  var draws = Draws.new(options, seed, numbers), orders = Orders(), weeks = Batch.new(places)
  for _ in 1..options.group_starts.size {
    draws.next_groups(1, edit orders)
    weeks.take_turns(options, orders, (k, _, option) => {
      if k < numbers.size { @times_chosen[option] += 1 }
    })
  }

  @lotteries += numbers.size
  for fills in weeks.fills[..numbers.size] {
    for fill in fills {
      @sections[fill.section].times_filled += 1
      @sections[fill.section].turns_to_fill += fill.turn + 1
    }
  }
}

fn Tally.add_effects(edit self, effects: [Effect]) {
  for effect in effects {
    edit twin = @twins[effect.section]
    twin.rescued += effect.rescued
    twin.displaced += effect.displaced
    twin.gain_squares += (effect.rescued - effect.displaced).pow(2)
  }
}

fn Tally.add(edit self, other: Tally) {
  @lotteries += other.lotteries
  for option, count in other.times_chosen { @times_chosen[option] += count }
  for id, theirs in other.sections {
    edit ours = @sections[id]
    ours.times_filled += theirs.times_filled
    ours.turns_to_fill += theirs.turns_to_fill
  }

  for id, theirs in other.twins {
    edit ours = @twins[id]
    ours.rescued += theirs.rescued
    ours.displaced += theirs.displaced
    ours.gain_squares += theirs.gain_squares
  }
}
