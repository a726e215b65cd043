// Runs many lotteries on all cores, and counts what happened. Every count is a whole number, so the
// totals don't depend on how the work was shared out.
import parallel
import ./batch { Week }
import ./draws { Draws, Orders }
import ./lottery { Lotteries }
import ./options { Options }
import ./rescue { Effect }

// Each part of the work has a Tally of its own.
const parts = 32

// Totals over all the lotteries.
pub data SectionTally {
  times_filled: Int = 0,
  turns_to_fill: Int = 0,  // In the lotteries in which it filled.
}

// What adding a section's twin did, over all the lotteries.
pub data TwinTally {
  rescued: Int = 0,
  displaced: Int = 0,
  gain_squares: Int = 0,  // The sum of the squares of each lottery's gain, for the margin of error.
}

pub fn TwinTally.gain(self) -> Int { @rescued - @displaced }

pub data Tally {
  lotteries: Int,
  times_chosen: List<Int>,  // For each option.
  sections: List<SectionTally>,
  twins: List<TwinTally>,  // For each section. These stay at 0 unless twins are tried.
}

// Runs the lotteries numbered 1 to `count`. Trying twins takes about ten times as long as the rest.
pub fn run(lotteries: Lotteries, options: Options, count: Int, try_twins: Bool = false) -> Tally {
  places = lotteries.term.places()
  empty = Tally {
    lotteries: 0,
    times_chosen: List.filled(options.count(), 0),
    sections: List.filled(places.size, SectionTally {}),
    twins: List.filled(places.size, TwinTally {}),
  }

  parallel.fold(
    count.ceil_div(batch.lanes),
    parts,
    empty,
    (edit tally, index) => {
      numbers = batch.numbers(index, count)
      var draws = Draws.new(options, lotteries.seed, numbers), drawn = Orders()
      draws.next_groups(lotteries.term.groups.size, edit drawn)
      orders = drawn[..numbers.size].map(order => order.map(favorite => options.students[favorite]))
      for week in batch.enroll(options, places, orders) {
        tally.add_week(week)
        if try_twins {
          tally.add_effects(rescue.effects(lotteries.term, options, week))
        }
      }
    },
    (edit tally, take part) => tally.add(part),
  )
}

fn Tally.add_week(edit self, week: Week) {
  @lotteries += 1
  for option in week.chosen { @times_chosen[option] += 1 }
  for id, filled_at in week.filled_at {
    turn = filled_at else continue
    @sections[id].times_filled += 1
    @sections[id].turns_to_fill += turn + 1
  }
}

fn Tally.add_effects(edit self, effects: [Effect]) {
  for effect in effects {
    edit twin = @twins[effect.section]
    twin.rescued += effect.rescued
    twin.displaced += effect.displaced
    twin.gain_squares += (effect.rescued - effect.displaced).pow(2)
  }
}

fn Tally.add(edit self, other: Tally) {
  @lotteries += other.lotteries
  for option, count in other.times_chosen { @times_chosen[option] += count }
  for id, theirs in other.sections {
    edit ours = @sections[id]
    ours.times_filled += theirs.times_filled
    ours.turns_to_fill += theirs.turns_to_fill
  }

  for id, theirs in other.twins {
    edit ours = @twins[id]
    ours.rescued += theirs.rescued
    ours.displaced += theirs.displaced
    ours.gain_squares += theirs.gain_squares
  }
}
