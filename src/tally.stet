// Runs many lotteries on all cores, and counts what happened. Every count is a whole number, so the
// totals don't depend on how the work was shared out.
import parallel
import ./batch { Week }
import ./lottery { Lotteries }
import ./options { Options }

// Each part of the work has a Tally of its own.
const parts = 32

// Totals over all the lotteries.
pub data SectionTally {
  times_filled: Int = 0,
  turns_to_fill: Int = 0,  // In the lotteries in which it filled.
}

pub data Tally {
  lotteries: Int,
  times_chosen: List<Int>,  // For each option.
  sections: List<SectionTally>,
}

// Runs the lotteries numbered 1 to `count`.
pub fn run(lotteries: Lotteries, options: Options, count: Int) -> Tally {
  places = lotteries.term.places()
  empty = Tally {
    lotteries: 0,
    times_chosen: List.filled(options.count(), 0),
    sections: List.filled(places.size, SectionTally {}),
  }

  parallel.fold(
    count.ceil_div(batch.lanes),
    parts,
    empty,
    (edit tally, index) => {
      orders = batch.numbers(index, count).map(number => lotteries.draw(number))
      for week in batch.enroll(options, places, orders) { tally.add_week(week) }
    },
    (edit tally, take part) => tally.add(part),
  )
}

fn Tally.add_week(edit self, week: Week) {
  @lotteries += 1
  for option in week.chosen { @times_chosen[option] += 1 }
  for id, filled_at in week.filled_at {
    turn = filled_at else continue
    @sections[id].times_filled += 1
    @sections[id].turns_to_fill += turn + 1
  }
}

fn Tally.add(edit self, other: Tally) {
  @lotteries += other.lotteries
  for option, count in other.times_chosen { @times_chosen[option] += count }
  for id, theirs in other.sections {
    edit ours = @sections[id]
    ours.times_filled += theirs.times_filled
    ours.turns_to_fill += theirs.turns_to_fill
  }
}
