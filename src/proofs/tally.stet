// Why counting the blocks' fallbacks counts what the model gives.
part of tally

proof fn draws_a_run(options: Options, places: [u16], stream: Rng, groups: Int) {
  spec run = run_of(options, places, stream)
  spec starts = options.group_starts

  require places.size == options.layout.padding, 0 <= groups < starts.size

  claim run.is_of(options) and run.model.places == places and draws.is_fair(run.order, 0, starts)
  claim starts[groups] <= run.order.size and run.order.size == options.students.size
  claim run.order[..starts[groups]] == plain_draw(stream, starts, groups).order

  options.group_starts_rise()
  draws.plain_draws_are_fair(stream, starts, groups, starts.size - 1)
}

spec fn times_listed(listed: [Fallback], lanes_used: Int, option: Int) -> Int {
  listed.count(one => one.lane < lanes_used and one.option == option)
}

spec fn has_counted(before: [u16], after: [u16], listed: [Fallback], lanes_used: Int) -> Bool {
  after.size == before.size and every option, times in after {
    times == before[option] + times_listed(listed, lanes_used, option)
  }
}

spec fn times_in_lane(listed: [Fallback], lane: Int, turns: Int, option: Int) -> Int {
  listed.count(one => one.lane == lane and one.turn < turns and one.option == option)
}

proof fn turns_add_up(
  listed: [Fallback],
  options: Options,
  runs: [Run],
  end: Size,
  lane: Size,
  turns: Size,
  option: OptionId,
) {
  require are_the_fallbacks(listed, options, runs, 0, end),
    lane < runs.size,
    turns <= end,
    option >= options.students.size
  claim times_in_lane(listed, lane, turns, option)
    == range_list(0, turns).count(turn => runs[lane].chosen(options, turn) == option)

  if turns == 0 { return }
  turns_add_up(listed, options, runs, end, lane, turns - 1, option)
  prove times_in_lane(listed, lane, turns, option)
    == times_in_lane(listed, lane, turns - 1, option)
      + listed.count_of(Fallback { lane, turn: turns - 1, option })
}

proof fn lanes_add_up(
  listed: [Fallback],
  options: Options,
  runs: [Run],
  turns: Size,
  lanes_used: Size,
  option: Size,
) {
  require are_the_fallbacks(listed, options, runs, 0, turns),
    lanes_used <= runs.size,
    option <= u32.max_value()
  claim times_listed(listed, lanes_used, option)
    == if option < options.students.size {
      0
    } else {
      times_given(options, runs[..lanes_used], turns, option)
    }

  prove every one in listed {
    listed.count_of(one) > 0 and one.turn < turns and one.option >= options.students.size
  }

  if lanes_used == 0 or option < options.students.size { return }
  lanes_add_up(listed, options, runs, turns, lanes_used - 1, option)
  turns_add_up(listed, options, runs, turns, lanes_used - 1, turns, u32(option))
}
