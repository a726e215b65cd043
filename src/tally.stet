// Runs many lotteries on all cores, and counts what happened. Every count is a whole number, so the
// totals don't depend on how the work was shared out.
part proofs/tally

import parallel
import random { Rng }
import ./batch { Batch, Block, Fallback, are_the_fallbacks }
import ./chances { Chances }
import ./draws { Draws, Orders, lanes, plain_draw }
import ./lottery { Lotteries }
import ./options { OptionId, Options }
import ./plain
import ./rescue { Effect, Reruns }
import ./roster { Roster }
import ./search { Run }
import ./term { Pair }

// A thread counts choices in 16 bits, so the threads' counts are added up after this many batches.
const most_batches = 65_535 / lanes

// The lotteries numbered 1 to `count`.
pub data Request {
  seed: Int,
  count: Int,
  try_twins: Bool = false,  // This takes several times as long as the rest.
  pairs: List<Pair> = [],   // To try as well, if twins are tried.
  threads: Int where it >= 1 = 1,
  round_batches: Int where 1 <= it <= most_batches = most_batches,
}

// Totals over all the lotteries.
pub data SectionTally {
  times_filled: Int = 0,
  turns_to_fill: Int = 0,  // In the lotteries in which it filled.
}

// What adding a section's twin did, or a pair's twins, over all the lotteries.
pub data TwinTally {
  rescued: Int = 0,
  displaced: Int = 0,
  gain_squares: Int = 0,  // The sum of the squares of each lottery's gain, for the margin of error.
}

pub fn TwinTally.gain(self) -> Int { @rescued - @displaced }

pub data Tally {
  lotteries: Int,
  chances: Chances,
  sections: List<SectionTally>,
  twins: List<TwinTally>,  // For each section, if twins are tried.
  pairs: List<TwinTally>,  // For each of the request's pairs.
}

// One thread's counts and scratch space.
type Worker {
  roster: Frozen<Roster>,   // Kept here so that the claim below can tie the reruns to it.
  times_chosen: List<u16>,  // For each option. A favorite's stays at 0.
  sections: List<SectionTally>,
  twins: List<TwinTally>,
  pairs: List<TwinTally>,
  reruns: Reruns?,
  orders: Orders = [],
}
  claim if @reruns is some(reruns) {
    reruns.is_for(@roster.options) and reruns.places == @roster.places()
  }

// The batches that are still to start, and the workers that aren't running one.
type Agenda { next: Int, end: Int, idle: List<Worker> = [] }
type Job { index: Int, worker: Worker? }

pub fn run(roster: Frozen<Roster>, request: Request) -> Tally {
  var tally = Tally {
    lotteries: request.count,
    chances: Chances.new(roster),
    sections: [],
    twins: [],
    pairs: [],
  }

  batches = request.count.ceil_div(lanes)
  for first in 0..batches by request.round_batches {
    end = min(first + request.round_batches, batches)
    var workers = run_round(roster, request, Agenda { next: first, end })
    for worker in workers { tally.add(worker) }

    var times_chosen = (workers.pop() else panic("a round has a batch")).times_chosen
    for worker in take workers {
      for option, times in worker.times_chosen { times_chosen[option] += times }
    }

    tally.chances.add(
      roster,
      min((end - first) * lanes, request.count - first * lanes),
      times_chosen,
    )
  }

  tally
}

// A thread takes the next batch whenever it's free, along with an idle worker if there is one.
fn run_round(roster: Frozen<Roster>, request: Request, take agenda: Agenda) -> List<Worker> {
  parallel.work_through(
    agenda,
    at_once: request.threads,
    next: (edit rest) => {
      if rest.next == rest.end { return none }
      rest.next += 1
      Job { index: rest.next - 1, worker: rest.idle.pop() }
    },
    run: (take job: Job) => {
      Job { index, worker: idle } = take job
      var worker = idle else Worker.new(roster, request)
      worker.run_batch(request.seed, batch.numbers(index, request.count))
      worker
    },
    finish: (edit rest, take worker) => rest.idle.push(worker),
  ).idle
}

fn Worker.new(roster: Frozen<Roster>, request: Request) -> Worker {
  (try_twins, pairs) = (request.try_twins, request.pairs[..])
  Worker {
    roster,
    times_chosen: List.filled(roster.options.count(), u16(0)),
    sections: List.filled(roster.sections.size, SectionTally {}),
    twins: List.filled(if try_twins { roster.sections.size } else { 0 }, TwinTally {}),
    pairs: List.filled(if try_twins { pairs.size } else { 0 }, TwinTally {}),
    reruns: if try_twins { Reruns.new(roster.sections, roster.options, pairs) } else { none },
  }
}

// The week that a lottery's generator draws.
spec fn run_of(options: Options, places: [u16], stream: Rng) -> Run {
  opaque

  Run.new(
    options,
    places,
    plain_draw(stream, options.group_starts, options.group_starts.size - 1).order,
  )
}

// If the table was made from the term, that week is the one that a plain run of the lottery
// follows.
pub proof fn runs_the_plain_week(
  lotteries: Lotteries,
  options: Options,
  places: [u16],
  number: Int,
) {
  spec term = lotteries.term

  require options.group_starts.size == term.groups.size + 1, places.size == options.layout.padding
  require options.groups == term.students.map(student => student.group)
  require every id, student in term.students {
    options.listings[id].timetables == student.timetables
  }

  claim run_of(options, places, random.stream(lotteries.seed, number)).model
    == plain.model_of(term, places, lotteries.draw(number))

  draws_a_run(options, places, random.stream(lotteries.seed, number), 0)
  draws.names_the_plain_order(lotteries, options, number)
  options.numbers_every_student()
}

// How many of the runs' first turns get this option.
spec fn times_given(options: Options, runs: [Run], turns: Int, option: Int) -> Int {
  runs.sum(run => range_list(0, turns).count(turn => run.chosen(options, turn) == option))
}

fn Worker.run_batch(edit self, seed: Int, numbers: [Int]) {
  // Only the reruns need a whole week's order at once. Otherwise it's drawn in up to 16 parts.
  groups = @roster.groups.size
  step = if @reruns is none { groups.ceil_div(16) } else { groups }
  weeks = run_weeks(@roster, seed, numbers, step, edit @orders, edit @times_chosen)
  for k, fills in weeks.fills[..numbers.size] {
    for fill in fills {
      @sections[fill.section].times_filled += 1
      @sections[fill.section].turns_to_fill += fill.turn + 1
    }

    if edit @reruns is some(reruns) {
      proof draws_a_run(@roster.options, @roster.places(), random.stream(seed, numbers[k]), 0)
      for twin in reruns.effects(@roster.options, @orders[k], fills) {
        @twins[twin.section].add_lottery(twin.effect)
      }

      for at, effect in reruns.pair_effects(@roster.options, @orders[k]) {
        @pairs[at].add_lottery(effect)
      }
    }
  }
}

// Draws the lotteries `step` groups at a time, runs them, and counts the fallbacks that were
// chosen.
fn run_weeks(
  roster: Roster,
  seed: Int,
  numbers: [Int],
  step: Size,
  edit orders: Orders,
  edit times_chosen: [u16],
) -> Batch {
  spec drawn_runs =
    numbers.map(number => run_of(roster.options, roster.places(), random.stream(seed, number)))
  require step >= 1, 1 <= numbers.size <= lanes, times_chosen.size <= u32.max_value()
  claim every option, times in times_chosen {
    times - (old times_chosen)[option]
      == if option < roster.options.students.size {
        0
      } else {
        times_given(roster.options, drawn_runs, roster.options.students.size, option)
      }
  }

  claim every k, run in drawn_runs {
    result.fills.get(k) == batch.fills_before(run.model, roster.options.students.size)
      and if step >= roster.groups.size > 0 { orders.get(k) == run.order }
  }

  (options, places, groups) = (roster.options, roster.places(), roster.groups.size)
  var draws = Draws.new(options, seed, numbers), weeks = Batch.new(places), block = Block.new()
  proof options.group_starts_rise()
  spec streams = draws.streams
  runs: ProofOnly<List<Run>> = proof_only(streams.map(stream => run_of(options, places, stream)))
  prove every stream in streams { run_of(options, places, stream).is_of(options) } by {
    draws_a_run(options, places, stream, 0)
  }

  spec var counted = List<Fallback>()
  while draws.groups_drawn < groups {
    invariant are_the_fallbacks(counted, options, runs, 0, weeks.turns_taken)
      and has_counted(old times_chosen, times_chosen, counted, numbers.size)
    invariant weeks.follows(options, runs)
      and weeks.turns_taken == options.group_starts[draws.groups_drawn]
    invariant if step >= groups and draws.groups_drawn > 0 {
      draws.groups_drawn == groups
        and orders.size == lanes
        and every k, order in orders { order == runs[k].order }
    }

    spec (drawn, first_turn) = (draws.groups_drawn, weeks.turns_taken)
    draws.next_groups(min(step, groups - draws.groups_drawn), edit orders)
    prove every k, order in orders {
      batch.is_part_of(order, runs[k].order, first_turn)
        and runs[k].order.size == options.students.size
    } by {
      draws_a_run(options, places, streams[k], draws.groups_drawn)
    }

    var start: Size = 0
    while start < orders[0].size {
      invariant weeks.follows(options, runs)
        and weeks.turns_taken == first_turn + start
        and start <= orders[0].size

      start = weeks.take_turns(options, orders, start, edit block, runs)
      count_fallbacks(block, numbers.size, edit times_chosen)
      spec counted = counted + block.fallbacks()
    }
  }

  // These two steps keep the search for the claims' proofs short.
  prove runs[..numbers.size] == drawn_runs and weeks.turns_taken == options.students.size
  proof weeks.has_the_fills(options, runs)
  prove every option in 0..times_chosen.size {
    times_listed(counted, numbers.size, option)
      == if option < options.students.size {
        0
      } else {
        times_given(options, drawn_runs, options.students.size, option)
      }
  } by {
    lanes_add_up(counted, options, runs, options.students.size, numbers.size, option)
  }

  weeks
}

// The lanes from `lanes_used` on only repeat the last lottery.
inline fn count_fallbacks(block: Block, lanes_used: Size, edit times_chosen: [u16]) {
  proved require block.fallbacks().size == block.fallback_count
  claim has_counted(old times_chosen, times_chosen, block.fallbacks(), lanes_used)

  for i in 0..block.fallback_count {
    fallback = block.fallback(i)
    if fallback.lane < lanes_used { times_chosen[fallback.option] += 1 }
  }
}

fn TwinTally.add_lottery(edit self, effect: Effect) {
  @rescued += effect.rescued
  @displaced += effect.displaced
  @gain_squares += effect.gain() * effect.gain()
}

fn Tally.add(edit self, worker: Worker) {
  @sections.grow_to(worker.sections.size, SectionTally {})
  for id, theirs in worker.sections {
    edit ours = @sections[id]
    ours.times_filled += theirs.times_filled
    ours.turns_to_fill += theirs.turns_to_fill
  }

  add_twin_tallies(edit @twins, worker.twins)
  add_twin_tallies(edit @pairs, worker.pairs)
}

fn add_twin_tallies(edit totals: List<TwinTally>, more: [TwinTally]) {
  totals.grow_to(more.size, TwinTally {})
  for at, theirs in more {
    edit ours = totals[at]
    ours.rescued += theirs.rescued
    ours.displaced += theirs.displaced
    ours.gain_squares += theirs.gain_squares
  }
}
