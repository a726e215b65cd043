// Runs sixteen lotteries side by side, one in each vector lane. Each lane has its own remaining
// places, and each section has a mask of the lanes in which it is full.
//
// Turns are taken a block at a time, in two stages. First the lanes use the masks to find each
// student's first open option. No turn waits for another in that stage, since it goes by the masks
// as the block began. Then each lane takes its places in order. A full section never opens again,
// so all that can have changed is that a few students have to move further down their lists. The
// first stage is skipped while it would find hardly anybody to move.
part batch/searching, batch/taking, batch/weeks, proofs/batch

import masks
import cpu/filters
import cpu/simd
import ./draws { Orders, lanes }
import ./model { Model, includes }
import ./options { Layout, OptionId, Options }
import ./plain { Turn }
import ./search { Run }
import ./term { SectionId, StudentId, Term }

type Row = [u32; lanes]
type Lane = Int where 0 <= it < lanes

const block_turns = 128  // The most that a block has, in each lane.
const block_size = lanes * block_turns
const queue_size = block_size + lanes  // A whole row is written at a time.
type TurnCount = Int where 0 <= it <= block_turns

// While fewer than one student in this many falls back, testing favorites first costs more than it
// saves.
const quiet_ratio = 20

// An option for each turn of a block, with the first lane's turns first.
type Choices = [OptionId; block_size]

// The turns that a Batch took last, and the scratch space for taking them.
pub type Block {
  choices: Choices = [0; block_size],
  searching: Queue = Queue {},
  found: Queue = Queue {},
  first_turn: u32 = 0,
  pub readonly fallback_count: Size = 0,
}

// A turn whose student didn't get their favorite.
pub data Fallback { lane: Size, turn: Size, option: OptionId }

pub fn Block.new() -> Block { Block {} }

pub inline fn Block.fallback(self, index: Size) -> Fallback {
  claim if index < @fallbacks().size { result == @fallbacks()[index] }

  at = @found.positions[index]
  Fallback { lane: at / block_turns, turn: @first_turn + at % block_turns, option: @choices[at] }
}

pub spec fn Block.fallbacks(self) -> [Fallback] {
  opaque

  @found.positions[..min(@fallback_count, queue_size)].map(
    at => fallback_at(@choices, @first_turn, at)
  )
}

// Between these turns, the list has each fallback that the model gives just once, and nothing else.
pub spec fn are_the_fallbacks(
  listed: [Fallback],
  options: Options,
  runs: [Run],
  from: Int,
  to: Int,
) -> Bool {
  every one: Fallback {
    listed.count_of(one) == Int(
      one.lane < runs.size
        and from <= one.turn < to
        and one.option >= options.students.size
        and one.option == runs[one.lane].chosen(options, one.turn)
    )
  }
}

// The turn that took a section's last place.
pub data Fill { turn: u32, section: SectionId }

pub spec fn fills_before(model: Model, turn: Int) -> [Fill] {
  opaque

  if turn <= 0 { return [] }
  fills_before(model, turn - 1) + fills_at(model, turn - 1, model.given(turn - 1))
}

spec fn fills_at(model: Model, turn: Int, taken: [SectionId]) -> [Fill] {
  taken
    .filter(id => model.left(turn, id) == 1)
    .map(section => Fill { turn: u32.wrap(turn), section })
}

// The fills are just the turns that took a last place, in order, so no section is there twice.
pub proof fn fills_are_the_last_places(week: Model, turn: u32) {
  spec fills = fills_before(week, turn)

  require every earlier in 0..turn {
    options.are_distinct_sections(week.given(earlier), week.places.size)
  }

  claim every fill: Fill {
    fills.count_of(fill) == Int(
      fill.turn < turn
        and week.left(fill.turn, fill.section) == 1
        and week.left(fill.turn + 1, fill.section) == 0
    )
  }

  claim every later in 0..fills.size {
    every earlier in 0..later { fills[earlier].turn <= fills[later].turn }
  }

  claim every section: SectionId {
    if week.left(0, section) > 0 and week.left(turn, section) == 0 {
      fills.any(fill => fill.section == section)
    }
  }

  if turn == 0 { return }
  fills_are_the_last_places(week, turn - 1)
  each_taken_section_fills_once(week, turn - 1, week.given(turn - 1))

  prove every section: SectionId {
    if week.left(turn - 1, section) > 0 and week.left(turn, section) == 0 {
      fills.has(Fill { turn: turn - 1, section })
    }
  }
}

pub type Batch {
  left: List<List<u16>>,  // The places that each lane has left in each section.
  full: List<u32>,  // Bit k is set if the section has no places left in lane k.
  pub readonly fills: List<List<Fill>>,  // For each lane, in order.
  pub readonly turns_taken: u32 = 0,
  is_quiet: Bool = false,  // Nearly everybody in the last block got their favorite.
}

// Each lane has the places and the fills that the model of its run has by now.
pub spec fn Batch.follows(self, options: Options, runs: [Run]) -> Bool {
  opaque

  runs.size == lanes
    and @left.size == lanes
    and @fills.size == lanes
    and (every k, run in runs {
      run.is_of(options) and is_at(run.model, @turns_taken, @left[k], @fills[k])
    })
    and every k, run in runs { marks_only_full(@full, k, run.model, @turns_taken) }
}

// `places` is what each section has as the week begins.
pub fn Batch.new(places: [u16]) -> Batch {
  claim result.turns_taken == 0
  claim every options: Options {
    every runs: List<Run> {
      if runs.size == lanes
          and every run in runs { run.is_of(options) and run.model.places == places } {
        result.follows(options, runs)
      }
    }
  }

  // The padding acts as one more section, which is topped up whenever it runs out.
  left = places.list() + [u16.max_value()]
  full = places.map(count => if count == 0 { u32.max_value() } else { 0 }) + [0]
  Batch { left: List.filled(lanes, left), full, fills: List.filled(lanes, List<Fill>()) }
}

pub spec fn is_part_of(part: [OptionId], whole: [OptionId], start: Int) -> Bool {
  0 <= start and start + part.size <= whole.size and whole[start..start + part.size] == part
}

// Takes a block of each lane's turns, from `start` in its order. Returns where the next block
// starts.
pub fn Batch.take_turns(
  edit self,
  options: Options,
  orders: Orders,
  start: Size,
  edit block: Block,
  runs: ProofOnly<List<Run>>,
) -> Size {
  proved require @follows(options, runs) and orders.size == lanes and runs.size == lanes
  proved require every k, order in orders {
    start < order.size
      and order.size == orders[0].size
      and is_part_of(order, runs[k].order, @turns_taken - start)
  }

  claim start < result <= orders[0].size and @turns_taken == old @turns_taken + result - start
  claim @follows(options, runs) and block.fallbacks().size == block.fallback_count
  claim are_the_fallbacks(block.fallbacks(), options, runs, old @turns_taken, @turns_taken)

  // A longer block spreads its fixed costs over more turns, but its masks grow staler.
  length = min(options.students.size.isqrt() / 2 + 1, block_turns)
  turns = min(length, orders[0].size - start)
  load_block(orders, start, turns, edit block.choices)

  span: ProofOnly<Span> = proof_only(Span { runs, first_turn: @turns_taken, turns })
  block.first_turn = @turns_taken
  block.fallback_count = match options.layout.fixed_width() {
    5 => @take_block<5>(options, turns, edit block, span)
    7 => @take_block<7>(options, turns, edit block, span)
    else => @take_block<0>(options, turns, edit block, span)
  }

  proof span.lists_the_fallbacks(
    options,
    block.choices,
    block.found.positions[..block.fallback_count],
  )
  start + turns
}

inline fn load_block(orders: Orders, start: Size, turns: TurnCount, edit block: Choices) {
  proved require orders.size == lanes and every order in orders { start + turns <= order.size }
  claim every at, option in block {
    at % block_turns >= turns or option == orders[at / block_turns][start + at % block_turns]
  }

  for k in 0..lanes {
    block[k * block_turns..][..turns].copy_from(orders[k][start..start + turns])
  }
}

// The block starts as its students' favorites, and ends as the options that they got. The turns
// that changed are left in `found`, and the result is how many there are.
fn Batch.take_block<n>(
  edit self,
  options: Options,
  turns: TurnCount,
  edit block: Block,
  span: ProofOnly<Span>,
) -> Size {
  proved require options.layout.suits(n) and span.turns == turns and span.first_turn == @turns_taken
  proved require @follows(options, span.runs) and span.has_favorites(options, block.choices)
  claim @follows(options, span.runs) and @turns_taken == old @turns_taken + turns
  claim span.is_settled(options, block.choices, block_size)
    and span.lists_changes(options, block.choices, block.found.positions, result)

  edit choices = block.choices
  edit searching = block.searching
  edit found = block.found
  var count: Size = 0
  if not @is_quiet {
    count = test_favorites<n>(options, @full, choices, turns, edit searching, span)
  }

  search_fallbacks<n>(options, @full, count, edit searching, edit found, span)
  proof span.starts_unchanged(options, choices, found.positions)
  for i in 0..count {
    proof span.notes_a_search(options, choices, found.positions, i, count, found.options[i])
    choices[found.positions[i]] = found.options[i]
  }

  for k in 0..lanes {
    invariant span.is_settled(options, choices, k * block_turns)
      and span.lists_changes(options, choices, found.positions, count)
    invariant @left.size == lanes and @fills.size == lanes and every lane, run in span.runs {
      turn = @turns_taken + if lane < k { turns } else { 0 }
      is_at(run.model, turn, @left[lane], @fills[lane])
        and marks_only_full(@full, lane, run.model, turn)
    }

    filled_before = @fills[k].size
    count = settle_lane<n>(
      options,
      k,
      @turns_taken,
      turns,
      edit choices,
      edit found.positions,
      count,
      edit @left[k],
      edit @fills[k],
      span,
    )
    proof fills_are_full(span.runs[k].model, @turns_taken + turns)
    proof marks_stay_true(@full, k, span.runs[k].model, @turns_taken, @turns_taken + turns)
    mark_full(edit @full, k, @fills[k][filled_before..])
  }

  @turns_taken += u32(turns)
  @is_quiet = count * quiet_ratio < turns * lanes
  count
}

inline fn mark_full(edit full: [u32], lane: Lane, fills: [Fill]) {
  claim every section, mask in full {
    every k in 0..lanes {
      has_bit(mask, k)
        == (has_bit((old full)[section], k)
          or (k == lane and fills.any(fill => fill.section == section)))
    }
  }

  for fill in fills { full[fill.section] |= u32(1) << lane }
}

// The lotteries in batch `index`, when those numbered 1 to `count` are shared out among batches.
pub fn numbers(index: Int, count: Int) -> List<Int> {
  done = index * lanes
  List.filled_by(min(lanes, count - done), k => done + k + 1)
}
