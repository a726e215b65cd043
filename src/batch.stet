// Runs sixteen lotteries side by side, one in each vector lane. Each lane has its own remaining
// places, and each section has a mask of the lanes in which it is full.
//
// Turns are taken a block at a time, in two stages. First the lanes use the masks to find each
// student's first open option. No turn waits for another in that stage, since it goes by the masks
// as the block began. Then each lane takes its places in order. A full section never opens again,
// so all that can have changed is that a few students have to move further down their lists. The
// first stage is skipped while it would find hardly anybody to move.
part proofs/batch

import masks
import cpu/filters
import cpu/simd
import ./draws { Orders, lanes }
import ./model { Model, includes }
import ./options { Layout, OptionId, Options }
import ./plain { Turn }
import ./search { Run }
import ./term { SectionId, StudentId, Term }

type Row = [u32; lanes]
type Lane = Int where 0 <= it < lanes

const block_turns = 128  // The most that a block has, in each lane.
const block_size = lanes * block_turns
const queue_size = block_size + lanes  // A whole row is written at a time.
type TurnCount = Int where 0 <= it <= block_turns

// While fewer than one student in this many falls back, testing favorites first costs more than it
// saves.
const quiet_ratio = 20

// An option for each turn of a block, with the first lane's turns first.
type Choices = [OptionId; block_size]

// The turns that a Batch took last, and the scratch space for taking them.
pub type Block {
  choices: Choices = [0; block_size],
  searching: Queue = Queue {},
  found: Queue = Queue {},
  first_turn: u32 = 0,
  pub readonly fallback_count: Size = 0,
}

// A turn whose student didn't get their favorite.
pub data Fallback { lane: Size, turn: Size, option: OptionId }

pub fn Block.new() -> Block { Block {} }

pub inline fn Block.fallback(self, index: Size) -> Fallback {
  claim if index < @fallbacks().size { result == @fallbacks()[index] }

  at = @found.positions[index]
  Fallback { lane: at / block_turns, turn: @first_turn + at % block_turns, option: @choices[at] }
}

pub spec fn Block.fallbacks(self) -> [Fallback] {
  opaque

  @found.positions[..min(@fallback_count, queue_size)].map(
    at => fallback_at(@choices, @first_turn, at)
  )
}

// Between these turns, the list has each fallback that the model gives just once, and nothing else.
pub spec fn are_the_fallbacks(
  listed: [Fallback],
  options: Options,
  runs: [Run],
  from: Int,
  to: Int,
) -> Bool {
  every one: Fallback {
    listed.count_of(one) == Int(
      one.lane < runs.size
        and from <= one.turn < to
        and one.option >= options.students.size
        and one.option == runs[one.lane].chosen(options, one.turn)
    )
  }
}

// The turn that took a section's last place.
pub data Fill { turn: u32, section: SectionId }

pub spec fn fills_before(model: Model, turn: Int) -> [Fill] {
  opaque

  if turn <= 0 { return [] }
  fills_before(model, turn - 1) + fills_at(model, turn - 1, model.given(turn - 1))
}

spec fn fills_at(model: Model, turn: Int, taken: [SectionId]) -> [Fill] {
  taken
    .filter(id => model.left(turn, id) == 1)
    .map(section => Fill { turn: u32.wrap(turn), section })
}

// The fills are just the turns that took a last place, in order, so no section is there twice.
pub proof fn fills_are_the_last_places(week: Model, turn: u32) {
  spec fills = fills_before(week, turn)

  require every earlier in 0..turn {
    options.are_distinct_sections(week.given(earlier), week.places.size)
  }

  claim every fill: Fill {
    fills.count_of(fill) == Int(
      fill.turn < turn
        and week.left(fill.turn, fill.section) == 1
        and week.left(fill.turn + 1, fill.section) == 0
    )
  }

  claim every later in 0..fills.size {
    every earlier in 0..later { fills[earlier].turn <= fills[later].turn }
  }

  claim every section: SectionId {
    if week.left(0, section) > 0 and week.left(turn, section) == 0 {
      fills.any(fill => fill.section == section)
    }
  }

  if turn == 0 { return }
  fills_are_the_last_places(week, turn - 1)
  model.a_turn_takes_its_places(week, turn - 1)
  each_taken_section_fills_once(week, turn - 1, week.given(turn - 1))
  prove every fill in fills_before(week, turn - 1) {
    fills_before(week, turn - 1).count_of(fill) > 0
  }

  prove every section: SectionId {
    if week.left(turn - 1, section) > 0 and week.left(turn, section) == 0 {
      fills.has(Fill { turn: turn - 1, section })
    }
  }
}

pub type Batch {
  left: List<List<u16>>,  // The places that each lane has left in each section.
  full: List<u32>,  // Bit k is set if the section has no places left in lane k.
  pub readonly fills: List<List<Fill>>,  // For each lane, in order.
  pub readonly turns_taken: u32 = 0,
  is_quiet: Bool = false,  // Nearly everybody in the last block got their favorite.
}

// Each lane has the places and the fills that the model of its run has by now.
pub spec fn Batch.follows(self, options: Options, runs: [Run]) -> Bool {
  opaque

  runs.size == lanes
    and @left.size == lanes
    and @fills.size == lanes
    and (every k, run in runs {
      run.is_of(options) and is_at(run.model, @turns_taken, @left[k], @fills[k])
    })
    and every k, run in runs { marks_only_full(@full, k, run.model, @turns_taken) }
}

// Some of a block's turns, with the option that each has reached.
type Queue {
  positions: [u32; queue_size] = [0; queue_size],
  options: [OptionId; queue_size] = [0; queue_size],
}

// Adds the selected lanes after the first `size` entries, and returns the new size.
inline fn Queue.add(edit self, size: Size, positions: Row, options: Row, selected: u64) -> Size {
  claim result == size + picked(positions, selected, lanes).size
    and size <= result <= size + lanes <= queue_size
  claim @positions[..result] == (old @positions)[..size] + picked(positions, selected, lanes)
  claim every at in size..result {
    any k in 0..lanes {
      has_bit(selected, k) and @positions[at] == positions[k] and @options[at] == options[k]
    }
  }

  claim every at in 0..queue_size {
    size <= at < size + lanes
      or (@positions[at] == (old @positions)[at] and @options[at] == (old @options)[at])
  }

  proof picks_stay_paired(positions, options, selected, lanes)
  _ = append_selected(positions, selected, edit @positions, size)
  append_selected(options, selected, edit @options, size)
}

inline fn append_selected(
  row: Row,
  selected: u64,
  edit items: [u32; queue_size],
  size: Size,
) -> Size {
  claim size <= result <= size + lanes <= queue_size
  claim items[size..result] == picked(row, selected, lanes)
  claim every at in 0..queue_size { size <= at < size + lanes or items[at] == (old items)[at] }

  filters.append_selected_u32(row, selected, edit items, size)
}

// `places` is what each section has as the week begins.
pub fn Batch.new(places: [u16]) -> Batch {
  claim result.turns_taken == 0
  claim every options: Options {
    every runs: List<Run> {
      if runs.size == lanes
          and every run in runs { run.is_of(options) and run.model.places == places } {
        result.follows(options, runs)
      }
    }
  }

  // The padding acts as one more section, which is topped up whenever it runs out.
  left = places.list() + [u16.max_value()]
  full = places.map(count => if count == 0 { u32.max_value() } else { 0 }) + [0]
  Batch { left: List.filled(lanes, left), full, fills: List.filled(lanes, List<Fill>()) }
}

pub spec fn is_part_of(part: [OptionId], whole: [OptionId], start: Int) -> Bool {
  0 <= start and start + part.size <= whole.size and whole[start..start + part.size] == part
}

// Takes a block of each lane's turns, from `start` in its order. Returns where the next block
// starts.
pub fn Batch.take_turns(
  edit self,
  options: Options,
  orders: Orders,
  start: Size,
  edit block: Block,
  runs: ProofOnly<List<Run>>,
) -> Size {
  proved require @follows(options, runs) and orders.size == lanes and runs.size == lanes
  proved require every k, order in orders {
    start < order.size
      and order.size == orders[0].size
      and is_part_of(order, runs[k].order, @turns_taken - start)
  }

  claim start < result <= orders[0].size and @turns_taken == old @turns_taken + result - start
  claim @follows(options, runs) and block.fallbacks().size == block.fallback_count
  claim are_the_fallbacks(block.fallbacks(), options, runs, old @turns_taken, @turns_taken)

  // A longer block spreads its fixed costs over more turns, but its masks grow staler.
  length = min(options.students.size.isqrt() / 2 + 1, block_turns)
  turns = min(length, orders[0].size - start)
  load_block(orders, start, turns, edit block.choices)

  span: ProofOnly<Span> = proof_only(Span { runs, first_turn: @turns_taken, turns })
  block.first_turn = @turns_taken
  block.fallback_count = match options.layout.fixed_width() {
    5 => @take_block<5>(
      options,
      turns,
      edit block.choices,
      edit block.searching,
      edit block.found,
      span,
    )
    7 => @take_block<7>(
      options,
      turns,
      edit block.choices,
      edit block.searching,
      edit block.found,
      span,
    )
    else => @take_block<0>(
      options,
      turns,
      edit block.choices,
      edit block.searching,
      edit block.found,
      span,
    )
  }

  proof span.lists_the_fallbacks(
    options,
    block.choices,
    block.found.positions[..block.fallback_count],
  )
  start + turns
}

inline fn load_block(orders: Orders, start: Size, turns: TurnCount, edit block: Choices) {
  proved require orders.size == lanes and every order in orders { start + turns <= order.size }
  claim every at, option in block {
    at % block_turns >= turns or option == orders[at / block_turns][start + at % block_turns]
  }

  for k in 0..lanes {
    invariant every at in 0..k * block_turns {
      at % block_turns >= turns or block[at] == orders[at / block_turns][start + at % block_turns]
    }

    block[k * block_turns..][..turns].copy_from(orders[k][start..start + turns])
  }
}

// The block starts as its students' favorites, and ends as the options that they got. The turns
// that changed are left in `found`, and the result is how many there are.
fn Batch.take_block<n>(
  edit self,
  options: Options,
  turns: TurnCount,
  edit block: Choices,
  edit searching: Queue,
  edit found: Queue,
  span: ProofOnly<Span>,
) -> Size {
  proved require options.layout.suits(n) and span.turns == turns and span.first_turn == @turns_taken
  proved require @follows(options, span.runs) and span.has_favorites(options, block)
  claim @follows(options, span.runs) and @turns_taken == old @turns_taken + turns
  claim span.is_settled(options, block, block_size)
    and span.lists_changes(options, block, found.positions, result)

  var count: Size = 0
  prove span.has_masks(options, @full)
  if not @is_quiet {
    count = test_favorites<n>(options, @full, block, turns, edit searching, span)
  }

  search_fallbacks<n>(options, @full, count, edit searching, edit found, span)
  proof span.starts_unchanged(options, block, found.positions)
  for i in 0..count {
    invariant span.lists_changes(options, block, found.positions, i)

    proof span.notes_a_search(options, block, found.positions, i, count, found.options[i])
    block[found.positions[i]] = found.options[i]
  }

  for k in 0..lanes {
    invariant span.is_settled(options, block, k * block_turns)
      and span.lists_changes(options, block, found.positions, count)
    invariant @left.size == lanes and @fills.size == lanes and every lane, run in span.runs {
      turn = @turns_taken + if lane < k { turns } else { 0 }
      is_at(run.model, turn, @left[lane], @fills[lane])
        and marks_only_full(@full, lane, run.model, turn)
    }

    filled_before = @fills[k].size
    count = settle_lane<n>(
      options,
      k,
      @turns_taken,
      turns,
      edit block,
      edit found.positions,
      count,
      edit @left[k],
      edit @fills[k],
      span,
    )
    proof fills_are_full(span.runs[k].model, @turns_taken + turns)
    proof marks_stay_true(@full, k, span.runs[k].model, @turns_taken, @turns_taken + turns)
    mark_full(edit @full, k, @fills[k][filled_before..])
  }

  @turns_taken += u32(turns)
  @is_quiet = count * quiet_ratio < turns * lanes
  count
}

inline fn mark_full(edit full: [u32], lane: Lane, fills: [Fill]) {
  claim every section, mask in full {
    every k in 0..lanes {
      has_bit(mask, k)
        == (has_bit((old full)[section], k)
          or (k == lane and fills.any(fill => fill.section == section)))
    }
  }

  for done, fill in fills {
    invariant every section, mask in full {
      every k in 0..lanes {
        has_bit(mask, k)
          == (has_bit((old full)[section], k)
            or (k == lane and fills[..done].any(each => each.section == section)))
      }
    }

    full[fill.section] |= u32(1) << lane
  }
}

// Takes one lane's places, and moves on any student whose option has closed since the block began.
// The first `changes` of `changed` are the turns that lost their favorite. Returns their new
// number.
inline fn settle_lane<n>(
  options: Options,
  k: Lane,
  turns_before: u32,
  turns: TurnCount,
  edit block: Choices,
  edit changed: [u32; queue_size],
  changes: Size,
  edit left: [u16],
  edit fills: List<Fill>,
  span: ProofOnly<Span>,
) -> Size {
  proved require options.layout.suits(n)
    and span.turns == turns
    and span.first_turn == turns_before
    and span.runs.size == lanes
  proved require span.runs[k].is_of(options)
    and is_at(span.runs[k].model, turns_before, left, fills)
  proved require span.is_settled(options, block, k * block_turns)
    and span.lists_changes(options, block, changed, changes)
  claim is_at(span.runs[k].model, turns_before + turns, left, fills)
  claim span.is_settled(options, block, (k + 1) * block_turns)
    and span.lists_changes(options, block, changed, result)

  start = k * block_turns
  run: ProofOnly<Run> = proof_only(span.runs[k])
  var first: Size = 0, count = changes
  loop {
    invariant first <= turns and is_at(run.model, turns_before + first, left, fills)
    invariant span.is_settled(options, block, start + first)
      and span.lists_changes(options, block, changed, count)

    proof span.lane_is_reached(options, block, changed, count, k)
    stop = take_places<n>(
      options,
      turns_before,
      block[start..start + turns],
      first,
      edit left,
      edit fills,
      run,
    )
    proof span.settles_more(options, block, k, first, stop else turns)
    turn = stop else return count
    option = next_open<n>(options, block[start + turn], left, run, proof_only(turns_before + turn))
    spec (block_before, changed_before, count_before) = (block, changed, count)
    if options.is_favorite(block[start + turn]) {
      changed[count] = u32(start + turn)
      count += 1
    }

    block[start + turn] = option
    proof span.notes_a_move(
      options,
      block_before,
      changed_before,
      count_before,
      u32(start + turn),
      block,
      changed,
      count,
    )
    first = turn
  }
}

// The first option after `closed` that has a place in each section.
inline fn next_open<n>(
  options: Options,
  closed: OptionId,
  left: [u16],
  run: ProofOnly<Run>,
  turn: ProofOnly<Int>,
) -> OptionId {
  proved require options.layout.suits(n) and has_places(run.model, turn, left)
  proved require run.reaches(options, turn, closed) and not run.is_open(options, turn, closed)
  claim run.reaches(options, turn, result) and result >= options.students.size

  layout = options.layout
  proof run.stops_at_the_first_open_row(options, turn, closed)
  var option = options.after(closed)
  loop {
    invariant run.reaches(options, turn, option) and option >= options.students.size

    proof run.reaches_a_whole_row(options, turn, option)
    proof run.stops_at_the_first_open_row(options, turn, option)
    row = layout.row<n>(options.words, option)
    var least = u16.max_value()
    for slot in 0..layout.slots<n>() {
      invariant least > 0 or not run.is_open(options, turn, option)

      least = min(least, left[layout.section<n>(row, slot)])
    }

    if least > 0 { return option }
    option += 1
  }
}

// For each of these options, the mask of the lanes in which it has a full section.
inline fn closed_lanes<n>(layout: Layout, words: [u32], full: [u32], option: Row) -> Row {
  // So nothing wraps. A guard here would cost the gathers.
  proved require words.size <= u32.max_value()
    and every id in option { (id + 1) * layout.row_size() <= words.size }
  proved require layout.suits(n) and layout.is_valid()
  claim every k in 0..lanes {
    result[k] == full_in_any(layout, layout.row_in(words, option[k]), full, layout.width)
  }

  row_words = u32(layout.row_words<n>())
  var closed = [u32(0); lanes], loaded = [[u32(0); lanes]; 4]
  if n > 0 {
    // With the whole row asked for first, the gathers overlap more.
    for i in 0..(n + 1) / 2 {
      invariant every done in 0..i {
        every k in 0..lanes { layout.row_in(words, option[k]).get(done) == loaded[done][k] }
      }

      for k in 0..lanes {
        loaded[i][k] = load_word(layout, words, option[k], row_words, u32(i))
      }
    }

    for slot in 0..n {
      invariant every k in 0..lanes {
        closed[k] == full_in_any(layout, layout.row_in(words, option[k]), full, slot)
      }

      prove every k in 0..lanes {
        layout.unpack<n>(loaded[slot / 2][k], slot)
          == layout.slot_in(layout.row_in(words, option[k]), slot)
      }

      for k in 0..lanes {
        closed[k] |= full[layout.unpack<n>(loaded[slot / 2][k], slot)]
      }
    }
  } else {
    for slot in 0..layout.width {
      invariant every k in 0..lanes {
        closed[k] == full_in_any(layout, layout.row_in(words, option[k]), full, slot)
      }

      offset = u32(layout.word_of<n>(slot))
      for k in 0..lanes {
        loaded[0][k] = load_word(layout, words, option[k], row_words, offset)
      }

      prove every k in 0..lanes {
        layout.unpack<n>(loaded[0][k], slot)
          == layout.slot_in(layout.row_in(words, option[k]), slot)
      }

      for k in 0..lanes { closed[k] |= full[layout.unpack<n>(loaded[0][k], slot)] }
    }
  }

  closed
}

inline fn load_word(
  _layout: Layout,
  words: [u32],
  option: OptionId,
  row_words: u32,
  offset: u32,
) -> u32 {
  proved require offset < row_words and row_words == _layout.row_size()
  proved require (option + 1) * row_words <= words.size <= u32.max_value()
  claim _layout.row_in(words, option).get(offset) == result

  words[option *% row_words +% offset]
}

// Queues the turns whose favorite is closed, each at its first fallback, and returns how many.
simd fn test_favorites<n>(
  options: Options,
  full: [u32],
  block: Choices,
  turns: TurnCount,
  edit searching: Queue,
  span: ProofOnly<Span>,
) -> Size {
  require full.size > options.layout.padding
  proved require options.layout.suits(n)
    and span.turns == turns
    and span.has_favorites(options, block)
    and span.has_masks(options, full)
  claim result <= queue_size and span.has_fallbacks(options, searching, 0, result)
  claim every position: u32 { searching.positions[..result].count_of(position) <= 1 }

  simd.enable_gathers()
  (layout, words, fallbacks) = (options.layout, options.words[..], options.fallbacks[..])
  var count: Size = 0
  for turn in 0..turns {
    invariant count <= queue_size and every at in 0..count {
      span.is_closed_favorite(options, searching.positions[at], searching.options[at])
    }

    invariant every queued: u32 {
      searching.positions[..count].count_of(queued) <= Int(queued % block_turns < turn)
    }

    var position = [u32(0); lanes], favorite = [u32(0); lanes]
    for k in 0..lanes { position[k] = u32(k * block_turns) + u32(turn) }
    for k in 0..lanes { favorite[k] = block[position[k]] }
    prove every k in 0..lanes {
      span.reaches(options, position[k], favorite[k])
        and options.is_favorite(favorite[k])
        and has_row(options, favorite[k])
    } by {
      span.starts_at_the_favorite(options, block, position[k])
    }

    closed = closed_lanes<n>(layout, words, full, favorite)
    is_closed = u64(masks.bitmask_x16(k => ((closed[k] >> k) & 1) != 0))
    prove every k in 0..lanes {
      if has_bit(is_closed, k) { span.is_closed_favorite(options, position[k], favorite[k]) }
    } by {
      span.moves_past_a_full_section(options, full, position[k], favorite[k])
    }

    proof one_turn_is_picked_once(position, is_closed, turn, lanes)
    count = searching.add(count, position, favorite, is_closed)
  }

  spec favorites = searching.options
  for edit option in searching.options[..count] {
    option = fallbacks[option]
    words.prefetch(Int(option) * layout.row_words<n>())
    words.prefetch(Int(option) * layout.row_words<n>() + 16)
  }

  prove every at in 0..count { searching.options[at] == options.next(favorites[at]) }
  count
}

// Moves each queued turn down its list until its option is open, and then to `found`. The turns
// that are still searching are packed together after each step, so that no lane sits idle.
simd fn search_fallbacks<n>(
  options: Options,
  full: [u32],
  count: Size,
  edit searching: Queue,
  edit found: Queue,
  span: ProofOnly<Span>,
) {
  require full.size > options.layout.padding
  proved require options.layout.suits(n) and span.has_masks(options, full)
  proved require count <= queue_size and span.has_fallbacks(options, searching, 0, count)
  claim span.has_fallbacks(options, found, 0, count)
  claim every position: u32 {
    found.positions[..count].count_of(position)
      == (old searching).positions[..count].count_of(position)
  }

  simd.enable_gathers()
  (layout, words) = (options.layout, options.words[..])
  var remaining = count, found_size: Size = 0
  spec queued = searching.positions[..count]
  while remaining > 0 {
    invariant found_size + remaining == count
    invariant span.has_fallbacks(options, found, 0, found_size)
      and span.has_fallbacks(options, searching, 0, remaining)
    invariant every turn: u32 {
      found.positions[..found_size].count_of(turn) + searching.positions[..remaining].count_of(turn)
        == queued.count_of(turn)
    }

    spec waiting = searching
    var kept: Size = 0
    for at in 0..remaining by lanes {
      spec done = min(at, remaining)

      invariant kept <= done and found_size + kept + remaining - done == count
      invariant every later in done..remaining {
        searching.positions[later] == waiting.positions[later]
          and searching.options[later] == waiting.options[later]
      }

      invariant span.has_fallbacks(options, found, 0, found_size)
        and span.has_fallbacks(options, searching, 0, kept)
      invariant every turn: u32 {
        found.positions[..found_size].count_of(turn)
            + searching.positions[..kept].count_of(turn)
            + waiting.positions[done..remaining].count_of(turn)
          == queued.count_of(turn)
      }

      (positions, reached) =
        (searching.positions[at..at + lanes], searching.options[at..at + lanes])
      var position = [u32(0); lanes], option = [u32(0); lanes]
      used = u32(min(remaining - at, lanes))
      for k in 0..lanes { position[k] = positions[k] }
      for k in 0..lanes { option[k] = reached[k] }
      for k in 0..lanes {
        option[k] = if u32(k) < used { option[k] } else { 0 }
      }

      prove position[..used] == waiting.positions[at..at + used]
      prove every k in 0..used { span.is_fallback(options, position[k], option[k]) }
      prove every k in 0..lanes { has_row(options, option[k]) } by {
        span.reaches_a_row(
          options,
          position[if k < used { k } else { 0 }],
          option[if k < used { k } else { 0 }],
        )
      }

      closed = closed_lanes<n>(layout, words, full, option)
      is_closed =
        u64(masks.bitmask_x16(k => ((closed[k] >> (position[k] / block_turns % lanes)) & 1) != 0))
      is_used = (u64(1) << used) - 1
      prove every k in 0..used {
        if has_bit(is_closed, k) { span.is_fallback(options, position[k], option[k] + 1) }
      } by {
        span.moves_past_a_full_section(options, full, position[k], option[k])
      }

      proof masks_split_a_row(position, is_closed, used)
      found_size = found.add(found_size, position, option, is_used & ~is_closed)
      for k in 0..lanes { option[k] += 1 }
      kept = searching.add(kept, position, option, is_used & is_closed)
    }

    remaining = kept
  }
}

// Takes the places for one lane's turns in a block, from `first` on. Stops at the first turn whose
// option has closed since the block began, and returns it.
fn take_places<n>(
  options: Options,
  turns_before: u32,
  chosen: [OptionId],
  first: Size,
  edit left: [u16],
  edit fills: List<Fill>,
  run: ProofOnly<Run>,
) -> Size? {
  require left.size > options.layout.padding, chosen.size <= block_turns
  proved require options.layout.suits(n) and first <= chosen.size
  proved require run.is_of(options) and is_at(run.model, turns_before + first, left, fills)
  proved require every turn, option in chosen { run.reaches(options, turns_before + turn, option) }
  claim if result is some(turn) {
    first <= turn < chosen.size and not run.is_open(options, turns_before + turn, chosen[turn])
  }

  claim is_at(run.model, turns_before + (result else chosen.size), left, fills)
  claim every turn, option in chosen {
    if first <= turn < (result else chosen.size) {
      option == run.chosen(options, turns_before + turn)
    }
  }

  (layout, words) = (options.layout, options.words[..])
  for turn in first..chosen.size {
    invariant is_at(run.model, turns_before + turn, left, fills)
    invariant every done in first..turn { chosen[done] == run.chosen(options, turns_before + done) }

    taking: ProofOnly<Taking> = proof_only(
      Taking {
        model: run.model,
        turn: turns_before + turn,
        sections: run.sections(options, turns_before + turn, chosen[turn]),
      }
    )
    proof run.reaches_a_whole_row(options, taking.turn, chosen[turn])
    proof run.stops_at_the_first_open_row(options, taking.turn, chosen[turn])
    row = layout.row<n>(words, chosen[turn])
    if not take_row<n>(layout, row, turns_before, turn, edit left, edit fills, taking) {
      return turn
    }
  }

  none
}

// Takes a place in each of the row's sections. If one is full, it takes none, and returns false.
inline fn take_row<n>(
  layout: Layout,
  row: [u32],
  turns_before: u32,
  turn: Size,
  edit left: [u16],
  edit fills: List<Fill>,
  taking: ProofOnly<Taking>,
) -> Bool {
  spec is_open = taking.model.is_open(taking.turn, taking.sections)
  proved require layout.suits(n)
    and taking.is_of(layout, row)
    and taking.turn == turns_before + turn
  proved require is_at(taking.model, taking.turn, left, fills)
    and if is_open { taking.sections == taking.model.given(taking.turn) }
  claim result == is_open and is_at(taking.model, taking.turn + Int(result), left, fills)

  for slot in 0..layout.slots<n>() {
    invariant taking.has_taken(min(slot, taking.sections.size), left, fills)

    section = layout.section<n>(row, slot)
    proof if slot < taking.sections.size { taking.one_more(slot) }
    count = left[section]
    if count > 1 {
      left[section] = count - 1
    } else if section == layout.padding {
      left[section] = u16.max_value()
    } else if count == 1 {
      left[section] = 0
      fills.push(Fill { turn: turns_before + u32(turn), section })
    } else {
      give_back(layout, row, slot, edit left, edit fills, taking)
      return false
    }
  }

  proof model.a_turn_takes_its_places(taking.model, taking.turn)
  prove every id in taking.sections {
    includes(taking.sections, id) and left[id] == taking.model.left(taking.turn, id) - 1
  }

  true
}

// Returns the places that were just taken for a row's first slots.
fn give_back(
  layout: Layout,
  row: [u32],
  slots: Size,
  edit left: [u16],
  edit fills: List<Fill>,
  taking: ProofOnly<Taking>,
) {
  proved require taking.is_of(layout, row) and taking.has_taken(slots, left, fills)
  claim is_at(taking.model, taking.turn, left, fills)

  for slot in reverse 0..slots {
    invariant taking.has_taken(slot, left, fills)

    proof taking.one_more(slot)
    section = layout.section<0>(row, slot)
    if left[section] == 0 { _ = fills.pop() }
    left[section] += 1
  }
}

// The lotteries in batch `index`, when those numbered 1 to `count` are shared out among batches.
pub fn numbers(index: Int, count: Int) -> List<Int> {
  done = index * lanes
  List.filled_by(min(lanes, count - done), k => done + k + 1)
}

// What one lottery came to, in full.
pub data Week {
  order: List<StudentId>,
  chosen: List<OptionId>,  // For each turn.
  fills: List<Fill>,
}

pub spec fn Week.follows_the_model(self, options: Options, places: [u16]) -> Bool {
  run = Run.new(options, places, favorites_of(options, @order))
  @fills == fills_before(run.model, @order.size)
    and @chosen.size == @order.size
    and every turn, option in @chosen { option == run.chosen(options, turn) }
}

// Returns a week for each order. `places` is what each section has as the week begins.
pub fn enroll(options: Options, places: [u16], take orders: List<List<StudentId>>) -> List<Week> {
  require 1 <= orders.size <= lanes
  require places.size == options.layout.padding,
    every order in orders { order.size == orders[0].size }
  claim result.size == orders.size
  claim every k, week in result {
    week.order == orders[k] and week.follows_the_model(options, places)
  }

  // Spare lanes repeat the last lottery.
  var favorites = Orders()
  for k in 0..lanes {
    invariant favorites.size == k and every lane, order in favorites {
      order == favorites_of(options, orders[min(lane, orders.size - 1)])
        and Run.new(options, places, order).is_of(options)
    }

    favorites.push(find_favorites(options, orders[min(k, orders.size - 1)]))
  }

  var batch = Batch.new(places)
  var chosen = batch.take_all_turns(
    options,
    favorites,
    proof_only(favorites.map(order => Run.new(options, places, order))),
  )
  spec all_chosen = chosen
  var weeks = List<Week>()
  for k, order in take orders {
    invariant weeks.size == k
      and chosen.size == lanes
      and every lane in k..lanes { chosen[lane] == all_chosen[lane] }
    invariant every lane, week in weeks {
      week.order == (old orders)[lane]
        and week.chosen == all_chosen[lane]
        and week.fills == batch.fills[lane]
    }

    weeks.push(Week { order, chosen: replace(edit chosen[k], []), fills: batch.fills[k] })
  }

  weeks
}

pub spec fn favorites_of(options: Options, order: [StudentId]) -> [OptionId] {
  order.map(id => options.favorites.get(id) else 0)
}

fn find_favorites(options: Options, order: [StudentId]) -> List<OptionId> {
  claim result == favorites_of(options, order)
    and every favorite in result { favorite < options.students.size }

  proof options.numbers_every_student()
  order.map(id => options.favorites[id])
}

// Returns the option that each lane gave at each turn.
fn Batch.take_all_turns(
  edit self,
  options: Options,
  orders: Orders,
  runs: ProofOnly<List<Run>>,
) -> List<List<OptionId>> {
  proved require @follows(options, runs)
    and @turns_taken == 0
    and orders.size == lanes
    and runs.size == lanes
  proved require every k, order in orders {
    order == runs[k].order and order.size == orders[0].size
  }

  claim result.size == lanes and @fills.size == lanes and every k, chosen in result {
    @fills[k] == fills_before(runs[k].model, orders[0].size)
      and chosen.size == orders[0].size
      and every turn, option in chosen { option == runs[k].chosen(options, turn) }
  }

  var chosen = copy orders, block = Block.new(), start: Size = 0
  spec var noted = List<Fallback>()
  while start < orders[0].size {
    invariant @follows(options, runs) and @turns_taken == start and start <= orders[0].size
    invariant are_the_fallbacks(noted, options, runs, 0, start)
      and has_noted(chosen, noted, options, runs)

    start = @take_turns(options, orders, start, edit block, runs)
    for i in 0..block.fallback_count {
      invariant has_noted(chosen, noted + block.fallbacks()[..i], options, runs)

      fallback = block.fallback(i)
      prove block.fallbacks().count_of(fallback) > 0
      prove noted + block.fallbacks()[..i + 1] == noted + block.fallbacks()[..i] + [fallback]
      chosen[fallback.lane][fallback.turn] = fallback.option
    }

    spec noted = noted + block.fallbacks()
  }

  prove every k in 0..lanes {
    every turn in 0..start { chosen[k][turn] == runs[k].chosen(options, turn) }
  } by {
    every_turn_is_noted(chosen, noted, options, runs, start, k, turn)
  }

  chosen
}

// The week in the form that a plain run gives.
pub fn Week.turns(self, term: Term, options: Options) -> List<Turn> {
  claim result.size == @order.size
  claim every at, turn in result {
    turn.student == @order[at]
      and @chosen.get(at) is some(option)
      and stands_for(turn, term, options, option)
  }

  var turns = List<Turn>()
  turns.reserve(@order.size)
  for at, student in @order {
    choice = options.choice(student, @chosen[at])
    proof options.numbers_every_student()
    proof options.holds(options.favorites[student], 0)
    turns.push(Turn { student, choice, sections: term.students[student].sections(choice) })
  }

  turns
}

// If the table was made from the term's timetables, a week that `enroll` returns is a plain run's.
pub proof fn Week.matches_a_plain_run(self, term: Term, options: Options, places: [u16]) {
  require @follows_the_model(options, places), places.size == term.sections.size
  require options.listings.size == term.students.size
    and every id, student in term.students { options.listings[id].timetables == student.timetables }
  require every id in @order { id < term.students.size }
  claim if @turns(term, options) returns ours {
    if plain.enroll(term, places, @order) returns theirs { ours == theirs }
  }

  spec run = Run.new(options, places, favorites_of(options, @order))
  options.numbers_every_student()
  prove every id, student in term.students {
    options.listing(options.favorites[id]).timetables == student.timetables
  }

  prove run.model == plain.model_of(term, places, @order)
  prove every at, id in @order {
    options.position_of(options.favorites[id], run.chosen(options, at)) == run.model.choice(at)
  } by {
    options.holds(options.favorites[id], 0)
  }
}

// For each section, the turn that took its last place.
pub fn Week.filling_turns(self, section_count: Size) -> List<Size?> {
  var filled_at = List<Size?>.filled(section_count, none)
  for fill in @fills { filled_at[fill.section] = Size(fill.turn) }
  filled_at
}
