// Runs sixteen lotteries side by side, one in each vector lane. Each lane has its own remaining
// places, and each section has a mask of the lanes in which it is full.
//
// Turns are taken a block at a time, in two stages. First the lanes use the masks to find each
// student's first open option. No turn waits for another in that stage, since it goes by the masks
// as the block began. Then each lane takes its places in order. A full section never opens again,
// so all that can have changed is that a few students have to move further down their lists. The
// first stage is skipped while it would find hardly anybody to move.
import masks
import cpu/filters
import cpu/simd
import ./draws { Orders, lanes }
import ./options { Layout, OptionId, Options }
import ./plain { Turn }
import ./term { SectionId, StudentId, Term }

type Row = [u32; lanes]

const block_turns = 128  // The most that a block has, in each lane.
const block_size = lanes * block_turns
const queue_size = block_size + lanes  // A whole row is written at a time.
type TurnCount = Int where 0 <= it <= block_turns

// While fewer than one student in this many falls back, testing favorites first costs more than it
// saves.
const quiet_ratio = 20

// An option for each turn of a block, with the first lane's turns first.
type Block = [OptionId; block_size]

// The turn that took a section's last place.
pub data Fill { turn: u32, section: SectionId }

pub type Batch {
  left: List<List<u16>>,  // The places that each lane has left in each section.
  full: List<u32>,  // Bit k is set if the section has no places left in lane k.
  pub readonly fills: List<List<Fill>>,  // For each lane, in order.
  turns_taken: u32 = 0,
  is_quiet: Bool = false,  // Nearly everybody in the last block got their favorite.
}

// Some of a block's turns, with the option that each has reached.
type Queue {
  positions: [u32; queue_size] = [0; queue_size],
  options: [OptionId; queue_size] = [0; queue_size],
}

// Adds the selected lanes after the first `size` entries, and returns the new size.
inline fn Queue.add(edit self, size: Size, positions: Row, options: Row, selected: u64) -> Size {
  _ = filters.append_selected_u32(positions, selected, edit @positions, size)
  filters.append_selected_u32(options, selected, edit @options, size)
}

// `places` is what each section has as the week begins.
pub fn Batch.new(places: [u16]) -> Batch {
  // The padding acts as one more section, which is topped up whenever it runs out.
  left = places.list() + [u16.max_value()]
  full = places.map(count => if count == 0 { u32.max_value() } else { 0 }) + [0]
  Batch { left: List.filled(lanes, left), full, fills: List.filled(lanes, List<Fill>()) }
}

// Takes each lane's next turns. Calls `record(lane, turn, option)` for each student who doesn't get
// their favorite.
pub fn Batch.take_turns(
  edit self,
  options: Options,
  orders: Orders,
  record: fn(Size, Size, OptionId),
) {
  var block: Block = [0; block_size], searching = Queue {}, found = Queue {}

  // A longer block spreads its fixed costs over more turns, but its masks grow staler.
  length = min(options.students.size.isqrt() / 2 + 1, block_turns)
  for start in 0..orders[0].size by length {
    turns = min(length, orders[0].size - start)
    for k in 0..lanes {
      block[k * block_turns..][..turns].copy_from(orders[k][start..start + turns])
    }

    count = match options.layout.fixed_width() {
      5 => @take_block<5>(options, turns, edit block, edit searching, edit found)
      7 => @take_block<7>(options, turns, edit block, edit searching, edit found)
      else => @take_block<0>(options, turns, edit block, edit searching, edit found)
    }

    for at in found.positions[..count] {
      record(at / block_turns, @turns_taken + at % block_turns, block[at])
    }

    @turns_taken += u32(turns)
  }
}

// The block starts as its students' favorites, and ends as the options that they got. The turns
// that changed are left in `found`, and the result is how many there are.
fn Batch.take_block<n>(
  edit self,
  options: Options,
  turns: TurnCount,
  edit block: Block,
  edit searching: Queue,
  edit found: Queue,
) -> Size {
  var count: Size = 0
  if not @is_quiet {
    count = test_favorites<n>(options, @full, block, turns, edit searching)
  }

  search_fallbacks<n>(options, @full, count, edit searching, edit found)
  for i in 0..count { block[found.positions[i]] = found.options[i] }

  for k in 0..lanes {
    edit chosen = block[k * block_turns..][..turns]
    var first: Size = 0
    filled_before = @fills[k].size
    while take_places<n>(options, @turns_taken, chosen, first, edit @left[k], edit @fills[k])
        is some(turn) {
      if options.is_favorite(chosen[turn]) {
        found.positions[count] = u32(k * block_turns + turn)
        count += 1
      }

      chosen[turn] = next_open<n>(options, chosen[turn], @left[k])
      first = turn
    }

    for fill in @fills[k][filled_before..] { @full[fill.section] |= u32(1) << k }
  }

  @is_quiet = count * quiet_ratio < turns * lanes
  count
}

// The first option after `closed` that has a place in each section.
inline fn next_open<n>(options: Options, closed: OptionId, left: [u16]) -> OptionId {
  layout = options.layout
  var option = options.after(closed)
  loop {
    row = layout.row<n>(options.words, option)
    var least = u16.max_value()
    for slot in 0..layout.slots<n>() { least = min(least, left[layout.section<n>(row, slot)]) }
    if least > 0 { return option }
    option += 1
  }
}

// For each of these options, the mask of the lanes in which it has a full section.
inline fn closed_lanes<n>(layout: Layout, words: [u32], full: [u32], option: Row) -> Row {
  // A u32 can number all the words, so nothing wraps. A guard here would cost the gathers.
  row_words = u32(layout.row_words<n>())
  var closed = [u32(0); lanes], loaded = [[u32(0); lanes]; 4]
  if n > 0 {
    // With the whole row asked for first, the gathers overlap more.
    for i in 0..(n + 1) / 2 {
      for k in 0..lanes { loaded[i][k] = words[option[k] *% row_words +% u32(i)] }
    }

    for slot in 0..n {
      for k in 0..lanes {
        closed[k] |= full[layout.unpack<n>(loaded[slot / 2][k], slot)]
      }
    }
  } else {
    for slot in 0..layout.width {
      offset = u32(layout.word_of<n>(slot))
      for k in 0..lanes { loaded[0][k] = words[option[k] *% row_words +% offset] }
      for k in 0..lanes { closed[k] |= full[layout.unpack<n>(loaded[0][k], slot)] }
    }
  }

  closed
}

// Queues the turns whose favorite is closed, each at its first fallback, and returns how many.
simd fn test_favorites<n>(
  options: Options,
  full: [u32],
  block: Block,
  turns: TurnCount,
  edit searching: Queue,
) -> Size {
  require full.size > options.layout.padding

  simd.enable_gathers()
  (layout, words, fallbacks) = (options.layout, options.words[..], options.fallbacks[..])
  var count: Size = 0
  for turn in 0..turns {
    var position = [u32(0); lanes], favorite = [u32(0); lanes]
    for k in 0..lanes { position[k] = u32(k * block_turns) + u32(turn) }
    for k in 0..lanes { favorite[k] = block[position[k]] }
    closed = closed_lanes<n>(layout, words, full, favorite)
    count =
      searching.add(count, position, favorite, masks.bitmask_x16(k => ((closed[k] >> k) & 1) != 0))
  }

  for edit option in searching.options[..count] {
    option = fallbacks[option]
    words.prefetch(Int(option) * layout.row_words<n>())
    words.prefetch(Int(option) * layout.row_words<n>() + 16)
  }

  count
}

// Moves each queued turn down its list until its option is open, and then to `found`. The turns
// that are still searching are packed together after each step, so that no lane sits idle.
simd fn search_fallbacks<n>(
  options: Options,
  full: [u32],
  count: Size,
  edit searching: Queue,
  edit found: Queue,
) {
  require full.size > options.layout.padding

  simd.enable_gathers()
  (layout, words) = (options.layout, options.words[..])
  var remaining = count, found_size: Size = 0
  while remaining > 0 {
    var kept: Size = 0
    for at in 0..remaining by lanes {
      (positions, reached) =
        (searching.positions[at..at + lanes], searching.options[at..at + lanes])
      var position = [u32(0); lanes], option = [u32(0); lanes]
      used = u32(min(remaining - at, lanes))
      for k in 0..lanes { position[k] = positions[k] }
      for k in 0..lanes { option[k] = reached[k] }
      for k in 0..lanes {
        option[k] = if u32(k) < used { option[k] } else { 0 }
      }

      closed = closed_lanes<n>(layout, words, full, option)
      is_closed =
        u64(masks.bitmask_x16(k => ((closed[k] >> (position[k] / block_turns % lanes)) & 1) != 0))
      is_used = (u64(1) << used) - 1
      found_size = found.add(found_size, position, option, is_used & ~is_closed)
      for k in 0..lanes { option[k] += 1 }
      kept = searching.add(kept, position, option, is_used & is_closed)
    }

    remaining = kept
  }
}

// Takes the places for one lane's turns in a block, from `first` on. Stops at the first turn whose
// option has closed since the block began, and returns it.
fn take_places<n>(
  options: Options,
  turns_before: u32,
  chosen: [OptionId],
  first: Size,
  edit left: [u16],
  edit fills: List<Fill>,
) -> Size? {
  require left.size > options.layout.padding, chosen.size <= block_turns

  (layout, words) = (options.layout, options.words[..])
  for turn in first..chosen.size {
    row = layout.row<n>(words, chosen[turn])
    for slot in 0..layout.slots<n>() {
      section = layout.section<n>(row, slot)
      count = left[section]
      if count > 1 {
        left[section] = count - 1
      } else if section == layout.padding {
        left[section] = u16.max_value()
      } else if count == 1 {
        left[section] = 0
        fills.push(Fill { turn: turns_before + u32(turn), section })
      } else {
        give_back(layout, row, slot, edit left, edit fills)
        return turn
      }
    }
  }

  none
}

// Returns the places that were just taken for a row's first slots.
fn give_back(layout: Layout, row: [u32], slots: Size, edit left: [u16], edit fills: List<Fill>) {
  for slot in 0..slots {
    section = layout.section<0>(row, slot)
    if left[section] == 0 { _ = fills.pop() }
    left[section] += 1
  }
}

// The lotteries in batch `index`, when those numbered 1 to `count` are shared out among batches.
pub fn numbers(index: Int, count: Int) -> List<Int> {
  done = index * lanes
  List.filled_by(min(lanes, count - done), k => done + k + 1)
}

// What one lottery came to, in full.
pub data Week {
  order: List<StudentId>,
  chosen: List<OptionId>,  // For each turn.
  fills: List<Fill>,
}

// Returns a week for each order. `places` is what each section has as the week begins.
pub fn enroll(options: Options, places: [u16], take orders: List<List<StudentId>>) -> List<Week> {
  require 1 <= orders.size <= lanes

  // Spare lanes repeat the last lottery.
  favorites =
    List.filled_by(lanes, k => orders[min(k, orders.size - 1)].map(id => options.favorites[id]))
  var batch = Batch.new(places), chosen = copy favorites
  batch.take_turns(options, favorites, (k, turn, option) => { chosen[k][turn] = option })

  var weeks = List<Week>()
  for k, order in take orders {
    weeks.push(Week { order, chosen: replace(edit chosen[k], []), fills: batch.fills[k] })
  }

  weeks
}

// The week in the form that a plain run gives.
pub fn Week.turns(self, term: Term, options: Options) -> List<Turn> {
  List.filled_by(@order.size, at => {
    student = @order[at]
    choice = options.choice(student, @chosen[at])
    Turn { student, choice, sections: term.students[student].sections(choice) }
  })
}

// For each section, the turn that took its last place.
pub fn Week.filling_turns(self, section_count: Size) -> List<Size?> {
  var filled_at = List<Size?>.filled(section_count, none)
  for fill in @fills { filled_at[fill.section] = Size(fill.turn) }
  filled_at
}
