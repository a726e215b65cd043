// Draws sixteen lotteries at once, one in each vector lane.
//
// The orders have to be exactly those of `Lotteries.draw`, so this follows the algorithms that the
// `random` library documents: SplitMix64 for the seed, xoshiro256**, and a Fisher-Yates shuffle.
import random
import cpu/simd512
import ./options { OptionId, Options }

pub const lanes = 16
type Row = [u32; lanes]
type WideRow = [u64; lanes]

// The lanes draw this many numbers each before they're copied to the lanes' own lists.
const tile_rows = 64

// A stretch of turns in each lane's lottery. Each turn has its student's favorite.
pub type Orders = List<List<OptionId>>

pub type Draws {
  group_starts: [Size],
  seed: Int,
  numbers: [Int; lanes],
  state: [WideRow; 4],
  least_fraction: Row = [u32.max_value(); lanes],  // See `pick_swaps`.
  groups_drawn: Size = 0,
}

// `numbers` are the lotteries to draw. Spare lanes repeat the last.
pub fn Draws.new(options: Options, seed: Int, numbers: [Int]) -> Draws {
  from options
  require 1 <= numbers.size <= lanes

  var by_lane = [0; lanes], state = [[u64(0); lanes]; 4]
  for k in 0..lanes {
    by_lane[k] = numbers[min(k, numbers.size - 1)]
    for i in 0..4 {
      state[i][k] = split_mix(seed, u64.wrap(by_lane[k]) *% 4 +% u64(i + 1))
    }
  }

  Draws { group_starts: options.group_starts, seed, numbers: by_lane, state }
}

fn split_mix(seed: Int, step: u64) -> u64 {
  var bits = u64.wrap(seed) +% step *% 0x9e37_79b9_7f4a_7c15
  bits = (bits ^ (bits >> 30)) *% 0xbf58_476d_1ce4_e5b9
  bits = (bits ^ (bits >> 27)) *% 0x94d0_49bb_1331_11eb
  bits ^ (bits >> 31)
}

// Replaces `orders` with the turns of the next `count` groups.
pub fn Draws.next_groups(edit self, count: Size, edit orders: Orders) {
  (from, to) = (@groups_drawn, @groups_drawn + count)
  first_turn = @group_starts[from]
  turns = @group_starts[to] - first_turn
  if orders.is_empty() {
    // With room for the largest group, a list doesn't double its memory for a few more turns.
    var room = turns
    for group in 1..@group_starts.size {
      room = max(room, @group_starts[group] - @group_starts[group - 1])
    }

    orders = List.filled_by(lanes, _ => List.filled(room, u32(0)))
  }

  for edit order in orders {
    order.truncate(turns)
    order.grow_to(turns, 0)
  }

  var pool = List<OptionId>()
  for group in from..to {
    (start, end) = (@group_starts[group] - first_turn, @group_starts[group + 1] - first_turn)
    @pick_swaps(edit orders, start, u32(end - start))
    pool.grow_to(end - start, 0)
    for edit order in orders {
      deal(u32(first_turn + start), edit pool[..end - start], edit order[start..end])
    }
  }

  @groups_drawn = to
  for k in 0..lanes {
    if @least_fraction[k] == 0 { orders[k].copy_from(@drawn_singly(k)[first_turn..]) }
  }
}

// For each position `i` in a group, from the last down to 1, picks the position from 0 to `i` that
// it's swapped with, and stores that at `start + i`.
//
// A pick is the whole part of `draw * (i + 1) / 2^64`. The library draws again if the fraction is
// tiny, which takes its top 32 bits to be 0. A lane that ever meets that is drawn singly instead.
simd fn Draws.pick_swaps(edit self, edit orders: Orders, start: Size, size: u32) {
  simd512.enable()
  var state = @state, least_fraction = @least_fraction
  var tile = [u32(0); tile_rows * lanes], end: Int = size
  while end > 1 {
    rows = min(end - 1, tile_rows)
    end -= rows
    for row in reverse 0..rows {
      choices = u64(u32(end + row + 1))
      draw = advance(edit state)
      var scaled = [u64(0); lanes]
      for k in 0..lanes {
        scaled[k] = (draw[k] >> 32) * choices + (((draw[k] & 0xffff_ffff) * choices) >> 32)
      }

      for k in 0..lanes {
        least_fraction[k] = min(least_fraction[k], u32.wrap(scaled[k]))
      }

      for k in 0..lanes { tile[row * lanes + k] = u32(scaled[k] >> 32) }
    }

    for k in 0..lanes {
      edit picks = orders[k][start + end..start + end + rows]
      for row in 0..rows { picks[row] = tile[row * lanes + k] }
    }
  }

  (@state, @least_fraction) = (state, least_fraction)
}

// One step of xoshiro256** in each lane.
inline fn advance(edit state: [WideRow; 4]) -> WideRow {
  var draw = [u64(0); lanes]
  for k in 0..lanes {
    (a, b, c, d) = (state[0][k], state[1][k], state[2][k], state[3][k])
    scrambled = (b +% (b <<% 2)).rotate_left(7)
    draw[k] = scrambled +% (scrambled <<% 3)
    state[0][k] = a ^ b ^ d
    state[1][k] = a ^ b ^ c
    state[2][k] = a ^ c ^ (b <<% 17)
    state[3][k] = (b ^ d).rotate_left(45)
  }

  draw
}

// Turns one lane's picks for a group into its order. The group's favorites are numbered from
// `first`, and `pool` is scratch space.
simd fn deal(first: OptionId, edit pool: [OptionId], edit order: [u32]) {
  require pool.size == order.size, first + pool.size <= u32.max_value()

  for i in 0..pool.size { pool[i] = first + u32(i) }
  for i in reverse 1..pool.size {
    pick = order[i]
    order[i] = pool[pick]
    pool[pick] = pool[i]
  }

  if not pool.is_empty() { order[0] = pool[0] }
}

// The lane's turns so far, from the library's own shuffle.
fn Draws.drawn_singly(self, lane: Size) -> List<OptionId> {
  var rng = random.stream(@seed, @numbers[lane])
  var order = List.filled_by(@group_starts[@groups_drawn], favorite => u32(favorite))
  for group in 0..@groups_drawn {
    rng.shuffle(edit order[@group_starts[group]..@group_starts[group + 1]])
  }

  order
}
