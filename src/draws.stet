// Draws sixteen lotteries at once, one in each vector lane.
//
// The orders have to be exactly those of `Lotteries.draw`, so this follows the algorithms that the
// `random` library documents: SplitMix64 for the seed, xoshiro256**, and a Fisher-Yates shuffle.
part proofs/draws

import random
import cpu/simd512
import ./options { OptionId, Options }

pub const lanes = 16
type Row = [u32; lanes]
type WideRow = [u64; lanes]

// The lanes draw this many numbers each before they're copied to the lanes' own lists.
const tile_rows = 64

// A stretch of turns in each lane's lottery. Each turn has its student's favorite.
pub type Orders = List<List<OptionId>>

// It has each of the favorites from `first` on just once, and no others.
pub spec fn has_each_once(order: [OptionId], first: Int) -> Bool {
  every favorite: OptionId {
    order.count_of(favorite) == Int(first <= favorite < first + order.size)
  }
}

// These could be a week's turns from `first` on. A group has as many turns as favorites, so the
// same numbers mark where each starts.
pub spec fn is_fair(order: [OptionId], first: Int, group_starts: [Size]) -> Bool {
  opaque

  has_each_once(order, first) and every at, favorite in order {
    every start in group_starts { (favorite < start) == (first + at < start) }
  }
}

// In a fair week, every student has one turn, and none comes before a student of a higher group.
pub proof fn higher_groups_choose_first(options: Options, order: [OptionId]) {
  require order.size == options.students.size and is_fair(order, 0, options.group_starts)
  claim every favorite in order { favorite < options.students.size }
  claim every favorite in options.favorites { order.count_of(favorite) == 1 }
  claim every later in 0..order.size {
    every earlier in 0..later {
      options.group_of(order[earlier]) <= options.group_of(order[later])
    }
  }

  prove every favorite in order { order.count_of(favorite) > 0 }
  prove every later in 0..order.size {
    every earlier in 0..later {
      options.group_of(order[earlier]) <= options.group_of(order[later])
    }
  } by {
    options.has_group_start(options.group_of(order[earlier]))
  }
}

pub type Draws {
  pub readonly group_starts: [Size],
  seed: Int,
  numbers: [Int; lanes],
  state: [WideRow; 4],
  least_fraction: Row = [u32.max_value(); lanes],  // See `pick_swaps`.
  pub readonly groups_drawn: Size = 0,
}
  claim @group_starts.first() == 0 and is_rising(@group_starts)

// `numbers` are the lotteries to draw. Spare lanes repeat the last.
pub fn Draws.new(options: Options, seed: Int, numbers: [Int]) -> Draws {
  from options
  require 1 <= numbers.size <= lanes
  claim result.group_starts == options.group_starts and result.groups_drawn == 0

  proof options.group_starts_rise()
  var by_lane = [0; lanes], state = [[u64(0); lanes]; 4]
  for k in 0..lanes {
    by_lane[k] = numbers[min(k, numbers.size - 1)]
    for i in 0..4 {
      state[i][k] = split_mix(seed, u64.wrap(by_lane[k]) *% 4 +% u64(i + 1))
    }
  }

  Draws { group_starts: options.group_starts, seed, numbers: by_lane, state }
}

fn split_mix(seed: Int, step: u64) -> u64 {
  var bits = u64.wrap(seed) +% step *% 0x9e37_79b9_7f4a_7c15
  bits = (bits ^ (bits >> 30)) *% 0xbf58_476d_1ce4_e5b9
  bits = (bits ^ (bits >> 27)) *% 0x94d0_49bb_1331_11eb
  bits ^ (bits >> 31)
}

// Replaces `orders` with the turns of the next `count` groups.
pub fn Draws.next_groups(edit self, count: Size, edit orders: Orders) {
  require orders.is_empty() or orders.size == lanes
  claim @groups_drawn == old @groups_drawn + count and @groups_drawn < @group_starts.size
  claim @group_starts == old @group_starts and orders.size == lanes
  claim every order in orders {
    order.size == @group_starts[@groups_drawn] - @group_starts[old @groups_drawn]
      and is_fair(order, @group_starts[old @groups_drawn], @group_starts)
  }

  (from, to) = (@groups_drawn, @groups_drawn + count)
  first_turn = @group_starts[from]
  turns = @group_starts[to] - first_turn
  if orders.is_empty() {
    // With room for the largest group, a list doesn't double its memory for a few more turns.
    var room = turns
    for group in 1..@group_starts.size {
      room = max(room, @group_starts[group] - @group_starts[group - 1])
    }

    orders = List.filled_by(lanes, _ => List.filled(room, u32(0)))
  }

  for edit order in orders {
    order.truncate(turns)
    order.grow_to(turns, 0)
  }

  var pool = List<OptionId>()
  for group in from..to {
    invariant orders.size == lanes and first_turn <= @group_starts[group] <= @group_starts[to]
    invariant every order in orders {
      order.size == turns
        and is_fair(order[..@group_starts[group] - first_turn], first_turn, @group_starts)
    }

    (start, end) = (@group_starts[group] - first_turn, @group_starts[group + 1] - first_turn)
    @shuffle(u32(first_turn + start), start, end, edit orders, edit pool)
    prove every order in orders { is_fair(order[..end], first_turn, @group_starts) } by {
      one_group_is_fair(order[start..end], group, @group_starts)
      fair_turns_join(order[..start], order[start..end], first_turn, @group_starts)
    }
  }

  @groups_drawn = to
  for k in 0..lanes {
    invariant orders.size == lanes
    invariant every order in orders {
      order.size == turns and is_fair(order, first_turn, @group_starts)
    }

    if @least_fraction[k] == 0 {
      whole = @drawn_singly(k)
      proof later_groups_are_fair(whole, from, @group_starts)
      orders[k].copy_from(whole[first_turn..])
    }
  }
}

// Fills `start..end` in each lane with one group, whose favorites are numbered from `first`.
inline fn Draws.shuffle(
  edit self,
  first: OptionId,
  start: Size,
  end: Size,
  edit orders: Orders,
  edit pool: List<OptionId>,
) {
  proved require orders.size == lanes and every order in orders { start <= end <= order.size }
  claim orders.size == lanes and every k, order in orders {
    order.size == (old orders)[k].size
      and order[..start] == (old orders)[k][..start]
      and has_each_once(order[start..end], first)
  }

  @pick_swaps(edit orders, start, u32(end - start))
  pool.grow_to(end - start, 0)
  spec picked = orders
  for k in 0..lanes {
    invariant orders.size == lanes and every lane in k..lanes { orders[lane] == picked[lane] }
    invariant every lane in 0..k {
      orders[lane].size == picked[lane].size
        and orders[lane][..start] == picked[lane][..start]
        and has_each_once(orders[lane][start..end], first)
    }

    deal(first, edit pool[..end - start], edit orders[k][start..end])
  }
}

// For each position `i` in a group, from the last down to 1, picks the position from 0 to `i` that
// it's swapped with, and stores that at `start + i`.
//
// A pick is the whole part of `draw * (i + 1) / 2^64`. The library draws again if the fraction is
// tiny, which takes its top 32 bits to be 0. A lane that ever meets that is drawn singly instead.
simd fn Draws.pick_swaps(edit self, edit orders: Orders, start: Size, size: u32) {
  proved require orders.size == lanes and every order in orders { start + size <= order.size }
  claim orders.size == lanes
    and every k, order in orders { has_picks(order, (old orders)[k], start, 1, size) }

  simd512.enable()
  var state = @state, least_fraction = @least_fraction
  var tile = [u32(0); tile_rows * lanes], end: Int = size
  while end > 1 {
    invariant end <= size
    invariant orders.size == lanes
      and every k, order in orders { has_picks(order, (old orders)[k], start, end, size) }

    rows = min(end - 1, tile_rows)
    end -= rows
    for row in reverse 0..rows {
      invariant every at in row * lanes..rows * lanes { tile[at] <= end + at / lanes }

      choices = u32(end + row + 1)
      draw = advance(edit state)
      var scaled = [u64(0); lanes]
      for k in 0..lanes { scaled[k] = scale(draw[k], choices) }
      for k in 0..lanes {
        least_fraction[k] = min(least_fraction[k], u32.wrap(scaled[k]))
      }

      for k in 0..lanes { tile[row * lanes + k] = u32(scaled[k] >> 32) }
    }

    for k in 0..lanes {
      invariant orders.size == lanes and every lane, order in orders {
        has_picks(order, (old orders)[lane], start, if lane < k { end } else { end + rows }, size)
      }

      edit picks = orders[k][start + end..start + end + rows]
      for row in 0..rows { picks[row] = tile[row * lanes + k] }
    }
  }

  (@state, @least_fraction) = (state, least_fraction)
}

// `draw * choices / 2^64`, with 32 bits after the point.
inline fn scale(draw: u64, choices: u32) -> u64 {
  claim result == draw * choices / (1 << 32)
  claim if choices > 0 { (result >> 32) < choices }

  (draw >> 32) * u64(choices) + (((draw & 0xffff_ffff) * u64(choices)) >> 32)
}

// One step of xoshiro256** in each lane.
inline fn advance(edit state: [WideRow; 4]) -> WideRow {
  var draw = [u64(0); lanes]
  for k in 0..lanes {
    (a, b, c, d) = (state[0][k], state[1][k], state[2][k], state[3][k])
    scrambled = (b +% (b <<% 2)).rotate_left(7)
    draw[k] = scrambled +% (scrambled <<% 3)
    state[0][k] = a ^ b ^ d
    state[1][k] = a ^ b ^ c
    state[2][k] = a ^ c ^ (b <<% 17)
    state[3][k] = (b ^ d).rotate_left(45)
  }

  draw
}

// Turns one lane's picks for a group into its order. The group's favorites are numbered from
// `first`, and `pool` is scratch space.
simd fn deal(first: OptionId, edit pool: [OptionId], edit order: [u32]) {
  require pool.size == order.size, first + pool.size <= u32.max_value()
  proved require every i in 1..order.size { order[i] <= i }
  claim has_each_once(order, first)

  for i in 0..pool.size { pool[i] = first + u32(i) }
  proof a_range_has_each_once(pool, first)
  if pool.is_empty() { return }

  for i in reverse 1..pool.size {
    invariant every earlier in 1..i { order[earlier] <= earlier }
    invariant every favorite: OptionId {
      pool[..i].count_of(favorite) + order[i..].count_of(favorite)
        == Int(first <= favorite < first + pool.size)
    }

    pick = order[i]
    order[i] = pool[pick]
    pool[pick] = pool[i]
  }

  order[0] = pool[0]
}

// The lane's turns so far, from the library's own shuffle.
fn Draws.drawn_singly(self, lane: Size) -> List<OptionId> {
  claim @group_starts.get(@groups_drawn) == result.size and is_fair(result, 0, @group_starts)

  var rng = random.stream(@seed, @numbers[lane]), order = List<OptionId>()
  for group in 0..@groups_drawn {
    invariant @group_starts.get(group) == order.size and is_fair(order, 0, @group_starts)

    first = @group_starts[group]
    var drawn = List.filled_by(@group_starts[group + 1] - first, i => u32(first + i))
    proof a_range_has_each_once(drawn, first)
    rng.shuffle(edit drawn)
    proof one_group_is_fair(drawn, group, @group_starts)
    proof fair_turns_join(order, drawn, 0, @group_starts)
    order.append(drawn)
  }

  order
}
