// Draws sixteen lotteries at once, one in each vector lane.
//
// The orders have to be exactly those of `Lotteries.draw`, so this follows the algorithms that the
// `random` library documents: xoshiro256**, and a Fisher-Yates shuffle.
part proofs/draws

import random { Rng }
import cpu/simd512
import ./lottery { Drawn, Lotteries, first_groups, shuffled }
import ./options { OptionId, Options }

pub const lanes = 16
type Row = [u32; lanes]
type WideRow = [u64; lanes]

// The lanes draw this many numbers each before they're copied to the lanes' own lists.
const tile_rows = 64

// A stretch of turns in each lane's lottery. Each turn has its student's favorite.
pub type Orders = List<List<OptionId>>

// It has each of the favorites from `first` on just once, and no others.
pub spec fn has_each_once(order: [OptionId], first: Int) -> Bool {
  every favorite: OptionId {
    order.count_of(favorite) == Int(first <= favorite < first + order.size)
  }
}

// These could be a week's turns from `first` on. A group has as many turns as favorites, so the
// same numbers mark where each starts.
pub spec fn is_fair(order: [OptionId], first: Int, group_starts: [Size]) -> Bool {
  opaque

  has_each_once(order, first) and every at, favorite in order {
    every start in group_starts { (favorite < start) == (first + at < start) }
  }
}

// In a fair week, every student has one turn, and none comes before a student of a higher group.
pub proof fn higher_groups_choose_first(options: Options, order: [OptionId]) {
  require order.size == options.students.size and is_fair(order, 0, options.group_starts)
  claim every favorite in order { favorite < options.students.size }
  claim every favorite in options.favorites { order.count_of(favorite) == 1 }
  claim every later in 0..order.size {
    every earlier in 0..later {
      options.group_of(order[earlier]) <= options.group_of(order[later])
    }
  }

  prove every later in 0..order.size {
    every earlier in 0..later {
      options.group_of(order[earlier]) <= options.group_of(order[later])
    }
  } by {
    options.has_group_start(options.group_of(order[earlier]))
  }
}

spec fn favorites_between(first: Int, end: Int) -> [OptionId] {
  range_list(first, end).map(favorite => u32.wrap(favorite))
}

// What the plain draw makes of a lottery's first groups, if it's given favorites to shuffle.
pub spec fn plain_draw(stream: Rng, group_starts: [Size], groups: Int) -> Drawn {
  opaque

  pools = range_list(1, group_starts.size)
    .map(next => favorites_between(group_starts[next - 1], group_starts[next]))
  first_groups(stream, pools, groups)
}

// Those favorites belong to the students of the plain order.
pub proof fn names_the_plain_order(lotteries: Lotteries, options: Options, number: Int) {
  spec groups = lotteries.term.groups.size

  require options.groups == lotteries.term.students.map(student => student.group)
  require options.group_starts.size == groups + 1

  claim named(
    plain_draw(random.stream(lotteries.seed, number), options.group_starts, groups).order,
    options.students,
  ) == lotteries.draw(number)

  names_the_first_groups(lotteries, options, random.stream(lotteries.seed, number), groups)
}

pub type Draws {
  pub readonly group_starts: [Size],
  pub readonly streams: List<Rng>,  // The library's generator for each lane's lottery.
  generators: Generators,
  pub readonly groups_drawn: Size = 0,
}
  claim are_starts(@group_starts) and @groups_drawn < @group_starts.size
  claim @streams.size == lanes and every k in 0..lanes {
    @generators.follow(k, plain_draw(@streams[k], @group_starts, @groups_drawn).rng)
  }

type Generators {
  state: [WideRow; 4],
  least_fraction: Row = [u32.max_value(); lanes],  // See `pick_swaps`.
}

// `numbers` are the lotteries to draw. Spare lanes repeat the last.
pub fn Draws.new(options: Options, seed: Int, numbers: [Int]) -> Draws {
  from options
  require 1 <= numbers.size <= lanes
  claim result.group_starts == options.group_starts and result.groups_drawn == 0
  claim every k, number in numbers { result.streams[k] == random.stream(seed, number) }

  proof options.group_starts_rise()
  var streams = List<Rng>(), state = [[u64(0); lanes]; 4]
  for k in 0..lanes {
    invariant streams.size == k and every done, stream in streams {
      lane_of(state, done) == stream.stand_in()
        and stream == random.stream(seed, numbers[min(done, numbers.size - 1)])
    }

    number = numbers[min(k, numbers.size - 1)]
    streams.push(random.stream(seed, number))
    (state[0][k], state[1][k], state[2][k], state[3][k]) = streams[k].stand_in()
  }

  Draws { group_starts: options.group_starts, streams, generators: Generators { state } }
}

// Replaces `orders` with the turns of the next `count` groups.
pub fn Draws.next_groups(edit self, count: Size, edit orders: Orders) {
  require orders.is_empty() or orders.size == lanes
  claim @groups_drawn == old @groups_drawn + count and @groups_drawn < @group_starts.size
  claim @group_starts == old @group_starts and orders.size == lanes
  claim every order in orders {
    order.size == @group_starts[@groups_drawn] - @group_starts[old @groups_drawn]
      and is_fair(order, @group_starts[old @groups_drawn], @group_starts)
  }

  claim @streams == old @streams
  claim every k, order in orders {
    plain_draw(@streams[k], @group_starts, old @groups_drawn).order + order
      == plain_draw(@streams[k], @group_starts, @groups_drawn).order
  }

  (from, to) = (@groups_drawn, @groups_drawn + count)
  first_turn = @group_starts[from]
  turns = @group_starts[to] - first_turn
  if orders.is_empty() {
    // With room for the largest group, a list doesn't double its memory for a few more turns.
    var room = turns
    for group in 1..@group_starts.size {
      room = max(room, @group_starts[group] - @group_starts[group - 1])
    }

    orders = List.filled_by(lanes, _ => List.filled(room, u32(0)))
  }

  for edit order in orders {
    order.truncate(turns)
    order.grow_to(turns, 0)
  }

  var pool = List<OptionId>()
  for group in from..to {
    invariant orders.size == lanes and first_turn <= @group_starts[group] <= @group_starts[to]

    (start, end) = (@group_starts[group] - first_turn, @group_starts[group + 1] - first_turn)
    spec plain = plain_generators(@streams, @group_starts, group)
    @generators.shuffle(
      u32(first_turn + start),
      start,
      end,
      edit orders,
      edit pool,
      proof_only(plain),
    )
    prove every k, order in orders {
      @generators.follow(k, plain_draw(@streams[k], @group_starts, group + 1).rng)
        and (@generators.has_dropped(k)
          or plain_draw(@streams[k], @group_starts, from).order + order[..end]
            == plain_draw(@streams[k], @group_starts, group + 1).order)
    } by {
      // A plain draw grows by one shuffled group too.
      one_more_group(@streams[k], @group_starts, group)
    }
  }

  @groups_drawn = to
  for k in 0..lanes {
    proof plain_draws_are_fair(@streams[k], @group_starts, from, to)
    if @generators.least_fraction[k] == 0 { orders[k].copy_from(@drawn_singly(k)[first_turn..]) }
  }
}

// Fills `start..end` in each lane with one group, whose favorites are numbered from `first`.
// `plain` has the library's generator for each lane.
fn Generators.shuffle(
  edit self,
  first: OptionId,
  start: Size,
  end: Size,
  edit orders: Orders,
  edit pool: List<OptionId>,
  plain: ProofOnly<List<Rng>>,
) {
  spec group = favorites_between(first, first + end - start)
  proved require orders.size == lanes and every order in orders { start <= end <= order.size }
  proved require plain.size == lanes and every k in 0..lanes { @follow(k, plain[k]) }
  claim every k in 0..lanes {
    @follow(k, shuffled(plain[k], group).rng) and if (old self).has_dropped(k) { @has_dropped(k) }
  }

  claim orders.size == lanes and every k, order in orders {
    order.size == (old orders)[k].size
      and order[..start] == (old orders)[k][..start]
      and (@has_dropped(k) or order[start..end] == shuffled(plain[k], group).order)
  }

  @pick_swaps(edit orders, start, u32(end - start), plain)
  pool.grow_to(end - start, 0)
  spec picked = orders
  for k in 0..lanes {
    invariant every lane in 0..k {
      orders[lane].size == picked[lane].size
        and orders[lane][..start] == picked[lane][..start]
        and orders[lane][start..end] == dealt(group, picked[lane][start..end])
    }

    deal(first, edit pool[..end - start], edit orders[k][start..end])
  }

  prove every k in 0..lanes {
    if not @has_dropped(k) {
      shuffled(plain[k], group)
        == Drawn { rng: rng_at(plain[k], group.size, 0), order: orders[k][start..end] }
    }
  } by {
    dealing_is_shuffling(plain[k], group, picked[k][start..end])
  }
}

// For each position `i` in a group, from the last down to 1, picks the position from 0 to `i` that
// it's swapped with, and stores that at `start + i`.
//
// A pick is the whole part of `draw * (i + 1) / 2^64`. The library draws again if the fraction is
// tiny, which takes its top 32 bits to be 0. A lane that ever meets that is drawn singly instead.
simd fn Generators.pick_swaps(
  edit self,
  edit orders: Orders,
  start: Size,
  size: u32,
  plain: ProofOnly<List<Rng>>,
) {
  proved require orders.size == lanes and every order in orders { start + size <= order.size }
  proved require plain.size == lanes and every k in 0..lanes { @follow(k, plain[k]) }
  claim every k in 0..lanes {
    @follow(k, rng_at(plain[k], size, 0)) and if (old self).has_dropped(k) { @has_dropped(k) }
  }

  claim orders.size == lanes and every k, order in orders {
    starts_alike(order, (old orders)[k], start)
      and (@has_dropped(k) or has_picks(order, start, 1, plain[k], size))
  }

  simd512.enable()
  var state = @state, least_fraction = @least_fraction
  var tile = [u32(0); tile_rows * lanes], end: Int = size
  while end > 1 {
    invariant min(size, 1) <= end <= size

    // Unless a lane has dropped out, its generator keeps pace with a plain shuffle's.
    invariant every k in 0..lanes {
      least_fraction[k] == 0
        or (@least_fraction[k] > 0
          and lane_of(state, k) == rng_at(plain[k], size, end - 1).stand_in())
    }

    rows = min(end - 1, tile_rows)
    end -= rows
    spec least_before = least_fraction
    for row in reverse 0..rows {
      invariant every k in 0..lanes {
        least_fraction[k] == 0
          or (least_before[k] > 0
            and lane_of(state, k) == rng_at(plain[k], size, end + row - 1).stand_in())
      }

      invariant every at in row * lanes..rows * lanes {
        least_fraction[at % lanes] == 0
          or tile[at] == pick_at(plain[at % lanes], size, end + at / lanes)
      }

      choices = u32(end + row + 1)
      spec before = state
      draw = advance(edit state)
      var scaled = [u64(0); lanes]
      for k in 0..lanes { scaled[k] = scale(draw[k], choices) }
      for k in 0..lanes {
        least_fraction[k] = min(least_fraction[k], u32.wrap(scaled[k]))
      }

      prove every k in 0..lanes {
        if least_fraction[k] > 0 {
          lane_of(state, k) == rng_at(plain[k], size, end + row - 1).stand_in()
            and (scaled[k] >> 32) == pick_at(plain[k], size, end + row)
        }
      } by {
        one_draw_is_enough(plain[k], size, end + row, lane_of(before, k), scaled[k])
      }

      for k in 0..lanes { tile[row * lanes + k] = u32(scaled[k] >> 32) }
    }

    for k in 0..lanes {
      invariant orders.size == lanes and every lane, order in orders {
        starts_alike(order, (old orders)[lane], start)
          and (least_fraction[lane] == 0
            or has_picks(order, start, if lane < k { end } else { end + rows }, plain[lane], size))
      }

      edit picks = orders[k][start + end..start + end + rows]
      for row in 0..rows { picks[row] = tile[row * lanes + k] }
      prove least_fraction[k] == 0
        or every row in 0..rows { picks[row] == pick_at(plain[k], size, end + row) }
    }
  }

  (@state, @least_fraction) = (state, least_fraction)
}

// `draw * choices / 2^64`, with 32 bits after the point.
inline fn scale(draw: u64, choices: u32) -> u64 {
  claim result == scaled_exactly(draw, choices)

  (draw >> 32) * u64(choices) + (((draw & 0xffff_ffff) * u64(choices)) >> 32)
}

// One step of xoshiro256** in each lane.
inline fn advance(edit state: [WideRow; 4]) -> WideRow {
  claim every k in 0..lanes {
    result[k] == output_of(lane_of(old state, k))
      and lane_of(state, k) == state_after(lane_of(old state, k))
  }

  var draw = [u64(0); lanes]
  for k in 0..lanes {
    (a, b, c, d) = (state[0][k], state[1][k], state[2][k], state[3][k])
    scrambled = (b +% (b <<% 2)).rotate_left(7)
    draw[k] = scrambled +% (scrambled <<% 3)
    state[0][k] = a ^ b ^ d
    state[1][k] = a ^ b ^ c
    state[2][k] = a ^ c ^ (b <<% 17)
    state[3][k] = (b ^ d).rotate_left(45)
  }

  draw
}

// Turns one lane's picks for a group into its order. The group's favorites are numbered from
// `first`, and `pool` is scratch space.
simd fn deal(first: OptionId, edit pool: [OptionId], edit order: [u32]) {
  require pool.size == order.size, first + pool.size <= u32.max_value()
  claim order == dealt(favorites_between(first, first + order.size), old order)

  for i in 0..pool.size { pool[i] = first + u32(i) }
  spec group = pool
  if pool.is_empty() { return }

  for i in reverse 1..pool.size {
    invariant i >= 1 and dealt_below(pool, old order, i) + order[i..] == dealt(group, old order)

    pick = order[i]
    order[i] = pool[pick]
    pool[pick] = pool[i]
  }

  order[0] = pool[0]
}

// The lane's turns so far, from the library's own shuffle.
fn Draws.drawn_singly(self, lane: Size) -> List<OptionId> {
  claim result == plain_draw(@streams[lane], @group_starts, @groups_drawn).order

  var rng = @streams[lane], order = List<OptionId>()
  for group in 0..@groups_drawn {
    invariant Drawn { rng, order } == plain_draw(@streams[lane], @group_starts, group)

    (first, end) = (@group_starts[group], @group_starts[group + 1])
    var drawn = List.filled_by(end - first, i => u32(first + i))
    prove drawn == favorites_between(first, end)
    proof one_more_group(@streams[lane], @group_starts, group)
    rng.shuffle(edit drawn)
    order.append(drawn)
  }

  order
}
