// Why the lanes draw the plain orders, and why those are fair.
part of draws

proof fn a_range_has_each_once(order: [OptionId], first: Int) {
  require every at, favorite in order { favorite == first + at }
  claim has_each_once(order, first)

  if order.size > 0 { a_range_has_each_once(order[..order.size - 1], first) }
}

spec fn is_rising(starts: [Size]) -> Bool {
  every j in 0..starts.size {
    every i in 0..j { starts[i] <= starts[j] }
  }
}

spec fn are_starts(starts: [Size]) -> Bool {
  starts.first() == 0 and is_rising(starts) and every start in starts { start <= u32.max_value() }
}

proof fn one_more_group(stream: Rng, starts: [Size], group: Int) {
  spec before = plain_draw(stream, starts, group)
  spec next = shuffled(before.rng, favorites_between(starts[group], starts[group + 1]))

  require 0 <= group < starts.size - 1

  claim plain_draw(stream, starts, group + 1)
    == Drawn { rng: next.rng, order: before.order + next.order }
}

pub proof fn plain_draws_are_fair(stream: Rng, starts: [Size], from: Int, to: Int) {
  spec order = plain_draw(stream, starts, to).order

  require are_starts(starts), 0 <= from <= to < starts.size
  decreases to

  claim order.size == starts[to] and starts[from] <= starts[to]
  claim order[..starts[from]] == plain_draw(stream, starts, from).order
  claim is_fair(order[starts[from]..], starts[from], starts)

  if to == 0 { return }
  plain_draws_are_fair(stream, starts, min(from, to - 1), to - 1)
  if from == to { return }

  spec pool = favorites_between(starts[to - 1], starts[to])
  a_range_has_each_once(pool, starts[to - 1])
}

spec fn plain_generators(streams: [Rng], starts: [Size], groups: Int) -> [Rng] {
  opaque

  claim result.size == streams.size
    and every k in 0..streams.size { result[k] == plain_draw(streams[k], starts, groups).rng }

  streams.map(stream => plain_draw(stream, starts, groups).rng)
}

type State = (u64, u64, u64, u64)

spec fn lane_of(state: [WideRow; 4], k: Int) -> State {
  require 0 <= k < lanes

  (state[0][k], state[1][k], state[2][k], state[3][k])
}

spec fn output_of(state: State) -> u64 {
  opaque

  (state.1 *% 5).rotate_left(7) *% 9
}

spec fn state_after(state: State) -> State {
  opaque

  (a, b, c, d) = state
  (a ^ b ^ d, a ^ b ^ c, a ^ c ^ (b <<% 17), (b ^ d).rotate_left(45))
}

spec fn scaled_exactly(draw: u64, choices: Int) -> Int {
  opaque

  draw * choices / (1 << 32)
}

// The lane may have parted from the library, so it's drawn singly.
spec fn Generators.has_dropped(self, k: Int) -> Bool {
  require 0 <= k < lanes

  @least_fraction[k] == 0
}

spec fn Generators.follow(self, k: Int, plain: Rng) -> Bool {
  require 0 <= k < lanes

  @has_dropped(k) or lane_of(@state, k) == plain.stand_in()
}

spec data Pick { rng: Rng, value: Int }

spec fn pick_below(rng: Rng, choices: Int) -> Pick {
  opaque

  require 1 <= choices <= u32.max_value()
  claim 0 <= result.value < choices

  var next = rng
  value = next.below(choices)
  Pick { rng: next, value }
}

// The generator, when a shuffle of `size` items comes to this position.
spec fn rng_at(rng: Rng, size: Int, position: Int) -> Rng {
  opaque

  decreases max(size - position, 0)

  if not (0 <= position < size - 1 < u32.max_value()) { return rng }
  pick_below(rng_at(rng, size, position + 1), position + 2).rng
}

spec fn pick_at(rng: Rng, size: Int, position: Int) -> Int {
  opaque

  if not (0 <= position < u32.max_value()) { return 0 }
  pick_below(rng_at(rng, size, position), position + 1).value
}

spec fn next_bits(rng: Rng) -> Pick {
  var next = rng
  value = next.next()
  Pick { rng: next, value: Int(value) }
}

proof fn a_large_fraction_is_kept(rng: Rng, choices: Int) {
  spec draw = next_bits(rng)

  require 1 <= choices <= u32.max_value(), draw.value * choices / (1 << 32) % (1 << 32) != 0

  claim pick_below(rng, choices).rng == draw.rng
  claim pick_below(rng, choices).value == draw.value * choices / (1 << 64)
}

proof fn one_draw_is_enough(rng: Rng, size: u32, position: Int, state: State, scaled: u64) {
  require 1 <= position < size, state == rng_at(rng, size, position).stand_in()
  require scaled == scaled_exactly(output_of(state), position + 1), u32.wrap(scaled) > 0
  claim state_after(state) == rng_at(rng, size, position - 1).stand_in()
  claim (scaled >> 32) == pick_at(rng, size, position)

  spec draw = next_bits(rng_at(rng, size, position))
  prove draw.value == output_of(state) and draw.rng.stand_in() == state_after(state)
  a_large_fraction_is_kept(rng_at(rng, size, position), position + 1)
}

spec fn starts_alike(order: [u32], before: [u32], start: Int) -> Bool {
  start <= order.size
    and order.size == before.size
    and every at in 0..start { order[at] == before[at] }
}

// The group at `start` has the library's picks, from position `from` on.
spec fn has_picks(order: [u32], start: Size, from: Int, rng: Rng, size: Int) -> Bool {
  start + size <= order.size and every at in start + max(from, 1)..start + size {
    order[at] == pick_at(rng, size, at - start)
  }
}

// The first `count` positions of the order that these picks make.
spec fn dealt_below(pool: [u32], picks: [u32], count: Int) -> [u32] {
  if count <= 1 { return pool.first_items(1) }
  pick = picks.get(count - 1) else 0
  if pick >= pool.size or count > pool.size { return [] }
  dealt_below(pool.with_item_at(pick, pool[count - 1]), picks, count - 1) + [pool[pick]]
}

spec fn dealt(pool: [u32], picks: [u32]) -> [u32] {
  opaque

  dealt_below(pool, picks, pool.size)
}

proof fn the_last_item_stays(items: [u32], picks: [Int]) {
  spec last = items.size - 1

  require picks.size < last
  decreases picks.size

  claim random.apply_swaps(items, picks) == random.apply_swaps(items[..last], picks) + [items[last]]

  if picks.last() is some(pick) and 0 <= pick <= picks.size {
    the_last_item_stays(items.swapped(picks.size, pick), picks[..picks.size - 1])
  }
}

proof fn a_shuffle_starts_at_the_end(rng: Rng, pool: [u32]) {
  spec pick = pick_below(rng, pool.size)
  spec last = pool.size - 1
  spec swapped = pool.swapped(last, pick.value)
  spec rest = shuffled(pick.rng, swapped[..last])

  require 2 <= pool.size <= u32.max_value()

  claim shuffled(rng, pool).rng == rest.rng
  claim shuffled(rng, pool).order == rest.order + [pool[pick.value]]

  prove every picks: List<Int> {
    if picks.size < last {
      random.apply_swaps(swapped, picks)
        == random.apply_swaps(swapped[..last], picks) + [swapped[last]]
    }
  } by {
    the_last_item_stays(swapped, picks)
  }
}

proof fn dealing_some_is_shuffling(rng: Rng, pool: [u32], picks: [u32], count: Int) {
  spec plain = shuffled(rng_at(rng, pool.size, count - 1), pool[..count])

  require 1 <= count <= pool.size <= u32.max_value(), has_picks(picks, 0, 1, rng, pool.size)
  decreases count

  claim plain.rng == rng_at(rng, pool.size, 0) and plain.order == dealt_below(pool, picks, count)

  if count == 1 { return }
  spec pick = picks[count - 1]
  spec next = pool.with_item_at(pick, pool[count - 1])
  a_shuffle_starts_at_the_end(rng_at(rng, pool.size, count - 1), pool[..count])
  dealing_some_is_shuffling(rng, next, picks, count - 1)
}

proof fn dealing_is_shuffling(rng: Rng, pool: [u32], picks: [u32]) {
  require pool.size <= u32.max_value(), has_picks(picks, 0, 1, rng, pool.size)
  claim shuffled(rng, pool) == Drawn { rng: rng_at(rng, pool.size, 0), order: dealt(pool, picks) }

  if pool.size > 0 { dealing_some_is_shuffling(rng, pool, picks, pool.size) }
}

pub spec fn named(favorites: [OptionId], students: [u32]) -> [u32] {
  favorites.map(favorite => students.get(favorite) else 0)
}

proof fn swaps_ignore_names(items: [u32], students: [u32], picks: [Int]) {
  decreases picks.size
  claim random.apply_swaps(named(items, students), picks)
    == named(random.apply_swaps(items, picks), students)

  if picks.last() is some(pick) and 0 <= pick <= picks.size < items.size {
    swaps_ignore_names(items.swapped(picks.size, pick), students, picks[..picks.size - 1])
  }
}

proof fn shuffling_ignores_names(rng: Rng, pool: [u32], students: [u32]) {
  claim shuffled(rng, named(pool, students)).rng == shuffled(rng, pool).rng
  claim shuffled(rng, named(pool, students)).order == named(shuffled(rng, pool).order, students)

  prove every picks: List<Int> {
    random.apply_swaps(named(pool, students), picks)
      == named(random.apply_swaps(pool, picks), students)
  } by {
    swaps_ignore_names(pool, students, picks)
  }
}

proof fn names_a_pool(lotteries: Lotteries, options: Options, group: Int) {
  spec starts = options.group_starts

  require options.groups == lotteries.term.students.map(student => student.group)
  require 0 <= group < lotteries.pools.size < starts.size

  claim named(favorites_between(starts[group], starts[group + 1]), options.students)
    == lotteries.pools[group]

  options.has_group_start(group)
  spec (ours, theirs) = (options.students[starts[group]..starts[group + 1]], lotteries.pools[group])
  prove every id in theirs { ours.get(options.favorites[id] - starts[group]) == id }
  same_members_sorted(ours, theirs, (a, b) => a < b)
}

proof fn names_the_first_groups(lotteries: Lotteries, options: Options, stream: Rng, groups: Int) {
  spec starts = options.group_starts
  spec ours = plain_draw(stream, starts, groups)
  spec theirs = first_groups(stream, lotteries.pools, groups)

  require options.groups == lotteries.term.students.map(student => student.group)
  require 0 <= groups <= lotteries.pools.size < starts.size

  claim ours.rng == theirs.rng and named(ours.order, options.students) == theirs.order

  if groups == 0 { return }
  names_the_first_groups(lotteries, options, stream, groups - 1)
  one_more_group(stream, starts, groups - 1)
  names_a_pool(lotteries, options, groups - 1)
  shuffling_ignores_names(
    plain_draw(stream, starts, groups - 1).rng,
    favorites_between(starts[groups - 1], starts[groups]),
    options.students,
  )
}
