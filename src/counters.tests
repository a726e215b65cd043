import random

fn mask_where(is_set: fn(Lane) -> Bool) -> Mask {
  var mask = no_lanes
  for lane in 0..lanes {
    if is_set(lane) { include(edit mask, lane) }
  }

  mask
}

expect [0, 63, 64, 4095, 4096].map(largest => digits_for(largest)) == [1, 1, 2, 2, 3]

test "each lane counts up and down by itself, across digits" (seed: Int) {
  var rng = random.new(seed), counter = List.filled(3, zero), model = [u32(0); lanes]
  for lane in 0..lanes {
    start = u16([0, 1, 62, 64, 4094, 4096, 32_767][rng.below(7)])
    start_lane(edit counter, lane, start)
    model[lane] = start
  }

  for _ in 0..6 {
    up = mask_where(_ => rng.chance(0.5))
    increment(edit counter, up)
    for lane in 0..lanes { model[lane] += u32(Int(has(up, lane))) }

    down = mask_where(lane => model[lane] > 0 and rng.chance(0.5))
    for lane in 0..lanes { model[lane] -= u32(Int(has(down, lane))) }
    expect decrement(edit counter, down) == mask_where(lane => model[lane] > 0)
    expect counts(counter) == model
  }
}

test "masks are counted lane by lane" (seed: Int) {
  var rng = random.new(seed), total = Total.new(200)
  kinds = [no_lanes, all_lanes, mask_where(_ => rng.chance(0.1)), mask_where(_ => rng.chance(0.9))]
  listed = List.filled_by(rng.below(200), _ => u32(rng.below(kinds.size)))
  for at in listed { total.add(kinds[at]) }

  var lacking = [[all_lanes; digit_bits]]
  ever_absent = count_absences(edit lacking[0], kinds, listed.first_items(63))
  (present, absent) = (total.finish(), counts(lacking))
  for lane in 0..lanes by 7 {
    expect present[lane] == listed.count(at => has(kinds[at], lane))
    expect absent[lane] == listed.first_items(63).count(at => not has(kinds[at], lane))
    expect has(ever_absent, lane) == (absent[lane] > 0)
  }
}
