// Masks and counters with 512 lanes.
//
// A counter is bit-sliced: one mask has bit 0 of every lane's count, the next has bit 1, and so on.
// So changing the count in any set of lanes takes two vector operations for each bit.
part proofs/counters

import masks
import cpu/simd512

pub const lanes = 512
const words = lanes / 32
pub type Lane = Int where 0 <= it < lanes

pub type Mask = [u32; words]
pub const no_lanes: Mask = [0; words]
pub const all_lanes: Mask = [u32.max_value(); words]

pub spec fn is_on(mask: Mask, lane: Int) -> Bool {
  opaque

  0 <= lane < lanes and has_bit(mask[lane / 32], lane % 32)
}

pub proof fn constant_masks() {
  claim every lane in 0..lanes { is_on(all_lanes, lane) and not is_on(no_lanes, lane) }
}

pub inline fn both(a: Mask, b: Mask) -> Mask {
  claim every lane in 0..lanes { is_on(result, lane) == (is_on(a, lane) and is_on(b, lane)) }

  var mask = no_lanes
  for i in 0..words { mask[i] = a[i] & b[i] }
  mask
}

pub inline fn either(a: Mask, b: Mask) -> Mask {
  claim every lane in 0..lanes { is_on(result, lane) == (is_on(a, lane) or is_on(b, lane)) }

  var mask = no_lanes
  for i in 0..words { mask[i] = a[i] | b[i] }
  mask
}

pub inline fn differing(a: Mask, b: Mask) -> Mask {
  claim every lane in 0..lanes { is_on(result, lane) == (is_on(a, lane) != is_on(b, lane)) }

  var mask = no_lanes
  for i in 0..words { mask[i] = a[i] ^ b[i] }
  mask
}

pub inline fn all_if(condition: Bool) -> Mask {
  claim every lane in 0..lanes { is_on(result, lane) == condition }

  var mask = no_lanes
  for i in 0..words { mask[i] = u32.wrap(-Int(condition)) }
  mask
}

pub inline fn has_any(mask: Mask) -> Bool {
  claim result == any lane in 0..lanes { is_on(mask, lane) }

  masks.bitmask_x16(i => mask[i] != 0) != 0
}

pub inline fn has(mask: Mask, lane: Lane) -> Bool {
  claim result == is_on(mask, lane)

  ((mask[lane / 32] >> (lane % 32)) & 1) != 0
}

pub inline fn include(edit mask: Mask, lane: Lane) {
  claim every each in 0..lanes { is_on(mask, each) == (each == lane or is_on(old mask, each)) }

  mask[lane / 32] |= u32(1) << (lane % 32)
}

// A counter is a list of digits in base 64, lowest first. One is enough for most classes.
const digit_bits = 6
pub type Digit = [Mask; digit_bits]
pub const zero: Digit = [no_lanes; digit_bits]

pub spec fn digit_in(digit: Digit, lane: Int) -> Int {
  opaque

  claim 0 <= result < 64

  low_bits(digit, lane, digit_bits)
}

// The lane's count.
pub spec fn count_in(counter: [Digit], lane: Int) -> Int {
  claim result >= 0

  if counter.is_empty() {
    0
  } else {
    digit_in(counter[0], lane) + 64 * count_in(counter[1..], lane)
  }
}

pub fn digits_for(largest: Size) -> Size {
  claim result >= 1 and if result == 1 { largest < 64 }

  max(1, largest.bit_width().ceil_div(digit_bits))
}

pub inline fn clear(edit counter: [Digit]) {
  claim every lane in 0..lanes { count_in(counter, lane) == 0 }

  counter.fill(zero)
  proof constant_masks()
  prove every lane in 0..lanes { count_in(counter, lane) == 0 } by {
    bits_give_the_count(counter, lane, 0)
  }
}

// Adds 1 in these lanes, and returns the lanes that carry.
pub inline fn increment_digit(edit digit: Digit, selected: Mask) -> Mask {
  claim every lane in 0..lanes {
    digit_in(digit, lane) + 64 * Int(is_on(result, lane))
      == digit_in(old digit, lane) + Int(is_on(selected, lane))
  }

  var carry = selected
  for bit in 0..digit_bits {
    invariant every higher in bit..digit_bits { digit[higher] == (old digit)[higher] }
    invariant every lane in 0..lanes {
      low_bits(digit, lane, bit) + worth(carry, lane, bit)
        == low_bits(old digit, lane, bit) + Int(is_on(selected, lane))
    }

    before = digit[bit]
    digit[bit] = differing(before, carry)
    carry = both(carry, before)
  }

  carry
}

// Adds 1 in these lanes. The counter has to have room.
pub inline fn increment(edit counter: [Digit], selected: Mask) {
  claim every lane in 0..lanes {
    count_in(counter, lane) == count_in(old counter, lane) + Int(is_on(selected, lane))
  }

  var carry = selected, at: Size = 0
  while has_any(carry) {
    invariant every lane in 0..lanes {
      topped_by(counter[..at], lane, count_in((old counter)[at..], lane) + Int(is_on(carry, lane)))
        == count_in(old counter, lane) + Int(is_on(selected, lane))
    }

    carry = increment_digit(edit counter[at], carry)
    at += 1
  }

  proof digits_join(counter, at)
}

// Subtracts 1 in the lanes of `borrow`, which becomes the lanes that borrow from the next digit.
// Returns all the lanes in which this digit is then above 0.
pub inline fn decrement_digit(edit digit: Digit, edit borrow: Mask) -> Mask {
  claim every lane in 0..lanes {
    digit_in(digit, lane) - 64 * Int(is_on(borrow, lane))
      == digit_in(old digit, lane) - Int(is_on(old borrow, lane))
  }

  claim every lane in 0..lanes { is_on(result, lane) == (digit_in(digit, lane) > 0) }

  var above_zero = no_lanes
  proof constant_masks()
  for bit in 0..digit_bits {
    invariant every higher in bit..digit_bits { digit[higher] == (old digit)[higher] }
    invariant every lane in 0..lanes {
      low_bits(digit, lane, bit) - worth(borrow, lane, bit)
        == low_bits(old digit, lane, bit) - Int(is_on(old borrow, lane))
    }

    invariant every lane in 0..lanes { is_on(above_zero, lane) == (low_bits(digit, lane, bit) > 0) }

    after = differing(digit[bit], borrow)
    digit[bit] = after
    borrow = both(borrow, after)
    above_zero = either(above_zero, after)
  }

  above_zero
}

// Subtracts 1 in these lanes, which have to be above 0. Returns all the lanes that are still
// above 0.
pub inline fn decrement(edit counter: [Digit], selected: Mask) -> Mask {
  claim every lane in 0..lanes {
    after = count_in(old counter, lane) - Int(is_on(selected, lane))
    if after >= 0 { count_in(counter, lane) == after }
  }

  claim every lane in 0..lanes { is_on(result, lane) == (count_in(counter, lane) > 0) }

  var borrow = copy selected, above_zero = no_lanes
  for at in 0..counter.size {
    invariant every lane in 0..lanes {
      topped_by(counter[..at], lane, count_in((old counter)[at..], lane) - Int(is_on(borrow, lane)))
        == count_in(old counter, lane) - Int(is_on(selected, lane))
    }

    invariant every lane in 0..lanes {
      is_on(above_zero, lane) == (topped_by(counter[..at], lane, 0) > 0)
    }

    above_zero = either(above_zero, decrement_digit(edit counter[at], edit borrow))
  }

  proof digits_join(counter, counter.size)
  above_zero
}

pub spec fn absences(all: [Mask], listed: [u32], lane: Int) -> Int {
  listed.count(at => not is_on(all.get(at) else no_lanes, lane))
}

// Sets the digit to how many of the listed masks lack each lane, which has to be less than 64.
// Returns the lanes in which that's above 0.
pub inline fn count_absences(edit digit: Digit, all: [Mask], listed: [u32]) -> Mask {
  claim every lane in 0..lanes { digit_in(digit, lane) == absences(all, listed, lane) % 64 }
  claim every lane in 0..lanes { is_on(result, lane) == (digit_in(digit, lane) > 0) }

  var total = [[u32(0); words]; digit_bits], above_zero = no_lanes
  proof constant_masks()
  for done, at in listed {
    invariant every lane in 0..lanes {
      digit_in(total, lane) == absences(all, listed[..done], lane) % 64
    }

    _ = increment_digit(edit total, differing(all[at], all_lanes))
  }

  for bit in 0..digit_bits {
    invariant every lower in 0..bit { digit[lower] == total[lower] }

    for i in 0..words { digit[bit][i] = total[bit][i] }
    above_zero = either(above_zero, total[bit])
  }

  above_zero
}

// Sets the selected lanes to `inside` and the others to `outside`, which both have to fit. Returns
// the lanes that are then above 0.
pub inline fn set(edit counter: [Digit], selected: Mask, inside: u16, outside: u16) -> Mask {
  claim every lane in 0..lanes {
    count_in(counter, lane) == if is_on(selected, lane) { inside } else { outside }
  }

  claim every lane in 0..lanes { is_on(result, lane) == (count_in(counter, lane) > 0) }

  var rest_inside = inside, rest_outside = outside
  for at in 0..counter.size {
    invariant every lane in 0..lanes {
      if is_on(selected, lane) {
        topped_by(counter[..at], lane, rest_inside) == inside
      } else {
        topped_by(counter[..at], lane, rest_outside) == outside
      }
    }

    set_digit(edit counter[at], selected, rest_inside % 64, rest_outside % 64)
    rest_inside /= 64
    rest_outside /= 64
  }

  if rest_inside > 0 or rest_outside > 0 { panic("the counter is too short") }
  proof digits_join(counter, counter.size)
  select(selected, inside > 0, outside > 0)
}

inline fn set_digit(edit digit: Digit, selected: Mask, inside: u16, outside: u16) {
  proved require inside < 64 and outside < 64
  claim every lane in 0..lanes {
    digit_in(digit, lane) == if is_on(selected, lane) { inside } else { outside }
  }

  for bit in 0..digit_bits {
    invariant every lower in 0..bit {
      every lane in 0..lanes {
        is_on(digit[lower], lane)
          == has_bit(if is_on(selected, lane) { inside } else { outside }, lower)
      }
    }

    digit[bit] = select(selected, ((inside >> bit) & 1) != 0, ((outside >> bit) & 1) != 0)
  }

  proof six_bits_make_a_digit(inside)
  proof six_bits_make_a_digit(outside)
}

inline fn select(selected: Mask, inside: Bool, outside: Bool) -> Mask {
  claim every lane in 0..lanes {
    is_on(result, lane) == if is_on(selected, lane) { inside } else { outside }
  }

  differing(all_if(outside), both(selected, all_if(inside != outside)))
}

// Gives a count to a lane that is at 0.
pub fn start_lane(edit counter: [Digit], lane: Lane, count: u16) {
  claim if count_in(old counter, lane) == 0 { count_in(counter, lane) == count }
  claim every each in 0..lanes {
    each == lane or count_in(counter, each) == count_in(old counter, each)
  }

  for bit in 0..count.bit_width() {
    invariant every each in 0..lanes {
      every other: Int {
        has_count_bit(counter, each, other)
          == (has_count_bit(old counter, each, other)
            or (each == lane and other < bit and has_bit(count, other)))
      }
    }

    set_count_bit(edit counter, lane, bit, u32((count >> bit) & 1))
  }

  proof if count_in(old counter, lane) == 0 {
    a_zero_count_has_no_bits(old counter, lane)
    bits_give_the_count(counter, lane, count)
  }

  prove every each in 0..lanes {
    each == lane or count_in(counter, each) == count_in(old counter, each)
  } by {
    same_bits_give_the_same_count(counter, old counter, each)
  }
}

inline fn set_count_bit(edit counter: [Digit], lane: Lane, bit: Size, value: u32) {
  proved require value <= 1
  claim every each in 0..lanes {
    every other: Int {
      has_count_bit(counter, each, other)
        == (has_count_bit(old counter, each, other)
          or (each == lane and other == bit and value == 1))
    }
  }

  edit mask = counter[bit / digit_bits][bit % digit_bits]
  mask[lane / 32] |= value << (lane % 32)
}

// Every lane's count. Each has to fit in 32 bits.
simd fn counts(counter: [Digit]) -> [u32; lanes] {
  claim every lane, count in result { count == count_in(counter, lane) }

  var totals = [u32(0); lanes]
  for bit in 0..counter.size * digit_bits {
    invariant every lane, total in totals {
      every other: Int {
        has_bit(total, other) == (other < bit and has_count_bit(counter, lane, other))
      }
    }

    mask = counter[bit / digit_bits][bit % digit_bits]
    if has_any(mask) { set_in_lanes(edit totals, mask, bit) }
  }

  prove every lane, count in totals { count == count_in(counter, lane) } by {
    bits_give_the_count(counter, lane, count)
  }

  totals
}

inline fn set_in_lanes(edit totals: [u32; lanes], mask: Mask, bit: Size) {
  claim every lane, total in totals {
    every other: Int {
      has_bit(total, other)
        == (has_bit((old totals)[lane], other) or (other == bit and is_on(mask, lane)))
    }
  }

  value = u32(1) << bit
  for i in 0..words {
    word = mask[i]
    for k in 0..32 {
      totals[i * 32 + k] |= if ((word >> k) & 1) != 0 { value } else { 0 }
    }
  }
}

// Counts how many masks have each lane, when most of them have none. The others are set aside
// without a branch, and added up later.
pub type Total {
  counter: List<Digit>,
  waiting: [Mask; 16] = [no_lanes; 16],
  waiting_count: Int where 0 <= it < 16 = 0,
}

pub spec fn Total.in_lane(self, lane: Int) -> Int {
  opaque

  count_in(@counter, lane) + @waiting[..@waiting_count].count(mask => is_on(mask, lane))
}

pub fn Total.new(most_masks: Size) -> Total {
  claim every lane in 0..lanes { result.in_lane(lane) == 0 }

  Total { counter: List.filled(digits_for(most_masks), zero) }
}

pub inline fn Total.add(edit self, mask: Mask) {
  claim every lane in 0..lanes {
    @in_lane(lane) == (old self).in_lane(lane) + Int(is_on(mask, lane))
  }

  @waiting[@waiting_count] = mask
  count = @waiting_count + Int(has_any(mask))
  if count < @waiting.size { @waiting_count = count } else { @add_waiting(count) }
}

simd fn Total.add_waiting(edit self, count: Size) {
  proved require count <= @waiting.size
  claim @waiting_count == 0 and every lane in 0..lanes {
    count_in(@counter, lane)
      == count_in(old @counter, lane) + @waiting[..count].count(mask => is_on(mask, lane))
  }

  simd512.enable()
  for done, mask in @waiting[..count] {
    invariant every lane in 0..lanes {
      count_in(@counter, lane)
        == count_in(old @counter, lane) + @waiting[..done].count(each => is_on(each, lane))
    }

    carry = increment_digit(edit @counter[0], mask)
    increment(edit @counter[1..], carry)
  }

  @waiting_count = 0
}

pub fn Total.finish(edit self) -> [u32; lanes] {
  claim every lane, count in result { count == (old self).in_lane(lane) }

  @add_waiting(@waiting_count)
  counts(@counter)
}
