// Masks and counters with 512 lanes.
//
// A counter is bit-sliced: one mask has bit 0 of every lane's count, the next has bit 1, and so on.
// So changing the count in any set of lanes takes two vector operations for each bit.
import masks
import cpu/simd512

pub const lanes = 512
const words = lanes / 32
pub type Lane = Int where 0 <= it < lanes

pub type Mask = [u32; words]
pub const no_lanes: Mask = [0; words]
pub const all_lanes: Mask = [u32.max_value(); words]

pub inline fn both(a: Mask, b: Mask) -> Mask {
  var mask = no_lanes
  for i in 0..words { mask[i] = a[i] & b[i] }
  mask
}

pub inline fn either(a: Mask, b: Mask) -> Mask {
  var mask = no_lanes
  for i in 0..words { mask[i] = a[i] | b[i] }
  mask
}

pub inline fn differing(a: Mask, b: Mask) -> Mask {
  var mask = no_lanes
  for i in 0..words { mask[i] = a[i] ^ b[i] }
  mask
}

pub inline fn all_if(condition: Bool) -> Mask {
  var mask = no_lanes
  for i in 0..words { mask[i] = u32.wrap(-Int(condition)) }
  mask
}

pub inline fn has_any(mask: Mask) -> Bool { masks.bitmask_x16(i => mask[i] != 0) != 0 }
pub inline fn has(mask: Mask, lane: Lane) -> Bool { ((mask[lane / 32] >> (lane % 32)) & 1) != 0 }
pub inline fn include(edit mask: Mask, lane: Lane) { mask[lane / 32] |= u32(1) << (lane % 32) }

// A counter is a list of digits in base 64, lowest first. One is enough for most classes.
const digit_bits = 6
pub type Digit = [Mask; digit_bits]
pub const zero: Digit = [no_lanes; digit_bits]

pub fn digits_for(largest: Size) -> Size { max(1, largest.bit_width().ceil_div(digit_bits)) }

// Adds 1 in these lanes, and returns the lanes that carry.
pub inline fn increment_digit(edit digit: Digit, selected: Mask) -> Mask {
  var carry = selected
  for bit in 0..digit_bits {
    before = digit[bit]
    digit[bit] = differing(before, carry)
    carry = both(carry, before)
  }

  carry
}

// Adds 1 in these lanes. The counter has to have room.
pub inline fn increment(edit counter: [Digit], selected: Mask) {
  var carry = selected, at: Size = 0
  while has_any(carry) {
    carry = increment_digit(edit counter[at], carry)
    at += 1
  }
}

// Subtracts 1 in the lanes of `borrow`, which becomes the lanes that borrow from the next digit.
// Returns all the lanes in which this digit is then above 0.
pub inline fn decrement_digit(edit digit: Digit, edit borrow: Mask) -> Mask {
  var above_zero = no_lanes
  for bit in 0..digit_bits {
    after = differing(digit[bit], borrow)
    digit[bit] = after
    borrow = both(borrow, after)
    above_zero = either(above_zero, after)
  }

  above_zero
}

// Subtracts 1 in these lanes, which have to be above 0. Returns all the lanes that are still
// above 0.
pub inline fn decrement(edit counter: [Digit], selected: Mask) -> Mask {
  var borrow = copy selected, above_zero = no_lanes
  for edit digit in counter {
    above_zero = either(above_zero, decrement_digit(edit digit, edit borrow))
  }

  above_zero
}

// Sets the digit to how many of the listed masks lack each lane, which has to be less than 64.
// Returns the lanes in which that's above 0.
pub inline fn count_absences(edit digit: Digit, all: [Mask], listed: [u32]) -> Mask {
  var total = [[u32(0); words]; digit_bits], above_zero = no_lanes
  for at in listed {
    _ = increment_digit(edit total, differing(all[at], all_lanes))
  }

  for bit in 0..digit_bits {
    for i in 0..words { digit[bit][i] = total[bit][i] }
    above_zero = either(above_zero, total[bit])
  }

  above_zero
}

// Gives a count to a lane that is at 0.
pub fn start_lane(edit counter: [Digit], lane: Lane, count: u16) {
  for bit in 0..count.bit_width() {
    counter[bit / digit_bits][bit % digit_bits][lane / 32] |= u32((count >> bit) & 1) << (lane % 32)
  }
}

// Every lane's count. Each has to fit in 32 bits.
simd fn counts(counter: [Digit]) -> [u32; lanes] {
  var totals = [u32(0); lanes]
  for at, digit in counter {
    for bit in 0..digit_bits {
      if not has_any(digit[bit]) { continue }
      value = u32(1) << (at * digit_bits + bit)
      for i in 0..words {
        word = digit[bit][i]
        for k in 0..32 {
          totals[i * 32 + k] |= if ((word >> k) & 1) != 0 { value } else { 0 }
        }
      }
    }
  }

  totals
}

// Counts how many masks have each lane, when most of them have none. The others are set aside
// without a branch, and added up later.
pub type Total {
  counter: List<Digit>,
  waiting: [Mask; 16] = [no_lanes; 16],
  waiting_count: Int where 0 <= it < 16 = 0,
}

pub fn Total.new(most_masks: Size) -> Total {
  Total { counter: List.filled(digits_for(most_masks), zero) }
}

pub inline fn Total.add(edit self, mask: Mask) {
  @waiting[@waiting_count] = mask
  count = @waiting_count + Int(has_any(mask))
  if count < @waiting.size { @waiting_count = count } else { @add_waiting(count) }
}

simd fn Total.add_waiting(edit self, count: Size) {
  simd512.enable()
  for mask in @waiting[..count] {
    carry = increment_digit(edit @counter[0], mask)
    increment(edit @counter[1..], carry)
  }

  @waiting_count = 0
}

pub fn Total.finish(edit self) -> [u32; lanes] {
  @add_waiting(@waiting_count)
  counts(@counter)
}
