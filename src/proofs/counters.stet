// Why a bit-sliced counter counts in each lane.
part of counters

// What the mask adds to the lane's digit, as this bit of it.
spec fn worth(mask: Mask, lane: Int, bit: Int) -> Int {
  if is_on(mask, lane) { [1, 2, 4, 8, 16, 32, 64].get(bit) else 0 } else { 0 }
}

spec fn low_bits(digit: Digit, lane: Int, count: Int) -> Int {
  Int(count > 0 and is_on(digit[0], lane))
    + 2 * Int(count > 1 and is_on(digit[1], lane))
    + 4 * Int(count > 2 and is_on(digit[2], lane))
    + 8 * Int(count > 3 and is_on(digit[3], lane))
    + 16 * Int(count > 4 and is_on(digit[4], lane))
    + 32 * Int(count > 5 and is_on(digit[5], lane))
}

// The number whose lowest digits are these, and whose other digits make `high`.
spec fn topped_by(low: [Digit], lane: Int, high: Int) -> Int {
  claim (result < 0) == (high < 0) and if high > 0 { result > 0 }

  last = low.last() else return high
  topped_by(low[..low.size - 1], lane, digit_in(last, lane) + 64 * high)
}

proof fn digits_join(counter: [Digit], at: Int) {
  require 0 <= at <= counter.size
  claim every lane in 0..lanes {
    topped_by(counter[..at], lane, count_in(counter[at..], lane)) == count_in(counter, lane)
  }

  if at > 0 { digits_join(counter, at - 1) }
}

spec fn has_count_bit(counter: [Digit], lane: Int, bit: Int) -> Bool {
  opaque

  0 <= bit < counter.size * digit_bits and is_on(counter[bit / digit_bits][bit % digit_bits], lane)
}

proof fn bits_go_by_digits(counter: [Digit], lane: Int) {
  require counter.size > 0
  claim every bit in 0..digit_bits {
    is_on(counter[0][bit], lane) == has_count_bit(counter, lane, bit)
  }

  claim every bit in 0..counter.size * digit_bits + 64 {
    has_count_bit(counter[1..], lane, bit) == has_count_bit(counter, lane, bit + digit_bits)
  }
}

proof fn six_bits_make_a_digit(count: u64) {
  claim count % 64
    == Int(has_bit(count, 0))
      + 2 * Int(has_bit(count, 1))
      + 4 * Int(has_bit(count, 2))
      + 8 * Int(has_bit(count, 3))
      + 16 * Int(has_bit(count, 4))
      + 32 * Int(has_bit(count, 5))
}

proof fn bits_give_the_count(counter: [Digit], lane: Int, count: u64) {
  require every bit in 0..counter.size * digit_bits + 64 {
    has_count_bit(counter, lane, bit) == has_bit(count, bit)
  }

  claim count_in(counter, lane) == count

  if counter.is_empty() {
    prove count == 0 or has_bit(count, count.trailing_zeros())
    return
  }

  bits_give_the_count(counter[1..], lane, count >> digit_bits)
  six_bits_make_a_digit(count)
  prove digit_in(counter[0], lane) == count % 64
}

proof fn a_zero_count_has_no_bits(counter: [Digit], lane: Int) {
  require count_in(counter, lane) == 0
  claim every digit in counter {
    every mask in digit { not is_on(mask, lane) }
  }

  if counter.size > 0 { a_zero_count_has_no_bits(counter[1..], lane) }
}

proof fn same_bits_give_the_same_count(a: [Digit], b: [Digit], lane: Int) {
  require a.size == b.size,
    every bit in 0..a.size * digit_bits {
      has_count_bit(a, lane, bit) == has_count_bit(b, lane, bit)
    }

  claim count_in(a, lane) == count_in(b, lane)

  if a.is_empty() { return }
  bits_go_by_digits(a, lane)
  same_bits_give_the_same_count(a[1..], b[1..], lane)
}
