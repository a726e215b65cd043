import ./lottery { Lotteries }
import ./made_up
import ./term { Term }

// Draws the lotteries `step` groups at a time.
fn expect_plain_orders(term: Term, seed: Int, numbers: [Int], step: Size) {
  options = made_up.packed(term).options
  var draws = Draws.new(options, seed, numbers), orders = Orders()
  var drawn = List.filled(lanes, List<OptionId>())
  for _ in 0..term.groups.size / step {
    draws.next_groups(step, edit orders)
    for k, order in orders { drawn[k].extend(order) }
  }

  for k, number in numbers {
    expect drawn[k].map(favorite => options.students[favorite])
      == Lotteries.new(term, seed).draw(number)
  }
}

test "every lane draws the plain order" (seed: Int, numbers: [Int; lanes]) {
  expect_plain_orders(made_up.crowded(seed), seed, numbers[..each(1, lanes)], each(1, 3))
}

fn two_groups(size: Int) -> Term {
  rows = List.filled_by(size, id => "h{id},High,,\nl{id},Low,,")
  made_up.written(["A,ART,1,,"], [rows.join("\n")])
}

test "a group may take several tiles" {
  size = each(tile_rows, tile_rows + 1, tile_rows + 2, 3 * tile_rows + 7)
  expect_plain_orders(two_groups(size), 1, [1, 2, Int.max_value()], 1)
}

test "a draw that the library rejects is rejected in a lane too" {
  // With this seed, the first draw of lottery 2 is 0.
  seed = Int.wrap(u64(0) -% u64(10) *% 0x9e37_79b9_7f4a_7c15)
  var rng = random.stream(seed, 2)
  expect rng.next() == 0
  expect_plain_orders(two_groups(7), seed, [1, 2, 3], each(1, 2))
}
