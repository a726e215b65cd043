import ./made_up

test "everybody has one turn, and the groups go in order" (seed: Int, number: Int) {
  term = made_up.crowded(seed)
  order = Lotteries.new(term, seed).draw(number)
  expect order.sorted() == List.filled_by(term.students.size, id => u32(id))
  expect order.map(id => term.students[id].group).is_sorted()
}

test "every order within the groups is about as likely as any other" {
  term = made_up.written(["A,ART,1,,"], ["a,Low,,", "b,High,,", "c,Low,,", "d,Low,,", "e,High,,"])
  lotteries = Lotteries.new(term, 1)
  var times_drawn = Map<List<StudentId>, Int>()
  for number in 1..=12_000 { times_drawn.increment(lotteries.draw(number)) }

  expect times_drawn.size == 2 * 6
  expect times_drawn.values().all(count => 880 < count < 1120)  // Four standard deviations.
}

test "the seed and the number settle the order" {
  rows = List.filled_by(20, id => "s{id},Low,,")
  term = made_up.written(["A,ART,1,,"], [rows.join("\n")])
  order = Lotteries.new(term, 1).draw(2)
  expect order == Lotteries.new(term, 1).draw(2)
  expect order != Lotteries.new(term, 1).draw(3)
  expect order != Lotteries.new(term, 2).draw(2)
}
