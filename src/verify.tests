import ./made_up

test "a wrong choice or filling turn is noticed" {
  term = made_up.written(["A,ART,1,,", "B,BIO,9,,"], ["ann,High,,A", "bo,Low,,A | B"])
  options = made_up.packed(term).options
  var week = copy batch.enroll(options, term.places(), [[0, 1]])[0]
  turns = plain.enroll(term, term.places(), [0, 1])
  expect matches_plain_run(term, options, turns, week)

  if each(true, false) { week.chosen[1] += 1 } else { week.fills[0].turn = 1 }
  expect not matches_plain_run(term, options, turns, week)
}

fn with_bo(row: Str) -> Term {
  made_up.written(["A,ART,9,,", "B,BIO,9,,", "C,BIO,9,,"], ["ann,High,,A", row])
}

// Everybody gets their first choice here, so most of these would change no lottery.
test "whatever packing drops or changes is noticed" {
  term = with_bo("bo,Low,BIO,A B | A C | A")
  mispacked = with_bo(
    each(
      "bo,Low,BIO,B | A C | A",
      "bo,Low,BIO,A B | A B | A",
      "bo,Low,BIO,A B | A C",
      "bo,Low,BIO,A B | A | A C",
      "bo,Low,BIO,A B | A C | A | B",
      "bo,Low,ART,A B | A C | A",
      "bo,High,BIO,A B | A C | A",
      "cy,Low,BIO,A B | A C | A",
    )
  )
  expect run(Lotteries.new(term, 1), made_up.packed(mispacked), 1) fails :student("bo")
}

test "a lost student is noticed" {
  term = with_bo("bo,Low,,A")
  expect run(Lotteries.new(term, 1), made_up.packed(with_bo("")), 1) fails :catalog
}

test "the plain runs don't go by the packed table" {
  sections: [Str] = ["A,ART,0,,", "B,BIO,9,,"]
  term = made_up.written(sections, ["ann,Low,,A B"])
  mispacked = made_up.packed(made_up.written(sections, ["ann,Low,,B"]))
  expect check_lotteries(Lotteries.new(term, 1), mispacked, 20) fails :lottery(1)
}

test "a term that's packed rightly passes" (seed: Int) {
  term = made_up.crowded(seed)
  expect run(Lotteries.new(term, seed), made_up.packed(term), 3) succeeds
}

test "a wrong or a missing effect is noticed" {
  term = made_up.written(["A,ART,0,,1", "B,BIO,1,,0"], ["ann,High,ART,A B", "bo,Low,BIO,B"])
  turns = plain.enroll(term, term.places(), [0, 1])
  right = TwinEffect { section: 0, effect: Effect { rescued: 1, displaced: 1 } }
  expect check_twin(term, turns, [right], 0, 7) succeeds

  wrong = each(
    TwinEffect { ..right, effect: Effect { ..right.effect, rescued: 2 } },
    TwinEffect { ..right, effect: Effect { ..right.effect, displaced: 0 } },
    TwinEffect { ..right, section: 1 },
  )
  expect check_twin(term, turns, [wrong], 0, 7) fails :twin("A", 7)
}

test "a twin that the reruns leave out comes up in its turn" {
  students: [Str] = ["ann,Low,CS,C"]
  term = made_up.written(["A,ART,1,,", "B,BIO,1,,", "C,CS,0,,1"], students)
  without = made_up.packed(made_up.written(["A,ART,1,,", "B,BIO,1,,", "C,CS,0,,0"], students))
  expect check_lotteries(Lotteries.new(term, 1), without, 20) fails :twin("C", 17)
}
