import ./lottery { Lotteries }
import ./made_up

type LaneCount = Int where 1 <= it <= lanes

fn expect_plain_weeks(term: Term, seed: Int, count: LaneCount) {
  (options, places, lotteries) =
    (made_up.packed(term).options, term.places(), Lotteries.new(term, seed))
  weeks = enroll(options, places, List.filled_by(count, k => lotteries.draw(k)))

  expect weeks.size == count
  for k, week in weeks {
    turns = plain.enroll(term, places, lotteries.draw(k))
    expect week.turns(term, options) == turns
    expect week.filling_turns(places.size) == plain.filling_turns(places, turns)
  }
}

test "every lane matches a plain run of its lottery" (seed: Int, count: LaneCount) {
  expect_plain_weeks(made_up.crowded(seed), seed, count)
}

test "there may be more sections than 16 bits can number" {
  expect_plain_weeks(made_up.with_many_sections(each(65_535, 65_540)), 1, 2)
}

test "the padding never runs out" {
  rows = List.filled_by(17_000, id => "s{id},Low,,A | B")
  expect_plain_weeks(made_up.written(["A,ART,9000,,", "B,BIO,7900,,"], [rows.join("\n")]), 1, 1)
}

test "a place that's taken in one lane is still free in another" {
  term = made_up.written(["A,ART,1,,", "B,BIO,1,,"], ["ann,Low,,A | B", "bo,Low,,A B"])
  options = made_up.packed(term).options
  weeks = enroll(options, term.places(), [[0, 1], [1, 0]])
  expect weeks[0].turns(term, options).map(turn => turn.sections) == [[0], []]
  expect weeks[1].turns(term, options).map(turn => turn.sections) == [[0, 1], []]
}

test "a term in which nobody lists a timetable" {
  term = made_up.written(["A,ART,1,,"], ["ann,Low,ART,"])
  options = made_up.packed(term).options
  weeks = enroll(options, term.places(), [[0]])
  expect weeks[0].turns(term, options) == [Turn { student: 0, choice: none, sections: [] }]
}
