import ./chances { Outcomes }
import ./lottery { Lotteries }
import ./made_up
import ./plain
import ./term { Pair, Student, StudentId, Term, Timetable }

// Up to two whole batches and part of a third.
type LotteryCount = Int where 1 <= it <= 35

test "the totals are those of plain runs, one after another" (seed: Int, count: LotteryCount) {
  term = made_up.crowded(seed)
  (roster, lotteries) = (Frozen.of(made_up.packed(term)), Lotteries.new(term, seed))
  var students = List.filled(term.students.size, Outcomes {})
  var sections = List.filled(term.sections.size, SectionTally {})
  var times_missed = List.filled(term.courses.size, 0)
  is_trial = term.sections.map(section => section.capacity == 0 and section.extra > 0)
  first_choices = term.students.map(student => {
    made_up.whole_list(student).first_where(each => not each.sections.any(id => is_trial[id]))?.rank
  })

  for number in 1..=count {
    var left = term.places()
    for at, turn in plain.enroll(term, term.places(), lotteries.draw(number)) {
      student = term.students[turn.student]
      courses = turn.sections.map(id => term.sections[id].course)
      missing = student.required.filter(course => not courses.has(course))
      for course in missing { times_missed[course] += 1 }

      edit outcomes = students[turn.student]
      outcomes.turns += 1
      if turn.choice is some(position)
          and first_choices[turn.student] == student.timetables[position].rank {
        outcomes.first_choice += 1
      }

      if turn.sections.is_empty() { outcomes.no_timetable += 1 }
      if not missing.is_empty() { outcomes.missed_required += 1 }

      for id in turn.sections {
        left[id] -= 1
        if left[id] == 0 {
          sections[id].times_filled += 1
          sections[id].turns_to_fill += at + 1
        }
      }
    }
  }

  tally = run(roster, Request { seed, count, round_batches: 2 })
  found = tally.chances
  expect tally.lotteries == count and tally.sections == sections
  expect found.students == students and found.times_missed == times_missed
}

test "there may be many groups, and more lotteries than 16 bits can count" {
  (groups, count) = each((37, 3), (2, 66_000))
  sections = made_up.written(["A,ART,1,,"], ["a,Low,,"]).sections
  var term = Term.new(List.filled_by(groups, id => "G{id}"), ["ART"], sections)
  for id in 0..groups {
    timetables: List<Timetable> = [Timetable { rank: 1, sections: [0] }]
    term.add_student(Student { name: "P{id}", group: u32(id), required: [], timetables })
  }

  students =
    run(Frozen.of(made_up.packed(term)), Request { seed: 1, count, threads: 3 }).chances.students
  expect students[0] == Outcomes { turns: count, first_choice: count }
  expect students[1..].all(theirs => theirs == Outcomes { turns: count, no_timetable: count })
}

test "five students who want two places each miss out three times in five" {
  term = made_up.written(
    ["A,ART,3,,"],
    [
      "a,Low,ART,A", "b,Low,ART,A", "c,Low,ART,A", "d,Low,ART,A", "e,Low,ART,A",
      "senior,High,ART,A",
    ],
  )
  roster = Frozen.of(made_up.packed(term))
  found = run(roster, Request { seed: 1, count: 5000 }).chances

  // Four standard deviations either side of 3,000.
  expect found.students[..5].all(student => 2860 < student.missed_required < 3140)
  expect found.groups == [
    Outcomes { turns: 5000, first_choice: 5000 },
    Outcomes { turns: 25_000, first_choice: 10_000, no_timetable: 15_000, missed_required: 15_000 },
  ]
}

test "a twin's gain is the drop in students who miss a required course" {
  term = made_up.written(
    ["A,ART,1,,1", "B,BIO,2,,2"],
    ["a,Low,ART,A B", "b,Low,ART,A B | A", "c,Low,BIO,B", "d,Low,BIO,A B | B", "e,Low,ART,A"],
  )
  (roster, lotteries) = (Frozen.of(made_up.packed(term)), Lotteries.new(term, 1))
  count = 32 * lanes + 7
  request = Request { seed: 1, count, try_twins: true, round_batches: 20 }
  for id, twin in run(roster, request).twins {
    gains = List.filled_by(count, done => {
      order = lotteries.draw(done + 1)
      count_missing(term, term.places(), order) - count_missing(term, term.places(u32(id)), order)
    })

    expect twin.gain() > 0 and twin.gain() == gains.sum()
    expect twin.gain_squares == gains.sum(gain => gain * gain)
  }
}

test "so is a pair's" {
  term = made_up.written(
    ["A,ART,1,,1", "B,BIO,1,,2", "C,CS,0,,1"],
    ["a,Low,ART,A B", "b,Low,ART,A C | A", "c,Low,BIO,B", "d,Low,BIO,A B | B", "e,Low,CS,A C"],
  )
  (roster, lotteries) = (Frozen.of(made_up.packed(term)), Lotteries.new(term, 1))
  request = Request {
    seed: 1,
    count: 40,
    try_twins: true,
    pairs: [Pair(0, 1), Pair(0, 2)],
    round_batches: 2,
  }

  with_pairs: List<List<u16>> = [[2, 3, 0], [2, 1, 1]]
  pairs = run(roster, request).pairs
  for at, places in with_pairs {
    gains = List.filled_by(40, done => {
      order = lotteries.draw(done + 1)
      count_missing(term, term.places(), order) - count_missing(term, places, order)
    })

    expect pairs[at].gain() > 0 and pairs[at].gain() == gains.sum()
    expect pairs[at].gain_squares == gains.sum(gain => gain * gain)
  }
}

fn count_missing(term: Term, places: [u16], order: [StudentId]) -> Int {
  plain.enroll(term, places, order)
    .count(turn => not term.missing(term.students[turn.student], turn.choice).is_empty())
}

// With more than one batch for each thread, so that workers are handed from one to another.
test "the totals don't depend on the threads or the rounds" (seed: Int) {
  term = made_up.crowded(seed)
  (roster, pairs) = (Frozen.of(made_up.packed(term)), made_up.some_pairs(term, seed))
  alone = Request { seed, count: 3 * lanes + 1, try_twins: true, pairs }
  expect run(roster, Request { ..alone, threads: 2, round_batches: 3 }) == run(roster, alone)
}

test "the rescued and the displaced are each added up over the lotteries" {
  term = made_up.written(
    ["A,ART,0,,1", "B,BIO,2,,0"],
    ["a,Low,ART,A B", "b,Low,BIO,B", "c,Low,,B", "d,Low,BIO,B"],
  )
  lotteries = Lotteries.new(term, 1)
  var expected = TwinTally {}
  for number in 1..=40 {
    // With the twin, `a` gets in if they're one of the first two, and then the third student
    // doesn't.
    order = lotteries.draw(number)
    if not order[..2].has(0) { continue }
    expected.rescued += 1
    if order[2] == 2 { expected.gain_squares += 1 } else { expected.displaced += 1 }
  }

  expect expected.rescued > expected.displaced > 0
  request = Request { seed: 1, count: 40, try_twins: true, threads: each(1, 3), round_batches: 2 }
  expect run(Frozen.of(made_up.packed(term)), request).twins == [expected, TwinTally {}]
}
