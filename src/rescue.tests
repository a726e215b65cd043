import ./lottery { Lotteries }
import ./made_up
import ./plain
import ./term { Capacity, Student, StudentId, Term, Timetable, max_places_in_file }

fn in_lanes(
  term: Term,
  order: List<StudentId>,
  lanes_per_pass: Int = lanes - 1,
) -> List<TwinEffect> {
  options = made_up.packed(term).options
  favorites = order.map(id => options.favorites[id])
  weeks = batch.enroll(options, term.places(), [order])
  var reruns = Reruns.new(term.sections, options)
  reruns.lanes_per_pass = lanes_per_pass
  reruns.effects(options, favorites, weeks[0].fills)
    .filter(twin => twin.effect != Effect {})
    .sorted_by(twin => twin.section)
}

// Runs the whole week plainly for every section, with no shortcuts.
fn plainly(term: Term, order: [StudentId]) -> List<TwinEffect> {
  plainly_for(term, order, List.filled_by(term.sections.size, id => u32(id)))
}

fn plainly_for(term: Term, order: [StudentId], sections: [SectionId]) -> List<TwinEffect> {
  before = who_misses(term, order, none)
  var found = List<TwinEffect>()
  for section in sections {
    effect = compare(before, who_misses(term, order, section))
    if effect != Effect {} { found.push(TwinEffect { section, effect }) }
  }

  found
}

// Each list says, for each turn, whether its student misses a required course.
fn compare(before: [Bool], after: [Bool]) -> Effect {
  var effect = Effect {}
  for turn, misses in after {
    if before[turn] and not misses { effect.rescued += 1 }
    if misses and not before[turn] { effect.displaced += 1 }
  }

  effect
}

fn who_misses(term: Term, order: [StudentId], added: SectionId?) -> List<Bool> {
  plain.enroll(term, term.places(added), order).map(turn => {
    courses = turn.sections.map(id => term.sections[id].course)
    term.students[turn.student].required.any(course => not courses.has(course))
  })
}

test "the lanes match a plain run with each section added" (seed: Int) {
  term = made_up.crowded(seed)
  order = Lotteries.new(term, seed).draw(1)
  expected = plainly(term, order)
  expect in_lanes(term, order) == expected
  expect in_lanes(term, order, lanes_per_pass: 3) == expected
}

test "the same, with classes whose counts take several digits" (seed: Int) {
  term = made_up.with_lectures(seed)
  order = Lotteries.new(term, seed).draw(1)
  expected = plainly(term, order)
  expect in_lanes(term, order) == expected
  expect in_lanes(term, order, lanes_per_pass: 3) == expected
}

test "there may be more sections than 16 bits can number" {
  count = 65_540
  term = made_up.with_many_sections(count)
  order = Lotteries.new(term, 1).draw(1)
  expect in_lanes(term, order) == plainly_for(term, order, made_up.outer_sections(count))
}

test "a twin may rescue thousands, after a long stretch in which nothing is full" {
  rows = List.filled_by(15_000, id => "s{id},Low,ART,A")
  term = made_up.written(["A,ART,10000,,4500"], [rows.join("\n")])
  expect in_lanes(term, Lotteries.new(term, 1).draw(1))
    == [TwinEffect { section: 0, effect: Effect { rescued: 4500 } }]
}

test "an added section can rescue one student and displace another" {
  term = made_up.written(["A,ART,0,,1", "B,BIO,1,,0"], ["ann,High,ART,A B", "bo,Low,BIO,B"])
  expect in_lanes(term, [0, 1])
    == [TwinEffect { section: 0, effect: Effect { rescued: 1, displaced: 1 } }]
}

test "an added elective can rescue a student who never listed it" {
  term = made_up.written(["A,ART,0,,1", "B,BIO,1,,0"], ["ann,High,,A | B", "bo,Low,BIO,B"])
  expect in_lanes(term, [0, 1]) == [TwinEffect { section: 0, effect: Effect { rescued: 1 } }]
}

test "one added section can't open a timetable that has two full ones" {
  term = made_up.written(["A,ART,0,,1", "B,BIO,0,,1"], ["ann,High,ART,A B"])
  expect in_lanes(term, [0]) == []
}

test "there may be more candidates than lanes" {
  count = each(lanes - 1, lanes, lanes + 1, 2 * lanes + 5)
  sections = List.filled_by(count, id => "S{id},ART,1,,{1 + id % 3}")
  students = List.filled_by(3 * count, id => "p{id},Low,ART,S{id / 3}")
  term = made_up.written([sections.join("\n")], [students.join("\n")])
  expect in_lanes(term, Lotteries.new(term, 1).draw(1)) == List.filled_by(count, id => TwinEffect {
    section: u32(id),
    effect: Effect { rescued: min(1 + id % 3, 2) },
  })
}

// The proofs leave open whether the ledger's scratch lists are long enough, and this fills them.
test "one student may take a different option in every lane, all with the same section" {
  (hall, width) = (each(1, 2, 64), each(2, 7, 9))
  halls = List.filled_by(width - 1, id => "H{id}")
  sections =
    List.filled_by(lanes - 1, id => "S{id},ART,0,,1") + halls.map(name => "{name},BIO,{hall},,0")
  list = List.filled_by(lanes - 1, id => "S{id} {halls.join(" ")}") + [halls.join(" ")]
  term = made_up.written([sections.join("\n")], ["ann,High,ART,{list.join("|")}", "bo,Low,BIO,H0"])
  expect in_lanes(term, [0, 1]) == List.filled_by(lanes - 1, id => TwinEffect {
    section: u32(id),
    effect: Effect { rescued: 1 },
  })
}

test "a section and its twin may both have the most places allowed" {
  rows = List.filled_by(max_places_in_file + 3, id => "s{id},Low,ART,A")
  term = made_up.written(["A,ART,{max_places_in_file},,{max_places_in_file}"], [rows.join("\n")])
  expect in_lanes(term, List.filled_by(rows.size, id => u32(id)))
    == [TwinEffect { section: 0, effect: Effect { rescued: 3 } }]
}

test "a section that has grown gets one more twin, unless that would take it past the limit" {
  (capacity, rescued) = each((32_768, 4), (65_530, 4), (65_531, 0), (65_534, 0))
  hall = Section { name: "A", course: 0, capacity: Capacity(capacity), extra: 4, meetings: [] }
  trial = Section { ..hall, name: "T", capacity: 0 }
  var term = Term.new(["All"], ["ART"], [hall, trial])
  timetables: List<Timetable> = [Timetable { rank: 1, sections: [0] }]
  for id in 0..capacity + 5 {
    term.add_student(Student { name: "s{id}", group: 0, required: [0], timetables })
  }

  // The trial has the first pass, so the hall's starts from the places that lane 0 had left.
  effects = in_lanes(term, List.filled_by(capacity + 5, id => u32(id)), lanes_per_pass: 1)
  expect effects.sum(twin => twin.effect.rescued) == rescued
}

fn pairs_in_lanes(
  term: Term,
  order: [StudentId],
  pairs: [Pair],
  lanes_per_pass: Int = lanes - 1,
) -> List<Effect> {
  options = made_up.packed(term).options
  var reruns = Reruns.new(term.sections, options, pairs)
  reruns.lanes_per_pass = lanes_per_pass
  reruns.pair_effects(options, order.map(id => options.favorites[id]))
}

test "the lanes match a plain run with each pair added" (seed: Int, has_lectures: Bool) {
  term = if has_lectures { made_up.with_lectures(seed) } else { made_up.crowded(seed) }
  (order, pairs) = (Lotteries.new(term, seed).draw(1), made_up.some_pairs(term, seed))
  before = who_misses(term, order, none)
  expected = pairs.map(pair => {
    var with_one = copy term
    if term.sections[pair.earlier].extra > 0 { with_one.add_twins([pair.earlier]) }
    compare(before, who_misses(with_one, order, pair.later))
  })

  expect pairs_in_lanes(term, order, pairs) == expected
  expect pairs_in_lanes(term, order, pairs, lanes_per_pass: 3) == expected
}

test "a pair opens a timetable that has two full sections, in every lane and beyond" {
  count = each(lanes - 1, lanes, 2 * lanes + 5)
  labs = List.filled_by(count, id => "S{id},LAB,0,,{1 + id % 3}")
  students = List.filled_by(3 * count, id => "p{id},Low,ART LAB,HALL S{id / 3}")
  term = made_up.written(["HALL,ART,0,,2", labs.join("\n")], [students.join("\n")])
  pairs = List.filled_by(count, id => Pair(0, u32(id + 1)))
  expect pairs_in_lanes(term, Lotteries.new(term, 1).draw(1), pairs)
    == List.filled_by(count, id => Effect { rescued: min(1 + id % 3, 2) })
}

test "a pair's section may need one more digit with its twin than without it" {
  places = each(32, 2048, max_places_in_file)
  rows = List.filled_by(2 * places + 1, id => "s{id},Low,ART,A B")
  term = made_up.written(["A,ART,{places},,", "B,BIO,{places},,"], [rows.join("\n")])
  expect pairs_in_lanes(term, List.filled_by(rows.size, id => u32(id)), [Pair(0, 1)])
    == [Effect { rescued: places }]
}
