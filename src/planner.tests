import ./made_up
import ./term { Raise, Term }

// Each step's sections and net gain, in one lottery. Every pair of sections is named.
fn steps_for(written: Term, count: Int) -> List<(Text, Int)> {
  var sections = copy written.sections
  for id in 0..sections.size {
    sections[id].partners = List.filled_by(id, other => u32(other))
  }

  var paired = Term.new(written.groups, written.courses, sections)
  for student in written.students { paired.add_student(student) }

  made = plan(Frozen.of(made_up.packed(paired)), Request { seed: 1, count: 1 }, count)
  made.steps.map(step => (step.sections.map(id => sections[id].name).join(" "), step.effect.gain()))
}

// Four trial sections of one course, and a student who needs each of these timetables.
fn trials(timetables: [Str]) -> Term {
  rows = List.filled_by(timetables.size, id => "s{id},Low,ART,{timetables[id]}")
  made_up.written(["A,ART,0,,9", "B,ART,0,,9", "C,ART,0,,9", "D,ART,0,,9"], [rows.join("\n")])
}

test "a pair has to gain more than twice what a single twin does" {
  expect steps_for(trials(["A B", "A B", "D"]), 3) == [("D", 1), ("A B", 2)]
  expect steps_for(trials(["A B", "A B", "A B", "D"]), 3) == [("A B", 3), ("D", 1)]
}

test "a pair counts as two, and is only tried while two remain" {
  wanted = trials(["A B", "A B", "A B", "D"])
  expect steps_for(wanted, 1) == [("D", 1)]
  expect steps_for(wanted, 2) == [("A B", 3)]
  expect steps_for(trials(["A B", "D"]), 2) == [("D", 1)]
}

test "other ties go by the order of the file" {
  expect steps_for(trials(["D", "B"]), 2) == [("B", 1), ("D", 1)]
  expect steps_for(trials(["B C", "D A"]), 2) == [("A D", 1)]
  expect steps_for(trials(["A D", "A C"]), 2) == [("A C", 1)]
}

test "a step is priced with the earlier ones open, and the plan ends when none gains" {
  expect steps_for(trials(["A", "A B", "A B C D"]), Int.max_value())
    == [("A", 1), ("B", 1), ("C D", 1)]
  expect steps_for(trials(["A B C"]), 9) == []
}

test "a step that displaces as many as it rescues isn't taken" {
  even = made_up.written(["A,ART,0,,1", "B,BIO,1,,0"], ["ann,High,ART,A B", "bo,Low,BIO,B"])
  expect steps_for(even, 2) == []
}

test "a section is chosen again, until its next twin would take it past the limit" {
  rows = List.filled_by(65_536, id => "s{id},Low,ART,A").join("\n")
  expect steps_for(made_up.written(["A,ART,0,,32767", "B,ART,0,,1"], [rows]), 9)
    == [("A", 32_767), ("A", 32_767)]
  expect steps_for(made_up.written(["A,ART,1,,32767", "B,ART,0,,1"], [rows]), 9) == [("A", 32_767)]
}

test "a trial's raise comes with its first twin, and counts toward the limit" {
  rows = List.filled_by(65_536, id => "s{id},Low,ART,A").join("\n")
  var raised = made_up.written(["A,ART,0,,32767", "B,ART,0,,1"], [rows])
  places = Raise(each(1, 999))
  raised.raise(places)
  expect steps_for(raised, 9) == [("A", 32_767 + places)]
}

test "each trial of a pair gets its raise" {
  rows = List.filled_by(5, id => "s{id},Low,ART,A B").join("\n")
  var raised = made_up.written(["A,ART,0,,1", "B,ART,0,,1"], [rows])
  raised.raise(2)
  expect steps_for(raised, 4) == [("A B", 3), ("A B", 1)]
}
