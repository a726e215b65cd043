// One enrollment week, a student at a time. The vector code has to match this.
import ./model { Model }
import ./term { Choice, SectionId, StudentId, Term, Timetable, can_attend }

pub data Turn { student: StudentId, choice: Choice, sections: List<SectionId> }

// How many places in the section these turns took.
spec fn taken(turns: [Turn], section: Int) -> Int {
  turns.count(turn => turn.sections.any(id => id == section))
}

spec fn is_open(timetable: Timetable, places: [u16], earlier: [Turn]) -> Bool {
  every id in timetable.sections { id < places.size and taken(earlier, id) < places[id] }
}

// The turn has the first of the timetables that `earlier` left open, or nothing if it left none.
spec fn is_best(turn: Turn, listed: [Timetable], places: [u16], earlier: [Turn]) -> Bool {
  if turn.choice is some(position) {
    position < listed.size
      and turn.sections == listed[position].sections
      and is_open(listed[position], places, earlier)
      and every better in 0..position { not is_open(listed[better], places, earlier) }
  } else {
    turn.sections.is_empty()
      and every timetable in listed { not is_open(timetable, places, earlier) }
  }
}

pub spec fn model_of(term: Term, places: [u16], order: [StudentId]) -> Model {
  Model { places, wishes: order.map(id => term.students.get(id)?.timetables else []) }
}

// `places` is what each section has as the week begins.
pub fn enroll(term: Term, places: [u16], order: [StudentId]) -> List<Turn> {
  spec week = model_of(term, places, order)
  require places.size == term.sections.size
  require every id in order { id < term.students.size }
  claim result.size == order.size
  claim every id, limit in places { taken(result, id) <= limit }
  claim every turn in result { can_attend(term.sections, turn.sections) }
  claim every at, turn in result {
    turn.student == order[at]
      and is_best(turn, term.students[order[at]].timetables, places, result[..at])
  }

  claim every at, turn in result {
    turn.sections == week.given(at) and (turn.choice else week.wishes[at].size) == week.choice(at)
  }

  var left = copy places, turns = List<Turn>()
  for done, student in order {
    invariant turns.size == done and left.size == places.size
    invariant every id, limit in places { left[id] + taken(turns, id) == limit }

    invariant every id, count in left { count == week.left(done, id) }

    listed = term.students[student].timetables
    var turn = Turn { student, choice: none, sections: [] }
    if listed.find_where(timetable => timetable.sections.all(id => left[id] > 0))
        is some(position) {
      turn = Turn { student, choice: position, sections: listed[position].sections }
    }

    proof model.gets_the_best_that_is_open(week, done)
    prove every timetable in listed {
      week.is_open(done, timetable.sections) == timetable.sections.all(id => left[id] > 0)
    }

    // The same timetables are open, so the first of them is the model's choice.
    prove (turn.choice else listed.size) == week.choice(done)
    take_places(edit left, turn.sections)
    turns.push(turn)
  }

  turns
}

fn take_places(edit left: [u16], sections: [SectionId]) {
  proved require every j in 0..sections.size {
    every i in 0..j { sections[i] != sections[j] }
  }

  claim every section in 0..left.size {
    left[section] + Int(sections.any(id => id == section)) == (old left)[section]
  }

  for id in sections { left[id] -= 1 }
}

// For each section, the turn that took its last place, counted from 0.
pub fn filling_turns(places: [u16], turns: [Turn]) -> List<Size?> {
  var enrolled = List.filled(places.size, 0)
  var filled_at: List<Size?> = List.filled(places.size, none)
  for at, turn in turns {
    for id in turn.sections {
      enrolled[id] += 1
      if enrolled[id] == places[id] { filled_at[id] = at }
    }
  }

  filled_at
}
