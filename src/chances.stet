// Turns a tally of options into what they meant for each student, group and required course.
import ./options { Options }
import ./term { Term }

// How the turns of a student, or of a whole group, came out over all the lotteries.
pub data Outcomes {
  turns: Int = 0,
  first_choice: Int = 0,
  no_timetable: Int = 0,
  missed_required: Int = 0,
}

pub data Chances {
  students: List<Outcomes>,
  groups: List<Outcomes>,
  times_missed: List<Int>,  // For each course, by the students who require it.
}

pub fn Chances.new(term: Term) -> Chances {
  Chances {
    students: List.filled(term.students.size, Outcomes {}),
    groups: List.filled(term.groups.size, Outcomes {}),
    times_missed: List.filled(term.courses.size, 0),
  }
}

// Adds some lotteries, given how often each fallback was chosen in them.
pub fn Chances.add(edit self, term: Term, options: Options, lotteries: Int, times_chosen: [u16]) {
  for id, student in term.students {
    var unaccounted = lotteries
    for position in reverse 0..=student.timetables.size {
      option = options.listed(u32(id), position)
      times = if position == 0 { unaccounted } else { times_chosen[option] }
      unaccounted -= times
      choice = options.choice(u32(id), option)
      missing = term.missing(student, choice)
      outcomes = Outcomes {
        turns: times,
        first_choice: times * Int(choice is some(at) and student.timetables[at].rank == 1),
        no_timetable: times * Int(choice is none),
        missed_required: times * Int(not missing.is_empty()),
      }

      @students[id].add(outcomes)
      @groups[student.group].add(outcomes)
      for course in missing { @times_missed[course] += times }
    }
  }
}

fn Outcomes.add(edit self, other: Outcomes) {
  @turns += other.turns
  @first_choice += other.first_choice
  @no_timetable += other.no_timetable
  @missed_required += other.missed_required
}
