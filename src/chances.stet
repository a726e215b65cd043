// Turns a tally of options into what they meant for each student, group and required course.
import ./roster { Roster }

// How the turns of a student, or of a whole group, came out over all the lotteries.
pub data Outcomes {
  turns: Int = 0,
  first_choice: Int = 0,
  no_timetable: Int = 0,
  missed_required: Int = 0,
}

pub data Chances {
  students: List<Outcomes>,
  groups: List<Outcomes>,
  times_missed: List<Int>,  // For each course, by the students who require it.
}

pub fn Chances.new(roster: Roster) -> Chances {
  Chances {
    students: List.filled(roster.students.count(), Outcomes {}),
    groups: List.filled(roster.groups.size, Outcomes {}),
    times_missed: List.filled(roster.courses.size, 0),
  }
}

// How many turns left their student without a required course.
pub fn Chances.missed_required(self) -> Int { @groups.sum(group => group.missed_required) }

// Adds some lotteries, given how often each fallback was chosen in them.
pub fn Chances.add(edit self, roster: Roster, lotteries: Int, times_chosen: [u16]) {
  options = roster.options
  for id in 0..u32(roster.students.count()) {
    var outcomes = Outcomes { turns: lotteries }, unaccounted = lotteries
    timetables = options.timetable_count(id)
    for position in reverse 0..=timetables {
      option = options.listed(id, position)
      times = if position == 0 { unaccounted } else { times_chosen[option] }
      unaccounted -= times
      if position == timetables {
        outcomes.no_timetable = times
      } else if roster.students.first_choices[id] == position {
        outcomes.first_choice = times
      }

      if times > 0 and options.misses_required(option) {
        outcomes.missed_required += times
        roster.each_missing(id, option, course => { @times_missed[course] += times })
      }
    }

    @students[id].add(outcomes)
    @groups[roster.students.groups[id]].add(outcomes)
  }
}

fn Outcomes.add(edit self, other: Outcomes) {
  @turns += other.turns
  @first_choice += other.first_choice
  @no_timetable += other.no_timetable
  @missed_required += other.missed_required
}
