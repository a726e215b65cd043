// The results that are printed as CSV.
import csv
import ./chances { Outcomes }
import ./plain { Turn }
import ./roster { Roster }
import ./term { Term }

// One lottery's assignments, with a row for each turn.
pub fn assignments(term: Term, turns: [Turn]) -> Text {
  var sheet = csv.Writer.for_people(',', line_ending: :lf)
  sheet.write_row(["turn", "student", "group", "rank", "sections", "missing"])
  for at, turn in turns {
    student = term.students[turn.student]
    sheet.write_row([
      "{at + 1}",
      student.name,
      term.groups[student.group],
      if turn.choice is some(position) { "{student.timetables[position].rank}" } else { "" },
      turn.sections.map(id => term.sections[id].name).join(" "),
      term.missing(student, turn.choice).map(id => term.courses[id]).join(" "),
    ])
  }

  sheet.take_text()
}

// Every student's chances, each from 0 to 1.
pub fn students(roster: Roster, outcomes: [Outcomes]) -> Text {
  var sheet = csv.Writer.for_people(',', line_ending: :lf)
  sheet.write_row(["student", "group", "first_choice", "no_timetable", "misses_required"])
  for id, theirs in outcomes {
    sheet.write_row([
      roster.students.name(id),
      roster.groups[roster.students.groups[id]],
      fraction(theirs.first_choice, theirs.turns),
      fraction(theirs.no_timetable, theirs.turns),
      fraction(theirs.missed_required, theirs.turns),
    ])
  }

  sheet.take_text()
}

fn fraction(part: Int, whole: Int) -> Text { (F64(part) / F64(whole)).to_fixed(4) }
