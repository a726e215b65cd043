// Runs sixteen lotteries side by side, one in each vector lane.
//
// At each turn every lane has a different student, so the lanes gather their own students'
// sections. A section has a count of places for each lane, and a mask of the lanes in which it is
// full.
import masks
import cpu/simd
import ./options { OptionId, Options }
import ./plain { Turn }
import ./term { StudentId, Term }

pub const lanes = 16
type Row = [u32; lanes]

// What one lottery came to.
pub data Week {
  order: List<StudentId>,
  chosen: List<OptionId>,  // For each turn.
  filled_at: List<Size?>,  // For each section, the turn that took its last place.
}

type Seats {
  left: List<Row>,
  full: List<u32>,               // Bit k is set if the section has no places left in lane k.
  filled_at: List<List<Size?>>,  // For each lane, as in a Week.
}

fn Seats.new(places: [u16]) -> Seats {
  var left = places.map(count => [u32(count); lanes])
  var full = places.map(count => if count == 0 { u32.max_value() } else { 0 })

  // The padding acts as one more section. It can't fill, since a u32 can number all the slots.
  left.push([u32.max_value(); lanes])
  full.push(0)
  Seats { left, full, filled_at: List.filled(lanes, List<Size?>.filled(places.size, none)) }
}

// The lotteries in batch `index`, when those numbered 1 to `count` are shared out among batches.
pub fn numbers(index: Int, count: Int) -> List<Int> {
  done = index * lanes
  List.filled_by(min(lanes, count - done), k => done + k + 1)
}

// Returns a week for each order. `places` is what each section has as the week begins.
pub fn enroll(options: Options, places: [u16], take orders: List<List<StudentId>>) -> List<Week> {
  require 1 <= orders.size <= lanes

  // Spare lanes repeat the last lottery.
  var turns = List.filled(options.students.size, [u32(0); lanes])
  for k in 0..lanes {
    for turn, student in orders[min(k, orders.size - 1)] {
      turns[turn][k] = options.favorites[student]
    }
  }

  var seats = Seats.new(places)
  take_turns(options, edit seats, edit turns)

  var weeks = List<Week>()
  for k, order in take orders {
    weeks.push(Week { order, chosen: turns.map(row => row[k]), filled_at: seats.filled_at[k] })
  }

  weeks
}

// Each row of `turns` starts as its students' best options, and ends as the ones that they got.
simd fn take_turns(options: Options, edit seats: Seats, edit turns: [Row]) {
  simd.enable_gathers()
  for turn in 0..turns.size {
    turns[turn] = match options.layout.fixed_width() {
      5 => first_open<5>(options, seats.full, turns[turn])
      7 => first_open<7>(options, seats.full, turns[turn])
      else => first_open<0>(options, seats.full, turns[turn])
    }

    // The lanes write to different sections, so this part goes a lane at a time.
    for k, option in turns[turn][..] {
      options.each_section(option, section => {
        seats.left[section][k] -= 1
        if seats.left[section][k] == 0 {
          seats.full[section] |= u32(1) << k
          seats.filled_at[k][section] = turn
        }
      })
    }
  }
}

// Moves each lane down its student's list until it's at an option with no full section.
inline fn first_open<n>(options: Options, full: [u32], best: Row) -> Row {
  (layout, words) = (options.layout, options.words[..])
  var option = best
  loop {
    var closed = [u32(0); lanes]
    for slot in 0..layout.slots<n>() {
      for k in 0..lanes {
        closed[k] |= full[layout.section<n>(layout.row<n>(words, option[k]), slot)]
      }
    }

    for k in 0..lanes { closed[k] = (closed[k] >> k) & 1 }
    if masks.bitmask_x16(k => closed[k] != 0) == 0 { return option }
    for k in 0..lanes {
      if closed[k] != 0 { option[k] = options.after(option[k]) }
    }
  }
}

// The week in the form that a plain run gives.
pub fn Week.turns(self, term: Term, options: Options) -> List<Turn> {
  List.filled_by(@order.size, at => {
    student = @order[at]
    choice = options.choice(student, @chosen[at])
    Turn { student, choice, sections: term.students[student].sections(choice) }
  })
}
