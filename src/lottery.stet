// The order in which students choose: group by group, and at random within each group.
import random
import ./term { StudentId, Term }

// The students of each group, with the highest priority first.
pub type Pools = List<List<StudentId>>

pub spec fn are_pools_of(term: Term, pools: Pools) -> Bool {
  (every group, pool in pools {
    every id in pool { id < term.students.size and term.students[id].group == group }
  })
    and every id, student in term.students {
      student.group < pools.size and pools[student.group].count(each => each == id) == 1
    }
}

pub type Lotteries { pub readonly term: read Term, pub readonly seed: Int, pools: Pools }
  claim are_pools_of(@term, @pools)

pub fn Lotteries.new(term: Term, seed: Int) -> Lotteries {
  var pools = List.filled(term.groups.size, List<StudentId>())
  for at, student in term.students { pools[student.group].push(u32(at)) }

  Lotteries { term, seed, pools }
}

// Returns the student for each turn. A lottery depends only on the seed and its own number, so any
// one of them can be drawn again by itself.
pub fn Lotteries.draw(self, number: Int) -> List<StudentId> {
  claim every id in result { id < @term.students.size }
  claim every id in 0..@term.students.size { result.count(each => each == id) == 1 }
  claim every later in 0..result.size {
    every earlier in 0..later {
      @term.students[result[earlier]].group <= @term.students[result[later]].group
    }
  }

  var rng = random.stream(@seed, number), order = List<StudentId>()
  order.reserve(@term.students.size)
  for group, pool in @pools {
    invariant every id, student in @term.students {
      order.count(each => each == id) == if student.group < group { 1 } else { 0 }
    }

    var drawn = pool
    rng.shuffle(edit drawn)
    order.append(drawn)
  }

  order
}
