// The order in which students choose: group by group, and at random within each group.
import random { Rng }
import ./term { StudentId, Term }

// The students of each group, with the highest priority first.
pub type Pools = List<List<StudentId>>

pub spec fn are_pools_of(term: Term, pools: Pools) -> Bool {
  (every group, pool in pools {
    every id in pool { id < term.students.size and term.students[id].group == group }
  })
    and every id, student in term.students {
      student.group < pools.size and pools[student.group].count(each => each == id) == 1
    }
}

pub type Lotteries {
  pub readonly term: read Term,
  pub readonly seed: Int,
  pub readonly pools: Pools,
}
  claim are_pools_of(@term, @pools)
  claim @pools.size == @term.groups.size and every pool in @pools { is_ascending(pool) }

pub spec fn is_ascending(ids: [u32]) -> Bool {
  every j in 0..ids.size {
    every i in 0..j { ids[i] < ids[j] }
  }
}

// An order, and the generator as drawing it left it.
pub spec data Drawn { rng: Rng, order: List<u32> }

pub spec fn shuffled(rng: Rng, pool: [u32]) -> Drawn {
  opaque

  claim result.order.size == pool.size

  if pool.size > 1 << 48 { return Drawn { rng, order: pool } }  // No real list is this long.
  var next = rng, order = pool.list()
  next.shuffle(edit order)
  Drawn { rng: next, order }
}

// The turns of a lottery's first `groups` groups.
pub spec fn first_groups(rng: Rng, pools: [List<u32>], groups: Int) -> Drawn {
  opaque

  if groups <= 0 { return Drawn { rng, order: [] } }
  before = first_groups(rng, pools, groups - 1)
  next = shuffled(before.rng, pools.get(groups - 1) else [])
  Drawn { rng: next.rng, order: before.order + next.order }
}

pub fn Lotteries.new(term: Term, seed: Int) -> Lotteries {
  var pools = List.filled(term.groups.size, List<StudentId>())
  for at, student in term.students { pools[student.group].push(u32(at)) }

  Lotteries { term, seed, pools }
}

// Returns the student for each turn. A lottery depends only on the seed and its own number, so any
// one of them can be drawn again by itself.
pub fn Lotteries.draw(self, number: Int) -> List<StudentId> {
  claim every id in result { id < @term.students.size }
  claim every id in 0..@term.students.size { result.count(each => each == id) == 1 }
  claim every later in 0..result.size {
    every earlier in 0..later {
      @term.students[result[earlier]].group <= @term.students[result[later]].group
    }
  }

  claim result == first_groups(random.stream(@seed, number), @pools, @pools.size).order

  var rng = random.stream(@seed, number), order = List<StudentId>()
  order.reserve(@term.students.size)
  for group, pool in @pools {
    invariant every id, student in @term.students {
      order.count(each => each == id) == if student.group < group { 1 } else { 0 }
    }

    invariant Drawn { rng, order } == first_groups(random.stream(@seed, number), @pools, group)

    var drawn = pool
    rng.shuffle(edit drawn)
    order.append(drawn)
  }

  order
}
