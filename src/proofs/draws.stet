// Why the lanes' orders are fair.
part of draws

pub proof fn fair_turns_join(a: [OptionId], b: [OptionId], first: Int, group_starts: [Size]) {
  require is_fair(a, first, group_starts), is_fair(b, first + a.size, group_starts)
  claim is_fair(a + b, first, group_starts)
}

proof fn one_group_is_fair(order: [OptionId], group: Int, group_starts: [Size]) {
  require 0 <= group < group_starts.size - 1, is_rising(group_starts)
  require order.size == group_starts[group + 1] - group_starts[group]
  require has_each_once(order, group_starts[group])
  claim is_fair(order, group_starts[group], group_starts)

  prove every favorite in order { order.count_of(favorite) > 0 }
}

proof fn later_groups_are_fair(order: [OptionId], group: Int, group_starts: [Size]) {
  require 0 <= group < group_starts.size,
    group_starts[group] <= order.size,
    is_fair(order, 0, group_starts)
  claim is_fair(order[group_starts[group]..], group_starts[group], group_starts)

  spec start = group_starts[group]
  prove every favorite in order[..start] { favorite < start }
  prove every favorite in order[start..] { favorite >= start }
  prove every favorite: OptionId {
    order.count_of(favorite)
      == order[..start].count_of(favorite) + order[start..].count_of(favorite)
  }
}

proof fn a_range_has_each_once(order: [OptionId], first: Int) {
  require every at, favorite in order { favorite == first + at }
  claim has_each_once(order, first)

  if order.size > 0 { a_range_has_each_once(order[..order.size - 1], first) }
}

spec fn is_rising(starts: [Size]) -> Bool {
  every j in 0..starts.size {
    every i in 0..j { starts[i] <= starts[j] }
  }
}

// The lane has its picks from position `from` on, and its turns before `start` haven't changed.
spec fn has_picks(order: [u32], before: [u32], start: Int, from: Int, size: Int) -> Bool {
  order.size == before.size
    and 0 <= start
    and 0 <= size
    and start + size <= order.size
    and (every at in 0..start { order[at] == before[at] })
    and every at in start + max(from, 1)..start + size { order[at] <= at - start }
}
