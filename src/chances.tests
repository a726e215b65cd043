import random { Rng }
import ./input
import ./tally { Request }
import ./term { Raise }

// The rows of a term's files, with each student's timetables still apart.
data Draft { sections: List<Text>, lists: List<List<Text>> }

// Its hours are few, so that many timetables clash.
fn section_row(edit rng: Rng, name: Str, course: Int, capacity: Int, extra: Int) -> Text {
  hour = rng.between(9, 13)
  "{name},C{course},{capacity},Mon {hour}:00-{hour}:50,{extra}"
}

fn Draft.chances(self, seed: Int, added: [u32] = [], raise: Raise = 0) -> Chances {
  var rows = "student,group,required,timetables\n"
  for id, list in @lists { rows.add("P{id},G{id % 2},C{id % 3},{list.join("|")}\n") }
  var unread: Text? = rows
  sections = "section,course,capacity,meets,extra\n" + @sections.join("\n")
  var roster = input.parse("group\nG0\nG1\n", sections, () => unread.take()).roster
  roster.raise(raise)
  for id in added { roster.add_twins([id]) }
  tally.run(Frozen.of(roster), Request { seed, count: 20 }).chances
}

test "trial sections change nobody's chances, wherever they're listed" (seed: Int) {
  var rng = random.new(seed)
  names = List.filled_by(rng.between(3, 8), id => "S{id}")
  var draft = Draft {
    sections: List.filled_by(names.size, id => {
      (capacity, extra) = (rng.below(4), rng.below(2))
      section_row(edit rng, names[id], id % 3, capacity, extra)
    }),
    lists: List.filled_by(rng.between(1, 12), _ => {
      List.filled_by(rng.below(4), _ => rng.sample(names, rng.between(1, 3)).join(" "))
    }),
  }

  raise = Raise(each(0, 2))
  before = draft.chances(seed, raise: raise)
  for id in 0..rng.between(1, 3) {
    (trial, course, extra) = ("T{id}", rng.below(4), rng.between(1, 3))
    row = section_row(edit rng, trial, course, 0, extra)
    draft.sections.insert(rng.below(draft.sections.size + 1), row)
    for edit list in draft.lists {
      for _ in 0..rng.below(3) {
        var timetable = rng.sample(names, rng.below(3))
        timetable.insert(rng.below(timetable.size + 1), trial)
        list.insert(rng.below(list.size + 1), timetable.join(" "))
      }
    }
  }

  after = draft.chances(seed, raise: raise)
  expect after.students == before.students and after.groups == before.groups
}

test "twins, in any order, give the chances of a file with higher capacities" (seed: Int) {
  var rng = random.new(seed)
  names = List.filled_by(rng.between(3, 8), id => "S{id}")
  lists = List.filled_by(rng.between(1, 12), _ => {
    List.filled_by(rng.below(5), _ => rng.sample(names, rng.between(1, 3)).join(" "))
  })

  var written = Draft { sections: [], lists }, enlarged = Draft { sections: [], lists }
  var added = List<u32>()
  for id, name in names {
    (capacity, extra) = (rng.below(2), rng.below(3))
    twins = if extra > 0 { rng.below(3) } else { 0 }
    added.grow_by(twins, u32(id))

    var same_hour = copy rng
    written.sections.push(section_row(edit rng, name, id % 3, capacity, extra))
    enlarged.sections.push(
      section_row(edit same_hour, name, id % 3, capacity + twins * extra, extra)
    )
  }

  rng.shuffle(edit added)
  raise = Raise(each(0, 2))
  expect written.chances(seed, added, raise) == enlarged.chances(seed, raise: raise)
}
