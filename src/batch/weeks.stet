// Whole weeks, turn by turn, for the commands that list or verify lotteries.
part of batch

// What one lottery came to, in full.
pub data Week {
  order: List<StudentId>,
  chosen: List<OptionId>,  // For each turn.
  fills: List<Fill>,
}

pub spec fn Week.follows_the_model(self, options: Options, places: [u16]) -> Bool {
  run = Run.new(options, places, favorites_of(options, @order))
  @fills == fills_before(run.model, @order.size)
    and @chosen.size == @order.size
    and every turn, option in @chosen { option == run.chosen(options, turn) }
}

// Returns a week for each order. `places` is what each section has as the week begins.
pub fn enroll(options: Options, places: [u16], take orders: List<List<StudentId>>) -> List<Week> {
  require 1 <= orders.size <= lanes
  require places.size == options.layout.padding,
    every order in orders { order.size == orders[0].size }
  claim result.size == orders.size
  claim every k, week in result {
    week.order == orders[k] and week.follows_the_model(options, places)
  }

  // Spare lanes repeat the last lottery.
  var favorites = Orders()
  for k in 0..lanes {
    invariant favorites.size == k and every lane, order in favorites {
      order == favorites_of(options, orders[min(lane, orders.size - 1)])
        and Run.new(options, places, order).is_of(options)
    }

    favorites.push(find_favorites(options, orders[min(k, orders.size - 1)]))
  }

  var batch = Batch.new(places)
  var chosen = batch.take_all_turns(
    options,
    favorites,
    proof_only(favorites.map(order => Run.new(options, places, order))),
  )
  spec all_chosen = chosen
  var weeks = List<Week>()
  for k, order in take orders {
    invariant weeks.size == k
      and chosen.size == lanes
      and every lane in k..lanes { chosen[lane] == all_chosen[lane] }
    invariant every lane, week in weeks {
      week.order == (old orders)[lane]
        and week.chosen == all_chosen[lane]
        and week.fills == batch.fills[lane]
    }

    weeks.push(Week { order, chosen: replace(edit chosen[k], []), fills: batch.fills[k] })
  }

  weeks
}

pub spec fn favorites_of(options: Options, order: [StudentId]) -> [OptionId] {
  order.map(id => options.favorites.get(id) else 0)
}

fn find_favorites(options: Options, order: [StudentId]) -> List<OptionId> {
  claim result == favorites_of(options, order)
    and every favorite in result { favorite < options.students.size }

  order.map(id => options.favorites[id])
}

// Returns the option that each lane gave at each turn.
fn Batch.take_all_turns(
  edit self,
  options: Options,
  orders: Orders,
  runs: ProofOnly<List<Run>>,
) -> List<List<OptionId>> {
  proved require @follows(options, runs)
    and @turns_taken == 0
    and orders.size == lanes
    and runs.size == lanes
  proved require every k, order in orders {
    order == runs[k].order and order.size == orders[0].size
  }

  claim result.size == lanes and @fills.size == lanes and every k, chosen in result {
    @fills[k] == fills_before(runs[k].model, orders[0].size)
      and chosen.size == orders[0].size
      and every turn, option in chosen { option == runs[k].chosen(options, turn) }
  }

  var chosen = copy orders, block = Block.new(), start: Size = 0
  spec var noted = List<Fallback>()
  while start < orders[0].size {
    // Every fallback so far has been written over its student's favorite.
    invariant are_the_fallbacks(noted, options, runs, 0, start)
      and has_noted(chosen, noted, options, runs)

    start = @take_turns(options, orders, start, edit block, runs)
    for i in 0..block.fallback_count {
      invariant has_noted(chosen, noted + block.fallbacks()[..i], options, runs)

      fallback = block.fallback(i)
      prove block.fallbacks().count_of(fallback) > 0
      chosen[fallback.lane][fallback.turn] = fallback.option
    }

    spec noted = noted + block.fallbacks()
  }

  prove every k in 0..lanes {
    every turn in 0..start { chosen[k][turn] == runs[k].chosen(options, turn) }
  } by {
    every_turn_is_noted(chosen, noted, options, runs, start, k, turn)
  }

  chosen
}

// The week in the form that a plain run gives.
pub fn Week.turns(self, term: Term, options: Options) -> List<Turn> {
  claim result.size == @order.size
  claim every at, turn in result {
    turn.student == @order[at]
      and @chosen.get(at) is some(option)
      and stands_for(turn, term, options, option)
  }

  var turns = List<Turn>()
  turns.reserve(@order.size)
  for at, student in @order {
    choice = options.choice(student, @chosen[at])
    proof options.holds(options.favorites[student], 0)
    turns.push(Turn { student, choice, sections: term.students[student].sections(choice) })
  }

  turns
}

// If the table was made from the term's timetables, a week that `enroll` returns is a plain run's.
pub proof fn Week.matches_a_plain_run(self, term: Term, options: Options, places: [u16]) {
  require @follows_the_model(options, places), places.size == term.sections.size
  require options.listings.size == term.students.size
    and every id, student in term.students { options.listings[id].timetables == student.timetables }
  require every id in @order { id < term.students.size }
  claim if @turns(term, options) returns ours {
    if plain.enroll(term, places, @order) returns theirs { ours == theirs }
  }

  spec run = Run.new(options, places, favorites_of(options, @order))

  prove run.model == plain.model_of(term, places, @order)
}

// For each section, the turn that took its last place.
pub fn Week.filling_turns(self, section_count: Size) -> List<Size?> {
  var filled_at = List<Size?>.filled(section_count, none)
  for fill in @fills { filled_at[fill.section] = Size(fill.turn) }
  filled_at
}
