// What a ledger should say as a turn goes on, in terms of each lane's model.
import ./books { Shape, Stock, follow_on, is_everyone }
import ../counters { Mask, is_on, lanes }
import ../model { includes }
import ../options { OptionId, Options, are_distinct_sections }
import ../search { Run }
import ../term { SectionId }

// One turn of every lane's run.
pub spec data Stage { options: Options, runs: List<Run>, order: List<OptionId>, turn: Int }

pub spec fn are_runs_of(runs: [Run], options: Options, order: [OptionId]) -> Bool {
  opaque

  (every run in runs { run.is_of(options) and run.order == order })
    and every later in 0..order.size {
      every earlier in 0..later { order[earlier] != order[later] }
    }
}

pub spec fn Stage.is_valid(self) -> Bool {
  @runs.size == lanes and 0 <= @turn <= @order.size and are_runs_of(@runs, @options, @order)
}

pub spec fn Stage.has_student(self) -> Bool { @is_valid() and @turn < @order.size }
pub spec fn Stage.at(self, turn: Int) -> Stage { Stage { ..self, turn } }

pub spec fn Stage.chosen(self, lane: Int) -> Int {
  run = @runs.get(lane) else return -1
  run.chosen(@options, @turn)
}

pub spec fn Stage.misses(self, lane: Int) -> Bool {
  @runs.get(lane) is some(run) and run.misses_required(@options, @turn)
}

pub spec fn Stage.reaches(self, lane: Int, option: Int) -> Bool {
  @runs.get(lane) is some(run) and run.reaches(@options, @turn, option)
}

pub spec fn Stage.left(self, lane: Int, section: Int) -> Int {
  run = @runs.get(lane) else return 0
  run.model.left(@turn, section)
}

pub spec fn Stage.sections(self, option: Int) -> [SectionId] {
  run = @runs.first() else return []
  run.sections(@options, @turn, option)
}

// Some lanes choose the option, and the mask has just those.
pub spec fn Stage.gives(self, option: Int, mask: Mask) -> Bool {
  opaque

  (any lane in 0..lanes { is_on(mask, lane) })
    and every lane in 0..lanes { is_on(mask, lane) == (@chosen(lane) == option) }
}

// The option's row has the section, before any padding.
pub spec fn names(options: Options, option: Int, section: Int) -> Bool {
  opaque

  any slot in 0..options.layout.width {
    options.slot(option, slot) == section
      and every earlier in 0..slot + 1 { options.slot(option, earlier) != options.layout.padding }
  }
}

// How many of the options below `end` have the section.
pub spec fn times_listed(options: Options, section: Int, end: Int) -> Int {
  if end <= 0 { return 0 }
  times_listed(options, section, end - 1) + Int(names(options, end - 1, section))
}

pub spec fn option_count(options: Options) -> Int { Int(options.fallbacks.last() else 0) }

spec fn owns(options: Options, favorite: Int, option: Int) -> Bool {
  option == favorite
    or (options.fallbacks.get(favorite) else 0)
      <= option
      < (options.fallbacks.get(favorite + 1) else 0)
}

spec fn Stage.has_served(self, option: Int) -> Bool {
  opaque

  any turn, favorite in @order { turn < @turn and owns(@options, favorite, option) }
}

// The same, for the options of the students who have had their turns.
spec fn Stage.times_served(self, section: Int, end: Int) -> Int {
  claim 0 <= result <= times_listed(@options, section, end)

  if end <= 0 { return 0 }
  @times_served(section, end - 1) + Int(names(@options, end - 1, section) and @has_served(end - 1))
}

// `done` has the options whose lanes have taken their places.
pub spec fn Stage.stock(self, done: [OptionId], section: Int) -> Stock {
  opaque

  claim result.left.size == lanes and every lane in 0..lanes {
    result.in_lane(lane)
      == if includes(done, @chosen(lane)) {
        @at(@turn + 1).left(lane, section)
      } else {
        @left(lane, section)
      }
  }

  claim result.earlier >= 0 and 0 <= result.recent <= done.size

  Stock {
    left: range_list(0, lanes).map(lane => if includes(done, @chosen(lane)) {
      @at(@turn + 1).left(lane, section)
    } else {
      @left(lane, section)
    }),
    earlier: @times_served(section, option_count(@options)),
    recent: done.count(option => names(@options, option, section)),
  }
}

pub spec fn Stage.stocks(self, done: [OptionId]) -> [Stock] {
  opaque

  claim result.size == @options.layout.padding
    and every section, stock in result { stock == @stock(done, section) }

  range_list(0, @options.layout.padding).map(section => @stock(done, section))
}

pub spec fn with_taken(stocks: [Stock], sections: [SectionId], mask: Mask) -> [Stock] {
  opaque

  claim result.size == stocks.size and every section, stock in result {
    stock == if includes(sections, section) { stocks[section].less(mask) } else { stocks[section] }
  }

  range_list(0, stocks.size).map(section => if includes(sections, section) {
    stocks[section].less(mask)
  } else {
    stocks[section]
  })
}

pub proof fn one_more_section(stocks: [Stock], sections: [SectionId], mask: Mask, slot: Int) {
  spec before = with_taken(stocks, sections[..slot], mask)
  spec next = sections[slot]

  require 0 <= slot < sections.size, are_distinct_sections(sections, stocks.size)

  claim before[next] == stocks[next]
  claim with_taken(stocks, sections[..slot + 1], mask)
    == before.with_item_at(next, stocks[next].less(mask))
}

// They're this turn's student's, and none is there twice.
pub spec fn Stage.are_new(self, options: [OptionId]) -> Bool {
  opaque

  (every option in options {
    option < option_count(@options)
      and not @has_served(option)
      and @at(@turn + 1).has_served(option)
  }) and every option: OptionId { options.count_of(option) <= 1 }
}

pub proof fn Stage.reaches_a_new_option(self, lane: Int, option: Int) {
  require @has_student(), @reaches(lane, option)
  claim option < option_count(@options)
    and not @has_served(option)
    and @at(@turn + 1).has_served(option)
}

proof fn Stage.new_options_add_up(self, done: [OptionId], section: Int, end: u32) {
  require @are_new(done)
  claim @times_served(section, end)
      + done.count(option => option < end and names(@options, option, section))
    <= @at(@turn + 1).times_served(section, end)

  if end == 0 { return }
  @new_options_add_up(done, section, end - 1)
  prove done.count(option => option < end and names(@options, option, section))
    == done.count(option => option < end - 1 and names(@options, option, section))
      + if names(@options, end - 1, section) { done.count_of(end - 1) } else { 0 }
  prove if @has_served(end - 1) { @at(@turn + 1).has_served(end - 1) }
}

// The lanes that choose an option can take its sections, and that brings them up to date.
pub proof fn Stage.one_more_option(
  self,
  shape: Shape,
  done: [OptionId],
  option: OptionId,
  mask: Mask,
  is_logged: Int,
) {
  spec sections = @sections(option)

  require @has_student(),
    @gives(option, mask),
    @are_new(done + [option]),
    has_mention_counts(shape, @options)
  require done.size < shape.most_taken, is_logged == 1 or (done.is_empty() and is_everyone(mask))

  claim are_distinct_sections(sections, @options.layout.padding)
  claim @options.layout.lists(@options.layout.row_in(@options.words, option), sections)
  claim with_taken(@stocks(done), sections, mask) == @stocks(done + [option])
  claim every section in sections {
    shape.allows(section, @stocks(done)[section], mask, is_logged)
  }

  prove every lane in 0..lanes {
    if is_on(mask, lane) { @takes(lane, option) }
  } by {
    @takes_its_choice(lane)
  }

  prove (done + [option]).count_of(option) <= 1 and not includes(done, option)
  prove every section in 0..@options.layout.padding {
    names(@options, option, section) == includes(sections, section)
  } by {
    prove every slot, id in sections { @options.slot(option, slot) == id }
  }

  prove every section, stock in with_taken(@stocks(done), sections, mask) {
    stock == @stock(done + [option], section)
  } by {
    prove every lane in 0..lanes {
      includes(done + [option], @chosen(lane))
        == (is_on(mask, lane) or includes(done, @chosen(lane)))
    }

    prove every lane in 0..lanes {
      stock.in_lane(lane) == @stock(done + [option], section).in_lane(lane)
    }

    prove stock.left == @stock(done + [option], section).left
  }

  prove every section in sections {
    shape.allows(section, @stocks(done)[section], mask, is_logged)
  } by {
    @stays_within_its_mentions(done + [option], section)
    spec stock = @stock(done, section)
    prove every lane in 0..lanes { stock.in_lane(lane) >= Int(is_on(mask, lane)) } by {
      model.places_only_fall(@runs[lane].model, section, @turn, @turn + 1)
    }
  }
}

proof fn Stage.stays_within_its_mentions(self, done: [OptionId], section: Int) {
  spec stock = @stock(done, section)

  require @are_new(done)

  claim stock.earlier + stock.recent
    <= @at(@turn + 1).stock([], section).earlier
    <= times_listed(@options, section, option_count(@options))

  spec end = @options.fallbacks.last() else 0
  @new_options_add_up(done, section, end)
}

pub spec fn has_mention_counts(shape: Shape, options: Options) -> Bool {
  opaque

  shape.mention_counts.size == options.layout.padding
    and every section, count in shape.mention_counts {
      count >= times_listed(options, section, option_count(options))
    }
}

spec fn Stage.takes(self, lane: Int, option: Int) -> Bool {
  sections = @sections(option)
  are_distinct_sections(sections, @options.layout.padding)
    and @options.layout.lists(@options.layout.row_in(@options.words, option), sections)
    and (every section in sections { @left(lane, section) > 0 })
    and every section in 0..@options.layout.padding {
      @at(@turn + 1).left(lane, section) == @left(lane, section) - Int(includes(sections, section))
    }
}

proof fn Stage.takes_its_choice(self, lane: Int) {
  require @has_student(), 0 <= lane < lanes
  claim @takes(lane, @chosen(lane))

  spec run = @runs[lane]
  run.stops_at_the_first_open_row(@options, @turn, @chosen(lane))
}

pub proof fn Stage.ends(self, done: [OptionId]) {
  require @are_new(done), every lane in 0..lanes { includes(done, @chosen(lane)) }
  claim follow_on(@stocks(done), @at(@turn + 1).stocks([]))

  prove every section in 0..@options.layout.padding {
    @at(@turn + 1).stock([], section).follows_on(@stock(done, section))
  } by {
    @stays_within_its_mentions(done, section)
  }
}

// The student misses a required course in every lane, or in none.
pub spec fn Stage.is_alike(self) -> Bool {
  opaque

  every lane in 0..lanes { @misses(lane) == @misses(0) }
}

// `after` has the same places, except for some more in a lane in which the section was full.
pub spec fn Stage.gains(self, after: Stage, section: Int, lane: Int, places: Int) -> Bool {
  after.is_valid()
    and identical(after, Stage { ..self, runs: after.runs })
    and 0 <= section < @options.layout.padding
    and places > 0
    and @left(lane, section) == 0
    and every each in 0..lanes {
      every id in 0..@options.layout.padding {
        after.left(each, id)
          == if each == lane and id == section { places } else { @left(each, id) }
      }
    }
}

pub proof fn Stage.gain_one_stock(self, after: Stage, section: Int, lane: Int, places: Int) {
  require @gains(after, section, lane, places)
  claim follow_on(@stocks([]).with_item_at(section, after.stock([], section)), after.stocks([]))
}

pub spec fn Stage.differs_only_in(self, after: Stage, section: Int) -> Bool {
  after.is_valid()
    and identical(after, Stage { ..self, runs: after.runs })
    and 0 <= section < @options.layout.padding
    and every lane in 0..lanes {
      every id in 0..@options.layout.padding {
        id == section or after.left(lane, id) == @left(lane, id)
      }
    }
}

pub proof fn Stage.change_one_stock(self, after: Stage, section: Int) {
  require @differs_only_in(after, section)
  claim follow_on(@stocks([]).with_item_at(section, after.stock([], section)), after.stocks([]))
}
