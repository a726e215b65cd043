// Ties the packed table to the model: a search down a student's rows stops at just the timetable
// that the model gives them. Both kinds of lane rest on this. Nothing here runs.
import ./model { Model, sections_at }
import ./options { OptionId, Options, are_distinct_sections }
import ./roster { Roster }
import ./term { Pair, SectionId, can_attend }

// One lane's week. `order` has each turn's favorite.
pub spec data Run { model: Model, order: List<OptionId> }

pub spec fn Run.new(options: Options, places: [u16], order: [OptionId]) -> Run {
  wishes = order.map(favorite => options.listing(favorite).timetables)
  Run { model: Model { places, wishes }, order }
}

pub spec fn Run.with_twin(self, section: SectionId, extra: u16) -> Run {
  Run { ..self, model: @model.with_twin(section, extra) }
}

// `extras` has the size of each section's twin.
pub spec fn Run.with_pair(self, pair: Pair, extras: [u16]) -> Run {
  @with_twin(pair.earlier, extras.get(pair.earlier) else 0)
    .with_twin(pair.later, extras.get(pair.later) else 0)
}

pub spec fn Run.is_of(self, options: Options) -> Bool {
  opaque

  @model.places.size == options.layout.padding
    and @model.wishes.size == @order.size
    and every turn, favorite in @order {
      favorite < options.students.size
        and @model.wishes[turn] == options.listing(favorite).timetables
    }
}

// The option that the model gives at this turn.
pub spec fn Run.chosen(self, options: Options, turn: Int) -> Int {
  opaque

  if not (0 <= turn < min(@order.size, @model.wishes.size)) { return -1 }
  options.option_of(@order[turn], @model.choice(turn))
}

pub spec fn Run.misses_required(self, options: Options, turn: Int) -> Bool {
  opaque

  0 <= turn < min(@order.size, @model.wishes.size)
    and options.listing(@order[turn]).misses(@model.choice(turn))
}

// The option is the turn's student's, and all their better ones are closed.
pub spec fn Run.reaches(self, options: Options, turn: Int, option: Int) -> Bool {
  opaque

  @is_of(options)
    and 0 <= turn < min(@order.size, @model.wishes.size)
    and 0 <= options.position_of(@order[turn], option) <= @model.choice(turn)
}

pub spec fn Run.sections(self, options: Options, turn: Int, option: Int) -> [SectionId] {
  opaque

  favorite = @order.get(turn) else return []
  sections_at(options.listing(favorite).timetables, options.position_of(favorite, option))
}

// This goes by the option's packed row, as the lanes do.
pub spec fn Run.is_open(self, options: Options, turn: Int, option: Int) -> Bool {
  every slot in 0..options.layout.width {
    options.slot(option, slot) == options.layout.padding
      or @model.left(turn, options.slot(option, slot)) > 0
  }
}

pub proof fn Run.starts_at_the_favorite(self, options: Options, turn: Int) {
  require @is_of(options), 0 <= turn < @order.size
  claim @reaches(options, turn, @order[turn]) and @order[turn] < options.students.size
}

pub proof fn Run.reaches_a_whole_row(self, options: Options, turn: Int, option: Int) {
  spec sections = @sections(options, turn, option)

  require @reaches(options, turn, option)

  claim @is_of(options) and 0 <= turn < @order.size and @order[turn] < options.students.size
  claim 0 <= option < options.fallbacks[options.students.size]
  claim option == @order[turn]
    or options.students.size
      <= options.fallbacks[@order[turn]]
      <= option
      < options.fallbacks[@order[turn] + 1]
  claim are_distinct_sections(sections, options.layout.padding)
  claim options.layout.lists(options.layout.row_in(options.words, option), sections)
  claim @is_open(options, turn, option) == @model.is_open(turn, sections)

  options.holds(@order[turn], options.position_of(@order[turn], option))
}

pub proof fn Run.stops_at_the_first_open_row(self, options: Options, turn: Int, option: Int) {
  require @reaches(options, turn, option)
  claim option <= @chosen(options, turn)
  claim if option != @chosen(options, turn) { options.next(option) <= @chosen(options, turn) }
  claim if @is_open(options, turn, option) {
    option == @chosen(options, turn)
      and @sections(options, turn, option) == @model.given(turn)
      and (options.slot(option, options.layout.width) != 0) == @misses_required(options, turn)
  } else {
    option != @chosen(options, turn)
      and @reaches(options, turn, options.next(option))
      and options.next(option) >= options.students.size
  }

  @reaches_a_whole_row(options, turn, option)
  options.holds(@order[turn], options.position_of(@order[turn], option))
}

pub proof fn Run.reaches_its_choice(self, options: Options, turn: Int) {
  require @is_of(options), 0 <= turn < @order.size
  claim @reaches(options, turn, @chosen(options, turn))
}

// The packed row that a lane hands out has just the model's sections, and none of them clash.
pub proof fn Run.hands_out_no_clash(self, roster: Roster, turn: Int) {
  spec options = roster.options
  spec row = options.layout.row_in(options.words, @chosen(options, turn))

  require @is_of(options), 0 <= turn < @order.size

  claim options.layout.lists(row, @model.given(turn))
  claim can_attend(roster.sections, @model.given(turn))

  options.holds(@order[turn], @model.choice(turn))
}
