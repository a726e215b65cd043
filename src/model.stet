// What an enrollment week has to come to. Nothing here runs. The plain run and the lanes are each
// proved to follow this model, so they agree with each other, and the rules below hold for both.
import ./term { SectionId, Timetable }

pub spec data Model {
  places: List<u16>,              // For each section, as the week begins.
  wishes: List<List<Timetable>>,  // For each turn, its student's timetables, best first.
}

pub spec fn includes(sections: [SectionId], section: Int) -> Bool {
  sections.any(id => id == section)
}

// The places that the section has as this turn begins.
pub spec fn Model.left(self, turn: Int, section: Int) -> Int {
  opaque

  decreases (max(turn, 0), 0)

  if turn <= 0 { return Int(@places.get(section) else 0) }
  @left(turn - 1, section) - Int(includes(@given(turn - 1), section))
}

pub spec fn Model.is_open(self, turn: Int, sections: [SectionId]) -> Bool {
  decreases (max(turn, 0), 1)

  every id in sections { @left(turn, id) > 0 }
}

// The position of the turn's first open timetable, or the one after its last if none is open.
pub spec fn Model.choice(self, turn: Int) -> Int {
  opaque

  require 0 <= turn < @wishes.size
  decreases (max(turn, 0), 2)
  claim 0 <= result <= @wishes[turn].size

  @wishes[turn].find_where(timetable => @is_open(turn, timetable.sections)) else @wishes[turn].size
}

// The sections that the turn's student gets.
pub spec fn Model.given(self, turn: Int) -> [SectionId] {
  opaque

  decreases (max(turn, 0), 3)

  if 0 <= turn < @wishes.size { sections_at(@wishes[turn], @choice(turn)) } else { [] }
}

pub spec fn sections_at(timetables: [Timetable], position: Int) -> [SectionId] {
  if 0 <= position < timetables.size { timetables[position].sections } else { [] }
}

pub proof fn gets_the_best_that_is_open(model: Model, turn: Int) {
  require 0 <= turn < model.wishes.size
  claim model.given(turn) == sections_at(model.wishes[turn], model.choice(turn))
  claim model.is_open(turn, model.given(turn))
  claim every better in 0..model.choice(turn) {
    not model.is_open(turn, model.wishes[turn][better].sections)
  }
}

pub proof fn a_turn_takes_its_places(model: Model, turn: Int) {
  require turn >= 0
  claim every section: Int {
    model.left(turn + 1, section)
      == model.left(turn, section) - Int(includes(model.given(turn), section))
  }
}

pub proof fn places_only_fall(model: Model, section: Int, earlier: Int, later: Int) {
  require 0 <= earlier <= later
  decreases later
  claim 0 <= model.left(later, section) <= model.left(earlier, section)

  if later > 0 {
    places_only_fall(model, section, min(earlier, later - 1), later - 1)
  }
}

// How many of the students before this turn got the section.
pub spec fn Model.enrolled(self, turn: Int, section: Int) -> Int {
  range_list(0, turn).count(earlier => includes(@given(earlier), section))
}

pub proof fn no_section_is_overfilled(model: Model, section: Int, turn: Int) {
  require 0 <= section < model.places.size, turn >= 0
  claim model.enrolled(turn, section) + model.left(turn, section) == model.places[section]
  claim model.enrolled(turn, section) <= model.places[section]

  places_only_fall(model, section, 0, turn)
  if turn > 0 { no_section_is_overfilled(model, section, turn - 1) }
}

// The same week, with more places in one section.
pub spec fn Model.with_twin(self, section: SectionId, extra: u16) -> Model {
  before = @places.get(section) else return self
  Model { ..self, places: @places.with_item_at(section, before.saturating_add(extra)) }
}

// Until its section is full, a twin changes nobody's choice, and all of its places are still there.
// That's why the reruns can start late, and leave out the twins of sections that never fill.
pub proof fn a_twin_waits_until_full(model: Model, section: SectionId, extra: u16, turn: Int) {
  spec twinned = model.with_twin(section, extra)

  require section < model.places.size and model.places[section] + extra <= u16.max_value()
  require 0 <= turn <= model.wishes.size, turn == 0 or model.left(turn - 1, section) > 0

  claim every earlier in 0..turn { twinned.choice(earlier) == model.choice(earlier) }
  claim every id: Int {
    twinned.left(turn, id) == model.left(turn, id) + if id == section { extra } else { 0 }
  }

  if turn == 0 { return }
  a_twin_waits_until_full(model, section, extra, turn - 1)

  // The section had a place with or without its twin, so the last turn saw the same open
  // timetables.
  prove every timetable in model.wishes[turn - 1] {
    twinned.is_open(turn - 1, timetable.sections) == model.is_open(turn - 1, timetable.sections)
  }
}

// The same week, without the timetables that name a section with no places.
spec fn Model.without_closed(self) -> Model {
  Model { ..self, wishes: @wishes.map(listed => listed.filter(each => @is_open(0, each.sections))) }
}

// A trial section has no places, so listing it changes nobody's classes.
pub proof fn closed_timetables_change_nothing(model: Model, turn: Int) {
  spec shorter = model.without_closed()

  require 0 <= turn <= model.wishes.size

  claim every earlier in 0..turn { shorter.given(earlier) == model.given(earlier) }
  claim every id: Int { shorter.left(turn, id) == model.left(turn, id) }

  if turn == 0 { return }
  closed_timetables_change_nothing(model, turn - 1)
  prove every id: Int { model.left(turn - 1, id) <= model.left(0, id) } by {
    places_only_fall(model, id, 0, turn - 1)
  }

  prove shorter.given(turn - 1) == model.given(turn - 1)
}
