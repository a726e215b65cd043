// Why each of the sixteen lanes follows the model.
part of batch

// The selected items among a row's first `count`.
spec fn picked(row: Row, selected: u64, count: Int) -> [u32] {
  require count <= lanes

  if count <= 0 { return [] }
  picked(row, selected, count - 1)
    + if has_bit(selected, count - 1) { [row[count - 1]] } else { [] }
}

proof fn picks_stay_paired(a: Row, b: Row, selected: u64, count: Int) {
  spec from_a = picked(a, selected, count)
  spec from_b = picked(b, selected, count)

  require 0 <= count <= lanes

  claim from_a.size == from_b.size and every at in 0..from_a.size {
    any k in 0..count {
      has_bit(selected, k) and from_a[at] == a[k] and from_b[at] == b[k]
    }
  }

  if count > 0 { picks_stay_paired(a, b, selected, count - 1) }
}

proof fn one_turn_is_picked_once(positions: Row, selected: u64, turn: Int, count: Int) {
  require 0 <= count <= lanes,
    0 <= turn < block_turns,
    every k, at in positions { at == k * block_turns + turn }
  claim every at: u32 {
    picked(positions, selected, count).count_of(at)
      <= Int(at % block_turns == turn and at / block_turns < count)
  }

  if count > 0 {
    one_turn_is_picked_once(positions, selected, turn, count - 1)
  }
}

proof fn picks_add_up(row: Row, a: u64, b: u64, used: Int, count: Int) {
  require 0 <= count <= lanes,
    0 <= used,
    every k in 0..lanes { Int(has_bit(a, k)) + Int(has_bit(b, k)) == Int(k < used) }
  claim picked(row, a, count).size + picked(row, b, count).size == min(used, count)
  claim every item: u32 {
    picked(row, a, count).count_of(item) + picked(row, b, count).count_of(item)
      == row[..min(used, count)].count_of(item)
  }

  if count > 0 { picks_add_up(row, a, b, used, count - 1) }
}

proof fn masks_split_a_row(row: Row, mask: u64, used: u32) {
  spec inside = ((u64(1) <<% used) -% 1) & mask
  spec outside = ((u64(1) <<% used) -% 1) & ~mask

  require used <= lanes

  claim every k in 0..lanes {
    has_bit(inside, k) == (k < used and has_bit(mask, k))
      and has_bit(outside, k) == (k < used and not has_bit(mask, k))
  }

  claim picked(row, inside, lanes).size + picked(row, outside, lanes).size == used
  claim every item: u32 {
    picked(row, inside, lanes).count_of(item) + picked(row, outside, lanes).count_of(item)
      == row[..used].count_of(item)
  }

  picks_add_up(row, inside, outside, used, lanes)
}

// `left` has the model's places as the turn begins, and the padding has some too.
spec fn has_places(model: Model, turn: Int, left: [u16]) -> Bool {
  left.size == model.places.size + 1
    and left[model.places.size] > 0
    and every section in 0..model.places.size { left[section] == model.left(turn, section) }
}

spec fn is_at(model: Model, turn: Int, left: [u16], fills: [Fill]) -> Bool {
  opaque

  has_places(model, turn, left) and fills == fills_before(model, turn)
}

// A mask that missed a full section would only cost time, since taking places tests them again.
spec fn marks_only_full(full: [u32], lane: Int, model: Model, turn: Int) -> Bool {
  every section, mask in full {
    if has_bit(mask, lane) {
      section < model.places.size and model.left(turn, section) == 0
    }
  }
}

proof fn marks_stay_true(full: [u32], lane: Int, week: Model, earlier: Int, later: Int) {
  require 0 <= earlier <= later, marks_only_full(full, lane, week, earlier)
  claim marks_only_full(full, lane, week, later)
}

proof fn fills_are_full(week: Model, turn: Int) {
  require turn >= 0
  claim every fill in fills_before(week, turn) {
    fill.section < week.places.size and week.left(turn, fill.section) == 0
  }

  if turn == 0 { return }
  fills_are_full(week, turn - 1)
}

proof fn each_taken_section_fills_once(week: Model, turn: u32, taken: [SectionId]) {
  require options.are_distinct_sections(taken, week.places.size)
  claim every fill: Fill {
    fills_at(week, turn, taken).count_of(fill) == Int(
      fill.turn == turn and includes(taken, fill.section) and week.left(turn, fill.section) == 1
    )
  }

  if taken.is_empty() { return }
  each_taken_section_fills_once(week, turn, taken[..taken.size - 1])
}

// One turn's attempt to take some sections.
spec data Taking { model: Model, turn: Int, sections: List<SectionId> }

spec fn Taking.is_of(self, layout: Layout, row: [u32]) -> Bool {
  @turn >= 0
    and @model.places.size == layout.padding
    and layout.lists(row, @sections)
    and options.are_distinct_sections(@sections, layout.padding)
}

spec fn Taking.has_taken(self, count: Int, left: [u16], fills: [Fill]) -> Bool {
  0 <= count <= @sections.size
    and left.size == @model.places.size + 1
    and left[@model.places.size] > 0
    and fills == fills_before(@model, @turn) + fills_at(@model, @turn, @sections[..count])
    and every section in 0..@model.places.size {
      left[section] == @model.left(@turn, section) - Int(includes(@sections[..count], section))
    }
}

// The turns that a block covers, in each lane's run. `at` is always a position in the block.
spec data Span { runs: List<Run>, first_turn: u32, turns: TurnCount }

spec fn Span.has(self, at: Int) -> Bool {
  @runs.size == lanes and 0 <= at < block_size and at % block_turns < @turns
}

spec fn Span.turn(self, at: Int) -> Int { @first_turn + at % block_turns }

spec fn Span.has_favorites(self, options: Options, block: Choices) -> Bool {
  @runs.size == lanes and every at, option in block {
    if @has(at) {
      @runs[at / block_turns].is_of(options)
        and @runs[at / block_turns].order.get(@turn(at)) == option
    }
  }
}

spec fn Span.has_masks(self, options: Options, full: [u32]) -> Bool {
  opaque

  every k, run in @runs {
    run.is_of(options) and marks_only_full(full, k, run.model, @first_turn)
  }
}

spec fn Span.reaches(self, options: Options, at: Int, option: Int) -> Bool {
  opaque

  @has(at) and @runs[at / block_turns].reaches(options, @turn(at), option)
}

spec fn Span.is_fallback(self, options: Options, at: Int, option: Int) -> Bool {
  @has(at) and @reaches(options, at, option) and option >= options.students.size
}

spec fn Span.is_closed_favorite(self, options: Options, at: Int, option: Int) -> Bool {
  option < options.students.size and @is_fallback(options, at, options.next(option))
}

spec fn Span.has_fallbacks(self, options: Options, queue: Queue, from: Size, to: Int) -> Bool {
  to <= queue_size
    and every i in from..to { @is_fallback(options, queue.positions[i], queue.options[i]) }
}

// The turns before `end` have the options that the model gives.
spec fn Span.is_settled(self, options: Options, block: Choices, end: Int) -> Bool {
  opaque

  every at, option in block {
    if at < end and @has(at) { option == @runs[at / block_turns].chosen(options, @turn(at)) }
  }
}

// No turn has passed an open option, and `changed` starts with those that have left their favorite.
spec fn Span.lists_changes(
  self,
  options: Options,
  block: [OptionId],
  changed: [u32],
  count: Size,
) -> Bool {
  opaque

  count <= changed.size
    and block.size == block_size
    and (every at, option in block {
      if @has(at) { @reaches(options, at, option) }
    })
    and every at: u32 {
      changed[..count].count_of(at) == Int(@has(at) and block[at] >= options.students.size)
    }
}

spec fn has_row(options: Options, option: Int) -> Bool {
  (option + 1) * options.layout.row_size() <= options.words.size
}

// The lanes in which any of a row's first `slots` sections is full.
spec fn full_in_any(layout: Layout, row: [u32], full: [u32], slots: Int) -> u32 {
  if slots <= 0 { return 0 }
  full_in_any(layout, row, full, slots - 1) | (full.get(layout.slot_in(row, slots - 1)) else 0)
}

proof fn some_section_is_full(layout: Layout, row: [u32], full: [u32], slots: Int, lane: Lane) {
  require has_bit(full_in_any(layout, row, full, slots), lane)
  claim any slot in 0..slots { has_bit(full.get(layout.slot_in(row, slot)) else 0, lane) }

  if slots > 0 and has_bit(full_in_any(layout, row, full, slots - 1), lane) {
    some_section_is_full(layout, row, full, slots - 1, lane)
  }
}

proof fn Span.reaches_a_row(self, options: Options, at: Int, option: Int) {
  require @reaches(options, at, option)
  claim has_row(options, option) and has_row(options, 0)
}

proof fn Span.starts_at_the_favorite(self, options: Options, block: Choices, at: Int) {
  require @has_favorites(options, block), @has(at)
  claim @reaches(options, at, block[at])
    and block[at] < options.students.size
    and has_row(options, block[at])

  @runs[at / block_turns].starts_at_the_favorite(options, @turn(at))
}

proof fn Span.moves_past_a_full_section(self, options: Options, full: [u32], at: Int, option: Int) {
  spec layout = options.layout
  spec row = layout.row_in(options.words, option)

  require @has_masks(options, full), @reaches(options, at, option)
  require has_bit(full_in_any(layout, row, full, layout.width), at / block_turns)

  claim @is_fallback(options, at, options.next(option))

  some_section_is_full(layout, row, full, layout.width, at / block_turns)
  @runs[at / block_turns].stops_at_the_first_open_row(options, @turn(at), option)
}

proof fn Span.starts_unchanged(self, options: Options, block: Choices, changed: [u32]) {
  require @has_favorites(options, block)
  claim @lists_changes(options, block, changed, 0)
}

proof fn Span.notes_a_search(
  self,
  options: Options,
  block: [OptionId],
  found: [u32],
  i: Size,
  count: Int,
  option: OptionId,
) {
  require i < count <= found.size <= queue_size, found[..count].count_of(found[i]) <= 1
  require @lists_changes(options, block, found, i), @is_fallback(options, found[i], option)
  claim found[i] < block.size
    and @lists_changes(options, block.with_item_at(found[i], option), found, i + 1)
}

proof fn Span.notes_a_move(
  self,
  options: Options,
  before: Choices,
  changed_before: [u32],
  count_before: Size,
  at: u32,
  block: Choices,
  changed: [u32],
  count: Size,
) {
  require @has(at),
    @is_fallback(options, at, block[at]),
    every other, option in block { other == at or option == before[other] }
  require @lists_changes(options, before, changed_before, count_before),
    @is_settled(options, before, at)
  require count <= changed.size, count_before <= changed_before.size
  require changed[..count]
    == changed_before[..count_before] + if before[at] < options.students.size { [at] } else { [] }
  claim @lists_changes(options, block, changed, count) and @is_settled(options, block, at)
}

spec fn fallback_at(block: Choices, first_turn: u32, at: u32) -> Fallback {
  Fallback {
    lane: at / block_turns,
    turn: first_turn + at % block_turns,
    option: block.get(at) else 0,
  }
}

proof fn Span.lists_the_fallbacks(self, options: Options, block: Choices, changed: [u32]) {
  spec listed = changed.map(at => fallback_at(block, @first_turn, at))

  require @runs.size == lanes, @is_settled(options, block, block_size)
  require every at: u32 {
    changed.count_of(at) == Int(@has(at) and block[at] >= options.students.size)
  }

  claim are_the_fallbacks(listed, options, @runs, @first_turn, @first_turn + @turns)

  prove every one: Fallback {
    at = u32.wrap(one.lane * block_turns + one.turn - @first_turn)
    listed.count_of(one)
      == if one == fallback_at(block, @first_turn, at) { changed.count_of(at) } else { 0 }
  }
}

// Each turn has its favorite, or else the model's option if it has been noted as a fallback.
spec fn has_noted(
  chosen: [List<OptionId>],
  noted: [Fallback],
  options: Options,
  runs: [Run],
) -> Bool {
  chosen.size == runs.size and every k, run in runs {
    chosen[k].size == run.order.size and every turn, option in chosen[k] {
      option
        == if noted.any(one => one.lane == k and one.turn == turn) {
          run.chosen(options, turn)
        } else {
          Int(run.order[turn])
        }
    }
  }
}

proof fn every_turn_is_noted(
  chosen: [List<OptionId>],
  noted: [Fallback],
  options: Options,
  runs: [Run],
  turns: Int,
  lane: Size,
  turn: Size,
) {
  require lane < runs.size, runs[lane].is_of(options), turn < turns <= runs[lane].order.size
  require has_noted(chosen, noted, options, runs), are_the_fallbacks(noted, options, runs, 0, turns)
  claim chosen[lane][turn] == runs[lane].chosen(options, turn)

  spec option = runs[lane].chosen(options, turn)
  if option >= options.students.size {
    prove noted.count_of(Fallback { lane, turn, option: u32(option) }) == 1
  }
}

spec fn stands_for(turn: Turn, term: Term, options: Options, option: OptionId) -> Bool {
  favorite = options.favorites.get(turn.student) else return false
  student = term.students.get(turn.student) else return false
  position = options.position_of(favorite, option)
  if position < 0 { return true }
  if position == options.listing(favorite).timetables.size {
    return turn.choice is none and turn.sections.is_empty()
  }

  turn.choice is some(choice)
    and choice == position
    and turn.sections == model.sections_at(student.timetables, position)
}

pub proof fn Batch.has_the_fills(self, options: Options, runs: [Run]) {
  require @follows(options, runs)
  claim every k, run in runs { @fills.get(k) == fills_before(run.model, @turns_taken) }
}
