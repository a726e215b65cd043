// The places that each of 512 lanes has left, when all of them serve the same students in order.
//
// A count for each lane is costly, and only matters once a section might be full in some lane. So
// a section starts *shared*: it has one count, which drops whenever any lane takes a place, and a
// log of the masks that took those places. When that reaches 0, the section is *split*. Each lane
// gets its own counter, which starts at the number of logged places that it didn't take.
// Its entry's position is then that counter's. The start of `logs` is kept free for such positions,
// so a take is logged without a test.
part proofs/ledger

import cpu/simd512
import ./counters {
  Digit, Lane, Mask, absences, all_if, all_lanes, both, count_in, differing, either, has_any, is_on,
  lanes, no_lanes,
}
import ./entries {
  Entry, Fields, Position, changed, fields_of, lane_0_in, max_position, new_entry, position_in,
  shared_in,
}
import ./model { includes }
import ./options { Layout, OptionId, Options, are_distinct_sections }
import ./proofs/books {
  Account, Books, Extent, Shape, Stock, Takers, debts_of, follow_on, is_everyone, section_of,
  taker_of,
}
import ./proofs/stages { Stage, has_mention_counts, names, option_count, times_listed, with_taken }
import ./term { SectionId, Section, max_places_with_twins }

// Students come in a random order, so their favorites are fetched this many turns early.
const look_ahead = 8

// The padding's shared count is topped up to this. That lasts any turn, and runs out long before
// the padding's places in lane 0 do.
const padding_places = 16_384

pub type Ledger {
  log_starts: List<u32>,   // For each section, and the padding.
  digit_counts: List<u8>,  // For each section.
  entries: List<Entry>,    // For each section, and the padding.
  open: List<Mask>,        // The lanes in which a section has a place. The padding always has one.
  logs: List<u32>,         // Positions in `takers`. A place that every lane took isn't logged.
  takers: List<Mask>,      // Each has the lanes that took one option at one turn.
  takers_used: u32 = 0,
  digits: List<Digit>,  // The split sections' counters.
  digits_used: u32 = 0,
  padding_entry: Entry,  // What the padding is topped up to before each turn.
  taken: List<OptionId>,  // The options that this turn's student takes in any lane.
  pending: List<u64>,  // A section that needs its counters, with a position in `takers` above it.
  capacities: ProofOnly<List<u16>>,
  mention_counts: ProofOnly<List<Int>>,  // For each section, how many options have it.
  extents: ProofOnly<List<Extent>> = proof_only([]),
}

// It has room for any week with these options, in sections that start with these places.
pub spec fn Ledger.is_for(self, options: Options, places: [u16]) -> Bool {
  @capacities == places and @has_room_for(options)
}

// Each lane has the places that the model of its run has, as the stage's turn begins.
pub spec fn Ledger.follows(self, stage: Stage) -> Bool {
  stage.is_valid() and @has_room_for(stage.options) and @books(@due_at(stage), []).are_sound()
}

// `most_left` has the most places that any lane will have at once, in each section.
pub fn Ledger.new(sections: [Section], options: Options, most_left: [u16]) -> Ledger {
  spec places = sections.map(section => u16(section.capacity))
  require sections.size == options.layout.padding, most_left.size == sections.size
  require every id, section in sections { section.capacity <= most_left[id] }
  claim result.is_for(options, places)

  mention_counts = count_mentions(options)

  // During a turn, a log may run past the section's last place.
  most_taken = min(options.longest_list(), lanes)
  digit_counts = most_left.map(count => u8(counters.digits_for(count)))
  var log_starts: List<u32> = [u32(digit_counts.sum(count => Int(count)) + most_taken)]
  for id, section in sections {
    invariant log_starts.size == id + 1
      and log_starts[0] == digit_counts.sum(count => Int(count)) + most_taken
    invariant Shape {
      capacities: places,
      mention_counts,
      log_starts,
      digit_counts,
      most_taken,
    }.has_rooms()

    log_starts.push(log_starts[id] + u32(min(section.capacity + most_taken, mention_counts[id])))
  }

  most_slots = most_taken * options.layout.width

  // These get room that they seldom fill, since growing would leave their old copies behind.
  var takers = List<Mask>(), digits = List<Digit>()
  takers.reserve(options.students.size)
  digits.reserve(log_starts[0])
  Ledger {
    takers,
    digits,
    digit_counts,
    entries: List.filled(sections.size + 1, 0),
    open: List.filled(sections.size + 1, all_lanes),
    logs: List.filled(Position(log_starts[sections.size] + most_slots), u32(0)),
    taken: List.filled(most_taken, u32(0)),
    pending: List.filled(most_slots, u64(0)),
    padding_entry: new_entry(padding_places, max_places_with_twins, log_starts[sections.size]),
    log_starts,
    capacities: proof_only(places),
    mention_counts: proof_only(mention_counts),
  }
}

// For each section, how many options have it.
fn count_mentions(options: Options) -> List<Int> {
  claim result.size == options.layout.padding
  claim every section, count in result {
    count >= times_listed(options, section, option_count(options))
  }

  var mention_counts = List.filled(options.layout.padding, 0)
  for option in 0..u32(options.count()) {
    invariant every section, count in mention_counts {
      count >= times_listed(options, section, option)
    }

    count_row(options, option, edit mention_counts)
  }

  mention_counts
}

inline fn count_row(options: Options, option: OptionId, edit mention_counts: [Int]) {
  claim every section, count in mention_counts {
    count >= (old mention_counts)[section] + Int(names(options, option, section))
  }

  options.each_section(option, id => { mention_counts[id] += 1 })
}

// Gives every lane these places.
pub simd fn Ledger.reset(edit self, places: [u16], stage: ProofOnly<Stage>) {
  proved require stage.is_valid() and @is_for(stage.options, stage.runs[0].model.places)
  proved require places.size == @capacities.size and every section, count in places {
    count <= @capacities[section] and every lane in 0..lanes { stage.left(lane, section) == count }
  }

  claim @follows(stage)

  simd512.enable()
  for id, count in places {
    invariant every done in 0..id {
      fields_of(@entries[done])
        == Fields { shared: places[done], in_lane_0: places[done], position: @log_starts[done] }
    }

    @entries[id] = new_entry(count, count, @log_starts[id])
  }

  for id, count in places {
    invariant is_everyone(@open[places.size]) and every done in 0..id {
      every lane in 0..lanes { is_on(@open[done], lane) == (places[done] > 0) }
    }

    @open[id] = all_if(count > 0)
  }

  @entries[places.size] = @padding_entry
  @digits_used = 0
  @takers_used = 0
  @extents = proof_only(places.map(_ => Extent {}))
  proof start_sound(@books(@due_at(stage), []), places)
}

pub fn Ledger.places_in_lane_0(self, stage: ProofOnly<Stage>) -> List<u16> {
  proved require @follows(stage)
  claim result.size == stage.options.layout.padding
    and every section, count in result { count == stage.left(0, section) }

  prove every section in 0..@digit_counts.size {
    fields_of(@entries[section]).in_lane_0 == stage.left(0, section)
  } by {
    @books(@due_at(stage), []).tell_the_truth(section)
  }

  @entries[..@digit_counts.size].map(entry => lane_0_in(entry))
}

// Gives more places to a lane in which the section is full.
pub inline fn Ledger.reopen(
  edit self,
  section: SectionId,
  lane: Lane,
  places: u16,
  before: ProofOnly<Stage>,
  after: ProofOnly<Stage>,
) {
  proved require @follows(before) and lane > 0 and before.gains(after, section, lane, places)
  claim @follows(after)

  spec due = @due_at(before)
  spec books = @books(due, [])
  proof a_full_section_is_split_or_unused(books, section, lane)

  // If it was already full at the reset, it hasn't been split.
  if position_in(@entries[section]) >= @log_starts[0] {
    @entries[section] = new_entry(1, 0, @digits_used)
    @split(section, @log_starts[section])
    proof books.recount(
      section,
      @counter_of(section),
      @open[section],
      @entries[section],
      due.stocks[section],
      [],
    )
  }

  prove @books(due, []).are_sound()
  @start_lane(section, lane, places, proof_only(due), proof_only(after.stock([], section)))
  proof before.gain_one_stock(after, section, lane, places)
  proof @books(due.with_stock(section, after.stock([], section)), [])
    .carry_over(after.stocks([]), books.takers)
}

inline fn Ledger.start_lane(
  edit self,
  section: SectionId,
  lane: Lane,
  places: u16,
  due: ProofOnly<Due>,
  stock: ProofOnly<Stock>,
) {
  proved require @digits_used <= @digits.size and @books(due, []).are_sound()
  proved require section < @extents.size and @extents[section].size > 0 and lane > 0 and places > 0
  proved require stock.recent >= 0
    and due.stocks[section].in_lane(lane) == 0
    and every each in 0..lanes {
      stock.in_lane(each)
        == if each == lane { Int(places) } else { due.stocks[section].in_lane(each) }
    }

  claim @books(due.with_stock(section, stock), []).are_sound()

  spec books = @books(due, [])
  proof books.look_up(section)
  start = position_in(@entries[section])
  prove start == @extents[section].start
  counters.start_lane(edit @digits[start..start + @digit_counts[section]], lane, places)
  counters.include(edit @open[section], lane)
  proof books.recount(section, @counter_of(section), @open[section], @entries[section], stock, [])
  prove @digits[..@digits_used]
    == books.with_counter(section, @counter_of(section), @open[section]).digits
}

// Opens a section's twin in the selected lanes, which then have `with_twin` places in it. It can't
// have been split, and every lane has to have `own` places in it.
pub simd fn Ledger.open_twin_in_lanes(
  edit self,
  section: SectionId,
  own: u16,
  selected: Mask,
  with_twin: u16,
  before: ProofOnly<Stage>,
  after: ProofOnly<Stage>,
) {
  proved require @follows(before) and before.differs_only_in(after, section)
  proved require own <= max_places_with_twins
    and not is_on(selected, 0)
    and every lane in 0..lanes {
      after.left(lane, section) == if is_on(selected, lane) { with_twin } else { own }
    }

  claim @follows(after)

  simd512.enable()
  spec due = @due_at(before)
  spec books = @books(due, [])
  spec stock = after.stock([], section)
  proof books.look_up(section)
  if position_in(@entries[section]) < @log_starts[0] { panic("the section has been split") }
  start = @digits_used
  @entries[section] = new_entry(1, own, start)
  @split(section, @log_starts[section])
  @open[section] = counters.set(edit @digits[start..@digits_used], selected, with_twin, own)
  prove @digits[..@digits_used]
    == books.with_counter(section, @counter_of(section), @open[section]).digits
  proof books.recount(section, @counter_of(section), @open[section], @entries[section], stock, [])
  proof before.change_one_stock(after, section)
  proof @books(due.with_stock(section, stock), []).carry_over(after.stocks([]), books.takers)
}

// Gives the students from `first` on their favorites in every lane, as long as those have shared
// places to spare. Returns the first turn that's left.
pub inline fn Ledger.serve_alike<n>(
  edit self,
  options: Options,
  order: [OptionId],
  first: Size,
  end: Size,
  stage: ProofOnly<Stage>,
) -> Size {
  require end <= order.size
  proved require options.layout.suits(n)
    and identical(stage.options, options)
    and stage.order == order
  proved require @follows(stage) and stage.turn == first and first <= end
  claim first <= result <= end and @follows(stage.at(result))
  claim every turn in first..result { stage.at(turn).is_alike() }

  spec books = @books(@due_at(stage), [])
  (layout, words) = (options.layout, options.words[..])
  edit entries = @entries[..Int(layout.padding) + 1]
  for turn in first..end {
    // Changing the entries alone keeps every lane's places right.
    invariant Books { ..books, entries, stocks: stage.at(turn).stocks([]) }.are_sound()

    if turn + look_ahead < order.size { options.prefetch_favorite<n>(order[turn + look_ahead]) }
    row = layout.row<n>(words, order[turn])
    if not has_places_to_spare<n>(layout, row, entries) { return turn }

    spec now = Books { ..books, entries, stocks: stage.at(turn).stocks([]) }
    proof everyone_gets_the_favorite(now, stage.at(turn))
    take_alike<n>(
      layout,
      row,
      edit entries,
      proof_only(now),
      proof_only(stage.at(turn).sections(order[turn])),
    )
    proof Books { ..books, entries, stocks: stage.at(turn).stocks([order[turn]]) }.carry_over(
      stage.at(turn + 1).stocks([]),
      books.takers,
    )
  }

  end
}

inline fn has_places_to_spare<n>(layout: Layout, row: [u32], entries: [Entry]) -> Bool {
  proved require layout.suits(n)
  claim if result { can_spare(layout, row, entries) }

  var signs = 0
  for slot in 0..layout.slots<n>() {
    invariant if signs >= 0 {
      every done in 0..slot { (entries.get(layout.slot_in(row, done)) else -1) >= 0 }
    }

    signs |= entries[layout.section<n>(row, slot)]
  }

  signs >= 0
}

inline fn take_alike<n>(
  layout: Layout,
  row: [u32],
  edit entries: [Entry],
  books: ProofOnly<Books>,
  sections: ProofOnly<List<SectionId>>,
) {
  proved require layout.suits(n)
    and is_row_of(layout, row, sections, books)
    and can_spare(layout, row, entries)
  proved require books.are_sound() and books.pending.is_empty() and books.entries == entries
  claim Books {
    ..books,
    entries,
    stocks: with_taken(books.stocks, sections, all_lanes),
  }.are_sound()

  for slot in 0..layout.slots<n>() {
    spec done = min(slot, sections.size)
    spec now = Books {
      ..books,
      entries,
      stocks: with_taken(books.stocks, sections[..done], all_lanes),
    }

    invariant now.are_sound()
    invariant every later in done..sections.size {
      entries[sections[later]] == books.entries[sections[later]]
    }

    invariant fields_of(entries[layout.padding]).shared
      == fields_of(books.entries[layout.padding]).shared - (slot - done)

    section = layout.section<n>(row, slot)
    if n == 0 and section == layout.padding { break }
    spec before = now
    proof if slot < sections.size {
      stages.one_more_section(books.stocks, sections, all_lanes, slot)
      before.tell_the_truth(section)
    }

    entries[section] = changed(entries[section], -1, -1, 0)
    proof if slot < sections.size {
      before.take_alike(section, all_lanes, entries[section])
    } else {
      before.ignore_the_padding(entries[section], books.logs)
    }
  }
}

// Gives a student their first open option in each lane. Returns the lanes in which they miss a
// required course.
pub inline fn Ledger.serve<n>(
  edit self,
  options: Options,
  favorite: OptionId,
  stage: ProofOnly<Stage>,
) -> Mask {
  proved require options.layout.suits(n) and identical(stage.options, options)
  proved require @follows(stage) and stage.order.get(stage.turn) == favorite
  claim @follows(stage.at(stage.turn + 1))
  claim every lane in 0..lanes { is_on(result, lane) == stage.misses(lane) }

  spec books = @books(@due_at(stage), [])
  proof masks_match_the_model(books, stage)
  if @takers.size < @takers_used + @taken.size { @takers.grow_by(lanes, no_lanes) }

  (count, missing) = choose<n>(
    options,
    favorite,
    @open[..Int(options.layout.padding) + 1],
    edit @taken,
    edit @takers[@takers_used..@takers_used + @taken.size],
    stage,
  )
  is_logged = Int(count > 1)
  spec due = Due {
    stocks: stage.stocks(@taken[..count]),
    logged: @takers_used + count * is_logged,
    is_logged,
  }

  spec takers = Takers { masks: @takers, logged: due.logged, is_logged }
  proof books.carry_over(books.stocks, takers)
  pending_count = @take_shared<n>(options, count, is_logged, stage)
  for i in 0..pending_count {
    invariant @digits_used <= @digits.size and @books(due, @pending[i..pending_count]).are_sound()

    @take_split(
      u32(@pending[i] & 0xffff_ffff),
      u32(@pending[i] >> 32),
      is_logged,
      proof_only(due),
      proof_only(@pending[i..pending_count]),
    )
  }

  proof stage.ends(@taken[..count])
  proof @books(due, [])
    .carry_over(stage.at(stage.turn + 1).stocks([]), Takers { ..takers, is_logged: 0 })
  @takers_used += u32(count * is_logged)
  missing
}

// Puts each option that some lane chooses in `taken`, with its lanes in `takers`. Returns how many
// there are, and the lanes that miss a required course.
inline fn choose<n>(
  options: Options,
  favorite: OptionId,
  open: [Mask],
  edit taken: [OptionId],
  edit takers: [Mask],
  stage: ProofOnly<Stage>,
) -> (Size, Mask) {
  proved require options.layout.suits(n) and identical(stage.options, options)
  proved require stage.is_valid()
    and stage.order.get(stage.turn) == favorite
    and are_open_masks(open, stage)
  claim result.0 <= min(taken.size, takers.size)
    and are_the_choices(stage, taken[..result.0], takers[..result.0])
  claim every lane in 0..lanes { is_on(result.1, lane) == stage.misses(lane) }

  (layout, words) = (options.layout, options.words[..])
  var option = favorite, next = options.fallbacks[favorite], count: Size = 0
  var waiting = all_lanes, missing = no_lanes
  proof everyone_starts_at_the_favorite(stage)
  loop {
    invariant next == options.next(option)
      and count <= min(taken.size, takers.size)
      and is_waiting_at(stage, option, waiting)
    invariant every lane in 0..lanes {
      is_on(missing, lane) == (not is_on(waiting, lane) and stage.misses(lane))
    }

    row = layout.row<n>(words, option)
    taking = open_lanes<n>(layout, row, open, waiting)
    proof open_lanes_stop_here(stage, open, option, waiting, taking)
    proof one_more_choice(stage, option, waiting, taking, taken[..count], takers[..count])

    // Every option is written, and kept only if it's taken. A branch would be unpredictable.
    spec (options_before, masks_before) = (taken[..count], takers[..count])
    takers[count] = taking
    taken[count] = option
    prove taken[..count + 1] == options_before + [option]
      and takers[..count + 1] == masks_before + [taking]
    prove taken[..count] == options_before and takers[..count] == masks_before
    count += Int(has_any(taking))
    missing = either(missing, both(taking, all_if(layout.misses_required<n>(row))))
    waiting = differing(waiting, taking)
    if not has_any(waiting) { return (count, missing) }
    (option, next) = (next, next + 1)
  }
}

// Those of the waiting lanes in which all the row's sections are open.
inline fn open_lanes<n>(layout: Layout, row: [u32], open: [Mask], waiting: Mask) -> Mask {
  proved require layout.suits(n)
  claim every lane in 0..lanes {
    is_on(result, lane)
      == (is_on(waiting, lane) and is_open_in(layout, row, open, layout.width, lane))
  }

  var taking = waiting
  for slot in 0..layout.slots<n>() { taking = both(taking, open[layout.section<n>(row, slot)]) }

  taking
}

// Takes the chosen options' places from the shared counts, and logs them. Those that need the
// lanes' own counters go in `pending`, and the result is how many do.
inline fn Ledger.take_shared<n>(
  edit self,
  options: Options,
  count: Size,
  is_logged: Int,
  stage: ProofOnly<Stage>,
) -> Size {
  spec due = Due {
    stocks: stage.stocks([]),
    logged: old @takers_used + count * is_logged,
    is_logged,
  }

  proved require options.layout.suits(n)
    and identical(stage.options, options)
    and stage.has_student()
  proved require is_logged == Int(count > 1)
    and count <= @taken.size
    and @takers_used + count <= @takers.size
  proved require are_the_choices(
    stage,
    @taken[..count],
    @takers[@takers_used..@takers_used + count],
  )
  proved require @has_room_for(options) and @books(due, []).are_sound()
  claim result <= @pending.size
    and @books(Due { ..due, stocks: stage.stocks(@taken[..count]) }, @pending[..result]).are_sound()

  spec books = @books(due, [])
  (layout, words) = (options.layout, options.words[..])
  edit entries = @entries[..Int(layout.padding) + 1]
  edit logs = @logs[..]
  edit pending = @pending[..]
  entries[layout.padding] = @padding_entry
  proof books.ignore_the_padding(@padding_entry, logs)

  var pending_count: Size = 0, at = @takers_used
  for done, option in @taken[..count] {
    spec now = Books {
      ..books,
      entries,
      logs,
      pending: pending.first_items(pending_count),
      stocks: stage.stocks(@taken[..done]),
    }

    invariant at == @takers_used + done and pending_count <= pending.size and now.are_sound()
    invariant fields_of(entries[layout.padding]).shared >= padding_places - 7 * done

    proof a_choice_can_be_taken(
      stage,
      books.shape,
      @taken[..count],
      @takers[@takers_used..@takers_used + count],
      done,
    )
    taker = Taker { at, in_lane_0: Int(counters.has(@takers[at], 0)), is_logged }
    row = layout.row<n>(words, option)
    log_row<n>(
      layout,
      row,
      taker,
      edit entries,
      edit logs,
      edit pending,
      edit pending_count,
      proof_only(now),
      proof_only(stage.sections(option)),
    )
    at += 1
  }

  pending_count
}

// The lanes of `takers[at]`. The other fields are 1 or 0.
data Taker { at: u32, in_lane_0: Int, is_logged: Int }

inline fn log_row<n>(
  layout: Layout,
  row: [u32],
  taker: Taker,
  edit entries: [Entry],
  edit logs: [u32],
  edit pending: [u64],
  edit pending_count: Size,
  books: ProofOnly<Books>,
  sections: ProofOnly<List<SectionId>>,
) {
  spec mask = books.takers.at(taker.at)
  proved require layout.suits(n)
    and is_row_of(layout, row, sections, books)
    and books.are_sound()
    and taker.is_in(books)
  proved require books.entries == entries
    and books.logs == logs
    and pending_count <= pending.size
    and books.pending == pending[..pending_count]
  proved require fields_of(entries[layout.padding]).shared >= 9
  proved require every section in sections {
    books.shape.allows(section, books.stocks[section], mask, taker.is_logged)
  }

  claim pending_count <= pending.size
    and Books {
      ..books,
      entries,
      logs,
      pending: pending[..pending_count],
      stocks: with_taken(books.stocks, sections, mask),
    }.are_sound()

  claim fields_of(entries[layout.padding]).shared
    >= fields_of(books.entries[layout.padding]).shared - 7

  for slot in 0..layout.slots<n>() {
    spec stocks = with_taken(books.stocks, sections[..min(slot, sections.size)], mask)
    spec now = Books { ..books, entries, logs, pending: pending.first_items(pending_count), stocks }

    invariant pending_count <= pending.size and now.are_sound()
    invariant fields_of(entries[layout.padding]).shared
      >= fields_of(books.entries[layout.padding]).shared - min(slot, 7)

    section = layout.section<n>(row, slot)
    if n == 0 and section == layout.padding { break }
    log_take(
      section,
      taker,
      edit entries,
      edit logs,
      edit pending,
      edit pending_count,
      proof_only(now),
    )
  }
}

inline fn log_take(
  section: SectionId,
  taker: Taker,
  edit entries: [Entry],
  edit logs: [u32],
  edit pending: [u64],
  edit pending_count: Size,
  books: ProofOnly<Books>,
) {
  spec mask = books.takers.at(taker.at)
  spec is_padding = section == books.padding()
  proved require books.are_sound() and taker.is_in(books) and section <= books.padding()
  proved require books.entries == entries
    and books.logs == logs
    and pending_count <= pending.size
    and books.pending == pending[..pending_count]
  proved require if is_padding {
    fields_of(entries[section]).shared >= 2
  } else {
    books.shape.allows(section, books.stocks[section], mask, taker.is_logged)
  }

  // One section's log never runs into the next one's.
  claim every position, at in logs {
    at == books.logs[position] or books.may_log(section, position)
  }

  claim pending_count <= pending.size
    and Books {
      ..books,
      entries,
      logs,
      pending: pending[..pending_count],
      stocks: if is_padding {
        books.stocks
      } else {
        books.stocks.with_item_at(section, books.stocks[section].less(mask))
      },
    }.are_sound()

  claim fields_of(entries[books.padding()]).shared
    == fields_of(books.entries[books.padding()]).shared - Int(is_padding)

  proof if not is_padding { books.have_room_to_log(section, mask) }
  entry = entries[section]
  logs[position_in(entry)] = taker.at
  entries[section] = changed(entry, -1, -taker.in_lane_0, taker.is_logged)
  debt = (u64(taker.at) << 32) | u64(section)
  prove section_of(debt) == section and taker_of(debt) == taker.at
  pending[pending_count] = debt
  pending_count += Int(u64.wrap(entry) >> 63)
  prove pending[..pending_count] == books.pending + if entry < 0 { [debt] } else { [] }
  proof if is_padding {
    books.ignore_the_padding(entries[section], logs)
  } else {
    books.log_a_take(section, debt, entries[section])
  }
}

// Takes a pending place from the counters of the lanes in `takers[at]`. A split section's entry
// goes back to a shared count of 1, so that it stays negative.
inline fn Ledger.take_split(
  edit self,
  section: SectionId,
  at: u32,
  is_logged: Int,
  due: ProofOnly<Due>,
  pending: ProofOnly<List<u64>>,
) {
  proved require @digits_used <= @digits.size
    and @books(due, pending).are_sound()
    and due.is_logged == is_logged
  proved require pending.size > 0
    and section_of(pending[0]) == section
    and taker_of(pending[0]) == at
  claim @digits_used <= @digits.size and @books(due, pending[1..]).are_sound()

  spec books = @books(due, pending)
  proof the_first_debt_can_be_paid(books)
  proof books.look_up(section)
  entry = @entries[section]
  later_takes = -shared_in(entry)  // This turn's other options may have the section too.
  position = position_in(entry) - later_takes
  if position >= @log_starts[0] {
    @entries[section] = changed(entry, 1, 0, @digits_used - position)
    @split(section, position)
  } else {
    @entries[section] = changed(entry, 1, 0, -is_logged)

    // Logging this take moved the position past the counter's start.
    @count_down(section, position - is_logged, at)
  }

  prove @digits[..@digits_used]
    == books.with_counter(section, @counter_of(section), @open[section]).digits
  proof pay_the_first_debt(books, @counter_of(section), @open[section], @entries[section])
}

inline fn Ledger.count_down(edit self, section: SectionId, start: Int, at: u32) {
  spec end = start + old @digit_counts[section]
  proved require section < min(@digit_counts.size, @open.size)
    and 0 <= start
    and end <= @digits.size
  claim @digits == (old @digits)[..start] + @digits[start..end] + (old @digits)[end..]
  claim @open == (old @open).with_item_at(section, @open[section]) and at < @takers.size
  claim every lane in 0..lanes {
    after = count_in((old @digits)[start..end], lane) - Int(is_on(@takers[at], lane))
    if after >= 0 {
      count_in(@digits[start..end], lane) == after and is_on(@open[section], lane) == (after > 0)
    }
  }

  var taking = copy @takers[at]
  if @digit_counts[section] == 1 {
    @open[section] = counters.decrement_digit(edit @digits[start], edit taking)
  } else {
    @open[section] = counters.decrement(edit @digits[start..start + @digit_counts[section]], taking)
  }
}

// Gives the section a counter, from its log.
inline fn Ledger.split(edit self, section: SectionId, log_end: Int) {
  spec size = old @digit_counts[section]
  spec start = old @digits_used
  proved require section
      < min(min(@digit_counts.size, @log_starts.size), min(@open.size, @extents.size))
    and @digits_used <= @digits.size
  proved require @log_starts[section] <= log_end <= @logs.size
    and (size != 1 or log_end - @log_starts[section] < 64)
  claim @digits_used == start + size
    and @digits_used <= @digits.size
    and @digits[..@digits_used] == (old @digits)[..start] + @counter_of(section)
  claim @extents == (old @extents).with_item_at(section, Extent { start, size })
  claim @open == (old @open).with_item_at(section, @open[section])
  claim every lane in 0..lanes {
    spared = absences(@takers, @logs[@log_starts[section]..log_end], lane)
    count_in(@counter_of(section), lane) == spared and is_on(@open[section], lane) == (spared > 0)
  }

  first = @digits_used
  @digits_used += @digit_counts[section]
  @extents = proof_only(@extents.with_item_at(section, Extent { start, size }))
  if @digits.size < @digits_used { @digits.grow_to(@digits_used, counters.zero) }

  log = @logs[@log_starts[section]..log_end]
  if @digit_counts[section] == 1 {
    @open[section] = counters.count_absences(edit @digits[first], @takers, log)
  } else {
    @open[section] = count_many_absences(edit @digits[first..@digits_used], @takers, log)
  }
}

// Like `counters.count_absences`, for a counter of any size.
inline fn count_many_absences(edit counter: [Digit], takers: [Mask], log: [u32]) -> Mask {
  claim every lane in 0..lanes {
    count_in(counter, lane) == absences(takers, log, lane)
      and is_on(result, lane) == (count_in(counter, lane) > 0)
  }

  counters.clear(edit counter)
  var above_zero = no_lanes
  for at in log {
    spared = differing(takers[at], all_lanes)
    above_zero = either(above_zero, spared)
    counters.increment(edit counter, spared)
  }

  above_zero
}
