// The places that each of 512 lanes has left, when all of them serve the same students in order.
//
// A count for each lane is costly, and only matters once a section might be full in some lane. So
// a section starts *shared*: it has one count, which drops whenever any lane takes a place, and a
// log of the masks that took those places. When that reaches 0, the section is *split*. Each lane
// gets its own counter, which starts at the number of logged places that it didn't take.
// Its entry's position is then that counter's. The start of `logs` is kept free for such positions,
// so a take is logged without a test.
import cpu/simd512
import ./counters {
  Digit, Lane, Mask, all_if, all_lanes, both, differing, either, has_any, lanes, no_lanes,
}
import ./entries { Entry, lane_0_in, new_entry, one_in_lane_0, one_shared, position_in, shared_in }
import ./options { OptionId, Options }
import ./term { SectionId, Section, max_places }

// Students come in a random order, so their favorites are fetched this many turns early.
const look_ahead = 8

pub type Ledger {
  log_starts: List<u32>,   // For each section, and the padding.
  digit_counts: List<u8>,  // For each section.
  entries: List<Entry>,    // For each section, and the padding.
  open: List<Mask>,        // The lanes in which a section has a place. The padding always has one.
  logs: List<u32>,         // Positions in `takers`. A place that every lane took isn't logged.
  takers: List<Mask>,      // Each has the lanes that took one option at one turn.
  takers_used: u32 = 0,
  digits: List<Digit>,  // The split sections' counters.
  digits_used: u32 = 0,
  padding_entry: Entry,  // What the padding is topped up to before each turn.
  taken: List<OptionId>,  // The options that this turn's student takes in any lane.
  pending: List<u64>,  // A section that needs its counters, with a position in `takers` above it.
}

pub fn Ledger.new(sections: [Section], options: Options) -> Ledger {
  var listings = List.filled(sections.size, 0)
  for option in 0..u32(options.count()) {
    options.each_section(option, id => { listings[id] += 1 })
  }

  // During a turn, a log may run past the section's last place.
  most_taken = min(options.longest_list(), lanes)
  digit_counts =
    sections.map(section => u8(counters.digits_for(max(section.capacity, section.extra))))
  var log_starts: List<u32> = [u32(digit_counts.sum(count => Int(count)) + most_taken)]
  for id, section in sections {
    log_starts.push(log_starts[id] + u32(min(section.capacity + most_taken, listings[id])))
  }

  most_slots = most_taken * options.layout.width

  // These get room that they seldom fill, since growing would leave their old copies behind.
  var takers = List<Mask>(), digits = List<Digit>()
  takers.reserve(options.students.size)
  digits.reserve(log_starts[0])
  Ledger {
    takers,
    digits,
    digit_counts,
    entries: List.filled(sections.size + 1, 0),
    open: List.filled(sections.size + 1, all_lanes),
    logs: List.filled(log_starts[sections.size] + most_slots, u32(0)),
    taken: List.filled(most_taken, u32(0)),
    pending: List.filled(most_slots, u64(0)),
    padding_entry: new_entry(max_places, max_places, log_starts[sections.size]),
    log_starts,
  }
}

// Gives every lane these places.
pub simd fn Ledger.reset(edit self, places: [u16]) {
  simd512.enable()
  for id, count in places { @entries[id] = new_entry(count, count, @log_starts[id]) }
  for id, count in places { @open[id] = all_if(count > 0) }
  @digits_used = 0
  @takers_used = 0
}

pub fn Ledger.places_in_lane_0(self) -> List<u16> {
  @entries[..@digit_counts.size].map(entry => lane_0_in(entry))
}

// Gives more places to a lane in which the section is full. That can't be lane 0.
pub inline fn Ledger.reopen(edit self, section: SectionId, lane: Lane, places: u16) {
  // If it was already full at the reset, it hasn't been split.
  if position_in(@entries[section]) >= @log_starts[0] {
    @entries[section] = -one_shared + @digits_used
    @split(section, @log_starts[section])
  }

  counters.start_lane(edit @digits[position_in(@entries[section])..], lane, places)
  counters.include(edit @open[section], lane)
}

// Gives the students from `first` on their favorites in every lane, as long as those have shared
// places to spare. Returns the first turn that's left.
pub inline fn Ledger.serve_alike<n>(
  edit self,
  options: Options,
  order: [OptionId],
  first: Size,
  end: Size,
) -> Size {
  require end <= order.size

  (layout, words) = (options.layout, options.words[..])
  edit entries = @entries[..Int(layout.padding) + 1]
  for turn in first..end {
    if turn + look_ahead < order.size { options.prefetch_favorite<n>(order[turn + look_ahead]) }
    row = layout.row<n>(words, order[turn])
    var signs = 0
    for slot in 0..layout.slots<n>() { signs |= entries[layout.section<n>(row, slot)] }
    if signs < 0 { return turn }
    for slot in 0..layout.slots<n>() {
      section = layout.section<n>(row, slot)
      if n == 0 and section == layout.padding { break }
      entries[section] -= one_shared + one_in_lane_0
    }
  }

  end
}

// Gives a student their first open option in each lane. Returns the lanes in which they miss a
// required course.
pub inline fn Ledger.serve<n>(edit self, options: Options, favorite: OptionId) -> Mask {
  if @takers.size < @takers_used + @taken.size { @takers.grow_by(lanes, no_lanes) }

  (count, missing) = @choose<n>(options, favorite)
  is_logged = Int(count > 1)
  for i in 0..@take_shared<n>(options, count, is_logged) {
    @take_split(u32(@pending[i] & 0xffff_ffff), u32(@pending[i] >> 32), is_logged)
  }

  @takers_used += u32(count * is_logged)
  missing
}

// Puts each option that some lane chooses in `taken`, with its lanes in the next unused `takers`.
// Returns how many there are, and the lanes that miss a required course.
inline fn Ledger.choose<n>(edit self, options: Options, favorite: OptionId) -> (Size, Mask) {
  (layout, words) = (options.layout, options.words[..])
  open = @open[..Int(layout.padding) + 1]
  edit taken = @taken[..]
  edit takers = @takers[@takers_used..@takers_used + taken.size]
  var option = favorite, next = options.fallbacks[favorite], count: Size = 0
  var waiting = all_lanes, missing = no_lanes
  loop {
    row = layout.row<n>(words, option)
    var taking = waiting
    for slot in 0..layout.slots<n>() { taking = both(taking, open[layout.section<n>(row, slot)]) }

    // Every option is written, and kept only if it's taken. A branch would be unpredictable.
    takers[count] = taking
    taken[count] = option
    count += Int(has_any(taking))
    missing = either(missing, both(taking, all_if(layout.misses_required<n>(row))))
    waiting = differing(waiting, taking)
    if not has_any(waiting) { return (count, missing) }
    (option, next) = (next, next + 1)
  }
}

// Takes the chosen options' places from the shared counts, and logs them. Those that need the
// lanes' own counters go in `pending`, and the result is how many do.
inline fn Ledger.take_shared<n>(edit self, options: Options, count: Size, is_logged: Int) -> Size {
  (layout, words) = (options.layout, options.words[..])
  edit entries = @entries[..Int(layout.padding) + 1]
  edit logs = @logs[..]
  edit pending = @pending[..]
  entries[layout.padding] = @padding_entry

  var pending_count: Size = 0, at = @takers_used
  for option in @taken[..count] {
    change = is_logged - one_shared - one_in_lane_0 * Int(counters.has(@takers[at], 0))
    row = layout.row<n>(words, option)
    for slot in 0..layout.slots<n>() {
      section = layout.section<n>(row, slot)
      if n == 0 and section == layout.padding { break }
      entry = entries[section]
      entries[section] = entry + change
      logs[position_in(entry)] = at
      pending[pending_count] = (u64(at) << 32) | u64(section)
      pending_count += Int(u64.wrap(entry) >> 63)
    }

    at += 1
  }

  pending_count
}

// Takes a pending place from the counters of the lanes in `takers[at]`. A split section's entry
// goes back to a shared count of 1, so that it stays negative.
inline fn Ledger.take_split(edit self, section: SectionId, at: u32, is_logged: Int) {
  entry = @entries[section]
  later_takes = -shared_in(entry)  // This turn's other options may have the section too.
  position = position_in(entry) - later_takes
  if position >= @log_starts[0] {
    @entries[section] = entry + one_shared - position + @digits_used
    @split(section, position)
    return
  }

  @entries[section] = entry + one_shared - is_logged
  start = position - is_logged  // Logging this take moved the position past the counter's start.
  var taking = copy @takers[at]
  if @digit_counts[section] == 1 {
    @open[section] = counters.decrement_digit(edit @digits[start], edit taking)
  } else {
    @open[section] = counters.decrement(edit @digits[start..start + @digit_counts[section]], taking)
  }
}

// Gives the section a counter, from its log.
inline fn Ledger.split(edit self, section: SectionId, log_end: Int) {
  start = @new_counter(section)
  log = @logs[@log_starts[section]..log_end]
  if @digit_counts[section] == 1 {
    @open[section] = counters.count_absences(edit @digits[start], @takers, log)
    return
  }

  edit counter = @digits[start..@digits_used]
  counters.clear(edit counter)
  @open[section] = no_lanes
  for at in log {
    spared = differing(@takers[at], all_lanes)
    @open[section] = either(@open[section], spared)
    counters.increment(edit counter, spared)
  }
}

inline fn Ledger.new_counter(edit self, section: SectionId) -> u32 {
  start = @digits_used
  @digits_used += @digit_counts[section]
  if @digits.size < @digits_used { @digits.grow_to(@digits_used, counters.zero) }
  start
}
