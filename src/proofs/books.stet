// What a ledger's lists mean, and why each kind of change to them keeps that meaning.
import ../counters { Digit, Mask, absences, count_in, is_on, lanes, no_lanes }
import ../entries { Entry, Fields, fields_of, max_position }
import ../term { max_places_with_twins }

// What a ledger should say about one section.
pub spec data Stock {
  left: List<Int>,  // For each lane.
  earlier: Int,     // At most this many options took it before this turn,
  recent: Int,      // and this many have taken it in this turn.
}

pub spec fn Stock.in_lane(self, lane: Int) -> Int { @left.get(lane) else 0 }

pub spec fn Stock.less(self, mask: Mask) -> Stock {
  opaque

  claim result.earlier == @earlier and result.recent == @recent + 1 and result.left.size == lanes
  claim every lane in 0..lanes {
    result.in_lane(lane) == @in_lane(lane) - Int(is_on(mask, lane))
  }

  left = range_list(0, lanes).map(lane => @in_lane(lane) - Int(is_on(mask, lane)))
  Stock { ..self, left, recent: @recent + 1 }
}

// Where a section's counter is among the digits. Its size is 0 until the section is split.
pub spec data Extent { start: Int = 0, size: Int = 0 }

// What's fixed when a ledger is made.
pub spec data Shape {
  capacities: List<u16>,
  mention_counts: List<Int>,  // For each section, at least as many as the options that have it.
  log_starts: List<u32>,
  digit_counts: List<u8>,
  most_taken: Int,  // The most options that one student takes, over all the lanes.
}

pub spec fn Shape.is_valid(self) -> Bool {
  count = @capacities.size
  @mention_counts.size == count
    and @digit_counts.size == count
    and @log_starts.size == count + 1
    and 1 <= @most_taken <= lanes
    and @log_starts[0] == @digit_counts.sum(digits => Int(digits)) + @most_taken
    and (every id, capacity in @capacities {
      capacity <= max_places_with_twins
        and @digit_counts[id] >= 1
        and (@digit_counts[id] > 1 or capacity < 64)
    })
    and @has_rooms()
}

pub spec fn Shape.has_rooms(self) -> Bool {
  opaque

  (every j in 0..@log_starts.size {
    every i in 0..j { @log_starts[i] <= @log_starts[j] }
  })
    and every id in 0..@log_starts.size - 1 {
      @log_starts[id + 1] - @log_starts[id]
        == min((@capacities.get(id) else 0) + @most_taken, @mention_counts.get(id) else 0)
    }
}

// The masks that have taken places. A log only refers to the first `logged`.
pub spec data Takers {
  masks: List<Mask>,
  logged: Int,
  is_logged: Int,  // 0 if every lane takes the same option in this turn, and otherwise 1.
}

pub spec fn Takers.at(self, position: Int) -> Mask { @masks.get(position) else no_lanes }

// All that bears on one section. A debt is a take that its entry has counted, and its counter
// hasn't.
pub spec data Account {
  stock: Stock,
  fields: Fields,
  open: Mask,
  capacity: Int,
  log_start: Int,
  room: List<u32>,  // The part of the logs that's set aside for it.
  extent: Extent,
  counter: List<Digit>,
  debts: List<u32>,
  takers: Takers,
}

// The places that the lane has before its debts are paid.
pub spec fn Account.held(self, lane: Int) -> Int {
  @stock.in_lane(lane) + @debts.size - absences(@takers.masks, @debts, lane)
}

// The entry's fields as they'd be without the debts, apart from lane 0's.
pub spec fn Account.settled(self) -> Fields {
  @fields.plus(@debts.size, 0, if @takers.is_logged == 1 { -@debts.size } else { 0 })
}

pub spec fn Account.is_sound(self) -> Bool {
  opaque

  @fields.in_lane_0 == @stock.in_lane(0)
    and @debts.size <= @stock.recent
    and (every lane in 0..lanes {
      @stock.in_lane(lane) >= 0 and is_on(@open, lane) == (@held(lane) > 0)
    })
    and (@takers.is_logged == 1
      or @debts.is_empty()
      or (@debts.size == 1 and is_everyone(@takers.at(@debts[0]))))
    and if @extent.size > 0 { @is_sound_when_split() } else { @is_sound_when_shared() }
}

pub spec fn is_everyone(mask: Mask) -> Bool {
  every lane in 0..lanes { is_on(mask, lane) }
}

spec fn Account.is_sound_when_split(self) -> Bool {
  @settled().shared == 1
    and @settled().position == @extent.start
    and every lane in 0..lanes { count_in(@counter, lane) == @held(lane) }
}

spec fn Account.is_sound_when_shared(self) -> Bool {
  (shared, logged) = (@settled().shared, @settled().position - @log_start)
  0 <= logged
    and @fields.position - @log_start <= min(@room.size, @stock.earlier + @stock.recent)
    and 0 <= shared <= @capacity - logged
    and (shared > 0 or logged == 0)
    and (every at in @room[..logged] { at < @takers.logged })
    and (every lane in 0..lanes {
      @held(lane) == shared + absences(@takers.masks, @room[..logged], lane)
    })
    and (@debts.is_empty()
      or (shared == 1 and (@takers.is_logged != 1 or @room[logged] == @debts[0])))
}

// A ledger's lists, beside what they should say.
pub spec data Books {
  shape: Shape,
  stocks: List<Stock>,
  entries: List<Entry>,
  open: List<Mask>,
  logs: List<u32>,
  takers: Takers,
  digits: List<Digit>,  // Those that are in use.
  extents: List<Extent>,
  pending: List<u64> = [],
}

pub spec fn section_of(debt: u64) -> Int { Int(debt % (1 << 32)) }
pub spec fn taker_of(debt: u64) -> u32 { u32(debt / (1 << 32)) }

pub spec fn debts_of(pending: [u64], section: Int) -> [u32] {
  pending.filter(debt => section_of(debt) == section).map(debt => taker_of(debt))
}

spec fn part_of<T: Exact>(items: [T], from: Int, to: Int) -> [T] {
  if 0 <= from <= to <= items.size { items[from..to] } else { [] }
}

pub spec fn Books.padding(self) -> Int { @shape.capacities.size }

pub spec fn Books.has_sizes(self) -> Bool {
  @shape.is_valid()
    and @stocks.size == @padding()
    and @extents.size == @padding()
    and @entries.size == @padding() + 1
    and @open.size == @padding() + 1
    and @shape.log_starts[@padding()] <= @logs.size <= max_position
    and 0 <= @takers.is_logged <= 1
    and 0 <= @takers.logged <= @takers.masks.size
}

pub spec fn Books.account(self, section: Int) -> Account {
  opaque

  (start, end) = (@shape.log_starts.get(section) else 0, @shape.log_starts.get(section + 1) else 0)
  extent = @extents.get(section) else Extent {}
  Account {
    stock: @stocks.get(section) else Stock { left: [], earlier: 0, recent: 0 },
    fields: fields_of(@entries.get(section) else 0),
    open: @open.get(section) else no_lanes,
    capacity: Int(@shape.capacities.get(section) else 0),
    log_start: start,
    room: part_of(@logs, start, end),
    extent,
    counter: part_of(@digits, extent.start, extent.start + extent.size),
    debts: debts_of(@pending, section),
    takers: @takers,
  }
}

// The counters share out the digits.
pub spec fn are_apart(extents: [Extent], digit_counts: [u8], used: Int) -> Bool {
  opaque

  used == extents.sum(extent => extent.size)
    and extents.size == digit_counts.size
    and (every id, extent in extents {
      (extent.size == 0 or extent.size == digit_counts[id])
        and 0 <= extent.start <= used - extent.size
    })
    and every a, one in extents {
      every b, other in extents {
        a == b
          or one.size == 0
          or other.size == 0
          or one.start + one.size <= other.start
          or other.start + other.size <= one.start
      }
    }
}

// A row may take the padding seven times on one test of its shared count, so lane 0's is kept
// higher.
pub spec fn Books.has_padding(self) -> Bool {
  fields = fields_of(@entries.get(@padding()) else 0)
  fields.in_lane_0 >= fields.shared + 7
    and fields.position >= (@shape.log_starts.get(@padding()) else 0)
    and is_everyone(@open.get(@padding()) else no_lanes)
}

pub spec fn Books.balance(self) -> Bool {
  opaque

  are_apart(@extents, @shape.digit_counts, @digits.size)
    and (every debt in @pending { section_of(debt) < @padding() })
    and every section in 0..@padding() { @account(section).is_sound() }
}

pub spec fn Books.are_sound(self) -> Bool { @has_sizes() and @has_padding() and @balance() }

pub proof fn Shape.has_room(self, section: Int) {
  require @is_valid(), 0 <= section < @capacities.size
  claim @log_starts[section + 1] - @log_starts[section]
    == min(@capacities[section] + @most_taken, @mention_counts[section])
  claim every id, start in @log_starts {
    if id <= section { start <= @log_starts[section] } else { start >= @log_starts[section + 1] }
  }

  claim @log_starts[section] <= @log_starts[section + 1]
}

// Spells out an account.
pub proof fn Books.look_up(self, section: Int) {
  spec account = @account(section)
  spec extent = @extents[section]
  spec starts = @shape.log_starts

  require @are_sound(), 0 <= section < @padding()

  claim starts[0] <= starts[section] <= starts[section + 1] <= @logs.size
  claim 0 <= extent.start <= @digits.size - extent.size
    and (extent.size == 0 or extent.size == @shape.digit_counts[section])
  claim @digits.size + @shape.most_taken <= starts[0]
  claim account.is_sound()
    and account == Account {
      stock: @stocks[section],
      fields: fields_of(@entries[section]),
      open: @open[section],
      capacity: Int(@shape.capacities[section]),
      log_start: starts[section],
      room: @logs[starts[section]..starts[section + 1]],
      extent,
      counter: @digits[extent.start..extent.start + extent.size],
      debts: debts_of(@pending, section),
      takers: @takers,
    }
}

// What the masks and the entries say between turns.
pub proof fn Books.tell_the_truth(self, section: Int) {
  spec stock = @stocks[section]

  require @are_sound(), @pending.is_empty(), 0 <= section < @padding()

  claim fields_of(@entries[section]).in_lane_0 == stock.in_lane(0)
  claim every lane in 0..lanes { is_on(@open[section], lane) == (stock.in_lane(lane) > 0) }
  claim if @entries[section] >= 0 {
    every lane in 0..lanes { stock.in_lane(lane) > 1 }
  }

  @look_up(section)
}

// Between turns, the stocks may count more takes, and the masks that no log refers to may change.
pub proof fn Books.carry_over(self, stocks: [Stock], takers: Takers) {
  spec after = Books { ..self, stocks, takers }

  require @are_sound(), @pending.is_empty(), 0 <= takers.is_logged <= 1
  require @takers.logged <= takers.logged <= takers.masks.size
  require every at in 0..@takers.logged { takers.masks[at] == @takers.masks[at] }
  require follow_on(@stocks, stocks)

  claim after.are_sound()

  prove every section in 0..@padding() { after.account(section).is_sound() } by {
    @account(section).carries_over(stocks[section], takers)
  }
}

pub spec fn follow_on(before: [Stock], after: [Stock]) -> Bool {
  after.size == before.size and every section, stock in after { stock.follows_on(before[section]) }
}

pub spec fn Stock.follows_on(self, before: Stock) -> Bool {
  @recent >= 0
    and @earlier + @recent >= before.earlier + before.recent
    and every lane in 0..lanes { @in_lane(lane) == before.in_lane(lane) }
}

proof fn Account.carries_over(self, stock: Stock, takers: Takers) {
  require @is_sound(), @debts.is_empty(), stock.follows_on(@stock)
  require @takers.logged <= takers.logged,
    every at in 0..@takers.logged { takers.at(at) == @takers.at(at) }
  claim Account { ..self, stock, takers }.is_sound()

  if @extent.size > 0 { return }
  spec log = @room[..@fields.position - @log_start]
  prove every lane in 0..lanes {
    absences(takers.masks, log, lane) == absences(@takers.masks, log, lane)
  }
}

// The lanes of this mask all have a place, and there's room to log that they took it.
pub spec fn Shape.allows(self, section: Int, stock: Stock, mask: Mask, is_logged: Int) -> Bool {
  stock.earlier + stock.recent < (@mention_counts.get(section) else 0)
    and stock.recent < @most_taken
    and (is_logged == 1 or (stock.recent == 0 and is_everyone(mask)))
    and (any lane in 0..lanes { is_on(mask, lane) })
    and every lane in 0..lanes { stock.in_lane(lane) >= Int(is_on(mask, lane)) }
}

// A shared section only logs in its own room. A split one writes before all the rooms, and the
// padding after them, where nothing is read.
pub spec fn Books.may_log(self, section: Int, position: Int) -> Bool {
  starts = @shape.log_starts
  extent = @extents.get(section) else return position >= (starts.last() else 0)
  if extent.size > 0 { return position < (starts.first() else 0) }
  (starts.get(section) else 0) <= position < (starts.get(section + 1) else 0)
}

pub proof fn Books.have_room_to_log(self, section: Int, mask: Mask) {
  require @are_sound(),
    0 <= section < @padding(),
    @shape.allows(section, @stocks[section], mask, @takers.is_logged)
  claim @may_log(section, fields_of(@entries[section]).position)
  claim fields_of(@entries[section]).in_lane_0 >= Int(is_on(mask, 0))

  @look_up(section)
}

// `at` takes a place from the section's entry, and owes it if that was negative.
pub proof fn Books.log_a_take(self, section: Int, debt: u64, entry: Entry) {
  spec at = taker_of(debt)
  spec mask = @takers.at(at)
  spec fields = fields_of(@entries[section])
  spec after = Books {
    ..self,
    stocks: @stocks.with_item_at(section, @stocks[section].less(mask)),
    entries: @entries.with_item_at(section, entry),
    logs: @logs.with_item_at(fields.position, at),
    pending: @pending + if fields.shared < 2 { [debt] } else { [] },
  }

  require @are_sound(), 0 <= section < @padding(), section == section_of(debt)
  require @shape.allows(section, @stocks[section], mask, @takers.is_logged)
  require @takers.is_logged == 0 or at < @takers.logged, fields.position < @logs.size
  require fields_of(entry) == fields.plus(-1, -Int(is_on(mask, 0)), @takers.is_logged)

  claim after.are_sound()

  @look_up(section)
  @shape.has_room(section)
  @have_room_to_log(section, mask)
  prove every other in 0..@padding() {
    other == section or after.account(other) == @account(other)
  } by {
    prove other == section or debts_of(after.pending, other) == debts_of(@pending, other)
  }

  spec room = after.logs[@shape.log_starts[section]..@shape.log_starts[section + 1]]
  @account(section).logs_a_take(at, room)
  prove debts_of(after.pending, section) == @account(section).after_take(at, room).debts
  prove after.account(section) == @account(section).after_take(at, room)
}

spec fn Account.after_take(self, at: u32, room: [u32]) -> Account {
  Account {
    ..self,
    stock: @stock.less(@takers.at(at)),
    fields: @fields.plus(-1, -Int(is_on(@takers.at(at), 0)), @takers.is_logged),
    room,
    debts: @debts + if @fields.shared < 2 { [at] } else { [] },
  }
}

proof fn Account.logs_a_take(self, at: u32, room: [u32]) {
  spec end = @fields.position - @log_start
  spec after = @after_take(at, room)

  require @is_sound(),
    every lane in 0..lanes { @stock.in_lane(lane) >= Int(is_on(@takers.at(at), lane)) }
  require if @takers.is_logged == 1 {
    at < @takers.logged
  } else {
    @takers.is_logged == 0 and @stock.recent == 0 and is_everyone(@takers.at(at))
  }

  require @extent.size > 0 or (0 <= end < @room.size and room == @room.with_item_at(end, at))
  require any lane in 0..lanes { is_on(@takers.at(at), lane) }

  claim after.is_sound()

  spec logged = @settled().position - @log_start
  if @fields.shared < 2 {
    prove every lane in 0..lanes { after.held(lane) == @held(lane) }
    prove @extent.size > 0 or room[..logged] == @room[..logged]
    prove @extent.size > 0 or @settled().shared == 1
  } else {
    prove room[..logged] == @room[..logged] and room[..logged + 1] == @room[..logged] + [at]
  }
}

// Every lane takes a place that the shared count can spare.
pub proof fn Books.take_alike(self, section: Int, mask: Mask, entry: Entry) {
  spec stock = @stocks[section].less(mask)
  spec after = Books {
    ..self,
    stocks: @stocks.with_item_at(section, stock),
    entries: @entries.with_item_at(section, entry),
  }

  require @are_sound(), @pending.is_empty(), 0 <= section < @padding(), is_everyone(mask)
  require @entries[section] >= 0, fields_of(entry) == fields_of(@entries[section]).plus(-1, -1, 0)

  claim after.are_sound()

  @look_up(section)
  prove every other in 0..@padding() { other == section or after.account(other) == @account(other) }
  prove after.account(section) == Account { ..@account(section), stock, fields: fields_of(entry) }
  prove after.account(section).is_sound()
}

// The padding's entry and log bear on no section.
pub proof fn Books.ignore_the_padding(self, entry: Entry, logs: [u32]) {
  spec after = Books { ..self, entries: @entries.with_item_at(@padding(), entry), logs }

  require @are_sound(), after.has_padding(), logs.size == @logs.size
  require every at in 0..@shape.log_starts[@padding()] { logs[at] == @logs[at] }

  claim after.are_sound()

  prove every section in 0..@padding() { after.account(section) == @account(section) }
}

// The section has this counter now, in place of its old one or else after all the others.
pub spec fn Books.with_counter(self, section: Int, counter: [Digit], open: Mask) -> Books {
  require 0 <= section < @extents.size, section < @open.size

  extent = if @extents[section].size > 0 {
    @extents[section]
  } else {
    Extent { start: @digits.size, size: counter.size }
  }

  Books {
    ..self,
    open: @open.with_item_at(section, open),
    extents: @extents.with_item_at(section, extent),
    digits: part_of(@digits, 0, extent.start)
      + counter
      + part_of(@digits, extent.start + extent.size, @digits.size),
  }
}

// The section gets a counter that says what it should, and an entry to match.
pub proof fn Books.recount(
  self,
  section: Int,
  counter: [Digit],
  open: Mask,
  entry: Entry,
  stock: Stock,
  pending: [u64],
) {
  spec after = Books {
    ..@with_counter(section, counter, open),
    entries: @entries.with_item_at(section, entry),
    stocks: @stocks.with_item_at(section, stock),
    pending,
  }

  spec account = Account {
    ..@account(section),
    stock,
    fields: fields_of(entry),
    open,
    extent: after.extents[section],
    counter,
    debts: debts_of(pending, section),
  }

  require @are_sound(), 0 <= section < @padding(), counter.size == @shape.digit_counts[section]
  require pending == @pending
    or (@pending.size > 0 and section_of(@pending[0]) == section and pending == @pending[1..])
  require account.is_sound()

  claim after.are_sound()

  @look_up(section)
  prove are_apart(after.extents, @shape.digit_counts, after.digits.size)
  prove after.digits[account.extent.start..account.extent.start + counter.size] == counter
  prove after.account(section) == account
  prove pending == @pending or @pending == [@pending[0]] + pending
  prove every other in 0..@padding() {
    other == section or after.account(other) == @account(other)
  } by {
    @look_up(other)
    prove other == section or debts_of(pending, other) == debts_of(@pending, other)
    prove other == section
      or after.digits[@extents[other].start..@extents[other].start + @extents[other].size]
        == @account(other).counter
  }
}
