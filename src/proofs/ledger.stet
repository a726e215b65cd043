// Why each of the 512 lanes follows the model.
part of ledger

spec fn Ledger.shape(self) -> Shape {
  Shape {
    capacities: @capacities,
    mention_counts: @mention_counts,
    log_starts: @log_starts,
    digit_counts: @digit_counts,
    most_taken: @taken.size,
  }
}

spec fn Ledger.has_room_for(self, options: Options) -> Bool {
  count = @capacities.size
  @shape().is_valid()
    and has_mention_counts(@shape(), options)
    and count == options.layout.padding
    and @entries.size == count + 1
    and @open.size == count + 1
    and is_everyone(@open[count])
    and @log_starts[count] <= @logs.size <= max_position
    and @digits_used <= @digits.size
    and fields_of(@padding_entry) == Fields {
      shared: padding_places,
      in_lane_0: max_places_with_twins,
      position: @log_starts[count],
    }
}

// What the books need, beyond the ledger's own lists.
spec data Due { stocks: List<Stock>, logged: Int, is_logged: Int }

spec fn Due.with_stock(self, section: Size, stock: Stock) -> Due {
  require section < @stocks.size

  Due { ..self, stocks: @stocks.with_item_at(section, stock) }
}

spec fn Ledger.due_at(self, stage: Stage) -> Due {
  Due { stocks: stage.stocks([]), logged: @takers_used, is_logged: 0 }
}

spec fn Ledger.books(self, due: Due, pending: [u64]) -> Books {
  Books {
    shape: @shape(),
    stocks: due.stocks,
    entries: @entries,
    open: @open,
    logs: @logs,
    takers: Takers { masks: @takers, logged: due.logged, is_logged: due.is_logged },
    digits: @digits[..min(@digits_used, @digits.size)],
    extents: @extents,
    pending,
  }
}

spec fn Ledger.counter_of(self, section: Int) -> [Digit] {
  extent = @extents.get(section) else Extent {}
  (start, size) = (extent.start, extent.size)
  if 0 <= start <= start + size <= @digits.size { @digits[start..start + size] } else { [] }
}

proof fn start_sound(books: Books, places: [u16]) {
  require books.has_sizes(), books.has_padding(), books.pending.is_empty(), books.digits.is_empty()
  require books.extents == places.map(_ => Extent {})
  require every section, count in places {
    count <= books.shape.capacities[section]
      and books.stocks[section].earlier >= 0
      and books.stocks[section].recent >= 0
      and fields_of(books.entries[section])
        == Fields { shared: count, in_lane_0: count, position: books.shape.log_starts[section] }
      and every lane in 0..lanes {
        books.stocks[section].in_lane(lane) == count
          and is_on(books.open[section], lane) == (count > 0)
      }
  }

  claim books.are_sound()

  prove every section in 0..places.size { books.account(section).is_sound() }
}

proof fn a_full_section_is_split_or_unused(books: Books, section: Int, lane: Lane) {
  spec is_split = books.extents[section].size > 0

  require books.are_sound(),
    books.pending.is_empty(),
    0 <= section < books.padding(),
    books.stocks[section].in_lane(lane) == 0

  claim is_split == (fields_of(books.entries[section]).position < books.shape.log_starts[0])
  claim is_split or every each in 0..lanes { books.stocks[section].in_lane(each) == 0 }
  claim books.digits.size <= books.shape.log_starts[section] <= books.logs.size

  books.look_up(section)
}

spec fn can_spare(layout: Layout, row: [u32], entries: [Entry]) -> Bool {
  every slot in 0..layout.width { (entries.get(layout.slot_in(row, slot)) else -1) >= 0 }
}

spec fn is_row_of(layout: Layout, row: [u32], sections: [SectionId], books: Books) -> Bool {
  layout.padding == books.padding()
    and layout.lists(row, sections)
    and are_distinct_sections(sections, layout.padding)
}

spec fn Taker.is_in(self, books: Books) -> Bool {
  @in_lane_0 == Int(is_on(books.takers.at(@at), 0))
    and @is_logged == books.takers.is_logged
    and (@is_logged == 0 or @at < books.takers.logged)
}

proof fn everyone_gets_the_favorite(books: Books, stage: Stage) {
  spec layout = stage.options.layout
  spec favorite = stage.order[stage.turn]
  spec row = layout.row_in(stage.options.words, favorite)

  require stage.has_student(),
    books.are_sound(),
    books.pending.is_empty(),
    books.stocks == stage.stocks([])
  require has_mention_counts(books.shape, stage.options), can_spare(layout, row, books.entries)

  claim stage.is_alike() and is_row_of(layout, row, stage.sections(favorite), books)
  claim with_taken(books.stocks, stage.sections(favorite), all_lanes) == stage.stocks([favorite])
  claim follow_on(stage.stocks([favorite]), stage.at(stage.turn + 1).stocks([]))

  everyone_starts_at_the_favorite(stage)
  prove every section in 0..books.padding() {
    if books.entries[section] >= 0 {
      every lane in 0..lanes { stage.left(lane, section) > 0 }
    }
  } by {
    books.tell_the_truth(section)
  }

  prove every lane in 0..lanes {
    stage.chosen(lane) == favorite
      and stage.misses(lane) == (layout.slot_in(row, layout.width) != 0)
  } by {
    stage.runs[lane].stops_at_the_first_open_row(stage.options, stage.turn, favorite)
  }

  stage.one_more_option(books.shape, [], favorite, all_lanes, 0)
  stage.ends([favorite])
}

spec fn are_open_masks(open: [Mask], stage: Stage) -> Bool {
  opaque

  open.size == stage.options.layout.padding + 1 and every section, mask in open {
    every lane in 0..lanes {
      is_on(mask, lane)
        == (section == stage.options.layout.padding or stage.left(lane, section) > 0)
    }
  }
}

proof fn masks_match_the_model(books: Books, stage: Stage) {
  require books.are_sound(), books.pending.is_empty(), books.stocks == stage.stocks([])
  claim are_open_masks(books.open, stage)

  prove every section in 0..books.padding() {
    every lane in 0..lanes {
      is_on(books.open[section], lane) == (stage.left(lane, section) > 0)
    }
  } by {
    books.tell_the_truth(section)
  }
}

spec fn is_open_in(layout: Layout, row: [u32], open: [Mask], slots: Int, lane: Int) -> Bool {
  every slot in 0..slots {
    is_on(open.get(layout.slot_in(row, slot)) else no_lanes, lane)
  }
}

// Some lanes have found nothing before this option, and the mask has just those.
spec fn is_waiting_at(stage: Stage, option: Int, waiting: Mask) -> Bool {
  (any lane in 0..lanes { is_on(waiting, lane) }) and every lane in 0..lanes {
    if is_on(waiting, lane) { stage.reaches(lane, option) } else { stage.chosen(lane) < option }
  }
}

spec fn are_choices_before(stage: Stage, end: Int, taken: [OptionId], takers: [Mask]) -> Bool {
  opaque

  stage.are_new(taken)
    and takers.size == taken.size
    and (every at, option in taken { option < end and stage.gives(option, takers[at]) })
    and every lane in 0..lanes {
      stage.chosen(lane) >= end or includes(taken, stage.chosen(lane))
    }
}

spec fn are_the_choices(stage: Stage, taken: [OptionId], takers: [Mask]) -> Bool {
  stage.are_new(taken)
    and takers.size == taken.size
    and (every at, option in taken { stage.gives(option, takers[at]) })
    and every lane in 0..lanes { includes(taken, stage.chosen(lane)) }
}

proof fn everyone_starts_at_the_favorite(stage: Stage) {
  spec favorite = stage.order[stage.turn]

  require stage.has_student()

  claim favorite < stage.options.students.size and is_waiting_at(stage, favorite, all_lanes)
  claim are_choices_before(stage, favorite, [], [])

  counters.constant_masks()
}

// What each waiting lane does at this option.
spec fn stop_or_go_on(stage: Stage, option: Int, waiting: Mask, taking: Mask) -> Bool {
  next = stage.options.next(option)
  option < next and next >= stage.options.students.size and every lane in 0..lanes {
    is_on(taking, lane) == (stage.chosen(lane) == option)
      and if is_on(taking, lane) {
        stage.misses(lane) == (stage.options.slot(option, stage.options.layout.width) != 0)
      } else {
        if is_on(waiting, lane) { stage.reaches(lane, next) and next <= stage.chosen(lane) }
      }
  }
}

proof fn open_lanes_stop_here(
  stage: Stage,
  open: [Mask],
  option: OptionId,
  waiting: Mask,
  taking: Mask,
) {
  spec layout = stage.options.layout
  spec row = layout.row_in(stage.options.words, option)

  require stage.has_student(), are_open_masks(open, stage), is_waiting_at(stage, option, waiting)
  require every lane in 0..lanes {
    is_on(taking, lane)
      == (is_on(waiting, lane) and is_open_in(layout, row, open, layout.width, lane))
  }

  claim stop_or_go_on(stage, option, waiting, taking)

  stage.options.fallbacks_rise()
  spec next = stage.options.next(option)
  prove every lane in 0..lanes {
    if is_on(waiting, lane) {
      if is_on(taking, lane) {
        stage.chosen(lane) == option
          and stage.misses(lane) == (layout.slot_in(row, layout.width) != 0)
      } else {
        stage.reaches(lane, next) and next <= stage.chosen(lane)
      }
    }
  } by {
    stage.runs[lane].reaches_a_whole_row(stage.options, stage.turn, option)
    prove is_on(taking, lane) == stage.runs[lane].is_open(stage.options, stage.turn, option)
    stage.runs[lane].stops_at_the_first_open_row(stage.options, stage.turn, option)
  }
}

proof fn one_more_choice(
  stage: Stage,
  option: OptionId,
  waiting: Mask,
  taking: Mask,
  taken: [OptionId],
  takers: [Mask],
) {
  spec next = stage.options.next(option)

  require stage.has_student(),
    is_waiting_at(stage, option, waiting),
    stop_or_go_on(stage, option, waiting, taking)
  require are_choices_before(stage, option, taken, takers)

  claim if any lane in 0..lanes { is_on(taking, lane) } {
    are_choices_before(stage, next, taken + [option], takers + [taking])
  } else {
    are_choices_before(stage, next, taken, takers)
  }

  prove every lane in 0..lanes {
    if is_on(waiting, lane) { stage.are_new(taken + [option]) }
  } by {
    stage.reaches_a_new_option(lane, option)
  }
}

proof fn a_choice_can_be_taken(
  stage: Stage,
  shape: Shape,
  taken: [OptionId],
  takers: [Mask],
  at: Int,
) {
  spec sections = stage.sections(taken[at])
  spec layout = stage.options.layout

  require stage.has_student(),
    has_mention_counts(shape, stage.options),
    are_the_choices(stage, taken, takers)
  require 0 <= at < taken.size <= shape.most_taken

  claim are_distinct_sections(sections, layout.padding)
    and layout.lists(layout.row_in(stage.options.words, taken[at]), sections)
  claim with_taken(stage.stocks(taken[..at]), sections, takers[at]) == stage.stocks(taken[..at + 1])
  claim every section in sections {
    shape.allows(section, stage.stocks(taken[..at])[section], takers[at], Int(taken.size > 1))
  }

  stage.one_more_option(shape, taken[..at], taken[at], takers[at], Int(taken.size > 1))
}

// What the lane holds once the account's first debt is paid.
spec fn held_after_paying(account: Account, lane: Int) -> Int {
  account.held(lane) - Int(is_on(account.takers.at(account.debts.first() else 0), lane))
}

proof fn a_log_gives_the_counts(account: Account) {
  spec end = account.settled().position + account.takers.is_logged - account.log_start

  require account.is_sound(),
    account.extent.size <= 0,
    account.debts.size > 0,
    0 <= account.takers.is_logged <= 1

  claim 0 <= end <= min(account.room.size, account.capacity)
  claim every lane in 0..lanes {
    absences(account.takers.masks, account.room[..end], lane) == held_after_paying(account, lane)
  }
}

proof fn the_first_debt_can_be_paid(books: Books) {
  spec section = section_of(books.pending[0])
  spec account = books.account(section)
  spec position = account.fields.position + account.fields.shared

  require books.are_sound(), books.pending.size > 0

  claim section < books.padding()
    and account.debts == [taker_of(books.pending[0])] + debts_of(books.pending[1..], section)
  claim account.fields.shared == 1 - account.debts.size
    and position == account.settled().position + books.takers.is_logged
  claim every lane in 0..lanes { held_after_paying(account, lane) >= 0 }
  claim if account.extent.size > 0 {
    account.settled().position == account.extent.start
  } else {
    account.log_start <= position <= min(books.logs.size, account.log_start + account.capacity)
      and every lane in 0..lanes {
        absences(books.takers.masks, books.logs[account.log_start..position], lane)
          == held_after_paying(account, lane)
      }
  }

  books.look_up(section)
  if account.extent.size <= 0 {
    a_log_gives_the_counts(account)
    prove books.logs[account.log_start..position] == account.room[..position - account.log_start]
  }
}

proof fn pay_the_first_debt(books: Books, counter: [Digit], open: Mask, entry: Entry) {
  spec section = section_of(books.pending[0])
  spec account = books.account(section)
  spec moved = if account.extent.size > 0 {
    -books.takers.is_logged
  } else {
    books.digits.size - account.fields.position - account.fields.shared
  }

  require books.are_sound(),
    books.pending.size > 0,
    section < books.padding(),
    counter.size == books.shape.digit_counts[section]
  require fields_of(entry) == account.fields.plus(1, 0, moved)
  require every lane in 0..lanes {
    count_in(counter, lane) == held_after_paying(account, lane)
      and is_on(open, lane) == (count_in(counter, lane) > 0)
  }

  claim Books {
    ..books.with_counter(section, counter, open),
    entries: books.entries.with_item_at(section, entry),
    pending: books.pending[1..],
  }.are_sound()

  books.look_up(section)
  the_first_debt_can_be_paid(books)
  books.recount(section, counter, open, entry, books.stocks[section], books.pending[1..])
}
