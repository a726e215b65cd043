// A block's second stage, in which each lane takes its places in order.
part of batch

// Takes one lane's places, and moves on any student whose option has closed since the block began.
// The first `changes` of `changed` are the turns that lost their favorite. Returns their new
// number.
inline fn settle_lane<n>(
  options: Options,
  k: Lane,
  turns_before: u32,
  turns: TurnCount,
  edit block: Choices,
  edit changed: [u32; queue_size],
  changes: Size,
  edit left: [u16],
  edit fills: List<Fill>,
  span: ProofOnly<Span>,
) -> Size {
  proved require options.layout.suits(n)
    and span.turns == turns
    and span.first_turn == turns_before
    and span.runs.size == lanes
  proved require span.runs[k].is_of(options)
    and is_at(span.runs[k].model, turns_before, left, fills)
  proved require span.is_settled(options, block, k * block_turns)
    and span.lists_changes(options, block, changed, changes)
  claim is_at(span.runs[k].model, turns_before + turns, left, fills)
  claim span.is_settled(options, block, (k + 1) * block_turns)
    and span.lists_changes(options, block, changed, result)

  start = k * block_turns
  run: ProofOnly<Run> = proof_only(span.runs[k])
  var first: Size = 0, count = changes
  loop {
    // The turns before `first` have taken their places, and no later one has taken any.
    invariant first <= turns and is_at(run.model, turns_before + first, left, fills)
    invariant span.is_settled(options, block, start + first)
      and span.lists_changes(options, block, changed, count)

    stop = take_places<n>(
      options,
      turns_before,
      block[start..start + turns],
      first,
      edit left,
      edit fills,
      run,
    )
    turn = stop else return count
    option = next_open<n>(options, block[start + turn], left, run, proof_only(turns_before + turn))
    spec (block_before, changed_before, count_before) = (block, changed, count)
    if options.is_favorite(block[start + turn]) {
      changed[count] = u32(start + turn)
      count += 1
    }

    block[start + turn] = option
    proof span.notes_a_move(
      options,
      block_before,
      changed_before,
      count_before,
      u32(start + turn),
      block,
      changed,
      count,
    )
    first = turn
  }
}

// The first option after `closed` that has a place in each section.
inline fn next_open<n>(
  options: Options,
  closed: OptionId,
  left: [u16],
  run: ProofOnly<Run>,
  turn: ProofOnly<Int>,
) -> OptionId {
  proved require options.layout.suits(n) and has_places(run.model, turn, left)
  proved require run.reaches(options, turn, closed) and not run.is_open(options, turn, closed)
  claim run.reaches(options, turn, result) and result >= options.students.size

  layout = options.layout
  proof run.stops_at_the_first_open_row(options, turn, closed)
  var option = options.after(closed)
  loop {
    proof run.reaches_a_whole_row(options, turn, option)
    row = layout.row<n>(options.words, option)
    var least = u16.max_value()
    for slot in 0..layout.slots<n>() {
      invariant least > 0 or not run.is_open(options, turn, option)

      least = min(least, left[layout.section<n>(row, slot)])
    }

    if least > 0 { return option }
    option += 1
  }
}

// Takes the places for one lane's turns in a block, from `first` on. Stops at the first turn whose
// option has closed since the block began, and returns it.
fn take_places<n>(
  options: Options,
  turns_before: u32,
  chosen: [OptionId],
  first: Size,
  edit left: [u16],
  edit fills: List<Fill>,
  run: ProofOnly<Run>,
) -> Size? {
  require left.size > options.layout.padding, chosen.size <= block_turns
  proved require options.layout.suits(n) and first <= chosen.size
  proved require run.is_of(options) and is_at(run.model, turns_before + first, left, fills)
  proved require every turn, option in chosen { run.reaches(options, turns_before + turn, option) }
  claim if result is some(turn) {
    first <= turn < chosen.size and not run.is_open(options, turns_before + turn, chosen[turn])
  }

  claim is_at(run.model, turns_before + (result else chosen.size), left, fills)
  claim every turn, option in chosen {
    if first <= turn < (result else chosen.size) {
      option == run.chosen(options, turns_before + turn)
    }
  }

  (layout, words) = (options.layout, options.words[..])
  for turn in first..chosen.size {
    taking: ProofOnly<Taking> = proof_only(
      Taking {
        model: run.model,
        turn: turns_before + turn,
        sections: run.sections(options, turns_before + turn, chosen[turn]),
      }
    )
    proof run.reaches_a_whole_row(options, taking.turn, chosen[turn])
    proof run.stops_at_the_first_open_row(options, taking.turn, chosen[turn])
    row = layout.row<n>(words, chosen[turn])
    if not take_row<n>(layout, row, turns_before, turn, edit left, edit fills, taking) {
      return turn
    }
  }

  none
}

// Takes a place in each of the row's sections. If one is full, it takes none, and returns false.
inline fn take_row<n>(
  layout: Layout,
  row: [u32],
  turns_before: u32,
  turn: Size,
  edit left: [u16],
  edit fills: List<Fill>,
  taking: ProofOnly<Taking>,
) -> Bool {
  spec is_open = taking.model.is_open(taking.turn, taking.sections)
  proved require layout.suits(n)
    and taking.is_of(layout, row)
    and taking.turn == turns_before + turn
  proved require is_at(taking.model, taking.turn, left, fills)
    and if is_open { taking.sections == taking.model.given(taking.turn) }
  claim result == is_open and is_at(taking.model, taking.turn + Int(result), left, fills)

  for slot in 0..layout.slots<n>() {
    invariant taking.has_taken(min(slot, taking.sections.size), left, fills)

    section = layout.section<n>(row, slot)
    count = left[section]
    if count > 1 {
      left[section] = count - 1
    } else if section == layout.padding {
      left[section] = u16.max_value()
    } else if count == 1 {
      left[section] = 0
      fills.push(Fill { turn: turns_before + u32(turn), section })
    } else {
      give_back(layout, row, slot, edit left, edit fills, taking)
      return false
    }
  }

  true
}

// Returns the places that were just taken for a row's first slots.
fn give_back(
  layout: Layout,
  row: [u32],
  slots: Size,
  edit left: [u16],
  edit fills: List<Fill>,
  taking: ProofOnly<Taking>,
) {
  proved require taking.is_of(layout, row) and taking.has_taken(slots, left, fills)
  claim is_at(taking.model, taking.turn, left, fills)

  for slot in reverse 0..slots {
    invariant taking.has_taken(slot, left, fills)

    section = layout.section<0>(row, slot)
    if left[section] == 0 { _ = fills.pop() }
    left[section] += 1
  }
}
