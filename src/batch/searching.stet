// A block's first stage, in which the lanes search their students' lists by the masks.
part of batch

// Some of a block's turns, with the option that each has reached.
type Queue {
  positions: [u32; queue_size] = [0; queue_size],
  options: [OptionId; queue_size] = [0; queue_size],
}

// Adds the selected lanes after the first `size` entries, and returns the new size.
inline fn Queue.add(edit self, size: Size, positions: Row, options: Row, selected: u64) -> Size {
  claim result == size + picked(positions, selected, lanes).size
    and size <= result <= size + lanes <= queue_size
  claim @positions[..result] == (old @positions)[..size] + picked(positions, selected, lanes)
  claim every at in size..result {
    any k in 0..lanes {
      has_bit(selected, k) and @positions[at] == positions[k] and @options[at] == options[k]
    }
  }

  claim every at in 0..queue_size {
    size <= at < size + lanes
      or (@positions[at] == (old @positions)[at] and @options[at] == (old @options)[at])
  }

  proof picks_stay_paired(positions, options, selected, lanes)
  _ = append_selected(positions, selected, edit @positions, size)
  append_selected(options, selected, edit @options, size)
}

inline fn append_selected(
  row: Row,
  selected: u64,
  edit items: [u32; queue_size],
  size: Size,
) -> Size {
  claim size <= result <= size + lanes <= queue_size
  claim items[size..result] == picked(row, selected, lanes)
  claim every at in 0..queue_size { size <= at < size + lanes or items[at] == (old items)[at] }

  filters.append_selected_u32(row, selected, edit items, size)
}

// For each of these options, the mask of the lanes in which it has a full section.
inline fn closed_lanes<n>(layout: Layout, words: [u32], full: [u32], option: Row) -> Row {
  // The rows exist, and a u32 can number all the words, so `load_word` never wraps.
  proved require words.size <= u32.max_value()
    and every id in option { (id + 1) * layout.row_size() <= words.size }
  proved require layout.suits(n) and layout.is_valid()
  claim every k in 0..lanes {
    result[k] == full_in_any(layout, layout.row_in(words, option[k]), full, layout.width)
  }

  row_words = u32(layout.row_words<n>())
  var closed = [u32(0); lanes], loaded = [[u32(0); lanes]; 4]
  if n > 0 {
    // With the whole row asked for first, the gathers overlap more.
    for i in 0..(n + 1) / 2 {
      invariant every done in 0..i {
        every k in 0..lanes { layout.row_in(words, option[k]).get(done) == loaded[done][k] }
      }

      for k in 0..lanes {
        loaded[i][k] = load_word(layout, words, option[k], row_words, u32(i))
      }
    }

    for slot in 0..n {
      invariant every k in 0..lanes {
        closed[k] == full_in_any(layout, layout.row_in(words, option[k]), full, slot)
      }

      prove every k in 0..lanes {
        layout.unpack<n>(loaded[slot / 2][k], slot)
          == layout.slot_in(layout.row_in(words, option[k]), slot)
      }

      for k in 0..lanes {
        closed[k] |= full[layout.unpack<n>(loaded[slot / 2][k], slot)]
      }
    }
  } else {
    for slot in 0..layout.width {
      offset = u32(layout.word_of<n>(slot))
      for k in 0..lanes {
        loaded[0][k] = load_word(layout, words, option[k], row_words, offset)
      }

      prove every k in 0..lanes {
        layout.unpack<n>(loaded[0][k], slot)
          == layout.slot_in(layout.row_in(words, option[k]), slot)
      }

      for k in 0..lanes { closed[k] |= full[layout.unpack<n>(loaded[0][k], slot)] }
    }
  }

  closed
}

// A guard on this arithmetic would cost the gathers.
inline fn load_word(
  _layout: Layout,
  words: [u32],
  option: OptionId,
  row_words: u32,
  offset: u32,
) -> u32 {
  proved require offset < row_words and row_words == _layout.row_size()
  proved require (option + 1) * row_words <= words.size <= u32.max_value()
  claim _layout.row_in(words, option).get(offset) == result

  words[option *% row_words +% offset]
}

// Queues the turns whose favorite is closed, each at its first fallback, and returns how many.
simd fn test_favorites<n>(
  options: Options,
  full: [u32],
  block: Choices,
  turns: TurnCount,
  edit searching: Queue,
  span: ProofOnly<Span>,
) -> Size {
  require full.size > options.layout.padding
  proved require options.layout.suits(n)
    and span.turns == turns
    and span.has_favorites(options, block)
    and span.has_masks(options, full)
  claim result <= queue_size and span.has_fallbacks(options, searching, 0, result)
  claim every position: u32 { searching.positions[..result].count_of(position) <= 1 }

  simd.enable_gathers()
  (layout, words, fallbacks) = (options.layout, options.words[..], options.fallbacks[..])
  var count: Size = 0
  for turn in 0..turns {
    invariant count <= queue_size and every at in 0..count {
      span.is_closed_favorite(options, searching.positions[at], searching.options[at])
    }

    invariant every queued: u32 {
      searching.positions[..count].count_of(queued) <= Int(queued % block_turns < turn)
    }

    var position = [u32(0); lanes], favorite = [u32(0); lanes]
    for k in 0..lanes { position[k] = u32(k * block_turns) + u32(turn) }
    for k in 0..lanes { favorite[k] = block[position[k]] }
    prove every k in 0..lanes {
      span.reaches(options, position[k], favorite[k])
        and options.is_favorite(favorite[k])
        and has_row(options, favorite[k])
    } by {
      span.starts_at_the_favorite(options, block, position[k])
    }

    closed = closed_lanes<n>(layout, words, full, favorite)
    is_closed = u64(masks.bitmask_x16(k => ((closed[k] >> k) & 1) != 0))
    prove every k in 0..lanes {
      if has_bit(is_closed, k) { span.is_closed_favorite(options, position[k], favorite[k]) }
    } by {
      span.moves_past_a_full_section(options, full, position[k], favorite[k])
    }

    proof one_turn_is_picked_once(position, is_closed, turn, lanes)
    count = searching.add(count, position, favorite, is_closed)
  }

  for edit option in searching.options[..count] {
    option = fallbacks[option]
    words.prefetch(Int(option) * layout.row_words<n>())
    words.prefetch(Int(option) * layout.row_words<n>() + 16)
  }

  count
}

// Moves each queued turn down its list until its option is open, and then to `found`. The turns
// that are still searching are packed together after each step, so that no lane sits idle.
simd fn search_fallbacks<n>(
  options: Options,
  full: [u32],
  count: Size,
  edit searching: Queue,
  edit found: Queue,
  span: ProofOnly<Span>,
) {
  require full.size > options.layout.padding
  proved require options.layout.suits(n) and span.has_masks(options, full)
  proved require count <= queue_size and span.has_fallbacks(options, searching, 0, count)
  claim span.has_fallbacks(options, found, 0, count)
  claim every position: u32 {
    found.positions[..count].count_of(position)
      == (old searching).positions[..count].count_of(position)
  }

  simd.enable_gathers()
  (layout, words) = (options.layout, options.words[..])
  var remaining = count, found_size: Size = 0
  spec queued = searching.positions[..count]
  while remaining > 0 {
    invariant found_size + remaining == count
    invariant span.has_fallbacks(options, found, 0, found_size)
      and span.has_fallbacks(options, searching, 0, remaining)
    invariant every turn: u32 {
      found.positions[..found_size].count_of(turn) + searching.positions[..remaining].count_of(turn)
        == queued.count_of(turn)
    }

    spec waiting = searching
    var kept: Size = 0
    for at in 0..remaining by lanes {
      spec done = min(at, remaining)

      invariant kept <= done and found_size + kept + remaining - done == count
      invariant every later in done..remaining {
        searching.positions[later] == waiting.positions[later]
          and searching.options[later] == waiting.options[later]
      }

      invariant span.has_fallbacks(options, found, 0, found_size)
        and span.has_fallbacks(options, searching, 0, kept)
      invariant every turn: u32 {
        found.positions[..found_size].count_of(turn)
            + searching.positions[..kept].count_of(turn)
            + waiting.positions[done..remaining].count_of(turn)
          == queued.count_of(turn)
      }

      (positions, reached) =
        (searching.positions[at..at + lanes], searching.options[at..at + lanes])
      var position = [u32(0); lanes], option = [u32(0); lanes]
      used = u32(min(remaining - at, lanes))
      for k in 0..lanes { position[k] = positions[k] }
      for k in 0..lanes { option[k] = reached[k] }
      for k in 0..lanes {
        option[k] = if u32(k) < used { option[k] } else { 0 }
      }

      prove position[..used] == waiting.positions[at..at + used]
      prove every k in 0..used { span.is_fallback(options, position[k], option[k]) }
      prove every k in 0..lanes { has_row(options, option[k]) } by {
        span.reaches_a_row(
          options,
          position[if k < used { k } else { 0 }],
          option[if k < used { k } else { 0 }],
        )
      }

      closed = closed_lanes<n>(layout, words, full, option)
      is_closed =
        u64(masks.bitmask_x16(k => ((closed[k] >> (position[k] / block_turns % lanes)) & 1) != 0))
      is_used = (u64(1) << used) - 1
      prove every k in 0..used {
        if has_bit(is_closed, k) { span.is_fallback(options, position[k], option[k] + 1) }
      } by {
        span.moves_past_a_full_section(options, full, position[k], option[k])
      }

      proof masks_split_a_row(position, is_closed, used)
      found_size = found.add(found_size, position, option, is_used & ~is_closed)
      for k in 0..lanes { option[k] += 1 }
      kept = searching.add(kept, position, option, is_used & is_closed)
    }

    remaining = kept
  }
}
