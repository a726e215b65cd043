// How an option's row is laid out in words.
part of options

pub data Layout {
  width: Size,
  padding: SectionId,  // The id after the last section's.
  is_paired: Bool,     // Two slots share a word, if 16 bits can number the sections.
}

// The hot loops are generic in a width `n`. They are compiled for 5 and for 7, which unrolls them
// and makes them far faster, and for 0, which stands for any other layout.
pub fn Layout.fixed_width(self) -> Size {
  claim @suits(result)

  if @is_paired and @width <= 7 { @width } else { 0 }
}

fn Layout.new(most_sections: Size, padding: SectionId) -> Layout {
  claim result.is_valid() and result.width >= most_sections and result.padding == padding

  Layout { width: max(most_sections, 5) | 1, padding, is_paired: padding <= u16.max_value() }
}

// Code that's compiled for the width `n` can read this layout.
pub spec fn Layout.suits(self, n: Int) -> Bool { n == 0 or (@is_paired and @width == n and n <= 7) }

pub spec fn Layout.is_valid(self) -> Bool {
  @width % 2 == 1 and if @is_paired { @padding <= u16.max_value() }
}

pub spec fn Layout.row_size(self) -> Int {
  if @is_paired { @width / 2 + 1 } else { @width + 1 }
}

pub spec fn Layout.row_in(self, words: [u32], option: Int) -> [u32] {
  opaque

  start = option * @row_size()
  if 0 <= start and start + @row_size() <= words.size {
    words[start..start + @row_size()]
  } else {
    []
  }
}

pub spec fn Layout.slot_in(self, row: [u32], slot: Int) -> u32 {
  opaque

  if not @is_paired { return row.get(slot) else 0 }
  word = row.get(slot / 2) else 0
  if slot % 2 == 0 { word & 0xffff } else { word >> 16 }
}

// The row has just these sections, in order, and then padding.
pub spec fn Layout.lists(self, row: [u32], sections: [SectionId]) -> Bool {
  sections.size <= @width
    and every slot in 0..@width { @slot_in(row, slot) == (sections.get(slot) else @padding) }
}

pub spec fn Layout.packs(self, row: [u32], sections: [SectionId], misses_required: Bool) -> Bool {
  opaque

  @lists(row, sections) and @slot_in(row, @width) == Int(misses_required)
}

pub inline fn Layout.slots<n>(self) -> Size {
  if n > 0 { n } else { @width }
}

pub inline fn Layout.row_words<n>(self) -> Size { @word_of<n>(@slots<n>()) + 1 }

// Which of a row's words has this slot.
pub inline fn Layout.word_of<n>(self, slot: Size) -> Size {
  if n > 0 or @is_paired { slot >> 1 } else { slot }
}

pub inline fn Layout.unpack<n>(self, word: u32, slot: Size) -> u32 {
  if n == 0 and not @is_paired {
    word
  } else if (slot & 1) == 0 {
    word & 0xffff
  } else {
    word >> 16
  }
}

pub inline fn Layout.row<n>(self, words: [u32], option: OptionId) -> [u32] {
  claim if @suits(n) { result == @row_in(words, option) }

  start = Int(option) * @row_words<n>()
  words[start..start + @row_words<n>()]
}

pub inline fn Layout.section<n>(self, row: [u32], slot: Size) -> SectionId {
  claim if @suits(n) { result == @slot_in(row, slot) }

  @unpack<n>(row[@word_of<n>(slot)], slot)
}

pub inline fn Layout.misses_required<n>(self, row: [u32]) -> Bool {
  @section<n>(row, @slots<n>()) != 0
}

fn Layout.pack(self, edit row: [u32], sections: [SectionId], misses_required: Bool) {
  proved require @is_valid() and row.size == @row_size()
  proved require sections.size <= @width and every id in sections { id < @padding }
  claim @packs(row, sections, misses_required)

  flag = u32(Int(misses_required))
  if not @is_paired {
    row.fill(@padding)
    row[..sections.size].copy_from(sections)
    row[@width] = flag
    return
  }

  for at, edit word in row {
    high = if 2 * at + 1 == @width { flag } else { sections.get(2 * at + 1) else @padding }
    word = (sections.get(2 * at) else @padding) | (high << 16)
  }
}
