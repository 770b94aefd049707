part of inputs

spec fn Reader.is_for(self, mapping: Mapping) -> Bool {
  @first_value == mapping.first_value
    and @offset == mapping.slot.offset
    and @mask == low_bits(mapping.slot.bits)
    and @sign_bit
      == if mapping.signal.sign is :signed { u64(1) << (mapping.slot.bits - 1) } else { 0 }
}

// The word of aligned values that a window becomes.
spec fn word_for(column: Column, window: u64) -> u64 {
  extend_signs(shifted(column.shifts, window), column.narrow_signs, column.narrow_tops)
}

// The value that an Int stands for, which is different if it has an unsigned signal's 64th bit.
pub spec fn widened(signal: Signal, stored: Int) -> Int {
  if signal.sign is :unsigned and signal.width == 64 and stored < 0 {
    stored + (1 << 64)
  } else {
    stored
  }
}

// A subtraction that borrows nothing from above an offset can be done on just the bits from there.
proof fn extends_from_offset(word: u64, signs: u64, tops: u64, offset: Offset) {
  spec below = u64((u64(1) << offset) - 1)

  require signs & below <= tops & below, offset % 8 == 0

  claim extend_signs(word, signs, tops) >> offset
    == extend_signs(word >> offset, signs >> offset, tops >> offset) & (u64.max_value() >> offset)
}

// What `extend_signs` does to the lowest slot.
proof fn extends_lowest_slot(
  word: u64,
  signs: u64,
  tops: u64,
  width: Int,
  size: SlotBits,
  is_extended: Bool,
) {
  require 1 <= width <= size, not is_extended or width < size
  require word & low_bits(size) == word & low_bits(width)
  require signs & low_bits(size) == if is_extended { u64(1) << (width - 1) } else { 0 }
  require tops & low_bits(size) == if is_extended { u64(1) << (size - 1) } else { 0 }
  claim every k in 0..64 {
    k >= size
      or has_bit(extend_signs(word, signs, tops), k)
        == has_bit(word, if is_extended { min(k, width - 1) } else { k })
  }
}

// Each slot gets its field's bits, and above those, its sign bit or zeros.
proof fn bits_of_slot(column: Column, mapping: Mapping, window: u64) {
  require column.is_laid_out(:input), column.mappings.has(mapping)

  spec width = mapping.signal.width
  claim every k in 0..mapping.slot.bits {
    has_bit(word_for(column, window), mapping.slot.offset + k)
      == ((k < width or mapping.signal.sign is :signed)
        and has_bit(window, column.from(mapping) + min(k, width - 1)))
  }

  columns.masks_of_slot(column, :input, mapping)
  columns.signs_stay_below(column, mapping)
  offset = mapping.slot.offset
  size = mapping.slot.bits
  whole = shifted(column.shifts, window)
  word = whole >> offset
  signs = column.narrow_signs >> offset
  tops = column.narrow_tops >> offset
  prove every k in 0..size {
    has_bit(word, k) == (k < width and has_bit(window, column.from(mapping) + k))
  } by {
    columns.shifts_fill_slot(column, mapping, window, k)
  }

  has_only_low_bits(word, width, size)
  has_only_bit(signs, width - 1, size, mapping.is_extended())
  has_only_bit(tops, size - 1, size, mapping.is_extended())
  extends_lowest_slot(word, signs, tops, width, size, mapping.is_extended())
  extends_from_offset(whole, column.narrow_signs, column.narrow_tops, offset)
}

proof fn has_only_low_bits(word: u64, width: Int, size: SlotBits) {
  require 1 <= width <= size, every k in 0..64 { not (width <= k < size and has_bit(word, k)) }
  claim word & low_bits(size) == word & low_bits(width) by bits
}

proof fn has_only_bit(word: u64, bit: Int, size: SlotBits, is_set: Bool) {
  require 0 <= bit < size,
    every k in 0..64 { k >= size or has_bit(word, k) == (is_set and k == bit) }
  claim word & low_bits(size) == if is_set { u64(1) << bit } else { 0 } by bits
}

// A Reader copies the slot's bits, and above those, its sign bit or zeros.
proof fn bits_of_value(reader: Reader, mapping: Mapping, word: u64) {
  require reader.is_for(mapping)

  spec size = mapping.slot.bits
  claim every k in 0..64 {
    has_bit(u64.wrap(reader.value_in(word)), k)
      == ((k < size or mapping.signal.sign is :signed)
        and has_bit(word, reader.offset + min(k, size - 1)))
  }

  slot = word >> reader.offset
  bits.bits_of_shifts(word, reader.offset)
  prove every k in 0..64 {
    has_bit(((slot & reader.mask) ^ reader.sign_bit) -% reader.sign_bit, k)
      == ((k < size or mapping.signal.sign is :signed) and has_bit(slot, min(k, size - 1)))
  }
}

// Whether the bits above the signal's width are all its sign bit, or zeros if it's unsigned.
spec fn is_extended(signal: Signal, word: u64) -> Bool {
  every k in 0..64 {
    k < signal.width
      or has_bit(word, k) == (signal.sign is :signed and has_bit(word, signal.width - 1))
  }
}

proof fn extended_value_fits(signal: Signal, stored: Int) {
  require 1 <= signal.width <= 64, Int.min_value() <= stored <= Int.max_value()
  claim is_extended(signal, u64.wrap(stored)) == can_hold(signal, widened(signal, stored))
}

// A window becomes a word in which each Reader finds its signal's value.
proof fn window_gives_value(
  column: Column,
  mapping: Mapping,
  reader: Reader,
  block: [u8],
  start: Int,
  window: u64,
) {
  require column.is_laid_out(:input), column.mappings.has(mapping), reader.is_for(mapping)
  require has_window(block, start, column.field_bits, window)

  spec stored = reader.value_in(word_for(column, window))
  claim has_value(
    block,
    start + column.from(mapping),
    mapping.signal,
    widened(mapping.signal, stored),
  )

  columns.masks_of_slot(column, :input, mapping)
  bits_of_slot(column, mapping, window)
  bits_of_value(reader, mapping, word_for(column, window))
  width = mapping.signal.width
  prove every k in 0..64 {
    has_bit(u64.wrap(stored), k)
      == ((k < width or mapping.signal.sign is :signed)
        and has_bit(window, column.from(mapping) + min(k, width - 1)))
  }

  extended_value_fits(mapping.signal, stored)
  prove u64.wrap(widened(mapping.signal, stored)) == u64.wrap(stored)
}

// Whether the word is what some window becomes that has the fields of the column's drive `i`.
spec fn is_word_for(column: Column, block: [u8], i: Int, word: u64) -> Bool {
  opaque
  any window: u64 {
    has_window(block, column.windows.start(i), column.field_bits, window)
      and word == word_for(column, window)
  }
}

proof fn window_gives_word(column: Column, block: [u8], i: Int, window: u64) {
  require has_window(block, column.windows.start(i), column.field_bits, window)
  claim is_word_for(column, block, i, word_for(column, window))
}

// Whether the column's first drives have their words, and the Ints that go with those.
spec fn is_unpacked(column: Column, block: [u8], words: [u64], values: [Int], count: Int) -> Bool {
  column.start + column.room <= words.size
    and every i in 0..min(min(count, column.drives.count), column.room) {
      is_word_for(column, block, i, words[column.start + i]) and every mapping in column.mappings {
        values.get(mapping.first_value + i) == Reader.new(mapping).value_in(words[column.start + i])
      }
    }
}

// Whether the windows from drive `from` on are waiting in the column's words, if it needs them.
spec fn is_gathered(column: Column, block: [u8], words: [u64], from: Int) -> Bool {
  column.shuffles is not none or column.room == 1 or every i in from..column.drives.count {
    words.get(column.start + i) is some(word) and is_window(block, column.windows.start(i), word)
  }
}

spec fn can_unpack(
  column: Column,
  readers: [Reader],
  block: [u8],
  word_count: Int,
  value_count: Int,
) -> Bool {
  block.size >= piece
    and column.can_run(:input, block.size)
    and column.start + column.room <= word_count
    and column.end_value() <= value_count
    and are_readers_of(readers, column.mappings)
}

spec fn are_readers_of(readers: [Reader], mappings: [Mapping]) -> Bool {
  readers.size == mappings.size
    and every i in 0..readers.size { readers[i] == Reader.new(mappings[i]) }
}

// Whether each of a signal's Ints is what its slot holds.
spec fn is_in_step(mapping: Mapping, words: [u64], values: [Int]) -> Bool {
  mapping.slot.start + mapping.slot.drives.count <= words.size
    and mapping.first_value + mapping.slot.drives.count <= values.size
    and every i in 0..mapping.slot.drives.count {
      values[mapping.first_value + i] == Reader.new(mapping).value_in(words[mapping.slot.start + i])
    }
}

// Whether each of a signal's Ints is what the block has for that drive.
spec fn is_from(plan: Plan, mapping: Mapping, block: [u8], values: [Int]) -> Bool {
  every i in 0..mapping.slot.drives.count {
    values.get(mapping.first_value + i) is some(stored)
      and has_value(
        block,
        plan.start_of(mapping, mapping.slot.drives.first + i),
        mapping.signal,
        widened(mapping.signal, stored),
      )
  }
}

proof fn word_gives_value(column: Column, mapping: Mapping, block: [u8], i: Int, word: u64) {
  require column.is_laid_out(:input),
    column.mappings.has(mapping),
    is_word_for(column, block, i, word)

  spec start = column.windows.start(i)
  spec value = widened(mapping.signal, Reader.new(mapping).value_in(word))
  claim has_value(block, start + column.from(mapping), mapping.signal, value)

  prove every window: u64 {
    if has_window(block, start, column.field_bits, window) and word == word_for(column, window) {
      has_value(block, start + column.from(mapping), mapping.signal, value)
    }
  } by {
    window_gives_value(column, mapping, Reader.new(mapping), block, start, window)
  }
}

proof fn column_gives_signal(
  compiled: Plan,
  column: Column,
  mapping: Mapping,
  block: [u8],
  words: [u64],
  values: [Int],
) {
  require compiled.is_valid(), compiled.direction is :input, values.size == compiled.value_count
  require compiled.columns.has(column), column.mappings.has(mapping)
  require is_unpacked(column, block, words, values, column.room)
  claim is_in_step(mapping, words, values) and is_from(compiled, mapping, block, values)

  plan.column_has_mapping(compiled, column, mapping)
  prove every i in 0..column.drives.count {
    has_value(
      block,
      column.windows.start(i) + column.from(mapping),
      mapping.signal,
      widened(mapping.signal, values[mapping.first_value + i]),
    )
  } by {
    word_gives_value(column, mapping, block, i, words[column.start + i])
  }
}

proof fn columns_give_signals(compiled: Plan, block: [u8], words: [u64], values: [Int]) {
  require compiled.is_valid(), compiled.direction is :input, values.size == compiled.value_count
  require every column in compiled.columns {
    is_unpacked(column, block, words, values, column.room)
  }

  claim every m, mapping in compiled.mappings {
    is_in_step(mapping, words, values) and is_from(compiled, mapping, block, values)
  } by {
    plan.mapping_has_column(compiled, m)
    if compiled.columns.first_where(it => it.mappings.has(mapping)) is some(column) {
      column_gives_signal(compiled, column, mapping, block, words, values)
    }
  }
}

// The bytes after the wiring's make no difference.
proof fn spare_bytes_are_ignored(
  compiled: Plan,
  mapping: Mapping,
  used: [u8],
  block: [u8],
  values: [Int],
) {
  require compiled.is_valid(),
    compiled.mappings.has(mapping),
    is_from(compiled, mapping, used, values)

  spec size = compiled.block_size()

  require size <= min(used.size, block.size), used[..size] == block[..size]

  claim is_from(compiled, mapping, block, values)

  plan.mapping_is_inside(compiled, mapping)
  bits.same_bytes_have_same_bits(used, block, size)
}

// A column's safe word has each signal's safe value.
proof fn safe_word_gives_value(column: Column, mapping: Mapping) {
  require column.is_laid_out(:input),
    column.mappings.has(mapping),
    can_hold(mapping.signal, mapping.signal.safe)

  spec safe = Int.wrap(mapping.signal.safe)
  claim Reader.new(mapping).value_in(column.safe_word) == safe

  columns.masks_of_slot(column, :input, mapping)
  safe_value_is_stored(mapping.signal)
  extended_value_fits(mapping.signal, safe)
  bits_of_value(Reader.new(mapping), mapping, column.safe_word)
  bits.same_bits_are_equal(u64.wrap(Reader.new(mapping).value_in(column.safe_word)), u64.wrap(safe))
}

proof fn safe_value_is_stored(signal: Signal) {
  require can_hold(signal, signal.safe)
  claim widened(signal, Int.wrap(signal.safe)) == signal.safe
}

proof fn safe_values_are_in_step(compiled: Plan, words: [u64], values: [Int]) {
  require compiled.is_valid(), compiled.direction is :input
  require words == compiled.safe_words(), values == compiled.safe_values()
  claim every m, mapping in compiled.mappings { is_in_step(mapping, words, values) } by {
    plan.mapping_has_column(compiled, m)
    if compiled.columns.first_where(it => it.mappings.has(mapping)) is some(column) {
      plan.column_has_mapping(compiled, column, mapping)
      safe_word_gives_value(column, mapping)
    }
  }
}

// Whether the first signals have the Ints of these words from drive `at` on. Those of earlier
// drives and of other columns haven't changed.
spec fn are_stored(
  column: Column,
  count: Int,
  at: Int,
  words: [u64],
  before: [Int],
  after: [Int],
) -> Bool {
  count <= column.mappings.size
    and is_same_outside(before, after, column.first_value(), column.end_value())
    and (every mapping in column.mappings {
      every i in 0..at {
        after.get(mapping.first_value + i) == before.get(mapping.first_value + i)
      }
    })
    and every j in 0..count {
      every k in 0..words.size {
        after.get(column.mappings[j].first_value + at + k)
          == Reader.new(column.mappings[j]).value_in(words[k])
      }
    }
}

proof fn stores_one_more(
  column: Column,
  done: Int,
  at: Int,
  words: [u64],
  first: [Int],
  before: [Int],
  after: [Int],
) {
  require column.has_rows(),
    0 <= done < column.mappings.size,
    0 <= at,
    at + words.size <= column.room

  spec start = column.mappings[done].first_value + at

  require are_stored(column, done, at, words, first, before),
    is_same_outside(before, after, start, start + words.size)
  require every k in 0..words.size {
    after.get(start + k) == Reader.new(column.mappings[done]).value_in(words[k])
  }

  claim are_stored(column, done + 1, at, words, first, after)
}

proof fn no_signs_to_extend(column: Column) {
  require column.is_laid_out(:input), column.narrow_signs == 0
  claim every word: u64 {
    extend_signs(word, column.narrow_signs, column.narrow_tops) == word
  }

  prove every mapping in column.mappings { not mapping.is_extended() } by {
    prove not has_bit(column.narrow_signs, mapping.slot.offset + (mapping.signal.width - 1))
  }

  bits.same_bits_are_equal(column.narrow_tops, 0)
}

proof fn no_sign_to_read(column: Column, mapping: Mapping) {
  require column.is_laid_out(:input), column.mappings.has(mapping), column.all_signs == 0
  claim Reader.new(mapping).sign_bit == 0

  prove not has_bit(column.all_signs, mapping.slot.offset + (mapping.signal.width - 1))
}

// A group has just one input of each name.
pub proof fn names_are_distinct(inputs: Inputs) {
  claim every a: Input, b: Input {
    if inputs.has(a)
        and inputs.has(b)
        and a.group() == b.group()
        and a.signal().name == b.signal().name {
      identical(a, b)
    }
  }

  plan.mappings_are_apart(inputs.plan)
}
