part of inputs

spec fn Reader.is_for(self, mapping: Mapping) -> Bool {
  @first_value == mapping.first_value
    and @offset == mapping.slot.offset
    and @mask == low_bits(mapping.slot.bits)
    and @sign_bit
      == if mapping.signal.sign is :signed { u64(1) << (mapping.slot.bits - 1) } else { 0 }
}

// The word of aligned values that a window becomes.
spec fn word_for(column: Column, window: u64) -> u64 {
  extend_signs(shifted(column.shifts, window), column.sign_bits, column.top_bits)
}

// The value that an Int stands for, which is different if it has an unsigned signal's 64th bit.
spec fn widened(signal: Signal, stored: Int) -> Int {
  if signal.sign is :unsigned and signal.width == 64 and stored < 0 {
    stored + (1 << 64)
  } else {
    stored
  }
}

// A subtraction that borrows nothing from above an offset can be done on just the bits from there.
proof fn extends_from_offset(word: u64, signs: u64, tops: u64, offset: Offset) {
  spec below = u64((u64(1) << offset) - 1)

  require signs & below <= tops & below, offset % 8 == 0

  claim extend_signs(word, signs, tops) >> offset
      == extend_signs(word >> offset, signs >> offset, tops >> offset)
        & (u64.max_value() >> offset) by {
    cases offset / 8
  }
}

// What `extend_signs` does to the lowest slot.
proof fn extends_lowest_slot(
  word: u64,
  signs: u64,
  tops: u64,
  width: Int,
  size: SlotBits,
  is_extended: Bool,
) {
  require 1 <= width <= size, not is_extended or width < size
  require word & low_bits(size) == word & low_bits(width)
  require signs & low_bits(size) == if is_extended { u64(1) << (width - 1) } else { 0 }
  require tops & low_bits(size) == if is_extended { u64(1) << (size - 1) } else { 0 }
  claim every k in 0..64 {
    k >= size
      or has_bit(extend_signs(word, signs, tops), k)
        == has_bit(word, if is_extended { min(k, width - 1) } else { k })
  } by {
    cases size
  }
}

// Each slot gets its field's bits, and above those, its sign bit or zeros.
proof fn bits_of_slot(column: Column, mapping: Mapping, window: u64) {
  require column.is_laid_out(:input), column.mappings.has(mapping)

  spec width = mapping.signal.width
  claim every k in 0..mapping.slot.bits {
    has_bit(word_for(column, window), mapping.slot.offset + k)
      == ((k < width or mapping.signal.sign is :signed)
        and has_bit(window, column.from(mapping) + min(k, width - 1)))
  }

  columns.masks_of_slot(column, :input, mapping)
  columns.signs_stay_below(column, mapping)
  offset = mapping.slot.offset
  size = mapping.slot.bits
  whole = shifted(column.shifts, window)
  word = whole >> offset
  signs = column.sign_bits >> offset
  tops = column.top_bits >> offset
  bits.bits_of_shifts(whole, offset)
  bits.bits_of_shifts(column.sign_bits, offset)
  bits.bits_of_shifts(column.top_bits, offset)
  prove every k in 0..size {
    has_bit(word, k) == (k < width and has_bit(window, column.from(mapping) + k))
  } by {
    columns.shifts_fill_slot(column, mapping, window, k)
  }

  has_only_low_bits(word, width, size)
  has_only_bit(signs, width - 1, size, mapping.is_extended())
  has_only_bit(tops, size - 1, size, mapping.is_extended())
  extends_lowest_slot(word, signs, tops, width, size, mapping.is_extended())
  extends_from_offset(whole, column.sign_bits, column.top_bits, offset)
  bits.bits_of_shifts(word_for(column, window), offset)
  bits.bits_of_shifts(u64.max_value(), offset)
  bits.bits_of_logic(extend_signs(word, signs, tops), u64.max_value() >> offset)
  prove every k in 0..size {
    has_bit(word_for(column, window), offset + k) == has_bit(extend_signs(word, signs, tops), k)
  }
}

proof fn has_only_low_bits(word: u64, width: Int, size: SlotBits) {
  require 1 <= width <= size, every k in 0..64 { not (width <= k < size and has_bit(word, k)) }
  claim word & low_bits(size) == word & low_bits(width) by bits
}

proof fn has_only_bit(word: u64, bit: Int, size: SlotBits, is_set: Bool) {
  require 0 <= bit < size,
    every k in 0..64 { k >= size or has_bit(word, k) == (is_set and k == bit) }
  claim word & low_bits(size) == if is_set { u64(1) << bit } else { 0 } by bits
}

// A Reader copies the slot's bits, and above those, its sign bit or zeros.
proof fn bits_of_value(reader: Reader, mapping: Mapping, word: u64) {
  require reader.is_for(mapping)

  spec size = mapping.slot.bits
  claim every k in 0..64 {
    has_bit(u64.wrap(reader.value_in(word)), k)
      == ((k < size or mapping.signal.sign is :signed)
        and has_bit(word, reader.offset + min(k, size - 1)))
  }

  slot = word >> reader.offset
  bits.bits_of_shifts(word, reader.offset)
  prove every k in 0..64 {
    has_bit(((slot & reader.mask) ^ reader.sign_bit) -% reader.sign_bit, k)
      == ((k < size or mapping.signal.sign is :signed) and has_bit(slot, min(k, size - 1)))
  } by {
    cases size, mapping.signal.sign
  }
}

// Whether the bits above the signal's width are all its sign bit, or zeros if it's unsigned.
spec fn is_extended(signal: Signal, word: u64) -> Bool {
  every k in 0..64 {
    k < signal.width
      or has_bit(word, k) == (signal.sign is :signed and has_bit(word, signal.width - 1))
  }
}

proof fn extended_value_fits(signal: Signal, stored: Int) {
  require 1 <= signal.width <= 64, Int.min_value() <= stored <= Int.max_value()
  claim is_extended(signal, u64.wrap(stored)) == can_hold(signal, widened(signal, stored)) by {
    cases signal.sign, signal.width
  }
}

// A window becomes a word in which each Reader finds its signal's value.
proof fn window_gives_value(
  column: Column,
  mapping: Mapping,
  reader: Reader,
  block: [u8],
  start: Int,
  window: u64,
) {
  require column.is_laid_out(:input), column.mappings.has(mapping), reader.is_for(mapping)
  require has_window(block, start, column.field_bits, window)

  spec stored = reader.value_in(word_for(column, window))
  claim has_value(
    block,
    start + column.from(mapping),
    mapping.signal,
    widened(mapping.signal, stored),
  )

  columns.masks_of_slot(column, :input, mapping)
  bits_of_slot(column, mapping, window)
  bits_of_value(reader, mapping, word_for(column, window))
  width = mapping.signal.width
  prove every k in 0..64 {
    has_bit(u64.wrap(stored), k)
      == ((k < width or mapping.signal.sign is :signed)
        and has_bit(window, column.from(mapping) + min(k, width - 1)))
  }

  extended_value_fits(mapping.signal, stored)
  prove u64.wrap(widened(mapping.signal, stored)) == u64.wrap(stored)
}
