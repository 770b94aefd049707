part of columns

// Whether some shift takes one bit to another.
pub spec fn moves(shifts: [Shift], from: Int, to: Int) -> Bool {
  any shift in shifts { shift.moves(from, to) }
}

pub spec fn Shift.moves(self, from: Int, to: Int) -> Bool {
  0 <= from < 64 and has_bit(@mask, to) and (from + @distance) % 64 == to
}

// The bit of the window at which a signal starts.
pub spec fn Column.from(self, mapping: Mapping) -> Int { mapping.signal.position - @origin }

// Whether a signal is inside the window, and fits its slot.
pub spec fn Column.has_room_for(self, mapping: Mapping) -> Bool {
  Mapping { signal, slot, .. } = mapping
  slot.has_room_for(signal)
    and 0 <= @from(mapping) <= 64 - signal.width
    and slot.drives == @drives
    and slot.start == @start
}

pub spec fn Slot.has_bit(self, bit: Int) -> Bool { @offset <= bit < @offset + @bits }

pub spec fn Slot.is_apart_from(self, other: Slot) -> Bool {
  @offset + @bits <= other.offset or other.offset + other.bits <= @offset
}

// Whether a bit of the window and a bit of the word are the same bit of some signal.
pub spec fn Column.links(self, in_window: Int, in_word: Int) -> Bool {
  any mapping in @mappings {
    0 <= in_window - @from(mapping) < mapping.signal.width
      and in_word - mapping.slot.offset == in_window - @from(mapping)
  }
}

pub spec fn Column.has_shifts(self, direction: Direction) -> Bool {
  every in_window in 0..64 {
    every in_word in 0..64 {
      @links(in_window, in_word) == match direction {
        :input => moves(@shifts, in_window, in_word)
        :output => moves(@shifts, in_word, in_window)
      }
    }
  }
}

pub spec fn Mapping.has_sign_at(self, bit: Int) -> Bool {
  @signal.sign is :signed and bit == @slot.offset + @signal.width - 1
}

pub spec fn Mapping.is_extended(self) -> Bool {
  @signal.sign is :signed and @signal.width < @slot.bits
}

// Whether each of the column's masks has just the bits that its comment says.
pub spec fn Column.has_masks(self) -> Bool {
  (every k in 0..64 {
    has_bit(@field_bits, k)
      == any mapping in @mappings { 0 <= k - @from(mapping) < mapping.signal.width }
  })
    and (every k in 0..64 {
      has_bit(@all_signs, k) == any mapping in @mappings { mapping.has_sign_at(k) }
    })
    and (every k in 0..64 {
      has_bit(@narrow_signs, k)
        == any mapping in @mappings { mapping.is_extended() and mapping.has_sign_at(k) }
    })
    and (every k in 0..64 {
      has_bit(@narrow_tops, k) == any mapping in @mappings {
        mapping.is_extended() and k == mapping.slot.offset + mapping.slot.bits - 1
      }
    })
    and every k in 0..64 {
      has_bit(@safe_word, k) == any mapping in @mappings {
        mapping.slot.has_bit(k) and has_bit(u64.wrap(mapping.signal.safe), k - mapping.slot.offset)
      }
    }
}

pub spec fn Column.has_slots(self) -> Bool {
  (every mapping in @mappings { @has_room_for(mapping) }) and every j in 0..@mappings.size {
    every i in 0..j { @mappings[i].slot.is_apart_from(@mappings[j].slot) }
  }
}

pub spec fn Column.is_laid_out(self, direction: Direction) -> Bool {
  opaque
  @has_slots()
    and @has_masks()
    and @has_shifts(direction)
    and share_no_distance(@shifts)
    and @shifts.size <= @mappings.size
}

// Whether each aligned run of this many bits is either all taken or all free.
spec fn is_whole(taken: u64, bits: SlotBits) -> Bool {
  every i in 0..8 {
    i * bits >= 64
      or (taken >> (i * bits)) & low_bits(bits) == 0
      or (taken >> (i * bits)) & low_bits(bits) == low_bits(bits)
  }
}

proof fn smaller_runs_are_whole(taken: u64, larger: SlotBits, bits: SlotBits) {
  require is_whole(taken, larger), bits <= larger
  claim is_whole(taken, bits)
}

proof fn some_slot_is_free(taken: u64, bits: SlotBits) {
  require is_whole(taken, bits), taken != u64.max_value()
  claim any i in 0..64 / bits { (taken >> (i * bits)) & low_bits(bits) == 0 }
}

proof fn takes_a_slot(taken: u64, bits: SlotBits, offset: Offset) {
  require is_whole(taken, bits), offset % bits == 0, (taken >> offset) & low_bits(bits) == 0

  spec after = taken | (low_bits(bits) <<% offset)
  claim is_whole(after, bits)
  claim after.count_ones() == taken.count_ones() + bits
  claim every k in 0..64 {
    has_bit(after, k) == (has_bit(taken, k) or offset <= k < offset + bits)
  }

  claim every k in offset..offset + bits { not has_bit(taken, k) }
}

pub proof fn bits_of_mask(count: Int, offset: Int) {
  require 1 <= count <= 64, 0 <= offset < 64
  claim every k in 0..64 {
    has_bit(low_bits(count) <<% offset, k) == (offset <= k < offset + count)
  }

  claim every k in 0..64 { has_bit(low_bits(count), k) == (k < count) }
}

// What the shifts make of a word.
pub spec fn shifted(shifts: [Shift], word: u64) -> u64 {
  last = shifts.last() else return 0
  shifted(shifts[..shifts.size - 1], word) | (word.rotate_left(last.distance) & last.mask)
}

pub proof fn bit_of_shifted(shifts: [Shift], word: u64, to: Int) {
  require 0 <= to < 64
  claim has_bit(shifted(shifts, word), to)
    == any from in 0..64 { moves(shifts, from, to) and has_bit(word, from) }

  if shifts.last() is some(last) {
    rest = shifts[..shifts.size - 1]
    bit_of_shifted(rest, word, to)
    bits.bits_of_rotations(word, last.distance)
  }
}

// No other signal's slot has a bit of this one's.
proof fn slot_is_alone(column: Column, mapping: Mapping) {
  require column.has_slots(), column.mappings.has(mapping)
  claim every other in column.mappings {
    other == mapping or other.slot.is_apart_from(mapping.slot)
  }
}

// What each of the column's masks has in one signal's slot.
pub proof fn masks_of_slot(column: Column, direction: Direction, mapping: Mapping) {
  require column.is_laid_out(direction), column.mappings.has(mapping)

  spec offset = mapping.slot.offset
  spec size = mapping.slot.bits
  claim column.has_room_for(mapping)
  claim every k in 0..mapping.signal.width { has_bit(column.field_bits, column.from(mapping) + k) }
  claim every k in 0..size {
    has_bit(column.all_signs, offset + k) == mapping.has_sign_at(offset + k)
  }

  claim every k in 0..size {
    has_bit(column.narrow_signs, offset + k)
      == (mapping.is_extended() and k == mapping.signal.width - 1)
  }

  claim every k in 0..size {
    has_bit(column.narrow_tops, offset + k) == (mapping.is_extended() and k == size - 1)
  }

  claim every k in 0..size {
    has_bit(column.safe_word, offset + k) == has_bit(u64.wrap(mapping.signal.safe), k)
  }
}

// An input's slot gets the bits of its field, and zeros above them.
pub proof fn shifts_fill_slot(column: Column, mapping: Mapping, window: u64, k: Int) {
  require column.is_laid_out(:input), column.mappings.has(mapping), 0 <= k < mapping.slot.bits
  claim has_bit(shifted(column.shifts, window), mapping.slot.offset + k)
    == (k < mapping.signal.width and has_bit(window, column.from(mapping) + k))

  unfold column.is_laid_out(:input)
  to = mapping.slot.offset + k
  bit_of_shifted(column.shifts, window, to)
  prove every from in 0..64 {
    column.links(from, to) == (k < mapping.signal.width and from == column.from(mapping) + k)
  }
}

// Below any slot, each sign bit has a top bit above it.
pub proof fn signs_stay_below(column: Column, mapping: Mapping) {
  require column.is_laid_out(:input), column.mappings.has(mapping)

  spec below = (u64(1) << mapping.slot.offset) - 1
  claim column.narrow_signs & u64(below) <= column.narrow_tops & u64(below)

  prove every bit in 0..mapping.slot.offset {
    if has_bit(column.narrow_signs, bit) {
      has_bit_between(column.narrow_tops, bit, mapping.slot.offset)
    }
  } by {
    sign_has_top(column, mapping, bit)
  }

  higher_bits_win(column.narrow_signs, column.narrow_tops, mapping.slot.offset)
}

spec fn has_bit_between(word: u64, low: Int, high: Int) -> Bool {
  any bit in low + 1..high { has_bit(word, bit) }
}

proof fn sign_has_top(column: Column, mapping: Mapping, bit: Int) {
  require column.is_laid_out(:input), column.mappings.has(mapping)
  require bit < mapping.slot.offset, has_bit(column.narrow_signs, bit)
  claim has_bit_between(column.narrow_tops, bit, mapping.slot.offset)

  slot_is_alone(column, mapping)
  if column.mappings.first_where(it => it.is_extended() and it.has_sign_at(bit)) is some(other) {
    top = other.slot.offset + other.slot.bits - 1
    prove bit < top < mapping.slot.offset and has_bit(column.narrow_tops, top)
  }
}

proof fn higher_bits_win(low: u64, high: u64, end: Offset) {
  require every bit in 0..end {
    if has_bit(low, bit) { has_bit_between(high, bit, end) }
  }

  spec below = u64((u64(1) << end) - 1)
  claim low & below <= high & below

  if low & below != 0 {
    highest = (low & below).bit_width() - 1
    prove has_bit(low, highest) and highest < end by bits
    prove every top in highest + 1..end {
      if has_bit(high, top) { low & below <= high & below }
    } by {
      higher_bit_wins(low & below, high, top, end)
    }
  }
}

proof fn higher_bit_wins(low: u64, high: u64, bit: Int, end: Int) {
  require low.bit_width() <= bit < end < 64, has_bit(high, bit)
  claim low <= high & u64((u64(1) << end) - 1)
}

// The column's Ints are those from `first_value` up to `end_value`.
pub spec fn Column.first_value(self) -> Int {
  if @mappings.size > 0 { @mappings[0].first_value } else { 0 }
}

pub spec fn Column.end_value(self) -> Int {
  if @mappings.size > 0 { @mappings[@mappings.size - 1].first_value + @room } else { 0 }
}

pub spec fn Column.comes_before(self, other: Column) -> Bool {
  @start + @room <= other.start and @end_value() <= other.first_value()
}

// Each signal has a row of the column's Ints to itself.
pub spec fn Column.has_rows(self) -> Bool {
  0 < @mappings.size <= 8
    and (every mapping in @mappings {
      @first_value() <= mapping.first_value and mapping.first_value + @room <= @end_value()
    })
    and every j in 0..@mappings.size {
      every i in 0..j { @mappings[i].first_value + @room <= @mappings[j].first_value }
    }
}

// What a cycle relies on about a column, in a block of this size.
pub spec fn Column.can_run(self, direction: Direction, block_size: Int) -> Bool {
  @is_laid_out(direction)
    and @has_shuffles(direction)
    and @has_slots()
    and @has_rows()
    and @room == @drives.padded_count()
    and @room <= max_size
    and @end_value() <= max_size
    and @selection().is_inside(block_size)
    and (@drives.count == 0 or @windows.start(@drives.count - 1) < 8 * block_size)
}

// Whether a word has a value's bits in the part of the slot that's sent.
pub spec fn Mapping.is_in(self, word: u64, value: Int) -> Bool {
  every k in 0..@signal.width {
    has_bit(word, @slot.offset + k) == has_bit(u64.wrap(value), k)
  }
}

// The shifts of an output column give nothing outside its fields.
pub proof fn shifts_stay_in_fields(column: Column, word: u64) {
  require column.is_laid_out(:output)

  spec window = shifted(column.shifts, word)
  claim window & ~column.field_bits == 0

  prove every k in 0..64 {
    if has_bit(window, k) { has_bit(column.field_bits, k) }
  } by {
    bit_of_shifted(column.shifts, word, k)
  }
}

// If a block has what each slot of a word has, then it has the window that the shifts give.
pub proof fn shifts_fill_window(column: Column, word: u64, block: [u8], start: Int) {
  require column.is_laid_out(:output)
  require every mapping in column.mappings {
    every k in 0..mapping.signal.width {
      has_bit(word, mapping.slot.offset + k) == bit_at(block, start + column.from(mapping) + k)
    }
  }

  spec window = shifted(column.shifts, word)
  claim has_window(block, start, column.field_bits, window)

  unfold column.is_laid_out(:output)
  prove every k in 0..64 {
    if has_bit(column.field_bits, k) { has_bit(window, k) == bit_at(block, start + k) }
  } by {
    bit_of_shifted(column.shifts, word, k)

    if column.mappings.first_where(it => 0 <= k - column.from(it) < it.signal.width)
        is some(mapping) {
      from = mapping.slot.offset + k - column.from(mapping)
      prove column.links(k, from) and moves(column.shifts, from, k)
    }
  }
}
