part of columns

// Whether some shift takes one bit to another.
pub spec fn moves(shifts: [Shift], from: Int, to: Int) -> Bool {
  any shift in shifts { shift.moves(from, to) }
}

pub spec fn Shift.moves(self, from: Int, to: Int) -> Bool {
  0 <= from < 64 and has_bit(@mask, to) and (from + @distance) % 64 == to
}

// The bit of the window at which a signal starts.
pub spec fn Column.from(self, mapping: Mapping) -> Int { mapping.signal.position - @origin }

// Whether a signal is inside the window, and fits its slot.
pub spec fn Column.has_room_for(self, mapping: Mapping) -> Bool {
  Mapping { signal, slot, .. } = mapping
  1 <= signal.width <= slot.bits
    and slot.offset % slot.bits == 0
    and slot.offset + slot.bits <= 64
    and 0 <= @from(mapping) <= 64 - signal.width
    and slot.drives == @drives
    and slot.start == @start
}

pub spec fn Slot.has_bit(self, bit: Int) -> Bool { @offset <= bit < @offset + @bits }

pub spec fn Slot.is_apart_from(self, other: Slot) -> Bool {
  @offset + @bits <= other.offset or other.offset + other.bits <= @offset
}

// Whether a bit of the window and a bit of the word are the same bit of some signal.
pub spec fn Column.links(self, in_window: Int, in_word: Int) -> Bool {
  any mapping in @mappings {
    0 <= in_window - @from(mapping) < mapping.signal.width
      and in_word - mapping.slot.offset == in_window - @from(mapping)
  }
}

pub spec fn Column.has_shifts(self, direction: Direction) -> Bool {
  every in_window in 0..64 {
    every in_word in 0..64 {
      @links(in_window, in_word) == match direction {
        :input => moves(@shifts, in_window, in_word)
        :output => moves(@shifts, in_word, in_window)
      }
    }
  }
}

pub spec fn Mapping.has_sign_at(self, bit: Int) -> Bool {
  @signal.sign is :signed and bit == @slot.offset + @signal.width - 1
}

pub spec fn Mapping.is_extended(self) -> Bool {
  @signal.sign is :signed and @signal.width < @slot.bits
}

// Whether each of the column's masks has just the bits that its comment says.
pub spec fn Column.has_masks(self) -> Bool {
  (every k in 0..64 {
    has_bit(@field_bits, k)
      == any mapping in @mappings { 0 <= k - @from(mapping) < mapping.signal.width }
  })
    and (every k in 0..64 {
      has_bit(@signs, k) == any mapping in @mappings { mapping.has_sign_at(k) }
    })
    and (every k in 0..64 {
      has_bit(@sign_bits, k)
        == any mapping in @mappings { mapping.is_extended() and mapping.has_sign_at(k) }
    })
    and (every k in 0..64 {
      has_bit(@top_bits, k) == any mapping in @mappings {
        mapping.is_extended() and k == mapping.slot.offset + mapping.slot.bits - 1
      }
    })
    and every k in 0..64 {
      has_bit(@safe_word, k) == any mapping in @mappings {
        mapping.slot.has_bit(k) and has_bit(u64.wrap(mapping.signal.safe), k - mapping.slot.offset)
      }
    }
}

pub spec fn Column.has_slots(self) -> Bool {
  (every mapping in @mappings { @has_room_for(mapping) }) and every j in 0..@mappings.size {
    every i in 0..j { @mappings[i].slot.is_apart_from(@mappings[j].slot) }
  }
}

pub spec fn Column.is_laid_out(self, direction: Direction) -> Bool {
  opaque
  @has_slots() and @has_masks() and @has_shifts(direction) and share_no_distance(@shifts)
}

// Whether each aligned run of this many bits is either all taken or all free.
spec fn is_whole(taken: u64, bits: SlotBits) -> Bool {
  every i in 0..8 {
    i * bits >= 64
      or (taken >> (i * bits)) & low_bits(bits) == 0
      or (taken >> (i * bits)) & low_bits(bits) == low_bits(bits)
  }
}

proof fn smaller_runs_are_whole(taken: u64, larger: SlotBits, bits: SlotBits) {
  require is_whole(taken, larger), bits <= larger
  claim is_whole(taken, bits) by { cases larger, bits }
}

proof fn some_slot_is_free(taken: u64, bits: SlotBits) {
  require is_whole(taken, bits), taken != u64.max_value()
  claim any i in 0..64 / bits { (taken >> (i * bits)) & low_bits(bits) == 0 } by { cases bits }
}

proof fn takes_a_slot(taken: u64, bits: SlotBits, offset: Offset) {
  require is_whole(taken, bits), offset % bits == 0, (taken >> offset) & low_bits(bits) == 0

  spec after = taken | (low_bits(bits) <<% offset)
  claim is_whole(after, bits) by { cases bits }
  claim after.count_ones() == taken.count_ones() + bits by { cases bits }
  claim every k in 0..64 {
    has_bit(after, k) == (has_bit(taken, k) or offset <= k < offset + bits)
  }

  claim every k in offset..offset + bits { not has_bit(taken, k) }
}

pub proof fn bits_of_mask(count: Int, offset: Int) {
  require 1 <= count <= 64, 0 <= offset < 64
  claim every k in 0..64 {
    has_bit(low_bits(count) <<% offset, k) == (offset <= k < offset + count)
  }

  claim every k in 0..64 { has_bit(low_bits(count), k) == (k < count) }
}
