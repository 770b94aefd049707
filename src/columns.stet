// Lays out the signals of one window in one word, and finds the masked shifts that move them. The
// top of plan.stet explains the terms.

part proofs/columns

import ./bits { bit_at, has_window }
import ./shuffles { Selection, Shuffles, lanes, longest_frame }
import ./windows { Windows }
import ./wiring { Direction, Signal, max_size }

pub type Offset = Int where 0 <= it < 64
pub type SlotBits = Int where it is 8 | 16 | 32 | 64

// Rotating left by the distance takes some signals to the bits of the mask. That's from a window to
// their slots for inputs, and the other way for outputs.
pub data Shift { mask: u64, distance: Offset }

// A run of drives, which are numbered from 0 through all the groups of the wiring list.
pub data Drives { first: Size, count: Size }

pub data Column {
  drives: Drives,
  windows: Windows,
  shuffles: Shuffles? = none,  // A quicker way to reach the windows, if there is one.
  start: Size,  // The index of the first drive's word among the aligned values.
  room: Size,  // The number of drives, and the padding that fills their last vector.
  first_mapping: Size,
  end_mapping: Size,
  shifts: List<Shift> = [],
  field_bits: u64 = 0,  // The bits of the window that belong to its signals.
  // The sign bit of every signed signal, in the word. Packing flips these.
  all_signs: u64 = 0,
  // Just the sign bits of signals that are narrower than their slots, and those slots' top bits.
  // Unpacking extends each such sign to the top, which a signal that fills its slot doesn't need.
  narrow_signs: u64 = 0,
  narrow_tops: u64 = 0,
  safe_word: u64 = 0,
  // Where the window starts in the frame. It's negative if that's in the frame before.
  origin: ProofOnly<Int>,
  mappings: ProofOnly<List<Mapping>> = proof_only([]),
}

// Drive `drives.first + i` has its value in word `start + i`, from the bit `offset` up. The offset
// is a multiple of `bits`.
pub data Slot { drives: Drives, start: Size, offset: Offset, bits: SlotBits }

// Whether the slot is an aligned part of a word, and is wide enough for the signal.
pub spec fn Slot.has_room_for(self, signal: Signal) -> Bool {
  1 <= signal.width <= @bits and @offset % @bits == 0 and @offset + @bits <= 64
}

pub data Mapping {
  group: Size,  // The group's index in the wiring list.
  signal: Signal,
  slot: Slot,
  first_value: Size,  // The index of the first drive's value among the Ints.
}

// Whether the signals all fit in the window at the origin, and their slots fit in one word.
pub spec fn fit_in_column(signals: [Signal], origin: Int) -> Bool {
  signals.sum(signal => slot_bits(signal)) <= 64 and every signal in signals {
    1 <= signal.width and origin <= signal.position <= origin + 64 - signal.width
  }
}

// Gives each signal a slot of an empty column, and returns their mappings.
pub fn Column.lay_out(
  edit self,
  group: Size,
  signals: [Signal],
  origin: Int,
  first_value: Size,
) -> List<Mapping> {
  proved require @origin == origin,
    fit_in_column(signals, origin),
    first_value + 8 * @room <= 1 << 56
  proved require @mappings == []
    and @shifts == []
    and @field_bits | @all_signs | @narrow_signs | @narrow_tops | @safe_word == 0
  claim result == @mappings and @is_laid_out(:input)
  claim result.size == signals.size <= 8
  claim every mapping in result {
    signals.has(mapping.signal) and mapping.slot.drives == @drives
  }

  claim every signal in signals {
    any mapping in result { mapping.signal == signal }
  }

  claim if wiring.has_distinct_names(signals) {
    every j in 0..result.size {
      every i in 0..j { result[i].signal.name != result[j].signal.name }
    }
  }

  claim every i, mapping in result {
    mapping.group == group and mapping.first_value == first_value + i * @room
  }

  var mappings = List<Mapping>(), taken = u64(0)

  // Smaller slots come later, so they can't break up the room that a larger one needs.
  sorted = signals.sorted_by(signal => -slot_bits(signal))
  prove if wiring.has_distinct_names(signals) { wiring.has_distinct_names(sorted) }
  for i, signal in sorted {
    invariant mappings == @mappings and @is_laid_out(:input)
    invariant every j in 0..i {
      mappings[j].signal == sorted[j] and mappings[j].slot.drives == @drives
    }

    // No slot of this size is partly taken, so one is free if any bit is.
    invariant if i < sorted.size { is_whole(taken, slot_bits(sorted[i])) }
    invariant taken.count_ones() == sorted[..i].sum(it => slot_bits(it))
      and taken.count_ones() >= 8 * i
    invariant every mapping in mappings {
      every k in 0..64 {
        if mapping.slot.has_bit(k) { has_bit(taken, k) }
      }
    }

    from: Offset = signal.position - origin
    bits = slot_bits(signal)
    prove taken.count_ones() + bits <= 64
    offset = choose_slot(from, bits, taken, @shifts)
    proof takes_a_slot(taken, bits, offset)
    slot = Slot { drives: @drives, start: @start, offset, bits }
    prove every earlier in mappings { earlier.slot.is_apart_from(slot) } by {
      prove not (earlier.slot.has_bit(max(offset, earlier.slot.offset))
        and has_bit(taken, max(offset, earlier.slot.offset))
        and slot.has_bit(max(offset, earlier.slot.offset)))
    }

    taken |= low_bits(bits) <<% offset
    proof if i + 1 < sorted.size {
      smaller_runs_are_whole(taken, bits, slot_bits(sorted[i + 1]))
    }

    mapping = Mapping { group, signal, slot, first_value: first_value + i * @room }
    @add(mapping, from)
    mappings.push(mapping)
  }

  mappings
}

fn Column.add(edit self, mapping: Mapping, from: Offset) {
  proved require @is_laid_out(:input), @has_room_for(mapping), from == @from(mapping)
  proved require every earlier in @mappings { earlier.slot.is_apart_from(mapping.slot) }
  claim @mappings == old @mappings + [mapping] and @is_laid_out(:input)

  Mapping { signal, slot, .. } = mapping
  field = low_bits(signal.width) <<% from
  mask = field.rotate_left(distance(from, slot.offset))
  proof bits_of_mask(signal.width, from)
  prove every k in 0..64 {
    has_bit(mask, k) == (slot.offset <= k < slot.offset + signal.width)
  } by {
    bits.bits_of_rotations(field, distance(from, slot.offset))
  }

  add_shift(edit @shifts, mask, distance(from, slot.offset))
  @field_bits |= field
  @safe_word = slot.added_to(@safe_word, u64.wrap(signal.safe))
  if signal.sign is :signed { set_bit(edit @all_signs, slot.offset + signal.width - 1) }
  if signal.sign is :signed and signal.width < slot.bits {
    set_bit(edit @narrow_signs, slot.offset + signal.width - 1)
    set_bit(edit @narrow_tops, slot.offset + slot.bits - 1)
  }

  @mappings = proof_only(@mappings + [mapping])
  prove @has_masks()
  prove every f in 0..64 {
    every t in 0..64 {
      @links(f, t)
        == ((old self).links(f, t)
          or (0 <= f - from < signal.width and t - slot.offset == f - from))
    }
  }
}

fn set_bit(edit word: u64, bit: Offset) {
  claim every k in 0..64 { has_bit(word, k) == (has_bit(old word, k) or k == bit) }

  word |= u64(1) << bit
}

// Sets the bits of the value in the slot.
inline fn Slot.added_to(self, word: u64, value: u64) -> u64 {
  claim every k in 0..64 {
    has_bit(result, k) == (has_bit(word, k) or (@has_bit(k) and has_bit(value, k - @offset)))
  }

  word | ((value & low_bits(@bits)) <<% @offset)
}

// Puts a value in the slot, in place of what it had.
pub inline fn Slot.replace(self, edit word: u64, value: u64) {
  claim @is_replaced(old word, word, value)

  word = @added_to(word & ~(low_bits(@bits) <<% @offset), value)
}

pub spec fn Slot.is_replaced(self, before: u64, after: u64, value: u64) -> Bool {
  every k in 0..64 {
    has_bit(after, k) == if @has_bit(k) { has_bit(value, k - @offset) } else { has_bit(before, k) }
  }
}

// Signals that move by the same distance share one shift.
pub spec fn share_no_distance(shifts: [Shift]) -> Bool {
  every j in 0..shifts.size {
    every i in 0..j { shifts[i].distance != shifts[j].distance }
  }
}

fn add_shift(edit shifts: List<Shift>, mask: u64, distance: Offset) {
  claim shifts.size <= old shifts.size + 1
  claim if share_no_distance(old shifts) { share_no_distance(shifts) }
  claim every from in 0..64 {
    every to in 0..64 {
      moves(shifts, from, to)
        == (moves(old shifts, from, to) or Shift { mask, distance }.moves(from, to))
    }
  }

  if shifts.find_where(shift => shift.distance == distance) is some(index) {
    shifts[index].mask |= mask
  } else {
    shifts.push(Shift { mask, distance })
  }
}

// Turns the shifts around if they're for outputs, and plans shuffles if they'd be quicker.
pub fn Column.finish(edit self, direction: Direction) {
  proved require @is_laid_out(:input),
    @windows.stride > 0,
    @windows.first_bit <= 2 * max_size,
    @shuffles is none
  claim @is_laid_out(direction) and @has_shuffles(direction)

  proof unfold @is_laid_out(:input)
  if direction is :output { @shifts = reversed(@shifts) }
  @shifts.shrink_to_fit()
  prove @has_shifts(direction)
  if @drives.count < 2 or @windows.stride > longest_frame { return }
  @shuffles = match direction {
    :input => Shuffles.for_reading(@selection())
    :output => Shuffles.for_writing(@selection())
  }
}

pub spec fn Column.has_shuffles(self, direction: Direction) -> Bool {
  if @shuffles is some(shuffles) {
    shuffles.selection == @selection()
      and if direction is :input { shuffles.can_read() } else { shuffles.can_write() }
  } else {
    true
  }
}

// The bits of the block that belong to the column's signals.
pub fn Column.selection(self) -> Selection {
  Selection { windows: @windows, count: @drives.count, mask: @field_bits }
}

fn reversed(shifts: [Shift]) -> List<Shift> {
  claim result.size == shifts.size
  claim if share_no_distance(shifts) { share_no_distance(result) }
  claim every from in 0..64 {
    every to in 0..64 { moves(result, to, from) == moves(shifts, from, to) }
  }

  shifts.map(Shift.reversed)
}

fn Shift.reversed(self) -> Shift {
  claim result.distance == (64 - @distance) % 64
  claim every from in 0..64 {
    every to in 0..64 { result.moves(to, from) == @moves(from, to) }
  }

  proof bits.bits_of_rotations(@mask, @distance)
  Shift { mask: @mask.rotate_right(@distance), distance: distance(@distance, 0) }
}

// Applies the column's shifts to n drives.
pub inline fn Column.shift<n>(self, from: [u64; n]) -> [u64; n] {
  claim every k in 0..n { result[k] == shifted(@shifts, from[k]) }

  var to = [u64(0); n]
  for shift in @shifts {
    for k in 0..n { to[k] |= from[k].rotate_left(shift.distance) & shift.mask }
  }

  to
}

// Returns a free slot, and if it can, one that an existing shift reaches.
fn choose_slot(from: Offset, bits: SlotBits, taken: u64, shifts: [Shift]) -> Offset {
  proved require is_whole(taken, bits), taken != u64.max_value()
  claim result % bits == 0 and result + bits <= 64 and (taken >> result) & low_bits(bits) == 0
  claim never panics

  proof some_slot_is_free(taken, bits)
  free = List.filled_by(64 / bits, i => i * bits).filter(at => (taken >> at) & low_bits(bits) == 0)
  shared = free.first_where(at => shifts.any(shift => shift.distance == distance(from, at)))
  shared else free.first() else panic("a word's slots add up to at most 64 bits")
}

fn distance(from: Offset, to: Offset) -> Offset { (to - from).floor_mod(64) }

pub fn slot_bits(signal: Signal) -> SlotBits {
  match signal.width {
    1..=8 => 8
    9..=16 => 16
    17..=32 => 32
    else => 64
  }
}

pub fn low_bits(count: Int) -> u64 {
  require 1 <= count <= 64

  u64.max_value() >> (64 - count)
}

pub fn Drives.has(self, drive: Int) -> Bool { @first <= drive < @first + @count }

// A drive that's alone in its group is handled without vectors.
pub fn Drives.room(self) -> Size {
  claim result == @padded_count()

  if @count == 1 { 1 } else { @count.round_up(lanes) }
}

pub spec fn Drives.padded_count(self) -> Int {
  if @count == 1 { 1 } else { (@count + lanes - 1) / lanes * lanes }
}

pub spec fn Mapping.end_value(self) -> Int { @first_value + @slot.drives.padded_count() }

// Returns the index of a drive's word among the aligned values.
pub fn Slot.word(self, drive: Int) -> Int {
  require @drives.has(drive)

  @start + (drive - @drives.first)
}
