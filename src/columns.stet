// Lays out the signals of one window in one word, and finds the masked shifts that move them. The
// top of plan.stet explains the terms.

import ./shuffles { Selection, Shuffles, lanes, longest_frame }
import ./windows { Windows }
import ./wiring { Direction, Signal }

pub type Offset = Int where 0 <= it < 64
pub type SlotBits = Int where it is 8 | 16 | 32 | 64

// Rotating left by the distance takes some signals to the bits of the mask. That's from a window to
// their slots for inputs, and the other way for outputs.
pub data Shift { mask: u64, distance: Offset }

// A run of drives, which are numbered from 0 through all the groups of the wiring list.
pub data Drives { first: Size, count: Size }

pub data Column {
  drives: Drives,
  windows: Windows,
  shuffles: Shuffles? = none,  // A quicker way to reach the windows, if there is one.
  start: Size,  // The index of the first drive's word among the aligned values.
  room: Size,  // The number of drives, and the padding that fills their last vector.
  first_mapping: Size,
  end_mapping: Size,
  shifts: List<Shift> = [],
  field_bits: u64 = 0,  // The bits of the window that belong to its signals.
  signs: u64 = 0,       // The sign bit of each signed signal, in the word.
  // For each signed signal that's narrower than its slot, its sign bit and the slot's top bit.
  sign_bits: u64 = 0,
  top_bits: u64 = 0,
  safe_word: u64 = 0,
}

// Drive `drives.first + i` has its value in word `start + i`, from the bit `offset` up. The offset
// is a multiple of `bits`.
pub data Slot { drives: Drives, start: Size, offset: Offset, bits: SlotBits }

pub data Mapping {
  group: Size,  // The group's index in the wiring list.
  signal: Signal,
  slot: Slot,
  first_value: Size,  // The index of the first drive's value among the Ints.
}

// Gives each signal a slot of an empty column, and returns their mappings. The origin is where the
// window starts in the frame.
pub fn Column.lay_out(
  edit self,
  group: Size,
  signals: [Signal],
  origin: Int,
  first_value: Size,
) -> List<Mapping> {
  var mappings = List<Mapping>(), taken = u64(0)

  // Smaller slots come later, so they can't break up the room that a larger one needs.
  for i, signal in signals.sorted_by(signal => -slot_bits(signal)) {
    from: Offset = signal.position - origin
    bits = slot_bits(signal)
    offset = choose_slot(from, bits, taken, @shifts)
    taken |= low_bits(bits) << offset
    mapping = Mapping {
      group,
      signal,
      slot: Slot { drives: @drives, start: @start, offset, bits },
      first_value: first_value + i * @room,
    }

    @add(mapping, from)
    mappings.push(mapping)
  }

  mappings
}

fn Column.add(edit self, mapping: Mapping, from: Offset) {
  Mapping { signal, slot, .. } = mapping
  field = low_bits(signal.width) << from
  @field_bits |= field
  add_shift(
    edit @shifts,
    field.rotate_left(distance(from, slot.offset)),
    distance(from, slot.offset),
  )
  @safe_word |= (u64.wrap(signal.safe) & low_bits(slot.bits)) << slot.offset
  if signal.sign is :signed { @signs |= u64(1) << (slot.offset + signal.width - 1) }
  if signal.sign is :signed and signal.width < slot.bits {
    @sign_bits |= u64(1) << (slot.offset + signal.width - 1)
    @top_bits |= u64(1) << (slot.offset + slot.bits - 1)
  }
}

fn add_shift(edit shifts: List<Shift>, mask: u64, distance: Offset) {
  if shifts.find_where(shift => shift.distance == distance) is some(index) {
    shifts[index].mask |= mask
  } else {
    shifts.push(Shift { mask, distance })
  }
}

// Turns the shifts around if they're for outputs, and plans shuffles if they'd be quicker.
pub fn Column.finish(edit self, direction: Direction) {
  if direction is :output { @shifts = @shifts.map(Shift.reversed) }
  @shifts.shrink_to_fit()
  if @drives.count < 2 or @windows.stride > longest_frame { return }
  @shuffles = match direction {
    :input => Shuffles.for_reading(@selection())
    :output => Shuffles.for_writing(@selection())
  }
}

// The bits of the block that belong to the column's signals.
pub fn Column.selection(self) -> Selection {
  Selection { windows: @windows, count: @drives.count, mask: @field_bits }
}

fn Shift.reversed(self) -> Shift {
  Shift { mask: @mask.rotate_right(@distance), distance: distance(@distance, 0) }
}

// Applies the column's shifts to n drives.
pub inline fn Column.shift<n>(self, from: [u64; n]) -> [u64; n] {
  var to = [u64(0); n]
  for shift in @shifts {
    for k in 0..n { to[k] |= from[k].rotate_left(shift.distance) & shift.mask }
  }

  to
}

// Returns a free slot, and if it can, one that an existing shift reaches.
fn choose_slot(from: Offset, bits: SlotBits, taken: u64, shifts: [Shift]) -> Offset {
  free = List.filled_by(64 / bits, i => i * bits).filter(at => (taken >> at) & low_bits(bits) == 0)
  shared = free.first_where(at => shifts.any(shift => shift.distance == distance(from, at)))
  shared else free.first() else panic("a word's slots add up to at most 64 bits")
}

fn distance(from: Offset, to: Offset) -> Offset { (to - from).floor_mod(64) }

pub fn slot_bits(signal: Signal) -> SlotBits {
  match signal.width {
    1..=8 => 8
    9..=16 => 16
    17..=32 => 32
    else => 64
  }
}

pub fn low_bits(count: Int) -> u64 {
  require 1 <= count <= 64

  u64.max_value() >> (64 - count)
}

pub fn Drives.has(self, drive: Int) -> Bool { @first <= drive < @first + @count }

// A drive that's alone in its group is handled without vectors.
pub fn Drives.room(self) -> Size {
  if @count == 1 { 1 } else { @count.round_up(lanes) }
}

// Returns the index of a drive's word among the aligned values.
pub fn Slot.word(self, drive: Int) -> Size {
  require @drives.has(drive)

  @start + (drive - @drives.first)
}
