// Unpacks the block that the drives send into aligned values.

import ./plan { Column, Mapping, Plan, ShortBlock, Slot, UnknownSignal, lanes, low_bits }
import ./wiring { Group }

// One input signal of a group of drives. It only has a meaning for the Inputs that gave it out.
pub type Input { index: Size }

// What it takes to read one signal's slot, worked out in advance. The masks are for a value that
// has been shifted down to bit 0, and an unsigned signal has no sign bit.
type Reader { slot: Slot, mask: u64, sign_bit: u64, fits_int: Bool }

fn Reader.new(mapping: Mapping) -> Reader {
  is_signed = mapping.signal.sign is :signed
  Reader {
    slot: mapping.slot,
    mask: low_bits(mapping.slot.bits),
    sign_bit: if is_signed { u64(1) << (mapping.slot.bits - 1) } else { 0 },
    fits_int: is_signed or mapping.signal.width < 64,
  }
}

// Returns the slot's value, extended to 64 bits.
inline fn Reader.value_in(self, word: u64) -> u64 {
  (((word >> @slot.offset) & @mask) ^ @sign_bit) -% @sign_bit
}

// There's a reader for each of the plan's mappings.
pub type Inputs { plan: Plan, words: List<u64>, readers: List<Reader> }

// The groups must have passed wiring.check.
pub fn plan_inputs(groups: [Group]) -> Inputs {
  compiled = Plan(groups, :input)
  Inputs {
    words: compiled.safe_words(),
    readers: compiled.mappings.map(Reader.new),
    plan: compiled,
  }
}

// Looks a signal up by name. Do this once, before the first cycle.
pub fn Inputs.find(self, group: Str, name: Str) -> Input fails UnknownSignal {
  Input { index: @plan.find(group, name) }
}

// How many bytes of a block `unpack` reads. It ignores any after those.
pub fn Inputs.block_size(self) -> Size { @plan.block_size() }

// How many masked shifts it takes to unpack one drive of each group.
pub fn Inputs.shift_count(self) -> Int { @plan.shift_count() }

// Updates every value from a block. If the block is too short, the values stay as they were.
pub simd fn Inputs.unpack(edit self, block: [u8]) fails ShortBlock {
  claim never allocates
  claim fails == (block.size < (old self).block_size())
  claim if fails { @words == old @words }

  @plan.check_size(block)

  // A vector load would stall on words that were just stored singly, so these are separate passes.
  for column in @plan.columns {
    column.windows.gather(block, edit @words[column.start..column.start + column.drives.count])
  }

  for column in @plan.columns { align(column, edit @words) }
}

// Turns a column of windows into words of aligned values, in place.
inline fn align(column: Column, edit words: [u64]) {
  for at in column.start..column.start + column.drives.count by lanes {
    edit row = words[at..at + lanes]
    var window = [u64(0); lanes], word = [u64(0); lanes]
    for k in 0..lanes { window[k] = row[k] }
    for shift in column.shifts {
      for k in 0..lanes {
        word[k] |= (window[k] & shift.mask).rotate_left(shift.distance)
      }
    }

    for k in 0..lanes {
      row[k] = extend_signs(word[k], column.sign_bits, column.top_bits)
    }
  }
}

// Extends every signed value in a word to fill its slot. For one value that's (x ^ sign) - sign.
// Setting each slot's top bit first keeps the subtraction from borrowing from the next slot.
inline fn extend_signs(word: u64, sign_bits: u64, top_bits: u64) -> u64 {
  (((word ^ sign_bits) | top_bits) -% sign_bits) ^ top_bits
}

// Returns a drive's value from the last block, or the safe value if none has been unpacked yet.
// The drive has to be in the signal's group. An unsigned 64-bit signal needs `get_wide`.
pub inline fn Inputs.get(self, input: Input, drive: Int) -> Int {
  claim never allocates

  reader = @readers[input.index]
  if not reader.fits_int { panic(needs_wide) }
  Int.wrap(reader.value_in(@words[reader.slot.word(drive)]))
}

const needs_wide = "an unsigned 64-bit signal doesn't fit an Int, so read it with get_wide"

// The same as `get`, for a signal of any width.
pub fn Inputs.get_wide(self, input: Input, drive: Int) -> i128 {
  claim never allocates

  reader = @readers[input.index]
  bits = reader.value_in(@words[reader.slot.word(drive)])
  if reader.fits_int { i128(Int.wrap(bits)) } else { i128(bits) }
}

// The same as `get`, for all the drives of the signal's group at once, which is several times
// faster. There has to be one value for each of them.
pub simd fn Inputs.get_all(self, input: Input, edit values: [Int]) {
  require values.size == @slot(input).drives.count
  claim never allocates

  reader = @readers[input.index]
  if not reader.fits_int { panic(needs_wide) }
  column = @words[reader.slot.start..reader.slot.start + values.size]
  for i in 0..values.size { values[i] = Int.wrap(reader.value_in(column[i])) }
}

// The aligned values themselves, for a controller that reads them in place or shares them.
// Each is an integer that fills its slot, with its sign extended.
pub fn Inputs.aligned(self) -> [u64] { @words }

// Says where a signal is in `aligned`, and which drives have it.
pub fn Inputs.slot(self, input: Input) -> Slot { @readers[input.index].slot }
