// Unpacks the block that the drives send into aligned values.

part proofs/inputs

import ./bits { bit_at, has_window }
import ./columns { Column, Mapping, Offset, Slot, SlotBits, low_bits, shifted }
import ./plan { Key, Plan, ShortBlock, UnknownSignal, most_at_once, wrong_mapper }
import ./shuffles { piece }
import ./wiring { Group, Signal, can_hold, has_value }

// One input signal of a group of drives. Using it with a different wiring list panics.
// It says where the values are, so that reading one doesn't start with a lookup.
pub type Input {
  slot: Slot,
  first_value: Key,
  fits_int: Bool,
  // The number of drives, or 0 if the signal doesn't fit an Int, so that `get` tests both at once.
  int_count: Size,
}

// What it takes to read one signal's slot, worked out in advance. The masks are for a value that
// has been shifted down to bit 0, and an unsigned signal has no sign bit.
type Reader { first_value: Size, offset: Offset, mask: u64, sign_bit: u64 }

fn Reader.new(mapping: Mapping) -> Reader {
  Mapping { signal, slot, first_value, .. } = mapping
  Reader {
    first_value,
    offset: slot.offset,
    mask: low_bits(slot.bits),
    sign_bit: if signal.sign is :signed { u64(1) << (slot.bits - 1) } else { 0 },
  }
}

inline fn Reader.value_in(self, word: u64) -> Int {
  Int.wrap((((word >> @offset) & @mask) ^ @sign_bit) -% @sign_bit)
}

pub type Inputs {
  plan: Plan,
  readers: List<Reader>,  // One for each of the plan's mappings.
  words: List<u64>,
  values: List<Int>,  // What each slot of the words holds, extended to 64 bits.
}

pub fn plan_inputs(groups: [Group]) -> Inputs {
  proved require wiring.is_valid(groups)

  compiled = Plan(groups, :input)
  Inputs {
    readers: compiled.mappings.map(Reader.new),
    words: compiled.safe_words(),
    values: compiled.safe_values(),
    plan: compiled,
  }
}

// Looks a signal up by name. Do this once, before the first cycle.
pub fn Inputs.find(self, group: Str, name: Str) -> Input fails UnknownSignal {
  Mapping { signal, slot, first_value, .. } = @plan.mappings[@plan.find(group, name)]
  fits_int = signal.sign is :signed or signal.width < 64
  Input {
    slot,
    first_value: @plan.key_of(first_value),
    fits_int,
    int_count: if fits_int { slot.drives.count } else { 0 },
  }
}

// How many bytes of a block `unpack` reads. It ignores any after those.
pub fn Inputs.block_size(self) -> Size { @plan.block_size() }

// How many masked shifts it takes to unpack one drive of each group.
pub fn Inputs.shift_count(self) -> Int { @plan.shift_count() }

// Updates every value from a block. If the block is too short, the values stay as they were.
pub simd fn Inputs.unpack(edit self, block: [u8]) fails ShortBlock {
  claim never allocates
  claim fails == (block.size < (old self).block_size())
  claim if fails { @words == old @words and @values == old @values }

  @plan.check_size(block)

  // A block that's too short to shuffle is read from a longer copy.
  size = @plan.block_size()
  var padded = [u8(0); piece]
  if size < piece { padded[..size].copy_from(block[..size]) }
  used = if size < piece { padded[..] } else { block[..size] }

  // Frames that are too long to shuffle are gathered a window at a time. A vector load would stall
  // on words that were just stored singly, so that has a pass of its own.
  for column in @plan.columns {
    if column.shuffles is not none or column.room == 1 { continue }
    column.windows.gather(used, edit @words[column.start..column.start + column.drives.count])
  }

  for column in @plan.columns {
    readers = @readers[column.first_mapping..column.end_mapping]
    for at in 0..column.room by most_at_once {
      match column.room - at {
        1 => unpack_one(column, readers, used, edit @words, edit @values)
        8 => unpack_drives<8>(column, readers, used, at, edit @words, edit @values)
        16 => unpack_drives<16>(column, readers, used, at, edit @words, edit @values)
        24 => unpack_drives<24>(column, readers, used, at, edit @words, edit @values)
        else => unpack_drives<most_at_once>(column, readers, used, at, edit @words, edit @values)
      }
    }
  }
}

// The same as `unpack_drives`, for a column that has one drive.
inline fn unpack_one(
  column: Column,
  readers: [Reader],
  block: [u8],
  edit words: [u64],
  edit values: [Int],
) {
  window = column.windows.read_first(block)
  word = extend_signs(column.shift<1>([window])[0], column.sign_bits, column.top_bits)
  words[column.start] = word
  for reader in readers { values[reader.first_value] = reader.value_in(word) }
}

// Turns the windows of n of a column's drives into words of aligned values, and those into Ints.
inline fn unpack_drives<n>(
  column: Column,
  readers: [Reader],
  block: [u8],
  at: Size,
  edit words: [u64],
  edit values: [Int],
) {
  edit aligned = words[column.start + at..column.start + at + n]
  var window = [u64(0); n]
  if column.shuffles is some(shuffles) {
    shuffles.read<n>(block, at, edit window)
  } else {
    for k in 0..n { window[k] = aligned[k] }
  }

  var word = column.shift<n>(window)
  if column.sign_bits != 0 {
    for k in 0..n {
      word[k] = extend_signs(word[k], column.sign_bits, column.top_bits)
    }
  }

  for k in 0..n { aligned[k] = word[k] }

  // Columns of flags are common, and have no signs to extend.
  if column.signs == 0 {
    for reader in readers {
      edit row = values[reader.first_value + at..reader.first_value + at + n]
      for k in 0..n { row[k] = Int.wrap((word[k] >> reader.offset) & reader.mask) }
    }
  } else {
    for reader in readers {
      edit row = values[reader.first_value + at..reader.first_value + at + n]
      for k in 0..n { row[k] = reader.value_in(word[k]) }
    }
  }
}

// Extends every signed value in a word to fill its slot. For one value that's (x ^ sign) - sign.
// Setting each slot's top bit first keeps the subtraction from borrowing from the next slot.
inline fn extend_signs(word: u64, sign_bits: u64, top_bits: u64) -> u64 {
  (((word ^ sign_bits) | top_bits) -% sign_bits) ^ top_bits
}

// Returns a drive's value from the last block, or the safe value if none has been unpacked yet.
// The drive has to be in the signal's group. An unsigned 64-bit signal needs `get_wide`.
pub inline fn Inputs.get(self, input: Input, drive: Int) -> Int {
  claim never allocates

  // A drive before the first wraps to a huge number.
  at = u64.wrap(drive -% input.slot.drives.first)
  if at >= u64(input.int_count) {
    if input.fits_int { panic("the drive isn't in the signal's group") } else { panic(needs_wide) }
  }

  @values.get(@plan.index_of(input.first_value) +% Int(at)) else wrong_mapper()
}

const needs_wide = "an unsigned 64-bit signal doesn't fit an Int, so read it with get_wide"

// The same as `get`, for a signal of any width.
pub fn Inputs.get_wide(self, input: Input, drive: Int) -> i128 {
  require @slot(input).drives.has(drive)
  claim never allocates

  value = @values[@plan.index_of(input.first_value) + (drive - input.slot.drives.first)]
  if input.fits_int { i128(value) } else { i128(u64.wrap(value)) }
}

// The same as `get`, for all the drives of the signal's group at once, which is several times
// faster. There has to be one value for each of them.
pub inline fn Inputs.get_all(self, input: Input, edit values: [Int]) {
  require values.size == @slot(input).drives.count
  claim never allocates

  if not input.fits_int { panic(needs_wide) }
  values.copy_from(@values[@plan.index_of(input.first_value)..][..values.size])
}

// The aligned values themselves, for a controller that reads them in place or shares them.
// Each is an integer that fills its slot, with its sign extended.
pub fn Inputs.aligned(self) -> [u64] { @words }

// Says where a signal is in `aligned`, and which drives have it.
pub inline fn Inputs.slot(self, input: Input) -> Slot {
  first = @plan.index_of(input.first_value)
  if not 0 <= first <= @values.size - input.slot.drives.count { wrong_mapper() }
  input.slot
}
