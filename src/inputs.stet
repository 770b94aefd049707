// Unpacks the block that the drives send into aligned values.

part proofs/inputs

import ./bits { has_window, is_same_outside, is_window }
import ./columns { Column, Mapping, Offset, Slot, SlotBits, low_bits, shifted }
import ./plan { Key, Plan, ShortBlock, UnknownSignal, most_at_once, wrong_mapper }
import ./shuffles { lanes, piece }
import ./wiring { Group, Signal, can_hold, has_value }

// One input signal of a group of drives. Using it with a different wiring list panics.
// It says where the values are, so that reading one doesn't start with a lookup.
pub type Input {
  slot: Slot,
  first_value: Key,
  fits_int: Bool,
  // The number of drives, or 0 if the signal doesn't fit an Int, so that `get` tests both at once.
  int_count: Size,
  mapping: ProofOnly<Mapping>,
}

// The index of the input's group in the wiring list.
pub spec fn Input.group(self) -> Int { @mapping.group }

pub spec fn Input.signal(self) -> Signal { @mapping.signal }

// How many drives have the input.
pub spec fn Input.drive_count(self) -> Int { @slot.drives.count }

// What it takes to read one signal's slot, worked out in advance. The masks are for a value that
// has been shifted down to bit 0, and an unsigned signal has no sign bit.
type Reader { first_value: Size, offset: Offset, mask: u64, sign_bit: u64 }

fn Reader.new(mapping: Mapping) -> Reader {
  Mapping { signal, slot, first_value, .. } = mapping
  Reader {
    first_value,
    offset: slot.offset,
    mask: low_bits(slot.bits),
    sign_bit: if signal.sign is :signed { u64(1) << (slot.bits - 1) } else { 0 },
  }
}

inline fn Reader.value_in(self, word: u64) -> Int {
  Int.wrap((((word >> @offset) & @mask) ^ @sign_bit) -% @sign_bit)
}

pub type Inputs {
  plan: Plan,
  readers: List<Reader>,  // One for each of the plan's mappings.
  words: List<u64>,
  values: List<Int>,  // What each slot of the words holds, extended to 64 bits.
}
  claim @plan.is_valid() and @plan.direction is :input and are_readers_of(@readers, @plan.mappings)
  claim @words.size == @plan.word_count and @values.size == @plan.value_count
  claim every mapping in @plan.mappings { is_in_step(mapping, @words, @values) }
  claim every method { identical(@plan, old @plan) }

// The wiring list that was compiled.
pub spec fn Inputs.groups(self) -> [Group] { @plan.groups }

// Whether the input is one that `find` gives for this wiring list.
pub spec fn Inputs.has(self, input: Input) -> Bool {
  Mapping { signal, slot, first_value, group } = input.mapping
  @plan.mappings.has(input.mapping)
    and group < @groups().size
    and input.slot == slot
    and input.first_value == @plan.key_of(first_value)
    and input.fits_int == (signal.sign is :signed or signal.width < 64)
    and input.int_count == if input.fits_int { slot.drives.count } else { 0 }
}

// Whether the input is one of this wiring list's, and the drive is in its group.
pub spec fn Inputs.has_drive(self, input: Input, drive: Int) -> Bool {
  @has(input) and wiring.is_in_group(@groups(), input.group(), drive)
}

// Whether the input is the one that a group of this wiring list has by a name.
pub spec fn Inputs.is_named(self, input: Input, group: Int, name: Str) -> Bool {
  @has(input)
    and input.group() == group
    and input.signal().name == name
    and @groups()[group].inputs.signals.has(input.signal())
}

// Whether every value is its signal's safe value.
pub spec fn Inputs.is_fresh(self) -> Bool {
  every input: Input, drive: Int {
    if @has_drive(input, drive) { @value(input, drive) == input.signal().safe }
  }
}

pub fn plan_inputs(groups: [Group]) -> Inputs {
  proved require wiring.is_valid(groups)
  claim result.groups() == groups and result.is_fresh()
  claim result.fingerprint() == wiring.fingerprint(groups)

  compiled = Plan(groups, :input)
  proof plan.mappings_are_listed(compiled)
  proof safe_values_are_in_step(compiled, compiled.safe_words(), compiled.safe_values())
  prove every mapping in compiled.mappings {
    widened(mapping.signal, Int.wrap(mapping.signal.safe)) == mapping.signal.safe
  }

  Inputs {
    readers: compiled.mappings.map(Reader.new),
    words: compiled.safe_words(),
    values: compiled.safe_values(),
    plan: compiled,
  }
}

// Looks a signal up by name. Do this once, before the first cycle.
pub fn Inputs.find(self, group: Str, name: Str) -> Input fails UnknownSignal {
  claim succeeds == wiring.has_name(@groups(), :input, group, name)
  claim if succeeds {
    @has(result)
      and wiring.is_named(@groups(), :input, result.group(), result.signal(), group, name)
  }

  mapping = @plan.mappings[@plan.find(group, name)]
  Mapping { signal, slot, first_value, .. } = mapping
  fits_int = signal.sign is :signed or signal.width < 64
  Input {
    slot,
    first_value: @plan.key_of(first_value),
    fits_int,
    int_count: if fits_int { slot.drives.count } else { 0 },
    mapping: proof_only(mapping),
  }
}

// The same as `find`, for a name that's known to be in the list.
internal fn Inputs.find_listed(self, group: Str, name: Str) -> Input {
  proved require wiring.has_name(@groups(), :input, group, name)
  claim never panics
  claim every at, listed in @groups() {
    if listed.name == group {
      @is_named(result, at, name) and result.drive_count() == listed.drives
    }
  }

  @find(group, name) catch _ { panic("the wiring list was checked") }
}

// How many bytes of a block `unpack` reads. It ignores any after those.
pub fn Inputs.block_size(self) -> Size {
  claim result == wiring.block_size(@groups(), :input)

  @plan.block_size()
}

// How many masked shifts it takes to unpack one drive of each group.
pub fn Inputs.shift_count(self) -> Int { @plan.shift_count() }

// Whether the wiring list follows or trips, so that it needs `Mapper.unpack` and `Mapper.pack`.
pub fn Inputs.needs_mapper(self) -> Bool {
  claim result == wiring.has_options(@groups())

  @plan.needs_mapper
}

// Whether each value is what copying its signal's bits from the block one at a time would give.
pub spec fn Inputs.are_from(self, block: [u8]) -> Bool {
  every input: Input, drive: Int {
    if @has_drive(input, drive) {
      has_value(
        block,
        wiring.start_of(@groups(), :input, input.group(), input.signal(), drive),
        input.signal(),
        @value(input, drive),
      )
    }
  }
}

pub spec fn Inputs.all_fit(self) -> Bool {
  every input: Input, drive: Int {
    if @has_drive(input, drive) { can_hold(input.signal(), @value(input, drive)) }
  }
}

// Updates every value from a block. If the block is too short, the values stay as they were.
// It panics for a list that follows or trips, whose outputs have to see each block too.
pub inline fn Inputs.unpack(edit self, block: [u8]) fails ShortBlock {
  require not @needs_mapper()
  claim never allocates
  claim never panics
  claim terminates
  claim fails == (block.size < (old self).block_size())
  claim if fails { @words == old @words and @values == old @values }
  claim if succeeds { @are_from(block) }

  @read(block)
}

internal simd fn Inputs.read(edit self, block: [u8]) fails ShortBlock {
  claim fails == (block.size < (old self).block_size())
  claim if fails { identical(self, old self) } else { @are_from(block) }

  proof plan.mappings_are_listed(@plan)
  @plan.check_size(block)

  // A block that's too short to shuffle is read from a longer copy.
  size = @plan.block_size()
  var padded = [u8(0); piece]
  if size < piece { padded[..size].copy_from(block[..size]) }
  used = if size < piece { padded[..] } else { block[..size] }

  unpack_columns(@plan, @readers, used, edit @words, edit @values)
  proof columns_give_signals(@plan, used, @words, @values)
  prove used[..size] == block[..size]
  prove every mapping in @plan.mappings { is_from(@plan, mapping, block, @values) } by {
    spare_bytes_are_ignored(@plan, mapping, used, block, @values)
  }
}

internal fn Inputs.fingerprint(self) -> u64 { @plan.fingerprint }

inline fn unpack_columns(
  compiled: Plan,
  readers: [Reader],
  block: [u8],
  edit words: [u64],
  edit values: [Int],
) {
  proved require compiled.is_valid(),
    compiled.direction is :input,
    are_readers_of(readers, compiled.mappings)
  proved require words.size == compiled.word_count, values.size == compiled.value_count
  proved require block.size >= max(piece, compiled.block_size())
  claim every column in compiled.columns { is_unpacked(column, block, words, values, column.room) }

  proof plan.valid_plan_can_run(compiled, block.size)

  // Frames that are too long to shuffle are gathered a window at a time. A vector load would stall
  // on words that were just stored singly, so that has a pass of its own.
  for c, column in compiled.columns {
    invariant every i in 0..c { is_gathered(compiled.columns[i], block, words, 0) }

    if column.shuffles is not none or column.room == 1 { continue }
    column.windows.gather(block, edit words[column.start..column.start + column.drives.count])
  }

  for c, column in compiled.columns {
    invariant every i in 0..c {
      is_unpacked(compiled.columns[i], block, words, values, compiled.columns[i].room)
    }

    invariant every i in c..compiled.columns.size {
      is_gathered(compiled.columns[i], block, words, 0)
    }

    unpack_column(
      column,
      readers[column.first_mapping..column.end_mapping],
      block,
      edit words,
      edit values,
    )
  }
}

inline fn unpack_column(
  column: Column,
  readers: [Reader],
  block: [u8],
  edit words: [u64],
  edit values: [Int],
) {
  proved require can_unpack(column, readers, block, words.size, values.size),
    is_gathered(column, block, words, 0)
  claim is_unpacked(column, block, words, values, column.room)
  claim is_same_outside(old words, words, column.start, column.start + column.room)
  claim is_same_outside(old values, values, column.first_value(), column.end_value())

  for at in 0..column.room by most_at_once {
    invariant is_unpacked(column, block, words, values, at)
      and is_gathered(column, block, words, at)

    match column.room - at {
      1 => unpack_one(column, readers, block, edit words, edit values)
      8 => unpack_drives<8>(column, readers, block, at, edit words, edit values)
      16 => unpack_drives<16>(column, readers, block, at, edit words, edit values)
      24 => unpack_drives<24>(column, readers, block, at, edit words, edit values)
      else => unpack_drives<most_at_once>(column, readers, block, at, edit words, edit values)
    }
  }
}

// The same as `unpack_drives`, for a column that has one drive.
inline fn unpack_one(
  column: Column,
  readers: [Reader],
  block: [u8],
  edit words: [u64],
  edit values: [Int],
) {
  proved require can_unpack(column, readers, block, words.size, values.size), column.room == 1
  claim is_unpacked(column, block, words, values, 1)
  claim is_same_outside(old words, words, column.start, column.start + 1)
  claim is_same_outside(old values, values, column.first_value(), column.end_value())

  window = column.windows.read_first(block)
  word = extend_signs(column.shift<1>([window])[0], column.narrow_signs, column.narrow_tops)
  proof window_gives_word(column, block, 0, window)
  words[column.start] = word
  for done, reader in readers {
    invariant every j in 0..done { values[readers[j].first_value] == readers[j].value_in(word) }

    values[reader.first_value] = reader.value_in(word)
  }
}

// Turns the windows of n of a column's drives into words of aligned values, and those into Ints.
inline fn unpack_drives<n>(
  column: Column,
  readers: [Reader],
  block: [u8],
  at: Size,
  edit words: [u64],
  edit values: [Int],
) {
  proved require can_unpack(column, readers, block, words.size, values.size)
  proved require at % lanes == 0, at + n <= column.room
  proved require is_unpacked(column, block, words, values, at),
    is_gathered(column, block, words, at)
  claim is_unpacked(column, block, words, values, at + n)
  claim is_same_outside(old words, words, column.start + at, column.start + at + n)
  claim is_same_outside(old values, values, column.first_value(), column.end_value())

  edit aligned = words[column.start + at..column.start + at + n]
  var window = [u64(0); n]
  if column.shuffles is some(shuffles) {
    shuffles.read<n>(block, at, edit window)
  } else {
    for k in 0..n { window[k] = aligned[k] }
  }

  word = words_for<n>(column, window)
  prove every k in 0..min(n, column.drives.count - at) {
    is_word_for(column, block, at + k, word[k])
  }

  for k in 0..n { aligned[k] = word[k] }
  store_values<n>(column, readers, at, word, edit values)
}

inline fn words_for<n>(column: Column, window: [u64; n]) -> [u64; n] {
  proved require column.is_laid_out(:input)
  claim every k in 0..n { result[k] == word_for(column, window[k]) }

  var word = column.shift<n>(window)
  if column.narrow_signs != 0 {
    for k in 0..n {
      word[k] = extend_signs(word[k], column.narrow_signs, column.narrow_tops)
    }
  } else {
    proof no_signs_to_extend(column)
  }

  word
}

// Stores the Ints of n drives, from the one at `at`.
inline fn store_values<n>(
  column: Column,
  readers: [Reader],
  at: Size,
  word: [u64; n],
  edit values: [Int],
) {
  proved require column.is_laid_out(:input),
    column.has_rows(),
    are_readers_of(readers, column.mappings)
  proved require at + n <= column.room, column.end_value() <= values.size
  claim are_stored(column, readers.size, at, word, old values, values)

  // Columns of flags are common, and have no signs to extend.
  if column.all_signs == 0 {
    for done, reader in readers {
      invariant are_stored(column, done, at, word, old values, values)

      spec before = values
      proof no_sign_to_read(column, column.mappings[done])
      edit row = values[reader.first_value + at..reader.first_value + at + n]
      for k in 0..n { row[k] = Int.wrap((word[k] >> reader.offset) & reader.mask) }
      proof stores_one_more(column, done, at, word, old values, before, values)
    }
  } else {
    for reader in readers {
      edit row = values[reader.first_value + at..reader.first_value + at + n]
      for k in 0..n { row[k] = reader.value_in(word[k]) }
    }
  }
}

// Extends every signed value in a word to fill its slot. For one value that's (x ^ sign) - sign.
// Setting each slot's top bit first keeps the subtraction from borrowing from the next slot.
inline fn extend_signs(word: u64, signs: u64, tops: u64) -> u64 {
  (((word ^ signs) | tops) -% signs) ^ tops
}

// A drive's value, as each form of `get` returns it.
pub spec fn Inputs.value(self, input: Input, drive: Int) -> Int {
  stored = @values.get(input.mapping.first_value + drive - input.slot.drives.first) else 0
  widened(input.signal(), stored)
}

// Returns a drive's value from the last block, or the safe value if none has been unpacked yet.
// The drive has to be in the signal's group. An unsigned 64-bit signal needs `get_wide`.
pub inline fn Inputs.get(self, input: Input, drive: Int) -> Int {
  claim never allocates
  claim if @has(input) { @has_drive(input, drive) and result == @value(input, drive) }

  // A drive before the first wraps to a huge number.
  at = u64.wrap(drive -% input.slot.drives.first)
  if at >= u64(input.int_count) {
    if input.fits_int { panic("the drive isn't in the signal's group") } else { panic(needs_wide) }
  }

  @values.get(@plan.index_of(input.first_value) +% Int(at)) else wrong_mapper()
}

const needs_wide = "an unsigned 64-bit signal doesn't fit an Int, so read it with get_wide"

// The same as `get`, for a signal of any width.
pub fn Inputs.get_wide(self, input: Input, drive: Int) -> i128 {
  require @slot(input).drives.has(drive)
  claim never allocates
  claim if @has(input) { @has_drive(input, drive) and result == @value(input, drive) }

  value = @values[@plan.index_of(input.first_value) + (drive - input.slot.drives.first)]
  if input.fits_int { i128(value) } else { i128(u64.wrap(value)) }
}

// The same as `get`, for all the drives of the signal's group at once, which is several times
// faster. There has to be one value for each of them.
pub inline fn Inputs.get_all(self, input: Input, edit values: [Int]) {
  require values.size == @slot(input).drives.count
  claim never allocates
  claim if @has(input) {
    every i, value in values { value == @value(input, @slot(input).drives.first + i) }
  }

  if not input.fits_int { panic(needs_wide) }
  values.copy_from(@values[@plan.index_of(input.first_value)..][..values.size])
}

pub spec fn Inputs.is_row(self, input: Input, row: [Int]) -> Bool {
  first = wiring.first_drive(@groups(), input.group())
  not @has(input)
    or every at, low in row { @value(input, first + at) == widened(input.signal(), low) }
}

// The low 64 bits of a signal's values, for each of its drives.
internal inline fn Inputs.row(self, input: Input) -> [Int] {
  claim result.size == input.drive_count() and @is_row(input, result)

  count = @slot(input).drives.count
  @values[@plan.index_of(input.first_value)..][..count]
}

// The aligned values themselves, for a controller that reads them in place or shares them.
// Each is an integer that fills its slot, with its sign extended.
pub fn Inputs.aligned(self) -> [u64] { @words }

// Says where a signal is in `aligned`, and which drives have it.
pub inline fn Inputs.slot(self, input: Input) -> Slot {
  claim every drive: Int {
    if @has(input) { result.drives.has(drive) == @has_drive(input, drive) }
  }

  claim if @has(input) { result.has_room_for(input.signal()) } by { plan.slots_have_room(@plan) }

  // The slot has the same value as `get` returns.
  claim every drive: Int {
    if @has_drive(input, drive) {
      every k in 0..result.bits {
        has_bit(@aligned()[result.word(drive)], result.offset + k)
          == has_bit(u64.wrap(@value(input, drive)), k)
      }
    }
  } by {
    word = @words[result.word(drive)]
    bits_of_value(Reader.new(input.mapping), input.mapping, word)
    prove u64.wrap(@value(input, drive)) == u64.wrap(Reader.new(input.mapping).value_in(word))
  }

  proof plan.mappings_are_listed(@plan)
  first = @plan.index_of(input.first_value)
  if not 0 <= first <= @values.size - input.slot.drives.count { wrong_mapper() }
  input.slot
}
