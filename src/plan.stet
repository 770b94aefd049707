// Compiles a wiring list into masked shifts.
//
// A frame's signals are split among *windows*, each of which is 64 consecutive bits of the block.
// Each window corresponds to one 64-bit *word* of aligned values, in which each of its signals has
// a *slot* of 8, 16, 32 or 64 bits. The shifts are rotations, so one instruction serves for either
// direction, and a signal can go around the end of the word to reach a free slot.
//
// Identical drives have the same windows. Their words are kept side by side in a *column*, so that
// one vector instruction applies a shift to several drives.
//
// A controller that takes one value at a time would spend most of its cycle shifting them in and
// out of slots. So each signal also has an Int for each drive, and a vector of those is moved
// between the Ints and the slots at once.

import ./columns { Column, Drives, Mapping, slot_bits }
import ./windows { Windows }
import ./wiring { Direction, Group, Signal }

// Up to four vectors are handled together, so that they share the loads of the plan's constants.
pub const most_at_once = 32

pub data Plan {
  direction: Direction,
  fingerprint: u64,
  columns: List<Column> = [],
  mappings: List<Mapping> = [],
  by_name: List<Size> = [],  // The mappings' indexes, in the order of their groups and names.
  group_names: List<Text> = [],
  drive_count: Size = 0,
  block_bits: Size = 0,
  word_count: Size = 0,
  value_count: Size = 0,
}

pub data UnknownSignal { group: Text, name: Text }

UnknownSignal is Shown {
  fn text(self) -> Text { "the wiring list has no such signal as {@name} in {@group}" }
}

// The sizes are in bytes.
pub data ShortBlock { size: Size, needed: Size }

ShortBlock is Shown {
  fn text(self) -> Text {
    "the block has {@size} of the {@needed} bytes that the wiring needs"
  }
}

// The groups must have passed wiring.check.
pub fn Plan.new(groups: [Group], direction: Direction) -> Plan {
  var plan = Plan {
    direction,
    fingerprint: wiring.fingerprint(groups),
    group_names: groups.map(group => group.name),
  }

  plan.mappings.reserve_exact(groups.sum(group => group.frame(direction).signals.size))
  for index, group in groups {
    frame = group.frame(direction)
    drives = Drives { first: plan.drive_count, count: group.drives }
    signals = frame.signals.sorted_by(signal => signal.position)

    var done: Size = 0
    while done < signals.size {
      decreases signals.size - done

      origin = window_start(plan.block_bits, signals[done]) - plan.block_bits
      end = done + count_that_fit(signals[done..], origin)
      windows = Windows { first_bit: plan.block_bits + origin, stride: frame.bits }
      plan.add_column(index, drives, windows, signals[done..end], origin)
      done = end
    }

    plan.drive_count += group.drives
    plan.block_bits += group.drives * frame.bits
  }

  plan.columns.shrink_to_fit()
  plan.by_name = plan.indexes_by_name()
  plan
}

// A heap sorts with 40 KB less machine code than `sorted_indexes`.
fn Plan.indexes_by_name(self) -> List<Size> {
  var heap = Heap<Size>()
  for index in 0..@mappings.size { heap.push(index, (a, b) => @name_of(a) < @name_of(b)) }
  List.filled_by(
    @mappings.size,
    _ => heap.pop((a, b) => @name_of(a) < @name_of(b)) else panic("each index was pushed"),
  )
}

// The origin is where the window starts in the frame. It's negative if that's in the frame before.
fn Plan.add_column(
  edit self,
  group: Size,
  drives: Drives,
  windows: Windows,
  signals: [Signal],
  origin: Int,
) {
  var column = Column {
    drives,
    windows,
    start: @word_count,
    room: drives.room(),
    first_mapping: @mappings.size,
    end_mapping: @mappings.size + signals.size,
    origin: proof_only(origin),
  }

  @mappings.append(column.lay_out(group, signals, origin, @value_count))
  column.finish(@direction)
  @value_count += signals.size * column.room
  @word_count += column.room
  @columns.push(column)
}

// Returns the bit of the block at which a signal's window starts. A window is quicker to read if it
// starts on a byte, but then a signal of over 57 bits may not fit.
fn window_start(frame_start: Size, signal: Signal) -> Int {
  bit = frame_start + signal.position
  if bit % 8 + signal.width <= 64 { bit - bit % 8 } else { bit }
}

// Counts how many of the first signals fit both in the window at the origin and in one word. The
// very first always does, since the window was chosen for it.
fn count_that_fit(signals: [Signal], origin: Int) -> Size {
  require not signals.is_empty()
  claim 1 <= result <= signals.size

  var used: Int = slot_bits(signals[0])
  for i in 1..signals.size {
    signal = signals[i]
    used += slot_bits(signal)
    if used > 64 or signal.position + signal.width > origin + 64 { return i }
  }

  signals.size
}

// Returns the index of a signal's mapping.
pub fn Plan.find(self, group: Str, name: Str) -> Size fails UnknownSignal {
  at = @by_name.partition_point(index => @name_of(index) < (group, name))
  if @by_name.get(at) is some(index) and @name_of(index) == (group, name) { return index }

  fail UnknownSignal { group, name }
}

fn Plan.name_of(self, index: Size) -> (Str, Str) {
  mapping = @mappings[index]
  (@group_names[mapping.group], mapping.signal.name)
}

// Returns aligned values in which every signal is at its safe value.
pub fn Plan.safe_words(self) -> List<u64> {
  var words = List<u64>()
  words.reserve_exact(@word_count)
  for column in @columns { words.grow_by(column.room, column.safe_word) }
  words
}

// The same for the Ints. Each has the low 64 bits of its value.
pub fn Plan.safe_values(self) -> List<Int> {
  var values = List<Int>()
  values.reserve_exact(@value_count)
  for mapping in @mappings {
    values.grow_by(mapping.slot.drives.room(), Int.wrap(mapping.signal.safe))
  }

  values
}

// A Key is an index that's handed to the controller. It's offset by the fingerprint, so to the plan
// of any other wiring list it stands for an index that's far out of range. The test of the range,
// which is needed anyway, then catches it.
pub type Key = distinct u64

pub fn Plan.key_of(self, index: Size) -> Key { Key(u64(index) +% @fingerprint) }

pub inline fn Plan.index_of(self, key: Key) -> Int { Int.wrap(u64(key) -% @fingerprint) }

pub fn wrong_mapper() -> never { panic("the signal was found in a different wiring list") }

pub fn Plan.check_size(self, block: [u8]) fails ShortBlock {
  if block.size < @block_size() { fail ShortBlock { size: block.size, needed: @block_size() } }
}

pub fn Plan.block_size(self) -> Size { @block_bits.ceil_div(8) }

// Counts the masked shifts for one drive of each group.
pub fn Plan.shift_count(self) -> Int { @columns.sum(column => column.shifts.size) }
