// Compiles a wiring list into masked shifts.
//
// A frame's signals are split among *windows*, each of which is 64 consecutive bits of the block.
// Each window corresponds to one 64-bit *word* of aligned values, in which each of its signals has
// a *slot* of 8, 16, 32 or 64 bits. The shifts are rotations, so one instruction serves for either
// direction, and a signal can go around the end of the word to reach a free slot.
//
// Identical drives have the same windows. Their words are kept side by side in a *column*, so that
// one vector instruction applies a shift to several drives.
//
// A controller that takes one value at a time would spend most of its cycle shifting them in and
// out of slots. So each signal also has an Int for each drive, and a vector of those is moved
// between the Ints and the slots at once.

part proofs/plan

import ./columns { Column, Drives, Mapping, fit_in_column, slot_bits }
import ./windows { Windows }
import ./wiring {
  Direction, Frame, Group, Signal, first_bit, first_drive, has_distinct_names, max_size,
}

// Up to four vectors are handled together, so that they share the loads of the plan's constants.
pub const most_at_once = 32

pub data Plan {
  groups: ProofOnly<List<Group>>,
  direction: Direction,
  fingerprint: u64,
  needs_mapper: Bool,  // Whether any group follows or trips.
  columns: List<Column> = [],
  mappings: List<Mapping> = [],
  by_name: List<Size> = [],  // The mappings' indexes, in the order of their groups and names.
  group_names: List<Text> = [],
  drive_count: Size = 0,
  block_bits: Size = 0,
  word_count: Size = 0,
  value_count: Size = 0,
}

pub data UnknownSignal { direction: Direction, group: Text, name: Text }

UnknownSignal is Shown {
  fn text(self) -> Text {
    "the wiring list has no such {@direction.name} as {@name} in {@group}"
  }
}

// The sizes are in bytes.
pub data ShortBlock { size: Size, needed: Size }

ShortBlock is Shown {
  fn text(self) -> Text {
    "the block has {@size} of the {@needed} bytes that the wiring needs"
  }
}

pub fn Plan.new(groups: [Group], direction: Direction) -> Plan {
  proved require wiring.is_valid(groups)
  claim result.groups == groups and result.direction == direction and result.is_valid()
  claim result.fingerprint == wiring.fingerprint(groups)

  var plan = Plan {
    groups: proof_only(groups),
    direction,
    fingerprint: wiring.fingerprint(groups),
    needs_mapper: groups.any(Group.is_protected),
    group_names: groups.map(group => group.name),
  }

  plan.mappings.reserve_exact(signal_count(groups, direction))
  for index, group in groups {
    invariant plan.has_columns() and plan.has_mappings() and plan.maps_groups(index)
    invariant every mapping in plan.mappings { mapping.group < index }
    invariant plan.drive_count == first_drive(groups, index) and plan.drive_count <= max_size
    invariant plan.block_bits == first_bit(groups, index, direction) and plan.block_bits <= max_size

    prove wiring.is_valid_at(groups, index)
    frame = group.frame(direction)
    plan.add_frame(index, Drives { first: plan.drive_count, count: group.drives }, frame)
    plan.drive_count += group.drives
    plan.block_bits += group.drives * frame.bits
  }

  plan.columns.shrink_to_fit()
  plan.by_name = plan.indexes_by_name()
  plan
}

fn signal_count(groups: [Group], direction: Direction) -> Size {
  var count: Size = 0
  for group in groups {
    count += group.frame(direction).signals.size
    if count > max_size { out_of_memory() }
  }

  count
}

// Whether the next columns to add are for these drives, which have this frame.
spec fn Plan.is_at(self, group: Int, drives: Drives, frame: Frame) -> Bool {
  0 <= group < @groups.size
    and frame == @groups[group].frame(@direction)
    and wiring.is_sound(frame)
    and has_distinct_names(frame.signals)
    and frame.bits <= max_size
    and drives.first == first_drive(@groups, group)
    and drives.count == @groups[group].drives
    and drives.count <= max_size
    and @block_bits == first_bit(@groups, group, @direction)
    and @block_bits <= max_size
}

fn Plan.add_frame(edit self, group: Size, drives: Drives, frame: Frame) {
  proved require @has_columns(), @has_mappings(), @is_at(group, drives, frame)
  proved require every mapping in @mappings { mapping.group < group }
  claim @has_columns() and @has_mappings()
  claim is_extended_by(old @mappings, @mappings, group, frame.signals)

  signals = frame.signals.sorted_by(signal => signal.position)
  prove has_distinct_names(signals)
  prove every signal in signals { frame.signals.has(signal) }
  var done: Size = 0
  while done < signals.size {
    invariant done <= signals.size and @has_columns() and @has_mappings()
    invariant is_extended_by(old @mappings, @mappings, group, signals[..done])
    decreases signals.size - done

    origin = window_start(@block_bits, signals[done]) - @block_bits
    end = done + count_that_fit(signals[done..], origin)
    @add_column(group, drives, frame, signals[done..end], origin)
    done = end
  }
}

data Entry { name: (Str, Str), index: Size }

fn is_named_before(a: Entry, b: Entry) -> Bool { a.name < b.name }

// A heap sorts with 40 KB less machine code than `sorted_indexes`.
fn Plan.indexes_by_name(self) -> List<Size> {
  proved require every mapping in @mappings { mapping.group < @group_names.size }
  claim @is_in_name_order(result)

  var heap = Heap<Entry>()
  for index in 0..@mappings.size {
    invariant heap.items().size == index
      and @are_entries(heap.items())
      and is_heap(heap.items(), is_named_before)
    invariant every i in 0..index {
      any entry in heap.items() { entry.index == i }
    }

    entry = Entry { name: @name_of(index), index }
    heap.push(entry, is_named_before)
  }

  var indexes = List<Size>()
  indexes.reserve_exact(@mappings.size)
  loop {
    invariant @are_entries(heap.items()) and is_heap(heap.items(), is_named_before)
    invariant every i in 0..@mappings.size {
      indexes.has(i) or any entry in heap.items() { entry.index == i }
    }

    invariant @is_sorted_by_name(indexes)
    invariant every done in indexes {
      every left in heap.items() { not (left.name < @name_of(done)) }
    }

    decreases heap.size

    first = heap.pop(is_named_before) else return indexes
    indexes.push(first.index)
  }
}

fn Plan.add_column(
  edit self,
  group: Size,
  drives: Drives,
  frame: Frame,
  signals: [Signal],
  origin: Int,
) {
  proved require @has_columns(), @has_mappings(), @is_at(group, drives, frame)
  proved require signals.size > 0, fit_in_column(signals, origin), @block_bits + origin >= 0
  proved require has_distinct_names(signals), every signal in signals { frame.signals.has(signal) }
  proved require every mapping in @mappings {
    mapping.group <= group
      and (mapping.group != group or every signal in signals { signal.name != mapping.signal.name })
  }

  claim @has_columns() and @has_mappings()
  claim is_extended_by(old @mappings, @mappings, group, signals)

  var column = Column {
    drives,
    windows: Windows { first_bit: @block_bits + origin, stride: frame.bits },
    start: @word_count,
    room: drives.room(),
    first_mapping: @mappings.size,
    end_mapping: @mappings.size + signals.size,
    origin: proof_only(origin),
  }

  mappings = column.lay_out(group, signals, origin, @value_count)
  column.finish(@direction)

  prove every j in 0..mappings.size {
    every i in 0..j { comes_before(mappings[i], mappings[j]) }
  }

  @value_count += mappings.size * column.room
  if @value_count > max_size { out_of_memory() }
  @word_count += column.room
  @mappings.append(mappings)
  @columns.push(column)
}

// Returns the bit of the block at which a signal's window starts. A window is quicker to read if it
// starts on a byte, but then a signal of over 57 bits may not fit.
fn window_start(frame_start: Size, signal: Signal) -> Int {
  require 0 <= signal.position <= max_size, 1 <= signal.width <= 64

  bit = frame_start + signal.position
  if bit % 8 + signal.width <= 64 { bit - bit % 8 } else { bit }
}

// Counts how many of the first signals fit both in the window at the origin and in one word. The
// very first always does, since the window was chosen for it.
fn count_that_fit(signals: [Signal], origin: Int) -> Size {
  require not signals.is_empty()
  proved require every signal in signals {
    1 <= signal.width <= 64 and origin <= signal.position <= max_size
  }

  proved require signals[0].position + signals[0].width <= origin + 64, -8 <= origin
  claim 1 <= result <= signals.size and fit_in_column(signals[..result], origin)

  var used: Int = slot_bits(signals[0])
  for i in 1..signals.size {
    invariant used == signals[..i].sum(signal => slot_bits(signal))
      and fit_in_column(signals[..i], origin)

    signal = signals[i]
    used += slot_bits(signal)
    if used > 64 or signal.position + signal.width > origin + 64 { return i }
  }

  signals.size
}

// Returns the index of a signal's mapping.
pub fn Plan.find(self, group: Str, name: Str) -> Size fails UnknownSignal {
  proved require @is_valid()
  claim if succeeds {
    result < @mappings.size
      and wiring.is_named(
        @groups,
        @direction,
        @mappings[result].group,
        @mappings[result].signal,
        group,
        name,
      )
  }

  claim succeeds == wiring.has_name(@groups, @direction, group, name)

  prove @by_name.is_partitioned(index => @name_of(index) < (group, name))
  at = @by_name.partition_point(index => @name_of(index) < (group, name))
  if @by_name.get(at) is some(index) and @name_of(index) == (group, name) { return index }

  prove every index in 0..@mappings.size { @name_of(index) != (group, name) }
  fail UnknownSignal { direction: @direction, group, name }
}

fn Plan.name_of(self, index: Size) -> (Str, Str) {
  require index < @mappings.size and @mappings[index].group < @group_names.size

  mapping = @mappings[index]
  (@group_names[mapping.group], mapping.signal.name)
}

// Returns aligned values in which every signal is at its safe value.
pub fn Plan.safe_words(self) -> List<u64> {
  proved require @is_valid()
  claim result.size == @word_count
  claim every column in @columns {
    every i in column.start..column.start + column.room { result.get(i) == column.safe_word }
  }

  var words = List<u64>()
  words.reserve_exact(@word_count)
  for c, column in @columns {
    invariant words.size == words_before(@columns, c)

    words.grow_by(column.room, column.safe_word)
  }

  words
}

// The same for the Ints. Each has the low 64 bits of its value.
pub fn Plan.safe_values(self) -> List<Int> {
  proved require @is_valid()
  claim result.size == @value_count
  claim every mapping in @mappings {
    every i in mapping.first_value..mapping.end_value() {
      result.get(i) == Int.wrap(mapping.signal.safe)
    }
  }

  var values = List<Int>()
  values.reserve_exact(@value_count)
  for m, mapping in @mappings {
    invariant values.size == values_before(@mappings, m)

    values.grow_by(mapping.slot.drives.room(), Int.wrap(mapping.signal.safe))
  }

  values
}

// A Key is an index that's handed to the controller. It's offset by the fingerprint, so to the plan
// of any other wiring list it stands for an index that's far out of range. The test of the range,
// which is needed anyway, then catches it.
pub type Key = distinct u64

pub fn Plan.key_of(self, index: Size) -> Key { Key(u64(index) +% @fingerprint) }

pub inline fn Plan.index_of(self, key: Key) -> Int { Int.wrap(u64(key) -% @fingerprint) }

pub fn wrong_mapper() -> never { panic("the signal was found in a different wiring list") }

pub fn Plan.check_size(self, block: [u8]) fails ShortBlock {
  if block.size < @block_size() { fail ShortBlock { size: block.size, needed: @block_size() } }
}

pub fn Plan.block_size(self) -> Size { @block_bits.ceil_div(8) }

// Counts the masked shifts for one drive of each group.
pub fn Plan.shift_count(self) -> Int {
  proved require @is_valid()
  claim result <= @mappings.size

  var count = 0
  for c, column in @columns {
    invariant 0 <= count <= mappings_before(@columns, c)

    prove column.shifts.size <= column.mappings.size by {
      unfold is_planned(@groups, @direction, column)
    }

    count += column.shifts.size
  }

  count
}
