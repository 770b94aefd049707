// Packs the controller's aligned values into the block that's sent to the drives.

import ./plan { Column, Drives, Mapping, Plan, ShortBlock, Slot, UnknownSignal, lanes, low_bits }
import ./wiring { Group }

// One output signal of a group of drives. It only has a meaning for the Outputs that gave it out.
pub type Output { index: Size }

// A value that didn't fit its field, so that the signal's safe value is being sent in its place.
pub data TooLarge { group: Text, name: Text, drive: Int, value: i128 }

TooLarge is Shown {
  fn text(self) -> Text {
    "{@value} doesn't fit {@name} of drive {@drive}, in {@group}"
  }
}

// What it takes to check and store one signal's values, worked out in advance.
type Writer {
  slot: Slot,
  mask: u64,  // The slot's bits in its word.
  // The Ints that fit the field. An unsigned 64-bit field also holds values that aren't Ints.
  lowest: Int,
  highest: Int,
  refused: List<i128?>,  // For each drive, its latest value if that didn't fit.
  refused_count: Size = 0,
}

fn Writer.new(mapping: Mapping) -> Writer {
  Writer {
    slot: mapping.slot,
    mask: low_bits(mapping.slot.bits) << mapping.slot.offset,
    lowest: Int(mapping.signal.lowest()),
    highest: Int(min(mapping.signal.highest(), Int.max_value())),
    refused: List<i128?>.filled(mapping.slot.drives.count, none),
  }
}

inline fn Writer.with_value(self, word: u64, value: u64) -> u64 {
  (word & ~@mask) | ((value <<% @slot.offset) & @mask)
}

// Every value in `words` fits its field, since it's checked on the way in.
pub type Outputs {
  plan: Plan,
  words: List<u64>,
  writers: List<Writer>,  // One for each of the plan's mappings.
  // For each drive, all ones if it's faulty and otherwise zero. It's padded for the last vector.
  faults: List<u64>,
  windows: List<u64>,  // Room for the longest column, as it's packed.
}

// The groups must have passed wiring.check.
pub fn plan_outputs(groups: [Group]) -> Outputs {
  compiled = Plan(groups, :output)
  longest = compiled.columns.map(column => column.drives.count).max() else 0
  Outputs {
    words: compiled.safe_words(),
    writers: compiled.mappings.map(Writer.new),
    faults: List.filled(compiled.drive_count + lanes, u64(0)),
    windows: List.filled(longest.round_up(lanes), u64(0)),
    plan: compiled,
  }
}

// Looks a signal up by name. Do this once, before the first cycle.
pub fn Outputs.find(self, group: Str, name: Str) -> Output fails UnknownSignal {
  Output { index: @plan.find(group, name) }
}

// How many bytes of a block `pack` needs. It leaves any after those alone.
pub fn Outputs.block_size(self) -> Size { @plan.block_size() }

// How many masked shifts it takes to pack one drive of each group.
pub fn Outputs.shift_count(self) -> Int { @plan.shift_count() }

// Sets the value that's sent to a drive from now on. The drive has to be in the signal's group.
// If the value doesn't fit the field, the safe value is sent instead, and `pack` reports it. That
// isn't a failure, since one bad value mustn't keep the other drives from getting theirs.
pub inline fn Outputs.set(edit self, output: Output, drive: Int, value: Int) {
  claim never allocates

  writer = @writers[output.index]
  if writer.lowest <= value <= writer.highest and writer.refused_count == 0 {
    edit word = @words[writer.slot.word(drive)]
    word = writer.with_value(word, u64.wrap(value))
  } else {
    @set_wide(output, drive, value)
  }
}

// The same as `set`, for a value that may not fit an Int, as an unsigned 64-bit signal's may not.
pub fn Outputs.set_wide(edit self, output: Output, drive: Int, value: i128) {
  claim never allocates

  signal = @plan.mappings[output.index].signal
  fits = signal.lowest() <= value <= signal.highest()
  edit writer = @writers[output.index]
  edit word = @words[writer.slot.word(drive)]
  word = writer.with_value(word, u64.wrap(if fits { value } else { signal.safe }))

  at = drive - writer.slot.drives.first
  writer.refused_count += Int(not fits) - Int(writer.refused[at] is not none)
  writer.refused[at] = if fits { none } else { value }
}

// The same as `set`, for all the drives of the signal's group at once, which is several times
// faster. There has to be one value for each of them.
pub simd fn Outputs.set_all(edit self, output: Output, values: [Int]) {
  require values.size == @drives(output).count
  claim never allocates

  writer = @writers[output.index]
  edit column = @words[writer.slot.start..writer.slot.start + values.size]
  var misfits = u64(0)
  for i, value in values {
    misfits |= u64(Int(value < writer.lowest) | Int(value > writer.highest))
    column[i] = writer.with_value(column[i], u64.wrap(value))
  }

  // Values that didn't fit were cut short above, so this replaces them.
  if misfits != 0 or writer.refused_count > 0 {
    first = writer.slot.drives.first
    for i, value in values { @set_wide(output, first + i, value) }
  }
}

// Says which drives have a signal.
pub fn Outputs.drives(self, output: Output) -> Drives { @writers[output.index].slot.drives }

// Marks a drive as faulty, or clears the mark. While it's faulty, it's sent only safe values. Its
// own values are kept, and are sent again once the mark is cleared.
pub fn Outputs.set_faulty(edit self, drive: Int, is_faulty: Bool) {
  require 0 <= drive < @drive_count()
  claim never allocates

  @faults[drive] = if is_faulty { u64.max_value() } else { 0 }
}

pub fn Outputs.is_faulty(self, drive: Int) -> Bool {
  require 0 <= drive < @drive_count()

  @faults[drive] != 0
}

// How many drives there are in all the groups.
pub fn Outputs.drive_count(self) -> Size { @plan.drive_count }

// Writes every output into a block, and leaves its other bits alone. Returns how many outputs are
// too large, which `too_large` lists. If the block is too short, it isn't changed.
pub simd fn Outputs.pack(edit self, edit block: [u8]) -> Int fails ShortBlock {
  claim never allocates
  claim fails == ((old block).size < (old self).block_size())
  claim if fails { block == old block }

  @plan.check_size(block)
  for column in @plan.columns {
    compact(column, @words[column.start..], @faults[column.drives.first..], edit @windows)
    column.windows.scatter(@windows[..column.drives.count], column.field_bits, edit block)
  }

  @writers.sum(writer => writer.refused_count)
}

// Turns a column of aligned words into windows, by running its shifts backward. A faulty drive's
// word is swapped for the safe one without a branch, so a fault doesn't change a cycle's time.
inline fn compact(column: Column, words: [u64], faults: [u64], edit windows: [u64]) {
  for at in 0..column.drives.count by lanes {
    row = words[at..at + lanes]
    fault = faults[at..at + lanes]
    var word = [u64(0); lanes], window = [u64(0); lanes]
    for k in 0..lanes {
      word[k] = (row[k] & ~fault[k]) | (column.safe_word & fault[k])
    }

    for shift in column.shifts {
      for k in 0..lanes {
        window[k] |= word[k].rotate_right(shift.distance) & shift.mask
      }
    }

    edit packed = windows[at..at + lanes]
    for k in 0..lanes { packed[k] = window[k] }
  }
}

// Lists the outputs whose latest value is too large, in the order of their bits in the block.
// Unlike the other calls of a cycle, this allocates, unless there are none.
pub fn Outputs.too_large(self) -> List<TooLarge> {
  var found = List<(Int, TooLarge)>()
  for index, writer in @writers {
    if writer.refused_count == 0 { continue }
    mapping = @plan.mappings[index]
    for at, refused in writer.refused {
      value = refused else continue
      drive = mapping.slot.drives.first + at
      report = TooLarge { group: mapping.group, name: mapping.signal.name, drive, value }
      found.push((mapping.signal.position, report))
    }
  }

  found.sort_by(((position, report)) => (report.drive, position))
  found.map(((_, report)) => report)
}
