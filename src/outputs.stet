// Packs the controller's aligned values into the block that's sent to the drives.

import ./plan { Column, Plan, ShortBlock, Slot, UnknownSignal, lanes, low_bits }
import ./wiring { Group }

// One output signal of a group of drives. It only has a meaning for the Outputs that gave it out.
pub type Output { index: Size }

// A value that didn't fit its field, so that the signal's safe value is being sent in its place.
pub data TooLarge { group: Text, name: Text, drive: Int, value: i128 }

TooLarge is Shown {
  fn text(self) -> Text {
    "{@value} doesn't fit {@name} of drive {@drive}, in {@group}"
  }
}

// The range of one signal's field, and for each drive, the latest value if it was out of that
// range.
type Limit { lowest: i128, highest: i128, refused: List<i128?>, refused_count: Size = 0 }

// Every value in `words` fits its field, since `set` checks it on the way in.
pub type Outputs {
  plan: Plan,
  words: List<u64>,
  limits: List<Limit>,  // One for each of the plan's mappings.
  // For each drive, all ones if it's faulty and otherwise zero. It's padded for the last vector.
  faults: List<u64>,
  windows: List<u64>,  // Room for the longest column, as it's packed.
}

// The groups must have passed wiring.check.
pub fn plan_outputs(groups: [Group]) -> Outputs {
  compiled = Plan(groups, :output)
  limits = compiled.mappings.map(mapping => Limit {
    lowest: mapping.signal.lowest(),
    highest: mapping.signal.highest(),
    refused: List<i128?>.filled(mapping.slot.drives.count, none),
  })

  longest = compiled.columns.map(column => column.drives.count).max() else 0
  Outputs {
    words: compiled.safe_words(),
    limits,
    faults: List.filled(compiled.drive_count + lanes, u64(0)),
    windows: List.filled(longest.round_up(lanes), u64(0)),
    plan: compiled,
  }
}

// Looks a signal up by name. Do this once, before the first cycle.
pub fn Outputs.find(self, group: Str, name: Str) -> Output fails UnknownSignal {
  Output { index: @plan.find(group, name) }
}

// How many bytes of a block `pack` needs. It leaves any after those alone.
pub fn Outputs.block_size(self) -> Size { @plan.block_size() }

// How many masked shifts it takes to pack one drive of each group.
pub fn Outputs.shift_count(self) -> Int { @plan.shift_count() }

// Sets the value that's sent to a drive from now on. The drive has to be in the signal's group.
// If the value doesn't fit the field, the safe value is sent instead, and `pack` reports it. That
// isn't a failure, since one bad value mustn't keep the other drives from getting theirs.
pub inline fn Outputs.set(edit self, output: Output, drive: Int, value: i128) {
  claim never allocates

  mapping = @plan.mappings[output.index]
  edit word = @words[mapping.slot.word(drive)]
  edit limit = @limits[output.index]
  fits = limit.lowest <= value <= limit.highest
  word = with_value(word, mapping.slot, u64.wrap(if fits { value } else { mapping.signal.safe }))
  if not fits or limit.refused_count > 0 {
    limit.record(drive - mapping.slot.drives.first, if fits { none } else { value })
  }
}

fn Limit.record(edit self, at: Size, refused: i128?) {
  @refused_count += Int(refused is not none) - Int(@refused[at] is not none)
  @refused[at] = refused
}

inline fn with_value(word: u64, slot: Slot, value: u64) -> u64 {
  mask = low_bits(slot.bits) <<% slot.offset
  (word & ~mask) | ((value <<% slot.offset) & mask)
}

// Marks a drive as faulty, or clears the mark. While it's faulty, it's sent only safe values. Its
// own values are kept, and are sent again once the mark is cleared.
pub fn Outputs.set_faulty(edit self, drive: Int, is_faulty: Bool) {
  require 0 <= drive < @drive_count()
  claim never allocates

  @faults[drive] = if is_faulty { u64.max_value() } else { 0 }
}

pub fn Outputs.is_faulty(self, drive: Int) -> Bool {
  require 0 <= drive < @drive_count()

  @faults[drive] != 0
}

// How many drives there are in all the groups.
pub fn Outputs.drive_count(self) -> Size { @plan.drive_count }

// Writes every output into a block, and leaves its other bits alone. Returns how many outputs are
// too large, which `too_large` lists. If the block is too short, it isn't changed.
pub simd fn Outputs.pack(edit self, edit block: [u8]) -> Int fails ShortBlock {
  claim never allocates
  claim fails == ((old block).size < (old self).block_size())
  claim if fails { block == old block }

  @plan.check_size(block)
  for column in @plan.columns {
    compact(column, @words[column.start..], @faults[column.drives.first..], edit @windows)
    column.windows.scatter(@windows[..column.drives.count], column.field_bits, edit block)
  }

  @limits.sum(limit => limit.refused_count)
}

// Turns a column of aligned words into windows, by running its shifts backward. A faulty drive's
// word is swapped for the safe one without a branch, so a fault doesn't change a cycle's time.
inline fn compact(column: Column, words: [u64], faults: [u64], edit windows: [u64]) {
  for at in 0..column.drives.count by lanes {
    row = words[at..at + lanes]
    fault = faults[at..at + lanes]
    var word = [u64(0); lanes], window = [u64(0); lanes]
    for k in 0..lanes {
      word[k] = (row[k] & ~fault[k]) | (column.safe_word & fault[k])
    }

    for shift in column.shifts {
      for k in 0..lanes {
        window[k] |= word[k].rotate_right(shift.distance) & shift.mask
      }
    }

    edit packed = windows[at..at + lanes]
    for k in 0..lanes { packed[k] = window[k] }
  }
}

// Lists the outputs whose latest value is too large, in the order of their bits in the block.
// Unlike the other calls of a cycle, this allocates, unless there are none.
pub fn Outputs.too_large(self) -> List<TooLarge> {
  var found = List<(Int, TooLarge)>()
  for index, limit in @limits {
    if limit.refused_count == 0 { continue }
    mapping = @plan.mappings[index]
    for at, refused in limit.refused {
      value = refused else continue
      drive = mapping.slot.drives.first + at
      report = TooLarge { group: mapping.group, name: mapping.signal.name, drive, value }
      found.push((mapping.signal.position, report))
    }
  }

  found.sort_by(((position, report)) => (report.drive, position))
  found.map(((_, report)) => report)
}
