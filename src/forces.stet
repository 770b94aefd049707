// Keeps the values that outputs are forced to, apart from those that the controller sets.

import ./columns { Mapping }
import ./windows { Windows }
import ./wiring { Group, Signal }

// There's room for every force from the start, so that forcing never allocates.
pub type Forces {
  pub readonly rows: List<Row>,  // One for each of the plan's mappings.
  pub readonly count: Size = 0,
}

// One signal's forces.
pub type Row {
  pub readonly fields: Windows,      // Where each drive's field starts in the block.
  pub readonly values: List<i128?>,  // One for each of the group's drives.
  pub readonly count: Size = 0,
}

pub fn Forces.new(groups: [Group], mappings: [Mapping]) -> Forces {
  starts = first_bits(groups)
  rows = mappings.map(mapping => Row {
    fields: Windows {
      first_bit: starts[mapping.group] + mapping.signal.position,
      stride: groups[mapping.group].outputs.bits,
    },
    values: List<i128?>.filled(mapping.slot.drives.count, none),
  })

  Forces { rows }
}

// The bit of the block at which each group's frames start.
fn first_bits(groups: [Group]) -> List<Int> {
  var starts = List<Int>(), bit = 0
  for group in groups {
    starts.push(bit)
    bit += group.drives * group.outputs.bits
  }

  starts
}

// Forces a signal's drive `at`, counting from its group's first, or releases it if given none.
pub fn Forces.put(edit self, index: Size, at: Size, value: i128?) {
  require index < @rows.size, at < @rows[index].values.size

  edit row = @rows[index]
  change = Int(value is not none) - Int(row.values[at] is not none)
  row.values[at] = value
  row.count += change
  @count += change
}

// A drive's force, if it has one that doesn't fit the signal's field.
pub inline fn Row.misfit(self, signal: Signal, at: Size) -> i128? {
  require at < @values.size, 1 <= signal.width <= 64

  value = try @values[at]
  if signal.fits(value) { none } else { value }
}
