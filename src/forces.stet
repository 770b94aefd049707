// Keeps the values that outputs are forced to, apart from those that the controller sets.

import ./columns { Mapping }
import ./wiring { Signal }

// There's room for every force from the start, so that forcing never allocates.
pub type Forces {
  pub readonly rows: List<Row>,  // One for each of the plan's mappings.
  pub readonly count: Size = 0,
}

// One signal's forces, with an item for each of its group's drives.
pub type Row { pub readonly values: List<i128?>, pub readonly count: Size = 0 }

pub fn Forces.new(mappings: [Mapping]) -> Forces {
  Forces {
    rows: mappings.map(mapping => Row {
      values: List<i128?>.filled(mapping.slot.drives.count, none),
    }),
  }
}

// Forces a signal's drive `at`, counting from its group's first, or releases it if given none.
pub fn Forces.put(edit self, index: Size, at: Size, value: i128?) {
  require index < @rows.size, at < @rows[index].values.size

  edit row = @rows[index]
  change = Int(value is not none) - Int(row.values[at] is not none)
  row.values[at] = value
  row.count += change
  @count += change
}

// A drive's force, if it has one that doesn't fit the signal's field.
pub inline fn Row.misfit(self, signal: Signal, at: Size) -> i128? {
  require at < @values.size, 1 <= signal.width <= 64

  value = try @values[at]
  if signal.fits(value) { none } else { value }
}
