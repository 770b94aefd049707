// Keeps the values that outputs are forced to, apart from those that the controller sets.

import ./columns { Mapping }
import ./plan { Plan }
import ./windows { Windows }
import ./wiring { Group, Signal, can_hold, first_bit, max_size }

// There's room for every force from the start, so that forcing never allocates.
pub type Forces {
  pub readonly rows: List<Row>,  // One for each of the plan's mappings.
  pub readonly count: Size = 0,
}
  claim @count == @rows.sum(row => row.count)
  claim @rows.sum(row => row.values.size) <= max_size

// One signal's forces.
pub type Row {
  pub readonly fields: Windows,      // Where each drive's field starts in the block.
  pub readonly values: List<i128?>,  // One for each of the group's drives.
  pub readonly count: Size = 0,
}
  claim @count == @values.count(value => value is not none)

// Whether each of the plan's mappings has its row.
pub spec fn Forces.are_for(self, compiled: Plan) -> Bool {
  @rows.size == compiled.mappings.size
    and every m, mapping in compiled.mappings { @rows[m].is_for(compiled.groups, mapping) }
}

pub spec fn Row.is_for(self, groups: [Group], mapping: Mapping) -> Bool {
  mapping.group < groups.size
    and @values.size == mapping.slot.drives.count
    and @fields.first_bit == first_bit(groups, mapping.group, :output) + mapping.signal.position
    and @fields.stride == groups[mapping.group].outputs.bits
}

pub fn Forces.new(groups: [Group], compiled: Plan) -> Forces {
  proved require compiled.is_valid(), compiled.groups == groups, compiled.direction is :output
  claim result.are_for(compiled) and result.count == 0
  claim every row in result.rows {
    every value in row.values { value is none }
  }

  proof plan.mappings_are_listed(compiled)
  proof drives_are_bounded(compiled, compiled.mappings.size)
  starts = first_bits(groups)
  rows = compiled.mappings.map(mapping => Row {
    fields: Windows {
      first_bit: starts[mapping.group] + mapping.signal.position,
      stride: groups[mapping.group].outputs.bits,
    },
    values: List<i128?>.filled(mapping.slot.drives.count, none),
  })

  Forces { rows }
}

// The bit of the block at which each group's frames start.
fn first_bits(groups: [Group]) -> List<Int> {
  proved require wiring.is_valid(groups)
  claim result.size == groups.size
  claim every g, start in result {
    start == first_bit(groups, g, :output) and 0 <= start <= max_size
  }

  var starts = List<Int>(), bit = 0
  for at, group in groups {
    invariant starts.size == at and bit == first_bit(groups, at, :output) and 0 <= bit <= max_size

    prove wiring.is_valid_at(groups, at)
    starts.push(bit)
    bit += group.drives * group.outputs.bits
  }

  starts
}

// Forces a signal's drive `at`, counting from its group's first, or releases it if given none.
pub fn Forces.put(edit self, index: Size, at: Size, value: i128?) {
  require index < @rows.size, at < @rows[index].values.size
  claim @rows.size == old @rows.size
  claim every m, row in @rows { m == index or identical(row, old @rows[m]) }
  claim @rows[index].fields == old @rows[index].fields
  claim @rows[index].values == (old @rows[index].values).with_item_at(at, value)

  edit row = @rows[index]
  change = Int(value is not none) - Int(row.values[at] is not none)
  row.values[at] = value
  row.count += change
  @count += change
}

// A drive's force, if it has one that doesn't fit the signal's field.
pub inline fn Row.misfit(self, signal: Signal, at: Size) -> i128? {
  require at < @values.size, 1 <= signal.width <= 64
  claim result == if is_misfit(signal, @values[at]) { @values[at] } else { none }

  value = try @values[at]
  if signal.fits(value) { none } else { value }
}

pub spec fn is_misfit(signal: Signal, force: i128?) -> Bool {
  force is some(value) and not can_hold(signal, value)
}

proof fn drives_are_bounded(compiled: Plan, end: Int) {
  require compiled.is_valid(), 0 <= end <= compiled.mappings.size
  claim compiled.mappings[..end].sum(mapping => mapping.slot.drives.count)
    <= plan.values_before(compiled.mappings, end)
    <= max_size

  if end > 0 { drives_are_bounded(compiled, end - 1) }
}
