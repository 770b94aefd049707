// Why writing the forces one at a time spoils no other field.

part of outputs

// In this file, `index` is that of a signal's mapping, and `i` is a drive's index in its group.
spec fn Outputs.has_field(self, index: Int, i: Int) -> Bool {
  0 <= index < @plan.mappings.size and 0 <= i < @plan.mappings[index].slot.drives.count
}

spec fn Outputs.force_at(self, index: Int, i: Int) -> i128? {
  if @has_field(index, i) { @forces.rows[index].values[i] } else { none }
}

spec fn Outputs.field_has(self, index: Int, i: Int, value: Int, block: [u8]) -> Bool {
  opaque
  mapping = @plan.mappings.get(index) else return false
  has_value(block, @plan.start_of(mapping, mapping.slot.drives.first + i), mapping.signal, value)
}

// Whether a packed block has the forces of the first signals, and of the next one's first drives.
spec fn Outputs.is_forced_up_to(self, signals: Int, drives: Int, block: [u8]) -> Bool {
  every index, mapping in @plan.mappings {
    every i in 0..mapping.slot.drives.count {
      @field_has(index, i, @sent_so_far(signals, drives, index, i), block)
    }
  }
}

spec fn Outputs.sent_so_far(self, signals: Int, drives: Int, index: Int, i: Int) -> Int {
  require 0 <= index < @plan.mappings.size

  is_done = index < signals or (index == signals and i < drives)
  if is_done { @finally_sent(index, i) } else { @sent(@plan.mappings[index], i) }
}

spec fn Outputs.keeps_other_bits(self, before: [u8], after: [u8]) -> Bool {
  after.size == before.size and wiring.keeps_unmapped_bits(@groups(), before, after)
}

// Whether the word starts with the bits that the signal's field has for this value.
spec fn Outputs.are_bits_of(self, index: Int, word: u64, value: Int) -> Bool {
  0 <= index < @plan.mappings.size and every k in 0..@plan.mappings[index].signal.width {
    has_bit(word, k) == has_bit(u64.wrap(value), k)
  }
}

proof fn packed_block_awaits_forces(outputs: Outputs, before: [u8], block: [u8]) {
  require outputs.is_packed(before, block)

  spec end = outputs.plan.mappings.size
  claim outputs.is_forced_up_to(0, 0, block)
  claim if outputs.forces.count == 0 {
    outputs.is_forced_up_to(end, 0, block) and outputs.forced_misfits_before(end) == 0
  }

  if outputs.forces.count == 0 { skips_rows(outputs, end, block) }
}

proof fn skips_rows(outputs: Outputs, end: Int, block: [u8]) {
  require 0 <= end <= outputs.plan.mappings.size, outputs.forces.count == 0
  require outputs.is_forced_up_to(0, 0, block)
  claim outputs.is_forced_up_to(end, 0, block) and outputs.forced_misfits_before(end) == 0

  if end > 0 {
    skips_rows(outputs, end - 1, block)
    skips_row(outputs, end - 1, block)
  }
}

proof fn skips_row(outputs: Outputs, index: Int, block: [u8]) {
  require 0 <= index < outputs.plan.mappings.size, outputs.forces.rows[index].count == 0
  require outputs.is_forced_up_to(index, 0, block)
  claim outputs.is_forced_up_to(index + 1, 0, block)
  claim outputs.forced_misfits_before(index + 1) == outputs.forced_misfits_before(index)

  empty_row_has_no_forces(outputs, index)
}

proof fn empty_row_has_no_forces(outputs: Outputs, index: Int) {
  require 0 <= index < outputs.plan.mappings.size, outputs.forces.rows[index].count == 0
  claim every i: Int { outputs.force_at(index, i) is none }
  claim outputs.forced_misfits_before(index + 1) == outputs.forced_misfits_before(index)

  prove every count in 0..outputs.forces.rows[index].values.size + 1 {
    outputs.forced_misfits(index, count) == 0
  }
}

proof fn row_finds_field(outputs: Outputs, index: Int, i: Int) {
  require outputs.has_field(index, i)

  spec mapping = outputs.plan.mappings[index]
  spec start = outputs.forces.rows[index].fields.start(i)
  claim start == outputs.plan.start_of(mapping, mapping.slot.drives.first + i)
  claim 1 <= mapping.signal.width <= 64
    and start + mapping.signal.width <= outputs.plan.block_bits <= max_size

  plan.mapping_is_inside(outputs.plan, mapping)
}

// No other output claims a bit of this field, so writing it spoils none of them.
proof fn forces_one_more(
  outputs: Outputs,
  index: Int,
  i: Int,
  low: u64,
  before: [u8],
  after: [u8],
) {
  require outputs.has_field(index, i), outputs.is_forced_up_to(index, i, before)
  require outputs.are_bits_of(index, low, outputs.finally_sent(index, i))

  spec mapping = outputs.plan.mappings[index]
  spec start = outputs.plan.start_of(mapping, mapping.slot.drives.first + i)
  spec width = mapping.signal.width

  require 1 <= width <= 64, 0 <= start <= 8 * before.size - width
  require windows.is_written(before, after, start, low_bits(width), low & low_bits(width))

  claim outputs.is_forced_up_to(index, i + 1, after) and outputs.keeps_other_bits(before, after)

  prove every bit: Int {
    bit_at(after, bit)
      == if 0 <= bit - start < width { has_bit(low, bit - start) } else { bit_at(before, bit) }
  }

  prove every bit in start..start + width { wiring.is_mapped(outputs.groups(), bit) } by {
    plan.claimed_bit_is_mapped(outputs.plan, index, i, bit)
  }

  prove outputs.field_has(index, i, outputs.finally_sent(index, i), after)
  prove every m, other in outputs.plan.mappings {
    every j in 0..other.slot.drives.count {
      (m == index and j == i) or outputs.field_has(m, j, outputs.sent_so_far(index, i, m, j), after)
    }
  } by {
    prove outputs.field_has(m, j, outputs.sent_so_far(index, i, m, j), before)
    from = outputs.plan.start_of(other, other.slot.drives.first + j)
    prove every k in 0..other.signal.width {
      (m == index and j == i) or not 0 <= from + k - start < width
    } by {
      if 0 <= from + k - start < width {
        plan.no_bit_is_claimed_twice(outputs.plan, from + k, index, i, m, j)
      }
    }
  }
}
