// What the writers know about the values that are stored.

part of outputs

// Whether the writer is the mapping's, and has counted the values that aren't Ints.
spec fn Writer.is_for(self, mapping: Mapping, excess: [Int]) -> Bool {
  count = mapping.slot.drives.count
  @describes(mapping)
    and @first_value + count <= excess.size
    and @wide_count == excess[@first_value..@first_value + count].count(it => it != 0)
}

spec fn Writer.describes(self, mapping: Mapping) -> Bool {
  Mapping { signal, slot, first_value, .. } = mapping
  1 <= signal.width <= 64
    and @drives == slot.drives
    and @first_value == first_value
    and @offset == slot.offset
    and @lowest == signal.lowest()
    and @outside
      == ~low_bits(if signal.sign is :signed { signal.width } else { min(signal.width, 63) })
}

spec fn are_writers_of(writers: [Writer], mappings: [Mapping], excess: [Int]) -> Bool {
  writers.size == mappings.size
    and every m in 0..writers.size { writers[m].is_for(mappings[m], excess) }
}

// A change to one signal's values leaves the other writers right.
proof fn other_writers_are_kept(
  compiled: Plan,
  index: Int,
  writers: [Writer],
  before: [Int],
  after: [Int],
) {
  require compiled.is_valid(),
    0 <= index < compiled.mappings.size,
    are_writers_of(writers, compiled.mappings, before)

  spec changed = compiled.mappings[index]

  require is_same_outside(before, after, changed.first_value, changed.end_value())

  claim every m in 0..writers.size {
    m == index or writers[m].is_for(compiled.mappings[m], after)
  } by {
    plan.mappings_are_apart(compiled)
    start = writers[m].first_value
    end = start + writers[m].drives.count
    prove m == index or after[start..end] == before[start..end]
  }
}
