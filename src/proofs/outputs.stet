part of outputs

// The value that has these low 64 bits and this excess.
spec fn joined(low: Int, excess: Int) -> Int {
  opaque
  (excess ^ (low >> 63)) * (1 << 64) + u64.wrap(low)
}

proof fn no_excess_is_an_int(low: Int, excess: Int) {
  about joined(low, excess)
  claim if excess == 0 and Int.min_value() <= low <= Int.max_value() { joined(low, excess) == low }
}

proof fn halves_join(value: i128) {
  spec excess = Int(value >> 64) ^ (Int.wrap(value) >> 63)
  claim joined(Int.wrap(value), excess) == value
}

// Whether the writer is the mapping's, and has counted the values that aren't Ints.
spec fn Writer.is_for(self, mapping: Mapping, excess: [Int]) -> Bool {
  count = mapping.slot.drives.count
  @describes(mapping)
    and @first_value + count <= excess.size
    and @wide_count == excess[@first_value..@first_value + count].count(it => it != 0)
}

spec fn Writer.describes(self, mapping: Mapping) -> Bool {
  Mapping { signal, slot, first_value, .. } = mapping
  1 <= signal.width <= 64
    and @drives == slot.drives
    and @first_value == first_value
    and @offset == slot.offset
    and @lowest == signal.lowest()
    and @outside
      == ~low_bits(if signal.sign is :signed { signal.width } else { min(signal.width, 63) })
}

spec fn are_writers_of(writers: [Writer], mappings: [Mapping], excess: [Int]) -> Bool {
  writers.size == mappings.size
    and every m in 0..writers.size { writers[m].is_for(mappings[m], excess) }
}

// A change to one signal's values leaves the other writers right.
proof fn other_writers_are_kept(
  compiled: Plan,
  index: Int,
  writers: [Writer],
  before: [Int],
  after: [Int],
) {
  require compiled.is_valid(),
    0 <= index < compiled.mappings.size,
    are_writers_of(writers, compiled.mappings, before)

  spec changed = compiled.mappings[index]

  require is_same_outside(before, after, changed.first_value, changed.end_value())

  claim every m in 0..writers.size {
    m == index or writers[m].is_for(compiled.mappings[m], after)
  } by {
    plan.mappings_are_apart(compiled)
    start = writers[m].first_value
    end = start + writers[m].drives.count
    prove m == index or after[start..end] == before[start..end]
  }
}

spec fn Outputs.describes(self, report: TooLarge, mapping: Mapping, i: Int) -> Bool {
  @names(report, mapping, i)
    and report.value == @stored(mapping.first_value + i)
    and not report.is_force
}

spec fn Outputs.names(self, report: TooLarge, mapping: Mapping, i: Int) -> Bool {
  mapping.group < @groups().size
    and report.group == @groups()[mapping.group].name
    and report.name == mapping.signal.name
    and report.drive == mapping.slot.drives.first + i
}

// Whether each of the signal's first drives whose value doesn't fit has a report.
spec fn Outputs.are_reported(self, mapping: Mapping, count: Int, found: [(Int, TooLarge)]) -> Bool {
  every i in 0..count {
    @fits(mapping, i) or any (_, report) in found { @describes(report, mapping, i) }
  }
}

// Whether `after` is `before` with just those reports added.
spec fn Outputs.are_added(
  self,
  mapping: Mapping,
  count: Int,
  before: [(Int, TooLarge)],
  after: [(Int, TooLarge)],
) -> Bool {
  after.size == before.size + @misfits(mapping, count)
    and after[..before.size] == before
    and (every i in before.size..after.size { @is_true(after[i].1) })
    and @are_reported(mapping, count, after)
}

// Whether a drive's value or force of one signal is too large.
spec fn Outputs.is_misfit(self, index: Int, drive: Int) -> Bool {
  mapping = @plan.mappings.get(index) else return false
  i = drive - mapping.slot.drives.first
  0 <= i < mapping.slot.drives.count and (not @fits(mapping, i) or @is_forced_misfit(index, i))
}

// Whether one of the first signals has a value that's too large, and that trips this drive.
spec fn Outputs.trips_before(self, end: Int, drive: Int) -> Bool {
  any m, mapping in @plan.mappings {
    m < end
      and mapping.group < @groups().size
      and @groups()[mapping.group].trips_on_too_large
      and @is_misfit(m, drive)
  }
}

spec fn Outputs.has_tripped_before(self, before: Outputs, end: Int) -> Bool {
  @only_trips_differ(before)
    and @trips.next_miss == before.trips.next_miss
    and every drive, cause in before.trips.causes() {
      @trips.causes()[drive] == first_cause(cause, before.trips_before(end, drive), :too_large)
    }
}

// Whether one signal's values have tripped its first drives, where they're too large.
spec fn Outputs.has_tripped_misfits(self, before: Outputs, index: Int, count: Int) -> Bool {
  mapping = before.plan.mappings.get(index) else return false
  @only_trips_differ(before)
    and @trips.next_miss == before.trips.next_miss
    and every drive, cause in before.trips.causes() {
      does_trip = drive < mapping.slot.drives.first + count and before.is_misfit(index, drive)
      @trips.causes()[drive] == first_cause(cause, does_trip, :too_large)
    }
}

proof fn writers_are_in_order(outputs: Outputs) {
  claim every j, later in outputs.writers {
    every i in 0..j {
      Drives { first, count } = outputs.writers[i].drives
      first <= later.drives.first and first + count <= later.drives.first + later.drives.count
    }
  } by {
    plan.mappings_are_listed(outputs.plan)
    (a, b) = (outputs.plan.mappings[i].group, outputs.plan.mappings[j].group)
    wiring.groups_are_in_order(outputs.groups(), :output, a, b)
    wiring.groups_are_in_order(outputs.groups(), :output, a + 1, b + 1)
  }
}

proof fn misfits_are_outputs(outputs: Outputs) {
  claim every drive: Int {
    outputs.trips_as_too_large(drive) == outputs.trips_before(outputs.plan.mappings.size, drive)
  }

  plan.mappings_are_listed(outputs.plan)
  prove every m, mapping in outputs.plan.mappings {
    output = Output { key: outputs.plan.key_of(m) }
    outputs.has(output) and outputs.mapping(output) == mapping
  }
}
