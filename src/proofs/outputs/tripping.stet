// Which drives are tripped by an output that's too large.

part of outputs

// Whether a drive's value or force of one signal is too large.
spec fn Outputs.is_misfit(self, index: Int, drive: Int) -> Bool {
  mapping = @plan.mappings.get(index) else return false
  i = drive - mapping.slot.drives.first
  0 <= i < mapping.slot.drives.count and (not @fits(mapping, i) or @is_forced_misfit(index, i))
}

// Whether one of the first signals has a value that's too large, and that trips this drive.
spec fn Outputs.trips_before(self, end: Int, drive: Int) -> Bool {
  any m, mapping in @plan.mappings {
    m < end
      and mapping.group < @groups().size
      and @groups()[mapping.group].trips_on_too_large
      and @is_misfit(m, drive)
  }
}

spec fn Outputs.has_tripped_before(self, before: Outputs, end: Int) -> Bool {
  @only_trips_differ(before)
    and @trips.next_miss == before.trips.next_miss
    and every drive, cause in before.trips.causes() {
      @trips.causes()[drive] == first_cause(cause, before.trips_before(end, drive), :too_large)
    }
}

// Whether one signal's values have tripped its first drives, where they're too large.
spec fn Outputs.has_tripped_misfits(self, before: Outputs, index: Int, count: Int) -> Bool {
  mapping = before.plan.mappings.get(index) else return false
  @only_trips_differ(before)
    and @trips.next_miss == before.trips.next_miss
    and every drive, cause in before.trips.causes() {
      does_trip = drive < mapping.slot.drives.first + count and before.is_misfit(index, drive)
      @trips.causes()[drive] == first_cause(cause, does_trip, :too_large)
    }
}

proof fn misfits_are_outputs(outputs: Outputs) {
  claim every drive: Int {
    outputs.trips_as_too_large(drive) == outputs.trips_before(outputs.plan.mappings.size, drive)
  }

  plan.mappings_are_listed(outputs.plan)
  prove every m, mapping in outputs.plan.mappings {
    output = Output { key: outputs.plan.key_of(m) }
    outputs.has(output) and outputs.mapping(output) == mapping
  }
}

// No group tolerates a negative number of misses, so a pack that follows an unpack loses no block.
pub proof fn unpack_leaves_no_miss(outputs: Outputs, drive: Int) {
  claim if outputs.trips.next_miss == 0 { not outputs.trips.is_miss_too_many(drive) }
}
