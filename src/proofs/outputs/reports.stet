// How many values and forces are too large, and which of them have a report.

part of outputs

// How many of the signal's first drives have a value that doesn't fit.
spec fn Outputs.misfits(self, mapping: Mapping, count: Int) -> Int {
  claim 0 <= result <= max(count, 0)

  if count <= 0 {
    0
  } else {
    @misfits(mapping, count - 1) + Int(not @fits(mapping, count - 1))
  }
}

// How many values of the first signals don't fit.
spec fn Outputs.misfits_before(self, end: Int) -> Int {
  claim result >= 0

  if not 0 < end <= @plan.mappings.size { return 0 }
  last = @plan.mappings[end - 1]
  @misfits_before(end - 1) + @misfits(last, last.slot.drives.count)
}

proof fn misfits_are_bounded(outputs: Outputs, end: Int) {
  require 0 <= end <= outputs.plan.mappings.size
  claim outputs.misfits_before(end) <= plan.values_before(outputs.plan.mappings, end) <= max_size

  if end > 0 { misfits_are_bounded(outputs, end - 1) }
}

spec fn Outputs.is_forced_misfit(self, index: Int, i: Int) -> Bool {
  @has_field(index, i) and forces.is_misfit(@plan.mappings[index].signal, @force_at(index, i))
}

// How many of the signal's first drives have a force that doesn't fit.
spec fn Outputs.forced_misfits(self, index: Int, count: Int) -> Int {
  claim 0 <= result <= max(count, 0)

  if count <= 0 { return 0 }
  @forced_misfits(index, count - 1) + Int(@is_forced_misfit(index, count - 1))
}

// How many forces of the first signals don't fit.
spec fn Outputs.forced_misfits_before(self, end: Int) -> Int {
  claim result >= 0

  if not 0 < end <= @plan.mappings.size { return 0 }
  @forced_misfits_before(end - 1)
    + @forced_misfits(end - 1, @plan.mappings[end - 1].slot.drives.count)
}

proof fn forced_misfits_are_bounded(outputs: Outputs, end: Int) {
  require 0 <= end <= outputs.plan.mappings.size
  claim outputs.forced_misfits_before(end)
    <= plan.values_before(outputs.plan.mappings, end)
    <= max_size

  if end > 0 { forced_misfits_are_bounded(outputs, end - 1) }
}

spec fn Outputs.describes(self, report: TooLarge, mapping: Mapping, i: Int) -> Bool {
  @names(report, mapping, i)
    and report.value == @stored(mapping.first_value + i)
    and not report.is_force
}

spec fn Outputs.names(self, report: TooLarge, mapping: Mapping, i: Int) -> Bool {
  mapping.group < @groups().size
    and report.group == @groups()[mapping.group].name
    and report.name == mapping.signal.name
    and report.drive == mapping.slot.drives.first + i
}

// Whether each of the signal's first drives whose value doesn't fit has a report.
spec fn Outputs.are_reported(self, mapping: Mapping, count: Int, found: [(Int, TooLarge)]) -> Bool {
  every i in 0..count {
    @fits(mapping, i) or any (_, report) in found { @describes(report, mapping, i) }
  }
}

// Whether `after` is `before` with just those reports added.
spec fn Outputs.are_added(
  self,
  mapping: Mapping,
  count: Int,
  before: [(Int, TooLarge)],
  after: [(Int, TooLarge)],
) -> Bool {
  after.size == before.size + @misfits(mapping, count)
    and after[..before.size] == before
    and (every i in before.size..after.size { @is_about_a_misfit(after[i].1) })
    and @are_reported(mapping, count, after)
}

// These two are the same as `are_reported` and `are_added`, for forces.
spec fn Outputs.are_forces_reported(
  self,
  index: Int,
  count: Int,
  found: [(Int, TooLarge)],
) -> Bool {
  every i in 0..count {
    if @is_forced_misfit(index, i) {
      any (_, report) in found {
        @names(report, @plan.mappings[index], i)
          and @force_at(index, i) == report.value
          and report.is_force
      }
    }
  }
}

spec fn Outputs.are_forces_added(
  self,
  index: Int,
  count: Int,
  before: [(Int, TooLarge)],
  after: [(Int, TooLarge)],
) -> Bool {
  after.size == before.size + @forced_misfits(index, count)
    and after[..before.size] == before
    and (every i in before.size..after.size { @is_about_a_misfit(after[i].1) })
    and @are_forces_reported(index, count, after)
}
