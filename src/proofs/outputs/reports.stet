// How many values and forces are too large, and which of them have a report.

part of outputs

// How many of the signal's first drives have a value that doesn't fit.
spec fn Outputs.misfits(self, mapping: Mapping, count: Int) -> Int {
  claim 0 <= result <= max(count, 0)

  if count <= 0 {
    0
  } else {
    @misfits(mapping, count - 1) + Int(not @fits(mapping, count - 1))
  }
}

// How many values of the first signals don't fit.
spec fn Outputs.misfits_before(self, end: Int) -> Int {
  claim result >= 0

  if not 0 < end <= @plan.mappings.size { return 0 }
  last = @plan.mappings[end - 1]
  @misfits_before(end - 1) + @misfits(last, last.slot.drives.count)
}

spec fn Outputs.is_forced_misfit(self, index: Int, i: Int) -> Bool {
  @has_field(index, i) and forces.is_misfit(@plan.mappings[index].signal, @force_at(index, i))
}

// How many of the signal's first drives have a force that doesn't fit.
spec fn Outputs.forced_misfits(self, index: Int, count: Int) -> Int {
  claim 0 <= result <= max(count, 0)

  if count <= 0 { return 0 }
  @forced_misfits(index, count - 1) + Int(@is_forced_misfit(index, count - 1))
}

// How many forces of the first signals don't fit.
spec fn Outputs.forced_misfits_before(self, end: Int) -> Int {
  claim result >= 0

  if not 0 < end <= @plan.mappings.size { return 0 }
  @forced_misfits_before(end - 1)
    + @forced_misfits(end - 1, @plan.mappings[end - 1].slot.drives.count)
}

proof fn misfits_are_bounded(outputs: Outputs, end: Int) {
  require 0 <= end <= outputs.plan.mappings.size

  spec values = plan.values_before(outputs.plan.mappings, end)
  claim outputs.misfits_before(end) <= values and outputs.forced_misfits_before(end) <= values
  claim values <= max_size

  if end > 0 { misfits_are_bounded(outputs, end - 1) }
}

// The force on a signal's drive `i`, or else the value that was set.
spec fn Outputs.given(self, index: Int, i: Int, is_force: Bool) -> Int? {
  mapping = try @plan.mappings.get(index)
  if is_force { Int(try @force_at(index, i)) } else { @stored(mapping.first_value + i) }
}

spec fn Outputs.names(self, report: TooLarge, mapping: Mapping, i: Int) -> Bool {
  mapping.group < @groups().size
    and report.group == @groups()[mapping.group].name
    and report.name == mapping.signal.name
    and report.drive == mapping.slot.drives.first + i
}

// Whether there's a report for each of the signal's first drives whose force, or else whose set
// value, doesn't fit.
spec fn Outputs.are_reported(
  self,
  index: Int,
  count: Int,
  is_force: Bool,
  found: [(Int, TooLarge)],
) -> Bool {
  mapping = @plan.mappings.get(index) else return false
  every i in 0..count {
    if @given(index, i, is_force) is some(value) and not can_hold(mapping.signal, value) {
      any (_, report) in found {
        @names(report, mapping, i) and report.value == value and report.is_force == is_force
      }
    }
  }
}

// Whether `after` is `before` with just those reports added.
spec fn Outputs.are_added(
  self,
  index: Int,
  count: Int,
  is_force: Bool,
  before: [(Int, TooLarge)],
  after: [(Int, TooLarge)],
) -> Bool {
  mapping = @plan.mappings.get(index) else return false
  added = if is_force { @forced_misfits(index, count) } else { @misfits(mapping, count) }
  after.size == before.size + added
    and after[..before.size] == before
    and (every i in before.size..after.size { @is_about_a_misfit(after[i].1) })
    and @are_reported(index, count, is_force, after)
}

// Whether an output's force, or else its set value, has a report if it's too large.
spec fn Outputs.is_listed_if_too_large(
  self,
  output: Output,
  drive: Int,
  is_force: Bool,
  reports: [TooLarge],
) -> Bool {
  if not @has_drive(output, drive) { return true }
  is_misfit = if is_force {
    forces.is_misfit(@signal(output), @force_on(output, drive))
  } else {
    not can_hold(@signal(output), @value(output, drive))
  }

  not is_misfit or any report in reports {
    @is_report_of(report, output, drive) and report.is_force == is_force
  }
}

// Puts `are_reported` in the terms that `too_large` claims.
proof fn report_covers_output(
  outputs: Outputs,
  found: [(Int, TooLarge)],
  reports: [TooLarge],
  output: Output,
  drive: Int,
  is_force: Bool,
) {
  require every (_, report) in found { reports.has(report) }
  require every m, mapping in outputs.plan.mappings {
    outputs.are_reported(m, mapping.slot.drives.count, is_force, found)
  }

  claim outputs.is_listed_if_too_large(output, drive, is_force, reports)

  plan.mappings_are_listed(outputs.plan)
  if outputs.has_drive(output, drive) {
    (index, drives) = (outputs.plan.index_of(output.key), outputs.mapping(output).slot.drives)
    prove outputs.are_reported(index, drives.count, is_force, found)
  }
}
