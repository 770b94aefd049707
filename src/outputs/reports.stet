// Lists the values and forces that are too large for their fields.

part of outputs

// A value that was set or forced, and isn't sent because it doesn't fit its field.
pub data TooLarge {
  group: Text,
  name: Text,
  drive: Int,
  value: i128,
  is_force: Bool = false,  // Whether the value was forced, rather than set.
}

TooLarge is Shown {
  fn text(self) -> Text {
    prefix = if @is_force { "forced value " } else { "" }
    "{prefix}{@value} doesn't fit {@name} of drive {@drive}, in {@group}"
  }
}

// Lists the latest values and the forces that are too large, in the order of their bits in the
// block. Unlike the other calls of a cycle, this allocates, unless there are none.
pub simd fn Outputs.too_large(self) -> List<TooLarge> {
  claim never panics
  claim result.size == @too_large_count()
  claim every output: Output, drive: Int {
    if @has_drive(output, drive) and not can_hold(@signal(output), @value(output, drive)) {
      any report in result { @is_report_of(report, output, drive) and not report.is_force }
    }
  }

  claim every output: Output, drive: Int {
    if @has_drive(output, drive) and forces.is_misfit(@signal(output), @force_on(output, drive)) {
      any report in result { @is_report_of(report, output, drive) and report.is_force }
    }
  }

  claim every report in result { @is_about_a_misfit(report) }

  var found = List<(Int, TooLarge)>()
  for index in 0..@writers.size {
    invariant found.size == @misfits_before(index) + @forced_misfits_before(index)
      and every (_, report) in found { @is_about_a_misfit(report) }
    invariant every m in 0..index {
      every is_force: Bool {
        @are_reported(m, @plan.mappings[m].slot.drives.count, is_force, found)
      }
    }

    if not @all_fit_quickly(index) { @add_reports(index, is_force: false, edit found) }
    proof if @forces.rows[index].count == 0 { empty_row_has_no_forces(self, index) }
    if @forces.rows[index].count > 0 { @add_reports(index, is_force: true, edit found) }
  }

  spec unsorted = found
  found.sort_by(((position, report)) => (report.drive, position))
  reports = found.map(((_, report)) => report)
  prove every output: Output, drive: Int {
    @is_listed_if_too_large(output, drive, is_force: false, reports)
      and @is_listed_if_too_large(output, drive, is_force: true, reports)
  } by {
    report_covers_output(self, unsorted, reports, output, drive, is_force: false)
    report_covers_output(self, unsorted, reports, output, drive, is_force: true)
  }

  reports
}

// The quick check, for all of one signal's drives.
inline fn Outputs.all_fit_quickly(self, index: Size) -> Bool {
  proved require index < @writers.size
  spec mapping = @plan.mappings[index]
  claim if result {
    @misfits(mapping, mapping.slot.drives.count) == 0
      and every i in 0..mapping.slot.drives.count { @fits(mapping, i) }
  }

  writer = @writers[index]
  var raised = u64(0)
  for done, value in @values[writer.first_value..][..writer.drives.count] {
    invariant if raised & writer.outside == 0 and writer.wide_count == 0 {
      @misfits(mapping, done) == 0 and every i in 0..done { @fits(mapping, i) }
    }

    proof quick_check_is_exact(writer, mapping, value)
    proof if writer.wide_count == 0 { values_are_ints(self, index, done) }
    raised |= writer.raised(value)
  }

  raised & writer.outside == 0 and writer.wide_count == 0
}

// Adds the reports of one signal's forces, or else of its set values, each with its position.
fn Outputs.add_reports(self, index: Size, is_force: Bool, edit found: List<(Int, TooLarge)>) {
  proved require index < @writers.size
  claim @are_added(index, @plan.mappings[index].slot.drives.count, is_force, old found, found)

  proof plan.mappings_are_listed(@plan)
  Mapping { signal, slot, .. } = @plan.mappings[index]
  for at in 0..slot.drives.count {
    invariant @are_added(index, at, is_force, old found, found)

    value = @misfit(index, at, is_force) else continue
    report = @report(index, at, value, is_force)
    prove @is_report_of(report, Output { key: @plan.key_of(index) }, report.drive)
    found.push((signal.position, report))
  }
}

// The force on a signal's drive `at`, or else the value that was set, if that doesn't fit.
inline fn Outputs.misfit(self, index: Size, at: Size, is_force: Bool) -> i128? {
  proved require @has_field(index, at)

  Mapping { signal, first_value, .. } = @plan.mappings[index]
  if is_force { return @forces.rows[index].misfit(signal, at) }
  value = @value_at(first_value + at)
  if signal.fits(value) { none } else { value }
}

fn Outputs.report(self, index: Size, at: Size, value: i128, is_force: Bool) -> TooLarge {
  proved require @has_field(index, at)
  claim @names(result, @plan.mappings[index], at) and result.value == value
  claim result.is_force == is_force

  Mapping { group, signal, slot, .. } = @plan.mappings[index]
  TooLarge {
    group: @plan.group_names[group],
    name: signal.name,
    drive: slot.drives.first + at,
    value,
    is_force,
  }
}
