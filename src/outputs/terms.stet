// The terms that the claims about outputs are stated in. None of it is built. Those that are `pub`
// can be used in a caller's own claims, so they're part of the package's interface.

part of outputs

// What the wiring list says.

// The wiring list that was compiled.
pub spec fn Outputs.groups(self) -> [Group] { @plan.groups }

// Whether the output is one that `find` gives for this wiring list.
pub spec fn Outputs.has(self, output: Output) -> Bool {
  0 <= @plan.index_of(output.key) < @plan.mappings.size and @mapping(output).group < @groups().size
}

spec fn Outputs.mapping(self, output: Output) -> Mapping {
  require 0 <= @plan.index_of(output.key) < @plan.mappings.size

  @plan.mappings[@plan.index_of(output.key)]
}

// The index of the output's group in the wiring list.
pub spec fn Outputs.group(self, output: Output) -> Int {
  require @has(output)

  @mapping(output).group
}

pub spec fn Outputs.signal(self, output: Output) -> Signal {
  require @has(output)

  @mapping(output).signal
}

// Whether the output is one of this wiring list's, and the drive is in its group.
pub spec fn Outputs.has_drive(self, output: Output, drive: Int) -> Bool {
  @has(output) and wiring.is_in_group(@groups(), @group(output), drive)
}

// What each output holds, and what it's sent.

// The value that was last set for a drive, whether or not it fits.
pub spec fn Outputs.value(self, output: Output, drive: Int) -> Int {
  require @has(output)

  @stored(@mapping(output).first_value + drive - @mapping(output).slot.drives.first)
}

spec fn Outputs.stored(self, index: Int) -> Int {
  joined(@values.get(index) else 0, @excess.get(index) else 0)
}

spec fn Outputs.follower(self, output: Output) -> Follower? {
  require @has(output)

  @followers[@plan.index_of(output.key)]
}

// Whether an output that follows an input has had no value set since compiling or the last reset.
pub spec fn Outputs.is_unset(self, output: Output, drive: Int) -> Bool {
  require @has(output)

  is_unset_in(@follower(output), drive - @mapping(output).slot.drives.first)
}

pub spec fn Outputs.is_set_to(self, output: Output, drive: Int, value: Int) -> Bool {
  @has(output) and @value(output, drive) == value and not @is_unset(output, drive)
}

// Whether an output has no value of the controller's, so that it's sent its safe value unless
// it's forced.
pub spec fn Outputs.is_blank(self, output: Output, drive: Int) -> Bool {
  require @has(output)

  @value(output, drive) == @signal(output).safe
    and (@signal(output).follows is none or @is_unset(output, drive))
}

// What a drive's output is forced to, whether or not that fits.
pub spec fn Outputs.force_on(self, output: Output, drive: Int) -> i128? {
  if not @has(output) { return none }
  @force_at(@plan.index_of(output.key), drive - @mapping(output).slot.drives.first)
}

// The listed safe value, or for an output that follows an input, the one from the last block.
pub spec fn Outputs.safe_value(self, output: Output, drive: Int) -> Int {
  require @has(output)

  safe_in(@follower(output), @signal(output), drive - @mapping(output).slot.drives.first)
}

// Whether a group's drives are held, and so sent only safe values, until the first block arrives.
pub spec fn Outputs.awaits_block(self, group: Int) -> Bool { @awaiting_block.get(group) == true }

// What a drive is sent: its force, or else the value that was set, unless there's neither, or it's
// too large, or the drive is marked, tripped or held.
pub spec fn Outputs.value_to_send(self, output: Output, drive: Int) -> Int {
  require @has(output), 0 <= drive < @drive_count()

  force = @force_on(output, drive)
  value = if force is some(forced) { Int(forced) } else { @value(output, drive) }
  is_usable =
    (force is not none or not @is_unset(output, drive)) and can_hold(@signal(output), value)
  if @is_faulty(drive) or @is_tripped(drive) or @awaits_block(@group(output)) or not is_usable {
    @safe_value(output, drive)
  } else {
    value
  }
}

// Whether each field has what copying its value one bit at a time would give it.
pub spec fn Outputs.are_in(self, block: [u8]) -> Bool {
  every output: Output, drive: Int {
    if @has_drive(output, drive) {
      has_value(
        block,
        wiring.start_of(@groups(), :output, @group(output), @signal(output), drive),
        @signal(output),
        @value_to_send(output, drive),
      )
    }
  }
}

// Whether every value is its signal's listed safe value, nothing is marked, tripped or forced, and
// just the groups with a following output await a block.
pub spec fn Outputs.is_fresh(self) -> Bool {
  (every drive in 0..@drive_count() { not @is_faulty(drive) })
    and @trips.is_fresh()
    and @forces.count == 0
    and (every g, group in @groups() { @awaits_block(g) == group.has_following_output() })
    and every output: Output, drive: Int {
      if @has_drive(output, drive) {
        @is_blank(output, drive)
          and @force_on(output, drive) is none
          and @safe_value(output, drive) == @signal(output).safe
      }
    }
}

// Following and tripping.

// Whether the followed and fault inputs are the ones of these that the wiring list names.
pub spec fn Outputs.reads(self, inputs: Inputs) -> Bool {
  @trips.reads(inputs)
    and every m, mapping in @plan.mappings { is_linked(@followers[m], mapping, inputs) }
}

// Whether each output that follows an input has that input's value as its safe value.
pub spec fn Outputs.follows(self, inputs: Inputs) -> Bool {
  every output: Output, input: Input, drive: Int {
    if @has_drive(output, drive)
        and @signal(output).follows is some(name)
        and inputs.is_named(input, @group(output), name) {
      @safe_value(output, drive) == inputs.value(input, drive)
    }
  }
}

// What a drive's fault input was in the last block, or 0 if there's no such input or block.
pub spec fn Outputs.last_fault(self, group: Int, drive: Int) -> Int {
  @trips.last_fault(group, drive)
}

// Whether a reset would leave the drive tripped, for a fault that came during its trip.
pub spec fn Outputs.has_fault_waiting(self, drive: Int) -> Bool { @trips.has_fault_waiting(drive) }

// Whether the drive's group trips on a value that's too large, and the drive has one, set or
// forced.
pub spec fn Outputs.trips_as_too_large(self, drive: Int) -> Bool {
  any output: Output {
    @has_drive(output, drive)
      and @groups()[@group(output)].trips_on_too_large
      and (not can_hold(@signal(output), @value(output, drive))
        or forces.is_misfit(@signal(output), @force_on(output, drive)))
  }
}

// Whether just the drives with a new fault in these inputs have tripped, and no miss is counted.
pub spec fn Outputs.has_noted_unpack(self, before: Outputs, inputs: Inputs) -> Bool {
  @trips.next_miss == 0
    and every group in 0..@groups().size { @trips.has_noted_faults(before.trips, inputs, group) }
}

// Whether nothing differs but the trips that a pack causes, and its count of misses.
pub spec fn Outputs.has_noted_pack(self, before: Outputs) -> Bool {
  @only_trips_differ(before)
    and @trips.next_miss == min(before.trips.next_miss + 1, 1 << 63)
    and every drive, cause in before.trips.causes() {
      lost = first_cause(cause, before.trips.is_miss_too_many(drive), :lost_blocks)
      @trips.causes()[drive] == first_cause(lost, before.trips_as_too_large(drive), :too_large)
    }
}

// Reports.

// How many values and forces don't fit their fields, over all the outputs and their drives.
pub spec fn Outputs.too_large_count(self) -> Int {
  @misfits_before(@plan.mappings.size) + @forced_misfits_before(@plan.mappings.size)
}

// Whether a report is about this output and drive, and rightly says which of their value and their
// force is too large.
pub spec fn Outputs.is_report_of(self, report: TooLarge, output: Output, drive: Int) -> Bool {
  @has_drive(output, drive)
    and not can_hold(@signal(output), report.value)
    and report.group == @groups()[@group(output)].name
    and report.name == @signal(output).name
    and report.drive == drive
    and if report.is_force {
      @force_on(output, drive) == report.value
    } else {
      @value(output, drive) == report.value
    }
}

// Whether a report is about some value or force that's too large.
pub spec fn Outputs.is_about_a_misfit(self, report: TooLarge) -> Bool {
  any output: Output { @is_report_of(report, output, report.drive) }
}

// The earlier name of `is_about_a_misfit`, which a caller's claims may still use.
pub spec fn Outputs.is_true(self, report: TooLarge) -> Bool { @is_about_a_misfit(report) }

// What a call leaves as it was. Each `only_` term names the fields that may differ, so that any
// other field, even one that's added later, has to stay the same.

pub spec fn Outputs.has_same_plan(self, before: Outputs) -> Bool { identical(@plan, before.plan) }

pub spec fn Outputs.has_same_value(self, before: Outputs, output: Output, drive: Int) -> Bool {
  @has(output)
    and before.has(output)
    and @value(output, drive) == before.value(output, drive)
    and @is_unset(output, drive) == before.is_unset(output, drive)
}

pub spec fn Outputs.has_same_values(self, before: Outputs) -> Bool {
  every output: Output, drive: Int {
    if @has_drive(output, drive) { @has_same_value(before, output, drive) }
  }
}

pub spec fn Outputs.has_same_safe_values(self, before: Outputs) -> Bool {
  @followers.size == before.followers.size
    and every m, follower in @followers { follow_alike(follower, before.followers[m]) }
}

pub spec fn Outputs.has_same_marks(self, before: Outputs) -> Bool { @marks == before.marks }

pub spec fn Outputs.has_same_forces(self, before: Outputs) -> Bool {
  identical(@forces, before.forces)
}

// Whether each drive that was tripped still is, for the same cause.
pub spec fn Outputs.keeps_trips(self, before: Outputs) -> Bool {
  trips.keeps_trips(before.trips.causes(), @trips.causes())
}

// The writers and followers keep counts of the values, so they change with them.
spec fn Outputs.only_values_differ(self, before: Outputs) -> Bool {
  identical(self, Outputs {
    ..before,
    values: @values,
    excess: @excess,
    writers: @writers,
    followers: @followers,
  }) and @has_same_safe_values(before)
}

// Whether all is as it was, apart from one output's values on some drives.
spec fn Outputs.only_changed(self, before: Outputs, output: Output, from: Int, to: Int) -> Bool {
  @only_values_differ(before) and every other: Output, drive: Int {
    if @has_drive(other, drive) and not (other == output and from <= drive < to) {
      @has_same_value(before, other, drive)
    }
  }
}

spec fn Outputs.only_forces_differ(self, before: Outputs) -> Bool {
  identical(self, Outputs { ..before, forces: @forces })
}

// Whether all is as it was, apart from the force on one output of one drive.
spec fn Outputs.only_force_changed(self, before: Outputs, output: Output, drive: Int) -> Bool {
  @only_forces_differ(before) and every other: Output, at: Int {
    (other == output and at == drive) or @force_on(other, at) == before.force_on(other, at)
  }
}

// What differs may be which drives are tripped, and the count of misses.
spec fn Outputs.only_trips_differ(self, before: Outputs) -> Bool {
  identical(self, Outputs { ..before, trips: @trips }) and @trips.has_same_faults(before.trips)
}
