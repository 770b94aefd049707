// Resets a tripped drive.

part of outputs

// Ends a drive's trip, and drops all its values and forces, so each output is sent its safe value
// until it's set or forced again. If a fault came during the trip and is still on, the drive stays
// tripped, now for that fault. It leaves the drive's mark alone, and does nothing if the drive
// isn't tripped.
pub fn Outputs.reset(edit self, drive: Int) {
  require 0 <= drive < @drive_count()
  claim never allocates
  claim never panics
  claim terminates
  claim if not (old self).is_tripped(drive) { identical(self, old self) }
  claim if (old self).is_tripped(drive) { @trips.has_reset(old @trips, drive) }
  claim every output: Output, other: Int {
    if @has_drive(output, other) {
      if other == drive and (old self).is_tripped(drive) {
        @is_blank(output, drive)
      } else {
        @has_same_value(old self, output, other)
      }
    }
  }

  claim every output: Output, other: Int {
    is_released = other == drive and (old self).is_tripped(drive)
    @force_on(output, other) == if is_released { none } else { (old self).force_on(output, other) }
  }

  claim @only_values_differ(Outputs { ..old self, forces: @forces, trips: @trips })
  claim @trips.has_same_watches(old @trips) and @trips.next_miss == old @trips.next_miss

  if not @is_tripped(drive) { return }
  (first, end) = @writers_of(drive)
  for index in first..end {
    invariant every output: Output, other: Int {
      if @has_drive(output, other) {
        if other == drive and @plan.index_of(output.key) < index {
          @is_blank(output, drive)
        } else {
          @has_same_value(old self, output, other)
        }
      }
    }

    invariant every output: Output, other: Int {
      is_released = other == drive and @plan.index_of(output.key) < index
      @force_on(output, other)
        == if is_released { none } else { (old self).force_on(output, other) }
    }

    output = Output { key: @plan.key_of(index) }
    @drop_value(output, drive)
    @release(output, drive)
  }

  @trips.reset(drive)
}

// Returns the range of the writers that a drive has. They're in the order of their groups.
fn Outputs.writers_of(self, drive: Int) -> (Size, Size) {
  claim every output: Output {
    @has_drive(output, drive) == (result.0 <= @plan.index_of(output.key) < result.1)
  }

  proof plan.mappings_are_listed(@plan)
  proof writers_are_in_order(self)
  first = @writers.partition_point(writer => writer.drives.first + writer.drives.count <= drive)
  (first, @writers.partition_point(writer => writer.drives.first <= drive))
}

fn Outputs.drop_value(edit self, output: Output, drive: Int) {
  proved require @has_drive(output, drive)
  claim @has(output) and @is_blank(output, drive)
  claim @only_changed(old self, output, drive, drive + 1)

  proof plan.mappings_are_listed(@plan)
  index = @index_of(output)
  @store_wide(output, drive, @plan.mappings[index].signal.safe)
  if edit @followers[index] is some(follower) {
    follower.note_dropped(drive - @writers[index].drives.first)
    @writers[index].quick_count = 0
  }
}
