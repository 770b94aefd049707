// Says which drives are tripped, and trips those with an output that's too large. ../trips.stet
// keeps the causes, and finds the other two.

part of outputs

// Why a drive is tripped, or none if it isn't. It keeps its first cause until it's reset.
pub fn Outputs.trip_cause(self, drive: Int) -> TripCause? {
  require 0 <= drive < @drive_count()
  claim never allocates

  @trips.causes()[drive]
}

pub fn Outputs.is_tripped(self, drive: Int) -> Bool {
  require 0 <= drive < @drive_count()
  claim never allocates

  @trip_cause(drive) is not none
}

// How many drives are tripped.
pub fn Outputs.trip_count(self) -> Size {
  claim never allocates
  claim result == @trips.causes().count(cause => cause is not none)

  @trips.count()
}

// This has a pass of its own, since a drive's last value can change what all the others are sent.
simd fn Outputs.trip_too_large(edit self) {
  proved require @plan.needs_mapper
  claim @has_tripped_before(old self, @plan.mappings.size)

  for index in 0..@writers.size {
    invariant @has_tripped_before(old self, index)

    if @trips.watches_too_large(@plan.mappings[index].group) and @may_have_misfits(index) {
      @trip_misfits(index)
    }
  }
}

inline fn Outputs.may_have_misfits(self, index: Size) -> Bool {
  proved require index < @writers.size
  claim result or every drive: Int { not @is_misfit(index, drive) }

  not @all_fit_quickly(index) or @forces.rows[index].count > 0
}

// Trips each drive whose value or force of one signal is too large.
fn Outputs.trip_misfits(edit self, index: Size) {
  proved require index < @writers.size, @plan.needs_mapper
  claim @has_tripped_misfits(old self, index, old @plan.mappings[index].slot.drives.count)

  Writer { drives, first_value, .. } = @writers[index]
  for at in 0..drives.count {
    invariant @has_tripped_misfits(old self, index, at)

    signal = @plan.mappings[index].signal
    if not signal.fits(@value_at(first_value + at))
        or @forces.rows[index].misfit(signal, at) is not none {
      @trips.note_too_large(drives.first + at)
    }
  }
}
