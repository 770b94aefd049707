// Decides when a drive trips, and keeps the cause until it's reset.

import ./columns { Drives }
import ./inputs { Input, Inputs }
import ./wiring { Group }

pub type TripCause = fault | lost_blocks | too_large

// What trips one group's drives.
type Watch { drives: Drives, fault: Fault?, tolerated_misses: Int?, trips_on_too_large: Bool }

// A fault input, and what each drive had in it in the last block, or zero before the first.
type Fault { input: Input, last: List<Int> }

pub type Trips {
  watches: List<Watch>,  // One for each group.
  latches: Latches,
  // Which miss in a row the next pack would be, or 0 if it wouldn't be one.
  next_miss: u64 = 1,
}

// For each drive, why it's tripped.
type Latches { causes: List<TripCause?>, count: Size = 0 }

fn Latches.trip(edit self, drive: Int, cause: TripCause) {
  if @causes[drive] is none {
    @causes[drive] = cause
    @count += 1
  }
}

pub fn Trips.new(groups: [Group], inputs: Inputs) -> Trips {
  var watches = List<Watch>(), first: Size = 0
  for group in groups {
    drives = Drives { first, count: group.drives }
    Group { tolerated_misses, trips_on_too_large, .. } = group
    fault = group.fault_input.map(name => Fault {
      input: inputs.find_listed(group.name, name),
      last: List.filled(drives.count, 0),
    })

    watches.push(Watch { drives, fault, tolerated_misses, trips_on_too_large })
    first += group.drives
  }

  Trips { watches, latches: Latches { causes: List<TripCause?>.filled(first, none) } }
}

pub inline fn Trips.causes(self) -> [TripCause?] { @latches.causes }

// How many drives are tripped.
pub inline fn Trips.count(self) -> Size { @latches.count }

pub inline fn Trips.watches_too_large(self, group: Size) -> Bool {
  @watches[group].trips_on_too_large
}

pub fn Trips.note_too_large(edit self, drive: Int) { @latches.trip(drive, :too_large) }

pub fn Trips.reset(edit self, drive: Int) {
  @latches.causes[drive] = none
  @latches.count -= 1
}

// Trips each drive that has a new fault in the block that was just unpacked.
pub simd fn Trips.note_unpack(edit self, inputs: Inputs) {
  @next_miss = 0
  for edit watch in @watches {
    if edit watch.fault is some(fault) {
      @latches.trip_on_faults(watch.drives.first, inputs.row(fault.input), edit fault.last)
    }
  }
}

inline fn Latches.trip_on_faults(edit self, first_drive: Size, codes: [Int], edit last: [Int]) {
  if codes == last { return }  // This is the usual case, and is quick to test.
  for i, code in codes {
    if code != 0 and code != last[i] { @trip(first_drive + i, :fault) }
  }

  last.copy_from(codes)
}

// Trips each group for which this pack is a miss too many.
pub fn Trips.note_pack(edit self) {
  for Watch { drives, tolerated_misses, .. } in @watches {
    if tolerated_misses is some(misses) and i128(@next_miss) > misses {
      for drive in drives.first..drives.first + drives.count { @latches.trip(drive, :lost_blocks) }
    }
  }

  // No group tolerates more than the largest Int, so there's no need to count on from there.
  if @next_miss <= u64(Int.max_value()) { @next_miss += 1 }
}
