// Decides when a drive trips, and keeps the cause until it's reset.

part proofs/trips

import ./columns { Drives }
import ./inputs { Input, Inputs, widened }
import ./wiring { Group, first_drive, is_in_group }

pub type TripCause = fault | lost_blocks | too_large

// What trips one group's drives.
type Watch { drives: Drives, fault: Fault?, tolerated_misses: Int?, trips_on_too_large: Bool }

// A fault input, and what each drive had in it in the last block, or zero before the first.
type Fault { input: Input, last: List<Int> }

pub type Trips {
  pub readonly groups: ProofOnly<List<Group>>,
  watches: List<Watch>,  // One for each group.
  latches: Latches,
  // Which miss in a row the next pack would be, or 0 if it wouldn't be one.
  pub readonly next_miss: u64 = 1,
}
  claim @watches.size == @groups.size and @latches.causes.size == first_drive(@groups, @groups.size)
  claim every g, watch in @watches { watch.is_for(@groups, g) }
  claim @next_miss <= 1 << 63

// For each drive, why it's tripped, and whether it shows a fault that came while it was.
type Latches { causes: List<TripCause?>, waiting: List<Bool>, count: Size = 0 }
  claim @waiting.size == @causes.size
  claim @count == @causes.count(cause => cause is not none)

// A drive's cause, after something that may have tripped it.
pub spec fn first_cause(before: TripCause?, does_trip: Bool, cause: TripCause) -> TripCause? {
  if before is none and does_trip { cause } else { before }
}

pub spec fn keeps_trips(before: [TripCause?], after: [TripCause?]) -> Bool {
  after.size == before.size
    and every drive, cause in before { cause is none or after[drive] == cause }
}

fn Latches.trip(edit self, drive: Int, cause: TripCause) {
  require 0 <= drive < @causes.size
  claim @causes == (old @causes).with_item_at(drive, first_cause(old @causes[drive], true, cause))

  if @causes[drive] is none {
    @causes[drive] = cause
    @count += 1
  }
}

pub spec fn Trips.fault_input(self, group: Int) -> Input? { (try @watches.get(group)).fault?.input }

// What a drive's fault input was in the last block, or 0 if there's no such input or block.
pub spec fn Trips.last_fault(self, group: Int, drive: Int) -> Int {
  watch = @watches.get(group) else return 0
  fault = watch.fault else return 0
  widened(fault.input.signal(), fault.last.get(drive - watch.drives.first) else 0)
}

// Whether a fault would have tripped the drive had it not been tripped already. That lasts until
// the drive is reset, or its fault input is zero.
pub spec fn Trips.has_fault_waiting(self, drive: Int) -> Bool {
  @latches.waiting.get(drive) == true
}

// Whether each group watches the one of these inputs that it names, if any.
pub spec fn Trips.reads(self, inputs: Inputs) -> Bool {
  inputs.groups() == @groups and every g in 0..@groups.size {
    if @groups[g].fault_input is some(name) {
      @fault_input(g) is some(input) and inputs.is_named(input, g, name)
    } else {
      @fault_input(g) is none
    }
  }
}

// Whether nothing is tripped, no fault has been seen, and a pack would be the first miss.
pub spec fn Trips.is_fresh(self) -> Bool {
  (every cause in @causes() { cause is none })
    and (every group: Int, drive: Int { @last_fault(group, drive) == 0 })
    and (every drive: Int { not @has_fault_waiting(drive) })
    and @next_miss == 1
}

pub fn Trips.new(groups: [Group], inputs: Inputs) -> Trips {
  proved require wiring.is_valid(groups), inputs.groups() == groups
  claim result.groups == groups and result.reads(inputs) and result.is_fresh()

  var watches = List<Watch>(), first: Size = 0
  for g, group in groups {
    invariant watches.size == g and first == first_drive(groups, g) and first <= wiring.max_size
    invariant every i, watch in watches {
      watch.is_for(groups, i) and watch.is_new(groups[i], i, inputs)
    }

    proof wiring.groups_are_in_order(groups, :input, g + 1, groups.size)
    drives = Drives { first, count: group.drives }
    Group { tolerated_misses, trips_on_too_large, .. } = group
    fault = group.fault_input.map(name => Fault {
      input: inputs.find_listed(group.name, name),
      last: List.filled(drives.count, 0),
    })

    watches.push(Watch { drives, fault, tolerated_misses, trips_on_too_large })
    first += group.drives
  }

  latches = Latches {
    causes: List<TripCause?>.filled(first, none),
    waiting: List.filled(first, false),
  }

  Trips { groups: proof_only(groups), watches, latches }
}

pub inline fn Trips.causes(self) -> [TripCause?] { @latches.causes }

// How many drives are tripped.
pub inline fn Trips.count(self) -> Size {
  claim result == @causes().count(cause => cause is not none)

  @latches.count
}

pub inline fn Trips.watches_too_large(self, group: Size) -> Bool {
  proved require group < @groups.size
  claim result == @groups[group].trips_on_too_large

  @watches[group].trips_on_too_large
}

pub spec fn Trips.has_same_watches(self, before: Trips) -> Bool {
  @groups == before.groups and identical(@watches, before.watches)
}

// Whether all is as it was, apart from which drives are tripped and the count of misses.
pub spec fn Trips.has_same_faults(self, before: Trips) -> Bool {
  @has_same_watches(before) and @latches.waiting == before.latches.waiting
}

pub fn Trips.note_too_large(edit self, drive: Int) {
  require 0 <= drive < @causes().size
  spec before = (old self).causes()
  claim @causes() == before.with_item_at(drive, first_cause(before[drive], true, :too_large))
  claim @has_same_faults(old self) and @next_miss == old @next_miss

  @latches.trip(drive, :too_large)
}

// Whether just this drive's trip has ended, or else has given way to its waiting fault.
pub spec fn Trips.has_reset(self, before: Trips, drive: Int) -> Bool {
  cause: TripCause? = if before.has_fault_waiting(drive) { :fault } else { none }
  0 <= drive < before.causes().size
    and @causes() == before.causes().with_item_at(drive, cause)
    and @latches.waiting == before.latches.waiting.with_item_at(drive, false)
}

pub fn Trips.reset(edit self, drive: Int) {
  proved require 0 <= drive < @causes().size, @causes()[drive] is not none
  claim @has_reset(old self, drive)
  claim @has_same_watches(old self) and @next_miss == old @next_miss

  if replace(edit @latches.waiting[drive], false) {
    @latches.causes[drive] = :fault
  } else {
    @latches.causes[drive] = none
    @latches.count -= 1
  }
}

// Whether a drive's fault input is now nonzero, and differs from the block before.
pub spec fn Trips.is_new_fault(self, inputs: Inputs, group: Int, drive: Int) -> Bool {
  input = @fault_input(group) else return false
  inputs.value(input, drive) != 0 and inputs.value(input, drive) != @last_fault(group, drive)
}

// Whether a drive will have a fault waiting once these inputs are noted.
pub spec fn Trips.will_have_fault_waiting(self, inputs: Inputs, group: Int, drive: Int) -> Bool {
  if @fault_input(group) is some(input)
      and inputs.value(input, drive) != @last_fault(group, drive) {
    inputs.value(input, drive) != 0 and @causes().get(drive) is some(some(_))
  } else {
    @has_fault_waiting(drive)
  }
}

// Whether just a group's new faults tripped its drives or began to wait, and are kept for the next
// block.
pub spec fn Trips.has_noted_faults(self, before: Trips, inputs: Inputs, group: Int) -> Bool {
  identical(@fault_input(group), before.fault_input(group))
    and @causes().size == before.causes().size
    and every drive, cause in @causes() {
      if is_in_group(@groups, group, drive) {
        cause == first_cause(
          before.causes()[drive],
          before.is_new_fault(inputs, group, drive),
          :fault,
        )
          and @has_fault_waiting(drive) == before.will_have_fault_waiting(inputs, group, drive)
          and @last_fault(group, drive)
            == if @fault_input(group) is some(input) { inputs.value(input, drive) } else { 0 }
      }
    }
}

// Trips each drive that has a new fault in the block that was just unpacked. If it's tripped
// already, the fault waits.
pub simd fn Trips.note_unpack(edit self, inputs: Inputs) {
  claim @groups == old @groups and @next_miss == 0
  claim keeps_trips((old self).causes(), @causes())
  claim if (old self).reads(inputs) {
    @reads(inputs) and every g in 0..@groups.size { @has_noted_faults(old self, inputs, g) }
  }

  proof watches_are_in_order(self)
  @next_miss = 0
  for g in 0..@watches.size {
    invariant @watches.size == old @watches.size
      and @latches.causes.size == old @latches.causes.size
    invariant every i, watch in @watches { watch.is_for(@groups, i) }
    invariant keeps_trips(old @latches.causes, @latches.causes)
    invariant every i in g..@watches.size { identical(@watches[i], old @watches[i]) }
    invariant every drive, cause in @latches.causes {
      drive < first_drive(@groups, g)
        or (cause == old @latches.causes[drive]
          and @latches.waiting[drive] == old @latches.waiting[drive])
    }

    invariant every i in 0..g {
      if (old self).reads(inputs) { @watches[i].has_noted(old self, inputs, i, @latches) }
    }

    edit watch = @watches[g]
    if edit watch.fault is some(fault) {
      @latches.trip_on_faults(watch.drives.first, inputs.row(fault.input), edit fault.last)
    }
  }
}

inline fn Latches.trip_on_faults(edit self, first: Size, codes: [Int], edit last: [Int]) {
  require codes.size == last.size, first + codes.size <= @causes.size
  claim last == codes and @causes.size == old @causes.size
  claim every drive, cause in @causes {
    cause == first_cause(old @causes[drive], is_new_code(codes, old last, drive - first), :fault)
  }

  claim every drive, waits in @waiting {
    waits == (old self).will_wait(drive, codes, old last, drive - first)
  }

  if codes == last { return }  // This is the usual case, and is quick to test.
  for i, code in codes {
    invariant every drive, cause in @causes {
      cause == first_cause(
        old @causes[drive],
        drive < first + i and is_new_code(codes, last, drive - first),
        :fault,
      )
    }

    // Only the drives before this one have had a fault begin or cease to wait.
    invariant every drive, waits in @waiting {
      waits == (old self).will_wait(drive, codes[..i], last, drive - first)
    }

    if code == last[i] { continue }
    @waiting[first + i] = code != 0 and @causes[first + i] is not none
    if code != 0 { @trip(first + i, :fault) }
  }

  last.copy_from(codes)
}

// Whether the next pack would be more misses than the drive's group tolerates.
pub spec fn Trips.is_miss_too_many(self, drive: Int) -> Bool {
  any g in 0..@groups.size { @loses(g, drive) }
}

spec fn Trips.loses(self, g: Int, drive: Int) -> Bool {
  0 <= g < @groups.size
    and is_in_group(@groups, g, drive)
    and @groups[g].tolerated_misses is some(most)
    and @next_miss > most
}

// Trips each group for which this pack is a miss too many.
pub fn Trips.note_pack(edit self) {
  spec before = old self
  claim @has_same_faults(before) and @next_miss == min(before.next_miss + 1, 1 << 63)
  claim every drive, cause in @causes() {
    cause == first_cause(before.causes()[drive], before.is_miss_too_many(drive), :lost_blocks)
  }

  for g, Watch { drives, tolerated_misses, .. } in @watches {
    invariant every drive, cause in @latches.causes {
      cause == first_cause(
        before.causes()[drive],
        any i in 0..g { before.loses(i, drive) },
        :lost_blocks,
      )
    }

    if tolerated_misses is some(misses) and i128(@next_miss) > misses {
      @latches.trip_all(drives, :lost_blocks)
    }
  }

  // No group tolerates more than the largest Int, so there's no need to count on from there.
  if @next_miss <= u64(Int.max_value()) { @next_miss += 1 }
}

fn Latches.trip_all(edit self, drives: Drives, cause: TripCause) {
  require drives.first + drives.count <= @causes.size
  claim @causes.size == old @causes.size
  claim every drive in 0..@causes.size {
    @causes[drive] == first_cause(old @causes[drive], drives.has(drive), cause)
  }

  for drive in drives.first..drives.first + drives.count {
    invariant every i in 0..@causes.size {
      @causes[i] == first_cause(old @causes[i], drives.first <= i < drive, cause)
    }

    @trip(drive, cause)
  }
}
