// Packs the controller's aligned values into the block that's sent to the drives. This file has the
// state, and the lookups that every job needs. Each job has a file in outputs/, and any reasons for
// its claims are in the file of the same name in proofs/outputs/.

part outputs/following, outputs/forcing, outputs/marks, outputs/packing, outputs/reports
part outputs/resets, outputs/setting, outputs/stopping, outputs/terms, outputs/tripping
part outputs/words
part proofs/outputs/following, proofs/outputs/forcing, proofs/outputs/packing
part proofs/outputs/reports, proofs/outputs/resets, proofs/outputs/setting, proofs/outputs/stopping
part proofs/outputs/tripping, proofs/outputs/words

import ./bits { bit_at, has_reached, has_window, is_same_outside, moves_toward }
import ./columns { Column, Drives, Mapping, Offset, low_bits, shifted }
import ./followers { Follower }
import ./forces { Forces }
import ./halves { excess_of, joined }
import ./inputs { Input, Inputs, names_are_distinct }
import ./plan { Key, Plan, ShortBlock, UnknownSignal, most_at_once, wrong_mapper }
import ./shuffles { lanes, piece }
import ./trips { TripCause, Trips, first_cause }
import ./windows { write_window }
import ./wiring { Group, Signal, can_hold, has_value, max_size }

// One output signal of a group of drives. Using it with a different wiring list panics.
pub type Output { key: Key }

// Values are stored as they're given, and are checked a vector at a time by `pack`.
pub type Outputs {
  plan: Plan,
  writers: List<Writer>,       // One for each of the plan's mappings.
  followers: List<Follower?>,  // The same.
  values: List<Int>,           // The low 64 bits of each value. The padding always has safe values.
  excess: List<Int>,           // The rest of each value, which is 0 for an Int. See halves.stet.
  // For each drive, all ones if it's marked and otherwise zero. It's padded for the last vector.
  marks: List<i8>,
  // For each group, whether its drives are *held*: it has a following output, and no block has been
  // unpacked yet.
  awaiting_block: List<Bool>,
  trips: Trips,
  forces: Forces,
}
  claim @plan.is_valid()
    and @plan.direction is :output
    and are_writers_of(@writers, @plan.mappings, @excess)
  claim @values.size == @plan.value_count and @excess.size == @plan.value_count
  claim @marks.size == @plan.drive_count + lanes and every mark in @marks { mark is 0 | -1 }
  claim are_followers_of(@followers, @writers, @plan.mappings)
  claim @trips.groups == @plan.groups and @trips.causes().size == @plan.drive_count
  claim @plan.needs_mapper or @trips.count() == 0
  claim @forces.are_for(@plan)
  claim @awaiting_block.size == @plan.groups.size and every g, group in @plan.groups {
    if @awaiting_block[g] { group.has_following_output() }
  }
  claim every method { identical(@plan, old @plan) }

pub fn plan_outputs(groups: [Group], inputs: Inputs) -> Outputs {
  proved require wiring.is_valid(groups), inputs.groups() == groups
  claim result.groups() == groups and result.is_fresh() and result.reads(inputs)
  claim result.fingerprint() == wiring.fingerprint(groups)

  compiled = Plan(groups, :output)
  proof plan.mappings_are_listed(compiled)
  prove every mapping in compiled.mappings {
    joined(Int.wrap(mapping.signal.safe), excess_of(mapping.signal.safe)) == mapping.signal.safe
  }

  prove every mapping in compiled.mappings {
    in_field(mapping.signal, Int.wrap(mapping.signal.safe)) == mapping.signal.safe
  } by {
    field_keeps_value(mapping.signal, Int.wrap(mapping.signal.safe), mapping.signal.safe)
  }

  excess = safe_excesses(compiled)
  prove every mapping in compiled.mappings { Writer.new(mapping).is_for(mapping, excess) }

  Outputs {
    writers: compiled.mappings.map(Writer.new),
    followers: compiled.mappings.map(mapping => follower_for(mapping, groups, inputs)),
    values: compiled.safe_values(),
    excess,
    marks: List.filled(compiled.drive_count + lanes, i8(0)),
    awaiting_block: groups.map(Group.has_following_output),
    trips: Trips(groups, inputs),
    forces: Forces(groups, compiled),
    plan: compiled,
  }
}

// Looks a signal up by name. Do this once, before the first cycle.
pub fn Outputs.find(self, group: Str, name: Str) -> Output fails UnknownSignal {
  claim succeeds == wiring.has_name(@groups(), :output, group, name)
  claim if succeeds {
    @has(result)
      and wiring.is_named(@groups(), :output, @group(result), @signal(result), group, name)
  }

  Output { key: @plan.key_of(@plan.find(group, name)) }
}

// How many bytes of a block `pack` needs. It leaves any after those alone.
pub fn Outputs.block_size(self) -> Size {
  claim result == wiring.block_size(@groups(), :output)

  @plan.block_size()
}

// How many masked shifts it takes to pack one drive of each group.
pub fn Outputs.shift_count(self) -> Int { @plan.shift_count() }

// How many drives there are in all the groups.
pub fn Outputs.drive_count(self) -> Size {
  claim result == wiring.first_drive(@groups(), @groups().size)

  @marks.size - lanes
}

// Says which drives have a signal.
pub inline fn Outputs.drives(self, output: Output) -> Drives {
  claim every drive: Int { result.has(drive) == @has_drive(output, drive) }

  @writers[@index_of(output)].drives
}

// Whether the wiring list follows or trips, so that it needs `Mapper.unpack` and `Mapper.pack`.
pub fn Outputs.needs_mapper(self) -> Bool {
  claim result == wiring.has_options(@groups())

  @plan.needs_mapper
}

internal fn Outputs.fingerprint(self) -> u64 { @plan.fingerprint }

inline fn Outputs.index_of(self, output: Output) -> Size {
  index = @plan.index_of(output.key)
  if not 0 <= index < @writers.size { wrong_mapper() }
  index
}

// It panics if the drive doesn't have the output.
inline fn Outputs.index_in_group(self, output: Output, drive: Int) -> Size {
  claim @has_drive(output, drive) and result == drive - @mapping(output).slot.drives.first

  drives = @drives(output)
  if u64.wrap(drive -% drives.first) >= u64(drives.count) {
    panic("the drive isn't in the signal's group")
  }

  drive - drives.first
}
