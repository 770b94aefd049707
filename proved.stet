// Rules that take several calls to state. This file is only here for its proofs, so nothing runs
// it, and the package's users can't import it.

import ./signalmap { Input, Inputs, Mapper, Output, Outputs, Signal }
import ./src/bits { bit_at }
import ./src/forces { is_misfit }
import ./src/inputs { names_are_distinct }
import ./src/outputs { drive_has_one_group, unpack_leaves_no_miss }
import ./src/wiring { can_hold, first_drive, has_value, start_of }

// No form of `get` panics for a signal that was found, and a drive that has it.
pub fn get_one(inputs: Inputs, input: Input, drive: Int) -> Int {
  proved require inputs.has_drive(input, drive), fits_int(input.signal())
  claim never panics

  inputs.get(input, drive)
}

pub fn get_any_width(inputs: Inputs, input: Input, drive: Int) -> i128 {
  proved require inputs.has_drive(input, drive)
  claim never panics

  inputs.get_wide(input, drive)
}

// The group may have any number of drives, even none.
pub fn get_group(inputs: Inputs, input: Input, edit values: [Int]) {
  proved require inputs.has(input), fits_int(input.signal())
  proved require values.size == inputs.groups()[input.group()].drives
  claim never panics

  inputs.get_all(input, edit values)
}

spec fn fits_int(signal: Signal) -> Bool { signal.sign is :signed or signal.width < 64 }

// Nor does any form of `set`, whatever the value.
pub fn set_one(edit outputs: Outputs, output: Output, drive: Int, value: i128) {
  proved require outputs.has_drive(output, drive)
  claim never panics

  outputs.set(output, drive, Int.wrap(value))
  outputs.set_wide(output, drive, value)
}

pub fn set_group(edit outputs: Outputs, output: Output, values: [Int]) {
  proved require outputs.has(output), values.size == outputs.groups()[outputs.group(output)].drives
  claim never panics

  outputs.set_all(output, values)
}

// Nor does marking any drive of the wiring list, even one that has no outputs.
pub fn mark(edit outputs: Outputs, drive: Int, is_faulty: Bool) {
  proved require 0 <= drive < first_drive(outputs.groups(), outputs.groups().size)
  claim never panics

  outputs.set_faulty(drive, is_faulty)
}

// Nor does forcing, to any value. Once it's released, every output is sent what it would have been.
pub fn force_and_release(edit outputs: Outputs, output: Output, drive: Int, value: i128) {
  proved require outputs.has_drive(output, drive)
  spec before = old outputs
  claim never panics
  claim outputs.has_same_values(before)
  claim every other: Output, at: Int {
    if before.force_on(output, drive) is none and outputs.has_drive(other, at) {
      outputs.value_to_send(other, at) == before.value_to_send(other, at)
    }
  }

  outputs.force(output, drive, value)
  outputs.release(output, drive)
}

pub fn ask_and_release(edit outputs: Outputs, output: Output, drive: Int) {
  proved require outputs.has_drive(output, drive)
  claim never panics

  _ = (outputs.force_count(), outputs.is_forced(output, drive), outputs.forced_value(output, drive))
  outputs.release(output, drive)
}

// Whether or not a force fits, it changes neither what another drive is sent nor whether it trips.
pub fn force_one(edit outputs: Outputs, output: Output, drive: Int, value: i128) {
  spec before = old outputs
  claim every other: Output, at: Int {
    if at != drive and outputs.has_drive(other, at) {
      outputs.value_to_send(other, at) == before.value_to_send(other, at)
        and outputs.trips_as_too_large(at) == before.trips_as_too_large(at)
    }
  }

  outputs.force(output, drive, value)
}

// Whether the block has this value in a drive's field.
spec fn is_sent(outputs: Outputs, output: Output, drive: Int, value: Int, block: [u8]) -> Bool {
  if not outputs.has(output) { return false }
  signal = outputs.signal(output)
  has_value(
    block,
    start_of(outputs.groups(), :output, outputs.group(output), signal, drive),
    signal,
    value,
  )
}

spec fn is_sent_safe(outputs: Outputs, output: Output, drive: Int, block: [u8]) -> Bool {
  outputs.has(output) and is_sent(outputs, output, drive, outputs.safe_value(output, drive), block)
}

// Unless the output is forced, a command to a healthy drive either arrives whole, or is replaced by
// the safe value and counted. It's never cut short, and never dropped in silence.
pub fn send(
  edit outputs: Outputs,
  output: Output,
  drive: Int,
  value: i128,
  edit block: [u8],
) -> List<signalmap.TooLarge> {
  proved require outputs.has_drive(output, drive),
    0 <= drive < outputs.drive_count(),
    not outputs.is_faulty(drive),
    outputs.force_on(output, drive) is none,
    not outputs.needs_mapper()
  spec signal = (old outputs).signal(output)
  claim if succeeds {
    is_sent(old outputs, output, drive, value, block)
      or (is_sent(old outputs, output, drive, signal.safe, block) and any report in result {
        report.name == signal.name and report.drive == drive and report.value == value
      })
  }

  outputs.set_wide(output, drive, value)
  _ = outputs.pack(edit block)
  outputs.too_large()
}

// The rest of the rules about cycles are for any wiring list, with any options on.
pub fn run_cycle(edit mapper: Mapper, received: [u8], drive: Int, edit block: [u8]) {
  proved require mapper.is_whole()
  claim never panics
  claim mapper.is_whole()

  mapper.unpack(received)
  if 0 <= drive < mapper.outputs.drive_count() {
    _ = (
      mapper.outputs.trip_count(),
      mapper.outputs.is_tripped(drive),
      mapper.outputs.trip_cause(drive),
    )
    mapper.outputs.reset(drive)
  }

  _ = mapper.pack(edit block)
}

pub fn pack_at_any_time(edit mapper: Mapper, edit block: [u8]) {
  proved require mapper.is_whole()
  claim never panics

  _ = mapper.pack(edit block)
}

// Each call that may change a mapper's outputs. The rules below hold for any list of them.
pub type Call =
  | set(Output, Int, Int)
  | set_wide(Output, Int, i128)
  | set_all(Output, List<Int>)
  | force(Output, Int, i128)
  | release(Output, Int)
  | mark(Int, Bool)
  | reset(Int)
  | unpack(List<u8>)
  | pack(List<u8>)
  | pack_outputs(List<u8>)

spec fn Call.sets(self, output: Output, drive: Int) -> Bool {
  match self {
    :set(named, at, _) => named == output and at == drive
    :set_wide(named, at, _) => named == output and at == drive
    :set_all(named, _) => named == output
    else => false
  }
}

spec fn Call.forces(self, output: Output, drive: Int) -> Bool {
  self is :force(named, at, _) and named == output and at == drive
}

spec fn Call.may_end_force(self, output: Output, drive: Int) -> Bool {
  @forces(output, drive) or self == :release(output, drive) or self == :reset(drive)
}

fn Call.unpacks(self, inputs: Inputs) -> Bool {
  self is :unpack(bytes) and bytes.size >= inputs.block_size()
}

// Whether an unpack has noted a drive's fault input, so that a new fault trips it or else waits.
spec fn has_noted_fault(before: Outputs, mapper: Mapper, error: Input, drive: Int) -> Bool {
  code = mapper.inputs.value(error, drive)
  is_fault_input(mapper, error, drive)
    and drive < before.drive_count()
    and mapper.outputs.last_fault(error.group(), drive) == code
    and if code == before.last_fault(error.group(), drive) {
      mapper.outputs.has_fault_waiting(drive) == before.has_fault_waiting(drive)
    } else {
      mapper.outputs.has_fault_waiting(drive) == (code != 0 and before.is_tripped(drive))
        and (code == 0 or before.is_tripped(drive) or mapper.outputs.trip_cause(drive) == :fault)
    }
}

spec fn is_fault_input(mapper: Mapper, input: Input, drive: Int) -> Bool {
  mapper.is_whole()
    and mapper.inputs.has_drive(input, drive)
    and 0 <= drive < mapper.outputs.drive_count()
    and mapper.inputs.groups()[input.group()].fault_input is some(name)
    and mapper.inputs.is_named(input, input.group(), name)
}

// Makes any call, and carries on if its block is too short. The comment on each claim names the
// rules that need it.
fn make_call(edit mapper: Mapper, call: Call) {
  spec before = old mapper.outputs

  // Every rule: it's still a mapper of the same wiring list.
  claim mapper.outputs.has_same_plan(before)
  claim mapper.inputs.groups() == (old mapper.inputs).groups()
  claim if (old mapper).is_whole() { mapper.is_whole() }

  // `stay_safe` and `stay_safe_without_options`: only clearing a mark ends it.
  claim every drive in 0..before.drive_count() {
    if before.is_faulty(drive) and call != :mark(drive, false) { mapper.outputs.is_faulty(drive) }
  }

  // `stay_safe` and `watch_for_faults`: only a reset ends a trip, or changes its cause.
  claim every drive in 0..before.drive_count() {
    if before.is_tripped(drive) and call != :reset(drive) {
      mapper.outputs.trip_cause(drive) == before.trip_cause(drive)
    }
  }

  // `reset_and_carry_on`: an output stays blank until it's set or forced.
  claim every output: Output, drive: Int {
    if before.has_drive(output, drive)
        and before.is_blank(output, drive)
        and before.force_on(output, drive) is none
        and not call.sets(output, drive)
        and not call.forces(output, drive) {
      mapper.outputs.is_blank(output, drive) and mapper.outputs.force_on(output, drive) is none
    }
  }

  // `force_and_carry_on`: a force lasts until it's replaced or released, or its drive is reset.
  claim every output: Output, drive: Int {
    call.may_end_force(output, drive)
      or mapper.outputs.force_on(output, drive) == before.force_on(output, drive)
  }

  // `start_up`: only an unpack changes a safe value, or ends a hold.
  claim if not call.unpacks(old mapper.inputs) {
    mapper.outputs.has_same_safe_values(before) and every group: Int {
      mapper.outputs.awaits_block(group) == before.awaits_block(group)
    }
  }

  // `watch_for_faults` needs these last three. Only an unpack changes the fault that was last seen.
  claim every group: Int, drive: Int {
    call.unpacks(old mapper.inputs)
      or mapper.outputs.last_fault(group, drive) == before.last_fault(group, drive)
  }

  // A reset makes a waiting fault the cause. Otherwise only an unpack changes whether one waits.
  claim every drive in 0..before.drive_count() {
    if call == :reset(drive) and before.is_tripped(drive) {
      not mapper.outputs.has_fault_waiting(drive)
        and (mapper.outputs.trip_cause(drive) == :fault) == before.has_fault_waiting(drive)
    } else if not call.unpacks(old mapper.inputs) {
      mapper.outputs.has_fault_waiting(drive) == before.has_fault_waiting(drive)
    }
  }

  // An unpack notes each drive's fault input.
  claim every error: Input, drive: Int {
    if call.unpacks(old mapper.inputs) and is_fault_input(old mapper, error, drive) {
      has_noted_fault(before, mapper, error, drive)
    }
  }

  proof names_are_distinct(mapper.inputs)
  drives = mapper.outputs.drive_count()
  match call {
    :set(output, drive, value) => mapper.outputs.set(output, drive, value)
    :set_wide(output, drive, value) => mapper.outputs.set_wide(output, drive, value)
    :set_all(output, values) => if values.size == mapper.outputs.drives(output).count {
      mapper.outputs.set_all(output, values)
    }
    :force(output, drive, value) => mapper.outputs.force(output, drive, value)
    :release(output, drive) => mapper.outputs.release(output, drive)
    :mark(drive, is_faulty) => if 0 <= drive < drives {
      mapper.outputs.set_faulty(drive, is_faulty)
    }
    :reset(drive) => if 0 <= drive < drives { mapper.outputs.reset(drive) }
    :unpack(bytes) => mapper.unpack(bytes) catch _ {}
    :pack(bytes) => {
      var block = copy bytes
      _ = mapper.pack(edit block) catch _ {}
    }
    :pack_outputs(bytes) => if not mapper.outputs.needs_mapper() {
      var block = copy bytes
      _ = mapper.outputs.pack(edit block) catch _ {}
    }
  }
}

// A drive is sent only safe values for as long as its mark isn't cleared, or its trip isn't reset.
pub fn stay_safe(edit mapper: Mapper, drive: Int, calls: [Call], edit block: [u8]) {
  proved require 0 <= drive < mapper.outputs.drive_count()
  spec before = old mapper.outputs
  spec stays_marked = before.is_faulty(drive) and not calls.has(:mark(drive, false))
  spec stays_tripped = before.is_tripped(drive) and not calls.has(:reset(drive))
  claim if stays_tripped { mapper.outputs.trip_cause(drive) == before.trip_cause(drive) }
  claim every output: Output {
    if succeeds and (stays_marked or stays_tripped) and before.has_drive(output, drive) {
      is_sent_safe(mapper.outputs, output, drive, block)
    }
  }

  for call in calls {
    // Only the drive's own clearing or reset can end either.
    invariant if stays_marked { mapper.outputs.is_faulty(drive) }
    invariant if stays_tripped { mapper.outputs.trip_cause(drive) == before.trip_cause(drive) }

    make_call(edit mapper, call)
  }

  _ = mapper.pack(edit block)
}

// The same for a mark, where a list without options is packed by `outputs.pack`. There the safe
// values are the listed ones.
pub fn stay_safe_without_options(edit mapper: Mapper, drive: Int, calls: [Call], edit block: [u8]) {
  proved require not mapper.outputs.needs_mapper(), 0 <= drive < mapper.outputs.drive_count()
  proved require not calls.has(:mark(drive, false))
  spec before = old mapper.outputs
  claim every output: Output {
    if succeeds and before.has_drive(output, drive) {
      is_sent(mapper.outputs, output, drive, before.signal(output).safe, block)
    }
  }

  mapper.outputs.set_faulty(drive, true)
  for call in calls {
    invariant mapper.outputs.is_faulty(drive)

    make_call(edit mapper, call)
  }

  _ = mapper.outputs.pack(edit block)
}

// An axis never restarts on an old command. After a reset, an output is sent its safe value until
// it's set or forced again, whatever else happens.
pub fn reset_and_carry_on(
  edit mapper: Mapper,
  output: Output,
  drive: Int,
  calls: [Call],
  edit block: [u8],
) {
  proved require mapper.outputs.has_drive(output, drive), 0 <= drive < mapper.outputs.drive_count()
  proved require mapper.outputs.is_tripped(drive),
    every call in calls {
      not call.sets(output, drive) and not call.forces(output, drive)
    }

  claim if succeeds { is_sent_safe(mapper.outputs, output, drive, block) }

  mapper.outputs.reset(drive)
  for call in calls {
    invariant mapper.outputs.has_drive(output, drive) and mapper.outputs.is_blank(output, drive)
    invariant mapper.outputs.force_on(output, drive) is none

    make_call(edit mapper, call)
  }

  _ = mapper.pack(edit block)
}

// A drive is never given a command while it shows a fault that hasn't yet tripped it. This makes
// any calls on a new mapper, and returns whether the drive is left with such a fault. It goes only
// by what a user can see: the drive's fault input, and the causes that it's given.
pub fn watch_for_faults(
  edit mapper: Mapper,
  error: Input,
  drive: Int,
  calls: [Call],
  edit block: [u8],
) -> Bool {
  proved require mapper.outputs.is_fresh(), is_fault_input(mapper, error, drive)
  claim every output: Output {
    if succeeds and result and mapper.outputs.has_drive(output, drive) {
      is_sent_safe(mapper.outputs, output, drive, block)
    }
  }

  // A reset leaves a drive tripped only for such a fault, so one that stays on can be acknowledged.
  claim if succeeds { result == mapper.outputs.has_fault_waiting(drive) }

  var shown = i128(0), has_yet_to_trip = false
  for call in calls {
    invariant is_fault_input(mapper, error, drive)
    invariant shown == mapper.outputs.last_fault(error.group(), drive)
    invariant has_yet_to_trip == mapper.outputs.has_fault_waiting(drive)
    invariant if has_yet_to_trip { shown != 0 and mapper.outputs.is_tripped(drive) }

    can_trip = not mapper.outputs.is_tripped(drive) or (call is :reset(at) and at == drive)
    does_unpack = call.unpacks(mapper.inputs)
    make_call(edit mapper, call)
    if does_unpack {
      code = mapper.inputs.get_wide(error, drive)
      has_yet_to_trip = code != 0 and (has_yet_to_trip or code != shown)
      shown = code
    }

    if can_trip and mapper.outputs.trip_cause(drive) == :fault { has_yet_to_trip = false }
  }

  _ = mapper.pack(edit block)
  has_yet_to_trip
}

// The controller can't take an output out of an engineer's hands. Whatever it sets, the output is
// sent its force, or else its safe value if the drive is marked, tripped or held, or the force
// doesn't fit.
pub fn force_and_carry_on(
  edit mapper: Mapper,
  output: Output,
  drive: Int,
  value: i128,
  calls: [Call],
  edit block: [u8],
) {
  proved require mapper.outputs.has_drive(output, drive), 0 <= drive < mapper.outputs.drive_count()
  proved require every call in calls { not call.may_end_force(output, drive) }
  spec does_fit = can_hold((old mapper.outputs).signal(output), value)
  claim if succeeds {
    if does_fit
        and not mapper.outputs.is_faulty(drive)
        and not mapper.outputs.is_tripped(drive)
        and not mapper.outputs.awaits_block(mapper.outputs.group(output)) {
      is_sent(mapper.outputs, output, drive, value, block)
    } else {
      is_sent_safe(mapper.outputs, output, drive, block)
    }
  }

  mapper.outputs.force(output, drive, value)
  for call in calls {
    invariant mapper.outputs.force_on(output, drive) == value

    make_call(edit mapper, call)
  }

  _ = mapper.pack(edit block)
}

// An axis is given no command while its position is unknown. Until a block is unpacked, a drive
// that has a following output is sent the listed safe value of every output, whatever calls are
// made.
pub fn start_up(edit mapper: Mapper, target: Output, drive: Int, calls: [Call], edit block: [u8]) {
  proved require mapper.outputs.is_fresh(), mapper.outputs.has_drive(target, drive)
  proved require mapper.outputs.signal(target).follows is not none
  proved require every call in calls { not call.unpacks(mapper.inputs) }
  spec before = old mapper.outputs
  claim every output: Output {
    if succeeds and before.has_drive(output, drive) {
      is_sent(mapper.outputs, output, drive, before.signal(output).safe, block)
    }
  }

  proof drive_has_one_group(before, drive)
  prove before.groups()[before.group(target)].outputs.signals.has(before.signal(target))
  prove before.awaits_block(before.group(target))
  for call in calls {
    invariant every output: Output {
      if before.has_drive(output, drive) {
        mapper.outputs.awaits_block(before.group(output))
          and mapper.outputs.safe_value(output, drive) == before.signal(output).safe
      }
    }

    make_call(edit mapper, call)
  }

  _ = mapper.pack(edit block)
}

// An axis is never told to jump. It's sent either the target that it was given, whole, or the
// position that it has just reported. If the target is forced, the force is what it was given.
pub fn steer(
  edit mapper: Mapper,
  received: [u8],
  actual: Input,
  target: Output,
  drive: Int,
  value: i128,
  edit block: [u8],
) {
  proved require mapper.is_whole(),
    mapper.outputs.has_drive(target, drive),
    mapper.inputs.has(actual)
  proved require actual.group() == mapper.outputs.group(target),
    mapper.outputs.signal(target).follows == actual.signal().name
  spec given = (old mapper.outputs).force_on(target, drive) else value
  claim if succeeds {
    mapper.inputs.are_from(received)
      and (is_sent(mapper.outputs, target, drive, given, block)
        or is_sent(mapper.outputs, target, drive, mapper.inputs.value(actual, drive), block))
  }

  mapper.unpack(received)
  spec position = mapper.inputs.value(actual, drive)
  prove mapper.inputs.is_named(actual, actual.group(), actual.signal().name)
  prove mapper.outputs.safe_value(target, drive) == position
  mapper.outputs.set_wide(target, drive, value)
  _ = mapper.pack(edit block)
  prove mapper.outputs.safe_value(target, drive) == position
}

// A healthy drive isn't stopped, whatever happens to the others. It's healthy if its block arrives
// with no fault of its own, and its own values and forces fit.
pub fn keep_running(
  edit mapper: Mapper,
  received: [u8],
  output: Output,
  drive: Int,
  edit block: [u8],
) {
  spec before = old mapper.outputs
  proved require mapper.is_whole(),
    mapper.outputs.has_drive(output, drive),
    0 <= drive < mapper.outputs.drive_count()
  proved require not mapper.outputs.is_faulty(drive),
    not mapper.outputs.is_tripped(drive),
    not mapper.outputs.is_unset(output, drive) or mapper.outputs.force_on(output, drive) is not none
  proved require every other: Output {
    if mapper.outputs.has_drive(other, drive) {
      can_hold(mapper.outputs.signal(other), mapper.outputs.value(other, drive))
        and not is_misfit(mapper.outputs.signal(other), mapper.outputs.force_on(other, drive))
    }
  }

  spec given = if before.force_on(output, drive) is some(forced) {
    Int(forced)
  } else {
    before.value(output, drive)
  }

  claim if succeeds and not has_fault(mapper.inputs, before.group(output), drive) {
    not mapper.outputs.is_tripped(drive) and is_sent(mapper.outputs, output, drive, given, block)
  }

  mapper.unpack(received)
  prove has_fault(mapper.inputs, before.group(output), drive)
    or not mapper.outputs.is_tripped(drive)
  prove every other: Output {
    mapper.outputs.force_on(other, drive) == before.force_on(other, drive)
  }

  prove not mapper.outputs.trips_as_too_large(drive)
  proof unpack_leaves_no_miss(mapper.outputs, drive)
  spec was_tripped = mapper.outputs.is_tripped(drive)
  _ = mapper.pack(edit block)
  prove mapper.outputs.is_tripped(drive) == was_tripped
}

spec fn has_fault(inputs: Inputs, group: Int, drive: Int) -> Bool {
  name = inputs.groups().get(group)?.fault_input else return false
  any input: Input {
    inputs.is_named(input, group, name) and inputs.value(input, drive) != 0
  }
}

// A field's bits stand for just one value, which is the one that adding them up one at a time
// gives.
pub proof fn value_is_sum_of_bits(block: [u8], start: Int, signal: Signal, value: Int) {
  require has_value(block, start, signal, value)

  spec is_negative = signal.sign is :signed and bit_at(block, start + signal.width - 1)
  claim value
    == sum_of_bits(block, start, signal.width) - if is_negative { 1 << signal.width } else { 0 }

  word = u64.wrap(value)
  sums_low_bits(block, start, word, signal.width)
  prove value
      == low_part(word, signal.width)
        - if signal.sign is :signed and has_bit(word, signal.width - 1) {
          1 << signal.width
        } else {
          0
        } by {
    cases signal.sign, signal.width
  }
}

spec fn sum_of_bits(block: [u8], start: Int, count: Int) -> Int {
  if count <= 0 { return 0 }
  sum_of_bits(block, start, count - 1)
    + if bit_at(block, start + count - 1) { 1 << (count - 1) } else { 0 }
}

spec fn low_part(word: u64, count: Int) -> Int {
  require count >= 0

  Int(word) % (1 << count)
}

proof fn sums_low_bits(block: [u8], start: Int, word: u64, count: Int) {
  require 0 <= count <= 64, every k in 0..count { bit_at(block, start + k) == has_bit(word, k) }
  claim sum_of_bits(block, start, count) == low_part(word, count)

  if count > 0 {
    sums_low_bits(block, start, word, count - 1)
    prove low_part(word, count)
      == low_part(word, count - 1) + if has_bit(word, count - 1) { 1 << (count - 1) } else { 0 }
  }
}
