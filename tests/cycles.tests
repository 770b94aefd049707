// Makes random calls on a mapper, beside a plain model of following, tripping and forcing.

import random
import signalmap { Group, Mapper, ShortBlock, TooLarge, TripCause }
import /bench/line_wiring
import ./helpers/bit_by_bit { Wire, fits, wires }
import ./helpers/machines { any_bytes, any_command, any_machine, any_value, highest, lowest }

data Drive {
  group: Group,
  is_marked: Bool = false,
  cause: TripCause? = none,
  has_fault_waiting: Bool = false,
}

data Model {
  drives: List<Drive>,
  inputs: Map<(Int, Text), Wire>,
  outputs: List<Wire>,
  values: List<i128?>,  // What was set for each of the outputs.
  forces: List<i128?>,
  last_block: List<u8>? = none,
  was_unpacked: Bool = false,
  misses: Int = 0,
}

fn Model.new(groups: [Group]) -> Model {
  outputs = wires(groups, :output).sorted_by(wire => wire.first_bit)
  Model {
    drives: groups.flat_map(group => List.filled(group.drives, Drive { group })),
    inputs: Map.of(wires(groups, :input), wire => ((wire.drive, wire.signal.name), wire)),
    values: List<i128?>.filled(outputs.size, none),
    forces: List<i128?>.filled(outputs.size, none),
    outputs,
  }
}

fn Model.last_input(self, drive: Int, name: Text?) -> i128? {
  @inputs[(drive, try name)].read(try @last_block)
}

fn Model.trip(edit self, drive: Int, cause: TripCause) {
  @drives[drive].cause = @drives[drive].cause else cause
}

fn Model.faults(self) -> List<i128> {
  List.filled_by(@drives.size, drive => @last_input(drive, @drives[drive].group.fault_input) else 0)
}

fn Model.unpack(edit self, block: [u8]) {
  (is_first, before) = (@last_block is none, @faults())
  @last_block = block
  @was_unpacked = true
  @misses = 0
  for drive, fault in @faults() {
    if fault == 0 {
      @drives[drive].has_fault_waiting = false
    } else if is_first or fault != before[drive] {
      if @drives[drive].cause is not none { @drives[drive].has_fault_waiting = true }
      @trip(drive, :fault)
    }
  }
}

fn Model.pack(edit self, edit block: [u8]) -> List<TooLarge> {
  if not replace(edit @was_unpacked, false) { @misses += 1 }
  for drive in 0..@drives.size {
    if @drives[drive].group.tolerated_misses is some(most) and @misses > most {
      @trip(drive, :lost_blocks)
    }
  }

  var reports = List<TooLarge>()
  for i, Wire { group, signal, drive, .. } in @outputs {
    for (given, is_force) in [(@values[i], false), (@forces[i], true)] {
      if given is some(value) and not fits(signal, value) {
        reports.push(TooLarge { group, name: signal.name, drive, value, is_force })
      }
    }
  }

  for report in reports {
    if @drives[report.drive].group.trips_on_too_large { @trip(report.drive, :too_large) }
  }

  for i, wire in @outputs {
    Drive { group, is_marked, cause, .. } = @drives[wire.drive]
    awaits_block = @last_block is none and group.outputs.signals.any(it => it.follows is not none)
    is_running = not is_marked and cause is none and not awaits_block
    if is_running and (@forces[i] else @values[i]) is some(value) and fits(wire.signal, value) {
      wire.write(edit block, value)
    } else {
      wire.write(edit block, @last_input(wire.drive, wire.signal.follows) else wire.signal.safe)
    }
  }

  reports
}

fn Model.reset(edit self, drive: Int) {
  if @drives[drive].cause.take() is none { return }
  if replace(edit @drives[drive].has_fault_waiting, false) { @trip(drive, :fault) }
  for i, wire in @outputs {
    if wire.drive != drive { continue }
    @values[i] = none
    @forces[i] = none
  }
}

// Most faults are off or stay as they were, or else every drive would always be tripped.
fn unpack_both(edit mapper: Mapper, edit model: Model, edit rng: random.Rng) {
  var block = any_bytes(edit rng, mapper.inputs.block_size() + rng.below(2))
  choices = [1, 12][rng.below(2)]
  for drive, fault in model.faults() {
    name = model.drives[drive].group.fault_input else continue
    match rng.below(choices) {
      0..=5 => model.inputs[(drive, name)].write(edit block, fault)
      6..=10 => model.inputs[(drive, name)].write(edit block, 0)
      else => {}
    }
  }

  mapper.unpack(block)
  model.unpack(block)
  for (drive, name), wire in model.inputs {
    expect mapper.inputs.get_wide(mapper.inputs.find(wire.group, name), drive) == wire.read(block)
  }
}

fn pack_both(edit mapper: Mapper, edit model: Model, edit rng: random.Rng) {
  var block = any_bytes(edit rng, mapper.outputs.block_size() + rng.below(2))
  var expected = copy block
  reports = model.pack(edit expected)
  expect mapper.pack(edit block) == reports.size
  expect block == expected
  expect mapper.outputs.too_large() == reports
  for i, wire in model.outputs {
    output = mapper.outputs.find(wire.group, wire.signal.name)
    expect mapper.outputs.forced_value(output, wire.drive) == model.forces[i]
  }
}

fn set_some(edit mapper: Mapper, edit model: Model, edit rng: random.Rng) {
  odds = [10, 10_000][rng.below(2)]
  for i, wire in model.outputs {
    if rng.below(4) == 0 { continue }
    value = any_command(edit rng, wire.signal, odds)
    model.values[i] = value
    output = mapper.outputs.find(wire.group, wire.signal.name)
    if Int.of(value) is some(narrow) {
      mapper.outputs.set(output, wire.drive, narrow)
    } else {
      mapper.outputs.set_wide(output, wire.drive, value)
    }
  }
}

fn set_a_group(edit mapper: Mapper, edit model: Model, edit rng: random.Rng) {
  Wire { group, signal, .. } = rng.choice(model.outputs) else return
  var values = List<Int>()
  for i, wire in model.outputs {
    if wire.group != group or wire.signal != signal { continue }
    value = Int.wrap(any_value(edit rng, signal))
    model.values[i] = value
    values.push(value)
  }

  mapper.outputs.set_all(mapper.outputs.find(group, signal.name), values)
}

// Forces none, a few or many of the outputs, and releases some or all of the rest.
fn force_some(edit mapper: Mapper, edit model: Model, edit rng: random.Rng) {
  (percent, releases_all) = ([0, 3, 50][rng.below(3)], rng.below(2) == 0)
  odds = [10, 10_000][rng.below(2)]
  for i, wire in model.outputs {
    output = mapper.outputs.find(wire.group, wire.signal.name)
    if rng.below(100) < percent {
      value = any_command(edit rng, wire.signal, odds)
      model.forces[i] = value
      mapper.outputs.force(output, wire.drive, value)
    } else if releases_all or rng.below(2) == 0 {
      model.forces[i] = none
      mapper.outputs.release(output, wire.drive)
    }
  }
}

fn try_short_blocks(edit mapper: Mapper, edit rng: random.Rng) {
  if Size.of(mapper.inputs.block_size() - 1) is some(size) {
    expect mapper.unpack(any_bytes(edit rng, size)) fails ShortBlock { .. }
  }

  if Size.of(mapper.outputs.block_size() - 1) is some(size) {
    var block = any_bytes(edit rng, size)
    expect mapper.pack(edit block) fails ShortBlock { .. }
  }
}

fn expect_plain_cycles(groups: [Group], calls: Int, edit rng: random.Rng) {
  var mapper = signalmap.compile(groups), model = Model(groups)
  for _ in 0..calls {
    match rng.below(14) {
      0..=1 => unpack_both(edit mapper, edit model, edit rng)
      2..=5 => pack_both(edit mapper, edit model, edit rng)
      6..=7 => set_some(edit mapper, edit model, edit rng)
      8 => set_a_group(edit mapper, edit model, edit rng)
      9 => try_short_blocks(edit mapper, edit rng)
      10 => for drive in 0..model.drives.size {
        model.drives[drive].is_marked = rng.below(5) == 0
        mapper.outputs.set_faulty(drive, model.drives[drive].is_marked)
      }
      11..=12 => force_some(edit mapper, edit model, edit rng)
      else => for drive in 0..model.drives.size {
        if rng.below(4) == 0 { continue }
        mapper.outputs.reset(drive)
        model.reset(drive)
      }
    }

    for i, drive in model.drives { expect mapper.outputs.trip_cause(i) == drive.cause }
    expect mapper.outputs.trip_count() == model.drives.count(drive => drive.cause is not none)
    expect mapper.outputs.force_count() == model.forces.count(force => force is not none)
  }
}

fn add_options(edit group: Group, edit rng: random.Rng) {
  if rng.below(2) == 0 { group.fault_input = rng.choice(group.inputs.signals)?.name }
  if rng.below(2) == 0 { group.tolerated_misses = rng.below(6) }
  group.trips_on_too_large = rng.below(2) == 0
  for edit output in group.outputs.signals {
    input = rng.choice(group.inputs.signals) else return
    if fits(output, lowest(input)) and fits(output, highest(input)) { output.follows = input.name }
  }
}

test "any calls in any order do what the plain model does" (seed: u32) {
  var rng = random.new(seed), groups = any_machine(edit rng)
  for edit group in groups {
    if rng.below(4) > 0 { add_options(edit group, edit rng) }
  }

  expect_plain_cycles(groups, calls: 35, edit rng)
}

test "a production line with every option on does what the plain model does" {
  var rng = random.new(1)
  expect_plain_cycles(line_wiring.protected_groups(), calls: 350, edit rng)
}

test "a production line with no options does what the plain model does" {
  var rng = random.new(1)
  expect_plain_cycles(line_wiring.groups(), calls: 100, edit rng)
}
