// Two axes that follow and trip, for the cases that are worked by hand. Each is sent a *pair*,
// which is its control and its target.

import signalmap { Frame, Group, Mapper, Signal, TripCause }
import ./bit_by_bit { wires }
import ./machines { signal }

// The group, where its axes stand unless a test says otherwise, and where `running` sends them.
pub data Axes { group: Group, actuals: [Int; 2], targets: [Int; 2] }

// These are the axes of README.md's second example, in which every signal is a byte.
pub fn byte_axes() -> Axes {
  Axes { group: group_of(word_bits: 8, position_bits: 8), actuals: [100, 50], targets: [110, 60] }
}

pub fn wide_axes() -> Axes {
  Axes {
    group: group_of(word_bits: 16, position_bits: 32),
    actuals: [1_000_000, -500],
    targets: [1_000_100, -400],
  }
}

fn group_of(word_bits: Int, position_bits: Int) -> Group {
  bits = word_bits + position_bits
  actual = signal("actual", word_bits, position_bits, :signed)
  target = Signal { ..actual, name: "target", follows: "actual" }
  Group {
    name: "axes",
    drives: 2,
    inputs: Frame { bits, signals: [signal("error", 0, word_bits), actual] },
    outputs: Frame { bits, signals: [signal("control", 0, word_bits, safe: 6), target] },
    fault_input: "error",
    tolerated_misses: 2,
    trips_on_too_large: true,
  }
}

pub fn Axes.that_never_trip(self) -> Axes {
  group = Group { ..@group, fault_input: none, tolerated_misses: none, trips_on_too_large: false }
  Axes { ..self, group }
}

pub fn Axes.tripping_on_too_large(self, does_trip: Bool) -> Axes {
  Axes { ..self, group: Group { ..@group, trips_on_too_large: does_trip } }
}

// A mapper whose first group is the axes.
pub data Rig { axes: Axes, mapper: Mapper }

pub fn compiled(axes: Axes, later_groups: List<Group> = []) -> Rig {
  Rig { axes, mapper: signalmap.compile([axes.group] + later_groups) }
}

// The axes have had a block, and have been sent a control of 15 and their targets.
pub fn running(axes: Axes) -> Rig {
  var rig = compiled(axes)
  rig.unpack()
  rig.enable_both()
  for drive, target in axes.targets { rig.set("target", drive, target) }
  expect rig.pack() == [(15, axes.targets[0]), (15, axes.targets[1])]
  rig
}

pub fn Rig.unpack(edit self, errors: [Int; 2] = [0, 0], actuals: [Int; 2]? = none) {
  var block = List.filled(@mapper.inputs.block_size(), u8(0))
  for wire in wires([@axes.group], :input) {
    values = if wire.signal.name == "error" { errors } else { actuals else @axes.actuals }
    wire.write(edit block, values[wire.drive])
  }

  @mapper.unpack(block)
}

// Packs into a block of zeros, and expects this many values and forces to be too large.
pub fn Rig.packed_bytes(edit self, reported: Int = 0) -> List<u8> {
  var block = List.filled(@mapper.outputs.block_size(), u8(0))
  expect @mapper.pack(edit block) == reported
  expect @mapper.outputs.too_large().size == reported
  block
}

// The same, but it returns each axis's pair.
pub fn Rig.pack(edit self, reported: Int = 0) -> List<(Int, Int)> {
  block = @packed_bytes(reported)
  sent = wires([@axes.group], :output).map(wire => Int(wire.read(block)))
  [(sent[0], sent[1]), (sent[2], sent[3])]
}

pub fn Rig.cycle(edit self, errors: [Int; 2] = [0, 0], reported: Int = 0) -> List<(Int, Int)> {
  @unpack(errors)
  @pack(reported)
}

pub fn Rig.set(edit self, name: Str, drive: Int, value: Int) {
  @mapper.outputs.set(@mapper.outputs.find("axes", name), drive, value)
}

pub fn Rig.enable_both(edit self) {
  for drive in 0..2 { @set("control", drive, 15) }
}

pub fn Rig.force(edit self, name: Str, drive: Int, value: Int) {
  @mapper.outputs.force(@mapper.outputs.find("axes", name), drive, value)
}

pub fn Rig.release(edit self, name: Str, drive: Int) {
  @mapper.outputs.release(@mapper.outputs.find("axes", name), drive)
}

pub fn Rig.forced(self, name: Str, drive: Int) -> i128? {
  output = @mapper.outputs.find("axes", name)
  value = @mapper.outputs.forced_value(output, drive)
  expect @mapper.outputs.is_forced(output, drive) == (value is not none)
  value
}

// How many drives are tripped, and each axis's cause.
pub fn Rig.trips(self) -> (Int, TripCause?, TripCause?) {
  (@mapper.outputs.trip_count(), @mapper.outputs.trip_cause(0), @mapper.outputs.trip_cause(1))
}
