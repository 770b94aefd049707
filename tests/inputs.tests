// Unpacking and reading inputs, for lists that have no options.

import random
import signalmap { Frame, Group, ShortBlock }
import sim
import tasks
import /bench/line_wiring
import ./helpers/bit_by_bit { wires }
import ./helpers/machines { any_bytes, any_machine, signal }
import ./helpers/short_frames { speed_inputs }

test "unpacking, worked by hand" {
  var inputs = speed_inputs()
  ready = inputs.find("axes", "ready")
  speed = inputs.find("axes", "speed")
  expect inputs.block_size() == 3

  // The first frame is 0xfe1, and the second is 0x35e.
  inputs.unpack([0xe1, 0xef, 0x35])
  expect (inputs.get(ready, 0), inputs.get(speed, 0)) == (1, -2)
  expect (inputs.get(ready, 1), inputs.get(speed, 1)) == (0, 0x35)
}

test "a short block changes nothing" {
  var inputs = speed_inputs()
  speed = inputs.find("axes", "speed")
  expect inputs.unpack([0xff, 0xff]) fails ShortBlock { size: 2, needed: 3 }
  expect inputs.get(speed, each(0, 1)) == -7
}

test "a drive outside the signal's group can't be read" {
  inputs = speed_inputs()
  speed = inputs.find("axes", "speed")
  drive = each(-1, 2, Int.min_value(), Int.max_value())
  sim.allow_panics(1)
  expect tasks.isolated(() => inputs.get(speed, drive)) fails tasks.StopReport { .. }
}

test "reading a whole group takes one value for each drive" {
  inputs = speed_inputs()
  size = each(0, 1, 3)
  sim.allow_panics(1)
  expect tasks.isolated(() => {
    var values = List.filled(size, 0)
    inputs.get_all(inputs.find("axes", "speed"), edit values)
  }) fails tasks.StopReport { .. }
}

test "a group with no drives is read as no values" {
  frame = Frame { bits: 8, signals: [signal("speed", 0, 8)] }
  inputs = signalmap.compile([Group { name: "spares", drives: 0, inputs: frame }]).inputs
  speed = inputs.find("spares", "speed")
  expect inputs.slot(speed).drives.count == 0
  var values = List<Int>()
  inputs.get_all(speed, edit values)
}

test "an input from a different wiring list is refused" {
  frame = Frame { bits: 12, signals: [signal("error", 0, 12)] }
  other = signalmap.compile([Group { name: "axes", drives: 2, inputs: frame }]).inputs
  error = other.find("axes", "error")
  inputs = speed_inputs()
  call = each(0..4)
  sim.allow_panics(1)
  expect tasks.isolated(() => {
    var column = [0, 0]
    match call {
      0 => _ = inputs.get(error, 0)
      1 => _ = inputs.get_wide(error, 0)
      2 => inputs.get_all(error, edit column)
      else => _ = inputs.slot(error)
    }
  }) fails tasks.StopReport { .. }
}

test "an input serves any mapper of the same wiring list" {
  expect speed_inputs().get(speed_inputs().find("axes", "speed"), 1) == -7
}

test "an unsigned 64-bit signal is never read as a negative Int" {
  frame = Frame { bits: 64, signals: [signal("time", 0, 64)] }
  var inputs = signalmap.compile([Group { name: "clock", drives: 1, inputs: frame }]).inputs
  time = inputs.find("clock", "time")
  inputs.unpack([u8(0xff); 8])
  expect inputs.get_wide(time, 0) == u64.max_value()
  sim.allow_panics(2)
  expect tasks.isolated(() => inputs.get(time, 0)) fails tasks.StopReport { .. }
  expect tasks.isolated(() => {
    var column = [0]
    inputs.get_all(time, edit column)
  }) fails tasks.StopReport { .. }
}

fn expect_plain_values(groups: [Group], edit rng: random.Rng) {
  var inputs = signalmap.compile(groups).inputs
  all = wires(groups, :input)
  for wire in all {
    expect inputs.get_wide(inputs.find(wire.group, wire.signal.name), wire.drive)
      == wire.signal.safe
  }

  expect inputs.block_size() == groups.sum(group => group.drives * group.inputs.bits).ceil_div(8)
  for spare in [0, 1 + rng.below(12)] {
    block = any_bytes(edit rng, inputs.block_size() + spare)
    inputs.unpack(block)
    for wire in all {
      input = inputs.find(wire.group, wire.signal.name)
      slot = inputs.slot(input)
      expected = wire.read(block)
      expect inputs.get_wide(input, wire.drive) == expected
      if wire.signal.width < 64 or wire.signal.sign is :signed {
        expect inputs.get(input, wire.drive) == expected
        var column = List.filled(slot.drives.count, 0)
        inputs.get_all(input, edit column)
        expect column[wire.drive - slot.drives.first] == expected
      }

      expect slot.bits >= wire.signal.width and slot.offset % slot.bits == 0
      word = inputs.aligned()[slot.word(wire.drive)]
      modulus = i128(1) << slot.bits
      expect (i128(word >> slot.offset) - expected) % modulus == 0
    }
  }
}

test "unpacking agrees with copying one bit at a time" (seed: u32) {
  var rng = random.new(seed)
  expect_plain_values(any_machine(edit rng), edit rng)
}

test "a production line unpacks as it would one bit at a time" {
  var rng = random.new(1)
  expect_plain_values(line_wiring.groups(), edit rng)
}

test "every width unpacks from every bit of a byte" {
  var rng = random.new(1)
  for width in 1..=64 {
    for position in 0..8 {
      signals: List<signalmap.Signal> = [
        signal("u", position, width),
        signal("s", position, width, :signed),
      ]
      for bits in [position + width, (position + width).round_up(8)] {
        expect_plain_values(
          [Group { name: "g", drives: 9, inputs: Frame { bits, signals } }],
          edit rng,
        )
      }
    }
  }
}
