// Setting and packing outputs, for lists that have no options.

import random
import signalmap { Frame, Group, ShortBlock, TooLarge }
import sim
import tasks
import /bench/line_wiring
import ./helpers/bit_by_bit { fits, wires }
import ./helpers/machines { any_bytes, any_command, any_machine, any_value, signal }
import ./helpers/short_frames { frames, torque_outputs }

test "packing, worked by hand" {
  var outputs = torque_outputs()
  expect frames(edit outputs) == (0xff1, 0xff1, 0)

  outputs.set(outputs.find("axes", "brake"), 0, 0)
  outputs.set(outputs.find("axes", "torque"), 0, -2)
  outputs.set(outputs.find("axes", "torque"), 1, 0x35)
  expect frames(edit outputs) == (0xfe0, 0x351, 0)

  var ones = [u8(0xff); 4]
  expect outputs.pack(edit ones) == 0
  expect ones == [0xee, 0xff, 0x35, 0xff]
}

test "a value that's too large is replaced and reported until another is set" {
  var outputs = torque_outputs()
  torque = outputs.find("axes", "torque")
  outputs.set(torque, 1, 5)
  value = each(i128(128), -129, 256 + 5, (i128(1) << 64) + 5)
  outputs.set_wide(torque, 1, value)
  outputs.set(torque, 0, 127)
  for _ in 0..2 {
    expect frames(edit outputs) == (0x7f1, 0xff1, 1)
    expect outputs.too_large() == [TooLarge { group: "axes", name: "torque", drive: 1, value }]
  }

  expect "{outputs.too_large()[0]}" == "{value} doesn't fit torque of drive 1, in axes"
  outputs.set(torque, 1, -128)
  expect frames(edit outputs) == (0x7f1, 0x801, 0)
  expect outputs.too_large() == []
}

test "setting all the drives at once replaces only the values that are too large" {
  var outputs = torque_outputs()
  torque = outputs.find("axes", "torque")
  outputs.set_all(torque, [each(128, -129, Int.min_value(), Int.max_value()), 3])
  expect frames(edit outputs) == (0xff1, 0x031, 1)
  outputs.set_all(torque, [127, -128])
  expect frames(edit outputs) == (0x7f1, 0x801, 0)
}

test "a lone value that's too large is noticed, whichever drive has it" {
  frame = Frame { bits: 16, signals: [signal("low", 0, 8, safe: 9), signal("high", 8, 8, :signed)] }
  drives = each(1, 5, 12, 20, 61)
  var outputs = signalmap.compile([Group { name: "axes", drives, outputs: frame }]).outputs
  low = outputs.find("axes", "low")
  var block = List.filled(2 * drives, u8(0xff))
  for bad in 0..drives {
    outputs.set_all(low, List.filled_by(drives, drive => if drive == bad { 256 } else { 255 }))
    expect outputs.pack(edit block) == 1
    for drive in 0..drives {
      expect block.load_le16(2 * drive) == if drive == bad { 9 } else { 255 }
    }

    expect outputs.too_large() == [TooLarge { group: "axes", name: "low", drive: bad, value: 256 }]
  }
}

test "a value is too large even if its low 64 bits would fit, in a group of any size" {
  frame = Frame { bits: 8, signals: [signal("step", 0, 8, safe: 9)] }
  drives = each(1, 2, 33)
  var outputs = signalmap.compile([Group { name: "valves", drives, outputs: frame }]).outputs
  outputs.set_wide(outputs.find("valves", "step"), drives - 1, (i128(1) << 64) + 5)
  var block = List.filled(drives, u8(0))
  expect outputs.pack(edit block) == 1
  expect block.all(byte => byte == 9)
}

test "an unsigned 64-bit output holds values that aren't Ints, and refuses negative ones" {
  top = i128(u64.max_value())
  frame = Frame { bits: 64, signals: [signal("time", 0, 64, safe: top - 1)] }
  var outputs = signalmap.compile([Group { name: "clocks", drives: 2, outputs: frame }]).outputs
  time = outputs.find("clocks", "time")
  var block = [u8(0); 16]

  // These two have the same low 64 bits.
  outputs.set_wide(time, 0, top)
  outputs.set(time, 1, -1)
  expect outputs.pack(edit block) == 1
  expect (block.load_le64(0), block.load_le64(8)) == (u64(top), u64(top - 1))
  expect outputs.too_large() == [TooLarge { group: "clocks", name: "time", drive: 1, value: -1 }]

  outputs.set_all(time, [-1, 7])
  expect outputs.pack(edit block) == 1
  expect (block.load_le64(0), block.load_le64(8)) == (u64(top - 1), 7)
}

test "the most extreme values are reported whole" {
  var outputs = torque_outputs()
  value = each(i128.min_value(), i128.max_value(), i128(Int.min_value()), i128(Int.min_value()) - 1)
  outputs.set_wide(outputs.find("axes", "torque"), 1, value)
  expect frames(edit outputs) == (0xff1, 0xff1, 1)
  expect outputs.too_large() == [TooLarge { group: "axes", name: "torque", drive: 1, value }]
}

test "a short block isn't changed" {
  var outputs = torque_outputs(), block = [u8(0); 2]
  expect outputs.pack(edit block) fails ShortBlock { size: 2, needed: 3 }
  expect block == [0, 0]
}

test "a drive outside the signal's group can't be set" {
  drive = each(-1, 2, Int.min_value(), Int.max_value())
  sim.allow_panics(1)
  expect tasks.isolated(() => {
    var outputs = torque_outputs()
    outputs.set(outputs.find("axes", "torque"), drive, 0)
  }) fails tasks.StopReport { .. }
}

test "setting a whole group takes one value for each drive" {
  size = each(0, 1, 3)
  sim.allow_panics(1)
  expect tasks.isolated(() => {
    var outputs = torque_outputs()
    outputs.set_all(outputs.find("axes", "torque"), List.filled(size, 0))
  }) fails tasks.StopReport { .. }
}

test "an output from a different wiring list is refused" {
  frame = Frame { bits: 12, signals: [signal("speed", 0, 12)] }
  other = signalmap.compile([Group { name: "axes", drives: 2, outputs: frame }]).outputs
  speed = other.find("axes", "speed")
  call = each(0..4)
  sim.allow_panics(1)
  expect tasks.isolated(() => {
    var outputs = torque_outputs()
    match call {
      0 => outputs.set(speed, 0, 1)
      1 => outputs.set_wide(speed, 0, 1)
      2 => outputs.set_all(speed, [1, 1])
      else => _ = outputs.drives(speed)
    }
  }) fails tasks.StopReport { .. }
}

test "a blank group at the top makes it a different wiring list" {
  frame = Frame { bits: 12, signals: [signal("speed", 0, 12)] }
  axes = Group { name: "axes", drives: 2, outputs: frame }
  speed = signalmap.compile([Group { name: "", drives: 0 }, axes]).outputs.find("axes", "speed")
  sim.allow_panics(1)
  expect tasks.isolated(() => {
    var outputs = signalmap.compile([axes]).outputs
    outputs.set(speed, 0, 1)
  }) fails tasks.StopReport { .. }
}

test "an output serves any mapper of the same wiring list" {
  var outputs = torque_outputs()
  outputs.set(torque_outputs().find("axes", "torque"), 1, 0x35)
  expect frames(edit outputs) == (0xff1, 0x351, 0)
}

// Runs several cycles, each of which changes some of the values and the faults.
fn expect_plain_blocks(groups: [Group], edit rng: random.Rng) {
  var outputs = signalmap.compile(groups).outputs
  all = wires(groups, :output).sorted_by(wire => wire.first_bit)
  var values = all.map(wire => wire.signal.safe)
  expect outputs.block_size() == groups.sum(group => group.drives * group.outputs.bits).ceil_div(8)

  // The last cycle's values all fit, since a single one that doesn't takes a slower path.
  for cycle in 0..4 {
    is_last = cycle == 3
    faulty = List.filled_by(groups.sum(group => group.drives), _ => rng.below(4) == 0)
    for drive, is_faulty in faulty { outputs.set_faulty(drive, is_faulty) }

    for i, wire in all {
      if rng.below(3) == 0 and not is_last { continue }
      values[i] = if is_last {
        any_value(edit rng, wire.signal)
      } else {
        any_command(edit rng, wire.signal, 6)
      }

      output = outputs.find(wire.group, wire.signal.name)
      if Int.of(values[i]) is some(value) and rng.below(4) > 0 {
        outputs.set(output, wire.drive, value)
      } else {
        outputs.set_wide(output, wire.drive, values[i])
      }
    }

    for group in groups {
      for field in group.outputs.signals {
        if rng.below(3) > 0 or is_last { continue }
        var column = List<Int>()
        for i, wire in all {
          if wire.group != group.name or wire.signal.name != field.name { continue }
          values[i] = Int.wrap(any_command(edit rng, wire.signal, 20))
          column.push(Int(values[i]))
        }

        outputs.set_all(outputs.find(group.name, field.name), column)
      }
    }

    var block =
      any_bytes(edit rng, outputs.block_size() + if cycle == 1 { rng.below(12) } else { 0 })
    var expected = copy block, reports = List<TooLarge>()
    for i, wire in all {
      is_fine = fits(wire.signal, values[i])
      is_sent = is_fine and not faulty[wire.drive]
      wire.write(edit expected, if is_sent { values[i] } else { wire.signal.safe })
      if not is_fine {
        name = wire.signal.name
        reports.push(TooLarge { group: wire.group, name, drive: wire.drive, value: values[i] })
      }
    }

    expect outputs.pack(edit block) == reports.size
    expect block == expected
    expect outputs.too_large() == reports
  }
}

test "packing agrees with copying one bit at a time" (seed: u32) {
  var rng = random.new(seed)
  expect_plain_blocks(any_machine(edit rng), edit rng)
}

test "a production line packs as it would one bit at a time" {
  var rng = random.new(1)
  expect_plain_blocks(line_wiring.groups(), edit rng)
}

test "every width packs at every bit of a byte" {
  var rng = random.new(1)
  for width in 1..=64 {
    for position in 0..8 {
      field = signal("s", position, width, signalmap.Sign.all[rng.below(2)])
      safe = any_value(edit rng, field)
      for bits in [position + width, (position + width).round_up(8)] {
        frame = Frame { bits, signals: [signalmap.Signal { ..field, safe }] }
        expect_plain_blocks([Group { name: "g", drives: 9, outputs: frame }], edit rng)
      }
    }
  }
}
