// Outputs that follow an input, and the drives that are held until the first block.

import signalmap { Frame, Group, Mapper, ShortBlock, Sign, Signal }
import ./helpers/axes { byte_axes, compiled, running, wide_axes }
import ./helpers/machines { signal }

// Each drive's 64-bit target follows its actual position, whose own safe value is different.
fn followers(drives: Int, width: Int, sign: Sign) -> Mapper {
  target = Signal { ..signal("target", 0, 64, sign, safe: 3), follows: "actual" }
  inputs = Frame { bits: 64, signals: [signal("actual", 0, width, sign, safe: 4)] }
  outputs = Frame { bits: 64, signals: [target] }
  signalmap.compile([Group { name: "axes", drives, inputs, outputs }])
}

fn receive(edit mapper: Mapper, actuals: [u64]) {
  var block = List<u8>()
  for actual in actuals { block.put_le64(actual) }
  mapper.unpack(block)
}

fn targets(edit mapper: Mapper, too_large: Int = 0) -> List<u64> {
  var block = List.filled(mapper.outputs.block_size(), u8(0))
  expect mapper.pack(edit block) == too_large
  List.filled_by(block.size / 8, drive => block.load_le64(8 * drive))
}

test "an output has its own listed safe value until a block is unpacked" {
  var mapper = followers(3, 8, :signed)
  mapper.outputs.set_faulty(0, true)
  mapper.outputs.set_wide(mapper.outputs.find("axes", "target"), 1, i128(1) << 63)
  expect targets(edit mapper, too_large: 1) == [3, 3, 3]

  // The last is negative, so its sign is extended to the wider field.
  receive(edit mapper, [10, 20, 0xfe])
  expect targets(edit mapper, too_large: 1) == [10, 20, u64.wrap(-2)]
}

test "each form of set ends the following, even with the listed safe value" {
  var mapper = followers(1, 8, :signed)
  target = mapper.outputs.find("axes", "target")
  receive(edit mapper, [10])
  expect targets(edit mapper) == [10]
  match each(0..3) {
    0 => mapper.outputs.set(target, 0, 3)
    1 => mapper.outputs.set_wide(target, 0, 3)
    else => mapper.outputs.set_all(target, [3])
  }

  receive(edit mapper, [11])
  expect targets(edit mapper) == [3]
}

test "an unsigned 64-bit input is followed whole" {
  var mapper = followers(2, 64, :unsigned)
  receive(edit mapper, [u64.max_value(), u64(1) << 63])
  mapper.outputs.set(mapper.outputs.find("axes", "target"), 1, -1)
  expect targets(edit mapper, too_large: 1) == [u64.max_value(), u64(1) << 63]
}

test "a target that was never set follows from the first block" {
  var rig = compiled(wide_axes())
  expect rig.pack() == [(6, 0), (6, 0)]
  rig.unpack()
  expect rig.pack() == [(6, 1_000_000), (6, -500)]
  expect rig.trips() == (0, none, none)
}

test "an axis is held until the first block, and a valve isn't" {
  valves = Group {
    name: "valves",
    drives: 1,
    outputs: Frame { bits: 8, signals: [signal("open", 0, 8)] },
  }

  var rig = compiled(each(byte_axes(), byte_axes().that_never_trip()), [valves])
  rig.enable_both()
  rig.mapper.outputs.set(rig.mapper.outputs.find("valves", "open"), 2, 1)
  rig.force("target", 1, 25)
  expect rig.packed_bytes() == [6, 0, 6, 0, 1]

  expect rig.mapper.unpack([0, 100, 0]) fails ShortBlock { size: 3, needed: 4 }
  expect rig.packed_bytes() == [6, 0, 6, 0, 1]
  expect rig.trips() == (0, none, none) and rig.mapper.outputs.force_count() == 1
  expect not rig.mapper.outputs.is_faulty(0) and not rig.mapper.outputs.is_faulty(1)

  rig.unpack()
  expect rig.packed_bytes() == [15, 100, 15, 25, 1]
}

test "misses, reports and trips go on before the first block" {
  var rig = compiled(byte_axes())
  rig.enable_both()
  rig.set("target", 0, 200)
  for _ in 0..2 {
    expect rig.pack(reported: 1) == [(6, 0), (6, 0)]
    expect rig.trips() == (1, :too_large, none)
  }

  expect rig.pack(reported: 1) == [(6, 0), (6, 0)]
  expect rig.trips() == (2, :too_large, :lost_blocks)

  rig.unpack(errors: [0, 9])
  for drive in 0..2 { rig.mapper.outputs.reset(drive) }
  rig.enable_both()
  expect rig.pack() == [(15, 100), (6, 50)]
  expect rig.trips() == (1, none, :fault)
}

test "the last position is trusted, even once blocks are lost" {
  var rig = running(byte_axes())
  for target in [115, 120] {
    rig.set("target", 0, target)
    expect rig.pack() == [(15, target), (15, 60)]
  }

  rig.set("target", 0, 125)
  expect rig.pack() == [(6, 100), (6, 50)]
  expect rig.trips() == (2, :lost_blocks, :lost_blocks)
}

test "the position in a faulty drive's block is trusted" {
  var rig = running(byte_axes())
  rig.unpack(errors: [9, 0], actuals: [0, 50])
  expect rig.pack() == [(6, 0), (15, 60)]
}
