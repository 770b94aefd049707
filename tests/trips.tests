// What trips a drive: lost blocks, a value that's too large, or its fault input.

import signalmap { Frame, Group, ShortBlock, TooLarge }
import ./helpers/axes { running, wide_axes }
import ./helpers/machines { signal }
import ./helpers/pumps { causes, flowing, pumps, sent, set_flow }

test "misses are counted from compiling, and a trip outlasts them" {
  misses = each(0..3)
  var mapper = flowing(Group { ..pumps(), tolerated_misses: misses })
  for _ in 0..misses { expect sent(edit mapper) == [50, 60] }
  expect causes(mapper) == [none, none]
  expect sent(edit mapper) == [9, 9]

  mapper.unpack([3, 4])
  expect sent(edit mapper) == [9, 9]
  expect causes(mapper) == [:lost_blocks, :lost_blocks]
  expect mapper.inputs.get(mapper.inputs.find("pumps", "error"), 1) == 4
}

test "an unpack restarts the count, and a short block counts as neither call" {
  var mapper = flowing(Group { ..pumps(), tolerated_misses: 1 }), short = [u8(0)]
  for unpacks in 1..4 {
    for _ in 0..unpacks { mapper.unpack([0, 0]) }
    for _ in 0..2 {
      expect sent(edit mapper) == [50, 60]
      expect mapper.pack(edit short) fails ShortBlock { size: 1, needed: 2 }
    }
  }

  expect mapper.unpack(short) fails ShortBlock { size: 1, needed: 2 }
  expect sent(edit mapper) == [9, 9]
}

test "each group tolerates its own number of misses" {
  var mapper = signalmap.compile([
    Group { ..pumps(), tolerated_misses: each(none, some(1), some(Int.max_value())) },
    Group { name: "sensor", drives: 1, tolerated_misses: 0 },
  ])

  _ = sent(edit mapper)
  expect causes(mapper) == [none, none, :lost_blocks]
}

test "each miss too many trips the whole group, until a block arrives" {
  var rig = running(wide_axes())
  for _ in 0..2 { expect rig.pack() == [(15, 1_000_100), (15, -400)] }
  expect rig.mapper.unpack([u8(0); 11]) fails ShortBlock { size: 11, needed: 12 }
  expect rig.pack() == [(6, 1_000_000), (6, -500)]
  expect rig.trips() == (2, :lost_blocks, :lost_blocks)

  rig.mapper.outputs.reset(0)
  rig.set("control", 0, 15)
  expect rig.pack() == [(6, 1_000_000), (6, -500)]
  expect rig.trips() == (2, :lost_blocks, :lost_blocks)

  rig.unpack()
  rig.mapper.outputs.reset(0)
  rig.set("control", 0, 15)
  expect rig.pack() == [(15, 1_000_000), (6, -500)]
  expect rig.trips() == (1, none, :lost_blocks)
}

test "a value that's too large trips its own drive, marked or not, and is still reported" {
  var mapper = flowing(Group { ..pumps(), trips_on_too_large: true }), block = [u8(0); 2]
  value = each(i128(256), -1, (i128(1) << 64) + 5)
  mapper.outputs.set_faulty(1, each(false, true))
  set_flow(edit mapper, 1, value)
  expect mapper.pack(edit block) == 1
  expect mapper.outputs.too_large().map(report => (report.drive, report.value)) == [(1, value)]

  mapper.outputs.set_faulty(1, false)
  set_flow(edit mapper, 1, 60)
  expect sent(edit mapper) == [50, 9]
  expect causes(mapper) == [none, :too_large]
}

test "a value that's too large trips nothing unless a pack finds it" {
  var mapper = flowing(Group { ..pumps(), trips_on_too_large: true }), short = [u8(0)]
  set_flow(edit mapper, 0, 256)
  expect mapper.pack(edit short) fails ShortBlock { size: 1, needed: 2 }
  set_flow(edit mapper, 0, 255)
  expect sent(edit mapper) == [255, 60]
}

test "a target that's too large trips its drive, whose axis stays where it stands" {
  var rig = running(wide_axes()), block = [u8(0); 12]
  rig.set("target", 0, 3_000_000_000)
  rig.unpack()
  expect rig.mapper.pack(edit block) == 1
  expect rig.mapper.outputs.too_large()
    == [TooLarge { group: "axes", name: "target", drive: 0, value: 3_000_000_000 }]
  expect block == [0x06, 0x00, 0x40, 0x42, 0x0f, 0x00, 0x0f, 0x00, 0x70, 0xfe, 0xff, 0xff]
  expect rig.trips() == (1, :too_large, none)

  rig.set("target", 0, 5)
  rig.unpack(errors: [9, 0], actuals: [999_990, -500])
  expect rig.pack() == [(6, 999_990), (15, -400)]
  expect rig.trips() == (1, :too_large, none)
}

test "without that cause, only the target that's too large is replaced" {
  var rig = running(wide_axes().tripping_on_too_large(false))
  rig.set("target", 0, 3_000_000_000)
  rig.unpack()
  expect rig.pack(reported: 1) == [(15, 1_000_000), (15, -400)]
  expect rig.trips() == (0, none, none)

  rig.set("target", 0, 5)
  rig.unpack()
  expect rig.pack() == [(15, 5), (15, -400)]
}

test "a pack that finds two causes gives lost blocks, and a later one changes no cause" {
  misses = each(0, 1)
  var mapper = flowing(Group { ..pumps(), tolerated_misses: misses, trips_on_too_large: true })
  set_flow(edit mapper, 0, 256)
  for _ in 0..2 { _ = sent(edit mapper) }
  expect causes(mapper) == [if misses == 0 { :lost_blocks } else { :too_large }, :lost_blocks]
}

test "a fault in the first block trips its drive, even if it's the input's safe value" {
  var mapper = flowing(Group { ..pumps(), fault_input: "error" })
  expect sent(edit mapper) == [50, 60]
  mapper.unpack([0, 1])
  expect causes(mapper) == [none, :fault]
  expect sent(edit mapper) == [50, 9]
}

test "a fault trips again only if it differs from the block before" {
  var mapper = flowing(Group { ..pumps(), fault_input: "error" })
  mapper.unpack([7, 0])
  mapper.unpack([8, 0])
  mapper.outputs.reset(0)
  expect causes(mapper) == [:fault, none]  // Error 8 was waiting.
  mapper.outputs.reset(0)
  expect mapper.unpack([5]) fails ShortBlock { size: 1, needed: 2 }
  for (code, trips) in [(8, false), (0, false), (8, true), (8, false), (7, true)] {
    mapper.unpack([u8(code), 0])
    expect causes(mapper) == [if trips { :fault } else { none }, none]
    mapper.outputs.reset(0)
  }
}

test "an unsigned 64-bit input can be the fault input" {
  inputs = Frame { bits: 64, signals: [signal("error", 0, 64)] }
  var mapper = signalmap.compile([Group { name: "a", drives: 1, inputs, fault_input: "error" }])
  mapper.unpack((u64(1) << 63).le_bytes())
  expect causes(mapper) == [:fault]
}
