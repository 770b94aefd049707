// The owner's worked cases of following, tripping and forcing. A pair is a drive's control and
// target.

import signalmap { ShortBlock, TooLarge }
import ./helpers/axes { compiled, running, wide_axes }

test "a target that's too large trips its drive, whose axis stays where it stands" {
  var rig = running(wide_axes()), block = [u8(0); 12]
  rig.set("target", 0, 3_000_000_000)
  rig.unpack()
  expect rig.mapper.pack(edit block) == 1
  expect rig.mapper.outputs.too_large()
    == [TooLarge { group: "axes", name: "target", drive: 0, value: 3_000_000_000 }]
  expect block == [0x06, 0x00, 0x40, 0x42, 0x0f, 0x00, 0x0f, 0x00, 0x70, 0xfe, 0xff, 0xff]
  expect rig.trips() == (1, :too_large, none)

  rig.set("target", 0, 5)
  rig.unpack(errors: [9, 0], actuals: [999_990, -500])
  expect rig.pack() == [(6, 999_990), (15, -400)]
  expect rig.trips() == (1, :too_large, none)
}

test "without that cause, only the target that's too large is replaced" {
  var rig = running(wide_axes().tripping_on_too_large(false))
  rig.set("target", 0, 3_000_000_000)
  rig.unpack()
  expect rig.pack(reported: 1) == [(15, 1_000_000), (15, -400)]
  expect rig.trips() == (0, none, none)

  rig.set("target", 0, 5)
  rig.unpack()
  expect rig.pack() == [(15, 5), (15, -400)]
}

test "a fault that has gone by the next pack still trips, and no old command follows the reset" {
  var rig = running(wide_axes())
  rig.unpack(errors: [0, 9])
  rig.unpack()
  expect rig.pack() == [(15, 1_000_100), (6, -500)]
  expect rig.trips() == (1, none, :fault)

  rig.set("control", 1, 15)
  rig.mapper.outputs.reset(1)
  rig.unpack()
  expect rig.pack() == [(15, 1_000_100), (6, -500)]
  expect rig.trips() == (0, none, none)

  rig.set("control", 1, 7)
  rig.unpack(actuals: [1_000_000, -470])
  expect rig.pack() == [(15, 1_000_100), (7, -470)]
}

test "a fault that stays on can be acknowledged, and a different one trips again" {
  var rig = running(wide_axes())
  rig.unpack(errors: [0, 9])
  rig.mapper.outputs.reset(1)
  rig.set("control", 1, 128)
  rig.unpack(errors: [0, 9])
  expect rig.pack() == [(15, 1_000_100), (128, -500)]
  expect rig.trips() == (0, none, none)

  rig.unpack(errors: [0, 10])
  expect rig.pack() == [(15, 1_000_100), (6, -500)]
  expect rig.trips() == (1, none, :fault)
}

test "each miss too many trips the whole group, until a block arrives" {
  var rig = running(wide_axes())
  for _ in 0..2 { expect rig.pack() == [(15, 1_000_100), (15, -400)] }
  expect rig.mapper.unpack([u8(0); 11]) fails ShortBlock { size: 11, needed: 12 }
  expect rig.pack() == [(6, 1_000_000), (6, -500)]
  expect rig.trips() == (2, :lost_blocks, :lost_blocks)

  rig.mapper.outputs.reset(0)
  rig.set("control", 0, 15)
  expect rig.pack() == [(6, 1_000_000), (6, -500)]
  expect rig.trips() == (2, :lost_blocks, :lost_blocks)

  rig.unpack()
  rig.mapper.outputs.reset(0)
  rig.set("control", 0, 15)
  expect rig.pack() == [(15, 1_000_000), (6, -500)]
  expect rig.trips() == (1, none, :lost_blocks)
}

test "marks and trips are independent" {
  var rig = running(wide_axes())
  rig.mapper.outputs.set_faulty(0, true)
  rig.unpack()
  expect rig.pack() == [(6, 1_000_000), (15, -400)]
  expect rig.trips() == (0, none, none)

  rig.mapper.outputs.reset(0)
  rig.mapper.outputs.set_faulty(0, false)
  rig.unpack()
  expect rig.pack() == [(15, 1_000_100), (15, -400)]

  rig.mapper.outputs.set_faulty(0, true)
  rig.unpack(errors: [9, 0])
  rig.mapper.outputs.set_faulty(0, false)
  expect rig.pack() == [(6, 1_000_000), (15, -400)]
  expect rig.trips() == (1, :fault, none)
}

test "a target that was never set follows from the first block" {
  var rig = compiled(wide_axes())
  expect rig.pack() == [(6, 0), (6, 0)]
  rig.unpack()
  expect rig.pack() == [(6, 1_000_000), (6, -500)]
  expect rig.trips() == (0, none, none)
}
