// The owner's worked cases of following, tripping and forcing. A pair is a drive's control and
// target.

import signalmap { ShortBlock, TooLarge }
import ./helpers/axes { compiled, running, wide_axes }

test "a target that's too large trips its drive, whose axis stays where it stands" {
  var rig = running(wide_axes()), block = [u8(0); 12]
  rig.set("target", 0, 3_000_000_000)
  rig.unpack()
  expect rig.mapper.pack(edit block) == 1
  expect rig.mapper.outputs.too_large()
    == [TooLarge { group: "axes", name: "target", drive: 0, value: 3_000_000_000 }]
  expect block == [0x06, 0x00, 0x40, 0x42, 0x0f, 0x00, 0x0f, 0x00, 0x70, 0xfe, 0xff, 0xff]
  expect rig.trips() == (1, :too_large, none)

  rig.set("target", 0, 5)
  rig.unpack(errors: [9, 0], actuals: [999_990, -500])
  expect rig.pack() == [(6, 999_990), (15, -400)]
  expect rig.trips() == (1, :too_large, none)
}

test "without that cause, only the target that's too large is replaced" {
  var rig = running(wide_axes().tripping_on_too_large(false))
  rig.set("target", 0, 3_000_000_000)
  rig.unpack()
  expect rig.pack(reported: 1) == [(15, 1_000_000), (15, -400)]
  expect rig.trips() == (0, none, none)

  rig.set("target", 0, 5)
  rig.unpack()
  expect rig.pack() == [(15, 5), (15, -400)]
}

test "a fault that has gone by the next pack still trips, and no old command follows the reset" {
  var rig = running(wide_axes())
  rig.unpack(errors: [0, 9])
  rig.unpack()
  expect rig.pack() == [(15, 1_000_100), (6, -500)]
  expect rig.trips() == (1, none, :fault)

  rig.set("control", 1, 15)
  rig.mapper.outputs.reset(1)
  rig.unpack()
  expect rig.pack() == [(15, 1_000_100), (6, -500)]
  expect rig.trips() == (0, none, none)

  rig.set("control", 1, 7)
  rig.unpack(actuals: [1_000_000, -470])
  expect rig.pack() == [(15, 1_000_100), (7, -470)]
}

test "a fault that stays on can be acknowledged, and a different one trips again" {
  var rig = running(wide_axes())
  rig.unpack(errors: [0, 9])
  rig.mapper.outputs.reset(1)
  rig.set("control", 1, 128)
  rig.unpack(errors: [0, 9])
  expect rig.pack() == [(15, 1_000_100), (128, -500)]
  expect rig.trips() == (0, none, none)

  rig.unpack(errors: [0, 10])
  expect rig.pack() == [(15, 1_000_100), (6, -500)]
  expect rig.trips() == (1, none, :fault)
}

test "each miss too many trips the whole group, until a block arrives" {
  var rig = running(wide_axes())
  for _ in 0..2 { expect rig.pack() == [(15, 1_000_100), (15, -400)] }
  expect rig.mapper.unpack([u8(0); 11]) fails ShortBlock { size: 11, needed: 12 }
  expect rig.pack() == [(6, 1_000_000), (6, -500)]
  expect rig.trips() == (2, :lost_blocks, :lost_blocks)

  rig.mapper.outputs.reset(0)
  rig.set("control", 0, 15)
  expect rig.pack() == [(6, 1_000_000), (6, -500)]
  expect rig.trips() == (2, :lost_blocks, :lost_blocks)

  rig.unpack()
  rig.mapper.outputs.reset(0)
  rig.set("control", 0, 15)
  expect rig.pack() == [(15, 1_000_000), (6, -500)]
  expect rig.trips() == (1, none, :lost_blocks)
}

test "marks and trips are independent" {
  var rig = running(wide_axes())
  rig.mapper.outputs.set_faulty(0, true)
  rig.unpack()
  expect rig.pack() == [(6, 1_000_000), (15, -400)]
  expect rig.trips() == (0, none, none)

  rig.mapper.outputs.reset(0)
  rig.mapper.outputs.set_faulty(0, false)
  rig.unpack()
  expect rig.pack() == [(15, 1_000_100), (15, -400)]

  rig.mapper.outputs.set_faulty(0, true)
  rig.unpack(errors: [9, 0])
  rig.mapper.outputs.set_faulty(0, false)
  expect rig.pack() == [(6, 1_000_000), (15, -400)]
  expect rig.trips() == (1, :fault, none)
}

test "a target that was never set follows from the first block" {
  var rig = compiled(wide_axes())
  expect rig.pack() == [(6, 0), (6, 0)]
  rig.unpack()
  expect rig.pack() == [(6, 1_000_000), (6, -500)]
  expect rig.trips() == (0, none, none)
}

test "a force changes one output of one drive" {
  var rig = running(wide_axes().that_never_trip()), block = [u8(0); 12]
  expect rig.mapper.outputs.force_count() == 0
  rig.force("control", 0, 7)
  rig.unpack()
  expect rig.mapper.pack(edit block) == 0
  expect block == [0x07, 0x00, 0xa4, 0x42, 0x0f, 0x00, 0x0f, 0x00, 0x70, 0xfe, 0xff, 0xff]
  expect rig.mapper.outputs.force_count() == 1
  expect rig.forced("control", 0) == 7
  expect rig.forced("target", 0) is none and rig.forced("control", 1) is none
}

test "values that are set under a force are kept, and the last is sent after the release" {
  var rig = running(wide_axes().that_never_trip())
  rig.force("target", 1, -450)
  rig.mapper.outputs.set_all(rig.mapper.outputs.find("axes", "target"), [1_000_200, -300])
  expect rig.cycle() == [(15, 1_000_200), (15, -450)]

  rig.set("target", 1, -200)
  expect rig.cycle() == [(15, 1_000_200), (15, -450)]

  rig.release("target", 1)
  expect rig.cycle() == [(15, 1_000_200), (15, -200)]
  expect rig.mapper.outputs.force_count() == 0
}

test "forcing again replaces the value, and releasing what isn't forced does nothing" {
  var rig = running(wide_axes().that_never_trip())
  rig.force("control", 0, 7)
  rig.force("control", 0, 0)
  rig.force("control", 1, 15)
  rig.release("target", 0)
  expect rig.mapper.outputs.force_count() == 2

  for drive in 0..2 { rig.set("control", drive, 31) }
  expect rig.cycle() == [(0, 1_000_100), (15, -400)]

  for _ in 0..2 { rig.release("control", 0) }
  expect rig.cycle() == [(31, 1_000_100), (15, -400)]
  expect rig.mapper.outputs.force_count() == 1
}

test "a target that was never set can be forced, and follows again after the release" {
  var rig = compiled(wide_axes().that_never_trip())
  rig.force("target", 1, 25)
  expect rig.pack() == [(6, 0), (6, 0)]
  expect rig.cycle() == [(6, 1_000_000), (6, 25)]

  rig.release("target", 1)
  rig.unpack(actuals: [1_000_000, -470])
  expect rig.pack() == [(6, 1_000_000), (6, -470)]
}

// The owner's cases stop here. The rest are where a force meets the rules in NOTES.md.
test "a marked drive is sent none of its forces until the mark is cleared" {
  var rig = running(each(wide_axes(), wide_axes().that_never_trip()))
  for drive in 0..2 { rig.force("control", drive, 7) }
  rig.mapper.outputs.set_faulty(1, true)
  rig.force("target", 1, 25)
  expect rig.cycle() == [(7, 1_000_100), (6, -500)]
  expect rig.mapper.outputs.force_count() == 3 and rig.forced("target", 1) == 25

  rig.mapper.outputs.set_faulty(1, false)
  expect rig.cycle() == [(7, 1_000_100), (7, 25)]
}

test "a tripped drive is sent none of its forces, and its reset releases them" {
  var rig = running(wide_axes())
  for drive in 0..2 { rig.force("control", drive, 7) }
  rig.unpack(errors: [0, 9])
  rig.force("target", 1, 25)
  expect rig.pack() == [(7, 1_000_100), (6, -500)]
  expect rig.mapper.outputs.force_count() == 3

  // Drive 0 isn't tripped, so it keeps its force.
  for drive in 0..2 { rig.mapper.outputs.reset(drive) }
  expect rig.cycle() == [(7, 1_000_100), (6, -500)]
  expect rig.mapper.outputs.force_count() == 1
  expect rig.forced("control", 1) is none and rig.forced("target", 1) is none

  rig.force("control", 1, 128)
  expect rig.cycle() == [(7, 1_000_100), (128, -500)]
}

test "the pack that finds blocks lost already sends no force" {
  var rig = running(wide_axes())
  rig.force("target", 1, 25)
  for _ in 0..2 { expect rig.pack() == [(15, 1_000_100), (15, 25)] }
  expect rig.pack() == [(6, 1_000_000), (6, -500)]
}

fn target_report(drive: Int, value: Int, is_force: Bool = false) -> TooLarge {
  TooLarge { group: "axes", name: "target", drive, value, is_force }
}

test "a forced target that's too large is reported, and its axis stays where it stands" {
  var rig = running(wide_axes().that_never_trip())
  rig.force("target", 0, 3_000_000_000)
  expect rig.cycle(reported: 1) == [(15, 1_000_000), (15, -400)]
  expect rig.mapper.outputs.too_large() == [target_report(0, 3_000_000_000, is_force: true)]

  rig.release("target", 0)
  expect rig.cycle() == [(15, 1_000_100), (15, -400)]
}

test "a force that's too large trips its drive where the group asks, even if it's marked" {
  var rig = running(wide_axes())
  rig.mapper.outputs.set_faulty(0, each(false, true))
  rig.force("target", 0, 3_000_000_000)
  expect rig.cycle(reported: 1) == [(6, 1_000_000), (15, -400)]
  expect rig.trips() == (1, :too_large, none)

  rig.mapper.outputs.reset(0)
  expect rig.cycle() == [(6, 1_000_000), (15, -400)]
  expect rig.trips() == (0, none, none)
}

test "a force doesn't hide a value of the controller's that's too large" {
  does_trip = each(false, true)
  var rig = running(wide_axes().tripping_on_too_large(does_trip))
  rig.force("target", 0, 25)
  rig.set("target", 0, 3_000_000_000)
  sent = if does_trip { (6, 1_000_000) } else { (15, 25) }
  expect rig.cycle(reported: 1) == [sent, (15, -400)]
  expect rig.mapper.outputs.too_large() == [target_report(0, 3_000_000_000)]
  expect rig.forced("target", 0) == 25
}

test "a value and a force that are both too large are each reported, the value first" {
  var rig = running(wide_axes().that_never_trip())
  rig.force("target", 0, 3_000_000_000)
  for drive in 0..2 { rig.set("target", drive, 4_000_000_000) }
  expect rig.cycle(reported: 3) == [(15, 1_000_000), (15, -500)]
  expect rig.mapper.outputs.too_large() == [
    target_report(0, 4_000_000_000),
    target_report(0, 3_000_000_000, is_force: true),
    target_report(1, 4_000_000_000),
  ]
}
