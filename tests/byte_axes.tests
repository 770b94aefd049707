// The owner's worked cases for two axes whose signals are bytes. A pair is a drive's control and
// target.

import signalmap { Frame, Group, ShortBlock }
import ./helpers/axes { Rig, byte_axes, compiled, running }
import ./helpers/machines { signal }

test "an axis is held until the first block, and a valve isn't" {
  valves = Group {
    name: "valves",
    drives: 1,
    outputs: Frame { bits: 8, signals: [signal("open", 0, 8)] },
  }

  var rig = compiled(each(byte_axes(), byte_axes().that_never_trip()), [valves])
  rig.enable_both()
  rig.mapper.outputs.set(rig.mapper.outputs.find("valves", "open"), 2, 1)
  rig.force("target", 1, 25)
  expect rig.packed_bytes() == [6, 0, 6, 0, 1]

  expect rig.mapper.unpack([0, 100, 0]) fails ShortBlock { size: 3, needed: 4 }
  expect rig.packed_bytes() == [6, 0, 6, 0, 1]
  expect rig.trips() == (0, none, none) and rig.mapper.outputs.force_count() == 1
  expect not rig.mapper.outputs.is_faulty(0) and not rig.mapper.outputs.is_faulty(1)

  rig.unpack()
  expect rig.packed_bytes() == [15, 100, 15, 25, 1]
}

test "misses, reports and trips go on before the first block" {
  var rig = compiled(byte_axes())
  rig.enable_both()
  rig.set("target", 0, 200)
  for _ in 0..2 {
    expect rig.pack(reported: 1) == [(6, 0), (6, 0)]
    expect rig.trips() == (1, :too_large, none)
  }

  expect rig.pack(reported: 1) == [(6, 0), (6, 0)]
  expect rig.trips() == (2, :too_large, :lost_blocks)

  rig.unpack(errors: [0, 9])
  for drive in 0..2 { rig.mapper.outputs.reset(drive) }
  rig.enable_both()
  expect rig.pack() == [(15, 100), (6, 50)]
  expect rig.trips() == (1, none, :fault)
}

test "a drive that comes back from lost blocks with a fault is tripped for it by the reset" {
  var rig = running(byte_axes())
  for _ in 0..3 { _ = rig.pack() }
  rig.unpack(errors: [9, 0])
  expect rig.trips() == (2, :lost_blocks, :lost_blocks)

  rig.force("target", 0, 20)
  rig.mapper.outputs.reset(0)
  expect rig.trips() == (2, :fault, :lost_blocks)
  expect rig.mapper.outputs.force_count() == 0
  rig.set("control", 0, 15)
  expect rig.cycle(errors: [9, 0]) == [(6, 100), (6, 50)]

  rig.mapper.outputs.reset(0)
  expect rig.cycle(errors: [9, 0]) == [(6, 100), (6, 50)]
  expect rig.trips() == (1, none, :lost_blocks)
  rig.set("control", 0, 128)
  expect rig.cycle(errors: [9, 0]) == [(128, 100), (6, 50)]
}

test "a fault that changes or returns during its own trip takes just one more reset" {
  var rig = running(byte_axes())
  between = each(7, 0, 9)
  for error in [9, between, 9] { rig.unpack(errors: [error, 0]) }
  rig.mapper.outputs.reset(0)
  if between != 9 {
    expect rig.trips() == (1, :fault, none)
    rig.mapper.outputs.reset(0)
  }

  expect rig.trips() == (0, none, none)
  rig.set("control", 0, 128)
  expect rig.cycle(errors: [9, 0]) == [(128, 100), (15, 60)]
}

// Trips drive 0 for a target that's too large, and then gives it a fault.
fn with_fault_waiting() -> Rig {
  var rig = running(byte_axes())
  rig.set("target", 0, 200)
  expect rig.cycle(reported: 1) == [(6, 100), (15, 60)]
  rig.unpack(errors: [9, 0])
  expect rig.trips() == (1, :too_large, none)
  rig
}

test "a fault that has gone before the reset no longer waits" {
  var rig = with_fault_waiting()
  rig.unpack()
  rig.mapper.outputs.reset(0)
  expect rig.trips() == (0, none, none)
  rig.set("control", 0, 15)
  expect rig.cycle() == [(15, 100), (15, 60)]
}

test "a fault that goes only after the reset has tripped its drive, however long it waited" {
  var rig = with_fault_waiting()
  for _ in 0..each(0, 2) { rig.unpack(errors: [9, 0]) }
  rig.mapper.outputs.reset(0)
  expect rig.cycle() == [(6, 100), (15, 60)]
  expect rig.trips() == (1, :fault, none)
}
