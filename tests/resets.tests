// Resetting a tripped drive, and the faults that wait for a reset.

import signalmap { Group }
import sim
import tasks
import ./helpers/axes { Rig, byte_axes, compiled, running, wide_axes }
import ./helpers/pumps { causes, flowing, pumps, sent, set_flow }

test "a reset drops a tripped drive's values and reports, from before the trip or during it" {
  var mapper = flowing(Group { ..pumps(), trips_on_too_large: true })
  set_flow(edit mapper, 0, each(i128(256), i128.max_value()))
  _ = sent(edit mapper)
  if each(false, true) { set_flow(edit mapper, 0, 51) }
  for drive in 0..2 { mapper.outputs.reset(drive) }
  expect mapper.outputs.too_large() == []
  expect sent(edit mapper) == [9, 60]
  expect causes(mapper) == [none, none]

  set_flow(edit mapper, 0, 52)
  expect sent(edit mapper) == [52, 60]
}

test "a reset leaves the mark, and the other groups' values" {
  var mapper = signalmap.compile([
    Group { ..pumps(), name: "before", drives: 1 },
    Group { ..pumps(), name: "not fitted", drives: 0 },
    Group { ..pumps(), drives: 1, tolerated_misses: 0 },
    Group { ..pumps(), name: "nor this", drives: 0 },
    Group { ..pumps(), name: "after", drives: 1 },
  ])

  for drive, group in ["before", "pumps", "after"] {
    mapper.outputs.set(mapper.outputs.find(group, "flow"), drive, 50)
  }

  _ = sent(edit mapper)
  mapper.outputs.set_faulty(1, true)
  mapper.outputs.reset(1)
  expect mapper.outputs.is_faulty(1)
  mapper.outputs.set_faulty(1, false)
  mapper.unpack([0, 0, 0])
  expect sent(edit mapper) == [50, 9, 50]
  expect causes(mapper) == [none, none, none]
}

test "a fault that has gone by the next pack still trips, and no old command follows the reset" {
  var rig = running(wide_axes())
  rig.unpack(errors: [0, 9])
  rig.unpack()
  expect rig.pack() == [(15, 1_000_100), (6, -500)]
  expect rig.trips() == (1, none, :fault)

  rig.set("control", 1, 15)
  rig.mapper.outputs.reset(1)
  rig.unpack()
  expect rig.pack() == [(15, 1_000_100), (6, -500)]
  expect rig.trips() == (0, none, none)

  rig.set("control", 1, 7)
  rig.unpack(actuals: [1_000_000, -470])
  expect rig.pack() == [(15, 1_000_100), (7, -470)]
}

test "a fault that stays on can be acknowledged, and a different one trips again" {
  var rig = running(wide_axes())
  rig.unpack(errors: [0, 9])
  rig.mapper.outputs.reset(1)
  rig.set("control", 1, 128)
  rig.unpack(errors: [0, 9])
  expect rig.pack() == [(15, 1_000_100), (128, -500)]
  expect rig.trips() == (0, none, none)

  rig.unpack(errors: [0, 10])
  expect rig.pack() == [(15, 1_000_100), (6, -500)]
  expect rig.trips() == (1, none, :fault)
}

test "a drive that comes back from lost blocks with a fault is tripped for it by the reset" {
  var rig = running(byte_axes())
  for _ in 0..3 { _ = rig.pack() }
  rig.unpack(errors: [9, 0])
  expect rig.trips() == (2, :lost_blocks, :lost_blocks)

  rig.force("target", 0, 20)
  rig.mapper.outputs.reset(0)
  expect rig.trips() == (2, :fault, :lost_blocks)
  expect rig.mapper.outputs.force_count() == 0
  rig.set("control", 0, 15)
  expect rig.cycle(errors: [9, 0]) == [(6, 100), (6, 50)]

  rig.mapper.outputs.reset(0)
  expect rig.cycle(errors: [9, 0]) == [(6, 100), (6, 50)]
  expect rig.trips() == (1, none, :lost_blocks)
  rig.set("control", 0, 128)
  expect rig.cycle(errors: [9, 0]) == [(128, 100), (6, 50)]
}

test "a fault that changes or returns during its own trip takes just one more reset" {
  var rig = running(byte_axes())
  between = each(7, 0, 9)
  for error in [9, between, 9] { rig.unpack(errors: [error, 0]) }
  rig.mapper.outputs.reset(0)
  if between != 9 {
    expect rig.trips() == (1, :fault, none)
    rig.mapper.outputs.reset(0)
  }

  expect rig.trips() == (0, none, none)
  rig.set("control", 0, 128)
  expect rig.cycle(errors: [9, 0]) == [(128, 100), (15, 60)]
}

// Trips drive 0 for a target that's too large, and then gives it a fault.
fn with_fault_waiting() -> Rig {
  var rig = running(byte_axes())
  rig.set("target", 0, 200)
  expect rig.cycle(reported: 1) == [(6, 100), (15, 60)]
  rig.unpack(errors: [9, 0])
  expect rig.trips() == (1, :too_large, none)
  rig
}

test "a fault that has gone before the reset no longer waits" {
  var rig = with_fault_waiting()
  rig.unpack()
  rig.mapper.outputs.reset(0)
  expect rig.trips() == (0, none, none)
  rig.set("control", 0, 15)
  expect rig.cycle() == [(15, 100), (15, 60)]
}

test "a fault that goes only after the reset has tripped its drive, however long it waited" {
  var rig = with_fault_waiting()
  for _ in 0..each(0, 2) { rig.unpack(errors: [9, 0]) }
  rig.mapper.outputs.reset(0)
  expect rig.cycle() == [(6, 100), (15, 60)]
  expect rig.trips() == (1, :fault, none)
}

test "a reset doesn't end the wait for the first block" {
  var rig = compiled(byte_axes())
  rig.set("target", 0, 200)
  _ = rig.pack(reported: 1)
  expect rig.trips() == (1, :too_large, none)

  rig.mapper.outputs.reset(0)
  rig.enable_both()
  rig.force("target", 0, 25)
  expect rig.pack() == [(6, 0), (6, 0)]
  expect rig.trips() == (0, none, none)
  expect rig.cycle() == [(15, 25), (15, 50)]
}

test "a mark outlasts a reset, and a force doesn't" {
  var rig = running(byte_axes())
  rig.mapper.outputs.set_faulty(0, true)
  rig.force("control", 1, 0)
  rig.unpack(errors: [9, 9])
  for drive in 0..2 { rig.mapper.outputs.reset(drive) }
  rig.enable_both()
  expect rig.cycle() == [(6, 100), (15, 50)]
  expect rig.trips() == (0, none, none) and rig.mapper.outputs.force_count() == 0
}

test "resetting a drive that doesn't exist, or asking after its trip, is a misuse" {
  (drive, call) = (each(-1, 2, Int.min_value(), Int.max_value()), each(0..3))
  sim.allow_panics(1)
  expect tasks.isolated(() => {
    var outputs = flowing(pumps()).outputs
    match call {
      0 => _ = outputs.is_tripped(drive)
      1 => _ = outputs.trip_cause(drive)
      else => outputs.reset(drive)
    }
  }) fails tasks.StopReport { .. }
}
