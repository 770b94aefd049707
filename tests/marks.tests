// Marking a drive as faulty.

import sim
import tasks
import ./helpers/axes { running, wide_axes }
import ./helpers/short_frames { frames, torque_outputs }

test "a faulty drive gets safe values until its fault is cleared" {
  var outputs = torque_outputs()
  torque = outputs.find("axes", "torque")
  for drive in 0..2 {
    outputs.set(outputs.find("axes", "brake"), drive, 0)
    outputs.set(torque, drive, 0x11)
  }

  outputs.set_faulty(0, true)
  expect outputs.is_faulty(0) and not outputs.is_faulty(1)
  expect frames(edit outputs) == (0xff1, 0x110, 0)

  // A value that's too large is still reported, since it's the controller's mistake.
  outputs.set(torque, 0, 1000)
  expect frames(edit outputs) == (0xff1, 0x110, 1)
  outputs.set(torque, 0, 0x22)
  expect frames(edit outputs) == (0xff1, 0x110, 0)

  outputs.set_faulty(0, false)
  expect frames(edit outputs) == (0x220, 0x110, 0)
}

test "marks and trips are independent" {
  var rig = running(wide_axes())
  rig.mapper.outputs.set_faulty(0, true)
  rig.unpack()
  expect rig.pack() == [(6, 1_000_000), (15, -400)]
  expect rig.trips() == (0, none, none)

  rig.mapper.outputs.reset(0)
  rig.mapper.outputs.set_faulty(0, false)
  rig.unpack()
  expect rig.pack() == [(15, 1_000_100), (15, -400)]

  rig.mapper.outputs.set_faulty(0, true)
  rig.unpack(errors: [9, 0])
  rig.mapper.outputs.set_faulty(0, false)
  expect rig.pack() == [(6, 1_000_000), (15, -400)]
  expect rig.trips() == (1, :fault, none)
}

test "a drive that doesn't exist can't be marked as faulty" {
  drive = each(-1, 2, Int.min_value(), Int.max_value())
  sim.allow_panics(1)
  expect tasks.isolated(() => {
    var outputs = torque_outputs()
    outputs.set_faulty(drive, true)
  }) fails tasks.StopReport { .. }
}
