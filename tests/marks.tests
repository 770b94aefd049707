// Marking a drive as faulty.

import signalmap { Frame, Group }
import sim
import tasks
import ./helpers/axes { byte_axes, running, wide_axes }
import ./helpers/short_frames { frames, torque_outputs }

test "a faulty drive gets safe values until its fault is cleared" {
  var outputs = torque_outputs()
  torque = outputs.find("axes", "torque")
  for drive in 0..2 {
    outputs.set(outputs.find("axes", "brake"), drive, 0)
    outputs.set(torque, drive, 0x11)
  }

  outputs.set_faulty(0, true)
  expect outputs.is_faulty(0) and not outputs.is_faulty(1)
  expect frames(edit outputs) == (0xff1, 0x110, 0)

  // A value that's too large is still reported, since it's the controller's mistake.
  outputs.set(torque, 0, 1000)
  expect frames(edit outputs) == (0xff1, 0x110, 1)
  outputs.set(torque, 0, 0x22)
  expect frames(edit outputs) == (0xff1, 0x110, 0)

  outputs.set_faulty(0, false)
  expect frames(edit outputs) == (0x220, 0x110, 0)
}

test "marks and trips are independent" {
  var rig = running(wide_axes())
  rig.mapper.outputs.set_faulty(0, true)
  rig.unpack()
  expect rig.pack() == [(6, 1_000_000), (15, -400)]
  expect rig.trips() == (0, none, none)

  rig.mapper.outputs.reset(0)
  rig.mapper.outputs.set_faulty(0, false)
  rig.unpack()
  expect rig.pack() == [(15, 1_000_100), (15, -400)]

  rig.mapper.outputs.set_faulty(0, true)
  rig.unpack(errors: [9, 0])
  rig.mapper.outputs.set_faulty(0, false)
  expect rig.pack() == [(6, 1_000_000), (15, -400)]
  expect rig.trips() == (1, :fault, none)
}

test "clearing a mark resumes the old target at once, wherever the axis has drifted" {
  var rig = running(byte_axes())
  rig.mapper.outputs.set_faulty(0, true)
  rig.unpack(actuals: [5, 50])
  expect rig.pack() == [(6, 5), (15, 60)]

  rig.mapper.outputs.set_faulty(0, false)
  rig.unpack(actuals: [5, 50])
  expect rig.pack() == [(15, 110), (15, 60)]
  expect rig.trips() == (0, none, none)
}

test "a group that only skips bits takes a drive's number, and marking that does nothing" {
  gap = Group { name: "gap", drives: 1, inputs: Frame { bits: 8 }, outputs: Frame { bits: 8 } }
  var mapper = signalmap.compile([gap, byte_axes().group]), block = [u8(255); 5]
  (control, target) =
    (mapper.outputs.find("axes", "control"), mapper.outputs.find("axes", "target"))
  expect mapper.outputs.drives(target) == signalmap.Drives { first: 1, count: 2 }

  mapper.unpack([255, 0, 100, 0, 50])
  mapper.outputs.set_all(control, [15, 15])
  mapper.outputs.set_all(target, [110, 60])
  for drive in 0..2 { mapper.outputs.set_faulty(drive, true) }
  expect mapper.pack(edit block) == 0
  expect block == [255, 6, 100, 15, 60]
}

test "a drive that doesn't exist can't be marked as faulty" {
  drive = each(-1, 2, Int.min_value(), Int.max_value())
  sim.allow_panics(1)
  expect tasks.isolated(() => {
    var outputs = torque_outputs()
    outputs.set_faulty(drive, true)
  }) fails tasks.StopReport { .. }
}
