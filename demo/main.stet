// A controller that moves a three-axis gantry and holds a gripper closed, on a pretend bus. One
// axis is asked for more speed than its field can hold, and another reports a fault on the way.

import signalmap { Frame, Group, Signal }

const axis_count = 3
const gripper = 3  // Drives are numbered through all the groups, so this follows the axes.
const targets = [800, -2400, 1600]

fn wiring() -> List<Group> {
  axes = Group {
    name: "axes",
    drives: axis_count,
    inputs: Frame {
      bits: 21,
      signals: [
        Signal { name: "position", position: 0, width: 20, sign: :signed, safe: 0 },
        Signal { name: "fault", position: 20, width: 1, sign: :unsigned, safe: 1 },
      ],
    },
    outputs: Frame {
      bits: 14,
      signals: [
        Signal { name: "speed", position: 0, width: 12, sign: :signed, safe: 0 },
        Signal { name: "brake", position: 12, width: 1, sign: :unsigned, safe: 1 },
      ],
    },
  }

  closed = Signal { name: "closed", position: 0, width: 1, sign: :unsigned, safe: 1 }
  [axes, Group { name: "gripper", drives: 1, outputs: Frame { bits: 2, signals: [closed] } }]
}

fn main() {
  var mapper = signalmap.compile(wiring())
  position = mapper.inputs.find("axes", "position")
  fault = mapper.inputs.find("axes", "fault")
  speed = mapper.outputs.find("axes", "speed")
  brake = mapper.outputs.find("axes", "brake")
  mapper.outputs.set(mapper.outputs.find("gripper", "closed"), gripper, 1)

  var bus = Bus {}, to_send = List.filled(mapper.outputs.block_size(), u8(0))
  for cycle in 0..5 {
    mapper.inputs.unpack(bus.receive(cycle))
    for axis in 0..axis_count {
      mapper.outputs.set_faulty(axis, mapper.inputs.get(fault, axis) == 1)
      mapper.outputs.set(brake, axis, 0)
      target = if axis == 1 and cycle == 1 { 100_000 } else { targets[axis] }  // A bad setpoint.
      mapper.outputs.set(speed, axis, (target - mapper.inputs.get(position, axis)) / 2)
    }

    too_large = mapper.outputs.pack(edit to_send)
    Console.print("cycle {cycle}: {bus.send(to_send)}")
    if too_large > 0 {
      for report in mapper.outputs.too_large() { Console.print("  {report}") }
    }
  }
}

// Stands in for the drives, and picks their frames apart by hand.
type Bus { positions: [Int; axis_count] = [0; axis_count] }

fn Bus.receive(self, cycle: Int) -> [u8; 8] {
  var block = u64(0)
  for axis, position in @positions {
    has_fault = axis == 2 and cycle == 2
    block |= ((u64.wrap(position) & 0xf_ffff) | (u64(Int(has_fault)) << 20)) << (21 * axis)
  }

  block.le_bytes()
}

// Moves each axis, and describes what it was told.
fn Bus.send(edit self, block: [u8]) -> Text {
  var told = List<Text>()
  for axis in 0..axis_count {
    frame = Int(block.load_le64_padded() >> (14 * axis))
    speed = ((frame & 0xfff) ^ 0x800) - 0x800
    @positions[axis] += speed
    told.push(if (frame >> 12) & 1 == 1 { "braked" } else { "{speed}".pad_start(6) })
  }

  "speeds {told.join(" ")}"
}
