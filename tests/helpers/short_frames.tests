// Two drives with frames of 12 bits and no options, for the cases whose bits are worked by hand.

import signalmap { Frame, Group, Inputs, Outputs }
import ./machines { signal }

pub fn speed_inputs() -> Inputs {
  frame = Frame {
    bits: 12,
    signals: [signal("ready", 0, 1), signal("speed", 4, 8, :signed, safe: -7)],
  }

  signalmap.compile([Group { name: "axes", drives: 2, inputs: frame }]).inputs
}

// Bits 1 to 3 of each frame aren't mapped.
pub fn torque_outputs() -> Outputs {
  frame = Frame {
    bits: 12,
    signals: [signal("brake", 0, 1, safe: 1), signal("torque", 4, 8, :signed, safe: -1)],
  }

  signalmap.compile([Group { name: "axes", drives: 2, outputs: frame }]).outputs
}

// Packs into a block of zeros, and returns the two frames and the count of values that didn't fit.
pub fn frames(edit outputs: Outputs) -> (u32, u32, Int) {
  var block = [u8(0); 4]
  too_large = outputs.pack(edit block)
  (block.load_le32(0) & 0xfff, block.load_le32(0) >> 12, too_large)
}
