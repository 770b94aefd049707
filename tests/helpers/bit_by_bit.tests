// The plain version, which copies one bit at a time. It calls none of the package's code.

import signalmap { Direction, Group, Signal }

// One signal of one drive, and the bit of the block that it starts at.
pub data Wire { group: Text, signal: Signal, drive: Int, first_bit: Int }

pub fn wires(groups: [Group], direction: Direction) -> List<Wire> {
  var found = List<Wire>(), drive = 0, frame_start = 0
  for group in groups {
    frame = if direction is :input { group.inputs } else { group.outputs }
    for _ in 0..group.drives {
      for signal in frame.signals {
        found.push(Wire {
          group: group.name,
          signal,
          drive,
          first_bit: frame_start + signal.position,
        })
      }

      drive += 1
      frame_start += frame.bits
    }
  }

  found
}

pub fn Wire.read(self, block: [u8]) -> i128 {
  var value = i128(0)
  for i in 0..@signal.width {
    bit = @first_bit + i
    if (block[bit / 8] >> (bit % 8)) & 1 == 1 {
      is_sign_bit = @signal.sign is :signed and i == @signal.width - 1
      value += if is_sign_bit { -(i128(1) << i) } else { i128(1) << i }
    }
  }

  value
}

pub fn Wire.write(self, edit block: [u8], value: i128) {
  for i in 0..@signal.width {
    bit = @first_bit + i
    block[bit / 8] &= ~(u8(1) << (bit % 8))
    if (value >> i) & 1 == 1 { block[bit / 8] |= u8(1) << (bit % 8) }
  }
}

// A value fits if it reads back the same from a field of the signal's width.
pub fn fits(signal: Signal, value: i128) -> Bool {
  wire = Wire { group: "", signal, drive: 0, first_bit: 0 }
  var block = [u8(0); 8]
  wire.write(edit block, value)
  wire.read(block) == value
}
