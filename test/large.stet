// Echoes the inputs of very large machines to their outputs, and checks every bit that's sent.

import random
import signalmap { Frame, Group, Signal }

// Every third drive is faulty, and every signal is followed by `gap` unmapped bits.
fn echo(drives: Int, signal_count: Int, gap: Int) {
  var rng = random.new(1), frame = Frame {}, is_mapped = List<Bool>()
  for i in 0..signal_count {
    width = 1 + rng.below(if i % 2 == 0 { 8 } else { 63 })
    sign = signalmap.Sign.all[rng.below(2)]
    frame.signals.push(Signal { name: "{i}", position: frame.bits, width, sign, safe: 0 })
    frame.bits += width + gap
    is_mapped.grow_by(width, true)
    is_mapped.grow_by(gap, false)
  }

  var mapper = signalmap.compile([Group { name: "g", drives, inputs: frame, outputs: frame }])
  received = List.filled_by(mapper.inputs.block_size(), _ => u8(rng.below(256)))
  mapper.inputs.unpack(received)

  var values = List.filled(drives, 0)
  for signal in frame.signals {
    mapper.inputs.get_all(mapper.inputs.find("g", signal.name), edit values)
    mapper.outputs.set_all(mapper.outputs.find("g", signal.name), values)
  }

  for drive in 2..drives by 3 { mapper.outputs.set_faulty(drive, true) }
  before = List.filled_by(received.size, _ => u8(rng.below(256)))
  var sent = copy before
  if mapper.outputs.pack(edit sent) != 0 { panic("a value that was read didn't fit") }

  for bit in 0..sent.size * 8 {
    drive = bit / frame.bits
    expected = if drive >= drives or not is_mapped[bit % frame.bits] {
      is_set(before, bit)
    } else {
      drive % 3 != 2 and is_set(received, bit)
    }

    if is_set(sent, bit) != expected { panic("a bit was sent wrongly") }
  }
}

fn is_set(block: [u8], bit: Int) -> Bool { (block[bit / 8] >> (bit % 8)) & 1 == 1 }

fn main() {
  echo(drives: 100_003, signal_count: 12, gap: 1)
  echo(drives: 1_000_003, signal_count: 1, gap: 0)
  echo(drives: 3, signal_count: 100_000, gap: 1)
  echo(drives: 1, signal_count: 100_000, gap: 1)

  // Other tests run vector code a lane at a time, so try each of its paths as it's really built.
  for drives in 1..=70 {
    for signal_count in [1, 2, 5, 30] { echo(drives, signal_count, gap: drives % 3) }
  }
}
