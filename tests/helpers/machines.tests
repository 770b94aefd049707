// Makes valid wiring lists and values from a seed, for the other tests.

import random
import /src/wiring { Frame, Group, Sign, Signal }

pub fn signal(
  name: Str,
  position: Int,
  width: Int,
  sign: Sign = :unsigned,
  safe: i128 = 0,
) -> Signal {
  Signal { name, position, width, sign, safe }
}

pub fn lowest(signal: Signal) -> i128 {
  if signal.sign is :signed { -(i128(1) << signal.width) / 2 } else { 0 }
}

pub fn highest(signal: Signal) -> i128 { lowest(signal) + (i128(1) << signal.width) - 1 }

pub fn any_bytes(edit rng: random.Rng, size: Size) -> List<u8> {
  List.filled_by(size, _ => u8(rng.below(256)))
}

// Returns a value that fits the signal's field, and often one at the end of its range.
pub fn any_value(edit rng: random.Rng, signal: Signal) -> i128 {
  bits = (i128(rng.below(1 << 32)) << 32) + rng.below(1 << 32)
  match rng.below(6) {
    0 => lowest(signal)
    1 => highest(signal)
    else => lowest(signal) + bits % (i128(1) << signal.width)
  }
}

// The same, but one time in `odds` the value doesn't fit. Its low bits may still look as if it did.
pub fn any_command(edit rng: random.Rng, signal: Signal, odds: Int) -> i128 {
  value = any_value(edit rng, signal)
  if rng.below(odds) > 0 { return value }
  match rng.below(4) {
    0 => lowest(signal) - 1
    1 => highest(signal) + 1
    2 => i128(1) << 64
    else => value + (i128(1) << (signal.width + rng.below(60)))
  }
}

// The groups have from no drives to more than are handled at once.
pub fn any_machine(edit rng: random.Rng) -> List<Group> {
  List.filled_by(1 + rng.below(3), i => Group {
    name: "g{i}",
    drives: rng.below([4, 20, 20, 70][rng.below(4)]),
    inputs: any_frame(edit rng, may_overlap: true),
    outputs: any_frame(edit rng, may_overlap: false),
  })
}

fn any_frame(edit rng: random.Rng, may_overlap: Bool) -> Frame {
  var signals = List<Signal>(), end = 0
  widest = [2, 12, 64][rng.below(3)]
  for i in 0..rng.below(11) {
    width = if widest > 2 and rng.below(3) == 0 { 8 << rng.below(4) } else { 1 + rng.below(widest) }
    position = match rng.below(8) {
      0 => end + rng.below(70)
      1 => end.round_up(8)
      2 if may_overlap => rng.below(end + 1)
      else => end
    }

    field = signal("s{i}", position, width, Sign.all[rng.below(2)])
    signals.push(Signal { ..field, safe: any_value(edit rng, field) })
    end = max(end, position + width)
  }

  rng.shuffle(edit signals)
  Frame { bits: if rng.below(2) == 0 { end.round_up(8) } else { end + rng.below(3) }, signals }
}
