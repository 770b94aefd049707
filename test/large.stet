// Echoes the inputs of very large machines to their outputs, and checks every bit that's sent.
// Does it again with following and tripping on, and then holds, trips and forces every drive.

import random
import signalmap { Frame, Group, Signal }

// Every third drive is faulty, and every signal is followed by `gap` unmapped bits. If the group
// is protected, every odd output follows the input of its name, and a value that's too large trips.
fn echo(drives: Int, signal_count: Int, gap: Int, is_protected: Bool) {
  var rng = random.new(1), frame = Frame {}, signal_at = List<Int?>()
  for i in 0..signal_count {
    width = 1 + rng.below(if i % 2 == 0 { 8 } else { 63 })
    sign = signalmap.Sign.all[rng.below(2)]
    safe = rng.below(1 << (width - 1)) - if sign is :signed { 1 << (width - 1) } else { 0 }
    frame.signals.push(Signal { name: "{i}", position: frame.bits, width, sign, safe })
    frame.bits += width + gap
    signal_at.grow_by(width, i)
    signal_at.grow_by(gap, none)
  }

  var group = Group { name: "g", drives, inputs: frame, outputs: frame }
  if is_protected {
    group.trips_on_too_large = true
    for i in 1..signal_count by 2 { group.outputs.signals[i].follows = "{i}" }
  }

  var mapper = signalmap.compile([group])
  received = List.filled_by(mapper.inputs.block_size(), _ => u8(rng.below(256)))
  mapper.unpack(received)

  var values = List.filled(drives, 0)
  for signal in frame.signals {
    mapper.inputs.get_all(mapper.inputs.find("g", signal.name), edit values)
    mapper.outputs.set_all(mapper.outputs.find("g", signal.name), values)
  }

  for drive in 2..drives by 3 { mapper.outputs.set_faulty(drive, true) }
  before = List.filled_by(received.size, _ => u8(rng.below(256)))

  // The second time, the first signal is too large for one drive.
  for bad_drive in [none, some(rng.below(drives))] {
    if bad_drive is some(drive) {
      mapper.outputs.set(mapper.outputs.find("g", "0"), drive, 256)
    }

    var sent = copy before
    misfits = mapper.pack(edit sent)
    if misfits != Int(bad_drive is not none) or mapper.outputs.too_large().size != misfits {
      panic("the values that are too large were miscounted")
    }

    for bit in 0..sent.size * 8 {
      (drive, position) = (bit / frame.bits, bit % frame.bits)
      expected = if drive < drives and signal_at[position] is some(i) {
        signal = frame.signals[i]
        is_safe = drive % 3 == 2 or ((i == 0 or is_protected) and bad_drive == drive)
        if is_safe and group.outputs.signals[i].follows is none {
          (signal.safe >> (position - signal.position)) & 1 == 1
        } else {
          is_set(received, bit)
        }
      } else {
        is_set(before, bit)
      }

      if is_set(sent, bit) != expected { panic("a bit was sent wrongly") }
    }
  }
}

fn is_set(block: [u8], bit: Int) -> Bool { (block[bit / 8] >> (bit % 8)) & 1 == 1 }

// Sets or forces every output before the first block. Only each drive's last output follows.
fn hold_all(group_count: Int, drives: Int, signal_count: Int) {
  var outputs = frame_of_bytes(signal_count)
  outputs.signals[signal_count - 1].follows = "0"
  groups = List.filled_by(group_count, i => Group {
    name: "{i}",
    drives,
    inputs: frame_of_bytes(1),
    outputs,
  })

  var mapper = signalmap.compile(groups)
  for g, group in groups {
    for signal in outputs.signals {
      output = mapper.outputs.find(group.name, signal.name)
      mapper.outputs.force(output, g * drives, 15)
      for at in 1..drives { mapper.outputs.set(output, g * drives + at, 15) }
    }
  }

  size = mapper.outputs.block_size()
  expect_sent(edit mapper, List.filled(size, u8(9)))
  mapper.unpack(List.filled(mapper.inputs.block_size(), u8(100)))
  expect_sent(edit mapper, List.filled(size, u8(15)))
}

// Each signal is a byte whose safe value is 9, and is named by its index.
fn frame_of_bytes(count: Int) -> Frame {
  signals = List.filled_by(count, i => Signal {
    name: "{i}",
    position: 8 * i,
    width: 8,
    sign: :unsigned,
    safe: 9,
  })

  Frame { bits: 8 * count, signals }
}

// Trips every drive by a fault and then by lost blocks, and resets them all each time.
fn trip_all(group_count: Int, drives: Int) {
  error = Signal { name: "error", position: 0, width: 8, sign: :unsigned, safe: 0 }
  shown = Signal { ..error, name: "shown", follows: "error" }
  groups = List.filled_by(group_count, i => Group {
    name: "{i}",
    drives,
    inputs: Frame { bits: 8, signals: [error] },
    outputs: Frame { bits: 8, signals: [shown] },
    fault_input: "error",
    tolerated_misses: 1,
  })

  var mapper = signalmap.compile(groups)
  received = List.filled_by(group_count * drives, drive => u8(1 + drive % 255))
  mapper.unpack(received)
  for cause in [signalmap.TripCause.fault, :lost_blocks] {
    for group in groups {
      mapper.outputs.set_all(mapper.outputs.find(group.name, "shown"), List.filled(drives, 0))
    }

    expect_sent(edit mapper, received)
    for drive in 0..received.size {
      if mapper.outputs.trip_cause(drive) != cause { panic("a drive didn't trip") }
      mapper.outputs.reset(drive)
    }

    if cause is :lost_blocks { mapper.unpack(received) }
    expect_sent(edit mapper, received)
    if mapper.outputs.trip_count() != 0 { panic("a drive tripped again") }
  }

  // Each fault returns twice, so it trips its drive and then waits.
  for _ in 0..2 {
    mapper.unpack(List.filled(received.size, u8(0)))
    mapper.unpack(received)
  }

  for still_tripped in [received.size, 0] {
    for drive in 0..received.size { mapper.outputs.reset(drive) }
    if mapper.outputs.trip_count() != still_tripped { panic("the waiting faults were miscounted") }
  }
}

// Forces every output, then overfills every force, and then releases them all.
fn force_all(group_count: Int, drives: Int, signal_count: Int) {
  frame = frame_of_bytes(signal_count)
  var mapper = signalmap.compile(List.filled_by(group_count, i => Group {
    name: "{i}",
    drives,
    outputs: frame,
  }))

  // The output and the drive that each byte of the block belongs to.
  fields = List.filled_by(mapper.outputs.block_size(), at => {
    drive = at / signal_count
    (mapper.outputs.find("{drive / drives}", "{at % signal_count}"), drive)
  })

  for at, (output, drive) in fields {
    mapper.outputs.force(output, drive, at % 251)
    mapper.outputs.set(output, drive, 255)
  }

  expect_sent(edit mapper, List.filled_by(fields.size, at => u8(at % 251)))

  for (output, drive) in fields { mapper.outputs.force(output, drive, 256) }
  if mapper.outputs.force_count() != fields.size or mapper.outputs.too_large().size != fields.size {
    panic("the forces were miscounted")
  }

  expect_sent(edit mapper, List.filled(fields.size, u8(9)), reported: fields.size)

  for (output, drive) in fields { mapper.outputs.release(output, drive) }
  if mapper.outputs.force_count() != 0 { panic("a force outlasted its release") }
  expect_sent(edit mapper, List.filled(fields.size, u8(255)))
}

fn expect_sent(edit mapper: signalmap.Mapper, expected: [u8], reported: Int = 0) {
  var sent = List.filled(expected.size, u8(0))
  if mapper.pack(edit sent) != reported or sent != expected { panic("a block was sent wrongly") }
}

fn main() {
  for is_protected in [false, true] {
    echo(drives: 100_003, signal_count: 12, gap: 1, is_protected)
    echo(drives: 1_000_003, signal_count: 1, gap: 0, is_protected)
    echo(drives: 3, signal_count: 100_000, gap: 1, is_protected)
    echo(drives: 1, signal_count: 100_000, gap: 1, is_protected)

    // These take each path of the vector code, for processors.sh.
    for drives in 1..=70 {
      for signal_count in [1, 2, 5, 30] {
        echo(drives, signal_count, gap: drives % 3, is_protected)
      }
    }
  }

  hold_all(group_count: 1, drives: 1_000_003, signal_count: 2)
  hold_all(group_count: 100_000, drives: 1, signal_count: 2)
  hold_all(group_count: 1, drives: 3, signal_count: 100_000)
  for drives in 1..=70 { hold_all(group_count: 3, drives, signal_count: 11) }

  trip_all(group_count: 1, drives: 1_000_003)
  trip_all(group_count: 100_000, drives: 1)
  for drives in 1..=70 { trip_all(group_count: 3, drives) }

  force_all(group_count: 1, drives: 1_000_003, signal_count: 1)
  force_all(group_count: 100_000, drives: 1, signal_count: 1)
  force_all(group_count: 1, drives: 3, signal_count: 100_000)
  for drives in 1..=70 { force_all(group_count: 3, drives, signal_count: 11) }
}
