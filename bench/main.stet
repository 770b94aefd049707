// Times a cycle on machines of several sizes, beside a version that copies one bit at a time.

import signalmap { Frame, Group, Signal }
import extra/timing

// Lays signals end to end. A negative width stands for a signed signal.
fn frame_of(widths: [Int], padding: Int) -> Frame {
  var frame = Frame {}
  for i, width in widths {
    sign: signalmap.Sign = if width < 0 { :signed } else { :unsigned }
    frame.signals.push(Signal {
      name: "{i}",
      position: frame.bits,
      width: width.abs(),
      sign,
      safe: 0,
    })

    frame.bits += width.abs()
  }

  frame.bits += padding
  frame
}

fn unpack_bit_by_bit(frame: Frame, drives: Int, block: [u8], edit values: [Int]) {
  for i, signal in frame.signals {
    for drive in 0..drives {
      var value = 0
      for k in 0..signal.width {
        bit = drive * frame.bits + signal.position + k
        value |= Int((block[bit / 8] >> (bit % 8)) & 1) << k
      }

      is_negative = signal.sign is :signed and value >> (signal.width - 1) == 1
      values[i * drives + drive] = if is_negative { value - (1 << signal.width) } else { value }
    }
  }
}

fn time_machine(title: Str, frame: Frame, drives: Int) {
  started = Clock.monotonic()
  var mapper = signalmap.compile([Group { name: "g", drives, inputs: frame, outputs: frame }])
  Console.print(
    "{drives} {title}: {frame.bits} bits, {frame.signals.size} signals, "
      + "{mapper.inputs.shift_count()} shifts, compiled in {Clock.monotonic() - started}"
  )

  inputs = frame.signals.map(signal => mapper.inputs.find("g", signal.name))
  outputs = frame.signals.map(signal => mapper.outputs.find("g", signal.name))
  size = mapper.inputs.block_size()
  blocks = timing.inputs([37, 101].map(step => List.filled_by(size, i => u8.wrap(i * step))))
  var sent = List.filled(size, u8(0)), values = List.filled(drives * inputs.size, 0)

  report = timing.run(timing.Options { time_per_case: 200ms, rounds: 20 }, (edit bench) => {
    bench.time("unpack bit by bit", blocks, block => {
      unpack_bit_by_bit(frame, drives, block, edit values)
      values[0]
    })

    bench.time("unpack", blocks, block => {
      mapper.inputs.unpack(block)
      mapper.inputs.aligned()[0]
    })

    bench.time("pack", blocks, _ => mapper.outputs.pack(edit sent) + sent[0])

    // A whole cycle sends every value back as it came.
    bench.time("cycle, by get and set", blocks, block => {
      mapper.inputs.unpack(block)
      for i, input in inputs {
        for drive in 0..drives {
          mapper.outputs.set(outputs[i], drive, mapper.inputs.get(input, drive))
        }
      }

      mapper.outputs.pack(edit sent) + sent[0]
    })

    bench.time("cycle, by get_all and set_all", blocks, block => {
      mapper.inputs.unpack(block)
      for i, input in inputs {
        mapper.inputs.get_all(input, edit values[..drives])
        mapper.outputs.set_all(outputs[i], values[..drives])
      }

      mapper.outputs.pack(edit sent) + sent[0]
    })
  })

  Console.print(report.text())
}

fn main() {
  servo = [16, -32, -16, -24, -12, 4, -8, 1, 1, 1, 1, 12]
  for drives in [1, 8, 64, 1000] { time_machine("servos", frame_of(servo, 0), drives) }
  time_machine("servos that straddle bytes", frame_of(servo, 3), 64)
  time_machine("servos with long frames", frame_of(servo, 200), 64)
  time_machine("valves", frame_of([1, 1, 3], 0), 64)
  time_machine("servos", frame_of(servo, 0), 100_000)
  time_machine("huge terminal", frame_of(List.filled_by(100_000, i => 1 + i % 20), 0), 1)
}
