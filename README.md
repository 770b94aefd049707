# signalmap
Moves signals between drives' tightly packed frames and a motion controller's aligned values. You
list each signal's position, width, sign and safe value, and the package compiles that list into a
few masked shifts, which it applies to eight identical drives at a time with SIMD.

Add it with `stet add PATH plant/signalmap`, where PATH is this folder.

```stet
import plant/signalmap { Frame, Group, Signal }

fn main() {
  speed = Signal { name: "speed", position: 0, width: 12, sign: :signed, safe: 0 }
  brake = Signal { name: "brake", position: 12, width: 1, sign: :unsigned, safe: 1 }
  axes = Group {
    name: "axes",
    drives: 3,
    inputs: Frame { bits: 12, signals: [speed] },
    outputs: Frame { bits: 16, signals: [speed, brake] },
  }

  // Do this once.
  var mapper = signalmap.compile([axes])
  actual = mapper.inputs.find("axes", "speed")
  wanted = mapper.outputs.find("axes", "speed")
  braking = mapper.outputs.find("axes", "brake")
  var to_send = List.filled(mapper.outputs.block_size(), u8(0))

  // Do this on every cycle. These bytes have the speeds -2, 2000 and 7.
  mapper.inputs.unpack([0xfe, 0x0f, 0x7d, 0x07, 0x00])
  for drive in 0..3 {
    mapper.outputs.set(wanted, drive, 2 * mapper.inputs.get(actual, drive))
    mapper.outputs.set(braking, drive, 0)
  }

  mapper.outputs.set_faulty(2, true)
  if mapper.outputs.pack(edit to_send) > 0 {
    // 4000 doesn't fit speed of drive 1, in axes
    for report in mapper.outputs.too_large() { Console.print("{report}") }
  }

  Console.print("{to_send.map(byte => Int(byte))}")  // [252, 15, 0, 0, 0, 16]
}
```

demo/main.stet is a longer example, with two kinds of drive.

## The wiring list
A `Group` is a run of identical drives. In each direction, the block has the first group's frames,
then the second's, and so on, with no padding, so a frame needn't be a whole number of bytes. A
group with no signals stands for bits that belong to something else. Drives are numbered from 0
through all the groups.

A signal is from 1 to 64 bits wide, and its position counts from the start of its frame. Bit 0 is
the lowest bit of the first byte. Inputs may share bits, and outputs may not. If the list has a
mistake, `compile` fails with a `WiringError` that names it.

## A cycle
| Call | What it does |
|-|-|
| `inputs.unpack(block)` | Updates all the aligned values |
| `inputs.get(input, drive)`, `outputs.set(output, drive, value)` | Reads or writes one value |
| `inputs.get_all(input, edit values)`, `outputs.set_all(output, values)` | The same for all of a group's drives, and faster |
| `inputs.get_wide`, `outputs.set_wide` | The same with an i128, for unsigned 64-bit signals |
| `inputs.aligned()`, `inputs.slot(input)` | Lets you read values in place, as aligned integers of 8 to 64 bits |
| `outputs.set_faulty(drive, is_faulty)` | Sends a drive its safe values for as long as it's marked |
| `outputs.pack(edit block)` | Writes the outputs, keeps all other bits, and returns how many were too large |
| `outputs.too_large()` | Lists the values that were replaced by safe ones |

Every signal starts at its safe value, and an output keeps its value until it's set again. `unpack`
and `pack` fail on a block that's too short. Naming a drive that doesn't have the signal panics.

An `Input` or `Output` belongs to the wiring list that it was found in, and using it with a mapper
of any other list panics. So after compiling a changed list, find each signal again.

## Speed
These are the best of many runs on one core of a shared Xeon server with AVX-512, where a typical
run took up to twice as long. bench/line.stet is a production line of 127 drives in five groups,
whose controller reads 1,207 inputs, sets 856 outputs and marks every drive's fault on each cycle.
Its mapper holds 47 KB.

| The controller takes | Whole cycle | With only AVX2 |
|-|-:|-:|
| One value at a time | 2.2 µs | 3.6 µs |
| A signal for a whole group at once | 0.9 µs | 2.5 µs |

In bench/main.stet each drive has 12 signals in 128 bits, each way, and a whole cycle unpacks,
copies every value by `get_all` and `set_all`, and packs.

| Drives | Unpack | Pack | Whole cycle | Unpack, a bit at a time |
|-:|-:|-:|-:|-:|
| 8 | 53 ns | 65 ns | 0.24 µs | 2.3 µs |
| 64 | 0.15 µs | 0.19 µs | 0.53 µs | 18 µs |
| 1,000 | 3.4 µs | 3.3 µs | 10 µs | 290 µs |

To time your own machine, run `stet build bench/line.stet -o tmp/line && tmp/line single 1000000`,
and again with `grouped`, or `stet build bench/main.stet -o tmp/bench && tmp/bench`.

`unpack` and `pack` do the work for every signal, so `get` and `set` are little more than a load and
a store. They're somewhat slower on frames of over 256 bits, and `pack` is while an output is too
large. `too_large()` looks at every output, so call it only when `pack` has counted some. The top of
src/plan.stet explains how the shifts are chosen.

## What's proved and what's tested
Proved:
- `compile` only accepts a list in which no two outputs of a frame claim the same bit, every signal
  is inside its frame, and every safe value fits its field. That it accepts every such list with
  distinct names, and keeps different drives' frames apart, is only tested.
- `unpack` and `pack` fail exactly when the block is shorter than `block_size()`, and then leave the
  aligned inputs or the block as they were. That `block_size()` is right is only tested.
- `unpack`, `pack`, `set_faulty`, and each form of `get` and `set` never allocate memory.

Tested against a version that copies one bit at a time, on random machines, on the production line,
and at every width and every bit of a byte:
- Unpacking and packing give the same values and bits, and unmapped bits keep their values.
- Faulty drives get safe values, and outputs that are too large are replaced and reported.

It's also tested that signals which move by the same distance within a 64-bit word share a shift,
and that machines of a million drives or 100,000 signals work. Indexes and arithmetic that aren't
proved safe are checked at run time.
