# signalmap
A factory's motion controller exchanges a packed block of bits with its drives on every cycle. This
package moves signals between that block and the controller's own aligned values, and sends a drive
safe values when something has gone wrong. You list each signal's position, width, sign and safe
value. The package compiles that *wiring list* into a few masked shifts, which it applies to eight
identical drives at a time with SIMD.

Add it with `stet add PATH plant/signalmap`, where PATH is this folder. Your first `stet release`
takes about a minute, since it proves the package's claims that your program relies on. Each
example on this page is a whole program, so save it as src/main.stet and start it with `stet run`.

```stet
import plant/signalmap { Frame, Group, Signal }

fn main() {
  speed = Signal { name: "speed", position: 0, width: 12, sign: :signed, safe: 0 }
  brake = Signal { name: "brake", position: 12, width: 1, sign: :unsigned, safe: 1 }
  axes = Group {
    name: "axes",
    drives: 3,
    inputs: Frame { bits: 12, signals: [speed] },
    outputs: Frame { bits: 16, signals: [speed, brake] },
  }

  // Do this once.
  var mapper = signalmap.compile([axes])
  actual = mapper.inputs.find("axes", "speed")
  wanted = mapper.outputs.find("axes", "speed")
  braking = mapper.outputs.find("axes", "brake")
  var to_send = List.filled(mapper.outputs.block_size(), u8(0))

  // Do this on every cycle. These bytes have the speeds -2, 2000 and 7.
  mapper.inputs.unpack([0xfe, 0x0f, 0x7d, 0x07, 0x00])
  for drive in 0..3 {
    mapper.outputs.set(wanted, drive, 2 * mapper.inputs.get(actual, drive))
    mapper.outputs.set(braking, drive, 0)
  }

  mapper.outputs.set_faulty(2, true)
  if mapper.outputs.pack(edit to_send) > 0 {
    // 4000 doesn't fit speed of drive 1, in axes
    for report in mapper.outputs.too_large() { Console.print("{report}") }
  }

  Console.print("{to_send.map(byte => Int(byte))}")  // [252, 15, 0, 0, 0, 16]
}
```

For a longer example, with two kinds of drive, run `stet run demo/main.stet` in this folder.

## The wiring list
A `Group` is a run of identical drives. In each direction, the block has the first group's frames,
then the second's, and so on, with no padding, so a frame needn't be a whole number of bytes. Drives
are numbered from 0 through all the groups.

To skip bits that belong to something else, use a group with one drive and no signals. That drive
takes a number like any other. A group with no drives takes up no bits, whatever its frames say.

A signal's position counts from the start of its frame, and bit 0 is the lowest bit of the first
byte. Its lowest bit comes first, so there are no big-endian signals.

`compile` accepts any list that follows these rules. Otherwise it fails with a `WiringError` that
names the mistake.
- A signal is from 1 to 64 bits wide, lies inside its frame, and has a safe value that fits it.
- No two outputs share a bit, though inputs may.
- No two groups have the same name, and nor do two signals of one frame. An input and an output may.
- No number of drives, size of a frame or number of tolerated misses is negative.
- There are at most 2^48 drives in all, and no frame or block has over 2^48 bits.
- A group's `fault_input` and an output's `follows`, which are explained below, name inputs of the
  same group. The output can hold every value of the input that it follows. An input follows
  nothing.

## What a drive is sent
Each output is normally sent the value that the controller last *set*, or its safe value if none has
been. An engineer can also *force* an output, which overrides what's set until it's *released*.

A value is *too large* if it's outside its field's range at either end, as a negative one is for an
unsigned field. It's never cut short. It's reported, and the output's safe value is sent instead.

A drive is sent only safe values, whatever is set or forced, in three cases.
- It's *marked* as faulty by the controller, until the controller clears the mark.
- It's *tripped* by the package, until the controller *resets* it. The wiring list can ask for a
  trip when a drive reports a fault, when blocks are lost, or when a value is too large.
- It's *held* until the first block arrives. That applies only to a drive with an output that
  *follows* an input, which means that it takes its safe value from that input.

## A cycle
On each cycle, a controller unpacks the block that arrived, reads its inputs, sets its outputs and
packs the block to send. These calls are on a mapper, or on its `inputs` or `outputs`.

| Call | What it does |
|-|-|
| `inputs.unpack(block)` | Updates all the aligned values |
| `inputs.get(input, drive)`, `outputs.set(output, drive, value)` | Reads or writes one value |
| `inputs.get_all(input, edit values)`, `outputs.set_all(output, values)` | The same for all of a group's drives, and faster |
| `inputs.get_wide`, `outputs.set_wide` | The same with an i128, for unsigned 64-bit signals |
| `inputs.aligned()`, `inputs.slot(input)` | Lets you read values in place, as aligned integers of 8 to 64 bits |
| `outputs.set_faulty(drive, is_faulty)` | Sends a drive its safe values for as long as it's marked |
| `outputs.pack(edit block)` | Writes the outputs, keeps all other bits, and returns how many were too large |
| `outputs.too_large()` | Lists the values and forces that are too large now, so call it before you set them again |
| `mapper.unpack(block)`, `mapper.pack(edit block)` | The same as `inputs.unpack` and `outputs.pack`, and they also follow and trip |
| `outputs.trip_count()` | Says how many drives are tripped |
| `outputs.is_tripped(drive)`, `outputs.trip_cause(drive)` | Says whether one is, and why: `:fault`, `:lost_blocks`, `:too_large` or none |
| `outputs.reset(drive)` | Drops a tripped drive's values and forces, and ends its trip unless a fault is waiting |
| `outputs.force(output, drive, value)`, `outputs.release(output, drive)` | Sends a value in place of whatever is set, or stops doing so |
| `outputs.force_count()` | Says how many forces there are, counting one for each output of each drive |
| `outputs.is_forced(output, drive)`, `outputs.forced_value(output, drive)` | Says whether one is forced, and to what: an i128, or none |

Every signal starts at its safe value, and an output keeps its value until it's set again, or its
drive is reset after a trip. `unpack` and `pack` fail on a block that's too short, and leave alone
any extra bytes of one that's too long. Naming a drive that doesn't have the signal panics.

An `Input` or `Output` belongs to the wiring list that it was found in, and using it with a mapper
of any other list panics. So after compiling a changed list, find each signal again.

## Following and tripping
A fixed safe value is wrong for a target position, since it tells the axis to jump there. So an
output may follow an input, and a group may trip its drives, which are then sent only safe values
until they're reset. Each option is off unless you ask for it.

```stet
import plant/signalmap { Frame, Group, Signal }

fn main() {
  error = Signal { name: "error", position: 0, width: 8, sign: :unsigned, safe: 0 }
  actual = Signal { name: "actual", position: 8, width: 8, sign: :signed, safe: 0 }
  control = Signal { ..error, name: "control", safe: 6 }
  target = Signal { ..actual, name: "target", follows: "actual" }
  axes = Group {
    name: "axes",
    drives: 2,
    inputs: Frame { bits: 16, signals: [error, actual] },
    outputs: Frame { bits: 16, signals: [control, target] },
    fault_input: "error",
    tolerated_misses: 2,
    trips_on_too_large: true,
  }

  var mapper = signalmap.compile([axes])
  var to_send = List.filled(mapper.outputs.block_size(), u8(0))
  mapper.outputs.set_all(mapper.outputs.find("axes", "control"), [15, 15])
  mapper.outputs.set_all(mapper.outputs.find("axes", "target"), [110, 60])

  // The axes stand at 100 and 50. Drive 1 has error 9, so it's disabled and kept where it is.
  mapper.unpack([0, 100, 9, 50])
  _ = mapper.pack(edit to_send)
  Console.print("{to_send.map(byte => Int(byte))}")  // [15, 110, 6, 50]

  // After a reset it can be sent an acknowledgement, and its old target is gone.
  if mapper.outputs.trip_cause(1) == :fault { mapper.outputs.reset(1) }
  mapper.outputs.set(mapper.outputs.find("axes", "control"), 1, 128)
  mapper.unpack([0, 105, 9, 49])
  _ = mapper.pack(edit to_send)
  Console.print("{to_send.map(byte => Int(byte))}")  // [15, 110, 128, 49]
}
```

**A list with any of these options needs `mapper.unpack` and `mapper.pack`.** For such a list,
`inputs.unpack` and `outputs.pack` panic, since neither half can protect a drive by itself. Either
half's `needs_mapper()` says whether that applies. The mapper's own calls serve every list.

| Option | What it does |
|-|-|
| An output's `follows` | Its safe value is that input of the same drive, in the last block unpacked. Until there is one, it's the listed safe value. The output has to hold every value that the input can take |
| A group's `fault_input` | A drive trips when that input is nonzero and differs from the block before, or is nonzero in the first block. A fault that stays on doesn't trip it again |
| A group's `tolerated_misses` | A miss is a `pack` with no `unpack` since the previous `pack`, or since compiling. Each miss in a row beyond this number trips all the group's drives |
| A group's `trips_on_too_large` | A `pack` that finds an output too large trips its drive. The value is still counted and reported |

**Until the first block is unpacked, a drive that has a following output is held.** It's sent the
listed safe value of each of its outputs, whatever is set or forced. That's neither a trip nor a
mark, and needs no reset. Its values and forces are kept, and are sent once a block has arrived.
Misses, reports and trips go on meanwhile, and drives with no following output aren't held.

A safe value is sent to a marked or tripped drive, in place of a value that's too large, and for an
output that's neither set nor forced. The `pack` that trips a drive already sends it only safe
values. A drive keeps its first cause until it's reset, and if one `pack` finds two, that's lost
blocks. A call that fails on a short block counts as neither an `unpack` nor a `pack`.

A reset drops every value that was set for the drive, so set them again afterward, including any
that you otherwise set only once, such as a mode. Read `too_large()` first, since the drive's
reports go too. Resetting a drive that isn't tripped does nothing. Marks are separate: a marked
drive can trip, a reset leaves the mark, and clearing a mark resumes the values that were last set,
unless the drive is tripped.

**A reset never hides a fault.** One that would have tripped a drive, had it not been tripped
already, waits until the drive is reset or a block has its fault input at zero. A reset with a fault
waiting drops the values and forces as usual, but leaves the drive tripped, with `:fault` as its
cause. So ask `trip_cause` again after a reset. Several waiting faults count as one, so a further
reset ends the trip, and a fault that merely stays on can still be acknowledged.

## Forcing an output
During commissioning, you can override any output of one drive by hand while the controller keeps
running. It needs no change to the wiring list.

```stet
import plant/signalmap { Frame, Group, Signal }

fn main() {
  brake = Signal { name: "brake", position: 0, width: 1, sign: :unsigned, safe: 1 }
  hoist = Group { name: "hoist", drives: 1, outputs: Frame { bits: 8, signals: [brake] } }
  var mapper = signalmap.compile([hoist]), to_send = [u8(0)]
  braking = mapper.outputs.find("hoist", "brake")

  // The force is sent, whatever the controller sets.
  mapper.outputs.force(braking, 0, 0)
  mapper.outputs.set(braking, 0, 1)
  _ = mapper.pack(edit to_send)
  Console.print("{Int(to_send[0])}")  // 0

  // Now it's sent the last value that was set.
  mapper.outputs.release(braking, 0)
  _ = mapper.pack(edit to_send)
  Console.print("{Int(to_send[0])}")  // 1
}
```

Forcing again replaces the value, and releasing an output that isn't forced does nothing.

**A force never overrides a drive's protection.**
- A marked or tripped drive is sent only safe values, though its forces are kept and counted.
  Clearing a mark resumes them, but resetting a tripped drive releases them.
- A drive that's held for the first block is sent its forces only once that has arrived.
- A force that's too large is reported, its safe value is sent, and it trips its drive if the group
  has `trips_on_too_large`. Its report has `is_force` true, and its text begins with "forced value".
- If the controller sets a value that's too large under a force, that's still reported, and trips in
  the same way. Unless the drive trips, it goes on being sent the force.

**Keep a drive off by a mark, and not by a force,** since only the mark outlasts a reset.

## Limits to know about
- Clearing a mark resumes the old target at once, wherever the axis has drifted meanwhile. Set a new
  target first if it may have moved.
- A following output trusts the last position that was unpacked. It does so even if that's stale
  because blocks have been lost, or came in a block in which the drive reported a fault.
- A block may be longer than the list needs. So a list that leaves out a drive reads the wrong bits
  for the drives after it, with no warning.
- A group that only skips bits has a drive number, which can be marked, to no effect. Take the
  numbers of real drives from `outputs.drives(output)`.
- Read a list from JSON by `json.decode_strict`. With `json.decode`, a misspelled option is silently
  off.
- Packing one-bit frames can be slower than copying one bit at a time. On an AMD EPYC, 1,024 of them
  took 2.9 µs, or 6.0 µs with only AVX2, against 2.3 µs for the plain copy.
- An x86 processor without AVX2 is several times slower than the tables below say. On that EPYC, the
  code for one took 5.8 µs for a cycle that otherwise took 0.65 µs.

## Speed
These are the best of many runs on one core of a shared Xeon server with AVX-512, where a typical
run took up to twice as long. bench/line.stet is a production line of 127 drives in five groups,
whose controller reads 1,207 inputs, sets 856 outputs and marks every drive's fault on each cycle.
Its mapper holds about 73 KB, of which 20 KB is room for forces.

| The controller takes | The servos' options | Whole cycle | With only AVX2 |
|-|-|-:|-:|
| One value at a time | None | 1.8 µs | 2.7 µs |
| | All | 2.2 µs | 3.1 µs |
| A signal for a whole group at once | None | 0.75 µs | 1.7 µs |
| | All | 1.1 µs | 2.1 µs |

With all the options, each of the 64 servos follows its position and trips for all three causes.
One of them keeps faulting, and is reset on every hundredth cycle.

In bench/main.stet each drive has 12 signals in 128 bits, each way, and a whole cycle unpacks,
copies every value by `get_all` and `set_all`, and packs.

| Drives | Unpack | Pack | Whole cycle | Unpack, a bit at a time |
|-:|-:|-:|-:|-:|
| 8 | 53 ns | 65 ns | 0.24 µs | 2.3 µs |
| 64 | 0.15 µs | 0.19 µs | 0.53 µs | 18 µs |
| 1,000 | 3.4 µs | 3.3 µs | 10 µs | 290 µs |

To time your own machine, run `stet build bench/line.stet -o tmp/line && tmp/line single 1000000`,
and again with `grouped`. Add `protected` at the end to turn the servos' options on. For the second
table, run `stet build bench/main.stet -o tmp/bench && tmp/bench`.

`unpack` and `pack` do the work for every signal, so `get` and `set` are little more than a load and
a store. They're somewhat slower on frames of over 256 bits. The top of src/plan.stet explains how
the shifts are chosen.

Leave time in a cycle for outputs that are too large. On the production line, `pack` takes about 3
times as long with one of them, and 8 times with all. An unsigned 64-bit output of 2^63 or more
slows it in the same way, though it fits. `too_large()` looks at every output, so call it only when
`pack` has counted some. A group that trips on such values checks them twice, so allow more for it.

With nothing forced, `pack` only tests the count of forces. On the production line, one force adds
about 40 ns, and forcing all 856 outputs adds 3.6 µs.

## What's proved and what's tested
These are proved for every wiring list, block and value. They're stated in terms of the wiring list
and single bits of the block, so they hold whether or not a group is handled with SIMD.

**Compiling**
- `compile` accepts exactly the lists that follow the rules under "The wiring list".
- No two outputs claim the same bit of the block, whichever drives and groups they belong to.
- `block_size()` is the fewest bytes that hold all the frames.
- `find` succeeds for just the names in the list, and gives the signal that has that name.
- Every signal starts at its safe value, and nothing starts as faulty, tripped or forced.
- No two of a word's masked shifts have the same distance.

**Inputs**
- After `unpack`, each form of `get` returns what copying the signal one bit at a time would give.
- A signal's slot in `aligned()` is aligned, and always holds the whole value that `get` returns.

**Outputs**
- `pack` puts in each field its force, or else the value that was last set. If there's neither, or
  it's too large, or the drive is marked, tripped or held, it puts in the safe value.
- `pack` changes no other bit of the block. Neither it nor `unpack` changes a mark, a force, or a
  value that was set.
- `pack` returns how many values and forces are too large. `too_large()` has that many reports,
  which cover all of those and nothing else. Each one's `is_force` rightly says which kind it is.
- Each form of `set` changes only the values that it names, and `set_faulty` only that drive's mark.

**Following and tripping**
- After `mapper.unpack`, a following output's safe value is its drive's input in that block. So an
  axis is sent either its whole target, set or forced, or the position that it last reported.
- Until a block is unpacked, a drive that has a following output is sent only its listed safe
  values, whatever calls are made. No other drive is ever held, and none is after an `unpack`.
- `unpack` and `pack` trip exactly the drives that the table above says, for those causes, and
  `trip_count()` is how many are tripped.
- Until it's reset, a tripped drive keeps its cause and is sent only safe values, whatever other
  calls are made. A marked drive is likewise sent only safe values until its mark is cleared.
- After a tripped drive's reset, each of its outputs is sent its safe value until it's set or forced
  again. A reset changes no other drive and no mark, and nothing at all if the drive isn't tripped.
- A drive is sent only safe values while it shows a fault that hasn't yet tripped it, whatever calls
  are made. A reset leaves a drive tripped just when it shows such a fault, which becomes its cause.
- A healthy drive is sent what was set or forced, whatever happens to the other drives. It's healthy
  if it isn't marked or tripped, this cycle's block arrived with no fault for it, and all its values
  and forces fit.

**Forcing**
- `force` and `release` change only the force that they name, and no value that was set. A force
  changes neither what another drive is sent, nor whether it trips.
- A force lasts, whatever is set, until it's replaced or released, or its drive is reset after a
  trip.
- `is_forced`, `forced_value` and `force_count()` report exactly the forces that are in place. That
  includes one that isn't being sent, because it's too large or its drive is marked, tripped or
  held.

**A cycle doesn't stop**
- `unpack` and `pack` fail exactly when the block is shorter than `block_size()`, and then change
  nothing.
- `compile`, `unpack`, `pack` and `reset` always end. They never panic, unless they're misused in
  one of the ways below. Nor does any form of `get` or `set`, `set_faulty`, `force`, `release`,
  `too_large()`, or asking about trips or forces.
- Of all those, only `compile` and `too_large()` allocate memory.

The proofs stop at the source code, and don't cover running out of memory. A valid list with more
drives than memory can hold ends the program in `compile`, with no `WiringError`.

The claims are on the public functions and in proved.stet. Their terms, such as `is_valid`,
`start_of` and `has_value`, are at the end of src/wiring.stet, and those about outputs are in
src/outputs/terms.stet. src/proofs/ has their reasons, along with the rule about distances and the
count of values that are too large. Check them with a plain `stet prove`, since proving one file
takes the other files' claims as given.

These misuses are checked at run time, and panic:
- Naming a drive that doesn't exist or doesn't have the signal.
- Giving `get_all` or `set_all` the wrong number of values.
- Reading an unsigned 64-bit signal by `get` or `get_all`.
- Calling `inputs.unpack` or `outputs.pack` for a list that follows or trips.
- Using an `Input` or `Output` from a different wiring list, or unpacking or packing with a `Mapper`
  whose `inputs` and `outputs` come from different lists. Lists are told apart by a 64-bit hash, so
  this is tested and not proved. It catches an accident, but not a list that's built to collide.

These are only tested:
- Which mistake a `WiringError` names, the sizes in a `ShortBlock`, and the order of `too_large()`.
- The text of each failure and report.
- How signals are split among words and slots, and so what `shift_count()` comes to.
- The machine code. test/processors.sh checks every bit that the built package sends, for groups of
  1 to 70 drives, a million drives and 100,000 signals, with options, with forces and with neither.
  It does that for the best vectors that the processor has, and again without AVX-512. Nothing runs
  a build for ARM, or for x86 without AVX2.
- That a program in another project can be released. Scripts in test/ release this page's three
  examples, and a program that makes every call. slow/release_each_call.sh tries each call alone.

The tests also compare unpacking and packing with a separate version that copies one bit at a time,
on random machines, on the production line, and at every width and every bit of a byte.
They compare following, tripping and forcing with a plain model too, on random calls in any order.

## Working on the package
`stet test` runs the quick tests. A change also has to pass `stet prove --thorough`, and then
`stet test --thorough --scripts`, which takes a few minutes. NOTES.md has the rules that every
change has to keep, and some finer points of behavior.

| Where | What it holds |
|-|-|
| signalmap.stet | `compile`, and the types that callers can use |
| proved.stet | The claims that take several calls to state |
| src/ | The code, with the tests of its inner parts beside it. src/outputs/ has a file for each job on the outputs |
| src/proofs/ | The lemmas that people wrote, in files named for the code that they're about |
| proofs/found/ | What `stet prove` saved from its long searches. Commit these files, and don't edit them |
| tests/ | The tests of the public calls, by subject. tests/helpers/ has their machines and the bit-by-bit version |
| test/ | The checks of built and released programs, which only `--scripts` runs |
| caller/ | A user's program that makes every call, and the script that releases a program from another project |
| slow/ | A script that's too slow for every change. Run it by hand after changing a public call or its claims |
| bench/, demo/ | The benchmarks and the longer example |
