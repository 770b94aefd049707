// Rules that take several calls to state. This file is only here for its proofs, so nothing runs
// it, and the package's users can't import it.

import ./signalmap { Input, Inputs, Output, Outputs, Signal }
import ./src/bits { bit_at }
import ./src/wiring { can_hold, first_drive, has_value, start_of }

// No form of `get` panics for a signal that was found, and a drive that has it.
pub fn get_one(inputs: Inputs, input: Input, drive: Int) -> Int {
  proved require inputs.has_drive(input, drive), fits_int(input.signal())
  claim never panics

  inputs.get(input, drive)
}

pub fn get_any_width(inputs: Inputs, input: Input, drive: Int) -> i128 {
  proved require inputs.has_drive(input, drive)
  claim never panics

  inputs.get_wide(input, drive)
}

// The group may have any number of drives, even none.
pub fn get_group(inputs: Inputs, input: Input, edit values: [Int]) {
  proved require inputs.has(input), fits_int(input.signal())
  proved require values.size == inputs.groups()[input.group()].drives
  claim never panics

  inputs.get_all(input, edit values)
}

spec fn fits_int(signal: Signal) -> Bool { signal.sign is :signed or signal.width < 64 }

// Nor does any form of `set`, whatever the value.
pub fn set_one(edit outputs: Outputs, output: Output, drive: Int, value: i128) {
  proved require outputs.has_drive(output, drive)
  claim never panics

  outputs.set(output, drive, Int.wrap(value))
  outputs.set_wide(output, drive, value)
}

pub fn set_group(edit outputs: Outputs, output: Output, values: [Int]) {
  proved require outputs.has(output), values.size == outputs.groups()[outputs.group(output)].drives
  claim never panics

  outputs.set_all(output, values)
}

// Nor does marking any drive of the wiring list, even one that has no outputs.
pub fn mark(edit outputs: Outputs, drive: Int, is_faulty: Bool) {
  proved require 0 <= drive < first_drive(outputs.groups(), outputs.groups().size)
  claim never panics

  outputs.set_faulty(drive, is_faulty)
}

pub type Step =
  | set(Output, Int, i128)
  | set_all(Output, List<Int>)
  | mark(Int, Bool)
  | pack(List<u8>)

// Once a drive is marked, nothing but clearing its own mark can get it a value that isn't safe.
pub fn mark_and_carry_on(edit outputs: Outputs, faulty: Int, steps: [Step], edit block: [u8]) {
  proved require not outputs.needs_mapper()
  claim every output: Output {
    if succeeds and outputs.has_drive(output, faulty) {
      has_value(
        block,
        start_of(outputs.groups(), :output, outputs.group(output), outputs.signal(output), faulty),
        outputs.signal(output),
        outputs.signal(output).safe,
      )
    }
  }

  if not 0 <= faulty < outputs.drive_count() { panic("there's no such drive") }
  outputs.set_faulty(faulty, true)
  for step in steps {
    invariant faulty < outputs.drive_count() and outputs.is_faulty(faulty)
    invariant not outputs.needs_mapper()

    match step {
      :set(output, drive, value) => outputs.set_wide(output, drive, value)
      :set_all(output, values) => if values.size == outputs.drives(output).count {
        outputs.set_all(output, values)
      }
      :mark(drive, is_faulty) => if 0 <= drive < outputs.drive_count() and drive != faulty {
        outputs.set_faulty(drive, is_faulty)
      }
      :pack(bytes) => {
        var other = copy bytes
        _ = outputs.pack(edit other)
      }
    }
  }

  _ = outputs.pack(edit block)
}

// A command to a healthy drive either arrives whole, or is replaced by the safe value and counted.
// It's never cut short, and never dropped in silence.
pub fn send(
  edit outputs: Outputs,
  output: Output,
  drive: Int,
  value: i128,
  edit block: [u8],
) -> List<signalmap.TooLarge> {
  proved require outputs.has_drive(output, drive),
    0 <= drive < outputs.drive_count(),
    not outputs.is_faulty(drive),
    not outputs.needs_mapper()
  spec signal = (old outputs).signal(output)
  spec start = start_of((old outputs).groups(), :output, (old outputs).group(output), signal, drive)
  claim if succeeds {
    has_value(block, start, signal, value)
      or (has_value(block, start, signal, signal.safe) and any report in result {
        report.name == signal.name and report.drive == drive and report.value == value
      })
  }

  outputs.set_wide(output, drive, value)
  _ = outputs.pack(edit block)
  outputs.too_large()
}

// A field's bits stand for just one value, which is the one that adding them up one at a time
// gives.
pub proof fn value_is_sum_of_bits(block: [u8], start: Int, signal: Signal, value: Int) {
  require has_value(block, start, signal, value)

  spec is_negative = signal.sign is :signed and bit_at(block, start + signal.width - 1)
  claim value
    == sum_of_bits(block, start, signal.width) - if is_negative { 1 << signal.width } else { 0 }

  word = u64.wrap(value)
  sums_low_bits(block, start, word, signal.width)
  prove value
      == low_part(word, signal.width)
        - if signal.sign is :signed and has_bit(word, signal.width - 1) {
          1 << signal.width
        } else {
          0
        } by {
    cases signal.sign, signal.width
  }
}

spec fn sum_of_bits(block: [u8], start: Int, count: Int) -> Int {
  if count <= 0 { return 0 }
  sum_of_bits(block, start, count - 1)
    + if bit_at(block, start + count - 1) { 1 << (count - 1) } else { 0 }
}

spec fn low_part(word: u64, count: Int) -> Int {
  require count >= 0

  Int(word) % (1 << count)
}

proof fn sums_low_bits(block: [u8], start: Int, word: u64, count: Int) {
  require 0 <= count <= 64, every k in 0..count { bit_at(block, start + k) == has_bit(word, k) }
  claim sum_of_bits(block, start, count) == low_part(word, count)

  if count > 0 {
    sums_low_bits(block, start, word, count - 1)
    prove low_part(word, count)
      == low_part(word, count - 1) + if has_bit(word, count - 1) { 1 << (count - 1) } else { 0 }
  }
}
