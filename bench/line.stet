// Runs a production line's controller, prints a checksum of what it read and sent, and logs the
// time of a cycle. `line single` reads and sets one drive's value at a time, and `line grouped`
// takes a signal for a whole group at once. They do the same work, and print the same checksum.
// With `protected`, the servos follow their positions and trip for all three causes.

import random
import signalmap { Input, Mapper, Output }
import ./line_wiring

const first_stepper = 64
const first_terminal = 94
const first_valve = 114
const clock = 126
const drive_count = 127

// An input that's sent back as the output of the same name.
data Echo { input: Input, output: Output }

data Servos {
  status: Input,
  flags: List<Input>,
  error: Input,
  control: Output,
  position: Echo,
  speed: Echo,
  torque: Echo,
  mode: Echo,
}

data Steppers { position: Input, alarm: Input, current: Output, speed: Echo, flags: List<Echo> }
data Valves { flags: List<Echo>, step: Echo }
data Line { servos: Servos, steppers: Steppers, terminals: List<Echo>, valves: Valves, time: Input }

fn Line.new(mapper: Mapper) -> Line {
  Line {
    servos: Servos {
      status: mapper.inputs.find("servos", "status"),
      flags: List.filled_by(4, i => mapper.inputs.find("servos", "flag {i}")),
      error: mapper.inputs.find("servos", "error"),
      control: mapper.outputs.find("servos", "control"),
      position: Echo(mapper, "servos", "position"),
      speed: Echo(mapper, "servos", "speed"),
      torque: Echo(mapper, "servos", "torque"),
      mode: Echo(mapper, "servos", "mode"),
    },
    steppers: Steppers {
      position: mapper.inputs.find("steppers", "position"),
      alarm: mapper.inputs.find("steppers", "flag 4"),
      current: mapper.outputs.find("steppers", "current"),
      speed: Echo(mapper, "steppers", "speed"),
      flags: List.filled_by(4, i => Echo(mapper, "steppers", "flag {i}")),
    },
    terminals: List.filled_by(16, i => Echo(mapper, "terminals", "flag {i}")),
    valves: Valves {
      flags: List.filled_by(2, i => Echo(mapper, "valves", "flag {i}")),
      step: Echo(mapper, "valves", "step"),
    },
    time: mapper.inputs.find("clock", "time"),
  }
}

fn Echo.new(mapper: Mapper, group: Str, name: Str) -> Echo {
  Echo { input: mapper.inputs.find(group, name), output: mapper.outputs.find(group, name) }
}

// Both controllers add up the inputs that they don't send back. The first stepper's current is
// raised by `surge`.
fn control_singly(line: Line, edit mapper: Mapper, surge: Int) -> Int {
  var total = 0
  edit inputs = mapper.inputs
  edit outputs = mapper.outputs

  servos = line.servos
  for drive in 0..first_stepper {
    for flag in servos.flags { total = total +% inputs.get(flag, drive) }
    total = total +% inputs.get(servos.error, drive)
    outputs.set(servos.control, drive, inputs.get(servos.status, drive))
    outputs.set(servos.position.output, drive, inputs.get(servos.position.input, drive))
    outputs.set(servos.speed.output, drive, inputs.get(servos.speed.input, drive))
    outputs.set(servos.torque.output, drive, inputs.get(servos.torque.input, drive))
    outputs.set(servos.mode.output, drive, inputs.get(servos.mode.input, drive))
  }

  steppers = line.steppers
  for drive in first_stepper..first_terminal {
    total = total +% inputs.get(steppers.alarm, drive)
    current = inputs.get(steppers.position, drive) & 1023
    outputs.set(
      steppers.current,
      drive,
      if drive == first_stepper { current + surge } else { current },
    )
    outputs.set(steppers.speed.output, drive, inputs.get(steppers.speed.input, drive))
    for flag in steppers.flags {
      outputs.set(flag.output, drive, inputs.get(flag.input, drive))
    }
  }

  for drive in first_terminal..first_valve {
    for flag in line.terminals {
      outputs.set(flag.output, drive, inputs.get(flag.input, drive))
    }
  }

  valves = line.valves
  for drive in first_valve..clock {
    for flag in valves.flags {
      outputs.set(flag.output, drive, inputs.get(flag.input, drive))
    }

    outputs.set(valves.step.output, drive, inputs.get(valves.step.input, drive))
  }

  total
}

fn control_by_group(line: Line, edit mapper: Mapper, surge: Int, edit values: [Int]) -> Int {
  var total = 0
  servos = line.servos
  edit of_servos = values[..first_stepper]
  for flag in servos.flags { total = total +% sum_all(mapper, flag, edit of_servos) }
  total = total +% sum_all(mapper, servos.error, edit of_servos)
  echo_all(edit mapper, Echo { input: servos.status, output: servos.control }, edit of_servos)
  echo_all(edit mapper, servos.position, edit of_servos)
  echo_all(edit mapper, servos.speed, edit of_servos)
  echo_all(edit mapper, servos.torque, edit of_servos)
  echo_all(edit mapper, servos.mode, edit of_servos)

  steppers = line.steppers
  edit of_steppers = values[..first_terminal - first_stepper]
  total = total +% sum_all(mapper, steppers.alarm, edit of_steppers)
  mapper.inputs.get_all(steppers.position, edit of_steppers)
  for edit value in of_steppers { value &= 1023 }
  of_steppers[0] += surge
  mapper.outputs.set_all(steppers.current, of_steppers)
  echo_all(edit mapper, steppers.speed, edit of_steppers)
  for flag in steppers.flags { echo_all(edit mapper, flag, edit of_steppers) }

  edit of_terminals = values[..first_valve - first_terminal]
  for flag in line.terminals { echo_all(edit mapper, flag, edit of_terminals) }

  edit of_valves = values[..clock - first_valve]
  for flag in line.valves.flags { echo_all(edit mapper, flag, edit of_valves) }
  echo_all(edit mapper, line.valves.step, edit of_valves)
  total
}

fn echo_all(edit mapper: Mapper, echo: Echo, edit values: [Int]) {
  mapper.inputs.get_all(echo.input, edit values)
  mapper.outputs.set_all(echo.output, values)
}

fn sum_all(mapper: Mapper, input: Input, edit values: [Int]) -> Int {
  mapper.inputs.get_all(input, edit values)
  var total = 0
  for value in values { total = total +% value }
  total
}

// Clears the servos' errors, apart from one servo's in the last block.
fn clear_errors(edit blocks: [List<u8>]) {
  for b, edit block in blocks {
    for servo in 0..first_stepper {
      if b < 3 or servo != 7 { block.store_le32(17 * servo + 13, 0) }
    }
  }
}

fn run(is_grouped: Bool, cycles: Int, is_protected: Bool = false) -> Int {
  groups = if is_protected { line_wiring.protected_groups() } else { line_wiring.groups() }
  var mapper = signalmap.compile(groups)
  line = Line(mapper)
  var rng = random.new(1)
  var blocks =
    List.filled_by(4, _ => List.filled_by(mapper.inputs.block_size(), _ => u8(rng.below(256))))
  if is_protected { clear_errors(edit blocks) }
  var sent = List.filled(mapper.outputs.block_size(), u8(0)), values = List.filled(first_stepper, 0)

  var checksum = 0
  for cycle in 0..cycles {
    mapper.unpack(blocks[cycle % 4])
    if cycle % 100 == 0 and mapper.outputs.trip_count() > 0 {
      checksum = checksum +% mapper.outputs.trip_count()
      for servo in 0..first_stepper { mapper.outputs.reset(servo) }
    }

    surge = if cycle % 1000 == 999 { 1024 } else { 0 }
    total = if is_grouped {
      control_by_group(line, edit mapper, surge, edit values)
    } else {
      control_singly(line, edit mapper, surge)
    }

    checksum = checksum *% 31 +% total +% Int.wrap(mapper.inputs.get_wide(line.time, clock))

    // The two faults move along the line every hundred cycles.
    faulty = cycle / 100 % drive_count
    also_faulty = (faulty + 50) % drive_count
    for drive in 0..drive_count {
      mapper.outputs.set_faulty(drive, drive == faulty or drive == also_faulty)
    }

    if mapper.pack(edit sent) > 0 {
      for report in mapper.outputs.too_large() {
        checksum = checksum +% Int.wrap(report.value) +% report.drive +% report.name.size
      }
    }

    checksum = checksum +% Int(sent[cycle % sent.size])
  }

  checksum
}

fn main() -> u8 {
  args = Env.args()
  is_protected = args is [_, _, "protected"]
  [controller, count] = args[..args.size - Int(is_protected)] else return usage()
  cycles = count.to_int() else return usage()
  if controller != "single" and controller != "grouped" or cycles < 1 { return usage() }

  started = Clock.monotonic()
  Console.print("{run(controller == "grouped", cycles, is_protected)}")
  Log.line("{(Clock.monotonic() - started).micros() * 1000 / cycles} ns a cycle")
  0
}

fn usage() -> u8 {
  Log.line("usage: line single|grouped CYCLES [protected]")
  2
}
