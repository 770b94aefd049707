// The wiring list of a production line, which line.stet times and the tests check.

import signalmap { Frame, Group, Signal }

pub fn groups() -> List<Group> {
  status = [unsigned("status", 0, 16)] + flags(0, 4)
  motion = [
    signed("position", 16, 32),
    signed("speed", 48, 32),
    signed("torque", 80, 16),
    signed("mode", 96, 8),
  ]
  servos = Group {
    name: "servos",
    drives: 64,
    inputs: Frame { bits: 136, signals: status + motion + [signed("error", 104, 32)] },
    outputs: Frame { bits: 104, signals: [unsigned("control", 0, 16)] + motion },
  }

  steppers = Group {
    name: "steppers",
    drives: 30,
    inputs: Frame {
      bits: 43,
      signals: [signed("position", 0, 24), signed("speed", 24, 12)] + flags(36, 5),
    },
    outputs: Frame {
      bits: 29,
      signals: [signed("speed", 0, 12), unsigned("current", 12, 10)] + flags(22, 4),
    },
  }

  terminal = Frame { bits: 16, signals: flags(0, 16) }
  valve = Frame { bits: 5, signals: flags(0, 2) + [unsigned("step", 2, 3)] }
  [
    servos,
    steppers,
    Group { name: "terminals", drives: 20, inputs: terminal, outputs: terminal },
    Group { name: "valves", drives: 12, inputs: valve, outputs: valve },
    Group {
      name: "clock",
      drives: 1,
      inputs: Frame { bits: 64, signals: [unsigned("time", 0, 64)] },
    },
  ]
}

// The same line, with every option on for its servos.
pub fn protected_groups() -> List<Group> {
  var line = groups()
  edit servos = line[0]
  servos.fault_input = "error"
  servos.tolerated_misses = 2
  servos.trips_on_too_large = true
  for edit output in servos.outputs.signals {
    if output.name == "position" { output.follows = "position" }
  }

  line
}

fn unsigned(name: Str, position: Int, width: Int) -> Signal {
  Signal { name, position, width, sign: :unsigned, safe: 0 }
}

fn signed(name: Str, position: Int, width: Int) -> Signal {
  Signal { name, position, width, sign: :signed, safe: 0 }
}

fn flags(position: Int, count: Size) -> List<Signal> {
  List.filled_by(count, i => unsigned("flag {i}", position + i, 1))
}
