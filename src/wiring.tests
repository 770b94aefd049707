import /tests/helpers/machines { signal }

// Returns the mistake in a 100-bit frame of these signals, if there is one.
fn mistake_in(direction: Direction, signals: List<Signal>) -> Mistake? {
  frame = Frame { bits: 100, signals }
  group = match direction {
    :input => Group { name: "axes", drives: 2, inputs: frame }
    :output => Group { name: "axes", drives: 2, outputs: frame }
  }

  check([group]) catch e {
    :bad_frame("axes", found_in, mistake) = e else panic("unexpected error: {e}")
    expect found_in == direction
    return mistake
  }

  none
}

test "a signal is from 1 to 64 bits wide, and inside its frame" {
  direction = each(Direction.all)
  expect mistake_in(direction, [signal("a", 99, 1), signal("b", 0, 64)]) is none
  expect mistake_in(direction, [signal("a", 0, each(-1, 0, 65))]) == :bad_width("a")
  expect mistake_in(direction, [signal("a", each(-1, 93, Int.max_value()), 8)])
    == :outside_frame("a")
}

test "a safe value has to fit its field" {
  (width, sign, lowest, highest) = each(
    (1, Sign.unsigned, i128(0), i128(1)),
    (1, Sign.signed, i128(-1), i128(0)),
    (12, Sign.unsigned, i128(0), i128(4095)),
    (12, Sign.signed, i128(-2048), i128(2047)),
    (64, Sign.unsigned, i128(0), i128(u64.max_value())),
    (64, Sign.signed, i128(Int.min_value()), i128(Int.max_value())),
  )

  expect mistake_in(:output, [signal("a", 0, width, sign, each(lowest, highest))]) is none
  unsafe = signal("a", 0, width, sign, each(lowest - 1, highest + 1))
  expect mistake_in(:output, [unsafe]) == :bad_safe_value("a")
}

test "inputs may share a bit, and outputs may not" {
  signals = [signal("flag", 15, 1), signal("far", 50, 8), signal("word", 0, 16)]
  expect mistake_in(:input, copy signals) is none
  expect mistake_in(:output, copy signals) == :overlap("word", "flag")
  expect mistake_in(:output, [signal("flag", 16, 1), signal("word", 0, 16)]) is none
}

test "outputs are refused exactly when some bit is claimed twice" (fields: List<(u8, u8)>) {
  var signals = List<Signal>(), claims = [0; 100]
  for i, (a, b) in fields {
    field = signal("s{i}", a % 90, 1 + b % 10)
    for bit in field.position..field.position + field.width { claims[bit] += 1 }
    signals.push(field)
  }

  expect (mistake_in(:output, signals) is some(:overlap(_, _))) == claims.any(n => n > 1)
}

test "a name is used once" {
  signals = [signal("a", 0, 1), signal("a", 1, 1)]
  expect mistake_in(each(Direction.all), copy signals) == :repeated_name("a")
  group = Group { name: "axes", drives: 1 }
  expect check([group, group]) fails :repeated_group("axes")
}

test "sizes that are negative or too big to address are refused" {
  expect check([Group { name: "a", drives: -1 }]) fails :negative_drives("a")
  negative = Group { name: "a", drives: 1, inputs: Frame { bits: -1 } }
  expect check([negative]) fails :bad_frame("a", :input, :negative_size)

  half = Group { name: "a", drives: 1 << 24, outputs: Frame { bits: 1 << 23 } }
  check([half, Group { ..half, name: "b" }])
  expect check([half, Group { ..half, name: "b", drives: (1 << 24) + 1 }]) fails :too_big("b")
  expect check([Group { name: "a", drives: Int.max_value() }]) fails :too_big("a")
  huge = Group {
    name: "a",
    drives: each(0, Int.max_value()),
    inputs: Frame { bits: Int.max_value() },
  }

  expect check([huge]) fails :too_big("a")
}

test "a group can't tolerate a negative number of misses" {
  check([Group { name: "a", drives: 1, tolerated_misses: each(0, Int.max_value()) }])
  group = Group { name: "a", drives: 1, tolerated_misses: each(-1, Int.min_value()) }
  expect check([group]) fails :negative_misses("a")
  expect "{WiringError.negative_misses("a")}" == "a tolerates a negative number of misses"
}

test "a fault input has to be an input of its own group" {
  group = Group {
    name: "axes",
    drives: each(0, 2),
    inputs: Frame { bits: 8, signals: [signal("error", 0, 8)] },
    outputs: Frame { bits: 8, signals: [signal("control", 0, 8)] },
  }

  other = Group {
    name: "door",
    drives: 1,
    inputs: Frame { bits: 1, signals: [signal("open", 0, 1)] },
  }

  check([other, Group { ..group, fault_input: "error" }])
  name = each("", "control", "open")
  expect check([other, Group { ..group, fault_input: name }]) fails :unknown_fault_input(
    "axes",
    name,
  )
  expect "{WiringError.unknown_fault_input("a", "b")}" == "a trips on b, but has no such input"
}

fn axes_with(input: Signal, output: Signal) -> Group {
  Group {
    name: "axes",
    drives: 2,
    inputs: Frame { bits: 64, signals: [input] },
    outputs: Frame { bits: 64, signals: [output] },
  }
}

test "only an output can follow, and only an input of its own group" {
  (actual, target) = (signal("actual", 0, 8), signal("target", 0, 8))
  other = Group { ..axes_with(signal("place", 0, 8), target), name: "other" }
  name = each("", "target", "place")
  expect check([
    other,
    axes_with(actual, Signal { ..target, follows: name }),
  ]) fails :unknown_followed_input("axes", "target", name)
  expect check([axes_with(Signal { ..actual, follows: "target" }, target)]) fails :input_follows(
    "axes",
    "actual",
  )
}

test "an output has to hold every value of the input that it follows" {
  input = signal("actual", 0, each(1, 2, 63, 64), each(Sign.all))
  output = Signal { ..signal("target", 0, each(1, 2, 63, 64), each(Sign.all)), follows: "actual" }
  has_room = if input.sign == output.sign {
    output.width >= input.width
  } else {
    output.sign is :signed and output.width > input.width
  }

  groups = [axes_with(input, output)]
  if has_room {
    check(groups)
  } else {
    expect check(groups) fails :followed_input_too_large("axes", "target", "actual")
  }
}

// A Key is only refused if two fingerprints are further apart than a plan has values.
test "any one change to a wiring list moves its fingerprint a long way" {
  field = signal("a", 0, 8)
  frame = Frame { bits: 16, signals: [field] }
  group = Group { name: "axes", drives: 2, inputs: frame }
  var lists: List<List<Group>> = [
    [],
    [group],
    [group, Group { name: "spare", drives: 1 }],
    [Group { name: "spare", drives: 1 }, group],
    [Group { ..group, name: "axis" }],
    [Group { ..group, drives: 3 }],
    [Group { ..group, inputs: Frame { ..frame, bits: 17 } }],
    [Group { ..group, inputs: Frame {}, outputs: frame }],
    [Group { ..group, outputs: frame }],
    [Group { ..group, tolerated_misses: 0 }],
    [Group { ..group, tolerated_misses: 1 }],
    [Group { ..group, trips_on_too_large: true }],
    [Group { ..group, fault_input: "" }],
    [Group { ..group, fault_input: "a" }],
  ]

  for changed in [
    Signal { ..field, name: "b" },
    Signal { ..field, position: 1 },
    Signal { ..field, width: 7 },
    Signal { ..field, sign: :signed },
    Signal { ..field, safe: 1 },
    Signal { ..field, follows: "" },
    Signal { ..field, follows: "a" },
  ] {
    lists.push([Group { ..group, inputs: Frame { ..frame, signals: [changed] } }])
  }

  for i, first in lists {
    for j, second in lists {
      expect i == j or fingerprint(first) -% fingerprint(second) > 1 << 48
    }
  }
}

// Each part of a group has two values here, one of which is blank or zero if it can be.
fn small_groups() -> List<Group> {
  (blank, other) = (signal("", 0, 1), signal("a", 1, 1))
  var frames: List<Frame> = [Frame {}, Frame { bits: 2 }]
  frames += [blank, other].map(field => Frame { bits: 2, signals: [field] })
  frames.push(Frame { bits: 2, signals: [blank, other] })
  frames.push(Frame { bits: 2, signals: [other, blank] })

  var groups = List<Group>()
  for name in ["", "a"] {
    for drives in 0..2 {
      for inputs in frames {
        for outputs in frames { groups.push(Group { name, drives, inputs, outputs }) }
      }
    }
  }

  groups
}

test "no two small wiring lists would take each other's signals" {
  groups = small_groups()
  var hashes: List<u64> = [fingerprint([])]
  for first in groups {
    hashes.push(fingerprint([first]))
    for second in groups {
      if second.name != first.name { hashes.push(fingerprint([first, second])) }
    }
  }

  // None of these lists has nearly this many values.
  hashes.sort()
  for i, hash in hashes { expect hashes[(i + 1) % hashes.size] -% hash > 1 << 24 }
}

test "an error says where the mistake is" {
  error = WiringError.bad_frame("axes", :output, :overlap("torque", "brake"))
  expect "{error}" == "in the output frame of axes, torque and brake claim the same bit"
  expect "{WiringError.input_follows("a", "b")}" == "in a, b is an input, so it can't follow one"
  expect "{WiringError.unknown_followed_input("a", "b", "c")}"
    == "b follows c, but a has no such input"
  expect "{WiringError.followed_input_too_large("a", "b", "c")}"
    == "in a, b follows c, but can't hold all of its values"
}

test "no wiring list makes the check panic" (groups: List<Group>) {
  check(groups) catch _ {}
}
