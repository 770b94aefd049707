// Finding a signal by its name.

import random
import signalmap { Direction, Mapper, UnknownSignal }
import ./helpers/axes { byte_axes }
import ./helpers/machines { any_machine }
import ./helpers/short_frames { speed_inputs }

// Returns the failure's text, or none if the signal is found.
fn failed_lookup(mapper: Mapper, direction: Direction, group: Str, name: Str) -> Text? {
  match direction {
    :input => _ = mapper.inputs.find(group, name) catch e { return "{e}" }
    :output => _ = mapper.outputs.find(group, name) catch e { return "{e}" }
  }

  none
}

test "a name that isn't wired is refused" {
  expect speed_inputs().find("axes", "sped") fails UnknownSignal {
    direction: :input,
    group: "axes",
    name: "sped",
  }

  expect speed_inputs().find("axis", "speed") fails UnknownSignal {
    direction: :input,
    group: "axis",
    name: "speed",
  }

  name = each("", "a", "speeds", "z")
  expect speed_inputs().find("axes", name) fails UnknownSignal {
    direction: :input,
    group: "axes",
    name,
  }
}

test "a failed lookup says whether it was for an input or an output" {
  mapper = signalmap.compile([byte_axes().group])
  expect failed_lookup(mapper, :output, "axes", "actual")
    == "the wiring list has no such output as actual in axes"
  expect failed_lookup(mapper, :input, "axes", "control")
    == "the wiring list has no such input as control in axes"
  expect failed_lookup(mapper, :input, "axis", "actual")
    == "the wiring list has no such input as actual in axis"
}

test "a lookup calls missing only what the list doesn't have" (seed: u32) {
  var rng = random.new(seed)
  groups = any_machine(edit rng)
  mapper = signalmap.compile(groups)
  for _ in 0..30 {
    (direction, word) = [(Direction.input, "input"), (Direction.output, "output")][rng.below(2)]
    (group, name) = ("g{rng.below(4)}", "s{rng.below(11)}")
    is_listed = groups.any(
      it => it.name == group and it.frame(direction).signals.any(signal => signal.name == name)
    )
    expected: Text? = if is_listed {
      none
    } else {
      "the wiring list has no such {word} as {name} in {group}"
    }

    expect failed_lookup(mapper, direction, group, name) == expected
  }
}
