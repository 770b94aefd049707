import random
import signalmap { Direction, Mapper }
import ./helpers/machines { any_machine }

// Returns the failure's text, or none if the signal is found.
pub fn failed_lookup(mapper: Mapper, direction: Direction, group: Str, name: Str) -> Text? {
  match direction {
    :input => _ = mapper.inputs.find(group, name) catch e { return "{e}" }
    :output => _ = mapper.outputs.find(group, name) catch e { return "{e}" }
  }

  none
}

test "a lookup calls missing only what the list doesn't have" (seed: u32) {
  var rng = random.new(seed)
  groups = any_machine(edit rng)
  mapper = signalmap.compile(groups)
  for _ in 0..30 {
    (direction, word) = [(Direction.input, "input"), (Direction.output, "output")][rng.below(2)]
    (group, name) = ("g{rng.below(4)}", "s{rng.below(11)}")
    is_listed = groups.any(
      it => it.name == group and it.frame(direction).signals.any(signal => signal.name == name)
    )
    expected: Text? = if is_listed {
      none
    } else {
      "the wiring list has no such {word} as {name} in {group}"
    }

    expect failed_lookup(mapper, direction, group, name) == expected
  }
}
