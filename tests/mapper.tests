// The mapper's own calls, and when its two halves have to be used together.

import signalmap { Frame, Group, Mapper }
import sim
import tasks
import ./helpers/axes { byte_axes }
import ./helpers/pumps { flowing, pumps, sent }

test "a block that's too short says how many bytes it needs" {
  var mapper = signalmap.compile([byte_axes().group]), text = ""
  mapper.unpack([0, 100, 0]) catch e { text = "{e}" }
  expect text == "the block has 3 of the 4 bytes that the wiring needs"
}

test "both halves say whether the list needs the mapper" {
  axes = signalmap.compile([byte_axes().group])
  expect axes.inputs.needs_mapper() and axes.outputs.needs_mapper()

  frame = Frame { bits: 8 }
  gap = signalmap.compile([Group { name: "gap", drives: 1, inputs: frame, outputs: frame }])
  expect not gap.inputs.needs_mapper() and not gap.outputs.needs_mapper()
}

fn with_each_option() -> List<Group> {
  var following = pumps()
  following.outputs.signals[0].follows = "error"
  [
    following,
    Group { ..pumps(), fault_input: "error" },
    Group { ..pumps(), tolerated_misses: 5 },
    Group { ..pumps(), trips_on_too_large: true },
  ]
}

test "a list with any option can't be unpacked or packed by half of its mapper" {
  groups = [Group { ..pumps(), name: "plain" }, each(with_each_option())]
  is_unpack = each(false, true)
  sim.allow_panics(1)
  expect tasks.isolated(() => {
    var mapper = signalmap.compile(groups), block = [u8(0); 4]
    if is_unpack { mapper.inputs.unpack(block) } else { _ = mapper.outputs.pack(edit block) }
  }) fails tasks.StopReport { .. }
}

test "a mapper that's put together from two wiring lists is refused" {
  group = each(with_each_option())
  is_unpack = each(false, true)
  sim.allow_panics(1)
  expect tasks.isolated(() => {
    var mapper = Mapper { inputs: flowing(pumps()).inputs, outputs: flowing(group).outputs }
    if is_unpack { mapper.unpack([0, 0]) } else { _ = sent(edit mapper) }
  }) fails tasks.StopReport { .. }
}
