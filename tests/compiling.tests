// The lists that `compile` refuses. src/wiring.tests tries the edges of each rule.

import signalmap { Frame, Group, Signal }
import ./helpers/axes { byte_axes, wide_axes }
import ./helpers/machines { signal }

test "a wiring list whose outputs share a bit isn't compiled" {
  frame = Frame { bits: 16, signals: [signal("torque", 0, 12), signal("brake", 11, 1)] }
  groups = [Group { name: "axes", drives: 1, outputs: frame }]
  expect signalmap.compile(groups) fails :bad_frame("axes", :output, :overlap("torque", "brake"))
}

fn with_target(target: Signal) -> Group {
  var group = wide_axes().group
  group.outputs.signals[1] = target
  group
}

test "mistakes in the options are refused" {
  axes = wide_axes().group
  target = axes.outputs.signals[1]
  expect signalmap.compile([
    with_target(Signal { ..target, follows: "place" }),
  ]) fails :unknown_followed_input("axes", "target", "place")
  for narrow in [Signal { ..target, width: 31 }, Signal { ..target, sign: :unsigned }] {
    expect signalmap.compile([with_target(narrow)]) fails :followed_input_too_large(
      "axes",
      "target",
      "actual",
    )
  }

  expect signalmap.compile([Group { ..axes, fault_input: "control" }]) fails :unknown_fault_input(
    "axes",
    "control",
  )
  expect signalmap.compile([Group { ..axes, tolerated_misses: -1 }]) fails :negative_misses("axes")
  _ = signalmap.compile([with_target(Signal { ..target, follows: "error" })])
}

// Returns the failure's text, or none if the list is accepted.
fn refusal(groups: [Group]) -> Text? {
  _ = signalmap.compile(groups) catch e { return "{e}" }
  none
}

test "a mistake in a group is refused in words" {
  axes = byte_axes().group
  expect refusal([axes, axes]) == "two groups are named axes"
  expect refusal([Group { ..axes, drives: -1 }]) == "axes has a negative number of drives"
  expect refusal([Group { ..axes, drives: (1 << 48) + 1 }])
    == "axes takes the machine past 2^48 drives, or a block past 2^48 bits"
}

test "a mistake in a frame is refused in words" {
  var axes = byte_axes().group
  axes.inputs.bits = -1
  expect refusal([axes]) == "in the input frame of axes, the size is negative"

  axes = byte_axes().group
  axes.inputs.signals[1].width = 0
  expect refusal([axes]) == "in the input frame of axes, actual isn't from 1 to 64 bits wide"

  axes = byte_axes().group
  axes.inputs.signals[1].position = 9
  expect refusal([axes]) == "in the input frame of axes, actual isn't inside the frame"

  axes = byte_axes().group
  axes.outputs.signals[0].safe = 256
  expect refusal([axes])
    == "in the output frame of axes, the safe value of control doesn't fit its field"

  axes = byte_axes().group
  axes.outputs.signals[1].name = "control"
  expect refusal([axes]) == "in the output frame of axes, two signals are named control"
}
