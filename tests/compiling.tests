// The lists that `compile` refuses, as a caller sees them. src/wiring.tests tries each rule's
// edges.

import signalmap { Frame, Group, Signal }
import ./helpers/axes { wide_axes }
import ./helpers/machines { signal }

test "a wiring list whose outputs share a bit isn't compiled" {
  frame = Frame { bits: 16, signals: [signal("torque", 0, 12), signal("brake", 11, 1)] }
  groups = [Group { name: "axes", drives: 1, outputs: frame }]
  expect signalmap.compile(groups) fails :bad_frame("axes", :output, :overlap("torque", "brake"))
}

fn with_target(target: Signal) -> Group {
  var group = wide_axes().group
  group.outputs.signals[1] = target
  group
}

test "mistakes in the options are refused" {
  axes = wide_axes().group
  target = axes.outputs.signals[1]
  expect signalmap.compile([
    with_target(Signal { ..target, follows: "place" }),
  ]) fails :unknown_followed_input("axes", "target", "place")
  for narrow in [Signal { ..target, width: 31 }, Signal { ..target, sign: :unsigned }] {
    expect signalmap.compile([with_target(narrow)]) fails :followed_input_too_large(
      "axes",
      "target",
      "actual",
    )
  }

  expect signalmap.compile([Group { ..axes, fault_input: "control" }]) fails :unknown_fault_input(
    "axes",
    "control",
  )
  expect signalmap.compile([Group { ..axes, tolerated_misses: -1 }]) fails :negative_misses("axes")
  _ = signalmap.compile([with_target(Signal { ..target, follows: "error" })])
}
