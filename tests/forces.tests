// Forcing an output, and what a force does beside marks, trips and reports.

import signalmap { Frame, Group, Mapper, TooLarge }
import sim
import tasks
import ./helpers/axes { Rig, byte_axes, compiled, running, wide_axes }
import ./helpers/machines { signal }

fn valves() -> Group {
  frame = Frame { bits: 5, signals: [signal("open", 0, 1), signal("step", 2, 3)] }
  Group { name: "valves", drives: 3, outputs: frame }
}

// Packs into a block of ones, by `mapper.pack` and by `outputs.pack`.
fn pack_both_ways(edit mapper: Mapper, reported: Int = 0) -> List<u8> {
  var block = List.filled(mapper.outputs.block_size(), u8(0xff))
  var other = copy block
  expect mapper.pack(edit block) == reported and mapper.outputs.pack(edit other) == reported
  expect block == other and mapper.outputs.too_large().size == reported
  block
}

test "a force keeps the bits around its field" {
  var mapper = signalmap.compile([valves()])
  step = mapper.outputs.find("valves", "step")
  mapper.outputs.force(step, 1, 5)
  expect pack_both_ways(edit mapper) == [0xc2, 0x8a]
  mapper.outputs.release(step, 1)
  expect pack_both_ways(edit mapper) == [0x42, 0x88]
}

test "an unsigned 64-bit output can be forced over its whole range" {
  frame = Frame { bits: 64, signals: [signal("time", 0, 64)] }
  var mapper = signalmap.compile([Group { name: "clock", drives: 1, outputs: frame }])
  time = mapper.outputs.find("clock", "time")
  mapper.outputs.set(time, 0, 1)
  mapper.outputs.force(time, 0, 18_446_744_073_709_551_615)
  expect pack_both_ways(edit mapper) == [u8(0xff); 8]
  expect mapper.outputs.forced_value(time, 0) == 18_446_744_073_709_551_615
  mapper.outputs.release(time, 0)
  expect pack_both_ways(edit mapper) == [1, 0, 0, 0, 0, 0, 0, 0]
}

test "a force that's too large is never cut short, and is reported until it's replaced" {
  var mapper = signalmap.compile([valves()])
  step = mapper.outputs.find("valves", "step")
  value = each(i128(8), 8 + 5, -1, (i128(1) << 64) + 5, i128.min_value(), i128.max_value())
  mapper.outputs.set(step, 1, 3)
  mapper.outputs.force(step, 1, value)
  for _ in 0..2 {
    expect pack_both_ways(edit mapper, reported: 1) == [0x42, 0x88]
    expect mapper.outputs.too_large()
      == [TooLarge { group: "valves", name: "step", drive: 1, value, is_force: true }]
  }

  expect mapper.outputs.forced_value(step, 1) == value
  mapper.outputs.force(step, 1, 5)
  expect pack_both_ways(edit mapper) == [0xc2, 0x8a]
}

test "a force changes one output of one drive" {
  var rig = running(wide_axes().that_never_trip()), block = [u8(0); 12]
  expect rig.mapper.outputs.force_count() == 0
  rig.force("control", 0, 7)
  rig.unpack()
  expect rig.mapper.pack(edit block) == 0
  expect block == [0x07, 0x00, 0xa4, 0x42, 0x0f, 0x00, 0x0f, 0x00, 0x70, 0xfe, 0xff, 0xff]
  expect rig.mapper.outputs.force_count() == 1
  expect rig.forced("control", 0) == 7
  expect rig.forced("target", 0) is none and rig.forced("control", 1) is none
}

test "values that are set under a force are kept, and the last is sent after the release" {
  var rig = running(wide_axes().that_never_trip())
  rig.force("target", 1, -450)
  rig.mapper.outputs.set_all(rig.mapper.outputs.find("axes", "target"), [1_000_200, -300])
  expect rig.cycle() == [(15, 1_000_200), (15, -450)]

  rig.set("target", 1, -200)
  expect rig.cycle() == [(15, 1_000_200), (15, -450)]

  rig.release("target", 1)
  expect rig.cycle() == [(15, 1_000_200), (15, -200)]
  expect rig.mapper.outputs.force_count() == 0
}

test "forcing again replaces the value, and releasing what isn't forced does nothing" {
  var rig = running(wide_axes().that_never_trip())
  rig.force("control", 0, 7)
  rig.force("control", 0, 0)
  rig.force("control", 1, 15)
  rig.release("target", 0)
  expect rig.mapper.outputs.force_count() == 2

  for drive in 0..2 { rig.set("control", drive, 31) }
  expect rig.cycle() == [(0, 1_000_100), (15, -400)]

  for _ in 0..2 { rig.release("control", 0) }
  expect rig.cycle() == [(31, 1_000_100), (15, -400)]
  expect rig.mapper.outputs.force_count() == 1
}

test "a target that was never set can be forced, and follows again after the release" {
  var rig = compiled(wide_axes().that_never_trip())
  rig.force("target", 1, 25)
  expect rig.pack() == [(6, 0), (6, 0)]
  expect rig.cycle() == [(6, 1_000_000), (6, 25)]

  rig.release("target", 1)
  rig.unpack(actuals: [1_000_000, -470])
  expect rig.pack() == [(6, 1_000_000), (6, -470)]
}

test "a marked drive is sent none of its forces until the mark is cleared" {
  var rig = running(each(wide_axes(), wide_axes().that_never_trip()))
  for drive in 0..2 { rig.force("control", drive, 7) }
  rig.mapper.outputs.set_faulty(1, true)
  rig.force("target", 1, 25)
  expect rig.cycle() == [(7, 1_000_100), (6, -500)]
  expect rig.mapper.outputs.force_count() == 3 and rig.forced("target", 1) == 25

  rig.mapper.outputs.set_faulty(1, false)
  expect rig.cycle() == [(7, 1_000_100), (7, 25)]
}

test "a tripped drive is sent none of its forces, and its reset releases them" {
  var rig = running(wide_axes())
  for drive in 0..2 { rig.force("control", drive, 7) }
  rig.unpack(errors: [0, 9])
  rig.force("target", 1, 25)
  expect rig.pack() == [(7, 1_000_100), (6, -500)]
  expect rig.mapper.outputs.force_count() == 3

  // Drive 0 isn't tripped, so it keeps its force.
  for drive in 0..2 { rig.mapper.outputs.reset(drive) }
  expect rig.cycle() == [(7, 1_000_100), (6, -500)]
  expect rig.mapper.outputs.force_count() == 1
  expect rig.forced("control", 1) is none and rig.forced("target", 1) is none

  rig.force("control", 1, 128)
  expect rig.cycle() == [(7, 1_000_100), (128, -500)]
}

test "the pack that finds blocks lost already sends no force" {
  var rig = running(wide_axes())
  rig.force("target", 1, 25)
  for _ in 0..2 { expect rig.pack() == [(15, 1_000_100), (15, 25)] }
  expect rig.pack() == [(6, 1_000_000), (6, -500)]
}

fn target_report(drive: Int, value: Int, is_force: Bool = false) -> TooLarge {
  TooLarge { group: "axes", name: "target", drive, value, is_force }
}

test "a forced target that's too large is reported, and its axis stays where it stands" {
  var rig = running(wide_axes().that_never_trip())
  rig.force("target", 0, 3_000_000_000)
  expect rig.cycle(reported: 1) == [(15, 1_000_000), (15, -400)]
  expect rig.mapper.outputs.too_large() == [target_report(0, 3_000_000_000, is_force: true)]

  rig.release("target", 0)
  expect rig.cycle() == [(15, 1_000_100), (15, -400)]
}

test "a force that's too large trips its drive where the group asks, even if it's marked" {
  var rig = running(wide_axes())
  rig.mapper.outputs.set_faulty(0, each(false, true))
  rig.force("target", 0, 3_000_000_000)
  expect rig.cycle(reported: 1) == [(6, 1_000_000), (15, -400)]
  expect rig.trips() == (1, :too_large, none)

  rig.mapper.outputs.reset(0)
  expect rig.cycle() == [(6, 1_000_000), (15, -400)]
  expect rig.trips() == (0, none, none)
}

test "a force doesn't hide a value of the controller's that's too large" {
  does_trip = each(false, true)
  var rig = running(wide_axes().tripping_on_too_large(does_trip))
  rig.force("target", 0, 25)
  rig.set("target", 0, 3_000_000_000)
  sent = if does_trip { (6, 1_000_000) } else { (15, 25) }
  expect rig.cycle(reported: 1) == [sent, (15, -400)]
  expect rig.mapper.outputs.too_large() == [target_report(0, 3_000_000_000)]
  expect rig.forced("target", 0) == 25
}

test "a value and a force that are both too large are each reported, the value first" {
  var rig = running(wide_axes().that_never_trip())
  rig.force("target", 0, 3_000_000_000)
  for drive in 0..2 { rig.set("target", drive, 4_000_000_000) }
  expect rig.cycle(reported: 3) == [(15, 1_000_000), (15, -500)]
  expect rig.mapper.outputs.too_large() == [
    target_report(0, 4_000_000_000),
    target_report(0, 3_000_000_000, is_force: true),
    target_report(1, 4_000_000_000),
  ]
}

fn reports(rig: Rig) -> List<(Bool, Text)> {
  rig.mapper.outputs.too_large().map(report => (report.is_force, "{report}"))
}

test "a report says whether it's the force or the value that's too large" {
  var rig = running(byte_axes().that_never_trip())
  of_value: (Bool, Text) = (false, "200 doesn't fit target of drive 0, in axes")
  of_force: (Bool, Text) = (true, "forced value 200 doesn't fit target of drive 0, in axes")
  rig.force("target", 0, 50)
  rig.set("target", 0, 200)
  expect rig.cycle(reported: 1) == [(15, 50), (15, 60)]
  expect reports(rig) == [of_value]

  rig.force("target", 0, 200)
  expect rig.cycle(reported: 2) == [(15, 100), (15, 60)]
  expect reports(rig) == [of_value, of_force]

  rig.set("target", 0, 50)
  expect rig.cycle(reported: 1) == [(15, 100), (15, 60)]
  expect reports(rig) == [of_force]
}

fn expect_misuse(found_in: [Group], used_with: [Group], drive: Int) {
  step = signalmap.compile(found_in).outputs.find("valves", "step")
  call = each(0..4)
  sim.allow_panics(1)
  expect tasks.isolated(() => {
    var outputs = signalmap.compile(used_with).outputs
    match call {
      0 => outputs.force(step, drive, 5)
      1 => outputs.release(step, drive)
      2 => _ = outputs.forced_value(step, drive)
      else => _ = outputs.is_forced(step, drive)
    }
  }) fails tasks.StopReport { .. }
}

test "a drive that doesn't have the output can't be forced, released or asked about" {
  var groups: List<Group> = [valves()]
  if each(false, true) { groups.push(Group { ..valves(), name: "more valves" }) }
  expect_misuse(groups, groups, drive: each(3, -1, Int.min_value(), Int.max_value()))
}

test "an output from a different wiring list can't be forced, released or asked about" {
  expect_misuse([Group { ..valves(), drives: 4 }], [valves()], drive: 0)
}
