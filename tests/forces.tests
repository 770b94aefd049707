// Forces outputs of lists that have no options. two_axes.tests has those that follow and trip.

import signalmap { Frame, Group, Mapper, TooLarge }
import sim
import tasks
import ./helpers/machines { signal }

fn valves() -> Group {
  frame = Frame { bits: 5, signals: [signal("open", 0, 1), signal("step", 2, 3)] }
  Group { name: "valves", drives: 3, outputs: frame }
}

// Packs into a block of ones, by both ways of packing.
fn pack(edit mapper: Mapper, reported: Int = 0) -> List<u8> {
  var block = List.filled(mapper.outputs.block_size(), u8(0xff))
  var other = copy block
  expect mapper.pack(edit block) == reported and mapper.outputs.pack(edit other) == reported
  expect block == other and mapper.outputs.too_large().size == reported
  block
}

test "a force keeps the bits around its field" {
  var mapper = signalmap.compile([valves()])
  step = mapper.outputs.find("valves", "step")
  mapper.outputs.force(step, 1, 5)
  expect pack(edit mapper) == [0xc2, 0x8a]
  mapper.outputs.release(step, 1)
  expect pack(edit mapper) == [0x42, 0x88]
}

test "an unsigned 64-bit output can be forced over its whole range" {
  frame = Frame { bits: 64, signals: [signal("time", 0, 64)] }
  var mapper = signalmap.compile([Group { name: "clock", drives: 1, outputs: frame }])
  time = mapper.outputs.find("clock", "time")
  mapper.outputs.set(time, 0, 1)
  mapper.outputs.force(time, 0, 18_446_744_073_709_551_615)
  expect pack(edit mapper) == [u8(0xff); 8]
  expect mapper.outputs.forced_value(time, 0) == 18_446_744_073_709_551_615
  mapper.outputs.release(time, 0)
  expect pack(edit mapper) == [1, 0, 0, 0, 0, 0, 0, 0]
}

test "a force that's too large is never cut short, and is reported until it's replaced" {
  var mapper = signalmap.compile([valves()])
  step = mapper.outputs.find("valves", "step")
  value = each(i128(8), 8 + 5, -1, (i128(1) << 64) + 5, i128.min_value(), i128.max_value())
  mapper.outputs.set(step, 1, 3)
  mapper.outputs.force(step, 1, value)
  for _ in 0..2 {
    expect pack(edit mapper, reported: 1) == [0x42, 0x88]
    expect mapper.outputs.too_large()
      == [TooLarge { group: "valves", name: "step", drive: 1, value, is_force: true }]
  }

  expect mapper.outputs.forced_value(step, 1) == value
  mapper.outputs.force(step, 1, 5)
  expect pack(edit mapper) == [0xc2, 0x8a]
}

fn expect_misuse(found_in: [Group], used_with: [Group], drive: Int) {
  step = signalmap.compile(found_in).outputs.find("valves", "step")
  call = each(0..4)
  sim.allow_panics(1)
  expect tasks.isolated(() => {
    var outputs = signalmap.compile(used_with).outputs
    match call {
      0 => outputs.force(step, drive, 5)
      1 => outputs.release(step, drive)
      2 => _ = outputs.forced_value(step, drive)
      else => _ = outputs.is_forced(step, drive)
    }
  }) fails tasks.StopReport { .. }
}

test "a drive that doesn't have the output can't be forced, released or asked about" {
  var groups: List<Group> = [valves()]
  if each(false, true) { groups.push(Group { ..valves(), name: "more valves" }) }
  expect_misuse(groups, groups, drive: each(3, -1, Int.min_value(), Int.max_value()))
}

test "an output from a different wiring list can't be forced, released or asked about" {
  expect_misuse([Group { ..valves(), drives: 4 }], [valves()], drive: 0)
}
