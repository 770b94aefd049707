// The owner's worked cases of following, tripping and forcing. A pair is a drive's control and
// target.

import signalmap { Frame, Group, Mapper, ShortBlock, Signal, TooLarge, TripCause }
import ./helpers/machines { signal }

fn target() -> Signal {
  Signal { ..signal("target", 16, 32, :signed), follows: "actual" }
}

fn axes_with(second_output: Signal) -> Group {
  Group {
    name: "axes",
    drives: 2,
    inputs: Frame {
      bits: 48,
      signals: [signal("error", 0, 16), signal("actual", 16, 32, :signed)],
    },
    outputs: Frame { bits: 48, signals: [signal("control", 0, 16, safe: 6), second_output] },
    fault_input: "error",
    tolerated_misses: 2,
    trips_on_too_large: true,
  }
}

fn axes() -> Group { axes_with(target()) }

fn unpack(edit mapper: Mapper, errors: [u16; 2] = [0, 0], actuals: [Int; 2] = [1_000_000, -500]) {
  var block = List<u8>()
  for drive in 0..2 {
    block.put_le16(errors[drive])
    block.put_le32(u32.wrap(actuals[drive]))
  }

  mapper.unpack(block)
}

fn pack(edit mapper: Mapper, reported: Int = 0) -> List<(Int, Int)> {
  var block = [u8(0); 12]
  expect mapper.pack(edit block) == reported
  expect mapper.outputs.too_large().size == reported
  [0, 6].map(at => (Int(block.load_le16(at)), Int(i32.wrap(block.load_le32(at + 2)))))
}

fn set(edit mapper: Mapper, name: Str, drive: Int, value: Int) {
  mapper.outputs.set(mapper.outputs.find("axes", name), drive, value)
}

fn trips(mapper: Mapper) -> (Int, TripCause?, TripCause?) {
  (mapper.outputs.trip_count(), mapper.outputs.trip_cause(0), mapper.outputs.trip_cause(1))
}

fn running(group: Group) -> Mapper {
  var mapper = signalmap.compile([group])
  unpack(edit mapper)
  for drive, position in [1_000_100, -400] {
    set(edit mapper, "control", drive, 15)
    set(edit mapper, "target", drive, position)
  }

  expect pack(edit mapper) == [(15, 1_000_100), (15, -400)]
  mapper
}

test "a target that's too large trips its drive, whose axis stays where it stands" {
  var mapper = running(axes()), block = [u8(0); 12]
  set(edit mapper, "target", 0, 3_000_000_000)
  unpack(edit mapper)
  expect mapper.pack(edit block) == 1
  expect mapper.outputs.too_large()
    == [TooLarge { group: "axes", name: "target", drive: 0, value: 3_000_000_000 }]
  expect block == [0x06, 0x00, 0x40, 0x42, 0x0f, 0x00, 0x0f, 0x00, 0x70, 0xfe, 0xff, 0xff]
  expect trips(mapper) == (1, :too_large, none)

  set(edit mapper, "target", 0, 5)
  unpack(edit mapper, errors: [9, 0], actuals: [999_990, -500])
  expect pack(edit mapper) == [(6, 999_990), (15, -400)]
  expect trips(mapper) == (1, :too_large, none)
}

test "without that cause, only the target that's too large is replaced" {
  var mapper = running(Group { ..axes(), trips_on_too_large: false })
  set(edit mapper, "target", 0, 3_000_000_000)
  unpack(edit mapper)
  expect pack(edit mapper, reported: 1) == [(15, 1_000_000), (15, -400)]
  expect trips(mapper) == (0, none, none)

  set(edit mapper, "target", 0, 5)
  unpack(edit mapper)
  expect pack(edit mapper) == [(15, 5), (15, -400)]
}

test "a fault that has gone by the next pack still trips, and no old command follows the reset" {
  var mapper = running(axes())
  unpack(edit mapper, errors: [0, 9])
  unpack(edit mapper)
  expect pack(edit mapper) == [(15, 1_000_100), (6, -500)]
  expect trips(mapper) == (1, none, :fault)

  set(edit mapper, "control", 1, 15)
  mapper.outputs.reset(1)
  unpack(edit mapper)
  expect pack(edit mapper) == [(15, 1_000_100), (6, -500)]
  expect trips(mapper) == (0, none, none)

  set(edit mapper, "control", 1, 7)
  unpack(edit mapper, actuals: [1_000_000, -470])
  expect pack(edit mapper) == [(15, 1_000_100), (7, -470)]
}

test "a fault that stays on can be acknowledged, and a different one trips again" {
  var mapper = running(axes())
  unpack(edit mapper, errors: [0, 9])
  mapper.outputs.reset(1)
  set(edit mapper, "control", 1, 128)
  unpack(edit mapper, errors: [0, 9])
  expect pack(edit mapper) == [(15, 1_000_100), (128, -500)]
  expect trips(mapper) == (0, none, none)

  unpack(edit mapper, errors: [0, 10])
  expect pack(edit mapper) == [(15, 1_000_100), (6, -500)]
  expect trips(mapper) == (1, none, :fault)
}

test "each miss too many trips the whole group, until a block arrives" {
  var mapper = running(axes())
  for _ in 0..2 { expect pack(edit mapper) == [(15, 1_000_100), (15, -400)] }
  expect mapper.unpack([u8(0); 11]) fails ShortBlock { size: 11, needed: 12 }
  expect pack(edit mapper) == [(6, 1_000_000), (6, -500)]
  expect trips(mapper) == (2, :lost_blocks, :lost_blocks)

  mapper.outputs.reset(0)
  set(edit mapper, "control", 0, 15)
  expect pack(edit mapper) == [(6, 1_000_000), (6, -500)]
  expect trips(mapper) == (2, :lost_blocks, :lost_blocks)

  unpack(edit mapper)
  mapper.outputs.reset(0)
  set(edit mapper, "control", 0, 15)
  expect pack(edit mapper) == [(15, 1_000_000), (6, -500)]
  expect trips(mapper) == (1, none, :lost_blocks)
}

test "marks and trips are independent" {
  var mapper = running(axes())
  mapper.outputs.set_faulty(0, true)
  unpack(edit mapper)
  expect pack(edit mapper) == [(6, 1_000_000), (15, -400)]
  expect trips(mapper) == (0, none, none)

  mapper.outputs.reset(0)
  mapper.outputs.set_faulty(0, false)
  unpack(edit mapper)
  expect pack(edit mapper) == [(15, 1_000_100), (15, -400)]

  mapper.outputs.set_faulty(0, true)
  unpack(edit mapper, errors: [9, 0])
  mapper.outputs.set_faulty(0, false)
  expect pack(edit mapper) == [(6, 1_000_000), (15, -400)]
  expect trips(mapper) == (1, :fault, none)
}

test "a target that was never set follows from the first block" {
  var mapper = signalmap.compile([axes()])
  expect pack(edit mapper) == [(6, 0), (6, 0)]
  unpack(edit mapper)
  expect pack(edit mapper) == [(6, 1_000_000), (6, -500)]
  expect trips(mapper) == (0, none, none)
}

test "mistakes in the options are refused" {
  expect signalmap.compile([
    axes_with(Signal { ..target(), follows: "place" }),
  ]) fails :unknown_followed_input("axes", "target", "place")
  for narrow in [Signal { ..target(), width: 31 }, Signal { ..target(), sign: :unsigned }] {
    expect signalmap.compile([axes_with(narrow)]) fails :followed_input_too_large(
      "axes",
      "target",
      "actual",
    )
  }

  expect signalmap.compile([Group { ..axes(), fault_input: "control" }]) fails :unknown_fault_input(
    "axes",
    "control",
  )
  expect signalmap.compile([Group { ..axes(), tolerated_misses: -1 }]) fails :negative_misses(
    "axes"
  )
  _ = signalmap.compile([axes_with(Signal { ..target(), follows: "error" })])
}

fn axes_that_never_trip() -> Group {
  Group { ..axes(), fault_input: none, tolerated_misses: none, trips_on_too_large: false }
}

fn force(edit mapper: Mapper, name: Str, drive: Int, value: Int) {
  mapper.outputs.force(mapper.outputs.find("axes", name), drive, value)
}

fn release(edit mapper: Mapper, name: Str, drive: Int) {
  mapper.outputs.release(mapper.outputs.find("axes", name), drive)
}

fn forced(mapper: Mapper, name: Str, drive: Int) -> i128? {
  output = mapper.outputs.find("axes", name)
  value = mapper.outputs.forced_value(output, drive)
  expect mapper.outputs.is_forced(output, drive) == (value is not none)
  value
}

fn cycle(edit mapper: Mapper, reported: Int = 0) -> List<(Int, Int)> {
  unpack(edit mapper)
  pack(edit mapper, reported)
}

test "a force changes one output of one drive" {
  var mapper = running(axes_that_never_trip()), block = [u8(0); 12]
  expect mapper.outputs.force_count() == 0
  force(edit mapper, "control", 0, 7)
  unpack(edit mapper)
  expect mapper.pack(edit block) == 0
  expect block == [0x07, 0x00, 0xa4, 0x42, 0x0f, 0x00, 0x0f, 0x00, 0x70, 0xfe, 0xff, 0xff]
  expect mapper.outputs.force_count() == 1
  expect forced(mapper, "control", 0) == 7
  expect forced(mapper, "target", 0) is none and forced(mapper, "control", 1) is none
}

test "values that are set under a force are kept, and the last is sent after the release" {
  var mapper = running(axes_that_never_trip())
  force(edit mapper, "target", 1, -450)
  mapper.outputs.set_all(mapper.outputs.find("axes", "target"), [1_000_200, -300])
  expect cycle(edit mapper) == [(15, 1_000_200), (15, -450)]

  set(edit mapper, "target", 1, -200)
  expect cycle(edit mapper) == [(15, 1_000_200), (15, -450)]

  release(edit mapper, "target", 1)
  expect cycle(edit mapper) == [(15, 1_000_200), (15, -200)]
  expect mapper.outputs.force_count() == 0
}

test "forcing again replaces the value, and releasing what isn't forced does nothing" {
  var mapper = running(axes_that_never_trip())
  force(edit mapper, "control", 0, 7)
  force(edit mapper, "control", 0, 0)
  force(edit mapper, "control", 1, 15)
  release(edit mapper, "target", 0)
  expect mapper.outputs.force_count() == 2

  for drive in 0..2 { set(edit mapper, "control", drive, 31) }
  expect cycle(edit mapper) == [(0, 1_000_100), (15, -400)]

  for _ in 0..2 { release(edit mapper, "control", 0) }
  expect cycle(edit mapper) == [(31, 1_000_100), (15, -400)]
  expect mapper.outputs.force_count() == 1
}

test "a target that was never set can be forced, and follows again after the release" {
  var mapper = signalmap.compile([axes_that_never_trip()])
  force(edit mapper, "target", 1, 25)
  expect pack(edit mapper) == [(6, 0), (6, 0)]
  expect cycle(edit mapper) == [(6, 1_000_000), (6, 25)]

  release(edit mapper, "target", 1)
  unpack(edit mapper, actuals: [1_000_000, -470])
  expect pack(edit mapper) == [(6, 1_000_000), (6, -470)]
}

// The owner's cases stop here. The rest are where a force meets the rules in NOTES.md.
test "a marked drive is sent none of its forces until the mark is cleared" {
  var mapper = running(each(axes(), axes_that_never_trip()))
  for drive in 0..2 { force(edit mapper, "control", drive, 7) }
  mapper.outputs.set_faulty(1, true)
  force(edit mapper, "target", 1, 25)
  expect cycle(edit mapper) == [(7, 1_000_100), (6, -500)]
  expect mapper.outputs.force_count() == 3 and forced(mapper, "target", 1) == 25

  mapper.outputs.set_faulty(1, false)
  expect cycle(edit mapper) == [(7, 1_000_100), (7, 25)]
}

test "a tripped drive is sent none of its forces, and its reset releases them" {
  var mapper = running(axes())
  for drive in 0..2 { force(edit mapper, "control", drive, 7) }
  unpack(edit mapper, errors: [0, 9])
  force(edit mapper, "target", 1, 25)
  expect pack(edit mapper) == [(7, 1_000_100), (6, -500)]
  expect mapper.outputs.force_count() == 3

  // Drive 0 isn't tripped, so it keeps its force.
  for drive in 0..2 { mapper.outputs.reset(drive) }
  expect cycle(edit mapper) == [(7, 1_000_100), (6, -500)]
  expect mapper.outputs.force_count() == 1
  expect forced(mapper, "control", 1) is none and forced(mapper, "target", 1) is none

  force(edit mapper, "control", 1, 128)
  expect cycle(edit mapper) == [(7, 1_000_100), (128, -500)]
}

test "the pack that finds blocks lost already sends no force" {
  var mapper = running(axes())
  force(edit mapper, "target", 1, 25)
  for _ in 0..2 { expect pack(edit mapper) == [(15, 1_000_100), (15, 25)] }
  expect pack(edit mapper) == [(6, 1_000_000), (6, -500)]
}

fn target_report(drive: Int, value: Int, is_force: Bool = false) -> TooLarge {
  TooLarge { group: "axes", name: "target", drive, value, is_force }
}

test "a forced target that's too large is reported, and its axis stays where it stands" {
  var mapper = running(axes_that_never_trip())
  force(edit mapper, "target", 0, 3_000_000_000)
  expect cycle(edit mapper, reported: 1) == [(15, 1_000_000), (15, -400)]
  expect mapper.outputs.too_large() == [target_report(0, 3_000_000_000, is_force: true)]

  release(edit mapper, "target", 0)
  expect cycle(edit mapper) == [(15, 1_000_100), (15, -400)]
}

test "a force that's too large trips its drive where the group asks, even if it's marked" {
  var mapper = running(axes())
  mapper.outputs.set_faulty(0, each(false, true))
  force(edit mapper, "target", 0, 3_000_000_000)
  expect cycle(edit mapper, reported: 1) == [(6, 1_000_000), (15, -400)]
  expect trips(mapper) == (1, :too_large, none)

  mapper.outputs.reset(0)
  expect cycle(edit mapper) == [(6, 1_000_000), (15, -400)]
  expect trips(mapper) == (0, none, none)
}

test "a force doesn't hide a value of the controller's that's too large" {
  does_trip = each(false, true)
  var mapper = running(Group { ..axes(), trips_on_too_large: does_trip })
  force(edit mapper, "target", 0, 25)
  set(edit mapper, "target", 0, 3_000_000_000)
  sent = if does_trip { (6, 1_000_000) } else { (15, 25) }
  expect cycle(edit mapper, reported: 1) == [sent, (15, -400)]
  expect mapper.outputs.too_large() == [target_report(0, 3_000_000_000)]
  expect forced(mapper, "target", 0) == 25
}

test "a value and a force that are both too large are each reported, the value first" {
  var mapper = running(axes_that_never_trip())
  force(edit mapper, "target", 0, 3_000_000_000)
  for drive in 0..2 { set(edit mapper, "target", drive, 4_000_000_000) }
  expect cycle(edit mapper, reported: 3) == [(15, 1_000_000), (15, -500)]
  expect mapper.outputs.too_large() == [
    target_report(0, 4_000_000_000),
    target_report(0, 3_000_000_000, is_force: true),
    target_report(1, 4_000_000_000),
  ]
}
