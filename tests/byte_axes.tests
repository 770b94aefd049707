// The owner's worked cases for two axes whose signals are bytes. A pair is a drive's control and
// target.

import signalmap { Direction, Frame, Group, Mapper, ShortBlock, Signal, TripCause }
import ./lookups { failed_lookup }
import ./helpers/machines { signal }

fn axes_that_never_trip() -> Group {
  target = Signal { ..signal("target", 8, 8, :signed), follows: "actual" }
  Group {
    name: "axes",
    drives: 2,
    inputs: Frame { bits: 16, signals: [signal("error", 0, 8), signal("actual", 8, 8, :signed)] },
    outputs: Frame { bits: 16, signals: [signal("control", 0, 8, safe: 6), target] },
  }
}

fn axes() -> Group {
  Group {
    ..axes_that_never_trip(),
    fault_input: "error",
    tolerated_misses: 2,
    trips_on_too_large: true,
  }
}

fn unpack(edit mapper: Mapper, errors: [u8; 2] = [0, 0]) {
  mapper.unpack([errors[0], 100, errors[1], 50])
}

fn packed_bytes(edit mapper: Mapper, reported: Int = 0) -> List<u8> {
  var block = List.filled(mapper.outputs.block_size(), u8(0))
  expect mapper.pack(edit block) == reported
  expect mapper.outputs.too_large().size == reported
  block
}

fn pack(edit mapper: Mapper, reported: Int = 0) -> List<(u8, u8)> {
  block = packed_bytes(edit mapper, reported)
  [(block[0], block[1]), (block[2], block[3])]
}

fn set(edit mapper: Mapper, name: Str, drive: Int, value: Int) {
  mapper.outputs.set(mapper.outputs.find("axes", name), drive, value)
}

fn force(edit mapper: Mapper, name: Str, drive: Int, value: Int) {
  mapper.outputs.force(mapper.outputs.find("axes", name), drive, value)
}

fn enable_both(edit mapper: Mapper) {
  for drive in 0..2 { set(edit mapper, "control", drive, 15) }
}

fn trips(mapper: Mapper) -> (Int, TripCause?, TripCause?) {
  (mapper.outputs.trip_count(), mapper.outputs.trip_cause(0), mapper.outputs.trip_cause(1))
}

fn running(group: Group) -> Mapper {
  var mapper = signalmap.compile([group])
  unpack(edit mapper)
  enable_both(edit mapper)
  for drive, position in [110, 60] { set(edit mapper, "target", drive, position) }
  expect pack(edit mapper) == [(15, 110), (15, 60)]
  mapper
}

// The error is drive 0's.
fn cycle(edit mapper: Mapper, error: u8 = 0, reported: Int = 0) -> List<(u8, u8)> {
  unpack(edit mapper, errors: [error, 0])
  pack(edit mapper, reported)
}

test "an axis is held until the first block, and a valve isn't" {
  valves = Group {
    name: "valves",
    drives: 1,
    outputs: Frame { bits: 8, signals: [signal("open", 0, 8)] },
  }

  var mapper = signalmap.compile([each(axes(), axes_that_never_trip()), valves])
  enable_both(edit mapper)
  mapper.outputs.set(mapper.outputs.find("valves", "open"), 2, 1)
  force(edit mapper, "target", 1, 25)
  expect packed_bytes(edit mapper) == [6, 0, 6, 0, 1]

  expect mapper.unpack([0, 100, 0]) fails ShortBlock { size: 3, needed: 4 }
  expect packed_bytes(edit mapper) == [6, 0, 6, 0, 1]
  expect trips(mapper) == (0, none, none) and mapper.outputs.force_count() == 1
  expect not mapper.outputs.is_faulty(0) and not mapper.outputs.is_faulty(1)

  unpack(edit mapper)
  expect packed_bytes(edit mapper) == [15, 100, 15, 25, 1]
}

test "misses, reports and trips go on before the first block" {
  var mapper = signalmap.compile([axes()])
  enable_both(edit mapper)
  set(edit mapper, "target", 0, 200)
  for _ in 0..2 {
    expect pack(edit mapper, reported: 1) == [(6, 0), (6, 0)]
    expect trips(mapper) == (1, :too_large, none)
  }

  expect pack(edit mapper, reported: 1) == [(6, 0), (6, 0)]
  expect trips(mapper) == (2, :too_large, :lost_blocks)

  unpack(edit mapper, errors: [0, 9])
  for drive in 0..2 { mapper.outputs.reset(drive) }
  enable_both(edit mapper)
  expect pack(edit mapper) == [(15, 100), (6, 50)]
  expect trips(mapper) == (1, none, :fault)
}

test "a drive that comes back from lost blocks with a fault is tripped for it by the reset" {
  var mapper = running(axes())
  for _ in 0..3 { _ = pack(edit mapper) }
  unpack(edit mapper, errors: [9, 0])
  expect trips(mapper) == (2, :lost_blocks, :lost_blocks)

  force(edit mapper, "target", 0, 20)
  mapper.outputs.reset(0)
  expect trips(mapper) == (2, :fault, :lost_blocks)
  expect mapper.outputs.force_count() == 0
  set(edit mapper, "control", 0, 15)
  expect cycle(edit mapper, error: 9) == [(6, 100), (6, 50)]

  mapper.outputs.reset(0)
  expect cycle(edit mapper, error: 9) == [(6, 100), (6, 50)]
  expect trips(mapper) == (1, none, :lost_blocks)
  set(edit mapper, "control", 0, 128)
  expect cycle(edit mapper, error: 9) == [(128, 100), (6, 50)]
}

test "a fault that changes or returns during its own trip takes just one more reset" {
  var mapper = running(axes())
  between = each(u8(7), 0, 9)
  for error in [9, between, 9] { unpack(edit mapper, errors: [error, 0]) }
  mapper.outputs.reset(0)
  if between != 9 {
    expect trips(mapper) == (1, :fault, none)
    mapper.outputs.reset(0)
  }

  expect trips(mapper) == (0, none, none)
  set(edit mapper, "control", 0, 128)
  expect cycle(edit mapper, error: 9) == [(128, 100), (15, 60)]
}

// Trips drive 0 for a target that's too large, and then gives it a fault.
fn with_fault_waiting() -> Mapper {
  var mapper = running(axes())
  set(edit mapper, "target", 0, 200)
  expect cycle(edit mapper, reported: 1) == [(6, 100), (15, 60)]
  unpack(edit mapper, errors: [9, 0])
  expect trips(mapper) == (1, :too_large, none)
  mapper
}

test "a fault that has gone before the reset no longer waits" {
  var mapper = with_fault_waiting()
  unpack(edit mapper)
  mapper.outputs.reset(0)
  expect trips(mapper) == (0, none, none)
  set(edit mapper, "control", 0, 15)
  expect cycle(edit mapper) == [(15, 100), (15, 60)]
}

test "a fault that goes only after the reset has tripped its drive, however long it waited" {
  var mapper = with_fault_waiting()
  for _ in 0..each(0, 2) { unpack(edit mapper, errors: [9, 0]) }
  mapper.outputs.reset(0)
  expect cycle(edit mapper) == [(6, 100), (15, 60)]
  expect trips(mapper) == (1, :fault, none)
}

fn reports(mapper: Mapper) -> List<(Bool, Text)> {
  mapper.outputs.too_large().map(report => (report.is_force, "{report}"))
}

test "a report says whether it's the force or the value that's too large" {
  var mapper = running(axes_that_never_trip())
  of_value: (Bool, Text) = (false, "200 doesn't fit target of drive 0, in axes")
  of_force: (Bool, Text) = (true, "forced value 200 doesn't fit target of drive 0, in axes")
  force(edit mapper, "target", 0, 50)
  set(edit mapper, "target", 0, 200)
  expect cycle(edit mapper, reported: 1) == [(15, 50), (15, 60)]
  expect reports(mapper) == [of_value]

  force(edit mapper, "target", 0, 200)
  expect cycle(edit mapper, reported: 2) == [(15, 100), (15, 60)]
  expect reports(mapper) == [of_value, of_force]

  set(edit mapper, "target", 0, 50)
  expect cycle(edit mapper, reported: 1) == [(15, 100), (15, 60)]
  expect reports(mapper) == [of_force]
}

test "a failed lookup says whether it was for an input or an output" {
  mapper = signalmap.compile([axes()])
  expect failed_lookup(mapper, :output, "axes", "actual")
    == "the wiring list has no such output as actual in axes"
  expect failed_lookup(mapper, :input, "axes", "control")
    == "the wiring list has no such input as control in axes"
  expect failed_lookup(mapper, :input, "axis", "actual")
    == "the wiring list has no such input as actual in axis"
}
