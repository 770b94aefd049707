// The owner's worked cases for two axes whose signals are bytes. A pair is a drive's control and
// target.

import signalmap { Frame, Group, Mapper, ShortBlock, Signal, TripCause }
import ./machines { signal }

fn axes_that_never_trip() -> Group {
  target = Signal { ..signal("target", 8, 8, :signed), follows: "actual" }
  Group {
    name: "axes",
    drives: 2,
    inputs: Frame { bits: 16, signals: [signal("error", 0, 8), signal("actual", 8, 8, :signed)] },
    outputs: Frame { bits: 16, signals: [signal("control", 0, 8, safe: 6), target] },
  }
}

fn axes() -> Group {
  Group {
    ..axes_that_never_trip(),
    fault_input: "error",
    tolerated_misses: 2,
    trips_on_too_large: true,
  }
}

fn unpack(edit mapper: Mapper, errors: [u8; 2] = [0, 0]) {
  mapper.unpack([errors[0], 100, errors[1], 50])
}

fn packed_bytes(edit mapper: Mapper, reported: Int = 0) -> List<u8> {
  var block = List.filled(mapper.outputs.block_size(), u8(0))
  expect mapper.pack(edit block) == reported
  expect mapper.outputs.too_large().size == reported
  block
}

fn pack(edit mapper: Mapper, reported: Int = 0) -> List<(u8, u8)> {
  block = packed_bytes(edit mapper, reported)
  [(block[0], block[1]), (block[2], block[3])]
}

fn set(edit mapper: Mapper, name: Str, drive: Int, value: Int) {
  mapper.outputs.set(mapper.outputs.find("axes", name), drive, value)
}

fn force(edit mapper: Mapper, name: Str, drive: Int, value: Int) {
  mapper.outputs.force(mapper.outputs.find("axes", name), drive, value)
}

fn enable_both(edit mapper: Mapper) {
  for drive in 0..2 { set(edit mapper, "control", drive, 15) }
}

fn trips(mapper: Mapper) -> (Int, TripCause?, TripCause?) {
  (mapper.outputs.trip_count(), mapper.outputs.trip_cause(0), mapper.outputs.trip_cause(1))
}

test "an axis is held until the first block, and a valve isn't" {
  valves = Group {
    name: "valves",
    drives: 1,
    outputs: Frame { bits: 8, signals: [signal("open", 0, 8)] },
  }

  var mapper = signalmap.compile([each(axes(), axes_that_never_trip()), valves])
  enable_both(edit mapper)
  mapper.outputs.set(mapper.outputs.find("valves", "open"), 2, 1)
  force(edit mapper, "target", 1, 25)
  expect packed_bytes(edit mapper) == [6, 0, 6, 0, 1]

  expect mapper.unpack([0, 100, 0]) fails ShortBlock { size: 3, needed: 4 }
  expect packed_bytes(edit mapper) == [6, 0, 6, 0, 1]
  expect trips(mapper) == (0, none, none) and mapper.outputs.force_count() == 1
  expect not mapper.outputs.is_faulty(0) and not mapper.outputs.is_faulty(1)

  unpack(edit mapper)
  expect packed_bytes(edit mapper) == [15, 100, 15, 25, 1]
}

test "misses, reports and trips go on before the first block" {
  var mapper = signalmap.compile([axes()])
  enable_both(edit mapper)
  set(edit mapper, "target", 0, 200)
  for _ in 0..2 {
    expect pack(edit mapper, reported: 1) == [(6, 0), (6, 0)]
    expect trips(mapper) == (1, :too_large, none)
  }

  expect pack(edit mapper, reported: 1) == [(6, 0), (6, 0)]
  expect trips(mapper) == (2, :too_large, :lost_blocks)
}
