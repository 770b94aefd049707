import signalmap { Frame, Group, Mapper, ShortBlock, TripCause }
import sim
import tasks
import ./helpers/machines { signal }

// Two drives with a byte each way, and no options.
fn pumps() -> Group {
  Group {
    name: "pumps",
    drives: 2,
    inputs: Frame { bits: 8, signals: [signal("error", 0, 8, safe: 1)] },
    outputs: Frame { bits: 8, signals: [signal("flow", 0, 8, safe: 9)] },
  }
}

fn set_flow(edit mapper: Mapper, drive: Int, value: i128) {
  mapper.outputs.set_wide(mapper.outputs.find("pumps", "flow"), drive, value)
}

// Compiles a group, and sets its flows to 50 and 60.
fn running(group: Group) -> Mapper {
  var mapper = signalmap.compile([group])
  mapper.outputs.set_all(mapper.outputs.find("pumps", "flow"), [50, 60])
  mapper
}

fn sent(edit mapper: Mapper) -> List<u8> {
  var block = List.filled(mapper.outputs.block_size(), u8(0))
  _ = mapper.pack(edit block)
  block
}

fn causes(mapper: Mapper) -> List<TripCause?> {
  found = List.filled_by(mapper.outputs.drive_count(), drive => mapper.outputs.trip_cause(drive))
  expect mapper.outputs.trip_count() == found.count(cause => cause is not none)
  for drive, cause in found {
    expect mapper.outputs.is_tripped(drive) == (cause is not none)
  }

  found
}

test "misses are counted from compiling, and a trip outlasts them" {
  misses = each(0..3)
  var mapper = running(Group { ..pumps(), tolerated_misses: misses })
  for _ in 0..misses { expect sent(edit mapper) == [50, 60] }
  expect causes(mapper) == [none, none]
  expect sent(edit mapper) == [9, 9]

  mapper.unpack([3, 4])
  expect sent(edit mapper) == [9, 9]
  expect causes(mapper) == [:lost_blocks, :lost_blocks]
  expect mapper.inputs.get(mapper.inputs.find("pumps", "error"), 1) == 4
}

test "an unpack restarts the count, and a short block counts as neither call" {
  var mapper = running(Group { ..pumps(), tolerated_misses: 1 }), short = [u8(0)]
  for unpacks in 1..4 {
    for _ in 0..unpacks { mapper.unpack([0, 0]) }
    for _ in 0..2 {
      expect sent(edit mapper) == [50, 60]
      expect mapper.pack(edit short) fails ShortBlock { size: 1, needed: 2 }
    }
  }

  expect mapper.unpack(short) fails ShortBlock { size: 1, needed: 2 }
  expect sent(edit mapper) == [9, 9]
}

test "each group tolerates its own number of misses" {
  var mapper = signalmap.compile([
    Group { ..pumps(), tolerated_misses: each(none, some(1), some(Int.max_value())) },
    Group { name: "sensor", drives: 1, tolerated_misses: 0 },
  ])

  _ = sent(edit mapper)
  expect causes(mapper) == [none, none, :lost_blocks]
}

test "a value that's too large trips its own drive, marked or not, and is still reported" {
  var mapper = running(Group { ..pumps(), trips_on_too_large: true }), block = [u8(0); 2]
  value = each(i128(256), -1, (i128(1) << 64) + 5)
  mapper.outputs.set_faulty(1, each(false, true))
  set_flow(edit mapper, 1, value)
  expect mapper.pack(edit block) == 1
  expect mapper.outputs.too_large().map(report => (report.drive, report.value)) == [(1, value)]

  mapper.outputs.set_faulty(1, false)
  set_flow(edit mapper, 1, 60)
  expect sent(edit mapper) == [50, 9]
  expect causes(mapper) == [none, :too_large]
}

test "a value that's too large trips nothing unless a pack finds it" {
  var mapper = running(Group { ..pumps(), trips_on_too_large: true }), short = [u8(0)]
  set_flow(edit mapper, 0, 256)
  expect mapper.pack(edit short) fails ShortBlock { size: 1, needed: 2 }
  set_flow(edit mapper, 0, 255)
  expect sent(edit mapper) == [255, 60]
}

test "a pack that finds two causes gives lost blocks, and a later one changes no cause" {
  misses = each(0, 1)
  var mapper = running(Group { ..pumps(), tolerated_misses: misses, trips_on_too_large: true })
  set_flow(edit mapper, 0, 256)
  for _ in 0..2 { _ = sent(edit mapper) }
  expect causes(mapper) == [if misses == 0 { :lost_blocks } else { :too_large }, :lost_blocks]
}

test "a reset drops a tripped drive's values and reports, from before the trip or during it" {
  var mapper = running(Group { ..pumps(), trips_on_too_large: true })
  set_flow(edit mapper, 0, each(i128(256), i128.max_value()))
  _ = sent(edit mapper)
  if each(false, true) { set_flow(edit mapper, 0, 51) }
  for drive in 0..2 { mapper.outputs.reset(drive) }
  expect mapper.outputs.too_large() == []
  expect sent(edit mapper) == [9, 60]
  expect causes(mapper) == [none, none]

  set_flow(edit mapper, 0, 52)
  expect sent(edit mapper) == [52, 60]
}

test "a reset leaves the mark, and the other groups' values" {
  var mapper = signalmap.compile([
    Group { ..pumps(), name: "before", drives: 1 },
    Group { ..pumps(), name: "not fitted", drives: 0 },
    Group { ..pumps(), drives: 1, tolerated_misses: 0 },
    Group { ..pumps(), name: "nor this", drives: 0 },
    Group { ..pumps(), name: "after", drives: 1 },
  ])

  for drive, group in ["before", "pumps", "after"] {
    mapper.outputs.set(mapper.outputs.find(group, "flow"), drive, 50)
  }

  _ = sent(edit mapper)
  mapper.outputs.set_faulty(1, true)
  mapper.outputs.reset(1)
  expect mapper.outputs.is_faulty(1)
  mapper.outputs.set_faulty(1, false)
  mapper.unpack([0, 0, 0])
  expect sent(edit mapper) == [50, 9, 50]
  expect causes(mapper) == [none, none, none]
}

test "a fault in the first block trips its drive, even if it's the input's safe value" {
  var mapper = running(Group { ..pumps(), fault_input: "error" })
  expect sent(edit mapper) == [50, 60]
  mapper.unpack([0, 1])
  expect causes(mapper) == [none, :fault]
  expect sent(edit mapper) == [50, 9]
}

test "a fault trips again only if it differs from the block before" {
  var mapper = running(Group { ..pumps(), fault_input: "error" })
  mapper.unpack([7, 0])
  mapper.unpack([8, 0])
  mapper.outputs.reset(0)
  expect causes(mapper) == [:fault, none]  // Error 8 was waiting.
  mapper.outputs.reset(0)
  expect mapper.unpack([5]) fails ShortBlock { size: 1, needed: 2 }
  for (code, trips) in [(8, false), (0, false), (8, true), (8, false), (7, true)] {
    mapper.unpack([u8(code), 0])
    expect causes(mapper) == [if trips { :fault } else { none }, none]
    mapper.outputs.reset(0)
  }
}

test "an unsigned 64-bit input can be the fault input" {
  inputs = Frame { bits: 64, signals: [signal("error", 0, 64)] }
  var mapper = signalmap.compile([Group { name: "a", drives: 1, inputs, fault_input: "error" }])
  mapper.unpack((u64(1) << 63).le_bytes())
  expect causes(mapper) == [:fault]
}

fn with_each_option() -> List<Group> {
  var following = pumps()
  following.outputs.signals[0].follows = "error"
  [
    following,
    Group { ..pumps(), fault_input: "error" },
    Group { ..pumps(), tolerated_misses: 5 },
    Group { ..pumps(), trips_on_too_large: true },
  ]
}

test "a list with any option can't be unpacked or packed by half of its mapper" {
  groups = [Group { ..pumps(), name: "plain" }, each(with_each_option())]
  is_unpack = each(false, true)
  sim.allow_panics(1)
  expect tasks.isolated(() => {
    var mapper = signalmap.compile(groups), block = [u8(0); 4]
    if is_unpack { mapper.inputs.unpack(block) } else { _ = mapper.outputs.pack(edit block) }
  }) fails tasks.StopReport { .. }
}

test "a mapper that's put together from two wiring lists is refused" {
  group = each(with_each_option())
  is_unpack = each(false, true)
  sim.allow_panics(1)
  expect tasks.isolated(() => {
    var mapper = Mapper { inputs: running(pumps()).inputs, outputs: running(group).outputs }
    if is_unpack { mapper.unpack([0, 0]) } else { _ = sent(edit mapper) }
  }) fails tasks.StopReport { .. }
}

test "resetting a drive that doesn't exist, or asking after its trip, is a misuse" {
  (drive, call) = (each(-1, 2, Int.min_value(), Int.max_value()), each(0..3))
  sim.allow_panics(1)
  expect tasks.isolated(() => {
    var outputs = running(pumps()).outputs
    match call {
      0 => _ = outputs.is_tripped(drive)
      1 => _ = outputs.trip_cause(drive)
      else => outputs.reset(drive)
    }
  }) fails tasks.StopReport { .. }
}
