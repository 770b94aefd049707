// Two drives with a byte each way, for the cases that try one cause of a trip at a time.

import signalmap { Frame, Group, Mapper, TripCause }
import ./machines { signal }

// It has no options, so that each test can turn on just those that it needs.
pub fn pumps() -> Group {
  Group {
    name: "pumps",
    drives: 2,
    inputs: Frame { bits: 8, signals: [signal("error", 0, 8, safe: 1)] },
    outputs: Frame { bits: 8, signals: [signal("flow", 0, 8, safe: 9)] },
  }
}

pub fn set_flow(edit mapper: Mapper, drive: Int, value: i128) {
  mapper.outputs.set_wide(mapper.outputs.find("pumps", "flow"), drive, value)
}

// Compiles a group, and sets its flows to 50 and 60.
pub fn flowing(group: Group) -> Mapper {
  var mapper = signalmap.compile([group])
  mapper.outputs.set_all(mapper.outputs.find("pumps", "flow"), [50, 60])
  mapper
}

pub fn sent(edit mapper: Mapper) -> List<u8> {
  var block = List.filled(mapper.outputs.block_size(), u8(0))
  _ = mapper.pack(edit block)
  block
}

pub fn causes(mapper: Mapper) -> List<TripCause?> {
  found = List.filled_by(mapper.outputs.drive_count(), drive => mapper.outputs.trip_cause(drive))
  expect mapper.outputs.trip_count() == found.count(cause => cause is not none)
  for drive, cause in found {
    expect mapper.outputs.is_tripped(drive) == (cause is not none)
  }

  found
}
