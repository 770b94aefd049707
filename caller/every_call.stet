// Makes each of the package's calls, for the scripts that release it from another project. Each
// line of `make_calls` stands alone, so that slow/release_each_call.sh can keep just that one.

import signalmap { Frame, Group, Input, Mapper, Output, Signal }

data Rig { mapper: Mapper, actual: Input, target: Output, values: List<Int>, block: List<u8> }

// A caller's own claims may use the package's public terms, even by an earlier name.
fn reports(mapper: Mapper) -> List<signalmap.TooLarge> {
  claim every report in result { mapper.outputs.is_true(report) }

  mapper.outputs.too_large()
}

fn make_calls(edit rig: Rig) {
  if not rig.mapper.inputs.needs_mapper() { rig.mapper.inputs.unpack([0, 100, 0, 50]) }
  rig.mapper.unpack([0, 100, 9, 50])
  rig.values[0] = rig.mapper.inputs.get(rig.actual, 0)
  rig.values[0] = Int(rig.mapper.inputs.get_wide(rig.actual, 0))
  rig.values[0] = rig.mapper.inputs.aligned().size
  rig.values[0] = rig.mapper.inputs.slot(rig.actual).word(0)
  rig.values[0] = rig.mapper.inputs.block_size() + rig.mapper.outputs.block_size()
  rig.values[0] = rig.mapper.inputs.shift_count() + rig.mapper.outputs.shift_count()
  rig.values[0] = rig.mapper.outputs.drives(rig.target).room()
  rig.values[0] = rig.mapper.outputs.drive_count()
  rig.values[0] = rig.mapper.outputs.trip_count()
  rig.values[0] = Int(rig.mapper.outputs.is_tripped(1))
  rig.values[0] = Int(rig.mapper.outputs.trip_cause(1) == :fault)
  rig.values[0] = Int(rig.mapper.outputs.is_faulty(1))
  rig.values[0] = rig.mapper.outputs.force_count()
  rig.values[0] = Int(rig.mapper.outputs.is_forced(rig.target, 1))
  rig.values[0] = Int(rig.mapper.outputs.forced_value(rig.target, 1) == 25)
  rig.values[0] = "{rig.mapper.outputs.too_large()}".size
  rig.values[0] = reports(rig.mapper).size
  rig.mapper.inputs.get_all(rig.actual, edit rig.values)
  rig.mapper.outputs.set_all(rig.target, [1, 2])
  rig.mapper.outputs.set_wide(rig.target, 0, 3)
  rig.mapper.outputs.set(rig.target, 1, 60)
  rig.mapper.outputs.set_faulty(1, false)
  rig.mapper.outputs.force(rig.target, 0, 25)
  rig.mapper.outputs.release(rig.target, 1)
  rig.mapper.outputs.reset(1)
  if not rig.mapper.outputs.needs_mapper() { _ = rig.mapper.outputs.pack(edit rig.block) }
  _ = rig.mapper.pack(edit rig.block)
}

fn main() {
  error = Signal { name: "error", position: 0, width: 8, sign: :unsigned, safe: 0 }
  actual = Signal { name: "actual", position: 8, width: 8, sign: :signed, safe: 0 }
  plain = Group {
    name: "axes",
    drives: 2,
    inputs: Frame { bits: 16, signals: [error, actual] },
    outputs: Frame { bits: 8, signals: [Signal { ..actual, name: "target", position: 0 }] },
  }

  var protected = Group {
    ..plain,
    fault_input: "error",
    tolerated_misses: 2,
    trips_on_too_large: true,
  }

  protected.outputs.signals[0].follows = "actual"
  for group in [plain, protected] {
    mapper = signalmap.compile([group])
    var rig = Rig {
      actual: mapper.inputs.find("axes", "actual"),
      target: mapper.outputs.find("axes", "target"),
      values: [0, 0],
      block: [0, 0],
      mapper,
    }

    make_calls(edit rig)
    Console.print("{rig.values} {rig.block.map(byte => Int(byte))}")
  }
}
