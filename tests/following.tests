import signalmap { Frame, Group, Mapper, Sign, Signal }
import ./helpers/machines { signal }

// Each drive's 64-bit target follows its actual position, whose own safe value is different.
fn axes(drives: Int, width: Int, sign: Sign) -> Mapper {
  target = Signal { ..signal("target", 0, 64, sign, safe: 3), follows: "actual" }
  inputs = Frame { bits: 64, signals: [signal("actual", 0, width, sign, safe: 4)] }
  outputs = Frame { bits: 64, signals: [target] }
  signalmap.compile([Group { name: "axes", drives, inputs, outputs }])
}

fn receive(edit mapper: Mapper, actuals: [u64]) {
  var block = List<u8>()
  for actual in actuals { block.put_le64(actual) }
  mapper.unpack(block)
}

fn targets(edit mapper: Mapper, too_large: Int = 0) -> List<u64> {
  var block = List.filled(mapper.outputs.block_size(), u8(0))
  expect mapper.pack(edit block) == too_large
  List.filled_by(block.size / 8, drive => block.load_le64(8 * drive))
}

test "an output has its own listed safe value until a block is unpacked" {
  var mapper = axes(3, 8, :signed)
  mapper.outputs.set_faulty(0, true)
  mapper.outputs.set_wide(mapper.outputs.find("axes", "target"), 1, i128(1) << 63)
  expect targets(edit mapper, too_large: 1) == [3, 3, 3]

  // The last is negative, so its sign is extended to the wider field.
  receive(edit mapper, [10, 20, 0xfe])
  expect targets(edit mapper, too_large: 1) == [10, 20, u64.wrap(-2)]
}

test "each form of set ends the following, even with the listed safe value" {
  var mapper = axes(1, 8, :signed)
  target = mapper.outputs.find("axes", "target")
  receive(edit mapper, [10])
  expect targets(edit mapper) == [10]
  match each(0..3) {
    0 => mapper.outputs.set(target, 0, 3)
    1 => mapper.outputs.set_wide(target, 0, 3)
    else => mapper.outputs.set_all(target, [3])
  }

  receive(edit mapper, [11])
  expect targets(edit mapper) == [3]
}

test "an unsigned 64-bit input is followed whole" {
  var mapper = axes(2, 64, :unsigned)
  receive(edit mapper, [u64.max_value(), u64(1) << 63])
  mapper.outputs.set(mapper.outputs.find("axes", "target"), 1, -1)
  expect targets(edit mapper, too_large: 1) == [u64.max_value(), u64(1) << 63]
}
