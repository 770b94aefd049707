import random
import /tests/helpers/machines { any_bytes }

data Layout { windows: Windows, count: Size, mask: u64, block_size: Size }

// Each block either ends with the last window's last masked bit, or has room for any piece.
fn layouts() -> List<Layout> {
  var found = List<Layout>()
  for stride in List.filled_by(80, i => i + 1) + [104, 136, 137, 255, 256] {
    width = min(stride, 64)
    mask = (u64.max_value() >> (64 - width)) & ~u64(0b10_0010)
    for phase in [0, 3, 7] {
      for count in [2, 25, 32] {
        windows = Windows { first_bit: 8 * piece + phase, stride }
        size = (windows.skip(count - 1).first_bit + width).ceil_div(8)
        for spare in [0, 400] {
          found.push(Layout { windows, count, mask, block_size: size + spare })
        }
      }
    }
  }

  found
}

test "shuffles read what taking each window by itself does" {
  var rng = random.new(1)
  for Layout { windows, count, mask, block_size } in layouts() {
    block = any_bytes(edit rng, block_size)
    var expected = List.filled(count, u64(0)), found = [u64(0); 32]
    windows.gather(block, edit expected)
    Shuffles.for_reading(Selection { windows, count, mask }).read<32>(block, 0, edit found)
    expect found[..count] == expected.map(window => window & mask)
  }
}

test "shuffles write what taking each window by itself does" {
  var rng = random.new(1)
  for Layout { windows, count, mask, block_size } in layouts() {
    var words = [u64(0); 32], block = any_bytes(edit rng, block_size)
    for edit word in words { word = any_bytes(edit rng, 8).load_le64(0) & mask }
    var expected = copy block
    windows.scatter(words[..count], mask, edit expected)

    shuffles = Shuffles.for_writing(Selection { windows, count, mask })
    if count > lanes {
      shuffles.write<32>(words, 0, count, edit block)
    } else {
      var row = [u64(0); lanes]
      row.copy_from(words[..lanes])
      shuffles.write<lanes>(row, 0, count, edit block)
    }

    expect block == expected
  }
}
