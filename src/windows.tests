import random
import /tests/helpers/machines { any_bytes }

test "scattering changes only the masked bits, and gathering reads them back" {
  var rng = random.new(1)
  for stride in 1..=80 {
    for first_bit in [0, 3, 7, 8] {
      for count in [1, 2, 90] {
        // The block ends with the last window's last masked bit.
        width = min(stride, 64)
        mask = (u64.max_value() >> (64 - width)) & ~u64(0b10_0010)
        words = List.filled_by(count, _ => any_bytes(edit rng, 8).load_le64(0) & mask)
        var block = any_bytes(edit rng, (first_bit + (count - 1) * stride + width).ceil_div(8))

        var expected = copy block
        for i, word in words {
          for k in 0..width {
            if (mask >> k) & 1 == 0 { continue }
            bit = first_bit + i * stride + k
            expected[bit / 8] &= ~(u8(1) << (bit % 8))
            expected[bit / 8] |= u8((word >> k) & 1) << (bit % 8)
          }
        }

        windows = Windows { first_bit, stride }
        windows.scatter(words, mask, edit block)
        expect block == expected

        var gathered = List.filled(count, u64(0))
        windows.gather(block, edit gathered)
        expect gathered.map(word => word & mask) == words
      }
    }
  }
}

test "one window is read and written as it is among many, even at the end of a block" {
  var rng = random.new(1)
  for first_bit in 0..128 {
    windows = Windows { first_bit, stride: 64 }
    mask = u64.max_value() >> max(0, first_bit - 64)
    word = any_bytes(edit rng, 8).load_le64(0) & mask
    var block = any_bytes(edit rng, 16), expected = copy block, gathered = [u64(0)]
    windows.gather(block, edit gathered)
    expect windows.read_first(block) == gathered[0]

    windows.scatter([word], mask, edit expected)
    windows.write_first(word, mask, edit block)
    expect block == expected
  }
}
