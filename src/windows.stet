// Copies evenly spaced windows of 64 bits between a packed block and a list of words.

// The first window starts at first_bit of the block, and the others follow at the stride.
pub data Windows { first_bit: Size, stride: Size }

// Each window has to start inside the block. Any bits past its end are read as zeros.
pub simd fn Windows.gather(self, block: [u8], edit words: [u64]) {
  roomy = @count_with_room(block.size, words.size)
  if @are_on_bytes() {
    var at = @first_bit >> 3
    for edit word in words[..roomy] {
      word = block.load_le64(at)
      at += @stride >> 3
    }
  } else {
    var bit = @first_bit
    for edit word in words[..roomy] {
      // The two loads overlap, and agree where they do.
      at = bit >> 3
      word = (block.load_le64(at) >> (bit & 7)) | (block.load_le64(at + 1) <<% (8 - (bit & 7)))
      bit += @stride
    }
  }

  for i in roomy..words.size {
    bit = @first_bit + i * @stride
    words[i] = block[bit >> 3..].load_le64_padded() >> (bit & 7)
  }
}

inline fn Windows.are_on_bytes(self) -> Bool { (@first_bit | @stride) & 7 == 0 }

// Counts the first windows that have nine bytes of the block, which is the most that one can touch.
inline fn Windows.count_with_room(self, block_size: Size, count: Size) -> Size {
  var roomy = count
  while roomy > 0 and ((@first_bit + (roomy - 1) * @stride) >> 3) + 9 > block_size { roomy -= 1 }
  roomy
}
