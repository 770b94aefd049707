// Copies evenly spaced windows of 64 bits between a packed block and a list of words, one at a
// time. Most groups of drives take the quicker way in shuffles.stet instead.

// The first window starts at first_bit of the block, and the others follow at the stride.
pub data Windows { first_bit: Size, stride: Size }

pub inline fn Windows.skip(self, count: Size) -> Windows {
  Windows { first_bit: @first_bit + count * @stride, stride: @stride }
}

// The same as `gather`, for the first window alone.
pub inline fn Windows.read_first(self, block: [u8]) -> u64 {
  require block.size >= 8, @start_inside(block.size, 1)

  at = @first_bit >> 3
  if at + 9 <= block.size { return window_at(block, @first_bit) }
  last = block.size - 8
  block.load_le64(last) >> (@first_bit - 8 * last)
}

// The same as `scatter`, for the first window alone.
pub inline fn Windows.write_first(self, word: u64, mask: u64, edit block: [u8]) {
  require block.size >= 8, @start_inside(block.size, 1)

  at = min(@first_bit >> 3, block.size - 8)
  offset = @first_bit - 8 * at
  block.store_le64(at, (block.load_le64(at) & ~(mask <<% offset)) | (word <<% offset))
  if offset < 8 and ninth_byte(mask, offset) != 0 {
    block[at + 8] = (block[at + 8] & ~ninth_byte(mask, offset)) | ninth_byte(word, offset)
  }
}

// Any bits past the end of the block are read as zeros.
pub simd fn Windows.gather(self, block: [u8], edit words: [u64]) {
  require @start_inside(block.size, words.size)

  roomy = @count_with_room(block.size, words.size)
  if @are_on_bytes() {
    var at = @first_bit >> 3
    for edit word in words[..roomy] {
      word = block.load_le64(at)
      at += @stride >> 3
    }
  } else {
    var bit = @first_bit
    for edit word in words[..roomy] {
      word = window_at(block, bit)
      bit += @stride
    }
  }

  // The rest start within eight bytes of the end, so they have no ninth byte.
  for i in roomy..words.size {
    bit = @first_bit + i * @stride
    words[i] = block[bit >> 3..].load_le64_padded() >> (bit & 7)
  }
}

// Replaces the bits of the mask in each window, and leaves the rest of the block as it was. The
// words can't have bits outside the mask. No two windows' masks may meet, or pass the block's end.
pub simd fn Windows.scatter(self, words: [u64], mask: u64, edit block: [u8]) {
  require @start_inside(block.size, words.size)

  roomy = @count_with_room(block.size, words.size)
  if @are_on_bytes() {
    var at = @first_bit >> 3
    for word in words[..roomy] {
      block.store_le64(at, (block.load_le64(at) & ~mask) | word)
      at += @stride >> 3
    }
  } else {
    var bit = @first_bit
    for word in words[..roomy] {
      at = bit >> 3
      phase = bit & 7
      block.store_le64(at, (block.load_le64(at) & ~(mask <<% phase)) | (word <<% phase))
      block[at + 8] = (block[at + 8] & ~ninth_byte(mask, phase)) | ninth_byte(word, phase)
      bit += @stride
    }
  }

  // The rest start within eight bytes of the end, so they have no ninth byte.
  for i in roomy..words.size {
    bit = @first_bit + i * @stride
    var byte_mask = mask <<% (bit & 7), bytes = words[i] <<% (bit & 7)
    for edit byte in block[bit >> 3..] {
      byte = (byte & ~u8.wrap(byte_mask)) | u8.wrap(bytes)
      byte_mask >>= 8
      bytes >>= 8
    }
  }
}

// Reads nine bytes, by two loads that overlap and agree where they do.
inline fn window_at(block: [u8], bit: Size) -> u64 {
  at = bit >> 3
  (block.load_le64(at) >> (bit & 7)) | (block.load_le64(at + 1) <<% (8 - (bit & 7)))
}

// Returns the bits that shifting a word left by the phase would push out of it.
inline fn ninth_byte(word: u64, phase: Int) -> u8 {
  require 0 <= phase < 8

  u8(word >> 56 >> (8 - phase))
}

pub inline fn Windows.start_inside(self, block_size: Size, count: Size) -> Bool {
  count == 0 or i128(@first_bit) + i128(count - 1) * @stride < 8 * block_size
}

inline fn Windows.are_on_bytes(self) -> Bool { (@first_bit | @stride) & 7 == 0 }

// Counts the first windows that have nine bytes of the block, which is the most that one can touch.
inline fn Windows.count_with_room(self, block_size: Size, count: Size) -> Size {
  var roomy = count
  while roomy > 0 and ((@first_bit + (roomy - 1) * @stride) >> 3) + 9 > block_size { roomy -= 1 }
  roomy
}
