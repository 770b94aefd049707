// Copies evenly spaced windows of 64 bits between a packed block and a list of words, one at a
// time. Most groups of drives take the quicker way in shuffles.stet instead.

import ./bits { bit_at, is_window }

// The first window starts at first_bit of the block, and the others follow at the stride.
pub data Windows { first_bit: Size, stride: Size }

// The bit of the block at which a window starts.
pub spec fn Windows.start(self, index: Int) -> Int { @first_bit + index * @stride }

pub inline fn Windows.skip(self, count: Size) -> Windows {
  Windows { first_bit: @first_bit + count * @stride, stride: @stride }
}

// The same as `gather`, for the first window alone.
pub inline fn Windows.read_first(self, block: [u8]) -> u64 {
  require block.size >= 8, @start_inside(block.size, 1)
  claim is_window(block, @first_bit, result)

  at = @first_bit >> 3
  if at + 9 <= block.size { return window_at(block, @first_bit) }
  last = block.size - 8
  proof bits.bits_of_load(block, last)
  proof bits.bits_of_shifts(block.load_le64(last), @first_bit - 8 * last)
  block.load_le64(last) >> (@first_bit - 8 * last)
}

// The same as `scatter`, for the first window alone.
pub inline fn Windows.write_first(self, word: u64, mask: u64, edit block: [u8]) {
  require block.size >= 8, @start_inside(block.size, 1)

  at = min(@first_bit >> 3, block.size - 8)
  offset = @first_bit - 8 * at
  block.store_le64(at, (block.load_le64(at) & ~(mask <<% offset)) | (word <<% offset))
  if offset < 8 and ninth_byte(mask, offset) != 0 {
    block[at + 8] = (block[at + 8] & ~ninth_byte(mask, offset)) | ninth_byte(word, offset)
  }
}

// Any bits past the end of the block are read as zeros.
pub simd fn Windows.gather(self, block: [u8], edit words: [u64]) {
  require @start_inside(block.size, words.size)
  claim every i in 0..words.size { is_window(block, @start(i), words[i]) }

  roomy = @count_with_room(block.size, words.size)
  if @are_on_bytes() {
    var at = @first_bit >> 3
    for i in 0..roomy {
      invariant 8 * at == @start(i)
      invariant every j in 0..i { is_window(block, @start(j), words[j]) }

      proof bits.bits_of_load(block, at)
      words[i] = block.load_le64(at)
      at += @stride >> 3
    }
  } else {
    var bit = @first_bit
    for i in 0..roomy {
      invariant bit == @start(i)
      invariant every j in 0..i { is_window(block, @start(j), words[j]) }

      words[i] = window_at(block, bit)
      bit += @stride
    }
  }

  // The rest start within eight bytes of the end, so they have no ninth byte.
  for i in roomy..words.size {
    invariant every j in 0..i { is_window(block, @start(j), words[j]) }

    words[i] = last_window_at(block, @first_bit + i * @stride)
  }
}

// Replaces the bits of the mask in each window, and leaves the rest of the block as it was. The
// words can't have bits outside the mask. No two windows' masks may meet, or pass the block's end.
pub simd fn Windows.scatter(self, words: [u64], mask: u64, edit block: [u8]) {
  require @start_inside(block.size, words.size)

  roomy = @count_with_room(block.size, words.size)
  if @are_on_bytes() {
    var at = @first_bit >> 3
    for word in words[..roomy] {
      block.store_le64(at, (block.load_le64(at) & ~mask) | word)
      at += @stride >> 3
    }
  } else {
    var bit = @first_bit
    for word in words[..roomy] {
      at = bit >> 3
      phase = bit & 7
      block.store_le64(at, (block.load_le64(at) & ~(mask <<% phase)) | (word <<% phase))
      block[at + 8] = (block[at + 8] & ~ninth_byte(mask, phase)) | ninth_byte(word, phase)
      bit += @stride
    }
  }

  // The rest start within eight bytes of the end, so they have no ninth byte.
  for i in roomy..words.size {
    bit = @first_bit + i * @stride
    var byte_mask = mask <<% (bit & 7), bytes = words[i] <<% (bit & 7)
    for edit byte in block[bit >> 3..] {
      byte = (byte & ~u8.wrap(byte_mask)) | u8.wrap(bytes)
      byte_mask >>= 8
      bytes >>= 8
    }
  }
}

// Reads nine bytes, by two loads that overlap and agree where they do.
inline fn window_at(block: [u8], bit: Size) -> u64 {
  proved require bit / 8 + 9 <= block.size
  claim is_window(block, bit, result)

  at = bit >> 3
  (low, high) = (block.load_le64(at), block.load_le64(at + 1))
  proof {
    bits.bits_of_load(block, at)
    bits.bits_of_load(block, at + 1)
    bits.bits_of_shifts(low, bit & 7)
    bits.bits_of_shifts(high, 8 - (bit & 7))
    bits.bits_of_logic(low >> (bit & 7), high <<% (8 - (bit & 7)))
  }

  (low >> (bit & 7)) | (high <<% (8 - (bit & 7)))
}

inline fn last_window_at(block: [u8], bit: Size) -> u64 {
  proved require block.size - 9 < bit / 8 < block.size
  claim is_window(block, bit, result)

  word = block[bit >> 3..].load_le64_padded()
  prove every k in 0..64 { has_bit(word, k) == bit_at(block, 8 * (bit >> 3) + k) } by {
    prove u8.wrap(word >> (8 * (k / 8))) == (block.get((bit >> 3) + k / 8) else 0)
    prove has_bit(word, k) == has_bit(u8.wrap(word >> (8 * (k / 8))), k % 8)
    unfold bit_at(block, 8 * (bit >> 3) + k)
  }

  proof bits.bits_of_shifts(word, bit & 7)
  word >> (bit & 7)
}

// Returns the bits that shifting a word left by the phase would push out of it.
inline fn ninth_byte(word: u64, phase: Int) -> u8 {
  require 0 <= phase < 8

  u8(word >> 56 >> (8 - phase))
}

pub inline fn Windows.start_inside(self, block_size: Size, count: Size) -> Bool {
  count == 0 or i128(@first_bit) + i128(count - 1) * @stride < 8 * block_size
}

inline fn Windows.are_on_bytes(self) -> Bool { (@first_bit | @stride) & 7 == 0 }

// Counts the first windows that have nine bytes of the block, which is the most that one can touch.
inline fn Windows.count_with_room(self, block_size: Size, count: Size) -> Size {
  claim result <= count
  claim every i in 0..count { (i < result) == (@start(i) / 8 + 9 <= block_size) }

  var roomy = count
  while roomy > 0 and ((@first_bit + (roomy - 1) * @stride) >> 3) + 9 > block_size { roomy -= 1 }
  roomy
}
