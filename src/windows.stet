// Copies evenly spaced windows of 64 bits between a packed block and a list of words, one at a
// time. Most groups of drives take the quicker way in shuffles.stet instead.

part proofs/windows

import ./bits { bit_at, has_reached, has_window, is_window, moves_toward }

// The first window starts at first_bit of the block, and the others follow at the stride.
pub data Windows { first_bit: Size, stride: Size }

// The bit of the block at which a window starts.
pub spec fn Windows.start(self, index: Int) -> Int { @first_bit + index * @stride }

// Whether `goal` has each of the words, in the masked bits of its window.
pub spec fn Windows.are_in(self, goal: [u8], words: [u64], mask: u64) -> Bool {
  every i in 0..words.size { has_window(goal, @start(i), mask, words[i]) }
}

// Whether the first `count` windows' masked bits were copied from `goal`, and no bit was spoiled.
pub spec fn Windows.are_copied(
  self,
  goal: [u8],
  before: [u8],
  after: [u8],
  count: Int,
  mask: u64,
) -> Bool {
  moves_toward(goal, before, after)
    and every i in 0..count { has_reached(goal, after, @start(i), mask) }
}

pub inline fn Windows.skip(self, count: Size) -> Windows {
  require @first_bit + count * @stride <= 1 << 56

  Windows { first_bit: @first_bit + count * @stride, stride: @stride }
}

// The same as `gather`, for the first window alone.
pub inline fn Windows.read_first(self, block: [u8]) -> u64 {
  require block.size >= 8, @start_inside(block.size, 1)
  claim is_window(block, @first_bit, result)

  at = @first_bit >> 3
  if at + 9 <= block.size { return window_at(block, @first_bit) }
  last = block.size - 8
  proof bits.bits_of_load(block, last)
  proof bits.bits_of_shifts(block.load_le64(last), @first_bit - 8 * last)
  block.load_le64(last) >> (@first_bit - 8 * last)
}

// The same as `scatter`, for the first window alone.
pub inline fn Windows.write_first(self, word: u64, mask: u64, edit block: [u8]) {
  require block.size >= 8, @start_inside(block.size, 1)
  proved require every k in 0..64 {
    if has_bit(mask, k) { @first_bit + k < 8 * block.size }
  }

  claim if word & ~mask == 0 { is_written(old block, block, @first_bit, mask, word) }

  at = min(@first_bit >> 3, block.size - 8)
  offset = @first_bit - 8 * at
  write_eight_bytes(edit block, at, offset, word, mask)
  if offset < 8 {
    proof bits_of_ninth_byte(mask, offset)
    if ninth_byte(mask, offset) != 0 { write_ninth_byte(edit block, at, offset, word, mask) }
  }
}

// Any bits past the end of the block are read as zeros.
pub simd fn Windows.gather(self, block: [u8], edit words: [u64]) {
  require @start_inside(block.size, words.size)
  claim every i in 0..words.size { is_window(block, @start(i), words[i]) }

  roomy = @count_with_room(block.size, words.size)
  if @are_on_bytes() {
    var at = @first_bit >> 3
    for i in 0..roomy {
      invariant 8 * at == @start(i)
      invariant every j in 0..i { is_window(block, @start(j), words[j]) }

      proof bits.bits_of_load(block, at)
      words[i] = block.load_le64(at)
      at += @stride >> 3
    }
  } else {
    var bit: Int = @first_bit
    for i in 0..roomy {
      invariant bit == @start(i)
      invariant every j in 0..i { is_window(block, @start(j), words[j]) }

      words[i] = window_at(block, bit)
      bit += @stride
    }
  }

  // The rest start within eight bytes of the end, so they have no ninth byte.
  for i in roomy..words.size {
    invariant every j in 0..i { is_window(block, @start(j), words[j]) }

    words[i] = last_window_at(block, @first_bit + i * @stride)
  }
}

// Replaces the bits of the mask in each window, and leaves the rest of the block as it was. The
// words can't have bits outside the mask. No two windows' masks may meet, or pass the block's end.
pub simd fn Windows.scatter(self, words: [u64], mask: u64, edit block: [u8]) {
  require @start_inside(block.size, words.size)
  spec are_masked = every word in words { word & ~mask == 0 }
  claim every goal: List<u8> {
    if are_masked and goal.size == block.size and @are_in(goal, words, mask) {
      @are_copied(goal, old block, block, words.size, mask)
    }
  }

  roomy = @count_with_room(block.size, words.size)
  if @are_on_bytes() {
    var at = @first_bit >> 3
    for i, word in words[..roomy] {
      invariant 8 * at == @start(i)
      invariant every goal: List<u8> {
        if are_masked and goal.size == block.size and @are_in(goal, words, mask) {
          @are_copied(goal, old block, block, i, mask)
        }
      }

      spec before = block
      write_eight_bytes(edit block, at, 0, word, mask)
      proof if are_masked {
        copies_one_more(self, words, mask, i, old block, before, block)
      }

      at += @stride >> 3
    }
  } else {
    var bit: Int = @first_bit
    for i, word in words[..roomy] {
      invariant bit == @start(i)
      invariant every goal: List<u8> {
        if are_masked and goal.size == block.size and @are_in(goal, words, mask) {
          @are_copied(goal, old block, block, i, mask)
        }
      }

      spec before = block
      write_eight_bytes(edit block, bit >> 3, bit & 7, word, mask)
      write_ninth_byte(edit block, bit >> 3, bit & 7, word, mask)
      proof if are_masked {
        copies_one_more(self, words, mask, i, old block, before, block)
      }

      bit += @stride
    }
  }

  // The rest start within eight bytes of the end, so they have no ninth byte.
  for i in roomy..words.size {
    invariant every goal: List<u8> {
      if are_masked and goal.size == block.size and @are_in(goal, words, mask) {
        @are_copied(goal, old block, block, i, mask)
      }
    }

    spec before = block
    write_last_bytes(edit block, @first_bit + i * @stride, words[i], mask)
    proof if are_masked {
      copies_one_more(self, words, mask, i, old block, before, block)
    }
  }
}

// The same as `scatter`, for one window that starts anywhere in a block of any size.
pub fn write_window(edit block: [u8], bit: Size, word: u64, mask: u64) {
  require bit < 8 * block.size
  claim if word & ~mask == 0 { is_written(old block, block, bit, mask, word) }

  if (bit >> 3) + 9 <= block.size {
    write_eight_bytes(edit block, bit >> 3, bit & 7, word, mask)
    write_ninth_byte(edit block, bit >> 3, bit & 7, word, mask)
  } else {
    write_last_bytes(edit block, bit, word, mask)
  }
}

// Whether `after` is `before`, with the masked bits of the window at `start` taken from the word.
pub spec fn is_written(before: [u8], after: [u8], start: Int, mask: u64, word: u64) -> Bool {
  is_written_between(before, after, start, mask, word, 0, 8 * after.size)
}

// The same, for just the part of the window that's from bit `low` of the block up to bit `high`.
spec fn is_written_between(
  before: [u8],
  after: [u8],
  start: Int,
  mask: u64,
  word: u64,
  low: Int,
  high: Int,
) -> Bool {
  after.size == before.size and every bit in 0..8 * after.size {
    bit_at(after, bit)
      == if low <= bit < high and has_bit(mask, bit - start) {
        has_bit(word, bit - start)
      } else {
        bit_at(before, bit)
      }
  }
}

// Writes the part of a window that's in eight bytes. It starts `offset` bits into them.
inline fn write_eight_bytes(edit block: [u8], at: Size, offset: Int, word: u64, mask: u64) {
  proved require at + 8 <= block.size, 0 <= offset < 64
  claim if word & ~mask == 0 {
    is_written_between(old block, block, 8 * at + offset, mask, word, 0, 8 * at + 64)
  }

  loaded = block.load_le64(at)
  proof {
    bits.bits_of_load(block, at)
    bits_of_merge(loaded, word, mask, offset)
  }

  merged = (loaded & ~(mask <<% offset)) | (word <<% offset)
  block.store_le64(at, merged)
  prove every bit in 0..8 * block.size {
    bit_at(block, bit)
      == if 8 * at <= bit < 8 * at + 64 {
        has_bit(merged, bit - 8 * at)
      } else {
        bit_at(old block, bit)
      }
  } by {
    unfold bit_at(block, bit)
  }
}

inline fn write_ninth_byte(edit block: [u8], at: Size, phase: Int, word: u64, mask: u64) {
  proved require at + 9 <= block.size, 0 <= phase < 8
  claim if word & ~mask == 0 {
    is_written_between(old block, block, 8 * at + phase, mask, word, 8 * at + 64, 8 * at + 72)
  }

  merge_byte(edit block, at + 8, ninth_byte(word, phase), ninth_byte(mask, phase))
}

inline fn write_last_bytes(edit block: [u8], bit: Size, word: u64, mask: u64) {
  proved require block.size - 9 < bit / 8 < block.size
  claim if word & ~mask == 0 { is_written(old block, block, bit, mask, word) }

  for at in bit >> 3..block.size {
    skipped = 8 * (at - (bit >> 3))

    merge_byte(
      edit block,
      at,
      u8.wrap((word <<% (bit & 7)) >> skipped),
      u8.wrap((mask <<% (bit & 7)) >> skipped),
    )
  }
}

inline fn merge_byte(edit block: [u8], at: Size, byte: u8, mask: u8) {
  proved require at < block.size
  claim every bit in 0..8 * block.size {
    bit_at(block, bit)
      == (has_bit(byte, bit - 8 * at)
        or (bit_at(old block, bit) and not has_bit(mask, bit - 8 * at)))
  }

  block[at] = (block[at] & ~mask) | byte
}

// Reads nine bytes, by two loads that overlap and agree where they do.
inline fn window_at(block: [u8], bit: Size) -> u64 {
  proved require bit / 8 + 9 <= block.size
  claim is_window(block, bit, result)

  at = bit >> 3
  (low, high) = (block.load_le64(at), block.load_le64(at + 1))
  proof {
    bits.bits_of_load(block, at)
    bits.bits_of_load(block, at + 1)
  }

  (low >> (bit & 7)) | (high <<% (8 - (bit & 7)))
}

inline fn last_window_at(block: [u8], bit: Size) -> u64 {
  proved require block.size - 9 < bit / 8 < block.size
  claim is_window(block, bit, result)

  word = block[bit >> 3..].load_le64_padded()
  prove every k in 0..64 { has_bit(word, k) == bit_at(block, 8 * (bit >> 3) + k) } by {
    prove u8.wrap(word >> (8 * (k / 8))) == (block.get((bit >> 3) + k / 8) else 0)
  }

  word >> (bit & 7)
}

// Returns the bits that shifting a word left by the phase would push out of it.
inline fn ninth_byte(word: u64, phase: Int) -> u8 {
  require 0 <= phase < 8

  u8(word >> 56 >> (8 - phase))
}

pub inline fn Windows.start_inside(self, block_size: Size, count: Size) -> Bool {
  count == 0 or i128(@first_bit) + i128(count - 1) * @stride < 8 * block_size
}

inline fn Windows.are_on_bytes(self) -> Bool { (@first_bit | @stride) & 7 == 0 }

// Counts the first windows that have nine bytes of the block, which is the most that one can touch.
inline fn Windows.count_with_room(self, block_size: Size, count: Size) -> Size {
  claim result <= count
  claim every i in 0..count { (i < result) == (@start(i) / 8 + 9 <= block_size) }

  var roomy = count
  while roomy > 0 and ((@first_bit + (roomy - 1) * @stride) >> 3) + 9 > block_size { roomy -= 1 }
  roomy
}
