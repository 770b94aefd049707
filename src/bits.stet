// The words that claims use for the bits of a block, and some facts about bits. None of it is
// built.

// Bit 0 is the lowest bit of the first byte. Any bit outside the block counts as clear.
pub spec fn bit_at(block: [u8], bit: Int) -> Bool {
  opaque
  0 <= bit < 8 * block.size and (block[bit / 8] >> (bit % 8)) & 1 == 1
}

// Whether the word is the 64 bits of the block from `start`.
pub spec fn is_window(block: [u8], start: Int, word: u64) -> Bool {
  every k in 0..64 { has_bit(word, k) == bit_at(block, start + k) }
}

// Whether the word and the 64 bits of the block from `start` agree on the bits of the mask.
pub spec fn has_window(block: [u8], start: Int, mask: u64, word: u64) -> Bool {
  every k in 0..64 {
    if has_bit(mask, k) { has_bit(word, k) == bit_at(block, start + k) }
  }
}

// Whether `after` is `before` with some bits copied from `goal`. Code that only changes a block in
// this way can't spoil a bit that's already right, whatever order it writes in.
pub spec fn moves_toward(goal: [u8], before: [u8], after: [u8]) -> Bool {
  after.size == before.size and every bit in 0..8 * after.size {
    bit_at(after, bit) == bit_at(before, bit) or bit_at(after, bit) == bit_at(goal, bit)
  }
}

// Whether the block agrees with `goal` on the bits of the mask, in the 64 bits from `start`.
pub spec fn has_reached(goal: [u8], block: [u8], start: Int, mask: u64) -> Bool {
  every k in 0..64 {
    if has_bit(mask, k) { bit_at(block, start + k) == bit_at(goal, start + k) }
  }
}

pub proof fn bits_of_logic(a: u64, b: u64) {
  claim every k in 0..64 { has_bit(a & b, k) == (has_bit(a, k) and has_bit(b, k)) }
  claim every k in 0..64 { has_bit(a | b, k) == (has_bit(a, k) or has_bit(b, k)) }
  claim every k in 0..64 { has_bit(a ^ b, k) == (has_bit(a, k) != has_bit(b, k)) }
  claim every k in 0..64 { has_bit(a & ~b, k) == (has_bit(a, k) and not has_bit(b, k)) }
}

pub proof fn bits_of_shifts(word: u64, count: Int) {
  require 0 <= count < 64
  claim every k in 0..64 { has_bit(word >> count, k) == has_bit(word, k + count) }
  claim every k in 0..64 { has_bit(word <<% count, k) == has_bit(word, k - count) }
}

pub proof fn bits_of_rotations(word: u64, count: Int) {
  require 0 <= count < 64
  claim every k in 0..64 {
    has_bit(word.rotate_right(count), k) == has_bit(word, (k + count) % 64)
  }

  claim every k in 0..64 {
    has_bit(word.rotate_left(count), k) == has_bit(word, (k + 64 - count) % 64)
  }
}

pub proof fn bits_of_load(block: [u8], at: Int) {
  require 0 <= at, at + 8 <= block.size
  claim every k in 0..64 { has_bit(block.load_le64(at), k) == bit_at(block, 8 * at + k) }
}

pub proof fn bits_of_stored(block: [u8], at: Int, word: u64) {
  require has_le64(block, at, word)
  claim every k in 0..64 { has_bit(word, k) == bit_at(block, 8 * at + k) }
}

pub proof fn bits_of_byte(block: [u8], at: Int) {
  require 0 <= at < block.size
  claim every k in 0..8 { has_bit(block[at], k) == bit_at(block, 8 * at + k) }
}

pub proof fn outside_is_clear(block: [u8], bit: Int) {
  about bit_at(block, bit)
  claim if bit_at(block, bit) { 0 <= bit < 8 * block.size }
}

pub proof fn same_bytes_have_same_bits(a: [u8], b: [u8], size: Int) {
  require 0 <= size <= min(a.size, b.size), a[..size] == b[..size]
  claim every bit in 0..8 * size { bit_at(a, bit) == bit_at(b, bit) }
}

pub proof fn same_bits_are_equal(a: u64, b: u64) {
  require every k in 0..64 { has_bit(a, k) == has_bit(b, k) }
  claim a == b by bits
}

// Whether nothing has changed outside `from..to`.
pub spec fn is_same_outside<T: Exact>(before: [T], after: [T], from: Int, to: Int) -> Bool {
  after.size == before.size
    and every i in 0..after.size { from <= i < to or identical(after[i], before[i]) }
}

// The block with one bit set or cleared.
pub spec fn with_bit(block: [u8], bit: Int, is_set: Bool) -> [u8] {
  opaque

  require 0 <= bit < 8 * block.size
  claim result.size == block.size
  claim every other in 0..8 * block.size {
    bit_at(result, other) == if other == bit { is_set } else { bit_at(block, other) }
  } by {
    unfold bit_at(result, other)
    unfold bit_at(block, other)
  }

  mask = u8(1) <<% (bit % 8)
  block.with_item_at(bit / 8, if is_set { block[bit / 8] | mask } else { block[bit / 8] & ~mask })
}
