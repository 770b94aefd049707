part of windows

pub proof fn copies_one_more(
  windows: Windows,
  words: [u64],
  mask: u64,
  i: Int,
  first: [u8],
  before: [u8],
  after: [u8],
) {
  require 0 <= i < words.size, is_written(before, after, windows.start(i), mask, words[i])
  claim every goal: List<u8> {
    if goal.size == after.size
        and windows.are_in(goal, words, mask)
        and windows.are_copied(goal, first, before, i, mask) {
      windows.are_copied(goal, first, after, i + 1, mask)
    }
  }
}

proof fn bits_of_merge(loaded: u64, word: u64, mask: u64, offset: Int) {
  require 0 <= offset < 64
  claim if word & ~mask == 0 {
    every k in 0..64 {
      has_bit((loaded & ~(mask <<% offset)) | (word <<% offset), k)
        == if has_bit(mask, k - offset) { has_bit(word, k - offset) } else { has_bit(loaded, k) }
    }
  }
}

proof fn bits_of_ninth_byte(word: u64, phase: Int) {
  require 0 <= phase < 8
  claim every k in 0..64 {
    has_bit(ninth_byte(word, phase), k) == has_bit(word, k + 64 - phase)
  }
}
