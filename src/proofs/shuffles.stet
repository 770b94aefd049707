part of shuffles

// The byte of the vector that has bit k of a window in the first row.
spec fn Selection.vector_byte(self, lane: Int, k: Int) -> Int {
  8 * lane + (@windows.start(lane) % 8 + k) / 8 % 8
}

// Whether these are the masked bits of one window in the first row that are in one byte of the
// block, and that byte of the vector is the one that's lined up with it.
spec fn Selection.is_part(self, in_block: Int, in_vector: Int, bits: u8) -> Bool {
  start = @windows.start(in_vector / 8)
  0 <= in_vector < 8 * min(@count, lanes)
    and bits != 0
    and 0 <= in_block - start / 8 <= 8
    and in_vector % 8 == (in_block - start / 8) % 8
    and every j in 0..8 { has_bit(bits, j) == has_bit(@mask, 8 * in_block + j - start) }
}

// Whether the parts are all the first row's masked bits.
spec fn Selection.is_split_into(self, parts: [Part]) -> Bool {
  (every part in parts { @is_part(part.in_block, part.in_vector, part.bits) })
    and every lane in 0..min(@count, lanes) { @has_lane(parts, lane, 64) }
}

// Whether each masked bit of a window that's below `end` is in one of the parts.
spec fn Selection.has_lane(self, parts: [Part], lane: Int, end: Int) -> Bool {
  every k in 0..end {
    if has_bit(@mask, k) {
      any part in parts {
        part.in_vector / 8 == lane and part.in_block == (@windows.start(lane) + k) / 8
      }
    }
  }
}

// Whether all that a shuffle takes from the block are parts.
spec fn Shuffle.only_reads(self, selection: Selection) -> Bool {
  every k in 0..piece {
    if @masks[k] != 0 {
      @picks[k] < piece and selection.is_part(@start + @picks[k], k, @masks[k])
    }
  }
}

spec fn Shuffle.reads(self, in_block: Int, in_vector: Int) -> Bool {
  0 <= in_vector < piece and @masks[in_vector] != 0 and @start + @picks[in_vector] == in_block
}

// Whether all that a shuffle puts in the block are parts, and come before its next row's piece.
spec fn Shuffle.only_writes(self, selection: Selection) -> Bool {
  every k in 0..piece {
    if @masks[k] != 0 {
      k < selection.windows.stride and selection.is_part(@start + k, @picks[k], @masks[k])
    }
  }
}

spec fn Shuffle.writes(self, in_block: Int, lane: Int) -> Bool {
  k = in_block - @start
  0 <= k < piece and @masks[k] != 0 and @picks[k] / 8 == lane
}

spec fn Shuffles.has_layout(self) -> Bool {
  @row_size == @selection.windows.stride
    and every lane in 0..lanes { @phases[lane] == @selection.windows.start(lane) % 8 }
}

// Whether the shuffles read all the selected bits of a row, and no others.
pub spec fn Shuffles.can_read(self) -> Bool {
  opaque
  @has_layout()
    and (every shuffle in @list { shuffle.only_reads(@selection) })
    and every lane in 0..min(@selection.count, lanes) {
      every k in 0..64 {
        if has_bit(@selection.mask, k) {
          any shuffle in @list {
            shuffle.reads((@selection.windows.start(lane) + k) / 8, @selection.vector_byte(lane, k))
          }
        }
      }
    }
}

// The same for writing.
pub spec fn Shuffles.can_write(self) -> Bool {
  opaque
  @has_layout()
    and (every shuffle in @list { shuffle.only_writes(@selection) })
    and every lane in 0..min(@selection.count, lanes) {
      every k in 0..64 {
        if has_bit(@selection.mask, k) {
          any shuffle in @list {
            shuffle.writes((@selection.windows.start(lane) + k) / 8, lane)
          }
        }
      }
    }
}

proof fn bits_of_part(mask: u64, phase: Int, i: Int) {
  require 0 <= phase < 8, 0 <= i <= 8
  claim every j in 0..8 {
    has_bit(u8.wrap((i128(mask) << phase) >> (8 * i)), j) == has_bit(mask, 8 * i + j - phase)
  }
}

// Each row of windows is a whole number of bytes after the one before.
proof fn rows_repeat(windows: Windows, row: Int, lane: Int) {
  claim windows.start(lanes * row + lane) == windows.start(lane) + 8 * (row * windows.stride)
}

// Whether `picked` has the byte for each pick that's inside the block.
spec fn Shuffle.is_picked(self, block: [u8], start: Int, picked: [u8]) -> Bool {
  start >= 0 and picked.size == piece and every k in 0..piece {
    if @picks[k] < piece and start + @picks[k] < block.size {
      picked[k] == block[start + @picks[k]]
    }
  }
}

// Whether a word has those selected bits of a window that the first `done` shuffles read, rotated
// by its phase, and has none of the other selected bits.
spec fn Shuffles.has_read(self, block: [u8], index: Int, done: Int, word: u64) -> Bool {
  opaque
  start = @selection.windows.start(index)
  0 <= index
    and done <= @list.size
    and (index >= @selection.count or every k in 0..64 {
      if has_bit(@selection.mask, k) {
        has_bit(word, (k + start % 8) % 64)
          == (bit_at(block, start + k) and any s in 0..done {
            bit_at(@list[s].masks, 64 * (index % lanes) + (k + start % 8) % 64)
          })
      }
    })
}

proof fn reads_nothing_at_first(shuffles: Shuffles, block: [u8], index: Int) {
  require index >= 0
  claim shuffles.has_read(block, index, 0, 0)

  unfold shuffles.has_read(block, index, 0, 0)
}

// A bit that a shuffle reads is the one that its window has at that place.
proof fn picks_right_bit(
  selection: Selection,
  shuffle: Shuffle,
  block: [u8],
  row: Int,
  lane: Int,
  k: Int,
  picked: [u8],
) {
  spec start = selection.windows.start(lanes * row + lane)
  spec place = 64 * lane + (k + start % 8) % 64

  require row >= 0, 0 <= lane < lanes, 0 <= k < 64, start + k < 8 * block.size
  require shuffle.only_reads(selection), bit_at(shuffle.masks, place)
  require shuffle.is_picked(block, shuffle.start + row * selection.windows.stride, picked)

  claim bit_at(picked, place) == bit_at(block, start + k)

  rows_repeat(selection.windows, row, lane)
  byte = place / 8
  bits.bits_of_byte(shuffle.masks, byte)
  prove has_bit(shuffle.masks[byte], place % 8)
  in_block = shuffle.start + shuffle.picks[byte]
  prove selection.is_part(in_block, byte, shuffle.masks[byte])
  prove has_bit(selection.mask, 8 * in_block + place % 8 - selection.windows.start(lane))
  prove 8 * in_block + place % 8 == selection.windows.start(lane) + k
  bits.bits_of_byte(picked, byte)
  bits.bits_of_byte(block, in_block + row * selection.windows.stride)
}

proof fn reads_one_more(
  shuffles: Shuffles,
  block: [u8],
  row: Int,
  lane: Int,
  done: Int,
  picked: [u8],
  word: u64,
) {
  spec index = lanes * row + lane
  spec selection = shuffles.selection

  require row >= 0, 0 <= lane < lanes, 0 <= done < shuffles.list.size
  require shuffles.can_read(), selection.is_inside(block.size)
  require shuffles.list[done].is_picked(
    block,
    shuffles.list[done].start + row * shuffles.row_size,
    picked,
  )
  require shuffles.has_read(block, index, done, word)

  spec masks = shuffles.list[done].masks
  spec more = picked.load_le64(8 * lane) & masks.load_le64(8 * lane)
  claim shuffles.has_read(block, index, done + 1, word | more)

  unfold shuffles.can_read()
  unfold shuffles.has_read(block, index, done, word)
  unfold shuffles.has_read(block, index, done + 1, word | more)
  if index < selection.count {
    start = selection.windows.start(index)
    bits.bits_of_load(picked, 8 * lane)
    bits.bits_of_load(masks, 8 * lane)
    bits.bits_of_logic(picked.load_le64(8 * lane), masks.load_le64(8 * lane))
    bits.bits_of_logic(word, more)
    prove every k in 0..64 {
      if has_bit(selection.mask, k) and bit_at(masks, 64 * lane + (k + start % 8) % 64) {
        bit_at(picked, 64 * lane + (k + start % 8) % 64) == bit_at(block, start + k)
      }
    } by {
      picks_right_bit(selection, shuffles.list[done], block, row, lane, k, picked)
    }
  }
}

// Each selected bit is read by some shuffle.
proof fn reads_the_bit(shuffles: Shuffles, lane: Int, k: Int) {
  spec start = shuffles.selection.windows.start(lane)
  spec place = 64 * lane + (k + start % 8) % 64

  require shuffles.can_read(),
    0 <= lane < min(shuffles.selection.count, lanes),
    has_bit(shuffles.selection.mask, k)

  claim any s in 0..shuffles.list.size { bit_at(shuffles.list[s].masks, place) }

  unfold shuffles.can_read()
  byte = shuffles.selection.vector_byte(lane, k)
  prove byte == place / 8 and (start + k) % 8 == place % 8
  prove every s in 0..shuffles.list.size {
    if shuffles.list[s].reads((start + k) / 8, byte) { bit_at(shuffles.list[s].masks, place) }
  } by {
    bits.bits_of_byte(shuffles.list[s].masks, byte)
    prove shuffles.selection.is_part((start + k) / 8, byte, shuffles.list[s].masks[byte])
    prove has_bit(shuffles.list[s].masks[byte], place % 8)
  }
}

proof fn reads_whole_window(shuffles: Shuffles, block: [u8], index: Int, word: u64) {
  spec selection = shuffles.selection
  spec start = selection.windows.start(index)

  require shuffles.can_read(), 0 <= index < selection.count
  require shuffles.has_read(block, index, shuffles.list.size, word)

  claim has_window(block, start, selection.mask, word.rotate_right(shuffles.phases[index % lanes]))

  unfold shuffles.has_read(block, index, shuffles.list.size, word)
  prove shuffles.has_layout() by { unfold shuffles.can_read() }
  rows_repeat(selection.windows, index / lanes, index % lanes)
  prove shuffles.phases[index % lanes] == start % 8
  bits.bits_of_rotations(word, start % 8)
  prove every k in 0..64 {
    if has_bit(selection.mask, k) {
      has_bit(word, (k + start % 8) % 64) == bit_at(block, start + k)
    }
  } by {
    reads_the_bit(shuffles, index % lanes, k)
  }
}
