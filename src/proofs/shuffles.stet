part of shuffles

// The byte of the vector that has bit k of a window in the first row.
spec fn Selection.vector_byte(self, lane: Int, k: Int) -> Int {
  8 * lane + (@windows.start(lane) % 8 + k) / 8 % 8
}

// Whether these are the masked bits of one window in the first row that are in one byte of the
// block, and that byte of the vector is the one that's lined up with it.
spec fn Selection.is_part(self, in_block: Int, in_vector: Int, bits: u8) -> Bool {
  start = @windows.start(in_vector / 8)
  0 <= in_vector < 8 * min(@count, lanes)
    and bits != 0
    and 0 <= in_block - start / 8 <= 8
    and in_vector % 8 == (in_block - start / 8) % 8
    and every j in 0..8 { has_bit(bits, j) == has_bit(@mask, 8 * in_block + j - start) }
}

// Whether the parts are all the first row's masked bits.
spec fn Selection.is_split_into(self, parts: [Part]) -> Bool {
  (every part in parts { @is_part(part.in_block, part.in_vector, part.bits) })
    and every lane in 0..min(@count, lanes) { @has_lane(parts, lane, 64) }
}

// Whether each masked bit of a window that's below `end` is in one of the parts.
spec fn Selection.has_lane(self, parts: [Part], lane: Int, end: Int) -> Bool {
  every k in 0..end {
    if has_bit(@mask, k) {
      any part in parts {
        part.in_vector / 8 == lane and part.in_block == (@windows.start(lane) + k) / 8
      }
    }
  }
}

// Whether all that a shuffle takes from the block are parts.
spec fn Shuffle.only_reads(self, selection: Selection) -> Bool {
  every k in 0..piece {
    if @masks[k] != 0 {
      @picks[k] < piece and selection.is_part(@start + @picks[k], k, @masks[k])
    }
  }
}

spec fn Shuffle.reads(self, in_block: Int, in_vector: Int) -> Bool {
  0 <= in_vector < piece and @masks[in_vector] != 0 and @start + @picks[in_vector] == in_block
}

// Whether all that a shuffle puts in the block are parts, and come before its next row's piece.
spec fn Shuffle.only_writes(self, selection: Selection) -> Bool {
  every k in 0..piece {
    if @masks[k] != 0 {
      k < selection.windows.stride and selection.is_part(@start + k, @picks[k], @masks[k])
    }
  }
}

spec fn Shuffle.writes(self, in_block: Int, lane: Int) -> Bool {
  k = in_block - @start
  0 <= k < piece and @masks[k] != 0 and @picks[k] / 8 == lane
}

spec fn Shuffles.has_layout(self) -> Bool {
  @row_size == @selection.windows.stride
    and every lane in 0..lanes { @phases[lane] == @selection.windows.start(lane) % 8 }
}

// Whether the shuffles read all the selected bits of a row, and no others.
pub spec fn Shuffles.can_read(self) -> Bool {
  opaque
  @has_layout()
    and (every shuffle in @list { shuffle.only_reads(@selection) })
    and every lane in 0..min(@selection.count, lanes) {
      every k in 0..64 {
        if has_bit(@selection.mask, k) {
          any shuffle in @list {
            shuffle.reads((@selection.windows.start(lane) + k) / 8, @selection.vector_byte(lane, k))
          }
        }
      }
    }
}

// The same for writing.
pub spec fn Shuffles.can_write(self) -> Bool {
  opaque
  @has_layout()
    and (every shuffle in @list { shuffle.only_writes(@selection) })
    and every lane in 0..min(@selection.count, lanes) {
      every k in 0..64 {
        if has_bit(@selection.mask, k) {
          any shuffle in @list {
            shuffle.writes((@selection.windows.start(lane) + k) / 8, lane)
          }
        }
      }
    }
}

proof fn bits_of_part(mask: u64, phase: Int, i: Int) {
  require 0 <= phase < 8, 0 <= i <= 8
  claim every j in 0..8 {
    has_bit(u8.wrap((i128(mask) << phase) >> (8 * i)), j) == has_bit(mask, 8 * i + j - phase)
  }
}
