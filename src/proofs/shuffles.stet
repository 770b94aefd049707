part of shuffles

// The byte of the vector that has bit k of a window in the first row.
spec fn Selection.vector_byte(self, lane: Int, k: Int) -> Int {
  8 * lane + (@windows.start(lane) % 8 + k) / 8 % 8
}

// Whether these are the masked bits of one window in the first row that are in one byte of the
// block, and that byte of the vector is the one that's lined up with it.
spec fn Selection.is_part(self, in_block: Int, in_vector: Int, bits: u8) -> Bool {
  start = @windows.start(in_vector / 8)
  0 <= in_vector < 8 * min(@count, lanes)
    and bits != 0
    and 0 <= in_block - start / 8 <= 8
    and in_vector % 8 == (in_block - start / 8) % 8
    and every j in 0..8 { has_bit(bits, j) == has_bit(@mask, 8 * in_block + j - start) }
}

// Whether the parts are all the first row's masked bits.
spec fn Selection.is_split_into(self, parts: [Part]) -> Bool {
  (every part in parts { @is_part(part.in_block, part.in_vector, part.bits) })
    and every lane in 0..min(@count, lanes) { @has_lane(parts, lane, 64) }
}

// Whether each masked bit of a window that's below `end` is in one of the parts.
spec fn Selection.has_lane(self, parts: [Part], lane: Int, end: Int) -> Bool {
  every k in 0..end {
    if has_bit(@mask, k) {
      any part in parts {
        part.in_vector / 8 == lane and part.in_block == (@windows.start(lane) + k) / 8
      }
    }
  }
}

// Whether all that a shuffle takes from the block are parts.
spec fn Shuffle.only_reads(self, selection: Selection) -> Bool {
  every k in 0..piece {
    if @masks[k] != 0 {
      @picks[k] < piece and selection.is_part(@start + @picks[k], k, @masks[k])
    }
  }
}

spec fn Shuffle.reads(self, in_block: Int, in_vector: Int) -> Bool {
  0 <= in_vector < piece and @masks[in_vector] != 0 and @start + @picks[in_vector] == in_block
}

// Whether all that a shuffle puts in the block are parts, and come before its next row's piece.
spec fn Shuffle.only_writes(self, selection: Selection) -> Bool {
  every k in 0..piece {
    if @masks[k] != 0 {
      k < selection.windows.stride and selection.is_part(@start + k, @picks[k], @masks[k])
    }
  }
}

spec fn Shuffle.writes(self, in_block: Int, lane: Int) -> Bool {
  k = in_block - @start
  0 <= k < piece and @masks[k] != 0 and @picks[k] / 8 == lane
}

spec fn Shuffles.has_layout(self) -> Bool {
  @row_size == @selection.windows.stride
    and every lane in 0..lanes { @phases[lane] == @selection.windows.start(lane) % 8 }
}

// Whether the shuffles read all the selected bits of a row, and no others.
pub spec fn Shuffles.can_read(self) -> Bool {
  opaque
  @has_layout()
    and (every shuffle in @list { shuffle.only_reads(@selection) })
    and every lane in 0..min(@selection.count, lanes) {
      every k in 0..64 {
        if has_bit(@selection.mask, k) {
          any shuffle in @list {
            shuffle.reads((@selection.windows.start(lane) + k) / 8, @selection.vector_byte(lane, k))
          }
        }
      }
    }
}

// The same for writing.
pub spec fn Shuffles.can_write(self) -> Bool {
  opaque
  @has_layout()
    and (every shuffle in @list { shuffle.only_writes(@selection) })
    and every lane in 0..min(@selection.count, lanes) {
      every k in 0..64 {
        if has_bit(@selection.mask, k) {
          any shuffle in @list {
            shuffle.writes((@selection.windows.start(lane) + k) / 8, lane)
          }
        }
      }
    }
}

proof fn bits_of_part(mask: u64, phase: Int, i: Int) {
  require 0 <= phase < 8, 0 <= i <= 8
  claim every j in 0..8 {
    has_bit(u8.wrap((i128(mask) << phase) >> (8 * i)), j) == has_bit(mask, 8 * i + j - phase)
  }
}

// Whether `picked` has the byte for each pick that's inside the block.
spec fn Shuffle.is_picked(self, block: [u8], start: Int, picked: [u8]) -> Bool {
  start >= 0 and picked.size == piece and every k in 0..piece {
    if @picks[k] < piece and start + @picks[k] < block.size {
      picked[k] == block[start + @picks[k]]
    }
  }
}

// Whether a word has those selected bits of a window that the first `done` shuffles read, rotated
// by its phase, and has none of the other selected bits.
spec fn Shuffles.has_read(self, block: [u8], index: Int, done: Int, word: u64) -> Bool {
  opaque
  start = @selection.windows.start(index)
  0 <= index
    and done <= @list.size
    and (index >= @selection.count or every k in 0..64 {
      if has_bit(@selection.mask, k) {
        has_bit(word, (k + start % 8) % 64)
          == (bit_at(block, start + k) and any s in 0..done {
            bit_at(@list[s].masks, 64 * (index % lanes) + (k + start % 8) % 64)
          })
      }
    })
}

// A bit that a shuffle reads is the one that its window has at that place.
proof fn picks_right_bit(
  selection: Selection,
  shuffle: Shuffle,
  block: [u8],
  row: Int,
  lane: Int,
  k: Int,
  picked: [u8],
) {
  spec start = selection.windows.start(lanes * row + lane)
  spec place = 64 * lane + (k + start % 8) % 64

  require row >= 0, 0 <= lane < lanes, 0 <= k < 64, start + k < 8 * block.size
  require shuffle.only_reads(selection), bit_at(shuffle.masks, place)
  require shuffle.is_picked(block, shuffle.start + row * selection.windows.stride, picked)

  claim bit_at(picked, place) == bit_at(block, start + k)
}

proof fn reads_one_more(
  shuffles: Shuffles,
  block: [u8],
  row: Int,
  lane: Int,
  done: Int,
  picked: [u8],
  word: u64,
) {
  spec index = lanes * row + lane
  spec selection = shuffles.selection

  require row >= 0, 0 <= lane < lanes, 0 <= done < shuffles.list.size
  require shuffles.can_read(), selection.is_inside(block.size)
  require shuffles.list[done].is_picked(
    block,
    shuffles.list[done].start + row * shuffles.row_size,
    picked,
  )
  require shuffles.has_read(block, index, done, word)

  spec masks = shuffles.list[done].masks
  spec more = picked.load_le64(8 * lane) & masks.load_le64(8 * lane)
  claim shuffles.has_read(block, index, done + 1, word | more)

  if index < selection.count {
    start = selection.windows.start(index)
    bits.bits_of_load(picked, 8 * lane)
    bits.bits_of_load(masks, 8 * lane)
    prove every k in 0..64 {
      if has_bit(selection.mask, k) and bit_at(masks, 64 * lane + (k + start % 8) % 64) {
        bit_at(picked, 64 * lane + (k + start % 8) % 64) == bit_at(block, start + k)
      }
    } by {
      picks_right_bit(selection, shuffles.list[done], block, row, lane, k, picked)
    }
  }
}

// Each selected bit is read by some shuffle.
proof fn reads_the_bit(shuffles: Shuffles, lane: Int, k: Int) {
  spec start = shuffles.selection.windows.start(lane)
  spec place = 64 * lane + (k + start % 8) % 64

  require shuffles.can_read(),
    0 <= lane < min(shuffles.selection.count, lanes),
    has_bit(shuffles.selection.mask, k)

  claim any s in 0..shuffles.list.size { bit_at(shuffles.list[s].masks, place) }

  unfold shuffles.can_read()
  byte = shuffles.selection.vector_byte(lane, k)
  prove byte == place / 8 and (start + k) % 8 == place % 8
}

proof fn reads_whole_window(shuffles: Shuffles, block: [u8], index: Int, word: u64) {
  spec selection = shuffles.selection
  spec start = selection.windows.start(index)

  require shuffles.can_read(), 0 <= index < selection.count
  require shuffles.has_read(block, index, shuffles.list.size, word)

  claim has_window(block, start, selection.mask, word.rotate_right(shuffles.phases[index % lanes]))

  prove shuffles.phases[index % lanes] == start % 8
  bits.bits_of_rotations(word, start % 8)
  prove every k in 0..64 {
    if has_bit(selection.mask, k) {
      has_bit(word, (k + start % 8) % 64) == bit_at(block, start + k)
    }
  } by {
    reads_the_bit(shuffles, index % lanes, k)
  }
}

// Whether the bytes are a row of windows, each rotated by its phase.
spec fn Shuffles.is_lined_up(self, windows: [u64], row: Int, source: [u8]) -> Bool {
  0 <= row
    and lanes * row + lanes <= windows.size
    and source.size == piece
    and every k in 0..lanes {
      has_le64(source, 8 * k, windows[lanes * row + k].rotate_left(@phases[k]))
    }
}

// Whether these are the bytes that a shuffle has for a row, and the masks of its first `count`
// windows.
spec fn Shuffle.is_applied(self, source: [u8], count: Int, picked: [u8], masks: [u8]) -> Bool {
  source.size == piece and picked.size == piece and masks.size == piece and every k in 0..piece {
    picked[k] == source[Int(@picks[k] & 63)]
      and masks[k] == if @picks[k] < 8 * count { @masks[k] } else { 0 }
  }
}

// Whether the masked bytes are inside the block, and before the next row's piece.
spec fn stays_in_row(masks: [u8], start: Int, row_size: Int, block_size: Int) -> Bool {
  every k in 0..masks.size { masks[k] == 0 or (k < row_size and start + k < block_size) }
}

// Whether the block has the masked bits of a piece, from byte `start`.
spec fn has_piece(block: [u8], start: Int, picked: [u8], masks: [u8]) -> Bool {
  every bit in 0..8 * piece {
    if bit_at(masks, bit) { bit_at(block, 8 * start + bit) == bit_at(picked, bit) }
  }
}

// Whether `after` is `before` with those bits put in.
spec fn is_merged(before: [u8], after: [u8], start: Int, picked: [u8], masks: [u8]) -> Bool {
  after.size == before.size
    and picked.size == piece
    and masks.size == piece
    and every i in 0..after.size {
      after[i]
        == if 0 <= i - start < piece {
          merge(before[i], picked[i - start], masks[i - start])
        } else {
          before[i]
        }
    }
}

// Whether the block has the pieces of the first rows.
spec fn has_pieces(
  block: [u8],
  first: Int,
  row_size: Int,
  picked: [[u8; piece]],
  masks: [[u8; piece]],
  rows: Int,
) -> Bool {
  rows <= min(picked.size, masks.size) and every row in 0..rows {
    has_piece(block, first + row * row_size, picked[row], masks[row])
  }
}

// Whether putting in the first rows' pieces has only moved the block toward any goal that has them
// all.
spec fn are_merged(
  before: [u8],
  after: [u8],
  first: Int,
  row_size: Int,
  picked: [[u8; piece]],
  masks: [[u8; piece]],
  rows: Int,
) -> Bool {
  every goal: List<u8> {
    if goal.size == after.size and has_pieces(goal, first, row_size, picked, masks, picked.size) {
      moves_toward(goal, before, after) and has_pieces(after, first, row_size, picked, masks, rows)
    }
  }
}

proof fn bits_of_merged(before: [u8], after: [u8], start: Int, picked: [u8], masks: [u8]) {
  require is_merged(before, after, start, picked, masks)
  claim every bit in 0..8 * after.size {
    bit_at(after, bit)
      == if bit_at(masks, bit - 8 * start) {
        bit_at(picked, bit - 8 * start)
      } else {
        bit_at(before, bit)
      }
  }
}

proof fn merges_one_more(
  original: [u8],
  before: [u8],
  after: [u8],
  first: Int,
  row_size: Int,
  picked: [[u8; piece]],
  masks: [[u8; piece]],
  row: Int,
) {
  require 0 <= row < picked.size, masks.size == picked.size
  require are_merged(original, before, first, row_size, picked, masks, row)
  require is_merged(before, after, first + row * row_size, picked[row], masks[row])
  claim are_merged(original, after, first, row_size, picked, masks, row + 1)

  bits_of_merged(before, after, first + row * row_size, picked[row], masks[row])
}

// Whether `merged` is the piece of the block at `start`, with the masked bits put in.
spec fn is_prepared(
  block: [u8],
  start: Int,
  picked: [u8; piece],
  masks: [u8; piece],
  merged: [u8; piece],
) -> Bool {
  0 <= start <= block.size - piece
    and every k in 0..piece { merged[k] == merge(block[start + k], picked[k], masks[k]) }
}

spec fn is_stored(before: [u8], after: [u8], start: Int, bytes: [u8; piece]) -> Bool {
  after.size == before.size and every i in 0..after.size {
    after[i] == if 0 <= i - start < piece { bytes[i - start] } else { before[i] }
  }
}

// A piece can be prepared before the earlier rows are stored, since they don't change its bytes.
proof fn stores_prepared(
  original: [u8],
  before: [u8],
  after: [u8],
  start: Int,
  row_size: Int,
  picked: [u8; piece],
  masks: [u8; piece],
  merged: [u8; piece],
) {
  require is_prepared(original, start, picked, masks, merged),
    stays_in_row(masks, start, row_size, original.size)
  require is_same_outside(original, before, 0, start),
    is_stored(before, after, start, merged),
    row_size >= 0
  claim is_merged(before, after, start, picked, masks)
  claim is_same_outside(original, after, 0, start + row_size)
}

// Whether the goal has the first `count` of the windows from the one at `at`.
pub spec fn Selection.is_in(self, goal: [u8], at: Int, count: Int, windows: [u64]) -> Bool {
  count <= windows.size
    and every i in 0..count { has_window(goal, @windows.start(at + i), @mask, windows[i]) }
}

// Whether the block has those bits of the windows that the first `done` shuffles write.
spec fn Shuffles.has_written(
  self,
  goal: [u8],
  block: [u8],
  at: Int,
  count: Int,
  done: Int,
) -> Bool {
  done <= @list.size and every s in 0..done {
    every i in 0..count { @list[s].has_written(@selection, goal, block, at + i) }
  }
}

spec fn Shuffle.has_written(
  self,
  selection: Selection,
  goal: [u8],
  block: [u8],
  index: Int,
) -> Bool {
  every k in 0..64 {
    if has_bit(selection.mask, k)
        and @writes((selection.windows.start(index % lanes) + k) / 8, index % lanes) {
      bit_at(block, selection.windows.start(index) + k)
        == bit_at(goal, selection.windows.start(index) + k)
    }
  }
}

// A masked bit of a piece is a selected bit of one of its row's windows, and is in that bit's
// place.
proof fn piece_has_window_bit(
  shuffles: Shuffles,
  shuffle: Shuffle,
  at: Int,
  count: Int,
  windows: [u64],
  row: Int,
  source: [u8],
  picked: [u8],
  masks: [u8],
  bit: Int,
) {
  spec selection = shuffles.selection

  require shuffles.has_layout(), shuffle.only_writes(selection), at >= 0, at % lanes == 0
  require shuffles.is_lined_up(windows, row, source),
    shuffle.is_applied(source, count - lanes * row, picked, masks)
  require 0 <= bit < 8 * piece, bit_at(masks, bit)

  spec lane = shuffle.picks[bit / 8] / 8
  spec k = 8 * shuffle.start + bit - selection.windows.start(lane)
  claim lane < lanes and lanes * row + lane < count and has_bit(selection.mask, k)
  claim selection.windows.start(at + lanes * row + lane) + k
    == 8 * shuffles.piece_start(shuffle, at, row) + bit
  claim bit_at(picked, bit) == has_bit(windows[lanes * row + lane], k)

  byte = bit / 8
  prove has_bit(masks[byte], bit % 8)
  pick = shuffle.picks[byte]
  window = windows[lanes * row + lane]
  phase = shuffles.phases[lane]
  prove k == (8 * (pick % 8) + bit % 8 + 64 - phase) % 64
  bits.bits_of_byte(picked, byte)
  bits.bits_of_byte(source, pick)
  bits.bits_of_stored(source, 8 * lane, window.rotate_left(phase))
  bits.bits_of_rotations(window, phase)
}

spec fn Shuffles.piece_start(self, shuffle: Shuffle, at: Int, row: Int) -> Int {
  shuffle.start + at / lanes * @row_size + row * @row_size
}

// A piece stays in its row, and agrees with any goal that has its windows.
proof fn piece_is_right(
  shuffles: Shuffles,
  shuffle: Shuffle,
  at: Int,
  count: Int,
  windows: [u64],
  row: Int,
  source: [u8],
  picked: [u8],
  masks: [u8],
  block_size: Int,
) {
  spec selection = shuffles.selection
  spec start = shuffles.piece_start(shuffle, at, row)

  require shuffles.has_layout(), shuffle.only_writes(selection), at >= 0, at % lanes == 0
  require shuffles.is_lined_up(windows, row, source),
    shuffle.is_applied(source, count - lanes * row, picked, masks)
  require selection.is_inside(block_size), at + count <= selection.count

  claim stays_in_row(masks, start, shuffles.row_size, block_size)
  claim every goal: List<u8> {
    if selection.is_in(goal, at, count, windows) { has_piece(goal, start, picked, masks) }
  } by {
    prove every bit in 0..8 * piece {
      if selection.is_in(goal, at, count, windows) and bit_at(masks, bit) {
        bit_at(goal, 8 * start + bit) == bit_at(picked, bit)
      }
    } by {
      piece_has_window_bit(shuffles, shuffle, at, count, windows, row, source, picked, masks, bit)
    }
  }

  prove every k in 0..piece {
    if masks[k] != 0 { start + k < block_size }
  } by {
    j = masks[k].trailing_zeros()
    piece_has_window_bit(
      shuffles,
      shuffle,
      at,
      count,
      windows,
      row,
      source,
      picked,
      masks,
      8 * k + j,
    )
  }
}

// A block that has the piece of a window's row has all that the shuffle writes of that window.
proof fn piece_writes_window(
  shuffles: Shuffles,
  shuffle: Shuffle,
  at: Int,
  count: Int,
  i: Int,
  source: [u8],
  picked: [u8],
  masks: [u8],
  goal: [u8],
  block: [u8],
) {
  spec selection = shuffles.selection
  spec start = shuffles.piece_start(shuffle, at, i / lanes)

  require shuffles.has_layout(),
    shuffle.only_writes(selection),
    at >= 0,
    at % lanes == 0,
    0 <= i < count
  require shuffle.is_applied(source, count - lanes * (i / lanes), picked, masks)
  require has_piece(goal, start, picked, masks), has_piece(block, start, picked, masks)

  claim shuffle.has_written(selection, goal, block, at + i)
}

proof fn writes_whole_window(
  shuffles: Shuffles,
  goal: [u8],
  block: [u8],
  at: Int,
  count: Int,
  i: Int,
) {
  spec selection = shuffles.selection

  require shuffles.can_write(), shuffles.has_written(goal, block, at, count, shuffles.list.size)
  require at >= 0, 0 <= i < count, at + count <= selection.count

  claim has_reached(goal, block, selection.windows.start(at + i), selection.mask)

  prove (at + i) % lanes < min(selection.count, lanes)
  prove every shuffle in shuffles.list { shuffle.has_written(selection, goal, block, at + i) }
}

spec fn Shuffle.is_applied_to_rows(
  self,
  sources: [[u8; piece]],
  count: Int,
  picked: [[u8; piece]],
  masks: [[u8; piece]],
) -> Bool {
  picked.size == sources.size
    and masks.size == sources.size
    and count <= lanes * sources.size
    and every row in 0..sources.size {
      @is_applied(sources[row], count - lanes * row, picked[row], masks[row])
    }
}

proof fn pieces_are_right(
  shuffles: Shuffles,
  shuffle: Shuffle,
  at: Int,
  count: Int,
  windows: [u64],
  sources: [[u8; piece]],
  picked: [[u8; piece]],
  masks: [[u8; piece]],
  block_size: Int,
) {
  spec selection = shuffles.selection
  spec first = shuffles.piece_start(shuffle, at, 0)

  require shuffles.has_layout(), shuffle.only_writes(selection), at >= 0, at % lanes == 0
  require every row in 0..sources.size { shuffles.is_lined_up(windows, row, sources[row]) }
  require shuffle.is_applied_to_rows(sources, count, picked, masks)
  require selection.is_inside(block_size), at + count <= selection.count

  claim every row in 0..sources.size {
    stays_in_row(masks[row], first + row * shuffles.row_size, shuffles.row_size, block_size)
  } by {
    piece_is_right(
      shuffles,
      shuffle,
      at,
      count,
      windows,
      row,
      sources[row],
      picked[row],
      masks[row],
      block_size,
    )
  }

  claim every goal: List<u8> {
    if selection.is_in(goal, at, count, windows) {
      has_pieces(goal, first, shuffles.row_size, picked, masks, picked.size)
    }
  } by {
    prove every row in 0..sources.size {
      if selection.is_in(goal, at, count, windows) {
        has_piece(goal, first + row * shuffles.row_size, picked[row], masks[row])
      }
    } by {
      piece_is_right(
        shuffles,
        shuffle,
        at,
        count,
        windows,
        row,
        sources[row],
        picked[row],
        masks[row],
        block_size,
      )
    }
  }
}

proof fn writes_one_more(
  shuffles: Shuffles,
  done: Int,
  at: Int,
  count: Int,
  sources: [[u8; piece]],
  picked: [[u8; piece]],
  masks: [[u8; piece]],
  goal: [u8],
  before: [u8],
  after: [u8],
) {
  require 0 <= done < shuffles.list.size, at >= 0, at % lanes == 0, goal.size == after.size

  spec shuffle = shuffles.list[done]
  spec first = shuffles.piece_start(shuffle, at, 0)

  require shuffles.has_layout(), shuffle.only_writes(shuffles.selection)
  require shuffle.is_applied_to_rows(sources, count, picked, masks)
  require has_pieces(goal, first, shuffles.row_size, picked, masks, picked.size)
  require has_pieces(after, first, shuffles.row_size, picked, masks, picked.size)
  require moves_toward(goal, before, after), shuffles.has_written(goal, before, at, count, done)

  claim shuffles.has_written(goal, after, at, count, done + 1)

  prove every i in 0..count { shuffle.has_written(shuffles.selection, goal, after, at + i) } by {
    row = i / lanes
    piece_writes_window(
      shuffles,
      shuffle,
      at,
      count,
      i,
      sources[row],
      picked[row],
      masks[row],
      goal,
      after,
    )
  }
}
