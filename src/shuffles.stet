// Copies the windows of eight drives at once between a packed block and a vector.
//
// Eight frames are always a whole number of bytes, so every *row* of eight drives has its windows
// at the same bytes and bits. A row is moved by a few shuffles of 64 bytes, which are the same for
// all the rows. In the vector, each window is rotated left by its *phase*, which is the bit of a
// byte that it starts at. That lines its bytes up with the block's, and brings the bits of its
// ninth byte, if it has one, around to the free end of its first.

part proofs/shuffles

import ./bits { bit_at, has_reached, has_window, is_same_outside, moves_toward }
import ./windows { Windows }
import ./wiring { max_size }

pub const lanes = 8   // How many windows one vector holds.
pub const piece = 64  // How many bytes of the block one shuffle covers. The block can't be shorter.

// Shuffles are quicker than taking each window by itself, for frames of up to this many bits.
// That takes AVX-512, whose shuffle is one instruction. With AVX2 alone they're somewhat slower.
pub const longest_frame = 256

// The number of a byte or a drive. A wiring list can't have any larger.
type Index = Int where 0 <= it <= max_size
type RowSize = Int where 0 <= it <= longest_frame

// The bits of the mask, in each of the first `count` windows.
pub data Selection { windows: Windows, count: Size, mask: u64 }

fn Selection.can_shuffle(self) -> Bool {
  0 < @windows.stride <= longest_frame and @windows.first_bit <= 2 * max_size
}

pub spec fn Selection.is_inside(self, block_size: Int) -> Bool {
  every i in 0..@count {
    every k in 0..64 {
      if has_bit(@mask, k) { @windows.start(i) + k < 8 * block_size }
    }
  }
}

// Byte k of the result is byte `picks[k]` of the source, and only the bits of `masks[k]` count.
// For the first row, the piece of the block starts at byte `start`.
type Shuffle { picks: [u8; piece], masks: [u8; piece], start: Index }

pub type Shuffles {
  list: List<Shuffle>,
  phases: [u8; lanes],
  row_size: RowSize,
  pub readonly selection: ProofOnly<Selection>,
}

// Some bits that are in one byte of the block, and in one byte of the vector.
data Part { in_block: Size, in_vector: Size, bits: u8 }

// Plans to read the selected bits.
pub fn Shuffles.for_reading(selection: Selection) -> Shuffles {
  require selection.can_shuffle()
  claim result.selection == selection and result.can_read()

  var list = List<Shuffle>()
  all = parts(selection)
  for done, part in all {
    invariant every shuffle in list { shuffle.only_reads(selection) }
    invariant every i in 0..done {
      any shuffle in list { shuffle.reads(all[i].in_block, all[i].in_vector) }
    }

    index = list.find_where(
      it => 0 <= part.in_block - it.start < piece and it.masks[part.in_vector] == 0
    ) else list.size
    if index == list.size { list.push(empty_shuffle(part.in_block)) }
    edit shuffle = list[index]
    shuffle.picks[part.in_vector] = u8(part.in_block - shuffle.start)
    shuffle.masks[part.in_vector] = part.bits
  }

  Shuffles(list, selection)
}

// Plans to write the selected bits.
pub fn Shuffles.for_writing(selection: Selection) -> Shuffles {
  require selection.can_shuffle()
  claim result.selection == selection and result.can_write()

  // `write` depends on a shuffle never changing a byte of the piece that it has for the next row.
  reach = min(piece, selection.windows.stride)
  var list = List<Shuffle>()
  all = parts(selection)
  for done, part in all {
    invariant every shuffle in list { shuffle.only_writes(selection) }
    invariant every i in 0..done {
      any shuffle in list { shuffle.writes(all[i].in_block, all[i].in_vector / 8) }
    }

    index = list.find_where(
      it => 0 <= part.in_block - it.start < reach and it.masks[part.in_block - it.start] == 0
    ) else list.size
    if index == list.size { list.push(empty_shuffle(part.in_block)) }
    edit shuffle = list[index]
    shuffle.picks[part.in_block - shuffle.start] = u8(part.in_vector)
    shuffle.masks[part.in_block - shuffle.start] = part.bits
  }

  Shuffles(list, selection)
}

fn Shuffles.new(list: [Shuffle], selection: Selection) -> Shuffles {
  require selection.can_shuffle()
  claim result.list == list and result.selection == selection and result.has_layout()

  var phases = [u8(0); lanes]
  for k in 0..lanes { phases[k] = u8(selection.windows.skip(k).first_bit % 8) }
  Shuffles { list, phases, row_size: selection.windows.stride, selection: proof_only(selection) }
}

fn empty_shuffle(start: Index) -> Shuffle {
  Shuffle { picks: [0; piece], masks: [0; piece], start }
}

// Splits the first row's masked bits into parts, in the order of the block, since one
// window's masked bits all come before the next one's.
fn parts(selection: Selection) -> List<Part> {
  require selection.can_shuffle()
  claim selection.is_split_into(result)

  Selection { windows, count, mask } = selection
  var found = List<Part>()
  for k in 0..min(count, lanes) {
    invariant every part in found { selection.is_part(part.in_block, part.in_vector, part.bits) }
    invariant every lane in 0..k { selection.has_lane(found, lane, 64) }

    first_bit = windows.skip(k).first_bit
    for i in 0..9 {
      invariant every part in found { selection.is_part(part.in_block, part.in_vector, part.bits) }
      invariant selection.has_lane(found, k, 8 * i - first_bit % 8)

      bits = u8.wrap((i128(mask) << (first_bit % 8)) >> (8 * i))
      proof bits_of_part(mask, first_bit % 8, i)
      if bits != 0 {
        found.push(Part { in_block: first_bit / 8 + i, in_vector: 8 * k + i % 8, bits })
      }
    }
  }

  found
}

// Reads n windows from the one at `at`, which are both multiples of eight. Any that are past the
// last of the plan's windows have no meaning.
pub inline fn Shuffles.read<n>(self, block: [u8], at: Index, edit windows: [u64; n]) {
  require block.size >= piece
  proved require @can_read(), @selection.is_inside(block.size), at % lanes == 0
  claim every i in 0..min(n, @selection.count - at) {
    has_window(block, @selection.windows.start(at + i), @selection.mask, windows[i])
  }

  skipped = at / lanes * @row_size
  for k in 0..n { windows[k] = 0 }

  for done, shuffle in @list {
    invariant every i in 0..n { @has_read(block, at + i, done, windows[i]) }

    for row in 0..n / lanes {
      invariant every i in 0..lanes * row { @has_read(block, at + i, done + 1, windows[i]) }
      invariant every i in lanes * row..n { @has_read(block, at + i, done, windows[i]) }

      var picked = [u8(0); piece]
      shuffle.pick(block, shuffle.start + skipped + row * @row_size, edit picked)
      for k in 0..lanes {
        invariant every i in 0..lanes * row + k { @has_read(block, at + i, done + 1, windows[i]) }
        invariant every i in lanes * row + k..n { @has_read(block, at + i, done, windows[i]) }

        proof reads_one_more(
          self,
          block,
          at / lanes + row,
          k,
          done,
          picked,
          windows[lanes * row + k],
        )
        windows[lanes * row + k] |= picked.load_le64(8 * k) & shuffle.masks.load_le64(8 * k)
      }
    }
  }

  spec rotated = windows
  for row in 0..n / lanes {
    invariant every i in 0..lanes * row {
      windows[i] == rotated[i].rotate_right(@phases[i % lanes])
    }

    invariant every i in lanes * row..n { windows[i] == rotated[i] }

    for k in 0..lanes {
      windows[lanes * row + k] = windows[lanes * row + k].rotate_right(@phases[k])
    }
  }

  prove every i in 0..min(n, @selection.count - at) {
    has_window(block, @selection.windows.start(at + i), @selection.mask, windows[i])
  } by {
    reads_whole_window(self, block, at + i, rotated[i])
  }
}

// Shuffles the piece of the block that's at `start`.
inline fn Shuffle.pick(self, block: [u8], start: Size, edit picked: [u8; piece]) {
  require block.size >= piece
  claim @is_picked(block, start, picked)

  last_start = block.size - piece

  // The bytes are picked from a copy, since the compiler turns picks from a small array into
  // shuffles. Picking straight from the block takes more instructions with AVX2.
  var source = [u8(0); piece]
  if start <= last_start {
    bytes = block[start..start + piece]
    for k in 0..piece { source[k] = bytes[k] }
    for k in 0..piece { picked[k] = source[Int(@picks[k] & 63)] }
  } else {
    // This piece would pass the end of the block, so take the last one, and pick further on.
    bytes = block[last_start..]
    back = u8.wrap(start - last_start)
    for k in 0..piece { source[k] = bytes[k] }
    for k in 0..piece { picked[k] = source[Int((@picks[k] +% back) & 63)] }
  }
}

// Writes the first `count` of n windows, from the one at `at`, and leaves all other bits alone.
// Both n and `at` are multiples of eight, and only the last row can have fewer than eight windows.
pub inline fn Shuffles.write<n>(self, windows: [u64; n], at: Index, count: Size, edit block: [u8]) {
  require block.size >= piece, n - lanes < count <= n
  proved require @can_write(), @selection.is_inside(block.size)
  proved require at % lanes == 0, at + count <= @selection.count
  claim every goal: List<u8> {
    if goal.size == block.size and @selection.is_in(goal, at, count, windows) {
      moves_toward(goal, old block, block) and every i in 0..count {
        has_reached(goal, block, @selection.windows.start(at + i), @selection.mask)
      }
    }
  } by {
    prove every i in 0..count {
      if @has_written(goal, block, at, count, @list.size) {
        has_reached(goal, block, @selection.windows.start(at + i), @selection.mask)
      }
    } by {
      writes_whole_window(self, goal, block, at, count, i)
    }
  }

  var sources = [[u8(0); piece]; n / lanes]
  for row in 0..n / lanes { @line_up<n>(windows, row, edit sources[row]) }

  for done, shuffle in @list {
    invariant every goal: List<u8> {
      if goal.size == block.size and @selection.is_in(goal, at, count, windows) {
        moves_toward(goal, old block, block) and @has_written(goal, block, at, count, done)
      }
    }

    var masks = [[u8(0); piece]; n / lanes], picked = [[u8(0); piece]; n / lanes]
    for row in 0..n / lanes {
      shuffle.apply(
        sources[row],
        row == n / lanes - 1,
        count - lanes * row,
        edit picked[row],
        edit masks[row],
      )
    }

    first = shuffle.start + at / lanes * @row_size
    proof pieces_are_right(self, shuffle, at, count, windows, sources, picked, masks, block.size)
    spec before = block
    merge_pieces<n / lanes>(picked, masks, first, @row_size, edit block)
    prove every goal: List<u8> {
      if goal.size == block.size and @selection.is_in(goal, at, count, windows) {
        moves_toward(goal, old block, block) and @has_written(goal, block, at, count, done + 1)
      }
    } by {
      writes_one_more(self, done, at, count, sources, picked, masks, goal, before, block)
    }
  }
}

// Stores a row of windows as bytes that are lined up with the block's.
inline fn Shuffles.line_up<n>(self, windows: [u64; n], row: Size, edit source: [u8; piece]) {
  require row < n / lanes
  claim @is_lined_up(windows, row, source)

  for k in 0..lanes {
    invariant every j in 0..k {
      has_le64(source, 8 * j, windows[lanes * row + j].rotate_left(@phases[j]))
    }

    source.store_le64(8 * k, windows[lanes * row + k].rotate_left(@phases[k]))
  }
}

// Shuffles a row's bytes into a piece. Only the last row can be missing some of its windows.
inline fn Shuffle.apply(
  self,
  source: [u8; piece],
  is_last: Bool,
  count: Int,
  edit picked: [u8; piece],
  edit masks: [u8; piece],
) {
  proved require if is_last { 0 < count <= lanes } else { count >= lanes }
  proved require every k in 0..piece { @masks[k] == 0 or @picks[k] < piece }
  claim @is_applied(source, count, picked, masks)

  for k in 0..piece {
    picked[k] = source[Int(@picks[k] & 63)]
    is_present = not is_last or @picks[k] < u8.wrap(8 * count)
    masks[k] = if is_present { @masks[k] } else { 0 }
  }
}

// Puts the masked bits of each row's piece in the block. The first piece is at byte `first`.
inline fn merge_pieces<rows>(
  picked: [[u8; piece]; rows],
  masks: [[u8; piece]; rows],
  first: Size,
  row_size: RowSize,
  edit block: [u8],
) {
  require block.size >= piece
  proved require every row in 0..rows {
    stays_in_row(masks[row], first + row * row_size, row_size, block.size)
  }

  claim are_merged(old block, block, first, row_size, picked, masks, rows)

  if first + (rows - 1) * row_size <= block.size - piece {
    // The pieces may overlap, and a load stalls on part of a recent store. So load them all first.
    var merged = [[u8(0); piece]; rows]
    for row in 0..rows {
      invariant every r in 0..row {
        is_prepared(block, first + r * row_size, picked[r], masks[r], merged[r])
      }

      merge_piece(block, first + row * row_size, picked[row], masks[row], edit merged[row])
    }

    for row in 0..rows {
      invariant is_same_outside(old block, block, 0, first + row * row_size)

      spec before = block
      start = first + row * row_size
      store_piece(merged[row], start, edit block)
      proof stores_prepared(
        old block,
        before,
        block,
        start,
        row_size,
        picked[row],
        masks[row],
        merged[row],
      )
      proof merges_one_more(old block, before, block, first, row_size, picked, masks, row)
    }
  } else {
    for row in 0..rows {
      spec before = block
      merge_near_end(picked[row], masks[row], first + row * row_size, edit block)
      proof merges_one_more(old block, before, block, first, row_size, picked, masks, row)
    }
  }
}

inline fn merge_piece(
  block: [u8],
  start: Size,
  picked: [u8; piece],
  masks: [u8; piece],
  edit merged: [u8; piece],
) {
  proved require start + piece <= block.size
  claim is_prepared(block, start, picked, masks, merged)

  bytes = block[start..][..piece]
  for k in 0..piece { merged[k] = merge(bytes[k], picked[k], masks[k]) }
}

inline fn store_piece(bytes: [u8; piece], start: Size, edit block: [u8]) {
  proved require start + piece <= block.size
  claim is_stored(old block, block, start, bytes)

  edit place = block[start..][..piece]
  for k in 0..piece { place[k] = bytes[k] }
}

// A piece that would pass the end of the block is moved back, and its bytes are moved on.
inline fn merge_near_end(picked: [u8; piece], masks: [u8; piece], wanted: Size, edit block: [u8]) {
  require block.size >= piece
  proved require every k in 0..piece { masks[k] == 0 or wanted + k < block.size }
  claim is_merged(old block, block, wanted, picked, masks)

  start = min(wanted, block.size - piece)
  back = u8.wrap(wanted - start)
  var moved = [u8(0); piece], mask = [u8(0); piece]
  for k in 0..piece {
    invariant every j in 0..k {
      if start + j < wanted {
        mask[j] == 0
      } else {
        mask[j] == masks[start + j - wanted] and moved[j] == picked[start + j - wanted]
      }
    }

    from = Int((u8(k) -% back) & 63)
    moved[k] = picked[from]
    mask[k] = masks[from]
  }

  edit bytes = block[start..start + piece]
  for k in 0..piece { bytes[k] = merge(bytes[k], moved[k], mask[k]) }
}

inline fn merge(kept: u8, picked: u8, mask: u8) -> u8 { (kept & ~mask) | (picked & mask) }
