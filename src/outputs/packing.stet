// Packs a block, a column at a time. Each drive's word is filled (words.stet), is given any safe
// values (marks.stet, stopping.stet), and is shifted to its window. The forces are written last.

part of outputs

// Writes every output into a block, and leaves its other bits alone. Returns how many values and
// forces are too large, which `too_large` lists. If the block is too short, it isn't changed.
// It panics for a list that follows or trips, since outputs that are kept apart see no blocks.
pub simd fn Outputs.pack(edit self, edit block: [u8]) -> Int fails ShortBlock {
  require not @needs_mapper()
  claim never allocates
  claim never panics
  claim terminates
  claim fails == ((old block).size < (old self).block_size())
  claim if fails { block == old block }
  claim identical(self, old self)

  // With no options on, nothing trips and every safe value is the listed one.
  claim every output: Output, drive: Int {
    if @has_drive(output, drive) {
      not @is_tripped(drive)
        and not @is_unset(output, drive)
        and @safe_value(output, drive) == @signal(output).safe
    }
  } by {
    plan.mappings_are_listed(@plan)
  }

  claim if succeeds { @are_in(block) and result == @too_large_count() }
  claim wiring.keeps_unmapped_bits(@groups(), old block, block)

  // It's marked simd so that it isn't inlined, where it would take registers from a loop of sets.
  @plan.check_size(block)
  @write(edit block)
}

// The same as `pack`, after tripping the drives that this pack trips.
internal fn Outputs.trip_and_pack(edit self, edit block: [u8]) -> Int fails ShortBlock {
  claim fails == ((old block).size < (old self).block_size())
  claim if fails { block == old block } else { @are_in(block) and result == @too_large_count() }
  claim if fails or not @needs_mapper() {
    identical(self, old self)
  } else {
    @has_noted_pack(old self)
  }

  claim wiring.keeps_unmapped_bits(@groups(), old block, block)

  @plan.check_size(block)
  if @plan.needs_mapper {
    proof misfits_are_outputs(self)
    @trips.note_pack()  // This comes first, since a drive keeps its first cause.
    @trip_too_large()
  }

  @write(edit block)
}

// Forces have a pass of their own, since even a test for them in the vector loop slows every pack.
inline fn Outputs.write(self, edit block: [u8]) -> Int {
  require block.size >= @plan.block_size()
  claim @are_in(block) and result == @too_large_count()
  claim wiring.keeps_unmapped_bits(@groups(), old block, block)

  proof plan.mappings_are_listed(@plan)
  proof sends_value_to_send(self)
  proof misfits_are_bounded(self, @plan.mappings.size)
  misfits = @pack_padded(edit block)
  proof packed_block_awaits_forces(self, old block, block)
  if @forces.count == 0 { misfits } else { misfits + @write_forces(edit block) }
}

// A block that's too short to shuffle is packed in a longer copy.
simd fn Outputs.pack_padded(self, edit block: [u8]) -> Int {
  proved require block.size >= @plan.block_size()
  claim @is_packed(old block, block) and result == @misfits_before(@plan.mappings.size)

  size = @plan.block_size()
  var padded = [u8(0); piece]
  if size < piece { padded[..size].copy_from(block[..size]) }
  edit used = if size < piece { padded[..] } else { block[..size] }
  spec before = used
  misfits = @pack_columns(edit used)
  spec after = used
  if size < piece { block[..size].copy_from(padded[..size]) }
  proof spare_bytes_are_kept(self, old block, block, before, after)
  misfits
}

inline fn Outputs.pack_columns(self, edit block: [u8]) -> Int {
  proved require block.size >= max(piece, @plan.block_size())
  claim @is_packed(old block, block) and result == @misfits_before(@plan.mappings.size)

  spec goal = @goal(block)
  proof {
    plan.valid_plan_can_run(@plan, block.size)
    goal_is_packed(self, block)
    packed_block_is_goal(self, block, goal)
  }

  var misfits = 0
  for c, column in @plan.columns {
    // Each write only copies bits from the goal, so a later column can't undo an earlier one.
    invariant moves_toward(goal, old block, block)
    invariant misfits == @misfits_before(plan.mappings_before(@plan.columns, c))

    proof column_adds_misfits(self, column)
    proof misfits_are_bounded(self, column.end_mapping)
    misfits += @pack_column(column, edit block)
  }

  proof reached_goal_is_packed(self, old block, goal, block)
  misfits
}

inline fn Outputs.pack_column(self, column: Column, edit block: [u8]) -> Int {
  proved require @can_pack(column, block.size)
  claim @is_copied(column, 0, column.drives.count, old block, block)
  claim result == @misfits_between(column, 0, column.drives.count)

  var misfits = 0
  for at in 0..column.room by most_at_once {
    invariant @is_copied(column, 0, at, old block, block)
      and misfits == @misfits_between(column, 0, at)

    misfits += match column.room - at {
      1 => @pack_one(column, edit block)
      8 => @pack_drives<8>(column, at, edit block)
      16 => @pack_drives<16>(column, at, edit block)
      24 => @pack_drives<24>(column, at, edit block)
      else => @pack_drives<most_at_once>(column, at, edit block)
    }
  }

  misfits
}

// Packs a column that has one drive, and returns how many of its values don't fit.
inline fn Outputs.pack_one(self, column: Column, edit block: [u8]) -> Int {
  proved require @can_pack(column, block.size), column.drives.count == 1
  claim @is_copied(column, 0, 1, old block, block) and result == @misfits_between(column, 0, 1)

  var word = [u64(0)]
  misfits = @fill_one(column, edit word)
  if @marks[column.drives.first] != 0 { word[0] = column.safe_word }
  if @plan.needs_mapper { @protect(column, 0, edit word) }
  proof word_gives_window(self, column, 0, word[0])
  column.windows.write_first(column.shift<1>(word)[0], column.field_bits, edit block)
  misfits
}

// Packs n of a column's drives, or as many as are left. Returns how many values don't fit.
inline fn Outputs.pack_drives<n>(self, column: Column, at: Size, edit block: [u8]) -> Int {
  proved require @can_pack(column, block.size), at % lanes == 0, at + n <= column.room
  spec end = min(at + n, column.drives.count)
  claim @is_copied(column, at, end, old block, block)
    and result == @misfits_between(column, at, end)

  count = min(n, column.drives.count - at)
  var word = [u64(0); n]
  misfits = @fill_words<n>(column, at, count, edit word)

  marks = @marks[column.drives.first + at..column.drives.first + at + n]
  replace_marked<n>(marks, column.safe_word, edit word)
  prove every k in 0..count { @is_marked_or_checked(column, at + k, word[k]) }
  if @plan.needs_mapper {
    var protected = [u64(0); n]  // A copy, so that `word` can stay in registers.
    for k in 0..n { protected[k] = word[k] }
    @protect(column, at, edit protected[..count])
    for k in 0..n { word[k] = protected[k] }
  }

  window = column.shift<n>(word)
  prove every k in 0..count { @is_window_for(column, at + k, window[k]) } by {
    word_gives_window(self, column, at + k, word[k])
  }

  @write_windows<n>(column, at, count, window, edit block)
  misfits
}

// Writes the first `count` of n windows, from the one at `at`.
inline fn Outputs.write_windows<n>(
  self,
  column: Column,
  at: Size,
  count: Size,
  window: [u64; n],
  edit block: [u8],
) {
  proved require @can_pack(column, block.size),
    at % lanes == 0,
    n - lanes < count <= n,
    at + count <= column.drives.count
  proved require every k in 0..count { @is_window_for(column, at + k, window[k]) }
  claim @is_copied(column, at, at + count, old block, block)

  if column.shuffles is some(shuffles) {
    shuffles.write<n>(window, at, count, edit block)
    prove every goal: List<u8> {
      if @is_goal(column, goal) { column.selection().is_in(goal, at, count, window) }
    }
  } else {
    // `scatter` takes a slice, which has to be in memory. It's given a copy, so that `window` can
    // stay in registers for the shuffles above.
    var packed = [u64(0); n]
    for k in 0..n { packed[k] = window[k] }
    windows = column.windows.skip(at)
    prove every i in at..at + count { windows.start(i - at) == column.windows.start(i) }
    prove every goal: List<u8> {
      if @is_goal(column, goal) { windows.are_in(goal, packed[..count], column.field_bits) }
    }

    windows.scatter(packed[..count], column.field_bits, edit block)
  }
}
