// Packs the controller's aligned values into the block that's sent to the drives.

part outputs/following, outputs/forcing, outputs/marks, outputs/reports, outputs/resets
part outputs/setting, outputs/terms, outputs/tripping
part proofs/blocks, proofs/following, proofs/forcing, proofs/outputs, proofs/words

import ./bits { bit_at, has_reached, has_window, is_same_outside, moves_toward }
import ./columns { Column, Drives, Mapping, Offset, low_bits, shifted }
import ./followers { Follower }
import ./forces { Forces }
import ./inputs { Input, Inputs, names_are_distinct }
import ./plan { Key, Plan, ShortBlock, UnknownSignal, most_at_once, wrong_mapper }
import ./shuffles { lanes, piece }
import ./trips { TripCause, Trips, first_cause }
import ./windows { write_window }
import ./wiring { Group, Signal, can_hold, has_value, max_size }

// One output signal of a group of drives. Using it with a different wiring list panics.
pub type Output { key: Key }

// Values are stored as they're given, and are checked a vector at a time by `pack`.
pub type Outputs {
  plan: Plan,
  writers: List<Writer>,       // One for each of the plan's mappings.
  followers: List<Follower?>,  // The same.
  values: List<Int>,           // The low 64 bits of each value. The padding always has safe values.
  // The bits of each value's high half that differ from the sign of its low half, so 0 for an Int.
  excess: List<Int>,
  // For each drive, all ones if it's faulty and otherwise zero. It's padded for the last vector.
  faults: List<i8>,
  // For each group, whether it has a following output and no block has been unpacked yet.
  awaiting_block: List<Bool>,
  trips: Trips,
  forces: Forces,
}
  claim @plan.is_valid()
    and @plan.direction is :output
    and are_writers_of(@writers, @plan.mappings, @excess)
  claim @values.size == @plan.value_count and @excess.size == @plan.value_count
  claim @faults.size == @plan.drive_count + lanes and every fault in @faults { fault is 0 | -1 }
  claim are_followers_of(@followers, @writers, @plan.mappings)
  claim @trips.groups == @plan.groups and @trips.causes().size == @plan.drive_count
  claim @plan.is_protected or @trips.count() == 0
  claim @forces.are_for(@plan)
  claim @awaiting_block.size == @plan.groups.size and every g, group in @plan.groups {
    if @awaiting_block[g] { group.has_following_output() }
  }
  claim every method { identical(@plan, old @plan) }

pub fn plan_outputs(groups: [Group], inputs: Inputs) -> Outputs {
  proved require wiring.is_valid(groups), inputs.groups() == groups
  claim result.groups() == groups and result.is_fresh() and result.reads(inputs)
  claim result.fingerprint() == wiring.fingerprint(groups)

  compiled = Plan(groups, :output)
  proof plan.mappings_are_listed(compiled)
  prove every mapping in compiled.mappings {
    joined(Int.wrap(mapping.signal.safe), safe_excess(mapping.signal)) == mapping.signal.safe
  }

  prove every mapping in compiled.mappings {
    in_field(mapping.signal, Int.wrap(mapping.signal.safe)) == mapping.signal.safe
  } by {
    field_keeps_value(mapping.signal, Int.wrap(mapping.signal.safe), mapping.signal.safe)
  }

  excess = safe_excesses(compiled)
  prove every mapping in compiled.mappings { Writer.new(mapping).is_for(mapping, excess) }

  Outputs {
    writers: compiled.mappings.map(Writer.new),
    followers: compiled.mappings.map(mapping => follower_for(mapping, groups, inputs)),
    values: compiled.safe_values(),
    excess,
    faults: List.filled(compiled.drive_count + lanes, i8(0)),
    awaiting_block: groups.map(Group.has_following_output),
    trips: Trips(groups, inputs),
    forces: Forces(groups, compiled),
    plan: compiled,
  }
}

// Looks a signal up by name. Do this once, before the first cycle.
pub fn Outputs.find(self, group: Str, name: Str) -> Output fails UnknownSignal {
  claim succeeds == wiring.has_name(@groups(), :output, group, name)
  claim if succeeds {
    @has(result)
      and wiring.is_named(@groups(), :output, @group(result), @signal(result), group, name)
  }

  Output { key: @plan.key_of(@plan.find(group, name)) }
}

inline fn Outputs.index_of(self, output: Output) -> Size {
  index = @plan.index_of(output.key)
  if not 0 <= index < @writers.size { wrong_mapper() }
  index
}

// How many bytes of a block `pack` needs. It leaves any after those alone.
pub fn Outputs.block_size(self) -> Size {
  claim result == wiring.block_size(@groups(), :output)

  @plan.block_size()
}

// How many masked shifts it takes to pack one drive of each group.
pub fn Outputs.shift_count(self) -> Int { @plan.shift_count() }

// It panics if the drive doesn't have the output.
inline fn Outputs.index_in_group(self, output: Output, drive: Int) -> Size {
  claim @has_drive(output, drive) and result == drive - @mapping(output).slot.drives.first

  drives = @drives(output)
  if u64.wrap(drive -% drives.first) >= u64(drives.count) {
    panic("the drive isn't in the signal's group")
  }

  drive - drives.first
}

// Says which drives have a signal.
pub inline fn Outputs.drives(self, output: Output) -> Drives {
  claim every drive: Int { result.has(drive) == @has_drive(output, drive) }

  @writers[@index_of(output)].drives
}

// How many drives there are in all the groups.
pub fn Outputs.drive_count(self) -> Size {
  claim result == wiring.first_drive(@groups(), @groups().size)

  @faults.size - lanes
}

// Whether the wiring list follows or trips, so that it needs `Mapper.unpack` and `Mapper.pack`.
pub fn Outputs.needs_mapper(self) -> Bool {
  claim result == wiring.has_options(@groups())

  @plan.is_protected
}

// Writes every output into a block, and leaves its other bits alone. Returns how many values and
// forces are too large, which `too_large` lists. If the block is too short, it isn't changed.
// It panics for a list that follows or trips, since outputs that are kept apart see no blocks.
pub simd fn Outputs.pack(edit self, edit block: [u8]) -> Int fails ShortBlock {
  require not @needs_mapper()
  claim never allocates
  claim never panics
  claim terminates
  claim fails == ((old block).size < (old self).block_size())
  claim if fails { block == old block }
  claim identical(self, old self)

  // With no options on, nothing trips and every safe value is the listed one.
  claim every output: Output, drive: Int {
    if @has_drive(output, drive) {
      not @is_tripped(drive)
        and not @is_unset(output, drive)
        and @safe_value(output, drive) == @signal(output).safe
    }
  } by {
    plan.mappings_are_listed(@plan)
  }

  claim if succeeds { @are_in(block) and result == @too_large_count() }
  claim wiring.keeps_unmapped_bits(@groups(), old block, block)

  // It's marked simd so that it isn't inlined, where it would take registers from a loop of sets.
  @plan.check_size(block)
  @write(edit block)
}

// The same as `pack`, after tripping the drives that this pack trips.
internal fn Outputs.trip_and_pack(edit self, edit block: [u8]) -> Int fails ShortBlock {
  claim fails == ((old block).size < (old self).block_size())
  claim if fails { block == old block } else { @are_in(block) and result == @too_large_count() }
  claim if fails or not @needs_mapper() {
    identical(self, old self)
  } else {
    @has_noted_pack(old self)
  }

  claim wiring.keeps_unmapped_bits(@groups(), old block, block)

  @plan.check_size(block)
  if @plan.is_protected {
    proof misfits_are_outputs(self)
    @trips.note_pack()  // This comes first, since a drive keeps its first cause.
    @trip_too_large()
  }

  @write(edit block)
}

internal fn Outputs.fingerprint(self) -> u64 { @plan.fingerprint }

// Forces have a pass of their own, since even a test for them in the vector loop slows every pack.
inline fn Outputs.write(self, edit block: [u8]) -> Int {
  require block.size >= @plan.block_size()
  claim @are_in(block) and result == @too_large_count()
  claim wiring.keeps_unmapped_bits(@groups(), old block, block)

  proof plan.mappings_are_listed(@plan)
  proof sends_value_to_send(self)
  proof misfits_are_bounded(self, @plan.mappings.size)
  misfits = @pack_padded(edit block)
  proof packed_block_awaits_forces(self, old block, block)
  if @forces.count == 0 { misfits } else { misfits + @write_forces(edit block) }
}

// A block that's too short to shuffle is packed in a longer copy.
simd fn Outputs.pack_padded(self, edit block: [u8]) -> Int {
  proved require block.size >= @plan.block_size()
  claim @is_packed(old block, block) and result == @misfits_before(@plan.mappings.size)

  size = @plan.block_size()
  var padded = [u8(0); piece]
  if size < piece { padded[..size].copy_from(block[..size]) }
  edit used = if size < piece { padded[..] } else { block[..size] }
  spec before = used
  misfits = @pack_columns(edit used)
  spec after = used
  if size < piece { block[..size].copy_from(padded[..size]) }
  proof spare_bytes_are_kept(self, old block, block, before, after)
  misfits
}

inline fn Outputs.pack_columns(self, edit block: [u8]) -> Int {
  proved require block.size >= max(piece, @plan.block_size())
  claim @is_packed(old block, block) and result == @misfits_before(@plan.mappings.size)

  spec goal = @goal(block)
  proof {
    plan.valid_plan_can_run(@plan, block.size)
    goal_is_packed(self, block)
    packed_block_is_goal(self, block, goal)
  }

  var misfits = 0
  for c, column in @plan.columns {
    // Each write only copies bits from the goal, so a later column can't undo an earlier one.
    invariant moves_toward(goal, old block, block)
    invariant misfits == @misfits_before(plan.mappings_before(@plan.columns, c))

    proof column_adds_misfits(self, column)
    proof misfits_are_bounded(self, column.end_mapping)
    misfits += @pack_column(column, edit block)
  }

  proof reached_goal_is_packed(self, old block, goal, block)
  misfits
}

inline fn Outputs.pack_column(self, column: Column, edit block: [u8]) -> Int {
  proved require @can_pack(column, block.size)
  claim @is_copied(column, 0, column.drives.count, old block, block)
  claim result == @misfits_between(column, 0, column.drives.count)

  var misfits = 0
  for at in 0..column.room by most_at_once {
    invariant @is_copied(column, 0, at, old block, block)
      and misfits == @misfits_between(column, 0, at)

    misfits += match column.room - at {
      1 => @pack_one(column, edit block)
      8 => @pack_drives<8>(column, at, edit block)
      16 => @pack_drives<16>(column, at, edit block)
      24 => @pack_drives<24>(column, at, edit block)
      else => @pack_drives<most_at_once>(column, at, edit block)
    }
  }

  misfits
}

// Packs a column that has one drive, and returns how many of its values don't fit.
inline fn Outputs.pack_one(self, column: Column, edit block: [u8]) -> Int {
  proved require @can_pack(column, block.size), column.drives.count == 1
  claim @is_copied(column, 0, 1, old block, block) and result == @misfits_between(column, 0, 1)

  var word = [u64(0)]
  misfits = @fill_one(column, edit word)
  if @faults[column.drives.first] != 0 { word[0] = column.safe_word }
  if @plan.is_protected { @protect(column, 0, edit word) }
  proof word_gives_window(self, column, 0, word[0])
  column.windows.write_first(column.shift<1>(word)[0], column.field_bits, edit block)
  misfits
}

// Packs n of a column's drives, or as many as are left. Returns how many values don't fit.
inline fn Outputs.pack_drives<n>(self, column: Column, at: Size, edit block: [u8]) -> Int {
  proved require @can_pack(column, block.size), at % lanes == 0, at + n <= column.room
  spec end = min(at + n, column.drives.count)
  claim @is_copied(column, at, end, old block, block)
    and result == @misfits_between(column, at, end)

  count = min(n, column.drives.count - at)
  var word = [u64(0); n]
  misfits = @fill_words<n>(column, at, count, edit word)

  faults = @faults[column.drives.first + at..column.drives.first + at + n]
  replace_faulty<n>(faults, column.safe_word, edit word)
  prove every k in 0..count { @is_marked_or_checked(column, at + k, word[k]) }
  if @plan.is_protected {
    var protected = [u64(0); n]  // A copy, so that `word` can stay in registers.
    for k in 0..n { protected[k] = word[k] }
    @protect(column, at, edit protected[..count])
    for k in 0..n { word[k] = protected[k] }
  }

  window = column.shift<n>(word)
  prove every k in 0..count { @is_window_for(column, at + k, window[k]) } by {
    word_gives_window(self, column, at + k, word[k])
  }

  @write_windows<n>(column, at, count, window, edit block)
  misfits
}

// Gives a safe word to each drive that's tripped or awaiting the first block. Then it puts in the
// followed inputs, for those drives and any that's faulty or has no value set. It isn't inlined,
// since that slows other lists.
simd fn Outputs.protect(self, column: Column, at: Size, edit words: [u64]) {
  proved require @has_column(column), at + words.size <= column.drives.count
  proved require every i, word in words { @is_marked_or_checked(column, at + i, word) }
  claim every i, word in words { @is_sent_up_to(column, column.mappings.size, at + i, word) }

  causes = @trips.causes()[column.drives.first + at..][..words.size]
  faults = @faults[column.drives.first + at..][..words.size]
  awaits_block = @awaiting_block[@plan.mappings[column.first_mapping].group]
  for i in 0..words.size {
    invariant every j in 0..i { @is_sent_up_to(column, 0, at + j, words[j]) }

    proof starts_with_listed_values(self, column, at + i, words[i])
    words[i] = if causes[i] is none and not awaits_block { words[i] } else { column.safe_word }
  }

  for done, mapping in @plan.mappings[column.first_mapping..column.end_mapping] {
    invariant every i, word in words { @is_sent_up_to(column, done, at + i, word) }

    proof skips_one(self, column, done)
    follower = @followers[column.first_mapping + done] else continue
    for i in 0..words.size {
      invariant every j in 0..i { @is_sent_up_to(column, done + 1, at + j, words[j]) }

      spec before = words[i]
      if faults[i] != 0 or causes[i] is not none or awaits_block or follower.is_unset[at + i] {
        mapping.slot.replace(edit words[i], u64.wrap(follower.safe[at + i]))
      }

      proof column_has_one_group(self, column)
      proof follows_one_more(self, column, done, at + i, before, words[i])
    }
  }
}

// Writes the first `count` of n windows, from the one at `at`.
inline fn Outputs.write_windows<n>(
  self,
  column: Column,
  at: Size,
  count: Size,
  window: [u64; n],
  edit block: [u8],
) {
  proved require @can_pack(column, block.size),
    at % lanes == 0,
    n - lanes < count <= n,
    at + count <= column.drives.count
  proved require every k in 0..count { @is_window_for(column, at + k, window[k]) }
  claim @is_copied(column, at, at + count, old block, block)

  if column.shuffles is some(shuffles) {
    shuffles.write<n>(window, at, count, edit block)
    prove every goal: List<u8> {
      if @is_goal(column, goal) { column.selection().is_in(goal, at, count, window) }
    }
  } else {
    var packed = [u64(0); n]
    for k in 0..n { packed[k] = window[k] }
    windows = column.windows.skip(at)
    prove every i in at..at + count { windows.start(i - at) == column.windows.start(i) }
    prove every goal: List<u8> {
      if @is_goal(column, goal) { windows.are_in(goal, packed[..count], column.field_bits) }
    }

    windows.scatter(packed[..count], column.field_bits, edit block)
  }
}

// The same as `fill_words`, for a column that has one drive.
inline fn Outputs.fill_one(self, column: Column, edit word: [u64; 1]) -> Int {
  proved require @has_column(column), column.drives.count == 1
  claim @is_checked(column, 0, word[0]) and result == @misfits_between(column, 0, 1)

  proof starts_with_signs(self, column)
  word[0] = column.signs
  var doubt = u64(0)
  for done, writer in @writers[column.first_mapping..column.end_mapping] {
    invariant if doubt == 0 { @is_filled(column, done, 0, word[0]) }

    raised = writer.raised(@values[writer.first_value])
    doubt |= (raised & writer.outside) | u64(writer.wide_count)
    proof if doubt == 0 { fills_one_more(self, column, done, 0, word[0]) }
    word[0] ^= raised <<% writer.offset
  }

  if doubt == 0 {
    proof filled_words_are_checked(self, column, 0, 1, word)
    return 0
  }

  word[0] = column.safe_word
  @check_words(column, 0, edit word)
}

// Makes the words of `count` drives, with a safe value in place of each one that doesn't fit.
// Returns how many don't.
inline fn Outputs.fill_words<n>(
  self,
  column: Column,
  at: Size,
  count: Size,
  edit word: [u64; n],
) -> Int {
  proved require @has_column(column),
    at + n <= column.room,
    count == min(n, column.drives.count - at)
  claim every k in 0..count { @is_checked(column, at + k, word[k]) }
  claim result == @misfits_between(column, at, at + count)

  // Put each value in its slot, supposing that they all fit. A raised value is the field's bits,
  // with its sign bit flipped, so each word starts with the bits that flip those back.
  proof starts_with_signs(self, column)
  for k in 0..n { word[k] = column.signs }
  var spilled = [u64(0); lanes], wide_count = 0
  for done, writer in @writers[column.first_mapping..column.end_mapping] {
    invariant every k in 0..count {
      if wide_count == 0 and spilled[k % lanes] == 0 { @is_filled(column, done, at + k, word[k]) }
    }

    spec before = word
    row = @values[writer.first_value + at..writer.first_value + at + n]
    writer.fill_slots<n>(row, edit word, edit spilled)
    wide_count |= writer.wide_count
    prove every k in 0..count {
      if wide_count == 0 and spilled[k % lanes] == 0 {
        @is_filled(column, done + 1, at + k, word[k])
      }
    } by {
      fills_one_more(self, column, done, at + k, before[k])
    }
  }

  if has_any_bit(spilled) or wide_count != 0 {
    var checked = [column.safe_word; n]
    misfits = @check_words(column, at, edit checked[..count])
    for k in 0..n { word[k] = checked[k] }
    return misfits
  }

  proof filled_words_are_checked(self, column, at, count, word)
  0
}

// Puts a row of one signal's values in their slots, and adds to `spilled` any bits that don't fit.
inline fn Writer.fill_slots<n>(self, row: [Int], edit word: [u64; n], edit spilled: [u64; lanes]) {
  require row.size == n
  claim every k in 0..n { word[k] == (old word)[k] ^ (@raised(row[k]) <<% @offset) }
  claim every k in 0..n {
    if spilled[k % lanes] == 0 {
      (old spilled)[k % lanes] == 0 and @raised(row[k]) & @outside == 0
    }
  }

  var raised = [u64(0); n], seen = [u64(0); lanes]
  for k in 0..n { raised[k] = @raised(row[k]) }
  for k in 0..n { word[k] ^= raised[k] <<% @offset }
  for r in 0..n / lanes {
    invariant every i in 0..lanes * r {
      if seen[i % lanes] & @outside == 0 { raised[i] & @outside == 0 }
    }

    for k in 0..lanes {
      invariant every i in 0..lanes * r + k {
        if seen[i % lanes] & @outside == 0 { raised[i] & @outside == 0 }
      }

      seen[k] |= raised[lanes * r + k]
    }
  }

  for k in 0..lanes { spilled[k] |= seen[k] & @outside }
}

inline fn has_any_bit(words: [u64; lanes]) -> Bool {
  claim result == any word in words { word != 0 }

  var found = u8(0)
  for k in 0..lanes {
    found |= if words[k] != 0 { u8(1) << k } else { 0 }
  }

  found != 0
}

// Starting from safe words, puts in each value that fits, or else any input that it follows.
// Returns how many don't fit.
fn Outputs.check_words(self, column: Column, at: Size, edit words: [u64]) -> Int {
  proved require @has_column(column), at + words.size <= column.drives.count
  proved require every word in words { word == column.safe_word }
  claim every i, word in words { @is_checked(column, at + i, word) }
  claim result == @misfits_between(column, at, at + words.size)

  proof safe_word_has_safe_values(column)
  var misfits = 0
  for done, mapping in @plan.mappings[column.first_mapping..column.end_mapping] {
    invariant every i, word in words { @is_checked_up_to(column, done, at + i, word) }

    spec earlier = misfits
    for i in 0..words.size {
      invariant every j in 0..i { @is_checked_up_to(column, done + 1, at + j, words[j]) }
      invariant misfits == earlier + @misfits(mapping, at + i) - @misfits(mapping, at)

      spec before = words[i]
      value = @value_at(mapping.first_value + at + i)
      does_fit = mapping.signal.fits(value)
      if does_fit {
        mapping.slot.replace(edit words[i], u64.wrap(value))
      } else if @followers[column.first_mapping + done] is some(follower) {
        mapping.slot.replace(edit words[i], u64.wrap(follower.safe[at + i]))
      }

      misfits += Int(not does_fit)
      proof checks_one_more(self, column, done, at + i, before, words[i])
    }
  }

  misfits
}
