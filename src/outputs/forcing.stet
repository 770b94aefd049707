// Forces outputs, and writes the forces over a packed block. ../forces.stet stores them.

part of outputs

// Sends a drive this value in place of whatever is set, until it's released. A drive that's marked,
// tripped or held for the first block is still sent only safe values, and a value that doesn't fit
// is treated as it is by `set`.
pub fn Outputs.force(edit self, output: Output, drive: Int, value: i128) {
  claim never allocates
  claim @has_drive(output, drive) and @force_on(output, drive) == value
  claim @only_force_changed(old self, output, drive)
  claim @force_count() == (old self).force_count() + Int((old self).force_on(output, drive) is none)

  @forces.put(@index_of(output), @index_in_group(output, drive), value)
}

// Ends a force, if there is one. The output goes back to the value that was last set.
pub fn Outputs.release(edit self, output: Output, drive: Int) {
  claim never allocates
  claim @has_drive(output, drive) and @force_on(output, drive) is none
  claim @only_force_changed(old self, output, drive)
  claim @force_count()
    == (old self).force_count() - Int((old self).force_on(output, drive) is not none)

  @forces.put(@index_of(output), @index_in_group(output, drive), none)
}

// What a drive's output is forced to, even if that isn't being sent, or none if it isn't forced.
pub fn Outputs.forced_value(self, output: Output, drive: Int) -> i128? {
  claim never allocates
  claim result == @force_on(output, drive)

  @forces.rows[@index_of(output)].values[@index_in_group(output, drive)]
}

pub fn Outputs.is_forced(self, output: Output, drive: Int) -> Bool {
  claim never allocates
  claim result == (@force_on(output, drive) is not none)

  @forced_value(output, drive) is not none
}

// How many forces there are, counting one for each output of each drive.
pub fn Outputs.force_count(self) -> Size {
  claim never allocates
  claim result == @forces.rows.sum(row => row.values.count(value => value is not none))

  @forces.count
}

// Writes the forces over a packed block, and returns how many don't fit.
fn Outputs.write_forces(self, edit block: [u8]) -> Int {
  proved require block.size >= @plan.block_size(), @is_forced_up_to(0, 0, block)
  claim @is_forced_up_to(@plan.mappings.size, 0, block) and @keeps_other_bits(old block, block)
  claim result == @forced_misfits_before(@plan.mappings.size) <= max_size

  var misfits = 0
  for index, row in @forces.rows {
    // No two fields share a bit, so a later force can't spoil an earlier one.
    invariant @is_forced_up_to(index, 0, block) and @keeps_other_bits(old block, block)
    invariant misfits == @forced_misfits_before(index) <= max_size

    proof misfits_are_bounded(self, index + 1)
    proof if row.count == 0 { skips_row(self, index, block) }
    if row.count > 0 { misfits += @write_row(index, edit block) }
  }

  misfits
}

// The same for one signal. A stopped drive keeps its safe value.
fn Outputs.write_row(self, index: Size, edit block: [u8]) -> Int {
  proved require index < @writers.size, block.size >= @plan.block_size()
  proved require @is_forced_up_to(index, 0, block)
  claim @is_forced_up_to(index + 1, 0, block) and @keeps_other_bits(old block, block)
  claim result == @forced_misfits(index, @forces.rows[index].values.size)

  proof plan.mappings_are_listed(@plan)
  row = @forces.rows[index]
  Mapping { group, signal, slot, .. } = @plan.mappings[index]
  var misfits = 0
  for at, force in row.values {
    invariant @is_forced_up_to(index, at, block) and @keeps_other_bits(old block, block)

    value = force else continue
    does_fit = signal.fits(value)
    misfits += Int(not does_fit)
    drive = slot.drives.first + at
    if must_stop(@is_faulty(drive), @is_tripped(drive), @awaiting_block[group]) { continue }
    @write_field(
      index,
      at,
      if does_fit { u64.wrap(value) } else { @safe_bits(index, at) },
      edit block,
    )
  }

  misfits
}

// These two take a drive's index in its group, and deal in a value's low 64 bits.
fn Outputs.write_field(self, index: Size, at: Size, low: u64, edit block: [u8]) {
  proved require @has_field(index, at), block.size >= @plan.block_size()
  proved require @is_forced_up_to(index, at, block),
    @are_bits_of(index, low, @finally_sent(index, at))
  claim @is_forced_up_to(index, at + 1, block) and @keeps_other_bits(old block, block)

  proof row_finds_field(self, index, at)
  fields = @forces.rows[index].fields
  mask = low_bits(@plan.mappings[index].signal.width)
  write_window(edit block, fields.first_bit + at * fields.stride, low & mask, mask)
  proof forces_one_more(self, index, at, low, old block, block)
}

fn Outputs.safe_bits(self, index: Size, at: Size) -> u64 {
  proved require @has_field(index, at)
  claim @are_bits_of(index, result, @safe(@plan.mappings[index], at))

  proof followers_are_found(self)
  follower = @followers[index] else return u64.wrap(@plan.mappings[index].signal.safe)
  proof field_has_low_bits(@plan.mappings[index].signal, follower.safe[at])
  u64.wrap(follower.safe[at])
}
