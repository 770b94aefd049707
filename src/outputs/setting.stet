// Stores the values that the controller sets.

part of outputs

// What it takes to store and check one signal's values, worked out in advance.
type Writer {
  drives: Drives,
  first_value: Size,
  wide_count: Size,  // How many of its drives have a value that isn't an Int.
  // The number of drives, or 0 while any has such a value, or follows an input for want of one. So
  // `set` tests all that at once.
  quick_count: Size,
  // An Int fits the field if, once `lowest` is subtracted from it, it has no bit of `outside`.
  lowest: Int,
  outside: u64,
  offset: Offset,
}

fn Writer.new(mapping: Mapping) -> Writer {
  proved require 1 <= mapping.signal.width <= 64

  Mapping { signal, slot, first_value, .. } = mapping
  wide_count = if excess_of(signal.safe) != 0 { slot.drives.count } else { 0 }
  Writer {
    drives: slot.drives,
    first_value,
    wide_count,
    quick_count: if signal.follows is none { slot.drives.count - wide_count } else { 0 },
    lowest: Int(signal.lowest()),
    outside: ~low_bits(if signal.sign is :signed { signal.width } else { min(signal.width, 63) }),
    offset: slot.offset,
  }
}

inline fn Writer.raised(self, value: Int) -> u64 { u64.wrap(value -% @lowest) }

// Sets the value that's sent to a drive from now on. The drive has to be in the signal's group.
// If the value doesn't fit the field, `pack` reports it, and sends the safe value unless there's a
// force. That isn't a failure, since one bad value mustn't keep other drives from getting theirs.
pub inline fn Outputs.set(edit self, output: Output, drive: Int, value: Int) {
  claim never allocates
  claim @has_drive(output, drive) and @is_set_to(output, drive, value)
  claim @only_changed(old self, output, drive, drive + 1)

  proof plan.mappings_are_listed(@plan)
  proof plan.mappings_are_apart(@plan)
  writer = @writers[@index_of(output)]
  at = u64.wrap(drive -% writer.drives.first)  // A drive before the first wraps to a huge number.
  if at < u64(writer.quick_count) {
    @values[writer.first_value + Int(at)] = value
  } else {
    @set_wide(output, drive, value)
  }
}

// The same as `set`, for a value that may not fit an Int, as an unsigned 64-bit signal's may not.
pub inline fn Outputs.set_wide(edit self, output: Output, drive: Int, value: i128) {
  claim never allocates
  claim @has_drive(output, drive) and @is_set_to(output, drive, value)
  claim @only_changed(old self, output, drive, drive + 1)

  _ = @index_in_group(output, drive)
  @store_wide(output, drive, value)
}

// It's marked simd so that it isn't inlined into every call of `set`.
simd fn Outputs.store_wide(edit self, output: Output, drive: Int, value: i128) {
  proved require @has_drive(output, drive)
  claim never panics
  claim @has(output) and @is_set_to(output, drive, value)
  claim @only_changed(old self, output, drive, drive + 1)

  proof plan.mappings_are_listed(@plan)
  proof plan.mappings_are_apart(@plan)
  edit writer = @writers[@index_of(output)]
  index = writer.first_value + (drive - writer.drives.first)
  @values[index] = Int.wrap(value)
  excess = excess_of(value)
  if excess != @excess[index] {
    writer.wide_count += Int(excess != 0) - Int(@excess[index] != 0)
    @excess[index] = excess
  }

  if writer.quick_count == 0 or excess != 0 {
    edit follower = @followers[@plan.index_of(output.key)]
    if edit follower is some(it) { it.note_set(drive - writer.drives.first) }
    is_quick = writer.wide_count == 0 and not has_unset(follower)
    writer.quick_count = if is_quick { writer.drives.count } else { 0 }
  }

  proof other_writers_are_kept(
    @plan,
    @plan.index_of(output.key),
    old @writers,
    old @excess,
    @excess,
  )
}

// The same as `set`, for all the drives of the signal's group at once, which is several times
// faster. There has to be one value for each of them.
pub inline fn Outputs.set_all(edit self, output: Output, values: [Int]) {
  require values.size == @drives(output).count
  claim never allocates
  claim @has(output)
    and every i, value in values { @is_set_to(output, @drives(output).first + i, value) }
  claim @only_changed(old self, output, 0, @drive_count())

  proof plan.mappings_are_listed(@plan)
  proof plan.mappings_are_apart(@plan)
  index = @index_of(output)
  if @writers[index].quick_count == 0 { @make_quick(index) }
  @values[@writers[index].first_value..][..values.size].copy_from(values)
}

// Prepares for all of a signal's values to be set to Ints. It's marked simd so that it isn't
// inlined.
simd fn Outputs.make_quick(edit self, index: Size) {
  proved require index < @writers.size

  edit writer = @writers[index]
  @excess[writer.first_value..][..writer.drives.count].fill(0)
  writer.wide_count = 0
  writer.quick_count = writer.drives.count
  if edit @followers[index] is some(follower) { follower.note_all_set() }
  proof other_writers_are_kept(@plan, index, old @writers, old @excess, @excess)
}

fn Outputs.value_at(self, index: Size) -> i128 {
  proved require index < @values.size
  claim result == @stored(index)

  halves.join(@values[index], @excess[index])
}

fn safe_excesses(compiled: Plan) -> List<Int> {
  proved require compiled.is_valid()
  claim result.size == compiled.value_count
  claim every mapping in compiled.mappings {
    every i in mapping.first_value..mapping.end_value() {
      result.get(i) == excess_of(mapping.signal.safe)
    }
  }

  var excess = List.filled(compiled.value_count, 0)
  for mapping in compiled.mappings {
    excess[mapping.first_value..][..mapping.slot.drives.room()].fill(excess_of(mapping.signal.safe))
  }

  excess
}
