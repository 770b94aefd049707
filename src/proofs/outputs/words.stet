// Why a word has each value that fits, and a safe value in place of each that doesn't.

part of outputs

// Whether the value of a signal's drive `i`, counting from its group's first, fits its field.
spec fn Outputs.fits(self, mapping: Mapping, i: Int) -> Bool {
  can_hold(mapping.signal, @stored(mapping.first_value + i))
}

// That value if it fits, and otherwise the safe one.
spec fn Outputs.checked(self, mapping: Mapping, i: Int) -> Int {
  if @fits(mapping, i) { @stored(mapping.first_value + i) } else { @safe(mapping, i) }
}

// The same for the first `done` of some signals.
spec fn Outputs.misfits_of(self, mappings: [Mapping], done: Int, count: Int) -> Int {
  claim 0 <= result <= max(done, 0) * max(count, 0)

  if not 0 < done <= mappings.size { return 0 }
  @misfits_of(mappings, done - 1, count) + @misfits(mappings[done - 1], count)
}

// How many values of a column's drives from `at` up to `end` don't fit.
spec fn Outputs.misfits_between(self, column: Column, at: Int, end: Int) -> Int {
  @misfits_of(column.mappings, column.mappings.size, end)
    - @misfits_of(column.mappings, column.mappings.size, at)
}

// What packing a column's words relies on.
spec fn Outputs.has_column(self, column: Column) -> Bool {
  column.is_laid_out(:output)
    and column.has_rows()
    and column.has_slots()
    and plan.has_same_mappings(@plan.mappings, column)
    and column.room == column.drives.padded_count()
    and column.end_value() <= @values.size
    and column.drives.first + column.drives.count <= @plan.drive_count
}

// Whether a word has the checked value of each of a column's signals, for its drive `i`.
spec fn Outputs.is_checked(self, column: Column, i: Int, word: u64) -> Bool {
  every mapping in column.mappings { mapping.is_in(word, @checked(mapping, i)) }
}

// Whether the first signals' values fit and are in the word, and the other slots have just their
// signs.
spec fn Outputs.is_filled(self, column: Column, done: Int, i: Int, word: u64) -> Bool {
  opaque
  every j, mapping in column.mappings {
    if j < done {
      @fits(mapping, i) and mapping.is_in(word, @stored(mapping.first_value + i))
    } else {
      every k in 0..mapping.signal.width {
        has_bit(word, mapping.slot.offset + k) == mapping.has_sign_at(mapping.slot.offset + k)
      }
    }
  }
}

proof fn starts_with_signs(outputs: Outputs, column: Column) {
  require outputs.has_column(column)
  claim every i in 0..column.room { outputs.is_filled(column, 0, i, column.all_signs) }

  prove every mapping in column.mappings {
    every k in 0..mapping.signal.width {
      has_bit(column.all_signs, mapping.slot.offset + k)
        == mapping.has_sign_at(mapping.slot.offset + k)
    }
  } by {
    columns.masks_of_slot(column, :output, mapping)
  }
}

// The quick check is exact for an Int, and a value that passes it is raised to its field's bits
// with the sign flipped.
proof fn quick_check_is_exact(writer: Writer, mapping: Mapping, value: Int) {
  require writer.describes(mapping), Int.min_value() <= value <= Int.max_value()

  spec signal = mapping.signal
  spec raised = writer.raised(value)
  claim (raised & writer.outside == 0) == can_hold(signal, value)

  claim if raised & writer.outside == 0 {
    raised
      == (u64.wrap(value) & low_bits(signal.width))
        ^ if signal.sign is :signed { u64(1) << (signal.width - 1) } else { 0 }
  }
}

proof fn bits_of_raised(writer: Writer, mapping: Mapping, value: Int) {
  require writer.describes(mapping), Int.min_value() <= value <= Int.max_value()
  require writer.raised(value) & writer.outside == 0

  spec signal = mapping.signal
  claim can_hold(signal, value)
  claim every k in 0..64 {
    has_bit(writer.raised(value), k)
      == (k < signal.width
        and has_bit(u64.wrap(value), k) != (signal.sign is :signed and k == signal.width - 1))
  }

  quick_check_is_exact(writer, mapping, value)
}

// With no wide values, each of a signal's values is its Int.
proof fn values_are_ints(outputs: Outputs, index: Int, i: Int) {
  require 0 <= index < outputs.writers.size

  spec writer = outputs.writers[index]

  require writer.wide_count == 0, 0 <= i < writer.drives.count

  claim outputs.stored(writer.first_value + i) == outputs.values[writer.first_value + i]
}

proof fn fills_one_more(outputs: Outputs, column: Column, done: Int, i: Int, word: u64) {
  require outputs.has_column(column), 0 <= done < column.mappings.size, 0 <= i < column.drives.count

  spec writer = outputs.writers[column.first_mapping + done]
  spec value = outputs.values[writer.first_value + i]
  spec after = word ^ (writer.raised(value) <<% writer.offset)

  require outputs.is_filled(column, done, i, word),
    writer.wide_count == 0,
    writer.raised(value) & writer.outside == 0

  claim outputs.is_filled(column, done + 1, i, after)

  mapping = column.mappings[done]
  bits_of_raised(writer, mapping, value)
  prove every j, other in column.mappings {
    j == done or every k in 0..other.signal.width {
      has_bit(after, other.slot.offset + k) == has_bit(word, other.slot.offset + k)
    }
  }
}

// If the quick check passes, the exact one would give the same words, and count nothing.
proof fn filled_words_are_checked(
  outputs: Outputs,
  column: Column,
  at: Int,
  count: Int,
  words: [u64],
) {
  require 0 <= at, 0 <= count <= words.size
  require every k in 0..count {
    outputs.is_filled(column, column.mappings.size, at + k, words[k])
  }

  claim every k in 0..count { outputs.is_checked(column, at + k, words[k]) }
  claim outputs.misfits_between(column, at, at + count) == 0

  prove every k in 0..count {
    outputs.is_checked(column, at + k, words[k])
      and every mapping in column.mappings { outputs.fits(mapping, at + k) }
  }

  prove every mapping in column.mappings {
    outputs.misfits(mapping, at + count) == outputs.misfits(mapping, at)
  }
}

// Whether the first signals have their checked values in the word, and the rest have safe ones.
spec fn Outputs.is_checked_up_to(self, column: Column, done: Int, i: Int, word: u64) -> Bool {
  every j, mapping in column.mappings {
    mapping.is_in(word, if j < done { @checked(mapping, i) } else { mapping.signal.safe })
  }
}

proof fn safe_word_has_safe_values(column: Column) {
  require column.is_laid_out(:output)
  claim every mapping in column.mappings { mapping.is_in(column.safe_word, mapping.signal.safe) }
}

proof fn checks_one_more(
  outputs: Outputs,
  column: Column,
  done: Int,
  i: Int,
  before: u64,
  after: u64,
) {
  require outputs.has_column(column),
    0 <= i < column.drives.count,
    0 <= done < column.mappings.size,
    outputs.is_checked_up_to(column, done, i, before)

  spec mapping = column.mappings[done]

  require if outputs.fits(mapping, i) {
    mapping.slot.is_replaced(before, after, u64.wrap(outputs.stored(mapping.first_value + i)))
  } else if outputs.followers[column.first_mapping + done] is some(follower) {
    mapping.slot.is_replaced(before, after, u64.wrap(follower.safe.get(i) else 0))
  } else {
    after == before
  }

  claim outputs.is_checked_up_to(column, done + 1, i, after)

  follower_of_column(outputs, column, done, i)
}
