part of outputs

// Whether just the outputs that follow have a follower, and `set` is quick only where it can be.
spec fn are_followers_of(all: [Follower?], writers: [Writer], mappings: [Mapping]) -> Bool {
  all.size == mappings.size
    and writers.size == mappings.size
    and every m in 0..all.size { is_follower_of(all[m], writers[m], mappings[m]) }
}

spec fn is_follower_of(follower: Follower?, writer: Writer, mapping: Mapping) -> Bool {
  count = mapping.slot.drives.count
  (follower is none) == (mapping.signal.follows is none)
    and (if follower is some(it) { it.safe.size == count } else { true })
    and writer.quick_count
      == if writer.wide_count == 0 and not has_unset(follower) { count } else { 0 }
}

spec fn is_new_follower(follower: Follower?, mapping: Mapping) -> Bool {
  it = follower else return mapping.signal.follows is none
  mapping.signal.follows is not none
    and it.safe.size == it.unset_count == mapping.slot.drives.count
    and every i, low in it.safe { low == Int.wrap(mapping.signal.safe) and it.is_unset[i] }
}

// Whether the follower reads the one of these inputs that its output names.
spec fn is_linked(follower: Follower?, mapping: Mapping, inputs: Inputs) -> Bool {
  it = follower else return true
  inputs.has(it.input)
    and it.input.group() == mapping.group
    and wiring.can_follow(mapping.signal, it.input.signal())
}

spec fn follow_alike(a: Follower?, b: Follower?) -> Bool {
  first = a else return b is none
  b is some(second) and identical(first.input, second.input) and first.safe == second.safe
}

// Whether nothing has changed but the safe values.
spec fn is_updated(before: Follower?, after: Follower?) -> Bool {
  first = before else return after is none
  after is some(second)
    and identical(first.input, second.input)
    and first.is_unset == second.is_unset
    and first.unset_count == second.unset_count
}

spec fn has_row(follower: Follower?, inputs: Inputs) -> Bool {
  if follower is some(it) { inputs.is_row(it.input, it.safe) } else { true }
}

// The value that the signal's field has when it's given these bits.
spec fn in_field(signal: Signal, low: Int) -> Int {
  opaque
  if not 1 <= signal.width <= 64 { return 0 }
  unsigned = low.floor_mod(1 << signal.width)
  if can_hold(signal, unsigned) { unsigned } else { unsigned - (1 << signal.width) }
}

// A lemma's Int may be any size. Without a bound on it, a user's release can't prove this.
proof fn field_has_low_bits(signal: Signal, low: Int) {
  require 1 <= signal.width <= 64, Int.min_value() <= low <= Int.max_value()
  claim every k in 0..signal.width {
    has_bit(u64.wrap(in_field(signal, low)), k) == has_bit(u64.wrap(low), k)
  }

  prove u64.wrap(in_field(signal, low)) & low_bits(signal.width)
    == u64.wrap(low) & low_bits(signal.width)
}

proof fn field_value_fits(signal: Signal, low: Int) {
  about in_field(signal, low)
  claim if 1 <= signal.width <= 64 { can_hold(signal, in_field(signal, low)) }
}

proof fn field_keeps_value(signal: Signal, low: Int, value: Int) {
  require can_hold(signal, value), value == low or value == low + (1 << 64)
  claim in_field(signal, low) == value
}

// These take a drive's index in its group.
spec fn safe_in(follower: Follower?, signal: Signal, i: Int) -> Int {
  if follower is some(it) { in_field(signal, it.safe.get(i) else 0) } else { signal.safe }
}

spec fn is_unset_in(follower: Follower?, i: Int) -> Bool {
  follower is some(it) and it.is_unset.get(i) == true
}

spec fn Outputs.follower_of(self, mapping: Mapping) -> Follower? {
  opaque
  @followers[try @plan.mappings.find(mapping)]
}

spec fn Outputs.safe(self, mapping: Mapping, i: Int) -> Int {
  opaque

  claim if can_hold(mapping.signal, mapping.signal.safe) { can_hold(mapping.signal, result) }

  safe_in(@follower_of(mapping), mapping.signal, i)
}

spec fn Outputs.awaits_value(self, mapping: Mapping, i: Int) -> Bool {
  opaque
  is_unset_in(@follower_of(mapping), i)
}

// Whether a signal's drive `i` is faulty, tripped or awaiting the first block.
spec fn Outputs.is_held(self, mapping: Mapping, i: Int) -> Bool {
  drive = mapping.slot.drives.first + i
  not 0 <= drive < @plan.drive_count
    or @faults[drive] != 0
    or @trips.causes()[drive] is not none
    or @awaits_block(mapping.group)
}

proof fn followers_are_found(outputs: Outputs) {
  claim every m, mapping in outputs.plan.mappings {
    identical(outputs.follower_of(mapping), outputs.followers[m])
  }

  plan.mappings_are_apart(outputs.plan)
}

proof fn sends_value_to_send(outputs: Outputs) {
  claim every output: Output, drive: Int {
    if outputs.has_drive(output, drive) {
      mapping = outputs.mapping(output)
      outputs.value_to_send(output, drive) == outputs.finally_sent(
        outputs.plan.index_of(output.key),
        drive - mapping.slot.drives.first,
      )
    }
  }

  followers_are_found(outputs)
}

proof fn plain_list_has_no_followers(outputs: Outputs) {
  claim every m, follower in outputs.followers {
    outputs.plan.is_protected or follower is none
  } by {
    plan.mappings_are_listed(outputs.plan)
    prove outputs.plan.is_protected
      or not outputs.groups()[outputs.plan.mappings[m].group].is_protected()
  }
}

pub proof fn drive_has_one_group(outputs: Outputs, drive: Size) {
  claim every a in outputs.plan.mappings {
    every b in outputs.plan.mappings {
      if a.slot.drives.has(drive) and b.slot.drives.has(drive) { a.group == b.group }
    }
  } by {
    plan.mappings_are_listed(outputs.plan)
    (first, last) = (min(a.group, b.group), max(a.group, b.group))
    if first < last {
      wiring.groups_are_in_order(outputs.groups(), :output, first + 1, last)
    }
  }
}

proof fn column_has_one_group(outputs: Outputs, column: Column) {
  require outputs.has_column(column), column.drives.count > 0
  claim every mapping in column.mappings {
    mapping.group == outputs.plan.mappings[column.first_mapping].group
  }

  drive_has_one_group(outputs, column.drives.first)
}

// What packing relies on about one of a column's signals, for its drive `i`.
proof fn follower_of_column(outputs: Outputs, column: Column, done: Int, i: Int) {
  require outputs.has_column(column), 0 <= done < column.mappings.size, 0 <= i < column.drives.count

  spec mapping = column.mappings[done]
  spec follower = outputs.followers[column.first_mapping + done]
  claim mapping.slot.drives == column.drives
    and outputs.awaits_value(mapping, i) == is_unset_in(follower, i)
  claim if follower is some(it) {
    every k in 0..mapping.signal.width {
      has_bit(u64.wrap(outputs.safe(mapping, i)), k) == has_bit(u64.wrap(it.safe.get(i) else 0), k)
    }
  } else {
    outputs.safe(mapping, i) == mapping.signal.safe
  }

  followers_are_found(outputs)
  if follower is some(it) { field_has_low_bits(mapping.signal, it.safe.get(i) else 0) }
}

// Whether this is the word for a column's drive `i`, but for any tripping and following.
spec fn Outputs.is_marked_or_checked(self, column: Column, i: Int, word: u64) -> Bool {
  if @faults.get(column.drives.first + i) == 0 {
    @is_checked(column, i, word)
  } else {
    word == column.safe_word
  }
}

// Whether the first signals have what they're sent in the word, and the rest would if none
// followed.
spec fn Outputs.is_sent_up_to(self, column: Column, done: Int, i: Int, word: u64) -> Bool {
  opaque
  every j, mapping in column.mappings {
    mapping.is_in(word, if j < done { @sent(mapping, i) } else { @unfollowed(mapping, i) })
  }
}

spec fn Outputs.unfollowed(self, mapping: Mapping, i: Int) -> Int {
  if @is_held(mapping, i) { mapping.signal.safe } else { @checked(mapping, i) }
}

proof fn starts_with_listed_values(outputs: Outputs, column: Column, i: Int, word: u64) {
  require outputs.has_column(column),
    0 <= i < column.drives.count,
    outputs.is_marked_or_checked(column, i, word)

  spec is_running = outputs.trips.causes()[column.drives.first + i] is none
    and not outputs.awaits_block(outputs.plan.mappings[column.first_mapping].group)
  claim outputs.is_sent_up_to(column, 0, i, if is_running { word } else { column.safe_word })

  safe_word_has_safe_values(column)
  column_has_one_group(outputs, column)
}

proof fn skips_one(outputs: Outputs, column: Column, done: Int) {
  require outputs.has_column(column), 0 <= done < column.mappings.size

  spec follower = outputs.followers[column.first_mapping + done]
  claim if follower is some(it) { it.safe.size == column.drives.count }
  claim every i in 0..column.drives.count {
    every word: u64 {
      if follower is none and outputs.is_sent_up_to(column, done, i, word) {
        outputs.is_sent_up_to(column, done + 1, i, word)
      }
    }
  } by {
    follower_of_column(outputs, column, done, i)
  }
}

proof fn follows_one_more(
  outputs: Outputs,
  column: Column,
  done: Int,
  i: Int,
  before: u64,
  after: u64,
) {
  require outputs.has_column(column), 0 <= done < column.mappings.size, 0 <= i < column.drives.count
  require outputs.is_sent_up_to(column, done, i, before)

  spec mapping = column.mappings[done]
  spec follower = outputs.followers[column.first_mapping + done]

  require follower is some(it)
    and if outputs.is_held(mapping, i) or is_unset_in(follower, i) {
      mapping.slot.is_replaced(before, after, u64.wrap(it.safe.get(i) else 0))
    } else {
      after == before
    }

  claim outputs.is_sent_up_to(column, done + 1, i, after)

  follower_of_column(outputs, column, done, i)
}

// A list without options has nothing for `protect` to do.
proof fn plain_word_is_sent(outputs: Outputs, column: Column, i: Int, word: u64) {
  require outputs.has_column(column), 0 <= i < column.drives.count, not outputs.plan.is_protected
  require outputs.is_marked_or_checked(column, i, word)
  claim outputs.is_sent_up_to(column, column.mappings.size, i, word)

  plain_list_has_no_followers(outputs)
  starts_with_listed_values(outputs, column, i, word)
  prove every j, mapping in column.mappings {
    outputs.sent(mapping, i) == outputs.unfollowed(mapping, i)
  } by {
    follower_of_column(outputs, column, j, i)
  }
}

// An output can hold its input's value, so the low 64 bits stand for the same number in both.
proof fn rows_are_followed(outputs: Outputs, inputs: Inputs) {
  require outputs.reads(inputs), inputs.all_fit()
  require every follower in outputs.followers { has_row(follower, inputs) }
  claim outputs.follows(inputs)

  names_are_distinct(inputs)
  plan.mappings_are_listed(outputs.plan)
  prove every output: Output, drive: Int {
    if outputs.has_drive(output, drive) and outputs.follower(output) is some(it) {
      outputs.safe_value(output, drive) == inputs.value(it.input, drive)
    }
  } by {
    if outputs.follower(output) is some(follower) {
      prove inputs.has_drive(follower.input, drive)
      prove can_hold(follower.input.signal(), inputs.value(follower.input, drive))
      low = follower.safe[drive - outputs.mapping(output).slot.drives.first]
      field_keeps_value(outputs.signal(output), low, inputs.value(follower.input, drive))
    }
  }
}
