// Why a following output's safe value is its input in the last block.

part of outputs

// Whether just the outputs that follow have a follower, and `set` is quick only where it can be.
spec fn are_followers_of(all: [Follower?], writers: [Writer], mappings: [Mapping]) -> Bool {
  all.size == mappings.size
    and writers.size == mappings.size
    and every m in 0..all.size { is_follower_of(all[m], writers[m], mappings[m]) }
}

spec fn is_follower_of(follower: Follower?, writer: Writer, mapping: Mapping) -> Bool {
  count = mapping.slot.drives.count
  (follower is none) == (mapping.signal.follows is none)
    and (if follower is some(it) { it.safe.size == count } else { true })
    and writer.quick_count
      == if writer.wide_count == 0 and not has_unset(follower) { count } else { 0 }
}

spec fn is_new_follower(follower: Follower?, mapping: Mapping) -> Bool {
  it = follower else return mapping.signal.follows is none
  mapping.signal.follows is not none
    and it.safe.size == it.unset_count == mapping.slot.drives.count
    and every i, low in it.safe { low == Int.wrap(mapping.signal.safe) and it.is_unset[i] }
}

// Whether the follower reads the one of these inputs that its output names.
spec fn is_linked(follower: Follower?, mapping: Mapping, inputs: Inputs) -> Bool {
  it = follower else return true
  inputs.has(it.input)
    and it.input.group() == mapping.group
    and wiring.can_follow(mapping.signal, it.input.signal())
}

spec fn follow_alike(a: Follower?, b: Follower?) -> Bool {
  first = a else return b is none
  b is some(second) and identical(first.input, second.input) and first.safe == second.safe
}

// Whether nothing has changed but the safe values.
spec fn is_updated(before: Follower?, after: Follower?) -> Bool {
  first = before else return after is none
  after is some(second)
    and identical(first.input, second.input)
    and first.is_unset == second.is_unset
    and first.unset_count == second.unset_count
}

spec fn has_row(follower: Follower?, inputs: Inputs) -> Bool {
  if follower is some(it) { inputs.is_row(it.input, it.safe) } else { true }
}

// The value that the signal's field has when it's given these bits.
spec fn in_field(signal: Signal, low: Int) -> Int {
  opaque
  if not 1 <= signal.width <= 64 { return 0 }
  unsigned = low.floor_mod(1 << signal.width)
  if can_hold(signal, unsigned) { unsigned } else { unsigned - (1 << signal.width) }
}

// A lemma's Int may be any size. Without a bound on it, a user's release can't prove this.
proof fn field_has_low_bits(signal: Signal, low: Int) {
  require 1 <= signal.width <= 64, Int.min_value() <= low <= Int.max_value()
  claim every k in 0..signal.width {
    has_bit(u64.wrap(in_field(signal, low)), k) == has_bit(u64.wrap(low), k)
  }

  prove u64.wrap(in_field(signal, low)) & low_bits(signal.width)
    == u64.wrap(low) & low_bits(signal.width)
}

proof fn field_value_fits(signal: Signal, low: Int) {
  about in_field(signal, low)
  claim if 1 <= signal.width <= 64 { can_hold(signal, in_field(signal, low)) }
}

proof fn field_keeps_value(signal: Signal, low: Int, value: Int) {
  require can_hold(signal, value), value == low or value == low + (1 << 64)
  claim in_field(signal, low) == value
}

// These take a drive's index in its group.
spec fn safe_in(follower: Follower?, signal: Signal, i: Int) -> Int {
  if follower is some(it) { in_field(signal, it.safe.get(i) else 0) } else { signal.safe }
}

spec fn is_unset_in(follower: Follower?, i: Int) -> Bool {
  follower is some(it) and it.is_unset.get(i) == true
}

spec fn Outputs.follower_of(self, mapping: Mapping) -> Follower? {
  opaque
  @followers[try @plan.mappings.find(mapping)]
}

// These two are `safe_value` and `is_unset`, for a signal's drive `i`.
spec fn Outputs.safe(self, mapping: Mapping, i: Int) -> Int {
  opaque

  claim if can_hold(mapping.signal, mapping.signal.safe) { can_hold(mapping.signal, result) }

  safe_in(@follower_of(mapping), mapping.signal, i)
}

spec fn Outputs.is_unset_at(self, mapping: Mapping, i: Int) -> Bool {
  opaque
  is_unset_in(@follower_of(mapping), i)
}

proof fn followers_are_found(outputs: Outputs) {
  claim every m, mapping in outputs.plan.mappings {
    identical(outputs.follower_of(mapping), outputs.followers[m])
  }

  plan.mappings_are_apart(outputs.plan)
}

proof fn plain_list_has_no_followers(outputs: Outputs) {
  claim every m, follower in outputs.followers {
    outputs.plan.needs_mapper or follower is none
  } by {
    plan.mappings_are_listed(outputs.plan)
    prove outputs.plan.needs_mapper
      or not outputs.groups()[outputs.plan.mappings[m].group].is_protected()
  }
}

// What packing relies on about one of a column's signals, for its drive `i`.
proof fn follower_of_column(outputs: Outputs, column: Column, done: Int, i: Int) {
  require outputs.has_column(column), 0 <= done < column.mappings.size, 0 <= i < column.drives.count

  spec mapping = column.mappings[done]
  spec follower = outputs.followers[column.first_mapping + done]
  claim mapping.slot.drives == column.drives
    and outputs.is_unset_at(mapping, i) == is_unset_in(follower, i)
  claim if follower is some(it) {
    every k in 0..mapping.signal.width {
      has_bit(u64.wrap(outputs.safe(mapping, i)), k) == has_bit(u64.wrap(it.safe.get(i) else 0), k)
    }
  } else {
    outputs.safe(mapping, i) == mapping.signal.safe
  }

  followers_are_found(outputs)
  if follower is some(it) { field_has_low_bits(mapping.signal, it.safe.get(i) else 0) }
}

// An output can hold its input's value, so the low 64 bits stand for the same number in both.
proof fn rows_are_followed(outputs: Outputs, inputs: Inputs) {
  require outputs.reads(inputs), inputs.all_fit()
  require every follower in outputs.followers { has_row(follower, inputs) }
  claim outputs.follows(inputs)

  names_are_distinct(inputs)
  plan.mappings_are_listed(outputs.plan)
  prove every output: Output, drive: Int {
    if outputs.has_drive(output, drive) and outputs.follower(output) is some(it) {
      outputs.safe_value(output, drive) == inputs.value(it.input, drive)
    }
  } by {
    if outputs.follower(output) is some(follower) {
      prove inputs.has_drive(follower.input, drive)
      prove can_hold(follower.input.signal(), inputs.value(follower.input, drive))
      low = follower.safe[drive - outputs.mapping(output).slot.drives.first]
      field_keeps_value(outputs.signal(output), low, inputs.value(follower.input, drive))
    }
  }
}
