// What each field is sent, and why packing a column at a time puts that in the block.

part of outputs

// What's sent for a signal's drive `i`, counting from its group's first, unless it's forced.
spec fn Outputs.sent(self, mapping: Mapping, i: Int) -> Int {
  if @is_stopped(mapping, i) or @is_unset_at(mapping, i) {
    @safe(mapping, i)
  } else {
    @checked(mapping, i)
  }
}

// The same as `sent`, once the forces are written.
spec fn Outputs.finally_sent(self, index: Int, i: Int) -> Int {
  require 0 <= index < @plan.mappings.size

  mapping = @plan.mappings[index]
  if @force_at(index, i) is some(value) and not @is_stopped(mapping, i) {
    if can_hold(mapping.signal, value) { Int(value) } else { @safe(mapping, i) }
  } else {
    @sent(mapping, i)
  }
}

proof fn sends_value_to_send(outputs: Outputs) {
  claim every output: Output, drive: Int {
    if outputs.has_drive(output, drive) {
      mapping = outputs.mapping(output)
      outputs.value_to_send(output, drive) == outputs.finally_sent(
        outputs.plan.index_of(output.key),
        drive - mapping.slot.drives.first,
      )
    }
  }

  followers_are_found(outputs)
}

// Whether a block has what's sent for each of a signal's drives.
spec fn Outputs.is_sent(self, mapping: Mapping, block: [u8]) -> Bool {
  every i in 0..mapping.slot.drives.count {
    has_value(
      block,
      @plan.start_of(mapping, mapping.slot.drives.first + i),
      mapping.signal,
      @sent(mapping, i),
    )
  }
}

// Whether `after` is `before` with all the outputs written.
spec fn Outputs.is_packed(self, before: [u8], after: [u8]) -> Bool {
  after.size == before.size
    and (every mapping in @plan.mappings { @is_sent(mapping, after) })
    and every bit in 0..8 * after.size {
      wiring.is_mapped(@groups(), bit) or bit_at(after, bit) == bit_at(before, bit)
    }
}

// The same as `is_sent`, for all of a column's signals, and in terms of its windows.
spec fn Outputs.is_goal(self, column: Column, goal: [u8]) -> Bool {
  opaque
  every mapping in column.mappings {
    every i in 0..column.drives.count {
      has_value(
        goal,
        column.windows.start(i) + column.from(mapping),
        mapping.signal,
        @sent(mapping, i),
      )
    }
  }
}

// Whether a column's drives from `at` up to `end` were copied from any block that has what they're
// sent.
spec fn Outputs.is_copied(
  self,
  column: Column,
  at: Int,
  end: Int,
  before: [u8],
  after: [u8],
) -> Bool {
  after.size == before.size and every goal: List<u8> {
    if goal.size == after.size and @is_goal(column, goal) {
      moves_toward(goal, before, after) and every i in at..end {
        has_reached(goal, after, column.windows.start(i), column.field_bits)
      }
    }
  }
}

spec fn Outputs.can_pack(self, column: Column, block_size: Int) -> Bool {
  block_size >= piece and @has_column(column) and column.can_run(:output, block_size)
}

// Whether the window is that of drive `i`, in any block that has what it's sent.
spec fn Outputs.is_window_for(self, column: Column, i: Int, window: u64) -> Bool {
  window & ~column.field_bits == 0 and every goal: List<u8> {
    if @is_goal(column, goal) {
      has_window(goal, column.windows.start(i), column.field_bits, window)
    }
  }
}

proof fn word_gives_window(outputs: Outputs, column: Column, i: Int, word: u64) {
  require outputs.has_column(column), 0 <= i < column.drives.count
  require if outputs.plan.needs_mapper {
    outputs.is_sent_up_to(column, column.mappings.size, i, word)
  } else {
    outputs.is_marked_or_checked(column, i, word)
  }

  spec window = shifted(column.shifts, word)
  claim outputs.is_window_for(column, i, window)

  if not outputs.plan.needs_mapper { plain_word_is_sent(outputs, column, i, word) }
  columns.shifts_stay_in_fields(column, word)
  prove every mapping in column.mappings { mapping.is_in(word, outputs.sent(mapping, i)) }
  prove every goal: List<u8> {
    if outputs.is_goal(column, goal) {
      has_window(goal, column.windows.start(i), column.field_bits, window)
    }
  } by {
    columns.shifts_fill_window(column, word, goal, column.windows.start(i))
  }
}

// The block that `pack` has to make, worked out one bit at a time.
spec fn Outputs.goal(self, block: [u8]) -> [u8] {
  opaque

  claim result.size == block.size

  @goal_up_to(block, 8 * block.size)
}

spec fn Outputs.goal_up_to(self, block: [u8], end: Int) -> [u8] {
  claim result.size == block.size

  if not 0 < end <= 8 * block.size { return block }
  bits.with_bit(@goal_up_to(block, end - 1), end - 1, @goal_bit(block, end - 1))
}

spec fn Outputs.goal_bit(self, block: [u8], bit: Int) -> Bool {
  opaque
  if not wiring.is_mapped(@groups(), bit) { return bit_at(block, bit) }
  any mapping in @plan.mappings {
    any i in 0..mapping.slot.drives.count { @sets_bit(mapping, i, bit) }
  }
}

spec fn Outputs.sets_bit(self, mapping: Mapping, i: Int, bit: Int) -> Bool {
  k = bit - @plan.start_of(mapping, mapping.slot.drives.first + i)
  0 <= k < mapping.signal.width and has_bit(u64.wrap(@sent(mapping, i)), k)
}

proof fn bits_of_goal(outputs: Outputs, block: [u8], end: Int) {
  require 0 <= end <= 8 * block.size
  claim every bit in 0..end {
    bit_at(outputs.goal_up_to(block, end), bit) == outputs.goal_bit(block, bit)
  }

  if end > 0 { bits_of_goal(outputs, block, end - 1) }
}

// No other output claims a bit of this one's, so the goal has this one's.
proof fn goal_has_bit(outputs: Outputs, block: [u8], index: Int, i: Int, k: Int) {
  require 0 <= index < outputs.plan.mappings.size

  spec mapping = outputs.plan.mappings[index]
  spec bit = outputs.plan.start_of(mapping, mapping.slot.drives.first + i) + k

  require 0 <= i < mapping.slot.drives.count, 0 <= k < mapping.signal.width

  claim outputs.goal_bit(block, bit) == has_bit(u64.wrap(outputs.sent(mapping, i)), k)

  plan.claimed_bit_is_mapped(outputs.plan, index, i, bit)
  prove every m, other in outputs.plan.mappings {
    every j in 0..other.slot.drives.count {
      if outputs.sets_bit(other, j, bit) { m == index and j == i }
    }
  } by {
    plan.no_bit_is_claimed_twice(outputs.plan, bit, index, i, m, j)
  }
}

proof fn goal_is_packed(outputs: Outputs, block: [u8]) {
  require block.size >= outputs.plan.block_size()

  spec goal = outputs.goal(block)
  claim outputs.is_packed(block, goal)

  bits_of_goal(outputs, block, 8 * block.size)

  prove every m, mapping in outputs.plan.mappings { outputs.is_sent(mapping, goal) } by {
    plan.mapping_is_inside(outputs.plan, mapping)
    prove every i in 0..mapping.slot.drives.count {
      every k in 0..mapping.signal.width {
        bit_at(goal, outputs.plan.start_of(mapping, mapping.slot.drives.first + i) + k)
          == has_bit(u64.wrap(outputs.sent(mapping, i)), k)
      }
    } by {
      goal_has_bit(outputs, block, m, i, k)
    }
  }
}

proof fn packed_block_is_goal(outputs: Outputs, block: [u8], goal: [u8]) {
  require outputs.is_packed(block, goal)
  claim every column in outputs.plan.columns { outputs.is_goal(column, goal) } by {
    prove every mapping in column.mappings {
      every i in 0..column.drives.count {
        has_value(
          goal,
          column.windows.start(i) + column.from(mapping),
          mapping.signal,
          outputs.sent(mapping, i),
        )
      }
    } by {
      plan.column_has_mapping(outputs.plan, column, mapping)
    }
  }
}

// Whether the block has all of the column's bits from the goal.
spec fn is_reached(column: Column, goal: [u8], block: [u8]) -> Bool {
  every i in 0..column.drives.count {
    has_reached(goal, block, column.windows.start(i), column.field_bits)
  }
}

proof fn column_sends_signal(
  outputs: Outputs,
  column: Column,
  mapping: Mapping,
  goal: [u8],
  block: [u8],
) {
  require outputs.plan.columns.has(column), column.mappings.has(mapping)
  require outputs.is_sent(mapping, goal), is_reached(column, goal, block)
  claim outputs.is_sent(mapping, block)

  plan.column_has_mapping(outputs.plan, column, mapping)
  prove every i in 0..column.drives.count {
    every k in 0..mapping.signal.width {
      bit_at(block, column.windows.start(i) + column.from(mapping) + k)
        == bit_at(goal, column.windows.start(i) + column.from(mapping) + k)
    }
  }
}

proof fn reached_goal_is_packed(outputs: Outputs, before: [u8], goal: [u8], after: [u8]) {
  require outputs.is_packed(before, goal), moves_toward(goal, before, after)
  require every column in outputs.plan.columns { is_reached(column, goal, after) }
  claim outputs.is_packed(before, after)

  prove every m, mapping in outputs.plan.mappings { outputs.is_sent(mapping, after) } by {
    plan.mapping_has_column(outputs.plan, m)
    if outputs.plan.columns.first_where(it => it.mappings.has(mapping)) is some(column) {
      column_sends_signal(outputs, column, mapping, goal, after)
    }
  }
}

// Packing a copy of the wiring's bytes and copying those back is the same as packing the block.
proof fn spare_bytes_are_kept(
  outputs: Outputs,
  before: [u8],
  after: [u8],
  copy_before: [u8],
  copy_after: [u8],
) {
  spec size = outputs.plan.block_size()

  require outputs.is_packed(copy_before, copy_after), size <= min(before.size, copy_before.size)
  require is_same_outside(before, after, 0, size)
  require before[..size] == copy_before[..size], after[..size] == copy_after[..size]

  claim outputs.is_packed(before, after)

  bits.same_bytes_have_same_bits(after, copy_after, size)

  prove every mapping in outputs.plan.mappings { outputs.is_sent(mapping, after) } by {
    plan.mapping_is_inside(outputs.plan, mapping)
  }
}

proof fn column_adds_misfits(outputs: Outputs, column: Column) {
  require outputs.has_column(column)
  claim outputs.misfits_before(column.end_mapping)
    == outputs.misfits_before(column.first_mapping)
      + outputs.misfits_between(column, 0, column.drives.count)

  prove every done in 0..column.mappings.size + 1 {
    outputs.misfits_before(column.first_mapping + done)
      == outputs.misfits_before(column.first_mapping)
        + outputs.misfits_of(column.mappings, done, column.drives.count)
  }
}
