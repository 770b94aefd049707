// Why a drive that's marked, tripped or held has only safe values in its word.

part of outputs

// Whether a signal's drive `i` is marked, tripped or held.
spec fn Outputs.is_stopped(self, mapping: Mapping, i: Int) -> Bool {
  drive = mapping.slot.drives.first + i
  not 0 <= drive < @plan.drive_count
    or @marks[drive] != 0
    or @trips.causes()[drive] is not none
    or @awaits_block(mapping.group)
}

pub proof fn drive_has_one_group(outputs: Outputs, drive: Size) {
  claim every a in outputs.plan.mappings {
    every b in outputs.plan.mappings {
      if a.slot.drives.has(drive) and b.slot.drives.has(drive) { a.group == b.group }
    }
  } by {
    plan.mappings_are_listed(outputs.plan)
    (first, last) = (min(a.group, b.group), max(a.group, b.group))
    if first < last {
      wiring.groups_are_in_order(outputs.groups(), :output, first + 1, last)
    }
  }
}

proof fn column_has_one_group(outputs: Outputs, column: Column) {
  require outputs.has_column(column), column.drives.count > 0
  claim every mapping in column.mappings {
    mapping.group == outputs.plan.mappings[column.first_mapping].group
  }

  drive_has_one_group(outputs, column.drives.first)
}

// Whether this is the word for a column's drive `i`, but for any tripping and following.
spec fn Outputs.is_marked_or_checked(self, column: Column, i: Int, word: u64) -> Bool {
  if @marks.get(column.drives.first + i) == 0 {
    @is_checked(column, i, word)
  } else {
    word == column.safe_word
  }
}

// Whether the first signals have what they're sent in the word, and the rest would if none
// followed.
spec fn Outputs.is_sent_up_to(self, column: Column, done: Int, i: Int, word: u64) -> Bool {
  opaque
  every j, mapping in column.mappings {
    mapping.is_in(word, if j < done { @sent(mapping, i) } else { @unfollowed(mapping, i) })
  }
}

spec fn Outputs.unfollowed(self, mapping: Mapping, i: Int) -> Int {
  if @is_stopped(mapping, i) { mapping.signal.safe } else { @checked(mapping, i) }
}

proof fn starts_with_listed_values(outputs: Outputs, column: Column, i: Int, word: u64) {
  require outputs.has_column(column),
    0 <= i < column.drives.count,
    outputs.is_marked_or_checked(column, i, word)

  spec is_running = outputs.trips.causes()[column.drives.first + i] is none
    and not outputs.awaits_block(outputs.plan.mappings[column.first_mapping].group)
  claim outputs.is_sent_up_to(column, 0, i, if is_running { word } else { column.safe_word })

  safe_word_has_safe_values(column)
  column_has_one_group(outputs, column)
}

proof fn skips_one(outputs: Outputs, column: Column, done: Int) {
  require outputs.has_column(column), 0 <= done < column.mappings.size

  spec follower = outputs.followers[column.first_mapping + done]
  claim if follower is some(it) { it.safe.size == column.drives.count }
  claim every i in 0..column.drives.count {
    every word: u64 {
      if follower is none and outputs.is_sent_up_to(column, done, i, word) {
        outputs.is_sent_up_to(column, done + 1, i, word)
      }
    }
  } by {
    follower_of_column(outputs, column, done, i)
  }
}

proof fn follows_one_more(
  outputs: Outputs,
  column: Column,
  done: Int,
  i: Int,
  before: u64,
  after: u64,
) {
  require outputs.has_column(column), 0 <= done < column.mappings.size, 0 <= i < column.drives.count
  require outputs.is_sent_up_to(column, done, i, before)

  spec mapping = column.mappings[done]
  spec follower = outputs.followers[column.first_mapping + done]

  require follower is some(it)
    and if outputs.is_stopped(mapping, i) or is_unset_in(follower, i) {
      mapping.slot.is_replaced(before, after, u64.wrap(it.safe.get(i) else 0))
    } else {
      after == before
    }

  claim outputs.is_sent_up_to(column, done + 1, i, after)

  follower_of_column(outputs, column, done, i)
}

// A list without options has nothing for `protect` to do.
proof fn plain_word_is_sent(outputs: Outputs, column: Column, i: Int, word: u64) {
  require outputs.has_column(column), 0 <= i < column.drives.count, not outputs.plan.needs_mapper
  require outputs.is_marked_or_checked(column, i, word)
  claim outputs.is_sent_up_to(column, column.mappings.size, i, word)

  plain_list_has_no_followers(outputs)
  starts_with_listed_values(outputs, column, i, word)
  prove every j, mapping in column.mappings {
    outputs.sent(mapping, i) == outputs.unfollowed(mapping, i)
  } by {
    follower_of_column(outputs, column, j, i)
  }
}
