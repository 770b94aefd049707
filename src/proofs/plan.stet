part of plan

// Whether this is the whole plan for a valid wiring list.
pub spec fn Plan.is_valid(self) -> Bool {
  opaque
  wiring.is_valid(@groups)
    and @has_columns()
    and @has_mappings()
    and @maps_groups(@groups.size)
    and @drive_count == first_drive(@groups, @groups.size)
    and @drive_count <= max_size
    and @block_bits == first_bit(@groups, @groups.size, @direction)
    and @block_bits <= max_size
    and @group_names.size == @groups.size
    and (every g in 0..@groups.size { @group_names[g] == @groups[g].name })
    and @is_in_name_order(@by_name)
    and @needs_mapper == wiring.has_options(@groups)
}

// Whether these are all the mappings' indexes, in the order of their groups and names.
pub spec fn Plan.is_in_name_order(self, indexes: [Size]) -> Bool {
  @is_sorted_by_name(indexes) and every index in 0..@mappings.size { indexes.has(index) }
}

spec fn Plan.is_sorted_by_name(self, indexes: [Size]) -> Bool {
  (every index in indexes { @has_name(index) }) and every j in 0..indexes.size {
    every i in 0..j { not (@name_of(indexes[j]) < @name_of(indexes[i])) }
  }
}

spec fn Plan.has_name(self, index: Size) -> Bool {
  index < @mappings.size and @mappings[index].group < @group_names.size
}

spec fn Plan.are_entries(self, entries: [Entry]) -> Bool {
  every entry in entries {
    @has_name(entry.index) and entry.name == @name_of(entry.index)
  }
}

// Whether each signal of the first groups has a mapping.
pub spec fn Plan.maps_groups(self, count: Int) -> Bool {
  count <= @groups.size and every g in 0..count {
    every signal in @groups[g].frame(@direction).signals { is_mapped(@mappings, g, signal) }
  }
}

pub spec fn is_mapped(mappings: [Mapping], group: Int, signal: Signal) -> Bool {
  any mapping in mappings { mapping.group == group and mapping.signal == signal }
}

// Whether the mappings are of different signals of the wiring list, and have their own Ints.
pub spec fn Plan.has_mappings(self) -> Bool {
  @value_count <= max_size
    and @value_count == values_before(@mappings, @mappings.size)
    and (every i, mapping in @mappings {
      is_listed(@groups, @direction, mapping)
        and mapping.first_value == values_before(@mappings, i)
        and mapping.end_value() <= @value_count
    })
    and every j in 0..@mappings.size {
      every i in 0..j { comes_before(@mappings[i], @mappings[j]) }
    }
}

pub spec fn is_listed(groups: [Group], direction: Direction, mapping: Mapping) -> Bool {
  mapping.group < groups.size
    and groups[mapping.group].frame(direction).signals.has(mapping.signal)
    and mapping.slot.drives.first == first_drive(groups, mapping.group)
    and mapping.slot.drives.count == groups[mapping.group].drives
    and mapping.slot.drives.count <= max_size
}

pub spec fn comes_before(a: Mapping, b: Mapping) -> Bool {
  a.end_value() <= b.first_value
    and a.group <= b.group
    and (a.group != b.group or a.signal.name != b.signal.name)
}

pub spec fn values_before(mappings: [Mapping], index: Int) -> Int {
  if 0 < index <= mappings.size { mappings[index - 1].end_value() } else { 0 }
}

// Whether the columns share out the mappings, and have their own words.
pub spec fn Plan.has_columns(self) -> Bool {
  @mappings.size == mappings_before(@columns, @columns.size)
    and @word_count == words_before(@columns, @columns.size)
    and @word_count <= @value_count
    and (every c, column in @columns {
      is_planned(@groups, @direction, column)
        and has_same_mappings(@mappings, column)
        and column.first_mapping == mappings_before(@columns, c)
        and column.start == words_before(@columns, c)
        and column.start + column.room <= @word_count
    })
    and every j in 0..@columns.size {
      every i in 0..j { @columns[i].start + @columns[i].room <= @columns[j].start }
    }
}

// Whether a column is laid out, and its windows are in the frames of its signals' group.
pub spec fn is_planned(groups: [Group], direction: Direction, column: Column) -> Bool {
  opaque
  column.is_laid_out(direction)
    and column.has_shuffles(direction)
    and column.room == column.drives.padded_count()
    and column.mappings.size <= 8
    and every mapping in column.mappings {
      mapping.group < groups.size
        and column.windows.first_bit == first_bit(groups, mapping.group, direction) + column.origin
        and column.windows.stride == groups[mapping.group].frame(direction).bits
    }
}

pub spec fn has_same_mappings(mappings: [Mapping], column: Column) -> Bool {
  column.first_mapping < column.end_mapping <= mappings.size
    and mappings[column.first_mapping..column.end_mapping] == column.mappings
}

pub spec fn mappings_before(columns: [Column], index: Int) -> Int {
  if 0 < index <= columns.size { columns[index - 1].end_mapping } else { 0 }
}

pub spec fn words_before(columns: [Column], index: Int) -> Int {
  if 0 < index <= columns.size { columns[index - 1].start + columns[index - 1].room } else { 0 }
}

// Whether `after` has the mappings of `before`, and then those of these signals of the group.
spec fn is_extended_by(before: [Mapping], after: [Mapping], group: Int, signals: [Signal]) -> Bool {
  before.size <= after.size
    and after[..before.size] == before
    and (every i in before.size..after.size {
      after[i].group == group and signals.has(after[i].signal)
    })
    and every signal in signals { is_mapped(after, group, signal) }
}

// The bit of the block at which one of a signal's drives has it.
pub spec fn Plan.start_of(self, mapping: Mapping, drive: Int) -> Int {
  if mapping.group >= @groups.size { return 0 }
  wiring.start_of(@groups, @direction, mapping.group, mapping.signal, drive)
}

// What a cycle relies on about all the columns, in a block of this size.
pub spec fn Plan.can_run(self, block_size: Int) -> Bool {
  @mappings.size == mappings_before(@columns, @columns.size)
    and (every c, column in @columns {
      column.first_mapping == mappings_before(@columns, c)
        and column.can_run(@direction, block_size)
        and has_same_mappings(@mappings, column)
        and column.start + column.room <= @word_count
        and column.end_value() <= @value_count
        and column.drives.first + column.drives.count <= @drive_count
    })
    and every j in 0..@columns.size {
      every i in 0..j { @columns[i].comes_before(@columns[j]) }
    }
}

pub proof fn valid_plan_can_run(plan: Plan, block_size: Int) {
  require plan.is_valid(), 8 * block_size >= plan.block_bits
  claim plan.can_run(block_size)

  prove every column in plan.columns {
    column.can_run(plan.direction, block_size)
      and column.end_value() <= plan.value_count
      and column.drives.first + column.drives.count <= plan.drive_count
  } by {
    column_can_run(plan, column, block_size)
  }

  prove every j in 0..plan.columns.size {
    every i in 0..j { plan.columns[i].comes_before(plan.columns[j]) }
  } by {
    columns_are_in_order(plan, i, j)
  }
}

proof fn columns_are_in_order(plan: Plan, i: Int, j: Int) {
  require plan.is_valid(), 0 <= i < j < plan.columns.size
  claim plan.columns[i].comes_before(plan.columns[j])

  prove every c in i + 1..j + 1 { plan.columns[i].end_mapping <= plan.columns[c].first_mapping }

  last = plan.mappings[plan.columns[i].end_mapping - 1]
  column_has_mapping(plan, plan.columns[i], last)
  prove comes_before(last, plan.mappings[plan.columns[j].first_mapping])
}

// How a column and one of its mappings are related to the wiring list.
pub proof fn column_has_mapping(plan: Plan, column: Column, mapping: Mapping) {
  require plan.is_valid(), plan.columns.has(column), column.mappings.has(mapping)
  claim plan.mappings.has(mapping) and is_listed(plan.groups, plan.direction, mapping)
  claim column.is_laid_out(plan.direction) and column.has_room_for(mapping)
  claim column.room == column.drives.padded_count()
  claim every i in 0..column.drives.count {
    column.windows.start(i) + column.from(mapping)
      == plan.start_of(mapping, column.drives.first + i)
  }

  unfold is_planned(plan.groups, plan.direction, column)
}

// Each mapping is in some column.
pub proof fn mapping_has_column(plan: Plan, index: Int) {
  require plan.is_valid(), 0 <= index < plan.mappings.size
  claim any column in plan.columns { column.mappings.has(plan.mappings[index]) }

  prove every c in 0..plan.columns.size + 1 {
    index >= mappings_before(plan.columns, c)
      or any column in plan.columns { column.first_mapping <= index < column.end_mapping }
  }
}

pub proof fn slots_have_room(plan: Plan) {
  require plan.is_valid()
  claim every i, mapping in plan.mappings { mapping.slot.has_room_for(mapping.signal) } by {
    mapping_has_column(plan, i)
  }
}

// A signal is inside the block, and its drives are among the machine's.
pub proof fn mapping_is_inside(plan: Plan, mapping: Mapping) {
  require plan.is_valid(), plan.mappings.has(mapping)

  spec drives = mapping.slot.drives
  claim is_listed(plan.groups, plan.direction, mapping) and mapping.end_value() <= plan.value_count
  claim 1 <= mapping.signal.width <= 64 and wiring.can_hold(mapping.signal, mapping.signal.safe)
  claim drives.first + drives.count <= plan.drive_count
  claim every drive in drives.first..drives.first + drives.count {
    0 <= plan.start_of(mapping, drive) <= plan.block_bits - mapping.signal.width
  }

  wiring.groups_are_in_order(plan.groups, plan.direction, mapping.group + 1, plan.groups.size)
  wiring.groups_are_in_order(plan.groups, plan.direction, 0, mapping.group)
}

proof fn column_can_run(plan: Plan, column: Column, block_size: Int) {
  require plan.is_valid(), 8 * block_size >= plan.block_bits, plan.columns.has(column)
  claim column.can_run(plan.direction, block_size) and column.end_value() <= plan.value_count
  claim column.drives.first + column.drives.count <= plan.drive_count

  unfold is_planned(plan.groups, plan.direction, column)
  prove every mapping in column.mappings {
    column.has_room_for(mapping)
      and mapping.end_value() <= plan.value_count
      and column.drives.first + column.drives.count <= plan.drive_count
      and every i in 0..column.drives.count {
        column.windows.start(i) + column.from(mapping) + mapping.signal.width <= plan.block_bits
      }
  } by {
    column_has_mapping(plan, column, mapping)
    mapping_is_inside(plan, mapping)
  }

  prove column.has_room_for(column.mappings[0])
  prove column.has_masks() and column.has_slots()

  prove column.has_rows()
}

pub proof fn mappings_are_listed(plan: Plan) {
  require plan.is_valid()
  claim plan.drive_count <= max_size
    and plan.block_bits <= max_size
    and plan.value_count <= max_size
  claim plan.group_names.size == plan.groups.size
  claim every g in 0..plan.groups.size { plan.group_names[g] == plan.groups[g].name }
  claim every mapping in plan.mappings {
    is_listed(plan.groups, plan.direction, mapping)
      and mapping.end_value() <= plan.value_count
      and wiring.can_hold(mapping.signal, mapping.signal.safe)
      and mapping.slot.drives.first + mapping.slot.drives.count
        == first_drive(plan.groups, mapping.group + 1)
      and mapping.slot.drives.first + mapping.slot.drives.count <= plan.drive_count
  }
}

pub proof fn mappings_are_apart(plan: Plan) {
  require plan.is_valid()
  claim every j in 0..plan.mappings.size {
    every i in 0..j { comes_before(plan.mappings[i], plan.mappings[j]) }
  }
}

// Whether a signal's drive `i`, counting from its group's first, has a bit of the block.
pub spec fn Plan.claims_bit(self, index: Int, i: Int, bit: Int) -> Bool {
  0 <= index < @mappings.size
    and 0 <= i < @mappings[index].slot.drives.count
    and 0
      <= bit - @start_of(@mappings[index], @mappings[index].slot.drives.first + i)
      < @mappings[index].signal.width
}

pub proof fn claimed_bit_is_mapped(plan: Plan, index: Int, i: Int, bit: Int) {
  require plan.is_valid(), plan.direction is :output, plan.claims_bit(index, i, bit)

  spec mapping = plan.mappings[index]
  claim wiring.claims_bit(
    plan.groups,
    mapping.group,
    mapping.signal,
    mapping.slot.drives.first + i,
    bit,
  )
  claim wiring.is_mapped(plan.groups, bit)
}

pub proof fn no_bit_is_claimed_twice(
  plan: Plan,
  bit: Int,
  index: Int,
  i: Int,
  other_index: Int,
  j: Int,
) {
  require plan.is_valid(),
    plan.direction is :output,
    plan.claims_bit(index, i, bit),
    plan.claims_bit(other_index, j, bit)
  claim index == other_index and i == j

  a = plan.mappings[index]
  b = plan.mappings[other_index]
  wiring.no_bit_is_claimed_twice(
    plan.groups,
    bit,
    a.group,
    a.signal,
    a.slot.drives.first + i,
    b.group,
    b.signal,
    b.slot.drives.first + j,
  )
}
