part of plan

// Whether this is the whole plan for a valid wiring list.
pub spec fn Plan.is_valid(self) -> Bool {
  opaque
  wiring.is_valid(@groups)
    and @has_columns()
    and @has_mappings()
    and @maps_groups(@groups.size)
    and @drive_count == first_drive(@groups, @groups.size)
    and @drive_count <= max_size
    and @block_bits == first_bit(@groups, @groups.size, @direction)
    and @block_bits <= max_size
    and @group_names.size == @groups.size
    and (every g in 0..@groups.size { @group_names[g] == @groups[g].name })
    and every index in @by_name { index < @mappings.size }
}

// Whether each signal of the first groups has a mapping.
pub spec fn Plan.maps_groups(self, count: Int) -> Bool {
  count <= @groups.size and every g in 0..count {
    every signal in @groups[g].frame(@direction).signals { is_mapped(@mappings, g, signal) }
  }
}

pub spec fn is_mapped(mappings: [Mapping], group: Int, signal: Signal) -> Bool {
  any mapping in mappings { mapping.group == group and mapping.signal == signal }
}

// Whether the mappings are of different signals of the wiring list, and have their own Ints.
pub spec fn Plan.has_mappings(self) -> Bool {
  @value_count <= max_size
    and @value_count == values_before(@mappings, @mappings.size)
    and (every i, mapping in @mappings {
      is_listed(@groups, @direction, mapping)
        and mapping.first_value == values_before(@mappings, i)
        and mapping.end_value() <= @value_count
    })
    and every j in 0..@mappings.size {
      every i in 0..j { comes_before(@mappings[i], @mappings[j]) }
    }
}

pub spec fn is_listed(groups: [Group], direction: Direction, mapping: Mapping) -> Bool {
  mapping.group < groups.size
    and groups[mapping.group].frame(direction).signals.has(mapping.signal)
    and mapping.slot.drives.first == first_drive(groups, mapping.group)
    and mapping.slot.drives.count == groups[mapping.group].drives
    and mapping.slot.drives.count <= max_size
}

pub spec fn comes_before(a: Mapping, b: Mapping) -> Bool {
  a.end_value() <= b.first_value and (a.group != b.group or a.signal.name != b.signal.name)
}

pub spec fn values_before(mappings: [Mapping], index: Int) -> Int {
  if 0 < index <= mappings.size { mappings[index - 1].end_value() } else { 0 }
}

// Whether the columns share out the mappings, and have their own words.
pub spec fn Plan.has_columns(self) -> Bool {
  @mappings.size == mappings_before(@columns, @columns.size)
    and @word_count == words_before(@columns, @columns.size)
    and @word_count <= @value_count
    and (every c, column in @columns {
      is_planned(@groups, @direction, column)
        and has_same_mappings(@mappings, column)
        and column.first_mapping == mappings_before(@columns, c)
        and column.start == words_before(@columns, c)
        and column.start + column.room <= @word_count
    })
    and every j in 0..@columns.size {
      every i in 0..j { @columns[i].start + @columns[i].room <= @columns[j].start }
    }
}

// Whether a column is laid out, and its windows are in the frames of its signals' group.
pub spec fn is_planned(groups: [Group], direction: Direction, column: Column) -> Bool {
  opaque
  column.is_laid_out(direction)
    and column.has_shuffles(direction)
    and column.room == column.drives.padded_count()
    and every mapping in column.mappings {
      mapping.group < groups.size
        and column.windows.first_bit == first_bit(groups, mapping.group, direction) + column.origin
        and column.windows.stride == groups[mapping.group].frame(direction).bits
    }
}

pub spec fn has_same_mappings(mappings: [Mapping], column: Column) -> Bool {
  column.first_mapping < column.end_mapping <= mappings.size
    and mappings[column.first_mapping..column.end_mapping] == column.mappings
}

pub spec fn mappings_before(columns: [Column], index: Int) -> Int {
  if 0 < index <= columns.size { columns[index - 1].end_mapping } else { 0 }
}

pub spec fn words_before(columns: [Column], index: Int) -> Int {
  if 0 < index <= columns.size { columns[index - 1].start + columns[index - 1].room } else { 0 }
}

// Whether `after` has the mappings of `before`, and then those of these signals of the group.
spec fn is_extended_by(before: [Mapping], after: [Mapping], group: Int, signals: [Signal]) -> Bool {
  before.size <= after.size
    and after[..before.size] == before
    and (every i in before.size..after.size {
      after[i].group == group and signals.has(after[i].signal)
    })
    and every signal in signals { is_mapped(after, group, signal) }
}
