// Takes note of each block, from which an output that follows an input gets its safe value.

part of outputs

fn follower_for(mapping: Mapping, groups: [Group], inputs: Inputs) -> Follower? {
  proved require wiring.is_valid(groups),
    inputs.groups() == groups,
    plan.is_listed(groups, :output, mapping)
  claim never panics
  claim is_new_follower(result, mapping) and is_linked(result, mapping, inputs)

  input = inputs.find_listed(groups[mapping.group].name, try mapping.signal.follows)
  Follower(input, mapping.slot.drives.count, mapping.signal.safe)
}

inline fn has_unset(follower: Follower?) -> Bool { follower is some(it) and it.unset_count > 0 }

// Takes note of the block that was just unpacked.
internal fn Outputs.note_unpack(edit self, inputs: Inputs) {
  claim @has_same_marks(old self) and @has_same_values(old self) and @keeps_trips(old self)
  claim @has_same_forces(old self)
  claim if not @needs_mapper() { identical(self, old self) }
  claim every group: Int { not @awaits_block(group) }
  claim if (old self).reads(inputs) { @reads(inputs) }
  claim if (old self).reads(inputs) and inputs.all_fit() { @follows(inputs) }
  claim if (old self).reads(inputs) and @needs_mapper() { @has_noted_unpack(old self, inputs) }

  proof plain_list_has_no_followers(self)
  if not @plan.needs_mapper { return }
  @awaiting_block.fill(false)
  @trips.note_unpack(inputs)
  prove every follower in @followers {
    if @reads(inputs) and follower is some(it) { inputs.has(it.input) }
  }

  update_followers(edit @followers, inputs)
  proof if @reads(inputs) and inputs.all_fit() { rows_are_followed(self, inputs) }
}

inline fn update_followers(edit all: [Follower?], inputs: Inputs) {
  claim every m, follower in all {
    is_updated((old all)[m], follower) and has_row(follower, inputs)
  }

  for m in 0..all.size {
    if edit all[m] is some(follower) { follower.note_unpack(inputs) }
  }
}
