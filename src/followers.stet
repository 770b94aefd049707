// Keeps the safe values of an output that follows an input.

import ./inputs { Input, Inputs }

// Each list has an item for each of the group's drives.
pub type Follower {
  pub readonly input: Input,
  pub readonly safe: List<Int>,       // The low 64 bits of the safe value.
  pub readonly is_unset: List<Bool>,  // Whether no value was set since compiling or the last reset.
  pub readonly unset_count: Size,
}
  claim @safe.size == @input.drive_count() and @is_unset.size == @safe.size
  claim @unset_count == @is_unset.count(is_unset => is_unset)

pub fn Follower.new(input: Input, drives: Size, listed_safe: i128) -> Follower {
  proved require drives == input.drive_count()

  Follower {
    input,
    safe: List.filled(drives, Int.wrap(listed_safe)),
    is_unset: List.filled(drives, true),
    unset_count: drives,
  }
}

pub inline fn Follower.note_unpack(edit self, inputs: Inputs) {
  @safe.copy_from(inputs.row(@input))
}

// These two take a drive's index in its group.
pub inline fn Follower.note_set(edit self, at: Size) {
  require at < @is_unset.size

  if replace(edit @is_unset[at], false) { @unset_count -= 1 }
}

pub fn Follower.note_dropped(edit self, at: Size) {
  require at < @is_unset.size

  if not replace(edit @is_unset[at], true) { @unset_count += 1 }
}

pub fn Follower.note_all_set(edit self) {
  @is_unset.fill(false)
  @unset_count = 0
}
