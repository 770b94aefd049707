// Gives safe values to each drive that's *stopped*, which means marked, tripped or held.

part of outputs

// `protect` and `write_row` both ask this, since they have to agree: a force that was written for a
// stopped drive would undo its safe value. The claims say the same by `is_stopped`.
inline fn must_stop(is_marked: Bool, is_tripped: Bool, is_held: Bool) -> Bool {
  is_marked or is_tripped or is_held
}

// Gives a safe word to each stopped drive, which a marked one has already, since marks work without
// options too. Then it puts in the followed inputs, for the stopped drives and any that has no
// value set. It isn't inlined, since that slows other lists.
simd fn Outputs.protect(self, column: Column, at: Size, edit words: [u64]) {
  proved require @has_column(column), at + words.size <= column.drives.count
  proved require every i, word in words { @is_marked_or_checked(column, at + i, word) }
  claim every i, word in words { @is_sent_up_to(column, column.mappings.size, at + i, word) }

  causes = @trips.causes()[column.drives.first + at..][..words.size]
  marks = @marks[column.drives.first + at..][..words.size]
  is_held = @awaiting_block[@plan.mappings[column.first_mapping].group]
  for i in 0..words.size {
    invariant every j in 0..i { @is_sent_up_to(column, 0, at + j, words[j]) }

    proof starts_with_listed_values(self, column, at + i, words[i])
    needs_safe_word = must_stop(is_marked: false, causes[i] is not none, is_held)
    words[i] = if needs_safe_word { column.safe_word } else { words[i] }
  }

  for done, mapping in @plan.mappings[column.first_mapping..column.end_mapping] {
    invariant every i, word in words { @is_sent_up_to(column, done, at + i, word) }

    proof skips_one(self, column, done)
    follower = @followers[column.first_mapping + done] else continue
    for i in 0..words.size {
      invariant every j in 0..i { @is_sent_up_to(column, done + 1, at + j, words[j]) }

      spec before = words[i]
      if must_stop(marks[i] != 0, causes[i] is not none, is_held) or follower.is_unset[at + i] {
        mapping.slot.replace(edit words[i], u64.wrap(follower.safe[at + i]))
      }

      proof column_has_one_group(self, column)
      proof follows_one_more(self, column, done, at + i, before, words[i])
    }
  }
}
