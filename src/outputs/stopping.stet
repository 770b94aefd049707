// Gives safe values to the drives that are marked, tripped or held.

part of outputs

// Gives a safe word to each drive that's tripped or awaiting the first block. Then it puts in the
// followed inputs, for those drives and any that's marked or has no value set. It isn't inlined,
// since that slows other lists.
simd fn Outputs.protect(self, column: Column, at: Size, edit words: [u64]) {
  proved require @has_column(column), at + words.size <= column.drives.count
  proved require every i, word in words { @is_marked_or_checked(column, at + i, word) }
  claim every i, word in words { @is_sent_up_to(column, column.mappings.size, at + i, word) }

  causes = @trips.causes()[column.drives.first + at..][..words.size]
  marks = @marks[column.drives.first + at..][..words.size]
  awaits_block = @awaiting_block[@plan.mappings[column.first_mapping].group]
  for i in 0..words.size {
    invariant every j in 0..i { @is_sent_up_to(column, 0, at + j, words[j]) }

    proof starts_with_listed_values(self, column, at + i, words[i])
    words[i] = if causes[i] is none and not awaits_block { words[i] } else { column.safe_word }
  }

  for done, mapping in @plan.mappings[column.first_mapping..column.end_mapping] {
    invariant every i, word in words { @is_sent_up_to(column, done, at + i, word) }

    proof skips_one(self, column, done)
    follower = @followers[column.first_mapping + done] else continue
    for i in 0..words.size {
      invariant every j in 0..i { @is_sent_up_to(column, done + 1, at + j, words[j]) }

      spec before = words[i]
      if marks[i] != 0 or causes[i] is not none or awaits_block or follower.is_unset[at + i] {
        mapping.slot.replace(edit words[i], u64.wrap(follower.safe[at + i]))
      }

      proof column_has_one_group(self, column)
      proof follows_one_more(self, column, done, at + i, before, words[i])
    }
  }
}
