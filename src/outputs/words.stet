// Puts a column's values in the slots of its drives' words, and counts those that don't fit.

part of outputs

// Makes the words of `count` drives, with a safe value in place of each one that doesn't fit.
// Returns how many don't.
inline fn Outputs.fill_words<n>(
  self,
  column: Column,
  at: Size,
  count: Size,
  edit word: [u64; n],
) -> Int {
  proved require @has_column(column),
    at + n <= column.room,
    count == min(n, column.drives.count - at)
  claim every k in 0..count { @is_checked(column, at + k, word[k]) }
  claim result == @misfits_between(column, at, at + count)

  // Put each value in its slot, supposing that they all fit. A raised value is the field's bits,
  // with its sign bit flipped, so each word starts with the bits that flip those back.
  proof starts_with_signs(self, column)
  for k in 0..n { word[k] = column.all_signs }
  var spilled = [u64(0); lanes], wide_count = 0
  for done, writer in @writers[column.first_mapping..column.end_mapping] {
    invariant every k in 0..count {
      if wide_count == 0 and spilled[k % lanes] == 0 { @is_filled(column, done, at + k, word[k]) }
    }

    spec before = word
    row = @values[writer.first_value + at..writer.first_value + at + n]
    writer.fill_slots<n>(row, edit word, edit spilled)
    wide_count |= writer.wide_count
    prove every k in 0..count {
      if wide_count == 0 and spilled[k % lanes] == 0 {
        @is_filled(column, done + 1, at + k, word[k])
      }
    } by {
      fills_one_more(self, column, done, at + k, before[k])
    }
  }

  if has_any_bit(spilled) or wide_count != 0 {
    var checked = [column.safe_word; n]
    misfits = @check_words(column, at, edit checked[..count])
    for k in 0..n { word[k] = checked[k] }
    return misfits
  }

  proof filled_words_are_checked(self, column, at, count, word)
  0
}

// The same as `fill_words`, for a column that has one drive.
inline fn Outputs.fill_one(self, column: Column, edit word: [u64; 1]) -> Int {
  proved require @has_column(column), column.drives.count == 1
  claim @is_checked(column, 0, word[0]) and result == @misfits_between(column, 0, 1)

  proof starts_with_signs(self, column)
  word[0] = column.all_signs
  var doubt = u64(0)
  for done, writer in @writers[column.first_mapping..column.end_mapping] {
    invariant if doubt == 0 { @is_filled(column, done, 0, word[0]) }

    raised = writer.raised(@values[writer.first_value])
    doubt |= (raised & writer.outside) | u64(writer.wide_count)
    proof if doubt == 0 { fills_one_more(self, column, done, 0, word[0]) }
    word[0] ^= raised <<% writer.offset
  }

  if doubt == 0 {
    proof filled_words_are_checked(self, column, 0, 1, word)
    return 0
  }

  word[0] = column.safe_word
  @check_words(column, 0, edit word)
}

// Puts a row of one signal's values in their slots, and adds to `spilled` any bits that don't fit.
inline fn Writer.fill_slots<n>(self, row: [Int], edit word: [u64; n], edit spilled: [u64; lanes]) {
  require row.size == n
  claim every k in 0..n { word[k] == (old word)[k] ^ (@raised(row[k]) <<% @offset) }
  claim every k in 0..n {
    if spilled[k % lanes] == 0 {
      (old spilled)[k % lanes] == 0 and @raised(row[k]) & @outside == 0
    }
  }

  var raised = [u64(0); n], seen = [u64(0); lanes]
  for k in 0..n { raised[k] = @raised(row[k]) }
  for k in 0..n { word[k] ^= raised[k] <<% @offset }
  for r in 0..n / lanes {
    invariant every i in 0..lanes * r {
      if seen[i % lanes] & @outside == 0 { raised[i] & @outside == 0 }
    }

    for k in 0..lanes {
      invariant every i in 0..lanes * r + k {
        if seen[i % lanes] & @outside == 0 { raised[i] & @outside == 0 }
      }

      seen[k] |= raised[lanes * r + k]
    }
  }

  for k in 0..lanes { spilled[k] |= seen[k] & @outside }
}

inline fn has_any_bit(words: [u64; lanes]) -> Bool {
  claim result == any word in words { word != 0 }

  var found = u8(0)
  for k in 0..lanes {
    found |= if words[k] != 0 { u8(1) << k } else { 0 }
  }

  found != 0
}

// Starting from safe words, puts in each value that fits, or else any input that it follows.
// Returns how many don't fit.
fn Outputs.check_words(self, column: Column, at: Size, edit words: [u64]) -> Int {
  proved require @has_column(column), at + words.size <= column.drives.count
  proved require every word in words { word == column.safe_word }
  claim every i, word in words { @is_checked(column, at + i, word) }
  claim result == @misfits_between(column, at, at + words.size)

  proof safe_word_has_safe_values(column)
  var misfits = 0
  for done, mapping in @plan.mappings[column.first_mapping..column.end_mapping] {
    invariant every i, word in words { @is_checked_up_to(column, done, at + i, word) }

    spec earlier = misfits
    for i in 0..words.size {
      invariant every j in 0..i { @is_checked_up_to(column, done + 1, at + j, words[j]) }
      invariant misfits == earlier + @misfits(mapping, at + i) - @misfits(mapping, at)

      spec before = words[i]
      value = @value_at(mapping.first_value + at + i)
      does_fit = mapping.signal.fits(value)
      if does_fit {
        mapping.slot.replace(edit words[i], u64.wrap(value))
      } else if @followers[column.first_mapping + done] is some(follower) {
        mapping.slot.replace(edit words[i], u64.wrap(follower.safe[at + i]))
      }

      misfits += Int(not does_fit)
      proof checks_one_more(self, column, done, at + i, before, words[i])
    }
  }

  misfits
}
