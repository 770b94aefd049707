// Marks a drive as faulty. A mark is the caller's own, and has nothing to do with a fault input.

part of outputs

// Marks a drive as faulty, or clears the mark. While it's marked, it's sent only safe values. Its
// own values are kept, and are sent again once the mark is cleared.
pub fn Outputs.set_faulty(edit self, drive: Int, is_faulty: Bool) {
  require 0 <= drive < @drive_count()
  claim never allocates
  claim every other in 0..@drive_count() {
    @is_faulty(other) == if other == drive { is_faulty } else { (old self).is_faulty(other) }
  }

  claim identical(self, Outputs { ..old self, marks: @marks })

  @marks[drive] = if is_faulty { -1 } else { 0 }
}

pub fn Outputs.is_faulty(self, drive: Int) -> Bool {
  require 0 <= drive < @drive_count()

  @marks[drive] != 0
}

// A marked drive's word is swapped without a branch, so a mark doesn't change a cycle's time.
inline fn replace_marked<n>(marks: [i8], safe_word: u64, edit word: [u64; n]) {
  require marks.size == n
  proved require every mark in marks { mark is 0 | -1 }
  claim every k in 0..n {
    word[k] == if marks[k] == 0 { (old word)[k] } else { safe_word }
  }

  for k in 0..n {
    mark = u64.wrap(Int(marks[k]))
    word[k] = (word[k] & ~mark) | (safe_word & mark)
  }
}
