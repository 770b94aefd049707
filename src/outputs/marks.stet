// Marks a drive as faulty. A mark is the caller's own, and has nothing to do with a fault input.

part of outputs

// Marks a drive as faulty, or clears the mark. While it's faulty, it's sent only safe values. Its
// own values are kept, and are sent again once the mark is cleared.
pub fn Outputs.set_faulty(edit self, drive: Int, is_faulty: Bool) {
  require 0 <= drive < @drive_count()
  claim never allocates
  claim every other in 0..@drive_count() {
    @is_faulty(other) == if other == drive { is_faulty } else { (old self).is_faulty(other) }
  }

  claim identical(self, Outputs { ..old self, faults: @faults })

  @faults[drive] = if is_faulty { -1 } else { 0 }
}

pub fn Outputs.is_faulty(self, drive: Int) -> Bool {
  require 0 <= drive < @drive_count()

  @faults[drive] != 0
}

// A faulty drive's word is swapped without a branch, so a fault doesn't change a cycle's time.
inline fn replace_faulty<n>(faults: [i8], safe_word: u64, edit word: [u64; n]) {
  require faults.size == n
  proved require every fault in faults { fault is 0 | -1 }
  claim every k in 0..n {
    word[k] == if faults[k] == 0 { (old word)[k] } else { safe_word }
  }

  for k in 0..n {
    fault = u64.wrap(Int(faults[k]))
    word[k] = (word[k] & ~fault) | (safe_word & fault)
  }
}
