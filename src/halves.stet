// Splits an i128 into two Ints, and joins them again. One is its low 64 bits. The other is its
// *excess*: the bits of its high half that differ from the sign of its low half.
//
// That's kept in place of the high half because it's 0 for every value that fits an Int, even a
// negative one. So while a signal has no excess, `set` stores just the low half, and `pack` reads
// just that.

pub inline fn excess_of(value: i128) -> Int {
  claim joined(Int.wrap(value), result) == value

  Int(value >> 64) ^ (Int.wrap(value) >> 63)
}

pub inline fn join(low: Int, excess: Int) -> i128 {
  claim result == joined(low, excess)

  (i128(excess ^ (low >> 63)) << 64) + u64.wrap(low)
}

// The value that has these low 64 bits and this excess.
pub spec fn joined(low: Int, excess: Int) -> Int {
  opaque
  (excess ^ (low >> 63)) * (1 << 64) + u64.wrap(low)
}

pub proof fn no_excess_is_an_int(low: Int, excess: Int) {
  about joined(low, excess)
  claim if excess == 0 and Int.min_value() <= low <= Int.max_value() { joined(low, excess) == low }
}
