test "a value comes back whole, and has an excess only if it isn't an Int" {
  edge = each(i128(0), i128(1) << 63, -(i128(1) << 63), i128(1) << 64, -(i128(1) << 64))
  for value in [edge - 1, edge, i128.min_value(), i128.max_value()] {
    expect join(Int.wrap(value), excess_of(value)) == value
    expect (excess_of(value) == 0) == (Int.of(value) is not none)
  }
}
