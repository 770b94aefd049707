// The checksum is from the package as it was before it was tuned.
test "both controllers read and send the same, through moving faults and two reports" {
  expect run(each(false, true), 2000) == 8954063301292175667
}
