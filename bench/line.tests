// The checksum is from the package as it was before it was tuned.
test "both controllers read and send the same, through moving faults and two reports" {
  expect run(each(false, true), 2000) == 8954063301292175667
}

// test/processors.sh expects this checksum of the built program too.
test "both controllers read and send the same, through a servo's trips and resets" {
  expect run(each(false, true), 2000, is_protected: true) == -1838056822767025281
}
