expect of(0xa800_0000_0000_0000, 4) == Slot { index: 10, rank: 1 }
expect of(0xa100_0000_0000_0000, 4) == Slot { index: 10, rank: 4 }
expect of(u64.max_value(), 24) == Slot { index: 0xff_ffff, rank: 1 }

test "the rank is capped at the width of the remaining bits" {
  expect of(2, 4).rank == 59
  expect of(1, 4).rank == 60
  expect of(0, 4).rank == 60
  expect of(0, 24).rank == 40
}

test "every hash outranks an empty register, and none a full one" {
  expect hashes_above(0, 4) == 1 << 60
  expect hashes_above(59, 4) == 2
  expect hashes_above(60, 4) == 0
}
