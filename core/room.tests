// Returns the number of blocks in this many MiB.
fn mib(count: Int) -> Size { 16_384 * count }

test "only a table of over 16 MiB gets spare room, up to 33 MiB" {
  expect to_hold(1) == 1 and to_hold(mib(16)) == mib(16)
  expect to_hold(mib(16) + 1) == mib(33)
  expect to_hold(mib(33) + 1) == mib(33) + 1
}

test "a load reserves at most 33 MiB, or twice what has come" {
  expect so_far(1, mib(16)) == mib(16)
  expect so_far(each(1, mib(32)), 1 << 41) == mib(33)
  expect so_far(mib(32) + 1, 1 << 41) == mib(64)
  expect so_far(mib(32) + 1, mib(40)) == mib(40)
}
