// A separate program worked these out, from the whole distribution of a block's number of set bits.
test smallest_shape {
  1000, 0.01        => Shape { blocks: 22, probes: 5 }
  10_000_000, 0.1   => Shape { blocks: 94_545, probes: 3 }
  10_000_000, 0.01  => Shape { blocks: 193_909, probes: 6 }
  10_000_000, 0.001 => Shape { blocks: 303_972, probes: 9 }
  10_000_000, 1e-6  => Shape { blocks: 760_460, probes: 16 }
  10_000_000, 1e-9  => Shape { blocks: 1_587_007, probes: 21 }
}

test "the chances of passing, worked by hand" {
  // One test of one bit: the first label sets it 1 time in 512, and so may the second.
  expect pass_chances(1, 1, 2) == [0.0, 1.0 / 512.0, 1.0 - (511.0 / 512.0).powi(2)]

  // Two tests only pass one label's single bit if both pick it.
  expect pass_chances(2, 1, 1) == [0.0, 1.0 / 512.0 / 512.0]
}

test "the chances of the loads add up to one" {
  (capacity, blocks) = each((0, 1), (0, 5), (7, 1), (7, 2), (10_000, 3), (1 << 40, 1 << 35))
  expect load_chances(capacity, blocks).sum().is_near(1.0, 1e-9)
}

test "one block does for no labels, or for a few" {
  expect smallest_shape(0, each(1e-300, 0.01, 0.9)) == Shape { blocks: 1, probes: 1 }
  expect smallest_shape(1, 0.01) == Shape { blocks: 1, probes: 1 }
  expect smallest_shape(20, 0.001)?.blocks == 1
}

test "a target out of reach has no shape" {
  // Among ten million labels, one query in 1.8 trillion shares a hash with one of them.
  expect smallest_shape(10_000_000, 5e-13) is none
  expect smallest_shape(10_000_000, 6e-13) is not none
  expect smallest_shape(1, F64.smallest_normal()) is none
  expect smallest_shape(1 << 56, 0.01) is none
}

test "a rate just below one has a shape" {
  expect smallest_shape(each(1, 1_000_000, 1 << 50), F64(1).nextafter(0.0))?.probes == 1
}

type Digits = Int where 1 <= it <= 6

test "more labels or a lower rate never take less room" (capacity: u32, more: u16, digits: Digits) {
  target = F64(0.1).powi(digits)
  blocks = smallest_shape(capacity, target)?.blocks else panic("no shape")
  expect smallest_shape(Int(capacity) + more, target) is some(larger) and larger.blocks >= blocks
  expect smallest_shape(capacity, target / 2.0) is some(stricter) and stricter.blocks >= blocks
}
