// Merging one filter into another.

import bloom { Filter }
import ./helpers { Digits, backlog_capacity, batch_of, holding, label, mismatched_pairs }

test "filters that match merge in either direction, whatever was planned" {
  one = holding(1, 300)
  other = holding(201, 500, capacity: 1001)
  (start, giver) = each((one, other), (other, one))
  given = giver.to_bytes()
  var receiver = copy start
  receiver.merge(giver)
  expect receiver.to_bytes() == holding(1, 500).to_bytes()
  expect receiver.stamp() == holding(1, 500).stamp()
  expect giver.to_bytes() == given
}

test "merging an empty filter or a copy changes nothing" {
  var filter = holding(1, 500)
  filter.merge(each(Filter.new(1000, 0.01), holding(1, 500)))
  expect filter.to_bytes() == holding(1, 500).to_bytes()
}

test "a merge is like adding both filters' labels, even past the capacity" (
  ours: List<u16>,
  theirs: List<u16>,
  capacity: u8,
  digits: Digits,
) {
  var receiver = Filter.new(capacity, F64(0.1).powi(digits))
  var giver = copy receiver, both = copy receiver
  for number in ours { receiver.add(label(number)) }
  for number in theirs { giver.add(label(number)) }
  for number in ours + theirs { both.add(label(number)) }
  receiver.merge(giver)
  expect receiver.to_bytes() == both.to_bytes()
}

test "a merge counts the labels that are still in either backlog" {
  var receiver = holding(1, 5, backlog_capacity), batched = Filter.new(backlog_capacity, 0.01)
  receiver.merge(holding(6, 10, backlog_capacity))
  batched.add_each(batch_of(1, 10))
  for number in 1..=10 { expect receiver.might_contain(label(number)) }
  expect receiver.to_bytes() == batched.to_bytes()
}

test "filters that don't match aren't merged" {
  (start, giver) = each(mismatched_pairs())
  var receiver = copy start
  expect receiver.merge(giver) fails :mismatched
  expect receiver == start
}

test "a refused merge says why" {
  expect "{bloom.MergeError.mismatched}"
    == "the filters differ in their size or their number of probes"
}
