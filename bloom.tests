// Adding and checking labels, singly and in batches. Each other job has a file in tests/.

import ./tests/helpers { Digits, backlog_capacity, batch_of, holding, label }

// Returns an empty filter of any shape, even one that no plan gives.
pub fn with_shape(blocks: sizing.BlockCount, probes: Probes) -> Filter {
  Filter.of(Table.empty(blocks, probes))
}

test "a label that was added is never missed" (
  labels: List<List<u8>>,
  capacity: u8,
  digits: Digits,
) {
  var filter = Filter.new(capacity, F64(0.1).powi(digits))
  for i, added in labels {
    filter.add(added)
    expect labels[..i + 1].all(earlier => filter.might_contain(earlier))
  }
}

test "an empty filter rules out everything" (any_label: List<u8>) {
  expect not Filter.new(100, 0.5).might_contain(any_label)
}

test "a label is any bytes, and is compared byte for byte" {
  var filter = Filter.new(1000, 0.01)
  added: List<List<u8>> = [label(1).into_bytes(), [], [255, 0]]
  for one in added { filter.add(one) }
  expect added.all(one => filter.might_contain(one))
  expect filter.stamp() == 14513973570700113077
  expect not filter.might_contain(each("rr000000001gb", "RR000000001GB ", "\0"))
}

test "adding labels again changes nothing, in any order or as a batch" {
  var filter = holding(1, 500)
  for number in reverse 1..=500 { filter.add(label(number)) }
  filter.add_each(batch_of(1, 500))
  expect filter.stamp() == 9001818108449682887
  expect filter.to_bytes() == holding(1, 500).to_bytes()
}

test "a batch does what its labels would do one at a time" {
  size = each(0, 1, lookahead - 1, lookahead, lookahead + 1, 300)
  rate = each(0.2, 1e-6)
  var filter = Filter.new(size, rate)
  filter.add_each(batch_of(0, size - 1))
  expect filter == holding(0, size - 1, size, rate)

  // Half of these were added. The answers start out stale, as in a buffer that's reused.
  asked = List.filled_by(size, i => label(2 * i))
  var answers = List.filled(size, each(false, true))
  filter.might_contain_each(asked.map(one => Fingerprint.of(one)), edit answers)
  expect answers == asked.map(one => filter.might_contain(one))
}

// The newest of these labels are still in the table's backlog.
test "a large filter is the same, and is saved the same, however its labels were added" {
  labels = List.filled_by(each(1, 100), label)
  fingerprints = labels.map(one => Fingerprint.of(one))
  var singly = Filter.new(backlog_capacity, 0.01), batched = Filter.new(backlog_capacity, 0.01)
  for one in labels { singly.add(one) }
  batched.add_each(fingerprints)
  expect singly != batched

  var answers = List.filled(labels.size, false)
  singly.might_contain_each(fingerprints, edit answers)
  expect answers.all(answer => answer) and labels.all(one => singly.might_contain(one))
  expect singly.current_false_alarm_rate() == batched.current_false_alarm_rate()
  expect Filter.from_bytes(singly.to_bytes()) == batched
}
