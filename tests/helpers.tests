// Made-up labels, and filters that hold them.

import bloom { Filter, Fingerprint }

// At 1%, a plan for this many is large enough to keep its latest single adds in a backlog.
pub const backlog_capacity = 250_000

// A generated plan's rate is 0.1 to this power.
pub type Digits = Int where 1 <= it <= 9

pub fn label(number: Int) -> Text { "RR{number.zero_pad(9)}GB" }

// Adds the labels from `first` to `last`, singly.
pub fn add_labels(edit filter: Filter, first: Int, last: Int) {
  for number in first..=last { filter.add(label(number)) }
}

// Returns a new filter that's been given the labels from `first` to `last`, singly.
pub fn holding(first: Int, last: Int, capacity: Size = 1000, rate: F64 = 0.01) -> Filter {
  var filter = Filter.new(capacity, rate)
  add_labels(edit filter, first, last)
  filter
}

// Returns the labels from `first` to `last`, as a batch.
pub fn batch_of(first: Int, last: Int) -> List<Fingerprint> {
  List.filled_by(last - first + 1, i => Fingerprint.of(label(first + i)))
}

// Returns how many of the labels from `first` to `last` a filter reports.
pub fn reported(filter: Filter, first: Int, last: Int) -> Int {
  var count = 0
  for number in first..=last { count += Int(filter.might_contain(label(number))) }
  count
}

// Returns pairs that differ in their size, or only in their probes, each both ways round.
pub fn mismatched_pairs() -> List<(Filter, Filter)> {
  smaller = holding(1, 500)
  larger = Filter.new(2000, 0.01)
  loose = holding(0, 0, capacity: 1)
  strict = holding(0, 0, capacity: 1, rate: 1e-6)
  expect loose.size_in_bytes() == 64 and loose.probes == 1
  expect strict.size_in_bytes() == 64 and strict.probes == 3
  [(smaller, larger), (larger, smaller), (loose, strict), (strict, loose)]
}
