// Made-up labels, and filters that hold them, for the tests and the benchmarks.

import bloom { Filter, Fingerprint }

pub fn label(number: Int) -> Text { "RR{number.zero_pad(9)}GB" }

// Adds the labels from `first` to `last`, singly.
pub fn add_labels(edit filter: Filter, first: Int, last: Int) {
  for number in first..=last { filter.add(label(number)) }
}

// Returns a new filter that's been given the labels from `first` to `last`, singly.
pub fn holding(first: Int, last: Int, capacity: Size = 1000, rate: F64 = 0.01) -> Filter {
  var filter = Filter.new(capacity, rate)
  add_labels(edit filter, first, last)
  filter
}

// Returns the labels from `first` to `last`, as a batch.
pub fn batch_of(first: Int, last: Int) -> List<Fingerprint> {
  List.filled_by(last - first + 1, i => Fingerprint.of(label(first + i)))
}

// Returns how many of the labels from `first` to `last` a filter reports.
pub fn reported(filter: Filter, first: Int, last: Int) -> Int {
  var count = 0
  for number in first..=last { count += Int(filter.might_contain(label(number))) }
  count
}
