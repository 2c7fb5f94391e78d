// Checks stamps, merges and updates, on filters for ten million labels at 1%.

import bloom { Filter }
import /tests/helpers { add_labels, batch_of, holding, reported }
import ./checks { check }

const capacity = 10_000_000

fn empty_filter() -> Filter { Filter.new(capacity, 0.01) }

// Returns the most that README.md allows an update that adds this many labels.
fn promised_size(added: Size, per_label: Size = 16) -> Size { 48 + per_label * added }

// Checks that an update is short enough, and returns what a sorter has after applying it.
fn check_update(earlier: Filter, office: Filter, max_size: Size) -> Filter {
  sent = bloom.make_update(earlier, office)
  check(sent.size <= max_size, "an update took {sent.size} bytes, which is over {max_size}")

  var sorter = Filter.from_bytes(earlier.to_bytes())
  check(sorter.apply(sent) == :applied, "the update wasn't applied")
  check(sorter.to_bytes() == office.to_bytes(), "the sorter doesn't have the office's filter")
  sorter
}

// Each of the ten labels is still in a backlog.
fn check_merge() {
  var merged = holding(1, 5, capacity), batched = empty_filter()
  merged.merge(holding(6, 10, capacity))
  batched.add_each(batch_of(1, 10))
  check(reported(merged, 1, 10) == 10, "the merge lost a label")
  check(merged.stamp() == batched.stamp(), "the merged filter has another stamp")
  check(merged.to_bytes() == batched.to_bytes(), "the merged filter has other bytes")
}

// In an empty filter every bit of a label is new, so these are the longest updates for their
// labels.
fn check_sizes_from_empty() {
  for added in [1, 1000, 100_000, 775_000] {
    _ = check_update(empty_filter(), holding(1, added, capacity), promised_size(added))
  }
}

fn check_nearly_full() {
  earlier = holding(1, 9_000_000, capacity)
  var office = copy earlier
  add_labels(edit office, 9_000_001, 9_001_000)
  sorter = check_update(earlier, office, promised_size(1000))
  check(reported(sorter, 1, 9_001_000) == 9_001_000, "a label was missed")
  check(sorter.stamp() == office.stamp(), "the same filter has another stamp")
  check(
    bloom.make_update(earlier, sorter) == bloom.make_update(earlier, office),
    "the same filters give another update",
  )

  // However many labels it adds, no update is more than 24 bytes longer than the saved filter.
  _ = check_update(empty_filter(), office, office.to_bytes().size + 24)
}

// Checks the updates for a thousand labels between a filter's copies, halving once for each size.
fn check_updates_between_copies(planned: Size, sizes: [Size], per_label: Size) {
  var earlier = holding(1, 4_000_000, planned)
  var later = copy earlier
  add_labels(edit later, 4_000_001, 4_001_000)
  for size in sizes {
    earlier = earlier.half_size_copy()
    later = later.half_size_copy()
    check(bloom.make_update(earlier, later).size == size, "the update has another size")
    _ = check_update(earlier, later, promised_size(1000, per_label))
  }
}

fn main() {
  check_merge()
  check_sizes_from_empty()
  check_nearly_full()

  // The first plan has an odd number of blocks, and the second an even one.
  check_updates_between_copies(capacity, [23_328, 19_104], per_label: 32)
  check_updates_between_copies(capacity + 50, [15_904], per_label: 16)
}
