// Runs stamps, merges and updates on a filter for ten million labels at 1%, halves one at 0.01%,
// and prints how long each took. It exits with 1 if an answer is wrong, an update is too long, or a
// call is too slow.

import bloom { Filter, Fingerprint }
import /test/full_size/checks { check }
import /tests/helpers { add_labels, label }

const time_limit = 100ms

fn empty_filter() -> Filter { Filter.new(10_000_000, 0.01) }

// Prints and returns the time that a call takes, on a fresh copy of the filter. It's the best of
// five tries, so that a busy machine passes.
fn best_time<E>(part: Str, filter: Filter, call: fn(edit Filter) fails E) -> Duration fails E {
  var best = 1h
  for _ in 0..5 {
    var fresh = copy filter
    start = Clock.monotonic()
    call(edit fresh)
    best = min(best, Clock.monotonic() - start)
  }

  Console.print("{part.pad_end(36)}{(best.float_seconds() * 1000.0).to_fixed(1)} ms")
  best
}

fn check_speed(earlier: Filter, office: Filter) {
  small = bloom.make_update(earlier, office)
  stamp = office.stamp()
  times = [
    best_time(
      "a stamp",
      office,
      (edit filter) => check(filter.stamp() == stamp, "the stamp changed"),
    ),
    best_time("a merge", earlier, (edit filter) => filter.merge(office)),
    best_time("making an update of 1,000 labels", earlier, (edit filter) => {
      check(bloom.make_update(filter, office) == small, "the update changed")
    }),
    best_time("applying it", earlier, (edit filter) => { _ = filter.apply(small) }),
  ]

  check(times.all(took => took < time_limit), "a call took {time_limit} or more")

  // The longest update has no time limit.
  empty = empty_filter()
  var long = List<u8>()
  _ = best_time("making one of all the labels", empty, (edit filter) => {
    long = bloom.make_update(filter, office)
  })

  _ = best_time("applying it", empty, (edit filter) => { _ = filter.apply(long) })
}

// Checks that an update is short enough, and returns what a sorter has after applying it.
fn check_update(earlier: Filter, office: Filter, max_size: Size) -> Filter {
  sent = bloom.make_update(earlier, office)
  Console.print("An update took {sent.size} bytes, of at most {max_size}.")
  check(sent.size <= max_size, "the update is too long")

  var sorter = Filter.from_bytes(earlier.to_bytes())
  check(sorter.apply(sent) == :applied, "the update wasn't applied")
  check(sorter.to_bytes() == office.to_bytes(), "the sorter doesn't have the office's filter")
  sorter
}

// Each of the ten labels is still in a backlog.
fn check_merge() {
  var first = empty_filter(), second = empty_filter(), batched = empty_filter()
  add_labels(edit first, 1, 5)
  add_labels(edit second, 6, 10)
  first.merge(second)
  batched.add_each(List.filled_by(10, i => Fingerprint.of(label(i + 1))))
  for number in 1..=10 {
    check(first.might_contain(label(number)), "the merge lost a label")
  }

  check(first.stamp() == batched.stamp(), "the merged filter has another stamp")
  check(first.to_bytes() == batched.to_bytes(), "the merged filter has other bytes")
}

// In an empty filter every bit of a label is new, so these are the longest updates for their
// labels.
fn check_sizes_from_empty() {
  for added in [1, 1000, 100_000, 775_000] {
    var office = empty_filter()
    add_labels(edit office, 1, added)
    _ = check_update(empty_filter(), office, 100 + 16 * added)
  }
}

fn reported(filter: Filter, first: Int, last: Int) -> Int {
  var count = 0
  for number in first..=last { count += Int(filter.might_contain(label(number))) }
  count
}

// Returns the half-size copy of a filter that holds the labels from 1 to `last`, and checks that it
// was quick and misses none.
fn check_half(filter: Filter, last: Int) -> Filter {
  var half = filter.half_size_copy()
  took = best_time("halving {filter.size_in_bytes() / 64} blocks", filter, (edit fresh) => {
    half = fresh.half_size_copy()
  })

  check(took < time_limit, "halving took {time_limit} or more")
  check(reported(half, 1, last) == last, "the copy missed a label")
  half
}

// The office's last labels are still in its backlog.
fn check_halving() {
  var office = Filter.new(10_000_000, 0.0001)
  check(office.size_in_bytes() == 27_577_472 and office.probes == 12, "the plan changed")
  add_labels(edit office, 1, 4_000_000)

  half = check_half(office, 4_000_000)
  check(half.size_in_bytes() == 13_788_736, "the copy has another size")
  check(half.stamp() == 17122050813612047386, "the copy has another stamp")
  check(reported(half, 4_000_001, 5_000_000) == 16, "the copy has other false alarms")

  // The copy has an odd number of blocks.
  quarter = check_half(half, 4_000_000)
  check(quarter.size_in_bytes() == 6_894_400, "the copy's copy has another size")
}

// Checks the updates for a thousand labels between a filter's copies, halving once for each size.
fn check_updates_between_copies(capacity: Size, sizes: [Size], max_size: Size) {
  var later = Filter.new(capacity, 0.01)
  add_labels(edit later, 1, 4_000_000)
  var earlier = copy later
  add_labels(edit later, 4_000_001, 4_001_000)
  for size in sizes {
    earlier = earlier.half_size_copy()
    later = later.half_size_copy()
    check(bloom.make_update(earlier, later).size == size, "the update has another size")
    _ = check_update(earlier, later, max_size)
  }
}

fn main() {
  check_merge()
  check_sizes_from_empty()

  var office = empty_filter()
  add_labels(edit office, 1, 9_000_000)
  earlier = copy office
  add_labels(edit office, 9_000_001, 9_001_000)
  sorter = check_update(earlier, office, 16_100)
  for number in 1..=9_001_000 {
    check(sorter.might_contain(label(number)), "a label was missed")
  }

  _ = check_update(empty_filter(), office, 12_410_300)
  check_speed(earlier, office)
  check_halving()

  // The first plan has an odd number of blocks, and the second an even one.
  check_updates_between_copies(10_000_000, [23_328, 19_104], 32_048)
  check_updates_between_copies(10_000_050, [15_904], 16_048)
}
