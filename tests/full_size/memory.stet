// Runs the calls that have a promise about memory at full size, under limits that count what they
// reserve.

import bloom { Filter }
import io
import tasks
import /tests/helpers { add_labels }
import ./checks { check }

const mebibyte = 1 << 20

fn load(path: Path) -> Filter {
  file = io.open(path)
  Filter.load(file.size(), (at, edit buffer) => file.read_at(at, edit buffer))
}

fn check_scanner(folder: Path) {
  var office = Filter.new(10_000_000, 0.0001)
  add_labels(edit office, 1, 4_000_000)
  half = office.half_size_copy()
  io.save_with("{folder}/copy", durable: false, write => half.save(write))
  add_labels(edit office, 4_000_001, 4_001_000)
  io.save("{folder}/update", bloom.make_update(half, office.half_size_copy()), durable: false)

  tasks.isolated(limits: tasks.Limits { memory: 16 * mebibyte }, () => {
    var scanner = load("{folder}/copy")
    check(scanner.stamp() == 17122050813612047386, "the loaded copy has another stamp")

    update = io.read("{folder}/update")
    check(update.size == 25_232, "the update has another size")
    _ = scanner.apply(update)
    check(scanner.stamp() == 16993704177288153475, "the updated copy has another stamp")
  })
}

// Every way to get this filter has to fit in 1 MiB more than its size.
fn check_filter_fits(capacity: Size, rate: F64, path: Path) {
  filter = Filter.new(capacity, rate)
  size = filter.size_in_bytes()
  whole = filter.to_bytes()
  io.save(path, whole, durable: false)

  tasks.isolated(limits: tasks.Limits { memory: size + mebibyte }, () => {
    check(Filter.new(capacity, rate) == filter, "the new filter differs")
    check(load(path) == filter, "the filter that was loaded in pieces differs")
    check(Filter.from_bytes(whole) == filter, "the filter that was loaded whole differs")
  })
}

// So does a half-size copy.
fn check_halving_fits(capacity: Size) {
  filter = Filter.new(capacity, 0.01)
  size = filter.size_in_bytes().ceil_div(128) * 64
  tasks.isolated(limits: tasks.Limits { memory: size + mebibyte }, () => {
    check(filter.half_size_copy().size_in_bytes() == size, "the copy has another size")
  })
}

fn check_filters(path: Path) {
  largest = 13_520_820
  check(bloom.bytes_needed(largest, 0.01) == 16 * mebibyte, "the plan changed")
  for step in 0..=40 { check_filter_fits(largest * step / 40, 0.01, path) }
  for step in 1..=40 { check_halving_fits(2 * largest * step / 40) }

  // Planning takes the most memory when a block holds the most labels.
  for capacity in [20_000, 100_000] {
    for rate in [1e-12, 0.5, 1.0 - F64.epsilon() / 2.0] { check_filter_fits(capacity, rate, path) }
  }
}

// Making an update has to fit in twice its size plus 1 MiB. Returns its size.
fn check_making_fits(earlier: Filter, later: Filter) -> Size {
  update = bloom.make_update(earlier, later)
  tasks.isolated(limits: tasks.Limits { memory: 2 * update.size + mebibyte }, () => {
    check(bloom.make_update(earlier, later) == update, "the update changed")
  })

  update.size
}

fn check_long_updates() {
  empty = Filter.new(10_000_000, 0.01)
  for (last, size) in [(700_000, 10_679_824), (900_000, 12_410_224)] {
    var later = copy empty
    add_labels(edit later, 1, last)
    check(check_making_fits(empty, later) == size, "the update has another size")
  }
}

// The updates grow by a quarter at a time, from nothing new until they hold the whole filter.
fn check_updates_of_any_size(capacity: Size, rate: F64) {
  empty = Filter.new(capacity, rate)
  var later = copy empty, last = 0
  while check_making_fits(empty, later) < empty.size_in_bytes() {
    more = max(1000, last / 4)
    add_labels(edit later, last + 1, last + more)
    last += more
  }
}

fn main() {
  check_long_updates()
  check_updates_of_any_size(10_000_000, 0.01)
  check_updates_of_any_size(10_000_000, 0.0001)
  check_updates_of_any_size(300_000, 1e-9)
  io.with_temp_folder(folder => {
    check_filters("{folder}/filter")
    check_scanner(folder)
  })
}
