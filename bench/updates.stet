// Times stamps, merges and updates on a filter for ten million labels at 1%.
// tests/full_size/speed.stet checks the times that have a limit.

import bloom { Filter }
import /tests/helpers { add_labels, holding }
import ./timing { Timing, best_time, print_all }

const capacity = 10_000_000

fn time_update(name: Str, earlier: Filter, later: Filter) -> List<Timing> {
  var update = List<u8>()
  making = best_time("making {name}", earlier, (edit filter) => {
    update = bloom.make_update(filter, later)
  })

  [making, best_time("applying it", earlier, (edit filter) => { _ = filter.apply(update) })]
}

// Times the calls that bring a sorter with nine million labels a thousand more.
pub fn time_keeping_in_step() -> List<Timing> {
  earlier = holding(1, 9_000_000, capacity)
  var office = copy earlier
  add_labels(edit office, 9_000_001, 9_001_000)

  // The stamp is used, as a label, so that the compiler can't leave it out.
  stamp = best_time("a stamp", office, (edit filter) => filter.add(filter.stamp().le_bytes()))
  merge = best_time("a merge", earlier, (edit filter) => filter.merge(office))
  [stamp, merge] + time_update("an update of 1,000 labels", earlier, office)
}

fn time_longest_update() -> List<Timing> {
  time_update("one of all the labels", Filter.new(capacity, 0.01), holding(1, 9_001_000, capacity))
}

fn main() { print_all(time_keeping_in_step() + time_longest_update()) }
