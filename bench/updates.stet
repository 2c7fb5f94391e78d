// Times stamps, merges and updates on a filter for ten million labels at 1%, and halving one at
// 0.01%. tests/full_size/speed.stet checks the times that have a limit.

import bloom { Filter }
import /tests/helpers { add_labels, holding }

const capacity = 10_000_000

pub data Timing { part: Text, took: Duration }

// Times a call on a fresh copy of the filter. It's the best of five tries, since the machine may be
// busy.
fn best_time<E>(part: Str, filter: Filter, call: fn(edit Filter) fails E) -> Timing fails E {
  var best = 1h
  for _ in 0..5 {
    var fresh = copy filter
    start = Clock.monotonic()
    call(edit fresh)
    best = min(best, Clock.monotonic() - start)
  }

  Timing { part, took: best }
}

fn time_update(name: Str, earlier: Filter, later: Filter) -> List<Timing> {
  var update = List<u8>()
  making = best_time("making {name}", earlier, (edit filter) => {
    update = bloom.make_update(filter, later)
  })

  [making, best_time("applying it", earlier, (edit filter) => { _ = filter.apply(update) })]
}

// Times the calls that bring a sorter with nine million labels a thousand more.
pub fn time_keeping_in_step() -> List<Timing> {
  earlier = holding(1, 9_000_000, capacity)
  var office = copy earlier
  add_labels(edit office, 9_000_001, 9_001_000)

  // The stamp is used, as a label, so that the compiler can't leave it out.
  stamp = best_time("a stamp", office, (edit filter) => filter.add(filter.stamp().le_bytes()))
  merge = best_time("a merge", earlier, (edit filter) => filter.merge(office))
  [stamp, merge] + time_update("an update of 1,000 labels", earlier, office)
}

fn time_longest_update() -> List<Timing> {
  time_update("one of all the labels", Filter.new(capacity, 0.01), holding(1, 9_001_000, capacity))
}

fn time_copy(whole: Filter) -> Timing {
  best_time("halving {whole.size_in_bytes() / 64} blocks", whole, (edit filter) => {
    filter = filter.half_size_copy()
  })
}

// The filter has an even number of blocks, and its copy an odd one.
pub fn time_halving() -> List<Timing> {
  office = holding(1, 4_000_000, capacity, rate: 0.0001)
  [time_copy(office), time_copy(office.half_size_copy())]
}

fn main() {
  for timing in time_keeping_in_step() + time_longest_update() + time_halving() {
    milliseconds = timing.took.float_seconds() * 1000.0
    Console.print("{timing.part.pad_end(36)}{milliseconds.to_fixed(1)} ms")
  }
}
