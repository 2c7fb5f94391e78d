// Times halving the filter for ten million labels at 0.01%, and halving its copy.
// tests/full_size/speed.stet checks these times against their limit.

import bloom { Filter }
import /tests/helpers { holding }
import ./timing { Timing, best_time, print_all }

fn time_copy(whole: Filter) -> Timing {
  best_time("halving {whole.size_in_bytes() / 64} blocks", whole, (edit filter) => {
    filter = filter.half_size_copy()
  })
}

// The filter has an even number of blocks, and its copy an odd one.
pub fn time_halving() -> List<Timing> {
  office = holding(1, 4_000_000, capacity: 10_000_000, rate: 0.0001)
  [time_copy(office), time_copy(office.half_size_copy())]
}

fn main() { print_all(time_halving()) }
