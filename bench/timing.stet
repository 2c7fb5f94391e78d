// Times one call on a filter, for updates.stet and halving.stet.

import bloom { Filter }

pub data Timing { part: Text, took: Duration }

// Times a call on a fresh copy of the filter. It's the best of five tries, since the machine may be
// busy.
pub fn best_time<E>(part: Str, filter: Filter, call: fn(edit Filter) fails E) -> Timing fails E {
  var best = 1h
  for _ in 0..5 {
    var fresh = copy filter
    start = Clock.monotonic()
    call(edit fresh)
    best = min(best, Clock.monotonic() - start)
  }

  Timing { part, took: best }
}

pub fn print_all(timings: [Timing]) {
  for timing in timings {
    milliseconds = timing.took.float_seconds() * 1000.0
    Console.print("{timing.part.pad_end(36)}{milliseconds.to_fixed(1)} ms")
  }
}
