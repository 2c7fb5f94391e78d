// Checks that a stamp, a merge, a short update and halving each take under a tenth of a second. The
// longest update has no time limit.

import /bench/halving { time_halving }
import /bench/updates { time_keeping_in_step }
import ./checks { check }

fn main() {
  for timing in time_keeping_in_step() + time_halving() {
    check(timing.took < 100ms, "{timing.part} took {timing.took}")
  }
}
