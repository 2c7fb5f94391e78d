// Checks the spec's ten million labels and fifty million queries: no label is missed, the false
// alarms keep to the target, and the work takes seconds.

import /bench/main as bench { Label, capacity, count_in_batches, count_singly, queries }
import ./checks { check }

// This is many times what any part needs, so that a slow or busy machine passes.
const time_limit = 30s

fn check_run(rate: F64) {
  run = bench.run_at(rate)
  for lap in run.laps { check(lap.took < time_limit, "{lap.part} took {lap.took}") }

  check(run.batched.to_bytes() == run.singly.to_bytes(), "batches built another filter")
  check(count_singly(run.singly, 0, capacity) == capacity, "a label was missed")
  check(count_in_batches(run.loaded, 0, capacity) == capacity, "a label was missed after loading")
  check(run.loaded_alarms == run.alarms, "the loaded filter gave other answers")
  check(run.singly.current_false_alarm_rate() <= rate, "the filter is too full for its target")

  // Chance may put the count over the target, by up to four standard deviations.
  allowed = rate * F64(queries)
  check(F64(run.alarms) <= allowed + 4.0 * allowed.sqrt(), "there were too many false alarms")
}

fn main() {
  var sample: Label = [0; 13]
  bench.write_label(123_456_789, edit sample)
  check(sample[..] == "RR123456789GB".bytes, "the made-up labels are wrong")

  for rate in [0.01, 0.0001, 0.000001] { check_run(rate) }
}
