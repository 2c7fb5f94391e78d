// Checks half-size copies of the filter for ten million labels at 0.01%.

import /tests/helpers { holding, reported }
import ./checks { check }

const added = 4_000_000

fn main() {
  // The office's last labels are still in its backlog.
  office = holding(1, added, capacity: 10_000_000, rate: 0.0001)
  check(office.size_in_bytes() == 27_577_472 and office.probes == 12, "the plan changed")

  half = office.half_size_copy()
  check(half.size_in_bytes() == 13_788_736, "the copy has another size")
  check(half.stamp() == 17122050813612047386, "the copy has another stamp")
  check(reported(half, 1, added) == added, "the copy missed a label")
  check(reported(half, added + 1, added + 1_000_000) == 16, "the copy has other false alarms")
  check(half.current_false_alarm_rate() <= 0.01, "the copy is too full to send")

  // The copy has an odd number of blocks.
  quarter = half.half_size_copy()
  check(quarter.size_in_bytes() == 6_894_400, "the copy's copy has another size")
  check(reported(quarter, 1, added) == added, "the copy's copy missed a label")
}
