// A plan's size, and the false alarms that it gives.

import bloom { Filter, bytes_needed }
import tasks
import ./helpers { holding, label, reported }

test "a filter takes the memory that was foretold" {
  filter = Filter.new(1000, 0.01)
  expect filter.size_in_bytes() == 22 * 64 and filter.probes == 5
  expect bytes_needed(1000, 0.01) == 22 * 64
}

test "a plan for no labels gives one block, which still takes a label" {
  filter = holding(1, 1, capacity: 0)
  expect filter.size_in_bytes() == 64 and filter.probes == 1
  expect filter.might_contain(label(1)) and not filter.might_contain(label(2))
  expect filter.to_bytes().size == 88 and filter.stamp() == 3583381048534331222
}

test "an impossible plan is refused" {
  expect Filter.new(10, each(0.0, 1.0, -0.5, 2.0, F64.nan(), F64.infinity())) fails :bad_rate
  expect Filter.new(10, 1e-30) fails :out_of_reach
  expect Filter.new(1 << 56, 0.01) fails :out_of_reach
}

test "a filter of just over 8 MiB is made under a limit of 10 MiB" {
  expect bytes_needed(6_800_000, 0.01) == 8_440_768
  tasks.isolated(limits: tasks.Limits { memory: 10 << 20 }, () => {
    expect Filter.new(6_800_000, 0.01).size_in_bytes() == 8_440_768
  })
}

test "a full filter's false alarms are near the target, and as common as it says" {
  set_time_limit(120s)
  rate = each(0.9, 0.3, 0.03, 0.003)
  filter = holding(0, 19_999, capacity: 20_000, rate: rate)
  alarms = reported(filter, 20_000, 119_999)

  // The count may stray by four standard deviations. A rate far below the target would waste room.
  expected = filter.current_false_alarm_rate() * 100_000.0
  expect (F64(alarms) - expected).abs() <= 4.0 * expected.sqrt()
  expect 0.75 * rate <= filter.current_false_alarm_rate() <= rate
}

test "an overfull filter misses nothing, and shows that it's overfull" {
  filter = holding(0, 1999, capacity: 500)
  expect reported(filter, 0, 1999) == 2000
  expect filter.current_false_alarm_rate() > 0.3
}

// A few blocks can't even out each other's luck, which is what the safety margin is for.
test "small filters are seldom over the target" {
  set_time_limit(120s)
  (capacity, rate) = each((10, 0.1), (45, 0.01), (300, 0.01), (300, 0.0001))
  filters = List.filled_by(100, i => holding(i * capacity, (i + 1) * capacity - 1, capacity, rate))
  rates = filters.map(filter => filter.current_false_alarm_rate())
  expect rates.count(actual => actual > rate) <= 5
  expect rates.all(actual => actual <= 2.0 * rate)
}

test "an unlucky small filter shows that it's over its target" {
  filter = holding(325_481, 325_638, capacity: 158, rate: 0.0001)
  expect filter.size_in_bytes() == 512 and filter.probes == 11
  expect (100.0 * filter.current_false_alarm_rate()).to_fixed(4) == "0.0527"
}
