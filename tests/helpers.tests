// The helpers that only tests use.

// At 1%, a plan for this many is large enough to keep its latest single adds in a backlog.
pub const backlog_capacity = 250_000

// A generated plan's rate is 0.1 to this power.
pub type Digits = Int where 1 <= it <= 9

// Returns pairs that differ in their size, or only in their probes, each both ways round.
pub fn mismatched_pairs() -> List<(Filter, Filter)> {
  smaller = holding(1, 500)
  larger = Filter.new(2000, 0.01)
  loose = holding(0, 0, capacity: 1)
  strict = holding(0, 0, capacity: 1, rate: 1e-6)
  expect loose.size_in_bytes() == 64 and loose.probes == 1
  expect strict.size_in_bytes() == 64 and strict.probes == 3
  [(smaller, larger), (larger, smaller), (loose, strict), (strict, loose)]
}
