// Runs the package at the size in the spec, ten million labels and fifty million queries, and
// prints how long each part took. tests/full_size/queries.stet checks the same run.

import bloom { Filter, Fingerprint }
import ./digits { three_digits }

pub const capacity = 10_000_000
pub const queries = 50_000_000
const batch_size = 1000

pub type Label = [u8; 13]

// Makes up serial labels, such as RR000000042GB. They differ in very few bits, which is the hard
// case for a hash.
pub inline fn write_label(number: Size, edit text: Label) {
  first = u64(three_digits[number / 1_000_000])
  second = u64(three_digits[number / 1000 % 1000])
  third = u64(three_digits[number % 1000])
  text.store_le64(0, 0x5252 | (first << 16) | (second << 40))
  text.store_le32(8, u32(third) | (u32('G') << 24))
  text[12] = 'B'
}

// Calls `visit` with each batch of the labels from `first` on, as if they were read from a file.
inline fn each_batch(first: Size, count: Size, visit: fn([Label])) {
  var batch = List.filled(batch_size, [u8(0); 13])
  for start in first..first + count by batch_size {
    for i in 0..batch_size { write_label(start + i, edit batch[i]) }
    visit(batch)
  }
}

inline fn each_hashed_batch(first: Size, count: Size, visit: fn([Fingerprint])) {
  var fingerprints = List.filled(batch_size, Fingerprint.of(""))
  each_batch(first, count, batch => {
    for i, one in batch { fingerprints[i] = Fingerprint.of(one) }
    visit(fingerprints)
  })
}

pub fn count_in_batches(filter: Filter, first: Size, count: Size) -> Int {
  var answers = [false; batch_size], hits = 0
  each_hashed_batch(first, count, batch => {
    filter.might_contain_each(batch, edit answers)
    hits += answers.count(answer => answer)
  })

  hits
}

pub fn count_singly(filter: Filter, first: Size, count: Size) -> Int {
  var hits = 0
  each_batch(first, count, batch => { hits += batch.count(one => filter.might_contain(one)) })
  hits
}

// The time that one part of a run took, for `count` labels.
pub data Lap { part: Text, count: Size, took: Duration }

type Stopwatch { start: MonotonicTime, laps: List<Lap> = [] }

fn Stopwatch.lap(edit self, part: Str, count: Size) {
  @laps.push(Lap { part, count, took: Clock.monotonic() - @start })
  @start = Clock.monotonic()
}

// What a run built, and what it measured.
pub data Run {
  singly: Filter,
  batched: Filter,
  loaded: Filter,
  alarms: Int,
  loaded_alarms: Int,
  laps: List<Lap>,
}

pub fn run_at(rate: F64) -> Run {
  var singly = Filter.new(capacity, rate), batched = Filter.new(capacity, rate)
  var watch = Stopwatch { start: Clock.monotonic() }
  each_batch(0, capacity, batch => {
    for one in batch { singly.add(one) }
  })

  watch.lap("add singly", capacity)
  each_hashed_batch(0, capacity, batch => batched.add_each(batch))
  watch.lap("add in batches", capacity)

  loaded = Filter.from_bytes(singly.to_bytes())
  watch.lap("save and load", capacity)

  alarms = count_singly(singly, capacity, queries)
  watch.lap("query singly", queries)
  loaded_alarms = count_in_batches(loaded, capacity, queries)
  watch.lap("query in batches", queries)
  Run { singly, batched, loaded, alarms, loaded_alarms, laps: watch.laps }
}

fn main() {
  for rate in [0.01, 0.0001, 0.000001] {
    Console.print("Target {rate}")
    run = run_at(rate)
    for lap in run.laps {
      seconds = lap.took.float_seconds()
      each = seconds * 1e9 / F64(lap.count)
      Console.print(
        "  {lap.part.pad_end(24)}{seconds.to_fixed(2)} s, {each.to_fixed(1)} ns a label"
      )
    }

    bits = (F64(8 * run.singly.size_in_bytes()) / F64(capacity)).to_fixed(2)
    Console.print("  {bits} bits a label, {run.singly.probes} probes, {run.alarms} false alarms")
  }
}
