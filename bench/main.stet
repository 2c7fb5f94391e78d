// Runs the package at the size in the spec, ten million labels and fifty million queries, and
// prints how long each part took. It exits with 1 if a label is missed, the false alarms are over
// the target, or the work takes more than seconds.

import bloom { Filter, Fingerprint }

const capacity = 10_000_000
const queries = 50_000_000
const batch_size = 1000

// This is many times what any part needs, so that a slow or busy machine passes.
const time_limit = 30s

type Broken { rule: Text }

Broken is Shown {
  fn text(self) -> Text { @rule }
}

fn check(holds: Bool, rule: Str) {
  if not holds { fail Broken { rule } }
}

// Makes up serial labels, such as RR000000042GB. They differ in very few bits, which is the hard
// case for a hash. The digits come from a table, so that the times are mostly the filter's.
const three_digits = List.filled_by(1000, n => "{n.zero_pad(3)}\0".bytes.load_le32(0))

type Label = [u8; 13]

inline fn write_label(number: Size, edit text: Label) {
  first = u64(three_digits[number / 1_000_000])
  second = u64(three_digits[number / 1000 % 1000])
  third = u64(three_digits[number % 1000])
  text.store_le64(0, 0x5252 | (first << 16) | (second << 40))
  text.store_le32(8, u32(third) | (u32('G') << 24))
  text[12] = 'B'
}

// Calls `visit` with each batch of the labels from `first` on, as if they were read from a file.
inline fn each_batch(first: Size, count: Size, visit: fn([Label])) {
  var batch = List.filled(batch_size, [u8(0); 13])
  for start in first..first + count by batch_size {
    for i in 0..batch_size { write_label(start + i, edit batch[i]) }
    visit(batch)
  }
}

inline fn each_hashed_batch(first: Size, count: Size, visit: fn([Fingerprint])) {
  var fingerprints = List.filled(batch_size, Fingerprint.of(""))
  each_batch(first, count, batch => {
    for i, one in batch { fingerprints[i] = Fingerprint.of(one) }
    visit(fingerprints)
  })
}

fn count_in_batches(filter: Filter, first: Size, count: Size) -> Int {
  var answers = [false; batch_size], hits = 0
  each_hashed_batch(first, count, batch => {
    filter.might_contain_each(batch, edit answers)
    hits += answers.count(answer => answer)
  })

  hits
}

fn count_singly(filter: Filter, first: Size, count: Size) -> Int {
  var hits = 0
  each_batch(first, count, batch => { hits += batch.count(one => filter.might_contain(one)) })
  hits
}

// Prints the time since `start`, and starts it again.
fn lap(edit start: MonotonicTime, part: Str, count: Size) {
  took = Clock.monotonic() - start
  each = took.float_seconds() * 1e9 / F64(count)
  Console.print(
    "  {part.pad_end(24)}{took.float_seconds().to_fixed(2)} s, {each.to_fixed(1)} ns a label"
  )
  check(took < time_limit, "{part} took {took}")
  start = Clock.monotonic()
}

fn run(rate: F64) {
  Console.print("Target {rate}")
  var filter = Filter.new(capacity, rate), twin = Filter.new(capacity, rate)
  var start = Clock.monotonic()
  each_batch(0, capacity, batch => {
    for one in batch { filter.add(one) }
  })

  lap(edit start, "add singly", capacity)
  each_hashed_batch(0, capacity, batch => twin.add_each(batch))
  lap(edit start, "add in batches", capacity)

  saved = filter.to_bytes()
  loaded = Filter.from_bytes(saved)
  lap(edit start, "save and load", capacity)

  alarms = count_singly(filter, capacity, queries)
  lap(edit start, "query singly", queries)
  loaded_alarms = count_in_batches(loaded, capacity, queries)
  lap(edit start, "query in batches", queries)

  bits = F64(8 * filter.size_in_bytes()) / F64(capacity)
  Console.print("  {bits.to_fixed(2)} bits a label, {filter.probes} probes, {alarms} false alarms")

  check(twin.to_bytes() == saved, "batches built another filter")
  check(count_singly(filter, 0, capacity) == capacity, "a label was missed")
  check(count_in_batches(loaded, 0, capacity) == capacity, "a label was missed after loading")
  check(loaded_alarms == alarms, "the loaded filter gave other answers")
  check(filter.current_false_alarm_rate() <= rate, "the filter is too full for its target")

  // Chance may put the count over the target, by up to four standard deviations.
  allowed = rate * F64(queries)
  check(F64(alarms) <= allowed + 4.0 * allowed.sqrt(), "there were too many false alarms")
}

fn main() {
  var sample: Label = [0; 13]
  write_label(123_456_789, edit sample)
  check(sample[..] == "RR123456789GB".bytes, "the made-up labels are wrong")

  for rate in [0.01, 0.0001, 0.000001] { run(rate) }
}
