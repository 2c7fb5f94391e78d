// A blocked Bloom filter: a compact set of labels that can say "certainly not" or "possibly".
//
//     var redirected = bloom.Filter.new(capacity: 1_000_000, false_alarm_rate: 0.01)
//     redirected.add("RR123456785GB")
//     if redirected.might_contain(label) { ask_the_register(label) }
//
// A label is any text or bytes. Its hash picks one block the size of a cache line, and all of its
// bits are set or tested there.

pub module

import ./core/block { Block, Prober }
import ./core/hash
import ./core/saved
import ./core/sizing { Shape }

// How many bits each label sets, from 1 to 32.
pub type Probes = block.Probes

// Why a saved filter was refused.
pub type LoadError = saved.LoadError

// Why no filter could be planned.
pub type PlanError = bad_rate | out_of_reach

PlanError is Shown {
  fn text(self) -> Text {
    match self {
      :bad_rate => "a false alarm rate has to be above 0 and below 1"
      :out_of_reach => "no filter can hold that many labels at so low a false alarm rate"
    }
  }
}

pub type Filter { blocks: List<Block>, pub readonly probes: Probes, prober: Prober }
  where 1 <= blocks.size <= sizing.max_blocks, prober.probes == probes

fn Filter.of(take blocks: List<Block>, probes: Probes) -> Filter {
  require 1 <= blocks.size <= sizing.max_blocks

  Filter { blocks, probes, prober: Prober.new(probes) }
}

// Whether the filter reports a label as possibly present.
pub spec fn Filter.reports(self, label: Fingerprint) -> Bool {
  block.holds(@blocks[block_index(label.hashed, @blocks.size)], label.hashed, @probes)
}

// Makes an empty filter that keeps to a false alarm rate, such as 0.01 for 1%, until it holds
// `capacity` different labels. It takes all of its memory now.
pub fn Filter.new(capacity: Size, false_alarm_rate: F64) -> Filter fails PlanError {
  shape = plan(capacity, false_alarm_rate)
  Filter.of(List.filled(shape.blocks, block.empty), shape.probes)
}

// Returns the memory that `Filter.new` would take, so that a caller can check it first.
pub fn bytes_needed(capacity: Size, false_alarm_rate: F64) -> Size fails PlanError {
  plan(capacity, false_alarm_rate).blocks * block.bytes
}

fn plan(capacity: Size, false_alarm_rate: F64) -> Shape fails PlanError {
  if not (0.0 < false_alarm_rate < 1.0) { fail :bad_rate }
  sizing.smallest_shape(capacity, false_alarm_rate) else fail :out_of_reach
}

// Adds a label. Past the filter's capacity this still works, but false alarms grow more common.
pub simd fn Filter.add(edit self, label: [u8]) {
  tested claim @reports(Fingerprint.of(label))
  claim every other: Fingerprint {
    if (old self).reports(other) { @reports(other) }
  }

  claim never allocates

  hashed = hash.of_by_size(label)
  block.add(edit @blocks[block_index(hashed, @blocks.size)], hashed, @prober)
}

// Returns false only if the label was never added.
pub simd fn Filter.might_contain(self, label: [u8]) -> Bool {
  tested claim result == @reports(Fingerprint.of(label))
  claim never allocates

  hashed = hash.of_by_size(label)
  block.has(@blocks[block_index(hashed, @blocks.size)], hashed, @prober)
}

// A label's hash, for the calls that take many labels at once. It suits any filter.
pub type Fingerprint { hashed: u64 }

pub inline fn Fingerprint.of(label: [u8]) -> Fingerprint { Fingerprint { hashed: hash.of(label) } }

// A large filter's time goes on waiting for memory, so a batch fetches this many blocks ahead.
const lookahead = 48

// Adds each label, as `add` would, but faster.
pub simd fn Filter.add_each(edit self, labels: [Fingerprint]) {
  tested claim every label in labels { @reports(label) }
  claim every other: Fingerprint {
    if (old self).reports(other) { @reports(other) }
  }

  claim never allocates

  for i in 0..min(lookahead, labels.size) { prefetch(@blocks, labels[i]) }
  for i, label in labels {
    if i + lookahead < labels.size { prefetch(@blocks, labels[i + lookahead]) }
    block.add(edit @blocks[block_index(label.hashed, @blocks.size)], label.hashed, @prober)
  }
}

// Sets each answer to what `might_contain` would return for that label, but faster. A batch of a
// few hundred is enough.
pub simd fn Filter.might_contain_each(self, labels: [Fingerprint], edit answers: [Bool]) {
  require answers.size == labels.size
  tested claim every i, label in labels { answers[i] == @reports(label) }
  claim never allocates

  for i in 0..min(lookahead, labels.size) { prefetch(@blocks, labels[i]) }
  for i, label in labels {
    if i + lookahead < labels.size { prefetch(@blocks, labels[i + lookahead]) }
    answers[i] = block.has(@blocks[block_index(label.hashed, @blocks.size)], label.hashed, @prober)
  }
}

inline fn prefetch(blocks: [Block], label: Fingerprint) {
  blocks.prefetch(block_index(label.hashed, blocks.size))
}

// Scales a hash down to one of `count` blocks, without a division.
inline fn block_index(hashed: u64, count: Size) -> Size { Int(hashed.mul_high(u64(count))) }

// Returns the memory that the filter's bits take.
pub fn Filter.size_in_bytes(self) -> Size { @blocks.size * block.bytes }

// Returns the chance that a label that was never added is reported as possibly present, going by
// the bits that are set now. It reads the whole filter. Use it to tell when one is overfull.
pub fn Filter.current_false_alarm_rate(self) -> F64 {
  var total = 0.0
  for one in @blocks { total += block.match_rate(one, @probes) }
  total / F64(@blocks.size)
}

pub spec fn Filter.is_saved_as(self, input: [u8]) -> Bool { saved.stores(input, @blocks, @probes) }

// Two filters that have the same saved form are the same.
pub proof fn same_if_saved_alike(first: Filter, second: Filter, input: [u8]) {
  require first.is_saved_as(input), second.is_saved_as(input)
  claim identical(first, second)

  saved.is_unambiguous(input, first.blocks, second.blocks, first.probes)
}

// Returns the filter's saved form, which is the same on every machine.
pub fn Filter.to_bytes(self) -> List<u8> {
  claim @is_saved_as(result)

  saved.encode(@blocks, @probes)
}

// Loads what `to_bytes` returned. A checksum catches accidental damage, but not deliberate edits.
pub fn Filter.from_bytes(input: [u8]) -> Filter fails LoadError {
  claim never panics
  claim succeeds == saved.is_intact(input)
  claim if succeeds { result.is_saved_as(input) }

  (blocks, probes) = saved.decode(input)
  Filter.of(blocks, probes)
}
