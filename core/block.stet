// One block of the filter: 512 bits, which fill a cache line.
//
// A hash makes a number of *probes*, each of which picks any one of the block's bits. Two probes
// may pick the same bit. Saved filters depend on which bits those are.

import splitmix

must not panic

pub const bits = 512
pub const bytes = bits / 8
pub const words = bits / 32

// More probes than this would only overfill a block, at any rate that a 64-bit hash can reach.
pub const max_probes = 32

pub type Block = [u32; words]
pub type Probes = Int where 1 <= it <= max_probes

pub const empty: Block = [0; words]

// A query makes this many probes at once, one in each lane of a 32-byte vector.
const lanes = 8

const low_multipliers = odd_numbers(1)
const high_multipliers = odd_numbers(2)

fn odd_numbers(seed: u64) -> [u32; max_probes] {
  var state = seed, numbers = [u32(0); max_probes]
  for i in 0..max_probes { numbers[i] = u32.wrap(splitmix.next(edit state)) | 1 }
  numbers
}

// Returns the bit that a probe picks. Both halves of the hash count, since with only one, labels
// would too often share all their bits for a filter to reach a rate of one in a billion.
inline fn position(hash: u64, probe: Int) -> u32 {
  require 0 <= probe < max_probes

  low = u32.wrap(hash) *% low_multipliers[probe]
  high = u32.wrap(hash >> 32) *% high_multipliers[probe]
  (low +% high) >> 23
}

spec fn is_set(block: Block, at: u32) -> Bool {
  at < bits and (block[Int(at >> 5)] >> Int(at & 31)) & 1 == 1
}

// Whether all of the hash's bits are set.
pub spec fn holds(block: Block, hash: u64, probes: Int) -> Bool {
  every probe in 0..max_probes {
    if probe < probes { is_set(block, position(hash, probe)) }
  }
}

// Sets each of the hash's bits.
pub inline fn add(edit block: Block, hash: u64, probes: Probes) {
  claim holds(block, hash, probes)
  claim every other: u64 {
    if holds(old block, other, probes) { holds(block, other, probes) }
  }

  for probe in 0..probes {
    invariant holds(block, hash, probe)

    // No bit is ever cleared, which is why earlier labels are still found.
    invariant every at: u32 {
      if is_set(old block, at) { is_set(block, at) }
    }

    set(edit block, position(hash, probe))
  }
}

inline fn set(edit block: Block, at: u32) {
  require at < bits
  claim every other: u32 {
    is_set(block, other) == (other == at or is_set(old block, other))
  }

  block[Int(at >> 5)] |= u32(1) << Int(at & 31)
}

// In a `simd fn`, this is vector code.
pub inline fn has(block: Block, hash: u64, probes: Probes) -> Bool {
  claim result == holds(block, hash, probes)

  // Most filters make no more than eight probes, and in the rest few labels get past those.
  if not has_eight(block, hash, 0, probes) { return false }
  for first in lanes..probes by lanes {
    invariant holds(block, hash, min(first, probes))

    if not has_eight(block, hash, first, probes) { return false }
  }

  true
}

// Makes the eight probes that start at `first`, and ignores any that are past the last.
inline fn has_eight(block: Block, hash: u64, first: Int, probes: Probes) -> Bool {
  require 0 <= first <= max_probes - lanes
  claim result == every probe in first..first + lanes {
    if probe < probes { is_set(block, position(hash, probe)) }
  }

  // A shuffle can only choose among eight words, so each probe reads both halves of the block and
  // keeps one. Indexing the whole block instead would make the compiler load one lane at a time.
  var front = [u32(0); lanes], back = [u32(0); lanes], at = [u32(0); lanes]
  var from_front = [u32(0); lanes], from_back = [u32(0); lanes]
  for i in 0..lanes { front[i] = block[i] }
  for i in 0..lanes { back[i] = block[lanes + i] }
  for i in 0..lanes {
    invariant every done in 0..i { at[done] == position(hash, first + done) }

    at[i] = position(hash, first + i)
  }

  for i in 0..lanes { from_front[i] = front[Int((at[i] >> 5) & 7)] }
  for i in 0..lanes { from_back[i] = back[Int((at[i] >> 5) & 7)] }

  var missing = u32(0)
  for i in 0..lanes {
    invariant (missing == 0) == every done in 0..i {
      if first + done < probes { is_set(block, at[done]) }
    }

    word = if at[i] < bits / 2 { from_front[i] } else { from_back[i] }
    prove word == block[Int(at[i] >> 5)]
    is_clear = (~word >> Int(at[i] & 31)) & 1
    missing |= if u32(first + i) < u32(probes) { is_clear } else { 0 }
  }

  missing == 0
}

// Returns the chance that a random hash finds all of its bits set.
pub fn match_rate(block: Block, probes: Probes) -> F64 {
  var ones = 0
  for word in block { ones += word.count_ones() }
  (F64(ones) / F64(bits)).powi(probes)
}
