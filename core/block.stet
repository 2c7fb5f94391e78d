// One block of the filter: 512 bits, which fill a cache line.
//
// A hash makes a number of *probes*, each of which picks any one of the block's bits. Two probes
// may pick the same bit. Saved filters depend on which bits those are.

import splitmix

must not panic

pub const bits = 512
pub const bytes = bits / 8
pub const words = bits / 32

// More probes than this would only overfill a block, at any rate that a 64-bit hash can reach.
pub const max_probes = 32

pub type Block = [u32; words]
pub type Position = u32 where it < bits
pub type Probes = Int where 1 <= it <= max_probes

pub const empty: Block = [0; words]

// This many probes are made at once, one in each lane of a vector. They're called a *round*.
const lanes = 8
const max_rounds = max_probes / lanes

const low_multipliers = odd_numbers(1)
const high_multipliers = odd_numbers(2)

fn odd_numbers(seed: u64) -> [u32; max_probes] {
  var state = seed, numbers = [u32(0); max_probes]
  for i in 0..max_probes { numbers[i] = u32.wrap(splitmix.next(edit state)) | 1 }
  numbers
}

// Returns the bit that a probe picks. Both halves of the hash count, since with only one, labels
// would too often share all their bits for a filter to reach a rate of one in a billion.
inline fn position(hash: u64, probe: Int) -> u32 {
  require 0 <= probe < max_probes

  low = u32.wrap(hash) *% low_multipliers[probe]
  high = u32.wrap(hash >> 32) *% high_multipliers[probe]
  (low +% high) >> 23
}

// The low and the high multiplier of each of a round's probes, in turn.
type Multipliers = [u32; 2 * lanes]
type Round = Int where 0 <= it < max_rounds

// A number of probes, with their multipliers laid out for vector code.
pub type Prober { pub readonly probes: Probes, rounds: [Multipliers; max_rounds] }
  claim every slot in 0..max_probes {
    @rounds[slot / lanes][2 * (slot % lanes)] == low_multipliers[probe_in(slot, @probes)]
      and @rounds[slot / lanes][2 * (slot % lanes) + 1] == high_multipliers[probe_in(slot, @probes)]
  }

// The lanes that are left over repeat the first probe, so they change no answer and need no mask.
fn probe_in(slot: Int, probes: Probes) -> Int {
  if slot < probes { slot } else { 0 }
}

pub fn Prober.new(probes: Probes) -> Prober {
  var rounds = [[u32(0); 2 * lanes]; max_rounds]
  for slot in 0..max_probes {
    rounds[slot / lanes][2 * (slot % lanes)] = low_multipliers[probe_in(slot, probes)]
    rounds[slot / lanes][2 * (slot % lanes) + 1] = high_multipliers[probe_in(slot, probes)]
  }

  Prober { probes, rounds }
}

pub spec fn is_set(block: Block, at: u32) -> Bool {
  at < bits and (block[Int(at >> 5)] >> Int(at & 31)) & 1 == 1
}

// Whether this is one of the hash's bits.
pub spec fn picks(hash: u64, probes: Int, at: u32) -> Bool {
  any probe in 0..max_probes { probe < probes and position(hash, probe) == at }
}

// Whether all of the hash's bits are set.
pub spec fn holds(block: Block, hash: u64, probes: Int) -> Bool {
  every probe in 0..max_probes {
    if probe < probes { is_set(block, position(hash, probe)) }
  }
}

// Says the same as `holds` a bit at a time, which is how a table with a backlog is described.
pub proof fn holds_by_bits(block: Block, hash: u64, probes: Int) {
  claim holds(block, hash, probes) == every at: u32 {
    if picks(hash, probes, at) { is_set(block, at) }
  }
}

// A block is nothing but its bits.
pub proof fn equal_if_same_bits(first: Block, second: Block) {
  require every at: u32 { is_set(first, at) == is_set(second, at) }
  claim first == second

  prove every i in 0..words { first[i] == second[i] } by {
    prove every bit in 0..32 { (first[i] >> bit) & 1 == (second[i] >> bit) & 1 }
  }
}

// Sets each of the hash's bits. They're gathered in a vector first, so that only one instruction
// has to wait for the block.
pub inline fn add(edit block: Block, hash: u64, prober: Prober) {
  claim every at: u32 {
    is_set(block, at) == (is_set(old block, at) or picks(hash, prober.probes, at))
  }

  var gathered = empty
  for round in 0..prober.round_count() {
    invariant every at: u32 {
      is_set(gathered, at) == picks(hash, min(lanes * round, prober.probes), at)
    }

    sums = eight_sums(hash, prober, round)
    var positions = [u32(0); lanes]
    for i in 0..lanes { positions[i] = sums[i] >> 23 }
    for pair in 0..lanes / 2 {
      invariant every at: u32 {
        is_set(gathered, at) == picks(hash, min(lanes * round + 2 * pair, prober.probes), at)
      }

      slot = lanes * round + 2 * pair
      set(edit gathered, positions[2 * pair])
      proof one_more_slot(hash, prober.probes, slot, positions[2 * pair])
      set(edit gathered, positions[2 * pair + 1])
      proof one_more_slot(hash, prober.probes, slot + 1, positions[2 * pair + 1])
      if prober.probes <= slot + 2 { break }
    }
  }

  set_all(edit block, gathered)
}

proof fn one_more_slot(hash: u64, probes: Probes, slot: Int, next: u32) {
  require 0 <= slot < max_probes, next == position(hash, probe_in(slot, probes))
  claim next < bits
  claim every at: u32 {
    picks(hash, min(slot + 1, probes), at) == (at == next or picks(hash, min(slot, probes), at))
  }
}

inline fn Prober.round_count(self) -> Int { (@probes + lanes - 1) / lanes }

// Each word works out whether the bit is its own.
pub inline fn set(edit block: Block, at: u32) {
  claim every other: u32 {
    is_set(block, other) == ((other == at and at < bits) or is_set(old block, other))
  }

  for i in 0..words {
    offset = at -% u32(32 * i)
    block[i] |= if offset < 32 { u32(1) << Int(offset) } else { 0 }
  }
}

pub inline fn set_all(edit block: Block, more: Block) {
  claim every at: u32 {
    is_set(block, at) == (is_set(old block, at) or is_set(more, at))
  }

  for i in 0..words { block[i] |= more[i] }
}

// In a `simd fn`, this is vector code.
pub inline fn has(block: Block, hash: u64, prober: Prober) -> Bool {
  claim result == holds(block, hash, prober.probes)

  // Most filters make no more than eight probes, and in the rest few labels get past those.
  if not has_eight(block, hash, prober, 0) { return false }
  for round in 1..prober.round_count() {
    // Every probe of the earlier rounds has passed.
    invariant holds(block, hash, min(lanes * round, prober.probes))

    if not has_eight(block, hash, prober, round) { return false }
    proof one_more_round(block, hash, prober.probes, round)
  }

  true
}

proof fn one_more_round(block: Block, hash: u64, probes: Probes, round: Round) {
  require holds(block, hash, min(lanes * round, probes))
  require every i in 0..lanes {
    is_set(block, position(hash, probe_in(lanes * round + i, probes)))
  }

  claim holds(block, hash, min(lanes * round + lanes, probes))

  prove every probe in lanes * round..min(lanes * round + lanes, probes) {
    is_set(block, position(hash, probe))
  } by {
    i = probe - lanes * round
    prove is_set(block, position(hash, probe_in(lanes * round + i, probes)))
  }
}

// Whether `has_in_one_round` will do.
pub inline fn Prober.has_one_round(self) -> Bool { @probes <= lanes }

// Does what `has` does, without a branch.
pub inline fn has_in_one_round(block: Block, hash: u64, prober: Prober) -> Bool {
  proved require prober.has_one_round()
  claim result == holds(block, hash, prober.probes)

  has_eight(block, hash, prober, 0)
}

inline fn has_eight(block: Block, hash: u64, prober: Prober, round: Round) -> Bool {
  claim result == every i in 0..lanes {
    is_set(block, position(hash, probe_in(lanes * round + i, prober.probes)))
  }

  are_set(block, eight_sums(hash, prober, round))
}

inline fn are_set(block: Block, sums: [u32; lanes]) -> Bool {
  claim result == every i in 0..lanes { is_set(block, sums[i] >> 23) }

  // A local copy of the block is read by a shuffle, and not one lane at a time.
  var row = empty, picked = [u32(0); lanes], is_missing = false
  for i in 0..words { row[i] = block[i] }
  for i in 0..lanes { picked[i] = row[Int(sums[i] >> 28)] }
  for i in 0..lanes {
    invariant is_missing != every done in 0..i { is_set(block, sums[done] >> 23) }

    is_clear = picked[i] & u32(1).rotate_left(Int(sums[i] >> 23)) == 0
    prove picked[i] == block[Int((sums[i] >> 23) >> 5)]
    is_missing = is_missing | is_clear
  }

  not is_missing
}

// Returns a number for each of a round's probes, whose top nine bits are its position. All sixteen
// products come from one vector multiplication.
inline fn eight_sums(hash: u64, prober: Prober, round: Round) -> [u32; lanes] {
  claim every i in 0..lanes {
    result[i] >> 23 == position(hash, probe_in(lanes * round + i, prober.probes))
  }

  var copies = [u64(0); lanes], halves = [u32(0); 2 * lanes], products = [u32(0); 2 * lanes]
  for i in 0..lanes { copies[i] = hash }
  for i in 0..2 * lanes { halves[i] = u32.wrap(copies[i / 2] >> (32 * (i % 2))) }
  for i in 0..2 * lanes { products[i] = halves[i] *% prober.rounds[round][i] }

  var sums = [u32(0); lanes]
  for i in 0..lanes { sums[i] = products[2 * i] +% products[2 * i + 1] }
  sums
}

pub inline fn count_ones(block: Block) -> Size {
  var ones = 0
  for word in block { ones += word.count_ones() }
  ones
}

// Returns the chance that a random hash finds all of its bits set.
pub fn match_rate(block: Block, probes: Probes) -> F64 {
  (F64(count_ones(block)) / F64(bits)).powi(probes)
}

// Returns the bits that the first block has and the second lacks.
pub inline fn without(block: Block, other: Block) -> Block {
  claim every at: u32 {
    is_set(result, at) == (is_set(block, at) and not is_set(other, at))
  }

  var left = empty
  for i in 0..words { left[i] = block[i] & ~other[i] }
  left
}

// Clears the lowest bit that's set, and returns its position.
pub fn take_lowest(edit block: Block) -> Position? {
  claim if result is some(taken) { is_set(old block, taken) } else { old block == empty }
  claim every at: u32 {
    is_set(block, at) == (is_set(old block, at) and result != at)
  }

  for i in 0..words {
    if block[i] != 0 {
      bit = block[i].trailing_zeros()
      block[i] &= ~(u32(1) << bit)
      return u32(32 * i + bit)
    }
  }

  none
}
