// Chooses the smallest filter that keeps to a false alarm rate.
//
// The textbook formula spreads labels evenly, and here they aren't: a block's *load*, the number of
// labels in it, is binomial. Crowded blocks raise more alarms than empty ones save, so the formula
// misses a target of 1% by a sixth, and one in a million by a factor of twenty. This module works
// out a block's rate at each load, and weighs those by how likely each load is.

import ./block { Probes }

// 2^41 blocks would fill all the memory that a process can address.
pub const max_blocks = 1 << 41

pub type BlockCount = Int where 1 <= it <= max_blocks
pub data Shape { blocks: BlockCount, probes: Probes }

// A filter's real rate depends on which labels it gets, most of all if it's small. The target has
// to be this many standard deviations above the mean, so that few filters are over it.
const safety_margin = 3.0

// Returns the shape with the fewest blocks, and then the fewest probes, that meets the target.
// Returns none if no filter can.
pub fn smallest_shape(capacity: Size, target: F64) -> Shape? {
  require 0.0 < target < 1.0

  // A label that has the same hash as an added one is a false alarm, however large the filter is.
  budget = target - F64(capacity).ldexp(-64)
  if budget <= 0.0 { return none }

  var best: Shape? = none
  for probes in 1..=block.max_probes {
    if fewest_blocks(capacity, budget, probes) is some(blocks) {
      if best is not some(shape) or blocks < shape.blocks { best = Shape { blocks, probes } }
    }

    // By now half-full blocks would meet the target, and more probes would only fill them sooner.
    if F64(1).ldexp(-probes) <= budget { break }
  }

  best
}

// Finds the fewest blocks that meet the target with this many probes, by a binary search.
fn fewest_blocks(capacity: Size, target: F64, probes: Probes) -> BlockCount? {
  var low: BlockCount = try textbook_blocks(capacity, target, probes), high: BlockCount = max_blocks
  rates = BlockRates.new(probes, highest_load(capacity, low))
  proof more_blocks_less_load(capacity, low, high)
  if rates.unlucky_rate(capacity, high) > target { return none }

  while low < high {
    // The rates cover every size that's left to try.
    invariant highest_load(capacity, low) < rates.means.size

    middle = (low + high) / 2
    proof more_blocks_less_load(capacity, low, middle)
    proof more_blocks_less_load(capacity, low, middle + 1)
    if rates.unlucky_rate(capacity, middle) <= target { high = middle } else { low = middle + 1 }
  }

  high
}

// Returns the size that would do if all blocks filled evenly, which is a lower bound.
fn textbook_blocks(capacity: Size, target: F64, probes: Probes) -> BlockCount? {
  // This is the share of bits that may stay clear, worked out so that it never rounds to 0 or 1.
  log_fill = target.ln() / F64(probes)
  log_clear = if log_fill < -1.0 { (-log_fill.exp()).log1p() } else { (-log_fill.expm1()).ln() }
  blocks = F64(capacity) * F64(probes) / -log_clear / F64(block.bits)
  max(blocks.floor(), 1.0).to_int(1, max_blocks)
}

// Returns a load that a block passes with a chance below 10^-26, by Bernstein's inequality.
fn highest_load(capacity: Size, blocks: BlockCount) -> Size {
  mean = capacity.ceil_div(blocks)
  min(capacity, mean + 12 * (mean.isqrt() + 1) + 40)
}

// So the rates that are worked out for the fewest blocks cover the whole search.
proof fn more_blocks_less_load(capacity: Size, fewer: BlockCount, more: BlockCount) {
  require fewer <= more
  claim highest_load(capacity, more) <= highest_load(capacity, fewer)

  prove capacity.ceil_div(more) <= capacity.ceil_div(fewer)
  prove capacity.ceil_div(more).isqrt() <= capacity.ceil_div(fewer).isqrt()
}

// The mean of one block's false alarm rate, and the mean of its square, at each load.
type BlockRates { means: List<F64>, squares: List<F64> }
  claim @means.size == @squares.size

fn BlockRates.new(probes: Probes, max_load: Size) -> BlockRates {
  claim result.means.size == max_load + 1

  // The square of a block's rate is the chance that it passes two queries.
  BlockRates {
    means: pass_chances(probes, probes, max_load),
    squares: pass_chances(2 * probes, probes, max_load),
  }
}

// Returns the mean rate of a full filter, plus the safety margin.
fn BlockRates.unlucky_rate(self, capacity: Size, blocks: BlockCount) -> F64 {
  require highest_load(capacity, blocks) < @means.size

  var mean = 0.0, square = 0.0
  for load, chance in load_chances(capacity, blocks) {
    mean += chance * @means[load]
    square += chance * @squares[load]
  }

  // This treats the blocks as independent, which errs on the safe side, since a label that crowds
  // one spares the others. Rounding can leave a variance of zero just below it.
  variance = max(square - mean * mean, 0.0) / F64(blocks)
  mean + safety_margin * variance.sqrt()
}

// Returns the chance of each load, up to the highest that matters.
fn load_chances(capacity: Size, blocks: BlockCount) -> List<F64> {
  claim result.size == highest_load(capacity, blocks) + 1

  if blocks == 1 {
    return List.filled_by(capacity + 1, load => F64(Int(load == capacity)))
  }

  // The chance of an empty block can be too small for a float, so this steps through logarithms.
  var chances = List<F64>(), log_chance = F64(capacity) * (-1.0 / F64(blocks)).log1p()
  for load in 0..=highest_load(capacity, blocks) {
    chances.push(log_chance.exp())
    log_chance += (F64(capacity - load) / F64(load + 1) / F64(blocks - 1)).ln()
  }

  chances
}

// Returns, for each load, the chance that `tests` random probes all find their bits set.
fn pass_chances(tests: Size, probes: Probes, max_load: Size) -> List<F64> {
  claim result.size == max_load + 1

  // clear[n] is the chance that exactly n different bits that are tested are still clear. Its last
  // item is always zero.
  var clear = List.filled(tests + 2, 0.0)
  clear[0] = 1.0

  // In an empty block, each test either repeats an earlier one's bit, or adds another.
  for _ in 0..tests {
    for n in reverse 1..=tests {
      clear[n] = clear[n] * share(n) + clear[n - 1] * (1.0 - share(n - 1))
    }

    clear[0] = 0.0
  }

  // Each probe of an added label then either misses the clear ones, or sets one.
  var chances: List<F64> = [clear[0]]
  for _ in 0..max_load {
    for _ in 0..probes {
      for n in 0..=tests {
        clear[n] = clear[n] * (1.0 - share(n)) + clear[n + 1] * share(n + 1)
      }
    }

    chances.push(clear[0])
  }

  chances
}

// Returns the chance that a probe picks one of `count` given bits.
fn share(count: Int) -> F64 { F64(count) / F64(block.bits) }
