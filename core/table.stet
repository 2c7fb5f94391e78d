// A filter's blocks, and the latest labels that are still on their way to them.
//
// In a large table, setting a label's bits means a long wait for its block. So a single add only
// asks for the block, and sets the bits of an earlier label, whose block has arrived by now. While
// any labels are waiting, all reading goes through `block_at`, which counts them too.

import ./block { Block, Prober, Probes }
import ./room
import ./sizing

pub type Table { blocks: List<Block>, prober: Prober, backlog: Backlog? }
  where 1 <= blocks.size <= sizing.max_blocks
  // A waiting hash is kept with the index of its own block, so that index is inside the table.
  claim if @backlog is some(backlog) {
    every slot in 0..backlog_size {
      backlog.indexes[slot] == scale(backlog.hashes[slot], @blocks.size)
    }
  }

// This many adds take about as long as a block does to come from memory.
const backlog_size = 16

// A table of under 256 KiB stays in the cache, and has no use for a backlog.
const backlog_from = (256 << 10) / block.bytes

type Slot = Int where 0 <= it < backlog_size

// A ring of hashes, each with the index of its block. It's always full, and starts with one hash in
// every slot, since it does no harm to set a bit twice.
type Backlog { hashes: [u64; backlog_size], indexes: [Size; backlog_size], oldest: Slot }

inline fn Backlog.of(hash: u64, index: Size) -> Backlog {
  Backlog { hashes: [hash; backlog_size], indexes: [index; backlog_size], oldest: 0 }
}

// Puts a hash and its index in place of the oldest, and returns those.
inline fn Backlog.exchange(edit self, hash: u64, index: Size) -> (u64, Size) {
  slot = @oldest
  @oldest = (slot + 1) % backlog_size
  (replace(edit @hashes[slot], hash), replace(edit @indexes[slot], index))
}

inline fn Backlog.has_any_for(self, index: Size) -> Bool {
  claim result == any slot in 0..backlog_size { @indexes[slot] == index }

  var found = false
  for slot in 0..backlog_size { found = found | (@indexes[slot] == index) }
  found
}

pub fn Table.empty(count: sizing.BlockCount, probes: Probes) -> Table {
  claim result.block_count() == count and result.probes() == probes
  claim result.is_empty()

  // The system supplies the pages of a large list of zeros as they're first used.
  var blocks = List.filled(room.to_hold(count), block.empty)
  blocks.truncate(count)
  Table.new(blocks, probes)
}

pub fn Table.new(take blocks: List<Block>, probes: Probes) -> Table {
  require 1 <= blocks.size <= sizing.max_blocks

  Table { blocks, prober: Prober.new(probes), backlog: none }
}

pub fn Table.block_count(self) -> sizing.BlockCount { @blocks.size }

pub fn Table.probes(self) -> Probes { @prober.probes }

// Scales a hash down to one of the blocks, without a division.
inline fn Table.index_of(self, hash: u64) -> Size { scale(hash, @blocks.size) }

inline fn scale(hash: u64, count: sizing.BlockCount) -> Size {
  claim result < count

  Int(hash.mul_high(u64(count)))
}

// Whether one of the first `slots` hashes in the backlog is going to set this bit.
spec fn Backlog.will_set(self, index: Int, at: u32, probes: Probes, slots: Int) -> Bool {
  any slot in 0..min(slots, backlog_size) {
    @indexes[slot] == index and block.picks(@hashes[slot], probes, at)
  }
}

// Whether a block's bit is set, or will be by a label that's waiting.
pub spec fn Table.is_set(self, index: Int, at: u32) -> Bool {
  if not (0 <= index < @blocks.size) { return false }
  block.is_set(@blocks[index], at)
    or (@backlog is some(backlog) and backlog.will_set(index, at, @probes(), backlog_size))
}

// Whether all of the hash's bits are set.
pub spec fn Table.holds(self, hash: u64) -> Bool {
  every at: u32 {
    if block.picks(hash, @probes(), at) { @is_set(@index_of(hash), at) }
  }
}

// Whether no bit is set.
pub spec fn Table.is_empty(self) -> Bool {
  every index in 0..@blocks.size {
    every at: u32 { not @is_set(index, at) }
  }
}

// An empty table holds no hash, since each needs at least one bit.
pub proof fn empty_holds_nothing(table: Table) {
  require table.is_empty()
  claim every hash: u64 { not table.holds(hash) } by {
    block.holds_by_bits(block.empty, hash, table.probes())
  }
}

// Whether this is one of the hash's own bits. Those are all in one block.
pub spec fn Table.picks(self, hash: u64, index: Int, at: u32) -> Bool {
  index == @index_of(hash) and block.picks(hash, @probes(), at)
}

// Whether each hash has the same bits in both tables.
pub spec fn Table.has_shape_of(self, other: Table) -> Bool {
  @blocks.size == other.blocks.size and @probes() == other.probes()
}

// Whether the tables have the same bits, whichever of those are still in a backlog.
pub spec fn Table.is_same_as(self, other: Table) -> Bool {
  @has_shape_of(other) and every index in 0..@blocks.size {
    every at: u32 { @is_set(index, at) == other.is_set(index, at) }
  }
}

// So whatever reads a table through `block_at` can't tell it from one that's the same.
pub proof fn same_blocks(first: Table, second: Table) {
  require first.is_same_as(second)
  claim every index in 0..first.block_count() {
    first.block_at(index) == second.block_at(index)
  } by {
    block.equal_if_same_bits(first.block_at(index), second.block_at(index))
  }
}

// Whether the table has the bits that `before` has, and the hash's own, and no others.
pub spec fn Table.is_with(self, before: Table, hash: u64) -> Bool {
  @has_shape_of(before) and every index in 0..@blocks.size {
    every at: u32 {
      @is_set(index, at) == (before.is_set(index, at) or before.picks(hash, index, at))
    }
  }
}

// Returns a block as it will be when the labels that wait for it have been added.
pub inline fn Table.block_at(self, index: Size) -> Block {
  require index < @blocks.size
  claim every at: u32 { block.is_set(result, at) == @is_set(index, at) }
  claim if @is_settled() { result == @blocks[index] }

  var found = @blocks[index]
  if @backlog is some(backlog) and backlog.has_any_for(index) {
    for slot in 0..backlog_size {
      invariant every at: u32 {
        block.is_set(found, at)
          == (block.is_set(@blocks[index], at) or backlog.will_set(index, at, @probes(), slot))
      }

      if backlog.indexes[slot] == index { block.add(edit found, backlog.hashes[slot], @prober) }
    }
  }

  found
}

pub inline fn Table.has(self, hash: u64) -> Bool {
  claim result == @holds(hash)

  found = @block_at(@index_of(hash))
  proof block.holds_by_bits(found, hash, @probes())
  block.has(found, hash, @prober)
}

// Whether no label is waiting, as in a table that was loaded.
pub inline fn Table.is_settled(self) -> Bool { @backlog is none }

pub inline fn Table.has_when_settled(self, hash: u64) -> Bool {
  proved require @is_settled()
  claim result == @holds(hash)

  proof block.holds_by_bits(@blocks[@index_of(hash)], hash, @probes())
  block.has(@blocks[@index_of(hash)], hash, @prober)
}

// Whether a query needs no branch: no label is waiting, and one round makes all of the probes.
pub inline fn Table.is_branch_free(self) -> Bool { @is_settled() and @prober.has_one_round() }

pub inline fn Table.has_branch_free(self, hash: u64) -> Bool {
  proved require @is_branch_free()
  claim result == @holds(hash)

  proof block.holds_by_bits(@blocks[@index_of(hash)], hash, @probes())
  block.has_in_one_round(@blocks[@index_of(hash)], hash, @prober)
}

// Adds a hash without waiting for its block.
pub inline fn Table.add(edit self, hash: u64) {
  claim @holds(hash) and @is_with(old self, hash)

  index = @index_of(hash)
  @blocks.prefetch(index)

  var due = (hash, index)
  if edit @backlog is some(backlog) {
    due = backlog.exchange(hash, index)
  } else if @blocks.size >= backlog_from {
    @backlog = Backlog.of(hash, index)
  }

  block.add(edit @blocks[due.1], due.0, @prober)
}

// Adds a hash whose block has been fetched already.
pub inline fn Table.add_fetched(edit self, hash: u64) {
  claim @holds(hash) and @is_with(old self, hash)

  index = @index_of(hash)
  block.add(edit @blocks[index], hash, @prober)
}

// Asks for a hash's block to be brought into the cache.
pub inline fn Table.fetch(self, hash: u64) { @blocks.prefetch(@index_of(hash)) }

// Whether the tables have the same size and the same number of probes.
pub fn Table.matches(self, other: Table) -> Bool {
  @blocks.size == other.blocks.size and @probes() == other.probes()
}

// Sets more of a block's bits. The backlog can stay, since it only ever sets bits too.
pub inline fn Table.set_bits(edit self, index: Size, more: Block) {
  require index < @blocks.size
  claim @has_shape_of(old self) and every other in 0..@blocks.size {
    every at: u32 {
      @is_set(other, at)
        == ((old self).is_set(other, at) or (other == index and block.is_set(more, at)))
    }
  }

  block.set_all(edit @blocks[index], more)
}

// Whether the table has the bits that either of these has, and no others.
pub spec fn Table.is_union_of(self, first: Table, second: Table) -> Bool {
  @has_shape_of(first) and @has_shape_of(second) and every index in 0..@blocks.size {
    every at: u32 {
      @is_set(index, at) == (first.is_set(index, at) or second.is_set(index, at))
    }
  }
}

// Sets each bit that the other table has, or has waiting.
pub simd fn Table.merge(edit self, other: Table) {
  require @matches(other)
  claim @is_union_of(old self, other)

  for index in 0..other.block_count() {
    invariant @has_shape_of(other) and every i in 0..@blocks.size {
      every at: u32 {
        @is_set(i, at) == ((old self).is_set(i, at) or (i < index and other.is_set(i, at)))
      }
    }

    @set_bits(index, other.block_at(index))
  }
}

// Whether the table has every bit that the other has.
pub spec fn Table.has_all_of(self, other: Table) -> Bool {
  every index in 0..other.blocks.size {
    every at: u32 {
      if other.is_set(index, at) { @is_set(index, at) }
    }
  }
}

// Whether the table has every bit that the other has.
pub simd fn Table.covers(self, other: Table) -> Bool {
  require @matches(other)
  claim result == @has_all_of(other)

  for index in 0..@block_count() {
    lacking = block.without(other.block_at(index), @block_at(index))
    prove if every at: u32 { not block.is_set(lacking, at) } { lacking == block.empty } by {
      block.equal_if_same_bits(lacking, block.empty)
    }

    if lacking != block.empty { return false }
  }

  true
}

// Whether the bit is set in one of the blocks before `end` that halving folds into this index.
spec fn Table.folds(self, index: Int, at: u32, end: Int) -> Bool {
  (2 * index < end and @is_set(2 * index, at))
    or (2 * index + 1 < end and @is_set(2 * index + 1, at))
    or (@blocks.size % 2 == 1 and 2 * index - 1 < end and @is_set(2 * index - 1, at))
}

// Whether the table has the other's probes and half of its blocks, rounded up, with the bits that
// are folded into those and no others.
pub spec fn Table.is_half_of(self, whole: Table) -> Bool {
  @blocks.size == (whole.blocks.size + 1) / 2
    and @probes() == whole.probes()
    and every index in 0..@blocks.size {
      every at: u32 {
        @is_set(index, at) == whole.folds(index, at, whole.blocks.size)
      }
    }
}

// A hash's new block is always one that its old block is folded into.
proof fn lands_in_fold(hash: u64, count: sizing.BlockCount) {
  spec index = scale(hash, count)
  spec landed = scale(hash, (count + 1) / 2)
  claim landed == index / 2 or (count % 2 == 1 and index % 2 == 1 and landed == index / 2 + 1)
}

// Returns a table with half as many blocks, rounded up, that holds every hash that this one does.
//
// `scale` gives each block an equal share of the hashes. With an even count, a pair's shares make
// up just one of the new ones. With an odd count, the new shares are a little narrower than a pair,
// so the second block of each pair lies across two of them, and both need its bits.
pub simd fn Table.halved(self) -> Table {
  claim result.is_half_of(self)
  claim every hash: u64 {
    if @holds(hash) { result.holds(hash) }
  } by {
    lands_in_fold(hash, @block_count())
  }

  count = @block_count()
  var half = Table.empty((count + 1) / 2, @probes())
  for index in 0..count {
    invariant every i in 0..half.block_count() {
      every at: u32 { half.is_set(i, at) == @folds(i, at, index) }
    }

    found = @block_at(index)
    half.set_bits(index / 2, found)
    if count % 2 == 1 and index % 2 == 1 { half.set_bits(index / 2 + 1, found) }
  }

  half
}
