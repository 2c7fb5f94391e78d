// A filter's blocks, and the latest labels that are still on their way to them.

part table/backlog, table/halving, table/merging, table/proofs, table/queries

import ./block { Block, Prober, Probes }
import ./room
import ./sizing

pub type Table { blocks: List<Block>, prober: Prober, backlog: Backlog? }
  where 1 <= blocks.size <= sizing.max_blocks
  // A waiting hash is kept with the index of its own block, so that index is inside the table.
  claim if @backlog is some(backlog) {
    every slot in 0..backlog_size {
      backlog.indexes[slot] == scale(backlog.hashes[slot], @blocks.size)
    }
  }

pub fn Table.empty(count: sizing.BlockCount, probes: Probes) -> Table {
  claim result.block_count() == count and result.probes() == probes
  claim result.is_empty()

  // The system supplies the pages of a large list of zeros as they're first used.
  var blocks = List.filled(room.to_hold(count), block.empty)
  blocks.truncate(count)
  Table.new(blocks, probes)
}

pub fn Table.new(take blocks: List<Block>, probes: Probes) -> Table {
  require 1 <= blocks.size <= sizing.max_blocks

  Table { blocks, prober: Prober.new(probes), backlog: none }
}

pub fn Table.block_count(self) -> sizing.BlockCount { @blocks.size }

pub fn Table.probes(self) -> Probes { @prober.probes }

// Scales a hash down to one of the blocks, without a division.
inline fn Table.index_of(self, hash: u64) -> Size { scale(hash, @blocks.size) }

inline fn scale(hash: u64, count: sizing.BlockCount) -> Size {
  claim result < count

  Int(hash.mul_high(u64(count)))
}

// Adds a hash whose block has been fetched already.
pub inline fn Table.add_fetched(edit self, hash: u64) {
  claim @holds(hash) and @is_with(old self, hash)

  index = @index_of(hash)
  block.add(edit @blocks[index], hash, @prober)
}

// Asks for a hash's block to be brought into the cache.
pub inline fn Table.fetch(self, hash: u64) { @blocks.prefetch(@index_of(hash)) }

// Whether the tables have the same size and the same number of probes.
pub fn Table.matches(self, other: Table) -> Bool {
  @blocks.size == other.blocks.size and @probes() == other.probes()
}

// Sets more of a block's bits. The backlog can stay, since it only ever sets bits too.
pub inline fn Table.set_bits(edit self, index: Size, more: Block) {
  require index < @blocks.size
  claim @has_shape_of(old self) and every other in 0..@blocks.size {
    every at: u32 {
      @is_set(other, at)
        == ((old self).is_set(other, at) or (other == index and block.is_set(more, at)))
    }
  }

  block.set_all(edit @blocks[index], more)
}
