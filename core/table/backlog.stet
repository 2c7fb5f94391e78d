// The latest labels that were added singly, while they wait for their blocks.
//
// In a large table, setting a label's bits means a long wait for its block. So a single add only
// asks for the block, and sets the bits of an earlier label, whose block has arrived by now. While
// any labels are waiting, all reading goes through `block_at`, which counts them too.

part of table

// This many adds take about as long as a block does to come from memory.
const backlog_size = 16

// A table of under 256 KiB stays in the cache, and has no use for a backlog.
const backlog_from = (256 << 10) / block.bytes

type Slot = Int where 0 <= it < backlog_size

// A ring of hashes, each with the index of its block. It's always full, and starts with one hash in
// every slot, since it does no harm to set a bit twice.
type Backlog { hashes: [u64; backlog_size], indexes: [Size; backlog_size], oldest: Slot }

inline fn Backlog.of(hash: u64, index: Size) -> Backlog {
  Backlog { hashes: [hash; backlog_size], indexes: [index; backlog_size], oldest: 0 }
}

// Puts a hash and its index in place of the oldest, and returns those.
inline fn Backlog.exchange(edit self, hash: u64, index: Size) -> (u64, Size) {
  slot = @oldest
  @oldest = (slot + 1) % backlog_size
  (replace(edit @hashes[slot], hash), replace(edit @indexes[slot], index))
}

inline fn Backlog.has_any_for(self, index: Size) -> Bool {
  claim result == any slot in 0..backlog_size { @indexes[slot] == index }

  var found = false
  for slot in 0..backlog_size { found = found | (@indexes[slot] == index) }
  found
}

// Whether one of the first `slots` hashes in the backlog is going to set this bit.
spec fn Backlog.will_set(self, index: Int, at: u32, probes: Probes, slots: Int) -> Bool {
  any slot in 0..min(slots, backlog_size) {
    @indexes[slot] == index and block.picks(@hashes[slot], probes, at)
  }
}

// Whether no label is waiting, as in a table that was loaded.
pub inline fn Table.is_settled(self) -> Bool { @backlog is none }

// Adds a hash without waiting for its block.
pub inline fn Table.add(edit self, hash: u64) {
  claim @holds(hash) and @is_with(old self, hash)

  index = @index_of(hash)
  @blocks.prefetch(index)

  var due = (hash, index)
  if edit @backlog is some(backlog) {
    due = backlog.exchange(hash, index)
  } else if @blocks.size >= backlog_from {
    @backlog = Backlog.of(hash, index)
  }

  block.add(edit @blocks[due.1], due.0, @prober)
}

// Returns a block as it will be when the labels that wait for it have been added.
pub inline fn Table.block_at(self, index: Size) -> Block {
  require index < @blocks.size
  claim every at: u32 { block.is_set(result, at) == @is_set(index, at) }
  claim if @is_settled() { result == @blocks[index] }

  var found = @blocks[index]
  if @backlog is some(backlog) and backlog.has_any_for(index) {
    for slot in 0..backlog_size {
      invariant every at: u32 {
        block.is_set(found, at)
          == (block.is_set(@blocks[index], at) or backlog.will_set(index, at, @probes(), slot))
      }

      if backlog.indexes[slot] == index { block.add(edit found, backlog.hashes[slot], @prober) }
    }
  }

  found
}
