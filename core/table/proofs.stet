// What a table's bits mean, for claims, and lemmas about them. None of this is compiled.

part of table

// Whether a block's bit is set, or will be by a label that's waiting.
pub spec fn Table.is_set(self, index: Int, at: u32) -> Bool {
  if not (0 <= index < @blocks.size) { return false }
  block.is_set(@blocks[index], at)
    or (@backlog is some(backlog) and backlog.will_set(index, at, @probes(), backlog_size))
}

// Whether all of the hash's bits are set.
pub spec fn Table.holds(self, hash: u64) -> Bool {
  every at: u32 {
    if block.picks(hash, @probes(), at) { @is_set(@index_of(hash), at) }
  }
}

// Whether this is one of the hash's own bits. Those are all in one block.
pub spec fn Table.picks(self, hash: u64, index: Int, at: u32) -> Bool {
  index == @index_of(hash) and block.picks(hash, @probes(), at)
}

// Whether no bit is set.
pub spec fn Table.is_empty(self) -> Bool {
  every index in 0..@blocks.size {
    every at: u32 { not @is_set(index, at) }
  }
}

// Whether each hash has the same bits in both tables.
pub spec fn Table.has_shape_of(self, other: Table) -> Bool {
  @blocks.size == other.blocks.size and @probes() == other.probes()
}

// Whether the tables have the same bits, whichever of those are still in a backlog.
pub spec fn Table.is_same_as(self, other: Table) -> Bool {
  @has_shape_of(other) and every index in 0..@blocks.size {
    every at: u32 { @is_set(index, at) == other.is_set(index, at) }
  }
}

// Whether the table has the bits that `before` has, and the hash's own, and no others.
pub spec fn Table.is_with(self, before: Table, hash: u64) -> Bool {
  @has_shape_of(before) and every index in 0..@blocks.size {
    every at: u32 {
      @is_set(index, at) == (before.is_set(index, at) or before.picks(hash, index, at))
    }
  }
}

// An empty table holds no hash, since each needs at least one bit.
pub proof fn empty_holds_nothing(table: Table) {
  require table.is_empty()
  claim every hash: u64 { not table.holds(hash) } by {
    block.holds_by_bits(block.empty, hash, table.probes())
  }
}

// So whatever reads a table through `block_at` can't tell it from one that's the same.
pub proof fn same_blocks(first: Table, second: Table) {
  require first.is_same_as(second)
  claim every index in 0..first.block_count() {
    first.block_at(index) == second.block_at(index)
  } by {
    block.equal_if_same_bits(first.block_at(index), second.block_at(index))
  }
}
