// Folding a table into half as many blocks.

part of table

// Returns a table with half as many blocks, rounded up, that holds every hash that this one does.
//
// `scale` gives each block an equal share of the hashes. With an even count, a pair's shares make
// up just one of the new ones. With an odd count, the new shares are a little narrower than a pair,
// so the second block of each pair lies across two of them, and both need its bits.
pub simd fn Table.halved(self) -> Table {
  claim result.is_half_of(self)
  claim every hash: u64 {
    if @holds(hash) { result.holds(hash) }
  } by {
    lands_in_fold(hash, @block_count())
  }

  count = @block_count()
  var half = Table.empty((count + 1) / 2, @probes())
  for index in 0..count {
    invariant every i in 0..half.block_count() {
      every at: u32 { half.is_set(i, at) == @folds(i, at, index) }
    }

    found = @block_at(index)
    half.set_bits(index / 2, found)
    if count % 2 == 1 and index % 2 == 1 { half.set_bits(index / 2 + 1, found) }
  }

  half
}

// Whether the table has the other's probes and half of its blocks, rounded up, with the bits that
// are folded into those and no others.
pub spec fn Table.is_half_of(self, whole: Table) -> Bool {
  @blocks.size == (whole.blocks.size + 1) / 2
    and @probes() == whole.probes()
    and every index in 0..@blocks.size {
      every at: u32 {
        @is_set(index, at) == whole.folds(index, at, whole.blocks.size)
      }
    }
}

// Whether the bit is set in one of the blocks before `end` that halving folds into this index.
spec fn Table.folds(self, index: Int, at: u32, end: Int) -> Bool {
  (2 * index < end and @is_set(2 * index, at))
    or (2 * index + 1 < end and @is_set(2 * index + 1, at))
    or (@blocks.size % 2 == 1 and 2 * index - 1 < end and @is_set(2 * index - 1, at))
}

// A hash's new block is always one that its old block is folded into.
proof fn lands_in_fold(hash: u64, count: sizing.BlockCount) {
  spec index = scale(hash, count)
  spec landed = scale(hash, (count + 1) / 2)
  claim landed == index / 2 or (count % 2 == 1 and index % 2 == 1 and landed == index / 2 + 1)
}
