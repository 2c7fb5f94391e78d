// Merging one table into another, and telling whether that would add anything.

part of table

// Whether the table has the bits that either of these has, and no others.
pub spec fn Table.is_union_of(self, first: Table, second: Table) -> Bool {
  @has_shape_of(first) and @has_shape_of(second) and every index in 0..@blocks.size {
    every at: u32 {
      @is_set(index, at) == (first.is_set(index, at) or second.is_set(index, at))
    }
  }
}

// Sets each bit that the other table has, or has waiting.
pub simd fn Table.merge(edit self, other: Table) {
  require @matches(other)
  claim @is_union_of(old self, other)

  for index in 0..other.block_count() {
    invariant @has_shape_of(other) and every i in 0..@blocks.size {
      every at: u32 {
        @is_set(i, at) == ((old self).is_set(i, at) or (i < index and other.is_set(i, at)))
      }
    }

    @set_bits(index, other.block_at(index))
  }
}

// Whether the table has every bit that the other has.
pub spec fn Table.has_all_of(self, other: Table) -> Bool {
  every index in 0..other.blocks.size {
    every at: u32 {
      if other.is_set(index, at) { @is_set(index, at) }
    }
  }
}

// Whether the table has every bit that the other has.
pub simd fn Table.covers(self, other: Table) -> Bool {
  require @matches(other)
  claim result == @has_all_of(other)

  for index in 0..@block_count() {
    lacking = block.without(other.block_at(index), @block_at(index))
    prove if every at: u32 { not block.is_set(lacking, at) } { lacking == block.empty } by {
      block.equal_if_same_bits(lacking, block.empty)
    }

    if lacking != block.empty { return false }
  }

  true
}
