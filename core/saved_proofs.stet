// Lemmas about the saved form. None of this is compiled.

part of saved

// A saved form stands for only one set of bits.
pub proof fn is_unambiguous(input: [u8], first: Table, second: Table) {
  require stores(input, first), stores(input, second)
  claim first.is_same_as(second)
}

// A set of bits has only one saved form.
pub proof fn is_unique(one: [u8], other: [u8], first: Table, second: Table) {
  require stores(one, first), stores(other, second), first.is_same_as(second)
  claim one == other

  table.same_blocks(first, second)
  end = one.size - 8
  prove one[..16] == other[..16]
  prove every at in 0..end - 16 { one[16..end][at] == other[16..end][at] } by {
    same_bytes(one[16..end], other[16..end], first.block_at(at / 64), at)
  }

  prove one[..end] == other[..end]
  loads_same(one, end, other, end)
}

// A block's words settle each of its bytes.
proof fn same_bytes(one: [u8], other: [u8], found: Block, at: Size) {
  require has_block(one, at / 64, found), has_block(other, at / 64, found)
  claim one[at] == other[at]
}

// No two intact inputs differ in just one byte.
pub proof fn shows_change(input: [u8], at: Size, byte: u8) {
  require is_intact(input), at < input.size, byte != input[at]
  claim not is_intact(input.with_item_at(at, byte))

  end = input.size - 8
  if at < end { crc.crc64_shows_change(0, input[..end], at, byte) }
}

// A piece that has some of a table's blocks is that part of its saved form.
proof fn is_part_of_whole(whole: [u8], bits: Table, first: Size, end: Size, piece: [u8]) {
  require stores(whole, bits), first <= end <= bits.block_count(), piece.size == 64 * (end - first)
  require every index in 0..end - first { has_block(piece, index, bits.block_at(first + index)) }
  claim piece == whole[offset_of(first)..offset_of(end)]

  wanted = whole[offset_of(first)..offset_of(end)]
  prove every at in 0..piece.size { piece[at] == wanted[at] } by {
    prove has_block(whole[16..whole.size - 8], first + at / 64, bits.block_at(first + at / 64))
  }
}

// A checksum can be worked out a piece at a time.
proof fn checksum_continues(input: [u8], from: Int, to: Int) {
  require 0 <= from <= to <= input.size
  decreases to
  claim crc.crc64_of(crc.crc64_of(0, input[..from]), input[from..to])
    == crc.crc64_of(0, input[..to])

  if from < to { checksum_continues(input, from, to - 1) }
}

// Whether the input starts with this header and these blocks, and this is their checksum.
spec fn is_read_so_far(input: [u8], header: [u8], blocks: [Block], checksum: u64) -> Bool {
  end = 16 + 64 * blocks.size
  end <= input.size
    and input[..16] == header
    and checksum == crc.crc64_of(0, input[..end])
    and every index in 0..blocks.size { has_block(input[16..end], index, blocks[index]) }
}

// That's still so once the next piece's blocks are appended.
proof fn one_more_piece(
  input: [u8],
  header: [u8],
  before: [Block],
  checksum: u64,
  piece: [u8],
  after: [Block],
) {
  require is_read_so_far(input, header, before, checksum)
  require appears_at(input, piece, 16 + 64 * before.size)
  require piece.size == 64 * (after.size - before.size), after[..before.size] == before
  require every index in 0..after.size - before.size {
    has_block(piece, index, after[before.size + index])
  }

  claim is_read_so_far(input, header, after, crc.crc64_of(checksum, piece))

  // The piece starts just where the bytes that were summed end.
  checksum_continues(input, 16 + 64 * before.size, 16 + 64 * after.size)
}
