// How much memory to reserve for a table's blocks. Every size here is a number of blocks.
//
// In a large table, a query is about a tenth faster if the blocks are in huge pages, so it gets the
// spare room that makes sure of those. The room that's never filled takes at most 2 MiB of memory,
// but all of it counts against an enforced limit.

import ./block
import ./sizing { BlockCount }

const mebibyte = (1 << 20) / block.bytes

// A table that could fit in a scanner gets no spare room.
pub const scanner_memory = 16 * mebibyte

// Stet's allocator only makes sure of huge pages for a list that's larger than this, since a
// smaller one may reuse pages that were freed.
const huge_pages_above = 32 * mebibyte
const room_for_huge_pages = huge_pages_above + mebibyte

// A load takes this many blocks on trust. That reserves no more than any table that's too large for
// a scanner gets anyway.
const trusted = huge_pages_above

// Returns how many blocks a list should have room for, to hold this many.
pub fn to_hold(count: BlockCount) -> Size {
  if count > scanner_memory { max(count, room_for_huge_pages) } else { count }
}

// Returns the room to have when only some of the blocks have arrived, and the rest may never come.
// Past what's trusted, the room doubles as it's filled.
pub fn so_far(arrived: BlockCount, count: BlockCount) -> Size {
  to_hold(min(count, max(trusted, 1 << (arrived - 1).bit_width())))
}
