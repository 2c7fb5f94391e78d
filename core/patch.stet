// A patch sets up to seven bits of one block. It's sent as two little-endian numbers:
//
//   8 bytes     the block's index
//   8 bytes     seven positions in the block, of nine bits each, lowest first
//
// A patch with fewer bits to set repeats its first position. A label has six bits at a rate of 1%,
// all in one block, so it never needs more than one patch.

import ./block { Block, Position }
import ./table { Table }

pub const bytes = 16

const slots = 7
const position_bits = 9

pub data Patch { index: u64, positions: [Position; slots] }

// Returns a block that has just the patch's bits.
pub fn Patch.to_block(self) -> Block {
  var found = block.empty
  for at in @positions { block.set(edit found, at) }
  found
}

// Returns patches for the bits that only the later table has, or none if that takes over `limit`.
pub fn between(earlier: Table, later: Table, limit: Size) -> List<Patch>? {
  require earlier.matches(later)

  var patches = List<Patch>()
  for index in 0..later.block_count() {
    var left = block.without(later.block_at(index), earlier.block_at(index))
    while take_patch(edit left, index) is some(next) {
      if patches.size == limit { return none }
      patches.push(next)
    }
  }

  patches
}

// Moves up to seven bits out of the block, and into a patch. Returns none if there are none left.
fn take_patch(edit left: Block, index: Size) -> Patch? {
  first = try block.take_lowest(edit left)
  var positions = [first; slots]
  for slot in 1..slots { positions[slot] = block.take_lowest(edit left) else first }
  Patch { index: u64(index), positions }
}

// Returns the input's nth patch. Its index may be outside the filter.
pub fn read(input: [u8], n: Size) -> Patch {
  require (n + 1) * bytes <= input.size

  Patch { index: input.load_le64(bytes * n), positions: unpack(input.load_le64(bytes * n + 8)) }
}

pub fn write_all(patches: [Patch], edit output: [u8]) {
  require output.size == patches.size * bytes

  for n, one in patches {
    output.store_le64(bytes * n, one.index)
    output.store_le64(bytes * n + 8, pack(one.positions))
  }
}

fn pack(positions: [Position; slots]) -> u64 {
  var packed = u64(0)
  for slot in 0..slots { packed |= u64(positions[slot]) << (position_bits * slot) }
  packed
}

fn unpack(packed: u64) -> [Position; slots] {
  var positions: [Position; slots] = [0; slots]
  for slot in 0..slots {
    positions[slot] = u32((packed >> (position_bits * slot)) % block.bits)
  }

  positions
}
