// A patch sets up to seven bits of one block. It's sent as two little-endian numbers:
//
//   8 bytes     the block's index
//   8 bytes     seven positions in the block, of nine bits each, lowest first
//
// A patch with fewer bits to set repeats its first position. A label has six bits at a rate of 1%,
// all in one block, so it never needs more than one patch.

import ./block { Block, Position }
import ./table { Table }

pub const bytes = 16

const slots = 7
const position_bits = 9

// The positions stay packed, so that a patch takes no more memory than it does to send.
pub data Patch { index: u64, packed: u64 }

pub spec fn Patch.has(self, at: u32) -> Bool {
  any slot in 0..slots { unpack(@packed)[slot] == at }
}

// Whether any of the patches sets this bit.
pub spec fn any_sets(patches: [Patch], index: Int, at: u32) -> Bool {
  any n in 0..patches.size { patches[n].index == index and patches[n].has(at) }
}

// Whether only the later table has this bit.
pub spec fn is_new(earlier: Table, later: Table, index: Int, at: u32) -> Bool {
  later.is_set(index, at) and not earlier.is_set(index, at)
}

// Returns a block that has just the patch's bits.
pub fn Patch.to_block(self) -> Block {
  claim every at: u32 { block.is_set(result, at) == @has(at) }

  positions = unpack(@packed)
  var found = block.empty
  for slot in 0..slots { block.set(edit found, positions[slot]) }
  found
}

// Returns patches for the bits that only the later table has, or none if that takes over `limit`.
pub simd fn between(earlier: Table, later: Table, limit: Size) -> List<Patch>? {
  require earlier.matches(later)
  claim if result is some(found) {
    found.size <= limit and every one in found { one.index < later.block_count() }
  }

  claim if result is some(found) {
    every index in 0..later.block_count() {
      every at: u32 {
        any_sets(found, index, at) == is_new(earlier, later, index, at)
      }
    }
  }

  // A list that grew as it was filled could take twice the room.
  var patches = List<Patch>()
  patches.reserve_exact(min(count_between(earlier, later), limit))
  for index in 0..later.block_count() {
    invariant patches.size <= limit and every one in patches { one.index < index }

    // The patches so far have just the new bits of the blocks that are done.
    invariant every done in 0..index {
      every at: u32 {
        any_sets(patches, done, at) == is_new(earlier, later, done, at)
      }
    }

    var left = block.without(later.block_at(index), earlier.block_at(index))
    if left == block.empty { continue }  // In a short update, most blocks have nothing new.
    while take_patch(edit left, index) is some(next) {
      invariant every done in 0..index {
        every at: u32 {
          any_sets(patches, done, at) == is_new(earlier, later, done, at)
        }
      }

      invariant every at: u32 {
        (any_sets(patches, index, at) or block.is_set(left, at))
          == is_new(earlier, later, index, at)
      }

      decreases limit - patches.size

      if patches.size == limit { return none }
      patches.push(next)
    }
  }

  patches
}

// Returns how many patches it takes to set the bits that only the later table has.
simd fn count_between(earlier: Table, later: Table) -> Size {
  require earlier.matches(later)

  var count: Size = 0
  for index in 0..later.block_count() {
    new_bits = block.without(later.block_at(index), earlier.block_at(index))
    count += block.count_ones(new_bits).ceil_div(slots)
  }

  count
}

// Moves up to seven bits out of the block, and into a patch. Returns none if there are none left.
fn take_patch(edit left: Block, index: Size) -> Patch? {
  claim if result is some(taken) {
    taken.index == index and every at: u32 {
      block.is_set(old left, at) == (block.is_set(left, at) or taken.has(at))
    }
  } else {
    every at: u32 {
      not block.is_set(old left, at) and not block.is_set(left, at)
    }
  }

  first = try block.take_lowest(edit left)
  var positions = [first; slots]
  for slot in 1..slots { positions[slot] = block.take_lowest(edit left) else first }

  // This is far easier to see before the positions are packed.
  prove every at: u32 {
    block.is_set(old left, at)
      == (block.is_set(left, at) or any slot in 0..slots { positions[slot] == at })
  }

  Patch { index: u64(index), packed: pack(positions) }
}

// Returns the input's nth patch. Its index may be outside the filter.
pub fn read(input: [u8], n: Size) -> Patch {
  require (n + 1) * bytes <= input.size

  Patch { index: input.load_le64(bytes * n), packed: input.load_le64(bytes * n + 8) }
}

pub fn write_all(patches: [Patch], edit output: [u8]) {
  require output.size == patches.size * bytes
  claim every n, one in patches { read(output, n) == one }

  for n, one in patches {
    output.store_le64(bytes * n, one.index)
    output.store_le64(bytes * n + 8, one.packed)
  }
}

fn pack(positions: [Position; slots]) -> u64 {
  claim unpack(result) == positions

  var packed = u64(0)
  for slot in 0..slots { packed |= u64(positions[slot]) << (position_bits * slot) }
  packed
}

fn unpack(packed: u64) -> [Position; slots] {
  var positions: [Position; slots] = [0; slots]
  for slot in 0..slots {
    positions[slot] = u32((packed >> (position_bits * slot)) % block.bits)
  }

  positions
}
