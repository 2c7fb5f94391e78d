// A filter's saved form. All numbers are little-endian.
//
//   4 bytes     "BBLM"
//   2 bytes     the version, 1, which also stands for the hash and the way that it picks bits
//   2 bytes     the number of probes, from 1 to 32
//   8 bytes     the number of blocks, at least 1
//   64 each     the blocks, lowest bit first
//   8 bytes     the CRC-64 (as in xz) of everything before it

import crc
import ./block { Block, Probes }
import ./sizing

const magic = "BBLM"
const version: u16 = 1
const header_size = 16
const checksum_size = 8

// Why a saved filter was refused.
pub type LoadError = not_a_filter | unknown_version(u16) | truncated | damaged

LoadError is Shown {
  fn text(self) -> Text {
    match self {
      :not_a_filter => "this isn't a saved filter"
      :unknown_version(found) => "the saved filter has version {found}, and only {version} is known"
      :truncated => "the saved filter is shorter than it should be"
      :damaged => "the saved filter is damaged"
    }
  }
}

// Whether the bytes have a possible header, the size that it gives, and the right checksum.
pub spec fn is_intact(input: [u8]) -> Bool {
  if input.size < 24 { return false }
  count = Int(input.load_le64(8))
  input.starts_with("BBLM")
    and input.load_le16(4) == 1
    and 1 <= input.load_le16(6) <= 32
    and 1 <= count <= 1 << 41
    and input.size == 24 + 64 * count
    and input.load_le64(input.size - 8) == crc.crc64_of(0, input[..input.size - 8])
}

// Whether the bytes are the saved form of these blocks and probes.
pub spec fn stores(input: [u8], blocks: [Block], probes: Int) -> Bool {
  is_intact(input)
    and input.load_le16(6) == probes
    and input.load_le64(8) == blocks.size
    and every n in 0..16 * blocks.size { input.load_le32(16 + 4 * n) == blocks[n / 16][n % 16] }
}

// A saved form stands for only one list of blocks.
pub proof fn is_unambiguous(input: [u8], first: [Block], second: [Block], probes: Int) {
  require stores(input, first, probes), stores(input, second, probes)
  claim first == second

  prove every index in 0..first.size { first[index] == second[index] } by {
    prove every i in 0..16 { first[index][i] == second[index][i] } by {
      // Both words are read from the same place.
      prove input.load_le32(16 + 4 * (16 * index + i)) == first[index][i]
    }
  }
}

pub fn encode(blocks: [Block], probes: Probes) -> List<u8> {
  require 1 <= blocks.size <= sizing.max_blocks
  claim stores(result, blocks, probes)

  end = header_size + blocks.size * block.bytes
  var output = List.filled(end + checksum_size, u8(0))
  output[..magic.size].copy_from(magic)
  output.store_le16(4, version)
  output.store_le16(6, u16(probes))
  output.store_le64(8, u64(blocks.size))
  spec header = output[..header_size]
  for n in 0..blocks.size * block.words {
    invariant output.size == end + checksum_size and output[..header_size] == header
    invariant every m in 0..n { output.load_le32(16 + 4 * m) == blocks[m / 16][m % 16] }

    output.store_le32(header_size + 4 * n, blocks[n / block.words][n % block.words])
  }

  output.store_le64(end, crc.crc64(0, output[..end]))
  output
}

pub fn decode(input: [u8]) -> (List<Block>, Probes) fails LoadError {
  claim never panics
  claim succeeds == is_intact(input)
  claim if succeeds { stores(input, result.0, result.1) }

  if not input.starts_with(magic) and not magic.bytes.starts_with(input) { fail :not_a_filter }
  if input.size < header_size + checksum_size { fail :truncated }
  if input.load_le16(4) != version { fail :unknown_version(input.load_le16(4)) }
  probes = Probes.of(input.load_le16(6)) else fail :damaged

  // The count is held against the input's size before any memory is taken for it.
  count = input.load_le64(8)
  if count == 0 or count > sizing.max_blocks { fail :damaged }
  end = header_size + Int(count) * block.bytes
  if input.size < end + checksum_size { fail :truncated }
  if input.size > end + checksum_size { fail :damaged }
  if input.load_le64(end) != crc.crc64(0, input[..end]) { fail :damaged }

  var blocks = List.filled(Int(count), block.empty)
  for n in 0..Int(count) * block.words {
    invariant every m in 0..n { input.load_le32(16 + 4 * m) == blocks[m / 16][m % 16] }

    blocks[n / block.words][n % block.words] = input.load_le32(header_size + 4 * n)
  }

  (blocks, probes)
}
