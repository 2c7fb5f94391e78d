// A filter's saved form. All numbers are little-endian.
//
//   4 bytes     "BBLM"
//   2 bytes     the version, 1, which also stands for the hash and the way that it picks bits
//   2 bytes     the number of probes, from 1 to 32
//   8 bytes     the number of blocks, at least 1
//   64 each     the blocks, lowest bit first
//   8 bytes     the CRC-64 (as in xz) of everything before it

import crc
import ./block { Block, Probes }
import ./sizing

const magic = "BBLM"
const version: u16 = 1
const header_size = 16
const checksum_size = 8

// Why a saved filter was refused.
pub type LoadError = not_a_filter | unknown_version(u16) | truncated | damaged

LoadError is Shown {
  fn text(self) -> Text {
    match self {
      :not_a_filter => "this isn't a saved filter"
      :unknown_version(found) => "the saved filter has version {found}, and only {version} is known"
      :truncated => "the saved filter is shorter than it should be"
      :damaged => "the saved filter is damaged"
    }
  }
}

pub fn encode(blocks: [Block], probes: Probes) -> List<u8> {
  require 1 <= blocks.size <= sizing.max_blocks

  end = header_size + blocks.size * block.bytes
  var output = List.filled(end + checksum_size, u8(0))
  output[..magic.size].copy_from(magic)
  output.store_le16(4, version)
  output.store_le16(6, u16(probes))
  output.store_le64(8, u64(blocks.size))
  for index, one in blocks {
    for i, word in one { output.store_le32(word_offset(index, i), word) }
  }

  output.store_le64(end, crc.crc64(0, output[..end]))
  output
}

pub fn decode(input: [u8]) -> (List<Block>, Probes) fails LoadError {
  claim never panics

  if not input.starts_with(magic) and not magic.bytes.starts_with(input) { fail :not_a_filter }
  if input.size < header_size + checksum_size { fail :truncated }
  if input.load_le16(4) != version { fail :unknown_version(input.load_le16(4)) }
  probes = Probes.of(input.load_le16(6)) else fail :damaged

  // The count is held against the input's size before any memory is taken for it.
  count = input.load_le64(8)
  if count == 0 or count > sizing.max_blocks { fail :damaged }
  end = header_size + Int(count) * block.bytes
  if input.size < end + checksum_size { fail :truncated }
  if input.size > end + checksum_size { fail :damaged }
  if input.load_le64(end) != crc.crc64(0, input[..end]) { fail :damaged }

  var blocks = List.filled(Int(count), block.empty)
  for index in 0..Int(count) {
    for i in 0..block.words { blocks[index][i] = input.load_le32(word_offset(index, i)) }
  }

  (blocks, probes)
}

// Returns where a word of a block is in the saved form.
inline fn word_offset(index: Int, word: Int) -> Size {
  require 0 <= index < sizing.max_blocks, 0 <= word < block.words

  header_size + index * block.bytes + word * 4
}
