// A filter's saved form. All numbers are little-endian.
//
//   4 bytes     "BBLM"
//   2 bytes     the version, 1, which also stands for the hash and the way that it picks bits
//   2 bytes     the number of probes, from 1 to 32
//   8 bytes     the number of blocks, at least 1
//   64 each     the blocks, lowest bit first
//   8 bytes     the CRC-64 (as in xz) of everything before it

import crc
import ./block { Block, Probes }
import ./sizing
import ./table { Table }

const magic = "BBLM"
const version: u16 = 1
const header_size = 16
const checksum_size = 8

// Why a saved filter was refused.
pub type LoadError = not_a_filter | unknown_version(u16) | truncated | damaged

LoadError is Shown {
  fn text(self) -> Text {
    match self {
      :not_a_filter => "this isn't a saved filter"
      :unknown_version(found) => "the saved filter has version {found}, and only {version} is known"
      :truncated => "the saved filter is shorter than it should be"
      :damaged => "the saved filter is damaged"
    }
  }
}

// Whether the bytes have a possible header, the size that it gives, and the right checksum.
pub spec fn is_intact(input: [u8]) -> Bool {
  if input.size < 24 { return false }
  count = Int(input.load_le64(8))
  input.starts_with("BBLM")
    and input.load_le16(4) == 1
    and 1 <= input.load_le16(6) <= 32
    and 1 <= count <= 1 << 41
    and input.size == 24 + 64 * count
    and input.load_le64(input.size - 8) == crc.crc64_of(0, input[..input.size - 8])
}

// Whether the bytes are the saved form of this table.
pub spec fn stores(input: [u8], bits: Table) -> Bool {
  is_intact(input)
    and input.load_le16(6) == bits.probes()
    and input.load_le64(8) == bits.block_count()
    and every index in 0..bits.block_count() {
      read_block(input[16..], index) == bits.block_at(index)
    }
}

// A saved form stands for only one list of blocks.
pub proof fn is_unambiguous(input: [u8], first: Table, second: Table) {
  require stores(input, first), stores(input, second)
  claim first.probes() == second.probes() and first.block_count() == second.block_count()
  claim every index in 0..first.block_count() { first.block_at(index) == second.block_at(index) }
}

inline fn read_block(input: [u8], index: Size) -> Block {
  require (index + 1) * block.bytes <= input.size

  var found = block.empty
  for i in 0..block.words { found[i] = input.load_le32(block.bytes * index + 4 * i) }
  found
}

// Appends the blocks that the input holds.
fn read_blocks(input: [u8], edit blocks: List<Block>) {
  for index in 0..input.size / block.bytes { blocks.push(read_block(input, index)) }
}

// Fills the output with the blocks from `first` on.
simd fn write_blocks(bits: Table, first: Size, edit output: [u8]) {
  require first + output.size / block.bytes <= bits.block_count()

  for index in 0..output.size / block.bytes {
    one = bits.block_at(first + index)
    for i in 0..block.words { output.store_le32(block.bytes * index + 4 * i, one[i]) }
  }
}

pub fn encode(bits: Table) -> List<u8> {
  tested claim stores(result, bits)

  end = header_size + bits.block_count() * block.bytes
  var output = List.filled(end + checksum_size, u8(0))
  output[..magic.size].copy_from(magic)
  output.store_le16(4, version)
  output.store_le16(6, u16(bits.probes()))
  output.store_le64(8, u64(bits.block_count()))
  write_blocks(bits, 0, edit output[header_size..end])
  output.store_le64(end, crc.crc64(0, output[..end]))
  output
}

pub fn decode(input: [u8]) -> Table fails LoadError {
  claim never panics
  claim succeeds == is_intact(input)
  tested claim if succeeds { stores(input, result) }

  if not input.starts_with(magic) and not magic.bytes.starts_with(input) { fail :not_a_filter }
  if input.size < header_size + checksum_size { fail :truncated }
  if input.load_le16(4) != version { fail :unknown_version(input.load_le16(4)) }
  probes = Probes.of(input.load_le16(6)) else fail :damaged

  // The count is held against the input's size before any memory is taken for it.
  count = input.load_le64(8)
  if count == 0 or count > sizing.max_blocks { fail :damaged }
  end = header_size + Int(count) * block.bytes
  if input.size < end + checksum_size { fail :truncated }
  if input.size > end + checksum_size { fail :damaged }
  if input.load_le64(end) != crc.crc64(0, input[..end]) { fail :damaged }

  var blocks = table.room_for(Int(count))
  read_blocks(input[header_size..end], edit blocks)
  Table.new(blocks, probes)
}
