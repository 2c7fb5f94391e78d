// An update, which takes a filter from one state to a later one. All numbers are little-endian.
//
//   4 bytes     "BBLU"
//   2 bytes     the version, 1
//   2 bytes     the body's form, 0
//   8 bytes     the number of blocks that the filters have
//   8 bytes     the earlier filter's stamp
//   8 bytes     the later filter's stamp
//   8 bytes     the body's size in bytes
//   the body    the later filter's blocks, as they're saved
//   8 bytes     the CRC-64 (as in xz) of everything before it

import crc
import ./block
import ./saved
import ./sizing { BlockCount }
import ./table { Table }

const magic = "BBLU"
const version: u16 = 1
const header_size = 40
const checksum_size = 8

// Why no update could be made.
pub type MakeError = mismatched | loses_labels

MakeError is Shown {
  fn text(self) -> Text {
    match self {
      :mismatched => "the filters differ in their size or their number of probes"
      :loses_labels => "the later filter lacks some of the earlier one's labels"
    }
  }
}

// Why an update was refused.
pub type UpdateError = not_an_update | unknown_version(u16) | truncated | damaged | out_of_step

UpdateError is Shown {
  fn text(self) -> Text {
    match self {
      :not_an_update => "this isn't an update"
      :unknown_version(found) => "the update has version {found}, and only {version} is known"
      :truncated => "the update is shorter than it should be"
      :damaged => "the update is damaged"
      :out_of_step => "the update doesn't start from this filter"
    }
  }
}

// The answer to an update that wasn't refused.
pub type Outcome = applied | already_current

// The stamps of the filter that an update applies to, and of the one that it leads to.
pub data Stamps { start: u64, end: u64 }

// An update whose bytes have been checked.
pub type Update { pub readonly stamps: Stamps, block_count: BlockCount, body: [u8] }

pub fn make(earlier: Table, later: Table) -> List<u8> fails MakeError {
  if not earlier.matches(later) { fail :mismatched }
  if not later.covers(earlier) { fail :loses_labels }

  body_size = later.block_count() * block.bytes
  end = header_size + body_size
  var output = List.filled(end + checksum_size, u8(0))
  output[..magic.size].copy_from(magic)
  output.store_le16(4, version)
  output.store_le64(8, u64(later.block_count()))
  output.store_le64(16, saved.checksum_of(earlier))
  output.store_le64(24, saved.checksum_of(later))
  output.store_le64(32, u64(body_size))
  saved.write_blocks(later, 0, edit output[header_size..end])
  output.store_le64(end, crc.crc64(0, output[..end]))
  output
}

// Checks all of an update, so that nothing can go wrong once a filter has begun to change.
pub fn Update.read(input: [u8]) -> Update fails UpdateError {
  if not input.starts_with(magic) and not magic.bytes.starts_with(input) { fail :not_an_update }
  if input.size < header_size + checksum_size { fail :truncated }
  if input.load_le16(4) != version { fail :unknown_version(input.load_le16(4)) }

  end = input.size - checksum_size
  body = input[header_size..end]
  if body.size < input.load_le64(32) { fail :truncated }
  if body.size > input.load_le64(32) { fail :damaged }
  if input.load_le64(end) != crc.crc64(0, input[..end]) { fail :damaged }

  // The checksum doesn't stop an edit that was made on purpose.
  block_count = BlockCount.of(input.load_le64(8)) else fail :damaged
  if input.load_le16(6) != 0 or body.size != block_count * block.bytes { fail :damaged }

  stamps = Stamps { start: input.load_le64(16), end: input.load_le64(24) }
  Update { stamps, block_count, body }
}

pub fn Update.apply_to(self, edit bits: Table) -> Outcome fails UpdateError {
  stamp = saved.checksum_of(bits)
  if stamp == @stamps.end { return :already_current }

  // A stamp covers the size too, but an edited update may have the right stamp and the wrong size.
  if stamp != @stamps.start or bits.block_count() != @block_count { fail :out_of_step }

  // The blocks are merged and not copied, so that not even an edited update can clear a bit.
  for index in 0..@block_count { bits.set_bits(index, saved.read_block(@body, index)) }
  :applied
}
