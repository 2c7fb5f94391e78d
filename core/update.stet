// An update, which takes a filter from one state to a later one. All numbers are little-endian.
//
//   4 bytes     "BBLU"
//   2 bytes     the version, 1
//   2 bytes     the body's form: 0 for whole blocks, or 1 for patches
//   8 bytes     the number of blocks that the filters have
//   8 bytes     the earlier filter's stamp
//   8 bytes     the later filter's stamp
//   8 bytes     the body's size in bytes
//   the body    the later filter's blocks, as they're saved, or patches (see patch.stet) for its new
//               bits, whichever is shorter
//   8 bytes     the CRC-64 (as in xz) of everything before it

part update_proofs

import crc
import ./block
import ./patch
import ./saved
import ./sizing { BlockCount }
import ./table { Table }

const magic = "BBLU"
const version: u16 = 1
const header_size = 40
const checksum_size = 8

// Where each of the header's numbers starts.
const version_at = 4
const form_at = 6
const block_count_at = 8
const start_stamp_at = 16
const end_stamp_at = 24
const body_size_at = 32

// Why no update could be made.
pub type MakeError = mismatched | loses_labels

MakeError is Shown {
  fn text(self) -> Text {
    match self {
      :mismatched => "the filters differ in their size or their number of probes"
      :loses_labels => "the later filter lacks some of the earlier one's labels"
    }
  }
}

// Why an update was refused.
pub type UpdateError = not_an_update | unknown_version(u16) | truncated | damaged | out_of_step

UpdateError is Shown {
  fn text(self) -> Text {
    match self {
      :not_an_update => "this isn't an update"
      :unknown_version(found) => "the update has version {found}, and only {version} is known"
      :truncated => "the update is shorter than it should be"
      :damaged => "the update is damaged"
      :out_of_step => "the update doesn't start from this filter"
    }
  }
}

// The answer to an update that wasn't refused.
pub type Outcome = applied | already_current

// The stamps of the filter that an update applies to, and of the one that it leads to.
pub data Stamps { start: u64, end: u64 }

type Form = blocks | patches

// An update whose bytes have been checked.
pub type Update { pub readonly stamps: Stamps, block_count: BlockCount, form: Form, body: [u8] }
  claim is_for(@body, @form, @block_count)

pub fn make(earlier: Table, later: Table) -> List<u8> fails MakeError {
  claim (fails :mismatched) == not earlier.has_shape_of(later)
  claim succeeds == (earlier.has_shape_of(later) and later.has_all_of(earlier))
  claim if succeeds {
    is_sound(result)
      and result.size <= 48 + 64 * later.block_count()
      and block_count_in(result) == later.block_count()
      and start_in(result) == saved.checksum_of(earlier)
      and end_in(result) == saved.checksum_of(later)
      and turns(result, earlier, later)
  }

  if not earlier.matches(later) { fail :mismatched }
  if not later.covers(earlier) { fail :loses_labels }

  count = later.block_count()
  stamps = Stamps { start: saved.checksum_of(earlier), end: saved.checksum_of(later) }
  match patch.between(earlier, later, limit: count * block.bytes / patch.bytes) {
    some(patches) => {
      var output = blank(body_size: patches.size * patch.bytes)
      patch.write_all(patches, edit body_of(edit output))
      proof patches_turn(body_in(output), patches, earlier, later)
      frame(edit output, :patches, count, stamps)
      output
    }
    none => {
      var output = blank(body_size: count * block.bytes)
      saved.write_blocks(later, 0, edit body_of(edit output))
      proof blocks_turn(body_in(output), earlier, later)
      frame(edit output, :blocks, count, stamps)
      output
    }
  }
}

fn blank(body_size: Size) -> List<u8> { List.filled(header_size + body_size + checksum_size, 0) }

fn body_of(whole: [u8]) -> edit [u8] {
  require whole.size >= header_size + checksum_size

  whole[header_size..whole.size - checksum_size]
}

// Writes the header and the checksum around a body that's already in place.
fn frame(edit output: [u8], form: Form, block_count: BlockCount, stamps: Stamps) {
  require output.size >= header_size + checksum_size
  claim body_in(output) == body_in(old output)
  claim if is_for(body_in(output), form, block_count) { is_sound(output) }
  claim form_in(output) == form and block_count_in(output) == block_count
  claim start_in(output) == stamps.start and end_in(output) == stamps.end

  end = output.size - checksum_size
  output[..magic.size].copy_from(magic)
  output.store_le16(version_at, version)
  output.store_le16(form_at, u16(Int(form)))
  output.store_le64(block_count_at, u64(block_count))
  output.store_le64(start_stamp_at, stamps.start)
  output.store_le64(end_stamp_at, stamps.end)
  output.store_le64(body_size_at, u64(end - header_size))
  output.store_le64(end, crc.crc64(0, output[..end]))
}

// Checks all of an update, so that nothing can go wrong once a filter has begun to change.
pub fn Update.read(input: [u8]) -> Update fails UpdateError {
  claim succeeds == is_sound(input)
  claim never fails :out_of_step
  claim if succeeds { result.is_read_from(input) }

  if not input.starts_with(magic) and not magic.bytes.starts_with(input) { fail :not_an_update }
  if input.size < header_size + checksum_size { fail :truncated }
  if input.load_le16(version_at) != version { fail :unknown_version(input.load_le16(version_at)) }

  end = input.size - checksum_size
  body = body_of(input)
  if body.size < input.load_le64(body_size_at) { fail :truncated }
  if body.size > input.load_le64(body_size_at) { fail :damaged }
  if input.load_le64(end) != crc.crc64(0, input[..end]) { fail :damaged }

  // The checksum doesn't stop an edit that was made on purpose.
  form = Form.all.get(input.load_le16(form_at)) else fail :damaged
  block_count = BlockCount.of(input.load_le64(block_count_at)) else fail :damaged
  if not fits(body, form, block_count) { fail :damaged }

  stamps = Stamps { start: input.load_le64(start_stamp_at), end: input.load_le64(end_stamp_at) }
  Update { stamps, block_count, form, body }
}

fn fits(body: [u8], form: Form, block_count: BlockCount) -> Bool {
  claim result == is_for(body, form, block_count)

  if form is :blocks { return body.size == block_count * block.bytes }

  for n in 0..body.size / patch.bytes {
    if patch.read(body, n).index >= block_count { return false }
  }

  body.size % patch.bytes == 0
}

pub fn Update.apply_to(self, edit bits: Table) -> Outcome fails UpdateError {
  spec had = saved.checksum_of(old bits)
  claim if had == @stamps.end {
    succeeds and result == :already_current and identical(bits, old bits)
  } else if had == @stamps.start and (old bits).block_count() == @block_count {
    succeeds and result == :applied and body_turns(@body, @form, old bits, bits)
  } else {
    fails :out_of_step and identical(bits, old bits)
  }

  stamp = saved.checksum_of(bits)
  if stamp == @stamps.end { return :already_current }

  // A stamp covers the size too, but an edited update may have the right stamp and the wrong size.
  if stamp != @stamps.start or bits.block_count() != @block_count { fail :out_of_step }

  match @form {
    :blocks => @merge_blocks(edit bits)
    :patches => @merge_patches(edit bits)
  }

  :applied
}

// The blocks are merged and not copied, so that not even an edited update can clear a bit.
fn Update.merge_blocks(self, edit bits: Table) {
  require @form is :blocks, bits.block_count() == @block_count
  claim body_turns(@body, :blocks, old bits, bits)

  for index in 0..@block_count {
    invariant bits.has_shape_of(old bits) and every i in 0..@block_count {
      every at: u32 {
        bits.is_set(i, at) == ((old bits).is_set(i, at) or (i < index and blocks_set(@body, i, at)))
      }
    }

    bits.set_bits(index, saved.read_block(@body, index))
  }
}

fn Update.merge_patches(self, edit bits: Table) {
  require @form is :patches, bits.block_count() == @block_count
  claim body_turns(@body, :patches, old bits, bits)

  for n in 0..@body.size / patch.bytes {
    // The table has gained just the bits of the patches so far.
    invariant bits.has_shape_of(old bits) and every i in 0..@block_count {
      every at: u32 {
        bits.is_set(i, at) == ((old bits).is_set(i, at) or patches_set(@body, n, i, at))
      }
    }

    one = patch.read(@body, n)
    bits.set_bits(Int(one.index), one.to_block())
  }
}
