// A filter's saved form. All numbers are little-endian.
//
//   4 bytes     "BBLM"
//   2 bytes     the version, 1, which also stands for the hash and the way that it picks bits
//   2 bytes     the number of probes, from 1 to 32
//   8 bytes     the number of blocks, at least 1
//   64 each     the blocks, lowest bit first
//   8 bytes     the CRC-64 (as in xz) of everything before it

part saved_proofs

import crc
import ./block { Block, Probes }
import ./room
import ./sizing { Shape }
import ./table { Table }

const magic = "BBLM"
const version: u16 = 1
const header_size = 16
const checksum_size = 8

// `checksum_of` works on this many blocks at a time.
const summed_blocks = 64

// Why a saved filter was refused.
pub type LoadError = not_a_filter | unknown_version(u16) | truncated | damaged

LoadError is Shown {
  fn text(self) -> Text {
    match self {
      :not_a_filter => "this isn't a saved filter"
      :unknown_version(found) => "the saved filter has version {found}, and only {version} is known"
      :truncated => "the saved filter is shorter than it should be"
      :damaged => "the saved filter is damaged"
    }
  }
}

// Whether the bytes have a possible header, the size that it gives, and the right checksum.
pub spec fn is_intact(input: [u8]) -> Bool {
  if input.size < 24 { return false }
  count = Int(input.load_le64(8))
  input.starts_with("BBLM")
    and input.load_le16(4) == 1
    and 1 <= input.load_le16(6) <= 32
    and 1 <= count <= 1 << 41
    and input.size == 24 + 64 * count
    and input.load_le64(input.size - 8) == crc.crc64_of(0, input[..input.size - 8])
}

// Whether the bytes have this block at this index.
pub spec fn has_block(body: [u8], index: Int, one: Block) -> Bool {
  0 <= index
    and 64 * index + 64 <= body.size
    and every i in 0..16 { body.load_le32(64 * index + 4 * i) == one[i] }
}

// Whether the bytes are the saved form of this table.
pub spec fn stores(input: [u8], bits: Table) -> Bool {
  is_intact(input)
    and input.load_le16(6) == bits.probes()
    and input.load_le64(8) == bits.block_count()
    and every index in 0..bits.block_count() {
      has_block(input[16..input.size - 8], index, bits.block_at(index))
    }
}

pub inline fn read_block(input: [u8], index: Size) -> Block {
  require (index + 1) * block.bytes <= input.size
  claim has_block(input, index, result)

  var found = block.empty
  for i in 0..block.words { found[i] = input.load_le32(block.bytes * index + 4 * i) }
  found
}

// Appends the blocks that the input holds.
fn read_blocks(input: [u8], edit blocks: List<Block>) {
  claim blocks.size == old blocks.size + input.size / block.bytes
  claim blocks[..old blocks.size] == old blocks
  claim every index in 0..input.size / block.bytes {
    has_block(input, index, blocks[old blocks.size + index])
  }

  for index in 0..input.size / block.bytes { blocks.push(read_block(input, index)) }
}

inline fn write_block(one: Block, index: Size, edit output: [u8]) {
  require (index + 1) * block.bytes <= output.size
  claim has_block(output, index, one)
  claim output[..block.bytes * index] == (old output)[..block.bytes * index]

  for i in 0..block.words { output.store_le32(block.bytes * index + 4 * i, one[i]) }
}

// Fills the output with the blocks from `first` on.
pub simd fn write_blocks(bits: Table, first: Size, edit output: [u8]) {
  require first + output.size / block.bytes <= bits.block_count()
  claim every index in 0..output.size / block.bytes {
    has_block(output, index, bits.block_at(first + index))
  }

  for index in 0..output.size / block.bytes {
    write_block(bits.block_at(first + index), index, edit output)
  }
}

fn header_of(bits: Table) -> [u8; header_size] {
  var header = [u8(0); header_size]
  header[..magic.size].copy_from(magic)
  header.store_le16(4, version)
  header.store_le16(6, u16(bits.probes()))
  header.store_le64(8, u64(bits.block_count()))
  header
}

// Checks the start of a saved form against its whole size, before any memory is taken for it.
fn read_header(start: [u8], size: Size) -> Shape fails LoadError {
  require start.size == min(size, header_size)

  if not start.starts_with(magic) and not magic.bytes.starts_with(start) { fail :not_a_filter }
  if size < header_size + checksum_size { fail :truncated }
  if start.load_le16(4) != version { fail :unknown_version(start.load_le16(4)) }
  probes = Probes.of(start.load_le16(6)) else fail :damaged

  count = start.load_le64(8)
  if count == 0 or count > sizing.max_blocks { fail :damaged }
  expected = header_size + Int(count) * block.bytes + checksum_size
  if size < expected { fail :truncated }
  if size > expected { fail :damaged }
  Shape { blocks: Int(count), probes }
}

pub fn encode(bits: Table) -> List<u8> {
  claim stores(result, bits)

  end = header_size + bits.block_count() * block.bytes
  var output = List.filled(end + checksum_size, u8(0))
  output[..header_size].copy_from(header_of(bits))
  write_blocks(bits, 0, edit output[header_size..end])
  output.store_le64(end, crc.crc64(0, output[..end]))
  output
}

pub fn decode(input: [u8]) -> Table fails LoadError {
  claim never panics
  claim succeeds == is_intact(input)
  claim if succeeds { stores(input, result) }

  shape = read_header(input.first_items(header_size), input.size)
  end = input.size - checksum_size
  if input.load_le64(end) != crc.crc64(0, input[..end]) { fail :damaged }

  var blocks = List<Block>()
  blocks.reserve_exact(room.to_hold(shape.blocks))
  read_blocks(input[header_size..end], edit blocks)
  Table.new(blocks, shape.probes)
}

// Returns where a block starts in the saved form.
inline fn offset_of(index: Size) -> Int { header_size + index * block.bytes }

// A claim can't name a parameter's calls, so `write` is only ever called through here. `_at` says
// where the piece belongs, for those claims.
inline fn write_piece<E>(_at: Size, piece: [u8], write: fn([u8]) fails E) fails E { write(piece) }

// Whether the pieces that have been written end at this offset.
pub spec fn has_written(size: Int) -> Bool {
  (size == 0 and not write_piece returned _)
    or (last write_piece(at, piece, _) returned _ and at + piece.size == size)
}

// Passes the bytes that `encode` would return to `write`, up to `piece_blocks` blocks at a time.
pub fn encode_in_pieces<E>(bits: Table, piece_blocks: Size, write: fn([u8]) fails E) fails E {
  require piece_blocks >= 1
  spec whole = encode(bits)
  claim before write_piece(at, piece, _) {
    has_written(at) and appears_at(whole, piece, at)
  } except [write]

  claim if succeeds { has_written(whole.size) } except [write]

  count = bits.block_count()
  var buffer = List.filled(min(piece_blocks, count) * block.bytes, u8(0))
  checksum = write_and_sum(bits, edit buffer, write)
  prove checksum.le_bytes()[..] == whole[offset_of(count)..]
  write_piece(offset_of(count), checksum.le_bytes(), write)
}

// Returns the checksum that `encode` would end with. It only needs 4 KiB, on the stack.
pub fn checksum_of(bits: Table) -> u64 {
  spec whole = encode(bits)
  claim result == whole.load_le64(whole.size - 8)

  var buffer = [u8(0); summed_blocks * block.bytes]
  write_and_sum(bits, edit buffer, _ => {})
}

// Passes the header to `write`, and then the blocks, a buffer at a time. Returns their checksum.
inline fn write_and_sum<E>(bits: Table, edit buffer: [u8], write: fn([u8]) fails E) -> u64 fails E {
  require buffer.size >= block.bytes
  spec whole = encode(bits)
  claim if succeeds { result == whole.load_le64(whole.size - 8) }

  header = header_of(bits)
  prove header[..] == whole[..header_size]
  write_piece(0, header, write)

  count = bits.block_count()
  var checksum = crc.crc64(0, header), first: Size = 0
  while first < count {
    invariant first <= count and has_written(offset_of(first))
    invariant checksum == crc.crc64_of(0, whole[..offset_of(first)])

    end = min(first + buffer.size / block.bytes, count)
    edit piece = buffer[..(end - first) * block.bytes]
    write_blocks(bits, first, edit piece)
    proof is_part_of_whole(whole, bits, first, end, piece)
    proof checksum_continues(whole, offset_of(first), offset_of(end))
    checksum = crc.crc64(checksum, piece)
    write_piece(offset_of(first), piece, write)
    first = end
  }

  checksum
}

// Fills the piece with the bytes at an offset. `read_at` is only ever called through here.
inline fn read_piece<E>(at: Size, edit piece: [u8], read_at: fn(Size, edit [u8]) -> Int fails E)
    fails LoadError | E {
  if read_at(at, edit piece) != piece.size { fail LoadError.truncated }
}

// Whether each piece that has been read is what the input has at that offset.
pub spec fn has_read_from(input: [u8]) -> Bool {
  every read_piece(at, piece, _) returned _ { appears_at(input, piece, at) }
}

// Does what `decode` would with the `size` bytes that `read_at` gives, up to `piece_blocks` blocks
// at a time.
pub fn decode_in_pieces<E>(
  size: Size,
  piece_blocks: Size,
  read_at: fn(Size, edit [u8]) -> Int fails E,
) -> Table fails LoadError | E {
  require piece_blocks >= 1
  claim every input: List<u8> {
    if succeeds and has_read_from(input) { size <= input.size and stores(input[..size], result) }
  } except [read_at]

  claim every input: List<u8> {
    if fails and has_read_from(input) and read_piece never failed and size <= input.size {
      not is_intact(input[..size])
    }
  } except [read_at]

  var header = List.filled(min(size, header_size), u8(0))
  read_piece(0, edit header, read_at)
  shape = read_header(header, size)

  count = shape.blocks
  var checksum = crc.crc64(0, header), first: Size = 0, blocks = List<Block>()
  var buffer = List.filled(min(piece_blocks, count) * block.bytes, u8(0))
  while first < count {
    invariant first <= count and blocks.size == first
    invariant every input: List<u8> {
      if has_read_from(input) { is_read_so_far(input, header, blocks, checksum) }
    }

    end = min(first + piece_blocks, count)
    edit piece = buffer[..(end - first) * block.bytes]
    read_piece(offset_of(first), edit piece, read_at)

    // The header agrees with `size`, but that doesn't show that so many bytes will come.
    blocks.reserve_exact(room.so_far(end, count) - first)
    spec (blocks_before, checksum_before) = (blocks, checksum)
    checksum = crc.crc64(checksum, piece)
    read_blocks(piece, edit blocks)
    prove every input: List<u8> {
      if has_read_from(input) { is_read_so_far(input, header, blocks, checksum) }
    } by {
      one_more_piece(input, header, blocks_before, checksum_before, piece, blocks)
    }

    first = end
  }

  var last = [u8(0); checksum_size]
  read_piece(offset_of(count), edit last, read_at)
  if last.load_le64(0) != checksum { fail LoadError.damaged }
  Table.new(blocks, shape.probes)
}
