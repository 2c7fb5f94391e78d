import /tests/spoiling { cut_copies, spoiled_copies }

type Count = Int where 1 <= it <= 9

fn table_of(hashes: [u64], count: Count, probes: Probes) -> Table {
  var bits = Table.empty(count, probes)
  for hash in hashes { bits.add(hash) }
  bits
}

type Outcome = loaded(Table) | refused(LoadError)

fn whole_outcome(input: [u8]) -> Outcome {
  :loaded(decode(input) catch e { return :refused(e) })
}

// The input is said to have `size` bytes, which may be more than it has.
fn outcome_in_pieces(input: [u8], size: Size, piece_blocks: Count) -> Outcome {
  var next = 0
  bits = decode_in_pieces(size, piece_blocks, (at, edit buffer) => {
    if at != next { panic("the pieces weren't asked for in order") }
    got = input[at..].first_items(buffer.size)
    buffer[..got.size].copy_from(got)
    next += got.size
    got.size
  }) catch e {
    return :refused(e)
  }

  :loaded(bits)
}

test "pieces of any size make the same saved form, and load the same" (
  hashes: List<u64>,
  count: Count,
  probes: Probes,
  piece_blocks: Count,
) {
  bits = table_of(hashes, count, probes)
  var output = List<u8>()
  encode_in_pieces(bits, piece_blocks, piece => output.extend(piece))
  expect output == encode(bits)
  expect outcome_in_pieces(output, output.size, piece_blocks) == :loaded(bits)
}

test "a cut, lengthened or damaged input is refused in pieces, for the same reason as whole" {
  whole = encode(table_of([1 << 20, 1 << 63, u64.max_value()], 3, 6))
  for input in spoiled_copies(whole) {
    expect whole_outcome(input) is :refused(_)
    expect outcome_in_pieces(input, input.size, 2) == whole_outcome(input)
  }
}

// The rest of the buffer may hold just the right bytes, left over from the piece before.
test "a read that comes up short, or reports too much, is refused" {
  whole = encode(Table.empty(3, 6))
  bad_read = each(0..5)
  error = each(-1, 1)
  var reads = 0
  expect decode_in_pieces(whole.size, 1, (at, edit buffer) => {
    buffer.copy_from(whole[at..at + buffer.size])
    reads += 1
    if reads - 1 == bad_read { buffer.size + error } else { buffer.size }
  }) fails LoadError.truncated
}

test "an input that ends before the size that was given is truncated" {
  whole = encode(table_of([1 << 63], 3, 6))
  for input in cut_copies(whole) {
    expect outcome_in_pieces(input, whole.size, 2) == :refused(:truncated)
  }
}

test "the checksum that's worked out alone is the one that's saved" (hashes: List<u64>) {
  var bits = Table.empty(each(1, summed_blocks, summed_blocks + 1, 3 * summed_blocks - 1), 6)
  for hash in hashes { bits.add(hash) }
  whole = encode(bits)
  expect checksum_of(bits) == whole.load_le64(whole.size - 8)
}
