// Returns the lowest hash that belongs in a block.
fn first_hash(index: Int, count: Int) -> u64 {
  u64(((i128(index) << 64) + i128(count - 1)) / i128(count))
}

// Each hash is alone in its table, so no other's bits can hide a miss.
test "the hashes at the edges of every block are found after halving" {
  count = each(2..=40)
  half_count = (count + 1) / 2
  edges = List.filled_by(count, index => first_hash(index, count))
    + List.filled_by(half_count, index => first_hash(index, half_count))
  for hash in edges + edges.map(edge => edge -% 1) {
    var table = Table.empty(count, 6)
    table.add(hash)
    expect table.halved().has(hash)
  }
}

test "halving folds each pair of blocks, and the one before them only if the count is odd" {
  (count, sources) = each((2, "01"), (3, "01 12"), (6, "01 23 45"), (7, "01 123 345 56"))

  // Block n has only bit n.
  var table = Table.empty(count, 6)
  for index in 0..count { block.set(edit table.blocks[index], u32(index)) }

  var expected = List<Block>()
  for digits in sources.words() {
    var folded = block.empty
    for digit in digits.bytes { block.set(edit folded, u32(digit - '0')) }
    expected.push(folded)
  }

  expect table.halved() == Table.new(expected, 6)
}
