import splitmix

// The plain version sets each hash's bits at once, and picks its block by a division.
fn add_plainly(edit blocks: [Block], hash: u64, probes: Probes) {
  index = Int(i128(hash) * i128(blocks.size) / (i128(1) << 64))
  block.add(edit blocks[index], hash, Prober.new(probes))
}

type Step = add(u8) | add_fetched(u8) | ask(u8)
type Count = Int where 1 <= it <= 40

// So few blocks would have no backlog. It's started by hand, so that many hashes wait for each.
test "a backlog changes no block and no answer" (steps: List<Step>, count: Count, probes: Probes) {
  var plain = List.filled(count, block.empty)
  add_plainly(edit plain, 0, probes)
  var table = Table.empty(count, probes)
  table.backlog = Backlog.of(0, 0)

  for step in steps {
    :add(n) | :add_fetched(n) | :ask(n) = step
    hash = splitmix.mix(u64(n))
    if step is :add(_) { table.add(hash) }
    if step is :add_fetched(_) { table.add_fetched(hash) }
    if step is not :ask(_) { add_plainly(edit plain, hash, probes) }
    expect table.has(hash) == Table.new(plain, probes).has(hash)
  }

  expect List.filled_by(count, index => table.block_at(index)) == plain
}

test "only a large table has a backlog, and its hashes are found as they pass through it" {
  count = each(backlog_from - 1, backlog_from)
  hashes = List.filled_by(3 * backlog_size, n => splitmix.mix(u64(n)))
  var plain = List.filled(count, block.empty)
  var table = Table.empty(count, 12)
  for i, hash in hashes {
    expect not table.has(hash)
    table.add(hash)
    add_plainly(edit plain, hash, 12)
    expect hashes[..i + 1].all(earlier => table.has(earlier))
  }

  expect (table.blocks == plain) == (count < backlog_from)
  expect List.filled_by(count, index => table.block_at(index)) == plain
}

test "spare room doesn't count as blocks" {
  count = each(1, room.scanner_memory + 1)
  expect Table.empty(count, 6).block_count() == count
}

// Returns the lowest hash that belongs in a block.
fn first_hash(index: Int, count: Int) -> u64 {
  u64(((i128(index) << 64) + i128(count - 1)) / i128(count))
}

// Each hash is alone in its table, so no other's bits can hide a miss.
test "the hashes at the edges of every block are found after halving" {
  count = each(2..=40)
  half_count = (count + 1) / 2
  edges = List.filled_by(count, index => first_hash(index, count))
    + List.filled_by(half_count, index => first_hash(index, half_count))
  for hash in edges + edges.map(edge => edge -% 1) {
    var table = Table.empty(count, 6)
    table.add(hash)
    expect table.halved().has(hash)
  }
}

test "halving folds each pair of blocks, and the one before them only if the count is odd" {
  (count, sources) = each((2, "01"), (3, "01 12"), (6, "01 23 45"), (7, "01 123 345 56"))

  // Block n has only bit n.
  var table = Table.empty(count, 6)
  for index in 0..count { block.set(edit table.blocks[index], u32(index)) }

  var expected = List<Block>()
  for digits in sources.words() {
    var folded = block.empty
    for digit in digits.bytes { block.set(edit folded, u32(digit - '0')) }
    expected.push(folded)
  }

  expect table.halved() == Table.new(expected, 6)
}
