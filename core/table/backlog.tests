import splitmix

// The plain version sets each hash's bits at once, and picks its block by a division.
fn add_plainly(edit blocks: [Block], hash: u64, probes: Probes) {
  index = Int(i128(hash) * i128(blocks.size) / (i128(1) << 64))
  block.add(edit blocks[index], hash, Prober.new(probes))
}

type Step = add(u8) | add_fetched(u8) | ask(u8)
type Count = Int where 1 <= it <= 40

// So few blocks would have no backlog. It's started by hand, so that many hashes wait for each.
test "a backlog changes no block and no answer" (steps: List<Step>, count: Count, probes: Probes) {
  var plain = List.filled(count, block.empty)
  add_plainly(edit plain, 0, probes)
  var table = Table.empty(count, probes)
  table.backlog = Backlog.of(0, 0)

  for step in steps {
    :add(n) | :add_fetched(n) | :ask(n) = step
    hash = splitmix.mix(u64(n))
    if step is :add(_) { table.add(hash) }
    if step is :add_fetched(_) { table.add_fetched(hash) }
    if step is not :ask(_) { add_plainly(edit plain, hash, probes) }
    expect table.has(hash) == Table.new(plain, probes).has(hash)
  }

  expect List.filled_by(count, index => table.block_at(index)) == plain
}

test "only a large table has a backlog, and its hashes are found as they pass through it" {
  count = each(backlog_from - 1, backlog_from)
  hashes = List.filled_by(3 * backlog_size, n => splitmix.mix(u64(n)))
  var plain = List.filled(count, block.empty)
  var table = Table.empty(count, 12)
  for i, hash in hashes {
    expect not table.has(hash)
    table.add(hash)
    add_plainly(edit plain, hash, 12)
    expect hashes[..i + 1].all(earlier => table.has(earlier))
  }

  expect (table.blocks == plain) == (count < backlog_from)
  expect List.filled_by(count, index => table.block_at(index)) == plain
}
