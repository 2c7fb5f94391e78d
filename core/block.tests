// The plain version: a block is a set of positions.
fn positions(hash: u64, probes: Probes) -> Set<Int> {
  Set.of(List.filled_by(probes, probe => Int(position(hash, probe))))
}

fn set_bits(block: Block) -> Set<Int> {
  Set.of(List.filled_by(512, at => at).filter(at => (block[at / 32] >> (at % 32)) & 1 == 1))
}

test "adding sets the hash's bits, and changes no others" (
  start: Block,
  hash: u64,
  probes: Probes,
) {
  var block = start
  add(edit block, hash, Prober.new(probes))
  expect set_bits(block) == set_bits(start).union(positions(hash, probes))
  expect has(block, hash, Prober.new(probes))
}

test "a query agrees with the plain version" (block: Block, hash: u64, probes: Probes) {
  expect has(block, hash, Prober.new(probes)) == set_bits(block).has_all(positions(hash, probes))
}

// A generated block seldom has all but one of a hash's bits.
test "a query needs each of the hash's bits, and no others" {
  probes = each(1..=max_probes)
  hash = splitmix.mix(u64(probes))
  needed = positions(hash, probes)
  for at in 0..512 {
    var block = [u32.max_value(); words]
    block[at / 32] ^= u32(1) << (at % 32)
    expect has(block, hash, Prober.new(probes)) == (not needed.has(at))
  }
}

test "the match rate is the share of set bits, to the power of the probes" {
  expect match_rate(empty, 3) == 0.0
  expect match_rate([0x00ff_00ff; words], 3) == 0.125
  expect match_rate([u32.max_value(); words], 3) == 1.0
}
