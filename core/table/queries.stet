// Three ways to ask about a hash, which all give the same answer. `has` suits any table, and each
// of the others is faster because it requires more.

part of table

pub inline fn Table.has(self, hash: u64) -> Bool {
  claim result == @holds(hash)

  found = @block_at(@index_of(hash))
  proof block.holds_by_bits(found, hash, @probes())
  block.has(found, hash, @prober)
}

pub inline fn Table.has_when_settled(self, hash: u64) -> Bool {
  proved require @is_settled()
  claim result == @holds(hash)

  proof block.holds_by_bits(@blocks[@index_of(hash)], hash, @probes())
  block.has(@blocks[@index_of(hash)], hash, @prober)
}

// Whether a query needs no branch: no label is waiting, and one round makes all of the probes.
pub inline fn Table.is_branch_free(self) -> Bool { @is_settled() and @prober.has_one_round() }

pub inline fn Table.has_branch_free(self, hash: u64) -> Bool {
  proved require @is_branch_free()
  claim result == @holds(hash)

  proof block.holds_by_bits(@blocks[@index_of(hash)], hash, @probes())
  block.has_in_one_round(@blocks[@index_of(hash)], hash, @prober)
}
