// The helpers and sizes that are only there to make bloom.stet's calls fast.

part of bloom

// A large filter's time goes on waiting for memory, so a batch fetches this many blocks ahead.
const lookahead = 48

// `save` and `load` work on 256 KiB at a time, which stays in the cache.
const piece_blocks = 4096

// Only this part needs vectors. The hash is faster in the caller's own loop.
simd fn add_hash(edit bits: Table, hashed: u64) {
  claim bits.holds(hashed) and bits.is_with(old bits, hashed)

  bits.add(hashed)
}

// The fewer instructions a query has, the more of them can wait for memory at once. So a table that
// has no backlog gets a function of its own, which needs no stack frame.
simd fn ask_settled(bits: Table, label: [u8]) -> Bool {
  proved require bits.is_settled()
  claim result == bits.holds(Fingerprint.of(label).hashed)

  bits.has_when_settled(hash.of_by_size(label))
}

simd fn ask(bits: Table, label: [u8]) -> Bool {
  claim result == bits.holds(Fingerprint.of(label).hashed)

  bits.has(hash.of_by_size(label))
}

// Each caller gets its own copy of these loops, with `is_branch_free` folded in.
inline fn answer_each(
  bits: Table,
  labels: [Fingerprint],
  edit answers: [Bool],
  is_branch_free: Bool,
) {
  require answers.size == labels.size
  proved require is_branch_free == bits.is_branch_free()

  for i in 0..min(lookahead, labels.size) { bits.fetch(labels[i].hashed) }

  tail = max(labels.size - lookahead, 0)
  for i in 0..tail {
    invariant every done in 0..i { answers[done] == bits.holds(labels[done].hashed) }

    bits.fetch(labels[i + lookahead].hashed)
    answers[i] = answer(bits, labels[i], is_branch_free)
  }

  for i in tail..labels.size {
    invariant every done in 0..i { answers[done] == bits.holds(labels[done].hashed) }

    answers[i] = answer(bits, labels[i], is_branch_free)
  }
}

inline fn answer(bits: Table, label: Fingerprint, is_branch_free: Bool) -> Bool {
  proved require is_branch_free == bits.is_branch_free()

  if is_branch_free { bits.has_branch_free(label.hashed) } else { bits.has(label.hashed) }
}
