// Turns a label into 64 well-mixed bits. plain_hash.stet defines the result, and this module has
// two fast ways to get it, for labels whose sizes are too mixed for the processor to guess.
//
// The hash has no secret: someone could craft labels that collide, and cause false alarms.

import ./plain_hash

must not panic

const first_salt: u64 = 0x243f_6a88_85a3_08d3
const second_salt: u64 = 0x1319_8a2e_0370_7344
const third_salt: u64 = 0xa409_3822_299f_31d0
const fourth_salt: u64 = 0x082e_fa98_ec4e_6c89

// This takes the same steps for any label of 8 to 32 bytes, so it's the faster way when nothing has
// to wait for the result.
pub inline fn of(label: [u8]) -> u64 {
  claim result == plain_hash.of(label)

  size = label.size
  if size < 8 { return of_tiny(label) }

  // A short label has no use for this, and only needs its loads to stay in bounds.
  opening = mix(second_salt, label.load_le64(0), label.load_le64(min(8, size - 8)))
  state = mix_middle(label, if size > 16 { opening } else { second_salt })
  prove state == if size > 16 { plain_hash.last_state(label, 0, second_salt) } else { second_salt }
  finish(label.load_le64(max(size - 16, 0)), label.load_le64(size - 8) ^ state, size)
}

// This takes the fewest instructions, at the price of a branch on the size. It's the faster way
// when a wait for memory follows, since the processor then gets through more labels as it waits.
pub inline fn of_by_size(label: [u8]) -> u64 {
  claim result == plain_hash.of(label)

  size = label.size
  if size > 16 {
    state = mix_middle(label, mix(second_salt, label.load_le64(0), label.load_le64(8)))
    return finish(label.load_le64(size - 16), label.load_le64(size - 8) ^ state, size)
  }

  if size < 8 { return of_tiny(label) }
  finish(label.load_le64(0), label.load_le64(size - 8) ^ second_salt, size)
}

// Mixes in the bytes of a label that lie between its first 16 and its last 16.
inline fn mix_middle(label: [u8], start: u64) -> u64 {
  claim result == plain_hash.last_state(label, 16, start)

  if label.size <= 32 { return start }

  // A counted loop would be unrolled, and would take registers from the common sizes.
  var state = start, rest = label[16..]
  while rest.size > 16 {
    invariant rest.size <= label.size and rest == label[label.size - rest.size..]
    invariant plain_hash.last_state(label, label.size - rest.size, state)
      == plain_hash.last_state(label, 16, start)

    state = mix(state, rest.load_le64(0), rest.load_le64(8))
    rest = rest[16..]
  }

  state
}

inline fn of_tiny(label: [u8]) -> u64 {
  require label.size < 8

  size = label.size
  var first = u64(0), second = u64(0)
  if size >= 4 {
    (first, second) = (u64(label.load_le32(0)), u64(label.load_le32(size - 4)))
  } else if size > 0 {
    (first, second) = (u64(label[0]) | (u64(label[size / 2]) << 8), u64(label[size - 1]))
  }

  finish(first, second ^ second_salt, size)
}

inline fn mix(state: u64, first: u64, second: u64) -> u64 {
  fold(first ^ first_salt, second ^ state)
}

inline fn finish(first: u64, second: u64, size: Size) -> u64 {
  salted = first ^ first_salt
  fold((salted *% second) ^ third_salt ^ u64(size), salted.mul_high(second) ^ fourth_salt)
}

// Combines the two halves of a 128-bit product.
inline fn fold(a: u64, b: u64) -> u64 { (a *% b) ^ a.mul_high(b) }
