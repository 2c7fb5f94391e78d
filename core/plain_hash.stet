// Says what a label's hash is, as plainly as it can. Only claims and tests call this, to check the
// faster code in hash.stet.
//
// Saved filters depend on these exact results, so any change here needs a new format version.

// The first 256 bits of the fraction of pi. None is ASCII, so text can't cancel one out and turn a
// product into zero.
const first_salt: u64 = 0x243f_6a88_85a3_08d3
const second_salt: u64 = 0x1319_8a2e_0370_7344
const third_salt: u64 = 0xa409_3822_299f_31d0
const fourth_salt: u64 = 0x082e_fa98_ec4e_6c89

pub spec fn of(label: [u8]) -> u64 {
  size = label.size
  if size <= 16 {
    (first, second) = short_words(label)
    return finish(first, second ^ second_salt, size)
  }

  // The last 16 bytes may overlap the ones that were mixed in before.
  state = last_state(label, 0, second_salt)
  finish(label.load_le64(size - 16), label.load_le64(size - 8) ^ state, size)
}

// Mixes in 16 bytes at a time from `at` on, until no more than 16 are left.
pub spec fn last_state(label: [u8], at: Size, state: u64) -> u64 {
  decreases label.size - at

  if at + 16 >= label.size { return state }
  next = fold(label.load_le64(at) ^ first_salt, label.load_le64(at + 8) ^ state)
  last_state(label, at + 16, next)
}

// Returns two words that hold every byte of a short label between them.
spec fn short_words(label: [u8]) -> (u64, u64) {
  size = label.size
  if size >= 8 { return (label.load_le64(0), label.load_le64(size - 8)) }
  if size >= 4 {
    return (u64(label.load_le32(0)), u64(label.load_le32(size - 4)))
  }

  if size == 0 { return (0, 0) }
  (u64(label[0]) | (u64(label[size / 2]) << 8), u64(label[size - 1]))
}

// The size is mixed in after the first product, where the label's own bytes can't undo it.
spec fn finish(first: u64, second: u64, size: Size) -> u64 {
  salted = first ^ first_salt
  fold((salted *% second) ^ third_salt ^ u64(size), salted.mul_high(second) ^ fourth_salt)
}

// Combines the two halves of a 128-bit product.
spec fn fold(a: u64, b: u64) -> u64 { (a *% b) ^ a.mul_high(b) }
