// What an update's bytes mean, for claims, and lemmas about them. None of this is compiled.

part of update

// The parts of an update. They only mean anything if it's sound.
pub spec fn block_count_in(input: [u8]) -> Int { Int(input.le64(8) else 0) }

pub spec fn start_in(input: [u8]) -> u64 { input.le64(16) else 0 }

pub spec fn end_in(input: [u8]) -> u64 { input.le64(24) else 0 }

spec fn form_in(input: [u8]) -> Form {
  if input.le16(6) == 1 { :patches } else { :blocks }
}

spec fn body_in(input: [u8]) -> [u8] {
  if input.size < 48 { [] } else { input[40..input.size - 8] }
}

// Whether the body is whole, and only sets bits that a filter of this size has.
spec fn is_for(body: [u8], form: Form, block_count: Int) -> Bool {
  if form is :blocks { return body.size == 64 * block_count }
  body.size % 16 == 0 and every n in 0..body.size / 16 { body.load_le64(16 * n) < block_count }
}

// Whether the bytes have a possible header, the size that it gives, the right checksum, and a body
// that fits.
pub spec fn is_sound(input: [u8]) -> Bool {
  if input.size < 48 { return false }
  input.starts_with("BBLU")
    and input.load_le16(4) == 1
    and input.load_le16(6) <= 1
    and 1 <= block_count_in(input) <= 1 << 41
    and input.load_le64(32) == input.size - 48
    and input.load_le64(input.size - 8) == crc.crc64_of(0, input[..input.size - 8])
    and is_for(body_in(input), form_in(input), block_count_in(input))
}

pub spec fn Update.is_read_from(self, input: [u8]) -> Bool {
  @stamps.start == start_in(input)
    and @stamps.end == end_in(input)
    and @block_count == block_count_in(input)
    and @form == form_in(input)
    and @body == body_in(input)
}

// Whether a body of whole blocks has this bit.
spec fn blocks_set(body: [u8], index: Int, at: u32) -> Bool {
  0 <= index < body.size / 64 and block.is_set(saved.read_block(body, index), at)
}

// Whether one of a body's first `end` patches has this bit.
spec fn patches_set(body: [u8], end: Int, index: Int, at: u32) -> Bool {
  any n in 0..min(end, body.size / 16) {
    patch.read(body, n).index == index and patch.read(body, n).has(at)
  }
}

spec fn body_sets(body: [u8], form: Form, index: Int, at: u32) -> Bool {
  match form {
    :blocks => blocks_set(body, index, at)
    :patches => patches_set(body, body.size / 16, index, at)
  }
}

// Whether `after` has the bits that `before` has, and the body's, and no others.
spec fn body_turns(body: [u8], form: Form, before: Table, after: Table) -> Bool {
  after.has_shape_of(before) and every index in 0..after.block_count() {
    every at: u32 {
      after.is_set(index, at) == (before.is_set(index, at) or body_sets(body, form, index, at))
    }
  }
}

// Whether the update turns one table into the other.
pub spec fn turns(input: [u8], before: Table, after: Table) -> Bool {
  body_turns(body_in(input), form_in(input), before, after)
}

// The later table's blocks turn any table that it covers into it.
proof fn blocks_turn(body: [u8], earlier: Table, later: Table) {
  require earlier.has_shape_of(later), later.has_all_of(earlier)
  require body.size == 64 * later.block_count()
  require every index in 0..later.block_count() {
    saved.has_block(body, index, later.block_at(index))
  }

  claim body_turns(body, :blocks, earlier, later)
}

// So do patches for just its new bits.
proof fn patches_turn(body: [u8], found: [patch.Patch], earlier: Table, later: Table) {
  require earlier.has_shape_of(later), later.has_all_of(earlier)
  require body.size == 16 * found.size, every n, one in found { patch.read(body, n) == one }
  require every index in 0..later.block_count() {
    every at: u32 {
      patch.any_sets(found, index, at) == patch.is_new(earlier, later, index, at)
    }
  }

  claim body_turns(body, :patches, earlier, later)

  // The bytes set what the patches do. The proof takes several times as long without this.
  prove every index in 0..later.block_count() {
    every at: u32 {
      patches_set(body, found.size, index, at) == patch.any_sets(found, index, at)
    }
  }
}

// No two sound updates differ in just one byte.
pub proof fn shows_change(input: [u8], at: Size, byte: u8) {
  require is_sound(input), at < input.size, byte != input[at]
  claim not is_sound(input.with_item_at(at, byte))

  end = input.size - 8
  if at < end { crc.crc64_shows_change(0, input[..end], at, byte) }
}
