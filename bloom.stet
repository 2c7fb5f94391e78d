// A blocked Bloom filter: a compact set of labels that can say "certainly not" or "possibly".
//
//     var redirected = bloom.Filter.new(capacity: 1_000_000, false_alarm_rate: 0.01)
//     redirected.add("RR123456785GB")
//     if redirected.might_contain(label) { ask_the_register(label) }
//
// A label is any text or bytes. Its hash picks one block the size of a cache line, and all of its
// bits are set or tested there.

pub module

part bloom_proofs, bloom_tuning

import ./core/block
import ./core/hash
import ./core/saved
import ./core/sizing { Shape }
import ./core/table { Table }
import ./core/update { Update }

// How many bits each label sets, from 1 to 32.
pub type Probes = block.Probes

// The answer to an update that wasn't refused: `:applied` or `:already_current`.
pub type Outcome = update.Outcome

// The stamps that an update takes a filter between: its `start` and its `end`.
pub type Stamps = update.Stamps

pub type Filter { bits: Table, pub readonly probes: Probes } where probes == bits.probes()

// Makes an empty filter that keeps to a false alarm rate, such as 0.01 for 1%, until it holds
// `capacity` different labels. It reserves all of its memory now, and the program stops if there
// isn't that much. The system may only supply the pages as labels are added.
pub fn Filter.new(capacity: Size, false_alarm_rate: F64) -> Filter fails PlanError {
  claim never panics
  claim if succeeds {
    result.size_in_bytes() == bytes_needed(capacity, false_alarm_rate)
  }

  claim if succeeds { result.is_empty() }
  claim if succeeds {
    every label: Fingerprint { not result.reports(label) }
  }

  shape = plan(capacity, false_alarm_rate)
  bits = Table.empty(shape.blocks, shape.probes)
  proof table.empty_holds_nothing(bits)
  Filter.of(bits)
}

// Returns the memory that `Filter.new` would take, so that a caller can check it first.
pub fn bytes_needed(capacity: Size, false_alarm_rate: F64) -> Size fails PlanError {
  claim never panics

  plan(capacity, false_alarm_rate).blocks * block.bytes
}

// Adds a label. Past the filter's capacity this still works, but false alarms grow more common.
pub inline fn Filter.add(edit self, label: [u8]) {
  claim @is_with(old self, [Fingerprint.of(label)])
  claim @reports(Fingerprint.of(label))
  claim every other: Fingerprint {
    if (old self).reports(other) { @reports(other) }
  }

  claim never panics
  claim never allocates

  add_hash(edit @bits, hash.of(label))
}

// Returns false only if the label was never added.
pub inline fn Filter.might_contain(self, label: [u8]) -> Bool {
  claim result == @reports(Fingerprint.of(label))
  claim never panics
  claim never allocates

  if @bits.is_settled() { ask_settled(@bits, label) } else { ask(@bits, label) }
}

// A label's hash, for the calls that take many labels at once. It suits any filter.
pub type Fingerprint { hashed: u64 }

pub inline fn Fingerprint.of(label: [u8]) -> Fingerprint {
  claim never panics
  claim never allocates

  Fingerprint { hashed: hash.of(label) }
}

// Adds each label, as `add` would.
pub simd fn Filter.add_each(edit self, labels: [Fingerprint]) {
  claim @is_with(old self, labels)
  claim every label in labels { @reports(label) }
  claim every other: Fingerprint {
    if (old self).reports(other) { @reports(other) }
  }

  claim never panics
  claim never allocates

  for i in 0..min(lookahead, labels.size) { @bits.fetch(labels[i].hashed) }
  for i, label in labels {
    invariant @is_with(old self, labels[..i])
    invariant every done in labels[..i] { @reports(done) }

    if i + lookahead < labels.size { @bits.fetch(labels[i + lookahead].hashed) }
    @bits.add_fetched(label.hashed)
  }
}

// Sets each answer to what `might_contain` would return for that label, but faster. A batch of a
// few hundred is enough.
pub simd fn Filter.might_contain_each(self, labels: [Fingerprint], edit answers: [Bool]) {
  require answers.size == labels.size
  claim every i, label in labels { answers[i] == @reports(label) }
  claim never panics
  claim never allocates

  if @bits.is_branch_free() {
    answer_each(@bits, labels, edit answers, is_branch_free: true)
  } else {
    answer_each(@bits, labels, edit answers, is_branch_free: false)
  }
}

// Returns the memory that the filter's bits take.
pub fn Filter.size_in_bytes(self) -> Size { @bits.block_count() * block.bytes }

// Returns the chance that a label that was never added is reported as possibly present, going by
// the bits that are set now. It reads the whole filter. Use it to tell when one is overfull.
pub fn Filter.current_false_alarm_rate(self) -> F64 {
  var total = 0.0
  for index in 0..@bits.block_count() { total += block.match_rate(@bits.block_at(index), @probes) }
  total / F64(@bits.block_count())
}

// Returns the filter's saved form, which is the same on every machine.
pub fn Filter.to_bytes(self) -> List<u8> {
  claim @is_saved_as(result)
  claim never panics

  saved.encode(@bits)
}

// Loads what `to_bytes` returned. A checksum catches accidental damage, but not deliberate edits.
pub fn Filter.from_bytes(input: [u8]) -> Filter fails LoadError {
  claim never panics
  claim succeeds == saved.is_intact(input)
  claim if succeeds { result.is_saved_as(input) }

  Filter.of(saved.decode(input))
}

// Passes the saved form to `write` in pieces, and so takes half the memory that `to_bytes` does.
//
//     io.save_with(path, write => filter.save(write))
pub fn Filter.save<E>(self, write: fn([u8]) fails E) fails E {
  // Each piece is the next part of what `to_bytes` returns, and none is left out.
  claim before saved.write_piece(at, piece, _) {
    saved.has_written(at) and appears_at(@to_bytes(), piece, at)
  } except [write]

  claim if succeeds { saved.has_written(@to_bytes().size) } except [write]

  // It fails just if `write` does, and then writes no more.
  claim fails == (saved.write_piece failed _) except [write]
  claim before saved.write_piece(_, _, _) { saved.write_piece never failed } except [write]

  saved.encode_in_pieces(@bits, piece_blocks, write)
}

// Loads a saved form of `size` bytes in pieces, and so takes half the memory that `from_bytes`
// does. `read_at` has to fill a buffer with the bytes at an offset, and return how many it got.
// Offsets are asked for in order, and a buffer that isn't filled means that the input was
// truncated, so read from a socket until it's full. An input that's really as long as `size` takes
// that much memory, even if it's damaged.
//
//     file = io.open(path)
//     filter = Filter.load(file.size(), (at, edit buffer) => file.read_at(at, edit buffer))
pub fn Filter.load<E>(size: Size, read_at: fn(Size, edit [u8]) -> Int fails E) -> Filter
    fails LoadError | E {
  // If it succeeds, every piece was read in full, and the filter is the one that they're the saved
  // form of. So it refuses all that `from_bytes` would.
  claim if succeeds { saved.read_piece never failed } except [read_at]
  claim every input: List<u8> {
    if succeeds and saved.has_read_from(input) {
      size <= input.size and result.is_saved_as(input[..size])
    }
  } except [read_at]

  // It refuses nothing else, unless a read fails or comes up short.
  claim every input: List<u8> {
    if fails
        and saved.has_read_from(input)
        and saved.read_piece never failed
        and size <= input.size {
      not saved.is_intact(input[..size])
    }
  } except [read_at]

  // It never asks for a byte past the size that it was given.
  claim before saved.read_piece(at, piece, _) { at + piece.size <= size } except [read_at]

  Filter.of(saved.decode_in_pieces(size, piece_blocks, read_at))
}

// Adds all of another filter's labels, even past this one's capacity. If the two don't match, it
// fails and changes nothing.
pub fn Filter.merge(edit self, other: Filter) fails MergeError {
  claim succeeds == (old self).matches(other)
  claim if fails { identical(self, old self) } else { @is_union_of(old self, other) }
  claim every label: Fingerprint {
    if succeeds and ((old self).reports(label) or other.reports(label)) { @reports(label) }
  }

  claim never panics
  claim never allocates

  if not @bits.matches(other.bits) { fail :mismatched }
  @bits.merge(other.bits)
}

// Returns a number that stands for the filter's contents, and is the same on every machine. It's
// the checksum of the saved form, so it reads the whole filter.
pub fn Filter.stamp(self) -> u64 {
  claim result == @to_bytes().load_le64(@to_bytes().size - 8)
  claim never panics
  claim never allocates

  saved.checksum_of(@bits)
}

// Returns the bytes to send, to turn the earlier filter into the later one. It fails if the two
// don't match, or else if the earlier has any bit that the later lacks.
pub fn make_update(earlier: Filter, later: Filter) -> List<u8> fails MakeError {
  claim (fails :mismatched) == not earlier.matches(later)
  claim succeeds == (earlier.matches(later) and later.has_all_of(earlier))
  claim if succeeds {
    update.is_sound(result)
      and update.block_count_in(result) * 64 == later.size_in_bytes()
      and update.start_in(result) == earlier.stamp()
      and update.end_in(result) == later.stamp()
      and later.is_updated(earlier, result)
  }

  claim if succeeds { result.size <= later.to_bytes().size + 24 }
  claim never panics

  update.make(earlier.bits, later.bits)
}

// Returns an update's stamps. It fails unless the bytes are a whole, sound update.
pub fn update_stamps(input: [u8]) -> Stamps fails UpdateError {
  claim succeeds == update.is_sound(input) and not fails :out_of_step
  claim if succeeds {
    result.start == update.start_in(input) and result.end == update.end_in(input)
  }

  claim never panics

  Update.read(input).stamps
}

// Applies an update in place, unless the filter is already at its end. It fails if the bytes aren't
// a whole, sound update, or with `:out_of_step` if the filter is at neither of its stamps. Then
// nothing has changed, and the filter may lack labels: ask the register until it has caught up.
pub fn Filter.apply(edit self, input: [u8]) -> Outcome fails UpdateError {
  spec had = (old self).stamp()
  claim if not update.is_sound(input) {
    fails and not fails :out_of_step
  } else if had == update.end_in(input) {
    succeeds and result == :already_current
  } else if had == update.start_in(input)
      and @size_in_bytes() == update.block_count_in(input) * 64 {
    succeeds and result == :applied and @is_updated(old self, input)
  } else {
    fails :out_of_step
  }

  claim if fails or result == :already_current { identical(self, old self) }

  // These hold for any bytes at all, even ones that were edited on purpose.
  claim @matches(old self) and @has_all_of(old self)
  claim every label: Fingerprint {
    if (old self).reports(label) { @reports(label) }
  }

  claim never panics
  claim never allocates

  Update.read(input).apply_to(edit @bits)
}

// Returns a filter with half as many blocks, rounded up, that reports every label that this one
// does. It gives more false alarms, most of all if this one has an odd number of blocks, so check
// its `current_false_alarm_rate`. It fails if there's only one block.
pub fn Filter.half_size_copy(self) -> Filter fails HalveError {
  claim fails == (@size_in_bytes() == 64)
  claim if succeeds { result.is_half_of(self) }
  claim every label: Fingerprint {
    if succeeds and @reports(label) { result.reports(label) }
  }

  claim never panics

  if @bits.block_count() == 1 { fail :too_small }
  Filter.of(@bits.halved())
}

// Why no filter could be planned.
pub type PlanError = bad_rate | out_of_reach

PlanError is Shown {
  fn text(self) -> Text {
    match self {
      :bad_rate => "a false alarm rate has to be above 0 and below 1"
      :out_of_reach => "no filter can hold that many labels at so low a false alarm rate"
    }
  }
}

// Why a saved filter was refused.
pub type LoadError = saved.LoadError

// Why a merge was refused. Two filters *match* if they have the same size and the same number of
// probes, whatever was planned.
pub type MergeError = | mismatched

MergeError is Shown {
  fn text(self) -> Text { MakeError.mismatched.text() }
}

// Why no update could be made.
pub type MakeError = update.MakeError

// Why an update was refused.
pub type UpdateError = update.UpdateError

// Why no half-size copy could be made.
pub type HalveError = | too_small

HalveError is Shown {
  fn text(self) -> Text { "a filter of one block is too small to halve" }
}

fn Filter.of(take bits: Table) -> Filter {
  probes = bits.probes()
  Filter { bits, probes }
}

fn plan(capacity: Size, false_alarm_rate: F64) -> Shape fails PlanError {
  if not (0.0 < false_alarm_rate < 1.0) { fail :bad_rate }
  sizing.smallest_shape(capacity, false_alarm_rate) else fail :out_of_reach
}
