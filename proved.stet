// Rules that span several calls, or that need a closure to be passed. Each function makes the real
// calls, and each rule that returns a Bool is proved to return true.

import io
import ./bloom { Filter, Fingerprint }
import ./core/saved
import ./core/update

// A label that was added is found by both kinds of query, whatever is added after it.
pub fn is_never_missed(
  take start: Filter,
  label: [u8],
  later: [List<u8>],
  batch: [Fingerprint],
) -> Bool {
  claim result

  var filter = start
  filter.add(label)
  for other in later {
    invariant filter.reports(Fingerprint.of(label))

    filter.add(other)
  }

  filter.add_each(batch)

  var answers = [false]
  filter.might_contain_each([Fingerprint.of(label)], edit answers)
  filter.might_contain(label) and answers[0]
}

// A new filter rules out every label, whatever it was planned for.
pub fn starts_empty(capacity: Size, false_alarm_rate: F64, label: [u8]) -> Bool {
  claim result

  filter = Filter.new(capacity, false_alarm_rate) catch _ { return true }
  not filter.might_contain(label)
}

// A saved filter always loads, whole or in pieces, and then gives the same answer for every label.
pub fn loads_with_the_same_answers(filter: Filter, label: [u8]) -> Bool {
  claim succeeds and result

  whole = filter.to_bytes()
  loaded = Filter.from_bytes(whole)
  in_pieces = load_in_pieces(whole)
  proof bloom.same_if_saved_alike(filter, loaded, whole)
  proof bloom.same_if_saved_alike(filter, in_pieces, whole)
  answer = filter.might_contain(label)
  loaded.might_contain(label) == answer and in_pieces.might_contain(label) == answer
}

// One call that adds labels.
pub type Addition = single(List<u8>) | batch(List<Fingerprint>)

fn Addition.add_to(self, edit filter: Filter) {
  match self {
    :single(label) => filter.add(label)
    :batch(labels) => filter.add_each(labels)
  }
}

// Two filters with one saved form, such as one that was saved and one that was loaded, go on
// agreeing: after the same additions they give the same answers, and are saved as the same bytes.
pub fn stay_the_same(take one: Filter, take other: Filter, later: [Addition], label: [u8]) -> Bool {
  claim result

  whole = one.to_bytes()
  if other.to_bytes() != whole { return true }
  proof bloom.same_if_saved_alike(one, other, whole)

  var first = one, second = other
  for addition in later {
    invariant first.is_same_as(second)

    addition.add_to(edit first)
    addition.add_to(edit second)
  }

  proof bloom.alike_if_same(first, second)
  first.might_contain(label) == second.might_contain(label)
    and first.to_bytes() == second.to_bytes()
}

// A batch leaves just what single adds would: the same answers, and the same saved bytes.
pub fn batch_is_like_single_adds(start: Filter, labels: [List<u8>], asked: [u8]) -> Bool {
  claim result

  fingerprints = labels.map(label => Fingerprint.of(label))
  var singly = copy start, batched = copy start
  for i, label in labels {
    invariant singly.is_with(start, fingerprints[..i])

    singly.add(label)
  }

  batched.add_each(fingerprints)
  proof bloom.alike_if_same(singly, batched)
  singly.might_contain(asked) == batched.might_contain(asked)
    and singly.to_bytes() == batched.to_bytes()
}

fn is_loaded_whole(input: [u8]) -> Bool {
  _ = Filter.from_bytes(input) catch _ { return false }
  true
}

fn is_loaded_in_pieces(input: [u8]) -> Bool {
  _ = load_in_pieces(input) catch _ { return false }
  true
}

fn is_refused(input: [u8]) -> Bool {
  not is_loaded_whole(input) and not is_loaded_in_pieces(input)
}

// A saved filter that has lost any of its end is refused.
pub fn is_refused_if_cut(filter: Filter, kept: Size) -> Bool {
  claim result

  whole = filter.to_bytes()
  kept >= whole.size or is_refused(whole[..kept])
}

// So is one that has anything after it.
pub fn is_refused_if_lengthened(filter: Filter, extra: [u8]) -> Bool {
  claim result

  extra.is_empty() or is_refused(filter.to_bytes() + extra)
}

// So is one that has any one byte changed, in its header, its blocks or its checksum.
pub fn is_refused_if_changed(filter: Filter, at: Size, byte: u8) -> Bool {
  claim result

  var damaged = filter.to_bytes()
  if at >= damaged.size or damaged[at] == byte { return true }
  proof saved.shows_change(damaged, at, byte)
  damaged[at] = byte
  is_refused(damaged)
}

// A function that takes a closure is proved for the closures that it's given. Nothing is known
// about this port's answers, so a closure that calls it stands for any that a user might write.
pub port Medium {
  write(piece: [u8]) -> Bool
  read_at(at: Size, edit buffer: [u8]) -> Int?
}

pub data Broken {}

spec fn has_passed_on_last_piece() -> Bool {
  last saved.write_piece(_, piece, _) returned _ and last Medium.write(piece) returned true
}

// `save` keeps its claims whichever write fails, and has no panic of its own. Those claims are
// about the calls of `write_piece`, so this shows that `write` gets just those pieces.
pub fn saves_to_anything(filter: Filter) {
  claim never panics
  claim if succeeds { Medium.write.calls.size == saved.write_piece.calls.size }
  claim before saved.write_piece(at, _, _) { at == 0 or has_passed_on_last_piece() }
  claim if succeeds { has_passed_on_last_piece() }

  // A write that fails is the last, and the caller hears of it.
  claim before Medium.write(_) { not Medium.write returned false }
  claim fails == (Medium.write returned false)

  filter.save(piece => if not Medium.write(piece) { fail Broken {} })
}

// `load` keeps its claims and has no panic of its own, whatever size it's given, and whatever
// bytes, counts and failures its reads come back with.
pub fn loads_from_anything(size: Size) -> Filter {
  claim never panics

  // A read that doesn't fill its buffer is never overlooked.
  claim if succeeds {
    every Medium.read_at(_, buffer) returned count { count == buffer.size }
  }

  Filter.load(size, (at, edit buffer) => Medium.read_at(at, edit buffer) else fail Broken {})
}

// Given the same bytes, `load` accepts just what `from_bytes` does, and makes the same filter.
pub fn load_in_pieces(input: [u8]) -> Filter {
  claim never panics

  // These meet the conditions in `load`'s own claims.
  claim saved.has_read_from(input)
  claim saved.read_piece never failed

  claim succeeds == saved.is_intact(input)
  claim if succeeds { result.is_saved_as(input) }

  Filter.load(input.size, (at, edit buffer) => {
    got = input[min(at, input.size)..].first_items(buffer.size)
    buffer[..got.size].copy_from(got)
    got.size
  })
}

// So it does from a file, unless that can't be read or changes meanwhile.
pub fn load_file(path: Path) -> Filter {
  claim never uses files except [files.read]
  claim every contents: List<u8> {
    if io.holds(path.display(), contents) { saved.has_read_from(contents) }
  }

  claim every contents: List<u8> {
    if io.holds(path.display(), contents) {
      if succeeds {
        result.is_saved_as(contents)
      } else {
        fails io.Error or not saved.is_intact(contents)
      }
    }
  }

  file = io.open(path)
  Filter.load(file.size(), (at, edit buffer) => file.read_at(at, edit buffer))
}

// A merge leaves just what adding the other filter's labels would: the same saved bytes, and the
// same stamp. The two start alike, with any labels or with none.
pub fn merge_is_like_adding(start: Filter, ours: [Fingerprint], theirs: [Fingerprint]) -> Bool {
  claim succeeds and result

  var receiver = copy start, giver = copy start
  receiver.add_each(ours)
  giver.add_each(theirs)

  var added = copy receiver
  added.add_each(theirs)
  receiver.merge(giver)
  proof bloom.alike_if_same(receiver, added)
  receiver.to_bytes() == added.to_bytes() and receiver.stamp() == added.stamp()
}

// Filters that save as the same bytes have the same stamp.
pub fn stamps_agree(one: Filter, other: Filter) -> Bool {
  claim result

  one.to_bytes() != other.to_bytes() or one.stamp() == other.stamp()
}

// A sorter that holds the earlier filter accepts the update, and then has exactly the later one.
// The exception is two different filters whose stamps agree, which no sorter could tell apart.
pub fn stays_in_step(take sorter: Filter, earlier: Filter, later: Filter, label: [u8]) -> Bool {
  claim succeeds and result

  sent = bloom.make_update(earlier, later) catch _ { return true }
  whole = earlier.to_bytes()
  if sorter.to_bytes() != whole { return true }
  proof bloom.same_if_saved_alike(sorter, earlier, whole)

  var updated = sorter
  outcome = updated.apply(sent)
  if earlier.stamp() == later.stamp() {
    return outcome == :already_current and updated.to_bytes() == whole
  }

  proof bloom.alike_if_same(updated, later)
  outcome == :applied
    and updated.to_bytes() == later.to_bytes()
    and updated.might_contain(label) == later.might_contain(label)
    and updated.apply(sent) == :already_current
}

// Whatever is added to a filter, an update can be made from a copy that was kept.
pub fn can_update_after(start: Filter, later: [Addition]) -> Bool {
  claim succeeds and result

  var office = copy start
  for addition in later {
    invariant office.matches(start) and office.has_all_of(start)

    addition.add_to(edit office)
  }

  stamps = bloom.update_stamps(bloom.make_update(start, office))
  stamps.start == start.stamp() and stamps.end == office.stamp()
}

// Whether both calls refuse these bytes, and not as out of step.
fn is_refused_as_unsound(edit sorter: Filter, input: [u8]) -> Bool {
  claim result == not update.is_sound(input)

  var refusals = 0
  _ = bloom.update_stamps(input) catch e { refusals += Int(e != :out_of_step) }
  _ = sorter.apply(input) catch e { refusals += Int(e != :out_of_step) }
  refusals == 2
}

// Any sorter refuses an update that has lost any of its end, has anything after it, or has any one
// byte changed.
pub fn spoiled_update_is_refused(
  edit sorter: Filter,
  earlier: Filter,
  later: Filter,
  at: Size,
  byte: u8,
  extra: [u8],
) -> Bool {
  claim result

  sent = bloom.make_update(earlier, later) catch _ { return true }
  if not extra.is_empty() and not is_refused_as_unsound(edit sorter, sent + extra) { return false }
  if at >= sent.size { return true }
  if not is_refused_as_unsound(edit sorter, sent[..at]) { return false }
  if sent[at] == byte { return true }

  var changed = copy sent
  proof update.shows_change(sent, at, byte)
  changed[at] = byte
  is_refused_as_unsound(edit sorter, changed)
}

// A label that was added is found in a half-size copy, however many times that's halved again.
pub fn survives_halving(take start: Filter, label: [u8], times: Size) -> Bool {
  claim result

  var filter = start
  filter.add(label)
  for _ in 0..times {
    filter = filter.half_size_copy() catch _ { break }
  }

  filter.might_contain(label)
}

// Filters that save as the same bytes give copies that save as the same bytes.
pub fn halves_agree(one: Filter, other: Filter) -> Bool {
  claim succeeds and result

  whole = one.to_bytes()
  if other.to_bytes() != whole { return true }
  proof bloom.same_if_saved_alike(one, other, whole)

  first = one.half_size_copy() catch _ { return true }
  second = other.half_size_copy()
  proof bloom.alike_if_same(first, second)
  first.to_bytes() == second.to_bytes()
}

// If an update can be made from one filter to another, one can be made between their copies.
pub fn can_update_halves(earlier: Filter, later: Filter) {
  claim succeeds

  _ = bloom.make_update(earlier, later) catch _ { return }
  first = earlier.half_size_copy() catch _ { return }
  _ = bloom.make_update(first, later.half_size_copy())
}
