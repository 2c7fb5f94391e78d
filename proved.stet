// Rules that span several calls. Each function makes the real calls, and is proved to return true.

import ./bloom { Filter, Fingerprint }

// A label that was added is found by both kinds of query, whatever is added after it.
pub fn is_never_missed(
  take start: Filter,
  label: [u8],
  later: [List<u8>],
  batch: [Fingerprint],
) -> Bool {
  claim result

  var filter = start
  filter.add(label)
  for other in later {
    invariant filter.reports(Fingerprint.of(label))

    filter.add(other)
  }

  filter.add_each(batch)

  var answers = [false]
  filter.might_contain_each([Fingerprint.of(label)], edit answers)
  filter.might_contain(label) and answers[0]
}

// A new filter rules out every label, whatever it was planned for.
pub fn starts_empty(capacity: Size, false_alarm_rate: F64, label: [u8]) -> Bool {
  claim result

  filter = Filter.new(capacity, false_alarm_rate) catch _ { return true }
  not filter.might_contain(label)
}

// A saved filter always loads, and then gives the same answer for every label.
pub fn loads_with_the_same_answers(filter: Filter, label: [u8]) -> Bool {
  claim succeeds and result

  whole = filter.to_bytes()
  loaded = Filter.from_bytes(whole)
  proof bloom.same_if_saved_alike(filter, loaded, whole)
  loaded.might_contain(label) == filter.might_contain(label)
}

// One call that adds labels.
pub type Addition = single(List<u8>) | batch(List<Fingerprint>)

fn make(addition: Addition, edit filter: Filter) {
  match addition {
    :single(label) => filter.add(label)
    :batch(labels) => filter.add_each(labels)
  }
}

// Two filters with one saved form, such as one that was saved and one that was loaded, go on
// agreeing: after the same additions they give the same answers, and are saved as the same bytes.
pub fn stay_the_same(take one: Filter, take other: Filter, later: [Addition], label: [u8]) -> Bool {
  claim result

  whole = one.to_bytes()
  if other.to_bytes() != whole { return true }
  proof bloom.same_if_saved_alike(one, other, whole)

  var first = one, second = other
  for addition in later {
    invariant first.is_same_as(second)

    make(addition, edit first)
    make(addition, edit second)
  }

  proof bloom.alike_if_same(first, second)
  first.might_contain(label) == second.might_contain(label)
    and first.to_bytes() == second.to_bytes()
}

// A batch leaves just what single adds would: the same answers, and the same saved bytes.
pub fn batch_is_like_single_adds(start: Filter, labels: [List<u8>], asked: [u8]) -> Bool {
  claim result

  fingerprints = labels.map(label => Fingerprint.of(label))
  var singly = copy start, batched = copy start
  for i, label in labels {
    invariant singly.is_with(start, fingerprints[..i])

    singly.add(label)
  }

  batched.add_each(fingerprints)
  proof bloom.alike_if_same(singly, batched)
  singly.might_contain(asked) == batched.might_contain(asked)
    and singly.to_bytes() == batched.to_bytes()
}

// A saved filter that has lost any of its end is refused.
pub fn is_refused_if_cut(filter: Filter, kept: Size) -> Bool {
  claim result

  whole = filter.to_bytes()
  if kept >= whole.size { return true }
  _ = Filter.from_bytes(whole[..kept]) catch _ { return true }
  false
}
