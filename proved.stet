// Rules that span several calls. Each function makes the real calls, and is proved to return true.

import ./bloom { Filter, Fingerprint }

// A label that was added is found by both kinds of query, whatever is added after it.
pub fn is_never_missed(
  take start: Filter,
  label: [u8],
  later: [List<u8>],
  batch: [Fingerprint],
) -> Bool {
  claim result

  var filter = start
  filter.add(label)
  for other in later {
    invariant filter.reports(Fingerprint.of(label))

    filter.add(other)
  }

  filter.add_each(batch)

  var answers = [false]
  filter.might_contain_each([Fingerprint.of(label)], edit answers)
  filter.might_contain(label) and answers[0]
}

// A new filter rules out every label, whatever it was planned for.
pub fn starts_empty(capacity: Size, false_alarm_rate: F64, label: [u8]) -> Bool {
  claim result

  filter = Filter.new(capacity, false_alarm_rate) catch _ { return true }
  not filter.might_contain(label)
}

// A saved filter always loads, and then gives the same answer for every label.
pub fn loads_with_the_same_answers(filter: Filter, label: [u8]) -> Bool {
  claim succeeds and result

  whole = filter.to_bytes()
  loaded = Filter.from_bytes(whole)
  proof bloom.same_if_saved_alike(filter, loaded, whole)
  loaded.might_contain(label) == filter.might_contain(label)
}

// A saved filter that has lost any of its end is refused.
pub fn is_refused_if_cut(filter: Filter, kept: Size) -> Bool {
  claim result

  whole = filter.to_bytes()
  if kept >= whole.size { return true }
  _ = Filter.from_bytes(whole[..kept]) catch _ { return true }
  false
}
