// Rules that span several calls. Each function makes the real calls, and is proved to return true.

import ./bloom { Filter, Fingerprint }

// A label that was added is found by both kinds of query, whatever is added after it.
pub fn is_never_missed(
  take start: Filter,
  label: [u8],
  later: [List<u8>],
  batch: [Fingerprint],
) -> Bool {
  claim result

  var filter = start
  filter.add(label)
  for other in later {
    invariant filter.reports(Fingerprint.of(label))

    filter.add(other)
  }

  filter.add_each(batch)

  var answers = [false]
  filter.might_contain_each([Fingerprint.of(label)], edit answers)
  filter.might_contain(label) and answers[0]
}
