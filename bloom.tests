import ./tests/helpers {
  Digits, add_labels, backlog_capacity, batch_of, holding, label, mismatched_pairs, reported,
}
import ./tests/spoiling { cut_copies, lengthened, spoiled_copies }

// Returns an empty filter of any shape, even one that no plan gives.
pub fn with_shape(blocks: sizing.BlockCount, probes: Probes) -> Filter {
  Filter.of(Table.empty(blocks, probes))
}

test "a label that was added is never missed" (
  labels: List<List<u8>>,
  capacity: u8,
  digits: Digits,
) {
  var filter = Filter.new(capacity, F64(0.1).powi(digits))
  for i, added in labels {
    filter.add(added)
    expect labels[..i + 1].all(earlier => filter.might_contain(earlier))
  }
}

test "an empty filter rules out everything" (any_label: List<u8>) {
  expect not Filter.new(100, 0.5).might_contain(any_label)
}

test "a batch does what its labels would do one at a time" {
  size = each(0, 1, lookahead - 1, lookahead, lookahead + 1, 300)
  rate = each(0.2, 1e-6)
  var filter = Filter.new(size, rate)
  filter.add_each(batch_of(0, size - 1))
  expect filter == holding(0, size - 1, size, rate)

  // Half of these were added. The answers start out stale, as in a buffer that's reused.
  asked = List.filled_by(size, i => label(2 * i))
  var answers = List.filled(size, each(false, true))
  filter.might_contain_each(asked.map(one => Fingerprint.of(one)), edit answers)
  expect answers == asked.map(one => filter.might_contain(one))
}

// The newest of these labels are still in the table's backlog.
test "a large filter is the same, and is saved the same, however its labels were added" {
  labels = List.filled_by(each(1, 100), label)
  fingerprints = labels.map(one => Fingerprint.of(one))
  var singly = Filter.new(backlog_capacity, 0.01), batched = Filter.new(backlog_capacity, 0.01)
  for one in labels { singly.add(one) }
  batched.add_each(fingerprints)
  expect singly != batched

  var answers = List.filled(labels.size, false)
  singly.might_contain_each(fingerprints, edit answers)
  expect answers.all(answer => answer) and labels.all(one => singly.might_contain(one))
  expect singly.current_false_alarm_rate() == batched.current_false_alarm_rate()
  expect Filter.from_bytes(singly.to_bytes()) == batched
}

test "filters that match merge in either direction, whatever was planned" {
  one = holding(1, 300)
  other = holding(201, 500, capacity: 1001)
  (start, giver) = each((one, other), (other, one))
  given = giver.to_bytes()
  var receiver = copy start
  receiver.merge(giver)
  expect receiver.to_bytes() == holding(1, 500).to_bytes()
  expect receiver.stamp() == holding(1, 500).stamp()
  expect giver.to_bytes() == given
}

test "merging an empty filter or a copy changes nothing" {
  var filter = holding(1, 500)
  filter.merge(each(Filter.new(1000, 0.01), holding(1, 500)))
  expect filter.to_bytes() == holding(1, 500).to_bytes()
}

test "a merge is like adding both filters' labels, even past the capacity" (
  ours: List<u16>,
  theirs: List<u16>,
  capacity: u8,
  digits: Digits,
) {
  var receiver = Filter.new(capacity, F64(0.1).powi(digits))
  var giver = copy receiver, both = copy receiver
  for number in ours { receiver.add(label(number)) }
  for number in theirs { giver.add(label(number)) }
  for number in ours + theirs { both.add(label(number)) }
  receiver.merge(giver)
  expect receiver.to_bytes() == both.to_bytes()
}

test "filters that don't match aren't merged" {
  (start, giver) = each(mismatched_pairs())
  var receiver = copy start
  expect receiver.merge(giver) fails :mismatched
  expect receiver == start
}

test "a merge counts the labels that are still in either backlog" {
  var receiver = holding(1, 5, backlog_capacity), batched = Filter.new(backlog_capacity, 0.01)
  receiver.merge(holding(6, 10, backlog_capacity))
  batched.add_each(batch_of(1, 10))
  for number in 1..=10 { expect receiver.might_contain(label(number)) }
  expect receiver.to_bytes() == batched.to_bytes()
}

test "a stamp is the same after loading, and counts the labels in a backlog" {
  filter = holding(1, 500, capacity: each(1000, backlog_capacity))
  expect Filter.from_bytes(filter.to_bytes()).stamp() == filter.stamp()
}

test "stamps differ just when saved forms do" {
  var filters = List.filled_by(40, last => holding(1, last))
  filters.push(holding(1, 39, capacity: 1001))
  for (capacity, rate) in [(2000, 0.01), (1, 0.01), (1, 1e-6)] {
    filters.push(Filter.new(capacity, rate))
  }

  seen = filters.map(filter => (filter.stamp(), filter.to_bytes()))
  for one in seen {
    for other in seen { expect (one.0 == other.0) == (one.1 == other.1) }
  }
}

// Returns the update between the filters that hold the labels from 1 to each of these.
fn update_between(earlier: Int, later: Int) -> List<u8> {
  make_update(holding(1, earlier), holding(1, later))
}

test "an update carries both filters' stamps" {
  (earlier, later) = each((500, 510), (520, 520), (0, 1000))
  expect update_stamps(update_between(earlier, later))
    == Stamps { start: holding(1, earlier).stamp(), end: holding(1, later).stamp() }
}

test "no update is made that would lose a label" {
  expect update_between(520, 500) fails :loses_labels
  expect make_update(holding(1, 500), holding(2, 520)) fails :loses_labels

  // The lost label is only in the earlier filter's backlog.
  expect make_update(
    holding(1, 2, backlog_capacity),
    holding(1, 1, backlog_capacity),
  ) fails :loses_labels
}

test "no update is made between filters that don't match" {
  (earlier, later) = each(mismatched_pairs())
  expect make_update(earlier, later) fails :mismatched
}

test "stamps aren't read from an update that's cut short, changed or lengthened" {
  whole = update_between(500, each(510, 1000))
  for input in spoiled_copies(whole) { expect update_stamps(input) fails _ }
  for input in cut_copies(whole) { expect update_stamps(input) fails :truncated }
  expect update_stamps(lengthened(whole)) fails :damaged
}

test "a saved filter and an update aren't taken for each other" {
  expect update_stamps(holding(1, 500).to_bytes()) fails :not_an_update
  expect Filter.from_bytes(update_between(500, 510)) fails :not_a_filter
}

// Returns a sorter's filter, loaded from the saved form of one with the labels from 1 to `last`.
fn sorter_at(last: Int, capacity: Size = 1000) -> Filter {
  Filter.from_bytes(holding(1, last, capacity).to_bytes())
}

test "a sorter applies an update once, and is then current" {
  var sorter = sorter_at(500)
  expect sorter.stamp() == holding(1, 500).stamp()
  for number in 501..=520 { expect not sorter.might_contain(label(number)) }

  sent = update_between(500, 510)
  expect sorter.apply(sent) == :applied
  for number in 1..=520 {
    expect sorter.might_contain(label(number)) == (number <= 510)
  }

  expect sorter.to_bytes() == holding(1, 510).to_bytes()

  sorter = Filter.from_bytes(sorter.to_bytes())
  expect sorter.apply(sent) == :already_current
  expect sorter == sorter_at(510)
}

test "a sorter that missed an update is out of step, until it gets them in order" {
  var sorter = sorter_at(500)
  expect sorter.apply(update_between(510, 520)) fails :out_of_step
  expect sorter == sorter_at(500)

  expect sorter.apply(update_between(500, 510)) == :applied
  expect sorter.apply(update_between(510, 520)) == :applied
  expect sorter.apply(update_between(500, 510)) fails :out_of_step
  expect sorter.apply(update_between(500, 520)) == :already_current
  expect sorter.to_bytes() == holding(1, 520).to_bytes()
}

test "one update can stand for several" {
  var sorter = sorter_at(500)
  expect sorter.apply(update_between(500, 520)) == :applied
  expect sorter.to_bytes() == holding(1, 520).to_bytes()
}

test "an update with nothing new tells a sorter whether it's current" {
  var current = sorter_at(520), behind = sorter_at(510)
  expect current.apply(update_between(520, 520)) == :already_current
  expect behind.apply(update_between(520, 520)) fails :out_of_step
  expect update_between(520, 520).size == 48
}

// In the larger filter, the sorter's own label is still in the backlog.
test "a sorter that added a label is out of step, unless it had that label already" {
  capacity = each(1000, backlog_capacity)
  sent = make_update(holding(1, 500, capacity), holding(1, 510, capacity))
  var sorter = sorter_at(500, capacity)
  sorter.add(label(999))
  expect sorter.apply(sent) fails :out_of_step
  expect sorter.might_contain(label(999))

  sorter = sorter_at(500, capacity)
  sorter.add(label(7))
  expect sorter.apply(sent) == :applied
  expect sorter.to_bytes() == holding(1, 510, capacity).to_bytes()
}

test "another filter's update is out of step" {
  (filter, other) = each(mismatched_pairs())
  var sorter = copy filter, later = copy other
  later.add(label(999))
  expect sorter.apply(make_update(other, later)) fails :out_of_step
  expect sorter == filter
}

test "a spoiled update is refused as its stamps are, and changes nothing" {
  set_time_limit(120s)
  before = sorter_at(each(500, 510, 520))
  var sorter = copy before
  for input in spoiled_copies(update_between(500, each(510, 1000))) {
    var reason: UpdateError? = none
    _ = update_stamps(input) catch e { reason = e }
    expect reason is not none and reason != :out_of_step
    _ = sorter.apply(input) catch e {
      if e == reason { reason = none }
    }

    expect reason is none and sorter == before
  }

  expect sorter.apply(before.to_bytes()) fails :not_an_update
}

test "the earlier filter always becomes the later one" (
  first: List<u16>,
  then: List<u16>,
  capacity: u8,
  digits: Digits,
) {
  var office = Filter.new(4 * Int(capacity), F64(0.1).powi(digits))
  for number in first { office.add(label(number)) }
  var sorter = copy office
  for number in then { office.add(label(number)) }

  sent = make_update(sorter, office)
  has_news = sorter.to_bytes() != office.to_bytes()
  expect sorter.apply(sent) == if has_news { :applied } else { :already_current }
  expect sorter.to_bytes() == office.to_bytes()
  expect sent.size <= office.to_bytes().size + 24
}

test "an update counts the labels in both backlogs, and leaves the sorter's own working" {
  var sorter = holding(1, 20, backlog_capacity)
  expect sorter.apply(make_update(sorter, holding(1, 25, backlog_capacity))) == :applied
  add_labels(edit sorter, 26, 50)
  expect sorter.to_bytes() == holding(1, 50, backlog_capacity).to_bytes()
}

// This plan has the six probes that one for ten million labels has.
test "at 1%, an update takes at most 48 bytes and 16 for each label" {
  (had, added) = each((0, 1), (0, 1000), (20_000, 1000), (0, 3000))
  earlier = holding(1, had, capacity: 25_000)
  expect earlier.probes == 6
  expect make_update(earlier, holding(1, had + added, capacity: 25_000)).size <= 48 + 16 * added
}

test "a half-size copy has every label and more false alarms, and the original is unchanged" {
  original = holding(1, 500)
  expect original.stamp() == 9001818108449682887

  half = original.half_size_copy()
  expect half.size_in_bytes() == 704 and half.probes == 5
  expect half.stamp() == 8003336541084087437
  expect reported(half, 1, 500) == 500
  expect reported(half, 1001, 11_000) == 72 and reported(original, 1001, 11_000) == 6
  expect (100.0 * half.current_false_alarm_rate()).to_fixed(2) == "0.60"
  expect original.stamp() == 9001818108449682887
}

test "a half-size copy is like a filter that was planned at that size" {
  var original = holding(1, 500), planned = holding(1, 500, capacity: 480)
  var half = original.half_size_copy()
  whole = planned.to_bytes()
  expect planned.size_in_bytes() == 704 and planned.probes == 5
  expect whole.size == 728 and half.to_bytes() == whole

  planned.merge(half)
  half.merge(planned)
  expect planned.to_bytes() == whole and half.to_bytes() == whole
  expect original.merge(half) fails :mismatched
}

test "a half-size copy is saved, loaded and given more labels" {
  original = holding(1, 500)
  var loaded = Filter.from_bytes(original.half_size_copy().to_bytes())
  add_labels(edit loaded, 501, 510)
  expect loaded.to_bytes() == holding(1, 510).half_size_copy().to_bytes()
  expect loaded.stamp() == 5450986256602156159
  expect reported(original, 501, 510) == 0
}

// These plans give 22 blocks and 11.
test "a scanner takes the updates between half-size copies, and not those between the originals" {
  capacity = each(1000, 480)
  earlier = holding(1, 500, capacity)
  later = holding(1, 510, capacity)
  var scanner = earlier.half_size_copy()
  expect scanner.apply(make_update(earlier, later)) fails :out_of_step
  expect scanner.apply(make_update(earlier.half_size_copy(), later.half_size_copy())) == :applied
  expect scanner.to_bytes() == later.half_size_copy().to_bytes()
}

// From 1,600 bytes on, most of these have an odd number of blocks.
test "a copy can be halved again, down to one block, and misses no label" {
  var filter = holding(1, 1000, capacity: 10_000)
  expect filter.size_in_bytes() == 12_800 and filter.probes == 6
  for size in [6400, 3200, 1600, 832, 448, 256, 128, 64] {
    filter = filter.half_size_copy()
    expect filter.size_in_bytes() == size and filter.probes == 6
    expect reported(filter, 1, 1000) == 1000
  }
}

test "a filter of one block is too small to halve" {
  empty = Filter.new(50, 0.01)
  expect empty.size_in_bytes() == 128 and empty.probes == 3

  half = empty.half_size_copy()
  expect half.size_in_bytes() == 64 and half.probes == 3
  expect half.current_false_alarm_rate() == 0.0
  expect half.half_size_copy() fails :too_small
}

type Blocks = Int where 2 <= it <= 60

test "a half-size copy of any filter misses no label" (
  labels: List<List<u8>>,
  count: Blocks,
  probes: Probes,
) {
  var filter = with_shape(count, probes)
  for added in labels { filter.add(added) }
  half = filter.half_size_copy()
  expect labels.all(added => half.might_contain(added))
}

test "a half-size copy counts the labels in a backlog" {
  var filter = with_shape(each(5000, 5001), 6)
  add_labels(edit filter, 1, 20)
  loaded = Filter.from_bytes(filter.to_bytes())
  expect filter != loaded

  half = filter.half_size_copy()
  expect reported(half, 1, 20) == 20
  expect half.to_bytes() == loaded.half_size_copy().to_bytes()
}

type FewProbes = Int where 1 <= it <= 7

// In a small filter, labels share patches, so each is also tried alone.
test "an update keeps to its promised size, however often the filters were halved" (
  had: List<u16>,
  added: List<u16>,
  count: Blocks,
  probes: FewProbes,
) {
  var earlier = with_shape(count, probes)
  for number in had { earlier.add(label(number)) }
  expect_promised_sizes(earlier, added)
  for number in added { expect_promised_sizes(earlier, [number]) }
}

fn expect_promised_sizes(original: Filter, added: [u16]) {
  var earlier = copy original, later = copy original, per_label = 16
  for number in added { later.add(label(number)) }
  loop {
    expect make_update(earlier, later).size <= 48 + per_label * added.size
    if later.size_in_bytes() == 64 { break }
    if later.size_in_bytes() / 64 % 2 == 1 { per_label = 32 }
    earlier = earlier.half_size_copy()
    later = later.half_size_copy()
  }
}

test "a label is any bytes, and is compared byte for byte" {
  var filter = Filter.new(1000, 0.01)
  added: List<List<u8>> = [label(1).into_bytes(), [], [255, 0]]
  for one in added { filter.add(one) }
  expect added.all(one => filter.might_contain(one))
  expect filter.stamp() == 14513973570700113077
  expect not filter.might_contain(each("rr000000001gb", "RR000000001GB ", "\0"))
}

test "adding labels again changes nothing, in any order or as a batch" {
  var filter = holding(1, 500)
  for number in reverse 1..=500 { filter.add(label(number)) }
  filter.add_each(batch_of(1, 500))
  expect filter.stamp() == 9001818108449682887
  expect filter.to_bytes() == holding(1, 500).to_bytes()
}

test "halving an odd number of blocks sets spare bits, which go along in a merge" {
  empty = Filter.new(480, 0.01)
  expect empty.size_in_bytes() == 11 * 64

  var halved_first = empty.half_size_copy()
  add_labels(edit halved_first, 1, 100)
  filled_first = holding(1, 100, capacity: 480).half_size_copy()
  expect halved_first.stamp() == 17836602045926625256
  expect filled_first.stamp() == 17418756456174955174

  halved_first.merge(filled_first)
  expect halved_first.stamp() == filled_first.stamp()
}

test "an odd filter's copy that's given labels itself is out of step with a fresh copy" {
  var original = holding(1, 100, capacity: 480)
  before = original.half_size_copy()
  var half = copy before
  add_labels(edit half, 101, 110)
  add_labels(edit original, 101, 110)

  fresh = original.half_size_copy()
  expect half.stamp() == 5453534395496673030 and fresh.stamp() == 6022857130571775780
  expect reported(half, 1, 110) == 110 and reported(fresh, 1, 110) == 110
  expect half.apply(make_update(before, fresh)) fails :out_of_step
}

// This is the known exception in README.md's limits. The labels were chosen to bring it about.
test "an update between different filters whose stamps agree is taken as already current" {
  empty = Filter.new(10_000, 0.01)
  var later = copy empty, sorter = copy empty
  for number in [2, 13, 20, 21, 25, 32, 33, 35, 39, 41, 42, 54, 56, 58, 61, 64] {
    later.add(label(number))
  }

  for (first, last) in [(4, 8), (27, 30), (45, 52)] { add_labels(edit later, first, last) }

  expect reported(later, 1, 64) == 33
  expect empty.stamp() == 15344058650208044236 and later.stamp() == empty.stamp()

  sent = make_update(empty, later)
  expect sent.size == 576
  expect sorter.apply(sent) == :already_current
  expect sorter == empty
}

test "an update that states a longer body is truncated, and a shorter one damaged" {
  var input = update_between(500, 510), sorter = sorter_at(500)
  expect input.size == 208 and input.load_le64(32) == 160

  input.store_le64(32, 176)
  expect update_stamps(input) fails :truncated
  expect sorter.apply(input) fails :truncated

  input.store_le64(32, 144)
  expect update_stamps(input) fails :damaged
  expect sorter.apply(input) fails :damaged
}
