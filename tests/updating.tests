// Stamps, and making, applying and refusing updates.

import bloom { Filter, Stamps, UpdateError, make_update, update_stamps }
import ./helpers {
  Digits, add_labels, backlog_capacity, holding, label, mismatched_pairs, reported,
}
import ./spoiling { cut_copies, lengthened, spoiled_copies }

// Returns the update between the filters that hold the labels from 1 to each of these.
fn update_between(earlier: Int, later: Int) -> List<u8> {
  make_update(holding(1, earlier), holding(1, later))
}

// Returns a sorter's filter, loaded from the saved form of one with the labels from 1 to `last`.
fn sorter_at(last: Int, capacity: Size = 1000) -> Filter {
  Filter.from_bytes(holding(1, last, capacity).to_bytes())
}

test "a stamp is the same after loading, and counts the labels in a backlog" {
  filter = holding(1, 500, capacity: each(1000, backlog_capacity))
  expect Filter.from_bytes(filter.to_bytes()).stamp() == filter.stamp()
}

test "stamps differ just when saved forms do" {
  var filters = List.filled_by(40, last => holding(1, last))
  filters.push(holding(1, 39, capacity: 1001))
  for (capacity, rate) in [(2000, 0.01), (1, 0.01), (1, 1e-6)] {
    filters.push(Filter.new(capacity, rate))
  }

  seen = filters.map(filter => (filter.stamp(), filter.to_bytes()))
  for one in seen {
    for other in seen { expect (one.0 == other.0) == (one.1 == other.1) }
  }
}

test "an update carries both filters' stamps" {
  (earlier, later) = each((500, 510), (520, 520), (0, 1000))
  expect update_stamps(update_between(earlier, later))
    == Stamps { start: holding(1, earlier).stamp(), end: holding(1, later).stamp() }
}

// This plan has the six probes that one for ten million labels has.
test "at 1%, an update takes at most 48 bytes and 16 for each label" {
  (had, added) = each((0, 1), (0, 1000), (20_000, 1000), (0, 3000))
  earlier = holding(1, had, capacity: 25_000)
  expect earlier.probes == 6
  expect make_update(earlier, holding(1, had + added, capacity: 25_000)).size <= 48 + 16 * added
}

test "no update is made that would lose a label" {
  expect update_between(520, 500) fails :loses_labels
  expect make_update(holding(1, 500), holding(2, 520)) fails :loses_labels

  // The lost label is only in the earlier filter's backlog.
  expect make_update(
    holding(1, 2, backlog_capacity),
    holding(1, 1, backlog_capacity),
  ) fails :loses_labels
}

test "no update is made between filters that don't match" {
  (earlier, later) = each(mismatched_pairs())
  expect make_update(earlier, later) fails :mismatched
}

test "a sorter applies an update once, and is then current" {
  var sorter = sorter_at(500)
  expect sorter.stamp() == holding(1, 500).stamp()
  for number in 501..=520 { expect not sorter.might_contain(label(number)) }

  sent = update_between(500, 510)
  expect sorter.apply(sent) == :applied
  for number in 1..=520 {
    expect sorter.might_contain(label(number)) == (number <= 510)
  }

  expect sorter.to_bytes() == holding(1, 510).to_bytes()

  sorter = Filter.from_bytes(sorter.to_bytes())
  expect sorter.apply(sent) == :already_current
  expect sorter == sorter_at(510)
}

test "one update can stand for several" {
  var sorter = sorter_at(500)
  expect sorter.apply(update_between(500, 520)) == :applied
  expect sorter.to_bytes() == holding(1, 520).to_bytes()
}

test "the earlier filter always becomes the later one" (
  first: List<u16>,
  then: List<u16>,
  capacity: u8,
  digits: Digits,
) {
  var office = Filter.new(4 * Int(capacity), F64(0.1).powi(digits))
  for number in first { office.add(label(number)) }
  var sorter = copy office
  for number in then { office.add(label(number)) }

  sent = make_update(sorter, office)
  has_news = sorter.to_bytes() != office.to_bytes()
  expect sorter.apply(sent) == if has_news { :applied } else { :already_current }
  expect sorter.to_bytes() == office.to_bytes()
  expect sent.size <= office.to_bytes().size + 24
}

test "an update counts the labels in both backlogs, and leaves the sorter's own working" {
  var sorter = holding(1, 20, backlog_capacity)
  expect sorter.apply(make_update(sorter, holding(1, 25, backlog_capacity))) == :applied
  add_labels(edit sorter, 26, 50)
  expect sorter.to_bytes() == holding(1, 50, backlog_capacity).to_bytes()
}

test "an update with nothing new tells a sorter whether it's current" {
  var current = sorter_at(520), behind = sorter_at(510)
  expect current.apply(update_between(520, 520)) == :already_current
  expect behind.apply(update_between(520, 520)) fails :out_of_step
  expect update_between(520, 520).size == 48
}

// This is the known exception in README.md's limits. The labels were chosen to bring it about.
test "an update between different filters whose stamps agree is taken as already current" {
  empty = Filter.new(10_000, 0.01)
  var later = copy empty, sorter = copy empty
  for number in [2, 13, 20, 21, 25, 32, 33, 35, 39, 41, 42, 54, 56, 58, 61, 64] {
    later.add(label(number))
  }

  for (first, last) in [(4, 8), (27, 30), (45, 52)] { add_labels(edit later, first, last) }

  expect reported(later, 1, 64) == 33
  expect empty.stamp() == 15344058650208044236 and later.stamp() == empty.stamp()

  sent = make_update(empty, later)
  expect sent.size == 576
  expect sorter.apply(sent) == :already_current
  expect sorter == empty
}

test "a sorter that missed an update is out of step, until it gets them in order" {
  var sorter = sorter_at(500)
  expect sorter.apply(update_between(510, 520)) fails :out_of_step
  expect sorter == sorter_at(500)

  expect sorter.apply(update_between(500, 510)) == :applied
  expect sorter.apply(update_between(510, 520)) == :applied
  expect sorter.apply(update_between(500, 510)) fails :out_of_step
  expect sorter.apply(update_between(500, 520)) == :already_current
  expect sorter.to_bytes() == holding(1, 520).to_bytes()
}

// In the larger filter, the sorter's own label is still in the backlog.
test "a sorter that added a label is out of step, unless it had that label already" {
  capacity = each(1000, backlog_capacity)
  sent = make_update(holding(1, 500, capacity), holding(1, 510, capacity))
  var sorter = sorter_at(500, capacity)
  sorter.add(label(999))
  expect sorter.apply(sent) fails :out_of_step
  expect sorter.might_contain(label(999))

  sorter = sorter_at(500, capacity)
  sorter.add(label(7))
  expect sorter.apply(sent) == :applied
  expect sorter.to_bytes() == holding(1, 510, capacity).to_bytes()
}

test "another filter's update is out of step" {
  (filter, other) = each(mismatched_pairs())
  var sorter = copy filter, later = copy other
  later.add(label(999))
  expect sorter.apply(make_update(other, later)) fails :out_of_step
  expect sorter == filter
}

test "stamps aren't read from an update that's cut short, changed or lengthened" {
  whole = update_between(500, each(510, 1000))
  for input in spoiled_copies(whole) { expect update_stamps(input) fails _ }
  for input in cut_copies(whole) { expect update_stamps(input) fails :truncated }
  expect update_stamps(lengthened(whole)) fails :damaged
}

test "a spoiled update is refused as its stamps are, and changes nothing" {
  set_time_limit(120s)
  before = sorter_at(each(500, 510, 520))
  var sorter = copy before
  for input in spoiled_copies(update_between(500, each(510, 1000))) {
    var reason: UpdateError? = none
    _ = update_stamps(input) catch e { reason = e }
    expect reason is not none and reason != :out_of_step
    _ = sorter.apply(input) catch e {
      if e == reason { reason = none }
    }

    expect reason is none and sorter == before
  }

  expect sorter.apply(before.to_bytes()) fails :not_an_update
}

test "an update that states a longer body is truncated, and a shorter one damaged" {
  var input = update_between(500, 510), sorter = sorter_at(500)
  expect input.size == 208 and input.load_le64(32) == 160

  input.store_le64(32, 176)
  expect update_stamps(input) fails :truncated
  expect sorter.apply(input) fails :truncated

  input.store_le64(32, 144)
  expect update_stamps(input) fails :damaged
  expect sorter.apply(input) fails :damaged
}

test "a saved filter and an update aren't taken for each other" {
  expect update_stamps(holding(1, 500).to_bytes()) fails :not_an_update
  expect Filter.from_bytes(update_between(500, 510)) fails :not_a_filter
}
