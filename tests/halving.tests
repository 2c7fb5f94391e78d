// Half-size copies, and the updates between them.

import bloom { Filter, Probes, make_update, with_shape }
import ./helpers { add_labels, holding, label, reported }

type Blocks = Int where 2 <= it <= 60

type FewProbes = Int where 1 <= it <= 7

test "a half-size copy has every label and more false alarms, and the original is unchanged" {
  original = holding(1, 500)
  expect original.stamp() == 9001818108449682887

  half = original.half_size_copy()
  expect half.size_in_bytes() == 704 and half.probes == 5
  expect half.stamp() == 8003336541084087437
  expect reported(half, 1, 500) == 500
  expect reported(half, 1001, 11_000) == 72 and reported(original, 1001, 11_000) == 6
  expect (100.0 * half.current_false_alarm_rate()).to_fixed(2) == "0.60"
  expect original.stamp() == 9001818108449682887
}

test "a half-size copy is like a filter that was planned at that size" {
  var original = holding(1, 500), planned = holding(1, 500, capacity: 480)
  var half = original.half_size_copy()
  whole = planned.to_bytes()
  expect planned.size_in_bytes() == 704 and planned.probes == 5
  expect whole.size == 728 and half.to_bytes() == whole

  planned.merge(half)
  half.merge(planned)
  expect planned.to_bytes() == whole and half.to_bytes() == whole
  expect original.merge(half) fails :mismatched
}

test "a half-size copy is saved, loaded and given more labels" {
  original = holding(1, 500)
  var loaded = Filter.from_bytes(original.half_size_copy().to_bytes())
  add_labels(edit loaded, 501, 510)
  expect loaded.to_bytes() == holding(1, 510).half_size_copy().to_bytes()
  expect loaded.stamp() == 5450986256602156159
  expect reported(original, 501, 510) == 0
}

test "a half-size copy of any filter misses no label" (
  labels: List<List<u8>>,
  count: Blocks,
  probes: Probes,
) {
  var filter = with_shape(count, probes)
  for added in labels { filter.add(added) }
  half = filter.half_size_copy()
  expect labels.all(added => half.might_contain(added))
}

test "a half-size copy counts the labels in a backlog" {
  var filter = with_shape(each(5000, 5001), 6)
  add_labels(edit filter, 1, 20)
  loaded = Filter.from_bytes(filter.to_bytes())
  expect filter != loaded

  half = filter.half_size_copy()
  expect reported(half, 1, 20) == 20
  expect half.to_bytes() == loaded.half_size_copy().to_bytes()
}

// From 1,600 bytes on, most of these have an odd number of blocks.
test "a copy can be halved again, down to one block, and misses no label" {
  var filter = holding(1, 1000, capacity: 10_000)
  expect filter.size_in_bytes() == 12_800 and filter.probes == 6
  for size in [6400, 3200, 1600, 832, 448, 256, 128, 64] {
    filter = filter.half_size_copy()
    expect filter.size_in_bytes() == size and filter.probes == 6
    expect reported(filter, 1, 1000) == 1000
  }
}

test "a filter of one block is too small to halve" {
  empty = Filter.new(50, 0.01)
  expect empty.size_in_bytes() == 128 and empty.probes == 3

  half = empty.half_size_copy()
  expect half.size_in_bytes() == 64 and half.probes == 3
  expect half.current_false_alarm_rate() == 0.0
  expect half.half_size_copy() fails :too_small
}

test "halving an odd number of blocks sets spare bits, which go along in a merge" {
  empty = Filter.new(480, 0.01)
  expect empty.size_in_bytes() == 11 * 64

  var halved_first = empty.half_size_copy()
  add_labels(edit halved_first, 1, 100)
  filled_first = holding(1, 100, capacity: 480).half_size_copy()
  expect halved_first.stamp() == 17836602045926625256
  expect filled_first.stamp() == 17418756456174955174

  halved_first.merge(filled_first)
  expect halved_first.stamp() == filled_first.stamp()
}

// These plans give 22 blocks and 11.
test "a scanner takes the updates between half-size copies, and not those between the originals" {
  capacity = each(1000, 480)
  earlier = holding(1, 500, capacity)
  later = holding(1, 510, capacity)
  var scanner = earlier.half_size_copy()
  expect scanner.apply(make_update(earlier, later)) fails :out_of_step
  expect scanner.apply(make_update(earlier.half_size_copy(), later.half_size_copy())) == :applied
  expect scanner.to_bytes() == later.half_size_copy().to_bytes()
}

test "an odd filter's copy that's given labels itself is out of step with a fresh copy" {
  var original = holding(1, 100, capacity: 480)
  before = original.half_size_copy()
  var half = copy before
  add_labels(edit half, 101, 110)
  add_labels(edit original, 101, 110)

  fresh = original.half_size_copy()
  expect half.stamp() == 5453534395496673030 and fresh.stamp() == 6022857130571775780
  expect reported(half, 1, 110) == 110 and reported(fresh, 1, 110) == 110
  expect half.apply(make_update(before, fresh)) fails :out_of_step
}

// In a small filter, labels share patches, so each is also tried alone.
test "an update keeps to its promised size, however often the filters were halved" (
  had: List<u16>,
  added: List<u16>,
  count: Blocks,
  probes: FewProbes,
) {
  var earlier = with_shape(count, probes)
  for number in had { earlier.add(label(number)) }
  expect_promised_sizes(earlier, added)
  for number in added { expect_promised_sizes(earlier, [number]) }
}

fn expect_promised_sizes(original: Filter, added: [u16]) {
  var earlier = copy original, later = copy original, per_label = 16
  for number in added { later.add(label(number)) }
  loop {
    expect make_update(earlier, later).size <= 48 + per_label * added.size
    if later.size_in_bytes() == 64 { break }
    if later.size_in_bytes() / 64 % 2 == 1 { per_label = 32 }
    earlier = earlier.half_size_copy()
    later = later.half_size_copy()
  }
}
