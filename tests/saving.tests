// Saving and loading, whole and in pieces.

import bloom { Filter, with_shape }
import codec
import crc
import io
import system { FakeDisk }
import tasks
import ./helpers { Digits, backlog_capacity, holding, label, reported }
import ./spoiling { cut_copies, flipped_copies, lengthened }

// Loads from a source that's said to have `size` bytes, as a download or a stream may be.
fn load_as_if(size: Size, input: [u8]) -> Filter {
  Filter.load(size, (at, edit buffer) => {
    got = input[at..].first_items(buffer.size)
    buffer[..got.size].copy_from(got)
    got.size
  })
}

// Returns a saved form with a correct checksum, whatever its header says.
fn forged(version: u16, probes: u16, count: u64, real_count: Size) -> List<u8> {
  var output = concat(["BBLM", version.le_bytes(), probes.le_bytes(), count.le_bytes()])
  output.grow_by(64 * real_count, 0)
  output.put_le64(crc.crc64(0, output))
  output
}

test "a loaded filter is the one that was saved" (
  labels: List<List<u8>>,
  capacity: u8,
  digits: Digits,
) {
  var filter = Filter.new(capacity, F64(0.1).powi(digits))
  for added in labels { filter.add(added) }
  loaded = Filter.from_bytes(filter.to_bytes())
  expect loaded == filter
  expect labels.all(added => loaded.might_contain(added))
}

// A separate program wrote these bytes. If this test breaks, filters that users have saved would
// miss labels, so the format needs a new version.
test "version 1 of the saved form never changes" {
  lines = [
    "42424c4d010020000200000000000000",
    "00028020202c0000102020010000006404008811060011030040218000000100",
    "0050040404000000b02000021008408000008020141201010000000408c04400",
    "29804040000000000201000a0200500008400004100804110000920400020040",
    "180008000000000004022402101502010800060800880084090420204c800009",
    "2c62e55c8493011b",
  ]

  golden = codec.from_hex(lines.join("")) else panic("bad hex")
  var filter = with_shape(2, 32)
  for number in 0..4 { filter.add(label(number)) }
  expect filter.to_bytes() == golden
  expect Filter.from_bytes(golden) == filter
  expect filter.stamp() == 0x1b01_9384_5ce5_622c
}

test "a filter is saved to a file and loaded in pieces"
    with Fs, Disk, FileInfo, FileControl = FakeDisk.new() {
  filter = holding(0, 99, backlog_capacity)
  io.save_with("filter", write => filter.save(write))
  expect io.read("filter") == filter.to_bytes()

  file = io.open("filter")
  loaded = Filter.load(file.size(), (at, edit buffer) => file.read_at(at, edit buffer))
  expect loaded == Filter.from_bytes(filter.to_bytes())
}

// The one that was saved has a backlog, and the one that was loaded starts without.
test "a large filter and its loaded copy are still saved alike after more labels" {
  var original = holding(0, 19, backlog_capacity)
  var loaded = Filter.from_bytes(original.to_bytes())
  for number in 20..20 + each(1, 15, 16, 17) {
    original.add(label(number))
    loaded.add(label(number))
  }

  expect loaded.to_bytes() == original.to_bytes()
}

test "a saved filter that's cut short anywhere, or has more after it, is refused" {
  whole = holding(0, 99, capacity: 100).to_bytes()
  for input in cut_copies(whole) { expect Filter.from_bytes(input) fails :truncated }
  expect Filter.from_bytes(lengthened(whole)) fails :damaged
}

test "a saved filter with any bit flipped is refused" {
  whole = holding(0, 99, capacity: 100).to_bytes()
  for input in flipped_copies(whole) { expect Filter.from_bytes(input) fails _ }
}

test "a saved filter with a block wiped, or two swapped, is refused" {
  whole = holding(0, 99, capacity: 100).to_bytes()
  expect Filter.from_bytes(concat([whole[..16], [u8(0); 64], whole[80..]])) fails :damaged
  expect Filter.from_bytes(concat([
    whole[..16],
    whole[80..144],
    whole[16..80],
    whole[144..],
  ])) fails :damaged
}

test "a saved filter that states more blocks is truncated, and fewer damaged" {
  var input = holding(1, 500).to_bytes()
  expect input.load_le64(8) == 22

  input.store_le64(8, 23)
  expect Filter.from_bytes(input) fails :truncated
  expect load_as_if(input.size, input) fails :truncated

  input.store_le64(8, 21)
  expect Filter.from_bytes(input) fails :damaged
  expect load_as_if(input.size, input) fails :damaged
}

test "an impossible header is refused, even with the right checksum" {
  expect Filter.from_bytes(forged(1, 5, 1, 1)).probes == 5
  expect Filter.from_bytes(forged(2, 5, 1, 1)) fails :unknown_version(2)
  expect Filter.from_bytes(forged(1, each(0, 33), 1, 1)) fails :damaged
  expect Filter.from_bytes(forged(1, 5, 0, 0)) fails :damaged
  expect Filter.from_bytes(forged(1, 5, 1 << 40, 1)) fails :truncated

  // This count would pass for 1 if its size in bytes wrapped around.
  expect Filter.from_bytes(forged(1, 5, (1 << 58) + 1, 1)) fails :damaged
  expect Filter.from_bytes("RR123456785GB") fails :not_a_filter
}

type Unplugged {}

test "a failure to write or read reaches the caller" {
  expect Filter.new(10, 0.01).save(_ => fail Unplugged {}) fails Unplugged {}
  expect Filter.load(88, (_, edit _buffer) => fail Unplugged {}) fails Unplugged {}
}

test "a short input that's said to be larger than memory is refused as truncated" {
  expect load_as_if(24 + 64 * (1 << 40), forged(1, 5, 1 << 40, 1)) fails :truncated
}

// Checks that both loads refuse an input whose header promises more blocks than it has, in no more
// memory than 40 MiB and four times its bytes. Running out of memory breaks no claim, so the proofs
// can't show this.
fn expect_cheap_refusal(promised: Size, real_count: Size) {
  input = forged(1, 5, u64(promised), real_count)
  tasks.isolated(limits: tasks.Limits { memory: (40 << 20) + 4 * input.size }, () => {
    expect Filter.from_bytes(input) fails :truncated
    expect load_as_if(24 + 64 * promised, input) fails :truncated
  })
}

type Power = Int where 0 <= it <= 40

test "a load takes memory for the bytes that came, and not for those that were promised" (
  real_count: u8,
  power: Power,
  more: u16,
) {
  expect_cheap_refusal(Int(real_count) + (1 << power) + more, real_count)
}

test "a long start doesn't make a load trust the rest of a promise" {
  set_time_limit(120s)
  expect_cheap_refusal(each(1 << 24, 1 << 41), each(5000, 600_000))
}

test "a filter too large to be taken on trust still loads, with no second copy" {
  set_time_limit(120s)
  whole = holding(0, 999, capacity: 60_000_000).to_bytes()
  expect whole.size > 64 << 20

  tasks.isolated(limits: tasks.Limits { memory: whole.size + (2 << 20) }, () => {
    loaded = load_as_if(whole.size, whole)
    expect reported(loaded, 0, 999) == 1000
  })
}
