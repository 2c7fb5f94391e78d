// Times a sorting depot's day, at false alarm rates of 1% and 0.01%. Ten million labels are added,
// the filter is saved and loaded, and it's asked about fifty million, half of them singly and half
// in batches. Making up the labels isn't timed.
//
// Run it as `day [DAYS [file]]`. It repeats the day 3 times, unless DAYS says otherwise. With
// `file`, the filter is saved and loaded in pieces, through a temporary file, and not in memory.

import bloom { Filter, Fingerprint }
import io
import splitmix
import ./digits { three_digits }

const capacity = 10_000_000
const queries = 50_000_000
const batch_size = 250

// Labels arrive this many at a time, as if they were read from a file or a socket.
const delivery_size = 5000

// Of the labels that are asked about, one in this many was added.
const added_one_in = 1000

const longest_label = 34

// Writes the label that has this number, and returns its size. Seven in ten look like
// RR123456785GB. The rest have "1Z", the number, and more digits up to a size of 18 to 34.
inline fn write_label(number: Size, edit text: [u8]) -> Size {
  luck = splitmix.mix(u64(number))
  is_postal = Int((luck >> 32) % 10 < 7)
  for at in 10..longest_label by 8 {
    text.store_le64(at, 0x3030_3030_3030_3030 | (luck.rotate_left(at) & 0x0707_0707_0707_0707))
  }

  text.store_le16(0, ["1Z".bytes.load_le16(0), "RR".bytes.load_le16(0)][is_postal])
  text.store_le32(2, three_digits[number / 1_000_000])
  text.store_le32(5, three_digits[number / 1000 % 1000])
  text.store_le32(8, three_digits[number % 1000])
  text.store_le16(11, ["00".bytes.load_le16(0), "GB".bytes.load_le16(0)][is_postal])
  [18 + Int(u32.wrap(luck) % 17), 13][is_postal]
}

// Passes `count` labels to `visit`, a delivery at a time, and returns the time that it took.
inline fn timed(count: Size, number_of: fn(Size) -> Size, visit: fn([[u8]])) -> Duration {
  var text = List.filled(delivery_size * longest_label, u8(0)), took = 0s
  var starts = List.filled(delivery_size + 1, 0)
  for first in 0..count by delivery_size {
    for i in 0..delivery_size {
      starts[i + 1] = starts[i] + write_label(number_of(first + i), edit text[starts[i]..])
    }

    var labels = List<[u8]>()
    labels.reserve(delivery_size)
    for i in 0..delivery_size { labels.push(text[starts[i]..starts[i + 1]]) }

    start = Clock.monotonic()
    visit(labels)
    took += Clock.monotonic() - start
  }

  took
}

// Returns the number of the label that's on the nth parcel of the day.
fn parcel(n: Size) -> Size {
  if n % added_one_in == 0 { Int(splitmix.mix(u64(n)) % capacity) } else { capacity + n }
}

// The time that each part has taken so far.
type Times = Map<Text, Duration>

fn record(edit times: Times, part: Str, took: Duration) { times.get_or_insert(part, 0s) += took }

// Half of the labels are added singly.
fn build(rate: F64, edit times: Times) -> Filter {
  start = Clock.monotonic()
  var filter = Filter.new(capacity, rate)
  record(edit times, "plan", Clock.monotonic() - start)

  singly = timed(
    capacity / 2,
    n => n,
    labels => {
      for label in labels { filter.add(label) }
    },
  )

  var fingerprints = List.filled(batch_size, Fingerprint.of(""))
  in_batches = timed(
    capacity / 2,
    n => capacity / 2 + n,
    labels => {
      for first in 0..labels.size by batch_size {
        for i, label in labels[first..first + batch_size] {
          fingerprints[i] = Fingerprint.of(label)
        }

        filter.add_each(fingerprints)
      }
    },
  )

  record(edit times, "add singly", singly)
  record(edit times, "add in batches", in_batches)
  filter
}

// The office saves the filter. It's gone before the sorter loads its own.
fn save_to_memory(take filter: Filter, edit times: Times) -> List<u8> {
  start = Clock.monotonic()
  saved = filter.to_bytes()
  record(edit times, "save", Clock.monotonic() - start)
  saved
}

fn load_from_memory(saved: [u8], edit times: Times) -> Filter {
  start = Clock.monotonic()
  filter = Filter.from_bytes(saved)
  record(edit times, "load", Clock.monotonic() - start)
  filter
}

// The file is only scratch, so this doesn't wait for the disk.
fn save_to_file(take filter: Filter, path: Path, edit times: Times) {
  start = Clock.monotonic()
  io.save_with(path, durable: false, write => filter.save(write))
  record(edit times, "save", Clock.monotonic() - start)
}

fn load_from_file(path: Path, edit times: Times) -> Filter {
  start = Clock.monotonic()
  file = io.open(path)
  filter = Filter.load(file.size(), (at, edit buffer) => file.read_at(at, edit buffer))
  record(edit times, "load", Clock.monotonic() - start)
  filter
}

fn sorters_filter(rate: F64, via_file: Bool, edit times: Times) -> Filter {
  if not via_file {
    saved = save_to_memory(build(rate, edit times), edit times)
    return load_from_memory(saved, edit times)
  }

  io.with_temp_folder(folder => {
    save_to_file(build(rate, edit times), "{folder}/filter", edit times)
    load_from_file("{folder}/filter", edit times)
  })
}

// Returns how many parcels the register would be asked about.
fn sort_parcels(filter: Filter, edit times: Times) -> Int {
  var hits = 0
  singly = timed(queries / 2, parcel, labels => {
    for label in labels {
      if filter.might_contain(label) { hits += 1 }
    }
  })

  var fingerprints = List.filled(batch_size, Fingerprint.of("")), answers = [false; batch_size]
  in_batches = timed(
    queries / 2,
    n => parcel(queries / 2 + n),
    labels => {
      for first in 0..labels.size by batch_size {
        for i, label in labels[first..first + batch_size] {
          fingerprints[i] = Fingerprint.of(label)
        }

        filter.might_contain_each(fingerprints, edit answers)
        hits += answers.count(answer => answer)
      }
    },
  )

  record(edit times, "ask singly", singly)
  record(edit times, "ask in batches", in_batches)
  hits
}

fn main() {
  days = Env.args().first()?.to_int() else 3
  via_file = Env.args().get(1) is some(way) and way == "file"
  for rate in [0.01, 0.0001] {
    var times = Times(), hits = 0
    for _ in 0..days {
      filter = sorters_filter(rate, via_file, edit times)
      hits = sort_parcels(filter, edit times)
    }

    Console.print("At {rate}, {hits} of {queries} labels were possibly present.")

    // The times go to standard error, so that two builds print the same.
    var total = 0s
    for _, took in times { total += took }
    parts = times.map((part, took) => "{part} {(took / days).ms()}").join(", ")
    io.print_error("  {(total / days).ms()} ms a day: {parts}")
  }
}
