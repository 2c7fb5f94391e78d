import system { FakeDisk }
import tasks
import /tests/helpers { add_labels, holding, label }

with Fs, Disk, FileInfo, FileControl = FakeDisk.new()

fn new_office() -> Office { Office.new(holding(1, 500)) }

// Publishes, and returns just that update. Any others that were waiting to go out are lost.
fn Office.next_update(edit self, kind: Kind) -> List<u8> {
  @publish()
  @feed(kind).outbox.take().last() else panic("nothing was published")
}

fn Office.rebuild_and_keep_updates(edit self, rebuilt: Filter) {
  kept = (@sorters.updates, @scanners.updates)
  @rebuild(rebuilt)
  @sorters.updates = kept.0
  @scanners.updates = kept.1
}

fn caught_up_with(edit office: Office, kind: Kind) -> Sorter {
  var sorter = Sorter.start(kind, ".")
  sorter.catch_up(edit office)
  sorter
}

fn Sorter.asks(self, number: Int) -> Bool { @must_ask_register(label(number)) }

fn Sorter.restart(edit self) { self = Sorter.start(@kind, @folder) }

test "the sorter finds every redirected parcel, and asks about few others" {
  redirected = List.filled_by(100, n => n * 50)
  var office = Office.new(Filter.new(redirected.size, 0.01))
  for number in redirected { office.filter.add(label(number)) }
  sorter = caught_up_with(edit office, :sorter)

  asked = List.filled_by(5000, number => number).filter(number => sorter.asks(number))
  expect redirected.all(number => asked.has(number))
  expect asked.size <= 100 + 5000 / 100
}

test "a sorter that gets every update stays caught up" {
  var office = new_office()
  var sorter = caught_up_with(edit office, each(Kind.all))
  office.filter.add(label(501))
  sorter.receive(office.next_update(sorter.kind))
  sorter.receive(office.next_update(sorter.kind))
  expect sorter.asks(1) and sorter.asks(501) and not sorter.asks(2000)
}

test "a sorter that restarts after a refusal asks about every parcel until it has caught up" {
  var office = new_office()
  var sorter = caught_up_with(edit office, each(Kind.all))
  office.filter.add(label(501))
  _ = office.next_update(sorter.kind)
  office.filter.add(label(502))
  sorter.receive(office.next_update(sorter.kind))

  sorter.restart()
  expect sorter.asks(501) and sorter.asks(2000)
  saved = io.read("filter")
  sorter.catch_up(edit office)
  expect sorter.asks(501) and sorter.asks(502) and not sorter.asks(2000)

  // The kept updates were enough, so it didn't fetch the whole filter.
  expect io.read("filter") == saved
}

test "a sorter keeps a label of its own, also over a restart, and the office gets it" {
  var office = new_office()
  var sorter = caught_up_with(edit office, each(Kind.all))
  sorter.add_own(label(999))
  if each(false, true) { sorter.restart() }
  office.filter.add(label(501))
  sorter.receive(office.next_update(sorter.kind))

  expect sorter.is_behind
  sorter.catch_up(edit office)
  expect sorter.asks(501) and sorter.asks(999) and not sorter.asks(2000)
  expect office.filter.might_contain(label(999))
}

test "another sorter gets a label that was handed in, and stays caught up" {
  var office = new_office()
  var other = caught_up_with(edit office, each(Kind.all))
  var sorter = Sorter.start(each(Kind.all), "/tmp")
  sorter.add_own(label(999))
  sorter.catch_up(edit office)
  deliver(edit office, edit other)
  expect other.asks(999) and not other.asks(2000)
}

test "a label of its own outlasts a rebuild, unless it has expired" {
  var office = new_office()
  var sorter = caught_up_with(edit office, each(Kind.all))
  sorter.add_own(label(999))
  sorter.catch_up(edit office)
  has_expired = each(false, true)
  if has_expired { sorter.expire_own(label(999)) }

  office.rebuild(holding(1, 500))
  sorter.restart()
  sorter.catch_up(edit office)
  expect sorter.asks(999) != has_expired
  expect office.filter.might_contain(label(999)) != has_expired
}

test "a sorter catches up after a rebuild, even if the office kept an update with nothing new" {
  var office = new_office()
  var sorter = caught_up_with(edit office, each(Kind.all))
  sorter.receive(office.next_update(sorter.kind))
  rebuilt = holding(2, 501)
  if each(false, true) { office.rebuild_and_keep_updates(rebuilt) } else { office.rebuild(rebuilt) }
  deliver(edit office, edit sorter)
  expect sorter.asks(501)

  sorter.catch_up(edit office)
  expected = if sorter.kind is :scanner { rebuilt.half_size_copy() } else { rebuilt }
  expect sorter.filter?.stamp() == expected.stamp()
  expect sorter.asks(501) and not sorter.asks(1)
}

test "a sorter starts with a damaged filter, but not with damaged labels" {
  var office = new_office()
  io.save("filter", "BBLM")
  var sorter = Sorter.start(each(Kind.all), ".")
  sorter.receive(office.next_update(sorter.kind))
  expect sorter.asks(2000)
  sorter.catch_up(edit office)
  expect sorter.asks(1) and not sorter.asks(2000)

  io.save("labels", `["RR0`)
  expect Sorter.start(each(Kind.all), ".") fails _
}

test "a sorter that fails to catch up asks about every parcel" {
  var office = new_office()
  var sorter = caught_up_with(edit office, each(Kind.all))
  office.rebuild(holding(2, 501))
  Disk.failing_syncs = 1
  expect sorter.catch_up(edit office) fails _
  expect sorter.asks(501) and sorter.asks(2000)
  sorter.catch_up(edit office)
  expect sorter.asks(501) and not sorter.asks(2000)
}

test "a scanner hands in its label, and then has the copy of a filter that holds it" {
  var office = new_office()
  var scanner = caught_up_with(edit office, :scanner)
  scanner.add_own(label(999))
  office.filter.add(label(501))
  scanner.catch_up(edit office)
  scanner.save_filter()

  var expected = holding(1, 501)
  expected.add(label(999))
  expect io.read("filter") == expected.half_size_copy().to_bytes()
}

test "a scanner whose load fails asks about every parcel until one succeeds" {
  var office = new_office()
  var scanner = caught_up_with(edit office, :scanner)
  office.rebuild(holding(2, 501))
  Disk.read_at_yielding.answer_next(:failed(:busy))
  expect scanner.catch_up(edit office) fails _
  deliver(edit office, edit scanner)
  expect scanner.filter is none and scanner.asks(2000)
  scanner.catch_up(edit office)
  expect scanner.asks(501) and not scanner.asks(2000)
}

test "within 16 MiB, a scanner starts, takes an update, and reloads in place of a long one" {
  set_time_limit(120s)
  var office = Office.new(Filter.new(10_000_000, 0.0001))
  _ = caught_up_with(edit office, :scanner)
  add_labels(edit office.filter, 1, 1000)
  short = office.next_update(:scanner)
  add_labels(edit office.filter, 3001, 50_000)
  in_place_of_long = office.next_update(:scanner)
  expect in_place_of_long.size == 48

  tasks.isolated(limits: tasks.Limits { memory: 16 << 20 }, () => {
    var scanner = Sorter.start(:scanner, ".")
    scanner.receive(short)
    expect scanner.filter?.stamp() == bloom.update_stamps(short).end
    scanner.fetch_latest(office.scanners)
    expect scanner.filter?.stamp() == office.scanners.last_sent.stamp()
  })
}

// A rebuild that drops the newest label goes back to an earlier stamp, so kept updates can lead
// away from the latest one.
type Dropped = oldest | newest

type Step =
  | redirect
  | rebuild(Dropped)
  | spoil_kept_updates
  | send
  | lose
  | send_cut
  | send_again(u8)
  | add_own
  | save
  | lose_power(u8)
  | catch_up

fn would_refuse(sorter: Sorter, update: [u8]) -> Bool {
  var filter = copy (sorter.filter else return true)
  _ = filter.apply(update) catch _ { return true }
  false
}

test "whatever happens, a sorter only rules out the parcels that it can be sure of" (
  kind: Kind,
  steps: List<Step>,
) {
  set_time_limit(120s)
  var office = new_office()
  var sorter = caught_up_with(edit office, kind)
  var sent: List<List<u8>> = [office.next_update(sorter.kind)]

  // The office's labels go from `first` to `last`, and the sorter has been told of those up to
  // `told`.
  var first = 1, last = 500, told = 500, own = List<Int>(), is_unsure = false
  for step in steps {
    match step {
      :redirect => {
        last += 1
        office.filter.add(label(last))
      }
      :rebuild(dropped) => {
        if dropped is :oldest { first += 1 } else { last -= 1 }
        told = min(told, last)
        office.rebuild_and_keep_updates(holding(first, last))
      }
      :spoil_kept_updates => {
        edit kept = office.feed(kind).updates
        for start in kept.keys() { kept[start] = [] }
      }
      :add_own => {
        sorter.add_own(label(9000 + own.size))
        own.push(9000 + own.size)
        is_unsure = true
      }
      :lose => sent.push(office.next_update(sorter.kind))
      :send => {
        update = office.next_update(sorter.kind)
        if would_refuse(sorter, update) { is_unsure = true } else { told = last }
        sorter.receive(update)
        sent.push(update)
      }
      :send_cut => {
        sorter.receive(office.next_update(sorter.kind)[..47])
        is_unsure = true
      }
      :send_again(n) => {
        update = sent[n % sent.size]
        if would_refuse(sorter, update) { is_unsure = true }
        sorter.receive(update)
      }
      :save => sorter.save_filter()
      :lose_power(seed) => {
        Disk.restart(seed)
        sorter.restart()
        is_unsure = true
      }
      :catch_up => {
        sorter.catch_up(edit office)
        told = last
        is_unsure = false
        expect own.all(number => office.filter.might_contain(label(number)))
      }
    }

    for number in 490..=told { expect sorter.asks(number) }
    expect own.all(number => sorter.asks(number))
    expect sorter.asks(2000) == is_unsure
  }
}
