// Tests of README.md's office and sorter. test/readme.sh puts this file beside that example.

import tasks

fn label(number: Int) -> Text { "RR{number.zero_pad(9)}GB" }

fn holding(first: Int, last: Int) -> Filter {
  var filter = Filter.new(1000, 0.01)
  for number in first..=last { filter.add(label(number)) }
  filter
}

fn new_office() -> Office { Office { filter: holding(1, 500), last_sent: holding(1, 500) } }

fn caught_up_with(office: Office) -> Sorter {
  var sorter = Sorter { filter: Filter.new(1000, 0.01) }
  sorter.catch_up(office)
  sorter
}

fn Sorter.asks(self, number: Int) -> Bool { @must_ask_register(label(number)) }

test "a sorter that gets every update stays caught up" {
  var office = new_office()
  var sorter = caught_up_with(office)
  office.filter.add(label(501))
  sorter.receive(office.publish())
  sorter.receive(office.publish())
  expect sorter.asks(1) and sorter.asks(501) and not sorter.asks(2000)
}

fn Sorter.restart(edit self) { self = Sorter { filter: Filter.from_bytes(@filter.to_bytes()) } }

test "a sorter that restarts after a refusal asks about every parcel until it has caught up" {
  var office = new_office()
  var sorter = caught_up_with(office)
  office.filter.add(label(501))
  _ = office.publish()
  office.filter.add(label(502))
  sorter.receive(office.publish())

  sorter.restart()
  expect sorter.asks(501) and sorter.asks(2000)
  sorter.catch_up(office)
  expect sorter.asks(501) and sorter.asks(502) and not sorter.asks(2000)
}

test "a sorter keeps a label of its own, also over a restart, and the office gets it" {
  var office = new_office()
  var sorter = caught_up_with(office)
  sorter.filter.add(label(999))
  if each(false, true) { sorter.restart() }
  office.filter.add(label(501))
  sorter.receive(office.publish())

  sorter.catch_up(office)
  expect sorter.asks(501) and sorter.asks(999) and not sorter.asks(2000)
  expect office.filter.might_contain(label(999))
}

test "a sorter catches up after a rebuild, even if the office kept an update with nothing new" {
  tasks.isolated(limits: tasks.Limits { cpu: :total(2s) }, () => {
    var office = new_office()
    var sorter = caught_up_with(office)
    sorter.receive(office.publish())
    office = Office { filter: holding(2, 501), last_sent: holding(2, 501), updates: office.updates }

    sorter.catch_up(office)
    expect sorter.filter.stamp() == office.filter.stamp()
    expect sorter.asks(501) and not sorter.asks(1)
  })
}

// A rebuild that drops the newest label goes back to an earlier stamp, so kept updates can lead
// away from the latest one.
type Dropped = oldest | newest

type Step =
  | redirect
  | rebuild(Dropped)
  | spoil_kept_updates
  | send
  | lose
  | send_cut
  | send_again(u8)
  | add_own
  | restart
  | catch_up

fn would_refuse(sorter: Sorter, update: [u8]) -> Bool {
  var filter = copy sorter.filter
  _ = filter.apply(update) catch _ { return true }
  false
}

test "whatever happens, a sorter only rules out the parcels that it can be sure of" (
  steps: List<Step>,
) {
  var office = new_office()
  var sorter = caught_up_with(office)
  var sent: List<List<u8>> = [office.publish()]

  // The office's labels go from `first` to `last`, and the sorter has been told of those up to
  // `told`.
  var first = 1, last = 500, told = 500, own = List<Int>(), is_unsure = false
  for step in steps {
    match step {
      :redirect => {
        last += 1
        office.filter.add(label(last))
      }
      :rebuild(dropped) => {
        if dropped is :oldest { first += 1 } else { last -= 1 }
        told = min(told, last)
        rebuilt = holding(first, last)
        office = Office { filter: rebuilt, last_sent: rebuilt, updates: office.updates }
      }
      :spoil_kept_updates => for start in office.updates.keys() { office.updates[start] = [] }
      :add_own => {
        sorter.filter.add(label(9000 + own.size))
        own.push(9000 + own.size)
      }
      :lose => sent.push(office.publish())
      :send => {
        update = office.publish()
        if would_refuse(sorter, update) { is_unsure = true } else { told = last }
        sorter.receive(update)
        sent.push(update)
      }
      :send_cut => {
        sorter.receive(office.publish()[..47])
        is_unsure = true
      }
      :send_again(n) => {
        update = sent[n % sent.size]
        if would_refuse(sorter, update) { is_unsure = true }
        sorter.receive(update)
      }
      :restart => {
        sorter.restart()
        is_unsure = true
      }
      :catch_up => {
        sorter.catch_up(office)
        told = if office.last_sent.stamp() == office.filter.stamp() { last } else { told }
        is_unsure = false
        expect own.all(number => office.filter.might_contain(label(number)))
      }
    }

    for number in 490..=told { expect sorter.asks(number) }
    expect own.all(number => sorter.asks(number))
    expect sorter.asks(2000) == is_unsure
  }
}
