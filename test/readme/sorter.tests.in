// Tests of README.md's office and sorter. test/readme.sh puts this file beside that example.

fn label(number: Int) -> Text { "RR{number.zero_pad(9)}GB" }

fn holding(first: Int, last: Int) -> Filter {
  var filter = Filter.new(1000, 0.01)
  for number in first..=last { filter.add(label(number)) }
  filter
}

fn new_office() -> Office { Office { filter: holding(1, 500), last_sent: holding(1, 500) } }

fn caught_up_with(office: Office) -> Sorter {
  var sorter = Sorter { filter: Filter.new(1000, 0.01) }
  sorter.catch_up(office)
  sorter
}

fn Sorter.asks(self, number: Int) -> Bool { @must_ask_register(label(number)) }

test "a sorter that gets every update stays caught up" {
  var office = new_office()
  var sorter = caught_up_with(office)
  office.filter.add(label(501))
  sorter.receive(office.publish())
  sorter.receive(office.publish())
  expect sorter.asks(1) and sorter.asks(501) and not sorter.asks(2000)
}

fn Sorter.restart(edit self) { self = Sorter { filter: Filter.from_bytes(@filter.to_bytes()) } }

test "a sorter that restarts after a refusal asks about every parcel until it has caught up" {
  var office = new_office()
  var sorter = caught_up_with(office)
  office.filter.add(label(501))
  _ = office.publish()
  office.filter.add(label(502))
  sorter.receive(office.publish())

  sorter.restart()
  expect sorter.asks(501) and sorter.asks(2000)
  sorter.catch_up(office)
  expect sorter.asks(501) and sorter.asks(502) and not sorter.asks(2000)
}
