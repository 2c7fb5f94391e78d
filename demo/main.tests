test "the sorter finds every redirected parcel, and asks about few others" {
  register = Map.of(List.filled_by(100, n => n * 50), n => (label(n), Text("New Street")))
  tally = sort_parcels(List.filled_by(5000, label), Filter.from_bytes(publish(register)), register)
  expect tally.parcels == 5000 and tally.redirected == 100
  expect tally.asked <= 100 + 5000 / 100
}
