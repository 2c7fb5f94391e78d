test "spare room doesn't count as blocks" {
  count = each(1, room.scanner_memory + 1)
  expect Table.empty(count, 6).block_count() == count
}
