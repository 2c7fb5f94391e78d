// Returns an update with a correct size and checksum, whatever else it says.
fn forged(form: u16, count: u64, body: [u8], found_version: u16 = 1, start: u64 = 0) -> List<u8> {
  var output = concat(["BBLU", found_version.le_bytes(), form.le_bytes()])
  for number in [count, start, 0, u64(body.size)] { output.put_le64(number) }
  output.extend(body)
  output.put_le64(crc.crc64(0, output))
  output
}

test "an impossible header is refused, even with the right checksum" {
  one_block = [u8(0); 64]
  expect Update.read(forged(0, 1, one_block)) succeeds
  expect Update.read(forged(0, 1, one_block, found_version: 2)) fails :unknown_version(2)
  expect Update.read(forged(2, 1, one_block)) fails :damaged
  expect Update.read(forged(0, 0, [])) fails :damaged
  expect Update.read(forged(0, 1, one_block[1..])) fails :damaged

  // The second count would pass for 1 if its size in bytes wrapped around.
  expect Update.read(forged(0, each(2, (1 << 58) + 1, u64.max_value()), one_block)) fails :damaged
}

fn table_with(hash: u64, count: BlockCount) -> Table {
  var bits = Table.empty(count, 6)
  bits.add(hash)
  bits
}

test "an edited update that has empty blocks clears no bit" {
  before = table_with(12_345, 1)
  var bits = copy before
  input = forged(0, 1, [u8(0); 64], start: saved.checksum_of(bits))
  expect Update.read(input).apply_to(edit bits) == :applied
  expect bits == before
}

test "an edited update that has the right stamp and the wrong size is out of step" {
  before = table_with(12_345, 2)
  var bits = copy before
  count = each(1, 3)
  input = forged(0, u64(count), List.filled(64 * count, u8(0xff)), start: saved.checksum_of(bits))
  expect Update.read(input).apply_to(edit bits) fails :out_of_step
  expect bits == before
}
