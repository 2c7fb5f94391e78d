import codec

// Returns an update with a correct size and checksum, whatever else it says.
fn forged(form: u16, count: u64, body: [u8], found_version: u16 = 1, start: u64 = 0) -> List<u8> {
  var output = concat(["BBLU", found_version.le_bytes(), form.le_bytes()])
  for number in [count, start, 0, u64(body.size)] { output.put_le64(number) }
  output.extend(body)
  output.put_le64(crc.crc64(0, output))
  output
}

test "an impossible header is refused, even with the right checksum" {
  one_block = [u8(0); 64]
  expect Update.read(forged(0, 1, one_block)) succeeds
  expect Update.read(forged(0, 1, one_block, found_version: 2)) fails :unknown_version(2)
  expect Update.read(forged(2, 1, one_block)) fails :damaged
  expect Update.read(forged(0, 0, [])) fails :damaged
  expect Update.read(forged(0, 1, one_block[1..])) fails :damaged

  // The second count would pass for 1 if its size in bytes wrapped around.
  expect Update.read(forged(0, each(2, (1 << 58) + 1, u64.max_value()), one_block)) fails :damaged
}

fn table_with(hash: u64, count: BlockCount) -> Table {
  var bits = Table.empty(count, 6)
  bits.add(hash)
  bits
}

test "an edited update that has empty blocks clears no bit" {
  before = table_with(12_345, 1)
  var bits = copy before
  input = forged(0, 1, [u8(0); 64], start: saved.checksum_of(bits))
  expect Update.read(input).apply_to(edit bits) == :applied
  expect bits == before
}

test "an edited update that has the right stamp and the wrong size is out of step" {
  before = table_with(12_345, 2)
  var bits = copy before
  count = each(1, 3)
  input = forged(0, u64(count), List.filled(64 * count, u8(0xff)), start: saved.checksum_of(bits))
  expect Update.read(input).apply_to(edit bits) fails :out_of_step
  expect bits == before
}

fn patch_bytes(index: u64, packed: u64) -> List<u8> {
  concat([index.le_bytes(), packed.le_bytes()])
}

test "a patch that's outside the filter, or isn't whole, is refused" {
  good = patch_bytes(1, 5)
  expect Update.read(forged(1, 2, good)) succeeds
  expect Update.read(forged(1, 2, good + patch_bytes(each(2, u64.max_value()), 5))) fails :damaged
  expect Update.read(forged(1, 2, good + good[..15])) fails :damaged
}

test "no edited patches clear a bit" (had: block.Block, patches: List<(Bool, u64)>) {
  before = Table.new([had, had], 6)
  var bits = copy before
  body = patches.flat_map(((is_second, packed)) => patch_bytes(u64(Int(is_second)), packed))
  input = forged(1, 2, body, start: saved.checksum_of(bits))
  expect Update.read(input).apply_to(edit bits) == :applied
  for index in 0..2 {
    for i in 0..block.words { expect bits.block_at(index)[i] & had[i] == had[i] }
  }
}

// Four patches are as long as one block.
test "an update has patches until they'd be longer than the blocks" {
  (new_bits, form, size) = each(
    (0, Form.patches, 0),
    (7, :patches, 16),
    (8, :patches, 32),
    (28, :patches, 64),
    (29, :blocks, 64),
  )
  var one = block.empty
  one[3] = (u32(1) << new_bits) - 1
  later = Table.new([one], 6)
  var bits = Table.empty(1, 6)
  input = make(bits, later)
  found = Update.read(input)
  expect found.form == form and found.body.size == size
  _ = found.apply_to(edit bits)
  expect bits == later
}

fn block_with(positions: [Int]) -> block.Block {
  var found = block.empty
  for at in positions { found[at / 32] |= u32(1) << (at % 32) }
  found
}

// A separate program wrote these bytes. If this test breaks, offices and sorters with different
// builds would disagree, so the format needs a new version.
test "version 1 of an update never changes" {
  as_patches = [
    "42424c55010001000200000000000000a62b2643cba38eb974492d7d4a9151bf2000000000000000",
    "0100000000000000003e8020838c25640100000000000000fefffbf7efdfbf7f3c48273fd8604567",
  ]

  earlier = Table.new([block.empty, block_with([3])], 6)
  later = Table.new([block.empty, block_with([0, 3, 31, 32, 100, 200, 300, 400, 510, 511])], 6)
  expect codec.hex(make(earlier, later)) == as_patches.join("")

  as_blocks = [
    "42424c55010000000100000000000000a7227a4af04930351766756e0f4a6a024000000000000000",
    "01020408102040800001020408102040800001020408102040800001020408102040800001020408",
    "102040800001020408102040800001020408102040800001716e14504c4b1816",
  ]

  crowded = Table.new([block_with(List.filled_by(57, n => 9 * n))], 6)
  expect codec.hex(make(Table.new([block_with([0])], 6), crowded)) == as_blocks.join("")
}
