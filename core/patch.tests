test "a patch is read as it was written" (patches: List<Patch>) {
  var output = List.filled(patches.size * bytes, u8(0))
  write_all(patches, edit output)
  expect List.filled_by(patches.size, n => read(output, n)) == patches
}

test "patches have just the new bits, and there's one for each seven" (had: Block, more: Block) {
  var both = had
  block.set_all(edit both, more)
  earlier = Table.new([had, had], 6)
  later = Table.new([had, both], 6)
  patches = between(earlier, later, 100) else panic("a block can't need that many")

  var found = block.empty, new_bits = 0
  for one in patches { block.set_all(edit found, one.to_block()) }
  for i in 0..block.words {
    expect found[i] == both[i] ^ had[i]
    new_bits += found[i].count_ones()
  }

  expect patches.size == new_bits.ceil_div(7) and patches.all(one => one.index == 1)
  expect count_between(earlier, later) == patches.size
}

test "there are no patches if more than the limit are needed" {
  full = Table.new([[u32.max_value(); block.words]], 6)
  expect between(Table.empty(1, 6), full, 74)?.size == 74
  expect between(Table.empty(1, 6), full, 73) is none
}
