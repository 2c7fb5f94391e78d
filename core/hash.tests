import splitmix

// These were worked out by a separate program. If one changes, saved filters will miss labels.
test of {
  ""                                     => 0xb836_0d13_316c_ba7e
  "RR1"                                  => 0x5eb5_7076_6989_3979
  "RR12345"                              => 0x9242_7492_7345_bd2e
  "RR123456785GB"                        => 0x535b_ba2c_544a_4a15
  "1Z999AA10123456784"                   => 0x9f29_8f49_14c3_77a3
  "420902109400100000000000000000000017" => 0xa00_3af0_2384_1f91
}

test "both ways give the plain hash, at every size" (seed: u64) {
  var state = seed
  for size in 0..=100 {
    label = List.filled_by(size, _ => u8.wrap(splitmix.next(edit state)))
    claim of(label) == plain_hash.of(label)
    claim of_by_size(label) == plain_hash.of(label)
  }
}

test "every byte of a label counts, and so does its size" {
  var seen = Set<u64>()
  for size in 0..=50 {
    var label = List.filled(size, u8(0))
    expect seen.add(of(label))
    for at in 0..size {
      label[at] = 1
      expect seen.add(of(label))
      label[at] = 0
    }
  }
}

test "flipping one bit of a label flips each bit of its hash about half of the time" {
  size = each(3, 7, 13, 18, 36)
  var state = u64(1)
  for bit in 0..8 * size by 5 {
    var flips = [0; 64]
    for _ in 0..400 {
      var label = List.filled_by(size, _ => u8.wrap(splitmix.next(edit state)))
      before = of(label)
      label[bit / 8] ^= u8(1) << (bit % 8)
      changed = before ^ of(label)
      for i in 0..64 { flips[i] += Int((changed >> i) & 1) }
    }

    // Chance alone stays within five standard deviations, which are 10 each.
    expect flips.all(count => 150 <= count <= 250)
  }
}
