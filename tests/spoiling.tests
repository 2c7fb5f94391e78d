// The ways in which a saved filter or an update may be spoiled on its way.

// Returns each shorter start of the bytes.
pub fn cut_copies(whole: [u8]) -> List<List<u8>> {
  List.filled_by(whole.size, size => copy whole[..size])
}

// Returns each copy that has one bit flipped, or all of one byte's bits.
pub fn flipped_copies(whole: [u8]) -> List<List<u8>> {
  var copies = List<List<u8>>()
  for at in 0..whole.size {
    for mask in [u8(0x01), 0x02, 0x04, 0x08, 0x10, 0x20, 0x40, 0x80, 0xff] {
      var flipped = copy whole
      flipped[at] ^= mask
      copies.push(flipped)
    }
  }

  copies
}

pub fn lengthened(whole: [u8]) -> List<u8> { whole + [u8(0)] }

pub fn spoiled_copies(whole: [u8]) -> List<List<u8>> {
  cut_copies(whole) + flipped_copies(whole) + [lengthened(whole)]
}
