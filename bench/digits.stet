// The benchmarks take their labels' digits from a table, so that making up a label costs little.

// Each number below 1,000, as three digits and a zero byte, in little-endian order.
pub const three_digits = List.filled_by(1000, n => "{n.zero_pad(3)}\0".bytes.load_le32(0))
