// Compares keys by their bytes. Nearly every comparison is settled by the first eight.

// The first eight bytes as a number, padded with zeros. A lesser word means a lesser key.
pub inline fn word_of(key: [u8]) -> u64 {
  if key.size >= 8 { key.load_be64(0) } else { key.load_le64_padded().swap_bytes() }
}

pub inline fn is_less(a: [u8], b: [u8]) -> Bool {
  if a.size >= 8 and b.size >= 8 {
    if a.load_be64(0) != b.load_be64(0) { return a.load_be64(0) < b.load_be64(0) }
    if b.size == 8 { return false }
  }

  a.less(b)
}

test "keys compare as their bytes do" (start: List<u8>, a: List<u8>, b: List<u8>) {
  (first, second) = (start + a, start + b)
  expect is_less(first, second) == first.less(second)
  if word_of(first) < word_of(second) { expect first.less(second) }
}
