// Compares keys by their bytes. Nearly every comparison is settled by the first eight.

spec fn padded(key: [u8]) -> [u8] { (key + repeated_byte(0, 8))[..8] }

// The first eight bytes as a number, padded with zeros.
pub spec fn first_word(key: [u8]) -> Int { big_endian(padded(key)) }

// A lesser word means a lesser key.
pub proof fn words_keep_order(a: [u8], b: [u8]) {
  claim if first_word(a) < first_word(b) { a.less(b) }

  big_endian_order(padded(a), padded(b))
}

pub inline fn word_of(key: [u8]) -> u64 {
  claim result == first_word(key)

  if key.size >= 8 { key.load_be64(0) } else { key.load_le64_padded().swap_bytes() }
}

pub type Order = less | equal | greater

pub inline fn compare(a: [u8], b: [u8]) -> Order {
  claim (result is :less) == a.less(b)
  claim (result is :equal) == (a == b)

  // Whichever word is less, so is its key.
  proof words_keep_order(a, b)
  proof words_keep_order(b, a)
  proof big_endian_order(padded(a), padded(b))
  (a_word, b_word) = (word_of(a), word_of(b))
  if a_word != b_word {
    return if a_word < b_word { :less } else { :greater }
  }

  if a.size == b.size and a.size <= 16 {
    if a.size <= 8 { return :equal }
    (a_end, b_end) = (a.load_be64(a.size - 8), b.load_be64(b.size - 8))
    return if a_end < b_end { :less } else if a_end == b_end { :equal } else { :greater }
  }

  if a.less(b) { :less } else if a == b { :equal } else { :greater }
}

pub inline fn is_less(a: [u8], b: [u8]) -> Bool { compare(a, b) is :less }

test "keys compare as their bytes do" (start: List<u8>, a: List<u8>, b: List<u8>) {
  (first, second) = (start + a, start + b)
  expect is_less(first, second) == first.less(second)
  expect (compare(first, second) is :equal) == (a == b)
  if word_of(first) < word_of(second) { expect first.less(second) }
}

test "keys of one size differ at any byte" {
  for size in 1..20 {
    for at in 0..size {
      key = List.filled(size, u8(5))
      var greater = List.filled_by(size, other => if other < at { u8(5) } else { 0 })
      greater[at] = 6
      expect compare(key, greater) is :less and compare(greater, key) is :greater
      expect compare(key, key) is :equal
    }
  }
}
