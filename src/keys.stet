// Compares keys by their bytes. Nearly every comparison is settled by the first eight.

spec fn padded(key: [u8]) -> [u8] { (key + repeated_byte(0, 8))[..8] }

// The first eight bytes as a number, padded with zeros.
pub spec fn first_word(key: [u8]) -> Int { big_endian(padded(key)) }

// A lesser word means a lesser key.
pub proof fn words_keep_order(a: [u8], b: [u8]) {
  claim if first_word(a) < first_word(b) { a.less(b) }

  big_endian_order(padded(a), padded(b))
}

pub inline fn word_of(key: [u8]) -> u64 {
  claim result == first_word(key)

  if key.size >= 8 { key.load_be64(0) } else { key.load_le64_padded().swap_bytes() }
}

pub type Order = less | equal | greater

pub inline fn compare(a: [u8], b: [u8]) -> Order {
  claim (result is :less) == a.less(b)
  claim (result is :equal) == (a == b)

  // Whichever word is less, so is its key.
  proof words_keep_order(a, b)
  proof words_keep_order(b, a)
  proof big_endian_order(padded(a), padded(b))
  (a_word, b_word) = (word_of(a), word_of(b))
  if a_word != b_word {
    return if a_word < b_word { :less } else { :greater }
  }

  if a.size == b.size and a.size <= 16 {
    if a.size <= 8 { return :equal }
    (a_end, b_end) = (a.load_be64(a.size - 8), b.load_be64(b.size - 8))
    return if a_end < b_end { :less } else if a_end == b_end { :equal } else { :greater }
  }

  if a.less(b) { :less } else if a == b { :equal } else { :greater }
}

pub inline fn is_less(a: [u8], b: [u8]) -> Bool { compare(a, b) is :less }

// Each eight bytes of a key take nine when it's reversed, and so does an empty key.
pub inline fn reversed_size(key: [u8]) -> Size { 9 * max(key.size.ceil_div(8), 1) }

// Writes bytes that compare the other way round from the key. Flipping its bits isn't enough, since
// "a" would still come before "ab". So each word is followed by how much of the key was left.
pub inline fn store_reversed(edit out: [u8], key: [u8]) {
  require out.size == reversed_size(key)

  for word in 0..out.size / 9 {
    rest = key[8 * word..]
    out.store_be64(9 * word, ~word_of(rest))
    out[9 * word + 8] = ~u8(min(rest.size, 9))
  }
}

test "keys compare as their bytes do" (start: List<u8>, a: List<u8>, b: List<u8>) {
  (first, second) = (start + a, start + b)
  expect is_less(first, second) == first.less(second)
  expect (compare(first, second) is :equal) == (a == b)
  if word_of(first) < word_of(second) { expect first.less(second) }
}

test "keys of one size differ at any byte" {
  for size in 1..20 {
    for at in 0..size {
      key = List.filled(size, u8(5))
      var greater = List.filled_by(size, other => if other < at { u8(5) } else { 0 })
      greater[at] = 6
      expect compare(key, greater) is :less and compare(greater, key) is :greater
      expect compare(key, key) is :equal
    }
  }
}

fn reversed(key: [u8]) -> List<u8> {
  var out = List.filled(reversed_size(key), u8(0))
  store_reversed(edit out, key)
  out
}

test "reversed keys compare the other way round" (start: List<u8>, a: List<u8>, b: List<u8>) {
  (first, second) = (start + a, start + b)
  expect compare(reversed(first), reversed(second)) == compare(second, first)
}

test "so they do if one only adds to the other, with the least or the greatest byte" {
  byte = u8(each(0, 255))
  for size in 0..26 {
    for longer in size + 1..27 {
      expect is_less(reversed(List.filled(longer, byte)), reversed(List.filled(size, byte)))
    }
  }
}
