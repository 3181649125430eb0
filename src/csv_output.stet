// Writes stored rows as lines of CSV, straight from their bytes.
import ./buffers { Buffer }
import ./pages { Damaged }
import ./schema { Column }

const ones: u64 = 0x0101_0101_0101_0101
const needs_quotes = ascii_set(",\"\r\n")

// The digits of each number below 10,000, one in each byte, with the first in the lowest.
const four_digits: List<u32> = List.filled_by(10_000, number => {
  [number / 1000, number / 100 % 10, number / 10 % 10, number % 10]
    .map(digit => u8(digit))
    .load_le32(0)
})

inline fn digits_of(number: u64) -> u64 {
  require number < 100_000_000

  high = u32(number) / 10_000
  u64(four_digits[Int(high)]) | (u64(four_digits[Int(u32(number) - high * 10_000)]) << 32)
}

inline fn store_all_digits(edit out: [u8], at: Size, number: u64) -> Size {
  out.store_le64(at, digits_of(number) | (ones * u64('0')))
  at + 8
}

inline fn store_leading_digits(edit out: [u8], at: Size, number: u64) -> Size {
  digits = digits_of(number)
  zero_bits = (digits | (u64(1) << 56)).trailing_zeros() & 56
  out.store_le64(at, (digits | (ones * u64('0'))) >> zero_bits)
  at + 8 - (zero_bits >> 3)
}

fn store_any_int(edit out: [u8], at: Size, number: Int) -> Size {
  var end = at
  if number < 0 {
    out[end] = '-'
    end += 1
  }

  size = u64(i128(number).abs())
  (high, low) = (size / 100_000_000, size % 100_000_000)
  if high == 0 { return store_leading_digits(edit out, end, low) }
  if high < 100_000_000 {
    end = store_leading_digits(edit out, end, high)
  } else {
    end = store_leading_digits(edit out, end, high / 100_000_000)
    end = store_all_digits(edit out, end, high % 100_000_000)
  }

  store_all_digits(edit out, end, low)
}

inline fn store_int(edit out: [u8], at: Size, number: Int) -> Size {
  if 0 <= number < 100_000_000 { return store_leading_digits(edit out, at, u64(number)) }
  if not 0 <= number < 10_000_000_000_000_000 { return store_any_int(edit out, at, number) }
  end = store_leading_digits(edit out, at, u64(number) / 100_000_000)
  store_all_digits(edit out, end, u64(number) % 100_000_000)
}

// Has a byte's top bit set if one of these eight is a comma, a quote, below 14 or not ASCII.
inline fn special_bits(word: u64) -> u64 {
  commas = word ^ (ones * u64(','))
  quotes = word ^ (ones * u64('"'))
  (word | (word -% ones * 14) | (commas -% ones) | (quotes -% ones)) & (ones * 128)
}

// True for most text that needs no quotes, and for no other.
inline fn is_plain(text: [u8]) -> Bool {
  if text.size < 8 {
    return text.size > 2 and text.all(byte => 14 <= byte < 128 and byte != ',' and byte != '"')
  }

  var special = special_bits(text.load_le64(text.size - 8)), at: Size = 0
  while at + 8 < text.size {
    special |= special_bits(text.load_le64(at))
    at += 8
  }

  special == 0
}

// Quotes a cell just where lib/csv would.
fn store_any_text(edit out: [u8], at: Size, text: [u8], is_alone: Bool) -> Size {
  if text.utf8() is none { fail damaged_row() }
  is_quoted = text.find_in(needs_quotes) is not none
    or text.starts_with("\u{feff}")
    or (is_alone and (text.is_empty() or text == `\.`.bytes))
  if not is_quoted { return buffers.store(edit out, at, text) }

  out[at] = '"'
  var end = at + 1
  for byte in text {
    out[end] = byte
    out[end + 1] = '"'
    end += 1 + Int(byte == '"')
  }

  out[end] = '"'
  end + 1
}

fn damaged_row() -> Damaged { Damaged { what: "a row" } }

// Fails if the bytes aren't a row with these columns.
pub fn add_line(edit lines: Buffer, columns: [Column], row: [u8]) {
  // No cell grows to more than three times its size, and digits are stored eight at a time.
  lines.add_with(3 * row.size + 9, (edit out) => {
    var at: Size = 0, end: Size = 0
    for column in columns {
      span = buffers.span_at(row, at) else fail damaged_row()
      cell = row[span.start..span.end]
      at = span.end
      if column.kind is :int {
        if cell.size != 8 { fail damaged_row() }
        end = store_int(edit out, end, schema.unbiased(cell.load_be64(0)))
      } else if is_plain(cell) {
        end = buffers.store(edit out, end, cell)
      } else {
        end = store_any_text(edit out, end, cell, columns.size == 1)
      }

      out[end] = ','
      end += 1
    }

    if at != row.size or end == 0 { fail damaged_row() }
    out[end - 1] = '\n'
    end
  })
}
