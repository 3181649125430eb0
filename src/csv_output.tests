import csv
import sim
import ./plain_rows

const number_column = Column { name: "number", kind: :int }
const text_column = Column { name: "text", kind: :text }

fn line_of(columns: [Column], row: [u8]) -> List<u8>? {
  var lines = Buffer()
  add_line(edit lines, columns, row) catch Damaged(_) { return none }
  lines.into_list()
}

// The plain version of `line_of`.
fn plain_line_of(columns: [Column], row: [u8]) -> List<u8>? {
  var line = ""
  csv.add_exact_row(edit line, try plain_rows.decode_row(columns, row), ',', :lf)
  line.into_bytes()
}

fn check_line(columns: [Column], texts: [Text]) {
  row = schema.encode_row(columns, texts)
  expect line_of(columns, row) is some(line) and line == plain_line_of(columns, row)
}

test "any row is written as the plain version writes it" (number: Int, shift: u8, text: Text) {
  check_line(
    [number_column, text_column, number_column],
    ["{number}", text, "{number >> (shift % 64)}"],
  )
  check_line([text_column], [text])
}

test "so are numbers of every length" {
  for power in 0..=18 {
    for number in [
      Int(10).pow(power) - 1,
      Int(10).pow(power),
      Int.max_value() / Int(10).pow(power),
    ] {
      check_line([number_column, number_column], ["{number}", "{-number - 1}"])
    }
  }
}

test "every four digits come out right, in either half of eight" {
  for four in u64(0)..10_000 {
    number = four * 10_000 + (9999 - four)
    expect (digits_of(number) | (ones * u64('0'))).le_bytes()[..] == number.zero_pad(8).bytes
  }
}

test "so is an odd character anywhere in a text" {
  for odd in ["", ",", "\"", "\"\"\"\"\"\"\"\"\"", "\r", "\n", "\t", "\u{feff}", "é", `\.`, " "] {
    for before in 0..18 {
      for after in [0, 1, 7, 8] {
        text = "a".repeat(before) + odd + "b".repeat(after)
        check_line([text_column], [text])
        check_line([text_column, text_column], [text, text])
      }
    }
  }
}

test "a damaged row is refused where the plain version refuses it" (text: Text, byte: u8) {
  columns = [number_column, text_column]
  var row = schema.encode_row(columns, ["7", text])
  row[Sim.below(row.size)] = byte
  row.truncate(row.size - sim.one_of([0, 0, 0, 1]))
  expect line_of(columns, row) == plain_line_of(columns, row)
}
