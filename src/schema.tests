import ./plain_rows { cell_at, decode_row }

const size = Column { name: "size", kind: :int }
const title = Column { name: "title", kind: :text }

expect Column.parse("size:int") == size
expect Column.parse("a:b:text") == Column { name: "a:b", kind: :text }
expect Column.parse(each("size", ":int", "size:float")) is none

test "a row reads back as it was written" (number: Int, text: Text) {
  row = encode_row([size, title], ["{number}", text])
  expect decode_row([size, title], row) == ["{number}", text]
  expect cell_at(row, 1) == text.bytes
  expect cell_at(row, 2) is none
  expect decode_row([size], row) is none
}

test "a finder finds the cell that a walk through the row does" (cells: List<Text?>) {
  columns = cells.map(cell => if cell is none { size } else { title })
  row = encode_row(columns, List.filled_by(cells.size, at => cells[at] else "{at}"))
  for column in 0..columns.size {
    expect Finder(columns, column).cell_in(row) == cell_at(row, column)
  }
}

test "integers' cells compare as the integers do" (a: Int, b: Int) {
  expect size.cell_of("{a}").less(size.cell_of("{b}")) == (a < b)
}

test "a range has both of its ends" (from: i8?, to: i8?, number: i8) {
  range = Range { from: from.map(n => size.cell_of("{n}")), to: to.map(n => size.cell_of("{n}")) }
  expect range.has(size.cell_of("{number}")) == ((from else -128) <= number <= (to else 127))
}

test "a range of values has those, and no other" (first: i8, others: List<i8>, number: i8) {
  range = Range.of_values((others + [first]).map(n => size.cell_of("{n}")))
  expect range.has(size.cell_of("{number}")) == (number == first or others.has(number))
  expect others.all(n => range.has(size.cell_of("{n}")))
}

test "one value is the range from it to itself, however often it's given" (cell: List<u8>) {
  expect Range.of_values(List.filled(each(1, 2), cell)) == Range { from: cell, to: cell }
}

test "an integer column refuses anything else" {
  expect size.cell_of(each("", "1.5", " 1", "9223372036854775808")) fails BadValue { .. }
}
