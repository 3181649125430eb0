// A table's columns, and how its rows are written as bytes.
//
// A cell is stored so that comparing two cells' bytes compares their values. So indexes, ranges
// and sorts only ever deal with bytes, whatever the column's type.
import bytes { Bytes }
import cursor
import ./buffers
import ./keys
import ./values { Values }

pub type Kind = int | text
pub data Column is Bytes { name: Text, kind: Kind }

// The cells of one row, each after its length.
pub type Row = List<u8>

// The text isn't a value of the column's type.
pub data BadValue { column: Text, text: Text }

BadValue is Shown {
  fn text(self) -> LogLine { "expected a 64-bit integer for {@column}, and found {@text}" }
}

// Reads a column's description, such as `taken:int`.
pub fn Column.parse(description: Str) -> Column? {
  (name, some(kind)) = description.cut_last(':') else return none
  if name.is_empty() { return none }
  Column { name, kind: try Kind.from_name(kind) }
}

// Maps the integers to the unsigned ones, keeping their order.
pub fn biased(number: Int) -> u64 {
  claim result == number + (1 << 63)

  u64(i128(number) - i128(Int.min_value()))
}

// Integers' cells compare as the integers do.
pub proof fn cells_keep_order(a: Int, b: Int) {
  claim biased(a).be_bytes().less(biased(b).be_bytes()) == (a < b)
}

pub fn unbiased(stored: u64) -> Int {
  claim result == stored - (1 << 63)

  Int(i128(stored) + i128(Int.min_value()))
}

// Returns the cell that stores this text.
pub fn Column.cell_of(self, text: Str) -> List<u8> {
  claim if @kind is :text { succeeds and result == text.bytes }
  claim if @kind is :int and text.to_int() is some(number) {
    succeeds and result == biased(number).be_bytes()[..]
  }

  match @kind {
    :text => copy text.bytes
    :int => {
      number = text.to_int() else fail BadValue { column: @name, text }
      copy biased(number).be_bytes()[..]
    }
  }
}

pub fn encode_row(columns: [Column], texts: [Text]) -> Row {
  require texts.size == columns.size

  var row = List<u8>()
  for at, column in columns {
    cursor.put_length_prefixed(edit row, column.cell_of(texts[at]))
  }

  row
}

// Finds one column's cell in a row. It needn't look at integers' cells, which all take the same
// room.
pub type Finder {
  from_end: Size,  // where the cell starts, if it and all after it are integers, and otherwise 0
  // where the first cell that isn't an integer starts, or this one if it's sooner
  from_start: Size,
  cells_between: Size,
}

const int_cell_size = 9

pub fn Finder.new(columns: [Column], column: Size) -> Finder {
  leading = columns[..column].find_where(other => other.kind is :text) else column
  has_only_ints = columns[column..].all(other => other.kind is :int)
  Finder {
    from_end: if has_only_ints { (columns.size - column) * int_cell_size } else { 0 },
    from_start: leading * int_cell_size,
    cells_between: column - leading,
  }
}

// Returns none if the row has no such cell.
pub inline fn Finder.cell_in(self, row: [u8]) -> [u8]? {
  from row

  if @from_end >= int_cell_size {
    if row.size < @from_end or row[row.size - @from_end] != 8 { return none }
    return row[row.size - @from_end + 1..][..8]
  }

  var span = try buffers.span_at(row, @from_start)
  for _ in 0..@cells_between { span = try buffers.span_at(row, span.end) }
  row[span.start..span.end]
}

// The cells from `from` to `to`, with both included. An end that's none is open. If there are
// `values`, it only has those.
pub data Range { from: List<u8>? = none, to: List<u8>? = none, values: Values? = none }

// The range of just these cells, which may be in any order, and repeated.
pub fn Range.of_values(take cells: List<List<u8>>) -> Range {
  require not cells.is_empty()
  claim every cell: List<u8> { result.includes(cell) == (old cells).has(cell) }
  claim if (old cells).size == 1 { result == Range { from: (old cells)[0], to: (old cells)[0] } }

  values = Values(cells)
  sorted = values.in_order()
  ends = Range { from: sorted[0], to: sorted[sorted.size - 1] }
  if sorted.size == 1 { ends } else { Range { ..ends, values } }
}

pub spec fn Range.surrounds(self, cell: [u8]) -> Bool {
  not (@from is some(from) and cell.less(from)) and not (@to is some(to) and to.less(cell))
}

pub spec fn Range.includes(self, cell: [u8]) -> Bool {
  @surrounds(cell) and not (@values is some(values) and not values.includes(cell))
}

pub fn Range.starts_after(self, cell: [u8]) -> Bool {
  @from is some(from) and keys.is_less(cell, from)
}

pub fn Range.ends_before(self, cell: [u8]) -> Bool { @to is some(to) and keys.is_less(to, cell) }

// Whether the cell is between the ends, even if it's none of the values.
pub fn Range.spans(self, cell: [u8]) -> Bool {
  claim result == @surrounds(cell)

  not @starts_after(cell) and not @ends_before(cell)
}

pub fn Range.has(self, cell: [u8]) -> Bool {
  claim result == @includes(cell)

  @spans(cell) and not (@values is some(values) and not values.has(cell))
}
