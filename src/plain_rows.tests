// The plain ways to read a row, which the tests compare the fast ones with.
import cursor
import ./schema { Column }

// Returns none if the bytes aren't a cell of this column.
fn text_of(column: Column, cell: [u8]) -> Text? {
  match column.kind {
    :text => copy try cell.utf8()
    :int => if cell.size == 8 { "{schema.unbiased(cell.load_be64(0))}" } else { none }
  }
}

// Returns none if the bytes aren't a row with these columns.
pub fn decode_row(columns: [Column], row: [u8]) -> List<Text>? {
  var cells = cursor.new(row), texts = List<Text>()
  for column in columns {
    cell = cells.length_prefixed() catch _ { return none }
    texts.push(try text_of(column, cell))
  }

  if cells.is_at_end() { texts } else { none }
}

// Finds one cell without decoding the others. Returns none if the row ends before it.
pub fn cell_at(row: [u8], column: Size) -> [u8]? {
  var cells = cursor.new(row)
  for _ in 0..column {
    _ = cells.length_prefixed() catch _ { return none }
  }

  cells.length_prefixed() catch _ { return none }
}
