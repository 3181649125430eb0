// Reads the rows of an insert from CSV. Its header names each of the table's columns, in any order.
import csv
import io
import system
import ./schema { BadValue, Column }
import ./storage { Insert, Refusal }

pub data BadInput { line: Int, reason: Text }

BadInput is Shown {
  fn text(self) -> LogLine { "line {@line}: {system.unquoted_line(@reason)}" }
}

// Returns the position of each column in the header, or none unless it has just those columns.
fn positions_in(header: [Text], columns: [Column]) -> List<Int>? {
  positions = columns.filter_map(column => header.find(column.name))
  if positions.size == columns.size == header.size { positions } else { none }
}

// Adds every row of the input, and returns how many there were.
pub fn add_rows(take input: io.Reader, edit insert: Insert) -> Size {
  var rows = csv.line_reader(','), header: List<Int>? = none, count: Size = 0
  rows.max_row_bytes = system.no_limit
  loop {
    line = input.read_until('\n')
    step = if line is some(text) { rows.add_line(text + "\n".bytes) } else { rows.end() }
    if step is :invalid(kind) {
      fail BadInput { line: rows.error_line(), reason: "{kind.message()}" }
    }

    if step is :row {
      if header is some(positions) {
        add_row(rows.row, rows.line, positions, edit insert)
        count += 1
      } else {
        header = positions_in(rows.row, insert.columns()) else fail bad_header(rows.line, insert)
      }
    }

    if line is none { break }
  }

  if header is none { fail bad_header(1, insert) }
  count
}

fn bad_header(line: Int, insert: Insert) -> BadInput {
  names = insert.columns().map(column => column.name).join(",")
  BadInput { line, reason: "expected a header with the columns {names}" }
}

fn add_row(cells: [Text], line: Int, positions: [Int], edit insert: Insert) {
  if cells.size != positions.size {
    reason = "expected {positions.size.with_noun("cell", "cells")}, and found {cells.size}"
    fail BadInput { line, reason }
  }

  insert.add(positions.map(at => cells[at])) catch e {
    match e {
      BadValue(bad) => fail BadInput { line, reason: "{bad}" }
      Refusal(refusal) => fail BadInput { line, reason: "{refusal}" }
      else => fail e
    }
  }
}
