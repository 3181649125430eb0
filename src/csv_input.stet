// Reads the rows of an insert from CSV. Its header names each of the table's columns, in any order.
//
// The cores take the input in chunks of whole rows. A valid line with no quotes is encoded straight
// from its bytes, and lib/csv reads every other.
import csv
import io
import masks
import system
import ./buffers { Buffer, varint_size }
import ./schema { BadValue, Column }
import ./storage { Insert, Layout, Refusal }
import ./streaming

pub data BadInput { line: Int, reason: Text }

BadInput is Shown {
  fn text(self) -> LogLine { "line {@line}: {system.unquoted_line(@reason)}" }
}

// Returns the position of each column in the header, or none unless it has just those columns.
fn positions_in(header: [Text], columns: [Column]) -> List<Size>? {
  positions: List<Size> = columns.filter_map(column => header.find(column.name))
  if positions.size == columns.size == header.size { positions } else { none }
}

fn bad_header(line: Int, columns: [Column]) -> BadInput {
  names = columns.map(column => column.name).join(",")
  BadInput { line, reason: "expected a header with the columns {names}" }
}

fn new_reader() -> csv.LineReader {
  var reader = csv.line_reader(',')
  reader.max_row_bytes = system.no_limit
  reader
}

// Returns the columns' positions, and how many lines it read.
fn read_header(edit input: io.Reader, columns: [Column]) -> (List<Size>, Size) {
  var reader = new_reader(), line_count: Size = 0
  loop {
    line = input.read_until('\n')
    line_count += 1
    match if line is some(text) { reader.add_line(text + "\n".bytes) } else { reader.end() } {
      :invalid(kind) => fail BadInput { line: reader.error_line(), reason: "{kind.message()}" }
      :row => return (
        positions_in(reader.row, columns) else fail bad_header(reader.line, columns),
        line_count,
      )
      :need_input => if line is none { fail bad_header(1, columns) }
    }
  }
}

// Where the last whole row ends, which is at a line break outside quotes. A stray quote opens
// nothing, so a bad row ends where it does for lib/csv, and gets the same message.
fn end_of_rows(bytes: [u8]) -> Size? {
  var end: Size? = none, outside: Size = 0
  loop {
    quote = outside + bytes[outside..].find_or_end('"')
    if bytes[outside..quote].find_last('\n') is some(offset) { end = outside + offset + 1 }
    if quote == bytes.size { return end }
    outside = quote + 1
    if quote > 0 and bytes[quote - 1] is not ',' | '\n' { continue }

    // Inside a cell, two quotes stand for one.
    loop {
      outside += (bytes[outside..].find('"') else return end) + 1
      if bytes.get(outside) != '"' { break }
      outside += 1
    }
  }
}

// Returns whole rows, or the rest of the input.
fn next_chunk(edit input: io.Reader, chunk_size: Size) -> List<u8>? {
  var wanted = chunk_size
  while input.fill(wanted) >= wanted {
    if end_of_rows(input.buffered()[..wanted]) is some(end) {
      chunk = copy input.buffered()[..end]
      input.skip(end)
      return chunk
    }

    wanted *= 2
  }

  var rest = copy input.buffered()
  input.skip(rest.size)
  if (try rest.last()) != '\n' { rest.push('\n') }
  rest
}

inline fn is_stop(byte: u8) -> Bool {
  (byte == ',') | (byte == '\n') | (byte == '"') | (byte == '\r')
}

// The positions of the bytes that mean something in CSV.
simd fn stops_in(chunk: [u8]) -> List<Size> {
  var stops = List<Size>(), at: Size = 0
  stops.reserve(chunk.size / 8)
  while at + 64 <= chunk.size {
    var mask = masks.bitmask_x64(lane => is_stop(chunk[at + lane]))
    while mask != 0 {
      stops.push(at + masks.first_set_bit(mask))
      mask = masks.clear_first_set_bit(mask)
    }

    at += 64
  }

  for rest in at..chunk.size {
    if is_stop(chunk[rest]) { stops.push(rest) }
  }

  stops
}

// How the input's cells make a row.
data Shape { layout: Layout, positions: List<Size> }

// Adds the line at `start` if it's a valid row with no quotes, and returns where it ends. Its
// cells would end at `ends`.
inline fn Shape.add_simple(
  self,
  chunk: [u8],
  start: Size,
  ends: [Size],
  edit rows: Buffer,
) -> Size? {
  last = ends[ends.size - 1]
  line_feed = last + Int(chunk[last] == '\r')
  if chunk[line_feed] != '\n' or last == start { return none }
  for end in ends[..ends.size - 1] {
    if chunk[end] != ',' { return none }
  }

  size_before = rows.size
  rows.add_with(last - start + 10 * ends.size + 10, (edit out) => {
    // The row's size is filled in last. It's usually one byte.
    var at: Size = 1
    for index, column in @layout.columns {
      position = @positions[index]
      cell = chunk[(if position == 0 { start } else { ends[position - 1] + 1 })..ends[position]]
      if column.kind is :int {
        out[at] = 8
        out.store_be64(at + 1, schema.biased(cell.to_int() else return 0))
        at += 9
      } else {
        at = buffers.store(edit out, buffers.store_varint(edit out, at, cell.size), cell)
      }
    }

    (size, prefix) = (at - 1, varint_size(at - 1))
    if prefix + size > @layout.room() { return 0 }
    if prefix > 1 { out.copy_items(1, prefix, size) }
    buffers.store_varint(edit out, 0, size) + size
  })

  if rows.size > size_before { line_feed + 1 } else { none }
}

fn Shape.add_cells(self, cells: [Text], line: Int, edit rows: Buffer) {
  if cells.size != @positions.size {
    reason = "expected {@positions.size.with_noun("cell", "cells")}, and found {cells.size}"
    fail BadInput { line, reason }
  }

  stored = @layout.stored_row(@positions.map(at => cells[at])) catch e {
    match e {
      BadValue(bad) => fail BadInput { line, reason: "{bad}" }
      Refusal(refusal) => fail BadInput { line, reason: "{refusal}" }
    }
  }

  rows.add(stored)
}

// A chunk's rows as a page stores them, and how many lines it had.
data Encoded { rows: List<u8>, line_count: Size }

// Counts a failure's line from the start of the chunk.
fn Shape.encode(self, chunk: [u8]) -> Encoded {
  stops = if chunk.utf8() is none { List<Size>() } else { stops_in(chunk) }
  var rows = Buffer(chunk.size + chunk.size / 4)
  var at: Size = 0
  var next_stop: Size = 0
  var line_count: Size = 0

  // A blank line keeps the reader from dropping a byte-order mark. It never sees the simple lines.
  var reader = new_reader(), unseen = -1
  _ = reader.add_line("\n")
  while at < chunk.size {
    line_count += 1
    if not reader.is_mid_row()
        and stops.slice(next_stop, next_stop + @positions.size) is some(ends)
        and @add_simple(chunk, at, ends, edit rows) is some(end) {
      next_stop += ends.size + Int(chunk[ends[ends.size - 1]] == '\r')
      (at, unseen) = (end, unseen + 1)
      continue
    }

    end = at + chunk[at..].find_or_end('\n') + 1
    match reader.add_line(chunk[at..end]) {
      :invalid(kind) => fail BadInput {
        line: reader.error_line() + unseen,
        reason: "{kind.message()}",
      }
      :row => @add_cells(reader.row, reader.line + unseen, edit rows)
      :need_input => {}
    }

    at = end
    while next_stop < stops.size and stops[next_stop] < at { next_stop += 1 }
  }

  if reader.end() is :invalid(kind) {
    fail BadInput { line: reader.error_line() + unseen, reason: "{kind.message()}" }
  }

  Encoded { rows: rows.into_list(), line_count }
}

type Outcome = encoded(Encoded) | refused(BadInput)
type Progress { insert: Insert, line_count: Size }

fn Progress.add(edit self, outcome: Outcome) {
  match outcome {
    :encoded(chunk) => {
      @insert.add(chunk.rows)
      @line_count += chunk.line_count
    }
    :refused(bad) => fail BadInput { ..bad, line: @line_count + bad.line }
  }
}

// Adds every row of the input.
pub fn add_rows(take input: io.Reader, take insert: Insert, chunk_size: Size) -> Insert {
  (positions, line_count) = read_header(edit input, insert.layout().columns)
  shape = Shape { layout: insert.layout(), positions }
  (done, _) = streaming.fold(
    input,
    (edit rest) => next_chunk(edit rest, chunk_size),
    Progress { insert, line_count },
    (take chunk) => Outcome.encoded(shape.encode(chunk)) catch bad { :refused(bad) },
    (edit progress, take outcome) => progress.add(outcome),
  )

  take done.insert
}
