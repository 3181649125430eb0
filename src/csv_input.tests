import sim
import system { FakeDisk }
import unix { FakeProcess }
import ./holding { Space }

with Fs, Disk, FileInfo, FileControl = FakeDisk.new()
with Process = FakeProcess.new()

const number = Column { name: "n", kind: :int }
const text = Column { name: "t", kind: :text }

// The plain version. It gives every line to lib/csv, and returns the rows as a page stores them.
fn plain_rows(take input: io.Reader, layout: Layout) -> List<u8> {
  var reader = csv.line_reader(','), header: List<Int>? = none, rows = List<u8>()
  reader.max_row_bytes = system.no_limit
  loop {
    line = input.read_until('\n')
    step = if line is some(bytes) { reader.add_line(bytes + "\n".bytes) } else { reader.end() }
    if step is :invalid(kind) {
      fail BadInput { line: reader.error_line(), reason: "{kind.message()}" }
    }

    if step is :row {
      if header is some(positions) {
        if reader.row.size != positions.size {
          reason =
            "expected {positions.size.with_noun("cell", "cells")}, and found {reader.row.size}"
          fail BadInput { line: reader.line, reason }
        }

        stored = layout.stored_row(positions.map(at => reader.row[at])) catch e {
          fail BadInput { line: reader.line, reason: "{e}" }
        }

        rows.extend(stored)
      } else {
        positions = layout.columns.filter_map(column => reader.row.find(column.name))
        if not positions.size == layout.columns.size == reader.row.size {
          fail bad_header(reader.line, layout.columns)
        }

        header = positions
      }
    }

    if line is none { break }
  }

  if header is none { fail bad_header(1, layout.columns) }
  rows
}

fn inserted_rows(take input: io.Reader, layout: Layout, chunk_size: Size) -> List<u8> {
  io.remove_tree("table")
  storage.create("table", layout)
  insert = storage.begin_insert("table", Space { memory: 0, spill_folder: "table" })
  add_rows(input, insert, chunk_size).commit()
  source = storage.open("table")
  var rows = List<u8>()
  source.read_pages(0, source.page_count(), 1000, (_, contents) => {
    rows.extend(contents)
    true
  })

  rows
}

fn check_input(input: [u8], columns: [Column], chunk_size: Size) {
  io.save("input.csv", input)
  layout = Layout { columns, indexed: [], page_size: 300 }
  expected = plain_rows(io.reader("input.csv"), layout) catch BadInput(bad) {
    expect inserted_rows(io.reader("input.csv"), layout, chunk_size) fails BadInput(found)
      and found == bad
    return
  }

  expect inserted_rows(io.reader("input.csv"), layout, chunk_size) == expected
}

fn any_text() -> Text {
  sim.one_of([
    "",
    "a",
    " ",
    "é",
    "\u{feff}x",
    `\.`,
    "\"\"",
    "\"a,\"\"b\"",
    "\"two\nlines\"",
    "x".repeat(Sim.below(140)),
  ])
}

fn any_number() -> Text {
  digits = "9223372036854775807".first_bytes(1 + Sim.below(19))
  sim.one_of([digits, "-{digits}", "+{digits}", "00{digits}", "\"7\"", "{Sim.below(1000)}"])
}

// Valid rows, with the odd blank line.
fn any_rows(kinds: [Column], count: Size) -> List<u8> {
  var input = ""
  for _ in 0..count {
    input.add(
      kinds.map(column => if column.kind is :int { any_number() } else { any_text() }).join(",")
    )
    input.add(sim.one_of(["\n", "\n", "\r\n", "\n\n", "\n\r\n"]))
  }

  input.into_bytes()
}

test "any input gives the plain version's rows, or its error" (
  count: u8,
  fault_count: u8,
  chunk_size: u8,
) {
  other = Column { name: "u", kind: :text }
  columns = sim.one_of([[text].list(), [number].list(), [number, text, other].list()])
  in_header = sim.one_of([columns, columns.reversed()])
  var input = concat([
    sim.one_of(["", "\u{feff}", "\n"]),
    in_header.map(column => column.name).join(","),
    "\n",
  ])
  input.extend(any_rows(in_header, count % 16))
  for _ in 0..fault_count % 3 {
    at = Sim.below(input.size + 1)
    fault = sim.one_of(["\"", ",", "\r", "\n", "x", "99", "y".repeat(290)])
    input.replace_range(at, at, if Sim.below(8) == 0 { [255] } else { copy fault.bytes })
  }

  input.truncate(input.size - Sim.below(3).clamp(0, input.size))
  check_input(input, columns, 1 + Int(chunk_size))
}

test "so does every short input of awkward bytes" {
  set_time_limit(120s)
  alphabet = "a,\"\r\n".bytes
  for code in 0..5 * 5 * 5 * 5 {
    body = List.filled_by(4, at => alphabet[code / Int(5).pow(at) % 5])
    check_input(concat(["t\n", body, "\nb\"\nc\n"]), [text], 1 + code % 7)
  }
}

test "so does a row of each size around a page's" {
  for size in [117, 118, 119, 126, 127, 128, 278, 279, 280] {
    check_input("t,n\n{"x".repeat(size)},1\n", [number, text], 4096)
  }
}
