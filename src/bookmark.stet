// A file that marks the last row that a scan printed, so that the next can go on after it.
//
// A mark has the row's key and place, which never change. It's a block with a checksum, written as
// one line of URL-safe base64.
import bytes { Bytes }
import codec
import io
import ./entries { Course, Direction, Entry, Place }
import ./pages { Meter }
import ./scans { Query }
import ./schema { Range }
import ./storage { Table }

data Mark { table: u32, column: Size, direction: Direction, key: List<u8>, page: Size, slot: u32 }

Mark is Bytes { is_saved = true }

table Fault       | description: LogLine {
  damaged         | "is damaged"
  other_table     | "is from another table"
  other_column    | "is for another column"
  other_direction | "is for the other direction"
}

pub type Unusable { file: Text, fault: Fault }

Unusable is Shown {
  fn text(self) -> LogLine { "the bookmark in {@file} {@fault.description}" }
}

fn Mark.line(self) -> Text { codec.base64_url(pages.seal(0, bytes.encode(self))) + "\n" }

// A mark that has been in a link may have lost its line end.
fn Mark.parse(line: [u8]) -> Mark? {
  text = line.strip_suffix("\r\n") else line.strip_suffix("\n") else line
  block = try codec.from_base64_exact(text, codec.base64_url_safe)
  contents = try pages.unseal(0, block)
  if block.size != pages.header_size + contents.size { return none }
  bytes.try_decode<Mark>(contents)
}

// Stands for what never changes about a table. Marks that have been handed out rely on it.
fn identity_of(source: Table) -> u32 {
  columns = source.columns().map(column => "{column.name}:{column.kind.name}").join(",")
  pages.checksum(source.page_size(), columns, source.catalog.rows_stamp)
}

// Early releases' tables have no stamp to tell them apart, so the index is asked for the row.
fn could_have(source: Table, column: Size, marked: Entry) -> Bool {
  if source.catalog.rows_stamp != pages.unstamped { return true }
  if not source.catalog.layout.indexed.has(column) { return true }
  next = Entry { ..marked, place: Place { ..marked.place, slot: marked.place.slot + 1 } }
  var reads = Meter {}
  var walk =
    source.walk(column, Range {}, edit reads, Course { direction: :descending, after: next })
  walk.next(source.index_files, edit reads) == marked
}

// Returns none if the file is missing. A key fits in a page, so no mark is as long as two.
fn contents_of(path: Path, source: Table) -> List<u8>? {
  io.read(path, 2 * source.page_size() + 256) catch io.Error { reason: :missing, .. } { none }
}

// Returns the entry that the query's list goes on after, or none if it starts at its top.
pub fn load(path: Path, source: Table, query: Query) -> Entry? {
  claim never uses files except [files.read]
  claim if succeeds and result is some(entry) {
    any Mark.parse returned some(mark) {
      mark.table == identity_of(source)
        and (mark.column, mark.direction) == (query.column, query.direction)
        and (mark.key, mark.page, Int(mark.slot)) == (entry.key, entry.place.page, entry.place.slot)
    }
  }

  line = contents_of(path, source) else return none
  if line.is_empty() { return none }
  file = "{path}"
  mark = Mark.parse(line) else fail Unusable { file, fault: :damaged }
  if mark.table != identity_of(source) { fail Unusable { file, fault: :other_table } }
  if mark.column != query.column { fail Unusable { file, fault: :other_column } }
  if mark.direction != query.direction { fail Unusable { file, fault: :other_direction } }
  entry = Entry { key: mark.key, place: Place { page: mark.page, slot: Int(mark.slot) } }
  if not could_have(source, query.column, entry) { fail Unusable { file, fault: :other_table } }
  entry
}

// Replaces the file with a mark for this row of the query's list. If this fails, the file is as it
// was, so someone who throws the screen away and tries again misses no row.
pub fn save(path: Path, source: Table, query: Query, last: Entry) {
  line = Mark {
    table: identity_of(source),
    column: query.column,
    direction: query.direction,
    key: last.key,
    page: last.place.page,
    slot: u32(last.place.slot),
  }.line()

  before = contents_of(path, source)
  io.save(path, line) catch e {
    // The last sync can fail with the new mark in place. If that can't be undone, it has to stand.
    if contents_of(path, source) == line.bytes {
      put_back(path, before) catch _ {}
    }

    if contents_of(path, source) != line.bytes { fail e }
  }
}

fn put_back(path: Path, contents: List<u8>?) {
  if contents is some(line) { io.save(path, line) } else { io.remove(path) }
}

test "a mark is one line that fits in a link, and reads back" (mark: Mark) {
  line = mark.line()
  text = line.strip_suffix("\n") else panic("it has a line end")
  expect text.bytes.all(byte => byte.is_letter() or byte.is_digit() or byte is '-' | '_')
  expect text.size < 2 * mark.key.size + 128
  for ending in ["", "\n", "\r\n"] { expect Mark.parse(text + ending) == mark }
}

test "a mark that's cut short, added to or changed in any one character is refused" {
  key = List.filled(each(0..3), u8(7))
  line = Mark { table: 1, column: 2, direction: :descending, key, page: 3, slot: 4 }.line()
  text = line.trim_end().bytes
  for at in 0..text.size {
    expect Mark.parse(text[..at]) is none
    for byte in 0..256 {
      var changed = copy text
      changed[at] = u8(byte)
      expect changed == text or Mark.parse(changed) is none
    }
  }

  for extra in ["A", "AA", "AAAA", "=", " ", "\n\n", line] {
    expect Mark.parse(concat([text, extra])) is none
  }
}
