// The ways to find the rows whose cell in one column is in a range.
import ./entries { Place }
import ./holding { Holding, Space }
import ./index_scan
import ./output { Lines, Output }
import ./page_map { Run }
import ./pages { Damaged, Head, Meter }
import ./schema { Range }
import ./sieve { Found, Sieve }
import ./smooth { Stride }
import ./storage { Table }

// Held rows are only spilled between stretches of this many pieces.
const pieces_between_spills = 8

pub type Method = smooth | index | table

pub data Query { column: Size, range: Range, is_sorted: Bool = false, limit: Size? = none }

// What a scan has done.
pub data Work {
  rows: Size = 0,
  index_reads: Meter = Meter {},
  table_reads: Meter = Meter {},
  spill_traffic: Meter = Meter {},
  strides: List<Stride> = [],  // Only the smooth scan has any.
}

// The index has an entry that the table's rows don't bear out.
pub fn stray(place: Place) -> Damaged { Damaged { what: "the index of page {place.page}" } }

// A scan that's under way.
pub type Scan {
  pub readonly source: read Table,
  pub readonly space: Space,
  pub sieve: Sieve,
  pub work: Work = Work {},
  pub held_rows: Holding,
  head: Head = Head.new(),
}

// How many more rows the limit allows.
pub fn Scan.room(self) -> Size? { @sieve.query.limit.map(limit => limit - @work.rows) }
pub fn Scan.is_over(self) -> Bool { @room() == 0 }

// Reads the pages in `first..end`, and prints or holds each match. Returns what they had.
pub fn Scan.read_pages(edit self, first: Size, end: Size) -> Found {
  page_size = @source.page_size()
  is_sorted = @sieve.query.is_sorted
  stretch_bytes = if is_sorted {
    pieces_between_spills * @space.piece_bytes
  } else {
    (end - first) * page_size
  }

  var all = Found {}
  for stretch in sieve.pieces_of(Run { first, end }, max(stretch_bytes, 1), page_size) {
    var found = @sieve.read(@source, stretch, @space.piece_bytes, @room())
    @head.transfer(stretch.first, found.pages, edit @work.table_reads)
    @work.rows += found.printed
    for held in take found.held.take() { @held_rows.push(held, edit @work.spill_traffic) }
    all.add(found)
    if @is_over() { break }
  }

  all
}

pub fn Scan.print_row(edit self, row: [u8]) {
  var lines = Lines {}
  lines.add(@sieve.output, @source.columns(), row)
  lines.print()
  @work.rows += 1
}

// Prints the rows that are still held.
pub fn Scan.release_all(edit self) {
  while not @is_over() and @held_rows.pop(edit @work.spill_traffic) is some(held) {
    @print_row(held.row)
  }
}

// Reads the whole table from its start. Sorted output has to wait until it has all been read.
fn Scan.read_table(edit self) {
  _ = @read_pages(0, @source.page_count())
  @release_all()
}

// Passes each matching row to the output, up to the query's limit.
pub fn run(method: Method, source: Table, query: Query, space: Space, output: Output) -> Work {
  if query.limit == 0 { return Work {} }
  if method is :index {
    return index_scan.run(source, query, space.piece_bytes, output)
  }

  held_rows = Holding(space, source.page_size())
  var scan = Scan { source, space, sieve: Sieve { query, output }, held_rows }
  if method is :smooth { smooth.follow_index(edit scan) } else { scan.read_table() }
  take scan.work
}
