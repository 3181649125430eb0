// The ways to find the rows whose cell in one column is in a range.
import ./entries { Entry, Place }
import ./holding { Held, Holding, Space }
import ./pages { Damaged, Head, Meter }
import ./schema { Range }
import ./smooth { Stride }
import ./storage { Table }

pub type Method = smooth | index | table

pub data Query { column: Size, range: Range, is_sorted: Bool = false, limit: Size? = none }

// What a scan has done.
pub data Work {
  rows: Size = 0,
  index_reads: Meter = Meter {},
  table_reads: Meter = Meter {},
  spill_traffic: Meter = Meter {},
  strides: List<Stride> = [],  // Only the smooth scan has any.
}

// This ends a scan that has reached its limit.
data Enough {}

// Reads the pages in `first..end`, and visits each matching row with its key.
pub fn each_match<E>(
  source: Table,
  query: Query,
  first: Size,
  end: Size,
  edit head: Head,
  edit meter: Meter,
  visit: fn([u8], Place, [u8]) fails E,
) {
  source.read_pages(first, end, edit head, edit meter, (place, row) => {
    key = schema.cell_at(row, query.column) else fail Damaged { what: "a row of page {place.page}" }
    if query.range.has(key) { visit(key, place, row) }
  })
}

// The index has an entry that the table's rows don't bear out.
pub fn stray(entry: Entry) -> Damaged { Damaged { what: "the index of page {entry.place.page}" } }

// Reads the whole table from its start. Sorted output has to wait until it has all been read.
fn table_scan<E>(
  source: Table,
  query: Query,
  space: Space,
  edit work: Work,
  emit: fn([u8]) fails E,
) {
  var head = Head.new(), held_rows = Holding(space, source.page_size())
  end = source.page_count()
  each_match(source, query, 0, end, edit head, edit work.table_reads, (key, place, row) => {
    if query.is_sorted {
      held_rows.push(Held { entry: Entry { key, place }, row }, edit work.spill_traffic)
    } else {
      emit(row)
    }
  })

  while held_rows.pop(edit work.spill_traffic) is some(held) { emit(held.row) }
}

// Fetches the row of each index entry in turn. It only keeps the page that it's on.
fn index_scan<E>(source: Table, query: Query, edit work: Work, emit: fn([u8]) fails E) {
  var walk = source.walk(query.column, query.range, edit work.index_reads)
  var head = Head.new(), current_page: Size? = none, rows = List<List<u8>>()
  while walk.next(source.index_files, edit work.index_reads) is some(entry) {
    page = entry.place.page
    if page >= source.page_count() { fail stray(entry) }
    if current_page != page {
      rows.clear()
      source.read_pages(
        page,
        page + 1,
        edit head,
        edit work.table_reads,
        (_, row) => rows.push(row),
      )
      current_page = page
    }

    row = rows.get(entry.place.slot) else fail stray(entry)
    if schema.cell_at(row, query.column) != entry.key { fail stray(entry) }
    emit(row)
  }
}

// Passes each matching row to `emit`, up to the query's limit.
pub fn run<E>(
  method: Method,
  source: Table,
  query: Query,
  space: Space,
  emit: fn([u8]) fails E,
) -> Work {
  var work = Work {}, rows: Size = 0
  if query.limit == 0 { return work }
  scan(method, source, query, space, edit work, row => {
    emit(row)
    rows += 1
    if query.limit == rows { fail Enough {} }
  }) catch Enough(_) {}

  Work { ..work, rows }
}

fn scan<E>(
  method: Method,
  source: Table,
  query: Query,
  space: Space,
  edit work: Work,
  emit: fn([u8]) fails E,
) {
  match method {
    :smooth => smooth.scan(source, query, space, edit work, emit)
    :index => index_scan(source, query, edit work, emit)
    :table => table_scan(source, query, space, edit work, emit)
  }
}
