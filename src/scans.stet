// The ways to find the rows whose cell in one column is in a range.
import ./btree { Walk }
import ./buffers { Buffer }
import ./conditions { Condition }
import ./entries { Course, Direction, Entry, Place }
import ./holding { Holding, Space }
import ./index_scan
import ./output { Lines, Output, Tally }
import ./page_map { Run }
import ./pages { Damaged, Head, Meter }
import ./records { Item }
import ./rejects { Rejects }
import ./roster { Roster }
import ./schema { Finder, Range }
import ./sieve { Found, Sieve }
import ./smooth { Stride }
import ./storage { Table }

// Held rows are only spilled between stretches of this many pieces.
const pieces_between_spills = 8

pub type Method = smooth | index | table

pub data Query {
  column: Size,
  range: Range,
  is_sorted: Bool = false,
  limit: Size? = none,
  direction: Direction = :ascending,
  after: Entry? = none,  // The list goes on just after this entry.
  conditions: List<Condition> = [],
}

pub fn Query.course(self) -> Course { Course { direction: @direction, after: @after } }

// If so, the index also has entries for rows that won't be printed.
pub fn Query.is_filtered(self) -> Bool { not @conditions.is_empty() }

// Starts a walk through the list's entries.
pub fn Query.walk(self, source: Table, edit meter: Meter) -> Walk {
  source.walk(@column, @range, edit meter, @course())
}

// What a scan has done.
pub data Work {
  rows: Size = 0,
  index_reads: Meter = Meter {},
  table_reads: Meter = Meter {},
  spill_traffic: Meter = Meter {},
  strides: List<Stride> = [],   // Only the smooth scan has any.
  last_printed: Entry? = none,  // It's only kept for a sorted scan.
}

pub fn Work.add(edit self, printed: Tally) {
  claim @rows == old @rows + printed.count and @strides == old @strides

  @rows += printed.count
  if printed.last is not none { @last_printed = printed.last }
}

// The index has an entry that the table's rows don't bear out.
pub fn stray(place: Place) -> Damaged { Damaged { what: "the index of page {place.page}" } }

// A scan that's under way.
pub type Scan {
  pub readonly source: read Table,
  pub readonly space: Space,
  pub sieve: Sieve,
  pub work: Work = Work {},
  pub held_rows: Holding,
  rejects: Rejects,
  pub failures: Size = 0,  // in a sorted scan, the entries that had their turn and gave no row
  head: Head = Head.new(),
}

// How many more rows the limit allows.
pub fn Scan.room(self) -> Size? { @sieve.query.limit.map(limit => limit - @work.rows) }

pub fn Scan.is_over(self) -> Bool {
  claim result == (@sieve.query.limit == @work.rows)

  @room() == 0
}

// Reads the pages in `first..end`, and prints or holds each match. Returns what they had.
pub fn Scan.read_pages(edit self, first: Size, end: Size) -> Found {
  // It only reads these pages, and none of them twice.
  claim before Sieve.read(_, _, stretch, _, _) {
    first <= stretch.first
      and stretch.end <= end
      and every Sieve.read(_, _, earlier, _, _) returned _ { earlier.end <= stretch.first }
  }

  claim never uses files except [Sieve.read, Holding.make_room]
  claim if succeeds and (old @sieve).query.limit is none { sieve.are_searched(Run { first, end }) }

  page_size = @source.page_size()
  stretch_bytes = if @room() is not none {
    sieve.limited_piece_bytes
  } else if @sieve.query.is_sorted {
    pieces_between_spills * @space.piece_bytes
  } else {
    max(end - first, 1) * page_size
  }

  var all = Found {}
  stretches = sieve.pieces_of(Run { first, end }, stretch_bytes, page_size)
  for done, stretch in stretches {
    invariant @sieve.query.limit == (old @sieve).query.limit
    invariant if @sieve.query.limit is none {
      every earlier in stretches[..done] { sieve.are_searched(earlier) }
    }

    @held_rows.make_room()
    if @sieve.query.is_filtered() { @rejects.make_room(@held_rows) }
    var found = @sieve.read(@source, stretch, @space, @room())
    @head.transfer(stretch.first, found.pages, edit @work.table_reads)
    @work.rows += found.printed

    // A sorted scan holds every row but the one that the index pointed to.
    if @sieve.query.is_sorted and found.printed > 0 { @work.last_printed = @sieve.pointed_to }
    for batch in take found.held.take() { @held_rows.push(batch) }
    for batch in take found.rejected.take() { @rejects.push(batch) }
    all.add(found)
    if @is_over() { break }
  }

  all
}

// Prints the held rows that come before an entry, or all of them. With those that have failed a
// condition, they have to be the ones in `reached`, which the index has gone past.
pub fn Scan.release_due(edit self, until: Entry?, take reached: Roster) {
  claim if succeeds { Roster.finish returned _ }

  page_size = @source.page_size()
  direction = @sieve.query.direction
  bound = until.map(entry => {
    var record = Buffer()
    records.add_for(direction, edit record, entry.key, entry.place.address(page_size), [])
    record.into_list()
  })

  printed = {
    due = if @sieve.query.is_filtered() { @pass_failures(reached, bound) } else { reached }
    (done, tally) = @held_rows.release(
      bound,
      @room(),
      (Size(0), Tally {}),
      (bytes, order) => (lines_of(bytes, order, @source, @sieve), Roster.of(bytes, order)),
      (edit so_far, take slice) => {
        // No row is printed until it's been compared with its entry.
        claim before Lines.print(lines) {
          lines == slice.0
            and any Roster.tick_off(roster, _, found) returned _ {
              roster == due and found == slice.1
            }
        }

        due.tick_off(edit so_far.0, slice.1)
        slice.0.print()
        so_far.1.add(slice.0)
      },
    )

    due.finish(done)
    tally
  } catch roster.Mismatch(mismatch) {
    fail stray(Place.at(records.address_for(direction, mismatch.address), page_size))
  }

  @work.add(printed)
}

// Counts the entries whose rows have failed, and returns the others, as far as the limit.
fn Scan.pass_failures(edit self, reached: Roster, take until: List<u8>?) -> Roster {
  var due = @rejects.strike_from(reached, until)
  @failures += reached.count - due.count
  if @room() is some(rows) { due.truncate(rows) }
  due
}

// Prints the rows that are still held. Once every page has been read, the index isn't asked.
pub fn Scan.release_rest(edit self) {
  if @is_over() { return }
  printed = @held_rows.release(
    none,
    @room(),
    Tally {},
    (bytes, order) => lines_of(bytes, order, @source, @sieve),
    (edit tally, take lines) => {
      lines.print()
      tally.add(lines)
    },
  )

  @work.add(printed)
}

fn lines_of(bytes: [u8], order: [Item], source: Table, asked: Sieve) -> Lines {
  (output, columns) = (asked.output, source.columns())
  var lines = Lines { text: Buffer(bytes.size) }
  for item in order {
    lines.add(output, columns, records.row_at(bytes, item.start()))
  }

  // A record's own key may have been reversed.
  lines.last = order.last().map(item => {
    row = records.row_at(bytes, item.start())
    address = records.address_for(asked.query.direction, records.address_at(bytes, item.start()))
    Entry {
      key: Finder(columns, asked.query.column).cell_in(row) else panic("a held row has a key"),
      place: Place.at(address, source.page_size()),
    }
  })

  lines
}

// Reads the whole table from its start. Sorted output has to wait until it has all been read.
fn Scan.read_table(edit self) {
  claim Scan.read_pages.calls.size <= 1

  _ = @read_pages(0, @source.page_count())
  @release_rest()
}

// Passes each matching row to the output, up to the query's limit.
pub fn run(method: Method, source: Table, query: Query, space: Space, output: Output) -> Work {
  // It goes through the table once, by one method.
  claim smooth.follow_index.calls.size + Scan.read_table.calls.size + index_scan.run.calls.size <= 1
  claim never uses files except [smooth.follow_index, Scan.read_table, index_scan.run]

  if query.limit == 0 { return Work {} }
  if method is :index {
    return index_scan.run(source, query, space.piece_bytes, output)
  }

  held_rows = Holding(space, source.page_size())
  rejected = Rejects(rejects.space_for(space), source.page_size())
  var scan = Scan { source, space, sieve: Sieve { query, output }, held_rows, rejects: rejected }
  if method is :smooth { smooth.follow_index(edit scan) } else { scan.read_table() }
  Work { ..scan.work, spill_traffic: scan.held_rows.traffic.plus(scan.rejects.traffic()) }
}
