// The plain index scan. It fetches the row of each entry in turn, and only keeps the page that it's
// on. The cores take stretches of the index, which begin where it moves to another page.
import ./btree { Walk }
import ./buffers { Buffer, Span }
import ./conditions
import ./entries { Entry, Place, Stored }
import ./output { Lines, Output, Tally }
import ./pages { Head }
import ./scans { Query, Work }
import ./storage { Table }
import ./streaming
import ./schema { Finder }

// What an entry adds to a stretch's work, in terms of the bytes that could be read in that time.
const entry_cost = 128

// A stretch of the index.
type Lookups { keys: Buffer = Buffer(), entries: List<Stored> = [] }

type Progress { walk: Walk, work: Work, head: Head = Head.new(), taken: Size = 0 }

// Takes the next stretch, and counts the pages that it will read.
fn Progress.next(edit self, source: Table, limit: Size?, piece_bytes: Size) -> Lookups? {
  var lookups = Lookups {}, cost = 0, page: Size? = none
  if @taken == limit { return none }
  _ = @walk.pass_while(source.index_files, edit @work.index_reads, (key, place) => {
    if place.page != page {
      if cost >= 4 * piece_bytes and page is not none { return false }
      @head.transfer(place.page, 1, edit @work.table_reads)
      cost += source.page_size()
      page = place.page
    }

    key_start = lookups.keys.size
    lookups.keys.add(key)
    lookups.entries.push(Stored { key_start, key_end: lookups.keys.size, place })
    cost += entry_cost
    @taken += 1
    @taken != limit
  })

  if lookups.entries.is_empty() { none } else { lookups }
}

// Finds a row in a page. `spans` has the page's first rows, as far as they've been needed.
inline fn row_at(contents: [u8], place: Place, edit spans: List<Span>) -> [u8] {
  from contents

  var at = spans.last()?.end else 0
  for _ in spans.size..=place.slot {
    if at == contents.size { fail scans.stray(place) }
    span = buffers.span_at(contents, at) else fail storage.damaged_rows(place.page)
    spans.push(span)
    at = span.end
  }

  contents[spans[place.slot].start..spans[place.slot].end]
}

fn Lookups.fetch(self, source: Table, query: Query, output: Output) -> Lines {
  var lines = Lines {}, spans = List<Span>(), reader = source.page_reader()
  is_filtered = query.is_filtered()
  var last: Stored? = if is_filtered { none } else { @entries.last() }
  finder = Finder(source.columns(), query.column)
  for on_page in @entries.chunks_by(entry => entry.place.page) {
    first = on_page[0].place
    if first.page >= source.page_count() { fail scans.stray(first) }
    spans.clear()
    reader.read(first.page, contents => {
      for entry in on_page {
        row = row_at(contents, entry.place, edit spans)
        if finder.cell_in(row) != entry.key_in(@keys.contents()) { fail scans.stray(entry.place) }
        if is_filtered {
          if not conditions.are_met(query.conditions, row) { continue }
          last = entry
        }

        lines.add(output, source.columns(), row)
      }
    })
  }

  lines.last = last.map(entry => Entry { key: entry.key_in(@keys.contents()), place: entry.place })
  lines
}

// With conditions, only the rows can tell how far a limit reaches. So this fetches them one by one.
fn run_in_turn(source: Table, query: Query, piece_bytes: Size, output: Output) -> Work {
  var work = Work {}, head = Head.new(), lines = Lines {}, reader = source.page_reader()
  var page: Size? = none, contents = List<u8>(), spans = List<Span>()
  var walk = query.walk(source, edit work.index_reads)
  finder = Finder(source.columns(), query.column)
  _ = walk.pass_while(source.index_files, edit work.index_reads, (key, place) => {
    if place.page != page {
      if place.page >= source.page_count() { fail scans.stray(place) }
      head.transfer(place.page, 1, edit work.table_reads)
      reader.read(place.page, read => { contents = read })
      spans.clear()
      page = place.page
    }

    row = row_at(contents, place, edit spans)
    if finder.cell_in(row) != key { fail scans.stray(place) }
    if not conditions.are_met(query.conditions, row) { return true }
    if lines.text.size >= piece_bytes { replace(edit lines, Lines {}).print() }
    lines.add(output, source.columns(), row)
    work.rows += 1
    work.last_printed = Entry { key, place }
    work.rows != query.limit
  })

  lines.print()
  work
}

pub fn run(source: Table, query: Query, piece_bytes: Size, output: Output) -> Work {
  if query.is_filtered() and query.limit is not none {
    return run_in_turn(source, query, piece_bytes, output)
  }

  var work = Work {}
  walk = query.walk(source, edit work.index_reads)
  (printed, done) = streaming.fold(
    Progress { walk, work },
    (edit progress) => progress.next(source, query.limit, piece_bytes),
    Tally {},
    (take lookups) => lookups.fetch(source, query, output),
    (edit tally, take lines) => {
      lines.print()
      tally.add(lines)
    },
  )

  Work { ..done.work, rows: printed.count, last_printed: printed.last }
}
