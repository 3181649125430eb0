// The scan that changes pace.
//
// It follows the index. When an entry points to a page that hasn't been read, it reads a run of
// pages there and takes every match from them, so it never has to come back. The matches in each
// run set the length of the next.
import ./entries { Entry }
import ./holding { Held, Holding, Space }
import ./pace { Pace, Sighting }
import ./page_map { PageMap, Run }
import ./pages { Head, Meter }
import ./scans { Query, Work }
import ./storage { Table }

// One run of a scan: where it was, how long it was allowed to be, and what it found.
pub data Stride { run: Run, run_length: Size, matching_pages: Size = 0 }

type Scanner {
  source: read Table,
  query: Query,
  last_wanted: Entry?,
  map: PageMap,
  held_rows: Holding,
  head: Head = Head.new(),
}

// A sorted scan with a limit only wants the index's first entries. Later rows don't count as
// matches, or the first screen of a long list would be read as if the whole list were wanted.
fn last_wanted_entry(source: Table, query: Query, edit meter: Meter) -> Entry? {
  if not query.is_sorted { return none }
  limit = try query.limit
  var walk = source.walk(query.column, query.range, edit meter), last: Entry? = none
  for _ in 0..limit { last = try walk.next(source.index_files, edit meter) }
  last
}

// Reads the run around the page that `entry` points to. In a sorted scan it's only that entry's
// turn, so the other matches are held.
fn Scanner.read_run<E>(
  edit self,
  entry: Entry,
  run: Run,
  edit work: Work,
  emit: fn([u8]) fails E,
) -> Sighting {
  claim every page: Int { @map.was_read(page) == (old @map).was_read(page) }
  claim before Table.read_pages(_, first, end) { first == run.first and end == run.end }
  claim Table.read_pages.calls.size <= 1

  var is_found = false, has_company = @map.has_match_near(run, pace.dense_spacing)
  edit stride = work.strides[work.strides.size - 1]
  edit reads = work.table_reads
  scans.each_match(
    @source,
    @query,
    run.first,
    run.end,
    edit @head,
    edit reads,
    (key, place, row) => {
      if @last_wanted is some(last) and (last.key[..], last.place) < (key, place) { return }
      if @map.note_match(place.page) { stride.matching_pages += 1 }
      if place == entry.place {
        if key != entry.key { fail scans.stray(entry) }
        is_found = true
        emit(row)
        return
      }

      if place.page == entry.place.page { has_company = true }
      if @query.is_sorted {
        @held_rows.push(Held { entry: Entry { key, place }, row }, edit work.spill_traffic)
      } else {
        emit(row)
      }
    },
  )

  if not is_found { fail scans.stray(entry) }
  Sighting { pages: run.end - run.first, matching_pages: stride.matching_pages, has_company }
}

pub fn scan<E>(source: Table, query: Query, space: Space, edit work: Work, emit: fn([u8]) fails E) {
  // No table page is read twice. A read that fails ends the scan.
  claim before Table.read_pages(_, first, end) {
    every Table.read_pages(_, earlier_first, earlier_end) returned _ {
      earlier_end <= first or end <= earlier_first
    }
  }

  var walk = source.walk(query.column, query.range, edit work.index_reads), speed = Pace.new()
  var scanner = Scanner {
    source,
    query,
    last_wanted: last_wanted_entry(source, query, edit work.index_reads),
    map: PageMap(source.page_count()),
    held_rows: Holding(space, source.page_size()),
  }

  // Once every page has been read, every match has been found, and the index has no more to tell.
  while not scanner.map.is_all_read()
      and walk.next(source.index_files, edit work.index_reads) is some(entry) {
    invariant every Table.read_pages(_, first, end) returned _ {
      first < end and every other in first..end { scanner.map.was_read(other) }
    }

    page = entry.place.page
    if page >= scanner.map.page_count { fail scans.stray(entry) }
    if not scanner.map.was_read(page) {
      run = scanner.map.take_run(page, speed.run_length)
      work.strides.push(Stride { run, run_length: speed.run_length })
      speed.observe(scanner.read_run(entry, run, edit work, emit))
    } else if query.is_sorted {
      // Every earlier entry has had its turn, so this one's row is the least of those held.
      held = scanner.held_rows.pop(edit work.spill_traffic) else fail scans.stray(entry)
      if held.entry != entry { fail scans.stray(entry) }
      emit(held.row)
    }
  }

  while scanner.held_rows.pop(edit work.spill_traffic) is some(held) { emit(held.row) }
}
