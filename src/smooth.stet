// The scan that changes pace.
//
// It follows the index. When an entry points to a page that hasn't been read, it reads a run of
// pages there and takes every match from them, so it never has to come back. The matches in each
// run set the length of the next.
import ./btree { Walk }
import ./entries { Entry }
import ./holding
import ./pace { Pace, Sighting }
import ./page_map { PageMap, Run }
import ./pages
import ./reach { Scout }
import ./roster { Roster }
import ./scans { Scan }
import ./storage { Table }

// A roster is about this many pieces long, which gives the cores enough rows to share.
const pieces_in_roster = 4

// One run of a scan: where it was, how long it was allowed to be, and what it found.
pub data Stride {
  run: Run,
  run_length: Size,
  pages_read: Size,  // A limit may end the scan before the run's end.
  matching_pages: Size = 0,
}

// Moves the last entry that counts as a match as far along as the rows that have failed call for.
fn reach_further(edit scan: Scan, edit scout: Scout?, edit walk: Walk) {
  claim before Scout.advance(_, count, _, _, _) {
    (old scan.sieve).query.limit is some(limit) and count == limit + 4 * old scan.failures
  }

  if edit scout is some(ahead) and scan.sieve.query.limit is some(limit) {
    count = reach.length(limit, scan.failures)
    ahead.advance(count, edit walk, scan.source.index_files, edit scan.work.index_reads)
    scan.sieve.last_counted = ahead.last
  }
}

// Reads the run around the page that `entry` points to. In a sorted scan it's only that entry's
// turn, so the other matches are held.
fn read_run(edit scan: Scan, edit map: PageMap, entry: Entry, run: Run) -> Sighting {
  claim every page: Int { map.was_read(page) == (old map).was_read(page) }
  claim every first: Size {
    every end: Size { map.has_read(first, end) == (old map).has_read(first, end) }
  }

  claim before Scan.read_pages(_, first, end) { first == run.first and end == run.end }
  claim Scan.read_pages.calls.size <= 1

  // The pace and the map are told just what the run's pages had.
  claim if succeeds {
    any Scan.read_pages returned found {
      result.pages == run.end - run.first
        and result.matching_pages == found.match_counts.count(count => count > 0)
        and result.has_company
          == ((old map).has_match_near(run, 8)
            or (found.match_counts.get(entry.place.page - run.first) else 0) > 1)
        and every page: Int {
          map.had_match(page)
            == ((old map).had_match(page) or (found.match_counts.get(page - run.first) else 0) > 0)
        }
    }
  }

  has_neighbor = map.has_match_near(run, pace.dense_spacing)
  scan.sieve.pointed_to = entry
  found = scan.read_pages(run.first, run.end)
  if not found.has_entry and not scan.is_over() { fail scans.stray(entry.place) }
  if found.printed == 0 { scan.failures += 1 }
  for offset, count in found.match_counts {
    invariant every page: Int {
      map.had_match(page)
        == ((old map).had_match(page)
          or (found.match_counts[..offset].get(page - run.first) else 0) > 0)
    }

    if count > 0 { _ = map.note_match(run.first + offset) }
  }

  Sighting {
    pages: run.end - run.first,
    matching_pages: found.match_counts.count(count => count > 0),
    has_company: has_neighbor or (found.match_counts.get(entry.place.page - run.first) else 0) > 1,
  }
}

// Goes past the entries whose pages have been read. In a sorted scan it's now the turn of their
// rows, which are printed a roster at a time, so that the entries take little memory.
fn pass_read(edit scan: Scan, edit walk: Walk, map: PageMap) {
  (files, page_size) = (scan.source.index_files, scan.source.page_size())
  if not scan.sieve.query.is_sorted {
    _ = walk.pass_while(files, edit scan.work.index_reads, (_, place) => {
      // The only entries that it skips are those whose rows have been found.
      claim result == map.was_read(place.page)

      map.was_read(place.page)
    })

    return
  }

  roster_bytes = pieces_in_roster * scan.space.piece_bytes
  direction = scan.sieve.query.direction
  while not scan.is_over() {
    // There's no telling how many entries it takes to fill the limit, if some rows may fail.
    room = if scan.sieve.query.is_filtered() { none } else { scan.room() }
    var due = Roster(), next: Entry? = none
    _ = walk.pass_while(files, edit scan.work.index_reads, (key, place) => {
      // It only passes an entry whose page has been read, and then that entry is due.
      claim not result or (map.was_read(place.page) and due.count == old due.count + 1)

      if not map.was_read(place.page) or due.bytes().size >= roster_bytes {
        next = Entry { key, place }
        return false
      }

      due.add(key, place.address(page_size), direction)
      due.count != room
    })

    if next is some(entry) and entry.place.page >= map.page_count { fail scans.stray(entry.place) }
    is_last = not (next is some(entry) and map.was_read(entry.place.page))

    // Every earlier entry has had its turn, so these ones' rows are the least of those held.
    if due.count > 0 { scan.release_due(next, due) }
    if is_last { return }
  }
}

// Returns the next entry whose page hasn't been read, unless the scan is over first.
fn next_unread(edit scan: Scan, edit walk: Walk, map: PageMap) -> Entry? {
  // It doesn't drop an entry that it has taken from the index.
  claim Walk.next.calls.size <= 1
  claim if succeeds {
    scan.is_over() or any Walk.next returned next { next == result }
  }

  pass_read(edit scan, edit walk, map)
  if scan.is_over() { return none }
  entry = try walk.next(scan.source.index_files, edit scan.work.index_reads)
  if entry.place.page >= map.page_count { fail scans.stray(entry.place) }
  entry
}

spec fn pages_in(strides: [Stride]) -> Int {
  strides.sum(stride => stride.run.end - stride.run.first)
}

pub fn follow_index(edit scan: Scan) {
  // No table page is read twice. A read that fails ends the scan. Each function from
  // `Scan.read_pages` down to the disk claims the same of the pages that it's given.
  claim before Scan.read_pages(_, first, end) {
    every Scan.read_pages(_, earlier_first, earlier_end) returned _ {
      earlier_end <= first or end <= earlier_first
    }
  }

  // Anything else that it reads is a node of the index, or a spill.
  claim never uses files except [Scan.read_pages, pages.read_block, holding.Holding.release]

  // It follows the index of the query's column, over the query's range, in its direction
  // and from its mark.
  spec asked = (old scan.sieve).query
  claim before Table.walk(_, column, range, _, course) {
    column == asked.column and range == asked.range and course == asked.course()
  }

  claim never uses Walk.next except [next_unread, Scout.advance]

  // The first run is one page. Each later length follows from the last one and its matches.
  claim before PageMap.take_run(_, _, length) {
    if PageMap.take_run called {
      last PageMap.take_run(_, _, earlier) returned _
        and last read_run returned sighting
        and length == pace.length_after(earlier, sighting)
    } else {
      length == 1
    }
  }

  // It reads just the run that the map chose for that length, around the index's entry.
  claim before Scan.read_pages(_, first, end) {
    last PageMap.take_run(_, page, _) returned run
      and last next_unread returned some(entry)
      and page == entry.place.page
      and first == run.first
      and end == run.end
  }

  // It only ends at the limit, at the end of the index's range, or once every page has been read.
  claim if succeeds {
    scan.is_over()
      or last next_unread returned none
      or every page in 0..(old scan.source).page_count() {
        any Scan.read_pages(_, first, end) returned _ { first <= page < end }
      }
  }

  // The runs that it reports add up to at most 24 pages for each page with a match.
  claim if (old scan.work).strides.is_empty() {
    pages_in(scan.work.strides) <= 24 * scan.work.strides.sum(stride => stride.matching_pages)
  }

  query = copy scan.sieve.query
  var walk = query.walk(scan.source, edit scan.work.index_reads)
  var map = PageMap(scan.source.page_count()), speed = Pace.new()
  var scout: Scout? = none
  if query.is_sorted and query.limit is not none {
    scout = Scout(query.walk(scan.source, edit scan.work.index_reads))
  }

  reach_further(edit scan, edit scout, edit walk)

  // Once every page has been read, every match has been found, and the index has no more to tell.
  while not scan.is_over() and not map.is_all_read() {
    invariant every Scan.read_pages(_, first, end) returned _ {
      first < end and map.has_read(first, end)
    }

    invariant speed.run_length == 1 or PageMap.take_run called
    invariant not PageMap.take_run called
      or (last PageMap.take_run(_, _, earlier) returned _
        and last read_run returned sighting
        and speed.run_length == pace.length_after(earlier, sighting))
    invariant map.page_count == (old scan.source).page_count()
    invariant every page in 0..map.page_count {
      not map.was_read(page)
        or any Scan.read_pages(_, first, end) returned _ { first <= page < end }
    }

    invariant if (old scan.work).strides.is_empty() {
      speed.seen.pages == pages_in(scan.work.strides)
        and speed.seen.matching_pages == scan.work.strides.sum(stride => stride.matching_pages)
    }

    entry = next_unread(edit scan, edit walk, map) else break
    reach_further(edit scan, edit scout, edit walk)
    run = map.take_run(entry.place.page, speed.run_length)
    pages_before = scan.work.table_reads.pages
    sighting = read_run(edit scan, edit map, entry, run)
    scan.work.strides.push(Stride {
      run,
      run_length: speed.run_length,
      pages_read: scan.work.table_reads.pages - pages_before,
      matching_pages: sighting.matching_pages,
    })

    speed.observe(sighting)
  }

  if scan.is_over() { return }

  // A row that's still held, though the index has passed it, is one that the index doesn't have.
  scan.release_due(if map.is_all_read() { scan.sieve.pointed_to } else { none }, Roster())
  scan.release_rest()
}
