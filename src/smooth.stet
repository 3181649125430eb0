// The scan that changes pace.
//
// It follows the index. When an entry points to a page that hasn't been read, it reads a run of
// pages there and takes every match from them, so it never has to come back. The matches in each
// run set the length of the next.
import ./entries { Entry }
import ./holding { Held, Holding, Space }
import ./pace { Pace, Sighting }
import ./page_map { PageMap, Run }
import ./pages { Head }
import ./scans { Query, Work }
import ./storage { Table }

// One run of a scan: where it was, how long it was allowed to be, and what it found.
pub data Stride { run: Run, run_length: Size, matching_pages: Size = 0 }

// Reads the run around the page that `entry` points to. In a sorted scan it's only that entry's
// turn, so the other matches are held.
fn read_run<E>(
  source: Table,
  query: Query,
  entry: Entry,
  run: Run,
  edit map: PageMap,
  edit head: Head,
  edit held_rows: Holding,
  edit work: Work,
  emit: fn([u8]) fails E,
) -> Sighting {
  claim if succeeds { result.pages == run.end - run.first }
  claim every page: Int { map.was_read(page) == (old map).was_read(page) }
  claim before Table.read_pages(_, first, end) { first == run.first and end == run.end }
  claim Table.read_pages.calls.size <= 1

  var is_found = false, has_company = map.has_match_near(run, pace.dense_spacing)
  edit stride = work.strides[work.strides.size - 1]
  scans.each_match(
    source,
    query,
    run.first,
    run.end,
    edit head,
    edit work.table_reads,
    (key, place, row) => {
      if map.note_match(place.page) { stride.matching_pages += 1 }
      if place == entry.place {
        if key != entry.key { fail scans.stray(entry) }
        is_found = true
        emit(row)
        return
      }

      if place.page == entry.place.page { has_company = true }
      if query.is_sorted {
        held_rows.push(Held { entry: Entry { key, place }, row }, edit work.spill_traffic)
      } else {
        emit(row)
      }
    },
  )

  if not is_found { fail scans.stray(entry) }
  Sighting { pages: run.end - run.first, matching_pages: stride.matching_pages, has_company }
}

pub fn scan<E>(source: Table, query: Query, space: Space, edit work: Work, emit: fn([u8]) fails E) {
  // No table page is read twice.
  claim before Table.read_pages(_, first, end) {
    every Table.read_pages(_, earlier_first, earlier_end) returned _ {
      earlier_end <= first or end <= earlier_first
    }
  }

  var walk = source.walk(query.column, query.range, edit work.index_reads)
  var map = PageMap(source.page_count()), speed = Pace.new(), head = Head.new()
  var held_rows = Holding(space, source.page_size())

  // Once every page has been read, every match has been found, and the index has no more to tell.
  while not map.is_all_read() and walk.next(edit work.index_reads) is some(entry) {
    invariant every Table.read_pages(_, first, end) returned _ {
      first < end and every other in first..end { map.was_read(other) }
    }

    page = entry.place.page
    if page >= map.page_count { fail scans.stray(entry) }
    if not map.was_read(page) {
      run = map.take_run(page, speed.run_length)
      work.strides.push(Stride { run, run_length: speed.run_length })
      speed.observe(
        read_run(source, query, entry, run, edit map, edit head, edit held_rows, edit work, emit)
      )
    } else if query.is_sorted {
      // Every earlier entry has had its turn, so this one's row is the least of those held.
      held = held_rows.pop(edit work.spill_traffic) else fail scans.stray(entry)
      if held.entry != entry { fail scans.stray(entry) }
      emit(held.row)
    }
  }

  while held_rows.pop(edit work.spill_traffic) is some(held) { emit(held.row) }
}
