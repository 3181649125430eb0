// Finds the matches in a stretch of the table. A long one is cut into pieces, which the cores
// share.
import cores
import ./buffers { Buffer }
import ./conditions
import ./entries { Entry, Place }
import ./holding { Batch, Space }
import ./matching { Located, Matcher }
import ./output { Lines, Output }
import ./page_map { Run }
import ./records
import ./rejects
import ./scans { Query }
import ./schema { Finder }
import ./storage { Table }

// A scan with a limit reads this much at a time, on one core, so that it can stop.
pub const limited_piece_bytes = 1 << 20

// What to look for.
pub data Sieve {
  query: Query,
  output: Output,
  last_counted: Entry? = none,  // Rows that come after it in the list don't count for the pace.
  pointed_to: Entry? = none,    // the index entry that led here, whose row needn't be held
}

// If no row can fail, those that count will fill the limit. Otherwise any later one may yet be
// needed, and its page won't be read again.
fn Sieve.last_wanted(self) -> Entry? {
  claim if @query.is_filtered() { result is none } else { result == @last_counted }

  if @query.is_filtered() { none } else { @last_counted }
}

spec fn Sieve.counts(self, key: [u8], place: Place) -> Bool {
  not (@last_counted is some(last) and last.precedes(key, place, @query.direction))
}

// How many of a page's matches count for the pace, whether they pass the conditions or not.
inline fn Sieve.count_of(
  self,
  matcher: Matcher,
  page: Size,
  contents: [u8],
  matches: [Located],
) -> Size {
  claim result
    == if @query.is_filtered() {
      matches.count(row => @counts(matcher.key_in(row.row_in(contents)), row.place_on(page)))
    } else {
      matches.size
    }

  if @query.is_filtered() and @last_counted is some(last) {
    return matches.count(row => {
      not last.is_before(matcher.key_in(row.row_in(contents)), row.place_on(page), @query.direction)
    })
  }

  matches.size
}

// What some pages had.
pub data Found {
  pages: Size = 0,  // how many were read
  printed: Size = 0,
  held: List<Batch> = [],
  rejected: List<Batch> = [],     // the entries of those that would be held, but failed a condition
  match_counts: List<Size> = [],  // for each page in turn, if an entry led to them
  has_entry: Bool = false,
}

// Where one piece's matches go. They're printed, or else held until their turn.
type Takings { lines: Lines, early: Buffer, has_entry: Bool = false }

spec fn taken_count() -> Int { Lines.add.calls.size + records.add_for.calls.size }

spec fn Sieve.passing(self, contents: [u8], matches: [Located]) -> [Located] {
  matches.filter(row => {
    contents.slice(Int(row.start), Int(row.end)) is some(cells)
      and conditions.admit(@query.conditions, cells)
  })
}

// Takes those of a page's matches that pass the conditions, until there are `room` lines.
inline fn Sieve.take_matches(
  self,
  source: Table,
  matcher: Matcher,
  page: Size,
  contents: [u8],
  matches: [Located],
  room: Size?,
  edit takings: Takings,
) {
  // Each of those in turn is either printed or held, and no other.
  spec passing = @passing(contents, matches)
  claim before Lines.add(_, _, _, row) {
    passing.get(taken_count()) is some(next)
      and row == next.row_in(contents)
      and (not @query.is_sorted or @pointed_to?.place == next.place_on(page))
  }

  claim before records.add_for(direction, _, key, address, row) {
    passing.get(taken_count()) is some(next)
      and direction == @query.direction
      and row == next.row_in(contents)
      and key == matcher.key_in(row)
      and address == next.place_on(page).address(source.page_size())
  }

  claim if succeeds { taken_count() == passing.size or takings.lines.count == room }

  for done, located in matches {
    invariant taken_count() == @passing(contents, matches[..done]).size

    prove @passing(contents, matches)
      == @passing(contents, matches[..done]) + @passing(contents, matches[done..])

    (row, place) = (located.row_in(contents), located.place_on(page))
    var is_early = @query.is_sorted
    if @pointed_to is some(entry) and entry.place == place {
      if matcher.key_in(row) != entry.key { fail scans.stray(place) }
      (takings.has_entry, is_early) = (true, false)
    }

    if not conditions.are_met(@query.conditions, row) { continue }
    if is_early {
      address = place.address(source.page_size())
      records.add_for(@query.direction, edit takings.early, matcher.key_in(row), address, row)
      continue
    }

    takings.lines.add(@output, source.columns(), row)
    if takings.lines.count == room { break }
  }
}

// Adds the entries of the matches that fail a condition before their turn. It's a pass of its own,
// so that a scan with no conditions doesn't pay for it on each row.
fn Sieve.note_rejects(
  self,
  source: Table,
  matcher: Matcher,
  page: Size,
  contents: [u8],
  matches: [Located],
  edit rejected: Buffer,
) {
  for located in matches {
    (row, place) = (located.row_in(contents), located.place_on(page))
    if @pointed_to?.place == place or conditions.are_met(@query.conditions, row) { continue }
    address = place.address(source.page_size())
    records.add_for(@query.direction, edit rejected, matcher.key_in(row), address, [])
  }
}

// None of these pages has been passed over.
pub spec fn are_searched(run: Run) -> Bool {
  every page in run.first..run.end {
    any Matcher.list_matches(_, searched, _, _) returned _ { searched == page }
  }
}

// Reads one piece, and stops once it has `room` lines.
fn Sieve.sift(self, source: Table, piece: Run, space: Space, room: Size?) -> (Found, Lines) {
  claim before Table.read_pages(_, first, end, _, _) { first == piece.first and end == piece.end }
  claim Table.read_pages.calls.size <= 1
  claim never uses files except [Table.read_pages]

  // It searches each page in turn for what the query asks, and takes just those matches.
  claim before Matcher.list_matches(matcher, page, _, _) {
    page == piece.first + Matcher.list_matches.calls.size
      and matcher.range == @query.range
      and matcher.course == @query.course()
      and matcher.last_wanted == @last_wanted()
      and matcher.finder == Finder(source.columns(), @query.column)
  }

  claim before Sieve.take_matches(_, _, _, page, contents, matches, _, _) {
    Sieve.take_matches.calls.size + 1 == Matcher.list_matches.calls.size
      and page == piece.first + Sieve.take_matches.calls.size
      and any Matcher.list_matches(_, searched, searched_contents, listed) returned _ {
        searched == page and searched_contents == contents and listed == matches
      }
  }

  claim before Sieve.take_matches(_, _, _, _, _, _, allowed, _) { allowed == room }
  claim if succeeds {
    Sieve.take_matches.calls.size == Matcher.list_matches.calls.size
  }

  claim if succeeds and room is none { are_searched(piece) }

  piece_size = (piece.end - piece.first) * source.page_size()

  // The page that's still filling isn't in the file, so it only counts once the scan gets to it.
  var found = Found { pages: min(piece.end, source.catalog.full_pages) - piece.first }
  var matches = List<Located>(), rejected = Buffer(piece_size)
  var takings = Takings {
    lines: Lines { text: Buffer(piece_size) },
    early: Buffer(piece_size + piece_size / 2),
  }

  matcher = Matcher(source.columns(), @query, @last_wanted())

  // A piece that may be left early is read whole, so that the pages that count are those read.
  read_size = if room is none { storage.usual_read_size } else { piece_size }
  source.read_pages(piece.first, piece.end, read_size, (page, contents) => {
    // The page's count is that of the matches that were listed, as far as they count.
    claim if succeeds and @pointed_to is not none {
      any Matcher.list_matches(_, searched, _, listed) returned _ {
        searched == page
          and found.match_counts
            == old found.match_counts + [@count_of(matcher, page, contents, listed)]
      }
    }

    matcher.list_matches(page, contents, edit matches)
    @take_matches(source, matcher, page, contents, matches, room, edit takings)
    found.pages = max(found.pages, page + 1 - piece.first)
    if @pointed_to is not none {
      found.match_counts.push(@count_of(matcher, page, contents, matches))
      if @query.is_sorted and @query.is_filtered() {
        @note_rejects(source, matcher, page, contents, matches, edit rejected)
      }
    }

    takings.lines.count != room
  })

  Takings { lines, early, has_entry } = take takings
  (found.printed, found.has_entry) = (lines.count, has_entry)
  if early.size > 0 {
    found.held.push(space.batch_of(early.into_list(), source.page_size()))
  }

  if rejected.size > 0 {
    found.rejected.push(rejects.space_for(space).batch_of(rejected.into_list(), source.page_size()))
  }

  (found, lines)
}

// Adds what some later pages had.
pub fn Found.add(edit self, take later: Found) {
  claim @match_counts == old @match_counts + later.match_counts
  claim @held == old @held + later.held and @rejected == old @rejected + later.rejected
  claim @printed == old @printed + later.printed

  @pages += later.pages
  @printed += later.printed
  @held.append(take later.held)
  @rejected.append(take later.rejected)
  @match_counts.extend(later.match_counts)
  @has_entry = @has_entry or later.has_entry
}

// Each piece's pages come after those of the pieces before it.
pub spec fn are_apart(pieces: [Run]) -> Bool {
  every j in 0..pieces.size {
    every i in 0..j { pieces[i].end <= pieces[j].first }
  }
}

// Cuts the pages into stretches of about `bytes` each.
pub fn pieces_of(whole: Run, bytes: Size, page_size: Size) -> List<Run> {
  require whole.first <= whole.end, bytes > 0, page_size > 0
  claim every piece in result { whole.first <= piece.first < piece.end <= whole.end }
  claim are_apart(result)

  // No page is left out.
  claim every page in whole.first..whole.end {
    any piece in result { piece.first <= page < piece.end }
  }

  length = bytes.ceil_div(page_size)
  pieces = List.filled_by((whole.end - whole.first).ceil_div(length), at => {
    first = whole.first + at * length
    Run { first, end: min(first + length, whole.end) }
  })

  prove every page in whole.first..whole.end {
    pieces.get((page - whole.first) / length) is some(piece) and piece.first <= page < piece.end
  }

  pieces
}

fn Sieve.read_on_cores(self, source: Table, pieces: [Run], space: Space) -> Found {
  // Each piece is read just once: the fold visits it once, and that visit reads no other.
  claim before Sieve.sift(_, _, piece, _, _) { pieces.has(piece) }
  claim if succeeds { Sieve.sift.calls.size == pieces.size }
  claim if succeeds {
    every piece in pieces { Sieve.sift(piece: piece) called }
  }

  claim if succeeds {
    every piece in pieces { are_searched(piece) }
  }

  claim never uses files except [Sieve.sift]

  cores.fold(
    pieces,
    :in_order,
    Found {},
    piece => {
      claim before Sieve.sift(_, _, sifted, _, _) { sifted == piece }
      claim Sieve.sift.calls.size <= 1

      @sift(source, piece, space, none)
    },
    (edit all, take part) => {
      part.1.print()
      all.add(take part.0)
    },
  )
}

fn Sieve.read_in_turn(self, source: Table, pieces: [Run], space: Space, room: Size?) -> Found {
  proved require are_apart(pieces)
  claim before Sieve.sift(_, _, piece, _, _) {
    pieces.has(piece)
      and every Sieve.sift(_, _, earlier, _, _) returned _ { earlier.end <= piece.first }
  }

  claim if succeeds and room is none {
    every piece in pieces { are_searched(piece) }
  }

  claim never uses files except [Sieve.sift]

  var all = Found {}
  for piece in pieces {
    (found, lines) = @sift(source, piece, space, room.map(rows => rows - all.printed))
    lines.print()
    all.add(found)
    if all.printed == room { break }
  }

  all
}

// Reads the pages in order, and prints the matches that needn't be held, up to `room` of them.
pub fn Sieve.read(self, source: Table, stretch: Run, space: Space, room: Size?) -> Found {
  // It only reads these pages, and none of them twice.
  claim before Sieve.sift(_, _, piece, _, _) {
    stretch.first <= piece.first and piece.end <= stretch.end
  }

  claim before Sieve.read_on_cores(_, _, pieces, _) { are_apart(pieces) }
  claim Sieve.read_on_cores.calls.size + Sieve.read_in_turn.calls.size <= 1
  claim never uses files except [Sieve.read_on_cores, Sieve.read_in_turn]
  claim if succeeds and room is none { are_searched(stretch) }

  // Larger pieces make fewer segments to merge.
  usual_bytes = if @query.is_sorted { 2 * space.piece_bytes } else { space.piece_bytes }
  piece_bytes = if room is none { usual_bytes } else { limited_piece_bytes }
  pieces = pieces_of(stretch, piece_bytes, source.page_size())

  // Handing out less than this would take longer than it saves.
  if room is none and (pieces.size - 1) * piece_bytes >= 2 * space.piece_bytes {
    @read_on_cores(source, pieces, space)
  } else {
    @read_in_turn(source, pieces, space, room)
  }
}
