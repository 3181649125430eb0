// Finds the matches in a stretch of the table. A long one is cut into pieces, which the cores
// share.
import cores
import ./buffers { Buffer }
import ./entries { Entry, Place }
import ./holding { Batch, Space }
import ./matching { Located, Matcher }
import ./output { Lines, Output }
import ./page_map { Run }
import ./records
import ./scans { Query }
import ./storage { Table }

// A scan with a limit reads this much at a time, on one core, so that it can stop.
pub const limited_piece_bytes = 1 << 20

// What to look for.
pub data Sieve {
  query: Query,
  output: Output,
  last_wanted: Entry? = none,  // Rows that come after it in index order don't match.
  pointed_to: Entry? = none,   // the index entry that led here, whose row needn't be held
}

// What some pages had.
pub data Found {
  pages: Size = 0,  // how many were read
  printed: Size = 0,
  held: List<Batch> = [],
  matching_pages: List<Size> = [],  // These three are only for a stretch that an entry led to.
  has_entry: Bool = false,
  has_second_match: Bool = false,  // on the entry's page
}

// Reads one piece, and stops once it has `room` lines.
fn Sieve.sift(self, source: Table, piece: Run, space: Space, room: Size?) -> (Found, Lines) {
  claim before Table.read_pages(_, first, end, _, _) { first == piece.first and end == piece.end }
  claim Table.read_pages.calls.size <= 1
  claim never uses files except [Table.read_pages]

  piece_size = (piece.end - piece.first) * source.page_size()

  // The page that's still filling isn't in the file, so it only counts once the scan gets to it.
  var found = Found { pages: min(piece.end, source.catalog.full_pages) - piece.first }
  var matches = List<Located>()
  var lines = Lines { text: Buffer(piece_size) }, early = Buffer(piece_size + piece_size / 2)
  matcher = Matcher(source.columns(), @query.column, @query.range, @last_wanted)

  // A piece that may be left early is read whole, so that the pages that count are those read.
  read_size = if room is none { storage.usual_read_size } else { piece_size }
  source.read_pages(piece.first, piece.end, read_size, (page, contents) => {
    matcher.list_matches(page, contents, edit matches)
    found.pages = max(found.pages, page + 1 - piece.first)
    for located in matches {
      (row, place) = (located.row_in(contents), Place { page, slot: Int(located.slot) })
      if @pointed_to is some(entry) and entry.place == place {
        if matcher.key_in(row) != entry.key { fail scans.stray(place) }
        found.has_entry = true
      } else if @query.is_sorted {
        records.add(edit early, matcher.key_in(row), place.address(source.page_size()), row)
        continue
      }

      lines.add(@output, source.columns(), row)
      if lines.count == room { break }
    }

    if @pointed_to is some(entry) and matches.size > 0 {
      found.matching_pages.push(page)
      if page == entry.place.page and matches.size > 1 { found.has_second_match = true }
    }

    lines.count != room
  })

  found.printed = lines.count
  if early.size > 0 {
    found.held.push(space.batch_of(early.into_list(), source.page_size()))
  }

  (found, lines)
}

// Adds what some later pages had.
pub fn Found.add(edit self, take later: Found) {
  @pages += later.pages
  @printed += later.printed
  @held.append(take later.held)
  @matching_pages.extend(later.matching_pages)
  @has_entry = @has_entry or later.has_entry
  @has_second_match = @has_second_match or later.has_second_match
}

// Each piece's pages come after those of the pieces before it.
pub spec fn are_apart(pieces: [Run]) -> Bool {
  every j in 0..pieces.size {
    every i in 0..j { pieces[i].end <= pieces[j].first }
  }
}

// Cuts the pages into stretches of about `bytes` each.
pub fn pieces_of(whole: Run, bytes: Size, page_size: Size) -> List<Run> {
  require whole.first <= whole.end, bytes > 0, page_size > 0
  claim every piece in result { whole.first <= piece.first < piece.end <= whole.end }
  claim are_apart(result)

  // No page is left out.
  claim result.is_empty() == (whole.first == whole.end)
  claim result.is_empty()
    or (result[0].first == whole.first and result[result.size - 1].end == whole.end)
  claim every i in 1..result.size { result[i - 1].end == result[i].first }

  length = bytes.ceil_div(page_size)
  List.filled_by((whole.end - whole.first).ceil_div(length), at => {
    first = whole.first + at * length
    Run { first, end: min(first + length, whole.end) }
  })
}

fn Sieve.read_on_cores(self, source: Table, pieces: [Run], space: Space) -> Found {
  // Each piece is read just once: the fold visits it once, and that visit reads no other.
  claim before Sieve.sift(_, _, piece, _, _) { pieces.has(piece) }
  claim if succeeds { Sieve.sift.calls.size == pieces.size }
  claim if succeeds {
    every piece in pieces { Sieve.sift(piece: piece) called }
  }

  claim never uses files except [Sieve.sift]

  cores.fold(
    pieces,
    :in_order,
    Found {},
    piece => {
      claim before Sieve.sift(_, _, sifted, _, _) { sifted == piece }
      claim Sieve.sift.calls.size <= 1

      @sift(source, piece, space, none)
    },
    (edit all, take part) => {
      part.1.print()
      all.add(take part.0)
    },
  )
}

fn Sieve.read_in_turn(self, source: Table, pieces: [Run], space: Space, room: Size?) -> Found {
  proved require are_apart(pieces)
  claim before Sieve.sift(_, _, piece, _, _) {
    pieces.has(piece)
      and every Sieve.sift(_, _, earlier, _, _) returned _ { earlier.end <= piece.first }
  }

  claim never uses files except [Sieve.sift]

  var all = Found {}
  for piece in pieces {
    (found, lines) = @sift(source, piece, space, room.map(rows => rows - all.printed))
    lines.print()
    all.add(found)
    if all.printed == room { break }
  }

  all
}

// Reads the pages in order, and prints the matches that needn't be held, up to `room` of them.
pub fn Sieve.read(self, source: Table, stretch: Run, space: Space, room: Size?) -> Found {
  // It only reads these pages, and none of them twice.
  claim before Sieve.sift(_, _, piece, _, _) {
    stretch.first <= piece.first and piece.end <= stretch.end
  }

  claim before Sieve.read_on_cores(_, _, pieces, _) { are_apart(pieces) }
  claim Sieve.read_on_cores.calls.size + Sieve.read_in_turn.calls.size <= 1
  claim never uses files except [Sieve.read_on_cores, Sieve.read_in_turn]

  // Larger pieces make fewer segments to merge.
  usual_bytes = if @query.is_sorted { 2 * space.piece_bytes } else { space.piece_bytes }
  piece_bytes = if room is none { usual_bytes } else { limited_piece_bytes }
  pieces = pieces_of(stretch, piece_bytes, source.page_size())

  // Handing out less than this would take longer than it saves.
  if room is none and (pieces.size - 1) * piece_bytes >= 2 * space.piece_bytes {
    @read_on_cores(source, pieces, space)
  } else {
    @read_in_turn(source, pieces, space, room)
  }
}
