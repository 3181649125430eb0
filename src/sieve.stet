// Finds the matches in a stretch of the table. A long one is cut into pieces, which the cores
// share.
import cores
import ./buffers { Buffer }
import ./entries { Entry, Place }
import ./holding { Batch, Space }
import ./matching { Located, Matcher }
import ./output { Lines, Output }
import ./page_map { Run }
import ./records
import ./scans { Query }
import ./storage { Table }

// A scan with a limit reads this much at a time, on one core, so that it can stop.
pub const limited_piece_bytes = 1 << 20

// What to look for.
pub data Sieve {
  query: Query,
  output: Output,
  last_wanted: Entry? = none,  // Rows that come after it in index order don't match.
  pointed_to: Entry? = none,   // the index entry that led here, whose row needn't be held
}

// What some pages had.
pub data Found {
  pages: Size = 0,  // how many were read
  printed: Size = 0,
  held: List<Batch> = [],
  matching_pages: List<Size> = [],  // These three are only for a stretch that an entry led to.
  has_entry: Bool = false,
  has_second_match: Bool = false,  // on the entry's page
}

// Reads one piece, and stops once it has `room` lines.
fn Sieve.sift(self, source: Table, piece: Run, space: Space, room: Size?) -> (Found, Lines) {
  piece_size = (piece.end - piece.first) * source.page_size()

  // The page that's still filling isn't in the file, so it only counts once the scan gets to it.
  var found = Found { pages: min(piece.end, source.catalog.full_pages) - piece.first }
  var matches = List<Located>()
  var lines = Lines { text: Buffer(piece_size) }, early = Buffer(piece_size + piece_size / 2)
  matcher = Matcher(source.columns(), @query.column, @query.range, @last_wanted)

  // A piece that may be left early is read whole, so that the pages that count are those read.
  read_size = if room is none { storage.usual_read_size } else { piece_size }
  source.read_pages(piece.first, piece.end, read_size, (page, contents) => {
    matcher.list_matches(page, contents, edit matches)
    found.pages = max(found.pages, page + 1 - piece.first)
    for located in matches {
      (row, place) = (located.row_in(contents), Place { page, slot: Int(located.slot) })
      if @pointed_to is some(entry) and entry.place == place {
        if matcher.key_in(row) != entry.key { fail scans.stray(place) }
        found.has_entry = true
      } else if @query.is_sorted {
        records.add(edit early, matcher.key_in(row), place.address(source.page_size()), row)
        continue
      }

      lines.add(@output, source.columns(), row)
      if lines.count == room { break }
    }

    if @pointed_to is some(entry) and matches.size > 0 {
      found.matching_pages.push(page)
      if page == entry.place.page and matches.size > 1 { found.has_second_match = true }
    }

    lines.count != room
  })

  found.printed = lines.count
  if early.size > 0 {
    found.held.push(space.batch_of(early.into_list(), source.page_size()))
  }

  (found, lines)
}

// Adds what some later pages had.
pub fn Found.add(edit self, take later: Found) {
  @pages += later.pages
  @printed += later.printed
  @held.append(take later.held)
  @matching_pages.extend(later.matching_pages)
  @has_entry = @has_entry or later.has_entry
  @has_second_match = @has_second_match or later.has_second_match
}

// Cuts the pages into stretches of about `bytes` each.
pub fn pieces_of(whole: Run, bytes: Size, page_size: Size) -> List<Run> {
  length = bytes.ceil_div(page_size)
  List.filled_by((whole.end - whole.first).ceil_div(length), at => {
    first = whole.first + at * length
    Run { first, end: min(first + length, whole.end) }
  })
}

// Reads the pages in order, and prints the matches that needn't be held, up to `room` of them.
pub fn Sieve.read(self, source: Table, stretch: Run, space: Space, room: Size?) -> Found {
  // Larger pieces make fewer segments to merge.
  usual_bytes = if @query.is_sorted { 2 * space.piece_bytes } else { space.piece_bytes }
  piece_bytes = if room is none { usual_bytes } else { limited_piece_bytes }
  pieces = pieces_of(stretch, piece_bytes, source.page_size())

  // Handing out less than this would take longer than it saves.
  if room is none and (pieces.size - 1) * piece_bytes >= 2 * space.piece_bytes {
    return cores.fold(
      pieces,
      :in_order,
      Found {},
      piece => @sift(source, piece, space, none),
      (edit all, take part) => {
        part.1.print()
        all.add(take part.0)
      },
    )
  }

  var all = Found {}
  for piece in pieces {
    (found, lines) = @sift(source, piece, space, room.map(rows => rows - all.printed))
    lines.print()
    all.add(found)
    if all.printed == room { break }
  }

  all
}
