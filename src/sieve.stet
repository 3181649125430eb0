// Finds the matches in a stretch of the table. A long one is cut into pieces, which the cores
// share.
import cores
import ./buffers { Buffer }
import ./entries { Entry, Place }
import ./holding { Batch, Space }
import ./keys
import ./output { Lines, Output }
import ./page_map { Run }
import ./pages { Damaged }
import ./records
import ./scans { Query }
import ./schema { Finder, Range }
import ./storage { Table }

// A scan with a limit reads this much at a time, on one core, so that it can stop.
pub const limited_piece_bytes = 1 << 20

// What to look for.
pub data Sieve {
  query: Query,
  output: Output,
  last_wanted: Entry? = none,  // Rows that come after it in index order don't match.
  pointed_to: Entry? = none,   // the index entry that led here, whose row needn't be held
}

// What some pages had.
pub data Found {
  pages: Size = 0,  // how many were read
  printed: Size = 0,
  held: List<Batch> = [],
  matching_pages: List<Size> = [],  // These three are only for a stretch that an entry led to.
  has_entry: Bool = false,
  has_second_match: Bool = false,  // on the entry's page
}

// The first eight bytes of the keys in a range are from `low` to `low + width`.
data Window { low: u64, width: u64 }

fn window_of(range: Range) -> Window {
  low = range.from.map(key => keys.word_of(key)) else 0
  high = range.to.map(key => keys.word_of(key)) else u64.max_value()
  Window { low, width: max(high, low) - low }
}

// A row whose key may be in the range.
data Candidate { slot: u32, start: u32, end: u32 }

// Lists a page's candidates. Most rows only pass through this loop, so it's kept small.
fn Window.list_candidates(
  self,
  page: Size,
  contents: [u8],
  finder: Finder,
  edit candidates: List<Candidate>,
) {
  candidates.clear()
  var at: Size = 0, slot: u32 = 0
  while at < contents.size {
    span = buffers.span_at(contents, at) else fail storage.damaged_rows(page)
    key = finder.cell_in(contents[span.start..span.end]) else fail damaged_row(page)
    if keys.word_of(key) -% @low <= @width {
      candidates.push(Candidate { slot, start: u32(span.start), end: u32(span.end) })
    }

    (at, slot) = (span.end, slot + 1)
  }
}

fn damaged_row(page: Size) -> Damaged { Damaged { what: "a row of page {page}" } }

// Whether a candidate is in the range. Its first eight bytes settle that, except at the ends.
inline fn Window.confirms(self, key: [u8], range: Range) -> Bool {
  0 < keys.word_of(key) -% @low < @width or range.has(key)
}

// Reads one piece, and stops once it has `room` lines.
fn Sieve.sift(self, source: Table, piece: Run, space: Space, room: Size?) -> (Found, Lines) {
  piece_size = (piece.end - piece.first) * source.page_size()

  // The page that's still filling isn't in the file, so it only counts once the scan gets to it.
  var found = Found { pages: min(piece.end, source.catalog.full_pages) - piece.first }
  var candidates = List<Candidate>()
  var lines = Lines { text: Buffer(piece_size) }, early = Buffer(piece_size + piece_size / 2)
  (window, finder) = (window_of(@query.range), Finder(source.columns(), @query.column))

  // A piece that may be left early is read whole, so that the pages that count are those read.
  read_size = if room is none { storage.usual_read_size } else { piece_size }
  source.read_pages(piece.first, piece.end, read_size, (page, contents) => {
    window.list_candidates(page, contents, finder, edit candidates)
    found.pages = max(found.pages, page + 1 - piece.first)
    var matches: Size = 0
    for candidate in candidates {
      row = contents[Int(candidate.start)..Int(candidate.end)]
      place = Place { page, slot: Int(candidate.slot) }
      key = finder.cell_in(row) else fail damaged_row(page)
      if not window.confirms(key, @query.range) { continue }
      if @last_wanted is some(last) and last.is_before(key, place) { continue }

      matches += 1
      if @pointed_to is some(entry) and entry.place == place {
        if key != entry.key { fail scans.stray(place) }
        found.has_entry = true
      } else if @query.is_sorted {
        records.add(edit early, key, place.address(source.page_size()), row)
        continue
      }

      lines.add(@output, source.columns(), row)
      if lines.count == room { break }
    }

    if @pointed_to is some(entry) and matches > 0 {
      found.matching_pages.push(page)
      if page == entry.place.page and matches > 1 { found.has_second_match = true }
    }

    lines.count != room
  })

  found.printed = lines.count
  if early.size > 0 {
    found.held.push(space.batch_of(early.into_list(), source.page_size()))
  }

  (found, lines)
}

// Adds what some later pages had.
pub fn Found.add(edit self, take later: Found) {
  @pages += later.pages
  @printed += later.printed
  @held.append(take later.held)
  @matching_pages.extend(later.matching_pages)
  @has_entry = @has_entry or later.has_entry
  @has_second_match = @has_second_match or later.has_second_match
}

// Cuts the pages into stretches of about `bytes` each.
pub fn pieces_of(whole: Run, bytes: Size, page_size: Size) -> List<Run> {
  length = bytes.ceil_div(page_size)
  List.filled_by((whole.end - whole.first).ceil_div(length), at => {
    first = whole.first + at * length
    Run { first, end: min(first + length, whole.end) }
  })
}

// Reads the pages in order, and prints the matches that needn't be held, up to `room` of them.
pub fn Sieve.read(self, source: Table, stretch: Run, space: Space, room: Size?) -> Found {
  // Larger pieces make fewer segments to merge.
  usual_bytes = if @query.is_sorted { 2 * space.piece_bytes } else { space.piece_bytes }
  piece_bytes = if room is none { usual_bytes } else { limited_piece_bytes }
  pieces = pieces_of(stretch, piece_bytes, source.page_size())

  // Handing out less than this would take longer than it saves.
  if room is none and (pieces.size - 1) * piece_bytes >= 2 * space.piece_bytes {
    return cores.fold(
      pieces,
      :in_order,
      Found {},
      piece => @sift(source, piece, space, none),
      (edit all, take part) => {
        part.1.print()
        all.add(take part.0)
      },
    )
  }

  var all = Found {}
  for piece in pieces {
    (found, lines) = @sift(source, piece, space, room.map(rows => rows - all.printed))
    lines.print()
    all.add(found)
    if all.printed == room { break }
  }

  all
}
