// Picks out the rows on one page that a scan wants.
import ./buffers
import ./entries { Course, Entry, Place }
import ./keys
import ./pages { Damaged }
import ./scans { Query }
import ./schema { Column, Finder, Range }
import ./storage

// The first eight bytes of the keys in a range are from `low` to `low + width`.
data Window { low: u64, width: u64 }

// No key between the range's ends is outside the window, and every key that's well inside it is
// between them.
spec fn Window.frames(self, range: Range) -> Bool {
  @low + @width <= u64.max_value() and every key: List<u8> {
    (not range.surrounds(key) or @low <= keys.first_word(key) <= @low + @width)
      and (range.surrounds(key) or not @low < keys.first_word(key) < @low + @width)
  }
}

fn window_of(range: Range) -> Window {
  claim result.frames(range)

  low = range.from.map(key => keys.word_of(key)) else 0
  high = range.to.map(key => keys.word_of(key)) else u64.max_value()
  prove every key: List<u8> {
    (not range.surrounds(key) or low <= keys.first_word(key) <= high)
      and (range.surrounds(key) or not low < keys.first_word(key) < high)
  } by {
    if range.from is some(from) { keys.words_keep_order(from, key) }
    if range.to is some(to) { keys.words_keep_order(key, to) }
  }

  Window { low, width: max(high, low) - low }
}

// A row matches if its key is in the range and it's after any mark, unless it comes after
// `last_wanted` in the list.
pub type Matcher {
  pub readonly finder: Finder,
  pub readonly range: Range,
  pub readonly course: Course,
  pub readonly last_wanted: Entry?,
  window: Window,
}
  claim @window.frames(@range)

pub fn Matcher.new(columns: [Column], query: Query, last_wanted: Entry?) -> Matcher {
  claim result.finder == Finder(columns, query.column)
  claim result.range == query.range and result.last_wanted == last_wanted
  claim result.course == query.course()

  Matcher {
    finder: Finder(columns, query.column),
    range: query.range,
    course: query.course(),
    last_wanted,
    window: window_of(query.range),
  }
}

// One of a page's rows, which is the bytes `start..end` of its contents.
pub data Located { slot: u32, start: u32, end: u32 }

pub inline fn Located.row_in(self, contents: [u8]) -> [u8] {
  from contents

  contents[Int(@start)..Int(@end)]
}

pub inline fn Located.place_on(self, page: Size) -> Place { Place { page, slot: Int(@slot) } }

// Where the row in this slot is. Each row follows the one before it, after its own length.
pub spec fn span_of(contents: [u8], slot: Int) -> buffers.Span? {
  decreases slot

  if slot < 0 or contents.size > 1 << 48 { return none }
  if slot == 0 { return buffers.span_at(contents, 0) }
  buffers.span_at(contents, (try span_of(contents, slot - 1)).end)
}

pub spec fn Matcher.key_of(self, contents: [u8], slot: Int) -> [u8]? {
  span = try span_of(contents, slot)
  if contents.size > 1 << 48 { return none }
  @finder.cell_in(try contents.slice(span.start, span.end))
}

pub spec fn Matcher.wants(self, page: Size, contents: [u8], slot: Size) -> Bool {
  @key_of(contents, slot) is some(key)
    and @range.includes(key)
    and @course.includes(key, Place { page, slot })
    and not (@last_wanted is some(last)
      and last.precedes(key, Place { page, slot }, @course.direction))
}

// Each is a row of the page, and comes after the one before it.
pub spec fn are_rows_of(rows: [Located], contents: [u8]) -> Bool {
  (every row in rows {
    span_of(contents, row.slot) is some(span) and span.start == row.start and span.end == row.end
  })
    and every j in 0..rows.size {
      every i in 0..j { rows[i].slot < rows[j].slot }
    }
}

// Lists the rows whose keys may be in the range. Most only pass through this loop, so it's kept
// small.
fn Matcher.list_candidates(self, page: Size, contents: [u8], edit candidates: List<Located>) {
  claim if succeeds { are_rows_of(candidates, contents) }
  claim if succeeds {
    every slot: Size {
      if @key_of(contents, slot) is some(key) and @range.includes(key) {
        any row in candidates { row.slot == slot }
      }
    }
  }

  candidates.clear()
  (window, finder) = (@window, @finder)
  var at: Size = 0, slot: u32 = 0
  while at < contents.size {
    invariant span_of(contents, slot) == buffers.span_at(contents, at)
    invariant every row in candidates { row.slot < slot }
    invariant every earlier in 0..Int(slot) {
      if @key_of(contents, earlier) is some(key) and @range.includes(key) {
        any row in candidates { row.slot == earlier }
      }
    }

    span = buffers.span_at(contents, at) else fail storage.damaged_rows(page)
    key = finder.cell_in(contents[span.start..span.end]) else fail damaged_row(page)
    if keys.word_of(key) -% window.low <= window.width {
      candidates.push(Located { slot, start: u32(span.start), end: u32(span.end) })
    }

    (at, slot) = (span.end, slot + 1)
  }

  proof no_row_follows(contents, slot)
}

proof fn no_row_follows(contents: [u8], end: Size) {
  require span_of(contents, end) is none
  claim every slot: Size { slot < end or span_of(contents, slot) is none }
}

fn damaged_row(page: Size) -> Damaged { Damaged { what: "a row of page {page}" } }

// A key's first eight bytes settle whether it's between the range's ends, unless an end has them.
inline fn Matcher.confirms(self, key: [u8], place: Place) -> Bool {
  claim result
    == (@range.surrounds(key)
      and not (@last_wanted is some(last) and last.precedes(key, place, @course.direction)))

  (0 < keys.word_of(key) -% @window.low < @window.width or @range.spans(key))
    and not (@last_wanted is some(last) and last.is_before(key, place, @course.direction))
}

// Replaces `matches` with the page's rows that match.
pub fn Matcher.list_matches(self, page: Size, contents: [u8], edit matches: List<Located>) {
  // It lists every row that matches, once, and no other.
  claim if succeeds { are_rows_of(matches, contents) }
  claim if succeeds {
    every slot: Size {
      @wants(page, contents, slot) == any row in matches { row.slot == slot }
    }
  }

  @list_candidates(page, contents, edit matches)
  matches.retain(row => {
    @finder.cell_in(row.row_in(contents)) is some(key) and @confirms(key, row.place_on(page))
  })

  // This is a pass of its own, so that a scan with no values or mark doesn't pay for it on each
  // row.
  if @range.values is none and @course.after is none { return }
  matches.retain(row => {
    @finder.cell_in(row.row_in(contents)) is some(key)
      and not (@range.values is some(values) and not values.has(key))
      and @course.has(key, row.place_on(page))
  })
}

pub inline fn Matcher.key_in(self, matching_row: [u8]) -> [u8] {
  from matching_row

  @finder.cell_in(matching_row) else panic("a row that matches has a key")
}
