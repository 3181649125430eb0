// The smooth scan's memory of the table: two bits for each page.
import bitset { BitSet }

// The neighboring pages `first..end`.
pub data Run { first: Size, end: Size }

pub type PageMap {
  pub readonly page_count: Size,
  pub readonly read_count: Size = 0,
  read_pages: BitSet = BitSet.new(),
  matching_pages: BitSet = BitSet.new(),
}

pub fn PageMap.new(page_count: Size) -> PageMap { PageMap { page_count } }
pub fn PageMap.was_read(self, page: Int) -> Bool { @read_pages.has(page) }
pub fn PageMap.is_all_read(self) -> Bool { @read_count == @page_count }

// Chooses up to `length` unread pages around `page`, and marks them as read. The run goes forward
// as far as it can, and then backward, which suits an index that runs against the table's order.
pub fn PageMap.take_run(edit self, page: Size, length: Size) -> Run {
  require page < @page_count, not @was_read(page), length >= 1
  claim result.first <= page < result.end <= @page_count
  claim result.end - result.first <= length
  claim every other in result.first..result.end { not (old self).was_read(other) }
  claim every other: Int {
    @was_read(other) == ((old self).was_read(other) or result.first <= other < result.end)
  }

  var first = page, end: Size = page + 1
  while end - first < length and end < @page_count and not @was_read(end) { end += 1 }
  while end - first < length and first > 0 and not @was_read(first - 1) { first -= 1 }
  for other in first..end { @read_pages.add(other) }
  @read_count += end - first
  Run { first, end }
}

// Returns true the first time that it's told of this page.
pub fn PageMap.note_match(edit self, page: Size) -> Bool { @matching_pages.add(page) }

// Whether a match has been seen outside the run, at most `distance` pages from one of its ends.
pub fn PageMap.has_match_near(self, run: Run, distance: Size) -> Bool {
  for step in 0..distance {
    if @matching_pages.has(run.first - 1 - step) or @matching_pages.has(run.end + step) {
      return true
    }
  }

  false
}

test "a run goes forward, and then backward, and stops at what's been read" {
  var map = PageMap(20)
  expect map.take_run(10, 3) == Run { first: 10, end: 13 }
  expect map.take_run(8, 4) == Run { first: 6, end: 10 }
  expect map.take_run(18, 100) == Run { first: 13, end: 20 }
  expect not map.is_all_read()
  expect map.take_run(2, 100) == Run { first: 0, end: 6 }
  expect map.is_all_read()
}

test "a match is near a run if it's just outside either end" {
  var map = PageMap(30)
  page = each(0..30)
  expect map.note_match(page) and not map.note_match(page)
  expect map.has_match_near(Run { first: 10, end: 15 }, 2) == (page is 8 | 9 | 15 | 16)
}
