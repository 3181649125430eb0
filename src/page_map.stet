// The smooth scan's memory of the table: two bits for each page.
import bitset { BitSet }

// The neighboring pages `first..end`.
pub data Run { first: Size, end: Size }

pub type PageMap {
  pub readonly page_count: Size,
  pub readonly read_count: Size = 0,
  read_pages: BitSet = BitSet.new(),
  matching_pages: BitSet = BitSet.new(),
}
  claim @read_count == count_below(@read_pages, @page_count)

spec fn count_below(set: BitSet, end: Int) -> Int {
  range_list(0, end).count(page => set.has(page))
}

pub fn PageMap.new(page_count: Size) -> PageMap {
  claim result.page_count == page_count
  claim every page: Int { not result.was_read(page) and not result.had_match(page) }

  PageMap { page_count }
}

pub fn PageMap.was_read(self, page: Int) -> Bool { @read_pages.has(page) }

pub spec fn PageMap.has_read(self, first: Int, end: Int) -> Bool {
  has_all(@read_pages, first, end)
}

spec fn has_all(set: BitSet, first: Int, end: Int) -> Bool {
  opaque

  every page in first..end { set.has(page) }
}

pub spec fn PageMap.had_match(self, page: Int) -> Bool { @matching_pages.has(page) }

pub fn PageMap.is_all_read(self) -> Bool {
  claim result == every page in 0..@page_count { @was_read(page) }

  @read_count == @page_count
}

// Chooses up to `length` unread pages around `page`, and marks them as read. The run goes forward
// as far as it can, and then backward, which suits an index that runs against the table's order.
pub fn PageMap.take_run(edit self, page: Size, length: Size) -> Run {
  require page < @page_count, not @was_read(page), length >= 1
  claim result.first <= page < result.end <= @page_count
  claim result.end - result.first <= length

  // It's only shorter if it can't grow at either end.
  claim result.end - result.first == length
    or ((result.first == 0 or (old self).was_read(result.first - 1))
      and (result.end == @page_count or (old self).was_read(result.end)))
  claim every other in result.first..result.end { not (old self).was_read(other) }
  claim every other: Int {
    @was_read(other) == ((old self).was_read(other) or result.first <= other < result.end)
  }

  claim every other: Int { @had_match(other) == (old self).had_match(other) }
  claim @has_read(result.first, result.end)
  claim every first: Size {
    every end: Size {
      if first < end and (old self).has_read(first, end) {
        @has_read(first, end) and (end <= result.first or result.end <= first)
      }
    }
  }

  var first = page, end: Size = page + 1
  while end - first < length and end < @page_count and not @was_read(end) { end += 1 }
  while end - first < length and first > 0 and not @was_read(first - 1) { first -= 1 }
  for other in first..end { @read_pages.add(other) }
  proof adding_a_run(old @read_pages, @read_pages, first, end, @page_count)
  @read_count += end - first
  Run { first, end }
}

proof fn adding_a_run(before: BitSet, after: BitSet, first: Size, end: Size, bound: Size) {
  require first <= end
  require every page in first..end { not before.has(page) }
  require every page: Int { after.has(page) == (before.has(page) or first <= page < end) }
  claim count_below(after, bound) == count_below(before, bound) + max(min(bound, end) - first, 0)

  if bound > 0 { adding_a_run(before, after, first, end, bound - 1) }
}

// Returns true the first time that it's told of this page.
pub fn PageMap.note_match(edit self, page: Size) -> Bool {
  claim every other: Int {
    @had_match(other) == (other == page or (old self).had_match(other))
  }

  @matching_pages.add(page)
}

// Whether a match has been seen outside the run, at most `distance` pages from one of its ends.
pub fn PageMap.has_match_near(self, run: Run, distance: Size) -> Bool {
  claim result == any step in 0..distance {
    @had_match(run.first - 1 - step) or @had_match(run.end + step)
  }

  for step in 0..distance {
    if @matching_pages.has(run.first - 1 - step) or @matching_pages.has(run.end + step) {
      return true
    }
  }

  false
}

test "a run goes forward, and then backward, and stops at what's been read" {
  var map = PageMap(20)
  expect map.take_run(10, 3) == Run { first: 10, end: 13 }
  expect map.take_run(8, 4) == Run { first: 6, end: 10 }
  expect map.take_run(18, 100) == Run { first: 13, end: 20 }
  expect not map.is_all_read()
  expect map.take_run(2, 100) == Run { first: 0, end: 6 }
  expect map.is_all_read()
}

test "a match is near a run if it's just outside either end" {
  var map = PageMap(30)
  page = each(0..30)
  expect map.note_match(page) and not map.note_match(page)
  expect map.has_match_near(Run { first: 10, end: 15 }, 2) == (page is 8 | 9 | 15 | 16)
}
