// How many pages the smooth scan reads at a time. All that it's told is where matches were seen.

// A run this long has already made its one seek cheap.
pub const longest_run = 256

// Matches are dense when about one page in this many has one. That's close to where reading on
// becomes cheaper than seeking.
pub const dense_spacing = 8

pub type RunLength = Int where 1 <= it <= longest_run

// What one run of pages turned out to hold.
pub data Sighting {
  pages: RunLength,
  matching_pages: RunLength,  // with the one that the index pointed to
  has_company: Bool,  // That page had a second match, or one has been seen just outside the run.
} where matching_pages <= pages

// The index only ever points to a match, so that one says nothing about how dense they are.
pub fn Sighting.is_dense(self) -> Bool {
  claim if @matching_pages == 1 and not @has_company { not result }
  claim if @pages > 1 and @matching_pages == @pages { result }

  // It takes one more page with a match for every eight pages, or part of eight.
  claim result == (@matching_pages + Int(@has_company) > (@pages + 7) / 8)

  (@matching_pages - 1 + Int(@has_company)) * dense_spacing >= @pages
}

// The run length that follows a run, which depends on nothing else.
pub spec fn length_after(length: Int, sighting: Sighting) -> Int {
  if not sighting.is_dense() { return max(length / 2, 1) }
  min(max(length, 2 * sighting.pages), 256)
}

// Seeing more matches never slows the scan down.
pub proof fn more_matches_never_shorten(length: RunLength, fewer: Sighting, more: Sighting) {
  require fewer.pages == more.pages, fewer.matching_pages <= more.matching_pages
  require more.has_company or not fewer.has_company
  claim length_after(length, fewer) <= length_after(length, more)
}

pub spec data Totals { pages: Int, matching_pages: Int }

pub type Pace {
  pub readonly run_length: RunLength = 1,
  pub readonly seen: ProofOnly<Totals> = proof_only(Totals { pages: 0, matching_pages: 0 }),
}
  // However the matches lie, at most 24 pages are read for each page that has one. A long run may
  // yet be wasted, as may the shorter ones after it, so those have been paid for too.
  claim @seen.pages + 2 * (@run_length - 1) <= 24 * @seen.matching_pages

pub fn Pace.new() -> Pace {
  claim result.run_length == 1
  claim result.seen.pages == 0 and result.seen.matching_pages == 0

  Pace {}
}

// Doubles the run length after a dense run, and halves it after a sparse one.
pub fn Pace.observe(edit self, sighting: Sighting) {
  require sighting.pages <= @run_length
  spec before = old @run_length
  claim @run_length == length_after(before, sighting)
  claim if sighting.is_dense() { before <= @run_length <= 2 * before }
  claim if sighting.is_dense() and sighting.pages == before { @run_length == min(2 * before, 256) }
  claim if not sighting.is_dense() { @run_length == max(before / 2, 1) }
  claim @seen.pages == old @seen.pages + sighting.pages
  claim @seen.matching_pages == old @seen.matching_pages + sighting.matching_pages

  // A run that was cut short by pages that had been read is only evidence for its own length.
  @run_length = if sighting.is_dense() {
    min(max(@run_length, 2 * sighting.pages), longest_run)
  } else {
    max(@run_length / 2, 1)
  }

  @seen = proof_only(
    Totals {
      pages: @seen.pages + sighting.pages,
      matching_pages: @seen.matching_pages + sighting.matching_pages,
    }
  )
}

test "the runs widen while matches are dense, and narrow again when they stop" {
  var pace = Pace.new(), lengths = List<Int>()
  for step in 0..19 {
    is_dense = 1 <= step <= 9
    pages = pace.run_length
    matching_pages = if is_dense { pages } else { 1 }
    pace.observe(Sighting { pages, matching_pages, has_company: is_dense })
    lengths.push(pace.run_length)
  }

  expect lengths == [1, 2, 4, 8, 16, 32, 64, 128, 256, 256, 128, 64, 32, 16, 8, 4, 2, 1, 1]
}

expect Sighting { pages: 64, matching_pages: 9, has_company: false }.is_dense()
expect not Sighting { pages: 64, matching_pages: 8, has_company: false }.is_dense()
