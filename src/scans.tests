import io
import random
import system { FakeDisk, FakeStdout }
import unix { FakeProcess }
import ./conditions { Condition, Operator }
import ./holding { Space }
import ./schema { Column, Range }
import ./storage { Layout, Table }

with Fs, Disk, FileInfo, FileControl = FakeDisk.new(), Stdout = FakeStdout.new()
with Process = FakeProcess.new()

const key_column = Column { name: "key", kind: :int }
const columns: List<Column> = [Column { name: "id", kind: :text }, key_column]

type Key = Int where -5 <= it <= 5
type Memory = Int where 0 <= it <= 2000

// A piece is two pages, so that even these tables are shared among the cores.
fn space_of(memory: Size) -> Space { Space { memory, spill_folder: "table", piece_bytes: 144 } }

// Makes a table with four rows on each page. A row's id is its position.
fn table_of(keys: [Int]) -> Table {
  storage.create("table", Layout { columns, indexed: [1], page_size: 72 })
  var insert = storage.begin_insert("table", space_of(1 << 20))
  for id, key in keys {
    insert.add(insert.layout().stored_row([id.zero_pad(5), "{key}"]))
  }

  insert.commit()
  storage.open("table")
}

fn query_of(from: Int?, to: Int?, is_sorted: Bool = false) -> Query {
  range = Range {
    from: from.map(key => key_column.cell_of("{key}")),
    to: to.map(key => key_column.cell_of("{key}")),
  }

  Query { column: 1, range, is_sorted }
}

fn scanned(method: Method, source: Table, query: Query, memory: Size) -> (List<Int>, Work) {
  start = Stdout.out.size
  work = run(method, source, query, space_of(memory), :csv)
  ids = Stdout.out[start..].lines().map(line => line.cut(',').0.to_int() else panic("it's an id"))
  (ids, work)
}

// The model: the ids of the rows that match, in index order.
fn expected_ids(keys: [Int], from: Int?, to: Int?) -> List<Int> {
  List
    .filled_by(keys.size, id => id)
    .filter(id => (from else keys[id]) <= keys[id] <= (to else keys[id]))
    .sorted_by(id => (keys[id], id))
}

// The model of the pace, as README.md and NOTES.md give it. `in_range` has the rows in the list's
// order, of which those in `failing` fail a condition. A limit is that of a sorted scan.
fn expected_strides(
  in_range: [Int],
  page_count: Size,
  limit: Size? = none,
  failing: [Int] = [],
) -> List<Stride> {
  var is_read = List.filled(page_count, false), length = 1, strides = List<Stride>()
  var had_match = Set<Int>()
  for turn, id in in_range {
    page = id / 4
    if is_read[page] { continue }
    failures = in_range[..turn].count(earlier => failing.has(earlier))
    if limit is some(rows) and turn - failures >= rows { break }
    ids = in_range.first_items(limit.map(rows => rows + 4 * failures) else in_range.size)
    var first = page, end = page + 1
    while end - first < length and is_read.get(end) == false { end += 1 }
    while end - first < length and is_read.get(first - 1) == false { first -= 1 }

    has_company = ids.any(other => other / 4 == page and other != id)
      or had_match.any(other => first - 8 <= other < end + 8)
    in_run = Set.of(ids.map(other => other / 4).filter(other => first <= other < end))
    had_match.add_all(in_run)
    matching_pages = in_run.size
    run = Run { first, end }
    strides.push(Stride { run, run_length: length, pages_read: end - first, matching_pages })
    is_read[first..end].fill(true)
    is_dense = 8 * (matching_pages - 1 + Int(has_company)) >= end - first
    length = if is_dense { (2 * (end - first)).clamp(length, 256) } else { max(length / 2, 1) }
  }

  strides
}

fn check_every_method(keys: [Int], from: Int?, to: Int?, memory: Size) {
  source = table_of(keys)
  expected = expected_ids(keys, from, to)
  for method in Method.all {
    expect scanned(method, source, query_of(from, to, is_sorted: true), memory).0 == expected
    expect scanned(method, source, query_of(from, to), memory).0.sorted() == expected.sorted()
  }

  descending = Query { ..query_of(from, to, is_sorted: true), direction: :descending }
  (ids, backward) = scanned(:smooth, source, descending, memory)
  expect ids == expected.reversed()
  expect backward.strides == expected_strides(ids, source.page_count())

  // The pace is told the truth about each run, so its bound on wasted pages holds for the scan.
  matching_pages = Set.of(expected.map(id => id / 4))
  work = scanned(:smooth, source, query_of(from, to), memory).1
  expect work.strides == expected_strides(expected, source.page_count())
  for stride in work.strides {
    pages_read = stride.run
    expect stride.matching_pages
      == matching_pages.count(page => pages_read.first <= page < pages_read.end)
  }

  expect work.table_reads.pages <= min(24 * matching_pages.size, source.page_count())
  expect work.table_reads.seeks <= matching_pages.size
}

test "every method returns each matching row once, in order if asked" (
  keys: List<Key>,
  from: Key?,
  to: Key?,
  memory: Memory,
) {
  check_every_method(keys.map(key => Int(key)), from, to, memory)
}

// Stretches of rows, each with its own share of keys from 0 to 9 among keys that are larger.
fn patchy_keys(seed: Int, stretches: Size) -> List<Int> {
  var rng = random.new(seed), keys = List<Int>()
  for _ in 0..stretches {
    spread = [10, 40, 400, 4000][rng.below(4)]
    for _ in 0..rng.below(200) { keys.push(rng.below(spread)) }
  }

  keys
}

test "the same goes for longer tables with dense and sparse stretches" {
  check_every_method(patchy_keys(each(0..8), 8), 0, 9, each(300, 1 << 20))
}

test "a limit gives the first rows" (keys: List<Key>, limit: u8, method: Method) {
  numbers = keys.map(key => Int(key))
  query = Query { ..query_of(0, none, is_sorted: true), limit: Int(limit) }
  (ids, work) = scanned(method, table_of(numbers), query, 500)
  expect ids == expected_ids(numbers, 0, none).first_items(limit)
  expect work.rows == ids.size
}

test "without an order, a limit gives that many of the matches" (
  keys: List<Key>,
  limit: u8,
  method: Method,
) {
  numbers = keys.map(key => Int(key))
  matching = expected_ids(numbers, 0, none)
  ids = scanned(method, table_of(numbers), Query { ..query_of(0, none), limit: limit % 16 }, 0).0
  expect ids.size == Set.of(ids).size == min(limit % 16, matching.size)
  expect ids.all(id => matching.has(id))
}

test "the smooth scan asks the disk for the pages of its runs, each once" {
  source = table_of(patchy_keys(each(0..3), 8))
  calls_before = Disk.read_at.calls.size
  work = scanned(:smooth, source, query_of(0, 9, is_sorted: each(false, true)), 1 << 20).1

  var asked = List<Int>(), in_runs = List<Int>()
  for call in Disk.read_at.calls[calls_before..] {
    :ok(size) = call.result else panic("the read succeeded")
    for at in 0..size / 72 { asked.push(call.args.at / 72 + at) }
  }

  for stride in work.strides {
    for page in stride.run.first..min(stride.run.end, source.catalog.full_pages) {
      in_runs.push(page)
    }
  }

  // A call doesn't say which file it was for, so what's left over has to be the index's pages.
  expect Set.of(in_runs).size == in_runs.size
  for page in in_runs {
    asked.remove(asked.find(page) else panic("page {page} wasn't read"))
  }

  expect asked.size == work.index_reads.pages
}

test "a scan that stops early doesn't count the page that's still filling" {
  source = table_of(List.filled(40, 0))
  (limit, pages_read) = each((1, 9), (36, 9), (37, 10))
  work = scanned(:table, source, Query { ..query_of(none, none), limit }, 0).1
  expect work.table_reads == pages.Meter { pages: pages_read, seeks: 1 }
}

test "the plain scans cost what they should" {
  // Each of the ten pages has the keys 0, 1, 2 and 3.
  source = table_of(List.filled_by(40, id => id % 4))
  by_table = scanned(:table, source, query_of(0, 2), 0).1
  expect by_table == Work { rows: 30, table_reads: pages.Meter { pages: 10, seeks: 1 } }
  by_index = scanned(:index, source, query_of(0, 2), 0).1
  expect by_index.table_reads == pages.Meter { pages: 30, seeks: 3 }
}

fn run_lengths(keys: [Int], from: Int?, to: Int?) -> List<Int> {
  work = scanned(:smooth, table_of(keys), query_of(from, to), 0).1
  work.strides.map(stride => Int(stride.run_length))
}

test "sparse matches are looked up a page at a time" {
  keys = List.filled_by(800, id => id % 80)
  expect run_lengths(keys, 0, 0) == [1; 10]
}

test "dense matches widen the runs, whichever way the index goes through the table" {
  direction = each(1, -1)
  expect run_lengths(List.filled_by(4 * 63, id => id * direction), none, none)
    == [1, 2, 4, 8, 16, 32]
}

test "one match on every page is dense too" {
  expect run_lengths(List.filled_by(4 * 32, id => id % 4), 0, 0) == [1, 1, 2, 4, 8, 16]
}

test "the runs narrow again when the matches thin out" {
  keys = List.filled_by(4 * 300, id => if id < 4 * 15 or id % (4 * 40) == 0 { 0 } else { 1 })
  expect run_lengths(keys, 0, 0) == [1, 2, 4, 8, 16, 8, 4, 2, 1, 1, 1]
}

test "the runs don't depend on sorting, on memory, or on the rows that don't match" {
  keys = patchy_keys(each(0..4), 6)
  source = table_of(keys)
  strides = scanned(:smooth, source, query_of(0, 9), 1 << 20).1.strides
  expect scanned(:smooth, source, query_of(0, 9, is_sorted: true), 300).1.strides == strides

  io.remove_tree("table")
  others_changed = table_of(keys.map(key => if key > 9 { -key } else { key }))
  expect scanned(:smooth, others_changed, query_of(0, 9), 0).1.strides == strides
}

fn with_ids(query: Query, operator: Operator, id: Int) -> Query {
  Query { ..query, conditions: [Condition(columns, 0, operator, id.zero_pad(5))] }
}

test "a row that fails a condition still counts for the run length, and isn't held" {
  source = table_of(patchy_keys(each(0..4), 6))
  query = query_of(0, 9, is_sorted: each(false, true))
  strides = scanned(:smooth, source, query, 0).1.strides
  expect scanned(:smooth, source, with_ids(query, :greater, 200), 0).1.strides == strides

  (ids, work) = scanned(:smooth, source, with_ids(query, :less, 0), 0)
  expect ids == [] and work.strides == strides and work.spill_traffic.pages == 0
}

test "a condition that every row passes changes no run" {
  source = table_of(patchy_keys(each(0..3), 6))
  for (is_sorted, direction) in [
    (false, Direction.ascending),
    (true, Direction.ascending),
    (true, Direction.descending),
  ] {
    for limit in [1, 2, 20, 150] {
      query = Query { ..query_of(0, 99, is_sorted), direction, limit }
      (ids, work) = scanned(:smooth, source, query, 0)
      (same_ids, same_work) = scanned(:smooth, source, with_ids(query, :at_least, 0), 0)
      expect same_ids == ids and same_work.strides == work.strides
    }
  }
}

// The model doesn't know where in a run the scan ends, so this leaves out what the runs found.
fn choices_in(strides: [Stride]) -> List<(Run, Size)> {
  strides.map(stride => (stride.run, stride.run_length))
}

test "under a limit, each row that fails makes four more count" {
  keys = patchy_keys(each(0..6), 8)
  source = table_of(keys)
  for direction in Direction.all {
    var in_range = expected_ids(keys, 0, 999)
    if direction is :descending { in_range.reverse() }
    for (limit, passing_count) in [(1, 0), (1, 30), (5, 30), (5, 300), (20, 100), (20, 600)] {
      query = Query { ..query_of(0, 999, is_sorted: true), direction, limit }
      failing = in_range.filter(id => id >= passing_count)
      expected = expected_strides(in_range, source.page_count(), limit, failing)
      for memory in [0, 1 << 20] {
        (ids, work) = scanned(:smooth, source, with_ids(query, :less, passing_count), memory)
        expect ids == in_range.filter(id => id < passing_count).first_items(limit)
        expect choices_in(work.strides) == choices_in(expected)
      }
    }
  }
}

test "rows that aren't after the mark don't count for the run length" {
  keys = patchy_keys(each(0..4), 6)
  source = table_of(keys)
  direction = each(Direction.all)
  var ids = expected_ids(keys, 0, 9)
  if direction is :descending { ids.reverse() }
  query = Query { ..query_of(0, 9, is_sorted: true), direction }
  after = scanned(:index, source, Query { ..query, limit: ids.size / 2 }, 0).1.last_printed
  strides = scanned(:smooth, source, Query { ..query, after }, 0).1.strides
  expect strides == expected_strides(ids[ids.size / 2..], source.page_count())
}

test "only the rows of the chosen values count for the run length, and not those between them" {
  keys = patchy_keys(each(0..4), 6)
  source = table_of(keys)
  (direction, limit) = (each(Direction.all), each(none, some(Size(20))))
  var in_range = [1, 4, 8, 30].flat_map(key => expected_ids(keys, key, key))
  if direction is :descending { in_range.reverse() }
  range = Range.of_values([30, 4, -1, 8, 1, 4].map(key => key_column.cell_of("{key}")))
  query = Query { column: 1, range, is_sorted: true, direction, limit }
  (ids, work) = scanned(:smooth, source, query, 0)
  expect ids == in_range.first_items(limit else in_range.size)
  expect choices_in(work.strides)
    == choices_in(expected_strides(in_range, source.page_count(), limit))
}

test "the index scan reads as far as the last row that a limit allows, and each page in one go" {
  query = Query { ..with_ids(query_of(none, none), :at_least, 10), limit: 3 }
  (ids, work) = scanned(:index, table_of(List.filled(40, 0)), query, 0)
  expect ids == [10, 11, 12] and work.table_reads == pages.Meter { pages: 4, seeks: 1 }
}

test "the first screen of a long sorted list costs only its own pages" {
  // Every row matches, and the five least are far apart.
  keys = List.filled_by(800, id => id % 160)
  query = Query { ..query_of(none, none, is_sorted: true), limit: 5 }
  (ids, work) = scanned(:smooth, table_of(keys), query, 0)
  expect ids == [0, 160, 320, 480, 640]
  expect work.table_reads.pages == 5 and work.spill_traffic.pages == 0
}

// Makes a table whose index is of `keys`, and whose full pages are sound, but have `other_keys`.
fn mismatched_table(keys: [Int], other_keys: [Int]) -> Table {
  other = table_of(other_keys)
  io.remove_tree("table")
  stamp = table_of(keys).catalog.rows_stamp
  var blocks = List<u8>()
  other.read_pages(0, other.catalog.full_pages, 72, (page, contents) => {
    pages.put_block(edit blocks, page, contents, 72, stamp)
    true
  })

  io.save("table/rows.pace", blocks)
  storage.open("table")
}

test "a row that isn't what the index says is a failure, even if it was held" {
  // Each page has two matches, and the second is held until the index reaches it.
  keys = List.filled_by(40, id => if id % 4 < 2 { 10 * id } else { 1000 })
  var other_keys = copy keys
  other_keys[each(0, 1)] += each(1, 2000)
  source = mismatched_table(keys, other_keys)

  query = query_of(0, 999, is_sorted: true)
  expect scanned(each(:smooth, :index), source, query, 0) fails pages.Damaged {
    what: "the index of page 0",
  }
}

test "so it is with a condition, whether that row passes or fails, and whatever the limit" {
  // The index goes through the pages in order. The row that's changed is the list's second.
  keys = List.filled_by(44, id => if id % 4 < 2 and id < 40 { 10 * id } else { 1000 })
  (direction, id, page, before) =
    each((Direction.ascending, 1, 0, 0), (Direction.descending, 36, 9, 37))
  var other_keys = copy keys
  other_keys[id] += each(-1, 1, 100, 2000)
  source = mismatched_table(keys, other_keys)

  plain = Query { ..query_of(0, 999, is_sorted: true), direction, limit: each(none, some(Size(2))) }
  query = each(with_ids(plain, :less, 99), with_ids(plain, :unequal, id), with_ids(plain, :less, 0))
  expect scanned(:smooth, source, query, each(0, 1 << 20)) fails pages.Damaged {
    what: "the index of page {page}",
  }

  expect "{before.zero_pad(5)},{10 * before}\n".starts_with(Stdout.out)
}

fn is_refused(source: Table, query: Query) -> Bool {
  _ = scanned(:smooth, source, query, 0) catch pages.Damaged(_) { return true }
  false
}

test "a condition hides no damage that the scan would notice without it" (
  keys: List<Key>,
  changes: List<(u8, Key)>,
  direction: Direction,
  operator: Operator,
  id: u8,
) {
  numbers = keys.map(key => Int(key)) + List.filled(12, 5)
  var other_keys = copy numbers
  for (at, key) in changes.first_items(2) { other_keys[at % numbers.size] = key }
  source = mismatched_table(numbers, other_keys)
  plain = Query { ..query_of(-3, 3, is_sorted: true), direction }
  expect is_refused(source, with_ids(plain, operator, id % numbers.size))
    == is_refused(source, plain)
}

test "a held row that the index doesn't bear out isn't printed" {
  // The first page has three matches, and the last has one, which comes after those.
  keys = List.filled_by(40, id => if id < 3 or id == 36 { 10 * id } else { 1000 })
  var other_keys = copy keys
  (id, key) = each((1, 11), (2, 19), (1, 25), (3, 15), (3, 20))
  other_keys[id] = key
  source = mismatched_table(keys, other_keys)
  plain = query_of(0, 999, is_sorted: true)
  query = each(plain, with_ids(plain, :less, 99))
  expect scanned(:smooth, source, query, each(0, 1 << 20)) fails pages.Damaged { .. }
  expect "00000,0\n00001,10\n00002,20\n".starts_with(Stdout.out)
}

test "nor is one that's left over when the index ends, or when every page has been read" {
  // Only two rows are in the index's range, but a third on the first page matches.
  last = each(4, 36)
  keys = List.filled_by(last + 4, id => if id == 0 or id == last { 10 * id } else { 1000 })
  var other_keys = copy keys
  other_keys[1] = 5
  source = mismatched_table(keys, other_keys)
  query = query_of(0, 999, is_sorted: true)
  expect scanned(:smooth, source, query, each(0, 1 << 20)) fails pages.Damaged { .. }
  expect Stdout.out == "00000,0\n{last.zero_pad(5)},{10 * last}\n".bytes
}
