// Compares the scans' whole output with a plain model's, on tables that have grown by several
// inserts, and with keys that their first eight bytes don't tell apart. Each scan's reads of the
// disk are watched too.
import clock { FakeRandom }
import random { Rng }
import system { FakeDisk, FakeStdout, OpenFile }
import unix { FakeProcess }
import ./conditions { Condition, Operator }
import ./entries { Direction, Entry }
import ./holding { Space }
import ./pages
import ./report
import ./scans { Method, Query, Work }
import ./schema { Column, Range }
import ./storage { Layout, Table }

with Fs, Disk, FileInfo, FileControl = FakeDisk.new(), Stdout = FakeStdout.new()
with Process = FakeProcess.new()

// Generated numbers would often give the rows and a tree the same stamp, and fool the watcher.
with Random = FakeRandom.new()

const page_size = 160

const columns: List<Column> = [
  Column { name: "id", kind: :int },
  Column { name: "name", kind: :text },
  Column { name: "number", kind: :int },
]

data Row { id: Int, name: Text, number: Int }
type Names = short | eight_alike | sixteen_alike | zero_ends | cities | same

fn name_of(names: Names, edit rng: Rng) -> Text {
  ending = List.filled_by(rng.below(4), _ => ["\u{0}", "a", "é"][rng.below(3)]).join("")
  match names {
    :short => ending
    :eight_alike => "holidays"[..7 + rng.below(2)] + ending
    :sixteen_alike => "holidays-in-1999"[..14 + rng.below(3)] + ending
    :zero_ends => "a" + "\u{0}".repeat(rng.below(18))
    :cities => "city-{rng.below(1200).zero_pad(4)}"
    :same => "the same name"
  }
}

// These are next to the least and greatest integers, and to those where a byte carries.
fn number_of(edit rng: Rng) -> Int {
  middle = [Int.min_value() + 2, -256, 0, 256, 1 << 32, Int.max_value() - 2][rng.below(6)]
  middle - 2 + rng.below(5)
}

// Makes the table by inserts of these sizes, and returns its rows.
fn grow_table(sizes: [Int], names: [Names], edit rng: Rng) -> List<Row> {
  storage.create("table", Layout { columns, indexed: [1, 2], page_size })
  var rows = List<Row>()
  add_rows(edit rows, sizes, names, edit rng)
  rows
}

fn add_rows(edit rows: List<Row>, sizes: [Int], names: [Names], edit rng: Rng) {
  space = Space { memory: [0, 1 << 20][rng.below(2)], spill_folder: "table", piece_bytes: 320 }
  for size in sizes {
    var insert = storage.begin_insert("table", space)
    for _ in 0..size {
      name = name_of(names[rng.below(names.size)], edit rng)
      row = Row { id: rows.size, name, number: number_of(edit rng) }
      insert.add(insert.layout().stored_row(["{row.id}", row.name, "{row.number}"]))
      rows.push(row)
    }

    insert.commit()
  }
}

// Compares one of a row's cells with the same one of `other`.
data Test { column: Size, operator: Operator, other: Row }

fn Test.passes(self, row: Row) -> Bool {
  (is_less, is_equal) = match @column {
    0 => (row.id < @other.id, row.id == @other.id)
    1 => (row.name < @other.name, row.name == @other.name)
    else => (row.number < @other.number, row.number == @other.number)
  }

  symbol = @operator.symbol
  if symbol == "!=" { return not is_equal }
  symbol.contains(if is_less { "<" } else if is_equal { "=" } else { ">" })
}

fn Test.condition(self) -> Condition {
  Condition(columns, @column, @operator, ["{@other.id}", @other.name, "{@other.number}"][@column])
}

fn any_tests(rows: [Row], edit rng: Rng) -> List<Test> {
  List.filled_by(if rows.is_empty() { 0 } else { 1 + rng.below(2) }, _ => Test {
    column: rng.below(3),
    operator: Operator.all[rng.below(6)],
    other: rows[rng.below(rows.size)],
  })
}

// The rows from one to another, by name or by number, that pass the tests. If any rows are
// `chosen`, it's those that are equal to one of them instead.
data Search {
  is_by_name: Bool,
  from: Row?,
  to: Row?,
  chosen: List<Row> = [],
  tests: List<Test> = [],
}

fn Search.is_less(self, a: Row, b: Row) -> Bool {
  if @is_by_name { a.name < b.name } else { a.number < b.number }
}

fn Search.is_in_range(self, row: Row) -> Bool {
  if @chosen.is_empty() {
    return not @is_less(row, @from else row) and not @is_less(@to else row, row)
  }

  @chosen.any(one => if @is_by_name { one.name == row.name } else { one.number == row.number })
}

// The model: the lines of the rows that match, by key and then as they were inserted.
fn Search.expected(self, rows: [Row]) -> List<Text> {
  var matching = rows.filter(row => {
    @is_in_range(row) and @tests.all(each_test => each_test.passes(row))
  })

  matching.sort_with((a, b) => @is_less(a, b))
  matching.map(row => "{row.id},{row.name},{row.number}")
}

fn Search.cell_of(self, row: Row) -> List<u8> {
  if @is_by_name { columns[1].cell_of(row.name) } else { columns[2].cell_of("{row.number}") }
}

fn Search.query(self, is_sorted: Bool, limit: Size?) -> Query {
  range = if @chosen.is_empty() {
    Range { from: @from.map(row => @cell_of(row)), to: @to.map(row => @cell_of(row)) }
  } else {
    Range.of_values(@chosen.map(row => @cell_of(row)))
  }

  conditions = @tests.map(each_test => each_test.condition())
  Query { column: if @is_by_name { 1 } else { 2 }, range, is_sorted, limit, conditions }
}

fn any_end(names: [Names], edit rng: Rng) -> Row? {
  if rng.below(4) == 0 { return none }
  Row { id: 0, name: name_of(names[rng.below(names.size)], edit rng), number: number_of(edit rng) }
}

// Some of these are in the table, and others needn't be.
fn any_chosen(rows: [Row], names: [Names], edit rng: Rng) -> List<Row> {
  List
    .filled_by(2 + rng.below(8), _ => rng.below(2 * rows.size + 1))
    .filter_map(at => { rows.get(at) else any_end(names, edit rng) })
}

port PagesRead {
  note(page: Int)
}

// Notes each page of rows that the disk is asked for, which it can tell by the table's stamp.
type PageWatcher { stamp: pages.Stamp }

PageWatcher is Disk {
  forward open, open_like, open_to_change, open_above, save_target, draft, draft_in_turn, draft_like
  forward create_to_replace, publish, copy_range, read_at_yielding, write_at, sync, sync_yielding
  forward resize, reserve, truncate_and_reopen, size, stat_file, lock, is_locked, sync_parent
  forward unlink, keep_open, free_space, close, real_path

  fn read_at(self, file: OpenFile, at: Int, edit into: [u8]) -> Disk.read_at {
    answer = Disk.read_at(file, at, edit into)
    for offset, block in into.chunks(page_size) {
      page = at / page_size + offset
      if pages.unseal(page, block, @stamp) is not none { PagesRead.note(page) }
    }

    answer
  }
}

// Adds up the column "pages read" of what `compare --runs` would print.
fn pages_shown_in_runs(work: Work) -> Int {
  report.strides(work.strides).lines()[1..].sum(line => {
    line.words().get(2)?.to_int() else panic("the third column is a number")
  })
}

fn check_reads(method: Method, source: Table, work: Work, pages_read: [Int]) {
  if method is :index { return }
  expect Set.of(pages_read).size == pages_read.size

  // The page that's still filling is counted too, but isn't in the file.
  unfilled_pages = source.page_count() - source.catalog.full_pages
  expect pages_read.size <= work.table_reads.pages <= pages_read.size + unfilled_pages
  if method is :smooth {
    expect pages_shown_in_runs(work) == work.table_reads.pages
    expect pages_read.all(
      page => work.strides.any(stride => stride.run.first <= page < stride.run.end)
    )
  }
}

fn scanned(method: Method, source: Table, query: Query, space: Space) -> (List<Text>, Work) {
  (start, reads_before) = (Stdout.out.size, PagesRead.note.calls.size)
  watcher = PageWatcher { stamp: source.catalog.rows_stamp }
  work = with Disk = watcher { scans.run(method, source, query, space, :csv) }
  check_reads(
    method,
    source,
    work,
    PagesRead.note.calls[reads_before..].map(call => call.args.page),
  )
  lines = Stdout.out[start..].lines().map(line => line.utf8_lossy())
  expect work.rows == lines.size
  (lines, work)
}

fn printed(method: Method, source: Table, query: Query, space: Space) -> List<Text> {
  scanned(method, source, query, space).0
}

fn any_space(edit rng: Rng) -> Space {
  Space {
    memory: [0, 700, 1 << 20][rng.below(3)],
    spill_folder: "table",
    piece_bytes: [32, 320, 4096][rng.below(3)],
  }
}

fn check_search(source: Table, rows: [Row], search: Search, edit rng: Rng) {
  expected = search.expected(rows)
  limit = rng.below(expected.size + 2)
  space = any_space(edit rng)
  for method in Method.all {
    expect printed(method, source, search.query(true, none), space) == expected
    expect printed(method, source, search.query(true, limit), space) == expected.first_items(limit)
    expect printed(method, source, search.query(false, none), space).sorted() == expected.sorted()

    descending = Query { ..search.query(true, none), direction: :descending }
    expect printed(method, source, descending, space) == expected.reversed()
    expect printed(method, source, Query { ..descending, limit }, space)
      == expected.reversed().first_items(limit)

    some_lines = printed(method, source, search.query(false, limit), space)
    expect some_lines.size == Set.of(some_lines).size == min(limit, expected.size)
    expect Set.of(expected).has_all(Set.of(some_lines))
  }
}

fn check_searches(rows: [Row], names: [Names], edit rng: Rng) {
  source = storage.open("table")
  for turn, is_by_name in [true, true, true, false, true, false] {
    search = Search {
      is_by_name,
      from: any_end(names, edit rng),
      to: any_end(names, edit rng),
      tests: if turn < 4 { [] } else { any_tests(rows, edit rng) },
    }

    check_search(source, rows, search, edit rng)
  }
}

fn check_chosen_values(rows: [Row], names: [Names], edit rng: Rng) {
  source = storage.open("table")
  for is_by_name in [true, false] {
    chosen = any_chosen(rows, names, edit rng)
    tests: List<Test> = if rng.below(2) == 0 { [] } else { any_tests(rows, edit rng) }
    check_search(source, rows, Search { is_by_name, from: none, to: none, chosen, tests }, edit rng)
  }
}

type Inserts = List<u8> where it.size <= 4

test "every method prints what the model does" (inserts: Inserts, a: Names, b: Names, seed: Int) {
  var rng = random.new(seed)
  rows = grow_table(inserts.map(size => Int(size)), [a, b], edit rng)
  check_searches(rows, [a, b], edit rng)
}

test "so it does for chosen values" (inserts: Inserts, a: Names, b: Names, seed: Int) {
  var rng = random.new(seed)
  rows = grow_table(inserts.map(size => Int(size)), [a, b], edit rng)
  check_chosen_values(rows, [a, b], edit rng)
}

test "so it does when both of an index's trees have the same kind of keys" {
  names = each(Names.all)
  var rng = random.new(Int(names))
  rows = grow_table([300, 40, 1, 30], [names], edit rng)
  source = storage.open("table")
  catalog = source.catalog
  expect catalog.base?.row_count == 300 and catalog.trees.all(tree => tree.levels > 1)
  check_searches(rows, [names], edit rng)
  check_chosen_values(rows, [names], edit rng)
}

// The model of a screen: the matching lines that come after the marked one, among all of the rows.
fn Search.expected_after(self, rows: [Row], direction: Direction, marked: Text?) -> List<Text> {
  var all = Search { is_by_name: @is_by_name, from: none, to: none }.expected(rows)
  if direction is :descending { all.reverse() }
  start = marked.map(line => 1 + (all.find(line) else panic("the marked row is there"))) else 0
  matching = Set.of(@expected(rows))
  all[start..].filter(line => matching.has(line))
}

// Pages to the end of a list, with any method, limit and memory, and with inserts in between.
// `next_search` gives each screen's search. Returns all of the lines.
fn page_through(
  edit rows: List<Row>,
  names: [Names],
  direction: Direction,
  edit rng: Rng,
  next_search: fn() -> Search,
) -> List<Text> {
  var shown = List<Text>(), after: Entry? = none
  loop {
    search = next_search()
    limit = if rng.below(20) == 0 { none } else { some(Size(1 + rng.below(30))) }
    query = Query { ..search.query(true, limit), direction, after }
    method = Method.all[rng.below(3)]
    (lines, work) = scanned(method, storage.open("table"), query, any_space(edit rng))
    expected = search.expected_after(rows, direction, shown.last())
    expect lines == expected.first_items(limit else expected.size)
    expect (work.last_printed is none) == lines.is_empty()
    if lines.is_empty() { return shown }

    shown.extend(lines)
    after = work.last_printed
    if rng.below(3) == 0 { add_rows(edit rows, [rng.below(20)], names, edit rng) }
  }
}

fn any_search(is_by_name: Bool, rows: [Row], names: [Names], edit rng: Rng) -> Search {
  Search {
    is_by_name,
    from: if rng.below(2) == 0 { none } else { any_end(names, edit rng) },
    to: if rng.below(2) == 0 { none } else { any_end(names, edit rng) },
    chosen: if rng.below(3) == 0 { any_chosen(rows, names, edit rng) } else { [] },
    tests: if rng.below(2) == 0 { [] } else { any_tests(rows, edit rng) },
  }
}

test "paging gives each row that was there once, in order, whatever is inserted" (
  inserts: Inserts,
  names: Names,
  is_by_name: Bool,
  direction: Direction,
  seed: Int,
) {
  var rng = random.new(seed)
  var rows = grow_table(inserts.map(size => Int(size)), [names], edit rng)
  search = any_search(is_by_name, rows, [names], edit rng)
  var at_first = search.expected(rows)
  if direction is :descending { at_first.reverse() }

  shown = page_through(edit rows, [names], direction, edit rng, () => copy search)
  was_there = Set.of(at_first)
  expect shown.filter(line => was_there.has(line)) == at_first
  expect Set.of(shown).size == shown.size
}

test "the range, the values and the conditions may change between screens" {
  (names, direction, is_by_name) = (each(Names.all), each(Direction.all), each(true, false))
  var rng = random.new(Int(names)), search_rng = random.new(Int(names) + 100)
  var rows = grow_table([300, 40], [names], edit rng)
  first_rows = copy rows
  _ = page_through(edit rows, [names], direction, edit rng, () => {
    any_search(is_by_name, first_rows, [names], edit search_rng)
  })
}
