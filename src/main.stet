// The command line of `pace`.
import cli
import cores
import csv
import file_changes
import io
import system
import ./bookmark
import ./conditions { Condition }
import ./csv_input
import ./holding { Space }
import ./output { Lines }
import ./pages { PageSize }
import ./report
import ./saving
import ./scans { Method, Query }
import ./schema { Column, Range }
import ./statistics
import ./storage { Layout, Table }

const default_memory = 16 << 20

// Each takes memory, and more would only wait for the steps that have to go in order.
const most_cores = 8

// What an insert may take for an index's new entries, beyond which they spill.
const insert_memory = 4 << 20

// Keeps tables in files, and scans them at a pace that follows the matches. TABLE is a folder.
type Command =
  // make a table, with columns such as id:int and title:text
  | create(table: cli.File, columns: Columns, Create)
  | insert(table: cli.File, file: cli.File?)  // add the rows of a CSV file or of standard input
  // print the rows whose column is in a range, as CSV
  | scan(table: cli.File, column: Text, Search, Scan)
  // find those rows by each method, and print the costs
  | compare(table: cli.File, column: Text, Search, Compare)
  | analyze(table: cli.File)  // store statistics, whose guess compare then shows

type Columns = List<Text> where it.size > 0

data Create {
  index: List<Text>,           // keep an index on this column
  page_size: PageSize = 8192,  // the bytes in a page, which a row has to fit in
}

data Search {
  from: Text?,  // the least value that matches
  to: Text?,  // the greatest value that matches
  values: List<Text>,  // a value that matches, in place of --from and --to
  conditions: List<Text>,  // only match rows that pass this, as in album=7, with = != < <= > >=
  sorted: Bool,  // return the rows in the column's order
  descending: Bool,  // return them in the reverse of that order
  bookmark: cli.File?,  // go on after the row that this file marks, where scan then marks its last
  limit: Size?,  // stop after this many rows
  memory: Size = default_memory,  // the bytes for held rows, beyond which they spill to $TMPDIR
} where values.is_empty() or (from is none and to is none), "--value can't go with --from or --to"

fn Search.is_sorted(self) -> Bool { @sorted or @descending or @bookmark is not none }

data Scan {
  method: Method = :smooth,  // how to find the rows
}

data Compare {
  seek_cost: SeekCost = 10,  // what a page costs after a seek, where the next page along costs 1
  runs: Bool,                // also list the smooth scan's runs
}

type SeekCost = u32 where it >= 1

Command is cli.Cli
Create is cli.Cli { index as "--index COLUMN", page_size as "--page-size BYTES" }

Search is cli.Cli {
  from as "--from VALUE", to as "--to VALUE", values as "--value VALUE"
  conditions as "--where CONDITION"
  limit as "--limit ROWS", memory as "--memory BYTES", bookmark as "--bookmark FILE"
}

Scan is cli.Cli { method as "--method" }
Compare is cli.Cli { seek_cost as "--seek-cost N" }

// A command line that parses, but doesn't make sense.
type Mistake = bad_column(Text) | repeated_column(Text) | unknown_column(Text) | no_operator(Text)

Mistake is Shown {
  fn text(self) -> LogLine {
    match self {
      :bad_column(description) => "expected NAME:int or NAME:text, and found {description}"
      :repeated_column(name) => "the column {name} is named twice"
      :unknown_column(name) => "the table has no column {name}"
      :no_operator(condition) => "expected one of = != < <= > >= after the column in {condition}"
    }
  }
}

fn position_of(name: Str, columns: [Column]) -> Size {
  columns.find_where(column => column.name == name) else fail Mistake.unknown_column(name)
}

fn create(folder: Path, descriptions: [Text], options: Create) {
  var columns = List<Column>()
  for description in descriptions {
    column = Column.parse(description) else fail Mistake.bad_column(description)
    if columns.any(other => other.name == column.name) { fail Mistake.repeated_column(column.name) }
    columns.push(column)
  }

  var indexed = List<Size>()
  for name in options.index { indexed.push_unique(position_of(name, columns)) }
  storage.create(folder, Layout { columns, indexed, page_size: options.page_size })
}

// A change was saved, and only the line that says so was lost.
data Unreported { change: Text, cause: io.Error }

Unreported is Shown {
  fn text(self) -> LogLine {
    "{system.unquoted_line(@change)}, but couldn't say so: {@cause}"
  }
}

fn report_saved(change: Str) {
  io.write_stdout("{change}\n") catch cause { fail Unreported { change, cause } }
}

fn insert(folder: Path, file: Path?) {
  // It doesn't report rows that a crash could still lose.
  claim before report_saved(_) { storage.Insert.commit returned _ }
  claim never uses Stdout except [report_saved]
  claim if succeeds { storage.Insert.commit returned _ }

  input = io.reader_or_stdin(file)
  space = Space.for_sorting(insert_memory, io.temp_folder())
  pending = csv_input.add_rows(input, storage.begin_insert(folder, space), space.piece_bytes)
  count = pending.row_count
  pending.commit()
  report_saved("inserted {count.with_noun("row", "rows")}")
}

fn condition_of(text: Str, columns: [Column]) -> Condition {
  (name, operator, value) = conditions.parts_of(text) else fail Mistake.no_operator(text)
  Condition(columns, position_of(name, columns), operator, value)
}

fn range_of(column: Column, search: Search) -> Range {
  if not search.values.is_empty() {
    return Range.of_values(search.values.map(text => column.cell_of(text)))
  }

  Range {
    from: search.from.map(text => column.cell_of(text)),
    to: search.to.map(text => column.cell_of(text)),
  }
}

fn query_of(source: Table, name: Str, search: Search) -> Query {
  column = position_of(name, source.columns())
  var query = Query {
    column,
    range: range_of(source.columns()[column], search),
    is_sorted: search.is_sorted(),
    limit: search.limit,
    direction: if search.descending { :descending } else { :ascending },
    conditions: search.conditions.map(text => condition_of(text, source.columns())),
  }

  if search.bookmark is some(file) { query.after = bookmark.load(file.path(), source, query) }
  query
}

// Also keeps a sort with very little memory on one core. Its pieces are too small to gain from
// more, and each core has a heap of its own.
fn make_space(search: Search) -> Space {
  if not search.is_sorted() {
    return Space { memory: search.memory, spill_folder: io.temp_folder() }
  }

  space = Space.for_sorting(search.memory, io.temp_folder())
  if space.piece_bytes < 128 << 10 { cores.at_most(1) }
  space
}

fn csv_line(cells: [Text]) -> Text {
  var line = ""
  csv.add_exact_row(edit line, cells, ',', :lf)
  line
}

fn scan(folder: Path, column: Str, search: Search, method: Method) {
  claim statistics.load never called

  // The bookmark only moves once all of the output is written, and to the last row that was.
  claim before bookmark.save(_, _, _, marked) {
    io.with_stdout returned _ and any scans.run returned work { work.last_printed == marked }
  }

  claim if fails { bookmark.save never returned _ }

  source = storage.open(folder)
  query = query_of(source, column, search)

  // A missing index is refused before the header is printed.
  if method is not :table { _ = source.index_of(query.column) }
  var work = scans.Work {}
  io.with_stdout(print => {
    print(csv_line(source.columns().map(each_column => each_column.name)))
    work = scans.run(method, source, query, make_space(search), :csv)
  })

  if search.bookmark is some(file) and work.last_printed is some(last) {
    bookmark.save(file.path(), source, query, last)
  }
}

// The scans share one open table, so they see the same rows even if an insert lands meanwhile.
fn compare(folder: Path, column: Str, search: Search, options: Compare) {
  claim io.save never called

  source = storage.open(folder)
  query = query_of(source, column, search)
  space = make_space(search)
  results = Method.all.map(method => (method, scans.run(method, source, query, space, :count)))

  var text = report.costs(results, Int(options.seek_cost))
  if statistics.load(folder) is some(stored) {
    text.add("\n{report.guess(stored, source, query, Int(options.seek_cost))}")
  }

  if options.runs {
    text.add("\n{report.strides(results.flat_map(((_, work)) => work.strides))}")
  }

  io.with_stdout(print => print(text))
}

fn analyze(folder: Path) {
  claim never uses files except [files.read, saving.save, file_changes.Writer.add]

  source = storage.open(folder)
  gathered = statistics.gather(source)
  gathered.save(source)
  report_saved("analyzed {gathered.row_count.with_noun("row", "rows")}")
}

fn run(command: Command) {
  // Output only leaves by calls that fail if it's lost. `scan` prints its lines inside one.
  claim never uses Stdout except [io.with_stdout, io.write_stdout, Lines.print]

  match command {
    :create(folder, columns, options) => create(folder.path(), columns, options)
    :insert(folder, file) => insert(folder.path(), file?.path())
    :scan(folder, column, search, options) => scan(folder.path(), column, search, options.method)
    :compare(folder, column, search, options) => compare(folder.path(), column, search, options)
    :analyze(folder) => analyze(folder.path())
  }
}

fn main() -> u8 {
  // No exit code invites another insert of rows that are in the table, or that may be.
  claim result is 0 | 3 or saving.save(_, "catalog.pace", _, _) never returned _

  command = cli.read<Command>("pace") catch e { return cli.report(e) }
  cores.at_most(most_cores)
  run(command) catch e {
    code: u8 = match e {
      Mistake(_) | schema.BadValue(_) => 2
      storage.MaybeInserted(_) => 3
      Unreported(_) if command is :insert(_, _) => 3
      else => 1
    }

    return io.report(code, "pace: {e}")
  }

  0
}
