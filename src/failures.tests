// Fails the disk while the cores share an insert or a scan. The pieces are tiny, so that a hundred
// rows take the paths that a million do.
import io
import sim
import system { FakeDisk, FakeStdout }
import unix { FakeProcess }
import ./csv_input
import ./holding { Space }
import ./scans { Method, Query }
import ./schema { Column, Range }
import ./storage { Layout }

with Fs, Disk, FileInfo, FileControl = FakeDisk.new(), Stdout = FakeStdout.new()
with Process = FakeProcess.new()

const layout = Layout {
  columns: [Column { name: "id", kind: :int }, Column { name: "key", kind: :int }],
  indexed: [1],
  page_size: 72,
}

const first_count = 110
const whole_count = 230

fn key_of(id: Int) -> Int { id * 37 % 101 }
fn lines_of(ids: [Int]) -> Text { ids.map(id => "{id},{key_of(id)}\n").join("") }
fn ids_in(first: Int, end: Int) -> List<Int> { List.filled_by(end - first, at => first + at) }
fn sorted_lines(count: Int) -> Text { lines_of(ids_in(0, count).sorted_by(id => key_of(id))) }

// Nothing fits in memory, so every held row or entry spills.
fn space() -> Space { Space { memory: 0, spill_folder: "table", piece_bytes: 72 } }

fn insert(file: Path) {
  csv_input.add_rows(io.reader(file), storage.begin_insert("table", space()), 100).commit()
}

// Makes a table that has a base, and a file with enough rows to replace that.
fn set_up() {
  io.save("first.csv", "id,key\n" + lines_of(ids_in(0, first_count)))
  io.save("more.csv", "id,key\n" + lines_of(ids_in(first_count, whole_count)))
  storage.create("table", layout)
  insert("first.csv")
}

// Returns what a scan printed, and whether it succeeded.
fn scanned(method: Method, is_sorted: Bool) -> (Text, Bool) {
  start = Stdout.out.size
  query = Query { column: 1, range: Range {}, is_sorted }
  has_succeeded = {
    _ = scans.run(method, storage.open("table"), query, space(), :csv)
    true
  } catch _ {
    false
  }

  (Stdout.out[start..].utf8_lossy(), has_succeeded)
}

// The rows and the index have to agree on which it is.
fn row_count() -> Int {
  count = if scanned(:table, false).0.lines().size == first_count {
    first_count
  } else {
    whole_count
  }

  expect scanned(:table, false) == (lines_of(ids_in(0, count)), true)
  expect scanned(:index, true) == (sorted_lines(count), true)
  count
}

fn tried_insert() -> Bool {
  insert("more.csv") catch _ { return false }
  true
}

fn check_insert(has_succeeded: Bool) {
  if row_count() == first_count {
    expect not has_succeeded
    insert("more.csv")
    expect row_count() == whole_count
    expect io.list_names("table") == ["catalog.pace", "indexes-230.pace", "rows.pace"]
  }
}

test "whatever fails as the cores insert, the rows are kept whole or not at all" {
  set_up()
  has_succeeded = simulate(() => tried_insert())
  Disk.restart(Sim.below(9))
  check_insert(has_succeeded)
}

// The simulation varies the cores' order too, but only has time for some of the faults.
test "so they are at each change to the disk, if it fails or the power is cut" {
  set_time_limit(120s)
  is_power_cut = each(false, true)
  set_up()
  changes_before = Fs.changes_tried
  insert("more.csv")
  change_count = Fs.changes_tried - changes_before

  var failure_count = 0
  for change in 0..change_count {
    io.remove_tree("table")
    set_up()
    if is_power_cut { Fs.power_loss_after = change } else { Fs.failing_changes = [change] }
    has_succeeded = tried_insert()
    Disk.restart(change)
    check_insert(has_succeeded)
    failure_count += Int(not has_succeeded)
  }

  // An insert can do without removing the old base. If the disk then works again, it also has a
  // second try at giving the new catalog the old one's mode.
  expect failure_count == change_count - if is_power_cut { 1 } else { 2 }
}

test "so they are wherever the disk fills up" {
  set_up()
  var room = 0, failed_files = Set<Text>()
  while row_count() == first_count {
    Fs.free_bytes = room
    insert("more.csv") catch io.Error(failure) {
      expect failure.reason is :full
      failed_files.add(failure.path)
      Fs.free_bytes = 1 << 30
      expect row_count() == first_count
    }

    Fs.free_bytes = 1 << 30
    room += 40
  }

  // A spill has no name, so its failure has the folder's.
  expect failed_files.keys()
    == ["table/rows.pace", "table", "table/indexes-230.pace", "table/catalog.pace"]
}

test "whatever fails as the cores scan, it prints the right rows, or some of the first and fails" {
  set_up()
  (method, is_sorted) =
    each((Method.smooth, true), (Method.table, true), (Method.index, true), (Method.table, false))
  expected = if is_sorted { sorted_lines(first_count) } else { lines_of(ids_in(0, first_count)) }
  (printed, has_succeeded) = simulate(() => scanned(method, is_sorted))
  expect if has_succeeded { printed == expected } else { expected.starts_with(printed) }
}
