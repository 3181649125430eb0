// These tests run the real main on a simulated machine.
import sim
import server/scenarios {
  CommandResult, check_all_or_nothing, check_concurrent, main_host, power_loss, read_file,
  read_file_bytes, remove_file, run_command, set_disk_fault, start_command, write_file,
}

const media_csv = """
  id,title,year
  1,Harbor,2021
  2,"Dunes, at ""dawn\""",2019
  3,Market,2024
  4,Glacier,2019
  5,Orchard,-44
  6,Lighthouse,2021

  """

const more_csv = "id,title,year\n7,Pier,2020\n8,Canyon,2019\n9,Festival,2030\n"

fn output_of(arguments: Str, input: Str = "") -> Text {
  outcome = run_command(arguments, input)
  expect outcome.exit_code == 0 and outcome.stderr == ""
  outcome.stdout
}

// Returns the first cell of each row that a scan prints.
fn ids_of(arguments: Str) -> Text {
  output_of(arguments).lines()[1..].map(line => line.cut(',').0).join(" ")
}

fn refusal(exit_code: u8, message: Str) -> CommandResult {
  CommandResult { exit_code, stderr: "pace: {message}\n" }
}

// Runs a test's commands on a machine that has a table with two rows on each of three pages.
fn with_media(scene: fn()) {
  scenarios.run(
    main,
    autostart: false,
    files: [("media.csv", media_csv), ("more.csv", more_csv)],
    () => {
      indexes = "--index id --index title --index year"
      expect output_of("create media id:int title:text year:int {indexes} --page-size 80") == ""
      expect output_of("insert media media.csv") == "inserted 6 rows\n"
      scene()
    },
  )
}

// So many rows that inserting them gives the indexes a new base.
fn many_csv() -> Text {
  "id,title,year\n" + List.filled_by(70, at => "{100 + at},Holiday,{2000 + at * 7 % 30}\n").join("")
}

// The same table, with some of its entries in a base and some in the catalog.
fn with_large_media(scene: fn()) {
  with_media(() => {
    write_file("many.csv", many_csv())
    for file in ["many.csv", "more.csv"] { _ = output_of("insert media {file}") }
    expect read_file_bytes("media/indexes-76.pace") is not none
    scene()
  })
}

// Without --sorted the rows may come in any order, so this sorts their ids.
fn id_set_of(arguments: Str) -> Text { ids_of(arguments).words().list().sorted().join(" ") }

test "a scan prints the rows in a range" with scenarios {
  scan = "scan media --method {each(scans.Method.all).name}"
  with_media(() => {
    expect output_of("{scan} id") == media_csv
    expect id_set_of("{scan} year --from 2019 --to 2021") == "1 2 4 6"
    expect id_set_of("{scan} year --to -1") == "5"
    expect id_set_of("{scan} title --from L") == "3 5 6"
    expect ids_of("{scan} year --from 2021 --to 2019") == ""
    expect ids_of("{scan} id --limit 2") == "1 2"
    expect ids_of("{scan} id --limit 0") == ""
  })
}

test "sorted rows are in order of their keys, and then of their inserts" with scenarios {
  scan = "scan media --method {each(scans.Method.all).name}"
  with_media(() => {
    expect ids_of("{scan} year --sorted") == "5 2 4 1 6 3"
    expect ids_of("{scan} year --sorted --memory 0") == "5 2 4 1 6 3"
    expect ids_of("{scan} title --sorted --limit 3") == "2 4 1"
  })
}

test "descending rows are in just the reverse order, and a limit counts from the top"
    with scenarios {
  scan = "scan media --method {each(scans.Method.all).name}"
  with_media(() => {
    expect ids_of("{scan} year --descending") == "3 6 1 4 2 5"
    expect ids_of("{scan} year --descending --sorted --memory 0") == "3 6 1 4 2 5"
    expect ids_of("{scan} year --descending --from 2019 --to 2021 --limit 3") == "6 1 4"
    expect ids_of("{scan} year --descending --from 2021 --to 2019") == ""
    expect ids_of("{scan} title --descending --limit 2") == "5 3"
  })
}

test "a row has to pass every condition, and a limit only counts those that do" with scenarios {
  scan = "scan media --method {each(scans.Method.all).name}"
  with_media(() => {
    expect id_set_of("{scan} id --where year=2019") == "2 4"
    expect id_set_of("{scan} id --where year!=2019 --where year>-44") == "1 3 6"
    expect id_set_of("{scan} id --where year<300 --limit 1") == "5"
    expect ids_of("{scan} year --sorted --where title>=Harbor --where id<=5") == "5 1 3"
    expect ids_of("{scan} year --descending --where title<Lighthouse --limit 2") == "1 4"
    expect ids_of("{scan} id --where title=") == ""
  })
}

test "a condition that makes no sense is refused" with scenarios {
  (condition, message) = each(
    ("size=1", "the table has no column size"),
    ("=1", "the table has no column \"\""),
    ("year", "expected one of = != < <= > >= after the column in year"),
    ("year!1", "expected one of = != < <= > >= after the column in \"year!1\""),
    ("year=x", "expected a 64-bit integer for year, and found x"),
    ("year==1", "expected a 64-bit integer for year, and found \"=1\""),
  )

  with_media(() => {
    expect run_command("{each("scan", "compare")} media id --where {condition}")
      == refusal(2, message)
  })
}

test "a row is in the range if it has one of the values" with scenarios {
  scan = "scan media --method {each(scans.Method.all).name}"
  with_media(() => {
    years = "--value 2024 --value -44 --value 2020 --value 2019 --value +2024"
    expect id_set_of("{scan} year {years}") == "2 3 4 5"
    expect ids_of("{scan} year {years} --sorted") == "5 2 4 3"
    expect ids_of("{scan} year {years} --descending --where id!=4 --limit 2") == "3 2"
    expect ids_of("{scan} year --value 1 --value 2020 --value 3000") == ""
    expect ids_of("{scan} title --value Harbo --value Market --value Harbors") == "3"
  })
}

test "values alone don't make a list sorted" with scenarios {
  with_media(() => {
    expect ids_of("scan media year --value -44 --value 2024 --method table") == "3 5"
  })
}

test "a bad value is refused, and so are values with a range" with scenarios {
  command = "{each("scan", "compare")} media year --value 2019"
  with_media(() => {
    expect run_command("{command} --value 7,12")
      == refusal(2, "expected a 64-bit integer for year, and found \"7,12\"")
    for rest in ["--value=", "--value ' 7'", "--from 2019", "--to 2019"] {
      expect run_command("{command} {rest}") is CommandResult { exit_code: 2, stdout: "", .. }
    }

    expect run_command("{command} --to 2019").stderr.contains("can't go with --from or --to")
  })
}

test "a single value gives the rows, runs and guess of a range from it to itself" with scenarios {
  (column, value) = each(("year", "2019"), ("year", "1999"), ("title", "Holiday"))
  with_large_media(() => {
    _ = output_of("analyze media")
    for command in ["scan media", "compare media --runs", "compare media --descending --limit 3"] {
      expect output_of("{command} {column} --value {value}")
        == output_of("{command} {column} --from {value} --to {value}")
    }
  })
}

test "compare prints each method's pages and cost" with scenarios {
  with_media(() => {
    expect output_of("compare media year --from 2019 --runs") == """
      scan    rows  index pages  table pages  spill pages  seeks  cost
      smooth     5            1            3            0      2    22
      index      5            1            5            0      5    51
      table      5            0            3            0      1    12

      run length  first page  pages read  with matches
               1           0           1             1
               2           1           2             2

      """
    expect output_of("compare media year --from 2019 --seek-cost 1").lines()[2].ends_with(" 6")
  })
}

test "a run that the limit cuts short only shows the pages that were read" with scenarios {
  with_media(() => {
    expect output_of("compare media year --from 2019 --limit 3 --runs") == """
      scan    rows  index pages  table pages  spill pages  seeks  cost
      smooth     3            1            2            0      2    21
      index      3            1            3            0      3    31
      table      3            0            2            0      1    11

      run length  first page  pages read  with matches
               1           0           1             1
               2           1           1             1

      """
  })
}

fn guess_of(arguments: Str) -> Text { output_of(arguments).lines().last() else "" }

test "statistics go stale until the table is analyzed again" with scenarios {
  with_media(() => {
    compare = "compare media year --from 2030"
    expect output_of("analyze media") == "analyzed 6 rows\n"
    _ = output_of("insert media", "id,title,year\n" + "7,New,2030\n".repeat(6))
    expect guess_of(compare)
      == "Statistics from 6 rows expect 0 matches, so a planner would pick the index scan."
    expect guess_of("{compare} --where id<0") == guess_of(compare)
    expect guess_of("compare media year --limit 1") == "Statistics from 6 rows expect 12 matches."

    _ = output_of("analyze media")
    expect guess_of(compare)
      == "Statistics from 12 rows expect 6 matches, so a planner would pick the table scan."
  })
}

test "long keys don't make the statistics large, and are still expected to match" with scenarios {
  with_media(() => {
    notes = ["a", "b", "c", "d"].map(letter => letter.repeat(5000))
    _ = output_of("create notes note:text --index note")
    _ = output_of("insert notes", "note\n{notes.join("\n")}")
    _ = output_of("analyze notes")
    expect read_file_bytes("notes/statistics.pace") is some(saved) and saved.size < 2000
    expect guess_of("compare notes note --from {notes[1]} --to {notes[2]}")
      .starts_with("Statistics from 4 rows expect 2 matches")
  })
}

test "the guess goes by the values, and counts no sample twice" with scenarios {
  with_media(() => {
    _ = output_of("analyze media")
    expect guess_of("compare media year --value 2024 --value -44 --value 2020 --value 2024")
      .starts_with("Statistics from 6 rows expect 2 matches")

    // The first two are alike for longer than a sample.
    notes = ["a".repeat(300) + "1", "a".repeat(300) + "2", "b", "c".repeat(300)]
    _ = output_of("create notes note:text --index note")
    _ = output_of("insert notes", "note\n{notes.join("\n")}")
    _ = output_of("analyze notes")
    for (first, second, guess) in [(0, 0, 2), (0, 1, 2), (1, 3, 3), (2, 3, 2)] {
      expect guess_of("compare notes note --value {notes[first]} --value {notes[second]}")
        .starts_with("Statistics from 4 rows expect {guess} matches")
    }
  })
}

test "statistics make no difference to the scans" with scenarios {
  with_media(() => {
    costs = output_of("compare media year")
    _ = output_of("analyze media")
    expect output_of("compare media year").starts_with(costs)

    write_file("media/statistics.pace", "nonsense")
    expect output_of("scan media id") == media_csv
    expect run_command("compare media id") == refusal(1, "damaged data in statistics.pace")
  })
}

test "only a table scan works without an index" with scenarios {
  with_media(() => {
    _ = output_of("create places name:text")
    _ = output_of("insert places", "name\nOslo\nLima\n")
    expect output_of("scan places name --method table") == "name\nOslo\nLima\n"
    expect run_command("scan places name") == refusal(1, "the column name has no index")
  })
}

test "an insert takes its columns in any order, and any CSV" with scenarios {
  with_media(() => {
    input = "\u{feff}year,id,title\r\n\r\n1999,7,\"two\r\nlines\"\r\n2000,8,"
    expect output_of("insert media", input) == "inserted 2 rows\n"
    expect output_of("scan media id --from 7")
      == "id,title,year\n7,\"two\r\nlines\",1999\n8,,2000\n"
    expect output_of("insert media", "id,title,year\n") == "inserted 0 rows\n"
  })
}

table BadCsv | input: Str                         | message: Str {
  empty      | ""                                 | "line 1: expected a header with the columns id,title,year"
  header     | "id,id,year\n"                     | "line 1: expected a header with the columns id,title,year"
  short_row  | "id,title,year\n7,a,1\n8,b\n"      | "line 3: expected 3 cells, and found 2"
  number     | "id,title,year\n7,a,1\n8,b,soon\n" | "line 3: expected a 64-bit integer for year, and found soon"
  quote      | "id,title,year\n7,a,1\n8,\"b,1\n"  | "line 3: a quote isn't closed"
}

test "bad input inserts nothing" with scenarios {
  bad = each(BadCsv.all)
  with_media(() => {
    expect run_command("insert media", bad.input) == refusal(1, bad.message)
    expect output_of("scan media id") == media_csv
  })
}

test "a command that makes no sense is refused" with scenarios {
  with_media(() => {
    expect run_command("create media id:int")
      == refusal(1, "there's already a table in that folder")
    expect run_command("scan places id") == refusal(1, "there's no table in that folder")
    expect run_command("create places id")
      == refusal(2, "expected NAME:int or NAME:text, and found id")
    expect run_command("create places a:int a:text") == refusal(2, "the column a is named twice")
    expect run_command("create places a:int --index b") == refusal(2, "the table has no column b")
    expect run_command("scan media size") == refusal(2, "the table has no column size")
    expect run_command("scan media id --to x")
      == refusal(2, "expected a 64-bit integer for id, and found x")
  })
}

test "a reader that goes away ends the tool with 141" with scenarios {
  with_media(() => {
    process = start_command("scan media id")
    process.close_output()
    expect process.wait_for_exit(1m) == 141
  })
}

test "an insert whose reader goes away says that its rows are in" with scenarios {
  with_media(() => {
    process = start_command("insert media more.csv")
    process.close_output()
    expect process.wait_for_exit(1m) == 3
    expect process.stderr().starts_with("pace: inserted 3 rows, but couldn't say so")
    expect ids_of("scan media id --from 7 --sorted") == "7 8 9"
  })
}

const three_csv = "id,title,album\n1,beach.jpg,7\n2,cake.jpg,3\n3,dog.jpg,7\n"
const create_albums = "create t id:int title:text album:int --index album"

test "an insert that's refused is safe to run again" with scenarios {
  with_media(() => {
    expect output_of(create_albums) == ""
    expect run_command("insert t", three_csv.replace("dog.jpg,7", "dog.jpg,seven"))
      == refusal(1, "line 4: expected a 64-bit integer for album, and found seven")
    expect run_command("insert t three.csv") == refusal(1, "\"three.csv\": no such file or folder")
    expect run_command("insert t --sorted", three_csv)
      is CommandResult { exit_code: 2, stdout: "", .. }
    expect output_of("scan t album --sorted") == "id,title,album\n"

    expect output_of("insert t", three_csv) == "inserted 3 rows\n"
    expect output_of("analyze t") == "analyzed 3 rows\n"
    expect output_of("scan t album --sorted")
      == "id,title,album\n2,cake.jpg,3\n1,beach.jpg,7\n3,dog.jpg,7\n"
  })
}

test "a failed sync keeps no rows, unless it's the last, which exits with 3" with scenarios {
  cause = "the system reported an error"
  advice = "The rows may be in the table, so check before inserting them again."
  (good_syncs, outcome, ids) = each(
    (0, refusal(1, "\"t/rows.pace\": {cause}"), ""),
    (1, refusal(1, "\"t/catalog.pace\": {cause}"), ""),
    (2, refusal(3, "\"t/catalog.pace\": {cause}. {advice}"), "1 2 3"),
    (3, CommandResult { stdout: "inserted 3 rows\n" }, "1 2 3"),
  )

  with_media(() => {
    _ = output_of(create_albums)
    set_disk_fault(:error_after(good_syncs), optional: outcome.exit_code == 0)
    expect run_command("insert t", three_csv) == outcome
    set_disk_fault(:ok)
    expect id_set_of("scan t album") == ids
  })
}

// Between them, these read all of the table's files.
const reads: List<Text> = ["scan media id --method table", "scan media year --sorted"]

test "whatever fails, an insert is kept whole or not at all" with scenarios {
  with_media(() => check_all_or_nothing("insert media more.csv", reads: reads))
}

test "the same goes for an insert that keeps a base, or replaces it" with scenarios {
  file = each("more.csv", "many.csv")
  with_large_media(() => check_all_or_nothing("insert media {file}", reads: reads))
}

// The table's ids, by its rows and by an index.
fn stored_ids() -> List<Text> { reads.map(scan => id_set_of(scan)) }

// Checks that the exit code says what became of the file's rows, both now and after a power cut.
fn check_exit_code(file: Str, run_insert: fn(Str) -> CommandResult) {
  arguments = "insert media {file}"
  input = read_file(file) else panic("the machine has this file")
  new_ids = input.lines()[1..].map(line => line.cut(',').0)
  before = stored_ids()
  after = before.map(ids => (ids.words().list() + new_ids).sorted().join(" "))

  outcome = run_insert(arguments)
  is_unsure = outcome.stderr.contains("The rows may be in the table")
  for is_power_cut in [false, true] {
    if is_power_cut { power_loss() }
    ids = stored_ids()
    match outcome.exit_code {
      0 => expect ids == after
      1 => expect ids == before
      3 => expect ids == after or (ids == before and is_unsure)
      else => panic("it exited with {outcome.exit_code}")
    }
  }

  if outcome.exit_code == 1 {
    _ = output_of(arguments)
    expect stored_ids() == after
  }
}

test "whichever call to the disk fails, the exit code says what became of the rows" with scenarios {
  set_time_limit(120s)
  (file, call_count) = each(("more.csv", 80), ("many.csv", 200))
  call = each(0..call_count)
  with_large_media(() => check_exit_code(file, arguments => {
    main_host().edit_disk(disk => { disk.failing_calls = [call] })
    outcome = run_command(arguments)
    unmet = main_host().edit_disk(disk => replace(edit disk.failing_calls, []))
    if call == call_count - 1 { expect not unmet.is_empty() }  // So no call was left out.
    outcome
  }))
}

// A rename that times out or fails may still take effect. A kill leaves no exit code to check.
test "so it does if the disk fills up, or a call is lost or late" with scenarios {
  file = each("more.csv", "many.csv")
  with_large_media(() => check_exit_code(file, arguments => {
    simulate(except: [:crash, :power_loss], () => run_command(arguments))
  }))
}

test "whatever fails, a table is created whole or not at all" with scenarios {
  with_media(() => check_all_or_nothing("create places id:int --index id", reads: [
    "scan places id",
  ]))
}

test "whatever fails, the statistics are the old ones or the new ones" with scenarios {
  with_media(() => check_all_or_nothing("analyze media", reads: ["compare media year"]))
}

table Concurrent | arguments: Str {
  insert         | "insert media media.csv"
  scan           | "scan media year --sorted --memory 0"
  compare        | "compare media year"
  analyze        | "analyze media"
}

test "a command that runs during an insert acts as if it ran before or after it" with scenarios {
  other = each(Concurrent.all).arguments
  (first, second) = each((other, "insert media more.csv"), ("insert media more.csv", other))
  with_media(() => check_concurrent(first, second, reads: reads))
}

test "the same goes for an insert that replaces the base" with scenarios {
  other = each(Concurrent.insert, :scan).arguments
  (first, second) = each((other, "insert media many.csv"), ("insert media many.csv", other))
  with_large_media(() => check_concurrent(first, second, reads: reads))
}

test "of two commands that create one table, only one succeeds" with scenarios {
  with_media(() => {
    check_concurrent("create t a:int", "create t a:int b:int", reads: ["scan t a --method table"])
  })
}

table TableFile | path: Str {
  catalog       | "media/catalog.pace"
  base          | "media/indexes-76.pace"
  rows          | "media/rows.pace"
}

test "a damaged file gives the right rows or an error, and never wrong rows" (
  file: TableFile,
  position: u16,
  flipped_bit: u8?,
  method: scans.Method,
) with scenarios {
  with_large_media(() => {
    scan = "scan media year --sorted --method {method.name}"
    expected = output_of(scan)

    path = file.path
    var saved = read_file_bytes(path) else panic("the table has this file")
    at = Int(position) % saved.size
    if flipped_bit is some(bit) { saved[at] ^= u8(1) << (bit % 8) } else { saved.truncate(at) }
    write_file(path, saved)

    outcome = run_command(scan)
    if outcome.exit_code == 0 {
      expect outcome.stdout == expected  // The damage was in padding, or in another index.
    } else {
      expect outcome.exit_code == 1 and outcome.stderr.starts_with("pace: damaged data in")
      expect expected.starts_with(outcome.stdout)
    }
  })
}

// Adds 70 rows, which is enough for a base, with the keys from `first` on.
fn insert_keys(name: Str, first: Int) {
  rows = List.filled_by(70, at => "{first + at},{"x".repeat(20)}\n")
  _ = output_of("insert {name}", "key,note\n" + rows.join(""))
}

fn copy_file(name: Str, from: Str, to: Str) {
  write_file("{to}/{name}", read_file_bytes("{from}/{name}") else panic("the table has this file"))
}

fn expect_damaged(arguments: Str) {
  outcome = run_command(arguments)
  expect outcome.exit_code == 1 and outcome.stderr.starts_with("pace: damaged data in")
  expect outcome.stdout.lines().size <= 1
}

test "a file from another table of the same shape is refused" with scenarios {
  (name, method) = each(
    ("indexes-70.pace", "smooth"),
    ("indexes-70.pace", "index"),
    ("rows.pace", "smooth"),
    ("rows.pace", "index"),
    ("rows.pace", "table"),
    ("catalog.pace", "smooth"),
    ("catalog.pace", "index"),
    ("catalog.pace", "table"),
  )

  with_media(() => {
    for (folder, first) in [("ours", 1), ("theirs", 1001)] {
      _ = output_of("create {folder} key:int note:text --index key --page-size 64")
      insert_keys(folder, first)
    }

    scan = "scan ours key --from 5 --to 7 --method {method}"
    expect ids_of(scan) == "5 6 7"
    copy_file(name, "theirs", "ours")
    expect_damaged(scan)
  })
}

test "so is a base from a copy of the table that has since had other rows" with scenarios {
  with_media(() => {
    for folder in ["ours", "theirs"] {
      _ = output_of("create {folder} key:int note:text --index key --page-size 64")
    }

    copy_file("catalog.pace", "ours", "theirs")
    insert_keys("ours", 1)
    insert_keys("theirs", 1001)
    copy_file("indexes-70.pace", "theirs", "ours")
    expect_damaged("scan ours key --from 5 --to 7")

    // Nor does an insert copy its entries into a new base.
    expect run_command("insert ours", "key,note\n" + "0,{"x".repeat(20)}\n".repeat(70)).exit_code
      == 1
  })
}

test "an insert under another table's catalog fails, so the right one can be put back"
    with scenarios {
  with_media(() => {
    _ = output_of("create ours key:int note:text --index key --page-size 64")
    insert_keys("ours", 1)
    rows = output_of("scan ours key --sorted")
    catalog = read_file_bytes("ours/catalog.pace") else panic("the table has this file")

    copy_file("catalog.pace", "media", "ours")
    expect run_command("insert ours more.csv")
      == refusal(1, "damaged data in \"page 0 of ours/rows.pace\"")

    write_file("ours/catalog.pace", catalog)
    expect output_of("scan ours key --sorted") == rows
  })
}

// A table of 80 photos, as the first release wrote it, with its whole indexes in the catalog's
// file.
const first_release = embed "first_release/"

test "a table from the first release can be read, and can grow" with scenarios {
  files = first_release.map(((name, contents)) => ("photos/{name}", contents))
  with_media(() => {
    _ = output_of("create photos id:int")
    for (path, contents) in files { write_file(path, contents) }
    expect ids_of("scan photos year --from 2028 --sorted") == "4 34 64 17 47 77"
    expect guess_of("compare photos year --from 2028")
      .starts_with("Statistics from 80 rows expect 6")

    _ = output_of("insert photos more.csv")
    expect ids_of("scan photos year --from 2028 --sorted") == "4 34 64 17 47 77 9"
    expect ids_of("scan photos year --value 2030 --value 2028 --sorted") == "4 34 64 9"
    expect ids_of("scan photos title --sorted").words().count() == 83

    next = "scan photos year --from 2028 --descending --bookmark next --limit 3"
    expect [ids_of(next), ids_of(next), ids_of(next)] == ["9 77 47", "17 64 34", "4"]
  })
}

// A table of 72 photos, as the second release wrote it, with 70 of them in a base that has no
// stamp.
const second_release = embed "second_release/"

test "a table from the second release can be read, and its next row gets it a stamp"
    with scenarios {
  with_media(() => {
    _ = output_of("create photos id:int")
    for (name, contents) in second_release { write_file("photos/{name}", contents) }
    scan = "scan photos year --from 2028 --sorted"
    expect ids_of(scan) == "4 34 64 71 17 47"

    _ = output_of("insert photos more.csv")
    expect ids_of(scan) == "4 34 64 71 17 47 9"
    expect read_file_bytes("photos/indexes-70.pace") is none
    expect read_file_bytes("photos/indexes-75.pace") is not none
  })
}

const photos_header = "id,title,album,taken\n"

fn photo_lines(lines: [Str]) -> Text { photos_header + lines.map(line => "{line}\n").join("") }

test "an album can be paged through, newest first, while photos are added" with scenarios {
  (beach, cake, dog) = ("1,beach.jpg,7,100", "2,cake.jpg,3,300", "3,dog.jpg,7,200")
  (eve, fog, gate) = ("4,eve.jpg,7,300", "5,fog.jpg,7,200", "6,gate.jpg,7,200")
  (hill, ice, jam) = ("7,hill.jpg,3,200", "8,ice.jpg,7,200", "9,jam.jpg,7,150")
  with_media(() => {
    expect output_of("create photos id:int title:text album:int taken:int --index taken") == ""
    expect output_of("insert photos", photo_lines([beach, cake, dog, eve, fog, gate, hill]))
      == "inserted 7 rows\n"
    next = "scan photos taken --descending --where album=7 --bookmark next.txt"
    expect output_of("{next} --limit 2") == photo_lines([eve, gate])
    expect output_of("insert photos", photo_lines([ice, jam, "10,kite.jpg,7,400"]))
      == "inserted 3 rows\n"
    expect output_of("{next} --limit 3 --method table") == photo_lines([fog, dog, jam])
    expect run_command("scan photos taken --where album=7 --bookmark next.txt --limit 3")
      == refusal(1, "the bookmark in next.txt is for the other direction")
    expect output_of("{next} --limit 3 --method index") == photo_lines([beach])

    conditions = "--where title>=dog.jpg --where album!=3 --where id<9"
    expect output_of("scan photos taken --from 150 --to 300 --descending {conditions} --memory 0")
      == photo_lines([eve, ice, gate, fog, dog])
  })
}

test "a few chosen albums can be paged through, while the choice changes" with scenarios {
  header = "id,title,album\n"
  lines = [
    "1,beach-day.jpg,12",
    "2,cake-time.jpg,3",
    "3,dog-walk.jpg,7",
    "4,eve-party.jpg,12",
    "5,\"fog, at dawn\",3",
    "6,gate-open.jpg,40",
    "7,hill-top.jpg,12",
    "8,ice-on-the-pond.jpg,3",
    "9,,7",
  ]

  with_media(() => {
    columns = "id:int title:text album:int --index album --index title"
    expect output_of("create photos {columns} --page-size 64") == ""
    expect output_of("insert photos", header + lines.join("\n") + "\n") == "inserted 9 rows\n"
    next = "--limit 4 --bookmark next.txt"
    screens: List<(Text, List<Int>)> = [
      ("album --value 3 --value 12 {next}", [2, 5, 8, 1]),
      ("album --value 12 --value 25 --value 40 --where id!=4 {next} --method index", [7, 6]),
      ("album --value 12 --descending --memory 0", [7, 4, 1]),
      ("title --value '' --value dog --value 'fog, at dawn' --sorted --method table", [9, 5]),
    ]

    for (search, ids) in screens {
      expect output_of("scan photos {search}")
        == header + ids.map(id => "{lines[id - 1]}\n").join("")
    }

    expect run_command("scan photos album --value 3 --value 7,12")
      == refusal(2, "expected a 64-bit integer for album, and found \"7,12\"")
    expect run_command("compare photos album --value 3 --to 12")
      is CommandResult { exit_code: 2, stdout: "", .. }
  })
}

const next_screen = "scan media year --bookmark next --limit 2"

test "a bookmark only moves when a scan prints a row" with scenarios {
  with_media(() => {
    expect ids_of("scan media year --bookmark next --limit 0") == "" and read_file("next") is none
    write_file("next", "")
    expect ids_of(next_screen) == "5 2"
    mark = read_file("next")
    expect ids_of("{next_screen} --where id<0") == ""
    expect output_of("compare media year --bookmark next").lines()[1].starts_with("smooth     4")
    expect read_file("next") == mark

    expect ids_of("scan media year --bookmark next") == "4 1 6 3"
    expect ids_of(next_screen) == ""
    _ = output_of("insert media more.csv")
    expect ids_of(next_screen) == "9"
    remove_file("next")
    expect ids_of(next_screen) == "5 2"
  })
}

test "a table scan can page by a column with no index, and a key as long as a page" with scenarios {
  with_media(() => {
    long = "x".repeat(8000)
    _ = output_of("create notes id:int note:text")
    _ = output_of("insert notes", "id,note\n1,{long}\n2,\n3,{long}\n4,\n")
    next = "scan notes note --method table --descending --bookmark next --limit 1"
    expect List.filled_by(5, _ => ids_of(next)) == ["3", "1", "4", "2", ""]
  })
}

test "a bookmark doesn't change the statistics' guess" with scenarios {
  with_media(() => {
    _ = output_of("analyze media")
    _ = output_of(next_screen)
    expect guess_of("compare media year --bookmark next") == guess_of("compare media year")
  })
}

test "a mark that's damaged, or from another list, is refused and kept" with scenarios {
  command = each("scan", "compare")
  with_media(() => {
    _ = output_of("create twin id:int title:text year:int --index year --page-size 80")
    _ = output_of("insert twin media.csv")
    _ = output_of(next_screen)
    mark = read_file("next") else panic("the scan saved a mark")
    for (list, contents, fault) in [
      ("twin year", mark[..], "is from another table"),
      ("media id", mark[..], "is for another column"),
      ("media year --descending", mark[..], "is for the other direction"),
      ("media year", mark[1..], "is damaged"),
      ("media year --limit 0", "\n", "is damaged"),
    ] {
      write_file("next", contents)
      expect run_command("{command} {list} --bookmark next")
        == refusal(1, "the bookmark in next {fault}")
      expect read_file("next") == contents
    }
  })
}

test "an early release's table keeps its marks as it grows, and refuses another's" with scenarios {
  with_media(() => {
    for folder in ["ours", "theirs"] {
      _ = output_of("create {folder} id:int")
      for (name, contents) in second_release { write_file("{folder}/{name}", contents) }
    }

    next = "year --descending --bookmark next --limit 3"
    expect ids_of("scan ours {next}") == "47 17 71"
    _ = output_of("insert ours more.csv")
    expect ids_of("scan ours {next}") == "64 34 4"

    remove_file("next")
    expect ids_of("scan ours year --descending --bookmark next --limit 1") == "9"
    expect run_command("scan theirs {next}")
      == refusal(1, "the bookmark in next is from another table")
  })
}

const spilling_screen =
  "scan media year --descending --where id!=3 --bookmark next --limit 30 --memory 0"

// A list's second screen, and the marks from before and after it.
data Screen { output: Text, before: Text, after: Text }

// Leaves the bookmark just before that screen.
fn second_screen() -> Screen {
  _ = output_of(spilling_screen)
  before = read_file("next") else panic("the scan saved a mark")
  output = output_of(spilling_screen)
  after = read_file("next") else panic("the scan saved a mark")
  write_file("next", before)
  Screen { output, before, after }
}

// However the scan ended, the mark has only moved if the screen was printed whole.
fn Screen.check_nothing_is_missed(self, outcome: CommandResult) {
  expect @output.starts_with(outcome.stdout)
  expect read_file("next") == @before or (read_file("next") == @after and outcome.stdout == @output)
}

fn Screen.check_exit_code(self, outcome: CommandResult) {
  if outcome.exit_code == 0 { expect read_file("next") == @after }
  if outcome.exit_code == 1 { expect read_file("next") == @before }
}

test "whichever call to the disk fails, the bookmark moves just if the scan succeeds"
    with scenarios {
  set_time_limit(120s)
  call_count = 130
  call = each(0..call_count)
  with_large_media(() => {
    screen = second_screen()
    main_host().edit_disk(disk => { disk.failing_calls = [call] })
    outcome = run_command(spilling_screen)
    unmet = main_host().edit_disk(disk => replace(edit disk.failing_calls, []))
    if call == call_count - 1 { expect not unmet.is_empty() }  // So no call was left out.
    expect outcome.exit_code is 0 | 1
    for is_power_cut in [false, true] {
      if is_power_cut { power_loss() }
      screen.check_nothing_is_missed(outcome)
      screen.check_exit_code(outcome)
    }
  })
}

test "whatever fails or kills a scan, its bookmark doesn't pass a row that wasn't printed"
    with scenarios {
  with_large_media(() => {
    screen = second_screen()
    outcome = simulate(() => {
      // After two failed syncs, a power cut can still change which mark is there. So the exit code
      // is checked before the simulation adds one.
      ended = run_command(spilling_screen)
      screen.check_exit_code(ended)
      ended
    })

    screen.check_nothing_is_missed(outcome)
  })
}

test "a scan that loses its reader keeps its bookmark" with scenarios {
  with_media(() => {
    _ = output_of(next_screen)
    mark = read_file("next")
    process = start_command(next_screen)
    process.close_output()
    expect process.wait_for_exit(1m) == 141 and read_file("next") == mark
  })
}

test "a screen that's printed during an insert acts as if it came before or after it"
    with scenarios {
  (screen, insert) = ("scan media year --bookmark next --limit 5", "insert media more.csv")
  (first, second) = each((screen, insert), (insert, screen))
  with_media(() => check_concurrent(first, second, reads: ["compare media year --bookmark next"]))
}

test "scans that share a bookmark may repeat a screen, but skip no row" with scenarios {
  with_media(() => {
    screens = simulate(only: [], () => {
      processes = [start_command(next_screen), start_command(next_screen)]
      processes.map(process => {
        expect process.wait_for_exit(1m) == 0
        process.stdout()
      })
    })

    shown = screens.join("") + output_of("scan media year --bookmark next")
    expect Set.of(shown.lines()) == Set.of(media_csv.lines())
  })
}

test "if every sync fails from some point on, the exit code still says whether the mark moved"
    with scenarios {
  (had_mark, good_syncs, exit_code) = each((false, 0, 1), (false, 1, 1), (true, 0, 1), (true, 1, 0))
  with_media(() => {
    if had_mark { _ = output_of(next_screen) }
    before = read_file("next")
    set_disk_fault(:error_after(good_syncs), checks_next_run: false)
    expect run_command(next_screen).exit_code == exit_code
    set_disk_fault(:ok)
    expect (read_file("next") == before) == (exit_code == 1)
  })
}
