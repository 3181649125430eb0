import clock { FakeRandom }
import io
import system { FakeDisk }
import unix { FakeProcess }
import ./entries { Entry }
import ./holding { Space }
import ./pages { Damaged, Meter }
import ./plain_rows
import ./schema { Column, Range }

with Fs, Disk, FileInfo, FileControl = FakeDisk.new()
with Process = FakeProcess.new()

// Generated numbers would often give two tables the same stamp.
with Random = FakeRandom.new()

const layout = Layout {
  columns: [Column { name: "title", kind: :text }],
  indexed: [0],
  page_size: 64,
}

type TitleSize = Int where 0 <= it <= 54

fn space() -> Space {
  Space { memory: 500, spill_folder: "media", piece_bytes: 32 }
}

fn insert_titles(titles: [Text]) {
  var insert = begin_insert("media", space())
  for title in titles { insert.add(layout.stored_row([title])) }
  insert.commit()
}

fn each_row(media: Table, first: Size, end: Size, visit: fn(Place, [u8]), read_size: Size = 192) {
  media.read_pages(first, end, read_size, (page, contents) => {
    each_row_on(page, contents, visit)
    true
  })
}

fn titles_in(media: Table) -> List<Text> {
  var titles = List<Text>()
  each_row(media, 0, media.page_count(), (_, row) => {
    titles.append(plain_rows.decode_row(media.columns(), row) else panic("it's a row"))
  })

  titles
}

fn check_inserts(batches: [List<TitleSize>]) {
  create("media", layout)
  var expected = List<Text>()
  for sizes in batches {
    titles = sizes.map(size => "x".repeat(size))
    insert_titles(titles)
    expected.extend(titles)
  }

  media = open("media")
  expect titles_in(media) == expected
  expect media.catalog.row_count == expected.size

  // The index has an entry for each row, with that row's key and place.
  var entries = List<Entry>(), meter = Meter {}
  each_row(media, 0, media.page_count(), (place, _) => {
    entries.push(Entry { key: expected[entries.size].bytes, place })
  })

  var walk = media.walk(0, Range {}, edit meter)
  for entry in entries.sorted() { expect walk.next(media.index_files, edit meter) == entry }
  expect walk.next(media.index_files, edit meter) is none
}

test "inserts keep their rows in order, and index each one" (batches: List<List<TitleSize>>) {
  check_inserts(batches)
}

fn batch_of(count: Size) -> List<TitleSize> { List.filled_by(count, at => 30 + at * 7 % 20) }

test "small inserts leave the base alone, until there are enough of their rows" {
  (counts, base) = each(([40, 5, 0, 9], 40), ([20, 20, 20], 40), ([40, 20, 20, 1], 80))
  check_inserts(counts.map(count => batch_of(count)))
  expect io.list_names("media") == ["catalog.pace", "indexes-{base}.pace", "rows.pace"]
}

test "an open table can still read a base that's been replaced" {
  check_inserts([batch_of(40)])
  media = open("media")
  insert_titles(List.filled(40, "a".repeat(50)))
  expect not io.exists("media/indexes-40.pace")

  var meter = Meter {}, count = 0
  var walk = media.walk(0, Range {}, edit meter)
  while walk.next(media.index_files, edit meter) is not none { count += 1 }
  expect count == 40
}

test "a table that has lost its base is refused" {
  check_inserts([batch_of(40)])
  io.remove("media/indexes-40.pace")
  expect open("media") fails Damaged { .. }
}

test "small inserts share a page" {
  create("media", layout)
  for _ in 0..5 { insert_titles(["abc"]) }
  expect open("media").page_count() == 1
}

test "an open table doesn't see later inserts" {
  create("media", layout)
  insert_titles(["a".repeat(50), "b".repeat(20)])
  media = open("media")
  insert_titles(["c".repeat(20), "d".repeat(50)])
  expect titles_in(media) == ["a".repeat(50), "b".repeat(20)]
}

test "an open table's pages can be read one by one, even once another has taken its place" {
  create("media", layout)
  insert_titles(["a".repeat(50), "b".repeat(50)])
  media = open("media")
  change = each(0..3)
  if change > 0 { io.remove_tree("media") }
  if change > 1 {
    create("media", layout)
    insert_titles(["c".repeat(50), "d".repeat(50)])
  }

  var reader = media.page_reader()
  var found = List<List<u8>>()
  for page in [1, 0] { reader.read(page, contents => found.push(contents)) }
  expect found == [layout.stored_row(["b".repeat(50)]), layout.stored_row(["a".repeat(50)])]
}

test "an insert that fails leaves no rows" {
  create("media", layout)
  expect insert_titles(["a".repeat(54), "b", "c".repeat(55)]) fails :row_too_large(57, 56)
  insert_titles(["d"])
  expect titles_in(open("media")) == ["d"]
}

test "a table is created once, before it's used" {
  expect open("media") fails :no_table
  expect begin_insert("media", space()) fails :no_table
  create("media", layout)
  expect create("media", layout) fails :table_exists
}

test "rows that have lost their catalog aren't written over" {
  create("media", layout)
  insert_titles(["a".repeat(50), "b".repeat(50)])
  io.remove("media/catalog.pace")
  expect create("media", layout) fails :table_exists
}

// Each of these rows has a page of its own, so with two or more, rows.pace isn't empty.
type RowCount = Int where 2 <= it <= 80

fn files_of_media() -> List<(Text, List<u8>)> {
  io.list_names("media").map(name => (name, io.read("media/{name}")))
}

test "an insert changes nothing if the rows and the catalog are of different tables" (
  ours: RowCount,
  theirs: RowCount,
  added: RowCount,
) {
  path: Path = "media/{each("rows.pace", "catalog.pace")}"
  check_inserts([batch_of(theirs)])
  foreign = io.read(path)
  io.remove_tree("media")
  check_inserts([batch_of(ours)])
  io.save(path, foreign)

  files = files_of_media()
  expect insert_titles(List.filled(added, "a".repeat(50))) fails Damaged { .. }
  expect files_of_media() == files
}

test "a table with damaged pages can still grow, as long as one is sound" {
  check_inserts([batch_of(5)])
  sound_page = each(0..4)
  var blocks = io.read("media/rows.pace")
  for page in 0..4 {
    if page != sound_page { blocks[64 * page] ^= 1 }
  }

  io.save("media/rows.pace", blocks)
  insert_titles(["a".repeat(50)])
  expect open("media").catalog.row_count == 6
}

test "a file that's cut short is refused" {
  create("media", layout)
  insert_titles(["a".repeat(50), "b".repeat(50)])
  path: Path = "media/{each("rows.pace", "catalog.pace")}"
  io.save(path, io.read(path)[..each(0, 7, 8, 63)])
  expect open("media") fails Damaged { .. }
}

test "reading some pages asks the disk for just those" {
  create("media", layout)
  insert_titles(List.filled(7, "a".repeat(50)))
  media = open("media")
  first = each(0..6)
  end = each(first + 1..=7)

  var visited = List<Int>()
  calls_before = Disk.read_at.calls.size
  each_row(media, first, end, (place, _) => visited.push(place.page), usual_read_size)
  expect visited == List.filled_by(end - first, at => first + at)

  // The seventh page isn't full, so it came with the catalog.
  expect Disk.read_at.calls.size == calls_before + 1
  call = Disk.read_at.calls[calls_before]
  expect call.args.at == 64 * first and call.result == :ok(64 * (min(end, 6) - first))
}
