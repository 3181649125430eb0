// A table on disk. It's a folder with two files:
//
// - rows.pace has the full pages of rows, in the order that they were inserted. It only grows.
// - catalog.pace has the rest, and says how many of those pages count. An insert takes effect when
//   it replaces this file.
//
// Nothing that a catalog counts is ever overwritten, so a reader needs no lock, and sees the table
// as it was when it was opened.
import bytes { Bytes }
import cursor
import file_changes
import io
import ./entries { Place }
import ./pages { Damaged, Head, Meter, PageSize }
import ./schema { Column }

const max_read_bytes = 1 << 20

// What's chosen when a table is created.
pub data Layout { columns: List<Column>, page_size: PageSize }

pub data Catalog {
  layout: Layout,
  row_count: Size = 0,
  full_pages: Size = 0,
  last_page: List<u8> = [],  // It still has room, so it's kept here, where changing it is atomic.
}

Catalog is Bytes { is_saved = true }

pub type Refusal = no_table | table_exists | row_too_large(size: Size, room: Size)

Refusal is Shown {
  fn text(self) -> LogLine {
    match self {
      :no_table => "there's no table in that folder"
      :table_exists => "there's already a table in that folder"
      :row_too_large(size, room) =>
        "the row takes {size} bytes, and this table's pages hold {room} (see create --page-size)"
    }
  }
}

fn rows_path(folder: Path) -> Path { "{folder}/rows.pace" }
fn catalog_path(folder: Path) -> Path { "{folder}/catalog.pace" }

// The catalog's file ends with the catalog, and then that block's size.
fn trailer(catalog: Catalog) -> List<u8> {
  var block = pages.seal(0, bytes.encode(catalog))
  block.put_le_i64(block.size)
  block
}

fn read_catalog(file: io.File) -> Catalog? {
  end = try Size.of(file.size() - 8)
  size = try (try file.read_exact(end, 8)).le_i64(0)
  if not 0 <= size <= end { return none }
  block = try file.read_exact(end - size, size)
  bytes.try_decode<Catalog>(try pages.unseal(0, block))
}

pub fn create(folder: Path, layout: Layout) {
  io.make_folders(folder)
  _lock = io.lock("{folder}/")
  if io.exists(catalog_path(folder)) { fail Refusal.table_exists }

  // Rows that have lost their catalog may still be worth something, so they aren't written over.
  rows_file = io.open_to_write(rows_path(folder))
  if rows_file.size() > 0 { fail Refusal.table_exists }
  io.save(catalog_path(folder), trailer(Catalog { layout }))
}

pub type Table { pub readonly catalog: Catalog, rows_file: io.File }

pub fn open(folder: Path) -> Table {
  catalog_file = io.open(catalog_path(folder)) catch io.Error { reason: :missing, .. } {
    fail Refusal.no_table
  }

  catalog = read_catalog(catalog_file) else fail Damaged { what: catalog_file.name }
  rows_file = io.open(rows_path(folder))
  stored_pages = rows_file.size() / catalog.layout.page_size
  if stored_pages < catalog.full_pages { fail pages.damaged_page(rows_file, stored_pages) }
  Table { catalog, rows_file }
}

pub fn Table.columns(self) -> [Column] { @catalog.layout.columns }
pub fn Table.page_size(self) -> PageSize { @catalog.layout.page_size }
pub fn Table.page_count(self) -> Size { @catalog.full_pages + Int(@catalog.last_page.size > 0) }

fn each_row_on<E>(page: Size, contents: [u8], visit: fn(Place, [u8]) fails E) {
  var rows = cursor.new(contents), slot: Size = 0
  while not rows.is_at_end() {
    row = rows.length_prefixed() catch _ { fail Damaged { what: "the rows of page {page}" } }
    visit(Place { page, slot }, row)
    slot += 1
  }
}

// Reads the pages in `first..end`, and visits each of their rows in order.
pub fn Table.read_pages<E>(
  self,
  first: Size,
  end: Size,
  edit head: Head,
  edit meter: Meter,
  visit: fn(Place, [u8]) fails E,
) {
  require first <= end <= @page_count()

  page_size = @page_size()
  full_end = min(end, @catalog.full_pages)
  var page = first
  while page < full_end {
    count = min(full_end - page, max_read_bytes.ceil_div(page_size))
    head.transfer(page, count, edit meter)
    blocks = @rows_file.read_exact(page * page_size, count * page_size)
      else fail pages.damaged_page(@rows_file, page)
    for block in blocks.chunks(page_size) {
      contents = pages.unseal(page, block) else fail pages.damaged_page(@rows_file, page)
      each_row_on(page, contents, visit)
      page += 1
    }
  }

  if page < end {
    head.transfer(page, 1, edit meter)
    each_row_on(page, @catalog.last_page, visit)
  }
}

// Rows on their way into a table. If it's dropped before `commit`, the table stays as it was.
pub type Insert {
  folder: Path,
  lock: io.Lock,
  rows_file: io.File,
  catalog: Catalog,  // as it will be after the commit
}

// Waits until no other insert is under way.
pub fn begin_insert(folder: Path) -> Insert {
  lock = io.lock("{folder}/") catch io.Error { reason: :missing, .. } { fail Refusal.no_table }
  before = open(folder)

  // This clears away whatever an interrupted insert left.
  _ = file_changes.remove_temps(folder)
  rows_file = io.open_to_write(rows_path(folder), create: false)
  rows_file.resize(before.catalog.full_pages * before.page_size())

  Insert { folder, lock, rows_file, catalog: before.catalog }
}

pub fn Insert.columns(self) -> [Column] { @catalog.layout.columns }

// Adds a row, which has a text for each column.
pub fn Insert.add(edit self, texts: [Text]) {
  row = schema.encode_row(@columns(), texts)
  var stored = List<u8>()
  cursor.put_length_prefixed(edit stored, row)

  page_size = @catalog.layout.page_size
  room = page_size - pages.header_size
  if stored.size > room { fail Refusal.row_too_large(stored.size, room) }
  if @catalog.last_page.size + stored.size > room {
    page = @catalog.full_pages
    @rows_file.write_at(page * page_size, pages.padded_block(page, @catalog.last_page, page_size))
    @catalog.full_pages += 1
    @catalog.last_page.clear()
  }

  @catalog.last_page.extend(stored)
  @catalog.row_count += 1
}

pub fn Insert.commit(take self) {
  @rows_file.sync()
  io.save(catalog_path(@folder), trailer(@catalog))
}
