// A table on disk. It's a folder with two or three files:
//
// - rows.pace has the full pages of rows, in the order that they were inserted. It only grows.
// - indexes-N.pace has the indexes of the first N rows. A small table does without it.
// - catalog.pace has the indexes of the later rows, and then the catalog, which says how many pages
//   count and what N is. An insert takes effect when it replaces this file.
//
// So a small insert only writes the later rows' indexes again, until there are enough of those rows
// to make a new indexes-N.pace worthwhile.
//
// The catalog has the stamps of the other files' pages, so another table's files aren't believed.
//
// Nothing that a catalog counts is ever overwritten, so a reader needs no lock, and sees the table
// as it was when it was opened.
import bytes { Bytes }
import cursor
import file_changes { Writer }
import file_details
import io
import ./btree { Files, Tree, Walk }
import ./buffers
import ./entries { Course, Place }
import ./holding { Holding, Space }
import ./indexing
import ./pages { Damaged, Meter, PageSize, Stamp }
import ./saving { Permissions }
import ./schema { Column, Range }

// What's chosen when a table is created.
pub data Layout { columns: List<Column>, indexed: List<Size>, page_size: PageSize }
  where indexed.all(column => column < columns.size)

// The bytes of rows that a page holds.
pub fn Layout.room(self) -> Size { @page_size - pages.header_size }

// Returns a row as a page stores it. There has to be a text for each column.
pub fn Layout.stored_row(self, texts: [Text]) -> List<u8> {
  var stored = List<u8>()
  cursor.put_length_prefixed(edit stored, schema.encode_row(@columns, texts))
  if stored.size > @room() { fail Refusal.row_too_large(stored.size, @room()) }
  stored
}

// The indexes that have a file of their own, and the size that the table had when it was written.
pub data Base { trees: List<Tree>, row_count: Size, full_pages: Size }

pub data Catalog {
  layout: Layout,
  trees: List<Tree>,  // one for each indexed column, of the rows that the base doesn't have
  row_count: Size = 0,
  full_pages: Size = 0,
  last_page: List<u8> = [],  // It still has room, so it's kept here, where changing it is atomic.
  base: Base? = none,
  rows_stamp: Stamp = pages.unstamped,
} where trees.size == layout.indexed.size

Catalog is Bytes { is_saved = true }

// Each small insert pays for the rows since the base, and a new base pays for all of them.
fn Catalog.needs_new_base(self) -> Bool {
  if @base is some(base) {
    // A new base would have this one's name, and so would replace it before the catalog did.
    if base.row_count == @row_count { return false }
    if base.trees.any(tree => tree.stamp == pages.unstamped) { return true }
  }

  base_pages = @base?.full_pages else 0
  not @trees.is_empty() and @full_pages - base_pages > max(base_pages / 32, 32)
}

pub type Refusal =
  | no_table
  | table_exists
  | no_index(column: Text)
  | row_too_large(size: Size, room: Size)

Refusal is Shown {
  fn text(self) -> LogLine {
    match self {
      :no_table => "there's no table in that folder"
      :table_exists => "there's already a table in that folder"
      :no_index(column) => "the column {column} has no index"
      :row_too_large(size, room) =>
        "the row takes {size} bytes, and this table's pages hold {room} (see create --page-size)"
    }
  }
}

const catalog_name = "catalog.pace"

fn rows_path(folder: Path) -> Path { "{folder}/rows.pace" }
fn catalog_path(folder: Path) -> Path { "{folder}/catalog.pace" }
fn base_name(row_count: Int) -> Text { "indexes-{row_count}.pace" }
fn base_path(folder: Path, row_count: Int) -> Path { "{folder}/{base_name(row_count)}" }

// The catalog's file ends with the catalog, and then that block's size.
fn trailer(catalog: Catalog) -> List<u8> {
  var block = pages.seal(0, bytes.encode(catalog))
  block.put_le_i64(block.size)
  block
}

fn read_catalog(file: io.File) -> Catalog? {
  end = try Size.of(file.size() - 8)
  size = try (try file.read_exact(end, 8)).le_i64(0)
  if not 0 <= size <= end { return none }
  block = try file.read_exact(end - size, size)
  catalog = try bytes.try_decode<Catalog>(try pages.unseal(0, block))
  if catalog.base is some(base) and base.trees.size != catalog.trees.size { return none }
  catalog
}

pub fn create(folder: Path, layout: Layout) {
  io.make_folders(folder)
  _lock = io.lock("{folder}/")
  if io.exists(catalog_path(folder)) { fail Refusal.table_exists }

  // Rows that have lost their catalog may still be worth something, so they aren't written over.
  rows_file = io.open_to_write(rows_path(folder))
  if rows_file.size() > 0 { fail Refusal.table_exists }
  trees = List.filled(layout.indexed.size, Tree {})
  io.save(catalog_path(folder), trailer(Catalog { layout, trees, rows_stamp: pages.new_stamp() }))
}

pub type Table {
  pub readonly catalog: Catalog,
  pub readonly index_files: Files,
  pub readonly folder: Path,
  rows_file: io.File,
}

fn open_indexes(folder: Path) -> (Catalog, Files) {
  var missing: Base? = none
  loop {
    newer = io.open(catalog_path(folder)) catch io.Error { reason: :missing, .. } {
      fail Refusal.no_table
    }

    catalog = read_catalog(newer) else fail Damaged { what: newer.name }
    base = catalog.base else return (catalog, Files { older: none, newer })
    if missing == base {
      fail Damaged { what: "{base_name(base.row_count)}, which is missing" }
    }

    // An insert may just have replaced this base, and then there's a later catalog.
    older = io.open(base_path(folder, base.row_count)) catch io.Error { reason: :missing, .. } {
      missing = base
      continue
    }

    return (catalog, Files { older, newer })
  }
}

pub fn open(folder: Path) -> Table {
  (catalog, index_files) = open_indexes(folder)
  rows_file = io.open(rows_path(folder))
  stored_pages = rows_file.size() / catalog.layout.page_size
  if stored_pages < catalog.full_pages { fail pages.damaged_page(rows_file, stored_pages) }
  Table { catalog, index_files, folder, rows_file }
}

pub fn Table.columns(self) -> [Column] { @catalog.layout.columns }
pub fn Table.page_size(self) -> PageSize { @catalog.layout.page_size }
pub fn Table.page_count(self) -> Size { @catalog.full_pages + Int(@catalog.last_page.size > 0) }

// A new file has rows or keys in it, so it's for just those who can use rows.pace.
pub fn Table.new_file_permissions(self) -> Permissions {
  claim if succeeds {
    any file_details.metadata_of<io.File>(file) returned rows {
      identical(file, @rows_file) and result == :like(rows)
    }
  }

  :like(file_details.metadata_of(@rows_file))
}

// Returns the position of this column's index, and fails if it has none.
pub fn Table.index_of(self, column: Size) -> Size {
  @catalog.layout.indexed.find(column) else fail Refusal.no_index(@columns()[column].name)
}

fn Table.base_tree(self, index: Size) -> Tree {
  if @catalog.base is some(base) { base.trees[index] } else { Tree {} }
}

// Starts a walk through this column's index.
pub fn Table.walk(
  self,
  column: Size,
  range: Range,
  edit meter: Meter,
  course: Course = Course {},
) -> Walk {
  index = @index_of(column)
  (older, newer) = (@base_tree(index), @catalog.trees[index])
  Walk(older, newer, @index_files, @page_size(), range, edit meter, course)
}

pub fn damaged_rows(page: Size) -> Damaged { Damaged { what: "the rows of page {page}" } }

pub inline fn each_row_on<E>(page: Size, contents: [u8], visit: fn(Place, [u8]) fails E) {
  var at: Size = 0, slot: Size = 0
  while at < contents.size {
    span = buffers.span_at(contents, at) else fail damaged_rows(page)
    visit(Place { page, slot }, contents[span.start..span.end])
    (at, slot) = (span.end, slot + 1)
  }
}

// Reads whole pages from `first` on, into a buffer that's a multiple of their size.
fn Table.read_blocks(self, file: io.File, first: Size, edit blocks: [u8]) {
  if not pages.read_into(file, first * @page_size(), edit blocks) {
    fail pages.damaged_page(file, first)
  }
}

// The page that's still filling came with the catalog, so it has no block.
fn Table.contents_of(self, page: Size, blocks: [u8], at: Size) -> [u8] {
  if page >= @catalog.full_pages { return @catalog.last_page }
  block = blocks[at..at + @page_size()]
  pages.unseal(page, block, @catalog.rows_stamp) else fail pages.damaged_page(@rows_file, page)
}

// This much stays in a core's own cache.
pub const usual_read_size = 64 << 10

// Reads the pages in `first..end`, about `read_size` bytes at a time, and visits each one's
// contents until that gives false.
pub fn Table.read_pages<E>(
  self,
  first: Size,
  end: Size,
  read_size: Size,
  visit: fn(Int, [u8]) -> Bool fails E,
) {
  require first <= end <= @page_count(), read_size > 0

  // It only reads these pages, and none of them twice.
  claim before pages.read_into(_, at, blocks) {
    first * @page_size() <= at
      and at + blocks.size <= end * @page_size()
      and every pages.read_into(_, earlier_at, earlier) returned _ {
        earlier_at + earlier.size <= at
      }
  }

  claim never uses files except [pages.read_into, visit]

  (page_size, full_end) = (@page_size(), max(min(end, @catalog.full_pages), first))
  per_read = min(read_size.ceil_div(page_size), full_end - first)
  var blocks = List.filled(per_read * page_size, u8(0)), next = blocks.size
  for page in first..end {
    invariant page >= full_end or every pages.read_into(_, at, earlier) returned _ {
      at + earlier.size <= page * page_size + blocks.size - next
    }

    if page < full_end and next == blocks.size {
      blocks.truncate((full_end - page) * page_size)
      @read_blocks(@rows_file, page, edit blocks)
      next = 0
    }

    if not visit(page, @contents_of(page, blocks, next)) { return }
    next += page_size
  }
}

// Reads single pages, one after another. It has an open file of its own if it can, since cores that
// share one hold each other up.
pub type PageReader { source: read Table, own_file: io.File?, block: List<u8> }

pub fn Table.page_reader(self) -> PageReader {
  // The table may have been moved or replaced since it was opened.
  var own_file = some(io.open(rows_path(@folder))) catch _ { none }
  if own_file is some(file) and not file.stat().is_same_file(@rows_file.stat()) { own_file = none }
  PageReader { source: self, own_file, block: List.filled(@page_size(), 0) }
}

// Reads a page, and visits its contents.
pub fn PageReader.read<E>(edit self, page: Size, visit: fn([u8]) fails E) {
  require page < @source.page_count()

  if page < @source.catalog.full_pages {
    file = if @own_file is some(own) { own } else { @source.rows_file }
    @source.read_blocks(file, page, edit @block)
  }

  visit(@source.contents_of(page, @block, 0))
}

// Rows on their way into a table. If it's dropped before `commit`, the table stays as it was.
pub type Insert {
  lock: io.Lock,
  rows_file: io.File,  // open for writing
  table: Table,        // as it will be after the commit, apart from its indexes
  first_new: Place,
  pub readonly row_count: Size = 0,
  space: Space,
}

// Fails if the catalog counts pages, and not one of them is its own. Any that's sound will do, so
// that a damaged page doesn't stop the table from growing.
fn Table.check_rows_are_own(self) {
  if @catalog.full_pages == 0 { return }
  var block = List.filled(@page_size(), u8(0))
  for page in 0..@catalog.full_pages {
    @read_blocks(@rows_file, page, edit block)
    if pages.unseal(page, block, @catalog.rows_stamp) is not none { return }
  }

  fail pages.damaged_page(@rows_file, 0)
}

// Waits until no other insert is under way.
pub fn begin_insert(folder: Path, space: Space) -> Insert {
  // It only cuts off pages that the catalog doesn't count, as read once it has the lock.
  claim before open(_) { io.lock returned _ }
  claim before io.File.resize(_, size) {
    any open returned before { size == before.catalog.full_pages * before.page_size() }
  }

  // It doesn't take the word of a catalog that counts pages, until one of them has borne it out.
  claim before io.File.resize(_, size) {
    size == 0 or any open returned before {
      any pages.unseal(_, _, stamp) returned some(_) { stamp == before.catalog.rows_stamp }
    }
  }

  lock = io.lock("{folder}/") catch io.Error { reason: :missing, .. } { fail Refusal.no_table }
  before = open(folder)
  before.check_rows_are_own()

  // This clears away whatever an interrupted insert left.
  _ = file_changes.remove_temps(folder)
  rows_file = io.open_to_write(rows_path(folder), create: false)
  rows_file.resize(before.catalog.full_pages * before.page_size())

  var first_new = Place { page: before.catalog.full_pages, slot: 0 }
  each_row_on(before.catalog.full_pages, before.catalog.last_page, (_, _) => {
    first_new.slot += 1
  })

  Insert { lock, rows_file, table: before, first_new, space }
}

pub fn Insert.layout(self) -> read Layout { @table.catalog.layout }

// Adds rows as `Layout.stored_row` gives them, one after another.
pub fn Insert.add(edit self, rows: [u8]) {
  // No page that's been counted is written over.
  claim before io.File.write_at(_, at, _) {
    at == (old @table).catalog.full_pages * (old @table).page_size()
  }

  claim @table.catalog.full_pages >= (old @table).catalog.full_pages
  claim never uses files except [io.File.write_at]

  edit catalog = @table.catalog
  (page_size, room, first_page) =
    (catalog.layout.page_size, catalog.layout.room(), catalog.full_pages)
  var blocks = List<u8>(), copied: Size = 0, at: Size = 0, count: Size = 0
  var left = room - catalog.last_page.size
  while at < rows.size {
    end = buffers.span_at(rows, at)?.end else panic("the rows are whole")
    if end - copied > left {
      catalog.last_page.extend(rows[copied..at])
      if blocks.is_empty() { blocks.reserve(rows.size + rows.size / 64 + page_size) }
      pages.put_block(
        edit blocks,
        catalog.full_pages,
        catalog.last_page,
        page_size,
        catalog.rows_stamp,
      )
      catalog.full_pages += 1
      catalog.last_page.clear()
      (copied, left) = (at, room)
    }

    (at, count) = (end, count + 1)
  }

  catalog.last_page.extend(rows[copied..])
  catalog.row_count += count
  @row_count += count
  if not blocks.is_empty() { @rows_file.write_at(first_page * page_size, blocks) }
}

// Writes a tree for each index, with the new rows' entries and the catalog's, and the base's if
// `has_base`.
fn Insert.write_trees(self, has_base: Bool, edit out: Writer) -> List<Tree> {
  (files, page_size) = (@table.index_files, @table.page_size())
  var trees = List<Tree>(), reads = Meter {}
  for at, column in @table.catalog.layout.indexed {
    older = if has_base { @table.base_tree(at) } else { Tree {} }
    earlier = Walk(older, @table.catalog.trees[at], files, page_size, Range {}, edit reads)
    new_entries = indexing.hold_entries(@table, column, @first_new, @space)
    trees.push(indexing.write_tree(new_entries, earlier, files, page_size, edit out))
  }

  trees
}

// Gives every entry to a new base, which nothing uses until the catalog names it.
fn Insert.write_base(edit self) {
  var trees = List<Tree>()
  name = base_name(@table.catalog.row_count)
  outcome = saving.save(@table.folder, name, @table.new_file_permissions(), (edit out) => {
    trees = @write_trees(true, edit out)
  })

  outcome.fail_unless_saved()

  edit catalog = @table.catalog
  catalog.base = Base { trees, row_count: catalog.row_count, full_pages: catalog.full_pages }
  catalog.trees.fill(Tree {})
}

// Removes the bases that have been replaced, or that an interrupted insert left.
fn remove_other_bases(folder: Path, current: Base?) {
  for name in io.list_names(folder) {
    row_count = name.trim_prefix("indexes-").trim_suffix(".pace").parse_digits(10) else continue
    if name == base_name(row_count) and current?.row_count != row_count {
      io.remove(base_path(folder, row_count), durable: false)
    }
  }
}

// An insert failed, but its catalog may have replaced the old one.
pub data MaybeInserted { cause: io.Error }

MaybeInserted is Shown {
  fn text(self) -> LogLine {
    "{@cause}. The rows may be in the table, so check before inserting them again."
  }
}

pub fn Insert.commit(take self) {
  spec folder = (old @table).folder
  spec old_base = (old @table).catalog.base
  spec row_count = (old @table).catalog.row_count

  // The rows are durable before there's a catalog that counts them, and so is each file in turn.
  claim before saving.save(_, _, _, _) {
    any io.File.sync(file) returned _ { identical(file, old @rows_file) }
  }

  // The base that's in use isn't written over.
  claim before saving.save(within, name, _, _) {
    within == folder
      and (name == catalog_name
        or (name == base_name(row_count) and old_base?.row_count != row_count))
  }

  // The catalog keeps its permissions, and a base gets those of the rows.
  claim before saving.save(_, name, permissions, _) {
    if name == catalog_name {
      permissions is :kept
    } else {
      any Table.new_file_permissions returned given { given == permissions }
    }
  }

  // The catalog counts the new rows. It names the base that was in use, or one that's been saved.
  claim before trailer(catalog) {
    catalog.row_count == row_count
      and catalog.full_pages == (old @table).catalog.full_pages
      and catalog.last_page == (old @table).catalog.last_page
  }

  claim before trailer(catalog) {
    catalog.base == old_base
      or (catalog.base is some(base)
        and saving.save(folder, base_name(base.row_count), _, _) returned :saved)
  }

  // Only a base is ever removed, and only once a catalog that doesn't name it has been saved.
  claim before io.remove(path, _) {
    saving.save(folder, catalog_name, _, _) returned :saved
      and last trailer(catalog) returned _
      and any base_path(within, count) returned removed {
        path == removed and within == folder and catalog.base?.row_count != count
      }
  }

  claim if succeeds { saving.save(folder, catalog_name, _, _) returned :saved }

  claim never uses files except [
    files.read,
    io.File.sync,
    saving.save,
    Writer.add,
    Holding.make_room,
    io.remove,
  ]

  @rows_file.sync()
  has_new_base = @table.catalog.needs_new_base()
  if has_new_base { @write_base() }
  outcome = saving.save(copy @table.folder, catalog_name, :kept, (edit out) => {
    if not has_new_base { @table.catalog.trees = @write_trees(false, edit out) }
    out.add(trailer(@table.catalog))
  })

  if outcome is :unsettled(cause) { fail MaybeInserted { cause } }

  // Only now is it sure that no crash can bring back an earlier catalog. The insert has succeeded
  // even if this fails, and the next one tries again.
  remove_other_bases(@table.folder, @table.catalog.base) catch _ {}
}
