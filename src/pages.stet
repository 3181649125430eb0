// Files that are made of pages, and what it costs to read them.
//
// Everything on disk is in a block: a checksum, a length, that many bytes of contents, and zeros up
// to the end of a page. A block of table rows is always one page. Others may take several.
import crc
import io

pub type PageSize = Int where 64 <= it <= 1 << 24

pub const header_size = 8

// What was read isn't what was written.
pub data Damaged { what: Text }

Damaged is Shown {
  fn text(self) -> LogLine { "damaged data in {@what}" }
}

// Says whose a block is. A table's rows have one and so does each tree, and the catalog keeps them.
pub type Stamp = u32

// For blocks that no other file refers to, and for those that earlier releases wrote.
pub const unstamped: Stamp = 0

pub fn new_stamp() -> Stamp {
  claim result != unstamped

  u32(1 + Random.below(u32.max_value()))
}

// The checksum covers the stamp and the page's number, so a block that's from another table or in
// the wrong place doesn't pass.
pub fn checksum(page: Size, contents: [u8], stamp: Stamp = unstamped) -> u32 {
  crc.crc32c(crc.crc32c(stamp, u64(page).le_bytes()), contents)
}

// Returns the block for this page, without its padding.
pub fn seal(page: Size, contents: [u8]) -> List<u8> {
  var block = List<u8>()
  block.put_le32(checksum(page, contents))
  block.put_le32(u32(contents.size))
  block.extend(contents)
  block
}

// Returns a block's contents, or none if it's damaged.
pub fn unseal(page: Size, block: [u8], stamp: Stamp = unstamped) -> [u8]? {
  contents = try block.slice(header_size, header_size + try block.le32(4))
  if block.le32(0) == checksum(page, contents, stamp) { contents } else { none }
}

// Appends the block for this page to whole pages.
pub fn put_block(
  edit out: List<u8>,
  page: Size,
  contents: [u8],
  page_size: PageSize,
  stamp: Stamp,
) {
  out.put_le32(checksum(page, contents, stamp))
  out.put_le32(u32(contents.size))
  out.extend(contents)
  out.grow_to(out.size.round_up(page_size), 0)
}

// Counts the pages that are read or written. A transfer is a seek unless it starts where the one
// before it in the same file ended.
pub data Meter { pages: Size = 0, seeks: Size = 0 }

// A page that follows the one before it costs 1, and one that needs a seek costs `seek_cost`.
pub fn Meter.cost(self, seek_cost: Size) -> Int { @pages - @seeks + @seeks * seek_cost }

pub fn Meter.plus(self, other: Meter) -> Meter {
  Meter { pages: @pages + other.pages, seeks: @seeks + other.seeks }
}

// Where the last transfer in a file ended.
pub type Head { next_page: Size? = none }

pub fn Head.new() -> Head { Head {} }

pub fn Head.transfer(edit self, first: Size, count: Size, edit meter: Meter) {
  meter.pages += count
  if @next_page != first { meter.seeks += 1 }
  @next_page = first + count
}

pub fn damaged_page(file: io.File, page: Size) -> Damaged {
  Damaged { what: "page {page} of {file.name}" }
}

// Fills a buffer from a file, and returns false if the file ends first. Unlike `File.read_at`, it
// never hands the read to another thread.
pub fn read_into(file: io.File, at: Size, edit buffer: [u8]) -> Bool {
  // It only asks for the buffer's bytes, and never again for one that it's been given.
  claim before Disk.read_at(_, from, into) {
    at <= from
      and from + into.size == at + (old buffer).size
      and every Disk.read_at(_, earlier, _) returned answer {
        answer is :ok(count) and earlier + count <= from
      }
  }

  var done: Size = 0
  while done < buffer.size {
    match Disk.read_at(file.handle, at + done, edit buffer[done..]) {
      :ok(0) => return false
      :ok(count) => done += count
      :failed(reason) => fail file.error(reason)
    }
  }

  true
}

// A block's contents, and the page after it.
pub data Block { contents: List<u8>, next_page: Size }

// Reads the block that starts at `page`, however many pages it has.
pub fn read_block(file: io.File, page_size: PageSize, page: Size, stamp: Stamp) -> Block {
  start = page.checked_mul(page_size) else fail damaged_page(file, page)
  var block = file.read_exact(start, page_size) else fail damaged_page(file, page)
  size = (header_size + Int(block.load_le32(4))).round_up(page_size)
  if size > page_size {
    if size > file.size() - start { fail damaged_page(file, page) }
    rest = file.read_exact(start + page_size, size - page_size) else fail damaged_page(file, page)
    block.extend(rest)
  }

  contents = unseal(page, block, stamp) else fail damaged_page(file, page)
  Block { contents, next_page: page + size / page_size }
}
