// An index on disk: a B+ tree that's written once, from entries that are already in order.
//
// Its leaves come first and are next to each other, so a range is read sequentially. A node above
// them has an entry for each child, with the child's greatest key and its page.
import cursor
import io
import ./entries { Entry, Place }
import ./pages { Head, Meter, PageSize }
import ./schema { Range }

// A tree with no entries has no levels.
pub data Tree { levels: u8 = 0, root: Size = 0, leaves_end: Size = 0 }

// Writes one level, and returns the entries for the level above.
fn write_level<E>(
  page_size: PageSize,
  edit next_page: Size,
  next: fn() -> Entry? fails E,
  write: fn([u8]) fails io.Error,
) -> List<Entry> {
  var parents = List<Entry>(), upcoming = next()
  while upcoming is not none {
    var contents = List<u8>(), count = 0, greatest = List<u8>()
    while upcoming is some(entry) {
      size = contents.size
      entry.write(edit contents)

      // A node takes two entries however long they are, or the levels might never narrow to a root.
      if count >= 2 and contents.size > page_size - pages.header_size {
        contents.truncate(size)
        break
      }

      count += 1
      greatest = entry.key
      upcoming = next()
    }

    block = pages.padded_block(next_page, contents, page_size)
    write(block)
    parents.push(Entry { key: greatest, place: Place { page: next_page, slot: 0 } })
    next_page += block.size / page_size
  }

  parents
}

// Writes a tree of the entries that `next` gives, from `next_page` on.
pub fn write_tree<E>(
  page_size: PageSize,
  edit next_page: Size,
  next: fn() -> Entry? fails E,
  write: fn([u8]) fails io.Error,
) -> Tree {
  var level = write_level(page_size, edit next_page, next, write), levels: u8 = 1
  if level.is_empty() { return Tree {} }
  leaves_end = next_page
  while level.size > 1 {
    var children = level.reversed()
    level = write_level(page_size, edit next_page, () => children.pop(), write)
    levels += 1
  }

  Tree { levels, root: level[0].place.page, leaves_end }
}

// Goes through the entries whose keys are in a range, in index order.
pub type Walk {
  file: read io.File,
  page_size: PageSize,
  range: Range,
  next_page: Size,
  leaves_end: Size,
  head: Head = Head.new(),
  leaf: Deque<Entry> = Deque(),
}

// Descends to the first leaf that can have a key in the range.
pub fn Tree.walk(
  self,
  file: io.File,
  page_size: PageSize,
  range: Range,
  edit meter: Meter,
) -> Walk {
  var walk = Walk { file, page_size, range, next_page: @root, leaves_end: @leaves_end }
  for _ in 1..@levels {
    children = walk.read_node(edit meter)
    child = children.first_where(entry => not range.starts_after(entry.key)) else {
      walk.next_page = @leaves_end
      break
    }

    walk.next_page = child.place.page
  }

  walk
}

fn Walk.read_node(edit self, edit meter: Meter) -> List<Entry> {
  page = @next_page
  block = pages.read_block(@file, @page_size, page)
  @head.transfer(page, block.next_page - page, edit meter)
  @next_page = block.next_page

  var input = cursor.new(block.contents), node = List<Entry>()
  while not input.is_at_end() {
    node.push(Entry.read(edit input) catch _ { fail pages.damaged_page(@file, page) })
  }

  node
}

pub fn Walk.next(edit self, edit meter: Meter) -> Entry? {
  while @leaf.is_empty() and @next_page < @leaves_end {
    for entry in take @read_node(edit meter) {
      if @range.ends_before(entry.key) {
        @next_page = @leaves_end
        break
      }

      if not @range.starts_after(entry.key) { @leaf.push_back(entry) }
    }
  }

  @leaf.pop_front()
}
