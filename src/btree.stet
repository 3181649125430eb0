// An index on disk: a B+ tree that's written once, from entries that are already in order.
//
// Its leaves come first and are next to each other, so a range is read sequentially. A node above
// them has an entry for each child, with the child's greatest key and its page.
import file_changes { Writer }
import io
import ./entries { Entry, Place, Stored }
import ./pages { Head, Meter, PageSize }
import ./schema { Range }

// Fewer and larger writes are much cheaper for the system.
const write_size = 256 << 10

// A tree with no entries has no levels.
pub data Tree { levels: u8 = 0, root: Size = 0, leaves_end: Size = 0 }

// Writes a tree at the end of a file, a level at a time.
pub type Builder {
  out: Writer,
  page_size: PageSize,
  unwritten: List<u8> = [],  // whole nodes
  node: List<u8> = [],
  count: Size = 0,    // the entries in the node
  last_at: Size = 0,  // where the last of them starts
  parents: List<Entry> = [],
}

pub fn Builder.new(take out: Writer, page_size: PageSize) -> Builder { Builder { out, page_size } }
fn Builder.next_page(self) -> Size { (@out.position() + @unwritten.size) / @page_size }

// Adds an entry, which has to come after the earlier ones in index order.
pub inline fn Builder.add(edit self, key: [u8], place: Place) {
  var start = @node.size
  entries.put(edit @node, key, place)

  // A node takes two entries however long they are, or the levels might never narrow to a root.
  if @node.size > @page_size - pages.header_size and @count >= 2 {
    @end_node(start)
    start = 0
  }

  @last_at = start
  @count += 1
}

// Makes a node of the entries before `end`.
fn Builder.end_node(edit self, end: Size) {
  page = @next_page()
  (last, _) = entries.stored_at(@node, @last_at) else panic("a node has an entry")
  @parents.push(Entry { key: last.key_in(@node), place: Place { page, slot: 0 } })
  pages.put_block(edit @unwritten, page, @node[..end], @page_size)
  @node.remove_range(0, end)
  @count = 0
  if @unwritten.size >= write_size {
    @out.add(@unwritten)
    @unwritten.clear()
  }
}

// Returns the entries for the level above.
fn Builder.end_level(edit self) -> List<Entry> {
  if @count > 0 { @end_node(@node.size) }
  @parents.take()
}

// Writes the levels above the leaves, and gives the file back.
pub fn Builder.finish(take self) -> (Tree, Writer) {
  var level = @end_level(), levels: u8 = 1
  if level.is_empty() { return (Tree {}, take @out) }
  leaves_end = @next_page()
  while level.size > 1 {
    for child in level { @add(child.key, child.place) }
    level = @end_level()
    levels += 1
  }

  @out.add(@unwritten)
  (Tree { levels, root: level[0].place.page, leaves_end }, take @out)
}

// Goes through the entries whose keys are in a range, in index order. It only reads a leaf once
// an entry is wanted from it.
pub type Walk {
  page_size: PageSize,
  range: Range,
  next_page: Size,
  leaves_end: Size,
  head: Head = Head.new(),
  node: List<u8> = [],
  stored: List<Stored> = [],  // the node's entries
  at: Size = 0,               // the next of those
}

// Descends to the first leaf that can have a key in the range.
pub fn Tree.walk(
  self,
  file: io.File,
  page_size: PageSize,
  range: Range,
  edit meter: Meter,
) -> Walk {
  var walk = Walk { page_size, range, next_page: @root, leaves_end: @leaves_end }
  for _ in 1..@levels {
    walk.read_node(file, edit meter)
    child = walk.stored.get(walk.at) else {
      walk.next_page = @leaves_end
      break
    }

    walk.next_page = child.place.page
    walk.stored.clear()
  }

  walk
}

// Reads the next node, and goes to its first entry that isn't before the range.
fn Walk.read_node(edit self, file: io.File, edit meter: Meter) {
  page = @next_page
  block = pages.read_block(file, @page_size, page)
  @head.transfer(page, block.next_page - page, edit meter)
  @next_page = block.next_page
  @node = take block.contents
  if not entries.list_stored(@node, edit @stored) { fail pages.damaged_page(file, page) }
  @at = @stored.partition_point(entry => @range.starts_after(entry.key_in(@node)))
}

// Returns false if there are no entries left.
fn Walk.fill(edit self, file: io.File, edit meter: Meter) -> Bool {
  while @at >= @stored.size {
    if @next_page >= @leaves_end { return false }
    @read_node(file, edit meter)
    end = @stored.partition_point(entry => not @range.ends_before(entry.key_in(@node)))
    if end < @stored.size { @next_page = @leaves_end }
    @stored.truncate(end)
  }

  true
}

// Goes past each entry for which `passes` is true, and stops at the first other one. Returns false
// if there's no such entry.
pub inline fn Walk.pass_while<E>(
  edit self,
  file: io.File,
  edit meter: Meter,
  passes: fn([u8], Place) -> Bool fails E,
) -> Bool {
  while @fill(file, edit meter) {
    for offset, entry in @stored[@at..] {
      if not passes(entry.key_in(@node), entry.place) {
        @at += offset
        return true
      }
    }

    @at = @stored.size
  }

  false
}

pub fn Walk.next(edit self, file: io.File, edit meter: Meter) -> Entry? {
  if not @fill(file, edit meter) { return none }
  entry = @stored[@at]
  @at += 1
  Entry { key: entry.key_in(@node), place: entry.place }
}
