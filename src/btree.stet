// An index on disk: two B+ trees, each written once, from entries that are already in order.
//
// A tree's leaves come first and are next to each other, so a range is read sequentially. A node
// above them has an entry for each child, with the child's greatest key and its page.
import file_changes { Writer }
import io
import ./buffers { Buffer }
import ./entries { Course, Direction, Entry, Place, Stored }
import ./keys
import ./pages { Head, Meter, PageSize, Stamp }
import ./schema { Range }

// Fewer and larger writes are much cheaper for the system.
const write_size = 256 << 10

// Each step back to an earlier leaf is a seek, so a long walk takes up to this much at a step.
const backward_read_size = 256 << 10

// A tree with no entries has no levels.
pub data Tree {
  levels: u8 = 0,
  root: Size = 0,
  leaves_end: Size = 0,
  stamp: Stamp = pages.unstamped,
}

// Writes a tree at the end of a file, a level at a time.
pub type Builder {
  out: Writer,
  page_size: PageSize,
  stamp: Stamp,
  unwritten: List<u8> = [],  // whole nodes
  node: Buffer = Buffer(),
  count: Size = 0,    // the entries in the node
  last_at: Size = 0,  // where the last of them starts
  parents: List<Entry> = [],
}

pub fn Builder.new(take out: Writer, page_size: PageSize) -> Builder {
  Builder { out, page_size, stamp: pages.new_stamp() }
}

fn Builder.next_page(self) -> Size { (@out.position() + @unwritten.size) / @page_size }

// A node takes two entries however long they are, or the levels might never narrow to a root.
inline fn Builder.has_room(self, size: Size) -> Bool {
  size <= @page_size - pages.header_size or @count < 2
}

// Adds an entry, which has to come after the earlier ones in index order.
pub inline fn Builder.add(edit self, key: [u8], place: Place) {
  if not @has_room(@node.size + entries.size_of(key, place)) { @end_node() }
  @last_at = @node.size
  @count += 1
  entries.put(edit @node, key, place)
}

// Does the same for entries that are already encoded. They begin at `start`, and have these ends.
pub fn Builder.add_encoded(edit self, bytes: [u8], start: Size, ends: [Size]) {
  var copied = start, at = start
  for end in ends {
    if not @has_room(@node.size + end - copied) {
      @node.add(bytes[copied..at])
      copied = at
      @end_node()
    }

    @last_at = @node.size + at - copied
    @count += 1
    at = end
  }

  @node.add(bytes[copied..at])
}

fn Builder.end_node(edit self) {
  page = @next_page()
  (last, _) = entries.stored_at(@node.contents(), @last_at) else panic("a node has an entry")
  @parents.push(Entry { key: last.key_in(@node.contents()), place: Place { page, slot: 0 } })
  pages.put_block(edit @unwritten, page, @node.contents(), @page_size, @stamp)
  @node.clear()
  @count = 0
  if @unwritten.size >= write_size {
    @out.add(@unwritten)
    @unwritten.clear()
  }
}

// Returns the entries for the level above.
fn Builder.end_level(edit self) -> List<Entry> {
  if @count > 0 { @end_node() }
  @parents.take()
}

// Writes the levels above the leaves, and gives the file back.
pub fn Builder.finish(take self) -> (Tree, Writer) {
  var level = @end_level(), levels: u8 = 1
  if level.is_empty() { return (Tree {}, take @out) }
  leaves_end = @next_page()
  while level.size > 1 {
    for child in level { @add(child.key, child.place) }
    level = @end_level()
    levels += 1
  }

  @out.add(@unwritten)
  (Tree { levels, root: level[0].place.page, leaves_end, stamp: @stamp }, take @out)
}

// A node of a tree. A leaf's height is 0.
data Branch {
  page: Size,
  height: Size,
  values_before: Size = 0,    // how many of the range's values are less than an earlier node's key
  follows_gap: Bool = false,  // The walk skips the node before it.
}

// A leaf that's been read before its turn, and its entries in the walk's order.
data Leaf { node: List<u8>, stored: List<Stored> }

// What a walk has yet to visit, if it's descending or only wants some values. A leaf doesn't say
// where the one before it starts, or the next with a value, so that has to come from the nodes
// above. In both lists, the last is the next.
type Trail { unread: List<Branch> = [], waiting: List<Leaf> = [], leaves_per_read: Size = 1 }

// The entries of one tree whose keys are in a range. An ascending walk only reads a leaf once it's
// needed.
type Leaves {
  page_size: PageSize,
  stamp: Stamp,
  range: Range,
  course: Course,
  next_page: Size,
  leaves_end: Size,
  head: Head = Head.new(),
  node: List<u8> = [],
  stored: List<Stored> = [],  // the node's entries
  at: Size = 0,               // the next of those
  trail: Trail = Trail {},
}

fn Leaves.follows_trail(self) -> Bool {
  @course.direction is :descending or @range.values is not none
}

// A node's keys never fall. The builder was given them in that order.
spec fn are_sorted(stored: [Stored], node: [u8]) -> Bool {
  (every entry in stored { entry.key_start <= entry.key_end <= node.size })
    and every j in 0..stored.size {
      every i in 0..j { not key_of(stored[j], node).less(key_of(stored[i], node)) }
    }
}

// A descending walk has turned its leaf's entries around.
spec fn are_reversed(stored: [Stored], node: [u8]) -> Bool {
  (every entry in stored { entry.key_start <= entry.key_end <= node.size })
    and every j in 0..stored.size {
      every i in 0..j { not key_of(stored[i], node).less(key_of(stored[j], node)) }
    }
}

spec fn key_of(entry: Stored, node: [u8]) -> [u8] {
  node.slice(entry.key_start, entry.key_end) else []
}

// Where a node's entries stop being before the range.
fn range_start(stored: [Stored], node: [u8], range: Range) -> Size {
  claim if are_sorted(stored, node) {
    every i, entry in stored {
      (i < result) == (range.from is some(from) and key_of(entry, node).less(from))
    }
  }

  stored.partition_point(entry => range.starts_after(entry.key_in(node)))
}

// Where they start to be beyond it.
fn range_end(stored: [Stored], node: [u8], range: Range) -> Size {
  claim if are_sorted(stored, node) {
    every i, entry in stored {
      (i >= result) == (range.to is some(to) and to.less(key_of(entry, node)))
    }
  }

  stored.partition_point(entry => not range.ends_before(entry.key_in(node)))
}

// Goes down to the first leaf that can have one of the walk's entries. A walk that follows a trail
// does that later.
fn Tree.leaves(
  self,
  file: io.File,
  page_size: PageSize,
  range: Range,
  course: Course,
  edit meter: Meter,
) -> Leaves {
  var leaves = Leaves {
    page_size,
    stamp: @stamp,
    range,
    course,
    next_page: @root,
    leaves_end: @leaves_end,
  }

  if leaves.follows_trail() and @levels > 0 {
    leaves.trail.unread.push(Branch { page: @root, height: Int(@levels) - 1 })
    return leaves
  }

  for height in reverse 1..Int(@levels) {
    leaves.read_node(file, edit meter)
    marked = leaves.marked_child(height, file, edit meter) else 0
    child = leaves.stored.get(max(leaves.at, marked))?.place
    leaves.next_page = child?.page else @leaves_end
    leaves.stored.clear()
    if child is none { break }
  }

  leaves
}

// Reads the next node, and goes to its first entry that isn't before the range.
fn Leaves.read_node(edit self, file: io.File, edit meter: Meter) {
  claim @range == old @range
  claim if succeeds and are_sorted(@stored, @node) {
    every i, entry in @stored {
      (i < @at) == (@range.from is some(from) and key_of(entry, @node).less(from))
    }
  }

  page = @next_page
  block = pages.read_block(file, @page_size, page, @stamp)
  @head.transfer(page, block.next_page - page, edit meter)
  @next_page = block.next_page
  @node = take block.contents
  if not entries.list_stored(@node, edit @stored) { fail pages.damaged_page(file, page) }
  @at = range_start(@stored, @node, @range)
}

// In a node of this height, counts the children that end before the entry that the walk goes on
// after. A node only has their keys, so in a tie this halves the children by reading some.
fn Leaves.marked_child(edit self, height: Size, file: io.File, edit meter: Meter) -> Size? {
  mark = try @course.after
  @stored.partition_point(child => match keys.compare(child.key_in(@node), mark.key) {
    :less => true
    :equal => {
      var last = child.place, stored = List<Stored>()
      for _ in 0..height {
        block = pages.read_block(file, @page_size, last.page, @stamp)
        @head.transfer(last.page, block.next_page - last.page, edit meter)
        if not entries.list_stored(block.contents, edit stored) or stored.is_empty() {
          fail pages.damaged_page(file, last.page)
        }

        last = stored[stored.size - 1].place
      }

      last < mark.place
    }
    :greater => false
  })
}

// Goes past those of a leaf's entries that aren't after the mark. They're in the walk's order.
fn Leaves.pass_mark(edit self) {
  claim if (old @course).after is none { @at == old @at }

  if @course.after is none { return }
  @at = max(
    @at,
    @stored.partition_point(entry => not @course.has(entry.key_in(@node), entry.place)),
  )
}

// Returns false if there are no entries left.
fn Leaves.fill_forward(edit self, file: io.File, edit meter: Meter) -> Bool {
  claim if succeeds {
    result == @has_next() and (result or @next_page >= @leaves_end)
  }

  claim if succeeds {
    Leaves.cut_to_range.calls.size == Leaves.read_node.calls.size
  }

  while @at >= @stored.size {
    if @next_page >= @leaves_end { return false }
    @read_node(file, edit meter)
    @cut_to_range()
    @pass_mark()
  }

  true
}

// Drops the leaf's entries that are beyond the range. If there are any, so are the later leaves.
fn Leaves.cut_to_range(edit self) {
  spec whole = old @stored
  claim @stored.size <= whole.size and @stored == whole[..@stored.size]
  claim @at == old @at and @node == old @node
  claim @next_page == if @stored.size < whole.size { @leaves_end } else { old @next_page }
  claim if are_sorted(whole, @node) {
    every i, entry in whole {
      (i >= @stored.size) == (@range.to is some(to) and to.less(key_of(entry, @node)))
    }
  }

  end = range_end(@stored, @node, @range)
  if end < @stored.size { @next_page = @leaves_end }
  @stored.truncate(end)
}

// Does the same as `fill_forward`, with the leaves that the trail leads to.
fn Leaves.fill_from_trail(edit self, file: io.File, edit meter: Meter) -> Bool {
  claim if succeeds {
    result == @has_next() and (result or (@trail.unread.is_empty() and @trail.waiting.is_empty()))
  }

  while @at >= @stored.size {
    if @trail.waiting.pop() is some(leaf) {
      (@node, @stored, @at) = (leaf.node, leaf.stored, 0)
      @pass_mark()
      continue
    }

    next = @trail.unread.last() else return false
    if next.height > 0 { @open_branch(file, edit meter) } else { @read_leaves(file, edit meter) }
    @stored.clear()
  }

  true
}

// Replaces the trail's next node with those of its children that can have the walk's entries.
fn Leaves.open_branch(edit self, file: io.File, edit meter: Meter) {
  branch = @trail.unread.remove(@trail.unread.size - 1)
  @next_page = branch.page
  @read_node(file, edit meter)

  // The first child that ends beyond the range or the mark may still start before them.
  goes_up = @course.direction is :ascending
  var first = @at, last = range_end(@stored, @node, @range)
  if @marked_child(branch.height, file, edit meter) is some(marked) {
    if goes_up { first = max(first, marked) } else { last = min(last, marked) }
  }

  start = @trail.unread.size
  var follows_gap = false
  for at in first..min(last + 1, @stored.size) {
    var child = Branch { page: @stored[at].place.page, height: branch.height - 1, follows_gap }
    if @range.values is some(values) {
      // A tie may go on from one child to the next, so its keys start at the last of the one
      // before.
      child.values_before = if at == 0 {
        branch.values_before
      } else {
        values.count_below(@stored[at - 1].key_in(@node))
      }

      follows_gap = not values.has_any(child.values_before, @stored[at].key_in(@node))
    }

    if not follows_gap { @trail.unread.push(child) }
  }

  if goes_up { @trail.unread[start..].reverse() }
}

// Reads the trail's next leaves in the file's order. Going down, it takes twice as many each time,
// as long as they're next to each other.
fn Leaves.read_leaves(edit self, file: io.File, edit meter: Meter) {
  goes_up = @course.direction is :ascending
  coming = @trail.unread.last_items(@trail.leaves_per_read)
  neighbors = coming[(coming.find_last_where(branch => branch.follows_gap) else 0)..]
  count = neighbors.count(branch => branch.height == 0)
  for leaf in @trail.unread.split_off(@trail.unread.size - count) {
    @next_page = leaf.page
    @read_node(file, edit meter)
    @cut_to_range()
    if not @has_next() { continue }
    var stored = if goes_up { copy @stored[@at..] } else { @stored[@at..].reversed() }
    if @range.values is some(values) { stored.retain(entry => values.has(entry.key_in(@node))) }
    @trail.waiting.push(Leaf { node: @node.take(), stored })
  }

  if goes_up { return }
  @trail.leaves_per_read = min(2 * @trail.leaves_per_read, backward_read_size.ceil_div(@page_size))
}

fn Leaves.fill(edit self, file: io.File, edit meter: Meter) -> Bool {
  if @follows_trail() {
    @fill_from_trail(file, edit meter)
  } else {
    @fill_forward(file, edit meter)
  }
}

inline fn Leaves.has_next(self) -> Bool { @at < @stored.size }
inline fn Leaves.next_key(self) -> [u8] { @stored[@at].key_in(@node) }

// Returns the position of the first entry in this leaf that has to wait.
inline fn Leaves.first_waiting(self, waits: fn([u8]) -> Bool) -> Size {
  if not waits(@stored[@stored.size - 1].key_in(@node)) { return @stored.size }
  var at = @at
  while not waits(@stored[at].key_in(@node)) { at += 1 }
  at
}

// The files of an index's two trees. Every row in the newer tree was inserted after those in the
// older one.
pub data Files { older: io.File?, newer: io.File }

// Goes through the entries whose keys are in a range, in index order or its reverse. The two trees
// take turns.
pub type Walk {
  direction: Direction,
  older: Leaves,
  newer: Leaves,
  is_newer_turn: Bool = false,
  turn_end: Size = 0,  // a position in the leaf of the tree whose turn it is
}

pub fn Walk.new(
  older: Tree,
  newer: Tree,
  files: Files,
  page_size: PageSize,
  range: Range,
  edit meter: Meter,
  course: Course = Course {},
) -> Walk {
  Walk {
    direction: course.direction,
    older: older.leaves(files.of_older(), page_size, range, course, edit meter),
    newer: newer.leaves(files.newer, page_size, range, course, edit meter),
  }
}

// Notes that another walk through the same trees was the last to read their files.
pub fn Walk.take_over_from(edit self, other: Walk) {
  (@older.head, @newer.head) = (other.older.head, other.newer.head)
}

// An empty tree is never read, so it can do without a file of its own.
fn Files.of_older(self) -> read io.File {
  if @older is some(file) { file } else { @newer }
}

// Returns false if there are no entries left.
fn Walk.fill(edit self, files: Files, edit meter: Meter) -> Bool {
  if (if @is_newer_turn { @newer.at } else { @older.at }) < @turn_end { return true }
  @turn_end = 0
  has_older = @older.fill(files.of_older(), edit meter)
  has_newer = @newer.fill(files.newer, edit meter)
  if not has_older and not has_newer { return false }
  @start_turn()
  true
}

spec fn Leaves.key_at(self, at: Int) -> [u8] {
  if @stored.get(at) is some(entry) { key_of(entry, @node) } else { [] }
}

inline fn Walk.is_newer_first(self, newer_key: [u8], older_key: [u8]) -> Bool {
  keys.is_less(newer_key, older_key) == (@direction is :ascending)
}

// Chooses the tree whose next entry comes first, and how many of its entries can go.
fn Walk.start_turn(edit self) {
  proved require @older.has_next() or @newer.has_next()
  claim identical(@older, old @older) and identical(@newer, old @newer)

  // No entry goes ahead of the other tree's next one. Of equal keys, the older tree's go first.
  spec goes_up = (old @direction) is :ascending
  claim if goes_up
      and @is_newer_turn
      and @older.has_next()
      and are_sorted(@newer.stored, @newer.node) {
    every at in @newer.at..@turn_end { @newer.key_at(at).less(@older.key_at(@older.at)) }
  }

  claim if goes_up
      and not @is_newer_turn
      and @newer.has_next()
      and are_sorted(@older.stored, @older.node) {
    every at in @older.at..@turn_end { not @newer.key_at(@newer.at).less(@older.key_at(at)) }
  }

  // Going down, the greater key goes first, and of equal keys the newer tree's.
  claim if not goes_up
      and @is_newer_turn
      and @older.has_next()
      and are_reversed(@newer.stored, @newer.node) {
    every at in @newer.at..@turn_end { not @newer.key_at(at).less(@older.key_at(@older.at)) }
  }

  claim if not goes_up
      and not @is_newer_turn
      and @newer.has_next()
      and are_reversed(@older.stored, @older.node) {
    every at in @older.at..@turn_end { @newer.key_at(@newer.at).less(@older.key_at(at)) }
  }

  // The turn isn't empty.
  claim if @is_newer_turn { @newer.at < @turn_end } else { @older.at < @turn_end }

  (has_older, has_newer) = (@older.has_next(), @newer.has_next())
  @is_newer_turn =
    not has_older or (has_newer and @is_newer_first(@newer.next_key(), @older.next_key()))
  @turn_end = if @is_newer_turn {
    @newer.first_waiting(key => has_older and not @is_newer_first(key, @older.next_key()))
  } else {
    @older.first_waiting(key => has_newer and @is_newer_first(@newer.next_key(), key))
  }
}

// Goes past each entry for which `passes` is true, and stops at the first other one. Returns false
// if there's no such entry.
pub inline fn Walk.pass_while<E>(
  edit self,
  files: Files,
  edit meter: Meter,
  passes: fn([u8], Place) -> Bool fails E,
) -> Bool {
  while @fill(files, edit meter) {
    end = @turn_end
    edit leaves = if @is_newer_turn { @newer } else { @older }
    for offset, entry in leaves.stored[leaves.at..end] {
      if not passes(entry.key_in(leaves.node), entry.place) {
        leaves.at += offset
        return true
      }
    }

    leaves.at = end
  }

  false
}

pub fn Walk.next(edit self, files: Files, edit meter: Meter) -> Entry? {
  if not @fill(files, edit meter) { return none }
  edit leaves = if @is_newer_turn { @newer } else { @older }
  entry = leaves.stored[leaves.at]
  leaves.at += 1
  Entry { key: entry.key_in(leaves.node), place: entry.place }
}
