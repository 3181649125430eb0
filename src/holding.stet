// Holds rows until their turn comes. It's a priority queue that spills to disk.
//
// When the rows in memory outgrow their allowance, they're written in order to a temporary file.
// The least row is then either in memory, or at the front of one of those files. The files have no
// names, so they go away however the program ends.
import cursor
import file_changes
import io
import ./entries { Entry }
import ./pages { Head, Meter, PageSize }

// Each open file keeps a page in memory, so this many of one generation are merged into one.
const merge_width = 16

// About what a held row takes in memory, beyond its own bytes.
const row_overhead = 96

// The rows in memory take at most `memory` bytes, and the rest spill to files in `spill_folder`.
// A core works on about `piece_bytes` at a time.
pub data Space { memory: Size, spill_folder: Path, piece_bytes: Size = 256 << 10 }

pub data Held { entry: Entry, row: List<u8> }

fn is_before(a: Held, b: Held) -> Bool { a.entry < b.entry }
fn Held.footprint(self) -> Int { @entry.key.size + @row.size + row_overhead }

// A sorted file of rows, which is read from the front.
type Spill {
  file: io.File,
  page_size: PageSize,
  generation: Size,  // how many merges its rows have been through
  page_count: Size = 0,
  next_page: Size = 0,
  head: Head = Head.new(),
  buffer: Deque<Held> = Deque(),  // This is only empty once the file is used up.
}

fn Spill.front(self) -> read Held { @buffer[0] }
fn is_spill_before(a: Spill, b: Spill) -> Bool { is_before(a.front(), b.front()) }

fn Spill.write_block(edit self, contents: [u8], edit meter: Meter) {
  block = pages.padded_block(@page_count, contents, @page_size)
  @file.write_at(@page_count * @page_size, block)
  @head.transfer(@page_count, block.size / @page_size, edit meter)
  @page_count += block.size / @page_size
}

fn Spill.refill(edit self, edit meter: Meter) {
  if not @buffer.is_empty() or @next_page == @page_count { return }
  block = pages.read_block(@file, @page_size, @next_page)
  @head.transfer(@next_page, block.next_page - @next_page, edit meter)
  var input = cursor.new(block.contents)
  while not input.is_at_end() {
    @buffer.push_back(Held { entry: Entry.read(edit input), row: input.length_prefixed() })
  }

  @next_page = block.next_page
}

// Writes the rows that `next` gives, of which there must be at least one, in order.
fn write_spill<E>(
  folder: Path,
  page_size: PageSize,
  generation: Size,
  edit meter: Meter,
  next: fn(edit Meter) -> Held? fails E,
) -> Spill {
  var spill = Spill { file: file_changes.create_unnamed(folder), page_size, generation }
  var contents = List<u8>()
  while next(edit meter) is some(held) {
    start = contents.size
    held.entry.write(edit contents)
    cursor.put_length_prefixed(edit contents, held.row)
    if start > 0 and contents.size > page_size - pages.header_size {
      spill.write_block(contents[..start], edit meter)
      contents.remove_range(0, start)
    }
  }

  spill.write_block(contents, edit meter)
  spill.refill(edit meter)
  spill
}

fn pop_least(edit spills: Heap<Spill>, edit meter: Meter) -> Held? {
  var spill = try spills.pop(is_spill_before)
  least = spill.buffer.pop_front()
  spill.refill(edit meter)
  if not spill.buffer.is_empty() { spills.push(spill, is_spill_before) }
  least
}

pub type Holding {
  space: Space,
  page_size: PageSize,
  in_memory: Heap<Held> = Heap(),
  footprint: Int = 0,
  spills: Heap<Spill> = Heap(),
}

pub fn Holding.new(space: Space, page_size: PageSize) -> Holding { Holding { space, page_size } }

pub fn Holding.push(edit self, take held: Held, edit meter: Meter) {
  @footprint += held.footprint()
  @in_memory.push(held, is_before)
  if @footprint > @space.memory { @spill(edit meter) }
}

// Removes the row that comes first in index order.
pub fn Holding.pop(edit self, edit meter: Meter) -> Held? {
  is_on_disk = @spills.peek() is some(spill)
    and not (@in_memory.peek() is some(first) and is_before(first, spill.front()))
  if is_on_disk { return pop_least(edit @spills, edit meter) }
  least = try @in_memory.pop(is_before)
  @footprint -= least.footprint()
  least
}

fn Holding.spill(edit self, edit meter: Meter) {
  var rows = replace(edit @in_memory, Heap()).into_list()
  rows.sort_with((a, b) => is_before(b, a))
  @footprint = 0
  spill = write_spill(@space.spill_folder, @page_size, 0, edit meter, (edit _reads) => rows.pop())
  @spills.push(spill, is_spill_before)

  var generation: Size = 0
  while @spills.unordered().count(other => other.generation == generation) >= merge_width {
    @merge(generation, edit meter)
    generation += 1
  }
}

fn Holding.merge(edit self, generation: Size, edit meter: Meter) {
  var merging = Heap<Spill>()
  for spill in take replace(edit @spills, Heap()).into_list() {
    edit heap = if spill.generation == generation { merging } else { @spills }
    heap.push(spill, is_spill_before)
  }

  merged = write_spill(
    @space.spill_folder,
    @page_size,
    generation + 1,
    edit meter,
    (edit reads) => { pop_least(edit merging, edit reads) },
  )

  @spills.push(merged, is_spill_before)
}
