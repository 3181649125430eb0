// Sorted stretches of held rows, in memory or in a file, and how they're merged.
//
// A segment is a series of blocks with no padding. A block's contents are where its last record
// starts, and then its records. A segment that's in a file only keeps one block in memory.
import io
import ./buffers { Buffer }
import ./pages { Meter, PageSize }
import ./records { Item }

const largest_block = 8192
const records_start = pages.header_size + 4

// A block only outgrows this if it has a single record.
pub fn block_size(page_size: PageSize) -> Size { min(page_size, largest_block) }

// Returns the blocks of a segment. Segments with other seeds end their blocks in other places, so
// that a merge doesn't have to take a block from each of them at once.
pub fn pack(bytes: [u8], order: [Item], page_size: PageSize, seed: Size) -> List<u8> {
  size = block_size(page_size)
  var blocks = Buffer(bytes.size + bytes.size / 128 + 8192), next: Size = 0
  var room = size / 8 + Int((u64(seed) *% 0x9e37_79b9_7f4a_7c15).mul_high(u64(size - size / 8)))
  while next < order.size {
    first = order[next].start()
    blocks.add_with(
      max(size, records_start + records.end_at(bytes, first) - first),
      (edit block) => {
        var end: Size = records_start, last_at: Size = records_start
        while next < order.size {
          start = order[next].start()
          record = bytes[start..records.end_at(bytes, start)]
          if end + record.size > room and end > records_start { break }
          last_at = end
          end = buffers.store(edit block, end, record)
          next += 1
        }

        block.store_le32(4, u32(end - pages.header_size))
        block.store_le32(pages.header_size, u32(last_at))
        end
      },
    )

    room = size
  }

  blocks.into_list()
}

fn block_end(blocks: [u8], start: Size) -> Size {
  start + pages.header_size + Int(blocks.load_le32(start + 4))
}

// Fills in the checksums of blocks that will start at this offset of their segment.
pub fn seal(edit blocks: [u8], offset: Size) {
  var start: Size = 0
  while start < blocks.size {
    end = block_end(blocks, start)
    blocks.store_le32(start, pages.checksum(offset + start, blocks[start + pages.header_size..end]))
    start = end
  }
}

// Where a spilled segment is. The blocks from `next` to `size` are yet to be read.
pub data Spill {
  file: Size,
  position: Size,     // of the first block that was written
  skipped: Size = 0,  // the bytes of the segment before that block
  next: Size,
  size: Size,
  generation: Size = 0,  // how many merges its rows have been through
  has_been_read: Bool = false,
}

pub type Segment {
  bytes: List<u8>,
  at: Size = 0,     // the next record
  start: Size = 0,  // of the block that it's in
  end: Size = 0,
  // enough of the block's last record to compare it, without a trip to the block
  last: List<u8> = [],
  pub readonly spill: Spill? = none,
}

// There has to be a block.
pub fn Segment.new(take blocks: List<u8>) -> Segment {
  var segment = Segment { bytes: blocks }
  segment.enter_block(0)
  segment
}

// Opens the blocks that have been written to a file.
pub fn Segment.of_spill(
  spill: Spill,
  files: [io.File],
  page_size: PageSize,
  edit meter: Meter,
) -> Segment {
  var segment = Segment { bytes: [], spill }
  segment.next_block(files, page_size, edit meter)
  segment
}

fn Segment.enter_block(edit self, start: Size) {
  (@start, @at, @end) = (start, start + records_start, block_end(@bytes, start))
  @last.clear()
  @last.extend(records.head_at(@bytes, start + Int(@bytes.load_le32(start + pages.header_size))))
}

pub fn Segment.is_used_up(self) -> Bool { @at == @end }

// What it takes in memory, beyond the block that a spilled segment keeps.
pub fn Segment.footprint(self) -> Size {
  if @spill is none { @bytes.size } else { 0 }
}

// The blocks in memory that come after the one that it's on.
pub fn Segment.later_blocks(self) -> [u8] { @bytes[@end..] }

// Lets go of the later blocks, which have been written at this position of a file.
pub fn Segment.note_spilled(edit self, file: Size, position: Size) {
  @spill = Spill { file, position, skipped: @end, next: @end, size: @bytes.size }
  var block = List<u8>()
  block.reserve_exact(if @end < @bytes.size { max(@end - @start, largest_block) } else { 0 })
  block.extend(@bytes[@start..@end])
  @bytes = block
  (@start, @at, @end) = (0, @at - @start, @end - @start)
}

// Goes on to the next block, if there is one.
fn Segment.next_block(edit self, files: [io.File], page_size: PageSize, edit meter: Meter) {
  @at = @end
  edit spill = @spill else {
    if @end < @bytes.size { @enter_block(@end) }
    return
  }

  left = spill.size - spill.next
  if left == 0 { return }
  file = files[spill.file]
  done = spill.next - spill.skipped
  page = done / page_size
  @bytes.grow_to(block_size(page_size), 0)
  read_size = min(block_size(page_size), left)
  is_read = pages.read_into(file, spill.position + done, edit @bytes[..read_size])
  size = block_end(@bytes, 0)
  if not is_read or size > left { fail pages.damaged_page(file, page) }
  if size > read_size {
    @bytes = file.read_exact(spill.position + done, size) else fail pages.damaged_page(file, page)
  }

  if pages.unseal(spill.next, @bytes) is none { fail pages.damaged_page(file, page) }

  meter.pages += (done + size).ceil_div(page_size) - done.ceil_div(page_size)
  meter.seeks += Int(not spill.has_been_read)
  spill.has_been_read = true
  spill.next += size
  @enter_block(0)
}

// Moves the records that are left in a segment in memory.
pub fn Segment.unpack(take self, edit into: Buffer) {
  into.add(@bytes[@at..@end])
  while @end < @bytes.size {
    @enter_block(@end)
    into.add(@bytes[@at..@end])
  }
}

fn ends_block_before(a: Segment, b: Segment) -> Bool { records.is_before(a.last, 0, b.last, 0) }

// Moves the records that come before `bound`. The block's last record mustn't.
inline fn Segment.take_before(edit self, bound: [u8], edit into: List<u8>) {
  var end = @at
  while records.is_before(@bytes, end, bound, 0) { end = records.end_at(@bytes, end) }
  if end > @at { into.extend(@bytes[@at..end]) }
  @at = end
}

fn take_all_before(edit segments: [Segment], chosen: [Size], bound: [u8], edit into: List<u8>) {
  for turn, at in chosen {
    // Another core may have had the blocks last, so this asks early for those that are coming up.
    if chosen.get(turn + 2) is some(later) {
      for line in 0..16 {
        segments[later].bytes.prefetch(segments[later].at + 64 * line)
      }
    }

    segments[at].take_before(bound, edit into)
  }
}

// Cuts some segments into slices that any core can sort. Every record in a slice comes before
// every record in the next.
pub type Merge {
  pub segments: List<Segment>,
  pub meter: Meter,
  page_size: PageSize,
  until: List<u8>?,   // It stops before this record.
  queue: Heap<Size>,  // the segments, by the last record of their blocks
}

pub fn Merge.new(
  take segments: List<Segment>,
  meter: Meter,
  page_size: PageSize,
  take until: List<u8>?,
) -> Merge {
  var due = List<Size>()
  for at, segment in segments {
    if not (until is some(bound) and records.is_before(bound, 0, segment.bytes, segment.at)) {
      due.push(at)
    }
  }

  queue = Heap.of(due, (a, b) => ends_block_before(segments[a], segments[b]))
  Merge { segments, meter, page_size, until, queue }
}

// Takes the blocks that end first, until they add up to `size`, and then whatever comes before the
// last of those from the other segments.
pub fn Merge.next_slice(edit self, files: [io.File], size: Size) -> List<u8>? {
  var slice = List<u8>(), bound = List<u8>(), taken: Size = 0

  // Each slice visits every segment, so with very many of them it has to be larger.
  wanted = max(size, @queue.size * block_size(@page_size) / 16)
  while taken < wanted {
    first = @queue.peek() else return if slice.size > 0 { slice } else { none }
    edit segment = @segments[first]
    if @until is some(until) and not records.is_before(segment.last, 0, until, 0) {
      take_all_before(edit @segments, @queue.unordered(), until, edit slice)
      @queue.clear()
      continue
    }

    if slice.size <= wanted / 16 < slice.size + segment.end - segment.at {
      slice.reserve_exact(wanted + wanted / 2)
    }

    slice.extend(segment.bytes[segment.at..segment.end])
    taken += segment.end - segment.start
    if taken >= wanted { bound = segment.last }
    segment.next_block(files, @page_size, edit @meter)
    if segment.is_used_up() {
      @queue.pop((a, b) => ends_block_before(@segments[a], @segments[b]))
    } else {
      @queue.replace_first(first, (a, b) => ends_block_before(@segments[a], @segments[b]))
    }
  }

  take_all_before(edit @segments, @queue.unordered(), bound, edit slice)
  slice
}
