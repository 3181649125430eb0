// Holds rows until their turn comes, and spills them to disk if they outgrow their allowance.
//
// The rows are kept in sorted segments, which are merged as they're released. The files have no
// names, so they go away however the program ends.
import cores
import file_changes
import io
import ./buffers { Buffer }
import ./pages { Meter, PageSize }
import ./records { Item }
import ./segments { Merge, Segment, Spill }
import ./streaming

// Only one core at a time can write to a file, so the spills are dealt out to several.
const file_count = 4

const usual_piece_bytes = 256 << 10

// The rows in memory take at most `memory` bytes, and the rest spill to files in `spill_folder`.
// A core works on about `piece_bytes` at a time.
pub data Space { memory: Size, spill_folder: Path, piece_bytes: Size = usual_piece_bytes }

// Someone who allows little memory for the rows doesn't want much spent on sorting them either.
pub fn Space.for_sorting(memory: Size, spill_folder: Path) -> Space {
  quarter = u64(min(memory, 4 * usual_piece_bytes) / 4)
  Space {
    memory,
    spill_folder,
    piece_bytes: Int(1 << quarter.bit_width()).clamp(32 << 10, usual_piece_bytes),
  }
}

// Rows on their way to being held. `size` is that of the records in the blocks.
pub type Batch = loose(List<u8>) | sorted(blocks: List<u8>, size: Size)

fn sorted_blocks(bytes: [u8], page_size: PageSize) -> List<u8> {
  seed = Int(records.address_at(bytes, 0))
  var blocks = segments.pack(bytes, records.in_order(bytes), page_size, seed)
  segments.seal(edit blocks, 0)
  blocks
}

// Sorts some records on the core that found them, if there are enough for a segment of their own.
pub fn Space.batch_of(self, take bytes: List<u8>, page_size: PageSize) -> Batch {
  if bytes.size > @piece_bytes / 8 {
    :sorted(sorted_blocks(bytes, page_size), bytes.size)
  } else {
    :loose(bytes)
  }
}

pub type Holding {
  space: Space,
  page_size: PageSize,
  pub readonly traffic: Meter = Meter {},
  size: Size = 0,  // of the records that have been pushed and not released
  loose: Buffer = Buffer(),
  held: List<Segment> = [],
  files: List<io.File> = [],
  file_sizes: [Size; file_count] = [0; file_count],
}

pub fn Holding.new(space: Space, page_size: PageSize) -> Holding { Holding { space, page_size } }

pub fn Holding.push(edit self, take batch: Batch) {
  match take batch {
    :sorted(blocks, size) => {
      @size += size
      @held.push(Segment(blocks))
    }
    :loose(bytes) => {
      @size += bytes.size
      @loose.add(bytes)
      if @loose.size >= 2 * @space.piece_bytes { @sort_loose() }
    }
  }
}

// Makes a segment of the loose rows. It takes in any small ones, or they'd pile up.
fn Holding.sort_loose(edit self) {
  if @loose.size == 0 { return }
  while @held.last() is some(last)
      and last.spill is none
      and last.footprint() <= min(2 * @loose.size, @space.piece_bytes / 8) {
    @held.remove(@held.size - 1).unpack(edit @loose)
  }

  @held.push(Segment(sorted_blocks(@loose.contents(), @page_size)))
  @loose.clear()
}

fn Holding.footprint(self) -> Int { @loose.size + @held.sum(segment => segment.footprint()) }

pub fn Holding.spare(self) -> Size { max(@space.memory - @footprint(), 0) }

// Spills rows until the rest are within the allowance, and any `extra` bytes.
pub fn Holding.make_room(edit self, extra: Size = 0) {
  memory = @space.memory + extra
  if @footprint() <= memory { return }
  @sort_loose()

  // The latest segments go first, since they're still in the cache. A few more than have to go
  // make the next spill worth its cost.
  var excess = @footprint() - max(memory - 4 * @space.piece_bytes, 0), chosen = List<Size>()
  for at, segment in reverse @held {
    if excess > 0 and segment.spill is none {
      chosen.push(at)
      excess -= segment.footprint()
    }
  }

  @spill(chosen)
  var generation: Size = 0
  while @held.count(segment => segment.spill?.generation == generation) >= @merge_width() {
    @merge(generation)
    generation += 1
  }
}

// Each spill keeps up to a page in memory, so this many of one generation are merged into one.
fn Holding.merge_width(self) -> Size { (16 * @space.piece_bytes / @page_size).clamp(16, 512) }

fn Holding.open_files(edit self, count: Size) {
  while @files.size < count {
    @files.push(file_changes.create_unnamed(@space.spill_folder))
  }
}

fn Holding.note_written(edit self, file: Size, size: Size) {
  @file_sizes[file] += size
  @traffic.pages += size.ceil_div(@page_size)
  @traffic.seeks += Int(size > 0)
}

// A segment that's to be written, and where.
data Write { segment: Size, file: Size, position: Size }

fn Holding.spill(edit self, chosen: [Size]) {
  @open_files(min(chosen.size, file_count))
  if @held.all(segment => segment.spill is none) { @file_sizes.fill(0) }
  var writes = List<Write>(), total = 0
  for turn, segment in chosen {
    (file, size) = (turn % file_count, @held[segment].later_blocks().size)
    writes.push(Write { segment, file, position: @file_sizes[file] })
    @note_written(file, size)
    total += size
  }

  if writes.size > 1 and total >= 4 * @space.piece_bytes {
    _ = cores.map(writes, write => @write(write))
  } else {
    for write in writes { @write(write) }
  }

  for write in writes {
    @held[write.segment].note_spilled(write.file, write.position)
  }
}

fn Holding.write(self, write: Write) {
  blocks = @held[write.segment].later_blocks()
  if not blocks.is_empty() { @files[write.file].write_at(write.position, blocks) }
}

// Merges the spills of one generation into a single one of the next.
fn Holding.merge(edit self, generation: Size) {
  var merging = List<Segment>()
  for segment in take @held.take() {
    edit list = if segment.spill?.generation == generation { merging } else { @held }
    list.push(segment)
  }

  (page_size, slice_size, position) = (@page_size, @space.piece_bytes, @file_sizes[0])
  (size, merge) = streaming.fold(
    Merge(merging, @traffic, page_size, none),
    (edit source) => source.next_slice(@files, slice_size),
    0,
    (take slice) => segments.pack(slice, records.in_order(slice), page_size, slice.size),
    (edit written, take blocks) => {
      segments.seal(edit blocks, written)
      @files[0].write_at(position + written, blocks)
      written += blocks.size
    },
  )

  @traffic = merge.meter
  @note_written(0, size)
  spill = Spill { file: 0, position, next: 0, size, generation: generation + 1 }
  @held.push(Segment.of_spill(spill, @files, page_size, edit @traffic))
}

// Takes out the rows that come before the record `until`, or all of them, a slice at a time. Any
// core may `render` a slice from its records in index order, and the results are added in order.
//
// The sort and the merge aren't proved, so their work is checked before any of it is added.
//
// With `room`, it stops after that many rows, and those that are left can't be relied on.
pub fn Holding.release<S: Owned, R: Copy + Owned, E: Copy>(
  edit self,
  take until: List<u8>?,
  room: Size?,
  take total: S,
  render: concurrent fn([u8], [Item]) -> R fails E,
  add: concurrent fn(edit S, take R) fails E,
) -> S {
  is_last = until is none
  @sort_loose()
  ((sum, passed), rest) = streaming.fold(
    Release { merge: Merge(@held.take(), @traffic, @page_size, until), room },
    (edit release) => release.next(@files, @space.piece_bytes),
    (total, Stretch {}),
    (take slice) => {
      order = records.in_order(slice.bytes)
      stretch = Stretch.of(slice.bytes, order)
      (render(slice.bytes, order.first_items(slice.room else order.size)), stretch)
    },
    (edit so_far, take part) => {
      so_far.1.extend(part.1)
      add(edit so_far.0, take part.0)
    },
  )

  @size -= passed.size
  if is_last and rest.room != 0 and @size != 0 { panic("every held row is released") }
  @traffic = rest.merge.meter
  @held = (take rest.merge.segments).into_filtered(segment => not segment.is_used_up())
  sum
}

// Records that have been checked to be in index order: the first, the last, and their whole size.
type Stretch { first: List<u8> = [], last: List<u8> = [], size: Size = 0 }

fn Stretch.of(bytes: [u8], order: [Item]) -> Stretch {
  claim records.is_whole_order(bytes, order) and result.size == bytes.size

  if not records.is_whole_order(bytes, order) {
    panic("a slice is sorted, and keeps each row once")
  }

  Stretch {
    first: records.head_at(bytes, order[0].start()),
    last: records.head_at(bytes, order[order.size - 1].start()),
    size: bytes.size,
  }
}

fn Stretch.extend(edit self, next: Stretch) {
  claim old @size == 0 or records.is_before(old @last, 0, next.first, 0)
  claim @last == next.last and @size == old @size + next.size

  if @size == 0 {
    @first = next.first
  } else if not records.is_before(@last, 0, next.first, 0) {
    panic("each slice comes after the one before it")
  }

  @last = next.last
  @size += next.size
}

type Release { merge: Merge, room: Size? }
type Slice { bytes: List<u8>, room: Size? }

fn Release.next(edit self, files: [io.File], size: Size) -> Slice? {
  if @room == 0 { return none }
  slice = Slice { bytes: try @merge.next_slice(files, size), room: @room }
  @room = @room.map(rows => max(rows - records.count(slice.bytes), 0))
  slice
}
