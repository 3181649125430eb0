// Reads and writes short runs of bytes, in the loops that run once for each row.
import leb128

// The bytes `start..end` of something.
pub data Span { start: Size, end: Size }

// Finds the bytes that follow a varint of their length, which is at `at`. Returns none if they
// aren't all there.
pub inline fn span_at(bytes: [u8], at: Size) -> Span? {
  size = Int(try bytes.get(at))
  if size >= 128 { return long_span_at(bytes, at) }
  if size >= bytes.size - at { return none }
  Span { start: at + 1, end: at + 1 + size }
}

fn long_span_at(bytes: [u8], at: Size) -> Span? {
  var start: Int = at
  size = try leb128.read(bytes, edit start)
  if size > u64(bytes.size - start) { return none }
  Span { start, end: start + Int(size) }
}

// Writes a varint at `at`, and returns where it ends.
pub inline fn store_varint(edit out: [u8], at: Size, number: Size) -> Size {
  var end = at, rest = number
  while rest >= 128 {
    out[end] = u8((rest & 127) | 128)
    rest >>= 7
    end += 1
  }

  out[end] = u8(rest)
  end + 1
}

pub inline fn varint_size(number: Size) -> Size {
  if number < 128 { 1 } else { u64(number).bit_width().ceil_div(7) }
}

inline fn store_ends<n>(edit out: [u8], bytes: [u8], _width: [u8; n]) {
  require out.size == bytes.size, n <= bytes.size

  out[..n].copy_from(bytes[..n])
  out[out.size - n..].copy_from(bytes[bytes.size - n..])
}

// Copies the bytes to `at`, and returns where they end. Two moves that overlap are quicker than a
// call.
pub inline fn store(edit out: [u8], at: Size, bytes: [u8]) -> Size {
  end = at + bytes.size
  edit target = out[at..end]
  if bytes.size <= 16 {
    if bytes.size >= 8 { store_ends(edit target, bytes, [0; 8]) } else { target.copy_from(bytes) }
  } else if bytes.size <= 32 {
    store_ends(edit target, bytes, [0; 16])
  } else if bytes.size <= 64 {
    store_ends(edit target, bytes, [0; 32])
  } else if bytes.size <= 96 {
    store_ends(edit target, bytes, [0; 48])
  } else {
    target.copy_from(bytes)
  }

  end
}

// Bytes that are written in place, so that a row needs only one test for room.
pub type Buffer { bytes: List<u8> = [], pub readonly size: Size = 0, likely_size: Size = 0 }

// Once it's no longer small, it reserves `likely_size` bytes, so that it needn't move again.
pub fn Buffer.new(likely_size: Size = 0) -> Buffer { Buffer { likely_size } }

pub inline fn Buffer.contents(self) -> [u8] { @bytes[..@size] }

// Adds at most `room` bytes. `fill` writes them at the start of its argument, and says how many.
pub inline fn Buffer.add_with<E>(edit self, room: Size, fill: fn(edit [u8]) -> Size fails E) {
  if @bytes.size - @size < room { @grow(room) }
  @size += fill(edit @bytes[@size..])
}

// It grows in small steps, so that memory isn't touched long before it's needed.
fn Buffer.grow(edit self, room: Size) {
  size = @size + room + min(@size, 4096)
  if @bytes.size < @likely_size / 8 <= size {
    @bytes.reserve_exact(max(@likely_size - @bytes.size, 0))
  }

  @bytes.grow_to(size, 0)
}

pub inline fn Buffer.add(edit self, more: [u8]) {
  @add_with(more.size, (edit out) => store(edit out, 0, more))
}

pub fn Buffer.clear(edit self) { @size = 0 }

pub fn Buffer.into_list(take self) -> List<u8> {
  @bytes.truncate(@size)
  take @bytes
}
