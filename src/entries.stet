// A row's entry in an index. Entries sort by key, and then by place, which is index order.
import cursor
import leb128
import ./buffers { Buffer, varint_size }
import ./keys
import ./pages { PageSize }

// Where a row is stored. A row that was inserted later has a greater place.
pub data Place { page: Size, slot: Size }
pub data Entry { key: List<u8>, place: Place }

// Which way a list goes through index order.
pub type Direction = ascending | descending

// A list's direction, and the entry that it goes on after, unless it starts at its top.
pub data Course { direction: Direction = :ascending, after: Entry? = none }

Place is Ordered
Entry is Ordered

pub spec fn Place.precedes(self, other: Place) -> Bool {
  @page < other.page or (@page == other.page and @slot < other.slot)
}

pub spec fn Entry.precedes(self, key: [u8], place: Place, direction: Direction) -> Bool {
  match direction {
    :ascending => @key.less(key) or (@key == key and @place.precedes(place))
    :descending => key.less(@key) or (@key == key and place.precedes(@place))
  }
}

pub inline fn Entry.is_before(self, key: [u8], place: Place, direction: Direction) -> Bool {
  claim result == @precedes(key, place, direction)

  match keys.compare(@key, key) {
    :less => direction is :ascending
    :equal => if direction is :ascending { @place < place } else { place < @place }
    :greater => direction is :descending
  }
}

pub spec fn Course.includes(self, key: [u8], place: Place) -> Bool {
  not (@after is some(mark) and not mark.precedes(key, place, @direction))
}

pub inline fn Course.has(self, key: [u8], place: Place) -> Bool {
  claim result == @includes(key, place)

  not (@after is some(mark) and not mark.is_before(key, place, @direction))
}

// A place as one number, in the same order. A page has fewer rows than bytes.
pub inline fn Place.address(self, page_size: PageSize) -> u64 { u64(@page * page_size + @slot) }

pub inline fn Place.at(address: u64, page_size: PageSize) -> Place {
  Place { page: Int(address / u64(page_size)), slot: Int(address % u64(page_size)) }
}

pub proof fn addresses_keep_order(a: Place, b: Place, page_size: PageSize) {
  require a.slot < page_size, b.slot < page_size
  require max(a.page, b.page) < Int.max_value() / page_size  // No file is larger.
  claim (a.address(page_size) < b.address(page_size)) == a.precedes(b)
  claim Place.at(a.address(page_size), page_size) == a
}

pub inline fn put(edit node: Buffer, key: [u8], place: Place) {
  node.add_with(key.size + 3 * leb128.max_size, (edit out) => {
    key_end = buffers.store(edit out, buffers.store_varint(edit out, 0, key.size), key)
    buffers.store_varint(edit out, buffers.store_varint(edit out, key_end, place.page), place.slot)
  })
}

pub inline fn size_of(key: [u8], place: Place) -> Size {
  varint_size(key.size) + key.size + varint_size(place.page) + varint_size(place.slot)
}

// An entry whose key is left where it is in a node.
pub data Stored { key_start: Size, key_end: Size, place: Place }

pub inline fn Stored.key_in(self, node: [u8]) -> [u8] {
  from node

  node[@key_start..@key_end]
}

// Returns the entry that starts at `at`, and where it ends, or none if the bytes aren't one.
pub fn stored_at(node: [u8], at: Size) -> (Stored, Size)? {
  var input = cursor.new(node[at..])
  {
    key_size = input.length_prefixed().size
    key_end = node.size - input.rest.size
    page = input.varint_size()
    place = Place { page, slot: input.varint_size() }
    (Stored { key_start: key_end - key_size, key_end, place }, node.size - input.rest.size)
  } catch _ {
    return none
  }
}

// The value of a varint of up to four bytes, which is in the low `bit_count` bits of `word`.
inline fn short_varint(word: u64, bit_count: Int) -> Size {
  bits = Int(u32.wrap(word & ((u64(1) << (bit_count & 63)) - 1)))
  (bits & 0x7f) | ((bits >> 1) & 0x3f80) | ((bits >> 2) & 0x1f_c000) | ((bits >> 3) & 0xfe0_0000)
}

// Does the same for most entries, with no branch on the lengths of the place's two varints, which
// can't be predicted.
inline fn short_stored_at(node: [u8], at: Size) -> (Stored, Size)? {
  key_size = Int(node[at])
  key_end = at + 1 + key_size
  if key_size >= 128 or key_end + 8 > node.size { return none }
  word = node.load_le64(key_end)
  last_bytes = ~word & 0x8080_8080_8080_8080
  page_bits = last_bytes.trailing_zeros() + 1
  both_bits = (last_bytes & (last_bytes -% 1)).trailing_zeros() + 1
  if page_bits > 32 or both_bits - page_bits > 32 or both_bits > 64 { return none }
  place = Place {
    page: short_varint(word, page_bits),
    slot: short_varint(word >> page_bits, both_bits - page_bits),
  }

  (Stored { key_start: at + 1, key_end, place }, key_end + both_bits / 8)
}

// Replaces `stored` with a node's entries. Returns false if the bytes aren't entries.
pub fn list_stored(node: [u8], edit stored: List<Stored>) -> Bool {
  var found = stored.take(), at: Size = 0
  found.clear()
  while at < node.size {
    (entry, end) = short_stored_at(node, at) else stored_at(node, at) else return false
    found.push(entry)
    at = end
  }

  stored = found
  true
}
