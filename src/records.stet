// Held rows, one after another in a list of bytes, and how to put them in index order.
//
// A record is a row's address, the record's size, the key's size, the key and the row. A
// descending list's records have their keys and addresses reversed, so all are sorted in one way.
import ./buffers { Buffer }
import ./entries { Direction }
import ./keys

const header_size = 16
const last_address: u64 = 1 << 56  // No file is larger.

inline fn store_header(edit out: [u8], address: u64, size: Size, key_size: Size) {
  out.store_le64(0, address)
  out.store_le32(8, u32(size))
  out.store_le32(12, u32(key_size))
}

pub inline fn add(edit records: Buffer, key: [u8], address: u64, row: [u8]) {
  size = header_size + key.size + row.size
  records.add_with(size, (edit out) => {
    store_header(edit out, address, size, key.size)
    key_end = buffers.store(edit out, header_size, key)
    if row.is_empty() { key_end } else { buffers.store(edit out, key_end, row) }
  })
}

// Adds a row's record for a list that goes in this direction.
pub inline fn add_for(
  direction: Direction,
  edit records: Buffer,
  key: [u8],
  address: u64,
  row: [u8],
) {
  claim if direction is :ascending { add(_, key, address, row) called }

  match direction {
    :ascending => add(edit records, key, address, row)
    :descending => add_reversed(edit records, key, address_for(direction, address), row)
  }
}

fn add_reversed(edit records: Buffer, key: [u8], address: u64, row: [u8]) {
  key_end = header_size + keys.reversed_size(key)
  records.add_with(key_end + row.size, (edit out) => {
    store_header(edit out, address, key_end + row.size, key_end - header_size)
    keys.store_reversed(edit out[header_size..key_end], key)
    buffers.store(edit out, key_end, row)
  })
}

// Turns a row's address into its record's, or back again.
pub inline fn address_for(direction: Direction, address: u64) -> u64 {
  if direction is :ascending { address } else { last_address - address }
}

pub inline fn address_at(records: [u8], at: Size) -> u64 { records.load_le64(at) }
pub inline fn end_at(records: [u8], at: Size) -> Size { at + Int(records.load_le32(at + 8)) }

pub inline fn key_at(records: [u8], at: Size) -> [u8] {
  records[at + header_size..][..Int(records.load_le32(at + 12))]
}

// A record as far as the end of its key.
pub fn head_at(records: [u8], at: Size) -> [u8] {
  records[at..][..header_size + key_at(records, at).size]
}

pub inline fn row_at(records: [u8], at: Size) -> [u8] {
  records[at + header_size + Int(records.load_le32(at + 12))..end_at(records, at)]
}

pub fn count(records: [u8]) -> Size {
  var at: Size = 0, total: Size = 0
  while at < records.size { (at, total) = (end_at(records, at), total + 1) }
  total
}

// Index order is by key, and then by address.
pub spec fn precedes(a_key: [u8], a_address: Int, b_key: [u8], b_address: Int) -> Bool {
  a_key.less(b_key) or (a_key == b_key and a_address < b_address)
}

pub inline fn is_before(a: [u8], a_at: Size, b: [u8], b_at: Size) -> Bool {
  claim result
    == precedes(key_at(a, a_at), address_at(a, a_at), key_at(b, b_at), address_at(b, b_at))

  match keys.compare(key_at(a, a_at), key_at(b, b_at)) {
    :less => true
    :equal => address_at(a, a_at) < address_at(b, b_at)
    :greater => false
  }
}

// Where a record starts, with up to 24 bits above that to sort it by.
pub type Item { bits: u64 }

const start_bits = 40
const fewest_for_radix = 12

pub inline fn Item.start(self) -> Size { Int(@bits & ((1 << start_bits) - 1)) }
inline fn Item.rank(self) -> Size { Int(@bits >> start_bits) }

// Some items that are yet to be sorted. Their keys agree before `depth`, if padded with zeros.
data Group { start: Size, end: Size, depth: Size }

// Returns the records in index order.
//
// It's a radix sort, on the first bits in which the records differ. Those that tie in those bits
// are then sorted in the same way.
pub fn in_order(records: [u8]) -> List<Item> {
  require records.size < 1 << start_bits

  var items = List<Item>(), at: Size = 0
  if records.size > 0 {
    items.reserve_exact(records.size / end_at(records, 0) * 9 / 8)
  }

  while at < records.size {
    items.push(Item { bits: u64(at) })
    at = end_at(records, at)
  }

  var scratch = List<Item>(), groups: List<Group> = [Group { start: 0, end: items.size, depth: 0 }]
  while groups.pop() is some(group) {
    edit part = items[group.start..group.end]
    if part.size < fewest_for_radix {
      insertion_sort(records, edit part)
      continue
    }

    survey = survey_of(records, part, group.depth)
    ranking = survey.ranking(part.size) else continue
    scratch.grow_to(part.size, Item { bits: 0 })
    radix_sort(records, edit part, edit scratch[..part.size], ranking)
    if ranking.is_final { continue }

    var start: Size = 0
    for end in 1..=part.size {
      if end < part.size and part[end].rank() == part[start].rank() { continue }
      if end - start >= fewest_for_radix {
        groups.push(Group {
          start: group.start + start,
          end: group.start + end,
          depth: survey.depth,
        })
      } else if end - start > 1 {
        insertion_sort(records, edit part[start..end])
      }

      start = end
    }
  }

  items
}

// Whether each of these records comes before the next, so that none is there twice, and together
// they're as long as all of the records.
pub fn is_whole_order(records: [u8], order: [Item]) -> Bool {
  claim if result {
    every i in 1..order.size {
      is_before(records, order[i - 1].start(), records, order[i].start())
    }
  }

  claim if result {
    order.sum(item => end_at(records, item.start()) - item.start()) == records.size
  }

  var size = 0
  for at, item in order {
    if at > 0 and not is_before(records, order[at - 1].start(), records, item.start()) {
      return false
    }

    size += end_at(records, item.start()) - item.start()
  }

  size == records.size
}

fn insertion_sort(records: [u8], edit items: [Item]) {
  for next in 1..items.size {
    item = items[next]
    var at = next
    while at > 0 and is_before(records, item.start(), records, items[at - 1].start()) {
      items[at] = items[at - 1]
      at -= 1
    }

    items[at] = item
  }
}

// The least and greatest of some numbers.
data Extent { low: u64 = u64.max_value(), high: u64 = 0 }

inline fn Extent.add(edit self, number: u64) {
  (@low, @high) = (min(@low, number), max(@high, number))
}

fn Extent.bit_count(self) -> Size { (@high - @low).bit_width() }

// How a group's records differ. The words are the eight bytes of their keys from `depth` on.
data Survey {
  depth: Size,
  words: Extent = Extent {},
  varying_bits: u64 = 0,  // in the words
  key_sizes: Extent = Extent {},
  addresses: Extent = Extent {},
  is_by_address: Bool = true,  // They're in that order now, which a radix sort keeps among ties.
}

inline fn word_at(key: [u8], depth: Size) -> u64 {
  if depth + 8 <= key.size { return key.load_be64(depth) }
  if depth >= key.size { return 0 }
  if key.size < 8 { return keys.word_of(key[depth..]) }
  key.load_be64(key.size - 8) <<% (8 * (depth + 8 - key.size))
}

// Goes deeper into the keys for as long as they're the same, and have more to tell.
fn survey_of(records: [u8], items: [Item], first_depth: Size) -> Survey {
  var depth = first_depth
  loop {
    var survey = Survey { depth }
    first_word = word_at(key_at(records, items[0].start()), depth)
    for item in items {
      key = key_at(records, item.start())
      address = address_at(records, item.start())
      word = word_at(key, depth)
      survey.words.add(word)
      survey.varying_bits |= word ^ first_word
      survey.key_sizes.add(u64(key.size))
      survey.is_by_address = survey.is_by_address & (address >= survey.addresses.high)
      survey.addresses.add(address)
    }

    same_bytes = survey.varying_bits.leading_zeros() / 8
    if same_bytes == 0 or survey.key_sizes.high <= u64(depth + 8) { return survey }
    depth += same_bytes
  }
}

// How to work out a record's rank: the top bits of its word or of its key's size, and below those,
// if there's room, the top bits of its address.
data Ranking {
  depth: Size?,  // This is none if the keys only differ in how many zeros they end with.
  key_low: u64,
  key_shift: Shift,
  address_low: u64,
  address_shift: Shift,
  address_bits: Shift,
  bit_count: Int where 1 <= it <= 24,
  is_final: Bool,  // Records that tie are already in order.
}

type Shift = Int where 0 <= it < 64

// Returns none if the records are already in order.
fn Survey.ranking(self, count: Size) -> Ranking? {
  by_word = @varying_bits != 0
  extent = if by_word { @words } else { @key_sizes }
  unused_bits = if by_word { @varying_bits.trailing_zeros() } else { 0 }
  key_bits = extent.bit_count() - unused_bits
  if key_bits == 0 and @is_by_address { return none }

  // Each of two passes has about as many buckets as there are records.
  room = 2 * min(u64(count).bit_width(), 12)
  lost_bits = max(key_bits - room, 0)
  has_whole_key =
    lost_bits == 0 and (not by_word or @key_sizes.low == @key_sizes.high <= u64(@depth + 8))
  needed_bits = if @is_by_address { 0 } else { @addresses.bit_count() }
  address_bits = if has_whole_key { min(room - key_bits, needed_bits) } else { 0 }
  Ranking {
    depth: if by_word { @depth } else { none },
    key_low: extent.low,
    key_shift: unused_bits + lost_bits,
    address_low: @addresses.low,
    address_shift: @addresses.bit_count() - address_bits,
    address_bits,
    bit_count: key_bits - lost_bits + address_bits,
    is_final: has_whole_key and address_bits == needed_bits,
  }
}

inline fn Ranking.rank_at(self, records: [u8], at: Size) -> u64 {
  key = key_at(records, at)
  major = if @depth is some(depth) { word_at(key, depth) } else { u64(key.size) }
  minor = (address_at(records, at) - @address_low) >> @address_shift
  (((major - @key_low) >> @key_shift) <<% @address_bits) | minor
}

// Sorts by rank, and keeps ties in their order.
fn radix_sort(records: [u8], edit items: [Item], edit scratch: [Item], ranking: Ranking) {
  require scratch.size == items.size

  low_bits = if ranking.bit_count <= 8 { 0 } else { ranking.bit_count / 2 }
  var low_counts = List.filled(1 << low_bits, u32(0))
  var high_counts = List.filled(1 << (ranking.bit_count - low_bits), u32(0))
  low_mask = low_counts.size - 1
  for edit item in items {
    rank = ranking.rank_at(records, item.start())
    item = Item { bits: (rank <<% start_bits) | u64(item.start()) }
    if low_bits > 0 { low_counts[item.rank() & low_mask] += 1 }
    high_counts[item.rank() >> low_bits] += 1
  }

  if low_bits > 0 {
    scatter(items, edit scratch, edit low_counts, rank => rank & low_mask)
  } else {
    scratch.copy_from(items)
  }

  scatter(scratch, edit items, edit high_counts, rank => rank >> low_bits)
}

inline fn scatter(from: [Item], edit to: [Item], edit counts: [u32], bucket_of: fn(Size) -> Size) {
  var total: u32 = 0
  for edit count in counts { (count, total) = (total, total + count) }
  for item in from {
    edit next = counts[bucket_of(item.rank())]
    to[Int(next)] = item
    next += 1
  }
}
