// Some entries in order, to check that the rows about to be printed are the ones that are due.
import ./buffers { Buffer }
import ./entries { Direction }
import ./records { Item }

// Each entry is kept as a record with no row, so two rosters are compared by their bytes.
pub type Roster { entries: Buffer = Buffer(), pub readonly count: Size = 0 }

pub fn Roster.new() -> Roster { Roster {} }
pub inline fn Roster.bytes(self) -> [u8] { @entries.contents() }

pub inline fn Roster.add(edit self, key: [u8], address: u64, direction: Direction = :ascending) {
  records.add_for(direction, edit @entries, key, address, [])
  @count += 1
}

// The entries of some records, in this order.
pub fn Roster.of(bytes: [u8], order: [Item]) -> Roster {
  var found = Roster()
  for item in order {
    found.add(records.key_at(bytes, item.start()), records.address_at(bytes, item.start()))
  }

  found
}

// Adds another's entries, apart from its first `done` bytes.
pub fn Roster.add_rest(edit self, other: Roster, done: Size) {
  @entries.add(other.bytes()[done..])
  @count += records.count(other.bytes()[done..])
}

// Keeps at most the first `count` entries.
pub fn Roster.truncate(edit self, count: Size) {
  if @count <= count { return }
  var end: Size = 0
  for _ in 0..count { end = records.end_at(@bytes(), end) }
  var kept = Buffer()
  kept.add(@bytes()[..end])
  (@entries, @count) = (kept, count)
}

// The first entry that was due and didn't come, or else one that came and wasn't due.
pub data Mismatch { address: u64 }

// Checks that `found` comes next, after the first `done` bytes, and counts it as done.
pub fn Roster.tick_off(self, edit done: Size, found: Roster) {
  require done <= @bytes().size
  claim succeeds == @bytes()[old done..].starts_with(found.bytes())
  claim if succeeds { done == old done + found.bytes().size }

  (due, came) = (@bytes()[done..], found.bytes())
  if not due.starts_with(came) { fail first_mismatch(due, came) }
  done += came.size
}

// Does the same, but there may be other entries in between, which it adds to `others`.
pub fn Roster.tick_off_some(self, edit done: Size, found: Roster, edit others: Roster) {
  require done <= @bytes().size

  var at: Size = 0
  while at < found.bytes().size {
    entry = records.head_at(found.bytes(), at)
    while not @bytes()[done..].starts_with(entry) {
      if done == @bytes().size { fail Mismatch { address: records.address_at(entry, 0) } }
      end = records.end_at(@bytes(), done)
      others.entries.add(@bytes()[done..end])
      others.count += 1
      done = end
    }

    (done, at) = (done + entry.size, at + entry.size)
  }
}

// Checks that no entry is left.
pub fn Roster.finish(self, done: Size) {
  require done <= @bytes().size
  claim succeeds == (done == @bytes().size)

  if done < @bytes().size {
    fail Mismatch { address: records.address_at(@bytes(), done) }
  }
}

fn first_mismatch(due: [u8], came: [u8]) -> Mismatch {
  var at: Size = 0
  while at < due.size and due[at..].starts_with(records.head_at(came, at)) {
    at = records.end_at(came, at)
  }

  Mismatch { address: records.address_at(if at < due.size { due } else { came }, at) }
}

fn roster_of(entries: [(u8, u8)]) -> Roster {
  var roster = Roster()
  for (key_size, address) in entries { roster.add(List.filled(key_size, 0), address) }
  roster
}

test "only the same entries in the same order are ticked off" (
  due: List<(u8, u8)>,
  came: List<(u8, u8)>,
  shared: List<(u8, u8)>,
) {
  roster = roster_of(shared + due)
  var done: Size = 0
  roster.tick_off(edit done, roster_of(shared))
  if due.first_items(came.size) == came {
    roster.tick_off(edit done, roster_of(came))
    if due.size == came.size {
      roster.finish(done)
    } else {
      expect roster.finish(done) fails Mismatch { .. }
    }
  } else {
    expect roster.tick_off(edit done, roster_of(came)) fails Mismatch { .. }
  }
}

type Small = u8 where it < 3

test "with gaps, they still have to be due, and in order, and the others are kept" (
  due: List<(Small, Small)>,
  came: List<(Small, Small)>,
) {
  roster = roster_of(due.map(((size, address)) => (u8(size), u8(address))))
  var done: Size = 0, left = due[..], others = Roster(), expected = List<(u8, u8)>()
  for entry in came {
    found = roster_of([(entry.0, entry.1)])
    at = left.find(entry) else {
      expect roster.tick_off_some(edit done, found, edit others) fails Mismatch { .. }
      return
    }

    roster.tick_off_some(edit done, found, edit others)
    for (size, address) in left[..at] { expected.push((size, address)) }
    left = left[at + 1..]
  }

  others.add_rest(roster, done)
  for (size, address) in left { expected.push((size, address)) }
  expect others.bytes() == roster_of(expected).bytes() and others.count == expected.size
}

test "a roster that's cut short keeps its first entries" (due: List<(u8, u8)>, count: Small) {
  var roster = roster_of(due)
  roster.truncate(count)
  expected = roster_of(due.first_items(count))
  expect roster.bytes() == expected.bytes() and roster.count == expected.count
}
