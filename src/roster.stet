// Some entries in order, to check that the rows about to be printed are the ones that are due.
import ./buffers { Buffer }
import ./entries { Direction }
import ./records

// Each entry is kept as a record with no row, so two rosters are compared by their bytes.
pub type Roster { entries: Buffer = Buffer(), pub readonly count: Size = 0 }

pub fn Roster.new() -> Roster { Roster {} }
pub inline fn Roster.bytes(self) -> [u8] { @entries.contents() }

pub inline fn Roster.add(edit self, key: [u8], address: u64, direction: Direction = :ascending) {
  records.add_for(direction, edit @entries, key, address, [])
  @count += 1
}

// The first entry that was due and didn't come, or else one that came and wasn't due.
pub data Mismatch { address: u64 }

// Checks that `found` comes next, after the first `done` bytes, and counts it as done.
pub fn Roster.tick_off(self, edit done: Size, found: Roster) {
  require done <= @bytes().size
  claim succeeds == @bytes()[old done..].starts_with(found.bytes())
  claim if succeeds { done == old done + found.bytes().size }

  (due, came) = (@bytes()[done..], found.bytes())
  if not due.starts_with(came) { fail first_mismatch(due, came) }
  done += came.size
}

// Does the same, but passes over any entries in between, whose rows have failed a condition.
pub fn Roster.tick_off_some(self, edit done: Size, found: Roster) {
  require done <= @bytes().size

  var at: Size = 0
  while at < found.bytes().size {
    entry = records.head_at(found.bytes(), at)
    while not @bytes()[done..].starts_with(entry) {
      if done == @bytes().size { fail Mismatch { address: records.address_at(entry, 0) } }
      done = records.end_at(@bytes(), done)
    }

    (done, at) = (done + entry.size, at + entry.size)
  }
}

// Checks that no entry is left.
pub fn Roster.finish(self, done: Size) {
  require done <= @bytes().size
  claim succeeds == (done == @bytes().size)

  if done < @bytes().size {
    fail Mismatch { address: records.address_at(@bytes(), done) }
  }
}

fn first_mismatch(due: [u8], came: [u8]) -> Mismatch {
  var at: Size = 0
  while at < due.size and due[at..].starts_with(records.head_at(came, at)) {
    at = records.end_at(came, at)
  }

  Mismatch { address: records.address_at(if at < due.size { due } else { came }, at) }
}

fn roster_of(entries: [(u8, u8)]) -> Roster {
  var roster = Roster()
  for (key_size, address) in entries { roster.add(List.filled(key_size, 0), address) }
  roster
}

test "only the same entries in the same order are ticked off" (
  due: List<(u8, u8)>,
  came: List<(u8, u8)>,
  shared: List<(u8, u8)>,
) {
  roster = roster_of(shared + due)
  var done: Size = 0
  roster.tick_off(edit done, roster_of(shared))
  if due.first_items(came.size) == came {
    roster.tick_off(edit done, roster_of(came))
    if due.size == came.size {
      roster.finish(done)
    } else {
      expect roster.finish(done) fails Mismatch { .. }
    }
  } else {
    expect roster.tick_off(edit done, roster_of(came)) fails Mismatch { .. }
  }
}

type Small = u8 where it < 3

test "with gaps, they still have to be due, and in order" (
  due: List<(Small, Small)>,
  came: List<(Small, Small)>,
) {
  roster = roster_of(due.map(((size, address)) => (u8(size), u8(address))))
  var done: Size = 0, left = due[..]
  for entry in came {
    found = roster_of([(entry.0, entry.1)])
    at = left.find(entry) else {
      expect roster.tick_off_some(edit done, found) fails Mismatch { .. }
      return
    }

    roster.tick_off_some(edit done, found)
    left = left[at + 1..]
  }
}
