// The entries of rows that have failed a condition, before the index has reached them. Without
// these, a sorted scan couldn't tell such a row from one that's missing.
//
// They're kept apart from the held rows, so those that the index never reaches aren't read back.
import ./holding { Batch, Holding, Space }
import ./pages { Meter, PageSize }
import ./roster { Roster }

// Each spill takes a seek. So however little memory is allowed, short runs' entries are gathered
// first, or a list where few rows pass would cost several table scans.
const gathered_bytes = 1 << 20

pub fn space_for(scan_space: Space) -> Space {
  Space { ..scan_space, memory: gathered_bytes, piece_bytes: gathered_bytes }
}

pub type Rejects { entries: Holding }

pub fn Rejects.new(space: Space, page_size: PageSize) -> Rejects {
  Rejects { entries: Holding(space, page_size) }
}

pub fn Rejects.traffic(self) -> Meter { @entries.traffic }
pub fn Rejects.push(edit self, take batch: Batch) { @entries.push(batch) }

// They may also use what the held rows leave of their allowance.
pub fn Rejects.make_room(edit self, held_rows: Holding) { @entries.make_room(held_rows.spare()) }

// Takes out those that come before the record `until`, or all of them, which have to be due.
// Returns the other entries that are due.
pub fn Rejects.strike_from(edit self, due: Roster, take until: List<u8>?) -> Roster {
  var (done, others) = @entries.release(
    until,
    none,
    (Size(0), Roster()),
    (bytes, order) => Roster.of(bytes, order),
    (edit so_far, take failed) => due.tick_off_some(edit so_far.0, failed, edit so_far.1),
  )

  others.add_rest(due, done)
  others
}
