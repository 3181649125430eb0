import random
import system { FakeDisk }
import ./holding { Holding, Space }
import ./roster { Mismatch, Roster }

with Fs, Disk, FileInfo, FileControl = FakeDisk.new()

const page_size = 64

fn space_of(memory: Size) -> Space { Space { memory, spill_folder: ".", piece_bytes: 320 } }

// An entry's key and its address are both its number.
fn roster_of(numbers: [Int]) -> Roster {
  var roster = Roster()
  for number in numbers { roster.add(u16(number).be_bytes(), u64(number)) }
  roster
}

fn numbers_in(first: Int, end: Int) -> List<Int> { List.filled_by(end - first, at => first + at) }

// Every third number below 600 has failed. They're found in any order.
fn rejects_beside(held_rows: Holding) -> Rejects {
  var rejects = Rejects(space_of(0), page_size), rng = random.new(1)
  var failing = numbers_in(0, 600).filter(number => number % 3 == 0)
  rng.shuffle(edit failing)
  for found in failing.chunks(7) {
    rejects.make_room(held_rows)
    rejects.push(space_of(0).batch_of(copy roster_of(found).bytes(), page_size))
  }

  rejects
}

test "entries are struck off in their turn, and only spill if the held rows leave no room" {
  memory = each(0, 1 << 20)
  var rejects = rejects_beside(Holding(space_of(memory), page_size))
  for first in 0..600 by 50 {
    due = numbers_in(first, first + 50)
    others = rejects.strike_from(roster_of(due), copy roster_of([first + 50]).bytes())
    expect others.bytes() == roster_of(due.filter(number => number % 3 != 0)).bytes()
  }

  expect rejects.strike_from(Roster(), none).count == 0
  expect (rejects.traffic().pages > 0) == (memory == 0)
}

test "one that the index doesn't have is a mismatch" {
  missing = each(0, 300, 597)
  var rejects = rejects_beside(Holding(space_of(0), page_size))
  due = roster_of(numbers_in(0, 600).filter(number => number != missing))
  expect rejects.strike_from(due, none) fails Mismatch { address: u64(missing) }
}
