import io
import system { FakeDisk }
import ./entries { Entry, Place }
import ./pages { Meter }

with Fs, Disk, FileInfo, FileControl = FakeDisk.new()

type Step = push(key: u8, row_size: u8) | pop
type Memory = Int where 0 <= it <= 1000

fn holding_in(memory: Size) -> Holding {
  io.make_folders("spills")
  Holding(Space { memory, spill_folder: "spills" }, 64)
}

fn held_at(slot: Size, key: u8, row_size: u8) -> Held {
  entry = Entry { key: [key], place: Place { page: 0, slot } }
  Held { entry, row: List.filled(row_size, key) }
}

test "rows come out as they would from a sorted list" (steps: List<Step>, memory: Memory) {
  var holding = holding_in(memory), meter = Meter {}, model = List<Held>()
  for slot, step in steps {
    if step is :push(key, row_size) {
      holding.push(held_at(slot, key, row_size), edit meter)
      model.push(held_at(slot, key, row_size))
      model.sort_by(held => held.entry.key[0])
    } else {
      expect holding.pop(edit meter) == if model.is_empty() { none } else { some(model.remove(0)) }
    }

    expect holding.in_memory.unordered().sum(held => held.footprint()) <= memory
  }

  for held in model { expect holding.pop(edit meter) == held }
  expect holding.pop(edit meter) is none
}

test "merging keeps few files open, and leaves none behind" {
  var holding = holding_in(0), meter = Meter {}
  rows = List.filled_by(300, slot => held_at(slot, u8(slot * 37 % 101), 5))
  for held in rows { holding.push(held, edit meter) }

  // 300 is 256 + 2 * 16 + 12.
  expect holding.spills.size == 1 + 2 + 12
  expect io.list_names("spills").is_empty()
  for held in rows.sorted_by(row => row.entry.key[0]) { expect holding.pop(edit meter) == held }
}

test "rows that fit in memory cost no pages" {
  var holding = holding_in(1000), meter = Meter {}
  for slot in 0..5 { holding.push(held_at(slot, 1, 5), edit meter) }
  expect meter == Meter {}
}

test "a full disk is a failure" {
  var holding = holding_in(0), meter = Meter {}
  Fs.free_bytes = 0
  expect holding.push(held_at(0, 1, 5), edit meter) fails io.Error { reason: :full, .. }
}
