import io
import runtime
import sim
import system { FakeDisk }
import tasks
import ./pages { Damaged, Meter }

with Fs, Disk, FileInfo, FileControl = FakeDisk.new()

data Held { key: u8, address: Size, row: List<u8> }
type Step = push(List<(u8, u8)>) | release(before: u8)
type Memory = Int where 0 <= it <= 1000

fn holding_in(memory: Size) -> Holding {
  io.make_folders("spills")
  Holding(Space { memory, spill_folder: "spills", piece_bytes: 64 }, 64)
}

fn held_at(address: Size, key: u8, row_size: u8) -> Held {
  Held { key, address, row: List.filled(row_size, key) }
}

fn bytes_of(rows: [Held]) -> List<u8> {
  var bytes = Buffer()
  for held in rows {
    records.add(edit bytes, [held.key], u64(held.address), held.row)
  }

  bytes.into_list()
}

fn Holding.hold(edit self, rows: [Held]) {
  @push(@space.batch_of(bytes_of(rows), 64))
  @make_room()
}

fn Holding.released(edit self, before: u8?, room: Size? = none) -> List<Held> {
  @release(
    before.map(key => bytes_of([held_at(0, key, 0)])),
    room,
    List<Held>(),
    (bytes, order) => order.map(item => Held {
      key: records.key_at(bytes, item.start())[0],
      address: Int(records.address_at(bytes, item.start())),
      row: records.row_at(bytes, item.start()),
    }),
    (edit all, take rows) => all.append(rows),
  )
}

test "rows come out as they would from a sorted list" (steps: List<Step>, memory: Memory) {
  var holding = holding_in(memory), model = List<Held>(), address = 1
  for step in steps {
    match step {
      :push(shapes) => {
        rows = List.filled_by(shapes.size, at => held_at(address + at, shapes[at].0, shapes[at].1))
        address += rows.size
        holding.hold(rows)
        model.extend(rows)
        model.sort_by(held => held.key)
      }
      :release(before) => {
        expect holding.released(before) == model.filter(held => held.key < before)
        model.retain(held => held.key >= before)
      }
    }

    expect holding.footprint() <= memory
  }

  expect holding.released(none) == model
  expect holding.held.is_empty()
}

fn many_rows() -> List<Held> { List.filled_by(300, at => held_at(at, u8(at * 37 % 101), 5)) }

test "merging keeps few spills open, and leaves no file behind" {
  var holding = holding_in(0)
  for held in many_rows() { holding.hold([held]) }

  // 300 is 256 + 2 * 16 + 12.
  expect holding.held.size == 1 + 2 + 12
  expect io.list_names("spills").is_empty()
  expect holding.released(none) == many_rows().sorted_by(held => held.key)
}

test "a release stops when it has no more room" {
  var holding = holding_in(each(0, 1 << 20))
  for rows in many_rows().chunks(7) { holding.hold(rows) }
  room = each(1, 2, 150, 300, 301)
  expect holding.released(none, room) == many_rows().sorted_by(held => held.key).first_items(room)
}

test "rows that fit in memory cost no pages" {
  var holding = holding_in(1000)
  for address in 0..5 { holding.hold([held_at(address, 1, 5)]) }
  expect holding.released(none).size == 5 and holding.traffic == Meter {}
}

test "a spill's pages count once as they're written, and once as they're read" {
  var holding = holding_in(0)
  holding.hold(many_rows())
  written = holding.files[0].size().ceil_div(64)
  expect holding.traffic == Meter { pages: written, seeks: 1 }
  _ = holding.released(none)
  expect holding.traffic == Meter { pages: 2 * written, seeks: 2 }
}

test "a damaged spill is a failure" {
  var holding = holding_in(0)
  holding.hold(many_rows().first_items(10))
  at = each(0..holding.files[0].size())
  byte = holding.files[0].read_all()[at]
  holding.files[0].write_at(at, [byte ^ each(1, 128)])
  expect holding.released(none) fails Damaged { .. }
}

// What a bug in the sort or the merge could do.
type Slip = row_twice | blocks_out_of_order | row_lost

test "a slip in the order, or a row that's lost or repeated, stops the release" {
  slip = each(Slip.all)
  sim.allow_panics(1)
  outcome = tasks.isolated(() => {
    var holding = holding_in(1 << 20)
    bytes = bytes_of(many_rows())
    var order = records.in_order(bytes)
    match slip {
      :row_twice => order[7] = order[8]
      :blocks_out_of_order => order.swap(7, 290)
      :row_lost => order.remove(7)
    }

    holding.push(:sorted(segments.pack(bytes, order, 64, 0), bytes.size))
    "{holding.released(none).size} rows"
  }) catch tasks.StopReport(_) {
    runtime.last_stop()?.message else ""
  }

  expect outcome.contains(match slip {
    :row_twice => "keeps each row once"
    :blocks_out_of_order => "each slice comes after"
    :row_lost => "every held row is released"
  })
}

test "a full disk is a failure" {
  var holding = holding_in(0)
  Fs.free_bytes = 0
  expect holding.hold(many_rows()) fails io.Error { reason: :full, .. }
}

test "less memory means smaller pieces, within bounds" {
  (memory, kilobytes) =
    each((0, 32), (100_000, 32), (400_000, 128), (1_000_000, 256), (1 << 50, 256))
  expect Space.for_sorting(memory, "spills").piece_bytes == kilobytes << 10
}
