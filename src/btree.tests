import io
import system { FakeDisk }
import ./entries { Course, Direction, Entry, Place }
import ./pages { Meter }
import ./schema { Range }

with Fs, Disk, FileInfo, FileControl = FakeDisk.new()

const descending = Course { direction: :descending }

type Digit = u8 where it < 10

fn save_tree(path: Path, all: [Entry]) -> Tree {
  var tree = Tree {}
  file_changes.save_by_writer(path, (edit out) => {
    var builder = Builder(out.take(), 64)
    for entry in all.sorted() { builder.add(entry.key, entry.place) }
    (tree, out) = builder.finish()
  })

  tree
}

// Saves an index of these keys, and returns its trees and its entries.
fn save_index(all_keys: [List<u8>], older_count: Size) -> (Tree, Tree, List<Entry>) {
  all = List.filled_by(all_keys.size, slot => Entry {
    key: all_keys[slot],
    place: Place { page: 7, slot },
  })

  (save_tree("older", all[..older_count]), save_tree("newer", all[older_count..]), all.sorted())
}

fn entries_in(
  older: Tree,
  newer: Tree,
  range: Range,
  edit meter: Meter,
  course: Course = Course {},
) -> List<Entry> {
  files = Files { older: io.open("older"), newer: io.open("newer") }
  var walk = Walk(older, newer, files, 64, range, edit meter, course), found = List<Entry>()

  // This takes every fifth entry by `next`, and the others as it passes them.
  while walk.next(files, edit meter) is some(entry) {
    found.push(entry)
    _ = walk.pass_while(files, edit meter, (key, place) => {
      if found.size % 5 == 0 { return false }
      found.push(Entry { key, place })
      true
    })
  }

  found
}

// A key is up to 81 bytes, so some are longer than a page.
test "a walk finds just the entries in its range" (
  shapes: List<(Digit, Digit)>,
  from: Digit?,
  to: Digit?,
  older_count: u8,
  marked: u8,
) {
  all_keys = shapes.map(((digit, length)) => List.filled(length * length, u8(digit)))
  (older, newer, all) = save_index(all_keys, older_count % (all_keys.size + 1))
  range = Range { from: from.map(digit => [u8(digit)]), to: to.map(digit => [u8(digit)]) }
  var meter = Meter {}
  expected = all.filter(entry => range.has(entry.key))
  expect entries_in(older, newer, range, edit meter) == expected
  expect entries_in(older, newer, range, edit meter, descending) == expected.reversed()

  // The mark needn't be in the range.
  mark = all.get(marked % max(all.size, 1)) else return
  expect entries_in(older, newer, range, edit meter, Course { after: mark })
    == expected.filter(entry => entry > mark)
  expect entries_in(older, newer, range, edit meter, Course { ..descending, after: mark })
    == expected.filter(entry => entry < mark).reversed()
}

test "equal keys are all found, across many leaves" {
  (tree, empty, all) = save_index(List.filled_by(1000, at => [u8(at % 10)]), 1000)
  key = u8(each(0..11))
  var meter = Meter {}
  found = entries_in(tree, empty, Range { from: [key], to: [key] }, edit meter)
  expect found == all.filter(entry => entry.key == [key])
  expect tree.levels == 3 and meter.seeks <= 3 and meter.pages <= 13
}

test "a descending walk reads each node once, and a node's leaves with one seek" {
  (tree, empty, all) = save_index(List.filled_by(1000, at => [u8(at % 10)]), 1000)
  var meter = Meter {}
  expect entries_in(tree, empty, Range {}, edit meter, descending) == all.reversed()

  // It takes three more seeks to work up from reading one leaf at a time.
  node_count = tree.root + 1
  expect meter.pages == node_count and meter.seeks <= 2 * (node_count - tree.leaves_end) + 3
}

// A node has at most 14 children, so four looks down to a leaf are enough to choose one. The mark
// may end its leaf, and then it takes another way down to get to the next.
fn most_reads(tree: Tree) -> Int {
  levels = Int(tree.levels)
  4 * levels * (levels - 1) / 2 + 2 * levels
}

test "a walk goes on from anywhere in a long tie, without reading its way there" {
  (older, newer, all) = save_index(List.filled_by(2000, at => [u8(min(at % 20, 2))]), 1800)
  files = Files { older: io.open("older"), newer: io.open("newer") }
  direction = each(Direction.all)
  in_order = if direction is :ascending { copy all } else { all.reversed() }
  for at in 0..in_order.size by 3 {
    var meter = Meter {}
    var walk =
      Walk(older, newer, files, 64, Range {}, edit meter, Course { direction, after: in_order[at] })
    expect walk.next(files, edit meter) == in_order.get(at + 1)
    expect meter.pages <= most_reads(older) + most_reads(newer) < older.leaves_end / 3
  }
}
