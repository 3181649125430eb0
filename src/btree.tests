import io
import system { FakeDisk }
import ./entries { Course, Direction, Entry, Place }
import ./pages { Meter }
import ./schema { Range }

with Fs, Disk, FileInfo, FileControl = FakeDisk.new()

const descending = Course { direction: :descending }

type Digit = u8 where it < 10

fn save_tree(path: Path, all: [Entry]) -> Tree {
  var tree = Tree {}
  file_changes.save_by_writer(path, (edit out) => {
    var builder = Builder(out.take(), 64)
    for entry in all.sorted() { builder.add(entry.key, entry.place) }
    (tree, out) = builder.finish()
  })

  tree
}

// Saves an index of these keys, and returns its trees and its entries.
fn save_index(all_keys: [List<u8>], older_count: Size) -> (Tree, Tree, List<Entry>) {
  all = List.filled_by(all_keys.size, slot => Entry {
    key: all_keys[slot],
    place: Place { page: 7, slot },
  })

  (save_tree("older", all[..older_count]), save_tree("newer", all[older_count..]), all.sorted())
}

fn entries_in(
  older: Tree,
  newer: Tree,
  range: Range,
  edit meter: Meter,
  course: Course = Course {},
) -> List<Entry> {
  files = Files { older: io.open("older"), newer: io.open("newer") }
  var walk = Walk(older, newer, files, 64, range, edit meter, course), found = List<Entry>()

  // This takes every fifth entry by `next`, and the others as it passes them.
  while walk.next(files, edit meter) is some(entry) {
    found.push(entry)
    _ = walk.pass_while(files, edit meter, (key, place) => {
      if found.size % 5 == 0 { return false }
      found.push(Entry { key, place })
      true
    })
  }

  found
}

fn check_walks(older: Tree, newer: Tree, range: Range, expected: [Entry], marked: Entry?) {
  var meter = Meter {}
  expect entries_in(older, newer, range, edit meter) == expected
  expect entries_in(older, newer, range, edit meter, descending) == expected.reversed()

  // The mark needn't be in the range.
  mark = marked else return
  expect entries_in(older, newer, range, edit meter, Course { after: mark })
    == expected.filter(entry => entry > mark)
  expect entries_in(older, newer, range, edit meter, Course { ..descending, after: mark })
    == expected.filter(entry => entry < mark).reversed()
}

// A key is up to 81 bytes, so some are longer than a page.
test "a walk finds just the entries in its range" (
  shapes: List<(Digit, Digit)>,
  from: Digit?,
  to: Digit?,
  older_count: u8,
  marked: u8,
) {
  all_keys = shapes.map(((digit, length)) => List.filled(length * length, u8(digit)))
  (older, newer, all) = save_index(all_keys, older_count % (all_keys.size + 1))
  range = Range { from: from.map(digit => [u8(digit)]), to: to.map(digit => [u8(digit)]) }
  expected = all.filter(entry => range.has(entry.key))
  check_walks(older, newer, range, expected, all.get(marked % max(all.size, 1)))
}

test "or just those of some values" (
  shapes: List<(Digit, Digit)>,
  chosen: List<(Digit, Digit)>,
  picks: List<u8>,
  older_count: u8,
  marked: u8,
) {
  all_keys = shapes.map(((digit, length)) => List.filled(length * length, u8(digit)))
  (older, newer, all) = save_index(all_keys, older_count % (all_keys.size + 1))
  values = chosen.map(((digit, length)) => List.filled(length * length, u8(digit)))
    + picks.first_items(4).filter_map(pick => all_keys.get(pick % max(all.size, 1)))
  if values.is_empty() { return }
  expected = all.filter(entry => values.has(entry.key))
  check_walks(older, newer, Range.of_values(values), expected, all.get(marked % max(all.size, 1)))
}

test "any of the values may be a long tie, or a single entry, or missing" {
  all_keys: List<List<u8>> =
    List.filled_by(600, at => [u8(if at % 100 == 0 { at / 100 * 2 } else { at % 3 * 4 })])
  (older, newer, all) = save_index(all_keys, 500)
  for bits in 1..128 {
    var values = List<List<u8>>()
    for bit, key in [u8(0), 2, 3, 4, 6, 8, 10] {
      if (bits >> bit) % 2 == 1 { values.push([key]) }
    }

    expected = all.filter(entry => values.has(entry.key))
    check_walks(older, newer, Range.of_values(values), expected, all[bits * 37 % 600])
  }
}

test "equal keys are all found, across many leaves" {
  (tree, empty, all) = save_index(List.filled_by(1000, at => [u8(at % 10)]), 1000)
  key = u8(each(0..11))
  var meter = Meter {}
  found = entries_in(tree, empty, Range { from: [key], to: [key] }, edit meter)
  expect found == all.filter(entry => entry.key == [key])
  expect tree.levels == 3 and meter.seeks <= 3 and meter.pages <= 13
}

test "a descending walk reads each node once, and a node's leaves with one seek" {
  (tree, empty, all) = save_index(List.filled_by(1000, at => [u8(at % 10)]), 1000)
  var meter = Meter {}
  expect entries_in(tree, empty, Range {}, edit meter, descending) == all.reversed()

  // It takes three more seeks to work up from reading one leaf at a time.
  node_count = tree.root + 1
  expect meter.pages == node_count and meter.seeks <= 2 * (node_count - tree.leaves_end) + 3
}

fn key_numbered(number: Int) -> List<u8> { copy u16(number).be_bytes()[..] }

test "a walk skips what's between values, and reads no node twice however many there are" {
  (tree, empty, all) = save_index(List.filled_by(2000, at => key_numbered(at)), 2000)
  course = each(Course {}, descending)

  // A value that ends its leaf may go on in the next, which takes a second way down.
  var few = Meter {}, every = Meter {}
  far_apart = Range.of_values([5, 1001, 1995].map(number => key_numbered(number)))
  expect entries_in(tree, empty, far_apart, edit few, course).size == 3
  expect few.pages <= 1 + 3 * 2 * (Int(tree.levels) - 1) < tree.leaves_end / 10

  each_key = Range.of_values(all.map(entry => entry.key))
  expect entries_in(tree, empty, each_key, edit every, course).size == 2000
  expect every.pages == tree.root + 1 and every.seeks <= 2 * (every.pages - tree.leaves_end) + 3
}

test "a descending walk doesn't read ahead to the next value's leaf" {
  (tree, empty, _) = save_index(List.filled_by(2000, at => key_numbered(at)), 2000)
  files = Files { older: io.open("older"), newer: io.open("newer") }
  values = List.filled_by(50, at => key_numbered(40 * at + 1))
  var meter = Meter {}
  var walk = Walk(tree, empty, files, 64, Range.of_values(values), edit meter, descending)
  for _ in values {
    before = meter.pages
    expect walk.next(files, edit meter) is not none
    expect meter.pages - before <= Int(tree.levels) + 1
  }
}

// A node has at most 14 children, so four looks down to a leaf are enough to choose one. The mark
// may end its leaf, and then it takes another way down to get to the next.
fn most_reads(tree: Tree) -> Int {
  levels = Int(tree.levels)
  4 * levels * (levels - 1) / 2 + 2 * levels
}

test "a walk goes on from anywhere in a long tie, without reading its way there" {
  (older, newer, all) = save_index(List.filled_by(2000, at => [u8(min(at % 20, 2))]), 1800)
  files = Files { older: io.open("older"), newer: io.open("newer") }
  direction = each(Direction.all)
  in_order = if direction is :ascending { copy all } else { all.reversed() }
  for at in 0..in_order.size by 3 {
    var meter = Meter {}
    var walk =
      Walk(older, newer, files, 64, Range {}, edit meter, Course { direction, after: in_order[at] })
    expect walk.next(files, edit meter) == in_order.get(at + 1)
    expect meter.pages <= most_reads(older) + most_reads(newer) < older.leaves_end / 3
  }
}
