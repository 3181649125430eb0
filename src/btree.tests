import io
import system { FakeDisk }
import ./entries { Entry, Place }
import ./pages { Meter }
import ./schema { Range }

with Fs, Disk, FileInfo, FileControl = FakeDisk.new()

type Digit = u8 where it < 10

// Saves a tree of these keys, and returns it with its entries.
fn save_tree(keys: [List<u8>]) -> (Tree, List<Entry>) {
  all = List.filled_by(keys.size, slot => Entry { key: keys[slot], place: Place { page: 7, slot } })
  var tree = Tree {}
  file_changes.save_by_writer("index", (edit out) => {
    var builder = Builder(out.take(), 64)
    for entry in all.sorted() { builder.add(entry.key, entry.place) }
    (tree, out) = builder.finish()
  })

  (tree, all.sorted())
}

fn entries_in(tree: Tree, range: Range, edit meter: Meter) -> List<Entry> {
  file = io.open("index")
  var walk = tree.walk(file, 64, range, edit meter), found = List<Entry>()
  while walk.next(file, edit meter) is some(entry) { found.push(entry) }
  found
}

// A key is up to 81 bytes, so some are longer than a page.
test "a walk finds just the entries in its range" (
  shapes: List<(Digit, Digit)>,
  from: Digit?,
  to: Digit?,
) {
  (tree, all) = save_tree(shapes.map(((digit, length)) => List.filled(length * length, u8(digit))))
  range = Range { from: from.map(digit => [u8(digit)]), to: to.map(digit => [u8(digit)]) }
  var meter = Meter {}
  expect entries_in(tree, range, edit meter) == all.filter(entry => range.has(entry.key))
}

test "equal keys are all found, across many leaves" {
  (tree, all) = save_tree(List.filled_by(1000, at => [u8(at % 10)]))
  key = u8(each(0..11))
  var meter = Meter {}
  found = entries_in(tree, Range { from: [key], to: [key] }, edit meter)
  expect found == all.filter(entry => entry.key == [key])
  expect tree.levels == 3 and meter.seeks <= 3 and meter.pages <= 13
}
