import cursor { Cursor }

fn Entry.write(self, edit out: List<u8>) {
  var node = Buffer()
  put(edit node, @key, @place)
  out.extend(node.contents())
}

fn Entry.read(edit input: Cursor) -> Entry {
  key = input.length_prefixed()
  page = input.varint_size()
  Entry { key, place: Place { page, slot: input.varint_size() } }
}

// Numbers whose varints have each length.
fn varied(bits: u64, shift: u8) -> Size { Int((bits >> 8) >> (shift % 56)) }

fn listed(node: [u8]) -> List<Entry>? {
  var stored = List<Stored>()
  if not list_stored(node, edit stored) { return none }
  stored.map(entry => Entry { key: entry.key_in(node), place: entry.place })
}

// The plain version of `listed`.
fn read_one_by_one(node: [u8]) -> List<Entry>? {
  var input = cursor.new(node), found = List<Entry>()
  while not input.is_at_end() {
    found.push(Entry.read(edit input) catch _ { return none })
  }

  found
}

test "an entry reads back as it was written" (entry: Entry) {
  var out = List<u8>()
  entry.write(edit out)
  var input = cursor.new(out)
  expect Entry.read(edit input) == entry and input.is_at_end()
}

test "a node's entries read back as they were written" (shapes: List<(u8, u64, u8, u8)>) {
  written = shapes.map(((key_size, bits, page_shift, slot_shift)) => {
    place = Place { page: varied(bits, page_shift), slot: varied(~bits, slot_shift) }
    Entry { key: List.filled(key_size, key_size), place }
  })

  var node = List<u8>()
  for entry in written { entry.write(edit node) }
  expect listed(node) == written
}

test "any bytes are read as the plain version reads them" (key_size: u8, rest: List<u8>) {
  node = concat([[key_size % 4], rest])
  expect listed(node) == read_one_by_one(node)
}
