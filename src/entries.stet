// A row's entry in an index. Entries sort by key, and then by place, which is index order.
import cursor { Cursor }
import leb128

// Where a row is stored. A row that was inserted later has a greater place.
pub data Place { page: Size, slot: Size }
pub data Entry { key: List<u8>, place: Place }

Place is Ordered
Entry is Ordered

pub fn Entry.write(self, edit out: List<u8>) {
  cursor.put_length_prefixed(edit out, @key)
  leb128.put(edit out, u64(@place.page))
  leb128.put(edit out, u64(@place.slot))
}

pub fn Entry.read(edit input: Cursor) -> Entry {
  key = input.length_prefixed()
  page = input.varint_size()
  Entry { key, place: Place { page, slot: input.varint_size() } }
}

test "an entry reads back as it was written" (entry: Entry) {
  var out = List<u8>()
  entry.write(edit out)
  var input = cursor.new(out)
  expect Entry.read(edit input) == entry and input.is_at_end()
}
