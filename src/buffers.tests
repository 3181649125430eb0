import cursor

test "a span is found as a cursor finds it" (start: List<u8>, padding: u8) {
  bytes = start + List.filled(2 * Int(padding), 7)
  var input = cursor.new(bytes)
  expected = some(input.length_prefixed()) catch _ { none }
  expect span_at(bytes, 0).map(span => bytes[span.start..span.end]) == expected
}

test "a varint is stored as the library writes it" (number: Size) {
  var expected = List<u8>(), out = [u8(0); 10]
  leb128.put(edit expected, u64(number))
  end = store_varint(edit out, 0, number)
  expect out[..end] == expected and varint_size(number) == end
}

test "a buffer keeps pieces of every size" {
  var buffer = Buffer(), expected = List<u8>()
  for size in 0..200 {
    piece = List.filled_by(size, at => u8.wrap(size * 31 + at))
    buffer.add(piece)
    expected.extend(piece)
  }

  expect buffer.into_list() == expected
}
