import random
import sim

data Plain { key: List<u8>, address: Size, row: List<u8> }

fn check_order(all: [Plain]) {
  var buffer = Buffer()
  for plain in all { add(edit buffer, plain.key, u64(plain.address), plain.row) }
  bytes = buffer.into_list()
  ordered = in_order(bytes).map(item => {
    at = item.start()
    Plain { key: key_at(bytes, at), address: Int(address_at(bytes, at)), row: row_at(bytes, at) }
  })

  expect ordered == all.sorted_by(plain => (plain.key[..], plain.address))
}

type Shape = numbers | few_numbers | zeros | cities | words | long_prefix | same

fn key_of(shape: Shape, edit rng: random.Rng) -> List<u8> {
  match shape {
    :numbers => copy u64(rng.below(1 << (1 + rng.below(62)))).be_bytes()[..]
    :few_numbers => copy u64(rng.below(5) << 20).be_bytes()[..]
    :zeros => List.filled(rng.below(20), 0)
    :cities => copy "city-{rng.below(2000).zero_pad(4)}".bytes
    :words => List.filled_by(rng.below(12), _ => [u8(0), 1, 255][rng.below(3)])
    :long_prefix => copy "{"a".repeat(20 + rng.below(3))}{rng.below(50)}".bytes
    :same => copy "the same key".bytes
  }
}

fn records_of(
  shapes: [Shape],
  count: Size,
  seed: Int,
  spacing: Size,
  is_shuffled: Bool,
) -> List<Plain> {
  var rng = random.new(seed)
  var all = List.filled_by(count, at => {
    key = key_of(shapes[rng.below(shapes.size)], edit rng)
    Plain { key, address: at * at * spacing, row: List.filled(at % 3, u8.wrap(at)) }
  })

  if is_shuffled { rng.shuffle(edit all) }
  all
}

test "records are put in the order that a plain sort gives" (
  a: Shape,
  b: Shape,
  count: u8,
  seed: Int,
  is_shuffled: Bool,
) {
  check_order(records_of([a, b], count, seed, sim.one_of([1, 1000, 1 << 38]), is_shuffled))
}

test "so are thousands of each shape" {
  check_order(records_of([each(Shape.all)], 2500, 1, 7, each(false, true)))
}

test "so are any keys" (all_keys: List<List<u8>>) {
  check_order(List.filled_by(all_keys.size, at => Plain {
    key: all_keys[at],
    address: 99_999 - at,
    row: [],
  }))
}

test "an order is refused if a record is out of place, missing or there twice" {
  var buffer = Buffer()
  for plain in records_of([:same, :zeros], 6, 1, 1, true) {
    add(edit buffer, plain.key, u64(plain.address), plain.row)
  }

  bytes = buffer.into_list()
  order = in_order(bytes)
  expect is_whole_order(bytes, order)

  (at, other) = (each(0..6), each(0..6))
  var swapped = copy order, repeated = copy order, short = copy order
  swapped.swap(at, other)
  repeated[at] = order[other]
  short.remove(at)
  expect is_whole_order(bytes, swapped) == (at == other)
  expect is_whole_order(bytes, repeated) == (at == other)
  expect not is_whole_order(bytes, short)
}
