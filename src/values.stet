// The cells that a list is limited to, such as a few albums.
import ./keys

// They're shared, since each run of a scan takes a copy of what it's looking for.
pub type Values { cells: Frozen<List<List<u8>>> }
  claim every j in 0..@cells.value.size {
    every i in 0..j { @cells.value[i].less(@cells.value[j]) }
  }

pub fn Values.new(take cells: List<List<u8>>) -> Values {
  claim every cell: List<u8> { result.includes(cell) == (old cells).has(cell) }

  cells.sort()
  cells.dedup()
  Values { cells: Frozen.of(cells) }
}

pub inline fn Values.in_order(self) -> [List<u8>] { @cells.value }

pub spec fn Values.includes(self, key: [u8]) -> Bool {
  any cell in @cells.value { cell == key }
}

pub inline fn Values.count_below(self, key: [u8]) -> Size {
  claim result <= @in_order().size
  claim every i, cell in @in_order() { (i < result) == cell.less(key) }

  @in_order().partition_point(cell => keys.is_less(cell, key))
}

pub fn Values.has(self, key: [u8]) -> Bool {
  claim result == @includes(key)

  @in_order().get(@count_below(key)) is some(cell) and keys.compare(cell, key) is :equal
}

// Whether any but the first `skipped` of them is at most `greatest`.
pub fn Values.has_any(self, skipped: Size, greatest: [u8]) -> Bool {
  claim result == any i, cell in @in_order() { i >= skipped and not greatest.less(cell) }

  @in_order().get(skipped) is some(cell) and not keys.is_less(greatest, cell)
}
