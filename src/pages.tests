import io
import system { FakeDisk }

with Fs, Disk, FileInfo, FileControl = FakeDisk.new()

test "blocks of any size read back, one after another" (sizes: List<u8>) {
  var saved = List<u8>()
  for size in sizes {
    put_block(edit saved, saved.size / 64, List.filled(size, size), 64, 7)
  }

  Fs.files["blocks"] = saved

  file = io.open("blocks")
  var page: Size = 0
  for size in sizes {
    block = read_block(file, 64, page, 7)
    expect block.contents == List.filled(size, size)
    page = block.next_page
  }

  expect read_block(file, 64, page, 7) fails Damaged { .. }
}

test "a block with any byte changed is refused" {
  var block = seal(3, "some rows")
  block[each(0..block.size)] ^= each(1, 128)
  expect unseal(3, block) is none
}

test "a block that's misplaced, cut short or zeroed is refused" {
  block = seal(3, "some rows")
  expect unseal(3, block) == "some rows".bytes
  expect unseal(4, block) is none
  expect unseal(3, block[..each(0..block.size)]) is none
  expect unseal(0, [0; 64]) is none
}

test "a block only passes with its own stamp" (contents: List<u8>, own: Stamp, other: Stamp) {
  var block = List<u8>()
  put_block(edit block, 3, contents, 64, own)
  expect unseal(3, block, own) == contents[..]
  expect (unseal(3, block, other) is none) == (other != own)
}

test "only a jump counts as a seek" {
  var head = Head.new(), meter = Meter {}
  for (first, count) in [(0, 1), (1, 4), (9, 2), (10, 1)] {
    head.transfer(first, count, edit meter)
  }

  expect meter == Meter { pages: 8, seeks: 3 }
  expect meter.cost(10) == 35
}
