// Builds an index's tree, from the rows of some new pages and the entries that it had before.
import cores
import file_changes { Writer }
import ./btree { Builder, Files, Tree, Walk }
import ./buffers { Buffer }
import ./entries { Place }
import ./holding { Batch, Holding, Space }
import ./keys
import ./page_map { Run }
import ./pages { Meter, PageSize }
import ./records { Item }
import ./storage { Table }
import ./sieve
import ./schema { Finder }

fn entries_on(source: Table, piece: Run, column: Size, first: Place, space: Space) -> Batch {
  var found = Buffer(2 * space.piece_bytes)
  finder = Finder(source.columns(), column)
  source.read_pages(piece.first, piece.end, storage.usual_read_size, (page, contents) => {
    storage.each_row_on(page, contents, (place, row) => {
      if page == first.page and place.slot < first.slot { return }
      key = finder.cell_in(row) else fail storage.damaged_rows(page)
      records.add(edit found, key, place.address(source.page_size()), [])
    })

    true
  })

  space.batch_of(found.into_list(), source.page_size())
}

// Holds an entry for each row from `first` on.
pub fn hold_entries(source: Table, column: Size, first: Place, space: Space) -> Holding {
  page_size = source.page_size()
  var held = Holding(space, page_size)
  whole = Run { first: first.page, end: source.page_count() }
  for stretch in sieve.pieces_of(whole, 16 * space.piece_bytes, page_size) {
    held.make_room()
    pieces = sieve.pieces_of(stretch, 4 * space.piece_bytes, page_size)
    batches = if pieces.size == 1 {
      [entries_on(source, pieces[0], column, first, space)].list()
    } else {
      cores.map(pieces, piece => entries_on(source, piece, column, first, space))
    }

    for batch in take batches { held.push(batch) }
  }

  held
}

// A tree that's being written, and the earlier entries that it's yet to be given.
type Rewrite { builder: Builder, earlier: Walk, has_earlier: Bool = true, reads: Meter = Meter {} }

// Copies the earlier entries that come before a new one with this key, or all of them.
fn Rewrite.catch_up(edit self, files: Files, until: [u8]?) {
  @has_earlier = @earlier.pass_while(files, edit @reads, (key, place) => {
    // Among equal keys, the new rows come last.
    if until is some(new_key) and keys.is_less(new_key, key) { return false }
    @builder.add(key, place)
    true
  })
}

// New entries in index order, as a tree stores them, and where each one ends.
data Encoded { bytes: List<u8>, ends: List<Size> }

fn encode(bytes: [u8], order: [Item], page_size: PageSize) -> Encoded {
  var out = Buffer(bytes.size)
  ends = order.map(item => {
    place = Place.at(records.address_at(bytes, item.start()), page_size)
    entries.put(edit out, records.key_at(bytes, item.start()), place)
    out.size
  })

  Encoded { bytes: out.into_list(), ends }
}

fn Rewrite.add(edit self, files: Files, new: Encoded) {
  var start: Size = 0, done: Size = 0
  while @has_earlier and done < new.ends.size {
    key = buffers.span_at(new.bytes, start) else panic("an entry starts with its key")
    @catch_up(files, new.bytes[key.start..key.end])
    @builder.add_encoded(new.bytes, start, new.ends[done..done + 1])
    (start, done) = (new.ends[done], done + 1)
  }

  @builder.add_encoded(new.bytes, start, new.ends[done..])
}

pub fn write_tree(
  take held: Holding,
  take earlier: Walk,
  files: Files,
  page_size: PageSize,
  edit out: Writer,
) -> Tree {
  var rewrite = held.release(
    none,
    none,
    Rewrite { builder: Builder(out.take(), page_size), earlier },
    (bytes, order) => encode(bytes, order, page_size),
    (edit so_far, take new) => so_far.add(files, new),
  )

  rewrite.catch_up(files, none)
  (tree, rest) = (take rewrite.builder).finish()
  out = rest
  tree
}
