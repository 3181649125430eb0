// What an ordinary planner would go by. Inserts don't refresh it, so it can be badly wrong.
//
// No scan reads it. It's kept so that `compare` can show what trusting it would have cost.
import bytes { Bytes }
import io
import ./pages { Damaged, Meter }
import ./saving
import ./scans { Query }
import ./schema { Range }
import ./storage { Table }

const max_samples = 1000

// A key can be as long as a page, and a guess needs only its start.
const max_sample_bytes = 256

// For each indexed column, the starts of the keys at evenly spaced positions in its index.
pub data Statistics { row_count: Size, samples: Map<Size, List<List<u8>>> }

Statistics is Bytes { is_saved = true }

fn path_in(folder: Path) -> Path { "{folder}/statistics.pace" }

pub fn gather(source: Table) -> Statistics {
  claim if succeeds {
    every _, keys in result.samples {
      every key in keys { key.size <= max_sample_bytes }
    }
  }

  row_count = source.catalog.row_count
  spacing = max(row_count.ceil_div(max_samples), 1)
  var samples = Map<Size, List<List<u8>>>(), reads = Meter {}
  for column in source.catalog.layout.indexed {
    var walk = source.walk(column, Range {}, edit reads), keys = List<List<u8>>()
    var position = 0, next_sample = spacing / 2
    _ = walk.pass_while(source.index_files, edit reads, (key, _) => {
      if position == next_sample {
        keys.push(key.first_items(max_sample_bytes))
        next_sample += spacing
      }

      position += 1
      true
    })

    samples[column] = keys
  }

  Statistics { row_count, samples }
}

pub fn Statistics.save(self, source: Table) {
  claim before saving.save(_, _, permissions, _) {
    permissions is :kept or any Table.new_file_permissions returned given { given == permissions }
  }

  permissions: saving.Permissions = if io.exists(path_in(source.folder)) {
    :kept
  } else {
    source.new_file_permissions()
  }

  block = pages.seal(0, bytes.encode(self))
  outcome = saving.save(source.folder, "statistics.pace", permissions, (edit out) => out.add(block))
  outcome.fail_unless_saved()
}

// Returns none if the table has never been analyzed.
pub fn load(folder: Path) -> Statistics? {
  block = io.read(path_in(folder)) catch io.Error { reason: :missing, .. } { return none }
  contents = pages.unseal(0, block) else fail Damaged { what: "statistics.pace" }
  bytes.try_decode<Statistics>(contents) else fail Damaged { what: "statistics.pace" }
}

// Supposes that the table's rows, of which there are now `row_count`, are still like the samples.
pub fn Statistics.expected_matches(self, query: Query, row_count: Size) -> Int {
  keys = @samples.get(query.column) else return 0
  if keys.is_empty() { return 0 }
  row_count * keys.count(key => may_match(key, query.range)) / keys.size
}

// A sample may have been cut short, and then it comes before its own key. So it's compared with
// just as much of the range's start, or of the first value that isn't before it.
fn may_match(sample: [u8], range: Range) -> Bool {
  if range.ends_before(sample) { return false }
  start = if range.values is some(values) {
    values.in_order().get(values.count_below(sample)) else return false
  } else {
    range.from else return true
  }

  not sample.less(start.first_items(max_sample_bytes))
}

// A planner expects a seek for each match of an index scan, and just one for a table scan.
pub fn favors_index(expected_matches: Int, page_count: Size, seek_cost: Size) -> Bool {
  expected_matches * seek_cost < seek_cost + page_count - 1
}

expect favors_index(10, 100, 10) and not favors_index(11, 100, 10)
