// Sets the scans' page costs side by side.
import unicode
import ./pages { Meter }
import ./scans { Method, Query, Work }
import ./smooth { Stride }
import ./statistics { Statistics }
import ./storage { Table }

fn all_traffic(work: Work) -> Meter {
  meters = [work.index_reads, work.table_reads, work.spill_traffic]
  Meter { pages: meters.sum(meter => meter.pages), seeks: meters.sum(meter => meter.seeks) }
}

pub fn costs(results: [(Method, Work)], seek_cost: Size) -> Text {
  var lines: List<List<Text>> = [
    ["scan", "rows", "index pages", "table pages", "spill pages", "seeks", "cost"],
  ]

  for (method, work) in results {
    numbers: List<Int> = [
      work.rows,
      work.index_reads.pages,
      work.table_reads.pages,
      work.spill_traffic.pages,
      all_traffic(work).seeks,
      all_traffic(work).cost(seek_cost),
    ]

    var cells: List<Text> = [method.name]
    for number in numbers { cells.push(number.with_commas()) }
    lines.push(cells)
  }

  unicode.format_table(lines, [:left, :right, :right, :right, :right, :right, :right])
}

// Says what the statistics expect. A limit changes both plain scans' costs, so then it picks
// neither.
pub fn guess(stored: Statistics, source: Table, query: Query, seek_cost: Size) -> Text {
  matches = stored.expected_matches(query, source.catalog.row_count)
  var text = "Statistics from {stored.row_count.with_noun("row", "rows")}"
  text.add(" expect {matches.with_noun("match", "matches")}")
  if query.limit is none {
    is_index = statistics.favors_index(matches, source.page_count(), seek_cost)
    text.add(", so a planner would pick the {if is_index { "index" } else { "table" }} scan")
  }

  text + ".\n"
}

// Shows how the smooth scan changed its pace.
pub fn strides(taken: [Stride]) -> Text {
  var lines: List<List<Text>> = [["run length", "first page", "pages read", "with matches"]]
  for stride in taken {
    numbers: List<Int> = [
      stride.run_length,
      stride.run.first,
      stride.pages_read,
      stride.matching_pages,
    ]

    lines.push(numbers.map(number => number.with_commas()))
  }

  unicode.format_table(lines, [:right, :right, :right, :right])
}
