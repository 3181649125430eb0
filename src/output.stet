// Where a scan's rows go. Any core can make lines of them, and they're printed in order.
import io
import ./buffers { Buffer }
import ./csv_output
import ./entries { Entry }
import ./schema { Column }

// `compare` only counts the rows.
pub type Output = csv | count

// In a sorted scan, `last` is the entry of the last line's row.
pub data Lines { count: Size = 0, text: Buffer = Buffer(), last: Entry? = none }

pub inline fn Lines.add(edit self, output: Output, columns: [Column], row: [u8]) {
  if output is :csv { csv_output.add_line(edit @text, columns, row) }
  @count += 1
}

// A few lines wait in the output's buffer. The caller of the scan has to check that those arrive.
pub fn Lines.print(self) {
  if @text.size >= 16 << 10 {
    io.with_stdout(add => add(@text.contents()))
  } else if @text.size > 0 {
    Stdout.write(@text.contents())
  }
}

// What's left to know of some lines, once they've been printed.
pub data Tally { count: Size = 0, last: Entry? = none }

pub fn Tally.add(edit self, lines: Lines) {
  claim @count == old @count + lines.count
  claim @last == if lines.last is none { old @last } else { lines.last }

  @count += lines.count
  if lines.last is not none { @last = lines.last }
}
