// Where a scan's rows go. Any core can make lines of them, and they're printed in order.
import io
import ./buffers { Buffer }
import ./csv_output
import ./schema { Column }

// `compare` only counts the rows.
pub type Output = csv | count

pub data Lines { count: Size = 0, text: Buffer = Buffer() }

pub inline fn Lines.add(edit self, output: Output, columns: [Column], row: [u8]) {
  if output is :csv { csv_output.add_line(edit @text, columns, row) }
  @count += 1
}

// A few lines wait in the output's buffer. The caller of the scan has to check that those arrive.
pub fn Lines.print(self) {
  if @text.size >= 16 << 10 {
    io.with_stdout(add => add(@text.contents()))
  } else if @text.size > 0 {
    Stdout.write(@text.contents())
  }
}
