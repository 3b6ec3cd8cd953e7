// Gathers the lines of CSV into rows. A quoted cell can hold line breaks, so a row may be several
// lines, and a stray quote looks like the start of one until it turns out to be wrong.
import csv
import system
import ./lines { without_marks }

pub const max_row_lines = 10_000

// A malformed row has no cells.
pub data Row { cells: [Text]?, first_line: Int, last_line: Int }

pub type Rows {
  max_lines: Int,
  parser: csv.LineReader,
  width: Int? = none,  // how many cells the first row had
  line_number: Int = 0,
  row_start: Int = 0,
  later_lines: List<u8> = [],    // the open row's lines after its first, each with an LF before it
  waiting: List<List<u8>> = [],  // the lines to read again, with the next one last
}

pub fn Rows.new(max_lines: Int) -> Rows { Rows { max_lines, parser: new_parser(none) } }

fn new_parser(width: Int?) -> csv.LineReader {
  var parser = csv.line_reader(',')
  parser.max_row_bytes = system.no_limit
  parser.max_cells = width else system.no_limit

  // This ends a row at its first misplaced quote, and reports that before any other fault.
  parser.reread_after_error = true
  parser
}

// Passes on each row that this line completes.
pub fn Rows.add_line<E>(edit self, line: [u8], handle: fn(Row) fails E) {
  @read_line(line, handle)
  @read_waiting(handle)
}

// Passes on the rows that are left at the end of the input.
pub fn Rows.finish<E>(edit self, handle: fn(Row) fails E) {
  while @parser.is_mid_row() {
    @give_up_row(handle)
    @read_waiting(handle)
  }
}

fn Rows.read_waiting<E>(edit self, handle: fn(Row) fails E) {
  while @waiting.pop() is some(line) { @read_line(line, handle) }
}

fn Rows.read_line<E>(edit self, line: [u8], handle: fn(Row) fails E) {
  @line_number += 1
  var text = line
  if @parser.is_mid_row() {
    @later_lines.push('\n')
    @later_lines.extend(line)
  } else {
    text = without_marks(line)
    if text.trim().is_empty() { return }
    @row_start = @line_number
    @later_lines.clear()
  }

  match @parser.add_line(text) {
    :need_input => if @line_number - @row_start + 1 >= @max_lines { @give_up_row(handle) }
    :invalid(:bare_quote | :text_after_quote) => @give_up_row(handle)
    :invalid(_) => handle(Row { cells: none, first_line: @row_start, last_line: @line_number })
    :row => {
      if @width is none {
        @width = @parser.row.size
        @parser.max_cells = @parser.row.size
      }

      cells: [Text]? = if @parser.row.size == @width { @parser.row[..] } else { none }
      handle(Row { cells, first_line: @row_start, last_line: @line_number })
    }
  }
}

// Only the row's first line is malformed, and the rest are read again. The parser would do that
// itself, but it wouldn't drop their marks or pass over lines of blanks. A line that left the quote
// open has an even number of quotes and can't open another, so none is read more than twice.
fn Rows.give_up_row<E>(edit self, handle: fn(Row) fails E) {
  handle(Row { cells: none, first_line: @row_start, last_line: @row_start })
  @parser = new_parser(@width)
  @line_number = @row_start
  var rest = @later_lines[..]
  while rest.cut_last('\n') is (before, some(line)) {
    @waiting.push(copy line)
    rest = before
  }
}
