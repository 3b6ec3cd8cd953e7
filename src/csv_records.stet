// Finds the key and the group in each row of CSV, by the names in the latest header.
import ./csv_rows { Row, Rows }
import ./lines { Lines }
import ./outcomes { Outcome, Summary, pass_on }
import ./unusable { Unusable }

// The names of the columns that hold the key and the group.
pub data Wanted { key: Str, by: Str? }

// The names are sorted, and the columns are where the latest header has the key and the group.
type Header { names: List<Text>, column: Size, group_column: Int? }

fn Header.new(cells: [Text], wanted: Wanted) -> Header {
  named = cells.filter(cell => not cell.is_empty())
  if Set.of(named).size < named.size { fail Unusable.bad_header }
  column = cells.find_where(cell => cell == wanted.key) else fail Unusable.no_such_column
  group_column =
    wanted.by.map(name => cells.find_where(cell => cell == name) else fail Unusable.no_group_column)

  Header { names: cells.sorted(), column, group_column }
}

// Files that were joined each have a header, whose names may be in another order. The first test
// spares nearly every row the sort.
fn Header.is_repeated_by(self, cells: [Text]) -> Bool {
  @names.has(cells[@column]) and cells.sorted() == @names
}

fn read_row<E>(
  row: Row,
  wanted: Wanted,
  edit header: Header?,
  edit summary: Summary,
  found: fn([u8], [u8]) fails E,
) {
  current = header else {
    header = Header.new(row.cells else fail Unusable.bad_header, wanted)
    return
  }

  if row.cells is some(cells) and current.is_repeated_by(cells) {
    header = Header.new(cells, wanted)
    return
  }

  outcome = if row.cells is some(cells) {
    pass_on(cells[current.column], current.group_column.map(column => cells[column].bytes), found)
  } else {
    Outcome.malformed
  }

  for number in row.first_line..=row.last_line { summary.note(outcome, number) }
}

// Reads a log in CSV. Every line of a row that's skipped is counted.
pub fn read<E>(
  take lines: Lines,
  wanted: Wanted,
  found: fn([u8], [u8]) fails E,
  max_lines: Int = csv_rows.max_row_lines,
) -> Summary {
  var rows = Rows.new(max_lines), header: Header? = none, summary = Summary {}
  lines.for_each(
    line => rows.add_line(line, row => read_row(row, wanted, edit header, edit summary, found))
  )
  rows.finish(row => read_row(row, wanted, edit header, edit summary, found))
  summary
}
