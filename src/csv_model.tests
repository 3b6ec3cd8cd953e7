// A slow reader of CSV that follows the words of NOTES.md, and shares no code with the real one. It
// has all the lines at once, so it just looks ahead from the start of each row.

// The skipped lines are given by their numbers.
pub data Reading { keys: List<Text> = [], keyless: List<Int> = [], malformed: List<Int> = [] }

data Row { cells: List<List<u8>> = [[]], lines: Int = 0, has_bare_cr: Bool = false }

type Place = cell_start | unquoted | quoted | after_quote

// Returns the row that these lines begin with, or none if its quoting is invalid or never closed.
fn first_row(lines: [List<u8>]) -> Row? {
  var row = Row {}, place = Place.cell_start
  for line in lines {
    row.lines += 1
    for byte in if row.lines == 1 { unmarked(line) } else { line[..] } {
      last = row.cells.size - 1
      match (place, byte) {
        (:cell_start, '"') => place = :quoted
        (:quoted, '"') => place = :after_quote
        (:quoted, _) | (:after_quote, '"') => {
          row.cells[last].push(byte)
          place = :quoted
        }
        (_, ',') => {
          row.cells.push([])
          place = :cell_start
        }
        (:unquoted, '"') | (:after_quote, _) => return none
        else => {
          row.cells[last].push(byte)
          if byte == '\r' { row.has_bare_cr = true }
          place = :unquoted
        }
      }
    }

    if place is not :quoted { return row }
    row.cells[row.cells.size - 1].push('\n')
  }

  none
}

fn unmarked(line: [u8]) -> [u8] {
  if line.starts_with("\u{feff}") { unmarked(line[3..]) } else { line }
}

fn without_hole(line: [u8]) -> [u8] {
  if line.starts_with("\0") { without_hole(line[1..]) } else { line }
}

// Reads the lines that follow the header "k,n", whose field is k.
pub fn read_body(written: [List<u8>], max_row_lines: Int) -> Reading {
  lines = written.map(line => copy without_hole(line))
  var reading = Reading {}, done = 0, column = 0
  while done < lines.size {
    number = done + 2
    if unmarked(lines[done]).trim().is_empty() {
      done += 1
      continue
    }

    row = first_row(lines[done..].first_items(max_row_lines)) else {
      reading.malformed.push(number)
      done += 1
      continue
    }

    done += row.lines
    numbers = List.filled_by(row.lines, index => number + index)
    cells = row.cells.map(cell => cell.utf8_lossy())
    if row.has_bare_cr or cells.size != 2 or row.cells.any(cell => cell.utf8() is none) {
      reading.malformed.append(numbers)
    } else if cells == ["k", "n"] or cells == ["n", "k"] {
      column = if cells[0] == "k" { 0 } else { 1 }
    } else if cells[column] == "" {
      reading.keyless.append(numbers)
    } else {
      reading.keys.push(cells[column])
    }
  }

  reading
}
