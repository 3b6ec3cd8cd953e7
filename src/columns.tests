// How a line of `words` or `tsv` is divided.
import ./helpers { after_blank_start, scan, scan_as, skipped }
import ./logs { Fields }
import ./outcomes { Skipped, Summary }
import ./unusable { Unusable }

test "words are separated by runs of blanks" {
  (keys, summary) = scan("a ann x\n  b \t bob\r\n\n \nc\nd\ne ann", :word(2, none))
  expect keys == ["ann", "bob", "ann"]
  expect summary == Summary { keyless: Skipped { lines: 2, first_line: 5 } }
}

test "a key between tabs keeps its spaces, and an empty one isn't a key" {
  (keys, summary) = scan("1\tred shoes\tx\n2\t\tx\n\t hat\n4\n", :between_tabs(2, none))
  expect keys == ["red shoes", " hat"]
  expect summary == Summary { keyless: Skipped { lines: 2, first_line: 2 } }
}

test "a word or a key between tabs may be any bytes, and keeps its case" {
  keys: List<List<u8>> = [['a', 0xfe], ['a', 0xff], ['A', 0xff], ['a', 0]]
  log = after_blank_start(keys.join("\n"))
  fields = each(Fields.word(1, none), Fields.between_tabs(1, none))
  expect scan_as(log, fields, (key, _) => copy key).0 == keys
}

type FewColumns = Int where 1 <= it <= 3

table LinePiece | bytes: Str {
  lower         | "k"
  upper         | "K"
  space         | " "
  tab           | "\t"
  lf            | "\n"
  cr_lf         | "\r\n"
  cr            | "\r"
}

test "a column is found as a plain reading of each line finds it" (
  pieces: List<LinePiece>,
  column: FewColumns,
) {
  is_tsv = each(false, true)
  text = pieces.map(piece => piece.bytes).join("")
  field = if is_tsv { Fields.between_tabs(column, none) } else { Fields.word(column, none) }
  if text.lines() is [only] and only.has('\r') {
    expect scan(text, field) fails Unusable.cr_endings
    return
  }

  var keys = List<Text>(), keyless = List<Int>(), malformed = List<Int>()
  for index, line in text.lines() {
    if line.is_blank() { continue }
    if line.replace(" ", "").replace("\t", "").lower_ascii().contains("\rk") {
      malformed.push(index + 1)
      continue
    }

    var cells: List<Text> = [""]
    for byte in line.bytes {
      if byte == '\t' or (byte is ' ' | '\r' and not is_tsv) {
        cells.push("")
      } else {
        cells[cells.size - 1].push(byte)
      }
    }

    if not is_tsv { cells.retain(cell => cell != "") }
    if column <= cells.size and cells[column - 1] != "" {
      keys.push(cells[column - 1])
    } else {
      keyless.push(index + 1)
    }
  }

  expect scan(text, field)
    == (keys, Summary { keyless: skipped(keyless), malformed: skipped(malformed) })
}
