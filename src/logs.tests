import csv
import json
import system { FakeDisk, FakeStdin }
import ./csv_rows { LineEnd, LineStart }
import ./helpers {
  after_blank_start, every_format, key_and_group, nuls, scan, scan_as, scan_stdin, skipped,
}
import ./log_start { Packer, Wide }
import ./outcomes { Skipped }
import ./unusable { Unusable }

with Fs, Disk, FileInfo, FileControl = FakeDisk.new()

test "words are separated by runs of blanks" {
  (keys, summary) = scan("a ann x\n  b \t bob\r\n\n \nc\nd\ne ann", :word(2, none))
  expect keys == ["ann", "bob", "ann"]
  expect summary == Summary { keyless: Skipped { lines: 2, first_line: 5 } }
}

test "a key between tabs keeps its spaces, and an empty one isn't a key" {
  (keys, summary) = scan("1\tred shoes\tx\n2\t\tx\n\t hat\n4\n", :between_tabs(2, none))
  expect keys == ["red shoes", " hat"]
  expect summary == Summary { keyless: Skipped { lines: 2, first_line: 2 } }
}

test "a byte-order mark isn't part of the first key" {
  expect scan("\u{feff}ann\nann\n", :word(1, none)).0 == ["ann", "ann"]
}

test "a byte-order mark is dropped at the start of any CSV row, but not inside a cell" {
  text = "k\n\u{feff}ann\n\u{feff}\n\u{feff}\u{feff}\"bob\"\n\"cy\n\u{feff}di\"\n"
  expect scan(text, :csv_column("k", none)) == (["ann", "bob", "cy\n\u{feff}di"], Summary {})
}

test "an empty file has no keys" { expect scan("", :word(1, none)) == ([], Summary {}) }

// A log that's cut short while its writer keeps its place, as by logrotate, begins with NULs.
test "a log that begins with a hole is read" {
  expect scan("{nuls(100)}1 ann\n", :word(2, none)).0 == ["ann"]
}

test "a read that fails partway is a failure, in every format" with Stdin = FakeStdin.new([]) {
  Stdin.input.extend("k\n".repeat(100_000))
  var input = io.stdin()
  _ = input.fill(100)
  Stdin.read_into.answer_next(:failed(:denied))
  expect find_keys(input, :stream, each(every_format), (_, _) => {}) fails io.Error {
    reason: :denied,
    ..,
  }
}

fn without_later_holes(cell: Str) -> Text {
  if cell.contains("\n\0") { without_later_holes(cell.replace("\n\0", "\n")) } else { copy cell }
}

test "whatever text is written as a key is read back" (keys: List<Text>) {
  expected = keys.filter(key => not key.is_empty())
  var writer = csv.Writer.for_programs(',')
  writer.write_row(["n", "key"])
  for key in keys { writer.write_row(["1", key]) }

  // A line break inside a cell is read as LF, however the file ends its lines. NULs that follow one
  // are a hole.
  expect scan(after_blank_start(writer.take_text()), :csv_column("key", none)).0
    == expected.map(key => without_later_holes(key.replace("\r\n", "\n")))

  lines = keys.map(key => json.object().text("key", key).finish())
  expect scan(lines.join("\n"), :json_member("key", none)).0 == expected
}

test "a word or a key between tabs may be any bytes, and keeps its case" {
  keys: List<List<u8>> = [['a', 0xfe], ['a', 0xff], ['A', 0xff], ['a', 0]]
  log = after_blank_start(keys.join("\n"))
  fields = each(Fields.word(1, none), Fields.between_tabs(1, none))
  expect scan_as(log, fields, (key, _) => copy key).0 == keys
}

test "JSON and CSV keys keep their case and their spaces" {
  keys: List<Text> = ["ann", "Ann", " ann", "ann ", " "]
  lines = keys.map(key => json.object().text("k", key).finish())
  expect scan(lines.join("\n"), :json_member("k", none)) == (keys, Summary {})
  rows = keys.map(key => "{key},1\n").join("")
  expect scan("k,n\n{rows}", :csv_column("k", none)) == (keys, Summary {})
}

test "a JSON or CSV record that isn't UTF-8 is malformed, even outside its key" {
  second_line = Summary { malformed: Skipped { lines: 1, first_line: 2 } }
  expect scan(concat(["k,n\na,", [0xff], "\nb,1\n"]), :csv_column("k", none))
    == (["b"], second_line)
  lines = concat([`{"k":"b"}`, "\n", `{"k":"a","n":"`, [0xff], `"}`])
  expect scan(lines, :json_member("k", none)) == (["b"], second_line)
}

type FewColumns = Int where 1 <= it <= 3

table LinePiece | bytes: Str {
  lower         | "k"
  upper         | "K"
  space         | " "
  tab           | "\t"
  lf            | "\n"
  cr_lf         | "\r\n"
  cr            | "\r"
}

test "a column is found as a plain reading of each line finds it" (
  pieces: List<LinePiece>,
  column: FewColumns,
) {
  is_tsv = each(false, true)
  text = pieces.map(piece => piece.bytes).join("")
  field = if is_tsv { Fields.between_tabs(column, none) } else { Fields.word(column, none) }
  if text.lines() is [only] and only.has('\r') {
    expect scan(text, field) fails Unusable.cr_endings
    return
  }

  var keys = List<Text>(), keyless = List<Int>(), malformed = List<Int>()
  for index, line in text.lines() {
    if line.is_blank() { continue }
    if line.replace(" ", "").replace("\t", "").lower_ascii().contains("\rk") {
      malformed.push(index + 1)
      continue
    }

    var cells: List<Text> = [""]
    for byte in line.bytes {
      if byte == '\t' or (byte is ' ' | '\r' and not is_tsv) {
        cells.push("")
      } else {
        cells[cells.size - 1].push(byte)
      }
    }

    if not is_tsv { cells.retain(cell => cell != "") }
    if column <= cells.size and cells[column - 1] != "" {
      keys.push(cells[column - 1])
    } else {
      keyless.push(index + 1)
    }
  }

  expect scan(text, field)
    == (keys, Summary { keyless: skipped(keyless), malformed: skipped(malformed) })
}

table LogPiece | bytes: Str {
  mark         | "\u{feff}"
  record       | `{"k":1}`
  tab          | "\t"
  lf           | "\n"
  cr_lf        | "\r\n"
}

// CSV has its own test, since each of its files has a header.
test "logs that are joined have the keys that they have apart" (logs: List<List<LogPiece>>) {
  field = each(Fields.word(1, none), Fields.between_tabs(1, none), Fields.json_member("k", none))
  texts = logs.map(pieces => pieces.map(piece => piece.bytes).join("") + "\n")
  expect scan(texts.join(""), field).0 == texts.flat_map(text => scan(text, field).0)
}

type Scanned = read(List<Text>, Summary) | refused(Unusable)

fn scan_or_refusal(contents: [u8], field: Fields) -> Scanned {
  (keys, summary) = scan(contents, field) catch Unusable(reason) { return :refused(reason) }
  :read(keys, summary)
}

test "a hole changes nothing about a log, even one that's empty or refused" (
  pieces: List<LogPiece>,
  extra_nuls: u16,
) {
  start: List<u8> = each(
    [],
    concat(["k\n"]),
    concat(["\u{feff}k\n"]),
    concat(["uniques sketch\n"]),
    Packer.xz.start(),
    Wide.utf16_le.encode("k\n"),
  )

  log = concat([start, pieces.map(piece => piece.bytes).join("")])
  field = each(every_format)
  expect scan_or_refusal(concat([nuls(4 + Int(extra_nuls)), log]), field)
    == scan_or_refusal(log, field)
}

test "one to three NULs are a hole only if nothing follows them" {
  (start, field) = (nuls(each(1..=3)), each(every_format))
  expect scan(concat([start, "k\nk\n"]), field) fails Unusable.wide_text
  expect scan(start, field) == ([], Summary {})
}

test "a hole is dropped even if a pipe delivers it a byte at a time"
    with Stdin = FakeStdin.new([]) {
  for at, byte in concat([nuls(40), "ann\n"]) { Stdin.after(1s * (at + 1), [byte]) }
  var keys = List<Text>()
  scan_stdin(:word(1, none), (key, _) => keys.push(key.utf8_lossy()))
  expect keys == ["ann"]
}

test "logs with holes give the same keys joined as apart, once the start is past" (
  logs: List<(u8, List<LogPiece>)>,
) {
  field = each(Fields.word(1, none), Fields.between_tabs(1, none), Fields.json_member("k", none))
  var holed = List<u8>(), whole = List<u8>()
  for (hole, pieces) in logs {
    text = pieces.map(piece => piece.bytes).join("") + "\n"
    holed.extend(concat([nuls(hole), text]))
    whole.extend(text)
  }

  expect scan(after_blank_start(holed), field) == scan(after_blank_start(whole), field)
}

test "a later hole is dropped from a CSV header, a row, a quoted cell and a line that's read again" {
  hole = nuls(each(1, 100_000))
  text = "k,n\n{hole}\u{feff}n,k\n{hole}1,\"a\n{hole}b\"\n2,\"stray\n{hole}3,c\0\n{hole}"
  expect scan(after_blank_start(text), :csv_column("k", none))
    == (["a\nb", "c\0"], Summary { malformed: Skipped { lines: 1, first_line: 4101 } })
}

test "a later hole is refused if it begins in the first 4,096 bytes" {
  field = each(every_format)
  expect scan(concat(["\n".repeat(4095), nuls(8), "k\n"]), field) fails Unusable.binary
  expect scan(after_blank_start(nuls(8)), field) == ([], Summary {})
}

test "a record with no group has the empty one, and one with no key has none" {
  keyless = Summary { keyless: Skipped { lines: 1, first_line: 3 } }
  expect scan_as("x ann  de\nx bob\nx\n", :word(2, 3), key_and_group)
    == (["ann/de", "bob/"], keyless)
  expect scan_as(" d e\tann\n\tbob\nfr\n", :between_tabs(2, 1), key_and_group)
    == (["ann/ d e", "bob/"], keyless)
  expect scan_as("g,k\n,bob\nfr,\n\"d,\r\ne\",ann\n", :csv_column("k", "g"), key_and_group)
    == (["bob/", "ann/d,\ne"], keyless)
  expect scan_as(
    [`{"k":1,"g":"de"}`, `{"k":2}`, `{"g":"fr"}`].join("\n"),
    :json_member("k", "g"),
    key_and_group,
  ) == (["1/de", "2/"], keyless)
}

test "asking for groups changes no key and no warning" (lines: List<(LineStart, LineEnd)>) {
  (plain, grouped) = each(
    (Fields.word(1, none), Fields.word(1, 2)),
    (Fields.between_tabs(1, none), Fields.between_tabs(1, 1)),
    (Fields.csv_column("k", none), Fields.csv_column("k", "n")),
  )

  log = "k,n\n" + lines.map(((start, end)) => "{start.text}{end.text}\n").join("")
  expect scan(log, grouped) == scan(log, plain)
}
