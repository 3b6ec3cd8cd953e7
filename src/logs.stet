// Finds the keys in a log file. Only one record is in memory at a time, or in CSV, the lines that
// may turn out to be one.
import io
import json
import ./csv_rows { Row, Rows }
import ./lines
import ./saving

pub type Column = Int where it >= 1

// Where each record has its key, and then its group, if the records are grouped.
pub type Fields =
  | word(Column, Column?)
  | between_tabs(Column, Column?)
  | json_member(Text, Text?)
  | csv_column(Text, Text?)

// The lines of one file that were passed over for one reason.
pub data Skipped { lines: Int = 0, first_line: Int = 0 }

pub data Summary { keyless: Skipped = Skipped {}, malformed: Skipped = Skipped {} }

fn Skipped.add(edit self, line_number: Int) {
  if @lines == 0 { @first_line = line_number }
  @lines += 1
}

pub type Unusable =
  | compressed
  | wide_text
  | binary
  | cr_endings
  | sketch
  | bad_header
  | no_such_column
  | no_group_column
  | changed

pub Unusable is Shown {
  fn text(self) -> LogLine {
    match self {
      :compressed => "it's compressed, so unpack it first"
      :wide_text => "it looks like UTF-16 or UTF-32, so convert it to UTF-8 first"
      :binary => "it looks binary, since it has a NUL near its start, so unpack or clean it first"
      :cr_endings => "its lines end with CR alone, so change that to LF first"
      :sketch => "it's a saved sketch, and not a log"
      :bad_header => "its header isn't valid CSV, or repeats a name"
      :no_such_column => "its header doesn't have that field"
      :no_group_column => "its header doesn't have that field for --by"
      :changed => "it changed during the run, so run this again"
    }
  }
}

// Rotated logs are often compressed, and their bytes would be counted as if they were keys.
fn is_compressed(start: [u8]) -> Bool {
  match start {
    [0x1f, 0x8b, ..] => true                                  // gzip
    [0x1f, 0x9d, ..] => true                                  // compress
    [0x28, 0xb5, 0x2f, 0xfd, ..] => true                      // Zstandard
    [0x50..=0x5f, 0x2a, 0x4d, 0x18, ..] => true               // a frame to skip, as from pzstd
    [0x04, 0x22, 0x4d, 0x18, ..] => true                      // LZ4
    [0x02, 0x21, 0x4c, 0x18, ..] => true                      // LZ4's older format
    [0xfd, '7', 'z', 'X', 'Z', 0, ..] => true                 // xz
    [0x5d, 0, 0, ..] => true                                  // lzma
    ['B', 'Z', 'h', '1'..='9', '1', 'A', 'Y', ..] => true     // bzip2, at any level
    ['B', 'Z', 'h', '1'..='9', 0x17, 0x72, 0x45, ..] => true  // bzip2, of an empty file
    ['P', 'K', 3, 4, ..] => true                              // zip
    else => false
  }
}

// The keys of UTF-16 or UTF-32 wouldn't match the same keys in other logs. Without a byte-order
// mark, ASCII still has NULs beside it.
fn is_wide_text(start: [u8]) -> Bool {
  start is [0xff, 0xfe, ..] | [0xfe, 0xff, ..] or start.first_items(widest_char_size).has(0)
}

const widest_char_size = 4

// Rotation can leave a log with a hole, which is a run of NULs at its start. If there are too few
// to fill a character, they may be part of one.
fn skip_hole(edit input: io.Reader) {
  _ = input.fill(widest_char_size)
  if input.buffered().first_items(widest_char_size).any(byte => byte != 0) { return }
  _ = lines.skip_nuls(edit input)
}

// Whether an input is a log is judged by this many bytes, after any hole.
const start_size = 4096

pub fn check_nothing() {}

// Passes the key and the group of each record to `found`, in order. The group is empty if the
// record has none. Blank lines aren't records. `check` is called as `lines.for_each` says.
pub fn each_key<E>(
  take input: io.Reader,
  fields: Fields,
  found: fn([u8], [u8]) fails E,
  check: fn() fails Unusable | io.Error = check_nothing,
) -> Summary {
  // It returns only if it read to the end of the input, and no read failed.
  claim if succeeds {
    (last io.Reader.fill returned buffered and buffered <= 0) and io.Reader.fill never failed
  }

  skip_hole(edit input)
  _ = input.fill(start_size)
  start = input.buffered().first_items(start_size)
  if saving.has_signature(start) { fail Unusable.sketch }
  if is_compressed(start) { fail Unusable.compressed }
  if is_wide_text(start) { fail Unusable.wide_text }
  if start.has(0) { fail Unusable.binary }

  match fields {
    :word(key, by) => each_record(input, check, line => {
      if hides_a_line(line) { return :malformed }
      pass_on(word(line, key), by.map(column => word(line, column)), found)
    })
    :between_tabs(key, by) => each_record(input, check, line => {
      if hides_a_line(line) { return :malformed }
      pass_on(between_tabs(line, key), by.map(column => between_tabs(line, column)), found)
    })
    :json_member(key, by) =>
      each_record(input, check, line => pass_on_members(line, key, by, found))
    :csv_column(key, by) => each_csv_key(input, Wanted { key, by }, found, check)
  }
}

type Outcome = keyed | keyless | malformed

// Lines that end with CR alone run together, and all but the first would be lost.
inline fn hides_a_line(line: [u8]) -> Bool { line.trim_end().has('\r') }

// A value that's missing is the same as one that's empty.
inline fn word(line: [u8], column: Column) -> [u8] { line.words().get(column - 1) else "" }

inline fn between_tabs(line: [u8], column: Column) -> [u8] {
  line.split('\t').get(column - 1) else ""
}

fn pass_on<E>(key: [u8], group: [u8]?, found: fn([u8], [u8]) fails E) -> Outcome {
  if key.is_empty() { return :keyless }
  found(key, group else "")
  :keyed
}

// Reads a format that has a record on each line.
fn each_record<E>(
  take input: io.Reader,
  check: fn() fails Unusable | io.Error,
  handle: fn([u8]) -> Outcome fails E,
) -> Summary {
  var summary = Summary {}, line_number = 0, is_one_line_with_cr = false
  lines.for_each(input, check, line => {
    line_number += 1
    is_one_line_with_cr = line_number == 1 and line.has('\r')
    record = without_marks(line)
    if not record.trim().is_empty() { summary.note(handle(record), line_number) }
  })

  if is_one_line_with_cr { fail Unusable.cr_endings }
  summary
}

// Logs that were joined, as by zcat, have each one's byte-order mark at the start of a line.
pub fn without_marks(line: [u8]) -> [u8] {
  var rest = line
  while rest.strip_prefix("\u{feff}") is some(after) { rest = after }
  rest
}

fn Summary.note(edit self, outcome: Outcome, line_number: Int) {
  match outcome {
    :keyed => {}
    :keyless => @keyless.add(line_number)
    :malformed => @malformed.add(line_number)
  }
}

// Some loggers repeat a name in a record. Its last value is the one that's used.
const json_options = json.Options { allow_duplicates: true, keep_deeper_raw: true }

fn pass_on_members<E>(line: [u8], key: Str, by: Str?, found: fn([u8], [u8]) fails E) -> Outcome {
  record = json.parse_with(line, json_options) catch json.Error(_) { return :malformed }
  root = record.root()
  if root.value() is not :object(_) { return :malformed }
  pass_on(value_of(root, key), by.map(name => value_of(root, name)), found)
}

fn value_of(record: json.Node, name: Str) -> [u8] {
  member = find_member(record, name) else return ""
  match member.value() {
    :text(value) | :number(value) => value
    :bool(value) => if value { "true" } else { "false" }
    :missing | :null | :list(_) | :object(_) | :raw => ""
  }
}

// "user.id" is the member of that name, or if there's none, the "id" inside "user". Only if neither
// is there may some dots divide names while others are part of one.
fn find_member(record: json.Node, path: Str) -> json.Node? {
  record.get(path) else find_by_every_dot(record, path) else find_by_longest_names(record, path)
}

fn find_by_every_dot(record: json.Node, path: Str) -> json.Node? {
  var node = record
  for name in path.split('.') { node = try node.get(name) }
  node
}

// Divides the path at one dot or more. Only one reading leads to each object, so however many
// readings there are, none is searched twice.
fn find_by_longest_names(outer: json.Node, path: Str) -> json.Node? {
  var name = path
  while name.find_last('.') is some(dot) {
    name = path[..dot]
    inner = outer.get(name) else continue
    rest = path[dot + 1..]
    if (inner.get(rest) else find_by_longest_names(inner, rest)) is some(member) { return member }
  }

  none
}

const max_row_lines = 10_000

// The names of the columns that hold the key and the group.
data Wanted { key: Str, by: Str? }

// The names are sorted, and the columns are where the latest header has the key and the group.
type Header { names: List<Text>, column: Size, group_column: Int? }

fn Header.new(cells: [Text], wanted: Wanted) -> Header {
  named = cells.filter(cell => not cell.is_empty())
  if Set.of(named).size < named.size { fail Unusable.bad_header }
  column = cells.find_where(cell => cell == wanted.key) else fail Unusable.no_such_column
  group_column =
    wanted.by.map(name => cells.find_where(cell => cell == name) else fail Unusable.no_group_column)

  Header { names: cells.sorted(), column, group_column }
}

// Files that were joined each have a header, whose names may be in another order. The first test
// spares nearly every row the sort.
fn Header.is_repeated_by(self, cells: [Text]) -> Bool {
  @names.has(cells[@column]) and cells.sorted() == @names
}

fn read_row<E>(
  row: Row,
  wanted: Wanted,
  edit header: Header?,
  edit summary: Summary,
  found: fn([u8], [u8]) fails E,
) {
  current = header else {
    header = Header.new(row.cells else fail Unusable.bad_header, wanted)
    return
  }

  if row.cells is some(cells) and current.is_repeated_by(cells) {
    header = Header.new(cells, wanted)
    return
  }

  outcome = if row.cells is some(cells) {
    pass_on(cells[current.column], current.group_column.map(column => cells[column].bytes), found)
  } else {
    Outcome.malformed
  }

  for number in row.first_line..=row.last_line { summary.note(outcome, number) }
}

fn each_csv_key<E>(
  take input: io.Reader,
  wanted: Wanted,
  found: fn([u8], [u8]) fails E,
  check: fn() fails Unusable | io.Error,
  max_lines: Int = max_row_lines,
) -> Summary {
  var rows = Rows.new(max_lines), header: Header? = none, summary = Summary {}
  lines.for_each(
    input,
    check,
    line => rows.add_line(line, row => read_row(row, wanted, edit header, edit summary, found)),
  )
  rows.finish(row => read_row(row, wanted, edit header, edit summary, found))
  summary
}
