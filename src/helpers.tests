// Makes tallies and logs, and reads logs, for the tests of any module. The helpers that run the
// whole command are in main.tests, which alone can see `main`.
import io
import system { FakeDisk }
import ./inputs { Input }
import ./key_case { KeyCase }
import ./logs { Fields }
import ./outcomes { Skipped, Summary }
import ./sketch { Secret, Sketch }
import ./slot { Precision }
import ./tally { Grouping, Tally }

pub const secret: Secret = [7; 16]

pub fn empty_tally(
  precision: Precision,
  grouping: Grouping = :ungrouped,
  key_case: KeyCase = :exact,
) -> Tally {
  Tally.new(Sketch.new(secret, precision), grouping, key_case)
}

pub fn save_log(name: Str, contents: [u8]) -> Input {
  io.save("./{name}", contents)
  Input.inspect(name, "./{name}")
}

// A line for each number in `from..to`, which is its key.
pub fn numbered_lines(from: Int, to: Int) -> Text {
  List.filled_by(to - from, index => "{from + index}\n").join("")
}

pub fn nuls(count: Int) -> Text { "\0".repeat(count) }

// A key may have a NUL, but not near the start of its log.
pub fn after_blank_start(log: [u8]) -> List<u8> { concat(["\n".repeat(4096), log]) }

// What generated logs are made of. Their records have a key in every format but CSV.
pub table LogPiece | bytes: Str {
  mark             | "\u{feff}"
  record           | `{"k":1}`
  tab              | "\t"
  lf               | "\n"
  cr_lf            | "\r\n"
}

pub const every_format: List<Fields> = [
  :word(1, none),
  :between_tabs(1, none),
  :json_member("k", none),
  :csv_column("k", none),
]

// Reads a log that has these contents, on a disk of its own. Returns what `show` makes of each
// record's key and group, and which lines were skipped.
pub fn scan_as<T: Owned>(
  contents: [u8],
  fields: Fields,
  show: fn([u8], [u8]) -> T,
) -> (List<T>, Summary) {
  with Fs, Disk, FileInfo, FileControl = FakeDisk.new() {
    var records = List<T>()
    summary =
      logs.read(save_log("log", contents), fields, (key, group) => records.push(show(key, group)))
    (records, summary)
  }
}

pub fn scan(contents: [u8], fields: Fields) -> (List<Text>, Summary) {
  scan_as(contents, fields, (key, _) => key.utf8_lossy())
}

// Reads standard input, which the test provides, and passes on each key and group as it's found.
pub fn scan_stdin(fields: Fields, found: fn([u8], [u8])) {
  with Fs, Disk, FileInfo, FileControl = FakeDisk.new() {
    _ = logs.read(Input.inspect("-", none), fields, found)
  }
}

pub fn key_and_group(key: [u8], group: [u8]) -> Text { "{key.utf8_lossy()}/{group.utf8_lossy()}" }

// What a summary says of the lines that have these numbers.
pub fn skipped(numbers: [Int]) -> Skipped {
  Skipped { lines: numbers.size, first_line: numbers.first() else 0 }
}
