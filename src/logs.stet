// Finds the keys in a log file. Only one record is in memory at a time, or in CSV, the lines that
// may turn out to be one.
import io
import ./csv_records { Wanted }
import ./json_members
import ./lines
import ./log_start
import ./outcomes { Outcome, Summary, pass_on }
import ./unusable { Unusable }

pub type Column = Int where it >= 1

// Where each record has its key, and then its group, if the records are grouped.
pub type Fields =
  | word(Column, Column?)
  | between_tabs(Column, Column?)
  | json_member(Text, Text?)
  | csv_column(Text, Text?)

pub fn check_nothing() {}

// Passes the key and the group of each record to `found`, in order. The group is empty if the
// record has none. Blank lines aren't records. `check` is called as `lines.for_each` says.
pub fn each_key<E>(
  take input: io.Reader,
  fields: Fields,
  found: fn([u8], [u8]) fails E,
  check: fn() fails Unusable | io.Error = check_nothing,
) -> Summary {
  // It returns only if it read to the end of the input, and no read failed.
  claim if succeeds {
    (last io.Reader.fill returned buffered and buffered <= 0) and io.Reader.fill never failed
  }

  log_start.check(edit input)
  match fields {
    :word(key, by) => each_record(input, check, line => {
      if hides_a_line(line) { return :malformed }
      pass_on(word(line, key), by.map(column => word(line, column)), found)
    })
    :between_tabs(key, by) => each_record(input, check, line => {
      if hides_a_line(line) { return :malformed }
      pass_on(between_tabs(line, key), by.map(column => between_tabs(line, column)), found)
    })
    :json_member(key, by) =>
      each_record(input, check, line => json_members.pass_on_members(line, key, by, found))
    :csv_column(key, by) => csv_records.read(input, Wanted { key, by }, found, check)
  }
}

// Lines that end with CR alone run together, and all but the first would be lost.
inline fn hides_a_line(line: [u8]) -> Bool { line.trim_end().has('\r') }

// A value that's missing is the same as one that's empty.
inline fn word(line: [u8], column: Column) -> [u8] { line.words().get(column - 1) else "" }

inline fn between_tabs(line: [u8], column: Column) -> [u8] {
  line.split('\t').get(column - 1) else ""
}

// Reads a format that has a record on each line.
fn each_record<E>(
  take input: io.Reader,
  check: fn() fails Unusable | io.Error,
  handle: fn([u8]) -> Outcome fails E,
) -> Summary {
  var summary = Summary {}, line_number = 0, is_one_line_with_cr = false
  lines.for_each(input, check, line => {
    line_number += 1
    is_one_line_with_cr = line_number == 1 and line.has('\r')
    record = lines.without_marks(line)
    if not record.trim().is_empty() { summary.note(handle(record), line_number) }
  })

  if is_one_line_with_cr { fail Unusable.cr_endings }
  summary
}
