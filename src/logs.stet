// Finds the keys in a log file. Only one record is in memory at a time, or in CSV, the lines that
// may turn out to be one.
import io
import ./columns { Column, pass_on_between_tabs, pass_on_words }
import ./csv_records { Wanted }
import ./json_members { pass_on_members }
import ./line_records
import ./log_start
import ./outcomes { Summary }
import ./unusable { Unusable }

// Where each record has its key, and then its group, if the records are grouped.
pub type Fields =
  | word(Column, Column?)
  | between_tabs(Column, Column?)
  | json_member(Text, Text?)
  | csv_column(Text, Text?)

pub fn check_nothing() {}

// Passes the key and the group of each record to `found`, in order. The group is empty if the
// record has none. Blank lines aren't records. `check` is called as `lines.for_each` says.
pub fn each_key<E>(
  take input: io.Reader,
  fields: Fields,
  found: fn([u8], [u8]) fails E,
  check: fn() fails Unusable | io.Error = check_nothing,
) -> Summary {
  // It returns only if it read to the end of the input, and no read failed.
  claim if succeeds {
    (last io.Reader.fill returned buffered and buffered <= 0) and io.Reader.fill never failed
  }

  log_start.check(edit input)
  match fields {
    :word(key, by) =>
      line_records.read_columns(input, check, line => pass_on_words(line, key, by, found))
    :between_tabs(key, by) =>
      line_records.read_columns(input, check, line => pass_on_between_tabs(line, key, by, found))
    :json_member(key, by) =>
      line_records.read(input, check, line => pass_on_members(line, key, by, found))
    :csv_column(key, by) => csv_records.read(input, Wanted { key, by }, found, check)
  }
}
