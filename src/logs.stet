// Reads one log, in whichever format it has. Only one record is in memory at a time, or in CSV, the
// lines that may turn out to be one.
import io
import ./changes { Changed, Mark, Watch }
import ./columns { Column, pass_on_between_tabs, pass_on_words }
import ./csv_records { Wanted }
import ./inputs { Input }
import ./json_members { pass_on_members }
import ./line_records
import ./lines { Lines }
import ./log_start
import ./outcomes { Summary }

// Where each record has its key, and then its group, if the records are grouped.
pub type Fields =
  | word(Column, Column?)
  | between_tabs(Column, Column?)
  | json_member(Text, Text?)
  | csv_column(Text, Text?)

// Passes the key and the group of each record to `found`, in order. The group is empty if the
// record has none. Blank lines aren't records. Fails if the log has changed since the run began,
// or changes meanwhile.
pub fn read<E>(input: Input, fields: Fields, found: fn([u8], [u8]) fails E) -> Summary {
  // It reads this log, and reports the lines that were skipped there.
  claim if succeeds {
    (any Input.open(opened) returned _ { identical(opened, input) })
      and (any find_keys(_, _, used, _) returned summary { used == fields and result == summary })
  }

  // A regular file has to pass a check after its last read.
  claim if succeeds and input.at_start is :file(_) {
    after find_keys(_, _, _, _) returned _ { Mark.check returned _ }
  }

  claim if succeeds { find_keys never failed and io.open never failed }

  (reader, watch) = input.open()
  summary = find_keys(reader, watch, fields, found) catch e {
    // A reader says that it's busy when its file has become shorter.
    if e is io.Error { reason: :busy, .. } and watch is not :stream { fail Changed {} }

    // A change may be why the log was refused.
    watch.check()
    fail e
  }

  watch.check()
  summary
}

fn find_keys<E>(
  take reader: io.Reader,
  watch: Watch,
  fields: Fields,
  found: fn([u8], [u8]) fails E,
) -> Summary {
  // It returns only if it read to the end of the input, and no read failed.
  claim if succeeds {
    (last io.Reader.fill returned buffered and buffered <= 0) and io.Reader.fill never failed
  }

  log_start.check(edit reader)
  lines = Lines.new(reader, watch)
  match fields {
    :word(key, by) => line_records.read_columns(lines, line => pass_on_words(line, key, by, found))
    :between_tabs(key, by) =>
      line_records.read_columns(lines, line => pass_on_between_tabs(line, key, by, found))
    :json_member(key, by) => line_records.read(lines, line => pass_on_members(line, key, by, found))
    :csv_column(key, by) => csv_records.read(lines, Wanted { key, by }, found)
  }
}
