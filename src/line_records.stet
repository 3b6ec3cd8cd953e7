// Reads the formats that have a record on each line, which are `words`, `tsv` and `jsonl`.
//
// Lines that end with CR alone run together, and all but the first would be lost without a report.
// Two rules stop that:
// - In all three formats, a log that's all one line and has a CR in it is refused, since none of
//   its lines can have ended with LF. That's `is_all_run_together`.
// - In a longer log, a line that's really several is malformed. In `words` and `tsv`, that's
//   `is_run_together`. JSON allows a CR inside a record, and its parser refuses a line of several.
//
// CSV needs neither, since a CR outside quotes makes its row invalid.
import ./lines { Lines, without_marks }
import ./outcomes { Outcome, Summary }
import ./unusable { Unusable }

fn is_all_run_together(line_count: Int, first_line_has_cr: Bool) -> Bool {
  line_count == 1 and first_line_has_cr
}

inline fn is_run_together(line: [u8]) -> Bool { line.trim_end().has('\r') }

// Passes each line that isn't blank to `handle`, and counts those that it skips.
pub fn read<E>(take lines: Lines, handle: fn([u8]) -> Outcome fails E) -> Summary {
  var summary = Summary {}, line_number = 0, first_line_has_cr = false
  lines.for_each(line => {
    line_number += 1
    if line_number == 1 { first_line_has_cr = line.has('\r') }
    record = without_marks(line)
    if not record.trim().is_empty() { summary.note(handle(record), line_number) }
  })

  if is_all_run_together(line_number, first_line_has_cr) { fail Unusable.cr_endings }
  summary
}

// Like `read`, but for `words` and `tsv`, which have no parser to notice lines that ran together.
pub fn read_columns<E>(take lines: Lines, handle: fn([u8]) -> Outcome fails E) -> Summary {
  read(lines, line => if is_run_together(line) { :malformed } else { handle(line) })
}
