// What becomes of a log's records: each has its key passed on, or is counted as skipped.

pub type Outcome = keyed | keyless | malformed

// A key that's missing is the same as one that's empty, and so is a group.
pub inline fn pass_on<E>(key: [u8], group: [u8]?, found: fn([u8], [u8]) fails E) -> Outcome {
  if key.is_empty() { return :keyless }
  found(key, group else "")
  :keyed
}

// The lines of one file that were passed over for one reason.
pub data Skipped { lines: Int = 0, first_line: Int = 0 }

pub data Summary { keyless: Skipped = Skipped {}, malformed: Skipped = Skipped {} }

fn Skipped.add(edit self, line_number: Int) {
  if @lines == 0 { @first_line = line_number }
  @lines += 1
}

pub fn Summary.note(edit self, outcome: Outcome, line_number: Int) {
  match outcome {
    :keyed => {}
    :keyless => @keyless.add(line_number)
    :malformed => @malformed.add(line_number)
  }
}
