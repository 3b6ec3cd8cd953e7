// What a run prints: two lines for the total, and then one for each group.
import ./sketch { Estimate }
import ./tally { Tally }

pub fn of(tally: Tally) -> Text {
  (count, error) = rounded(tally.total.estimate)
  var text = "count: {count}\nstandard error: {error}\n"
  for name in tally.groups.keys().sorted() {
    text.add(group_line(name, tally.groups[name].estimate))
  }

  text
}

fn group_line(name: [u8], estimate: Estimate) -> Text {
  (count, error) = rounded(estimate)
  "{escaped(name)}\t{count}\t{error}\n"
}

fn rounded(estimate: Estimate) -> (Text, Text) {
  (estimate.count.to_fixed(0), estimate.standard_error().to_fixed(1))
}

// A name comes from a log, and mustn't be able to forge a line or a column of the report.
fn escaped(name: [u8]) -> Text {
  var text = "", at = 0
  while at < name.size {
    if name.decode_char(at) is some((char, size)) and not is_control(char) {
      if char == '\\' { text.push('\\') }
      text.push_char(char)
      at += size
    } else {
      // The second byte of a control character isn't valid by itself, so it comes here next.
      text.add("\\x{Int(name[at]).hex(2)}")
      at += 1
    }
  }

  text
}

fn is_control(char: Char) -> Bool { Int(char) is 0..=0x1f | 0x7f..=0x9f }
