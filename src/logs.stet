// Finds the keys in a log file. Only one record is in memory at a time.
import io

pub type Column = Int where it >= 1

// Where each record has its key.
pub type Field = word(Column) | between_tabs(Column)

// The lines of one file that were passed over for one reason.
pub data Skipped { lines: Int = 0, first_line: Int = 0 }

pub data Summary { keyless: Skipped = Skipped {} }

fn Skipped.add(edit self, line_number: Int) {
  if @lines == 0 { @first_line = line_number }
  @lines += 1
}

pub type Unusable = compressed

pub Unusable is Shown {
  fn text(self) -> LogLine {
    match self {
      :compressed => "it's compressed, so unpack it first"
    }
  }
}

// Rotated logs are often compressed, and their bytes would be counted as if they were keys.
const compressed_starts: List<List<u8>> = [
  [0x1f, 0x8b],                         // gzip
  [0x28, 0xb5, 0x2f, 0xfd],             // Zstandard
  [0xfd, '7', 'z', 'X', 'Z', 0],        // xz
  ['B', 'Z', 'h', '9', '1', 'A', 'Y'],  // bzip2, at its default level
]

// Passes the key of each record to `found`, in order. Blank lines aren't records.
pub fn each_key(take input: io.Reader, field: Field, found: fn([u8])) -> Summary {
  _ = input.fill(8)
  if compressed_starts.any(start => input.buffered().starts_with(start)) {
    fail Unusable.compressed
  }

  var summary = Summary {}, line_number = 0
  input.each_line(line => {
    line_number += 1
    if line.trim().is_empty() { return }
    key = match field {
      :word(column) => line.words().get(column - 1)
      :between_tabs(column) => line.split('\t').get(column - 1)
    }

    if key is some(bytes) and not bytes.is_empty() {
      found(bytes)
    } else {
      summary.keyless.add(line_number)
    }
  })

  summary
}
