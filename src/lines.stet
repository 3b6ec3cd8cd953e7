// Divides a log into lines. Rotation can leave a hole, which is a run of NULs at the start of a
// log, so logs that were joined may have one at the start of any line. A hole may be larger than
// memory, so it has to be passed over before its line is gathered, which io.Reader.each_line can't
// do.
import io
import ./changes { Watch }

// The lines of a log that are still to be read.
pub type Lines { input: io.Reader, watch: read Watch }

pub fn Lines.new(take input: io.Reader, watch: Watch) -> Lines { Lines { input, watch } }

// Passes over any NULs, and returns whether there's more input after them.
pub inline fn skip_nuls(edit input: io.Reader) -> Bool {
  while input.fill(1) > 0 {
    if input.buffered()[0] != 0 { return true }
    input.skip(input.buffered().skip(0, "\0"))
  }

  false
}

const long_line_size = 1 << 20

// Passes on each line, without its hole and without its LF or CR LF.
pub fn Lines.for_each<E>(take self, handle: fn([u8]) fails E) {
  claim if succeeds {
    (last io.Reader.fill returned buffered and buffered <= 0) and io.Reader.fill never failed
  }

  var input = take @input
  while skip_nuls(edit input) {
    size = fill_line(edit input, @watch)
    handle(without_ending(input.buffered()[..size]))
    input.skip(size)
  }
}

// Reads until the next line is buffered, and returns its size, with its ending.
inline fn fill_line(edit input: io.Reader, watch: Watch) -> Int {
  var searched = 0
  while input.fill(searched + 1) > searched {
    if input.buffered()[searched..].find('\n') is some(at) { return searched + at + 1 }
    searched = input.buffered().size

    // Emptying a log as it's read can open a hole in the middle of a line, which would fill memory.
    if searched >= long_line_size { watch.check() }
  }

  searched
}

inline fn without_ending(line: [u8]) -> [u8] {
  unended = line.strip_suffix("\n") else return line
  unended.strip_suffix("\r") else unended
}

// Logs that were joined, as by zcat, have each one's byte-order mark at the start of a line.
pub fn without_marks(line: [u8]) -> [u8] {
  var rest = line
  while rest.strip_prefix("\u{feff}") is some(after) { rest = after }
  rest
}
