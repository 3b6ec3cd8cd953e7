// Opens a log, and notices if it's replaced before its turn, or is emptied or rewritten at any time
// from the start of the run until it has all been read.
import crc
import io
import tasks

pub data Changed {}

pub Changed is Shown {
  fn text(self) -> LogLine { "it changed during the run, so run this again" }
}

// What a log's file was like at one moment. The checksum is of both its ends.
pub type Mark { stat: io.Stat, checksum: u64 }

// A log that has a hole begins with the same NULs after each rotation, so its start isn't enough.
const end_size = 4096

// Returns none unless it's a regular file, since a pipe's bytes can only be read once.
fn mark_of(file: io.File) -> Mark? {
  stat = file.stat()
  if stat.kind is not :file { return none }
  Mark { stat, checksum: checksum_of_ends(file, stat.size) }
}

// A log with no path is standard input, which may be redirected from a file.
fn path_to_mark(path: Path?) -> Path { path else "/dev/stdin" }

// Marks a log at the start of the run. It isn't kept open, since there may be too many. Nor is a
// pipe opened, since that would wake its writer.
pub fn first_mark(path: Path?) -> Mark? {
  named = path_to_mark(path)
  if (try io.stat(named)).kind is not :file { return none }

  // A named log will fail at its turn. Standard input can be read without the right to open it.
  mark_of(io.open(named) catch io.Error { reason: :missing | :denied, .. } { return none })
}

// Of the file's first `size` bytes, this covers the first and the last `end_size`.
fn checksum_of_ends(file: io.File, size: Int) -> u64 {
  var ends = [u8(0); 2 * end_size]
  start_size = min(size, end_size)
  later_size = min(size - start_size, end_size)
  var got = file.read_at(0, edit ends[..start_size])
  got += file.read_at(size - later_size, edit ends[got..got + later_size])
  crc.crc64(0, ends[..got])
}

fn Mark.is_of(self, file: io.Stat?) -> Bool { file is some(stat) and stat.is_same_file(@stat) }

// An append sets a file's time before its size, so it looks like a rewrite until it's done. That's
// usually a few microseconds, but a busy disk can hold it up.
const max_append_time = 3s

fn Mark.is_rewritten_at_same_size(self, now: io.Stat) -> Bool {
  now.size == @stat.size and now.modified != @stat.modified
}

// Fails unless the file has at most grown since this mark was made.
fn Mark.check(self, file: io.File) {
  var now = file.stat(), waited = 0s
  while @is_rewritten_at_same_size(now) and waited < max_append_time {
    if tasks.sleep(5ms) is not :woke { fail file.error(:canceled) }
    waited += 5ms
    now = file.stat()
  }

  if now.size < @stat.size or @is_rewritten_at_same_size(now) { fail Changed {} }
  if checksum_of_ends(file, @stat.size) != @checksum { fail Changed {} }
}

// A log's open file, and what that was like when its reading began.
pub type Watch = regular(io.File, Mark) | stream

// Fails if the name leads to another file than at the first mark, or that file has changed.
pub fn open(path: Path?, first: Mark?) -> (io.Reader, Watch) {
  claim if succeeds {
    if path is some(wanted) {
      result.0.name == wanted.display() and any io.open(opened) returned _ { opened == wanted }
    } else {
      io.stdin called
    }
  }

  // A log that was a regular file is checked against its first mark, and watched from then on.
  claim if succeeds and first is some(earlier) {
    (any Mark.check(checked, _) returned _ { checked == earlier })
      and result.1 is :regular(_, mark)
      and mark.stat.is_same_file(earlier.stat)
  }

  if path is none and first is none { return (io.stdin(), :stream) }
  named = path_to_mark(path)
  file = io.open(named) catch e {
    if first is some(earlier) and not earlier.is_of(io.stat(named)) { fail Changed {} }
    fail e
  }

  // The new mark is made before the first is checked, so that no change can fall between them.
  match (first, mark_of(file)) {
    (none, none) => (file.into_reader(), :stream)
    (some(earlier), some(mark)) if earlier.is_of(mark.stat) => {
      earlier.check(file)
      (if path is none { io.stdin() } else { file.reader() }, :regular(file, mark))
    }
    else => fail Changed {}
  }
}

pub fn Watch.check(self) {
  if self is :regular(file, mark) { mark.check(file) }
}
