// Notices if a log's file is replaced before its turn, or is emptied or rewritten at any time from
// the start of the run until it has all been read.
import crc
import io
import tasks

pub data Changed {}

pub Changed is Shown {
  fn text(self) -> LogLine { "it changed during the run, so run this again" }
}

// What a log's file was like at one moment. The checksum is of both its ends.
pub type Mark { pub readonly stat: io.Stat, checksum: u64 }

// A log that has a hole begins with the same NULs after each rotation, so its start isn't enough.
const end_size = 4096

// Returns none unless it's a regular file, since a pipe's bytes can only be read once.
pub fn Mark.of(file: io.File) -> Mark? {
  stat = file.stat()
  if stat.kind is not :file { return none }
  Mark { stat, checksum: checksum_of_ends(file, stat.size) }
}

// Of the file's first `size` bytes, this covers the first and the last `end_size`.
fn checksum_of_ends(file: io.File, size: Int) -> u64 {
  var ends = [u8(0); 2 * end_size]
  start_size = min(size, end_size)
  later_size = min(size - start_size, end_size)
  var got = file.read_at(0, edit ends[..start_size])
  got += file.read_at(size - later_size, edit ends[got..got + later_size])
  crc.crc64(0, ends[..got])
}

pub fn Mark.is_of(self, file: io.Stat?) -> Bool { file is some(stat) and stat.is_same_file(@stat) }

// An append sets a file's time before its size, so it looks like a rewrite until it's done. That's
// usually a few microseconds, but a busy disk can hold it up.
const max_append_time = 3s

fn Mark.is_rewritten_at_same_size(self, now: io.Stat) -> Bool {
  now.size == @stat.size and now.modified != @stat.modified
}

// Fails unless the file has at most grown since this mark was made.
fn Mark.check(self, file: io.File) {
  var now = file.stat(), waited = 0s
  while @is_rewritten_at_same_size(now) and waited < max_append_time {
    if tasks.sleep(5ms) is not :woke { fail file.error(:canceled) }
    waited += 5ms
    now = file.stat()
  }

  if now.size < @stat.size or @is_rewritten_at_same_size(now) { fail Changed {} }
  if checksum_of_ends(file, @stat.size) != @checksum { fail Changed {} }
}

// Returns a new mark of the file, and fails unless it's the same file and has at most grown. The
// new mark is made before this one is checked, so that no change can fall between them.
pub fn Mark.renewed(self, file: io.File) -> Mark {
  mark = Mark.of(file) else fail Changed {}
  if not @is_of(mark.stat) { fail Changed {} }
  @check(file)
  mark
}

// A log's open file, and what that was like when its reading began. A stream can't be checked.
pub type Watch = regular(io.File, Mark) | stream

pub fn Watch.check(self) {
  if self is :regular(file, mark) { mark.check(file) }
}
