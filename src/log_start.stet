// Judges by its first bytes whether an input is a log at all.
import io
import ./lines
import ./saving
import ./unusable { Unusable }

// Whether an input is a log is judged by this many bytes, after any hole.
const start_size = 4096

// Passes over any hole, and fails unless a log follows. That's left to be read.
pub fn check(edit input: io.Reader) {
  skip_hole(edit input)
  _ = input.fill(start_size)
  start = input.buffered().first_items(start_size)
  if saving.has_signature(start) { fail Unusable.sketch }
  if is_compressed(start) { fail Unusable.compressed }
  if is_wide_text(start) { fail Unusable.wide_text }
  if start.has(0) { fail Unusable.binary }
}

// Rotated logs are often compressed, and their bytes would be counted as if they were keys.
fn is_compressed(start: [u8]) -> Bool {
  match start {
    [0x1f, 0x8b, ..] => true                                  // gzip
    [0x1f, 0x9d, ..] => true                                  // compress
    [0x28, 0xb5, 0x2f, 0xfd, ..] => true                      // Zstandard
    [0x50..=0x5f, 0x2a, 0x4d, 0x18, ..] => true               // a frame to skip, as from pzstd
    [0x04, 0x22, 0x4d, 0x18, ..] => true                      // LZ4
    [0x02, 0x21, 0x4c, 0x18, ..] => true                      // LZ4's older format
    [0xfd, '7', 'z', 'X', 'Z', 0, ..] => true                 // xz
    [0x5d, 0, 0, ..] => true                                  // lzma
    ['B', 'Z', 'h', '1'..='9', '1', 'A', 'Y', ..] => true     // bzip2, at any level
    ['B', 'Z', 'h', '1'..='9', 0x17, 0x72, 0x45, ..] => true  // bzip2, of an empty file
    ['P', 'K', 3, 4, ..] => true                              // zip
    else => false
  }
}

// The keys of UTF-16 or UTF-32 wouldn't match the same keys in other logs. Without a byte-order
// mark, ASCII still has NULs beside it.
fn is_wide_text(start: [u8]) -> Bool {
  start is [0xff, 0xfe, ..] | [0xfe, 0xff, ..] or start.first_items(widest_char_size).has(0)
}

const widest_char_size = 4

// Rotation can leave a log with a hole, which is a run of NULs at its start. If there are too few
// to fill a character, they may be part of one.
fn skip_hole(edit input: io.Reader) {
  _ = input.fill(widest_char_size)
  if input.buffered().first_items(widest_char_size).any(byte => byte != 0) { return }
  _ = lines.skip_nuls(edit input)
}
