// Which inputs are refused for how they begin.
import codec
import system { FakeStdin }
import server/scenarios { read_file_bytes, run_command, write_file }
import ./helpers { every_format, nuls, scan, scan_stdin }
import ./main { counted, refused, with_tool }

test "a log that only resembles a refused start is read" {
  word = each("BZh9", "BZh01AY", "PK", "P*M", "]", "(", "uniques")
  expect scan("{word} sketches\n", :word(1, none)).0 == [word]
}

test "a refused start is noticed even if a pipe delivers it a byte at a time"
    with Stdin = FakeStdin.new([]) {
  (start, reason) = each(
    (Packer.bzip2_fast.start(), Unusable.compressed),
    (concat(["uniques sketch\n"]), Unusable.sketch),
    (concat(["uniques sketch with groups\n"]), Unusable.sketch),
    (concat(["uniques sketch ignoring case\n"]), Unusable.sketch),
  )

  for at, byte in start { Stdin.after(1s * (at + 1), [byte]) }
  expect scan_stdin(:word(1, none), (_, _) => {}) fails Unusable(found) and found == reason
}

// Compressed files

test "a compressed file is refused" {
  expect scan([0x1f, 0x8b, 8, 0, 'a', '\n'], :word(1, none)) fails Unusable.compressed
}

// How each kind of compressed file begins.
pub table Packer | start_in_hex: Str {
  gzip           | "1f8b08000000000000034bcccbe30200"
  compress       | "1f9d9061dcb85100"
  zstd           | "28b52ffd0458210000616e6e0abeaa79"
  pzstd          | "502a4d18040000001100000028b52ffd"
  lz4            | "04224d186440a704000080616e6e0a00"
  lz4_legacy     | "02214c180500000040616e6e0a"
  xz             | "fd377a585a000004e6d6b44602002101"
  lzma           | "5d00008000ffffffffffffffff00309b"
  bzip2_fast     | "425a6831314159265359b9b520d50000"
  bzip2_best     | "425a6839314159265359b9b520d50000"
  bzip2_empty    | "425a683917724538509000000000"
  zip            | "504b0304140000000800481b275e45b1"
}

pub fn Packer.start(self) -> List<u8> { codec.from_hex(@start_in_hex) else panic("it's hex") }

test "each kind of compressed file is refused, in every format" {
  expect scan(each(Packer.all).start(), each(every_format)) fails Unusable.compressed
}

test "a compressed file is refused even after a hole" with scenarios {
  with_tool(() => {
    write_file("old.zip", "{nuls(8)}PK\u{3}\u{4}bob\n")
    expect run_command("-p 24 -f 1 monday old.zip")
      == refused("old.zip: it's compressed, so unpack it first")
  })
}

// UTF-16 and UTF-32

test "a UTF-16 log is refused, since its keys wouldn't match those of other logs" with scenarios {
  with_tool(() => {
    write_file("wide", concat([[0xff, 0xfe], "GET ann\r\n".bytes.flat_map(byte => [byte, 0])]))
    expect run_command("-f 2 monday wide")
      == refused("wide: it looks like UTF-16 or UTF-32, so convert it to UTF-8 first")
  })
}

pub table Wide | unit_size: Int | is_big_endian: Bool {
  utf16_le     | 2              | false
  utf16_be     | 2              | true
  utf32_le     | 4              | false
  utf32_be     | 4              | true
}

pub fn Wide.encode(self, text: Str) -> List<u8> {
  var units = List<Int>()
  for char in text.chars {
    beyond = Int(char) - 0x1_0000
    if @unit_size == 2 and beyond >= 0 {
      units.extend([0xd800 + beyond / 1024, 0xdc00 + beyond % 1024])
    } else {
      units.push(Int(char))
    }
  }

  units.flat_map(unit => {
    little_end_first = copy u32(unit).le_bytes()[..@unit_size]
    if @is_big_endian { little_end_first.reversed() } else { little_end_first }
  })
}

type Printable = u8 where ' ' <= it <= '~'

test "no key is taken from UTF-16 or UTF-32 that begins with a byte-order mark or with ASCII" (
  first: Printable,
  rest: Text,
  wide: Wide,
) {
  text = each("\u{feff}{rest}", "{Char(first)}{rest}")
  expect scan(wide.encode(text), each(every_format)) fails Unusable(_)
}

// Binary files

const binary = "it looks binary, since it has a NUL near its start, so unpack or clean it first"

test "a tar file is refused, and nothing is saved" with scenarios {
  with_tool(() => {
    write_file("logs.tar", "june.log{nuls(92)}0000644{nuls(405)}GET ann\nGET bob\n{nuls(496)}")
    expect run_command("-f 2 --save s monday logs.tar") == refused("logs.tar: {binary}")
    expect read_file_bytes("s") is none
  })
}

test "a NUL is refused up to the 4,096th byte after any hole, and leaves the sketch as it was"
    with scenarios {
  lines = "ann\n".repeat(1023)
  with_tool(() => {
    expect run_command("-f 1 --save s -", input: "{lines}bob \0\n") == counted(2)
    saved = read_file_bytes("s")
    expect run_command("-f 1 --resume s -", input: "{nuls(8)}{lines}cy \0\n")
      == refused("-: {binary}")
    expect read_file_bytes("s") == saved
    expect run_command("-f 1 --resume s -", input: "{nuls(5000)}ann\nbob\nann\n") == counted(2)
  })
}

// A NUL in the first four bytes has rules of its own.
type Offset = Int where 4 <= it <= 6000

test "an input is refused just if its first 4,096 bytes have a NUL, however they arrive" (
  drawn: Offset,
  first_read: Offset,
) with Stdin = FakeStdin.new([]) {
  at = each(drawn, 4, 4095, 4096)
  var log = concat(["k\n", "1\n".repeat(3000)])
  log[at] = 0
  Stdin.input.extend(concat([nuls(each(0, 5000)), log[..first_read]]))
  Stdin.after(1s, log[first_read..])

  var keys = 0
  scan_stdin(each(every_format), (_, _) => { keys += 1 }) catch Unusable(reason) {
    expect at < 4096 and keys == 0 and "{reason}".contains("binary")
    return
  }

  expect at >= 4096
}
