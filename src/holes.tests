// A hole is the run of NULs that rotation can leave at the start of a log.
import system { FakeStdin }
import server/scenarios { run_command }
import ./helpers { LogPiece, after_blank_start, every_format, nuls, scan, scan_stdin }
import ./log_start { Packer, Wide }
import ./logs { Fields }
import ./main { counted, refused, with_tool }
import ./outcomes { Skipped, Summary }
import ./unusable { Unusable }

// A log that's cut short while its writer keeps its place, as by logrotate, begins with NULs.
test "a log that begins with a hole is read" {
  expect scan("{nuls(100)}1 ann\n", :word(2, none)).0 == ["ann"]
}

test "a key counts once in a log that rotation left with a hole" with scenarios {
  hole = nuls(each(8, 5000))
  with_tool(() => expect run_command("-f 1 -", input: "{hole}ann\nbob\nann\n") == counted(2))
}

test "one to three NULs are a hole only if nothing follows them" {
  (start, field) = (nuls(each(1..=3)), each(every_format))
  expect scan(concat([start, "k\nk\n"]), field) fails Unusable.wide_text
  expect scan(start, field) == ([], Summary {})
}

test "a hole is dropped even if a pipe delivers it a byte at a time"
    with Stdin = FakeStdin.new([]) {
  for at, byte in concat([nuls(40), "ann\n"]) { Stdin.after(1s * (at + 1), [byte]) }
  var keys = List<Text>()
  scan_stdin(:word(1, none), (key, _) => keys.push(key.utf8_lossy()))
  expect keys == ["ann"]
}

type Scanned = read(List<Text>, Summary) | refused(Unusable)

fn scan_or_refusal(contents: [u8], field: Fields) -> Scanned {
  (keys, summary) = scan(contents, field) catch Unusable(reason) { return :refused(reason) }
  :read(keys, summary)
}

test "a hole changes nothing about a log, even one that's empty or refused" (
  pieces: List<LogPiece>,
  extra_nuls: u16,
) {
  start: List<u8> = each(
    [],
    concat(["k\n"]),
    concat(["\u{feff}k\n"]),
    concat(["uniques sketch\n"]),
    Packer.xz.start(),
    Wide.utf16_le.encode("k\n"),
  )

  log = concat([start, pieces.map(piece => piece.bytes).join("")])
  field = each(every_format)
  expect scan_or_refusal(concat([nuls(4 + Int(extra_nuls)), log]), field)
    == scan_or_refusal(log, field)
}

// Later holes, as in logs that were joined

test "a key counts once when a log with a hole is joined after another" with scenarios {
  joined = "ann\n".repeat(1024) + "{nuls(each(1, 8, 5000))}ann\nbob\n"
  with_tool(() => expect run_command("-f 1 -", input: joined) == counted(2))
}

test "a later hole is refused if it begins in the first 4,096 bytes" {
  field = each(every_format)
  expect scan(concat(["\n".repeat(4095), nuls(8), "k\n"]), field) fails Unusable.binary
  expect scan(after_blank_start(nuls(8)), field) == ([], Summary {})
}

test "a later hole is dropped from a CSV header, a row, a quoted cell and a line that's read again" {
  hole = nuls(each(1, 100_000))
  text = "k,n\n{hole}\u{feff}n,k\n{hole}1,\"a\n{hole}b\"\n2,\"stray\n{hole}3,c\0\n{hole}"
  expect scan(after_blank_start(text), :csv_column("k", none))
    == (["a\nb", "c\0"], Summary { malformed: Skipped { lines: 1, first_line: 4101 } })
}

test "logs with holes give the same keys joined as apart, once the start is past" (
  logs: List<(u8, List<LogPiece>)>,
) {
  field = each(Fields.word(1, none), Fields.between_tabs(1, none), Fields.json_member("k", none))
  var holed = List<u8>(), whole = List<u8>()
  for (hole, pieces) in logs {
    text = pieces.map(piece => piece.bytes).join("") + "\n"
    holed.extend(concat([nuls(hole), text]))
    whole.extend(text)
  }

  expect scan(after_blank_start(holed), field) == scan(after_blank_start(whole), field)
}
