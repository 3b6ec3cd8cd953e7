import codec
import ./helpers { secret }
import ./sketch { Sketch }

fn sketch_with(count: F64, variance: F64) -> Sketch {
  Sketch.restore(secret, 4, List.filled(16, u8(0)), Estimate { count, variance })
    else panic("these parts fit")
}

test "the report has the count and the square root of its variance" {
  expect of(Tally.new(sketch_with(1234.6, 152.0), each(:ungrouped, :by_value)))
    == "count: 1235\nstandard error: 12.3\n"
}

test "groups follow the total, in the order of their bytes before escaping" {
  names: List<List<u8>> = [[0xff], ['a', ' '], ['b'], ['a', '\t'], [], ['B'], [0xc3, 0xa9], ['a']]
  var groups = Map<List<u8>, Sketch>()
  for index, name in names { groups[name] = sketch_with(F64(index) + 0.6, 152.0) }
  tally =
    Tally.restore(sketch_with(9.0, 4.0), :by_value, :exact, groups) else panic("these parts fit")
  expect of(tally) == """
    count: 9
    standard error: 2.0
    \t5\t12.3
    B\t6\t12.3
    a\t8\t12.3
    a\\x09\t4\t12.3
    a \t2\t12.3
    b\t3\t12.3
    é\t7\t12.3
    \\xff\t1\t12.3

    """
}

test "just backslashes, control characters and invalid bytes are escaped" {
  expect escaped(`a\b\x41`) == `a\\b\\x41`
  expect escaped("\0\u{1f} ~\u{7f}\u{80}\u{9f}") == `\x00\x1f ~\x7f\xc2\x80\xc2\x9f`
  expect escaped("\u{a0}\u{2028}\u{feff}\u{fffd}😀") == "\u{a0}\u{2028}\u{feff}\u{fffd}😀"

  // These are cut off, too long, a surrogate, and beyond U+10FFFF.
  expect escaped([0xe2, 0x82, 0xc3, 0xa9]) == `\xe2\x82é`
  expect escaped([0xc0, 0xaf, 0xed, 0xa0, 0x80]) == `\xc0\xaf\xed\xa0\x80`
  expect escaped([0xf4, 0x90, 0x80, 0x80]) == `\xf4\x90\x80\x80`
}

fn unescaped(text: [u8]) -> List<u8> {
  match text {
    [] => []
    ['\\', '\\', ..] => concat([`\`, unescaped(text[2..])])
    ['\\', 'x', ..] => (codec.from_hex(text[2..4]) else panic("it's hex")) + unescaped(text[4..])
    else => concat([text[..1], unescaped(text[1..])])
  }
}

test "no name can break a line or a column, or be taken for another" (pieces: List<(u8, Text)>) {
  name = pieces.first_items(8).flat_map(((byte, text)) => concat([[byte], text.first_bytes(20)]))
  expect escaped(name).chars.all(char => ' ' <= char <= '~' or Int(char) >= 0xa0)
  expect unescaped(escaped(name)) == name
}
