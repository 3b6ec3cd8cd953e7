import codec
import server/scenarios { CommandResult, read_file_bytes, run_command, write_file }
import ./helpers { empty_tally, numbered_lines, secret }
import ./main { saved_in, with_tool }

const groupings: List<Grouping> = [:ungrouped, :by_value, :by_prefix(10)]

fn fed_with(grouping: Grouping, key_case: KeyCase, records: [(u64, List<u8>)]) -> Tally {
  var fed = empty_tally(4, grouping, key_case)
  for (hash, name) in records { fed.feed(hash, name) }
  fed
}

test "a sketch that's saved halfway ends as one that wasn't" (
  first: List<(u64, List<u8>)>,
  rest: List<(u64, List<u8>)>,
) {
  grouping = each(groupings)
  key_case = each(KeyCase.all)
  var resumed =
    decode(encode(fed_with(grouping, key_case, first))) else panic("a saved sketch has to load")
  for (hash, name) in rest { resumed.feed(hash, name) }
  expect resumed == fed_with(grouping, key_case, first + rest)
}

test "every kind of sketch is known by its first bytes" {
  file = encode(fed_with(each(groupings), each(KeyCase.all), []))
  expect has_signature(file[..max_signature_size])
}

test "a file that's cut short or has any bit flipped is refused" {
  file = encode(fed_with(each(groupings), each(KeyCase.all), [(1, ['a']), (1 << 63, [])]))
  for at in 0..file.size {
    expect decode(file[..at]) is none
    for bit in 0..8 {
      var damaged = copy file
      damaged[at] ^= u8(1) << bit
      expect decode(damaged) is none
    }
  }
}

fn decode_parts(registers: [u8], estimate: Estimate) -> Tally? {
  saved = SavedSketch { secret, precision: 4, registers, estimate }
  var file = concat([Kind.plain.signature, bytes.encode(saved)])
  file.put_le32(crc.crc32(0, file))
  decode(file)
}

test "impossible parts are refused, even with the right checksum" {
  expect decode_parts([60; 16], Estimate {}) is not none
  expect decode_parts([61; 16], Estimate {}) is none
  expect decode_parts([0; 15], Estimate {}) is none
  for bad in [-1.0, F64.infinity(), F64.from_bits(0x7ff8 << 48)] {
    expect decode_parts([0; 16], Estimate { count: bad }) is none
    expect decode_parts([0; 16], Estimate { variance: bad }) is none
  }
}

fn decode_groups(groups: [SavedGroup], grouping: Grouping = :by_value) -> Tally? {
  registers = List.filled(16, u8(0))
  total = SavedSketch { secret, precision: 4, registers, estimate: Estimate {} }
  decode(framed(:grouped, bytes.encode(SavedTally { total, grouping, groups })))
}

test "impossible groups are refused, even with the right checksum" {
  good = SavedGroup { name: [], registers: List.filled(16, u8(0)), estimate: Estimate {} }
  expect decode_groups([good]) is not none
  expect decode_groups([good], :ungrouped) is none
  expect decode_groups([good, good]) is none
  expect decode_groups([SavedGroup { ..good, registers: List.filled(16, u8(61)) }]) is none
  expect decode_groups([SavedGroup { ..good, registers: List.filled(32, u8(0)) }]) is none
  expect decode_groups([SavedGroup { ..good, estimate: Estimate { count: -1.0 } }]) is none

  many = List.filled_by(65_537, number => SavedGroup { ..good, name: copy "{number}".bytes })
  expect decode_groups(many[1..]) is not none
  expect decode_groups(many) is none
}

// Sketches that earlier versions saved

// The first version saved this for the keys 1 to 40, at precision 4. Users have files like it, so
// it has to stay as it is.
const first_version_in_hex = "756e697175657320736b657463680a846d0fe09647bca3d2509c985da11a949f041e"
  + "2a06ac342b360604826ebd45e4e257be8107daae3840e2200374725f953d4050060104010102010300040204010202038b36bfe9"

// The registers and counts were checked against a separate program that uses exact fractions.
test "a sketch from the first version carries on exactly where it stopped" with scenarios {
  with_tool(() => {
    write_file("s", codec.from_hex(first_version_in_hex) else panic("it's hex"))
    before = CommandResult { stdout: "count: 30\nstandard error: 5.0\n" }
    expect run_command("--resume s") == before
    expect run_command("-f 1 --resume s -", input: numbered_lines(1, 41)) == before
    expect read_file_bytes("s") == codec.from_hex(first_version_in_hex)

    expect run_command("-f 1 --resume s -", input: numbered_lines(21, 301))
      == CommandResult { stdout: "count: 196\nstandard error: 43.2\n" }
    expect saved_in("s").registers == [7, 5, 4, 8, 5, 4, 5, 4, 3, 4, 5, 5, 5, 3, 6, 4]
    expect saved_in("s").estimate
      == Estimate { count: 196.2897023003706, variance: 1865.731599485101 }
  })
}

// An earlier version saved this for the keys 1 to 40, at precision 4, in the groups "odd" and
// "even", with a prefix of 3.
const grouped_in_hex = "756e697175657320736b6574636820776974682067726f7570730a"
  + "83af5d06642d96c1a6ba03a203df3047bca3d2436f6464826ebd45e4e21727987dde4d2640e23bbc9e5d2a8a3540"
  + "500201000001000103010403010302030243657665826ebd45e4e2bd94307966fb1040e2355bea1eb3302e405000"
  + "000200070101030100000301000103846d0fe09647bca3d25091732df166c45a000ad23dfc140e614704826ebd45"
  + "e4e2b93cde95ac184540e2fc8d1a5334b2444050020102000701010301040303030203034541ccd2"

test "an earlier sketch with groups still knows its keys, and is saved in the same bytes"
    with scenarios {
  input = List.filled_by(20, pair => "{2 * pair + 1} odd\n{2 * pair + 2} even\n").join("")
  with_tool(() => {
    write_file("s", codec.from_hex(grouped_in_hex) else panic("it's hex"))
    expect run_command("-f 1 --by 2 --resume s -", input)
      == CommandResult { stdout: "count: 41\nstandard error: 6.5\neve\t15\t2.1\nodd\t22\t3.3\n" }
    expect read_file_bytes("s") == codec.from_hex(grouped_in_hex)
  })
}

// The first version with --ignore-case saved this for the keys User1 to User40, at precision 4.
const caseless_in_hex = "756e697175657320736b657463682069676e6f72696e6720636173650a"
  + "83af5d06642d96c05e3e60846d0fe09647bca3d25070f1dc689c6d25f85bc69943e2348ff604826ebd"
  + "45e4e23319acb716734040e20db5bc5b061042405002070203010302010201010902020301a2a3a151"

test "the first sketches that ignored case still know their keys, in any spelling" with scenarios {
  input = List.filled_by(40, index => "uSER{index + 1}\n").join("")
  with_tool(() => {
    write_file("s", codec.from_hex(caseless_in_hex) else panic("it's hex"))
    expect run_command("-f 1 --ignore-case --resume s -", input)
      == CommandResult { stdout: "count: 36\nstandard error: 5.7\n" }
    expect read_file_bytes("s") == codec.from_hex(caseless_in_hex)
  })
}
