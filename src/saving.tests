import ./helpers { empty_tally, secret }

const groupings: List<Grouping> = [:ungrouped, :by_value, :by_prefix(10)]

fn fed_with(grouping: Grouping, key_case: KeyCase, records: [(u64, List<u8>)]) -> Tally {
  var fed = empty_tally(4, grouping, key_case)
  for (hash, name) in records { fed.feed(hash, name) }
  fed
}

test "a sketch that's saved halfway ends as one that wasn't" (
  first: List<(u64, List<u8>)>,
  rest: List<(u64, List<u8>)>,
) {
  grouping = each(groupings)
  key_case = each(KeyCase.all)
  var resumed =
    decode(encode(fed_with(grouping, key_case, first))) else panic("a saved sketch has to load")
  for (hash, name) in rest { resumed.feed(hash, name) }
  expect resumed == fed_with(grouping, key_case, first + rest)
}

test "every kind of sketch is known by its first bytes" {
  file = encode(fed_with(each(groupings), each(KeyCase.all), []))
  expect has_signature(file[..max_signature_size])
}

test "a file that's cut short or has any bit flipped is refused" {
  file = encode(fed_with(each(groupings), each(KeyCase.all), [(1, ['a']), (1 << 63, [])]))
  for at in 0..file.size {
    expect decode(file[..at]) is none
    for bit in 0..8 {
      var damaged = copy file
      damaged[at] ^= u8(1) << bit
      expect decode(damaged) is none
    }
  }
}

fn decode_parts(registers: [u8], estimate: Estimate) -> Tally? {
  saved = SavedSketch { secret, precision: 4, registers, estimate }
  var file = concat([Kind.plain.signature, bytes.encode(saved)])
  file.put_le32(crc.crc32(0, file))
  decode(file)
}

test "impossible parts are refused, even with the right checksum" {
  expect decode_parts([60; 16], Estimate {}) is not none
  expect decode_parts([61; 16], Estimate {}) is none
  expect decode_parts([0; 15], Estimate {}) is none
  for bad in [-1.0, F64.infinity(), F64.from_bits(0x7ff8 << 48)] {
    expect decode_parts([0; 16], Estimate { count: bad }) is none
    expect decode_parts([0; 16], Estimate { variance: bad }) is none
  }
}

fn decode_groups(groups: [SavedGroup], grouping: Grouping = :by_value) -> Tally? {
  registers = List.filled(16, u8(0))
  total = SavedSketch { secret, precision: 4, registers, estimate: Estimate {} }
  decode(framed(:grouped, bytes.encode(SavedTally { total, grouping, groups })))
}

test "impossible groups are refused too" {
  good = SavedGroup { name: [], registers: List.filled(16, u8(0)), estimate: Estimate {} }
  expect decode_groups([good]) is not none
  expect decode_groups([good], :ungrouped) is none
  expect decode_groups([good, good]) is none
  expect decode_groups([SavedGroup { ..good, registers: List.filled(16, u8(61)) }]) is none
  expect decode_groups([SavedGroup { ..good, registers: List.filled(32, u8(0)) }]) is none
  expect decode_groups([SavedGroup { ..good, estimate: Estimate { count: -1.0 } }]) is none

  many = List.filled_by(65_537, number => SavedGroup { ..good, name: copy "{number}".bytes })
  expect decode_groups(many[1..]) is not none
  expect decode_groups(many) is none
}
