fn fed_with(hashes: [u64]) -> Sketch {
  var fed = Sketch.new([7; 16], 4)
  for hash in hashes { fed.feed(hash) }
  fed
}

test "a sketch that's saved halfway ends as one that wasn't" (first: List<u64>, rest: List<u64>) {
  var resumed = decode(encode(fed_with(first))) else panic("a saved sketch has to load")
  for hash in rest { resumed.feed(hash) }
  expect resumed == fed_with(first + rest)
}

test "a file that's cut short or has any bit flipped is refused" {
  file = encode(fed_with([1, 1 << 63]))
  for at in 0..file.size {
    expect decode(file[..at]) is none
    for bit in 0..8 {
      var damaged = copy file
      damaged[at] ^= u8(1) << bit
      expect decode(damaged) is none
    }
  }
}

fn decode_parts(registers: [u8], estimate: Estimate) -> Sketch? {
  saved = Saved { secret: [7; 16], precision: 4, registers, estimate }
  var file = concat([signature, bytes.encode(saved)])
  file.put_le32(crc.crc32(0, file))
  decode(file)
}

test "impossible parts are refused, even with the right checksum" {
  expect decode_parts([60; 16], Estimate {}) is not none
  expect decode_parts([61; 16], Estimate {}) is none
  expect decode_parts([0; 15], Estimate {}) is none
  for bad in [-1.0, F64.infinity(), F64.from_bits(0x7ff8 << 48)] {
    expect decode_parts([0; 16], Estimate { count: bad }) is none
    expect decode_parts([0; 16], Estimate { variance: bad }) is none
  }
}
