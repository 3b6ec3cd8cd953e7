// A slow sketch that follows the words of SPEC.md, and shares no code with the real one.

pub data Model { precision: Int, registers: List<Int>, count: F64 = 0.0, variance: F64 = 0.0 }

pub fn Model.new(precision: Int) -> Model {
  Model { precision, registers: List.filled(Int(2).pow(precision), 0) }
}

pub fn Model.feed(edit self, hash: u64) {
  bits = hash.to_radix(2, 64)
  index = Int(bits[..@precision].parse_digits(2) else panic("these are binary digits"))
  remaining = bits[@precision..]
  rank = min(1 + remaining.find_or_end('1'), remaining.size)
  if rank <= @registers[index] { return }

  var chance = 0.0
  for register in @registers {
    if register < remaining.size { chance += F64(0.5).powi(register) / F64(@registers.size) }
  }

  @count += 1.0 / chance
  @variance += (1.0 - chance) / (chance * chance)
  @registers[index] = rank
}

// The model rounds as it adds up the chance, so its last few digits may differ.
pub fn Model.agrees_with(self, count: F64, variance: F64) -> Bool {
  (@count - count).abs() <= 1e-12 * @count and (@variance - variance).abs() <= 1e-12 * @variance
}
