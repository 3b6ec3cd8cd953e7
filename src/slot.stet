// Splits a key's 64-bit hash. The top `precision` bits choose a register, and the remaining bits
// give the rank.

pub type Precision = Int where 4 <= it <= 24

pub data Slot { index: Size, rank: u8 }

pub fn register_count(precision: Precision) -> Size { 1 << precision }

// The number of remaining bits, which is also the highest rank.
pub fn width(precision: Precision) -> Int { 64 - precision }

pub spec fn remaining_bits(hash: u64, precision: Precision) -> u64 {
  hash & (u64.max_value() >> precision)
}

pub fn of(hash: u64, precision: Precision) -> Slot {
  claim result.index == hash >> (64 - precision) and result.index < register_count(precision)
  claim 1 <= result.rank <= 64 - precision

  // The first 1 among the remaining bits is at place `rank`, or the cap was reached before one.
  claim remaining_bits(hash, precision) >> (64 - precision - result.rank) == 1
    or (result.rank == 64 - precision and remaining_bits(hash, precision) == 0)

  zeros = (hash <<% precision).leading_zeros()
  Slot { index: Size(hash >> width(precision)), rank: u8(min(zeros + 1, width(precision))) }
}

// Of the hashes that choose one register, returns how many have a rank above `register`.
pub fn hashes_above(register: u8, precision: Precision) -> Int {
  claim 0 <= result <= 1 << width(precision)

  if register >= width(precision) { 0 } else { 1 << (width(precision) - register) }
}

// The hashes that outrank a register are those whose remaining bits are in `0..hashes_above`, so
// that number is exact.
pub proof fn hashes_above_is_exact(hash: u64, register: u8, precision: Precision) {
  claim (of(hash, precision).rank > register)
    == (remaining_bits(hash, precision) < hashes_above(register, precision))
}
