// A HyperLogLog with a running count, known as the martingale or HIP estimator.
must only panic explicitly

import siphash
import ./slot { Precision, Slot }

pub type Secret = [u8; 16]

// The number of 64-bit hashes.
const all_hashes = 18_446_744_073_709_551_616.0

pub data Estimate { count: F64 = 0.0, variance: F64 = 0.0 }

pub fn Estimate.standard_error(self) -> F64 {
  claim identical(result, @variance.sqrt())

  @variance.sqrt()
}

pub type Sketch {
  pub readonly secret: Secret,
  pub readonly precision: Precision,
  pub readonly registers: List<u8>,
  pub readonly estimate: Estimate,

  // How many hashes would raise a register. It's an integer so that it can't drift as it falls.
  raising_hashes: i128,
}
  claim @registers.size == slot.register_count(@precision)
  claim every register in @registers { register <= slot.width(@precision) }
  claim @raising_hashes == hashes_that_raise(@registers, @precision)
  claim @raising_hashes <= 1 << 64

  // No method forgets a key, or changes the estimate unless a register rises.
  claim every method {
    @has_seen_all_of(old self)
      and (@registers != old @registers or identical(@estimate, old @estimate))
  }

spec fn hashes_that_raise(registers: [u8], precision: Precision) -> Int {
  registers.sum(register => slot.hashes_above(register, precision))
}

pub fn hash_key(secret: Secret, key: [u8]) -> u64 { siphash.siphash(secret, key) }

pub fn Sketch.new(secret: Secret, precision: Precision) -> Sketch {
  claim result.secret == secret and result.precision == precision
  claim result.estimate.count == 0.0 and result.estimate.variance == 0.0
  claim every register in result.registers { register == 0 }
  claim result.raising_hashes == 1 << 64  // The first key is sure to be counted.

  registers = List.filled(slot.register_count(precision), u8(0))
  raising_hashes = count_raising_hashes(registers, precision)
  Sketch { secret, precision, registers, estimate: Estimate {}, raising_hashes }
}

// Puts a sketch back together from its parts. Returns none if the registers don't fit the
// precision.
pub fn Sketch.restore(
  secret: Secret,
  precision: Precision,
  take registers: List<u8>,
  estimate: Estimate,
) -> Sketch? {
  if registers.size != slot.register_count(precision) { return none }
  if registers.any(register => register > slot.width(precision)) { return none }
  raising_hashes = count_raising_hashes(registers, precision)
  Sketch { secret, precision, registers, estimate, raising_hashes }
}

fn count_raising_hashes(registers: [u8], precision: Precision) -> i128 {
  claim result == hashes_that_raise(registers, precision)
  claim if registers.size == slot.register_count(precision) { result <= 1 << 64 }

  proof sum_bounds(
    registers,
    register => slot.hashes_above(register, precision),
    0,
    1 << (64 - precision),
  )

  var total: i128 = 0
  for register in registers { total += slot.hashes_above(register, precision) }
  total
}

// Whether feeding this hash would change nothing.
pub spec fn Sketch.covers(self, hash: u64) -> Bool {
  target = slot.of(hash, @precision)
  target.rank <= @registers[target.index]
}

// Whether every key that the earlier sketch would pass over is passed over by this one too.
pub spec fn Sketch.has_seen_all_of(self, earlier: Sketch) -> Bool {
  @secret == earlier.secret
    and @precision == earlier.precision
    and every index, register in earlier.registers { @registers[index] >= register }
}

// The chance that a fresh key raises a register, worked out from the registers alone.
spec fn Sketch.chance(self) -> F64 {
  F64(i128(hashes_that_raise(@registers, @precision))) / 18_446_744_073_709_551_616.0
}

pub fn Sketch.feed(edit self, hash: u64) {
  spec target = slot.of(hash, old @precision)
  spec before = old self

  claim @secret == before.secret and @precision == before.precision

  // Registers only rise, and only the hash's own does, to its rank.
  claim every index, register in before.registers {
    @registers[index] == if index == target.index { max(register, target.rank) } else { register }
  }

  // A rise is paid for at the chance from before it, and nothing else changes the sketch.
  claim if before.covers(hash) {
    identical(self, before)
  } else {
    identical(@estimate.count, before.estimate.count + 1.0 / before.chance())
  }

  // A fresh key adds 1/p with chance p, which has a variance of (1 - p)/p. Only the keys that raise
  // a register are seen, so each of them stands for 1/p keys.
  spec p = before.chance()
  claim before.covers(hash)
    or identical(@estimate.variance, before.estimate.variance + (1.0 - p) / (p * p))

  // The chance that's divided by is never zero, and each rise makes the next one less likely.
  claim before.covers(hash) or 0 <= @raising_hashes < before.raising_hashes

  Slot { index, rank } = slot.of(hash, @precision)
  register = @registers[index]
  if rank <= register { return }

  // This has to be read before the register changes, or the count would be biased upward.
  chance = F64(@raising_hashes) / all_hashes
  @estimate.count += 1.0 / chance
  @estimate.variance += (1.0 - chance) / (chance * chance)

  @registers[index] = rank
  @raising_hashes -= slot.hashes_above(register, @precision)
  @raising_hashes += slot.hashes_above(rank, @precision)
}

// A key that was fed once changes nothing when it comes again, whatever was fed in between.
pub fn repeat_changes_nothing(take start: Sketch, key: [u8], between: [u64]) -> ProofOnly<Bool> {
  claim result

  var fed = start
  hash = hash_key(fed.secret, key)
  fed.feed(hash)
  for other in between {
    invariant fed.covers(hash) and hash == hash_key(fed.secret, key)

    fed.feed(other)
  }

  spec before = fed
  fed.feed(hash_key(fed.secret, key))
  proof_only(identical(fed, before))
}
