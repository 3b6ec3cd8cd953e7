import ./helpers { secret }
import ./model { Model }

test "each increment uses the registers from before its own rise" {
  var sketch = Sketch.new(secret, 4)
  sketch.feed(0x0800_0000_0000_0000)  // Register 0 rises to 1, which any key would have done.
  expect sketch.estimate == Estimate { count: 1.0, variance: 0.0 }

  sketch.feed(0x0400_0000_0000_0000)  // It rises to 2, when 31 keys in 32 would raise one.
  expect sketch.estimate.count == 1.0 + 32.0 / 31.0
  expect (sketch.estimate.variance - 32.0 / 961.0).abs() < 1e-15
}

test "a full sketch has a finite count, and takes no more" {
  var sketch = Sketch.new(secret, 4)
  for index in 0..16 { sketch.feed(u64(index) << 60) }
  full = sketch.estimate
  expect sketch.raising_hashes == 0
  expect 16.0 < full.count < 55.0

  for hash in [u64(0), 1, u64.max_value()] { sketch.feed(hash) }
  expect sketch.estimate == full
}

type SmallPrecision = Int where 4 <= it <= 7
type Zeros = Int where 0 <= it <= 60

test "a sketch matches the model" (precision: SmallPrecision, feeds: List<(u8, Zeros, u64)>) {
  var sketch = Sketch.new(secret, precision), model = Model.new(precision)
  for (top, zeros, rest) in feeds {
    hash = (u64(top) <<% (64 - precision)) | ((rest >> precision) >> zeros)
    sketch.feed(hash)
    model.feed(hash)
    expect sketch.registers.map(register => Int(register)) == model.registers
    expect model.agrees_with(sketch.estimate.count, sketch.estimate.variance)
  }
}

test "the hash is SipHash-2-4, so that saved sketches stay valid" {
  counting: Secret = [0, 1, 2, 3, 4, 5, 6, 7, 8, 9, 10, 11, 12, 13, 14, 15]
  expect hash_key(counting, counting[..15]) == 0xa129_ca61_49be_45e5
}

// An increment that's taken after its rise is about 4% too large with 16 registers.
test "over many secrets, the count is unbiased and its standard error is its real spread" {
  runs = 2000
  keys = 300
  var total = 0.0, squared_errors = 0.0, variances = 0.0
  for run in 0..runs {
    var run_secret = secret
    run_secret[0] = u8(run % 256)
    run_secret[1] = u8(run / 256)
    var sketch = Sketch.new(run_secret, 4)
    for key in 0..keys { sketch.feed(hash_key(run_secret, u32(key).le_bytes())) }
    total += sketch.estimate.count
    squared_errors += (sketch.estimate.count - F64(keys)).powi(2)
    variances += sketch.estimate.standard_error().powi(2)
  }

  // Each bound is about three standard errors of its own average.
  expect (total / F64(runs * keys) - 1.0).abs() < 0.014
  expect (variances / squared_errors - 1.0).abs() < 0.12
}

// Raising every register a step at a time goes through every chance from 1 down to 2^-63.
test "each rise adds at least one key, and the estimate stays finite to the last rise" {
  precision = each(4, 9)
  var sketch = Sketch.new(secret, precision)
  for rank in 1..=64 - precision {
    for index in 0..1 << precision {
      before = sketch.estimate
      sketch.feed((u64(index) << (64 - precision)) | (u64(1) << (64 - precision - rank)))
      expect before.count + 1.0 <= sketch.estimate.count < F64.infinity()
      expect before.variance <= sketch.estimate.variance < F64.infinity()
    }
  }

  expect sketch.raising_hashes == 0
}
