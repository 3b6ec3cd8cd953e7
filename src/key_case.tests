import ./helpers { secret }

const capitals = "ABCDEFGHIJKLMNOPQRSTUVWXYZ"
const small_letters = "abcdefghijklmnopqrstuvwxyz"

fn model_lower(byte: u8) -> u8 {
  if capitals.bytes.find(byte) is some(at) { small_letters[at] } else { byte }
}

test "of all the pairs of bytes, ignoring case merges just the 26 letters with their capitals" {
  var merged = List<(u8, u8)>()
  for low in 0..256 {
    for high in low + 1..256 {
      (a, b) = (u8(low), u8(high))
      expect KeyCase.exact.hash(secret, [a]) != KeyCase.exact.hash(secret, [b])
      if KeyCase.ignored.hash(secret, [a]) == KeyCase.ignored.hash(secret, [b]) {
        merged.push((a, b))
      }
    }
  }

  expect merged == List.filled_by(26, at => (capitals[at], small_letters[at]))
}

// Saved sketches depend on which case it is.
test "a key is hashed as it's typed, or in lowercase if case is ignored" (key: List<u8>) {
  expect KeyCase.exact.hash(secret, key) == sketch.hash_key(secret, key)
  expect KeyCase.ignored.hash(secret, key) == sketch.hash_key(secret, key.map(model_lower))
}
