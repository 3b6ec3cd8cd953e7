// Whether the case of a key's letters matters. A sketch has only hashes, so this is fixed when it's
// made. Otherwise a key that it had seen would get another hash, and count again.
must only panic explicitly

import ./sketch { Secret }

pub type KeyCase = exact | ignored

pub inline fn KeyCase.hash(self, secret: Secret, key: [u8]) -> u64 {
  match self {
    :exact => sketch.hash_key(secret, key)
    :ignored => sketch.hash_key(secret, key.lower_ascii())
  }
}
