// Whether the case of a key's letters matters. A sketch has only hashes, so this is fixed when it's
// made. Otherwise a key that it had seen would get another hash, and count again.
must only panic explicitly

import ./sketch { Secret }

pub type KeyCase = exact | ignored

pub fn KeyCase.hash(self, secret: Secret, key: [u8]) -> u64 {
  claim if self is :exact { result == sketch.hash_key(secret, key) }
  claim if self is :ignored { result == sketch.hash_key(secret, key.lower_ascii()) }

  match self {
    :exact => sketch.hash_key(secret, key)
    :ignored => sketch.hash_key(secret, key.lower_ascii())
  }
}

spec fn is_capital_of(capital: u8, small: u8) -> Bool {
  capital is 'A'..='Z' and Int(small) - 'a' == Int(capital) - 'A'
}

spec fn differ_only_in_case(a: [u8], b: [u8]) -> Bool {
  a.size == b.size and every at in 0..a.size {
    a[at] == b[at] or is_capital_of(a[at], b[at]) or is_capital_of(b[at], a[at])
  }
}

// Every spelling of a key has the same hash, and no other key is hashed from the same bytes.
pub proof fn merges_just_spellings(secret: Secret, a: [u8], b: [u8]) {
  claim if differ_only_in_case(a, b) {
    KeyCase.ignored.hash(secret, a) == KeyCase.ignored.hash(secret, b)
  }

  claim (a.lower_ascii() == b.lower_ascii()) == differ_only_in_case(a, b)
}
