// All that's been counted: a sketch of every key, and with --by, one more for each group.
must only panic explicitly

import ./key_case { KeyCase }
import ./sketch { Sketch }
import ./slot { Precision }

pub type Prefix = Int where it >= 1

// What names a record's group: its whole value, or that many of its first characters.
pub type Grouping = ungrouped | by_value | by_prefix(Prefix)

// A character is a code point, or a byte that isn't part of valid UTF-8.
pub fn Grouping.name_for(self, value: [u8]) -> [u8] {
  :by_prefix(characters) = self else return value
  var end = 0
  for _ in 0..characters {
    if end == value.size { break }
    end += if value.decode_char(end) is some((_, size)) { size } else { 1 }
  }

  value[..end]
}

pub data TooManyGroups { limit: Int }

pub fn max_groups(precision: Precision) -> Int { min(1 << (28 - precision), 65_536) }

pub type Tally {
  pub readonly total: Sketch,
  pub readonly grouping: Grouping,
  pub readonly key_case: KeyCase,
  pub readonly groups: Map<List<u8>, Sketch>,
}
  claim @grouping is not :ungrouped or @groups.size == 0
  claim every _, group in @groups {
    group.secret == @total.secret and group.precision == @total.precision
  }

  // The groups have at most 256 MiB of registers between them.
  claim @groups.size <= 65_536 and @groups.size * (1 << @total.precision) <= 1 << 28

  claim every method { @has_seen_all_of(old self) }

pub fn Tally.new(take total: Sketch, grouping: Grouping, key_case: KeyCase = :exact) -> Tally {
  Tally { total, grouping, key_case, groups: Map() }
}

// Puts a tally back together from its parts. Returns none if they don't belong together.
pub fn Tally.restore(
  take total: Sketch,
  grouping: Grouping,
  key_case: KeyCase,
  take groups: Map<List<u8>, Sketch>,
) -> Tally? {
  limit = if grouping is :ungrouped { 0 } else { max_groups(total.precision) }
  if groups.size > limit { return none }
  if groups.any((_, group) => group.secret != total.secret or group.precision != total.precision) {
    return none
  }

  Tally { total, grouping, key_case, groups }
}

// Whether feeding this record would change nothing.
pub spec fn Tally.covers(self, hash: u64, name: [u8]) -> Bool {
  @total.covers(hash)
    and (@grouping is :ungrouped or (@groups.get(name) is some(group) and group.covers(hash)))
}

// Whether every record that the earlier tally would pass over is passed over by this one too.
pub spec fn Tally.has_seen_all_of(self, earlier: Tally) -> Bool {
  @grouping == earlier.grouping
    and @key_case == earlier.key_case
    and @total.has_seen_all_of(earlier.total)
    and every name, was in earlier.groups {
      @groups.get(name) is some(group) and group.has_seen_all_of(was)
    }
}

// The sketch that feeding this hash would leave.
fn fed_with(take start: Sketch, hash: u64) -> Sketch {
  var fed = start
  fed.feed(hash)
  fed
}

// Feeds a key's hash to the total and to its group. An ungrouped tally ignores the name.
pub fn Tally.feed(edit self, hash: u64, name: [u8]) {
  spec before = old self

  // Only one group too many is refused, and that changes nothing.
  claim fails
    == (before.grouping is not :ungrouped
      and not before.groups.has(name)
      and (before.groups.size == 65_536
        or before.groups.size * (1 << before.total.precision) == 1 << 28))
  claim if fails { identical(self, before) }

  // The total takes the key as it would with no groups, and so does the group, which starts empty.
  claim if succeeds { identical(@total, fed_with(before.total, hash)) }
  claim if succeeds and before.grouping is not :ungrouped {
    @groups.get(name) is some(group) and match before.groups.get(name) {
      some(was) => identical(group, fed_with(was, hash))
      none => identical(group, fed_with(Sketch.new(@total.secret, @total.precision), hash))
    }
  }

  claim every other: List<u8> {
    other == name or identical(@groups.get(other), before.groups.get(other))
  }

  claim if succeeds { @covers(hash, name) }
  claim if before.covers(hash, name) { succeeds and identical(self, before) }

  if @grouping is not :ungrouped {
    if edit @groups.get(name) is some(group) {
      group.feed(hash)
    } else {
      limit = max_groups(@total.precision)
      if @groups.size >= limit { fail TooManyGroups { limit } }
      var group = Sketch.new(@total.secret, @total.precision)
      group.feed(hash)
      @groups[name] = group
    }
  }

  @total.feed(hash)
}

// A key that a group has seen changes nothing when it comes in that group again, whatever was fed
// in between.
pub fn repeat_changes_nothing(
  take start: Tally,
  hash: u64,
  name: [u8],
  between: [(u64, List<u8>)],
) -> ProofOnly<Bool> {
  claim if succeeds { result }

  var fed = start
  fed.feed(hash, name)
  for (other_hash, other_name) in between {
    invariant fed.covers(hash, name)

    fed.feed(other_hash, other_name)
  }

  spec before = fed
  fed.feed(hash, name) catch _ { return proof_only(false) }
  proof_only(identical(fed, before))
}
