import codec
import ./helpers { empty_tally, secret }
import ./model { Model }

table Group | bytes: Str {
  unnamed   | ""
  short     | "a"
  longer    | "ab"
  upper     | "A"
}

fn model_of(records: [(u64, Group)]) -> Model {
  var model = Model.new(4)
  for (hash, _) in records { model.feed(hash) }
  model
}

fn agrees(found: Sketch, model: Model) -> Bool {
  found.registers.map(register => Int(register)) == model.registers
    and model.agrees_with(found.estimate.count, found.estimate.variance)
}

test "each group is the model of its own records, and the total is that of all" (
  keys: List<(u8, Group)>,
) {
  records = keys.map(((key, group)) => (sketch.hash_key(secret, [key]), group))
  var grouped = empty_tally(4, :by_value), ungrouped = empty_tally(4)
  for (hash, group) in records {
    grouped.feed(hash, group.bytes)
    ungrouped.feed(hash, group.bytes)
  }

  expect agrees(grouped.total, model_of(records))
  expect grouped.total == ungrouped.total and ungrouped.groups.is_empty()
  for group in Group.all {
    own = records.filter(record => record.1 == group)
    match grouped.groups.get(group.bytes.bytes) {
      some(found) => expect not own.is_empty() and agrees(found, model_of(own))
      none => expect own.is_empty()
    }
  }
}

test "the limit on groups follows the precision" {
  for (precision, limit) in [(4, 65_536), (12, 65_536), (13, 32_768), (14, 16_384), (24, 16)] {
    expect max_groups(Precision(precision)) == limit
  }
}

test "a full tally takes keys for its groups, and one more group changes nothing" {
  var full = empty_tally(4, :by_value)
  for number in 1..=65_536 { full.feed(1 << 59, "{number}") }
  full.feed(1 << 58, "7")
  expect full.groups.size == 65_536

  before = copy full
  expect full.feed(1 << 57, "") fails TooManyGroups { limit: 65_536 }
  expect full == before
}

// However these are put together, each stays as many characters as it is alone.
table Piece  | in_hex: Str | is_one_character: Bool {
  ascii      | "61"        | true
  two_bytes  | "c3bc"      | true
  combining  | "cc88"      | true
  three      | "e282ac"    | true
  four       | "f09f9880"  | true
  never_used | "ff"        | true
  cut_off    | "e282"      | false
  too_long   | "c0af"      | false
  surrogate  | "eda080"    | false
}

fn Piece.characters(self) -> List<List<u8>> {
  bytes = codec.from_hex(@in_hex) else panic("it's hex")
  if @is_one_character { [bytes] } else { bytes.map(byte => [byte]) }
}

test "a prefix counts code points, and each byte that isn't part of one" (pieces: List<Piece>) {
  characters = pieces.flat_map(piece => piece.characters())
  value = characters.join("")
  expect Grouping.by_value.name_for(value) == value
  expect Grouping.by_prefix(Int.max_value()).name_for(value) == value
  for count in 1..=characters.size + 1 {
    expect Grouping.by_prefix(count).name_for(value) == characters.first_items(count).join("")
  }
}
