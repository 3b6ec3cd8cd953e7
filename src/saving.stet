// The format of a saved sketch: a signature, the sketch's parts, and a checksum of both.
import bytes { Bytes }
import crc
import ./key_case { KeyCase }
import ./sketch { Estimate, Secret, Sketch }
import ./slot { Precision }
import ./tally { Grouping, Tally }

pub const signature = "uniques sketch\n"
const grouped_signature = "uniques sketch with groups\n"

// A sketch that ignores case is laid out as one with groups, even if it's ungrouped. Older versions
// don't know this signature, so they can't add keys to it as they were typed.
const caseless_signature = "uniques sketch ignoring case\n"

pub const max_signature_size = caseless_signature.size
const checksum_size = 4

data Saved { secret: Secret, precision: Precision, registers: List<u8>, estimate: Estimate }

// This is a type of its own, so that an ungrouped sketch's file stays the same as it always was.
data SavedWithGroups { total: Saved, grouping: Grouping, groups: List<SavedGroup> }
data SavedGroup { name: List<u8>, registers: List<u8>, estimate: Estimate }

Saved is Bytes { is_saved = true }
SavedWithGroups is Bytes { is_saved = true }

pub fn has_signature(start: [u8]) -> Bool {
  start.starts_with(signature)
    or start.starts_with(grouped_signature)
    or start.starts_with(caseless_signature)
}

pub fn encode(tally: Tally) -> List<u8> {
  if tally.key_case is :ignored { return framed(caseless_signature, encode_with_groups(tally)) }
  if tally.grouping is :ungrouped { return framed(signature, bytes.encode(total_to_save(tally))) }
  framed(grouped_signature, encode_with_groups(tally))
}

fn encode_with_groups(tally: Tally) -> List<u8> {
  total = total_to_save(tally)
  bytes.encode(SavedWithGroups { total, grouping: tally.grouping, groups: groups_to_save(tally) })
}

fn total_to_save(tally: Tally) -> Saved {
  Saved {
    secret: tally.total.secret,
    precision: tally.total.precision,
    registers: tally.total.registers,
    estimate: tally.total.estimate,
  }
}

fn groups_to_save(tally: Tally) -> List<SavedGroup> {
  tally.groups.map((name, group) => SavedGroup {
    name,
    registers: group.registers,
    estimate: group.estimate,
  })
}

fn framed(start: [u8], parts: [u8]) -> List<u8> {
  var file = concat([start, parts])
  file.put_le32(crc.crc32(0, file))
  file
}

// Returns none if the file isn't a sketch, or is damaged.
pub fn decode(file: [u8]) -> Tally? {
  end = file.size - checksum_size
  checked = try file.slice(0, end)
  if file.le32(end) != crc.crc32(0, checked) { return none }
  if checked.strip_prefix(signature) is some(parts) {
    return Tally.new(try restore_sketch(try bytes.try_decode<Saved>(parts)), :ungrouped)
  }

  if checked.strip_prefix(caseless_signature) is some(parts) {
    return decode_with_groups(parts, :ignored)
  }

  decode_with_groups(try checked.strip_prefix(grouped_signature), :exact)
}

fn decode_with_groups(parts: [u8], key_case: KeyCase) -> Tally? {
  saved = try bytes.try_decode<SavedWithGroups>(parts)
  total = try restore_sketch(take saved.total)
  groups = try restore_groups(total.secret, total.precision, take saved.groups)
  Tally.restore(total, saved.grouping, key_case, groups)
}

spec fn are_saved_as(
  groups: Map<List<u8>, Sketch>,
  secret: Secret,
  precision: Precision,
  saved: [SavedGroup],
) -> Bool {
  groups.size == saved.size and every index, entry in groups.entry_list() {
    entry.key == saved[index].name
      and entry.value.secret == secret
      and entry.value.precision == precision
      and entry.value.registers == saved[index].registers
      and identical(entry.value.estimate, saved[index].estimate)
      and is_finite_and_not_negative(entry.value.estimate)
  }
}

fn restore_groups(
  secret: Secret,
  precision: Precision,
  take saved: List<SavedGroup>,
) -> Map<List<u8>, Sketch>? {
  claim every original: Map<List<u8>, Sketch> {
    if are_saved_as(original, secret, precision, old saved) {
      result is some(restored) and identical(restored, original)
    }
  }

  proof maps_go_by_entries()

  var groups = Map<List<u8>, Sketch>()
  for index, group in take saved {
    invariant every original: Map<List<u8>, Sketch> {
      if are_saved_as(original, secret, precision, old saved) {
        identical(groups.entry_list()[..], original.entry_list()[..index])
      }
    }

    SavedGroup { name, registers, estimate } = take group
    if groups.has(name) { return none }
    groups[name] = try restore_sketch(Saved { secret, precision, registers, estimate })
  }

  groups
}

fn restore_sketch(take saved: Saved) -> Sketch? {
  if not is_in_range(saved.estimate) { return none }
  Sketch.restore(saved.secret, saved.precision, saved.registers, saved.estimate)
}

fn is_in_range(estimate: Estimate) -> Bool {
  0.0 <= estimate.count < F64.infinity() and 0.0 <= estimate.variance < F64.infinity()
}

spec fn is_finite_and_not_negative(estimate: Estimate) -> Bool {
  0.0 <= estimate.count <= F64.max_value() and 0.0 <= estimate.variance <= F64.max_value()
}

pub proof fn reads_back(tally: Tally) {
  require is_finite_and_not_negative(tally.total.estimate)
  require every _, group in tally.groups { is_finite_and_not_negative(group.estimate) }

  claim decode(encode(tally)) is some(loaded) and identical(loaded, tally)

  maps_go_by_entries()
  if tally.grouping is :ungrouped and tally.key_case is :exact {
    prove decode(encode(tally)) is some(loaded) and identical(loaded, tally)
  } else {
    groups_read_back(tally)
    signatures_are_told_apart(encode_with_groups(tally))
    prove identical(
      decode(encode(tally)),
      decode_with_groups(encode_with_groups(tally), tally.key_case),
    )
  }
}

proof fn signatures_are_told_apart(parts: [u8]) {
  claim concat([grouped_signature, parts]).strip_prefix(signature) is none
  claim concat([caseless_signature, parts]).strip_prefix(signature) is none
  claim concat([grouped_signature, parts]).strip_prefix(caseless_signature) is none
  claim concat([grouped_signature, parts]).strip_prefix(grouped_signature) == parts
  claim concat([caseless_signature, parts]).strip_prefix(caseless_signature) == parts

  prove concat([grouped_signature, parts])[signature.size] != caseless_signature[signature.size]
}

proof fn groups_read_back(tally: Tally) {
  require is_finite_and_not_negative(tally.total.estimate)
  require every _, group in tally.groups { is_finite_and_not_negative(group.estimate) }

  claim decode_with_groups(encode_with_groups(tally), tally.key_case) is some(loaded)
    and identical(loaded, tally)

  prove restore_groups(tally.total.secret, tally.total.precision, groups_to_save(tally))
      is some(groups)
    and identical(groups, tally.groups)
  prove Tally.restore(tally.total, tally.grouping, tally.key_case, tally.groups) is some(loaded)
    and identical(loaded, tally)
}
