// The format of a saved sketch: a signature, the sketch's parts, and a checksum of both.
import bytes { Bytes }
import crc
import ./sketch { Estimate, Secret, Sketch }
import ./slot { Precision }
import ./tally { Grouping, Tally }

pub const signature = "uniques sketch\n"
const grouped_signature = "uniques sketch with groups\n"
pub const max_signature_size = grouped_signature.size
const checksum_size = 4

data Saved { secret: Secret, precision: Precision, registers: List<u8>, estimate: Estimate }

// This is a type of its own, so that an ungrouped sketch's file stays the same as it always was.
data SavedWithGroups { total: Saved, grouping: Grouping, groups: List<SavedGroup> }
data SavedGroup { name: List<u8>, registers: List<u8>, estimate: Estimate }

Saved is Bytes { is_saved = true }
SavedWithGroups is Bytes { is_saved = true }

pub fn has_signature(start: [u8]) -> Bool {
  start.starts_with(signature) or start.starts_with(grouped_signature)
}

pub fn encode(tally: Tally) -> List<u8> {
  total = Saved {
    secret: tally.total.secret,
    precision: tally.total.precision,
    registers: tally.total.registers,
    estimate: tally.total.estimate,
  }

  if tally.grouping is :ungrouped { return framed(signature, bytes.encode(total)) }
  groups = tally.groups.map((name, group) => SavedGroup {
    name,
    registers: group.registers,
    estimate: group.estimate,
  })

  parts = bytes.encode(SavedWithGroups { total, grouping: tally.grouping, groups })
  framed(grouped_signature, parts)
}

fn framed(start: [u8], parts: [u8]) -> List<u8> {
  var file = concat([start, parts])
  file.put_le32(crc.crc32(0, file))
  file
}

// Returns none if the file isn't a sketch, or is damaged.
pub fn decode(file: [u8]) -> Tally? {
  end = file.size - checksum_size
  checked = try file.slice(0, end)
  if file.le32(end) != crc.crc32(0, checked) { return none }
  if checked.strip_prefix(signature) is some(parts) {
    return Tally.new(try restore_sketch(try bytes.try_decode<Saved>(parts)), :ungrouped)
  }

  saved = try bytes.try_decode<SavedWithGroups>(try checked.strip_prefix(grouped_signature))
  total = try restore_sketch(take saved.total)
  groups = try restore_groups(total.secret, total.precision, take saved.groups)
  Tally.restore(total, saved.grouping, groups)
}

fn restore_groups(
  secret: Secret,
  precision: Precision,
  take saved: List<SavedGroup>,
) -> Map<List<u8>, Sketch>? {
  var groups = Map<List<u8>, Sketch>()
  for group in take saved {
    SavedGroup { name, registers, estimate } = take group
    if groups.has(name) { return none }
    groups[name] = try restore_sketch(Saved { secret, precision, registers, estimate })
  }

  groups
}

fn restore_sketch(take saved: Saved) -> Sketch? {
  if not is_in_range(saved.estimate) { return none }
  Sketch.restore(saved.secret, saved.precision, saved.registers, saved.estimate)
}

fn is_in_range(estimate: Estimate) -> Bool {
  0.0 <= estimate.count < F64.infinity() and 0.0 <= estimate.variance < F64.infinity()
}

spec fn is_finite_and_not_negative(estimate: Estimate) -> Bool {
  0.0 <= estimate.count <= F64.max_value() and 0.0 <= estimate.variance <= F64.max_value()
}

pub proof fn reads_back(tally: Tally) {
  require is_finite_and_not_negative(tally.total.estimate)
  require every _, group in tally.groups { is_finite_and_not_negative(group.estimate) }

  claim decode(encode(tally)) is some(loaded) and identical(loaded, tally)
}
