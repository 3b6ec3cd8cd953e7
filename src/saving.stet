// The format of a saved sketch: a signature, the sketch's parts, and a checksum of both.
import bytes { Bytes }
import crc
import ./key_case { KeyCase }
import ./sketch { Estimate, Secret, Sketch }
import ./slot { Precision }
import ./tally { Grouping, Tally }

// A file has just a total, as the first version's did, or a whole tally, which may have no groups.
type Layout = total_only | whole

// Each kind of file is known by the signature that it begins with. Older versions don't know the
// last one, so they can't add keys to a sketch that ignores case as they were typed.
table Kind | signature: Str                   | layout: Layout | key_case: KeyCase {
  plain    | "uniques sketch\n"               | :total_only    | :exact
  grouped  | "uniques sketch with groups\n"   | :whole         | :exact
  caseless | "uniques sketch ignoring case\n" | :whole         | :ignored
}

pub const max_signature_size =
  Kind.all.map(kind => kind.signature.size).max() else panic("there are kinds")

const checksum_size = 4

data SavedSketch { secret: Secret, precision: Precision, registers: List<u8>, estimate: Estimate }
data SavedTally { total: SavedSketch, grouping: Grouping, groups: List<SavedGroup> }
data SavedGroup { name: List<u8>, registers: List<u8>, estimate: Estimate }

SavedSketch is Bytes { is_saved = true }
SavedTally is Bytes { is_saved = true }

fn kind_for(tally: Tally) -> Kind {
  match tally.key_case {
    :ignored => :caseless
    :exact => if tally.grouping is :ungrouped { :plain } else { :grouped }
  }
}

fn kind_of_file(start: [u8]) -> Kind? {
  Kind.all.first_where(kind => start.starts_with(kind.signature))
}

pub fn has_signature(start: [u8]) -> Bool { kind_of_file(start) is not none }

pub fn encode(tally: Tally) -> List<u8> {
  kind = kind_for(tally)
  parts = match kind.layout {
    :total_only => bytes.encode(total_to_save(tally))
    :whole => encode_whole(tally)
  }

  framed(kind, parts)
}

fn encode_whole(tally: Tally) -> List<u8> {
  total = total_to_save(tally)
  bytes.encode(SavedTally { total, grouping: tally.grouping, groups: groups_to_save(tally) })
}

fn total_to_save(tally: Tally) -> SavedSketch {
  SavedSketch {
    secret: tally.total.secret,
    precision: tally.total.precision,
    registers: tally.total.registers,
    estimate: tally.total.estimate,
  }
}

fn groups_to_save(tally: Tally) -> List<SavedGroup> {
  tally.groups.map((name, group) => SavedGroup {
    name,
    registers: group.registers,
    estimate: group.estimate,
  })
}

fn framed(kind: Kind, parts: [u8]) -> List<u8> {
  var file = concat([kind.signature, parts])
  file.put_le32(crc.crc32(0, file))
  file
}

// Returns none if the file isn't a sketch, or is damaged.
pub fn decode(file: [u8]) -> Tally? {
  end = file.size - checksum_size
  checked = try file.slice(0, end)
  if file.le32(end) != crc.crc32(0, checked) { return none }
  kind = try kind_of_file(checked)
  parts = checked[kind.signature.size..]
  match kind.layout {
    :total_only => decode_total(parts, kind.key_case)
    :whole => decode_whole(parts, kind.key_case)
  }
}

fn decode_total(parts: [u8], key_case: KeyCase) -> Tally? {
  total = try restore_sketch(try bytes.try_decode<SavedSketch>(parts))
  Tally.new(total, :ungrouped, key_case)
}

fn decode_whole(parts: [u8], key_case: KeyCase) -> Tally? {
  saved = try bytes.try_decode<SavedTally>(parts)
  total = try restore_sketch(take saved.total)
  groups = try restore_groups(total.secret, total.precision, take saved.groups)
  Tally.restore(total, saved.grouping, key_case, groups)
}

spec fn are_saved_as(
  groups: Map<List<u8>, Sketch>,
  secret: Secret,
  precision: Precision,
  saved: [SavedGroup],
) -> Bool {
  groups.size == saved.size and every index, entry in groups.entry_list() {
    entry.key == saved[index].name
      and entry.value.secret == secret
      and entry.value.precision == precision
      and entry.value.registers == saved[index].registers
      and identical(entry.value.estimate, saved[index].estimate)
      and is_finite_and_not_negative(entry.value.estimate)
  }
}

fn restore_groups(
  secret: Secret,
  precision: Precision,
  take saved: List<SavedGroup>,
) -> Map<List<u8>, Sketch>? {
  claim every original: Map<List<u8>, Sketch> {
    if are_saved_as(original, secret, precision, old saved) {
      result is some(restored) and identical(restored, original)
    }
  }

  proof maps_go_by_entries()

  var groups = Map<List<u8>, Sketch>()
  for index, group in take saved {
    invariant every original: Map<List<u8>, Sketch> {
      if are_saved_as(original, secret, precision, old saved) {
        identical(groups.entry_list()[..], original.entry_list()[..index])
      }
    }

    SavedGroup { name, registers, estimate } = take group
    if groups.has(name) { return none }
    groups[name] = try restore_sketch(SavedSketch { secret, precision, registers, estimate })
  }

  groups
}

fn restore_sketch(take saved: SavedSketch) -> Sketch? {
  if not is_in_range(saved.estimate) { return none }
  Sketch.restore(saved.secret, saved.precision, saved.registers, saved.estimate)
}

fn is_in_range(estimate: Estimate) -> Bool {
  0.0 <= estimate.count < F64.infinity() and 0.0 <= estimate.variance < F64.infinity()
}

spec fn is_finite_and_not_negative(estimate: Estimate) -> Bool {
  0.0 <= estimate.count <= F64.max_value() and 0.0 <= estimate.variance <= F64.max_value()
}

pub proof fn reads_back(tally: Tally) {
  require is_finite_and_not_negative(tally.total.estimate)
  require every _, group in tally.groups { is_finite_and_not_negative(group.estimate) }

  claim decode(encode(tally)) is some(loaded) and identical(loaded, tally)

  maps_go_by_entries()
  if tally.grouping is :ungrouped and tally.key_case is :exact {
    prove decode(encode(tally)) is some(loaded) and identical(loaded, tally)
  } else {
    groups_read_back(tally)
    signatures_are_told_apart(kind_for(tally), encode_whole(tally))
    prove identical(decode(encode(tally)), decode_whole(encode_whole(tally), tally.key_case))
  }
}

proof fn signatures_are_told_apart(kind: Kind, parts: [u8]) {
  claim kind_of_file(concat([kind.signature, parts])) == kind

  // The two longer signatures first differ just past the end of the shortest.
  file = concat([kind.signature, parts])
  at = Kind.plain.signature.size
  if kind is not :plain { prove file[at] == kind.signature[at] }
}

proof fn groups_read_back(tally: Tally) {
  require is_finite_and_not_negative(tally.total.estimate)
  require every _, group in tally.groups { is_finite_and_not_negative(group.estimate) }

  claim decode_whole(encode_whole(tally), tally.key_case) is some(loaded)
    and identical(loaded, tally)

  prove restore_groups(tally.total.secret, tally.total.precision, groups_to_save(tally))
      is some(groups)
    and identical(groups, tally.groups)
  prove Tally.restore(tally.total, tally.grouping, tally.key_case, tally.groups) is some(loaded)
    and identical(loaded, tally)
}
