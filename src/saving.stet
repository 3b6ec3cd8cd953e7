// The format of a saved sketch: a signature, the sketch's parts, and a checksum of both.
import bytes { Bytes }
import crc
import ./sketch { Estimate, Secret, Sketch }
import ./slot { Precision }

pub const signature = "uniques sketch\n"
const checksum_size = 4

data Saved { secret: Secret, precision: Precision, registers: List<u8>, estimate: Estimate }

Saved is Bytes { is_saved = true }

pub fn encode(sketch: Sketch) -> List<u8> {
  saved = Saved {
    secret: sketch.secret,
    precision: sketch.precision,
    registers: sketch.registers,
    estimate: sketch.estimate,
  }

  var file = concat([signature, bytes.encode(saved)])
  file.put_le32(crc.crc32(0, file))
  file
}

// Returns none if the file isn't a sketch, or is damaged.
pub fn decode(file: [u8]) -> Sketch? {
  end = file.size - checksum_size
  checked = try file.slice(0, end)
  if file.le32(end) != crc.crc32(0, checked) { return none }
  saved = try bytes.try_decode<Saved>(try checked.strip_prefix(signature))
  if not is_in_range(saved.estimate) { return none }
  Sketch.restore(saved.secret, saved.precision, saved.registers, saved.estimate)
}

fn is_in_range(estimate: Estimate) -> Bool {
  0.0 <= estimate.count < F64.infinity() and 0.0 <= estimate.variance < F64.infinity()
}

pub proof fn reads_back(sketch: Sketch) {
  require 0.0 <= sketch.estimate.count <= F64.max_value()
  require 0.0 <= sketch.estimate.variance <= F64.max_value()

  claim decode(encode(sketch)) is some(loaded) and identical(loaded, sketch)
}
