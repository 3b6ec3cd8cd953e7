// Tallies and logs for the tests of any module.
import io
import ./inputs { Input }
import ./key_case { KeyCase }
import ./sketch { Secret, Sketch }
import ./slot { Precision }
import ./tally { Grouping, Tally }

pub const secret: Secret = [7; 16]

pub fn empty_tally(
  precision: Precision,
  grouping: Grouping = :ungrouped,
  key_case: KeyCase = :exact,
) -> Tally {
  Tally.new(Sketch.new(secret, precision), grouping, key_case)
}

pub fn save_log(name: Str, contents: [u8]) -> Input {
  io.save("./{name}", contents)
  Input.inspect(name, "./{name}")
}
