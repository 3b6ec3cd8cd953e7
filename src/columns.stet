// Finds the key and the group in a line of `words` or `tsv`, by their columns' numbers.
import ./outcomes { Outcome, pass_on }

pub type Column = Int where it >= 1

pub inline fn pass_on_words<E>(
  line: [u8],
  key: Column,
  by: Column?,
  found: fn([u8], [u8]) fails E,
) -> Outcome {
  pass_on(word(line, key), by.map(column => word(line, column)), found)
}

pub inline fn pass_on_between_tabs<E>(
  line: [u8],
  key: Column,
  by: Column?,
  found: fn([u8], [u8]) fails E,
) -> Outcome {
  pass_on(between_tabs(line, key), by.map(column => between_tabs(line, column)), found)
}

inline fn word(line: [u8], column: Column) -> [u8] { line.words().get(column - 1) else "" }

inline fn between_tabs(line: [u8], column: Column) -> [u8] {
  line.split('\t').get(column - 1) else ""
}
