// What holds in more than one format. Each format has tests of its own too.
import csv
import json
import system { FakeDisk, FakeStdin }
import ./helpers { after_blank_start, every_format, scan }
import ./outcomes { Skipped }

with Fs, Disk, FileInfo, FileControl = FakeDisk.new()

test "an empty file has no keys" { expect scan("", :word(1, none)) == ([], Summary {}) }

test "a read that fails partway is a failure, in every format" with Stdin = FakeStdin.new([]) {
  Stdin.input.extend("k\n".repeat(100_000))
  var input = io.stdin()
  _ = input.fill(100)
  Stdin.read_into.answer_next(:failed(:denied))
  expect find_keys(input, :stream, each(every_format), (_, _) => {}) fails io.Error {
    reason: :denied,
    ..,
  }
}

fn without_later_holes(cell: Str) -> Text {
  if cell.contains("\n\0") { without_later_holes(cell.replace("\n\0", "\n")) } else { copy cell }
}

test "whatever text is written as a key is read back" (keys: List<Text>) {
  expected = keys.filter(key => not key.is_empty())
  var writer = csv.Writer.for_programs(',')
  writer.write_row(["n", "key"])
  for key in keys { writer.write_row(["1", key]) }

  // A line break inside a cell is read as LF, however the file ends its lines. NULs that follow one
  // are a hole.
  expect scan(after_blank_start(writer.take_text()), :csv_column("key", none)).0
    == expected.map(key => without_later_holes(key.replace("\r\n", "\n")))

  lines = keys.map(key => json.object().text("key", key).finish())
  expect scan(lines.join("\n"), :json_member("key", none)).0 == expected
}

test "JSON and CSV keys keep their case and their spaces" {
  keys: List<Text> = ["ann", "Ann", " ann", "ann ", " "]
  lines = keys.map(key => json.object().text("k", key).finish())
  expect scan(lines.join("\n"), :json_member("k", none)) == (keys, Summary {})
  rows = keys.map(key => "{key},1\n").join("")
  expect scan("k,n\n{rows}", :csv_column("k", none)) == (keys, Summary {})
}

test "a JSON or CSV record that isn't UTF-8 is malformed, even outside its key" {
  second_line = Summary { malformed: Skipped { lines: 1, first_line: 2 } }
  expect scan(concat(["k,n\na,", [0xff], "\nb,1\n"]), :csv_column("k", none))
    == (["b"], second_line)
  lines = concat([`{"k":"b"}`, "\n", `{"k":"a","n":"`, [0xff], `"}`])
  expect scan(lines, :json_member("k", none)) == (["b"], second_line)
}
