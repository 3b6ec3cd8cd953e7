// A log may begin with a byte-order mark, so logs that were joined may have one on any line.
import server/scenarios { run_command }
import ./helpers { LogPiece, scan }
import ./logs { Fields }
import ./main { counted, grouped, with_tool }
import ./outcomes { Summary }

test "a byte-order mark isn't part of the first key" {
  expect scan("\u{feff}ann\nann\n", :word(1, none)).0 == ["ann", "ann"]
}

test "a key counts once when logs with byte-order marks are joined, as by zcat" with scenarios {
  with_tool(() => {
    expect run_command("-f 1 -", input: "\u{feff}ann GET\n\u{feff}ann PUT\n") == counted(1)
  })
}

// CSV has its own test, since each of its files has a header.
test "logs that are joined have the keys that they have apart" (logs: List<List<LogPiece>>) {
  field = each(Fields.word(1, none), Fields.between_tabs(1, none), Fields.json_member("k", none))
  texts = logs.map(pieces => pieces.map(piece => piece.bytes).join("") + "\n")
  expect scan(texts.join(""), field).0 == texts.flat_map(text => scan(text, field).0)
}

test "a byte-order mark is dropped at the start of any CSV row, but not inside a cell" {
  text = "k\n\u{feff}ann\n\u{feff}\n\u{feff}\u{feff}\"bob\"\n\"cy\n\u{feff}di\"\n"
  expect scan(text, :csv_column("k", none)) == (["ann", "bob", "cy\n\u{feff}di"], Summary {})
}

test "a byte-order mark inside a CSV cell stays in its group's name" with scenarios {
  input = "\u{feff}id,note\n\u{feff}ann,\"a\n\u{feff}b\"\n\u{feff}\nann,x\n"
  with_tool(() => {
    expect run_command("-p 20 --format csv -f id --by note -", input)
      == grouped(1, ["a\\x0a\u{feff}b\t1", "x\t1"])
  })
}
