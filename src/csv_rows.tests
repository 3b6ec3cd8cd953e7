// Which lines of CSV make a row, and what is skipped when rows are damaged.
import io
import system { FakeDisk }
import server/scenarios { run_command, write_file }
import ./csv_model
import ./csv_records { Wanted }
import ./helpers { scan, skipped }
import ./lines { Lines }
import ./main { counted, malformed, with_tool }
import ./outcomes { Skipped, Summary }

test "every line of a bad CSV row is counted as skipped" {
  text = "n,term\n1,\n2\n3,a,b\n4,hat\n5,\"cut\n6,\"x\" y\n7,cap\n8,\"open\n9,kept\n"
  (keys, summary) = scan(text, :csv_column("term", none))
  expect keys == ["hat", "cap", "kept"]
  expect summary.keyless == Skipped { lines: 1, first_line: 2 }
  expect summary.malformed == Skipped { lines: 5, first_line: 3 }
}

test "a CSV row with valid quoting and too many cells is skipped whole" with scenarios {
  with_tool(() => {
    write_file("q.csv", "user,q\nann,\"one\nbob,two\nthree\",extra\nuser,user\ncy,hats\n")
    expect run_command("-f user --format csv q.csv")
      == counted(2, [malformed("q.csv", lines: 3, first_line: 2)])
  })
}

test "a CSV row may have 10,000 lines, but no more" with scenarios {
  breaks = "\n".repeat(9998)
  with_tool(() => {
    write_file("q.csv", "user,q\nann,\"x{breaks}bob,y\nz\"\ncy,\"x{breaks}dee,y\neve,y\nz\"\n")
    expect run_command("-f user --format csv q.csv")
      == counted(3, [malformed("q.csv", lines: 2, first_line: 10_002)])
  })
}

// Stray quotes

test "a stray quote in CSV costs only its own line, if nothing closes it validly" with scenarios {
  with_tool(() => {
    write_file(
      "q.csv",
      """
        user,q
        ann,"red shoes
        bob,boots
        cy,"hats, red"
        dee,"two
        lines"
        eve,"open
        q,user
        socks,fay
        caps,bob

        """,
    )
    expect run_command("-f user --format csv q.csv")
      == counted(4, [malformed("q.csv", lines: 2, first_line: 2)])
  })
}

// README.md gives this as a limit, since the input can't settle where such a cell ends.
test "a later cell that begins with a line break closes a stray quote" with scenarios {
  with_tool(() => {
    write_file("q.csv", "id,note\nann,\"red shoes\nbob,ok\ncy,\"\nthanks\"\n")
    warning = malformed("q.csv", lines: 1, first_line: 5)
    expect run_command("-f id --format csv q.csv") == counted(1, [warning])
  })
}

test "no good row is lost to a stray quote before it" (numbers: List<u8>, start: LineStart) {
  keys = numbers.map(number => "{number}")
  other = each("x", `"x"`, `""`, "\"x\ny\"")
  rows = keys.map(key => "{key},{other}\n").join("")
  expect scan("k,n\n{start.text},\"stray\n{rows}", :csv_column("k", none))
    == (keys, Summary { malformed: Skipped { lines: 1, first_line: 2 } })
}

// Damage of any kind

table Piece | bytes: Str {
  letter    | "k"
  comma     | ","
  quote     | "\""
  space     | " "
  lf        | "\n"
  cr        | "\r"
}

test "no damage to CSV loses every key without a report" (pieces: List<Piece>) {
  rows = pieces.map(piece => piece.bytes).join("")
  (keys, summary) = scan("k,n\n{rows}", :csv_column("k", none))
  expect (keys.is_empty() and summary == Summary {}) == rows.trim().is_empty()
}

// In these lines, % stands for a byte that isn't UTF-8.
fn check_against_model(texts: [Text], max_lines: Int) {
  lines = texts.map(text => text.bytes.replace("%", [0xff]))
  io.save("log", concat(["k,n\r\n", lines.flat_map(line => concat([line, "\r\n"]))]))
  var keys = List<Text>()
  summary = csv_records.read(
    Lines.new(io.reader("log"), :stream),
    Wanted { key: "k", by: none },
    (key, _) => keys.push(key.utf8_lossy()),
    max_lines,
  )

  model = csv_model.read_body(lines, max_lines)
  expect keys == model.keys
  expect summary == Summary { keyless: skipped(model.keyless), malformed: skipped(model.malformed) }
}

// The start and the end of a line are drawn apart, so that rows often span lines.
pub table LineStart | text: Str {
  nothing           | ""
  blank             | " "
  key               | "ann"
  name              | "k"
  other_name        | "n"
  marked            | "\u{feff}n"
  marked_quote      | "\u{feff}\"bob\""
  opens             | "\"cy"
  closes            | "di\""
  quote             | "\""
  two_quotes        | "\"\""
  not_utf8          | "%"
  cr                | "a\rb"
}

pub table LineEnd | text: Str {
  nothing         | ""
  cell            | ",x"
  name            | ",k"
  other_name      | ",n"
  quoted          | ",\"x\""
  opens           | ",\"x"
  closes          | ",x\""
  extra_cell      | ",x,y"
  extra_opens     | ",x,\"y"
  cr              | "\r"
}

test "damaged CSV is read as a plain model reads it" (lines: List<(Bool, LineStart, LineEnd)>)
    with Fs, Disk, FileInfo, FileControl = FakeDisk.new() {
  texts = lines.map(((has_hole, start, end)) => {
    "{if has_hole { "\0\0" } else { "" }}{start.text}{end.text}"
  })

  check_against_model(texts, each(2, 3, 10_000))
}

// The parser reports only one of a row's faults, and invalid quoting has to be the one.
test "a row with several faults is read again only if its quoting is one of them"
    with Fs, Disk, FileInfo, FileControl = FakeDisk.new() {
  first = each(`a,"x`, `%,"x`, "a\rb,\"x", `a,b,c,"x`, `a"b,"x`)
  last = each(`y"`, `%"`, `y"z`, `y",z`, `y",z,z"z`, `y",z,"z"z`, "y\"\r", `y,"z`, `y","z`)
  check_against_model([first, "\u{feff}ann,1", " ", last, `bob"`, "cy,1"], each(4, 10_000))
}
