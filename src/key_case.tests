import system { FakeDisk }
import server/scenarios { read_file_bytes, run_command, write_file }
import ./feeding { feed_logs }
import ./helpers { empty_tally, save_log, secret }
import ./main { counted, grouped, keyless, refused, with_tool }

const capitals = "ABCDEFGHIJKLMNOPQRSTUVWXYZ"
const small_letters = "abcdefghijklmnopqrstuvwxyz"

fn model_lower(byte: u8) -> u8 {
  if capitals.bytes.find(byte) is some(at) { small_letters[at] } else { byte }
}

test "of all the pairs of bytes, ignoring case merges just the 26 letters with their capitals" {
  var merged = List<(u8, u8)>()
  for low in 0..256 {
    for high in low + 1..256 {
      (a, b) = (u8(low), u8(high))
      expect KeyCase.exact.hash(secret, [a]) != KeyCase.exact.hash(secret, [b])
      if KeyCase.ignored.hash(secret, [a]) == KeyCase.ignored.hash(secret, [b]) {
        merged.push((a, b))
      }
    }
  }

  expect merged == List.filled_by(26, at => (capitals[at], small_letters[at]))
}

// Saved sketches depend on which case it is.
test "a key is hashed as it's typed, or in lowercase if case is ignored" (key: List<u8>) {
  expect KeyCase.exact.hash(secret, key) == sketch.hash_key(secret, key)
  expect KeyCase.ignored.hash(secret, key) == sketch.hash_key(secret, key.map(model_lower))
}

// Feeding logs with --ignore-case

// The letters at each end of the alphabet, and bytes that a slip could take for letters.
table Piece     | typed: Str | lowered: Str {
  capital_a     | "A"        | "a"
  small_a       | "a"        | "a"
  capital_z     | "Z"        | "z"
  small_z       | "z"        | "z"
  before_a      | "@"        | "@"
  after_z       | "["        | "["
  capital_acute | "É"        | "É"
  small_acute   | "é"        | "é"
}

data Visit { key: List<Piece>, page: Piece }

fn spelled(visits: [Visit], spelling: fn(Piece) -> Text) -> Text {
  visits.map(visit => "{visit.page.typed}\t{visit.key.map(spelling).join("")}\n").join("")
}

test "ignoring case gives what lowering just the keys would, and skips the same lines" (
  visits: List<Visit>,
) with Fs, Disk, FileInfo, FileControl = FakeDisk.new() {
  typed = save_log("typed", spelled(visits, piece => piece.typed))
  lowered = save_log("lowered", spelled(visits, piece => piece.lowered))
  (fed, skipped) = feed_logs(empty_tally(6, :by_value, :ignored), [typed], :between_tabs(2, 1))
  (expected, _) = feed_logs(empty_tally(6, :by_value), [lowered], :between_tabs(2, 1))
  expect fed.total == expected.total and fed.groups == expected.groups
  expect skipped == feed_logs(empty_tally(6, :by_value), [typed], :between_tabs(2, 1)).1
}

test "threads that each have their own spelling of a key count it once"
    with Fs, Disk, FileInfo, FileControl = FakeDisk.new() {
  inputs = ["Ann", "ann", "ANN"].map(key => save_log(key, "{key} /Home\n{key} /home\n"))
  simulate(only: [], () => {
    (fed, _) = feed_logs(empty_tally(12, :by_value, :ignored), inputs, :word(1, 2))
    expect fed.total.estimate.count == 1.0
    expect fed.groups.size == 2 and fed.groups.all((_, group) => group == fed.total)
  })
}

// The whole command with --ignore-case

test "spellings of a key count as one with --ignore-case, and apart without it" with scenarios {
  with_tool(() => {
    write_file("a.log", "GET Ann@Example.com\nGET bob@example.com\n")
    write_file("b.log", "GET ann@example.com\nGET ANN@EXAMPLE.COM\n")
    expect run_command("-f 2 -p 24 --ignore-case a.log b.log") == counted(2)
    expect run_command("-f 2 -p 24 a.log b.log") == counted(4)
  })
}

// U+212A is the Kelvin sign, which Unicode lowers to k.
test "only the case of A to Z is ignored" with scenarios {
  keys = "@,`,[,\{,A,a,Z,z,É,é,K,k,\u{212a},CAFé AU LAIT,café au lait"
  input = keys.split(',').map(key => "{key}\tx\n").join("")
  with_tool(
    () => expect run_command("-f 1 -p 24 --format tsv --ignore-case -", input) == counted(11)
  )
}

test "case is ignored in a JSON key once it's unescaped, but not in its field's name"
    with scenarios {
  lines = [
    `{"id":"\u0041nn"}`,
    `{"id":"ann"}`,
    `{"id":true}`,
    `{"id":"TRUE"}`,
    `{"id":1E3}`,
    `{"id":1e3}`,
    `{"ID":"cy"}`,
  ]

  with_tool(() => {
    expect run_command("-f id -p 24 --format jsonl --ignore-case -", input: lines.join("\n"))
      == counted(3, [keyless("-", lines: 1, first_line: 7)])
  })
}

test "a CSV header's names and a group's name keep their case" with scenarios {
  with_tool(() => {
    write_file(
      "a.csv",
      "id,page\n\"ANN\",/Home\nAnn,/Home\nann,/home\nID,PAGE\npage,id\n/home,Bob\n",
    )
    expect run_command("-f id --by page -p 20 --format csv --ignore-case a.csv")
      == grouped(3, ["/Home\t1", "/home\t2", "PAGE\t1"])
    expect run_command("-f ID --format csv --ignore-case a.csv")
      == refused("a.csv: its header doesn't have that field")
  })
}

test "a group's name keeps its case even when it's cut from the key" with scenarios {
  input = "Ann\nAnN\nann\nANDY\nanna\n"
  with_tool(() => {
    expect run_command("-f 1 --by 1 --prefix 2 -p 20 --ignore-case -", input)
      == grouped(3, ["AN\t1", "An\t1", "an\t2"])
  })
}

test "a resumed sketch goes on ignoring case, whether or not the option is repeated"
    with scenarios {
  option = each("--ignore-case", "")
  by = each("", "--by 1")
  (two, three) = if by == "" {
    (counted(2), counted(3))
  } else {
    (grouped(2, ["GET\t2"]), grouped(3, ["GET\t3"]))
  }

  with_tool(() => {
    write_file("a.log", "GET Ann@Example.com\nGET bob@example.com\n")
    write_file("c.log", "GET ANN@example.com\nGET Bob@example.com\nGET Cy@example.com\n")
    expect run_command("-f 2 {by} -p 20 --ignore-case --save s a.log") == two
    expect run_command("-f 2 {by} {option} --resume s c.log") == three
    expect run_command("{option} --resume s") == three

    saved = read_file_bytes("s")
    expect run_command("-f 2 {by} {option} --resume s a.log c.log") == three
    expect read_file_bytes("s") == saved
  })
}
