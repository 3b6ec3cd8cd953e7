// These tests run the real main on a simulated machine.
import codec
import server/scenarios { CommandResult, read_file_bytes, run_command, write_file }
import ./helpers { nuls }
import ./saving
import ./sketch { Estimate }

pub fn with_tool(scene: fn()) {
  scenarios.run(
    main,
    autostart: false,
    files: [
      ("monday", "GET ann\nGET bob\nPUT ann\n"),
      ("tuesday", "GET bob\nGET cy\n"),
      ("empty", ""),
    ],
    scene,
  )
}

// What a run says of the lines that it skipped in one log.
pub data Warning { log: Text, kind: SkippedAs, lines: Int, first_line: Int }
pub type SkippedAs = keyless | malformed

pub fn keyless(log: Str, lines: Int, first_line: Int) -> Warning {
  Warning { log, kind: :keyless, lines, first_line }
}

pub fn malformed(log: Str, lines: Int, first_line: Int) -> Warning {
  Warning { log, kind: :malformed, lines, first_line }
}

fn Warning.line(self) -> Text {
  noun = if @lines == 1 { "line" } else { "lines" }
  "uniques: {@log}: skipped {@lines} {@kind.name} {noun}, starting at line {@first_line}\n"
}

// With so few keys among so many registers, the count is exact and its error rounds to zero.
pub fn counted(count: Int, warnings: [Warning] = []) -> CommandResult {
  CommandResult {
    exit_code: if warnings.any(warning => warning.kind is :malformed) { 1 } else { 0 },
    stdout: "count: {count}\nstandard error: 0.0\n",
    stderr: warnings.map(warning => warning.line()).join(""),
  }
}

// Each group is given as its name, a tab and its count.
pub fn grouped(count: Int, groups: [Text], warnings: [Warning] = []) -> CommandResult {
  total = counted(count, warnings)
  CommandResult { ..total, stdout: total.stdout + groups.map(group => "{group}\t0.0\n").join("") }
}

pub fn refused(message: Str) -> CommandResult {
  CommandResult { exit_code: 2, stderr: "uniques: {message}\n" }
}

test "a key counts once, in however many files" with scenarios {
  with_tool(() => {
    expect run_command("-f 2 monday") == counted(2)
    expect run_command("-f 2 monday tuesday monday") == counted(3)
    expect run_command("-f 2 -j 1 monday tuesday") == counted(3)
    expect run_command("-f 1 tuesday") == counted(1)
    expect run_command("-f 1 empty") == counted(0)
    expect run_command("-f 2 monday -", input: "GET ann\nGET di\n") == counted(3)
    expect run_command("-f 1 --format tsv -", input: "a b\t1\na c\t2\n") == counted(2)
  })
}

test "lines with no key are reported" with scenarios {
  with_tool(() => {
    expect run_command("-f 2 monday -", input: "GET ann\nGET\n\nPUT\n")
      == counted(2, [keyless("-", lines: 2, first_line: 2)])
  })
}

test "a malformed line is reported, and the count comes with exit code 1" with scenarios {
  with_tool(() => {
    write_file("cut", [`{"id":1}`, `{"id":2}`, `{"id":`].join("\n"))
    warning = malformed("cut", lines: 1, first_line: 3)
    expect run_command("-f id --format jsonl cut") == counted(2, [warning])
  })
}

test "one malformed file among good ones gives exit code 1, and the sketch is saved"
    with scenarios {
  files = each("cut a b", "a cut b", "a b cut")
  with_tool(() => {
    write_file("a", `{"id":1}`)
    write_file("b", `{"id":2}`)
    write_file("cut", [`{"id":`, `{"id":3}`].join("\n"))
    warning = malformed("cut", lines: 1, first_line: 1)
    expect run_command("-f id --format jsonl --save s {files}") == counted(3, [warning])
    expect run_command("--resume s") == counted(3)

    write_file("cut", [`{"id":`, `{"id":4}`].join("\n"))
    expect run_command("-f id --format jsonl --resume s {files}") == counted(4, [warning])
    expect run_command("--resume s") == counted(4)
  })
}

test "each file's skipped lines are reported under its own name" with scenarios {
  with_tool(() => {
    write_file("a.csv", "user,page\nann,1\nbob\n,1\n")
    write_file("b.csv", "user,page\n,1\n,2\ncy,1\n")
    warnings = [
      keyless("a.csv", lines: 1, first_line: 4),
      malformed("a.csv", lines: 1, first_line: 3),
      keyless("b.csv", lines: 2, first_line: 2),
    ]
    expect run_command("-f user --format csv a.csv empty b.csv") == counted(2, warnings)
  })
}

test "there's no count if a file can't be read" with scenarios {
  with_tool(() => {
    write_file("old.gz", [0x1f, 0x8b, 8])
    expect run_command("-f 2 monday friday") == refused("friday: no such file or folder")
    expect run_command("-f 2 monday old.gz")
      == refused("old.gz: it's compressed, so unpack it first")
  })
}

fn saved_in(name: Str) -> Sketch {
  file = read_file_bytes(name) else panic("nothing was saved")
  (saving.decode(file) else panic("what was saved isn't a sketch")).total
}

fn numbered_lines(first: Int, last: Int) -> Text {
  var text = ""
  for number in first..=last { text.add("{number}\n") }
  text
}

// The first version saved this for the keys 1 to 40, at precision 4. Users have files like it, so
// it has to stay as it is.
const first_version_in_hex = "756e697175657320736b657463680a846d0fe09647bca3d2509c985da11a949f041e"
  + "2a06ac342b360604826ebd45e4e257be8107daae3840e2200374725f953d4050060104010102010300040204010202038b36bfe9"

// The registers and counts were checked against a separate program that uses exact fractions.
test "a sketch from the first version carries on exactly where it stopped" with scenarios {
  with_tool(() => {
    write_file("s", codec.from_hex(first_version_in_hex) else panic("it's hex"))
    before = CommandResult { stdout: "count: 30\nstandard error: 5.0\n" }
    expect run_command("--resume s") == before
    expect run_command("-f 1 --resume s -", input: numbered_lines(1, 40)) == before
    expect read_file_bytes("s") == codec.from_hex(first_version_in_hex)

    expect run_command("-f 1 --resume s -", input: numbered_lines(21, 300))
      == CommandResult { stdout: "count: 196\nstandard error: 43.2\n" }
    expect saved_in("s").registers == [7, 5, 4, 8, 5, 4, 5, 4, 3, 4, 5, 5, 5, 3, 6, 4]
    expect saved_in("s").estimate
      == Estimate { count: 196.2897023003706, variance: 1865.731599485101 }
  })
}

test "each new sketch has a secret of its own" with scenarios {
  with_tool(() => {
    expect run_command("-f 1 --save a empty") == counted(0)
    expect run_command("-f 1 --save b empty") == counted(0)
    expect read_file_bytes("a") != read_file_bytes("b")
  })
}

test "every byte of a new secret is random" with scenarios {
  with_tool(() => {
    secrets = ["a", "b", "c", "d", "e", "f"].map(name => {
      expect run_command("-f 1 --save {name} empty") == counted(0)
      saved_in(name).secret
    })

    for at in 0..16 { expect secrets.any(secret => secret[at] != secrets[0][at]) }
  })
}

test "a new sketch has the precision that was asked for, or else 14" with scenarios {
  (option, precision) = each(("-p 4", 4), ("--precision 9", 9), ("", 14))
  with_tool(() => {
    expect run_command("-f 1 --save s empty {option}") == counted(0)
    expect saved_in("s").precision == precision
  })
}

test "a key counts once in each of its groups, and once in the total" with scenarios {
  with_tool(() => {
    expect run_command("-p 20 -f 2 --by 1 monday tuesday") == grouped(3, ["GET\t3", "PUT\t1"])
    expect run_command("-p 20 -f 2 --by 3 monday") == grouped(2, ["\t2"])

    joined = "ann de\n".repeat(600) + "{nuls(8)}ann de\nbob fr\n"
    expect run_command("-p 20 -f 1 --by 2 -", input: joined) == grouped(2, ["de\t1", "fr\t1"])
  })
}

test "a resumed sketch keeps its groups, may add more, and is unchanged by what it has seen"
    with scenarios {
  with_tool(() => {
    expect run_command("-p 20 -f 2 --by 1 --save s tuesday") == grouped(2, ["GET\t2"])
    both = grouped(3, ["GET\t3", "PUT\t1"])
    expect run_command("-f 2 --by 1 --resume s monday") == both
    expect run_command("--resume s") == both and run_command("--resume s --by 1") == both

    saved = read_file_bytes("s")
    expect run_command("-f 2 --by 1 --resume s monday tuesday") == both
    expect read_file_bytes("s") == saved
  })
}

test "precision 24 has room for 16 groups, of which the empty name is one" with scenarios {
  sixteen = "ponmlkjihgfedcba".chars.map(name => "ann\t{name}\n").join("")
  command = "-p 24 --format tsv -f 1 --by 2"
  with_tool(() => {
    groups = "abcdefghijklmnop".chars.map(name => "{name}\t{if name == 'a' { 2 } else { 1 }}")
    warning = keyless("-", lines: 1, first_line: 17)
    expect run_command("{command} -", input: "{sixteen}\tq\nbob\ta\n")
      == grouped(2, groups, [warning])
    expect run_command("{command} --save s -", input: "{sixteen}bob\t\n")
      == refused("there are more than 16 groups, which is the limit at this precision")
    expect read_file_bytes("s") is none
  })
}

test "days are counted by a prefix, which a resumed sketch keeps in another format" with scenarios {
  with_tool(() => {
    write_file(
      "a.log",
      "ann 2026-06-02T08:00:00Z\nann 2026-06-01T09:30:00Z\nbob 2026-06-01T09:31:00Z\n",
    )
    write_file("b.log", "ann 2026-06-01T23:59:59Z\ncy 2026-06-02T10:00:00Z\ndee\n")
    expect run_command("-p 20 -f 1 --by 2 --prefix 10 --save s a.log b.log")
      == grouped(4, ["\t1", "2026-06-01\t2", "2026-06-02\t2"])

    rows = """
      time,user
      2026-06-01T12:00:00Z,bob
      2026-06-02T12:00:00Z,bob
      2026-06-09T12:00:00Z,
      user,time
      eve,"2026-06-03T01:00:00Z"
      ann,2026-07
      dee,

      """
    days: List<Text> = ["\t1", "2026-06-01\t2", "2026-06-02\t3", "2026-06-03\t1", "2026-07\t1"]
    expect run_command("--format csv -f user --by time --resume s -", input: rows)
      == grouped(5, days, [keyless("-", lines: 1, first_line: 4)])
    expect run_command("-f 1 --resume s -", input: "fay 2026-06-04T00:00:00Z\n")
      == refused("the sketch is grouped, so --by is needed to add logs to it")
    expect run_command("--resume s") == grouped(5, days)
    expect run_command("-f 1 --by 2 --prefix 10 --resume s b.log") == grouped(5, days)
  })
}

test "a prefix cuts a JSON group by its characters, and never cuts a key" with scenarios {
  lines = [
    `{"user": {"id": "customer1"}, "geo": {"city": "Zürich"}}`,
    `{"user": {"id": "customer2"}, "geo": {"city": "Zürichberg"}}`,
    `{"user": {"id": "customer1"}, "geo": {"city": "a\tb\n"}}`,
    `{"user": {"id": "customer1"}, "geo": {"city": "a\\b"}}`,
    `{"user": {"id": "customer2"}, "geo": {"city": "a b"}}`,
    `{"user": {"id": 7}, "geo": {"city": 42}}`,
    `{"user": {"id": "7"}, "geo": {"city": "42"}}`,
    `{"user": {"id": 7}, "geo": {"city": null}}`,
    `{"user": {"id": "customer1"}, "geo": {"city": ["x"]}}`,
    `{"user":{"id":"customer9"},"geo":{"city":"Oslo"}`,
    `{"geo": {"city": "Rome"}}`,
  ]

  with_tool(() => {
    write_file("e", lines.join("\n"))
    cities: List<Text> = ["\t2", "42\t1", "Züri\t2", "a\\x09b\\x0a\t1", "a b\t1", "a\\\\b\t1"]
    warnings = [keyless("e", lines: 1, first_line: 11), malformed("e", lines: 1, first_line: 10)]
    expect run_command("-p 20 --format jsonl -f user.id --by geo.city --prefix 4 e")
      == grouped(3, cities, warnings)
  })
}

test "spellings of a key count as one with --ignore-case, and apart without it" with scenarios {
  with_tool(() => {
    write_file("a.log", "GET Ann@Example.com\nGET bob@example.com\n")
    write_file("b.log", "GET ann@example.com\nGET ANN@EXAMPLE.COM\n")
    expect run_command("-f 2 -p 24 --ignore-case a.log b.log") == counted(2)
    expect run_command("-f 2 -p 24 a.log b.log") == counted(4)
  })
}

// U+212A is the Kelvin sign, which Unicode lowers to k.
test "only the case of A to Z is ignored" with scenarios {
  keys = "@,`,[,\{,A,a,Z,z,É,é,K,k,\u{212a},CAFé AU LAIT,café au lait"
  input = keys.split(',').map(key => "{key}\tx\n").join("")
  with_tool(
    () => expect run_command("-f 1 -p 24 --format tsv --ignore-case -", input) == counted(11)
  )
}

test "case is ignored in a JSON key once it's unescaped, but not in its field's name"
    with scenarios {
  lines = [
    `{"id":"\u0041nn"}`,
    `{"id":"ann"}`,
    `{"id":true}`,
    `{"id":"TRUE"}`,
    `{"id":1E3}`,
    `{"id":1e3}`,
    `{"ID":"cy"}`,
  ]

  with_tool(() => {
    expect run_command("-f id -p 24 --format jsonl --ignore-case -", input: lines.join("\n"))
      == counted(3, [keyless("-", lines: 1, first_line: 7)])
  })
}

test "a CSV header's names and a group's name keep their case" with scenarios {
  with_tool(() => {
    write_file(
      "a.csv",
      "id,page\n\"ANN\",/Home\nAnn,/Home\nann,/home\nID,PAGE\npage,id\n/home,Bob\n",
    )
    expect run_command("-f id --by page -p 20 --format csv --ignore-case a.csv")
      == grouped(3, ["/Home\t1", "/home\t2", "PAGE\t1"])
    expect run_command("-f ID --format csv --ignore-case a.csv")
      == refused("a.csv: its header doesn't have that field")
  })
}

test "a group's name keeps its case even when it's cut from the key" with scenarios {
  input = "Ann\nAnN\nann\nANDY\nanna\n"
  with_tool(() => {
    expect run_command("-f 1 --by 1 --prefix 2 -p 20 --ignore-case -", input)
      == grouped(3, ["AN\t1", "An\t1", "an\t2"])
  })
}

test "a resumed sketch goes on ignoring case, whether or not the option is repeated"
    with scenarios {
  option = each("--ignore-case", "")
  by = each("", "--by 1")
  (two, three) = if by == "" {
    (counted(2), counted(3))
  } else {
    (grouped(2, ["GET\t2"]), grouped(3, ["GET\t3"]))
  }

  with_tool(() => {
    write_file("a.log", "GET Ann@Example.com\nGET bob@example.com\n")
    write_file("c.log", "GET ANN@example.com\nGET Bob@example.com\nGET Cy@example.com\n")
    expect run_command("-f 2 {by} -p 20 --ignore-case --save s a.log") == two
    expect run_command("-f 2 {by} {option} --resume s c.log") == three
    expect run_command("{option} --resume s") == three

    saved = read_file_bytes("s")
    expect run_command("-f 2 {by} {option} --resume s a.log c.log") == three
    expect read_file_bytes("s") == saved
  })
}

// The first version with --ignore-case saved this for the keys User1 to User40, at precision 4.
const caseless_in_hex = "756e697175657320736b657463682069676e6f72696e6720636173650a"
  + "83af5d06642d96c05e3e60846d0fe09647bca3d25070f1dc689c6d25f85bc69943e2348ff604826ebd"
  + "45e4e23319acb716734040e20db5bc5b061042405002070203010302010201010902020301a2a3a151"

test "the first sketches that ignored case still know their keys, in any spelling" with scenarios {
  input = List.filled_by(40, index => "uSER{index + 1}\n").join("")
  with_tool(() => {
    write_file("s", codec.from_hex(caseless_in_hex) else panic("it's hex"))
    expect run_command("-f 1 --ignore-case --resume s -", input)
      == CommandResult { stdout: "count: 36\nstandard error: 5.7\n" }
    expect read_file_bytes("s") == codec.from_hex(caseless_in_hex)
  })
}

// An earlier version saved this for the keys 1 to 40, at precision 4, in the groups "odd" and
// "even", with a prefix of 3.
const grouped_in_hex = "756e697175657320736b6574636820776974682067726f7570730a"
  + "83af5d06642d96c1a6ba03a203df3047bca3d2436f6464826ebd45e4e21727987dde4d2640e23bbc9e5d2a8a3540"
  + "500201000001000103010403010302030243657665826ebd45e4e2bd94307966fb1040e2355bea1eb3302e405000"
  + "000200070101030100000301000103846d0fe09647bca3d25091732df166c45a000ad23dfc140e614704826ebd45"
  + "e4e2b93cde95ac184540e2fc8d1a5334b2444050020102000701010301040303030203034541ccd2"

test "an earlier sketch with groups still knows its keys, and is saved in the same bytes"
    with scenarios {
  input = List.filled_by(20, pair => "{2 * pair + 1} odd\n{2 * pair + 2} even\n").join("")
  with_tool(() => {
    write_file("s", codec.from_hex(grouped_in_hex) else panic("it's hex"))
    expect run_command("-f 1 --by 2 --resume s -", input)
      == CommandResult { stdout: "count: 41\nstandard error: 6.5\neve\t15\t2.1\nodd\t22\t3.3\n" }
    expect read_file_bytes("s") == codec.from_hex(grouped_in_hex)
  })
}
