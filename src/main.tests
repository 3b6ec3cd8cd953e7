// The helpers that run the real main on a simulated machine, for the tests of any subject, and then
// the tests of what every run does.
import server/scenarios { CommandResult, read_file_bytes, run_command, write_file }
import ./saving

pub fn with_tool(scene: fn()) {
  scenarios.run(
    main,
    autostart: false,
    files: [
      ("monday", "GET ann\nGET bob\nPUT ann\n"),
      ("tuesday", "GET bob\nGET cy\n"),
      ("empty", ""),
    ],
    scene,
  )
}

// What a run says of the lines that it skipped in one log.
pub data Warning { log: Text, kind: SkippedAs, lines: Int, first_line: Int }
pub type SkippedAs = keyless | malformed

pub fn keyless(log: Str, lines: Int, first_line: Int) -> Warning {
  Warning { log, kind: :keyless, lines, first_line }
}

pub fn malformed(log: Str, lines: Int, first_line: Int) -> Warning {
  Warning { log, kind: :malformed, lines, first_line }
}

fn Warning.line(self) -> Text {
  noun = if @lines == 1 { "line" } else { "lines" }
  "uniques: {@log}: skipped {@lines} {@kind.name} {noun}, starting at line {@first_line}\n"
}

// With so few keys among so many registers, the count is exact and its error rounds to zero.
pub fn counted(count: Int, warnings: [Warning] = []) -> CommandResult {
  CommandResult {
    exit_code: if warnings.any(warning => warning.kind is :malformed) { 1 } else { 0 },
    stdout: "count: {count}\nstandard error: 0.0\n",
    stderr: warnings.map(warning => warning.line()).join(""),
  }
}

// Each group is given as its name, a tab and its count.
pub fn grouped(count: Int, groups: [Text], warnings: [Warning] = []) -> CommandResult {
  total = counted(count, warnings)
  CommandResult { ..total, stdout: total.stdout + groups.map(group => "{group}\t0.0\n").join("") }
}

pub fn refused(message: Str) -> CommandResult {
  CommandResult { exit_code: 2, stderr: "uniques: {message}\n" }
}

pub fn saved_in(name: Str) -> Sketch {
  file = read_file_bytes(name) else panic("nothing was saved")
  (saving.decode(file) else panic("what was saved isn't a sketch")).total
}

// Counts, warnings and exit codes

test "a key counts once, in however many files" with scenarios {
  with_tool(() => {
    expect run_command("-f 2 monday") == counted(2)
    expect run_command("-f 2 monday tuesday monday") == counted(3)
    expect run_command("-f 2 -j 1 monday tuesday") == counted(3)
    expect run_command("-f 1 tuesday") == counted(1)
    expect run_command("-f 1 empty") == counted(0)
    expect run_command("-f 2 monday -", input: "GET ann\nGET di\n") == counted(3)
    expect run_command("-f 1 --format tsv -", input: "a b\t1\na c\t2\n") == counted(2)
  })
}

test "lines with no key are reported" with scenarios {
  with_tool(() => {
    expect run_command("-f 2 monday -", input: "GET ann\nGET\n\nPUT\n")
      == counted(2, [keyless("-", lines: 2, first_line: 2)])
  })
}

test "a malformed line is reported, and the count comes with exit code 1" with scenarios {
  with_tool(() => {
    write_file("cut", [`{"id":1}`, `{"id":2}`, `{"id":`].join("\n"))
    warning = malformed("cut", lines: 1, first_line: 3)
    expect run_command("-f id --format jsonl cut") == counted(2, [warning])
  })
}

test "one malformed file among good ones gives exit code 1, and the sketch is saved"
    with scenarios {
  files = each("cut a b", "a cut b", "a b cut")
  with_tool(() => {
    write_file("a", `{"id":1}`)
    write_file("b", `{"id":2}`)
    write_file("cut", [`{"id":`, `{"id":3}`].join("\n"))
    warning = malformed("cut", lines: 1, first_line: 1)
    expect run_command("-f id --format jsonl --save s {files}") == counted(3, [warning])
    expect run_command("--resume s") == counted(3)

    write_file("cut", [`{"id":`, `{"id":4}`].join("\n"))
    expect run_command("-f id --format jsonl --resume s {files}") == counted(4, [warning])
    expect run_command("--resume s") == counted(4)
  })
}

test "each file's skipped lines are reported under its own name" with scenarios {
  with_tool(() => {
    write_file("a.csv", "user,page\nann,1\nbob\n,1\n")
    write_file("b.csv", "user,page\n,1\n,2\ncy,1\n")
    warnings = [
      keyless("a.csv", lines: 1, first_line: 4),
      malformed("a.csv", lines: 1, first_line: 3),
      keyless("b.csv", lines: 2, first_line: 2),
    ]
    expect run_command("-f user --format csv a.csv empty b.csv") == counted(2, warnings)
  })
}

test "there's no count if a file can't be read" with scenarios {
  with_tool(() => {
    write_file("old.gz", [0x1f, 0x8b, 8])
    expect run_command("-f 2 monday friday") == refused("friday: no such file or folder")
    expect run_command("-f 2 monday old.gz")
      == refused("old.gz: it's compressed, so unpack it first")
  })
}

// New sketches

test "each new sketch has a secret of its own" with scenarios {
  with_tool(() => {
    expect run_command("-f 1 --save a empty") == counted(0)
    expect run_command("-f 1 --save b empty") == counted(0)
    expect read_file_bytes("a") != read_file_bytes("b")
  })
}

test "every byte of a new secret is random" with scenarios {
  with_tool(() => {
    secrets = ["a", "b", "c", "d", "e", "f"].map(name => {
      expect run_command("-f 1 --save {name} empty") == counted(0)
      saved_in(name).secret
    })

    for at in 0..16 { expect secrets.any(secret => secret[at] != secrets[0][at]) }
  })
}

test "a new sketch has the precision that was asked for, or else 14" with scenarios {
  (option, precision) = each(("-p 4", 4), ("--precision 9", 9), ("", 14))
  with_tool(() => {
    expect run_command("-f 1 --save s empty {option}") == counted(0)
    expect saved_in("s").precision == precision
  })
}
