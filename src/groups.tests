// Counting by group, with --by and --prefix. The sketches of groups are tested in tally.tests.
import server/scenarios { read_file_bytes, run_command, write_file }
import ./csv_rows { LineEnd, LineStart }
import ./helpers { key_and_group, nuls, scan, scan_as }
import ./logs { Fields }
import ./main { grouped, keyless, malformed, refused, with_tool }
import ./outcomes { Skipped, Summary }

test "a key counts once in each of its groups, and once in the total" with scenarios {
  with_tool(() => {
    expect run_command("-p 20 -f 2 --by 1 monday tuesday") == grouped(3, ["GET\t3", "PUT\t1"])
    expect run_command("-p 20 -f 2 --by 3 monday") == grouped(2, ["\t2"])

    joined = "ann de\n".repeat(600) + "{nuls(8)}ann de\nbob fr\n"
    expect run_command("-p 20 -f 1 --by 2 -", input: joined) == grouped(2, ["de\t1", "fr\t1"])
  })
}

test "a record with no group has the empty one, and one with no key has none" {
  keyless = Summary { keyless: Skipped { lines: 1, first_line: 3 } }
  expect scan_as("x ann  de\nx bob\nx\n", :word(2, 3), key_and_group)
    == (["ann/de", "bob/"], keyless)
  expect scan_as(" d e\tann\n\tbob\nfr\n", :between_tabs(2, 1), key_and_group)
    == (["ann/ d e", "bob/"], keyless)
  expect scan_as("g,k\n,bob\nfr,\n\"d,\r\ne\",ann\n", :csv_column("k", "g"), key_and_group)
    == (["bob/", "ann/d,\ne"], keyless)
  expect scan_as(
    [`{"k":1,"g":"de"}`, `{"k":2}`, `{"g":"fr"}`].join("\n"),
    :json_member("k", "g"),
    key_and_group,
  ) == (["1/de", "2/"], keyless)
}

test "asking for groups changes no key and no warning" (lines: List<(LineStart, LineEnd)>) {
  (plain, grouped) = each(
    (Fields.word(1, none), Fields.word(1, 2)),
    (Fields.between_tabs(1, none), Fields.between_tabs(1, 1)),
    (Fields.csv_column("k", none), Fields.csv_column("k", "n")),
  )

  log = "k,n\n" + lines.map(((start, end)) => "{start.text}{end.text}\n").join("")
  expect scan(log, grouped) == scan(log, plain)
}

test "a resumed sketch keeps its groups, may add more, and is unchanged by what it has seen"
    with scenarios {
  with_tool(() => {
    expect run_command("-p 20 -f 2 --by 1 --save s tuesday") == grouped(2, ["GET\t2"])
    both = grouped(3, ["GET\t3", "PUT\t1"])
    expect run_command("-f 2 --by 1 --resume s monday") == both
    expect run_command("--resume s") == both and run_command("--resume s --by 1") == both

    saved = read_file_bytes("s")
    expect run_command("-f 2 --by 1 --resume s monday tuesday") == both
    expect read_file_bytes("s") == saved
  })
}

test "precision 24 has room for 16 groups, of which the empty name is one" with scenarios {
  sixteen = "ponmlkjihgfedcba".chars.map(name => "ann\t{name}\n").join("")
  command = "-p 24 --format tsv -f 1 --by 2"
  with_tool(() => {
    groups = "abcdefghijklmnop".chars.map(name => "{name}\t{if name == 'a' { 2 } else { 1 }}")
    warning = keyless("-", lines: 1, first_line: 17)
    expect run_command("{command} -", input: "{sixteen}\tq\nbob\ta\n")
      == grouped(2, groups, [warning])
    expect run_command("{command} --save s -", input: "{sixteen}bob\t\n")
      == refused("there are more than 16 groups, which is the limit at this precision")
    expect read_file_bytes("s") is none
  })
}

test "days are counted by a prefix, which a resumed sketch keeps in another format" with scenarios {
  with_tool(() => {
    write_file(
      "a.log",
      "ann 2026-06-02T08:00:00Z\nann 2026-06-01T09:30:00Z\nbob 2026-06-01T09:31:00Z\n",
    )
    write_file("b.log", "ann 2026-06-01T23:59:59Z\ncy 2026-06-02T10:00:00Z\ndee\n")
    expect run_command("-p 20 -f 1 --by 2 --prefix 10 --save s a.log b.log")
      == grouped(4, ["\t1", "2026-06-01\t2", "2026-06-02\t2"])

    rows = """
      time,user
      2026-06-01T12:00:00Z,bob
      2026-06-02T12:00:00Z,bob
      2026-06-09T12:00:00Z,
      user,time
      eve,"2026-06-03T01:00:00Z"
      ann,2026-07
      dee,

      """
    days: List<Text> = ["\t1", "2026-06-01\t2", "2026-06-02\t3", "2026-06-03\t1", "2026-07\t1"]
    expect run_command("--format csv -f user --by time --resume s -", input: rows)
      == grouped(5, days, [keyless("-", lines: 1, first_line: 4)])
    expect run_command("-f 1 --resume s -", input: "fay 2026-06-04T00:00:00Z\n")
      == refused("the sketch is grouped, so --by is needed to add logs to it")
    expect run_command("--resume s") == grouped(5, days)
    expect run_command("-f 1 --by 2 --prefix 10 --resume s b.log") == grouped(5, days)
  })
}

test "a prefix cuts a JSON group by its characters, and never cuts a key" with scenarios {
  lines = [
    `{"user": {"id": "customer1"}, "geo": {"city": "Zürich"}}`,
    `{"user": {"id": "customer2"}, "geo": {"city": "Zürichberg"}}`,
    `{"user": {"id": "customer1"}, "geo": {"city": "a\tb\n"}}`,
    `{"user": {"id": "customer1"}, "geo": {"city": "a\\b"}}`,
    `{"user": {"id": "customer2"}, "geo": {"city": "a b"}}`,
    `{"user": {"id": 7}, "geo": {"city": 42}}`,
    `{"user": {"id": "7"}, "geo": {"city": "42"}}`,
    `{"user": {"id": 7}, "geo": {"city": null}}`,
    `{"user": {"id": "customer1"}, "geo": {"city": ["x"]}}`,
    `{"user":{"id":"customer9"},"geo":{"city":"Oslo"}`,
    `{"geo": {"city": "Rome"}}`,
  ]

  with_tool(() => {
    write_file("e", lines.join("\n"))
    cities: List<Text> = ["\t2", "42\t1", "Züri\t2", "a\\x09b\\x0a\t1", "a b\t1", "a\\\\b\t1"]
    warnings = [keyless("e", lines: 1, first_line: 11), malformed("e", lines: 1, first_line: 10)]
    expect run_command("-p 20 --format jsonl -f user.id --by geo.city --prefix 4 e")
      == grouped(3, cities, warnings)
  })
}
