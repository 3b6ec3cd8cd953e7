// Which JSON values are keys, and which member a path leads to.
import server/scenarios { run_command }
import ./helpers { key_and_group, scan, scan_as }
import ./main { grouped, keyless, with_tool }
import ./outcomes { Skipped, Summary }

test "a JSON key is the same however it's written" {
  lines = [`{"id":"42"}`, `{ "x": [1], "id": 42 }`, `{"id":"\u0034\u0032"}`, `{"id":1,"id":42}`]
  expect scan(lines.join("\n"), :json_member("id", none)) == (["42", "42", "42", "42"], Summary {})
}

test "a JSON number isn't rounded" {
  expect scan(`{"id":12345678901234567891}`, :json_member("id", none)).0 == ["12345678901234567891"]
}

test "a JSON number or Boolean is a key as it's written" {
  keys: List<Text> = ["42", "42.0", "4.2e1", "-0", "true", "false"]
  lines = keys.map(key => "\{\"k\":{key}}")
  expect scan(lines.join("\n"), :json_member("k", none)) == (keys, Summary {})
}

test "half a surrogate pair reads as U+FFFD" {
  lines = [`{"id":"a\ud83d"}`, `{"id":"a\ude00"}`]
  expect scan(lines.join("\n"), :json_member("id", none))
    == (["a\u{fffd}", "a\u{fffd}"], Summary {})
}

test "a JSON group is read as a key is" {
  (written, group) = each(
    (`"\u0034\u0032"`, "42"),
    (`42.0`, "42.0"),
    (`false`, "false"),
    (`1,"city":2`, "2"),
    (`null`, ""),
    (`["x"]`, ""),
    (`{}`, ""),
  )

  line = "\{\"k\":true,\"geo\":\{\"city\":{written}}}"
  expect scan_as(line, :json_member("k", "geo.city"), key_and_group)
    == (["true/{group}"], Summary {})
}

test "JSON records with no key are told apart from lines that aren't records" {
  lines = [`{}`, `{"id":null}`, `{"id":""}`, `{"id":[1]}`, `{"id":"a`, `[1]`, `{"id":"b"}`]
  (keys, summary) = scan(lines.join("\n"), :json_member("id", none))
  expect keys == ["b"]
  expect summary.keyless == Skipped { lines: 4, first_line: 1 }
  expect summary.malformed == Skipped { lines: 2, first_line: 5 }
}

test "deep nesting beside a JSON key doesn't hide it" {
  deep = "[".repeat(500) + "]".repeat(500)
  expect scan("\{\"n\":{deep},\"k\":1}", :json_member("k", none)) == (["1"], Summary {})
}

// Paths

test "dots lead inside JSON objects" {
  lines = [`{"user":{"id":"ann"}}`, `{"user.id":"bob","user":{"id":"cy"}}`, `{"user":{"id":true}}`]
  expect scan(lines.join("\n"), :json_member("user.id", none))
    == (["ann", "bob", "true"], Summary {})
}

test "a JSON object isn't a key, and nor is a member of something else" {
  lines = [`{"user":{"id":{}}}`, `{"user":"ann"}`, `{"user":[{"id":1}]}`, `{"id":1}`]
  expect scan(lines.join("\n"), :json_member("user.id", none))
    == ([], Summary { keyless: Skipped { lines: 4, first_line: 1 } })
}

test "a JSON path finds an inner name that has a dot, for a key and for a group" with scenarios {
  lines = [
    `{"attributes":{"user.id":"ann","http.route":"/a"}}`,
    `{"attributes":{"user":{"id":"ann"},"http.route":"/b"}}`,
    `{"attributes.user":{"id":"bob"},"attributes":{"http":{"route":"/a"}}}`,
    `{"attributes":{"user.id":"cy"}}`,
    `{"attributes":{"user.name":"dee","http.route":"/c"}}`,
  ]

  command = "-p 20 --format jsonl -f attributes.user.id --by attributes.http.route -"
  warning = keyless("-", lines: 1, first_line: 5)
  with_tool(() => {
    expect run_command(command, input: lines.join("\n"))
      == grouped(3, ["\t1", "/a\t2", "/b\t1"], [warning])
  })
}

test "a JSON path is one name, or else a name at each dot, or else has the longest names it can"
    with scenarios {
  lines = [
    `{"id":1,"a":{"b":{"c":"wrong"}},"a.b.c":"whole"}`,
    `{"id":2,"a.b":{"c":"wrong"},"a":{"b.c":"wrong","b":{"c":"steps"}}}`,
    `{"id":3,"a":{"b.c":"wrong"},"a.b":{"c":"long"}}`,
    `{"id":4,"a.b":{"d":"wrong"},"a":{"b":7,"b.c":"short"}}`,
    `{"id":5,"a":{"b":{"c":null},"b.c":"wrong"}}`,
  ]

  with_tool(() => {
    expect run_command("-p 20 --format jsonl -f id --by a.b.c -", input: lines.join("\n"))
      == grouped(5, ["\t1", "long\t1", "short\t1", "steps\t1", "whole\t1"])
  })
}

// Every way to read the path a.b.c.d, with a slash between names, in the order that they're taken.
const readings: List<Text> = [
  "a.b.c.d", "a/b/c/d", "a.b.c/d", "a.b/c.d", "a.b/c/d", "a/b.c.d", "a/b.c/d", "a/b/c.d",
]

// What a record has for one reading. A dead end has all of its names but the last.
type Finding = nothing | dead_end | text | null

// Writes an object that has each of these values at the end of its names.
fn nested(members: [(Text, Text)]) -> Text {
  written = members.group_by(((names, _)) => copy names.cut('/').0).map((name, inside) => {
    deeper = inside.filter_map(((names, value)) => names.cut('/').1.map(rest => (copy rest, value)))
    "\"{name}\":{if deeper.is_empty() { inside[0].1 } else { nested(deeper) }}"
  })

  "\{{written.join(",")}}"
}

test "of all the readings of a path, the first that finds a member is taken" (drawn: [Finding; 8]) {
  // Each reading gets its turn to be the first that could find one.
  first = each(0..8)
  var members = List<(Text, Text)>(), expected: Text? = none
  for index, reading in readings {
    finding = drawn[index]
    if finding is :nothing { continue }
    if finding is :dead_end or index < first {
      members.push(("{reading}x", "0"))
    } else {
      members.push((reading, if finding is :text { "\"{reading}\"" } else { "null" }))
      if expected is none {
        expected = if finding is :text { reading } else { "" }
      }
    }
  }

  value = expected else ""
  line = nested(each(members, members.reversed()) + [("k", "1")])
  expect scan_as(line, :json_member("k", "a.b.c.d"), key_and_group) == (["1/{value}"], Summary {})
  expect scan(line, :json_member("a.b.c.d", none)).0.join("") == value
}
