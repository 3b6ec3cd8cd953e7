// How lines may end, and above all what becomes of a CR with no LF after it, in every format.
import server/scenarios { run_command, write_file }
import ./helpers { every_format, scan }
import ./logs { Fields }
import ./main { counted, grouped, malformed, refused, with_tool }

test "a log whose lines end with CR alone isn't passed off as one record" with scenarios {
  with_tool(() => {
    write_file("mac", "GET di\rGET ed\rGET flo\r")
    expect run_command("-f 2 monday mac")
      == refused("mac: its lines end with CR alone, so change that to LF first")
  })
}

test "JSON whose lines all end with CR alone is refused" with scenarios {
  input = `{"id":"ann"}` + "\r" + `{"id":"bob"}` + "\r"
  with_tool(() => {
    expect run_command("-p 24 --format jsonl -f id -", input)
      == refused("-: its lines end with CR alone, so change that to LF first")
  })
}

test "a line that has more than white space after a CR is malformed, in words" with scenarios {
  input = "ann\nbob\rcy\rdee\r\neve\r\r\n \r \nfay \r\t\nann\r\n"
  warning = malformed("-", lines: 1, first_line: 2)
  with_tool(() => {
    expect run_command("-p 24 -f 1 -", input) == counted(3, [warning])
  })
}

test "a line that has more than white space after a CR is malformed in tsv, and makes no group"
    with scenarios {
  input = "\nann\tfr\tx\rbob\tfr\tx\r\ncy\tde\r\ndee\tit\neve\tes\tx\rfay\tes\tx\r"
  warning = malformed("-", lines: 2, first_line: 2)
  with_tool(() => {
    expect run_command("-p 20 --format tsv -f 1 --by 2 -", input)
      == grouped(2, ["de\t1", "it\t1"], [warning])
  })
}

test "a CR may be inside a JSON record, but a line that has two records is malformed"
    with scenarios {
  input = "\{\"id\":\r\"ann\"}\n\{\"id\":\"bob\"}\r\n\{\"id\":\"cy\"}\r\{\"id\":\"dee\"}\n"
  warning = malformed("-", lines: 1, first_line: 3)
  with_tool(() => {
    expect run_command("-p 24 --format jsonl -f id -", input) == counted(2, [warning])
  })
}

test "however its lines end, a log gives all of its keys or is refused" (
  numbers: List<u8>,
  is_last_line_ended: Bool,
) {
  field = each(every_format)
  ending = each("\n", "\r\n", "\r")
  keys = numbers.map(number => "{number}")
  lines: List<Text> = match field {
    :word(_, _) | :between_tabs(_, _) => keys
    :json_member(_, _) => keys.map(key => "\{\"k\":{key}}")
    :csv_column(_, _) => ["k"] + keys
  }

  text = lines.join(ending) + if is_last_line_ended { ending } else { "" }
  scanned = scan(text, field) catch Unusable(_) {
    expect ending == "\r"
    return
  }

  expect scanned == (keys, Summary {})
}

table Ending | bytes: Str {
  lf         | "\n"
  cr_lf      | "\r\n"
  cr         | "\r"
}

test "however its endings are mixed, a log gives no false key, and loses none without a report" (
  records: List<(u8, Ending)>,
) {
  (field, header, before, after) = each(
    (Fields.word(1, none), "", "", " x"),
    (Fields.between_tabs(1, none), "", "", "\tx"),
    (Fields.between_tabs(2, none), "", "x\t", "\tx"),
    (Fields.json_member("k", none), "", `{"k":`, "}"),
    (Fields.csv_column("k", none), "k,n\n", "", ",x"),
  )

  written = records.map(((number, _)) => "{number}")
  lines = records.map(((number, ending)) => "{before}{number}{after}{ending.bytes}")
  (keys, summary) = scan(header + lines.join(""), field) catch Unusable(_) {
    expect records.any(((_, ending)) => ending is :cr)
    return
  }

  expect keys.all(key => written.has(key))
  expect (keys == written) == (summary.malformed.lines == 0)
}
