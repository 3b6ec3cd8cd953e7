// How CSV headers say where the key and the group are.
import server/scenarios { read_file_bytes, run_command, write_file }
import ./helpers { key_and_group, scan, scan_as }
import ./main { counted, refused, with_tool }
import ./outcomes { Skipped }

test "a CSV key is found by its header, and loses its quotes" {
  text = "\nn,term\r\n1,hat\r\n2,\"hat\"\r\n\r\n3,\"a,\"\"b\"\"\n\nc\"\r\n"
  expect scan(text, :csv_column("term", none)) == (["hat", "hat", "a,\"b\"\n\nc"], Summary {})
}

test "a CSV file needs a header that has the field, unless it's empty" {
  expect scan("", :csv_column("term", none)) == ([], Summary {})
  expect scan("n,word\n", :csv_column("term", none)) fails Unusable.no_such_column
  expect scan("term,term\na,b\n", :csv_column("term", none)) fails Unusable.bad_header
  expect scan("term,\"n\na,b\n", :csv_column("term", none)) fails Unusable.bad_header
  expect scan("\"n\nterm\n\"a\"\n", :csv_column("term", none)) fails Unusable.bad_header
  expect scan(
    "term,\"{"\n".repeat(10_000)}\"\n",
    :csv_column("term", none),
  ) fails Unusable.bad_header
}

test "each CSV file has its own header" with scenarios {
  with_tool(() => {
    write_file("a.csv", "user,page\nann,1\nbob,1\n")
    write_file("b.csv", "page,user\n1,bob\n1,cy\n")
    expect run_command("-f user --format csv a.csv b.csv") == counted(3)
    write_file("twice.csv", "user,user\ndi,ed\n")
    expect run_command("-f user --format csv a.csv twice.csv")
      == refused("twice.csv: its header isn't valid CSV, or repeats a name")
    expect run_command("-f user --format csv a.csv monday")
      == refused("monday: its header doesn't have that field")
  })
}

test "a CSV header has to have the group's field, even if there are no rows" {
  expect scan("k,n\n", :csv_column("k", "g")) fails Unusable.no_group_column
}

test "a CSV file without the group's field fails the run" with scenarios {
  with_tool(() => {
    write_file("a.csv", "user,day\nann,1\n")
    write_file("b.csv", "user,page\nbob,1\n")
    expect run_command("--format csv -f user --by day --save s a.csv b.csv")
      == refused("b.csv: its header doesn't have that field for --by")
    expect read_file_bytes("s") is none
  })
}

// Later headers, as in files that were joined

test "joined CSV files each follow their own header" with scenarios {
  with_tool(() => {
    joined = "user,page\nann,/a\nbob,/a\npage,user\n/b,ann\n/c,bob\n"
    expect run_command("-f user --format csv -", input: joined) == counted(2)

    marked = "user,page\nann,/a\nbob,/a\n\u{feff}page,\"user\"\r\n/b,ann\r\n/c,bob\r\n"
      + "user,page\ncy,/d\nann,user\n"
    expect run_command("-f user --format csv -", input: marked) == counted(3)
  })
}

test "a later header has all of the first one's names, even those that are empty or span lines" {
  expect scan("k,,\n1,,\n,,k\n,,2\nk,k,\n,,3\n", :csv_column("k", none))
    == (["1", "2", "3"], Summary { keyless: Skipped { lines: 1, first_line: 5 } })
  expect scan("k,\"a\nb\"\n1,x\n\"a\nb\",k\nx,2\n", :csv_column("k", none))
    == (["1", "2"], Summary {})
  expect scan("k,n\nn,k,k\nk\nN,k\nn ,k\n", :csv_column("k", none))
    == (["N", "n "], Summary { malformed: Skipped { lines: 2, first_line: 2 } })
}

// The columns are k, m and n, so a row may have some of their names as its cells.
type Cell = k | m | n | ann | bob
type Order = kmn | knm | mkn | mnk | nkm | nmk
data Record { k: Cell, m: Cell, n: Cell }
data CsvFile { order: Order, has_mark: Bool, has_quotes: Bool, has_cr: Bool, rows: List<Record> }

const header_row = Record { k: :k, m: :m, n: :n }

// A row that has all three names can't be told from a header.
fn CsvFile.records(self) -> List<Record> {
  @rows.filter(row => not [Cell.k, :m, :n].all(name => [row.k, row.m, row.n].has(name)))
}

fn CsvFile.contents(self) -> Text {
  var text = if @has_mark { "\u{feff}" } else { "" }
  for row in [header_row] + @records() {
    cells = @order.name.bytes.map(column => {
      cell = if column == 'k' { row.k } else if column == 'm' { row.m } else { row.n }
      if @has_quotes { "\"{cell.name}\"" } else { "{cell.name}" }
    })

    text.add(cells.join(",") + if @has_cr { "\r\n" } else { "\n" })
  }

  text
}

test "CSV files give the keys that were written, joined or apart" (files: List<CsvFile>) {
  keys = files.flat_map(file => file.records().map(row => "{row.k.name}"))
  texts = files.map(file => file.contents())
  expect scan(texts.join(""), :csv_column("k", none)) == (keys, Summary {})
  expect texts.flat_map(text => scan(text, :csv_column("k", none)).0) == keys
}

test "joined CSV files give the groups that were written" (files: List<CsvFile>) {
  records = files.flat_map(file => file.records().map(row => "{row.k.name}/{row.m.name}"))
  joined = files.map(file => file.contents()).join("")
  expect scan_as(joined, :csv_column("k", "m"), key_and_group) == (records, Summary {})
}
