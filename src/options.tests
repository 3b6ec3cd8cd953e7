// Which command lines are refused.
import server/scenarios { read_file_bytes, run_command, write_file }
import ./main { counted, refused, with_tool }

test "a wrong command line is refused" with scenarios {
  (arguments, complaint) = each(
    ("monday", "--field"),
    ("-f 2", "at least one FILE"),
    ("-f 0 monday", "column number"),
    ("-f user monday", "column number"),
    ("-f 2 --by 0 monday", "--by has to be a column number"),
    ("-f 2 --format tsv --by day monday", "--by has to be a column number"),
    ("-f 2 --prefix 3 monday", "--prefix needs --by"),
    ("--resume s --prefix 3", "--prefix needs --by"),
    ("-f 2 --by 1 --prefix 0 monday", "--prefix"),
    ("-f 2 --ignore-case=yes monday", "--ignore-case"),
    ("-f 2 -p 3 monday", "4 to 24"),
    ("-f 2 -p 25 monday", "4 to 24"),
    ("-f 2 -j 0 monday", "--threads"),
    ("-f 2 --save a --resume b monday", "leave out --save"),
    ("-f 2 - -", "only be read once"),
  )

  with_tool(() => {
    outcome = run_command(arguments)
    expect outcome.exit_code == 2 and outcome.stdout == ""
    expect outcome.stderr.contains(complaint)
  })
}

test "an option that's given twice is refused, by either name, even with the same value"
    with scenarios {
  arguments = each(
    "-p 20 -f 1 --by 2 --by 3 -",
    "-p 24 -f 1 --field 1 --save t monday",
    "--resume other --resume s",
    "-f 1 --resume s --resume=s monday",
    "-f 1 --save t --save t monday",
    "-f 1 --save t --ignore-case monday --ignore-case",
    "-f 1 --save t --by 2 --prefix 1 --prefix 1 monday",
    "-f 1 --save t --format words --format tsv monday",
    "-f 1 --resume s -p14 --precision 14 monday",
    "-f 1 --resume s --threads 1 -j 2 monday",
  )

  with_tool(() => {
    expect run_command("-p 14 -f 1 --save s tuesday tuesday") == counted(1)
    saved = read_file_bytes("s")
    outcome = run_command(arguments, input: "ann de /a\nbob fr /a\n")
    expect outcome.exit_code == 2 and outcome.stdout == "" and outcome.stderr.contains("twice")
    expect read_file_bytes("s") == saved and read_file_bytes("t") is none
  })
}

test "a log may be named twice, even if its name looks like an option" with scenarios {
  with_tool(() => {
    write_file("--ignore-case", "Ann\nann\n")
    expect run_command("-f 1 --ignore-case -- --ignore-case --ignore-case") == counted(1)
  })
}

// Options that don't suit the sketch's file

test "a run that's refused changes no file" with scenarios {
  (arguments, message) = each(
    ("--save s tuesday", "s: it already exists. To add to a sketch, use --resume"),
    ("--save monday tuesday", "monday: it already exists. To add to a sketch, use --resume"),
    ("--save t friday", "friday: no such file or folder"),
    ("--save nowhere/t friday", "nowhere/t: no such file or folder"),
    ("--resume t tuesday", "t: there's no such sketch. To start one, use --save"),
    ("--resume monday tuesday", "monday: it isn't a sketch, or it's damaged"),
    ("--resume monday", "monday: it isn't a sketch, or it's damaged"),
    ("--resume s -p 10 tuesday", "the sketch's precision is 14, and can't be changed"),
    ("--resume s -p 10", "the sketch's precision is 14, and can't be changed"),
    ("--resume s tuesday friday", "friday: no such file or folder"),
    ("--resume s tuesday s", "s: it's a saved sketch, and not a log"),
  )

  with_tool(() => {
    expect run_command("-f 2 --save s monday") == counted(2)
    before = ["s", "t", "monday"].map(name => read_file_bytes(name))
    expect run_command("-f 2 {arguments}") == refused(message)
    expect ["s", "t", "monday"].map(name => read_file_bytes(name)) == before
  })
}

test "a sketch stays grouped or ungrouped, even if it's empty" with scenarios {
  (arguments, message) = each(
    ("--resume with monday", "the sketch is grouped, so --by is needed to add logs to it"),
    ("--resume without --by 1 monday", "the sketch was saved without groups, so leave out --by"),
    ("--resume without --by 1", "the sketch was saved without groups, so leave out --by"),
    ("--resume without with", "with: it's a saved sketch, and not a log"),
  )

  with_tool(() => {
    expect run_command("-f 2 --by 1 --save with empty") == counted(0)
    expect run_command("-f 2 --save without empty") == counted(0)
    before = ["with", "without"].map(name => read_file_bytes(name))
    expect run_command("-f 2 {arguments}") == refused(message)
    expect ["with", "without"].map(name => read_file_bytes(name)) == before
  })
}

test "a prefix can't be changed, or given to a sketch that has none" with scenarios {
  logs = each("", "tuesday")
  with_tool(() => {
    expect run_command("-f 2 --by 1 --prefix 2 --save cut empty") == counted(0)
    expect run_command("-f 2 --by 1 --save whole empty") == counted(0)
    before = ["cut", "whole"].map(name => read_file_bytes(name))
    expect run_command("-f 2 --by 1 --prefix 3 --resume cut {logs}")
      == refused("the sketch's --prefix is 2, and can't be changed")
    expect run_command("-f 2 --by 1 --prefix 2 --resume whole {logs}")
      == refused("the sketch was saved without a prefix, so leave out --prefix")
    expect ["cut", "whole"].map(name => read_file_bytes(name)) == before
  })
}

// It has only the hash of Ann as it was typed, so Ann would count again as ann.
test "a sketch that was saved without --ignore-case refuses it, even if it's empty" with scenarios {
  first = each("typed", "empty")
  logs = each("typed", "")
  by = each("", "--by 1")
  with_tool(() => {
    write_file("typed", "GET Ann\n")
    expect run_command("-f 2 {by} --save s {first}").exit_code == 0
    saved = read_file_bytes("s")
    expect run_command("-f 2 {by} --ignore-case --resume s {logs}")
      == refused("the sketch was saved without --ignore-case, so leave that out or start a new one")
    expect read_file_bytes("s") == saved
  })
}

test "a sketch that ignores case and has no groups refuses --by, and isn't taken for a log"
    with scenarios {
  with_tool(() => {
    write_file("a.log", "Ann\nann\nBob\n")
    expect run_command("-p 24 -f 1 --ignore-case --save s a.log") == counted(2)
    expect run_command("-f 1 --by 1 --resume s tuesday")
      == refused("the sketch was saved without groups, so leave out --by")
    expect run_command("-f 1 --resume s tuesday s")
      == refused("s: it's a saved sketch, and not a log")
    expect run_command("--resume s") == counted(2)
  })
}
