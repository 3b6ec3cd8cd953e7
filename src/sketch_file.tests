// What --save and --resume leave in the sketch's file, whatever fails or runs beside them.
import sim
import server/scenarios {
  check_all_or_nothing, check_concurrent, read_file, read_file_bytes, run_command, start_command,
  write_file,
}
import ./helpers { empty_tally }
import ./main { counted, with_tool }
import ./slot { Precision }
import ./tally { Grouping }

test "a later run resumes from the saved sketch" with scenarios {
  with_tool(() => {
    expect run_command("-f 2 -p 16 --save s monday") == counted(2)
    expect run_command("-f 2 --resume s tuesday") == counted(3)
    expect run_command("--resume s -p 16") == counted(3)

    saved = read_file_bytes("s")
    expect run_command("-f 2 --resume s tuesday monday") == counted(3)
    expect read_file_bytes("s") == saved
  })
}

test "if the count can't be printed, the run fails but its sketch is saved" with scenarios {
  with_tool(() => {
    unheard = start_command("-f 2 --save s monday -")
    unheard.close_output()
    unheard.close_input()
    expect unheard.wait_for_exit(1s) == 2
    expect run_command("--resume s") == counted(2)
  })
}

// Kills, power losses and failing disks

// Saves a sketch of monday as "s". A simulation tries so many secrets that some would put two keys
// in one register, and count them as one. So this sketch's secret is fixed.
fn save_monday(precision: Precision, grouping: Grouping) {
  write_file("s", saving.encode(empty_tally(precision, grouping)))
  if grouping is :ungrouped {
    expect run_command("-f 2 --resume s monday") == counted(2)
  } else {
    expect run_command("-f 2 --by 1 --resume s monday").exit_code == 0
  }
}

test "whatever fails, a resumed sketch is the old one or the new one" with scenarios {
  with_tool(() => {
    save_monday(14, :ungrouped)
    check_all_or_nothing("-f 2 --resume s tuesday")
  })
}

test "whatever fails, a grouped sketch is the old one or the new one" with scenarios {
  with_tool(() => {
    save_monday(8, :by_value)
    check_all_or_nothing("-f 1 --by 2 --resume s tuesday")
  })
}

// A new sketch draws its own secret, so it's given at most one key, which every secret counts.
test "whatever fails, a new sketch is whole or missing" with scenarios {
  with_tool(() => check_all_or_nothing("-f 1 --save s tuesday", reads: ["--resume s"]))
}

// Other runs and other programs

test "two runs at once on one sketch act as if one ran after the other" with scenarios {
  (first, second) = each(
    ("-f 2 --resume s tuesday", "-f 1 --resume s monday"),
    ("-f 2 --resume s tuesday", "--resume s"),
    ("-f 1 --save t empty", "-f 1 --save t tuesday"),
  )

  with_tool(() => {
    save_monday(14, :ungrouped)
    check_concurrent(first, second, reads: ["--resume s", "--resume t"], busy: ["another run"])
  })
}

test "two runs that add groups at once act as if one ran after the other" with scenarios {
  with_tool(() => {
    save_monday(8, :by_value)
    check_concurrent(
      "-f 1 --by 2 --resume s tuesday",
      "-f 2 --by 3 --resume s monday",
      reads: ["--resume s"],
      busy: ["another run"],
    )
  })
}

test "of two runs that overlap, the second to finish saves nothing, and can be repeated"
    with scenarios {
  with_tool(() => {
    expect run_command("-f 2 --save s monday") == counted(2)
    slow = start_command("-f 2 --resume s -")
    slow.type_text("GET di\n")
    expect slow.wait_for_exit(1s) is none
    expect run_command("-f 2 --resume s tuesday") == counted(3)
    saved = read_file_bytes("s")

    slow.close_input()
    expect slow.wait_for_exit(1s) == 2 and slow.stdout() == ""
    expect slow.stderr()
      == "uniques: s: another run saved it first, so nothing was saved. Run this again\n"
    expect read_file_bytes("s") == saved
    expect run_command("-f 2 --resume s -", input: "GET di\n") == counted(4)
  })
}

test "--save doesn't replace a file that appeared while the logs were read" with scenarios {
  contents = each("", "notes")
  with_tool(() => {
    slow = start_command("-f 2 --save s -")
    expect slow.wait_for_exit(1s) is none
    write_file("s", contents)
    slow.close_input()
    expect slow.wait_for_exit(1s) == 2 and slow.stdout() == ""
    expect read_file("s") == contents
  })
}

test "--save doesn't replace a file that another program makes at any moment of the run"
    with scenarios {
  operation = each(1..=40)
  with_tool(() => {
    (outcome, was_made) = sim.pause_at_file_operation(
      operation,
      1m,
      () => run_command("-f 2 --save s monday"),
      _ => {
        is_free = read_file_bytes("s") is none
        if is_free { write_file("s", "notes") }
        is_free
      },
    )

    if operation == 40 { expect was_made is none }  // So no operation was left out.
    if was_made == true {
      expect outcome.exit_code == 2 and outcome.stdout == ""
      expect read_file("s") == "notes"
    } else {
      expect outcome == counted(2) and run_command("--resume s") == counted(2)
    }
  })
}
