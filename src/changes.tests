// Logs that grow, or are rewritten, renamed or replaced, during a run.
import file_details
import sim
import system { FakeDisk, FileTime }
import server/scenarios {
  CommandResult, main_host, read_file_bytes, run_command, start_command, write_file,
}
import ./helpers { empty_tally, nuls }
import ./inputs { Input }
import ./logs
import ./main { refused, with_tool }
import ./saving

// Changes while a log is being read

const ann_log = "ann\n".repeat(5000)

// Reads the file "log", and calls `disturb` at its first key. Returns how many keys there were.
fn count_keys(disturb: fn() fails io.Error) -> Int {
  var keys = 0
  _ = logs.read(Input.inspect("log", "log"), :word(1, none), (_, _) => {
    if keys == 0 { disturb() }
    keys += 1
  })

  keys
}

test "a log that's renamed or removed once its reading has begun is read to its end"
    with Fs, Disk, FileInfo, FileControl = FakeDisk.new() {
  io.save("log", ann_log)
  is_removed = each(false, true)
  is_replaced = each(false, true)
  keys = count_keys(() => {
    if is_removed { io.remove("log") } else { io.rename("log", "log.1") }
    if is_replaced { io.save("log", "bob\n") }
  })

  expect keys == 5000
}

test "a change to any byte of either end is noticed, though the log grows too"
    with Fs, Disk, FileInfo, FileControl = FakeDisk.new() {
  io.save("log", ann_log)
  at = each(0, 4095, ann_log.size - 4096, ann_log.size - 1)
  expect count_keys(() => {
    file = io.open_to_write("log")
    file.write_at(at, "x")
    file.add("bob\n")
  }) fails Changed {}
}

// The logger doesn't append, so it writes on at its old offset.
fn empty_in_place(offset: Size) {
  file = io.open_to_write("log")
  file.resize(0)
  file.write_at(offset, "bob\n")
}

test "a log that already has a hole is refused if it's emptied again"
    with Fs, Disk, FileInfo, FileControl = FakeDisk.new() {
  holed = nuls(10_000) + ann_log
  io.save("log", holed)
  expect count_keys(() => empty_in_place(holed.size)) fails Changed {}
}

test "a hole that opens in the middle of a line isn't gathered into memory"
    with Fs, Disk, FileInfo, FileControl = FakeDisk.new() {
  long_log = "ann-12\n".repeat(500_000)
  io.save("log", long_log)
  var longest = 0
  expect logs.read(Input.inspect("log", "log"), :word(1, none), (key, _) => {
    if longest == 0 { empty_in_place(long_log.size) }
    longest = max(longest, key.size)
  }) fails Changed {}

  expect longest == "ann-12".size
}

fn set_time(seconds: Int) {
  file_details.set_times("log", FileTime.from_seconds(seconds), FileTime.from_seconds(seconds))
}

test "a rewrite is noticed even if it keeps the log's size and time"
    with Fs, Disk, FileInfo, FileControl = FakeDisk.new() {
  io.save("log", ann_log)
  set_time(9)
  expect count_keys(() => {
    io.open_to_write("log").write_at(0, ann_log.replace("ann", "bob"))
    set_time(9)
  }) fails Changed {}
}

test "an append that has set the log's time, but not yet its size, isn't taken for a rewrite"
    with Fs, Disk, FileInfo, FileControl = FakeDisk.new() {
  sim.set_max_delay(0ms)  // Otherwise the size could be set before the time.
  io.save("log", ann_log)
  delay = each(1ms, 500ms, 2900ms)
  began = Clock.monotonic()
  (keys, _) = tasks.all(
    () => count_keys(() => set_time(9)),
    () => {
      _ = tasks.sleep(delay)
      io.open_to_write("log").add("bob\n")
    },
  )

  expect keys == 5000 and Clock.monotonic() - began < delay + 10ms
}

// Changes at any moment of a run

// These keys are long, so that a few of them take several reads.
fn long_keys(name: Str, count: Int) -> Text {
  List.filled_by(count, index => "{name}{index.zero_pad(1000)}\n").join("")
}

// What another program may do to a log, in place.
type Rewrite = emptied | holed | cut | refilled | replaced | same_start | same_end | same_ends

fn Rewrite.of(self, log: Str) -> Text {
  half = log.size / 2
  match self {
    :emptied => ""
    :holed => "{nuls(log.size)}late\n"
    :cut => copy log[..half]
    :refilled => long_keys("new", 30)
    :replaced => log.replace("old", "new")
    :same_start => log[..half] + long_keys("new", 20)
    :same_end => "{log[..half].replace("old", "new")}{log[half..]}late\n"
    :same_ends =>
      log[..8000] + log[8000..log.size - 8000].replace("old", "new") + log.last_bytes(8000)
  }
}

// What a run printed, and the sketch that it left.
data Ending { outcome: CommandResult, sketch: List<u8>? }

const untouched_sketch = saving.encode(empty_tally(10))

fn ending_of(logs: Str) -> Ending {
  write_file("s", untouched_sketch)
  Ending { outcome: run_command("-j 1 -f 1 --resume s {logs}"), sketch: read_file_bytes("s") }
}

fn refused_as_changed(name: Str) -> Ending {
  Ending {
    outcome: refused("{name}: it changed during the run, so run this again"),
    sketch: untouched_sketch,
  }
}

// Makes the logs and runs on them, again and again, and disturbs each run one file operation later.
fn disturbed_endings(logs: Str, make: fn(), disturb: concurrent fn()) -> List<Ending> {
  var endings = List<Ending>()
  loop {
    make()
    (ending, disturbed) =
      sim.pause_at_file_operation(endings.size + 1, 1m, () => ending_of(logs), _ => disturb())
    if disturbed is none { return endings }
    endings.push(ending)
  }
}

// A rewrite may come before the run's first look, or after its last read.
test "whenever a log is rewritten, the run counts all of one version of it, or fails as changed"
    with scenarios {
  log = long_keys("old", 24)
  rewritten = each(Rewrite.all).of(log)
  with_tool(() => {
    allowed = [log, rewritten].map(version => {
      write_file("log", version)
      ending_of("log")
    })

    for ending in disturbed_endings(
      "log",
      () => write_file("log", log),
      () => write_file("log", rewritten),
    ) {
      expect allowed.has(ending) or ending == refused_as_changed("log")
    }
  })
}

test "whenever a log grows, the run counts it, with or without what was added" with scenarios {
  log = long_keys("old", each(0, 1, 6, 24))
  grown = log + long_keys("new", each(1, 6))
  with_tool(() => {
    allowed = [log, grown].map(version => {
      write_file("log", version)
      ending_of("log")
    })

    for ending in disturbed_endings(
      "log",
      () => write_file("log", log),
      () => write_file("log", grown),
    ) {
      expect ending.outcome.exit_code == 0 and allowed.has(ending)
    }
  })
}

fn rename(from: Path, to: Path) {
  main_host().run_function(() => io.rename(from, to) catch _ { panic("it can be renamed") })
}

fn make_two_logs() {
  write_file("log.1", "ann\n")
  write_file("log", "bob\n")
}

fn move_logs_up() {
  rename("log.1", "log.2")
  rename("log", "log.1")
  write_file("log", "cy\n")
}

test "whenever logs are moved up by one, the run counts the old set or the new one, or fails"
    with scenarios {
  logs = each("log.1 log", "log log.1")
  with_tool(() => {
    make_two_logs()
    before = ending_of(logs)
    move_logs_up()
    allowed = [before, ending_of(logs), refused_as_changed("log"), refused_as_changed("log.1")]
    for ending in disturbed_endings(logs, make_two_logs, move_logs_up) {
      expect allowed.has(ending)
    }
  })
}

// Changes while a log waits its turn

// Calls `disturb` while the file "log" waits for standard input to end.
fn ending_after_wait(disturb: fn()) -> Ending {
  write_file("s", untouched_sketch)
  run = start_command("-j 1 -f 1 --resume s - log")
  expect run.wait_for_exit(1s) is none
  disturb()
  run.close_input()
  exit_code = run.wait_for_exit(1m) else panic("it ends")
  Ending {
    outcome: CommandResult { exit_code, stdout: run.stdout(), stderr: run.stderr() },
    sketch: read_file_bytes("s"),
  }
}

test "a log that's rewritten in any way while it waits fails the run" with scenarios {
  log = long_keys("old", 24)
  rewritten = each(Rewrite.all).of(log)
  with_tool(() => {
    write_file("log", log)
    expect ending_after_wait(() => write_file("log", rewritten)) == refused_as_changed("log")
  })
}

test "a run fails if a waiting log's name comes to lead to another file, or to none"
    with scenarios {
  versions: List<Text?> = [none, "", "ann\n", "ann\nbob\n"]
  (first, later) = (each(versions), each(versions))
  if first is none and later is none { return }
  with_tool(() => {
    if first is some(text) { write_file("log", text) }
    ending = ending_after_wait(() => {
      if first is not none { rename("log", "log.1") }
      if later is some(text) { write_file("log", text) }
    })

    expect ending == refused_as_changed("log")
  })
}

test "a log that grows while it waits is counted in full, even if it's moved away and back"
    with scenarios {
  log = long_keys("old", each(0, 1, 6, 24))
  grown = log + long_keys("new", each(1, 6))
  with_tool(() => {
    write_file("log", log)
    ending = ending_after_wait(() => {
      rename("log", "away")
      write_file("away", grown)
      rename("away", "log")
    })

    expect ending.outcome.exit_code == 0 and ending == ending_of("log")
  })
}

test "a log that can't be opened at its turn has changed only if it's another file"
    with Fs, Disk, FileInfo, FileControl = FakeDisk.new() {
  io.save("log", ann_log)
  input = Input.inspect("log", "log")
  file_details.chmod("log", 0)
  expect logs.read(input, :word(1, none), (_, _) => {}) fails io.Error { reason: :denied, .. }

  io.rename("log", "log.1")
  io.save("log", ann_log)
  file_details.chmod("log", 0)
  expect logs.read(input, :word(1, none), (_, _) => {}) fails Changed {}
}
