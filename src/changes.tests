import file_details
import sim
import system { FakeDisk, FileTime }
import ./inputs { Input }
import ./logs

with Fs, Disk, FileInfo, FileControl = FakeDisk.new()

const log = "ann\n".repeat(5000)

// Reads the file "log", and calls `disturb` at its first key. Returns how many keys there were.
fn count_keys(disturb: fn() fails io.Error) -> Int {
  var keys = 0
  _ = logs.read(Input.inspect("log", "log"), :word(1, none), (_, _) => {
    if keys == 0 { disturb() }
    keys += 1
  })

  keys
}

test "a log that's renamed or removed once its reading has begun is read to its end" {
  io.save("log", log)
  is_removed = each(false, true)
  is_replaced = each(false, true)
  keys = count_keys(() => {
    if is_removed { io.remove("log") } else { io.rename("log", "log.1") }
    if is_replaced { io.save("log", "bob\n") }
  })

  expect keys == 5000
}

test "a change to any byte of either end is noticed, though the log grows too" {
  io.save("log", log)
  at = each(0, 4095, log.size - 4096, log.size - 1)
  expect count_keys(() => {
    file = io.open_to_write("log")
    file.write_at(at, "x")
    file.add("bob\n")
  }) fails Changed {}
}

// The logger doesn't append, so it writes on at its old offset.
fn empty_in_place(offset: Size) {
  file = io.open_to_write("log")
  file.resize(0)
  file.write_at(offset, "bob\n")
}

test "a log that already has a hole is refused if it's emptied again" {
  holed = "\0".repeat(10_000) + log
  io.save("log", holed)
  expect count_keys(() => empty_in_place(holed.size)) fails Changed {}
}

fn set_time(seconds: Int) {
  file_details.set_times("log", FileTime.from_seconds(seconds), FileTime.from_seconds(seconds))
}

test "a rewrite is noticed even if it keeps the log's size and time" {
  io.save("log", log)
  set_time(9)
  expect count_keys(() => {
    io.open_to_write("log").write_at(0, log.replace("ann", "bob"))
    set_time(9)
  }) fails Changed {}
}

test "an append that has set the log's time, but not yet its size, isn't taken for a rewrite" {
  sim.set_max_delay(0ms)  // Otherwise the size could be set before the time.
  io.save("log", log)
  delay = each(1ms, 500ms, 2900ms)
  began = Clock.monotonic()
  (keys, _) = tasks.all(
    () => count_keys(() => set_time(9)),
    () => {
      _ = tasks.sleep(delay)
      io.open_to_write("log").add("bob\n")
    },
  )

  expect keys == 5000 and Clock.monotonic() - began < delay + 10ms
}

test "a hole that opens in the middle of a line isn't gathered into memory" {
  long_log = "ann-12\n".repeat(500_000)
  io.save("log", long_log)
  var longest = 0
  expect logs.read(Input.inspect("log", "log"), :word(1, none), (key, _) => {
    if longest == 0 { empty_in_place(long_log.size) }
    longest = max(longest, key.size)
  }) fails Changed {}

  expect longest == "ann-12".size
}

test "a log that can't be opened at its turn has changed only if it's another file" {
  io.save("log", log)
  input = Input.inspect("log", "log")
  file_details.chmod("log", 0)
  expect logs.read(input, :word(1, none), (_, _) => {}) fails io.Error { reason: :denied, .. }

  io.rename("log", "log.1")
  io.save("log", log)
  file_details.chmod("log", 0)
  expect logs.read(input, :word(1, none), (_, _) => {}) fails Changed {}
}
