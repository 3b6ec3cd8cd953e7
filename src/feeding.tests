import concurrency_check { Call, Timing }
import system { FakeDisk, FakeStdin }
import tasks
import ./helpers { empty_tally, numbered_lines, save_log, secret }
import ./model { Model }
import ./sketch { Estimate, Sketch }

with Fs, Disk, FileInfo, FileControl = FakeDisk.new()

// There are few registers and ranks, so that threads often compete for the same one.
data Target { index: Index, rank: Rank, group: Group }
type Group = a | b
type Index = Int where 0 <= it <= 2
type Rank = Int where 1 <= it <= 6

fn Target.hash(self) -> u64 { (u64(@index) << 60) | (u64(1) << (60 - @rank)) }

type Request = feed(Target, Target) | look
type Response = fed | saw(Tally)
type Requests = List<Request> where it.size <= 4

fn respond(request: Request) -> Response {
  match request {
    :feed(first, second) => {
      var batch = Batch {}
      {
        for target in [first, second] { batch.add(target.hash(), target.group.name) }
        feed_batch(batch)
      } catch _ {
        panic("there are few groups")
      }

      :fed
    }
    :look => :saw(Shared.snapshot())
  }
}

// One order of feeds has to explain the total and the groups together.
data Models { is_grouped: Bool, total: Model, groups: Map<Text, Model> = Map() }

fn agree(model: Model, seen: Estimate) -> Bool { model.agrees_with(seen.count, seen.variance) }

fn fits(edit models: Models, call: Call<Request, Response>) -> Bool {
  match call.request {
    :feed(first, second) => {
      for target in [first, second] {
        models.total.feed(target.hash())
        if not models.is_grouped { continue }
        models.groups.get_or_insert(target.group.name, Model.new(4)).feed(target.hash())
      }

      true
    }
    :look => call.result is some(:saw(seen))
      and agree(models.total, seen.total.estimate)
      and models.groups.size == seen.groups.size
      and models.groups.all(
        (name, model) => seen.groups.get(name.bytes) is some(group) and agree(model, group.estimate)
      )
  }
}

test "threaded feeding matches some sequential order of feeds" (
  first: Requests,
  second: Requests,
  third: Requests,
) {
  grouping = each(Grouping.ungrouped, Grouping.by_value)
  with Shared = Locked { tally: empty_tally(4, grouping) } {
    var histories = cores.map([first, second, third], requests => {
      requests.map(request => concurrency_check.call(request, Timing {}, respond))
    })

    histories.push([concurrency_check.call(Request.look, Timing {}, respond)])
    calls = concurrency_check.merge(histories)
    expect calls.all(call => call.result is not none)
    models = Models { is_grouped: grouping is :by_value, total: Model.new(4) }
    expect concurrency_check.find_violation(models, calls, fits) is none
  }
}

fn feed_in_order(to: Int) -> Sketch {
  var fed = Sketch.new(secret, 12)
  for key in 0..to { fed.feed(sketch.hash_key(secret, "{key}")) }
  fed
}

test "one log is fed in order, wherever its last batch ends" {
  keys = each(0, 1, batch_size - 1, batch_size, batch_size + 1, 2 * batch_size + 9)
  (fed, _) = feed_logs(empty_tally(12), [save_log("log", numbered_lines(0, keys))], :word(1, none))
  expect fed.total == feed_in_order(keys)
}

test "full batches are fed before their log ends" with Stdin = FakeStdin.new([]) {
  for key in 0..2 * batch_size + 9 { Stdin.input.extend("{key}\n") }
  Stdin.after(1h, "0\n")
  with Shared = Locked { tally: empty_tally(12) } {
    (_, meanwhile) = tasks.all(
      () => feed_log(Input.inspect("-", none), :word(1, none), secret, :exact, :ungrouped),
      () => {
        _ = tasks.sleep(1m)
        Shared.snapshot()
      },
    )

    expect meanwhile.total == feed_in_order(2 * batch_size)
  }
}

fn check_overlapping_logs(keys_each: Int) {
  half = keys_each / 2
  inputs =
    [0, half, 2 * half].map(from => save_log("{from}", numbered_lines(from, from + keys_each)))
  expected = feed_in_order(2 * half + keys_each)
  simulate(only: [], () => {
    (fed, _) = feed_logs(empty_tally(12), inputs, :word(1, none))
    expect fed.total.registers == expected.registers
    expect feed_logs(fed, inputs, :word(1, none)).0 == fed
  })
}

// Short logs let the simulation try many more orders.
test "threads lose no key, and feeding their keys again changes nothing" {
  check_overlapping_logs(6)
}

test "threads lose no key of logs that take several batches, and repeating them changes nothing" {
  check_overlapping_logs(3000)
}

test "a read that fails never leaves a count of part of the input" {
  inputs = [save_log("first", numbered_lines(0, 40)), save_log("second", numbered_lines(40, 90))]
  simulate(() => {
    (fed, _) = feed_logs(empty_tally(12), inputs, :word(1, none)) catch io.Error(_) { return }
    expect fed.total.registers == feed_in_order(90).registers
  })
}

// A line for each key, in the group that's named by its last digit and this padding.
fn by_last_digit(keys: [Int], padding: Str = "") -> Text {
  keys.map(key => "{key} {key % 10}{padding}\n").join("")
}

test "a group is exactly what its records alone give, and the total is as it is without groups" {
  (records, padding) =
    each((2 * batch_size + 9, ""), (200, "x".repeat(1000)), (9, "x".repeat(70_000)))
  keys = List.filled_by(records, index => index * index % 1009)
  log = save_log("all", by_last_digit(keys, padding))
  (fed, _) = feed_logs(empty_tally(6, :by_value), [log], :word(1, 2))
  expect fed.total == feed_logs(empty_tally(6), [log], :word(1, none)).0.total

  by_digit = keys.group_by(key => key % 10)
  expect fed.groups.size == by_digit.size
  for digit, own in by_digit {
    (alone, _) = feed_logs(empty_tally(6), [save_log("own", by_last_digit(own))], :word(1, none))
    expect fed.groups.get("{digit}{padding}".bytes) == alone.total
  }
}

test "threads that make the same groups at once lose no key, and repeating them changes nothing" {
  inputs = [0, 1, 2].map(from => save_log("{from}", by_last_digit([from, from + 1, from + 10, 21])))
  (expected, _) = feed_logs(
    empty_tally(12, :by_value),
    [save_log("all", by_last_digit([0, 1, 2, 3, 10, 11, 12, 21]))],
    :word(1, 2),
  )

  simulate(only: [], () => {
    (fed, _) = feed_logs(empty_tally(12, :by_value), inputs, :word(1, 2))
    expect fed.total.registers == expected.total.registers and fed.groups.size == 4
    for name, group in expected.groups { expect fed.groups[name].registers == group.registers }
    expect feed_logs(fed, inputs, :word(1, 2)).0 == fed
  })
}
