import concurrency_check { Call, Timing }
import system { FakeDisk, FakeStdin }
import tasks
import ./model { Model }
import ./sketch { Sketch }
import ./slot

with Fs, Disk, FileInfo, FileControl = FakeDisk.new()

const secret: Secret = [7; 16]

fn empty(precision: slot.Precision) -> Tally {
  Tally.new(Sketch.new(secret, precision), :ungrouped)
}

// There are few registers and ranks, so that threads often compete for the same one.
data Target { index: Index, rank: Rank }
type Index = Int where 0 <= it <= 2
type Rank = Int where 1 <= it <= 6

fn Target.hash(self) -> u64 { (u64(@index) << 60) | (u64(1) << (60 - @rank)) }

type Request = feed(Target, Target) | look
type Response = fed | saw(Estimate)
type Requests = List<Request> where it.size <= 4

fn respond(request: Request) -> Response {
  match request {
    :feed(first, second) => {
      feed_batch([first.hash(), second.hash()]) catch _ { panic("there are few groups") }
      :fed
    }
    :look => :saw(Shared.estimate())
  }
}

fn fits(edit model: Model, call: Call<Request, Response>) -> Bool {
  match call.request {
    :feed(first, second) => {
      model.feed(first.hash())
      model.feed(second.hash())
      true
    }
    :look => call.result is some(:saw(seen)) and model.agrees_with(seen.count, seen.variance)
  }
}

test "threaded feeding matches some sequential order of feeds" (
  first: Requests,
  second: Requests,
  third: Requests,
) {
  with Shared = Locked { tally: empty(4) } {
    var histories = cores.map([first, second, third], requests => {
      requests.map(request => concurrency_check.call(request, Timing {}, respond))
    })

    histories.push([concurrency_check.call(Request.look, Timing {}, respond)])
    calls = concurrency_check.merge(histories)
    expect calls.all(call => call.result is not none)
    expect concurrency_check.find_violation(Model.new(4), calls, fits) is none
  }
}

// Saves a log that has these numbers as its keys.
fn save_log(from: Int, to: Int) -> Input {
  name = "{from}-{to}.log"
  var text = ""
  for key in from..to { text.add("{key}\n") }
  io.save("./{name}", text)
  Input { name, path: "./{name}" }
}

fn feed_in_order(to: Int) -> Sketch {
  var fed = Sketch.new(secret, 12)
  for key in 0..to { fed.feed(sketch.hash_key(secret, "{key}")) }
  fed
}

test "one log is fed in order, wherever its last batch ends" {
  keys = each(0, 1, batch_size - 1, batch_size, batch_size + 1, 2 * batch_size + 9)
  (fed, _) = feed_logs(empty(12), [save_log(0, keys)], :word(1, none))
  expect fed.total == feed_in_order(keys)
}

test "full batches are fed before their log ends" with Stdin = FakeStdin.new([]) {
  for key in 0..2 * batch_size + 9 { Stdin.input.extend("{key}\n") }
  Stdin.after(1h, "0\n")
  with Shared = Locked { tally: empty(12) } {
    (_, meanwhile) = tasks.all(
      () => feed_log(Input { name: "-", path: none }, :word(1, none), secret),
      () => {
        _ = tasks.sleep(1m)
        Shared.snapshot()
      },
    )

    expect meanwhile.total == feed_in_order(2 * batch_size)
  }
}

fn check_overlapping_logs(keys_each: Int) {
  half = keys_each / 2
  inputs = [0, half, 2 * half].map(from => save_log(from, from + keys_each))
  expected = feed_in_order(2 * half + keys_each)
  simulate(only: [], () => {
    (fed, _) = feed_logs(empty(12), inputs, :word(1, none))
    expect fed.total.registers == expected.registers
    expect feed_logs(fed, inputs, :word(1, none)).0 == fed
  })
}

// Short logs let the simulation try many more orders.
test "threads lose no key, and feeding their keys again changes nothing" {
  check_overlapping_logs(6)
}

test "that holds for logs of more than one batch" { check_overlapping_logs(3000) }

test "a read that fails never leaves a count of part of the input" {
  inputs = [save_log(0, 40), save_log(40, 90)]
  simulate(() => {
    (fed, _) = feed_logs(empty(12), inputs, :word(1, none)) catch io.Error(_) { return }
    expect fed.total.registers == feed_in_order(90).registers
  })
}
