// Has several threads read logs and feed their keys into one sketch.
import cores
import io
import ./logs { Field, Summary }
import ./sketch { Estimate, Secret, Sketch }

// A log with no path is standard input.
pub data Input { name: Text, path: Path? }

pub data UnusableInput { name: Text, reason: logs.Unusable }

locked port Shared = Locked { feed, estimate, snapshot }

type Locked { sketch: Sketch }

fn Locked.feed(edit self, hash: u64) { @sketch.feed(hash) }

fn Locked.estimate(self) -> Estimate { @sketch.estimate }

fn Locked.snapshot(self) -> Sketch { @sketch }

// Threads that took the lock for each key would spend most of their time waiting for it. A batch is
// a fixed number of keys, whatever their hashes, since an order of feeds that depended on the
// hashes would bias the count.
const batch_size = 2048

fn feed_batch(hashes: [u64]) {
  proved require hashes.size <= batch_size
  claim Shared.feed.calls.map(call => call.args.hash) == hashes

  atomic Shared {
    for hash in hashes { Shared.feed(hash) }
  }
}

// Reading and hashing happen without the lock.
fn feed_log(input: Input, field: Field, secret: Secret) -> Summary {
  var batch = List<u64>()
  summary = logs.each_key(io.reader_or_stdin(input.path), field, key => {
    // However long the log is, a thread holds less than a batch of its keys.
    invariant batch.size < batch_size

    batch.push(sketch.hash_key(secret, key))
    if batch.size == batch_size {
      feed_batch(batch)
      batch.clear()
    }
  }) catch logs.Unusable(reason) {
    fail UnusableInput { name: input.name, reason }
  }

  feed_batch(batch)
  summary
}

// Returns the sketch with the keys of all these logs in it, and a summary of each log. Each thread
// takes the next log when it finishes one.
pub fn feed_logs(take start: Sketch, inputs: [Input], field: Field) -> (Sketch, List<Summary>) {
  // Every thread hashes with the sketch's own secret, and no log's failure is passed over.
  claim before sketch.hash_key(used, _) { used == start.secret }
  claim if succeeds { feed_log never failed and result.1.size == inputs.size }
  claim if succeeds {
    logs.each_key never failed and io.reader_or_stdin never failed
  }

  secret = start.secret
  with Shared = Locked { sketch: start } {
    summaries = cores.map(inputs, input => feed_log(input, field, secret))
    (Shared.snapshot(), summaries)
  }
}
