// Has several threads read logs and feed their records into one tally.
import cores
import io
import ./key_case { KeyCase }
import ./changes { Changed }
import ./inputs { Input }
import ./logs { Fields }
import ./outcomes { Summary }
import ./sketch { Secret }
import ./tally { Grouping, Tally, TooManyGroups }
import ./unusable { Unusable }

locked port Shared = Locked { feed, snapshot }

type Locked { tally: Tally }
  // The shared tally is never swapped for one that has seen less.
  claim every method { @tally.has_seen_all_of(old @tally) }

// The lock is held throughout, so each increment and its rise are one step, and the total and the
// groups get the records in the same order.
fn Locked.feed(edit self, records: [Record], names: [u8]) fails TooManyGroups {
  // Each record is fed once, in order, and to its own group.
  claim before Tally.feed(_, hash, name) {
    records.get(Tally.feed.calls.size) is some(record)
      and hash == record.hash
      and name == record.name_in(names)
  }

  claim if succeeds {
    Tally.feed.calls.size == records.size and Tally.feed never failed
  }

  claim if succeeds {
    every record in records { @tally.covers(record.hash, record.name_in(names)) }
  }

  for index, record in records {
    invariant @tally.has_seen_all_of(old @tally)
    invariant every done in records[..index] { @tally.covers(done.hash, done.name_in(names)) }

    @tally.feed(record.hash, record.name_in(names))
  }
}

fn Locked.snapshot(self) -> Tally { @tally }

// Threads that took the lock for each key would spend most of their time waiting for it. Where a
// batch ends never depends on its hashes, since an order of feeds that did would bias the count.
const batch_size = 2048

// A batch ends early once its groups' names take this much, or it would hold 2,048 long ones.
const batch_name_bytes = 65_536

// The records' names are kept end to end, which saves an allocation for each.
type Batch { records: List<Record> = [], names: List<u8> = [] }
  // However long a log is, its thread holds this much. README.md promises these limits.
  claim @records.size <= 2048
  claim if @records.last() is some(latest) {
    latest.name_start < 65_536 and latest.name_end == @names.size
  } else {
    @names.is_empty()
  }

data Record { hash: u64, name_start: Size, name_end: Size }

fn Record.name_in(self, names: [u8]) -> [u8] { names[@name_start..@name_end] }

// Feeds the batch first if it's full.
fn Batch.add(edit self, hash: u64, name: [u8]) {
  claim if succeeds {
    @records.last() is some(added) and added.hash == hash and added.name_in(@names) == name
  }

  claim if succeeds { Shared.feed never failed }

  if @records.size >= batch_size or @names.size >= batch_name_bytes {
    feed_batch(self)
    @records.clear()
    @names.clear()
  }

  name_start = @names.size
  if not name.is_empty() { @names.extend(name) }  // The test saves time without --by.
  @records.push(Record { hash, name_start, name_end: @names.size })
}

fn feed_batch(batch: Batch) {
  claim Shared.feed.calls.size == 1
  claim if succeeds { Shared.feed never failed }
  claim before Shared.feed(records, names) { records == batch.records and names == batch.names }

  Shared.feed(batch.records, batch.names)
}

// Reading and hashing happen without the lock.
fn feed_log(
  input: Input,
  fields: Fields,
  secret: Secret,
  key_case: KeyCase,
  grouping: Grouping,
) -> Summary {
  claim before sketch.hash_key(used, _) { used == secret }
  claim before KeyCase.hash(used, _, _) { used == key_case }
  claim before Grouping.name_for(used, _) { used == grouping }
  claim if succeeds { feed_batch never failed }

  // It reads this log, and reports the lines that were skipped there.
  claim if succeeds {
    any logs.read(log, used, _) returned found {
      identical(log, input) and used == fields and result == found
    }
  }

  var batch = Batch {}
  summary = logs.read(input, fields, (key, value) => {
    batch.add(key_case.hash(secret, key), grouping.name_for(value))
  }) catch e {
    match e {
      Unusable(reason) => fail input.refusal("{reason}")
      Changed(reason) => fail input.refusal("{reason}")
      else => fail e
    }
  }

  feed_batch(batch)
  summary
}

// Returns the tally with the keys of all these logs in it, and a summary of each log. Each thread
// takes the next log when it finishes one.
pub fn feed_logs(take start: Tally, inputs: [Input], fields: Fields) -> (Tally, List<Summary>) {
  // Every thread uses the tally's own secret, case and prefix, and no log's failure is passed over.
  claim before sketch.hash_key(used, _) { used == start.total.secret }
  claim before KeyCase.hash(used, _, _) { used == start.key_case }
  claim before Grouping.name_for(used, _) { used == start.grouping }
  claim if succeeds { feed_log never failed and result.1.size == inputs.size }
  claim if succeeds {
    logs.read never failed and logs.find_keys never failed and io.open never failed
  }

  // Each log is read, and has its own summary. The tally is taken only after that.
  claim if succeeds {
    every index, input in inputs {
      any feed_log(fed, used, _, _, _) returned summary {
        identical(fed, input) and used == fields and result.1[index] == summary
      }
    }
  }

  claim before Locked.snapshot(_) {
    every input in inputs {
      any feed_log(fed, _, _, _, _) returned _ { identical(fed, input) }
    }
  }

  claim if succeeds {
    any Locked.snapshot(_) returned taken { identical(result.0, taken) }
  }

  secret = start.total.secret
  key_case = start.key_case
  grouping = start.grouping
  with Shared = Locked { tally: start } {
    summaries = cores.map(inputs, input => feed_log(input, fields, secret, key_case, grouping))
    (Shared.snapshot(), summaries)
  }
}
