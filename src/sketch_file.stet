// Loads and saves the sketch's file. It holds the secret, so only its owner may read it.
import io
import ./saving
import ./tally { Tally }

pub type Problem = exists | missing | not_a_sketch | changed

pub data Error { name: Text, problem: Problem }

pub table describe(problem: Problem) -> Str {
  :exists       => "it already exists. To add to a sketch, use --resume"
  :missing      => "there's no such sketch. To start one, use --save"
  :not_a_sketch => "it isn't a sketch, or it's damaged"
  :changed      => "another run saved it first, so nothing was saved. Run this again"
}

// A file that this run will write.
pub type SketchFile { name: Text, path: Path, origin: Origin }

// A resumed sketch keeps what its file had when the run began.
type Origin = new | resumed(List<u8>)

data Peeked { contents: List<u8>? }

// Returns what the file has, if there is one, by beginning an update and abandoning it. Unlike a
// plain read, that fails if the folder is missing or can't be written, which is better found before
// the logs are read than after.
fn peek(path: Path) -> List<u8>? {
  claim io.update_private never returned _
  claim never uses files except [io.update_private]

  io.update_private(path, contents => fail Peeked { contents }) catch e {
    match e {
      Peeked(peeked) => return peeked.contents
      io.Error(failure) => fail failure
    }
  }

  panic("the update always fails")
}

pub fn prepare_new(name: Str, path: Path) -> SketchFile {
  if io.exists(path) { fail Error { name, problem: :exists } }
  _ = peek(path)  // This is only to find out whether the folder can be written.
  SketchFile { name, path, origin: :new }
}

pub fn resume(name: Str, path: Path) -> (SketchFile, Tally) {
  // A peek reads a regular file in whole, so its signature has to be checked before that.
  if io.stat(path) is some(stat) and stat.kind is :file {
    var input = io.reader(path)
    check_signature(name, edit input)
  }

  contents = peek(path) else fail Error { name, problem: :missing }
  loaded = decode(name, contents)
  (SketchFile { name, path, origin: :resumed(contents) }, loaded)
}

pub fn load(name: Str, path: Path) -> Tally {
  var input = io.reader(path)
  check_signature(name, edit input)
  decode(name, input.read_all())
}

// Groups' names may be any size, so a sketch may too. It's this check, and not a limit, that stops
// a log that's named by mistake from being read in whole.
fn check_signature(name: Str, edit input: io.Reader) {
  _ = input.fill(saving.max_signature_size)
  if not saving.has_signature(input.buffered()) { fail Error { name, problem: :not_a_sketch } }
}

fn decode(name: Str, contents: [u8]) -> Tally {
  saving.decode(contents) else fail Error { name, problem: :not_a_sketch }
}

// Two running counts can't be merged, so of two runs that began from one file, only the first to
// finish may save.
pub fn SketchFile.save(self, fed: Tally) {
  claim never uses files except [io.save_new_private, io.update_private]
  claim if succeeds {
    (any io.save_new_private(path, _, _) returned _ { path == @path })
      or (any io.update_private(path, _, _, _) returned _ { path == @path })
  }

  match @origin {
    // An update would replace a file that another program made after its last look.
    :new => io.save_new_private(@path, saving.encode(fed)) catch io.Error { reason: :exists, .. } {
      fail Error { name: @name, problem: :changed }
    }
    :resumed(original) => io.update_private(@path, contents => {
      if contents != original[..] { fail Error { name: @name, problem: :changed } }
      saving.encode(fed)
    })
  }
}
