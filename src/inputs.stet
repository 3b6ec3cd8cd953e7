// The logs that the command line names: what each is when the run begins, and how it's opened at
// its turn.
import cli
import io
import ./changes { Changed, Mark, Watch }

// A log with no path is standard input.
pub type Input { pub readonly name: Text, pub readonly path: Path?, pub readonly at_start: Found }

// What an input's name led to. Only a regular file can be checked for changes. `other` is anything
// else, such as a terminal, or a file that's missing or may not be opened.
pub type Found = file(Mark) | pipe(io.Stat) | other

pub data RefusedInput { name: Text, reason: Text }

pub fn Input.refusal(self, reason: Str) -> RefusedInput { RefusedInput { name: @name, reason } }

// Standard input has a name too, which leads to the file or the pipe that it comes from.
fn path_or_stdin(path: Path?) -> Path { path else "/dev/stdin" }

pub spec fn are_named(inputs: [Input], files: [cli.FileOrDash]) -> Bool {
  inputs.size == files.size
    and every index, file in files { identical(inputs[index].path, file.path()) }
}

// Looks at every input at the start of the run, and fails if they can't all be read.
pub fn inspect_inputs(files: [cli.FileOrDash]) -> List<Input> {
  claim if succeeds { are_named(result, files) }

  var inputs = List<Input>()
  for file in files { inputs.push(Input.inspect(file.text(), file.path())) }

  check_pipes(inputs)
  inputs
}

pub fn Input.inspect(name: Str, path: Path?) -> Input {
  Input { name, path, at_start: look_at(path_or_stdin(path)) }
}

// A file isn't kept open, since there may be too many. Nor is a pipe opened, since that would wake
// its writer.
fn look_at(path: Path) -> Found {
  stat = io.stat(path) else return :other
  if stat.kind is :pipe | :socket { return :pipe(stat) }
  if stat.kind is not :file { return :other }

  // A named log will fail at its turn. Standard input can be read without the right to open it.
  file = io.open(path) catch io.Error { reason: :missing | :denied, .. } { return :other }
  if Mark.of(file) is some(mark) { :file(mark) } else { :other }
}

// Threads that shared a pipe would each get parts of its lines, and count them as keys. One pipe
// can have several names, such as - and /dev/stdin. The dash is taken first, so that it's the other
// name that's refused.
fn check_pipes(inputs: [Input]) {
  var pipes = List<io.Stat>()
  for input in inputs {
    if input.path is none and input.at_start is :pipe(stat) { pipes.push(stat) }
  }

  for input in inputs {
    if input.path is not none and input.at_start is :pipe(stat) {
      if pipes.any(pipe => pipe.is_same_file(stat)) {
        fail input.refusal("it's a pipe, and can only be read once")
      }

      pipes.push(stat)
    }
  }
}

// Fails if the name leads to another file than at the start of the run, or that file has changed.
pub fn Input.open(self) -> (io.Reader, Watch) {
  claim if succeeds {
    if @path is some(wanted) {
      result.0.name == wanted.display() and any io.open(opened) returned _ { opened == wanted }
    } else {
      io.stdin called
    }
  }

  // A log that was a regular file is checked against its first mark, and watched from then on.
  claim if succeeds and @at_start is :file(first) {
    (any Mark.check(checked, _) returned _ { checked == first })
      and result.1 is :regular(_, mark)
      and mark.stat.is_same_file(first.stat)
  }

  :file(first) = @at_start else return (open_stream(@path), :stream)
  file = reopen(path_or_stdin(@path), first)
  mark = first.renewed(file)

  // Standard input is read on from where it stands, which may not be the start of its file.
  (if @path is none { io.stdin() } else { file.reader() }, :regular(file, mark))
}

// Opens what wasn't a regular file at the start of the run. If it's one now, it has changed.
fn open_stream(path: Path?) -> io.Reader {
  file = io.open(path else return io.stdin())
  if Mark.of(file) is not none { fail Changed {} }
  file.into_reader()
}

// Opens what was a regular file. If that fails because it has gone or been replaced, it has
// changed.
fn reopen(path: Path, first: Mark) -> io.File {
  io.open(path) catch e {
    if not first.is_of(io.stat(path)) { fail Changed {} }
    fail e
  }
}
