import system { FakeDisk, FakeStdin }

with Fs, Disk, FileInfo, FileControl = FakeDisk.new()

table Piece | bytes: Str {
  letter    | "k"
  long      | "kkkkkkkkkkkkkkkkkkkkkkkkkkkkkkkkkkkkkkkk"
  nul       | "\0"
  lf        | "\n"
  cr        | "\r"
}

fn without_holes(log: [u8]) -> List<u8> {
  var kept = List<u8>()
  for byte in log {
    is_line_start = kept.is_empty() or kept.last() == '\n'
    if byte != 0 or not is_line_start { kept.push(byte) }
  }

  kept
}

test "the lines are those that std finds once the holes are gone, however they arrive" (
  reads: List<List<Piece>>,
) with Stdin = FakeStdin.new([]) {
  texts = reads.map(pieces => pieces.map(piece => piece.bytes).join(""))
  for index, text in texts.filter(text => text != "") { Stdin.after(1s * (index + 1), text) }
  var found = List<List<u8>>(), expected = List<List<u8>>()
  Lines.new(io.stdin(), :stream).for_each(line => found.push(copy line))

  io.save("log", without_holes(texts.join("")))
  io.reader("log").each_line(line => expected.push(copy line))
  expect found == expected
}
