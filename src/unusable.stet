// The reasons to refuse an input for what it holds, and their messages.

pub type Unusable =
  | compressed
  | wide_text
  | binary
  | cr_endings
  | sketch
  | bad_header
  | no_such_column
  | no_group_column

pub Unusable is Shown {
  fn text(self) -> LogLine {
    match self {
      :compressed => "it's compressed, so unpack it first"
      :wide_text => "it looks like UTF-16 or UTF-32, so convert it to UTF-8 first"
      :binary => "it looks binary, since it has a NUL near its start, so unpack or clean it first"
      :cr_endings => "its lines end with CR alone, so change that to LF first"
      :sketch => "it's a saved sketch, and not a log"
      :bad_header => "its header isn't valid CSV, or repeats a name"
      :no_such_column => "its header doesn't have that field"
      :no_group_column => "its header doesn't have that field for --by"
    }
  }
}
