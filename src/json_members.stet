// Finds the key and the group in a line of JSON, by their paths.
import json
import ./outcomes { Outcome, pass_on }

// Some loggers repeat a name in a record. Its last value is the one that's used.
const json_options = json.Options { allow_duplicates: true, keep_deeper_raw: true }

pub fn pass_on_members<E>(
  line: [u8],
  key: Str,
  by: Str?,
  found: fn([u8], [u8]) fails E,
) -> Outcome {
  record = json.parse_with(line, json_options) catch json.Error(_) { return :malformed }
  root = record.root()
  if root.value() is not :object(_) { return :malformed }
  pass_on(value_of(root, key), by.map(name => value_of(root, name)), found)
}

fn value_of(record: json.Node, name: Str) -> [u8] {
  member = find_member(record, name) else return ""
  match member.value() {
    :text(value) | :number(value) => value
    :bool(value) => if value { "true" } else { "false" }
    :missing | :null | :list(_) | :object(_) | :raw => ""
  }
}

// "user.id" is the member of that name, or if there's none, the "id" inside "user". Only if neither
// is there may some dots divide names while others are part of one.
fn find_member(record: json.Node, path: Str) -> json.Node? {
  record.get(path) else find_by_every_dot(record, path) else find_by_longest_names(record, path)
}

fn find_by_every_dot(record: json.Node, path: Str) -> json.Node? {
  var node = record
  for name in path.split('.') { node = try node.get(name) }
  node
}

// Divides the path at one dot or more. Only one reading leads to each object, so however many
// readings there are, none is searched twice.
fn find_by_longest_names(outer: json.Node, path: Str) -> json.Node? {
  var name = path
  while name.find_last('.') is some(dot) {
    name = path[..dot]
    inner = outer.get(name) else continue
    rest = path[dot + 1..]
    if (inner.get(rest) else find_by_longest_names(inner, rest)) is some(member) { return member }
  }

  none
}
