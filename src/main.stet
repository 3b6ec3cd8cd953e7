// The uniques command: its options, its report and its exit codes.
import cli
import cores
import io
import ./feeding { Input }
import ./logs { Field, Skipped }
import ./sketch { Estimate, Secret, Sketch }
import ./slot { Precision }

// Estimates how many distinct keys there are in log files. A FILE of - is standard input.
data Options {
  files: List<cli.FileOrDash>,
  field: Text,                // the key's column number from 1, or its name in csv and jsonl
  format: Format = :words,    // how a record is divided into fields
  precision: Precision = 14,  // use 2^N registers
  threads: Threads?,          // read at most N files at once (default: one for each core)
}
  where not files.is_empty(), "name at least one FILE",
    files.count(file => file.text() == "-") <= 1, "standard input can only be read once"

Options is cli.Cli {
  files as "FILE"
  field as "-f --field FIELD"
  format as "--format"
  precision as "-p --precision N"
  threads as "-j --threads N"
}

type Format = words | tsv | csv | jsonl
type Threads = Int where it >= 1

// The run can't go on, and this is why.
data Refusal { message: Text }

fn parse_field(format: Format, field: Str) -> Field {
  match format {
    :words => :word(parse_column(field))
    :tsv => :between_tabs(parse_column(field))
    :csv => :csv_column(field)
    :jsonl => :json_member(field)
  }
}

fn parse_column(field: Str) -> logs.Column {
  if field.to_int() is some(number) and logs.Column.of(number) is some(column) { return column }
  fail Refusal { message: "in this --format, --field has to be a column number, counting from 1" }
}

fn new_secret() -> Secret {
  bytes = Random.bytes(16)
  var secret: Secret = [0; 16]
  for index, byte in bytes { secret[index] = byte }
  secret
}

fn warn(message: Str) { io.print_error("uniques: {message}") }

fn warn_of_skipped(input: Input, skipped: Skipped, kind: Str) {
  if skipped.lines == 0 { return }
  lines = skipped.lines.with_noun("{kind} line", "{kind} lines")
  warn("{input.name}: skipped {lines}, starting at line {skipped.first_line}")
}

fn report(estimate: Estimate) -> Text {
  "count: {estimate.count.to_fixed(0)}\nstandard error: {estimate.standard_error().to_fixed(1)}\n"
}

fn run(options: Options) -> u8 {
  if options.threads is some(threads) { cores.at_most(threads) }
  field = parse_field(options.format, options.field)
  inputs = options.files.map(file => Input { name: file.text(), path: file.path() })
  (fed, summaries) = feeding.feed_logs(Sketch.new(new_secret(), options.precision), inputs, field)
  for index, summary in summaries {
    warn_of_skipped(inputs[index], summary.keyless, "keyless")
    warn_of_skipped(inputs[index], summary.malformed, "malformed")
  }

  io.write_stdout(report(fed.estimate))

  // A malformed line may have had a key that's missing from the count.
  if summaries.any(summary => summary.malformed.lines > 0) { 1 } else { 0 }
}

fn main() -> u8 {
  options = cli.read<Options>("uniques") catch e { return cli.report(e) }
  run(options) catch e {
    warn(match e {
      Refusal(refusal) => refusal.message
      feeding.UnusableInput(input) => "{input.name}: {input.reason}"
      io.Error(failure) => failure.unquoted()
    })

    2
  }
}
