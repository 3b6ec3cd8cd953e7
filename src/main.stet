// The uniques command: its options, its warnings and its exit codes.
import cli
import cores
import io
import ./columns { Column }
import ./feeding
import ./inputs { Input, RefusedInput, are_named, inspect_inputs }
import ./logs { Fields }
import ./outcomes { Skipped, Summary }
import ./report
import ./sketch { Secret, Sketch }
import ./sketch_file { SketchFile }
import ./slot { Precision }
import ./tally { Grouping, Prefix, Tally }

// Nothing writes a file but a save. A peek begins an update, and always abandons it.
claim never uses files except [files.read, SketchFile.save, sketch_file.peek]

// Estimates how many distinct keys there are in log files. A FILE of - is standard input.
data Options {
  files: List<cli.FileOrDash>,
  field: Text?,             // the key's column number from 1, or its name in csv and jsonl
  ignore_case: Bool,        // count keys as one if they differ only in the case of A to Z
  by: Text?,                // count each value of this second field too, as a group
  prefix: Prefix?,          // name each group by the first N characters of that value
  format: Format = :words,  // how a record is divided into fields
  precision: Precision?,    // use 2^N registers (default: 14)
  threads: Threads?,        // read at most N files at once (default: one for each core)
  save: cli.File?,          // save the sketch in a new file
  resume: cli.File?,        // add to a saved sketch, or with no FILE, just print its report
}
  where not files.is_empty() or resume is not none, "name at least one FILE",
    files.count(file => file.text() == "-") <= 1, "standard input can only be read once",
    save is none or resume is none, "--resume saves to its own file, so leave out --save",
    prefix is none or by is not none, "--prefix needs --by"

Options is cli.Cli {
  files as "FILE"
  field as "-f --field FIELD"
  by as "--by FIELD"
  prefix as "--prefix N"
  format as "--format"
  precision as "-p --precision N"
  threads as "-j --threads N"
  save as "--save SKETCH"
  resume as "--resume SKETCH"
}

fn read_options() -> Options {
  options = cli.read<Options>("uniques", reject_repeats: true)

  // That lets a flag be repeated. Until --, a word that looks like an option can't be anything
  // else.
  words = Env.args()
  end = words.find_where(word => word == "--") else words.size
  if words[..end].count(word => word == "--ignore-case") > 1 {
    fail cli.invalid("uniques", "--ignore-case was given twice")
  }

  options
}

const default_precision = 14

type Format = words | tsv | csv | jsonl
type Threads = Int where it >= 1

// The run can't go on, and this is why.
data Refusal { message: Text }

fn parse_fields(format: Format, key: Str, by: Text?) -> Fields {
  match format {
    :words => :word(parse_column("--field", key), by.map(field => parse_column("--by", field)))
    :tsv =>
      :between_tabs(parse_column("--field", key), by.map(field => parse_column("--by", field)))
    :csv => :csv_column(key, by)
    :jsonl => :json_member(key, by)
  }
}

fn parse_column(option: Str, field: Str) -> Column {
  if field.to_int() is some(number) and Column.of(number) is some(column) { return column }
  fail Refusal { message: "in this --format, {option} has to be a column number, counting from 1" }
}

fn new_secret() -> Secret {
  claim any Random.bytes(_) returned drawn { result[..] == drawn }

  bytes = Random.bytes(16)
  var secret: Secret = [0; 16]
  for index, byte in bytes { secret[index] = byte }
  secret
}

fn warn(message: Str) { io.print_error("uniques: {message}") }

fn warn_of_skipped(input: Input, skipped: Skipped, kind: Str) {
  if skipped.lines == 0 { return }
  lines = skipped.lines.with_noun("{kind} line", "{kind} lines")
  warn("{input.name}: skipped {lines}, starting at line {skipped.first_line}")
}

fn Options.grouping(self) -> Grouping {
  if @by is none { return :ungrouped }
  if @prefix is some(prefix) { :by_prefix(prefix) } else { :by_value }
}

// Refuses options that don't suit the sketch that's being resumed.
fn check_resumable(saved: Tally, options: Options) {
  precision = saved.total.precision
  if options.precision is some(wanted) and wanted != precision {
    fail Refusal { message: "the sketch's precision is {precision}, and can't be changed" }
  }

  if options.ignore_case and saved.key_case is :exact {
    fail Refusal {
      message: "the sketch was saved without --ignore-case, so leave that out or start a new one",
    }
  }

  if saved.grouping is :ungrouped and options.by is not none {
    fail Refusal { message: "the sketch was saved without groups, so leave out --by" }
  }

  if saved.grouping is not :ungrouped and options.by is none and not options.files.is_empty() {
    fail Refusal { message: "the sketch is grouped, so --by is needed to add logs to it" }
  }

  if options.prefix is some(wanted) {
    :by_prefix(prefix) = saved.grouping
      else fail Refusal { message: "the sketch was saved without a prefix, so leave out --prefix" }

    if wanted != prefix {
      fail Refusal { message: "the sketch's --prefix is {prefix}, and can't be changed" }
    }
  }
}

// Returns the sketch to start from, and the file to save it in afterward.
fn open_sketch(options: Options) -> (Tally, SketchFile?) {
  if options.resume is some(named) {
    (file, saved) = sketch_file.resume(named.text(), named.path())
    check_resumable(saved, options)
    return (saved, file)
  }

  total = Sketch.new(new_secret(), options.precision else default_precision)
  fresh = Tally.new(total, options.grouping(), if options.ignore_case { :ignored } else { :exact })
  named = options.save else return (fresh, none)
  (fresh, sketch_file.prepare_new(named.text(), named.path()))
}

spec fn has_malformed_line(summaries: [Summary]) -> Bool {
  any summary in summaries { summary.malformed.lines > 0 }
}

fn run(options: Options) -> u8 {
  // There's no count unless every log that was named has been fed. It's the fed sketch's count, and
  // one malformed line in any log makes the exit code 1.
  claim feeding.feed_logs.calls.size <= 1
  claim if succeeds and not options.files.is_empty() {
    any feeding.feed_logs(_, inputs, _) returned (fed, summaries) {
      are_named(inputs, options.files)
        and summaries.size == inputs.size
        and io.printed() == report.of(fed).bytes
        and result == if has_malformed_line(summaries) { 1 } else { 0 }
    }
  }

  claim before io.write_stdout(_) { options.files.is_empty() or feeding.feed_logs returned _ }

  // A resumed run starts from the saved sketch.
  claim before feeding.feed_logs(start, _, _) {
    options.resume is none
      or any sketch_file.resume(_, _) returned (_, saved) { identical(start, saved) }
  }

  // Any other starts from an empty sketch, whose secret is new.
  claim before feeding.feed_logs(start, _, _) {
    options.resume is not none
      or (start.total.estimate.count == 0.0
        and start.groups.size == 0
        and (every register in start.total.registers { register == 0 })
        and any new_secret() returned secret { start.total.secret == secret })
  }

  // --ignore-case is never passed over, and only it makes a new sketch ignore case.
  claim before feeding.feed_logs(start, _, _) {
    if options.ignore_case {
      start.key_case is :ignored
    } else {
      start.key_case is :exact or options.resume is not none
    }
  }

  // Only the fed sketch is saved. If that was asked for, it's done before the count is printed,
  // whether or not a line was malformed.
  claim before SketchFile.save(_, saved) {
    any feeding.feed_logs(_, _, _) returned (fed, _) { identical(saved, fed) }
  }

  claim before io.write_stdout(_) {
    options.files.is_empty()
      or (options.save is none and options.resume is none)
      or SketchFile.save returned _
  }

  if options.files.is_empty() and options.resume is some(named) {
    saved = sketch_file.load(named.text(), named.path())
    check_resumable(saved, options)
    io.write_stdout(report.of(saved))
    return 0
  }

  if options.threads is some(threads) { cores.at_most(threads) }
  field_name = options.field else fail Refusal { message: "--field is needed" }
  fields = parse_fields(options.format, field_name, options.by)
  inputs = inspect_inputs(options.files)
  (start, destination) = open_sketch(options)
  (fed, summaries) = feeding.feed_logs(start, inputs, fields)
  if destination is some(file) { file.save(fed) }

  for index, summary in summaries {
    warn_of_skipped(inputs[index], summary.keyless, "keyless")
    warn_of_skipped(inputs[index], summary.malformed, "malformed")
  }

  io.write_stdout(report.of(fed))

  // A malformed line may have had a key that's missing from the count.
  if summaries.any(summary => summary.malformed.lines > 0) { 1 } else { 0 }
}

fn main() -> u8 {
  claim run called or cli.report called
  claim if run failed _ { result == 2 }
  claim every run(_) returned code { result == code }

  // Apart from --help, standard output has just what `run` prints.
  claim never uses Console except [run, cli.read, cli.report]
  claim never uses Stdout except [run, cli.read, cli.report]

  options = read_options() catch e { return cli.report(e) }
  run(options) catch e {
    warn(match e {
      Refusal(refusal) => refusal.message
      tally.TooManyGroups(full) =>
        "there are more than {full.limit} groups, which is the limit at this precision"
      RefusedInput(input) => "{input.name}: {input.reason}"
      sketch_file.Error(file) => "{file.name}: {sketch_file.describe(file.problem)}"
      io.Error(failure) => failure.unquoted()
    })

    2
  }
}
