// reblock --from SETTINGS --to SETTINGS --header N [CHECKS] INPUT OUTPUT
import cli
import io
import system
import unix { Stderr }
import ./checks { Checks, Field, Serials }
import ./convention { Convention }
import ./descriptor { Length }
import ./reblock
import ./receiver { Receiver }
import ./serials
import ./summary { Summary }

// Repacks spanned records from one system's blocks into another's, and reports what's broken.
//
// SETTINGS are joined by commas, as in block=2048,length=decimal. The first choice is the default.
//   block=SIZE                the size of a block, in bytes
//   length=be16|le16|decimal  how a length is written
//   counts=all|data           whether a piece's length counts its descriptor too
//   align=1|SIZE              descriptors stand at multiples of this
//   split=any|long|never      which records the receiver takes in pieces
//   sized=no|yes              whether a block begins with its length, and isn't filled up
//   numbered=no|yes           whether blocks have numbers, which show if one is lost
data Options {
  from: Text,              // the input's convention
  to: Text,                // the output's convention
  header: Length,          // how many bytes identify a record, and have to stay in one piece
  length_field: Text?,     // reject a record that isn't as long as these digits of its header state
  serial_field: Text?,     // where its header states its serial
  expected: Text?,         // the serials that should arrive, in order, such as 0004-0007,0009
  input: cli.FileOrDash,   // a file, or - for standard input
  output: cli.FileOrDash,  // a file, or - for standard output
}

Options is cli.Cli {
  from as "--from SETTINGS",
  to as "--to SETTINGS",
  header as "--header N",
  length_field as "--length-field AT:WIDTH",
  serial_field as "--serial-field AT:WIDTH",
  expected as "--expect RUNS",
  input as "INPUT",
  output as "OUTPUT"
}

// The report is the only list of what was dropped, so a run that loses any of it has failed.
type Report { is_whole: Bool = true }

fn Report.print(edit self, text: Str) {
  if Stderr.write("{text}\n") is :failed(_) { @is_whole = false }
}

fn main() -> u8 {
  options = cli.read<Options>("reblock") catch e { return cli.report(e) }
  var report = Report {}
  totals = run(options, edit report) catch failure {
    return match failure {
      cli.Error(e) => cli.report(e)
      io.Error(e) => io.report(3, "reblock: {e}")
    }
  }

  if not report.is_whole { return 3 }
  if totals.has_faults() { 1 } else { 0 }
}

fn run(options: Options, edit report: Report) -> Summary {
  sender = parse_convention("--from", options.from)
  receiver = parse_receiver(options)
  checks = parse_checks(options)
  (input, output) = (options.input.path(), options.output.path())

  // The input is the only copy of whatever gets dropped.
  if are_one_file(input, output) { fail invalid("OUTPUT is the same file as INPUT") }

  var reader = io.reader_or_stdin(input), totals = Summary {}
  io.save_or_print(output, emit => {
    totals = reblock.reblock(
      edit reader,
      sender,
      receiver,
      checks,
      io.temp_folder(),
      emit,
      fault => { report.print("reblock: {fault.message()}") },
    )
  })

  report.print(totals.text(checks))
  totals
}

// A missing path stands for a standard stream, which the shell may have redirected to a file.
fn are_one_file(input: Path?, output: Path?) -> Bool {
  source = io.stat(input else "/dev/stdin") else return false
  target = io.stat(output else "/dev/stdout") else return false

  // A terminal or a socket is often both streams, and what's written to it replaces nothing.
  has_stream = input is none or output is none
  if has_stream and source.kind is :char_device | :socket { return false }
  source.is_same_file(target)
}

fn parse_convention(option: Str, settings: Str) -> Convention {
  convention.parse(settings) catch e { fail invalid("{option}: {e.message}") }
}

fn parse_receiver(options: Options) -> Receiver {
  to = parse_convention("--to", options.to)
  if options.header > to.capacity() {
    fail invalid("--header is more than the {to.capacity()} bytes that fit an output block")
  }

  Receiver { convention: to, header_size: options.header }
}

fn parse_checks(options: Options) -> Checks? {
  length = parse_field("--length-field", options.length_field, options.header)
  serials = parse_serials(options)
  if length is none and serials is none { none } else { Checks { length, serials } }
}

fn parse_serials(options: Options) -> Serials? {
  if (options.serial_field is none) != (options.expected is none) {
    fail invalid("--serial-field and --expect need each other")
  }

  field = try parse_field("--serial-field", options.serial_field, options.header)
  roll = serials.parse(try options.expected, field.width) catch e {
    fail invalid("--expect {e.message}")
  }

  Serials { field, roll }
}

fn parse_field(option: Str, given: Str?, header_size: Length) -> Field? {
  field = checks.parse_field(try given)
    else fail invalid("{option} must be AT:WIDTH, within the header, with a WIDTH from 1 to 18")

  if field.end() > header_size {
    fail invalid("{option} must lie within the header's {header_size.with_noun("byte")}")
  }

  field
}

fn invalid(message: Str) -> cli.Error { cli.invalid("reblock", system.unquoted_line(message)) }
