// reblock --from SETTINGS --to SETTINGS --header N [CHECKS] INPUT OUTPUT
import cli
import io
import system
import ./checks { Checks, Field, Serials }
import ./convention { Convention }
import ./descriptor { Length }
import ./fault { Fault }
import ./file_rules { Clash, Files }
import ./input { Changed, Input }
import ./missing_list
import ./places { Place }
import ./reblock
import ./receiver { Receiver }
import ./report { Report }
import ./serials
import ./summary { Summary }

// Repacks spanned records from one system's blocks into another's, and reports what's broken.
//
// SETTINGS are joined by commas, as in block=2048,length=decimal. The first choice is the default.
//   block=SIZE                the size of a block, in bytes
//   length=be16|le16|decimal  how a length is written
//   counts=all|data           whether a piece's length counts its descriptor too
//   align=1|SIZE              descriptors stand at multiples of this
//   split=any|long|never      which records the receiver takes in pieces
//   sized=no|yes              whether a block begins with its length, and isn't filled up
//   numbered=no|yes           whether blocks have numbers, which show if one is lost
//   fill=HH                   another filler byte, in hexadecimal, such as 20 for a space
data Options {
  from: Text,  // the input's convention
  to: Text,  // the output's convention
  header: Length,  // how many bytes identify a record, and have to stay in one piece
  length_field: Text?,  // reject a record that isn't as long as these digits of its header state
  serial_field: Text?,  // where its header states its serial
  expected: Text?,  // the serials that should arrive, in order, such as 0004-0007,0009
  missing: cli.FileOrDash?,  // where to list the serials to ask for again
  input: cli.FileOrDash,  // a file, or - for standard input
  output: cli.FileOrDash,  // a file, or - for standard output
}

Options is cli.Cli {
  from as "--from SETTINGS",
  to as "--to SETTINGS",
  header as "--header N",
  length_field as "--length-field AT:WIDTH",
  serial_field as "--serial-field AT:WIDTH",
  expected as "--expect RUNS",
  missing as "--missing FILE",
  input as "INPUT",
  output as "OUTPUT"
}

fn main() -> u8 {
  options = cli.read<Options>("reblock", reject_repeats: true) catch e { return cli.report(e) }
  run(options).exit_code() catch failure {
    match failure {
      cli.Error(e) => cli.report(e)
      Clash(clash) => cli.report(invalid(clash.message()))
      io.Error(e) => io.report(3, "reblock: {e}")
      Changed(_) => io.report(3, "reblock: INPUT changed while it was being read")
    }
  }
}

fn run(options: Options) -> Report {
  // The list is never saved before OUTPUT is complete.
  claim before missing_list.save(_, _, _) { io.save_or_print returned _ }

  sender = parse_convention("--from", options.from)
  receiver = parse_receiver(options)
  checks = parse_checks(options)
  files = files_of(options)
  files.check()

  // This comes before any temporary file is opened, or /dev/fd/3 could lead to one of those.
  var input = Input.open(files.input)
  missing_list.save_after(files, add_to_list => {
    repack(edit input, files.output, sender, receiver, checks, add_to_list)
  })
}

// Writes OUTPUT and the report, and passes each fault to `add_to_list` as well.
fn repack(
  edit input: Input,
  output: Place,
  sender: Convention,
  receiver: Receiver,
  checks: Checks?,
  add_to_list: fn(Fault),
) -> Report {
  var report = Report(), totals = Summary {}
  io.save_or_print(output.path, emit => {
    totals = input.read_with((edit reader) => {
      reblock.reblock(edit reader, sender, receiver, checks, io.temp_folder(), emit, fault => {
        report.print_fault(fault)
        add_to_list(fault)
      })
    })
  })

  report.print_totals(totals, checks)
  report
}

fn files_of(options: Options) -> Files {
  Files {
    input: Place { role: :input, path: options.input.path() },
    output: Place { role: :output, path: options.output.path() },
    list: options.missing.map(file => Place { role: :list, path: file.path() }),
  }
}

fn parse_convention(option: Str, settings: Str) -> Convention {
  convention.parse(settings) catch e { fail invalid("{option}: {e.message}") }
}

fn parse_receiver(options: Options) -> Receiver {
  to = parse_convention("--to", options.to)
  if options.header > to.capacity() {
    fail invalid("--header is more than the {to.capacity()} bytes that fit an output block")
  }

  Receiver { convention: to, header_size: options.header }
}

fn parse_checks(options: Options) -> Checks? {
  length = parse_field("--length-field", options.length_field, options.header)
  serials = parse_serials(options)
  if length is none and serials is none { none } else { Checks { length, serials } }
}

fn parse_serials(options: Options) -> Serials? {
  if (options.serial_field is none) != (options.expected is none) {
    fail invalid("--serial-field and --expect need each other")
  }

  if options.missing is not none and options.expected is none {
    fail invalid("--missing needs --expect")
  }

  field = try parse_field("--serial-field", options.serial_field, options.header)
  roll = serials.parse(try options.expected, field.width) catch e {
    fail invalid("--expect {e.message}")
  }

  Serials { field, roll }
}

fn parse_field(option: Str, given: Str?, header_size: Length) -> Field? {
  field = checks.parse_field(try given)
    else fail invalid("{option} must be AT:WIDTH, within the header, with a WIDTH from 1 to 18")

  if field.end() > header_size {
    fail invalid("{option} must lie within the header's {header_size.with_noun("byte")}")
  }

  field
}

fn invalid(message: Str) -> cli.Error { cli.invalid("reblock", system.unquoted_line(message)) }
