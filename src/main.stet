// reblock --from SETTINGS --to SETTINGS --header N [CHECKS] INPUT OUTPUT
import cli
import file_changes { Spool }
import io
import system
import unix { Stderr }
import ./checks { Checks, Field, Serials }
import ./convention { Convention }
import ./descriptor { Length }
import ./fault { Fault }
import ./file_rules { Clash, Files }
import ./input { Changed, Input }
import ./places { Place }
import ./reblock
import ./receiver { Receiver }
import ./serials
import ./summary { Summary }

// Repacks spanned records from one system's blocks into another's, and reports what's broken.
//
// SETTINGS are joined by commas, as in block=2048,length=decimal. The first choice is the default.
//   block=SIZE                the size of a block, in bytes
//   length=be16|le16|decimal  how a length is written
//   counts=all|data           whether a piece's length counts its descriptor too
//   align=1|SIZE              descriptors stand at multiples of this
//   split=any|long|never      which records the receiver takes in pieces
//   sized=no|yes              whether a block begins with its length, and isn't filled up
//   numbered=no|yes           whether blocks have numbers, which show if one is lost
//   fill=HH                   another filler byte, in hexadecimal, such as 20 for a space
data Options {
  from: Text,  // the input's convention
  to: Text,  // the output's convention
  header: Length,  // how many bytes identify a record, and have to stay in one piece
  length_field: Text?,  // reject a record that isn't as long as these digits of its header state
  serial_field: Text?,  // where its header states its serial
  expected: Text?,  // the serials that should arrive, in order, such as 0004-0007,0009
  missing: cli.FileOrDash?,  // where to list the serials to ask for again
  input: cli.FileOrDash,  // a file, or - for standard input
  output: cli.FileOrDash,  // a file, or - for standard output
}

Options is cli.Cli {
  from as "--from SETTINGS",
  to as "--to SETTINGS",
  header as "--header N",
  length_field as "--length-field AT:WIDTH",
  serial_field as "--serial-field AT:WIDTH",
  expected as "--expect RUNS",
  missing as "--missing FILE",
  input as "INPUT",
  output as "OUTPUT"
}

// The report is the only list of what was dropped, so a run that loses any of it has failed.
type Report { is_whole: Bool = true }

fn Report.print(edit self, text: Str) { @write("{text}\n") }

fn Report.write(edit self, bytes: [u8]) {
  if Stderr.write(bytes) is :failed(_) { @is_whole = false }
}

// A list of missing serials that's longer than this waits in a temporary file.
const list_memory = 128 * 1024

fn main() -> u8 {
  options = cli.read<Options>("reblock", reject_repeats: true) catch e { return cli.report(e) }
  var report = Report {}
  totals = run(options, edit report) catch failure {
    return match failure {
      cli.Error(e) => cli.report(e)
      Clash(clash) => cli.report(invalid(clash.message()))
      io.Error(e) => io.report(3, "reblock: {e}")
      Changed(_) => io.report(3, "reblock: INPUT changed while it was being read")
    }
  }

  if not report.is_whole { return 3 }
  if totals.has_faults() { 1 } else { 0 }
}

fn run(options: Options, edit report: Report) -> Summary {
  // The list is never saved before OUTPUT is complete.
  claim before save_list(_, _, _) { io.save_or_print returned _ }

  sender = parse_convention("--from", options.from)
  receiver = parse_receiver(options)
  checks = parse_checks(options)
  files = files_of(options)
  files.check()

  var source = Input.open(files.input), totals = Summary {}, list_error: io.Error? = none
  folder = io.temp_folder()
  file_changes.spool_with(folder, list_memory, (edit list) => {
    io.save_or_print(files.output.path, emit => {
      totals = source.read_with((edit reader) => {
        reblock.reblock(edit reader, sender, receiver, checks, folder, emit, fault => {
          report.print("reblock: {fault.message()}")
          if options.missing is not none { add_to_list(fault, edit list, edit list_error) }
        })
      })
    })

    report.print(totals.text(checks))
    if list_error is some(e) { fail e }
    if files.list is some(place) {
      // Two names may only turn out to be one now, as on a disk that ignores case.
      files.check_list()
      save_list(place, edit list, edit report)
    }
  })

  totals
}

// The report has the list too, so the run goes on even if it can't be kept.
fn add_to_list(fault: Fault, edit list: Spool, edit error: io.Error?) {
  :missing(missing, width) = fault else return
  if error is none {
    list.add("{missing.text(width)}\n") catch e { error = e }
  }
}

fn save_list(place: Place, edit list: Spool, edit report: Report) {
  var at: Size = 0
  if place.collides_with(Place.report()) {
    // After `> log 2> log`, standard output would write over the start of the report.
    while list.next(edit at) is some(part) { report.write(part) }
  } else if place.path is none {
    // Unlike a print, this fails if the pipe is closed, and doesn't end the program with 141.
    while list.next(edit at) is some(part) { io.write_stdout(part) }
  } else {
    io.save_or_print(place.path, add => while list.next(edit at) is some(part) { add(part) })
  }
}

fn files_of(options: Options) -> Files {
  Files {
    input: Place { role: :input, path: options.input.path() },
    output: Place { role: :output, path: options.output.path() },
    list: options.missing.map(file => Place { role: :list, path: file.path() }),
  }
}

fn parse_convention(option: Str, settings: Str) -> Convention {
  convention.parse(settings) catch e { fail invalid("{option}: {e.message}") }
}

fn parse_receiver(options: Options) -> Receiver {
  to = parse_convention("--to", options.to)
  if options.header > to.capacity() {
    fail invalid("--header is more than the {to.capacity()} bytes that fit an output block")
  }

  Receiver { convention: to, header_size: options.header }
}

fn parse_checks(options: Options) -> Checks? {
  length = parse_field("--length-field", options.length_field, options.header)
  serials = parse_serials(options)
  if length is none and serials is none { none } else { Checks { length, serials } }
}

fn parse_serials(options: Options) -> Serials? {
  if (options.serial_field is none) != (options.expected is none) {
    fail invalid("--serial-field and --expect need each other")
  }

  if options.missing is not none and options.expected is none {
    fail invalid("--missing needs --expect")
  }

  field = try parse_field("--serial-field", options.serial_field, options.header)
  roll = serials.parse(try options.expected, field.width) catch e {
    fail invalid("--expect {e.message}")
  }

  Serials { field, roll }
}

fn parse_field(option: Str, given: Str?, header_size: Length) -> Field? {
  field = checks.parse_field(try given)
    else fail invalid("{option} must be AT:WIDTH, within the header, with a WIDTH from 1 to 18")

  if field.end() > header_size {
    fail invalid("{option} must lie within the header's {header_size.with_noun("byte")}")
  }

  field
}

fn invalid(message: Str) -> cli.Error { cli.invalid("reblock", system.unquoted_line(message)) }
