// What the tests of whole runs share: a way to run one on a fake disk, and inputs for it.
import io
import ./checks { Checks }
import ./convention
import ./fault { Fault }
import ./model { Block, Cut, HeaderSize, Style }
import ./model_reader { Arrival }
import ./reblock { reblock }
import ./receiver { Receiver }
import ./summary { Summary }

pub const text_12 = "block=12,length=decimal"
pub const text_9000 = "block=9000,length=decimal"

pub data Outcome { output: List<u8>, faults: List<Fault>, summary: Summary }

pub fn run(
  from: Str,
  to: Str,
  header_size: HeaderSize,
  input: [u8],
  checks: Checks? = none,
) -> Outcome {
  io.save("in", input, durable: false)
  var reader = io.reader("in"), output = List<u8>(), faults = List<Fault>()
  summary = reblock(
    edit reader,
    convention.parse(from),
    Receiver { convention: convention.parse(to), header_size },
    checks,
    ".",
    bytes => output.extend(bytes),
    fault => faults.push(fault),
  )

  Outcome { output, faults, summary }
}

// The test is run with a sender that fills its blocks, and with one that splits anywhere. Neither
// knows of the header.
pub fn blocks_from_each_sender(from: Style, records: [List<u8>], cuts: [Cut]) -> List<Block> {
  if each(true, false) { from.lay_out(0, records) } else { from.scatter(cuts, records) }
}

pub fn arrivals_of(blocks: [Block], start: Int, end: Int) -> List<Arrival> {
  List.filled_by(end - start, i => Arrival { number: start + i + 1, block: blocks[start + i] })
}

// One record in blocks of 9,000 bytes, which is more than the spool keeps in memory.
pub fn long_record(letter: Str, is_finished: Bool) -> Text {
  data = letter.repeat(8_995)
  "19000{data}" + "29000{data}".repeat(18) + if is_finished { "39000{data}" } else { "" }
}
