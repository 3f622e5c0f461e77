// Whole runs that check each record by its header, compared with the plain checks.
import codec
import system { FakeDisk }
import ./checks { Checks, Field, Serials }
import ./fault { Fault }
import ./model { Cut, HeaderSize, RecordSize, Style }
import ./model_checks { Place, Rules }
import ./model_reader
import ./serials
import ./summary { Summary }
import ./whole_runs {
  Outcome, arrivals_of, blocks_from_each_sender, long_record, run, text_12, text_9000,
}

with Fs, Disk, FileInfo, FileControl = FakeDisk.new()

type Given = length | serial | both
type SmallSerial = Int where 0 <= it <= 12
type LengthError = Int where -2 <= it <= 3
type Slip = next | jump(SmallSerial) | stated(LengthError) | smudged(HeaderSize) | only(HeaderSize)

// Each return has its length in three digits, a letter, and its serial in two digits. Its serial is
// one more than the last, and it's sound, unless it has a slip.
fn tax_returns(drafts: [(RecordSize, Slip)]) -> List<List<u8>> {
  var records = List<List<u8>>(), serial = -1
  for (body, slip) in drafts {
    serial = if slip is :jump(other) { other } else { (serial + 1) % 13 }
    stated = 5 + body + if slip is :stated(error) { error } else { 0 }
    var record = "{stated.zero_pad(3)}x{serial.zero_pad(2)}{"7".repeat(body - 1)}".into_bytes()
    if slip is :smudged(at) and at < record.size { record[at] = ' ' }
    if slip is :only(size) { record.truncate(max(size, 1)) }
    records.push(record)
  }

  records
}

fn rules_for(given: Given, unsent: [SmallSerial]) -> Rules {
  Rules {
    length: if given is :serial { none } else { Place { at: 0, width: 3 } },
    serial: if given is :length { none } else { Place { at: 4, width: 2 } },
    expected: List
      .filled_by(14, serial => serial)
      .filter(serial => not unsent.any(other => other == serial)),
  }
}

// Each serial is given by itself, so the program has to join them into runs.
fn checks_for(rules: Rules) -> Checks {
  roll = serials.parse(rules.expected.map(serial => "{serial}").join(","), 2)
  Checks {
    length: rules.length.map(place => Field { at: place.at, width: place.width }),
    serials: rules.serial.map(place => Serials {
      field: Field { at: place.at, width: place.width },
      roll,
    }),
  }
}

fn messages(outcome: Outcome, is_wanted: fn(Fault) -> Bool) -> List<Text> {
  outcome.faults.filter(is_wanted).map(fault => fault.message())
}

test "whatever returns state and whichever blocks are harmed, the checks are the plain ones" (
  from: Style,
  to: Style,
  drafts: List<(RecordSize, Slip)>,
  unsent: List<SmallSerial>,
  cuts: List<Cut>,
  harms: List<(u8, Bool)>,
) {
  rules = rules_for(each(Given.all), unsent)
  records = tax_returns(drafts).filter(record => from.accepts(record))
  blocks = blocks_from_each_sender(from, records, cuts)
  var arrivals = arrivals_of(blocks, 0, blocks.size)
  for (place, is_lost) in harms.first_items(each(0, 3)) {
    if arrivals.is_empty() { break }
    index = Int(place) % arrivals.size
    if is_lost { _ = arrivals.remove(index) } else { arrivals[index].block = [] }
  }

  input = model_reader.encode(from, arrivals)
  var written = List<List<u8>>(), rejections = List<Text>(), too_long = 0
  for finding in model_reader.read(from, arrivals, input.size) {
    :record(offset, record) = finding else continue
    if rules.objection(record, written) is some(words) {
      header = codec.escape_bytes(record.first_items(6))
      rejections.push("byte {offset}: rejected \"{header}\": {words}; dropped it")
    } else if to.accepts(record) {
      written.push(record)
    } else {
      too_long += 1
    }
  }

  outcome = run(from.settings(), to.settings(), 6, input, checks_for(rules))
  missing = rules.missing(written)
  expect outcome.output == to.encode(to.lay_out(6, written))
  expect messages(outcome, fault => fault is :rejected(_, _, _)) == rejections
  expect messages(outcome, fault => fault is :missing(_, _))
    == model_checks.runs(missing, 2).map(run => "missing {run}")

  // What's broken, empty or held back is reported just as it is without the checks.
  unchecked = run(from.settings(), to.settings(), 6, input)
  expect messages(
    outcome,
    fault => fault is not :rejected(_, _, _) | :missing(_, _) | :too_long(_, _, _),
  ) == messages(unchecked, fault => fault is not :too_long(_, _, _))
  expect outcome.summary == Summary {
    ..unchecked.summary,
    output: outcome.summary.output,
    too_long,
    rejected: rejections.size,
    missing: missing.size,
  }

  // Even if the plain checks shared a mistake, no serial may be lost, doubled or made up.
  if rules.serial is some(place) {
    expect (written.filter_map(record => model_checks.number_at(record, place)) + missing).sorted()
      == rules.expected
  }
}

test "a return that's too long is missing, and its serial and lower ones may still come" {
  input = "00015010x05abcd" + "00011006x04^^^^" + "00011006x05^^^^" + "00015010x05abcd"
  checks = checks_for(Rules { ..rules_for(:both, []), expected: [4, 5] })
  outcome = run("block=15,length=decimal", "{text_12},split=never", 6, input, checks)
  expect outcome.output == "00011006x04^00011006x05^".bytes
  expect outcome.faults is [:too_long(0, 10, _), :rejected(45, :out_of_order, _)]
  expect run(
    "block=15,length=decimal",
    "{text_12},split=never",
    6,
    input[..15],
    checks,
  ).summary.missing == 2
}

test "a return that waits in a file is checked by its own header and its whole size" {
  first = "19000179900" + "a".repeat(8_989)
  (sound, short) =
    (first + long_record("a", true)[9000..], first + long_record("a", true)[18_000..])
  outcome =
    run(text_9000, text_9000, 6, short + sound, Checks { length: Field { at: 0, width: 6 } })
  expect outcome.output == sound.bytes
  expect outcome.faults == [:rejected(0, :wrong_length(179_900, 170_905), "179900".bytes)]
}
