// These tests run the real main on a simulated machine.
import sim
import unix { Stderr }
import server/scenarios { CommandResult, check_all_or_nothing, run_command }

const text_16 = "block=16,length=decimal"
const text_24 = "block=24,length=decimal"
const text_32 = "block=32,length=decimal"
const spaced_24 = "{text_24},fill=20"
const numbered_20 = "block=20,length=decimal,numbered=yes"

// The records are "A1:wages", "B2:dividends+rent" and "C3:".
const sample = "00013A1:wages^^^10016B2:dividend30011s+rent^^^^^00008C3:^^^^^^^^"
const sample_in_24 = "00013A1:wages10011B2:div30016idends+rent00008C3:"
const sample_summary = """
  input:   64 bytes in 4 blocks
  output:  48 bytes in 2 blocks
  space:   28 data (58.3%), 20 control, 0 filler
  records: 3 written, 1 split
  faults:  0 broken chains, 0 damaged blocks, 0 out of sequence, 0 records too long

  """

// These options are for the sample, whose returns have the serials 1, 2 and 3.
const to_24 = "--from {text_16} --to {text_24} --header 3"
const by_serial = "{to_24} --serial-field 1:1 --expect"

// These are for returns that state their length in two digits, and then their serial in three.
const text_to_text = "--from {text_24} --to {text_24} --header 6"
const by_length = "--length-field 0:2"
const by_both = "{by_length} --serial-field 2:3"

// A block is lost, which had the end of the second return and the start of the third.
const joined = "0001207001:a1001215002:d30009ties0001510004:rent"
const joined_output = "0001207001:a1001210004:r30008ent^^^^^^^^^^^^^^^^"

fn with_tool(scene: fn()) {
  scenarios.run(main, autostart: false, files: [("in", sample), ("out", "old")], scene)
}

// Expects a run to write `output`, to report `remark` and to exit with this code.
fn expect_run(from: Str, to: Str, input: Str, output: Str, remark: Str, exit_code: u8 = 0) {
  outcome = run_command("--from {from} --to {to} --header 3 - -", input: input)

  expect outcome.stdout == output
  expect outcome.exit_code == exit_code and outcome.stderr.contains(remark)
}

// Expects a run with faults to print just this list, and to end its totals with these counts.
fn expect_list(options: Str, input: Str, list: Str, counts: Str) {
  outcome = run_command("{options} --missing - - out", input: input)

  expect outcome.stdout == list
  expect outcome.exit_code == 1 and outcome.stderr.ends_with("checks:  {counts} missing\n")
  expect outcome.stderr.lines().filter_map(line => line.strip_prefix("reblock: missing "))
    == list.lines()
}

// Expects a run to be refused and to leave "out" alone, and returns its complaint.
fn refusal(arguments: Str) -> Text {
  outcome = run_command(arguments)
  expect outcome.exit_code == 2 and scenarios.read_file("out") == "old"
  outcome.stderr.lines()[0]
}

// Repacking

test "from a file to a file, and from a pipe to a pipe" with scenarios {
  with_tool(() => {
    expect run_command("{to_24} in out") == CommandResult { stderr: sample_summary }
    expect scenarios.read_file("out") == sample_in_24
    expect run_command("{to_24} - -", input: sample)
      == CommandResult { stdout: sample_in_24, stderr: sample_summary }
  })
}

test "no input makes no output" with scenarios {
  with_tool(() => {
    outcome = run_command("{to_24} - out")
    expect outcome.exit_code == 0 and scenarios.read_file("out") == ""
    expect outcome.stderr.contains("space:   0 data, 0 control, 0 filler\n")
  })
}

test "no input prints no blocks" with scenarios {
  with_tool(() => expect_run(text_32, text_24, "", "", "0 data, 0 control, 0 filler"))
}

test "the header that's given is the one that's kept whole" with scenarios {
  with_tool(() => {
    // After the first record, the block has room for 6 bytes of the second.
    (header_size, start) = each(
      (6, "00013A1:wages10011B2:div"),
      (7, "00013A1:wages^^^^^^^^^^^"),
      (19, "00013A1:wages^^^^^^^^^^^"),
    )

    outcome = run_command("--from {text_16} --to {text_24} --header {header_size} in -")

    expect outcome.exit_code == 0 and outcome.stdout.starts_with(start)
  })
}

// Only the third record is too long for an empty block of 24 bytes.
const with_long_record = "00013A1:wages00012B2:rent^^^^^^^00026C3:royalties-and-rent^^^^^^"

test "with split=long, only a record that can't fit an empty block is split" with scenarios {
  with_tool(() => {
    output = "00013A1:wages^^^^^^^^^^^00012B2:rent10012C3:roya30019lties-and-rent^^^^^"
    expect_run(text_32, "{text_24},split=long", with_long_record, output, "3 written, 1 split")
  })
}

test "with split=never, a record that can't fit an empty block is left out" with scenarios {
  with_tool(() => {
    expect_run(
      text_32,
      "{text_24},split=never",
      with_long_record,
      "00013A1:wages^^^^^^^^^^^00012B2:rent^^^^^^^^^^^^",
      `byte 32: record too long "C3:"`,
      exit_code: 1,
    )
  })
}

test "a block's length and its number count as control" with scenarios {
  with_tool(() => {
    expect_run(
      text_32,
      "block=20,length=le16,sized=yes,numbered=yes",
      "00013A1:wages00017B2:dividends^^",
      "\x14\0\0\0\x01\0\0\0\x0c\0\0\0A1:wages"
        + "\x14\0\0\0\x02\0\0\0\x0c\0\x01\0B2:divid"
        + "\x10\0\0\0\x03\0\0\0\x08\0\x02\0ends",
      "20 data (35.7%), 36 control, 0 filler",
    )
  })
}

// Fillers

test "the output's filler is the byte that's chosen, and counts as filler" with scenarios {
  with_tool(() => {
    output = "00013A1:wages10011B2:div30016idends+rent        "
    expect_run(text_16, spaced_24, sample[..48], output, "15 control, 8 filler")
    expect_run(
      text_24,
      "block=48,align=8,sized=yes,fill=40",
      "00010A1:xx00014B2:rental",
      "\0(\0\0@@@@\0\t\0\0A1:xx@@@@@@@\0\r\0\0B2:rental@@@",
      "12 control, 14 filler",
    )
  })
}

test "a return keeps the filler bytes that it ends in" with scenarios {
  with_tool(() => {
    input = "00013A1:pay             10012B2:div             30009 ^^                "
    output = "00013A1:pay  10011B2:div30010  ^^ ^^^^^^^^^^^^^^"
    expect_run(spaced_24, text_24, input, output, "2 written, 1 split")
  })
}

test "the two sides choose their fillers separately" with scenarios {
  with_tool(() => {
    expect_run(
      "block=16,length=le16,counts=data,align=4,fill=2a",
      "{text_24},fill=00",
      "\x03\0\0\0A1:*\x04\0\x01\0B2:r\x03\0\x02\0ent*********",
      "00008A1:00012B2:rent\0\0\0\0",
      "10 control, 4 filler",
    )
  })
}

test "where another filler is chosen, the usual one is damage" with scenarios {
  with_tool(() => {
    expect_run(
      spaced_24,
      "{text_24},fill=2E",
      "00010A1:xx00010B2:yy    00010C3:zz^^^^^^^^^^^^^^00010D4:ww              ",
      "00010A1:xx00010D4:ww....",
      "1 broken chain, 1 damaged block",
      exit_code: 1,
    )
  })
}

test "a block of nothing but the chosen filler is damaged" with scenarios {
  with_tool(() => {
    expect_run(
      "{text_16},fill=20",
      text_24,
      "10016A1:dividend                30008ent00008C3:",
      "00008C3:^^^^^^^^^^^^^^^^",
      "2 broken chains, 1 damaged block",
      exit_code: 1,
    )
  })
}

// Faults in the input

test "a broken chain is reported, and the other records go through" with scenarios {
  with_tool(() => {
    expect run_command("{to_24} - -", input: sample[..32] + sample[48..]) == CommandResult {
      exit_code: 1,
      stdout: "00013A1:wages00008C3:^^^",
      stderr: """
        reblock: byte 16: broken chain "B2:": no last piece before the next record; dropped 1 piece with 11 bytes
        input:   48 bytes in 3 blocks
        output:  24 bytes in 1 block
        space:   11 data (45.8%), 10 control, 3 filler
        records: 2 written, 0 split
        faults:  1 broken chain, 0 damaged blocks, 0 out of sequence, 0 records too long

        """,
    }
  })
}

test "any kind of fault by itself gives the exit code 1" with scenarios {
  with_tool(() => {
    (input, counts) = each(
      ("000110006a^^", "1 broken chain, 0 damaged blocks, 0 out of sequence, 0 records"),
      ("0001????????", "0 broken chains, 1 damaged block, 0 out of sequence, 0 records"),
      ("000200006a^^", "0 broken chains, 0 damaged blocks, 1 out of sequence, 0 records"),
      ("000100008abc", "0 broken chains, 0 damaged blocks, 0 out of sequence, 1 record"),
    )

    outcome = run_command(
      "--from block=12,length=decimal,numbered=yes --to block=6,split=never --header 1 - -",
      input: input,
    )

    expect outcome.exit_code == 1 and outcome.stderr.ends_with("faults:  {counts} too long\n")
    expect outcome.stderr.lines().count(line => line.starts_with("reblock: byte ")) == 1
  })
}

test "an empty record is left out, whole or in pieces" with scenarios {
  with_tool(() => {
    input = "00010A1:xx0000510005^^^^3000500010B2:yy^^^^^^^^^"
    expect_run(text_24, text_24, input, "00010A1:xx00010B2:yy^^^^", "2 broken chains", exit_code: 1)
  })
}

test "a block that lost its second half gives no return" with scenarios {
  with_tool(() => {
    expect_run(
      "{text_24},numbered=yes",
      text_24,
      "000100020A1:000200020B2:dividends900",
      "",
      "A1:",
      exit_code: 1,
    )
  })
}

test "a lost byte doesn't make a return of the end of the file" with scenarios {
  with_tool(() => {
    input = "00007A1:wage10007B2:div20019dends-and-interest=30001200007C3:rent^^^^^^"
    expect_run(
      "{text_24},counts=data",
      text_24,
      input,
      "00012A1:wage^^^^^^^^^^^^",
      "2 damaged blocks",
      exit_code: 1,
    )
  })
}

test "a block of zeros is damaged, and isn't a row of empty returns" with scenarios {
  with_tool(() => {
    input = "\0".repeat(12) + "\0\x08\0\0A1:wages"
    expect_run(
      "block=12,counts=data",
      text_24,
      input,
      "00013A1:wages^^^^^^^^^^^",
      "1 damaged block",
      exit_code: 1,
    )
  })
}

test "only the last return before a malformed block is held back" with scenarios {
  with_tool(() => {
    input = "00010A1:xx00010B2:yy^^^^X0010C3:zz^^^^^^^^^^^^^^00010D4:ww^^^^^^^^^^^^^^"
    expect_run(text_24, text_24, input, "00010A1:xx00010D4:ww^^^^", "B2:", exit_code: 1)
  })
}

test "a block that's cut short after a complete piece holds nothing back" with scenarios {
  with_tool(() => {
    input = "00010A1:xx00010B2:yy^^^^00010C3:zz00012D4:w"
    output = "00010A1:xx00010B2:yy^^^^00010C3:zz^^^^^^^^^^^^^^"
    expect_run(text_24, text_24, input, output, "0 broken chains", exit_code: 1)
  })
}

test "an impossible length costs the rest of the input, and the return before it" with scenarios {
  with_tool(() => {
    input = "002400010A1:xx00010B2:yy009900010C3:zz001400010D4:ww"
    output = "00010A1:xx^^^^^^^^^^^^^^"
    expect_run(
      "{text_24},sized=yes",
      text_24,
      input,
      output,
      "dropped the last 28 bytes",
      exit_code: 1,
    )
  })
}

test "a block that's written twice doesn't cost the return that it's in" with scenarios {
  with_tool(() => {
    input = "000110016A1:wages+ti000110016A1:wages+ti000230007ps^^^^^^^^^"
    expect_run(
      numbered_20,
      text_24,
      input,
      "00018A1:wages+tips^^^^^^",
      "1 out of sequence",
      exit_code: 1,
    )
  })
}

test "a repeated number with other bytes still breaks the chain" with scenarios {
  with_tool(() => {
    input = "000110016A1:wages+ti000110016B2:royaltie000230007ps00008C3:^"
    expect_run(
      numbered_20,
      text_24,
      input,
      "00008C3:^^^^^^^^^^^^^^^^",
      "2 broken chains",
      exit_code: 1,
    )
  })
}

test "after a gap in the numbers, the run goes on but the chain doesn't" with scenarios {
  with_tool(() => {
    input = "000110016A1:dividend000330008ent00008C3:"
    remark = "it's number 3, and not 2; went on from it"
    expect_run(numbered_20, text_24, input, "00008C3:^^^^^^^^^^^^^^^^", remark, exit_code: 1)
  })
}

// Checking returns by their headers

test "sound returns pass both checks, even with a header in two pieces" with scenarios {
  with_tool(() => {
    input = "0001611001:wages100081003001202:rent0001207003:x"
    outcome = run_command("{text_to_text} {by_both} --expect 1-3 - -", input: input)
    expect outcome.stdout
      == "0001611001:wages^^^^^^^^0001510002:rent^^^^^^^^^0001207003:x^^^^^^^^^^^^"
    expect outcome.exit_code == 0 and outcome.stderr.ends_with("checks:  0 rejected, 0 missing\n")
  })
}

test "two returns that were joined are rejected for their length" with scenarios {
  with_tool(() => {
    expect run_command("{text_to_text} {by_length} - -", input: joined) == CommandResult {
      exit_code: 1,
      stdout: joined_output,
      stderr: """
        reblock: byte 12: rejected "15002:": wrong length: it states 15 bytes, and has 11; dropped it
        input:   48 bytes in 2 blocks
        output:  48 bytes in 2 blocks
        space:   17 data (35.4%), 15 control, 16 filler
        records: 2 written, 1 split
        faults:  0 broken chains, 0 damaged blocks, 0 out of sequence, 0 records too long
        checks:  1 rejected

        """,
    }
  })
}

test "a return that's repeated or not expected is rejected" with scenarios {
  with_tool(() => {
    input = "0001207001:a0001207002:b0001207001:a0001207002:b0001207900:z0001207003:c"
    outcome = run_command("{text_to_text} --serial-field 2:3 --expect 1-3 - -", input: input)
    expect outcome.stdout == "0001207001:a0001207002:b0001207003:c^^^^^^^^^^^^"
    expect outcome.exit_code == 1 and outcome.stderr.ends_with("checks:  3 rejected, 0 missing\n")
    expect outcome.stderr.lines()[..3].join("\n") == """
      reblock: byte 24: rejected "07001:": out of order; dropped it
      reblock: byte 36: rejected "07002:": out of order; dropped it
      reblock: byte 48: rejected "07900:": not expected; dropped it
      """
  })
}

test "missing serials are reported, and by themselves give the exit code 1" with scenarios {
  with_tool(() => {
    outcome =
      run_command("{text_to_text} {by_both} --expect 1-5 - -", input: "0001207003:c0001207004:d")
    expect outcome.exit_code == 1 and outcome.stderr.ends_with("checks:  0 rejected, 3 missing\n")
    expect outcome.stderr.starts_with("reblock: missing 001-002\nreblock: missing 005\ninput:")
  })
}

// The list of missing serials

test "the list has both returns that were joined, and one that never came" with scenarios {
  with_tool(() => {
    expect_list("{text_to_text} {by_both} --expect 1-5", joined, "002-003\n005\n", "1 rejected, 3")
    expect scenarios.read_file("out") == joined_output
  })
}

test "the list has returns that are too long, of the wrong length or unreadable" with scenarios {
  with_tool(() => {
    expect_list(
      "--from {text_24} --to {text_16},split=never --header 6 {by_both} --expect 1-6",
      "0002015006:dividends^^^^0002016005:dividends^^^^00012 7004:d000090400^^^0001207001:a0001207003:c",
      "002\n004-006\n",
      "3 rejected, 4",
    )
  })
}

test "the list has returns that are held back or damaged, and joins runs that touch"
    with scenarios {
  with_tool(() => {
    expect_list(
      "{text_to_text} {by_both} --expect 002-003,004,007,009",
      "0001207002:b0001207003:cX001207004:d^^^^^^^^^^^^0001207009:i^^^^^^^^^^^^",
      "003-004\n007\n",
      "0 rejected, 3",
    )
  })
}

test "several runs go in one --expect" with scenarios {
  with_tool(() => {
    options = "{text_to_text} --serial-field 2:3 --expect 1-2,3-4"
    expect_list(options, "0001207001:a0001207002:b", "003-004\n", "0 rejected, 2")
  })
}

test "every serial of 18 digits may be expected" with scenarios {
  with_tool(() => {
    expect_list(
      "--from {text_24} --to {text_24} --header 18 --serial-field 0:18 --expect 0-999999999999999999",
      "00024000000000000000007:",
      "000000000000000000-000000000000000006\n000000000000000008-999999999999999999\n",
      "0 rejected, 999,999,999,999,999,999",
    )
  })
}

test "the list replaces its file, even if it's empty" with scenarios {
  with_tool(() => {
    expect run_command("{by_serial} 0-5 --missing list in out").exit_code == 1
    expect scenarios.read_file("list") == "0\n4-5\n"
    expect run_command("{by_serial} 1-3 --missing list in -") == CommandResult {
      stdout: sample_in_24,
      stderr: "{sample_summary}checks:  0 rejected, 0 missing\n",
    }

    expect scenarios.read_file("list") == ""
  })
}

// Command lines that are refused

test "a command line that can't work is refused" with scenarios {
  with_tool(() => {
    expect refusal("--from block=16 --to block=24 in out")
      == "reblock: --header is needed (see --help)"
    expect refusal("--from align=2 --to block=24 --header 3 in out")
      == "reblock: --from: block=SIZE is missing (see --help)"
    expect refusal("--from block=16 --to block=24 --header 21 in out")
      == "reblock: --header is more than the 20 bytes that fit an output block (see --help)"
    expect refusal("{to_24} out ./out") == "reblock: OUTPUT is the same file as INPUT (see --help)"
  })
}

test "a header or a filler that can't work is refused before any block is printed" with scenarios {
  with_tool(() => {
    (options, complaint) = each(
      ("--to {text_24} --header 20", "more than the 19 bytes"),
      ("--to block=1111,length=decimal,fill=31 --header 3", "could be read as a piece"),
    )

    outcome =
      run_command("--from {text_32} {options} - -", input: "00013A1:wages00017B2:dividends^^")
    expect outcome.exit_code == 2 and outcome.stdout == "" and outcome.stderr.contains(complaint)
  })
}

test "a wrong fill is refused before anything is read, and the help has the right form"
    with scenarios {
  with_tool(() => {
    expect refusal("--from {text_24} --to {text_24},fill=0x20 --header 3 {each("- -", "x out")}")
      == "reblock: --to: fill must be two hexadecimal digits (see --help)"
    expect refusal("--from {text_24},fill=2 --to {text_24} --header 3 x out")
      == "reblock: --from: fill must be two hexadecimal digits (see --help)"
    expect run_command("--help").stdout.contains("fill=HH")
  })
}

test "a field has to be well formed, and lie within the header" with scenarios {
  with_tool(() => {
    expect refusal("{to_24} --length-field {each("2", "0:0", "0:19", "a:1", "65536:1")} x out")
      == "reblock: --length-field must be AT:WIDTH, within the header, with a WIDTH from 1 to 18 (see --help)"
    expect refusal("{to_24} --length-field {each("0:4", "2:2", "3:1")} x out")
      == "reblock: --length-field must lie within the header's 3 bytes (see --help)"
    expect run_command("{to_24} --length-field 2:1 - -", input: "00008ab3^^^^^^^^").exit_code == 0
  })
}

test "a field that's past the header is refused, though the returns have it" with scenarios {
  with_tool(() => {
    outcome = run_command(
      "--from {text_24} --to {text_24} --header 4 --serial-field 2:3 --expect 1-2 - -",
      input: "0001207001:a0001207002:b",
    )

    expect outcome.exit_code == 2 and outcome.stdout == "" and outcome.stderr.contains("header")
  })
}

test "the serial's field and the runs need each other, and have to fit" with scenarios {
  with_tool(() => {
    (options, complaint) = each(
      ("--serial-field 0:2", "--serial-field and --expect need each other"),
      ("--length-field 0:2 --missing list", "--missing needs --expect"),
      ("--expect 1", "--serial-field and --expect need each other"),
      ("--serial-field 2:2 --expect 1", "--serial-field must lie within the header's 3 bytes"),
      ("--serial-field 0:2 --expect 1-100", "--expect has a serial that doesn't fit the field"),
      ("--serial-field 0:2 --expect 2,1", "--expect must have runs that rise without overlapping"),
      (
        "--serial-field 0:2 --expect=",
        "--expect must be serials or runs of them, such as 0004-0007,0009",
      ),
    )

    expect refusal("{to_24} {options} x out") == "reblock: {complaint} (see --help)"
  })
}

test "a second --expect, --to, --header or --missing is refused" with scenarios {
  with_tool(() => {
    (options, name) = each(
      ("{text_to_text} --serial-field 2:3 --expect 1-4 --expect 1-2 --missing - - out", "--expect"),
      ("--from {text_24} --to {text_24} --to block=32 --header 6 - -", "--to"),
      ("--header=6 {text_to_text} - -", "--header"),
      (
        "{text_to_text} --serial-field 2:3 --expect 1-4 --missing list --missing - - out",
        "--missing",
      ),
    )

    expect run_command(options, input: "0001207001:a0001207002:b")
      == CommandResult { exit_code: 2, stderr: "reblock: {name} was given twice (see --help)\n" }
    expect scenarios.read_file("out") == "old" and scenarios.read_file("list") is none
  })
}

test "no option may be repeated, even with the same value" with scenarios {
  with_tool(() => {
    options = "{text_to_text} {by_both} --expect 1-4 --missing list"
    words = options.words().list()
    at = 2 * each(0..words.size / 2)
    expect refusal("{options} x out {words[at]}{each(" ", "=")}{words[at + 1]}")
      == "reblock: {words[at]} was given twice (see --help)"
  })
}

// Files that clash

test "the list may not be the input or the output, even one that isn't there yet" with scenarios {
  with_tool(() => {
    expect refusal("{by_serial} 1 --missing {each("./in in out", "./new new out")}")
      == "reblock: --missing is the same file as INPUT (see --help)"
    expect refusal("{by_serial} 1 --missing {each("./out in out", "./new in new", "- in -")}")
      == "reblock: --missing is the same file as OUTPUT (see --help)"
    expect scenarios.read_file("in") == sample and scenarios.read_file("new") is none
  })
}

// What a run leaves if it's killed as it saves "out".
const leftover = ".out.19f79b1921bbcfff.saving~"

test "what a killed run left is refused as the input, unless the output is another" with scenarios {
  with_tool(() => {
    scenarios.write_file(leftover, sample[..32])
    expect refusal("{to_24} {leftover} out").contains("rename")

    outcome = run_command("{to_24} {leftover} -")
    expect outcome.exit_code == 1 and outcome.stdout == "00013A1:wages^^^^^^^^^^^"
    expect outcome.stderr.contains("1 broken chain")
    expect scenarios.read_file(leftover) == sample[..32]
  })
}

test "a leftover's name in another case counts just if the disk ignores case" with scenarios {
  with_tool(() => {
    ignores_case = each(false, true)
    scenarios.main_host().edit_disk(disk => { disk.ignores_case = ignores_case })
    scenarios.write_file(leftover, sample)
    expect run_command("{to_24} {leftover} OUT").exit_code == if ignores_case { 2 } else { 0 }
    expect scenarios.read_file(leftover) == sample
  })
}

// Reads and writes that fail

test "a file that can't be read leaves the output as it was" with scenarios {
  with_tool(() => {
    expect run_command("{to_24} x out")
      == CommandResult { exit_code: 3, stderr: "reblock: \"x\": no such file or folder\n" }
    expect run_command("{by_serial} 1-4 --missing list no/gone out")
      == CommandResult { exit_code: 3, stderr: "reblock: \"no/gone\": no such file or folder\n" }
    expect scenarios.read_file("out") == "old"
  })
}

test "whichever part of the report is lost, the exit code is 3" with scenarios {
  with_tool(() => {
    // Each fault is one write, and the totals are another.
    faults = each(0..=3)
    for _ in 0..each(0..=faults) { Stderr.write.answer_next(:done) }
    Stderr.write.answer_next(:failed(:full))

    outcome = run_command("{to_24} - out", input: "?".repeat(16 * faults) + sample)
    expect outcome.exit_code == 3 and scenarios.read_file("out") == sample_in_24
  })
}

test "if the list can't be saved, the output and the report are still whole" with scenarios {
  with_tool(() => {
    expect run_command("{by_serial} 1-4 --missing x/list in out") == CommandResult {
      exit_code: 3,
      stderr: "reblock: missing 4\n{sample_summary}checks:  0 rejected, 1 missing\n"
        + "reblock: \"x/list\": no such file or folder\n",
    }

    expect scenarios.read_file("out") == sample_in_24
  })
}

test "if the output can't be saved, there's no list" with scenarios {
  with_tool(() => {
    outcome = run_command("{by_serial} 0-4 --missing {each("-", "out")} in x/new")
    expect outcome.exit_code == 3 and outcome.stdout == "" and scenarios.read_file("out") == "old"
  })
}

test "whatever fails, the output is the old file or the whole new one" with scenarios {
  with_tool(() => check_all_or_nothing("{to_24} in out"))
}

test "whatever fails, the list is the old file or the whole new one" with scenarios {
  with_tool(() => {
    scenarios.write_file("list", "old")
    check_all_or_nothing("{by_serial} 0-4 --missing list in out", ignored_files: ["out"])
  })
}

// An input that changes during the run

const changed = "reblock: INPUT changed while it was being read\n"

// Returns of 11 bytes, which each fill a block of 16.
fn blocks_of(letter: Str, count: Int) -> Text { "00016{letter.repeat(11)}".repeat(count) }

test "whenever the input changes, the run gives all of one version or replaces nothing"
    with scenarios {
  with_tool(() => {
    // The first takes several reads.
    (before, after) = (blocks_of("a", 1000), blocks_of("b", each(0, 500, 1000, 2000)))
    scenarios.write_file("in", before)
    operation = each(1..=60)
    (outcome, change) = sim.pause_at_file_operation(
      operation,
      1m,
      () => run_command("--from {text_16} --to {text_16} --header 3 in out"),
      _ => scenarios.write_file("in", after),
    )

    if operation == 60 { expect change is none }  // So no operation was left out.
    output = scenarios.read_file("out")
    if outcome.exit_code == 0 {
      expect output == before or output == after
    } else {
      expect outcome.exit_code == 3 and outcome.stderr.ends_with(changed) and output == "old"
    }
  })
}

test "a run that finds its input changed saves no list" with scenarios {
  with_tool(() => {
    list = each("list", "-")
    var failures = 0
    for operation in 1..=70 {
      for name in ["out", "list"] { scenarios.write_file(name, "old") }
      scenarios.write_file("in", sample)
      (outcome, _) = sim.pause_at_file_operation(
        operation,
        1m,
        () => run_command("{by_serial} 1-5 --missing {list} in out"),
        _ => scenarios.write_file("in", sample + "00008D4:^^^^^^^^"),
      )

      if outcome.exit_code == 1 { continue }
      failures += 1
      expect outcome.exit_code == 3 and outcome.stderr.ends_with(changed) and outcome.stdout == ""
      expect scenarios.read_file("out") == "old" and scenarios.read_file("list") == "old"
    }

    expect failures > 0
  })
}
