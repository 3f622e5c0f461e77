// Whole runs on inputs that were worked out by hand.
import random
import system { FakeDisk }
import ./chain { Broken }
import ./whole_runs { long_record, run, text_12, text_9000 }

with Fs, Disk, FileInfo, FileControl = FakeDisk.new()

// Chains

test "pieces may be empty but records may not, and a block may have several of one record" {
  input = "100052000520006a^^^^"
    + "20006b20006c30005^^^"
    + "100053000510006d^^^^"
    + "30006e00005^^^^^^^^^"
  outcome = run("block=20,length=decimal", text_12, 2, input)
  expect outcome.output == "00008abc^^^^00007de^^^^^".bytes
  expect outcome.faults == [:empty_record(40), :empty_record(66)]
}

test "a chain of empty pieces is still reported if it breaks" {
  outcome = run(text_12, text_12, 2, "1000520005^^00006a30005^")
  expect outcome.output == "00006a^^^^^^".bytes
  expect outcome.faults.map(fault => fault.message()) == [
    "byte 0: broken chain: no last piece before the next record; dropped 2 pieces with 0 bytes",
    "byte 18: broken chain: no first piece; dropped 1 piece with 0 bytes",
  ]
}

test "a broken chain is named by its own header, even one that came in parts" {
  outcome = run(text_12, text_12, 3, "10006a20006b20007cd^^^^^10007xy^^^^^00006z30006w")
  expect outcome.output == "00006z^^^^^^".bytes
  expect outcome.faults.map(fault => copy fault.message().cut(';').0) == [
    `byte 0: broken chain "abc": no last piece before the next record`,
    `byte 24: broken chain "xy": no last piece before the next record`,
    "byte 42: broken chain: no first piece",
  ]
}

// Damaged blocks, and the records that they hold back

test "a length that takes in the next record's bytes spoils its whole block" {
  outcome = run("block=20,length=decimal", text_12, 1, "00015aa00008bbbccc^^00006d^^^^^^^^^^^^^^")
  expect outcome.output == "00006d^^^^^^".bytes
  expect outcome.faults == [:damaged_block(0, :stray_bytes, 15)]
}

test "a block's length that's too great doesn't turn the next block into a record" {
  input: List<u8> = [0, 99, 0, 0, 0, 5, 0, 0, 'a', 0, 9, 0, 0, 0, 5, 0, 0, 'b']
  outcome = run("block=200,sized=yes", "block=200", 1, input)
  expect outcome.output.is_empty() and outcome.faults == [:damaged_block(0, :cut_short, 18)]
}

test "after a block's impossible length, the rest is reported and not guessed at" {
  input = "001600006a10006b001730006c001000006d"
  outcome = run("block=16,length=decimal,sized=yes", text_12, 1, input)
  expect outcome.output == "00006a^^^^^^".bytes
  expect outcome.faults
    is [:broken_chain(Broken { ending: :damage, .. }, _), :bad_block_length(16, 20)]
  expect outcome.summary.input_bytes == input.size and outcome.summary.damaged_blocks == 1
}

test "a record that's held back counts as one broken chain, even if it's too long as well" {
  input = each("00012abcdefg", "10007ab^^^^^30010cdefg^^") + "????????????"
  outcome = run(text_12, "block=8,split=never", 3, input)
  expect outcome.faults[0] == :held_back(0, 7, "abc".bytes) and outcome.faults.size == 2
  expect outcome.summary.broken_chains == 1 and outcome.summary.too_long == 0
}

// Numbered blocks

test "a block whose number can't be read is dropped, and still has its place in the sequence" {
  outcome = run("{text_12},numbered=yes", text_12, 1, "000100006a^^00?200006b^^000300006c^^")
  expect outcome.output == "00006c^^^^^^".bytes
  expect outcome.faults == [:held_back(4, 1, "a".bytes), :damaged_block(12, :bad_number, 12)]
}

test "the next block's number is seen even if a read ends just before it" {
  // The first read is of 4 KB.
  blocks = ["000100006a", "000300006c", "000200006b"]
  size = each(2048, 4096)
  input = blocks.map(block => block.pad_end(size, '^')).join("")
  outcome = run("block={size},length=decimal,numbered=yes", text_12, 1, input)
  expect outcome.output == "00006a00006b".bytes
  expect outcome.faults == [:out_of_sequence(size, 3, 2, true)]
}

test "a chain crosses the place where decimal numbers wrap, unless a block is lost there" {
  start = "400000006a^^800000006b^^999910006c^^"
  outcome = run("{text_12},numbered=yes", text_12, 1, start + "000020006d^^000130006e^^")
  expect outcome.output == "00006a00006b00008cde^^^^".bytes and outcome.faults.size == 3

  lost = run("{text_12},numbered=yes", text_12, 1, start + "000130006e^^")
  expect lost.output == "00006a00006b".bytes
  expect lost.faults[3..]
    is [:broken_chain(_, _), :out_of_sequence(36, 1, 0, false), :broken_chain(_, _)]
}

test "a block that differs from the one before in any byte, or is cut short, is no retry" {
  first = "000110006a^^"
  var second = copy first.bytes
  at = each(0..12)
  if each(true, false) { second[at] += 1 } else { second.truncate(max(at, 1)) }
  outcome = run("{text_12},numbered=yes", text_12, 1, concat([first, second]))
  expect outcome.faults[0] is :broken_chain(Broken { ending: :damage | :next_record, .. }, _)
}

test "a block that's out of sequence holds a record back only if it's cut short and dropped" {
  (next, output) =
    each(("000100006b^^", "00006a^^^^^^"), ("000300006b^", "00006a00006b"), ("000100006b^", ""))

  expect run("{text_12},numbered=yes", text_12, 1, "000100006a^^" + next).output == output.bytes
}

test "a retry vouches for the block before it, even if damage follows" {
  input = "000100006a^^000100006a^^????????????"
  expect run("{text_12},numbered=yes", text_12, 1, input).output == "00006a^^^^^^".bytes
}

test "a cut block keeps its pieces if a block that's out of sequence follows the damaged one" {
  input = "000100006a^^????????????000100006a^^000300006c^"
  expect run("{text_12},numbered=yes", text_12, 1, input).output == "00006c^^^^^^".bytes
}

// Long records and large blocks

test "a long chain that breaks leaves nothing behind" {
  input = long_record("a", true) + long_record("b", false) + long_record("c", true)
  outcome = run(text_9000, text_9000, 2, input)
  expect outcome.output == (long_record("a", true) + long_record("c", true)).bytes
  expect outcome.summary.broken_chains == 1
  expect Fs.files.keys() == ["in"]
}

test "long records come back from blocks of any size, each with its own bytes" {
  // The second is shorter than the first, whose bytes are still in the spool's file.
  var rng = random.new(1), input = List<u8>()
  for middles in [20, 15, 0] {
    for mark in "1{"2".repeat(middles)}3".chars {
      input.extend("{mark}9000")
      input.append(List.filled_by(8_995, _ => u8(rng.below(256))))
    }
  }

  other = "block={each(255, 256, 6000, 32_768, 65_535)},length={each("be16", "le16")},sized=yes"
  there = run(text_9000, other, 2, input)
  back = run(other, text_9000, 2, there.output)
  expect back.output == input and there.faults == [] and back.faults == []
}

test "returns of a filler digit come back from large blocks" {
  digit = each(0..=3)
  (counts, uncounted) = each(("all", 0), ("data", 5))
  size = if digit == 0 { 8000 } else { 1111 * digit + uncounted - 1 }
  padded = "block={size},length=decimal,counts={counts},split=long,fill=3{digit}"

  // The first leaves the longest run of filler, the second fills a block, and the third is split.
  var input = List<u8>()
  for length in [1, size - 5, size - 4] {
    input.extend("0{(length + 5).zero_pad(4)}{"{digit}".repeat(length)}".pad_end(9000, '^'))
  }

  there = run(text_9000, padded, 2, input)
  back = run(padded, text_9000, 2, there.output)
  expect back.output == run(text_9000, text_9000, 2, input).output
  expect back.summary.output.records == 3 and there.faults == [] and back.faults == []
}
