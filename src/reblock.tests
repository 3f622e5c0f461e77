// Whole runs, compared with the plain writer and reader. They're generated with small blocks, so
// that most records are split.
import codec
import random
import system { FakeDisk }
import ./block
import ./chain { Broken }
import ./checks { Field, Serials }
import ./convention
import ./model { Block, Cut, HeaderSize, RecordSize, Style }
import ./model_checks { Place, Rules }
import ./model_reader { Arrival }
import ./serials

with Fs, Disk, FileInfo, FileControl = FakeDisk.new()

data Outcome { output: List<u8>, faults: List<Fault>, summary: Summary }

fn run(
  from: Str,
  to: Str,
  header_size: HeaderSize,
  input: [u8],
  checks: Checks? = none,
) -> Outcome {
  Fs.files["in"] = input
  var reader = io.reader("in"), output = List<u8>(), faults = List<Fault>()
  summary = reblock(
    edit reader,
    convention.parse(from),
    Receiver { convention: convention.parse(to), header_size },
    checks,
    ".",
    bytes => output.extend(bytes),
    fault => faults.push(fault),
  )

  Outcome { output, faults, summary }
}

// Each test is run with a sender that fills its blocks, and with one that splits anywhere. Neither
// knows of the header.
fn sent(from: Style, sizes: [RecordSize], cuts: [Cut]) -> (List<List<u8>>, List<Block>) {
  records = model.records(sizes).filter(record => from.accepts(record))
  (records, if each(true, false) { from.lay_out(0, records) } else { from.scatter(cuts, records) })
}

test "a sound input gives the plain writer's blocks, and their true totals" (
  from: Style,
  to: Style,
  header_size: HeaderSize,
  sizes: List<RecordSize>,
  cuts: List<Cut>,
) {
  (records, blocks) = sent(from, sizes, cuts)
  input = from.encode(blocks)
  outcome = run(from.settings(), to.settings(), header_size, input)

  kept = records.filter(record => to.accepts(record))
  expected = to.lay_out(header_size, kept)
  expect outcome.output == to.encode(expected)

  pieces = expected.flat_map(block => block)
  data_bytes = kept.sum(record => record.size)
  control_bytes = pieces.size * to.descriptor_size() + expected.size * to.prefix_size()
  expect outcome.summary == Summary {
    input_blocks: blocks.size,
    input_bytes: input.size,
    output: summary.Space {
      records: kept.size,
      split_records: pieces.count(piece => piece.mark is :first),
      blocks: expected.size,
      data_bytes,
      control_bytes,
      filler_bytes: outcome.output.size - data_bytes - control_bytes,
    },
    too_long: records.size - kept.size,
  }

  refused = records.filter(record => not to.accepts(record))
  expect outcome.faults.size == refused.size
  for i, record in refused {
    expect outcome.faults[i] is :too_long(_, size, header)
      and size == record.size
      and header == record[..header_size]
  }
}

test "changing the output's fill changes its filler bytes, and nothing else" (
  from: Style,
  to: Style,
  fill: model.Fill,
  header_size: HeaderSize,
  sizes: List<RecordSize>,
  cuts: List<Cut>,
) {
  other = Style { ..to, fill }
  input = from.encode(sent(from, sizes, cuts).1)
  before = run(from.settings(), to.settings(), header_size, input)
  after = run(from.settings(), other.settings(), header_size, input)
  expect after.faults == before.faults and after.summary == before.summary
  expect after.output.size == before.output.size

  var changed = 0
  for at, byte in before.output {
    if after.output[at] == byte { continue }
    expect byte == to.filler() and after.output[at] == other.filler()
    changed += 1
  }

  expect changed
    == if other.filler() == to.filler() { 0 } else { before.summary.output.filler_bytes }
}

test "a return keeps its bytes, even if it ends in the filler or has nothing else" (
  from: Style,
  to: Style,
  drafts: List<(HeaderSize, RecordSize)>,
  cuts: List<Cut>,
) {
  filler = each(from, to).filler()
  records = drafts
    .map(((others, size)) => concat(["x".repeat(others), List.filled(size, filler)]))
    .filter(record => from.accepts(record) and to.accepts(record))
  blocks = if each(true, false) { from.lay_out(0, records) } else { from.scatter(cuts, records) }
  expect compare(from, to, 4, arrivals_of(blocks, 0, blocks.size)) == records
}

test "returns of a filler digit come back from large blocks" {
  digit = each(0..=3)
  (counts, uncounted) = each(("all", 0), ("data", 5))
  size = if digit == 0 { 8000 } else { 1111 * digit + uncounted - 1 }
  padded = "block={size},length=decimal,counts={counts},split=long,fill=3{digit}"

  // The first leaves the longest run of filler, the second fills a block, and the third is split.
  var input = List<u8>()
  for length in [1, size - 5, size - 4] {
    input.extend("0{(length + 5).zero_pad(4)}{"{digit}".repeat(length)}".pad_end(9000, '^'))
  }

  there = run(text_9000, padded, 2, input)
  back = run(padded, text_9000, 2, there.output)
  expect back.output == run(text_9000, text_9000, 2, input).output
  expect back.summary.output.records == 3 and there.faults == [] and back.faults == []
}

// The records that have no lost piece, given by its block's index and its own. It goes by which
// record a piece came from, as the program can't.
fn survivors(
  records: [List<u8>],
  blocks: [Block],
  is_lost: fn(Int, Int) -> Bool,
) -> List<List<u8>> {
  var kept = List<List<u8>>(), number = 0, is_intact = true
  for index, block in blocks {
    for i, piece in block {
      if is_lost(index, i) { is_intact = false }
      if piece.mark is :whole | :last {
        if is_intact { kept.push(records[number]) }
        number += 1
        is_intact = true
      }
    }
  }

  kept
}

type Harm = wiped | scribbled

test "damaged blocks cost just the records that were in them, or that end the block before" (
  from: Style,
  to: Style,
  sizes: List<RecordSize>,
  cuts: List<Cut>,
  harms: List<(u8, Harm)>,
) {
  (records, blocks) = sent(from, sizes, cuts)
  if blocks.is_empty() { return }
  harm_at = Map.of(harms, ((place, harm)) => (Int(place) % blocks.size, harm))
  var input = List<u8>()
  for index, block in blocks {
    var bytes = from.encode_block(index + 1, block)
    match harm_at.get(index) {
      some(:wiped) => bytes = from.encode_block(index + 1, [])
      some(:scribbled) => bytes[from.first_offset() + 3] = '?'
      none => {}
    }

    input.append(bytes)
  }

  outcome = run(from.settings(), to.settings(), 4, input)
  intact = survivors(records, blocks, (index, i) => {
    harm_at.has(index) or (harm_at.has(index + 1) and i == blocks[index].size - 1)
  })

  expect outcome.output == to.encode(to.lay_out(4, intact.filter(record => to.accepts(record))))
  expect outcome.summary.damaged_blocks == harm_at.size

  // The rest of each record that was hit is accounted for.
  arrived = List.filled_by(blocks.size, index => {
    if harm_at.has(index) { 0 } else { blocks[index].sum(piece => piece.data.size) }
  })

  dropped = outcome.faults.sum(fault => {
    match fault {
      :broken_chain(broken, _) => broken.stretch.bytes
      :held_back(_, size, _) => size
      else => 0
    }
  })

  expect dropped == arrived.sum() - intact.sum(record => record.size)
}

type BlockCount = Int where 1 <= it <= 3

// Each record fills its blocks with a letter of its own, so no data can pass for a descriptor.
test "whatever data a block loses, the records before it come out, and none that wasn't sent" (
  style: Style,
  counts: List<BlockCount>,
  place: u8,
  amount: u8,
) {
  from = Style { ..style, split: :any }
  room = from.block_size() - from.first_offset() - from.descriptor_size()
  records = List.filled_by(counts.size, n => List.filled(counts[n] * room, u8('a' + n % 26)))
  blocks = from.lay_out(0, records)

  // What the last block loses can't be told from a cut at the end of the input.
  if blocks.size < 2 { return }
  harmed = Int(place) % (blocks.size - 1)
  end = (harmed + 1) * from.block_size()
  var input = from.encode(blocks)
  input.remove_range(end - 1 - Int(amount) % room, end)

  // Each record fills its blocks in the output too, so it can be looked for by itself.
  outcome = run(from.settings(), "block={room + 5},length=decimal", 4, input)
  expect outcome.summary.damaged_blocks > 0
  var rest = outcome.output[..]
  for n, record in records {
    count = counts[n]
    marks = if count == 1 { "0" } else { "1{"2".repeat(count - 2)}3" }
    written = marks.bytes.flat_map(mark => concat([[mark], (room + 5).zero_pad(4), record[..room]]))
    if counts[..n + 1].sum() <= harmed { expect rest.starts_with(written) }
    rest = rest.strip_prefix(written) else rest
  }

  expect rest.is_empty()
}

test "with numbered blocks, lost ones never join two records" (
  style: Style,
  to: Style,
  sizes: List<RecordSize>,
  cuts: List<Cut>,
  places: List<u8>,
) {
  from = Style { ..style, is_numbered: true }
  (records, blocks) = sent(from, sizes, cuts)
  if blocks.is_empty() { return }
  lost = Set.of(places.map(place => Int(place) % blocks.size))
  var input = List<u8>()
  for index, block in blocks {
    if not lost.has(index) { input.append(from.encode_block(index + 1, block)) }
  }

  outcome = run(from.settings(), to.settings(), 4, input)
  intact = survivors(records, blocks, (index, _) => lost.has(index))
  expect outcome.output == to.encode(to.lay_out(4, intact.filter(record => to.accepts(record))))

  // Each gap is reported, at the block that follows it.
  expect outcome.summary.out_of_sequence
    == lost.count(index => index + 1 < blocks.size and not lost.has(index + 1))
}

// Runs the program, and expects just the plain reader's records and faults. Returns the records.
// The last block lacks its final `missing` bytes.
fn compare(
  from: Style,
  to: Style,
  header_size: HeaderSize,
  arrivals: [Arrival],
  missing: Int = 0,
) -> List<List<u8>> {
  var input = model_reader.encode(from, arrivals)
  input.truncate(input.size - missing)
  var records = List<List<u8>>(), faults = List<Fault>()
  for finding in model_reader.read(from, arrivals, input.size) {
    match finding {
      :record(offset, data) => if to.accepts(data) {
        records.push(data)
      } else {
        faults.push(:too_long(offset, data.size, data.first_items(header_size)))
      }
      :held_back(offset, data) =>
        faults.push(:held_back(offset, data.size, data.first_items(header_size)))
      :empty(offset) => faults.push(:empty_record(offset))
      :broken(offset, pieces, ending) => {
        data = pieces.flat_map(piece => piece.data)
        has_first = pieces[0].mark is :first
        broken = Broken {
          stretch: chain.Stretch { offset, has_first, pieces: pieces.size, bytes: data.size },
          ending: chain.Ending.from_name(ending) else panic("no ending is called {ending}"),
        }

        faults.push(
          :broken_chain(broken, data.first_items(if has_first { header_size } else { 0 }))
        )
      }
      :damaged(offset, name, flaw_offset) => {
        flaw = block.Flaw.from_name(name) else panic("no flaw is called {name}")
        faults.push(:damaged_block(offset, flaw, flaw_offset))
      }
      :unfinished(offset, pieces) => faults.push(:unfinished_block(offset, pieces))
      :no_length(offset, bytes_left) => faults.push(:bad_block_length(offset, bytes_left))
      :misplaced(offset, number, expected, is_dropped) =>
        faults.push(:out_of_sequence(offset, number, expected, is_dropped))
    }
  }

  outcome = run(from.settings(), to.settings(), header_size, input)
  expect outcome.output == to.encode(to.lay_out(header_size, records))
  expect outcome.faults == faults
  expect outcome.summary == Summary {
    input_blocks: arrivals.size,
    input_bytes: input.size,
    output: summary.Space { ..outcome.summary.output, records: records.size },
    broken_chains: faults.count(
      fault => fault is :broken_chain(_, _) | :held_back(_, _, _) | :empty_record(_)
    ),
    damaged_blocks: faults.count(fault => {
      fault is :damaged_block(_, _, _) | :unfinished_block(_, _) | :bad_block_length(_, _)
    }),
    out_of_sequence: faults.count(fault => fault is :out_of_sequence(_, _, _, _)),
    too_long: faults.count(fault => fault is :too_long(_, _, _)),
  }

  records
}

fn arrivals_of(blocks: [Block], start: Int, end: Int) -> List<Arrival> {
  List.filled_by(end - start, i => Arrival { number: start + i + 1, block: blocks[start + i] })
}

test "with numbered blocks in any order, the plain reader's records come out, and were sent" (
  style: Style,
  to: Style,
  sizes: List<RecordSize>,
  cuts: List<Cut>,
  runs: List<(u8, u8)>,
) {
  from = Style { ..style, is_numbered: true }
  (records, blocks) = sent(from, sizes, cuts)
  if blocks.is_empty() { return }
  arrivals = runs.flat_map(((place, count)) => {
    start = Int(place) % blocks.size
    arrivals_of(blocks, start, min(start + Int(count), blocks.size))
  })

  // Even if the plain reader shared a mistake, no record may be made up, repeated or moved.
  var next = 0
  for record in compare(from, Style { ..to, split: :any }, 4, arrivals) {
    expect records[next..].has(record)
    next += (try records[next..].find(record)) + 1
  }
}

test "writing any numbered blocks again at once, any number of times, changes no output" (
  style: Style,
  to: Style,
  header_size: HeaderSize,
  sizes: List<RecordSize>,
  cuts: List<Cut>,
  places: List<u8>,
) {
  from = Style { ..style, is_numbered: true }
  (_, blocks) = sent(from, sizes, cuts)
  if blocks.is_empty() { return }
  var input = List<u8>()
  for index, block in blocks {
    copies = places.count(place => Int(place) % blocks.size == index)
    for _ in 0..=copies { input.append(from.encode_block(index + 1, block)) }
  }

  once = run(from.settings(), to.settings(), header_size, from.encode(blocks))
  retried = run(from.settings(), to.settings(), header_size, input)
  expect retried.output == once.output
  expect retried.summary == Summary {
    ..once.summary,
    input_blocks: blocks.size + places.size,
    input_bytes: input.size,
    out_of_sequence: places.size,
  }
}

test "a block that differs from the one before in any byte, or is cut short, is no retry" {
  first = "000110006a^^"
  var second = copy first.bytes
  at = each(0..12)
  if each(true, false) { second[at] += 1 } else { second.truncate(max(at, 1)) }
  outcome = run("{text_12},numbered=yes", text_12, 1, concat([first, second]))
  expect outcome.faults[0] is :broken_chain(Broken { ending: :damage | :next_record, .. }, _)
}

test "numbered blocks that are sent again cost only a record that was open at the time" (
  style: Style,
  to: Style,
  sizes: List<RecordSize>,
  cuts: List<Cut>,
  place: u8,
  count: u8,
) {
  from = Style { ..style, is_numbered: true }
  (records, blocks) = sent(from, sizes, cuts)
  if blocks.is_empty() { return }
  end = 1 + Int(place) % blocks.size
  start = end - 1 - Int(count) % end
  arrivals = arrivals_of(blocks, 0, end) + arrivals_of(blocks, start, blocks.size)

  // One block that's sent again is a retry, and costs nothing.
  var intact = copy records
  pieces = blocks[..end].flat_map(block => block)
  if end - start > 1 and pieces[pieces.size - 1].mark is :first | :middle {
    intact.remove(pieces.count(piece => piece.mark is :whole | :last))
  }

  expect compare(from, to, 4, arrivals) == intact.filter(record => to.accepts(record))
}

type Stride = Int where -2 <= it <= 3
type PieceSize = Int where 0 <= it <= 12

// A block with any marks at all. Its number is one more than the last, or else `stride` more.
data Jumble { stride: Stride?, pieces: List<(model.Mark, PieceSize)>, is_retried: Bool }

test "whatever the marks, numbers and end, the records and the report are the plain reader's" (
  from: Style,
  to: Style,
  header_size: HeaderSize,
  jumbles: List<Jumble>,
  place: u8,
) {
  var arrivals = List<Arrival>(), number = 0, serial = 0
  for jumble in jumbles {
    number = max(number + (jumble.stride else 1), 0)
    var block = List<model.Piece>()
    for (mark, size) in jumble.pieces {
      data = List.filled_by(size, i => u8((serial + i) % 256))
      serial += size
      if from.fits(block, size) { block.push(model.Piece { mark, data }) }
    }

    for _ in 0..=Int(jumble.is_retried) { arrivals.push(Arrival { number, block }) }
  }

  _ = compare(from, to, header_size, arrivals)

  // Each block in turn is the last, and is cut short.
  for i, Arrival { block, .. } in arrivals {
    if block.is_empty() { continue }
    missing = 1 + Int(place) % (from.encode_block(1, block).size - 1)
    _ = compare(from, to, header_size, arrivals[..i + 1], missing)
  }
}

test "every order of four numbered blocks is the plain reader's" {
  style = Style {
    notation: :decimal,
    counts_descriptor: true,
    alignment: 1,
    spare: 5,
    split: :any,
    is_sized: false,
    is_numbered: true,
  }

  // The middle blocks each end one record and begin another, so their marks can't tell them apart.
  blocks = style.lay_out(0, model.records([14, 6, 6, 2]))
  expect blocks.size == 4
  expect blocks[1..3].all(block => block.map(piece => piece.mark) == [:last, :first])
  for order in 0..256 {
    indexes = [order % 4, order / 4 % 4, order / 16 % 4, order / 64]
    _ = compare(style, style, 2, indexes.flat_map(i => arrivals_of(blocks, i, i + 1)))
  }
}

test "the next block's number is seen even if a read ends just before it" {
  // The first read is of 4 KB.
  blocks = ["000100006a", "000300006c", "000200006b"]
  size = each(2048, 4096)
  input = blocks.map(block => block.pad_end(size, '^')).join("")
  outcome = run("block={size},length=decimal,numbered=yes", text_12, 1, input)
  expect outcome.output == "00006a00006b".bytes
  expect outcome.faults == [:out_of_sequence(size, 3, 2, true)]
}

test "a chain crosses the place where decimal numbers wrap, unless a block is lost there" {
  start = "400000006a^^800000006b^^999910006c^^"
  outcome = run("{text_12},numbered=yes", text_12, 1, start + "000020006d^^000130006e^^")
  expect outcome.output == "00006a00006b00008cde^^^^".bytes and outcome.faults.size == 3

  lost = run("{text_12},numbered=yes", text_12, 1, start + "000130006e^^")
  expect lost.output == "00006a00006b".bytes
  expect lost.faults[3..]
    is [:broken_chain(_, _), :out_of_sequence(36, 1, 0, false), :broken_chain(_, _)]
}

test "an input that's cut anywhere gives the records before the cut, but for one held back" (
  from: Style,
  to: Style,
  sizes: List<RecordSize>,
  cuts: List<Cut>,
  place: u16,
) {
  (records, blocks) = sent(from, sizes, cuts)
  input = from.encode(blocks)
  cut = Int(place) % (input.size + 1)
  var complete = 0, start = 0, expected = List<Fault>(), follows_record = false, held = 0
  for block in blocks {
    block_end = start + from.encode_block(1, block).size
    var at = start + from.first_offset(), pieces = 0
    for piece in block {
      end = at + from.descriptor_size() + piece.data.size
      needed = if from.is_sized { block_end } else { end }
      if needed <= cut and piece.mark is :whole | :last { complete += 1 }
      if end <= cut { pieces += 1 }
      at = end.round_up(from.alignment)
    }

    if start < cut < block_end {
      expected.push(cut_fault(from, start, cut, pieces))
      held = Int(follows_record and (from.is_sized or pieces == 0))
    }

    start = block_end
    follows_record = block[block.size - 1].mark is :whole | :last
  }

  outcome = run(from.settings(), to.settings(), 4, input[..cut])
  kept = records[..complete - held].filter(record => to.accepts(record))
  expect outcome.output == to.encode(to.lay_out(4, kept))
  expect outcome.summary.damaged_blocks == expected.size
  expect outcome.faults.count(fault => fault is :held_back(_, _, _)) == held
  expect outcome.faults.filter(
    fault => fault is not :broken_chain(_, _) | :held_back(_, _, _) | :too_long(_, _, _)
  ) == expected
}

// The fault for a block that's cut short after this many complete pieces.
fn cut_fault(style: Style, start: Size, cut: Size, pieces: Size) -> Fault {
  if style.is_sized and cut - start < 4 { return :bad_block_length(start, cut - start) }
  if style.is_sized or cut - start < style.first_offset() {
    return :damaged_block(start, :cut_short, cut)
  }

  :unfinished_block(start, pieces)
}

test "a block's length that's too great doesn't turn the next block into a record" {
  input: List<u8> = [0, 99, 0, 0, 0, 5, 0, 0, 'a', 0, 9, 0, 0, 0, 5, 0, 0, 'b']
  outcome = run("block=200,sized=yes", "block=200", 1, input)
  expect outcome.output.is_empty() and outcome.faults == [:damaged_block(0, :cut_short, 18)]
}

const text_12 = "block=12,length=decimal"

test "a length that takes in the next record's bytes spoils its whole block" {
  outcome = run("block=20,length=decimal", text_12, 1, "00015aa00008bbbccc^^00006d^^^^^^^^^^^^^^")
  expect outcome.output == "00006d^^^^^^".bytes
  expect outcome.faults == [:damaged_block(0, :stray_bytes, 15)]
}

test "pieces may be empty but records may not, and a block may have several of one record" {
  input = "100052000520006a^^^^"
    + "20006b20006c30005^^^"
    + "100053000510006d^^^^"
    + "30006e00005^^^^^^^^^"
  outcome = run("block=20,length=decimal", text_12, 2, input)
  expect outcome.output == "00008abc^^^^00007de^^^^^".bytes
  expect outcome.faults == [:empty_record(40), :empty_record(66)]
}

test "a chain of empty pieces is still reported if it breaks" {
  outcome = run(text_12, text_12, 2, "1000520005^^00006a30005^")
  expect outcome.output == "00006a^^^^^^".bytes
  expect outcome.faults.map(fault => fault.message()) == [
    "byte 0: broken chain: no last piece before the next record; dropped 2 pieces with 0 bytes",
    "byte 18: broken chain: no first piece; dropped 1 piece with 0 bytes",
  ]
}

test "a broken chain is named by its own header, even one that came in parts" {
  outcome = run(text_12, text_12, 3, "10006a20006b20007cd^^^^^10007xy^^^^^00006z30006w")
  expect outcome.output == "00006z^^^^^^".bytes
  expect outcome.faults.map(fault => copy fault.message().cut(';').0) == [
    `byte 0: broken chain "abc": no last piece before the next record`,
    `byte 24: broken chain "xy": no last piece before the next record`,
    "byte 42: broken chain: no first piece",
  ]
}

test "after a block's impossible length, the rest is reported and not guessed at" {
  input = "001600006a10006b001730006c001000006d"
  outcome = run("block=16,length=decimal,sized=yes", text_12, 1, input)
  expect outcome.output == "00006a^^^^^^".bytes
  expect outcome.faults
    is [:broken_chain(Broken { ending: :damage, .. }, _), :bad_block_length(16, 20)]
  expect outcome.summary.input_bytes == input.size and outcome.summary.damaged_blocks == 1
}

test "a block whose number can't be read is dropped, and still has its place in the sequence" {
  outcome = run("{text_12},numbered=yes", text_12, 1, "000100006a^^00?200006b^^000300006c^^")
  expect outcome.output == "00006c^^^^^^".bytes
  expect outcome.faults == [:held_back(4, 1, "a".bytes), :damaged_block(12, :bad_number, 12)]
}

test "a record that's held back counts as one broken chain, even if it's too long as well" {
  input = each("00012abcdefg", "10007ab^^^^^30010cdefg^^") + "????????????"
  outcome = run(text_12, "block=8,split=never", 3, input)
  expect outcome.faults[0] == :held_back(0, 7, "abc".bytes) and outcome.faults.size == 2
  expect outcome.summary.broken_chains == 1 and outcome.summary.too_long == 0
}

test "a block that's out of sequence holds a record back only if it's cut short and dropped" {
  (next, output) =
    each(("000100006b^^", "00006a^^^^^^"), ("000300006b^", "00006a00006b"), ("000100006b^", ""))

  expect run("{text_12},numbered=yes", text_12, 1, "000100006a^^" + next).output == output.bytes
}

test "a retry vouches for the block before it, even if damage follows" {
  input = "000100006a^^000100006a^^????????????"
  expect run("{text_12},numbered=yes", text_12, 1, input).output == "00006a^^^^^^".bytes
}

test "a cut block keeps its pieces if a block that's out of sequence follows the damaged one" {
  input = "000100006a^^????????????000100006a^^000300006c^"
  expect run("{text_12},numbered=yes", text_12, 1, input).output == "00006c^^^^^^".bytes
}

// One record in blocks of 9,000 bytes, which is more than the spool keeps in memory.
fn long_record(letter: Str, is_finished: Bool) -> Text {
  data = letter.repeat(8_995)
  "19000{data}" + "29000{data}".repeat(18) + if is_finished { "39000{data}" } else { "" }
}

const text_9000 = "block=9000,length=decimal"

test "a long chain that breaks leaves nothing behind" {
  input = long_record("a", true) + long_record("b", false) + long_record("c", true)
  outcome = run(text_9000, text_9000, 2, input)
  expect outcome.output == (long_record("a", true) + long_record("c", true)).bytes
  expect outcome.summary.broken_chains == 1
  expect Fs.files.keys() == ["in"]
}

test "long records come back from blocks of any size, each with its own bytes" {
  // The second is shorter than the first, whose bytes are still in the spool's file.
  var rng = random.new(1), input = List<u8>()
  for middles in [20, 15, 0] {
    for mark in "1{"2".repeat(middles)}3".chars {
      input.extend("{mark}9000")
      input.append(List.filled_by(8_995, _ => u8(rng.below(256))))
    }
  }

  other = "block={each(255, 256, 6000, 32_768, 65_535)},length={each("be16", "le16")},sized=yes"
  there = run(text_9000, other, 2, input)
  back = run(other, text_9000, 2, there.output)
  expect back.output == input and there.faults == [] and back.faults == []
}

type Given = length | serial | both
type SmallSerial = Int where 0 <= it <= 12
type Slip = next | jump(SmallSerial) | stated(Stride) | smudged(HeaderSize) | only(HeaderSize)

// Each return has its length in three digits, a letter, and its serial in two digits. Its serial is
// one more than the last, and it's sound, unless it has a slip.
fn tax_returns(drafts: [(RecordSize, Slip)]) -> List<List<u8>> {
  var records = List<List<u8>>(), serial = -1
  for (body, slip) in drafts {
    serial = if slip is :jump(other) { other } else { (serial + 1) % 13 }
    stated = 5 + body + if slip is :stated(error) { error } else { 0 }
    var record = "{stated.zero_pad(3)}x{serial.zero_pad(2)}{"7".repeat(body - 1)}".into_bytes()
    if slip is :smudged(at) and at < record.size { record[at] = ' ' }
    if slip is :only(size) { record.truncate(max(size, 1)) }
    records.push(record)
  }

  records
}

fn rules_for(given: Given, unsent: [SmallSerial]) -> Rules {
  Rules {
    length: if given is :serial { none } else { Place { at: 0, width: 3 } },
    serial: if given is :length { none } else { Place { at: 4, width: 2 } },
    expected: List
      .filled_by(14, serial => serial)
      .filter(serial => not unsent.any(other => other == serial)),
  }
}

// Each serial is given by itself, so the program has to join them into runs.
fn checks_for(rules: Rules) -> Checks {
  roll = serials.parse(rules.expected.map(serial => "{serial}").join(","), 2)
  Checks {
    length: rules.length.map(place => Field { at: place.at, width: place.width }),
    serials: rules.serial.map(place => Serials {
      field: Field { at: place.at, width: place.width },
      roll,
    }),
  }
}

test "whatever returns state and whichever blocks are harmed, the checks are the plain ones" (
  from: Style,
  to: Style,
  drafts: List<(RecordSize, Slip)>,
  unsent: List<SmallSerial>,
  cuts: List<Cut>,
  harms: List<(u8, Bool)>,
) {
  rules = rules_for(each(Given.all), unsent)
  records = tax_returns(drafts).filter(record => from.accepts(record))
  blocks = if each(true, false) { from.lay_out(0, records) } else { from.scatter(cuts, records) }
  var arrivals = arrivals_of(blocks, 0, blocks.size)
  for (place, is_lost) in harms.first_items(each(0, 3)) {
    if arrivals.is_empty() { break }
    index = Int(place) % arrivals.size
    if is_lost { _ = arrivals.remove(index) } else { arrivals[index].block = [] }
  }

  input = model_reader.encode(from, arrivals)
  var written = List<List<u8>>(), rejections = List<Text>(), too_long = 0
  for finding in model_reader.read(from, arrivals, input.size) {
    :record(offset, record) = finding else continue
    if rules.objection(record, written) is some(words) {
      header = codec.escape_bytes(record.first_items(6))
      rejections.push("byte {offset}: rejected \"{header}\": {words}; dropped it")
    } else if to.accepts(record) {
      written.push(record)
    } else {
      too_long += 1
    }
  }

  outcome = run(from.settings(), to.settings(), 6, input, checks_for(rules))
  missing = rules.missing(written)
  expect outcome.output == to.encode(to.lay_out(6, written))
  expect messages(outcome, fault => fault is :rejected(_, _, _)) == rejections
  expect messages(outcome, fault => fault is :missing(_, _))
    == model_checks.runs(missing, 2).map(run => "missing {run}")

  // What's broken, empty or held back is reported just as it is without the checks.
  unchecked = run(from.settings(), to.settings(), 6, input)
  expect messages(
    outcome,
    fault => fault is not :rejected(_, _, _) | :missing(_, _) | :too_long(_, _, _),
  ) == messages(unchecked, fault => fault is not :too_long(_, _, _))
  expect outcome.summary == Summary {
    ..unchecked.summary,
    output: outcome.summary.output,
    too_long,
    rejected: rejections.size,
    missing: missing.size,
  }

  // Even if the plain checks shared a mistake, no serial may be lost, doubled or made up.
  if rules.serial is some(place) {
    expect (written.filter_map(record => model_checks.number_at(record, place)) + missing).sorted()
      == rules.expected
  }
}

fn messages(outcome: Outcome, is_wanted: fn(Fault) -> Bool) -> List<Text> {
  outcome.faults.filter(is_wanted).map(fault => fault.message())
}

test "a return that's too long is missing, and its serial and lower ones may still come" {
  input = "00015010x05abcd" + "00011006x04^^^^" + "00011006x05^^^^" + "00015010x05abcd"
  checks = checks_for(Rules { ..rules_for(:both, []), expected: [4, 5] })
  outcome = run("block=15,length=decimal", "{text_12},split=never", 6, input, checks)
  expect outcome.output == "00011006x04^00011006x05^".bytes
  expect outcome.faults is [:too_long(0, 10, _), :rejected(45, :out_of_order, _)]
  expect run(
    "block=15,length=decimal",
    "{text_12},split=never",
    6,
    input[..15],
    checks,
  ).summary.missing == 2
}

test "a return that waits in a file is checked by its own header and its whole size" {
  first = "19000179900" + "a".repeat(8_989)
  (sound, short) =
    (first + long_record("a", true)[9000..], first + long_record("a", true)[18_000..])
  outcome =
    run(text_9000, text_9000, 6, short + sound, Checks { length: Field { at: 0, width: 6 } })
  expect outcome.output == sound.bytes
  expect outcome.faults == [:rejected(0, :wrong_length(179_900, 170_905), "179900".bytes)]
}
