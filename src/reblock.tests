// Whole runs, compared with the plain writer and reader. They're generated with small blocks, so
// that most records are split. reblock_cases.tests has worked cases, and reblock_checks.tests has
// the checks on headers.
import system { FakeDisk }
import ./block
import ./chain { Broken }
import ./model { Block, Cut, HeaderSize, RecordSize, Style }
import ./model_reader { Arrival }
import ./whole_runs { arrivals_of, blocks_from_each_sender, run }

with Fs, Disk, FileInfo, FileControl = FakeDisk.new()

type Harm = wiped | scribbled
type BlockCount = Int where 1 <= it <= 3
type Stride = Int where -2 <= it <= 3
type PieceSize = Int where 0 <= it <= 12

// A block with any marks at all. Its number is one more than the last, or else `stride` more.
data Jumble { stride: Stride?, pieces: List<(model.Mark, PieceSize)>, is_retried: Bool }

// The records of these sizes that the sender can send, and its blocks.
fn sent(from: Style, sizes: [RecordSize], cuts: [Cut]) -> (List<List<u8>>, List<Block>) {
  records = model.records(sizes).filter(record => from.accepts(record))
  (records, blocks_from_each_sender(from, records, cuts))
}

// The records that have no lost piece, given by its block's index and its own. It goes by which
// record a piece came from, as the program can't.
fn survivors(
  records: [List<u8>],
  blocks: [Block],
  is_lost: fn(Int, Int) -> Bool,
) -> List<List<u8>> {
  var kept = List<List<u8>>(), number = 0, is_intact = true
  for index, block in blocks {
    for i, piece in block {
      if is_lost(index, i) { is_intact = false }
      if piece.mark is :whole | :last {
        if is_intact { kept.push(records[number]) }
        number += 1
        is_intact = true
      }
    }
  }

  kept
}

// The fault for a block that's cut short after this many complete pieces.
fn cut_fault(style: Style, start: Size, cut: Size, pieces: Size) -> Fault {
  if style.is_sized and cut - start < 4 { return :bad_block_length(start, cut - start) }
  if style.is_sized or cut - start < style.first_offset() {
    return :damaged_block(start, :cut_short, cut)
  }

  :unfinished_block(start, pieces)
}

// Runs the program, and expects just the plain reader's records and faults. Returns the records.
// The last block lacks its final `missing` bytes.
fn compare(
  from: Style,
  to: Style,
  header_size: HeaderSize,
  arrivals: [Arrival],
  missing: Int = 0,
) -> List<List<u8>> {
  var input = model_reader.encode(from, arrivals)
  input.truncate(input.size - missing)
  var records = List<List<u8>>(), faults = List<Fault>()
  for finding in model_reader.read(from, arrivals, input.size) {
    match finding {
      :record(offset, data) => if to.accepts(data) {
        records.push(data)
      } else {
        faults.push(:too_long(offset, data.size, data.first_items(header_size)))
      }
      :held_back(offset, data) =>
        faults.push(:held_back(offset, data.size, data.first_items(header_size)))
      :empty(offset) => faults.push(:empty_record(offset))
      :broken(offset, pieces, ending) => {
        data = pieces.flat_map(piece => piece.data)
        has_first = pieces[0].mark is :first
        broken = Broken {
          stretch: chain.Stretch { offset, has_first, pieces: pieces.size, bytes: data.size },
          ending: chain.Ending.from_name(ending) else panic("no ending is called {ending}"),
        }

        faults.push(
          :broken_chain(broken, data.first_items(if has_first { header_size } else { 0 }))
        )
      }
      :damaged(offset, name, flaw_offset) => {
        flaw = block.Flaw.from_name(name) else panic("no flaw is called {name}")
        faults.push(:damaged_block(offset, flaw, flaw_offset))
      }
      :unfinished(offset, pieces) => faults.push(:unfinished_block(offset, pieces))
      :no_length(offset, bytes_left) => faults.push(:bad_block_length(offset, bytes_left))
      :misplaced(offset, number, expected, is_dropped) =>
        faults.push(:out_of_sequence(offset, number, expected, is_dropped))
    }
  }

  outcome = run(from.settings(), to.settings(), header_size, input)
  expect outcome.output == to.encode(to.lay_out(header_size, records))
  expect outcome.faults == faults
  expect outcome.summary == Summary {
    input_blocks: arrivals.size,
    input_bytes: input.size,
    output: summary.Space { ..outcome.summary.output, records: records.size },
    broken_chains: faults.count(
      fault => fault is :broken_chain(_, _) | :held_back(_, _, _) | :empty_record(_)
    ),
    damaged_blocks: faults.count(fault => {
      fault is :damaged_block(_, _, _) | :unfinished_block(_, _) | :bad_block_length(_, _)
    }),
    out_of_sequence: faults.count(fault => fault is :out_of_sequence(_, _, _, _)),
    too_long: faults.count(fault => fault is :too_long(_, _, _)),
  }

  records
}

// Sound inputs

test "a sound input gives the plain writer's blocks, and their true totals" (
  from: Style,
  to: Style,
  header_size: HeaderSize,
  sizes: List<RecordSize>,
  cuts: List<Cut>,
) {
  (records, blocks) = sent(from, sizes, cuts)
  input = from.encode(blocks)
  outcome = run(from.settings(), to.settings(), header_size, input)

  kept = records.filter(record => to.accepts(record))
  expected = to.lay_out(header_size, kept)
  expect outcome.output == to.encode(expected)

  pieces = expected.flat_map(block => block)
  data_bytes = kept.sum(record => record.size)
  control_bytes = pieces.size * to.descriptor_size() + expected.size * to.prefix_size()
  expect outcome.summary == Summary {
    input_blocks: blocks.size,
    input_bytes: input.size,
    output: summary.Space {
      records: kept.size,
      split_records: pieces.count(piece => piece.mark is :first),
      blocks: expected.size,
      data_bytes,
      control_bytes,
      filler_bytes: outcome.output.size - data_bytes - control_bytes,
    },
    too_long: records.size - kept.size,
  }

  refused = records.filter(record => not to.accepts(record))
  expect outcome.faults.size == refused.size
  for i, record in refused {
    expect outcome.faults[i] is :too_long(_, size, header)
      and size == record.size
      and header == record[..header_size]
  }
}

test "changing the output's fill changes its filler bytes, and nothing else" (
  from: Style,
  to: Style,
  fill: model.Fill,
  header_size: HeaderSize,
  sizes: List<RecordSize>,
  cuts: List<Cut>,
) {
  other = Style { ..to, fill }
  input = from.encode(sent(from, sizes, cuts).1)
  before = run(from.settings(), to.settings(), header_size, input)
  after = run(from.settings(), other.settings(), header_size, input)
  expect after.faults == before.faults and after.summary == before.summary
  expect after.output.size == before.output.size

  var changed = 0
  for at, byte in before.output {
    if after.output[at] == byte { continue }
    expect byte == to.filler() and after.output[at] == other.filler()
    changed += 1
  }

  expect changed
    == if other.filler() == to.filler() { 0 } else { before.summary.output.filler_bytes }
}

test "a return keeps its bytes, even if it ends in the filler or has nothing else" (
  from: Style,
  to: Style,
  drafts: List<(HeaderSize, RecordSize)>,
  cuts: List<Cut>,
) {
  filler = each(from, to).filler()
  records = drafts
    .map(((others, size)) => concat(["x".repeat(others), List.filled(size, filler)]))
    .filter(record => from.accepts(record) and to.accepts(record))
  blocks = blocks_from_each_sender(from, records, cuts)
  expect compare(from, to, 4, arrivals_of(blocks, 0, blocks.size)) == records
}

// Damaged inputs

test "damaged blocks cost just the records that were in them, or that end the block before" (
  from: Style,
  to: Style,
  sizes: List<RecordSize>,
  cuts: List<Cut>,
  harms: List<(u8, Harm)>,
) {
  (records, blocks) = sent(from, sizes, cuts)
  if blocks.is_empty() { return }
  harm_at = Map.of(harms, ((place, harm)) => (Int(place) % blocks.size, harm))
  var input = List<u8>()
  for index, block in blocks {
    var bytes = from.encode_block(index + 1, block)
    match harm_at.get(index) {
      some(:wiped) => bytes = from.encode_block(index + 1, [])
      some(:scribbled) => bytes[from.first_offset() + 3] = '?'
      none => {}
    }

    input.append(bytes)
  }

  outcome = run(from.settings(), to.settings(), 4, input)
  intact = survivors(records, blocks, (index, i) => {
    harm_at.has(index) or (harm_at.has(index + 1) and i == blocks[index].size - 1)
  })

  expect outcome.output == to.encode(to.lay_out(4, intact.filter(record => to.accepts(record))))
  expect outcome.summary.damaged_blocks == harm_at.size

  // The rest of each record that was hit is accounted for.
  arrived = List.filled_by(blocks.size, index => {
    if harm_at.has(index) { 0 } else { blocks[index].sum(piece => piece.data.size) }
  })

  dropped = outcome.faults.sum(fault => {
    match fault {
      :broken_chain(broken, _) => broken.stretch.bytes
      :held_back(_, size, _) => size
      else => 0
    }
  })

  expect dropped == arrived.sum() - intact.sum(record => record.size)
}

// Each record fills its blocks with a letter of its own, so no data can pass for a descriptor.
test "whatever data a block loses, the records before it come out, and none that wasn't sent" (
  style: Style,
  counts: List<BlockCount>,
  place: u8,
  amount: u8,
) {
  from = Style { ..style, split: :any }
  room = from.block_size() - from.first_offset() - from.descriptor_size()
  records = List.filled_by(counts.size, n => List.filled(counts[n] * room, u8('a' + n % 26)))
  blocks = from.lay_out(0, records)

  // What the last block loses can't be told from a cut at the end of the input.
  if blocks.size < 2 { return }
  harmed = Int(place) % (blocks.size - 1)
  end = (harmed + 1) * from.block_size()
  var input = from.encode(blocks)
  input.remove_range(end - 1 - Int(amount) % room, end)

  // Each record fills its blocks in the output too, so it can be looked for by itself.
  outcome = run(from.settings(), "block={room + 5},length=decimal", 4, input)
  expect outcome.summary.damaged_blocks > 0
  var rest = outcome.output[..]
  for n, record in records {
    count = counts[n]
    marks = if count == 1 { "0" } else { "1{"2".repeat(count - 2)}3" }
    written = marks.bytes.flat_map(mark => concat([[mark], (room + 5).zero_pad(4), record[..room]]))
    if counts[..n + 1].sum() <= harmed { expect rest.starts_with(written) }
    rest = rest.strip_prefix(written) else rest
  }

  expect rest.is_empty()
}

test "an input that's cut anywhere gives the records before the cut, but for one held back" (
  from: Style,
  to: Style,
  sizes: List<RecordSize>,
  cuts: List<Cut>,
  place: u16,
) {
  (records, blocks) = sent(from, sizes, cuts)
  input = from.encode(blocks)
  cut = Int(place) % (input.size + 1)
  var complete = 0, start = 0, expected = List<Fault>(), follows_record = false, held = 0
  for block in blocks {
    block_end = start + from.encode_block(1, block).size
    var at = start + from.first_offset(), pieces = 0
    for piece in block {
      end = at + from.descriptor_size() + piece.data.size
      needed = if from.is_sized { block_end } else { end }
      if needed <= cut and piece.mark is :whole | :last { complete += 1 }
      if end <= cut { pieces += 1 }
      at = end.round_up(from.alignment)
    }

    if start < cut < block_end {
      expected.push(cut_fault(from, start, cut, pieces))
      held = Int(follows_record and (from.is_sized or pieces == 0))
    }

    start = block_end
    follows_record = block[block.size - 1].mark is :whole | :last
  }

  outcome = run(from.settings(), to.settings(), 4, input[..cut])
  kept = records[..complete - held].filter(record => to.accepts(record))
  expect outcome.output == to.encode(to.lay_out(4, kept))
  expect outcome.summary.damaged_blocks == expected.size
  expect outcome.faults.count(fault => fault is :held_back(_, _, _)) == held
  expect outcome.faults.filter(
    fault => fault is not :broken_chain(_, _) | :held_back(_, _, _) | :too_long(_, _, _)
  ) == expected
}

test "whatever the marks, numbers and end, the records and the report are the plain reader's" (
  from: Style,
  to: Style,
  header_size: HeaderSize,
  jumbles: List<Jumble>,
  place: u8,
) {
  var arrivals = List<Arrival>(), number = 0, serial = 0
  for jumble in jumbles {
    number = max(number + (jumble.stride else 1), 0)
    var block = List<model.Piece>()
    for (mark, size) in jumble.pieces {
      data = List.filled_by(size, i => u8((serial + i) % 256))
      serial += size
      if from.fits(block, size) { block.push(model.Piece { mark, data }) }
    }

    for _ in 0..=Int(jumble.is_retried) { arrivals.push(Arrival { number, block }) }
  }

  _ = compare(from, to, header_size, arrivals)

  // Each block in turn is the last, and is cut short.
  for i, Arrival { block, .. } in arrivals {
    if block.is_empty() { continue }
    missing = 1 + Int(place) % (from.encode_block(1, block).size - 1)
    _ = compare(from, to, header_size, arrivals[..i + 1], missing)
  }
}

// Numbered blocks that are lost, moved or repeated

test "with numbered blocks, lost ones never join two records" (
  style: Style,
  to: Style,
  sizes: List<RecordSize>,
  cuts: List<Cut>,
  places: List<u8>,
) {
  from = Style { ..style, is_numbered: true }
  (records, blocks) = sent(from, sizes, cuts)
  if blocks.is_empty() { return }
  lost = Set.of(places.map(place => Int(place) % blocks.size))
  var input = List<u8>()
  for index, block in blocks {
    if not lost.has(index) { input.append(from.encode_block(index + 1, block)) }
  }

  outcome = run(from.settings(), to.settings(), 4, input)
  intact = survivors(records, blocks, (index, _) => lost.has(index))
  expect outcome.output == to.encode(to.lay_out(4, intact.filter(record => to.accepts(record))))

  // Each gap is reported, at the block that follows it.
  expect outcome.summary.out_of_sequence
    == lost.count(index => index + 1 < blocks.size and not lost.has(index + 1))
}

test "with numbered blocks in any order, the plain reader's records come out, and were sent" (
  style: Style,
  to: Style,
  sizes: List<RecordSize>,
  cuts: List<Cut>,
  runs: List<(u8, u8)>,
) {
  from = Style { ..style, is_numbered: true }
  (records, blocks) = sent(from, sizes, cuts)
  if blocks.is_empty() { return }
  arrivals = runs.flat_map(((place, count)) => {
    start = Int(place) % blocks.size
    arrivals_of(blocks, start, min(start + Int(count), blocks.size))
  })

  // Even if the plain reader shared a mistake, no record may be made up, repeated or moved.
  var next = 0
  for record in compare(from, Style { ..to, split: :any }, 4, arrivals) {
    expect records[next..].has(record)
    next += (try records[next..].find(record)) + 1
  }
}

test "every order of four numbered blocks is the plain reader's" {
  style = Style {
    notation: :decimal,
    counts_descriptor: true,
    alignment: 1,
    spare: 5,
    split: :any,
    is_sized: false,
    is_numbered: true,
  }

  // The middle blocks each end one record and begin another, so their marks can't tell them apart.
  blocks = style.lay_out(0, model.records([14, 6, 6, 2]))
  expect blocks.size == 4
  expect blocks[1..3].all(block => block.map(piece => piece.mark) == [:last, :first])
  for order in 0..256 {
    indexes = [order % 4, order / 4 % 4, order / 16 % 4, order / 64]
    _ = compare(style, style, 2, indexes.flat_map(i => arrivals_of(blocks, i, i + 1)))
  }
}

test "writing any numbered blocks again at once, any number of times, changes no output" (
  style: Style,
  to: Style,
  header_size: HeaderSize,
  sizes: List<RecordSize>,
  cuts: List<Cut>,
  places: List<u8>,
) {
  from = Style { ..style, is_numbered: true }
  (_, blocks) = sent(from, sizes, cuts)
  if blocks.is_empty() { return }
  var input = List<u8>()
  for index, block in blocks {
    copies = places.count(place => Int(place) % blocks.size == index)
    for _ in 0..=copies { input.append(from.encode_block(index + 1, block)) }
  }

  once = run(from.settings(), to.settings(), header_size, from.encode(blocks))
  retried = run(from.settings(), to.settings(), header_size, input)
  expect retried.output == once.output
  expect retried.summary == Summary {
    ..once.summary,
    input_blocks: blocks.size + places.size,
    input_bytes: input.size,
    out_of_sequence: places.size,
  }
}

test "numbered blocks that are sent again cost only a record that was open at the time" (
  style: Style,
  to: Style,
  sizes: List<RecordSize>,
  cuts: List<Cut>,
  place: u8,
  count: u8,
) {
  from = Style { ..style, is_numbered: true }
  (records, blocks) = sent(from, sizes, cuts)
  if blocks.is_empty() { return }
  end = 1 + Int(place) % blocks.size
  start = end - 1 - Int(count) % end
  arrivals = arrivals_of(blocks, 0, end) + arrivals_of(blocks, start, blocks.size)

  // One block that's sent again is a retry, and costs nothing.
  var intact = copy records
  pieces = blocks[..end].flat_map(block => block)
  if end - start > 1 and pieces[pieces.size - 1].mark is :first | :middle {
    intact.remove(pieces.count(piece => piece.mark is :whole | :last))
  }

  expect compare(from, to, 4, arrivals) == intact.filter(record => to.accepts(record))
}
