// Streams records from a sender's blocks into a receiver's.
import file_changes { Spool }
import io
import ./assembler { Assembler, InputPiece }
import ./block { Damage }
import ./chain { is_open }
import ./checks { Checks }
import ./convention { Convention }
import ./fault { Fault }
import ./layout { Piece }
import ./numbering { Number }
import ./receiver { Receiver }
import ./sequence { Sequence }
import ./summary { Summary }

// Two blocks of the largest size.
const spool_memory = 128 * 1024

// Passes each block of the output to `emit`, and each fault to `report` as soon as it's found.
pub fn reblock(
  edit input: io.Reader,
  sender: Convention,
  receiver: Receiver,
  checks: Checks?,
  spool_folder: Path,
  emit: fn([u8]) fails io.Error,
  report: fn(Fault),
) -> Summary {
  file_changes.spool_with(spool_folder, spool_memory, (edit spool) => {
    var job = Job {
      sender,
      sequence: Sequence(sender.format.notation),
      assembler: Assembler(receiver, checks),
    }

    job.take_input(edit input, edit spool, emit, report)
    job.assembler.finish(emit, report)
    Summary { ..job.assembler.summary, input_blocks: job.blocks, input_bytes: input.position() }
  })
}

// Returns how many bytes were left.
fn skip_rest(edit input: io.Reader) -> Size {
  start = input.position()
  while input.fill(1) > 0 { input.skip(input.buffered().size) }
  input.position() - start
}

type Job { sender: Convention, sequence: Sequence, assembler: Assembler, blocks: Size = 0 }
  claim @sequence.notation == @sender.format.notation

  // The sequence allows for a damaged block's number, so no chain may be open after one.
  claim @sequence.unread == 0 or @assembler.chain.marks == [] or not @sender.framing.is_numbered

fn Job.take_input(
  edit self,
  edit input: io.Reader,
  edit spool: Spool,
  emit: fn([u8]) fails io.Error,
  report: fn(Fault),
) {
  proved require @assembler.is_held_in(spool)
  claim if succeeds { @assembler.chain.pending_bytes() == 0 }

  var pieces = List<Piece>(), follows_damage = false

  // A block stays at the front of the buffer, and its last piece waits, until the next is read.
  var previous_size: Size = 0, waiting: Piece? = none

  // This reads as far as the number of the block after.
  reach = @sender.block_size + @sender.framing.prefix_size()
  while input.fill(previous_size + reach) > previous_size {
    invariant @assembler.is_held_in(spool)

    (previous, bytes) = (input.buffered()[..previous_size], input.buffered()[previous_size..])
    offset = Size(input.position() + previous_size)
    @blocks += 1

    // Searching for the next block could mistake a record's data for one.
    size = block.size_of_next(@sender, bytes) else break
    is_cut = bytes.size < size
    reading = read_block(@sender, size, bytes, follows_damage, edit pieces)
    if waiting.take() is some(piece) {
      is_suspect = @casts_doubt(reading, is_cut, pieces)
      @assembler.add(
        input_piece(piece, input.position(), previous, is_suspect),
        edit spool,
        emit,
        report,
      )
    }

    if @admit_block(offset, size, bytes, previous, reading, report) {
      if not is_cut { waiting = pieces.pop() }
      for piece in pieces {
        @assembler.add(input_piece(piece, offset, bytes, false), edit spool, emit, report)
      }

      if is_cut {
        @assembler.interrupt(:unfinished_block(offset, pieces.size), report)
      }
    }

    follows_damage = reading is :damaged(_)
    input.skip(replace(edit previous_size, min(size, bytes.size)))
  }

  has_bad_length = input.buffered().size > previous_size
  if waiting is some(piece) {
    last = input_piece(piece, input.position(), input.buffered(), has_bad_length)
    @assembler.add(last, edit spool, emit, report)
  }

  input.skip(previous_size)
  if has_bad_length {
    offset = Size(input.position())
    @assembler.interrupt(:bad_block_length(offset, skip_rest(edit input)), report)
  }

  @assembler.end_input(report)
}

// Whether this block suggests that the one before it lost bytes. That one would have taken in the
// start of this one, and may still look sound.
inline fn Job.casts_doubt(self, reading: Reading, is_cut: Bool, pieces: [Piece]) -> Bool {
  :readable(found) = reading else return true
  is_cut and (pieces.is_empty() or (found is some(number) and @sequence.is_behind(number)))
}

// Returns whether a block's pieces may be used. `bytes` may go on past the block, and `previous` is
// the block directly before it.
fn Job.admit_block(
  edit self,
  offset: Size,
  size: Size,
  bytes: [u8],
  previous: [u8],
  reading: Reading,
  report: fn(Fault),
) -> Bool {
  proved require reading.has_number_of(@sender, bytes)
  claim identical(@assembler.packer, old @assembler.packer) and @sender == old @sender

  // None of a block's pieces is lost, unless the block is dropped and that's counted as a fault.
  claim if result {
    reading is :readable(_)
  } else {
    @assembler.summary.fault_count() > (old @assembler.summary).fault_count()
  }

  // No chain crosses a fault, unless that's a dropped copy of the sound block before. Otherwise the
  // chain is left as it was.
  spec is_copy = reading is :readable(some(_)) and bytes.first_items(size) == previous
  claim if @assembler.summary.fault_count() > (old @assembler.summary).fault_count()
      and (result or not is_copy) {
    @assembler.chain.marks == []
  } else {
    identical(@assembler.chain, old @assembler.chain)
  }

  // A chain that a fault breaks is counted too.
  claim @assembler.summary.broken_chains
    == old @assembler.summary.broken_chains
      + Int(is_open(old @assembler.chain.marks) and @assembler.chain.marks == [])

  // With numbers, a chain goes on only into the very next block.
  claim if @sender.framing.is_numbered and @assembler.chain.marks != [] {
    if result {
      layout.has_number(@sender, bytes, old @sequence.last + 1)
    } else {
      @sequence.last == old @sequence.last
    }
  }

  claim if @sender.framing.is_numbered and result {
    layout.has_number(@sender, bytes, @sequence.last) and @sequence.unread == 0
  }

  if reading is :damaged(damage) {
    @assembler.interrupt(:damaged_block(offset, damage.flaw, offset + damage.offset), report)
    @sequence.skip_damaged()
    return false
  }

  :readable(some(number)) = reading else return true

  expected = @sequence.expected()
  following = if bytes.size > size { block.number_of(@sender, bytes[size..]) } else { none }
  order = @sequence.admit(number, following)
  if order is :next { return true }

  // A drive that retries a write leaves an exact copy, and then no piece is missing. Any other
  // repeat could be the start of another file, whose numbers would seem to go on with this chain.
  fault = Fault.out_of_sequence(offset, number, expected, order is :stray)
  is_retry = order is :stray and bytes.first_items(size) == previous
  if is_retry { @assembler.note(fault, report) } else { @assembler.interrupt(fault, report) }

  order is not :stray
}

// A readable block has a number if the sender gives it one, and may have been cut short.
type Reading = readable(Number?) | damaged(Damage)

spec fn Reading.has_number_of(self, sender: Convention, bytes: [u8]) -> Bool {
  match self {
    :readable(some(number)) => sender.framing.is_numbered
      and number < numbering.modulus(sender.format.notation)
      and layout.has_number(sender, bytes, number)
    :readable(none) => not sender.framing.is_numbered
    :damaged(_) => true
  }
}

// Finds a block's pieces and its number. `bytes` may go on past the block.
inline fn read_block(
  sender: Convention,
  size: Size,
  bytes: [u8],
  follows_damage: Bool,
  edit pieces: List<Piece>,
) -> Reading {
  claim if result is :readable(_) {
    layout.begins_with(sender, bytes.first_items(size), pieces)
      and layout.are_all(sender, bytes.first_items(size), pieces)
  }

  claim result.has_number_of(sender, bytes)
  claim if follows_damage and bytes.size < size { result is :damaged(_) }

  // A sized block that seems cut short may have a wrong length instead. It would then take in the
  // blocks after it, and each of those can look just like a whole record. After damage, a block may
  // be short because bytes were lost before it, and then it doesn't begin where it seems to.
  if bytes.size < size
      and (sender.framing.is_sized or follows_damage or bytes.size < sender.first_offset()) {
    return :damaged(Damage { flaw: :cut_short, offset: bytes.size })
  }

  block.find_pieces(sender, bytes.first_items(size), edit pieces) catch damage {
    return :damaged(damage)
  }

  if not sender.framing.is_numbered { return :readable(none) }
  number = block.number_of(sender, bytes)
    else return :damaged(Damage { flaw: :bad_number, offset: sender.framing.number_offset() })

  :readable(number)
}

// `bytes` begin with the piece's block.
inline fn input_piece(
  piece: Piece,
  block_offset: Size,
  bytes: [u8],
  is_suspect: Bool,
) -> InputPiece {
  data = bytes[piece.start..piece.end]
  InputPiece { mark: piece.mark, offset: block_offset + piece.offset, data, is_suspect }
}
